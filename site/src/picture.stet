// A work's picture, and how a cataloger changes it.
import icons { Icon }
import uploads
import extra/zoomable { Zoomable }
import widgets/dialog
import ../../src/gallery { Exhibit }
import ../../src/pictures
import ../../src/works { Kind, Listing }

pub view PublicPicture(work: Exhibit) {
  <div class="mount">
    if work.picture_id is some(version) {
      <img src="/pictures/free/{work.id}?version={version}" alt={work.title} loading="lazy"/>
    } else {
      <Placeholder kind={work.kind}/>
    }
  </div>
}

// The picture at its full size, for a visitor to look at closely.
pub view LargePicture(work: Exhibit) {
  if work.picture_id is some(version) {
    <Zoomable label="Picture">
      <img src="/pictures/free/{work.id}?version={version}" alt={work.title}/>
    </Zoomable>
  } else {
    <PublicPicture work={work}/>
  }
}

pub view StaffPicture(work: Listing) {
  <div class="mount">
    if work.picture_id is some(version) {
      <img src="/pictures/all/{work.id}?version={version}" alt={work.details.title}/>
    } else {
      <Placeholder kind={work.details.kind}/>
    }
  </div>
}

view Placeholder(kind: Kind) {
  <Icon
    name={match kind {
      :painting => icons.palette
      :drawing => icons.pencil
      :print => icons.stamp
      :poster => icons.image
      :photograph => icons.camera
      :sculpture => icons.hammer
      :design => icons.amphora
      :book => icons.book_open
      :other => icons.shapes
    }}
  />
  <small>"No picture yet"</small>
}

pub view PictureEditor(work: Listing) {
  action upload(files: List<File>) {
    queue if running

    (id, file) = (work.id, files.first() else return)
    _ = await uploads.send(file, () => await Server.pictures.set(id, file), group: id)
  }

  action remove(picture_id: Text) {
    skip if running

    if await dialog.confirm("Delete this picture?", accept: "Delete", is_destructive: true) {
      await Server.pictures.remove(work.id, picture_id)
    }
  }

  <uploads.DropZone class="stack" on.files={upload(value)}>
    <StaffPicture work={work}/>
    <div class="row">
      <uploads.FileButton class="small" accept="image/*" multiple={false} on.files={upload(value)}>
        "Choose a picture"
      </uploads.FileButton>
      if work.picture_id is some(picture_id) {
        <button class="ghost small" on.click={remove(picture_id)}>"Delete picture"</button>
      }
    </div>
    <small class="muted">
      "Visitors get the file as it is, with any location that the camera put in it."
    </small>
    <uploads.UploadList group={work.id}/>
  </uploads.DropZone>
}
