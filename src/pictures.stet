// Each work may have one picture, which visitors get only while the work is free.
import calls
import error
import server/backend { After, Request, Tx, User }
import server/backend_uploads { SavedFile }
import server/http
import ../share/years { dutch_year }
import ./access
import ./history
import ./state { Picture, State, Work, database }

pub type PictureFile = calls.Upload<3_000_000>

data NewPicture { work_id: Text, upload: PictureFile }

export mutation set(user: User, id: Text, upload: PictureFile) -> After<NewPicture, ()> {
  access.permit(user, :catalog)
  After(NewPicture { work_id: id, upload })
}

NewPicture is backend_uploads.Change {
  fn save(self, user: User, edit db: State, edit tx: Tx, file: SavedFile) {
    work = access.work(db, user, @work_id, :catalog)
    if not file.is_picture() {
      fail calls.invalid("Choose a JPEG, PNG, GIF or WebP picture.")
    }

    db.works.put(@work_id, Work { ..work, picture: Picture { id: tx.new_id(), file } })
    history.record(edit db, edit tx, @work_id, work.details.title, :set_picture)
  }
}

export mutation remove(user: User, edit db: State, edit tx: Tx, id: Text, picture_id: Text) {
  work = access.work(db, user, id, :catalog)
  if work.picture?.id != picture_id {
    fail calls.invalid("A colleague has just changed this picture, so nothing was removed.")
  }

  db.works.put(id, Work { ..work, picture: none })
  history.record(edit db, edit tx, id, work.details.title, :removed_picture)
}

pub fn send_to_staff(
  caller: http.SignedIn<Text>,
  edit out: http.Stream,
  request: Request,
  id: Str,
) {
  backend_uploads.send(
    request,
    caller,
    database.state(),
    database.upload_folder(),
    edit out,
    (db, user) => {
      access.work(db, user, id, :read).picture?.file else fail calls.not_found()
    },
  )
}

pub fn send_to_visitor(_: http.Anyone, edit out: http.Stream, request: Request, id: Str) {
  // It sends only the picture of the work that was asked for, if that's free at this time. Its
  // name is made from what the visitor knows already.
  claim before backend_uploads.send_unchecked(_, _, file, _) {
    any free_picture(_, asked, year) returned some(picture) {
      asked == id
        and file == SavedFile { ..picture.file, name: public_name(id, file.media_type) }
        and any Clock.now returned now { year == dutch_year(now) }
    }
  }

  this_year = dutch_year(Clock.now())
  picture =
    database.read(request, db => free_picture(db, id, this_year)) else fail error.not_found()
  renamed = SavedFile { ..picture.file, name: public_name(id, picture.file.media_type) }
  backend_uploads.send_unchecked(request, database.upload_folder(), renamed, edit out)
}

fn public_name(id: Str, media_type: Str) -> Text { "{id}.{media_type.replace("image/", "")}" }

fn free_picture(db: State, id: Str, this_year: Int) -> Picture? {
  claim result
    == if access.has_free_work(db, id, this_year) { db.works.row(id)?.picture } else { none }

  work = access.free_work(db, id, this_year) catch _ { return none }
  work.picture
}
