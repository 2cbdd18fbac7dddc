import test_tabs { css, open_tab }
import time
import server/scenarios { TestClient, anonymous, move_clock, wait }
import ./main { play }
import ./museum { open_museum }
import ./ranges { propose_range }
import ./works

with scenarios

// The server goes by a file's first bytes.
const gif = "GIF89a, and then the pixels"

pub fn add_picture(cataloger: TestClient, id: Str, bytes: Str = gif, name: Str = "a.gif") {
  upload: PictureFile = calls.Upload {
    client_file_name: name,
    client_content_type: "image/gif",
    bytes: bytes.bytes,
  }

  cataloger.send(Server.pictures.set(id, upload))
}

pub fn picture_id(colleague: TestClient, id: Str) -> Text {
  colleague.send(Server.works.page(id)).work.picture_id else panic("it has no picture")
}

test "a cataloger adds a picture, which the gallery shows until it's deleted" with test_tabs {
  play(() => {
    museum = open_museum()
    tab = museum.cas.open_tab("/works/{museum.works["Tulips"]}")
    expect tab.is_visible(
      "Visitors get the file as it is, with any location that the camera put in it."
    )
    tab.add_file("tulips.gif", "image/gif", gif)
    tab.type(css("input[type=file]"), "tulips.gif")

    // An edit of the work keeps its picture.
    tab.click("Edit")
    tab.type("Date", "1931")
    tab.click("Save")
    visitor = open_tab("/", browser: "visitor")
    address = visitor.attribute(css(".wall img"), "src") else ""
    visitor.click("Tulips")
    expect visitor.attribute(css(".exhibit img"), "src") == address
    expect anonymous().get(address).body == gif

    tab.click("Delete picture")
    tab.click("Delete")
    expect tab.is_visible("No picture yet") and anonymous().get(address).status() == 404
  })
}

test "a visitor gets a picture only while its work is free" {
  play(() => {
    museum = open_museum()
    id = museum.works["Dunes"]
    add_picture(museum.cas, id)
    expect museum.olga.get("/pictures/all/{id}").body == gif
    expect anonymous().get("/pictures/all/{id}").status() == 401
    expect anonymous().get("/pictures/free/{id}").status() == 404

    museum.settle(museum.vos, 1940, 1956)
    expect anonymous().get("/pictures/free/{id}").body == gif
    propose_range(museum.cas, museum.vos, 1940, 1957)
    expect anonymous().get("/pictures/free/{id}").status() == 404
  })
}

test "a visitor isn't told what a picture's file was called" {
  play(() => {
    museum = open_museum()
    id = museum.works["Tulips"]
    add_picture(museum.cas, id, name: "from her niece at Keizersgracht 12.gif")
    sent = anonymous().get("/pictures/free/{id}")
    naming = sent.header("content-disposition")
    expect not naming.contains("niece") and naming.contains("{id}.gif") and sent.body == gif
  })
}

test "a hidden picture is refused just as one of a work that doesn't exist is" {
  play(() => {
    museum = open_museum()
    add_picture(museum.cas, museum.works["Dunes"])
    hidden = anonymous().get("/pictures/free/{museum.works["Dunes"]}")
    missing = anonymous().get("/pictures/free/{museum.vos}")
    expect hidden.status() == missing.status() and hidden.body == missing.body
  })
}

test "a picture is sent from midnight on New Year's Eve, and no cache may serve it unasked" {
  play(() => {
    museum = open_museum()
    add_picture(museum.cas, museum.works["Ferry"])
    address: Text = "/pictures/free/{museum.works["Ferry"]}"
    midnight = time.parse("2028-01-01T00:00:00+01:00") else panic("that's a time")
    move_clock(midnight - Clock.now() - 5s)
    expect anonymous().get(address).status() == 404
    wait(6s)
    sent = anonymous().get(address)
    expect sent.body == gif
    expect sent.header("cache-control") == "private, no-cache"
  })
}

test "a picture isn't changed by an officer, by another kind of file, or from an old screen" {
  play(() => {
    museum = open_museum()
    (cas, id) = (museum.cas, museum.works["Dunes"])
    expect add_picture(museum.olga, id) fails e and e.kind is :forbidden
    expect add_picture(cas, id, "<script>") fails e
      and e.message == "Choose a JPEG, PNG, GIF or WebP picture."

    add_picture(cas, id)
    removal = Server.pictures.remove(id, picture_id(cas, id))
    add_picture(cas, id)
    expect cas.send(removal) fails e and e.message.contains("nothing was removed")
  })
}
