import server/access_test { Customer }
import server/scenarios { anonymous }
import server/two_worlds
import ./account { signed_in }
import ./imports { fingerprint_of, three_works }
import ./main { play }
import ./makers { add_maker, seen_maker }
import ./museum { open_museum }
import ./people { id_of, invited }
import ./pictures { add_picture, picture_id }
import ./ranges { propose_range }
import ./works { add_work, choose_makers, edit_of, poster }
import ./review
import ./small_museum { open_small_museum }
import ./term

with scenarios

// This finds each export by itself. The whole museum shares one catalog, so it tests the roles.
test "each route refuses those whose role it isn't for" {
  set_time_limit(5m)
  access_test.run(play, set_up_staff, [:shared("/*")])
}

// Each role is refused everything but what's listed, so a route that's added later is tested too.
const for_visitors = """
  /_calls/session /_calls/sign_out /_calls/account/sign_in /_calls/reset/*
  /_calls/term/current /_calls/gallery/*
  """

const for_readers = """
  /_calls/account/* /_calls/collection/list /_calls/collection/by_maker /_calls/works/page
  /_calls/roster/list /_calls/roster/suggest /_calls/roster/credits /_calls/makers/page
  /_calls/review/queue /_calls/review/count /_calls/research/ranking /_calls/calendar/around
  /_calls/term/changes /_calls/term/preview /_calls/effects/of_proposal /_calls/history/recent
  /_calls/review/request_queue
  """

const for_catalogers = """
  /_calls/makers/* /_calls/ranges/* /_calls/requests/withdraw /_calls/works/* /_calls/pictures/*
  /_calls/imports/*
  """

const for_officers = "/_calls/review/* /_calls/effects/count_freed /_calls/term/set"

fn set_up_staff(name: Str) -> Customer {
  admin = signed_in("admin")
  cataloger = invited("cataloger-{name}", :cataloger)
  officer = invited("officer-{name}", :officer)
  reader = invited("reader-{name}", :reader)
  leaver = invited("left-{name}", :admin)
  admin.send(Server.people.set_disabled(id_of(admin, "left-{name}"), true))
  painter = add_maker(cataloger, "Painter {name}")
  _ = add_work(cataloger, "Work {name}", [painter])
  propose_range(cataloger, painter, 1940, 2000)  // Approving this mustn't free the work.
  propose_range(cataloger, add_maker(cataloger, "Maker {name}"), 1940, 1955)

  // A visitor mustn't be shown any text that has `name` in it, so the free work has none.
  master = add_maker(cataloger, "Rembrandt")
  propose_range(cataloger, master, 1669, 1669)
  officer.send(Server.review.approve(seen_maker(officer, master)))
  etching = add_work(cataloger, "Etching {name.size}", [master])
  add_picture(cataloger, etching)

  // Approving this mustn't free the work either.
  choose_makers(cataloger, add_work(cataloger, "Copy {name}", [painter, master]), [painter])
  Customer {
    people: [admin, copy cataloger, copy officer, copy reader],
    refused: [
      (leaver, "/_calls/* except {for_visitors}"),
      (reader, "/_calls/* except {for_visitors} {for_readers}"),
      (cataloger, "/_calls/* except {for_visitors} {for_readers} {for_catalogers}"),
      (officer, "/_calls/* except {for_visitors} {for_readers} {for_officers}"),
    ],
  }
}

// This plays a scene twice, changing only a secret, and fails if any route then sends an outsider
// something different.
test "only an admin can tell what a colleague's email address is" {
  set_time_limit(5m)
  two_worlds.run(play, worlds => {
    (admin, olga) = (signed_in("admin"), invited("olga", :officer))
    _ = worlds.secretly_either(
      owner: admin,
      outsiders: [olga, anonymous()],
      () => admin.post_call(Server.people.invite("Ann", "ann@example.com", :reader)),
      () => admin.post_call(Server.people.invite("Ann", "amy@example.com", :reader)),
    )

    // The test can't make up these calls by itself.
    vos = add_maker(admin, "Lena Vos")
    propose_range(admin, vos, 1940, 1960)
    _ = olga.post_call(Server.ranges.propose(seen_maker(olga, vos), 1940, 1950, "A letter"))
    dunes = add_work(admin, "Dunes", [vos])
    add_picture(admin, dunes)
    expect add_picture(olga, dunes) fails _
    _ = olga.post_call(Server.pictures.remove(dunes, picture_id(olga, dunes)))
    _ = olga.post_call(Server.term.set(calls.Edit.of(70, 71), "A new directive"))
    _ = olga.post_call(
      Server.imports.confirm(three_works.bytes, fingerprint_of(admin, three_works))
    )
  })
}

test "a visitor can't tell that the museum has a work that isn't free" {
  set_time_limit(5m)
  two_worlds.run(play, worlds => {
    museum = open_museum()
    adding = Server.works.add(poster("Lighthouse", [museum.mondriaan, museum.vos]))
    _ = worlds.secretly(
      owner: museum.cas,
      outsiders: [anonymous()],
      () => museum.cas.post_call(adding),
    )
  })
}

test "a visitor can't tell what a source says, even about the maker of a free work" {
  set_time_limit(5m)
  two_worlds.run(play, worlds => {
    museum = open_museum()
    seen = seen_maker(museum.cas, museum.mondriaan)
    _ = worlds.secretly_either(
      owner: museum.cas,
      outsiders: [anonymous()],
      () => museum.cas.post_call(Server.ranges.propose(seen, 1943, 1944, "His niece told us")),
      () => museum.cas.post_call(Server.ranges.propose(seen, 1943, 1944, "His lawyer told us")),
    )
  })
}

test "a visitor can't tell in which year a waiting range begins" {
  set_time_limit(5m)
  two_worlds.run(play, worlds => {
    museum = open_museum()
    museum.settle(museum.mondriaan, 1900, 1910)
    seen = seen_maker(museum.cas, museum.mondriaan)
    _ = worlds.secretly_either(
      owner: museum.cas,
      outsiders: [anonymous()],
      () => museum.cas.post_call(Server.ranges.propose(seen, 1890, 1956, "A letter")),
      () => museum.cas.post_call(Server.ranges.propose(seen, 1895, 1956, "A letter")),
    )
  })
}

test "a visitor can't tell that a range is waiting, if it ends no later than the approved one" {
  set_time_limit(5m)
  two_worlds.run(play, worlds => {
    museum = open_museum()
    seen = seen_maker(museum.cas, museum.mondriaan)
    _ = worlds.secretly(
      owner: museum.cas,
      outsiders: [anonymous()],
      () => museum.cas.post_call(Server.ranges.propose(seen, 1943, 1944, "A letter")),
    )
  })
}

test "a visitor can't tell that a request is waiting, even on a free work" {
  set_time_limit(5m)
  two_worlds.run(play, worlds => {
    museum = open_small_museum()
    (id, was) = (museum.meadow, poster("Meadow", [museum.anna, museum.cor]))
    choose_makers(museum.cas, id, was.maker_ids)
    asking = Server.works.update(id, edit_of(was, poster("Meadow", [museum.cor]), "A letter"))
    _ = worlds.secretly(
      owner: museum.cas,
      outsiders: [anonymous()],
      () => museum.cas.post_call(asking),
    )
  })
}
