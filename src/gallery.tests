import test_tabs { css, open_tab }
import time
import server/scenarios { anonymous, move_clock, wait }
import ./main { play }
import ./makers { seen_maker }
import ./museum { open_museum }
import ./ranges { propose_range }
import ./review
import ./works { add_work }

with scenarios

pub fn free_titles() -> Text {
  anonymous().send(Server.gallery.browse(Wanted {})).works.map(work => work.title).join(", ")
}

test "a visitor browses the free works, newest first, and opens one" with test_tabs {
  play(() => {
    tab = open_tab("/")
    expect tab.is_visible("No works are free yet.")
    museum = open_museum()
    propose_range(museum.cas, museum.mondriaan, 1943, 1944)
    tab.reload()
    expect tab.texts(css(".wall h2")) == ["Tulips", "Red Mill"]
    expect tab.texts(css(".figures dd")) == ["2", "1"] and tab.count(css(".wall .badge")) == 1
    expect tab.texts(css(".wall li:first-child .badge")) == ["Newly free"]

    tab.click("Red Mill")
    expect tab.is_visible("Died 1944") and tab.is_visible("Free since 1 January 2015.")

    museum.settle(museum.mondriaan, 1943, 1944)
    tab.reload()
    expect tab.is_visible("Died 1943–1944")
      and tab.is_visible("Free since 1 January 2015 at the latest.")
  })
}

test "a waiting range that ends later moves the year that a work is free since" with test_tabs {
  play(() => {
    museum = open_museum()
    museum.settle(museum.mondriaan, each(1900, 1910), 1910)
    propose_range(museum.cas, museum.mondriaan, 1890, 1956)
    tab = open_tab("/free/{museum.works["Red Mill"]}")
    expect tab.is_visible("Free since 1 January 2027 at the latest.")
  })
}

test "a visitor's search and filters find only free works" with test_tabs {
  play(() => {
    (_, tab) = (open_museum(), open_tab("/"))
    tab.type("Search", "mondriaan")
    wait(1s)
    expect tab.texts(css(".wall h2")) == ["Red Mill"]
    tab.type("Kind", "Print")
    expect tab.is_visible("No free works match.")
    tab.visit("/")
    tab.click("Only this year's")
    expect tab.texts(css(".wall h2")) == ["Tulips"]
  })
}

test "the second page starts where the first one ends" {
  play(() => {
    museum = open_museum()
    for number in 1..=24 {
      _ = add_work(museum.cas, "Study {number}", [museum.mondriaan])
    }

    first = anonymous().send(Server.gallery.browse(Wanted { page: each(1, -5) }))
    expect first.works.size == 24 and first.works[23].title == "Study 22"
    last = anonymous().send(Server.gallery.browse(Wanted { page: 99 }))
    expect last.page == 2 and last.works.map(work => work.title) == ["Study 23", "Study 24"]
  })
}

test "a work appears at midnight on New Year's Eve, Dutch time, and not before" {
  play(() => {
    ferry = Server.gallery.one(open_museum().works["Ferry"])
    midnight = time.parse("2028-01-01T00:00:00+01:00") else panic("that's a time")
    move_clock(midnight - Clock.now() - 5s)
    expect free_titles() == "Tulips, Red Mill"
    expect anonymous().send(ferry) fails e and e.kind is :not_found
    wait(6s)
    expect free_titles() == "Ferry, Tulips, Red Mill"
    expect anonymous().send(ferry).title == "Ferry"
  })
}

test "a proposal frees nothing, but a later death hides a work at once" {
  play(() => {
    museum = open_museum()
    propose_range(museum.cas, museum.vos, 1940, 1941)
    propose_range(museum.cas, museum.mondriaan, 1944, 1957)
    expect free_titles() == "Tulips"
    museum.olga.send(Server.review.send_back(seen_maker(museum.olga, museum.mondriaan), "No"))
    expect free_titles() == "Tulips, Red Mill"
  })
}
