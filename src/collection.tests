import test_tabs { css }
import server/scenarios
import ./imports { import_all }
import ./main { play }
import ./museum { Museum, open_museum }

with scenarios, test_tabs

test "the table gives each work's release years and status" {
  play(() => {
    tab = open_museum().olga.open_tab("/works")
    (titles, years, statuses) =
      (tab.texts(css("td strong")), tab.texts(css("td .years")), tab.texts(css("td .status")))
    expect List.filled_by(titles.size, i => Text("{titles[i]}: {years[i]}, {statuses[i]}")) == [
      "Almanac: 2028–2031, In copyright",
      "Dunes: 2011–2031, Possibly free",
      "Ferry: 2028, In copyright",
      "Harbor: 2015–2031, Possibly free",
      "Red Mill: 2015, Free",
      "Skaters: Unknown, Possibly free",
      "Station: 2029–2046, In copyright",
      "Tulips: 2027, Free",
    ]
  })
}

test "works can be searched, filtered, sorted and paged" {
  play(() => {
    tab = open_museum().cas.open_tab("/works")
    for (query, titles) in [
      ("search=mondriaan", "Harbor, Red Mill"),
      ("search=vos+HARB", "Harbor"),
      ("search=sk-6", "Ferry"),
      ("search=rembrandt", ""),
      ("filter=status:uncertain", "Dunes, Harbor, Skaters"),
      ("filter=status:free,kind:print", "Tulips"),
      ("sort=release", "Red Mill, Tulips, Ferry, Dunes, Harbor, Almanac, Station, Skaters"),
      ("sort=-title&page_size=3&page=2", "Red Mill, Harbor, Ferry"),
    ] {
      tab.visit("/works?{query}")
      expect tab.texts(css("td strong")).join(", ") == titles
    }
  })
}

test "a filter with every box ticked is read to its end" {
  play(() => {
    var query = Query {}
    for kind in Kind.all { query = query.with_filter("kind", kind.name, true) }
    for shown in Status.all { query = query.with_filter("status", shown.name, true) }
    expect open_museum().cas.send(Server.collection.list(query)).total == 8
  })
}

// The scale runs from 1977 to 2077, so each year is one percent.
test "a work's bar covers its release years, and runs off an end that's unknown" {
  play(() => {
    tab = open_museum().cas.open_tab("/works?search=dunes")
    expect tab.attribute(css(".bar"), "style") == "left: 34%; right: 46%;"
    expect tab.attribute(css(".today"), "style") == "left: 50%;"
    tab.visit("/works?search=skaters")
    expect tab.attribute(css(".bar.open-start.open-end"), "style") == "left: 0%; right: 0%;"
  })
}

test "a maker's page lists their works, including those that they share" {
  play(() => {
    museum = open_museum()
    tab = museum.cas.open_tab("/makers/{museum.mondriaan}")
    expect tab.texts(css("td strong")) == ["Harbor", "Red Mill"]
    expect not tab.is_visible("Remove")
  })
}

// Gives Lena Vos, who has four works, 27 more of her own. They're free in 2031 at the latest.
pub fn add_studies(museum: Museum) {
  rows = List.filled_by(27, i => "\nN-{i},Study {i + 1},Lena Vos")
  import_all(museum.cas, "Number,Title,Maker" + rows.join(""))
}

test "a maker's works and a year's are in pages, and another year starts at its first" {
  play(() => {
    museum = open_museum()
    add_studies(museum)
    tab = museum.cas.open_tab("/makers/{museum.vos}")
    expect tab.count(css("td strong")) == 25
    tab.click(css("[aria-label='Pages of Their works'] button", text: "2"))
    expect tab.texts(css("td strong")) == List.filled_by(6, i => Text("Study {i + 22}"))

    tab.visit("/calendar")
    tab.click("2031: 30 works")
    tab.click(css("[aria-label^='Pages of'] button", text: "2"))
    expect tab.texts(css("td strong")) == List.filled_by(5, i => Text("Study {i + 23}"))
    tab.click("2028: 1 work")
    tab.click("2031: 30 works")
    expect tab.texts(css("td strong"))[..4] == ["Almanac", "Dunes", "Harbor", "Study 1"]
  })
}
