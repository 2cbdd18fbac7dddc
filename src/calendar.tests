import test_tabs { css }
import server/scenarios
import ./main { play }
import ./museum { open_museum }
import ./people { invited }
import ./works { add_work }

with scenarios, test_tabs

test "the calendar counts each work under its latest year" {
  play(() => {
    museum = open_museum()
    _ = add_work(museum.cas, "Beach", [museum.vos])
    tab = museum.olga.open_tab("/calendar")
    expect tab.texts(css(".stats dd")) == ["2", "4", "3"]
    expect tab.texts(css(".chart b")).join(",") == "1,1,,,4,,,,,,,,,,,,,,,1"
    expect tab.is_visible("1 work has no latest year")
    expect tab.is_visible("Free from 1 January 2028") and tab.texts(css("td strong")) == ["Ferry"]

    for (bar, height) in [
      ("2) .exact", 2), ("2) .at-the-latest", 0), ("5) .exact", 0), ("5) .at-the-latest", 8),
    ] {
      expect tab.attribute(css(".chart button:nth-child({bar}"), "style") == "height: {height}rem;"
    }

    expect tab.attribute("2031: 4 works", "data-tip") == "0 exactly, 4 at the latest"
    tab.click("2031: 4 works")
    expect tab.texts(css("td strong")) == ["Almanac", "Beach", "Dunes", "Harbor"]
    tab.click("Earlier years")
    tab.click("2015: 1 work")
    expect tab.texts(css("td strong")) == ["Red Mill"]
  })
}

test "an empty catalog has an empty calendar" {
  play(() => {
    tab = invited("rita", :reader).open_tab("/calendar")
    expect tab.texts(css(".stats dd")) == ["0", "0", "0"]
    expect tab.is_visible("No work becomes free on that day.")
  })
}

test "each total leads to the works that it counts" {
  play(() => {
    tab = open_museum().olga.open_tab("/calendar")
    for i, titles in ["Red Mill, Tulips", "Dunes, Harbor, Skaters", "Almanac, Ferry, Station"] {
      tab.click(css(".stats > :nth-child({i + 1}) a"))
      expect tab.texts(css("td strong")).join(", ") == titles
      tab.back()
    }
  })
}
