import test_tabs { css }
import server/scenarios { becomes_true }
import ./main { play }
import ./museum { open_museum }
import ./people { invited }

with scenarios, test_tabs

// Vos doesn't hold back Station, since Brands may have outlived her.
test "makers are ranked by the works whose latest year they set" {
  play(() => {
    museum = open_museum()
    tab = museum.cas.open_tab("/research")
    expect tab.texts(css("td strong")) == ["Lena Vos", "Joost Kuiper", "Wim Brands"]
    expect tab.texts(css("td .years")) == ["1940–1960", "Unknown", "1958–1975"]
    expect tab.texts(css(".held")) == ["3", "1", "1"]
    expect tab.texts(css(".possibly-free")) == ["2", "1", "0"]

    // This frees Dunes and Harbor, and leaves Almanac waiting only for Smit, whose year is known.
    museum.settle(museum.vos, 1940, 1956)
    expect becomes_true(5s, () => tab.texts(css("td strong")) == ["Joost Kuiper", "Wim Brands"])
  })
}

test "they can be ranked by the works that may be free already" {
  play(() => {
    museum = open_museum()
    museum.settle(museum.vos, 1958, 1960)
    tab = museum.cas.open_tab("/research?sort=-possibly_free")
    expect tab.texts(css("td strong")) == ["Joost Kuiper", "Lena Vos", "Wim Brands"]

    // Vos holds back the most works, and all of them are now surely in copyright.
    expect tab.attribute(css("tr:nth-child(2) [data-status=protected]"), "style") == "width: 100%;"
    expect tab.attribute(css("tr:nth-child(2) [data-status=uncertain]"), "style") == "width: 0%;"
  })
}

test "an empty catalog has nobody to look up" {
  play(() => {
    expect invited("rita", :reader)
      .open_tab("/research")
      .is_visible("No uncertain maker is holding back a work.")
  })
}
