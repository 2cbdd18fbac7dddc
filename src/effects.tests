import test_tabs { css }
import server/scenarios
import ./collection { add_studies }
import ./gallery { free_titles }
import ./main { play }
import ./museum { open_museum }
import ./ranges { propose_range }

with scenarios, test_tabs

test "the officer sees what an approval would do, and it does just that" {
  play(() => {
    museum = open_museum()
    propose_range(museum.cas, museum.vos, 1942, 1950)
    tab = museum.olga.open_tab("/review")
    tab.click("Open Lena Vos")
    expect tab.texts(css(".effects")) == ["Approving this makes 2 works free today."]
    expect tab.texts(css("td strong")) == ["Almanac", "Dunes", "Harbor", "Station"]
    expect tab.texts(css("td .years.muted")) == ["2028–2031", "2011–2031", "2015–2031", "2029–2046"]
    expect tab.texts(css("td .years:not(.muted)"))
      == ["2028", "2013–2021", "2015–2021", "2029–2046"]
    expect tab.texts(css("td .status")) == ["In copyright", "Free", "Free", "In copyright"]

    tab.click("Approve")
    expect free_titles() == "Tulips, Dunes, Harbor, Red Mill"
  })
}

test "she's told if sending a range back would free a work, and one that's free isn't counted" {
  play(() => {
    museum = open_museum()
    (latest, summary) = each(
      (1957, "Sending this back makes 1 work free again."),
      (1956, "No work becomes free today, whatever is decided."),
    )
    propose_range(museum.cas, museum.mondriaan, 1944, latest)
    tab = museum.olga.open_tab("/review")
    tab.click("Open Piet Mondriaan")
    expect tab.texts(css(".effects")) == [summary]
  })
}

test "the works are sorted and counted across all their pages" {
  play(() => {
    museum = open_museum()
    add_studies(museum)
    propose_range(museum.cas, museum.vos, 1942, 1950)
    tab = museum.olga.open_tab("/review")
    tab.click("Open Lena Vos")
    tab.click("Status if approved")
    expect tab.texts(css("td .status")) == List.filled(25, Text("Free"))
    tab.click(css("nav button", text: "2"))
    expect tab.texts(css("td strong"))[3..] == ["Study 27", "Almanac", "Station"]
    expect tab.texts(css(".effects")) == ["Approving this makes 29 works free today."]
    tab.click("Approve")
    expect tab.is_visible("The range was approved.")
  })
}
