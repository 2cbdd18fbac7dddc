import test_tabs { css }
import server/scenarios
import ./main { play }
import ./makers { MakerDetails, seen_maker }
import ./museum { open_museum }
import ./people { invited }
import ./ranges { propose_range }
import ./review

with scenarios, test_tabs

test "the table gives each maker's approved years, works and standing" {
  play(() => {
    museum = open_museum()
    propose_range(museum.cas, museum.vos, 1940, 1970)
    propose_range(museum.cas, museum.mondriaan, 1945, 1945)
    museum.olga.send(Server.review.send_back(seen_maker(museum.olga, museum.mondriaan), "No"))

    tab = museum.cas.open_tab("/makers")
    expect tab.texts(css("td strong"))
      == ["Anna Roos", "Bram Smit", "Joost Kuiper", "Lena Vos", "Piet Mondriaan", "Wim Brands"]
    expect tab.texts(css("td .years"))
      == ["1956", "1957", "Unknown", "1940–1960", "1944", "1958–1975"]
    expect tab.texts(css("td .works")) == ["1", "2", "1", "4", "2", "1"]
    expect tab.texts(css("td .status"))
      == ["Approved", "Approved", "No range yet", "Waiting for approval", "Sent back", "Approved"]

    tab.visit("/makers?filter=standing:approved&sort=-death")
    expect tab.texts(css("td strong")) == ["Wim Brands", "Bram Smit", "Anna Roos"]
  })
}

test "a cataloger can tell many makers of one name apart, and credit the last of them" {
  play(() => {
    cas = invited("cas", :cataloger)
    for number in 1..=21 {
      _ = cas.send(Server.makers.add(MakerDetails { name: "Anonymous", about: "Potter {number}" }))
    }

    tab = cas.open_tab("/works/new")
    tab.type("Title", "Vase")
    tab.type("Object number", "BK-1")
    (typed, offered) = each(("anonymous", 21), ("anon potter 21", 1))
    tab.type(css("#makers"), typed)
    expect tab.count(css("[role=option]")) == offered
    tab.click(css("[role=option] small", text: "Potter 21"))
    tab.click("Save")
    tab.click("Anonymous")
    expect tab.texts(css("hgroup p")) == ["Potter 21"]
  })
}

test "the maker who has the typed name comes first, and those who only mention it come last" {
  play(() => {
    cas = invited("cas", :cataloger)
    for (name, about) in [("Bol", "Pupil of Vos"), ("Vos", ""), ("Lena Vos", ""), ("Smit", "")] {
      _ = cas.send(Server.makers.add(MakerDetails { name, about }))
    }

    expect cas.send(Server.roster.suggest("vos ")).map(it => it.name) == ["Vos", "Lena Vos", "Bol"]
  })
}
