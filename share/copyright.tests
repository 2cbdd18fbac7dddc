import ./years { Year, span }

test "Mondriaan died in 1944, so his work became free on 1 January 2015" {
  release = release_years([span(1944, 1944)], 70)
  expect release == span(2015, 2015)
  expect status(release, 2014) is :protected
  expect status(release, 2015) is :free
}

test "a work is only possibly free until its latest year" {
  release = release_years([span(1950, 1960)], 70)
  expect status(release, 2020) is :protected
  expect status(release, each(2021, 2030)) is :uncertain
  expect status(release, each(2031, 9999)) is :free
}

test "different makers can set the two ends, in either order" {
  (a, b) = (span(1940, 1970), span(1955, 1960))
  expect release_years(each([a, b], [b, a]), 50) == span(2006, 2021)
}

test "one maker with no latest year keeps a work from ever being free" {
  release = release_years([span(1890, 1890), span(none, none)], 70)
  expect release == span(1961, none)
  expect status(release, 9999) is :uncertain
}

expect release_years([span(none, 1900)], 70) == span(none, 1971)
expect release_years([span(1000, 9999)], 200) == span(1201, 10_200)
expect status(release_years([], 70), 9999) is :uncertain

fn range_around(died: Int, before: u8?, after: u8?) -> Death {
  span(before.map(n => max(died - n, 1000)), after.map(n => min(died + n, 9999)))
}

test "the true release year is between the earliest and the latest" (
  makers: List<(Year, u8?, u8?)>,
  term: Term,
) {
  deaths = makers.map(((died, before, after)) => range_around(died, before, after))
  last_death = makers.map(maker => maker.0).max() else return
  expect release_years(deaths, term).has(last_death + term + 1)
}

fn who_holds_back(deaths: [Death]) -> List<Bool> {
  deaths.map(death => holds_back(death, release_years(deaths, 70), 70, 2027))
}

test "the maker who may have died last holds a work back, and a tie counts for both" {
  expect who_holds_back([span(1940, 1960), span(1930, 1970)]) == [false, true]
  expect who_holds_back([span(1940, 1970), span(1930, 1970)]) == [true, true]
  expect who_holds_back([span(1940, none), span(none, none), span(1930, 1970)])
    == [true, true, false]
}

test "nobody holds back a work that's free, or whose year is certain" {
  expect who_holds_back([span(1900, 1956)]) == [false]
  expect who_holds_back([span(1940, 1970), span(1970, 1970)]) == [false, false]
}
