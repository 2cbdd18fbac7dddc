pub fn span(earliest: Int?, latest: Int?) -> Span { Span { earliest, latest } }

expect span(1944, 1944).label() == "1944"
expect span(1944, 1960).label() == "1944–1960"
expect span(1944, none).label() == "1944 or later"
expect span(none, 1960).label() == "1960 or earlier"
expect span(none, none).label() == "Unknown"

expect span(1944, 1944).is_exact()
expect not span(1944, 1945).is_exact() and not span(none, none).is_exact()

expect span(each(none, 1000), each(none, 1000, 9999)).has_four_digits()
expect not span(each(999, 10_000), none).has_four_digits()
expect not span(none, each(999, 10_000)).has_four_digits()

test "a span is within itself and any wider one, and no other" {
  fifties = span(1950, 1959)
  expect fifties.is_within(each(fifties, span(1950, none), span(none, 1959), span(none, none)))
  expect not fifties.is_within(each(span(1951, 1959), span(1950, 1958), span(1960, none)))
  expect not span(1950, none).is_within(fifties)
}

test "the year turns at midnight in the Netherlands" {
  midnight = time.parse("2028-01-01T00:00:00+01:00") else panic("that's a time")
  expect dutch_year(midnight - 1ms) == 2027
  expect dutch_year(midnight) == 2028
}
