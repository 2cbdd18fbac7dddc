// Years, and ranges of years whose ends may be unknown.
import fields
import time

pub type Year = Int where 1000 <= it <= 9999, "Enter a year with four digits."

// The years in which something may happen, such as a maker's death or a work's release. An end
// that's none is unknown, so `Span {}` could be any year at all.
pub data Span { earliest: Int? = none, latest: Int? = none } where are_in_order(earliest, latest)

pub Span is fields.Fields

// The years in which a maker may have died.
pub type Death = Span where it.has_four_digits()

pub fn Span.has_four_digits(self) -> Bool {
  1000 <= (@earliest else 1000) <= 9999 and 1000 <= (@latest else 9999) <= 9999
}

pub fn are_in_order(earliest: Int?, latest: Int?) -> Bool {
  if earliest is some(first) and latest is some(last) { first <= last } else { true }
}

pub fn Span.has(self, year: Int) -> Bool { (@earliest else year) <= year <= (@latest else year) }

pub fn Span.is_exact(self) -> Bool { @latest is not none and @earliest == @latest }

// Whether this is `other`, or narrower.
pub fn Span.is_within(self, other: Span) -> Bool {
  claim if result {
    every year: Int {
      if @has(year) { other.has(year) }
    }
  }

  claim if not result {
    (other.earliest is some(start) and (if @earliest is some(own) { own < start } else { true }))
      or (other.latest is some(end) and (if @latest is some(own) { own > end } else { true }))
  }

  starts_inside = other.earliest is none or (@earliest is some(first) and other.has(first))
  ends_inside = other.latest is none or (@latest is some(last) and other.has(last))
  starts_inside and ends_inside
}

// An unknown latest year is later than any year.
pub fn Span.ends_after(self, other: Span) -> Bool {
  claim result == (other.latest is some(end) and (if @latest is some(own) { own > end }))

  end = other.latest else return false
  own = @latest else return true
  own > end
}

// The narrowest span that has all the years of both.
pub fn Span.joined(self, other: Span) -> Span {
  claim @is_within(result) and other.is_within(result)
  claim every cover: Span {
    if @is_within(cover) and other.is_within(cover) { result.is_within(cover) }
  }

  Span {
    earliest: if @earliest is some(a) and other.earliest is some(b) { min(a, b) } else { none },
    latest: if @latest is some(a) and other.latest is some(b) { max(a, b) } else { none },
  }
}

// Spans sort by their latest year, since that's the one that frees a work.
pub fn Span.sort_key(self) -> (Int, Int) { (@latest else Int.max_value(), @earliest else 0) }

pub fn Span.label(self) -> Text {
  match (@earliest, @latest) {
    (some(first), some(last)) => if first == last { "{first}" } else { "{first}–{last}" }
    (some(first), none) => "{first} or later"
    (none, some(last)) => "{last} or earlier"
    (none, none) => "Unknown"
  }
}

// At New Year, Dutch clocks are always one hour ahead of UTC.
pub fn dutch_year(now: Moment) -> Int {
  claim every day: time.Date {
    if day.year > 0 and day.month == 1 and day.day == 1 {
      (result >= day.year) == (now >= day.start_of_day() - 1h)
    }
  }

  time.date(now + 1h).year
}
