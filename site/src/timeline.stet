// Draws ranges of years as bars on a shared scale.
import ../../share/copyright { Status }
import ../../share/years { Span }

pub data Scale { first: Int, last: Int } where first < last

// How far along the scale a year is, as a percentage. One that's off the scale is put at its end.
pub fn Scale.percent(self, year: Int) -> F64 {
  F64((year.clamp(@first, @last) - @first) * 1000 / (@last - @first)) / 10.0
}

// A line for bars to lie on, with a mark at this year.
pub view Track(scale: Scale, this_year: Int, children: view()) {
  <span class="track" aria-hidden="true">
    children()
    <span class="today" style.left="{scale.percent(this_year)}%"></span>
  </span>
}

// A bar fades out at an end that's unknown or off the scale. One with no status is a death.
pub view Bar(scale: Scale, years: Span, status: Status? = none) {
  <span
    class="bar"
    data-status={status?.name}
    class.open-start={years.has(scale.first - 1) and years.has(scale.first + 1)}
    class.open-end={years.has(scale.last - 1) and years.has(scale.last + 1)}
    style.left="{scale.percent(years.earliest else scale.first)}%"
    style.right="{(100.0 - scale.percent(years.latest else scale.last)).round_to(1)}%"
  ></span>
}

pub view StatusLabel(status: Status) {
  <span
    class="status"
    class.success={status is :free}
    class.warning={status is :uncertain}
    class.primary={status is :protected}
  >
    {status.title}
  </span>
}
