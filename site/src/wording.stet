// Phrases that several screens use.
import ../../share/copyright { Status }
import ../../share/years { Span }

pub fn facts(parts: [Str]) -> Text { parts.filter(part => not part.is_blank()).join(" · ") }

pub fn year(known: Int?) -> Text { known.map(it => "{it}") else "Unknown" }

pub fn free_since(latest: Int, is_exact: Bool) -> Text {
  if is_exact {
    "Free since 1 January {latest}."
  } else {
    "Free since 1 January {latest} at the latest."
  }
}

pub fn verdict(release: Span, status: Status) -> Text {
  match (status, release.latest) {
    (:free, some(latest)) => free_since(latest, release.is_exact())
    (:protected, some(latest)) => "It will be called free from 1 January {latest}."
    (:uncertain, some(latest)) =>
      "It may be free already, but can't be called so until 1 January {latest}."
    (_, none) => "It can't be called free while a maker's latest year of death is unknown."
  }
}
