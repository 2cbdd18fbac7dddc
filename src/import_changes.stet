// What an import changes in the catalog.
import codec
import json { Json }
import sha256
import ../share/years { Death, Span }
import ./capacity
import ./state { Description, Kind, Line, MakerDetails, Reason, Title, WorkDetails }

// A maker has no id until they're saved, so a new one goes by their place in `new_makers`.
pub type Who = saved(id: Text) | added(place: Size)

// A range to propose, with the approved and the waiting years that the maker has now.
pub data NewRange { death: Death, source: Reason, approved: Span, waiting: Span? }

pub data NewMaker { details: MakerDetails, range: NewRange? = none }

// `details` has no makers yet.
pub data NewWork { details: WorkDetails, makers: List<Who> }

pub data Swap<T> { was: T, now: T }

// This has only what changes, so that a colleague's edit of anything else makes no difference to
// it. `joining` has the makers who go after the work's own.
pub data Amendment {
  title: Swap<Title>? = none,
  kind: Swap<Kind>? = none,
  dated: Swap<Line>? = none,
  description: Swap<Description>? = none,
  joining: List<Who> = [],
}

pub data Changes {
  new_makers: List<NewMaker> = [],
  ranges: Map<Text, NewRange> = Map(),  // by the saved maker's id
  new_works: List<NewWork> = [],
  amendments: Map<Text, Amendment> = Map(),  // by the saved work's id
}

// How much larger they make the catalog. It's negative if they make it smaller.
pub fn Changes.growth(self) -> Int {
  @new_makers.sum(maker => Int(capacity.of_maker(maker.details)))
    + @new_works.sum(work => capacity.of_work(work.details) + work.makers.size * capacity.per_maker)
    + @amendments.values().sum(it => it.growth())
}

fn Amendment.growth(self) -> Int {
  (@title.map(it => Int(it.now.size) - it.was.size) else 0)
    + (@dated.map(it => Int(it.now.size) - it.was.size) else 0)
    + (@description.map(it => Int(it.now.size) - it.was.size) else 0)
    + @joining.size * capacity.per_maker
}

Who is Json
NewRange is Json
NewMaker is Json
NewWork is Json
Swap<T: Json> is Json
Amendment is Json
Changes is Json

// The page sends this back, in place of megabytes of changes, to say which ones it showed.
pub fn Changes.fingerprint(self) -> Text { codec.hex(sha256.sha256(json.encode(self))) }
