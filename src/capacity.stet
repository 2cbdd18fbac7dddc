// How large the catalog may get. Up to this size every screen works, whatever fills it.
import ./state { MakerDetails, State, WorkDetails }

const max_size = 100_000_000

// A maker costs a request about this much besides their text, and so does each naming of one.
pub const per_maker = 300

pub const full: Literal =
  "The catalog holds up to 100 MB, and this would take it past that. Nothing was saved."

pub fn of_work(work: WorkDetails) -> Size {
  work.number.size
    + work.title.size
    + work.dated.size
    + work.description.size
    + work.maker_ids.size * per_maker
}

pub fn of_maker(maker: MakerDetails) -> Size { maker.name.size + maker.about.size + per_maker }

// The key under which each row adds its size to its table's index.
pub const total = 0

pub fn used(db: State) -> Int {
  Int(db.works.sum_by(it => it.size, total)) + db.makers.sum_by(it => it.size, total)
}

// A catalog from before the limit may be larger, and can then change in any way but grow.
pub fn has_room(db: State, growth: Int) -> Bool { growth <= 0 or used(db) + growth <= max_size }
