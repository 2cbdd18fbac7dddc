// Runs generated actions on the server and on a plain model, and compares all that's worked out
// from the catalog after each one. The model uses none of the program's arithmetic.
import calls { Edit, Seen }
import extra/data_table { Query }
import server/scenarios { TestClient, anonymous }
import ../share/copyright { Status, Term }
import ../share/years { Span, Year }
import ./calendar
import ./collection
import ./effects
import ./gallery { Wanted }
import ./history { Event }
import ./main { play }
import ./makers { add_maker, seen_maker }
import ./people { invited }
import ./ranges
import ./requests { OpenedRequest }
import ./research
import ./review
import ./term
import ./works { add_work, edit_of, poster }

with scenarios

// A scene is in 2027, so with a term of about 70, these years tie, and fall on both sides of the
// line.
type NearYear = Int where 1955 <= it <= 1958
type NearTerm = Int where 69 <= it <= 71
type Which = Int where 0 <= it <= 2

type Action =
  | propose(maker: Which, earliest: NearYear?, latest: NearYear?)
  | approve(Which)
  | approve_ticked(first: Which?, second: Which?)
  | send_back(Which)
  | withdraw(Which)
  | choose_makers(work: Which, first: Which?, second: Which?)
  | approve_request(Which)
  | send_back_request(Which)
  | withdraw_request(Which)
  | set_term(NearTerm)

type Actions = List<Action> where it.size <= 16

// ## The model

data ModelMaker { id: Text, name: Text, approved: Span = Span {}, waiting: Span? = none }
data ModelWork { id: Text, title: Text, makers: List<Int>, leaving: List<Int>? = none }

data Model {
  makers: List<ModelMaker> = [],
  works: List<ModelWork> = [],
  term: Term = 70,
  history: List<(Text, Event)> = [],  // who did what, newest first
}

// These stand for an end that's unknown.
const long_ago = 0
const far_ahead = 100_000

fn ModelMaker.first(self) -> Int {
  min(@approved.earliest else long_ago, (@waiting else @approved).earliest else long_ago)
}

fn ModelMaker.last(self) -> Int {
  max(@approved.latest else far_ahead, (@waiting else @approved).latest else far_ahead)
}

// The latest year of a waiting range, if that's later than the approved one.
fn ModelMaker.later_death(self) -> Int? {
  latest = (try @waiting).latest else far_ahead
  if latest > (@approved.latest else far_ahead) { latest } else { none }
}

// The first and last years in which the work's last maker may have died.
fn Model.last_death(self, work: ModelWork) -> (Int, Int) {
  var first = long_ago, last = long_ago
  for maker in work.makers {
    first = max(first, @makers[maker].first())
    last = max(last, @makers[maker].last())
  }

  (first, last)
}

fn Model.release(self, work: ModelWork) -> Span {
  (first, last) = @last_death(work)
  Span {
    earliest: if first == long_ago { none } else { first + @term + 1 },
    latest: if last == far_ahead { none } else { last + @term + 1 },
  }
}

fn Model.status(self, work: ModelWork) -> Status {
  (first, last) = @last_death(work)
  if last + @term < 2027 { :free } else if first + @term < 2027 { :uncertain } else { :protected }
}

fn Model.count(self, status: Status) -> Int { @works.count(work => @status(work) == status) }

fn Model.held_by(self, maker: Int) -> List<ModelWork> {
  @works.filter(work => {
    (first, last) = @last_death(work)
    work.makers.has(maker)
      and @makers[maker].last() == last
      and first < last
      and @status(work) is not :free
  })
}

fn Model.names(self, makers: List<Int>) -> Text {
  makers.map(it => @makers[it].dated_name()).join(", ")
}

fn ModelMaker.dated_name(self) -> Text {
  death = Span {
    earliest: if @first() == long_ago { none } else { @first() },
    latest: if @last() == far_ahead { none } else { @last() },
  }

  "{@name} († {death.label()})"
}

// Returns who did what, newest first, or none if the action should be refused.
fn Model.apply(edit self, action: Action) -> List<(Text, Event)>? {
  match action {
    :propose(maker, earliest, latest) => {
      if (earliest else long_ago) > (latest else far_ahead) { return none }
      range = Span { earliest, latest }
      if range == @makers[maker].approved { return none }
      if (latest else far_ahead) < (@makers[maker].later_death() else long_ago) { return none }
      @makers[maker].waiting = range
      [("cas", :proposed(range))]
    }
    :approve(maker) => {
      range = try @makers[maker].waiting.take()
      @makers[maker].approved = range
      [("olga", :approved(range))]
    }
    :approve_ticked(first, second) => @approve_one_by_one(picked(first, second))
    :send_back(maker) => [("olga", :sent_back(try @makers[maker].waiting.take()))]
    :withdraw(maker) => {
      if @makers[maker].later_death() is not none { return none }
      [("cas", :withdrew(try @makers[maker].waiting.take()))]
    }
    :choose_makers(work, first, second) => @choose_makers(work, picked(first, second))
    :approve_request(work) => {
      leaving = try @works[work].leaving.take()
      @works[work].makers.retain(it => not leaving.has(it))
      [("olga", :approved_request(@names(leaving)))]
    }
    :send_back_request(work) => {
      leaving = try @works[work].leaving.take()
      [("olga", :sent_back_request(@names(leaving)))]
    }
    :withdraw_request(work) => {
      leaving = try @works[work].leaving.take()
      [("cas", :withdrew_request(@names(leaving)))]
    }
    :set_term(years) => {
      if years == @term { return none }
      [("olga", :set_term(replace(edit @term, years), years))]
    }
  }
}

fn picked(first: Which?, second: Which?) -> List<Int> {
  [first, second].filter_map(choice => choice.map(it => Int(it)))
}

// If any of them would be refused, none is approved.
fn Model.approve_one_by_one(edit self, ticked: List<Int>) -> List<(Text, Event)>? {
  if ticked.is_empty() { return none }
  var approved = copy self, done = List<(Text, Event)>()
  for maker in ticked { done = (try approved.apply(:approve(Which(maker)))) + done }
  self = approved
  done
}

// Those who are left out keep their places, and those who are chosen fill the rest in order.
fn Model.choose_makers(edit self, work: Which, chosen: List<Int>) -> List<(Text, Event)>? {
  if chosen.is_empty() or Set.of(chosen).size < chosen.size { return none }
  was = copy @works[work].makers
  leaving = was.filter(it => not chosen.has(it))
  var credited = List<Int>(), rest = copy chosen, done = List<(Text, Event)>()
  for maker in was {
    credited.push(if leaving.has(maker) { maker } else { rest.remove(0) })
  }

  @works[work].makers = credited + rest
  if not leaving.is_empty() {
    done.push(("cas", :asked_to_take_off(@names(leaving))))
    @works[work].leaving = leaving
  }

  if @works[work].makers != was { done.push(("cas", :edited)) }
  done
}

// ## The server

data Office { cas: TestClient, olga: TestClient }

// The work's request, or a made-up one if it has none.
fn Office.opened(self, model: Model, work: Which) -> Seen<OpenedRequest> {
  work_id = model.works[work].id
  shown = @olga.send(Server.works.page(work_id)).request?.opened
  Seen.of(shown else OpenedRequest { work_id, revision: 1, leaving: [], makers: [] })
}

// Returns whether the server accepted the action.
fn Office.send(self, model: Model, action: Action) -> Bool {
  seen = model.makers.map(maker => seen_maker(@cas, maker.id))
  reply = match action {
    :propose(maker, earliest, latest) => @cas.post_call(
      Server.ranges.propose(
        seen[maker],
        earliest.map(it => Year(it)),
        latest.map(it => Year(it)),
        "A letter",
      )
    )
    :approve(maker) => @olga.post_call(Server.review.approve(seen[maker]))
    :approve_ticked(first, second) => @olga.post_call(
      Server.review.approve_ticked(Seen.of(picked(first, second).map(it => seen[it].value)))
    )
    :send_back(maker) => @olga.post_call(Server.review.send_back(seen[maker], "No"))
    :withdraw(maker) => @cas.post_call(Server.ranges.withdraw(seen[maker]))
    :choose_makers(which, first, second) => {
      work = model.works[which]
      was = poster(work.title, work.makers.map(it => model.makers[it].id))
      now = poster(work.title, picked(first, second).map(it => model.makers[it].id))
      @cas.post_call(Server.works.update(work.id, edit_of(was, now, "A label")))
    }
    :approve_request(work) => @olga.post_call(Server.review.approve_request(@opened(model, work)))
    :send_back_request(work) =>
      @olga.post_call(Server.review.send_back_request(@opened(model, work), "No"))
    :withdraw_request(work) => @cas.post_call(Server.requests.withdraw(@opened(model, work)))
    :set_term(years) =>
      @olga.post_call(Server.term.set(Edit.of(model.term, Term(years)), "A new law"))
  }

  expect reply.status() is 200 | 400
  reply.status() == 200
}

fn compare_lists(reader: TestClient, model: Model) {
  rows = reader.send(Server.collection.list(Query {})).rows
  expect rows.map(row => (row.release, row.status))
    == model.works.map(work => (model.release(work), model.status(work)))
  expect rows.map(row => row.makers)
    == model.works.map(work => work.makers.map(it => model.makers[it].name).join(", "))

  shown = anonymous().send(Server.gallery.browse(Wanted {})).works
  free = model.works
    .filter(work => model.status(work) is :free)
    .sorted_by(work => -model.last_death(work).1)
  expect shown.map(it => (it.id, some(it.free_since)))
    == free.map(work => (work.id, model.release(work).latest))

  ahead = reader.send(Server.calendar.around(none))
  expect (ahead.free, ahead.possibly_free, ahead.in_copyright)
    == (model.count(:free), model.count(:uncertain), model.count(:protected))
  for new_year in ahead.years {
    freed = model.works.filter(work => model.release(work).latest == new_year.year)
    exact = freed.count(work => model.release(work).earliest == new_year.year)
    expect new_year.exact == exact and new_year.at_the_latest == freed.size - exact
  }

  recent = reader.send(Server.history.recent(none))
  var changes = copy recent.changes
  if recent.older is some(older) { changes += reader.send(Server.history.recent(older)).changes }
  expect changes.map(change => (change.author, change.event)) == model.history
}

fn compare_ranking(reader: TestClient, model: Model) {
  ranked = reader.send(Server.research.ranking(Query {})).page.rows
  expect ranked.map(row => row.held) == ranked.map(row => row.held).sorted().reversed()
  for i, maker in model.makers {
    (row, held) = (ranked.first_where(it => it.maker.id == maker.id), model.held_by(i))
    expect (row is none) == held.is_empty() and (row?.held else 0) == held.size
    expect (row?.possibly_free else 0) == held.count(work => model.status(work) is :uncertain)
  }
}

// What the officer is told that a decision would do is what it does in the model.
fn compare_previews(reader: TestClient, model: Model) {
  for years in [69, 71] {
    gained = Model { ..model, term: Term(years) }.count(:free) - model.count(:free)
    expect reader.send(Server.term.preview(Term(years))) == gained
  }

  for i, maker in model.makers {
    if maker.waiting is none { continue }
    var approved = copy model, sent_back = copy model
    _ = approved.apply(:approve(Which(i)))
    _ = sent_back.apply(:send_back(Which(i)))
    told = reader.send(Server.effects.of_proposal(maker.id))
    theirs = model.works.filter(work => work.makers.has(i))
    expect told.freed_if_approved == approved.count(:free) - model.count(:free)
    expect told.freed_if_sent_back == sent_back.count(:free) - model.count(:free)
    expect told.page.rows.map(it => (it.release, it.status, it.status_if_sent_back))
      == theirs.map(work => (approved.release(work), approved.status(work), sent_back.status(work)))
  }

  choices: List<List<Int>> = [[0], [1], [2], [0, 1], [0, 2], [1, 2], [0, 1, 2]]
  for ticked in choices {
    var approved = copy model
    if approved.approve_one_by_one(ticked) is none { continue }
    expect reader.send(Server.effects.count_freed(ticked.map(it => model.makers[it].id)))
      == approved.count(:free) - model.count(:free)
  }
}

fn compare_requests(reader: TestClient, model: Model) {
  queue = reader.send(Server.review.request_queue(1)).rows
  expect queue.size == model.works.count(work => work.leaving is not none)
  expect reader.send(Server.review.count())
    == queue.size + model.makers.count(it => it.waiting is not none)
  for i, work in model.works {
    if work.leaving is none { continue }
    told = queue.first_where(it => it.opened.work_id == work.id) else panic("it's in the queue")
    var approved = copy model
    _ = approved.apply(:approve_request(Which(i)))
    expect (told.today.release, told.today.status) == (model.release(work), model.status(work))
    expect (told.if_approved.release, told.if_approved.status)
      == (approved.release(approved.works[i]), approved.status(approved.works[i]))
  }
}

// So that even a short run has ranges and a request to decide on, and a work that's free.
const opening: List<Action> = [
  :propose(0, 1955, 1956),
  :approve(0),
  :propose(1, 1955, 1957),
  :approve(1),
  :propose(1, 1956, 1956),
  :propose(2, none, 1955),
  :choose_makers(1, 0, none),
]

test "the server agrees with a plain model after each action" (actions: Actions) {
  set_time_limit(5m)
  play(() => {
    office = Office { cas: invited("cas", :cataloger), olga: invited("olga", :officer) }
    var model = Model { history: List.filled(6, ("cas", Event.added)) }
    for name in ["Roos", "Smit", "Vos"] {
      model.makers.push(ModelMaker { id: add_maker(office.cas, name), name })
    }

    credits: List<(Text, List<Int>)> = [("Almanac", [0]), ("Dunes", [0, 1]), ("Ferry", [2, 1])]
    for (title, credited) in credits {
      id = add_work(office.cas, title, credited.map(it => model.makers[it].id))
      model.works.push(ModelWork { id, title, makers: credited })
    }

    for action in opening + actions {
      is_accepted = office.send(model, action)
      entries = model.apply(action)
      expect is_accepted == (entries is not none)
      if entries is some(done) { model.history = done + model.history }
      compare_lists(office.olga, model)
      compare_ranking(office.olga, model)
      compare_previews(office.olga, model)
      compare_requests(office.olga, model)
    }
  })
}
