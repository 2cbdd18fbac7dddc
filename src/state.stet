// What the server saves, and the rules that it follows. Rows are held in memory, and each change is
// synced to a log on disk before the reply is sent.
import fields
import unicode
import server/backend_uploads { SavedFile }
import server/members
import server/private_rows { Private }
import server/saved_state
import server/store
import ../share/copyright { Term }
import ../share/years { Span }
import ./capacity
import ./dating { Dating }
import ./rights
import ./roles
import ./roles { Role }
import ./rules

// A form shows the message that follows each `where`.
pub type Name = Text
  where not it.is_blank() and it.char_count() <= 100, "Enter a name of up to 100 characters."

pub type Line = Text where it.char_count() <= 200, "Keep this to 200 characters."

pub type Reason = Text
  where not it.is_blank() and it.char_count() <= 2_000, "Explain this, in up to 2,000 characters."

pub data MakerDetails { name: Name, about: Line = "" }
pub data Maker { details: MakerDetails, dating: Dating = Dating() }

pub data MakerIndexes { size: store.Index<Int> }

pub MakerIndexes is store.Indexes<Text, Maker> {
  fn add_keys(edit self, _id: Text, maker: Maker) {
    @size.add_amount(capacity.total, capacity.of_maker(maker.details))
  }
}

pub type Makers = store.Table<Text, Maker, store.InMemory, MakerIndexes>

pub type Title = Text
  where not it.is_blank() and it.char_count() <= 300, "Enter a title of up to 300 characters."

pub type ObjectNumber = Text
  where not it.is_blank() and it.char_count() <= 50,
    "Enter an object number of up to 50 characters."

pub type Description = Text where it.char_count() <= 2_000, "Keep this to 2,000 characters."

pub table Kind | title: Str {
  painting     | "Painting"
  drawing      | "Drawing"
  print        | "Print"
  poster       | "Poster"
  photograph   | "Photograph"
  sculpture    | "Sculpture"
  design       | "Applied art"
  book         | "Book"
  other        | "Other"
}

pub Kind is fields.Fields

pub data WorkDetails {
  number: ObjectNumber,
  title: Title,
  kind: Kind = :painting,
  dated: Line = "",
  description: Description = "",
  maker_ids: List<Text> = [],
}

// Each upload gets a new id, by which a page can tell that the picture has changed.
pub data Picture { id: Text, file: SavedFile }

pub data Work { details: WorkDetails, picture: Picture? = none }
  where not details.maker_ids.is_empty()

// A request to take some of a work's makers off it. Its reason is in the history. `revision` is how
// many entries the work's history had once the request or the work's makers last changed, so one
// that's changed and changed back isn't the same one.
pub data Request { leaving: List<Text>, author_id: Text, revision: Int }

pub data WorkIndexes { number: store.Index<Text>, maker: store.Index<Text>, size: store.Index<Int> }

pub WorkIndexes is store.Indexes<Text, Work> {
  fn add_keys(edit self, _id: Text, work: Work) {
    @size.add_amount(capacity.total, capacity.of_work(work.details))
    @number.add(number_key(work.details.number))
    for id in work.details.maker_ids { @maker.add(id) }
  }
}

// Numbers are often pasted, so two that read the same have the same key.
pub fn number_key(number: Str) -> Text {
  var visible = ""
  for character in number.chars {
    if not unicode.is_default_ignorable(character) { visible.push_char(character) }
  }

  unicode.name_key(unicode.words(visible).join(" "))
}

pub type Event =
  | added
  | edited
  | removed
  | set_picture
  | removed_picture
  | proposed(Span)
  | withdrew(Span)
  | approved(Span)
  | sent_back(Span)
  | set_term(previous: Int, term: Int)
  | asked_to_take_off(makers: Text)
  | withdrew_request(makers: Text)
  | approved_request(makers: Text)
  | sent_back_request(makers: Text)

// A line in the history. `subject` is what its subject was called then, and `note` is a source or a
// reason.
pub data Entry { at: Moment, subject: Text, event: Event, note: Text }

pub data HistoryIndexes { order: store.Index<Text> }

pub HistoryIndexes is store.Indexes<(Text, Text), Private<Entry>> {
  fn add_keys(edit self, key: (Text, Text), _entry: Private<Entry>) { @order.add(key.1) }
}

// The term's history is kept under this id.
pub const term_id = "term"

pub type State {
  // Colleagues' names, by user id. Show these to others, and not email addresses.
  pub names: store.Table<Text, Name> = store.Table(),

  // The admin who last invited each colleague, by that colleague's id. Invitations from before this
  // was saved have no row.
  pub inviters: store.Table<Text, Text> = store.Table(),
  pub makers: Makers = store.Table(),  // by id
  pub works: store.Table<Text, Work, store.InMemory, WorkIndexes> = store.Table(),  // by id
  pub requests: store.Table<Text, Request> = store.Table(),  // by the work's id
  pub term: Term = 70,  // as in article 37 of the Dutch Copyright Act

  // By the id of what changed, and then in order. A row's owner is whoever made the change. Notes
  // may name living heirs, so these rows are private.
  pub history: store.Table<(Text, Text), Private<Entry>, store.InMemory, HistoryIndexes> =
    store.Table(),
}

pub State is store.Tables

pub const database = saved_state.Database<State>.new()

// Users sign in with an email address that they've shown is theirs. Their session is in a cookie.
pub const store_options: saved_state.Options = saved_state.Options {
  members: members.Options {
    token_transport: :cookie,
    names: :confirmed_emails,
    // So that an admin who leaves can be removed by another.
    top_role: Role.admin.rank(),
  },
  // An import may rewrite 20,000 works, each with a description of up to 8 KB.
  max_change_bytes: 256 << 20,
}

pub State is saved_state.Stored {
  keeps_members = true
  keeps_jobs = true
  keeps_files = true
  staff_role = Role.admin.rank()  // An export that takes `Staff` is only for admins.

  // This runs after every change, whichever mutation made it. If a rule is broken, nothing is
  // saved. Each `proved require` has the prover show that no mutation ever does break one.
  fn rules(before: State, after: State, edit tx: saved_state.Tx) {
    State { names, inviters: _, makers: _, works, requests: _, term: _, history: _ } = after

    only_own_name = names.all_changes(before.names, (member_id, _, _) => member_id == tx.user_id)
    tx.guard_rule(
      "only an admin can set someone else's name",
      only_own_name or tx.role == Role.admin.rank(),
    )

    tx.guard_rule(
      "no invitation outlasts its sender's time as an active admin",
      rules.inviters_are_admins(after, tx),
    )

    // A unique index would keep the server from starting if two saved works already shared a key.
    has_own_number = works.all_new_values(
      before.works,
      work => work.details.number,
      number => works.count_by(it => it.number, number_key(number)) == 1,
    )
    tx.guard_rule("no work is given another's object number", has_own_number)

    // This is what refuses a save that doesn't fit, so no mutation has to test for that.
    tx.guard_rule(
      "the catalog doesn't grow past its limit",
      capacity.has_room(before, capacity.used(after) - capacity.used(before)),
      message: capacity.full,
    )

    kept_catalog = tx.keeps_rule(
      "only a cataloger changes the catalog",
      rules.only_catalogers_catalog(before, after, tx),
    )
    proved require kept_catalog

    kept_makers = tx.keeps_rule(
      "makers come off a work only when an officer approves just what someone else asked",
      rules.makers_come_off_as_asked(before, after, tx),
    )
    proved require kept_makers

    kept_requests = tx.keeps_rule(
      "a request is made by a cataloger, in their own name",
      rules.requests_are_signed(before, after, tx),
    )
    proved require kept_requests

    kept_request_revisions = tx.keeps_rule(
      "a request has a new revision when it or its work's makers change",
      rules.requests_are_renewed(before, after),
    )
    proved require kept_request_revisions

    kept_proposals = tx.keeps_rule(
      "a range is proposed by a cataloger, in their own name",
      rules.proposals_are_signed(before, after, tx),
    )
    proved require kept_proposals

    kept_approvals = tx.keeps_rule(
      "an officer approves just what someone else proposed",
      rules.approvals_follow_proposals(before, after, tx),
    )
    proved require kept_approvals

    kept_deaths = tx.keeps_rule(
      "only an officer's decision makes a maker's latest year earlier",
      rules.only_decisions_bring_deaths_forward(before, after, tx),
    )
    proved require kept_deaths

    kept_revisions =
      tx.keeps_rule("a changed range has a new revision", rules.revisions_go_up(before, after))
    proved require kept_revisions

    kept_term = tx.keeps_rule(
      "only an officer sets the term",
      rules.only_officers_set_term(before, after, tx),
    )
    proved require kept_term

    kept_record =
      tx.keeps_rule("changes are in the history", rules.changes_are_recorded(before, after))
    proved require kept_record

    kept_attributions = tx.keeps_rule(
      "the history names a work's old and new makers, with their years",
      rules.attributions_are_recorded(before, after, tx),
    )
    proved require kept_attributions

    kept_history = tx.keeps_rule(
      "the history is signed, and never rewritten",
      rules.history_is_honest(before, after, tx),
    )
    proved require kept_history

    // The harm that those rules are there to prevent, whatever a cataloger changes.
    if not tx.skips_proof and not roles.with_rank(tx.role).may(:decide) {
      proved require rights.no_work_is_free_sooner(before, after)
    }
  }

  // These are checked after every change, and on all the rows when a new release starts.
  fn invariants(before: State, after: State, edit checks: saved_state.Checks) {
    State { makers, works, .. } = after

    makers_exist = works.all_new_values(
      before.works,
      work => work.details.maker_ids,
      ids => ids.all(id => makers.has(id)),
    )
    kept_makers = checks.keeps_rule("a work's makers exist", makers_exist)
    proved require kept_makers

    no_works_left = makers.all_changes(before.makers, (id, _, _) => {
      makers.has(id) or works.count_by(it => it.maker, id) == 0
    })

    kept_works = checks.keeps_rule("a maker who has works isn't removed", no_works_left)
    proved require kept_works

    requests_fit = after.requests.all_changes(
      before.requests,
      (id, _, _) => rules.request_fits(after, id),
    ) and works.all_changes(before.works, (id, _, _) => rules.request_fits(after, id))
    checks.guard_rule("a request names some of its work's makers, and leaves one", requests_fit)
  }
}
