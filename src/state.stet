// What the server saves, and the rules that it follows. Rows are held in memory, and each change is
// synced to a log on disk before the reply is sent.
import server/members
import server/private_rows { Private }
import server/saved_state
import server/store
import ../share/years { Span }
import ./dating { Dating }
import ./roles { Role }
import ./rules

// A form shows the message that follows each `where`.
pub type Name = Text
  where not it.is_blank() and it.char_count() <= 100, "Enter a name of up to 100 characters."

pub type Line = Text where it.char_count() <= 200, "Keep this to 200 characters."

pub type Reason = Text
  where not it.is_blank() and it.char_count() <= 2_000, "Explain this, in up to 2,000 characters."

pub data MakerDetails { name: Name, about: Line = "" }
pub data Maker { details: MakerDetails, dating: Dating = Dating {} }

pub type Event =
  | added
  | edited
  | removed
  | proposed(Span)
  | withdrew(Span)
  | approved(Span)
  | sent_back(Span)

// A line in the history. `subject` is what its subject was called then, and `note` is a source or a
// reason.
pub data Entry { at: Moment, subject: Text, event: Event, note: Text }

pub type State {
  // Colleagues' names, by user id. Show these to others, and not email addresses.
  pub names: store.Table<Text, Name> = store.Table(),
  pub makers: store.Table<Text, Maker> = store.Table(),  // by id

  // By the id of what changed, and then in order. A row's owner is whoever made the change. Notes
  // may name living heirs, so these rows are private.
  pub history: store.Table<(Text, Text), Private<Entry>> = store.Table(),
}

pub State is store.Tables

pub const database = saved_state.Database<State>.new()

// Users sign in with an email address that they've shown is theirs. Their session is in a cookie.
pub const store_options: saved_state.Options = saved_state.Options {
  members: members.Options {
    token_transport: :cookie,
    names: :confirmed_emails,
    // So that an admin who leaves can be removed by another.
    top_role: Role.admin.rank(),
  },
}

pub State is saved_state.Stored {
  keeps_members = true
  keeps_jobs = true
  staff_role = Role.admin.rank()  // An export that takes `Staff` is only for admins.

  // This runs after every change, whichever mutation made it. If a rule is broken, nothing is
  // saved. Each `proved require` has the prover show that no mutation ever does break one.
  fn rules(before: State, after: State, edit tx: saved_state.Tx) {
    State { names, makers: _, history: _ } = after

    only_own_name = names.all_changes(before.names, (member_id, _, _) => member_id == tx.user_id)
    tx.guard_rule(
      "only an admin can set someone else's name",
      only_own_name or tx.role == Role.admin.rank(),
    )

    kept_catalog = tx.keeps_rule(
      "only a cataloger changes the catalog",
      rules.only_catalogers_catalog(before, after, tx),
    )
    proved require kept_catalog

    kept_proposals = tx.keeps_rule(
      "a range is proposed by a cataloger, in their own name",
      rules.proposals_are_signed(before, after, tx),
    )
    proved require kept_proposals

    kept_approvals = tx.keeps_rule(
      "an officer approves just what someone else proposed",
      rules.approvals_follow_proposals(before, after, tx),
    )
    proved require kept_approvals

    kept_revisions =
      tx.keeps_rule("a changed range has a new revision", rules.revisions_go_up(before, after))
    proved require kept_revisions

    kept_record =
      tx.keeps_rule("changes are in the history", rules.changes_are_recorded(before, after))
    proved require kept_record

    kept_history = tx.keeps_rule(
      "the history is signed, and never rewritten",
      rules.history_is_honest(before, after, tx),
    )
    proved require kept_history
  }
}
