// What the server saves, and the rules that it follows. Rows are held in memory, and each change is
// synced to a log on disk before the reply is sent.
import server/members
import server/saved_state
import server/store
import ./roles
import ./roles { Role }

// A form shows the message that follows each `where`.
pub type Name = Text
  where not it.is_blank() and it.char_count() <= 100, "Enter a name of up to 100 characters."

pub type Line = Text where it.char_count() <= 200, "Keep this to 200 characters."

pub data MakerDetails { name: Name, about: Line = "" }
pub data Maker { details: MakerDetails }

pub type State {
  // Colleagues' names, by user id. Show these to others, and not email addresses.
  pub names: store.Table<Text, Name> = store.Table(),
  pub makers: store.Table<Text, Maker> = store.Table(),  // by id
}

pub State is store.Tables

pub const database = saved_state.Database<State>.new()

// Users sign in with an email address that they've shown is theirs. Their session is in a cookie.
pub const store_options: saved_state.Options = saved_state.Options {
  members: members.Options {
    token_transport: :cookie,
    names: :confirmed_emails,
    // So that an admin who leaves can be removed by another.
    top_role: Role.admin.rank(),
  },
}

pub State is saved_state.Stored {
  keeps_members = true
  keeps_jobs = true
  staff_role = Role.admin.rank()  // An export that takes `Staff` is only for admins.

  // This runs after every change, whichever mutation made it. If a rule is broken, nothing is
  // saved. Each `proved require` has the prover show that no mutation ever does break one.
  fn rules(before: State, after: State, edit tx: saved_state.Tx) {
    State { names, makers } = after
    role = roles.with_rank(tx.role)

    only_own_name = names.all_changes(before.names, (member_id, _, _) => member_id == tx.user_id)
    tx.guard_rule("only an admin can set someone else's name", only_own_name or role is :admin)

    same_makers = makers.all_changes(before.makers, (_, old_maker, new_maker) => {
      old_maker?.details == new_maker?.details
    })

    kept_makers = tx.keeps_rule(
      "only a cataloger adds, edits or removes a maker",
      same_makers or role.may(:catalog),
    )
    proved require kept_makers
  }
}
