// What becomes of an invitation when the admin who sent it is shut out.
import tasks
import server/scenarios { TestClient, anonymous, checkpoint, kill, start, wait }
import ./account { mailed_code, signed_in }
import ./main { play }
import ./people { id_of, invited }
import ./reset
import ./roles { Role }

with scenarios

// Returns the code in their link.
fn invite(admin: TestClient, name: Str, role: Role) -> Text {
  since = checkpoint()
  admin.send(Server.people.invite(name, "{name}@example.com", role))
  mailed_code(name, since)
}

// Returns whether the link worked.
fn accept(code: Str) -> Bool {
  anonymous().post_call(Server.reset.set_password(code, "a-password")).status() == 200
}

fn everyone(admin: TestClient) -> List<Text> {
  admin.send(Server.people.list()).map(it => it.name).sorted()
}

test "the invitations of an admin who is shut out end, and don't come back with them" {
  play(() => {
    (first, dirk) = (signed_in("admin"), invited("dirk", :admin))
    (els, gijs) = (invite(dirk, "els", :admin), invite(dirk, "gijs", :cataloger))
    _ = invite(dirk, "hanna", :reader)
    expect accept(gijs)
    hanna = invite(first, "hanna", :reader)
    if each(false, true) {
      kill()
      start([])
    }

    (id, is_disabled) = (id_of(first, "dirk"), each(true, false))
    if is_disabled {
      first.send(Server.people.set_disabled(id, true))
    } else {
      first.send(Server.people.set_role(id, :reader))
    }

    expect not accept(els) and everyone(first) == ["Admin", "dirk", "gijs", "hanna"]
    wait(11m)  // An address isn't mailed twice in ten minutes.
    since = checkpoint()
    anonymous().send(Server.reset.send_link("els@example.com"))
    wait(1m)
    expect since.outgoing_calls("MAIL els@example.com").is_empty()
    expect signed_in("gijs").send(Server.account.me()).role is :cataloger
    expect accept(hanna)

    first.send(Server.people.set_disabled(id, false))
    first.send(Server.people.set_role(id, :admin))
    expect not accept(els)
    expect accept(invite(first, "els", :admin))
  })
}

test "an invitation that's sent just as its sender is shut out lets nobody in" {
  play(() => {
    (first, dirk) = (signed_in("admin"), invited("dirk", :admin))
    id = id_of(first, "dirk")
    racers = [
      dirk.new_call(Server.people.invite("els", "els@example.com", :admin)),
      if each(true, false) {
        first.new_call(Server.people.set_disabled(id, true))
      } else {
        first.new_call(Server.people.set_role(id, :reader))
      },
    ]
    replies = simulate(only: [], () => tasks.map_index(2, i => racers[i].send()))
    expect replies[1].status() == 200 and everyone(first) == ["Admin", "dirk"]
  })
}

// ## Against a plain model

type Colleague = dirk | els | gijs

// The first admin acts, unless `by` is an active admin.
type Step =
  | invite(by: Colleague, whom: Colleague, role: Role)
  | accept(Colleague)
  | withdraw(Colleague)
  | set_role(Colleague, Role)
  | set_disabled(Colleague, Bool)

type Steps = List<Step> where it.size <= 12

// `sender` is none once they've accepted.
data Account { role: Role, sender: Text?, is_disabled: Bool = false }

fn Account.is_active_admin(self) -> Bool {
  @role is :admin and @sender is none and not @is_disabled
}

data Staff { accounts: Map<Text, Account> = Map(), links: Map<Text, Text> = Map() }

// Takes the step on the server too, if the model allows it.
fn Staff.apply(edit self, first: TestClient, step: Step) {
  match step {
    :invite(by, whom, role) => {
      if @accounts.get(whom.name) is some(it) and (it.sender is none or it.is_disabled) { return }
      sender = if @accounts.get(by.name)?.is_active_admin() == true { by.name } else { "admin" }
      @links[whom.name] = invite(signed_in(sender), whom.name, role)
      @accounts[whom.name] = Account { role, sender: Text(sender) }
    }
    :accept(whom) => {
      code = @links.swap_remove(whom.name) else return
      expect accept(code) == @accounts.has(whom.name)
      if edit @accounts.get(whom.name) is some(account) { account.sender = none }
    }
    :withdraw(whom) => if @accounts.get(whom.name)?.sender is not none {
      first.send(Server.people.withdraw(id_of(first, whom.name)))
      _ = @accounts.swap_remove(whom.name)
    }
    :set_role(whom, role) => if edit @accounts.get(whom.name) is some(account) {
      first.send(Server.people.set_role(id_of(first, whom.name), role))
      account.role = role
    }
    :set_disabled(whom, is_disabled) => if edit @accounts.get(whom.name) is some(account) {
      first.send(Server.people.set_disabled(id_of(first, whom.name), is_disabled))
      account.is_disabled = is_disabled
      if is_disabled { _ = @links.swap_remove(whom.name) }  // That ends their own link.
    }
  }

  admins = @accounts.keys().filter(name => @accounts[name].is_active_admin()) + ["admin"]
  @accounts.retain((_, account) => admins.has(account.sender else "admin"))
}

// So that even a short run has an invitation to lose.
const opening: List<Step> = [
  :invite(:dirk, :dirk, :admin),
  :accept(:dirk),
  :invite(:dirk, :els, :admin),
  :invite(:dirk, :gijs, :reader),
]

test "an invitation works just while whoever sent it last has stayed an active admin" (
  steps: Steps,
) {
  set_time_limit(5m)
  play(() => {
    first = signed_in("admin")
    var staff = Staff {}
    for step in opening + steps + Colleague.all.map(it => Step.accept(it)) {
      staff.apply(first, step)
      listed = first.send(Server.people.list()).filter(it => it.may_change)
      expect listed.map(it => (it.name, it.role, it.is_invited)).sorted_by(it => it.0[..])
        == staff.accounts
          .map((name, it) => (name, it.role, it.sender is not none))
          .sorted_by(it => it.0[..])
    }
  })
}
