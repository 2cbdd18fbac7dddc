// What becomes of an invitation when the admin who sent it is shut out.
import server/scenarios { TestClient, anonymous, checkpoint, kill, start, wait }
import ./account { mailed_code, signed_in }
import ./main { play }
import ./people { id_of, invited }
import ./reset
import ./roles { Role }

with scenarios

// Returns the code in their link.
fn invite(admin: TestClient, name: Str, role: Role) -> Text {
  since = checkpoint()
  admin.send(Server.people.invite(name, "{name}@example.com", role))
  mailed_code(name, since)
}

// Returns whether the link worked.
fn accept(code: Str) -> Bool {
  anonymous().post_call(Server.reset.set_password(code, "a-password")).status() == 200
}

fn everyone(admin: TestClient) -> List<Text> {
  admin.send(Server.people.list()).map(it => it.name).sorted()
}

test "the invitations of an admin who is shut out end, and don't come back with them" {
  play(() => {
    (first, dirk) = (signed_in("admin"), invited("dirk", :admin))
    (els, gijs) = (invite(dirk, "els", :admin), invite(dirk, "gijs", :cataloger))
    _ = invite(dirk, "hanna", :reader)
    expect accept(gijs)
    hanna = invite(first, "hanna", :reader)
    if each(false, true) {
      kill()
      start([])
    }

    (id, is_disabled) = (id_of(first, "dirk"), each(true, false))
    if is_disabled {
      first.send(Server.people.set_disabled(id, true))
    } else {
      first.send(Server.people.set_role(id, :reader))
    }

    expect not accept(els) and everyone(first) == ["Admin", "dirk", "gijs", "hanna"]
    wait(11m)  // An address isn't mailed twice in ten minutes.
    since = checkpoint()
    anonymous().send(Server.reset.send_link("els@example.com"))
    wait(1m)
    expect since.outgoing_calls("MAIL els@example.com").is_empty()
    expect signed_in("gijs").send(Server.account.me()).role is :cataloger
    expect accept(hanna)

    first.send(Server.people.set_disabled(id, false))
    first.send(Server.people.set_role(id, :admin))
    expect not accept(els)
    expect accept(invite(first, "els", :admin))
  })
}
