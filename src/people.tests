import tasks
import test_tabs { css }
import server/scenarios { TestClient, anonymous, checkpoint, wait }
import ./account { mailed_code, signed_in }
import ./main { play }
import ./people
import ./reset
import ./roles { Role }

// Returns someone whom the admin has invited.
pub fn invited(name: Str, role: Role) -> TestClient {
  (admin, since) = (signed_in("admin"), checkpoint())
  admin.send(Server.people.invite(name, "{name}@example.com", role))
  anonymous().send(Server.reset.set_password(mailed_code(name, since), "a-password"))
  signed_in(name)
}

pub fn id_of(staff: TestClient, name: Str) -> Text {
  everyone = staff.send(Server.people.list())
  copy (everyone.first_where(it => it.email == "{name}@example.com") else panic("not listed")).id
}

test "an admin invites another, demotes them, and disables them" with scenarios, test_tabs {
  play(() => {
    (office, since) = (signed_in("admin").open_tab("/account"), checkpoint())
    office.click("People")
    office.type("Their name", "ann")
    office.type("Their email", "ann@example.com")
    office.type("Their role", "Admin")
    office.click("Invite")
    anonymous().send(Server.reset.set_password(mailed_code("ann", since), "a-password"))

    ann = signed_in("ann")
    expect ann.send(Server.people.list()).size == 2
    office.click("Role of ann@example.com")
    office.click(css("[role=menuitemradio]", text: "Cataloger"))
    expect ann.send(Server.people.list()) fails e and e.kind is :forbidden
    office.click("Disable ann@example.com")
    expect ann.send(Server.people.list()) fails e and e.kind is :signed_out
  })
}

test "nobody but an admin can invite someone, give a role or disable an account" with scenarios {
  play(() => {
    (ann, _) = (invited("ann", each(:cataloger, :officer)), invited("bo", :reader))
    expect ann.send(Server.people.invite("cy", "cy@example.com", :reader)) fails e
      and e.kind is :forbidden
    for person in signed_in("admin").send(Server.people.list()) {
      expect ann.send(Server.people.set_role(person.id, :officer)) fails e and e.kind is :forbidden
      expect ann.send(Server.people.set_disabled(person.id, true)) fails e and e.kind is :forbidden
    }
  })
}

test "an admin can disable another, even the first, but not themselves" with scenarios {
  play(() => {
    (ann, first) = (invited("ann", :admin), signed_in("admin"))
    ann.send(Server.people.set_disabled(id_of(ann, "admin"), true))
    expect first.send(Server.people.list()) fails e and e.kind is :signed_out
    expect ann.send(Server.people.set_disabled(id_of(ann, "ann"), true)) fails e
      and e.kind is :forbidden
  })
}

test "when two admins remove each other at once, one of them is left" with scenarios {
  play(() => {
    (ann, first) = (invited("ann", :admin), signed_in("admin"))
    racers = [
      ann.new_call(Server.people.set_role(id_of(ann, "admin"), :reader)),
      first.new_call(Server.people.set_disabled(id_of(ann, "ann"), true)),
    ]
    replies = simulate(only: [], () => tasks.map_index(2, i => racers[i].send()))
    expect replies.count(reply => reply.status() == 200) == 1
    expect [ann, first].count(it => it.post_call(Server.people.list()).status() == 200) == 1
  })
}

test "a stranger who asks for a link gets no mail and no account" with scenarios {
  play(() => {
    since = checkpoint()
    anonymous().send(Server.reset.send_link("eve@example.com"))
    wait(1m)
    expect since.outgoing_calls("MAIL eve@example.com").is_empty()
    expect signed_in("admin").send(Server.people.list()).map(it => it.email)
      == ["admin@example.com"]
  })
}

test "an invitation that has been withdrawn lets nobody in" with scenarios {
  play(() => {
    (admin, since) = (signed_in("admin"), checkpoint())
    admin.send(Server.people.invite("Eve", "eve@example.com", :officer))
    code = mailed_code("eve", since)
    admin.send(Server.people.withdraw(id_of(admin, "eve")))
    expect anonymous().send(Server.reset.set_password(code, "a-password")) fails _
    expect admin.send(Server.people.list()).map(it => it.email) == ["admin@example.com"]
  })
}
