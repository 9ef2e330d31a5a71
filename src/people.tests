import tasks
import test_tabs { open_tab }
import server/scenarios { TestClient, anonymous, checkpoint }
import ./account { email_of, mailed_code, signed_in }
import ./main { play }
import ./people
import ./reset
import ./roles { Role }

// Returns someone whom Sri has invited, and their account's id.
pub fn invited(name: Str, role: Role = :volunteer) -> (TestClient, Text) {
  (sri, since) = (signed_in("sri"), checkpoint())
  sri.send(Server.people.invite(name, email_of(name), role))
  anonymous().send(Server.reset.set_password(mailed_code(name, since), "a-password"))
  (signed_in(name), id_of(sri, name))
}

fn id_of(staff: TestClient, name: Str) -> Text {
  everyone = staff.send(Server.people.list())
  copy (everyone.first_where(it => it.email == email_of(name)) else panic("not listed")).id
}

test "a coordinator invites another, demotes them, and disables them" with scenarios, test_tabs {
  play(() => {
    (office, since) = (signed_in("sri").open_tab("/account"), checkpoint())
    office.click("People")
    office.type("Their name", "Ani")
    office.type("Their email", "ani@example.com")
    office.type("Their role", "coordinator")
    office.click("Invite")
    anonymous().send(Server.reset.set_password(mailed_code("ani", since), "a-password"))

    ani = signed_in("ani")
    expect ani.send(Server.people.list()).size == 2
    office.click("Change Ani")
    office.click("Make volunteer")
    expect ani.send(Server.people.list()) fails e and e.kind is :forbidden
    office.click("Change Ani")
    office.click("Disable")
    expect ani.send(Server.people.list()) fails e and e.kind is :signed_out
  })
}

test "a volunteer can't invite anyone, give a role or disable an account" with scenarios {
  play(() => {
    (ani, _) = invited("Ani")
    inviting = Server.people.invite("Citra", "citra@example.com", :volunteer)
    expect ani.send(inviting) fails e and e.kind is :forbidden
    for person in signed_in("sri").send(Server.people.list()) {
      expect ani.send(Server.people.set_role(person.id, :coordinator)) fails e
        and e.kind is :forbidden
      expect ani.send(Server.people.set_disabled(person.id, true)) fails e and e.kind is :forbidden
    }
  })
}

test "a coordinator can disable another, even the first, but not themselves" with scenarios {
  play(() => {
    ((ani, ani_id), first) = (invited("Ani", :coordinator), signed_in("sri"))
    ani.send(Server.people.set_disabled(id_of(ani, "sri"), true))
    expect first.send(Server.people.list()) fails e and e.kind is :signed_out
    expect ani.send(Server.people.set_disabled(ani_id, true)) fails e and e.kind is :forbidden
  })
}

test "if two coordinators remove each other at once, one of them is left" with scenarios {
  play(() => {
    ((ani, ani_id), sri) = (invited("Ani", :coordinator), signed_in("sri"))
    (sri_id, disables) = (id_of(sri, "sri"), each(true, false))
    replies = simulate(only: [], () => tasks.map_index(2, i => match i {
      0 => sri.post_call(Server.people.set_role(ani_id, :volunteer))
      _ if disables => ani.post_call(Server.people.set_disabled(sri_id, true))
      else => ani.post_call(Server.people.set_role(sri_id, :volunteer))
    }))

    expect replies.count(reply => reply.status() == 200) == 1
    expect [sri, ani].count(it => it.post_call(Server.people.list()).status() == 200) == 1
  })
}
