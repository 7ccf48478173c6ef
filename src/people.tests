import calls { Edit }
import tasks
import test_tabs { open_tab }
import server/scenarios { TestClient, anonymous, checkpoint, kill, start, wait }
import ./account { mailed_code, signed_in }
import ./main { play }
import ./nursery { Delay }
import ./people
import ./reset
import ./roles { Role }

// Returns someone whom the admin has invited, and their account's id.
pub fn invited(name: Str, role: Role = :breeder) -> (TestClient, Text) {
  (admin, since) = (signed_in("admin"), checkpoint())
  admin.send(Server.people.invite(name, "{name.lower_ascii()}@example.com", role))
  anonymous().send(Server.reset.set_password(mailed_code(name, since), "a-password"))
  (signed_in(name), id_of(admin, name.lower_ascii()))
}

pub fn id_of(staff: TestClient, name: Str) -> Text {
  everyone = staff.send(Server.people.list())
  copy (everyone.first_where(it => it.email == "{name}@example.com") else panic("not listed")).id
}

test "an admin invites someone as a manager, demotes them, and disables them"
    with scenarios, test_tabs {
  play(() => {
    (office, since) = (signed_in("admin").open_tab("/account"), checkpoint())
    office.click("People")
    office.type("Their name", "ann")
    office.type("Their email", "ann@example.com")
    office.type("Their role", "manager")
    office.click("Invite")
    anonymous().send(Server.reset.set_password(mailed_code("ann", since), "a-password"))

    ann = signed_in("ann")
    expect ann.send(Server.people.list()).size == 2
    office.click("Make ann@example.com breeder")
    expect ann.send(Server.people.list()) fails e and e.kind is :forbidden
    office.click("Disable ann@example.com")
    expect ann.send(Server.people.list()) fails e and e.kind is :signed_out
  })
}

test "a manager invites a breeder" with scenarios {
  play(() => {
    ((ann, _), since) = (invited("ann", :manager), checkpoint())
    ann.send(Server.people.invite("Cy", "cy@example.com", :breeder))
    anonymous().send(Server.reset.set_password(mailed_code("cy", since), "a-password"))
    cy = signed_in("cy")
    expect cy.send(Server.account.my_name()) == "Cy" and not cy.send(Server.account.is_manager())
  })
}

test "a manager can't give a role, or change their equals or an admin" with scenarios {
  play(() => {
    ((ann, _), _) = (invited("ann", :manager), invited("bo", :manager))
    inviting = Server.people.invite("cy", "cy@example.com", :manager)
    expect ann.send(inviting) fails e and e.kind is :forbidden
    for person in ann.send(Server.people.list()) {
      expect ann.send(Server.people.set_disabled(person.id, true)) fails e and e.kind is :forbidden
    }
  })
}

test "an admin can disable another, even the first, but not themselves" with scenarios {
  play(() => {
    ((ann, ann_id), first) = (invited("ann", :admin), signed_in("admin"))
    ann.send(Server.people.set_disabled(id_of(ann, "admin"), true))
    expect first.send(Server.people.list()) fails e and e.kind is :signed_out
    expect ann.send(Server.people.set_disabled(ann_id, true)) fails e and e.kind is :forbidden
  })
}

test "nobody can take another's name, or be invited under it" with scenarios {
  play(() => {
    (_, (ben, _), admin) = (invited("Ana"), invited("Ben"), signed_in("admin"))
    (name, refusal) = (
      each("Ana", "ANA ", "A\u{200b}na"),
      "Someone is already called Ana. Add a surname or an initial.",
    )
    expect ben.send(Server.account.rename(Edit.of("Ben", name))) fails e and e.message == refusal
    expect admin.send(Server.people.invite(name, "cy@example.com", :breeder)) fails e
      and e.message == refusal

    // Their own name is no obstacle, and nor is that of someone who is invited a second time.
    expect ben.send(Server.account.rename(Edit.of("Ben", "BEN"))) == "BEN"
    for _ in 0..2 {
      admin.send(Server.people.invite("Ana Cruz", "cy@example.com", :breeder))
    }

    expect admin.send(Server.people.list()).map(it => copy it.name).sorted()
      == ["Admin", "Ana", "Ana Cruz", "BEN"]
  })
}

test "of two people who take one name at once, just one gets it" (delays: [Delay; 2])
    with scenarios {
  set_time_limit(5m)
  play(() => {
    names = ["Ana", "Ben"]
    clients = names.map(name => invited(name).0)
    statuses = simulate(only: [], () => tasks.map_index(2, i => {
      wait(1ms * delays[i])
      clients[i].post_call(Server.account.rename(Edit.of(names[i], "Cy"))).status()
    }))

    expect statuses.sorted() == [200, 400]
  })
}

test "an admin who is added from the settings gets a name of their own" with scenarios {
  play(() => {
    for name in ["second", "third"] {
      kill()
      start(["ADMIN_EMAIL={name}@example.com"])
    }

    expect signed_in("third").send(Server.people.list()).map(it => copy it.name).sorted()
      == ["Admin", "Admin 2", "Admin 3"]
  })
}
