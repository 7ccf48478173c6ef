import calls { Edit }
import tasks
import test_tabs { css, role }
import server/scenarios { anonymous, day, kill, start, wait }
import ../share/samples { on }
import ./account { signed_in }
import ./crosses
import ./main { play }
import ./nursery { Delay, at, figures, nursery }
import ./people { invited }

with scenarios, test_tabs

test "a claimed sowing can't be moved until every claimant has released it" {
  play(() => {
    farm = nursery()
    id = farm.sow("IR64", 1, "03-05")
    moving = Server.sowings.move(id, Edit.of(at(1, "03-05"), at(1, "03-09")))
    farm.hold(farm.ana, id)
    farm.hold(farm.ben, id)
    kill()
    start([])
    expect farm.mila.send(moving) fails e and e.message == "Ana and Ben must release this first."

    // Releasing twice, or with no claim, doesn't count for anyone else.
    for person in [copy farm.ana, copy farm.ana, copy farm.mila] {
      person.send(Server.claims.release(id))
    }

    expect anonymous().send(Server.claims.release(id)) fails e and e.kind is :signed_out
    expect farm.mila.send(moving) fails e and e.message == "Ben must release this first."
    farm.ben.send(Server.claims.release(id))
    expect farm.mila.send(moving) == at(1, "03-09")
  })
}

test "a claim can't be got round by another row, a removal or another day of sowing" {
  play(() => {
    farm = nursery()
    id = farm.sow("IR64", 1, "03-01")
    farm.hold(farm.ana, id)
    wait(day)
    for reply in [
      farm.mila.post_call(Server.sowings.move(id, Edit.of(at(1, "03-01"), at(2, "03-01")))),
      farm.mila.post_call(Server.sowings.remove(farm.seen(id))),
      farm.mila.post_call(Server.sowings.mark_sown(farm.seen(id), on("2027-03-02"))),
    ] {
      expect reply.contains("Ana must release this first.")
    }

    farm.mila.send(Server.sowings.mark_sown(farm.seen(id), on("2027-03-01")))
    expect farm.sowing(id).stage == :sown and farm.sowing(id).claimant_names() == ["Ana"]
  })
}

test "a claim outlasts its breeder's cross, and their leaving" {
  play(() => {
    farm = nursery()
    (id, (cy, cy_id)) = (farm.sow("IR64", 1, "03-05"), invited("Cy"))
    cross_id = farm.cross(cy, "IR64", "N22")
    farm.hold(cy, id)
    cy.send(Server.crosses.withdraw(cross_id))
    farm.mila.send(Server.people.set_disabled(cy_id, true))
    expect cy.send(Server.claims.release(id)) fails e and e.kind is :signed_out

    moving = Server.sowings.move(id, Edit.of(at(1, "03-05"), at(1, "03-09")))
    expect signed_in("admin").send(moving) fails e and e.message == "Cy must release this first."
    farm.mila.send(Server.people.set_disabled(cy_id, false))
    signed_in("cy").send(Server.claims.release(id))
    expect farm.mila.send(moving) == at(1, "03-09")
  })
}

test "when a claim races a move, the breeder never ends up holding a date they didn't see" (
  delays: [Delay; 2],
) {
  set_time_limit(5m)
  play(() => {
    farm = nursery()
    id = farm.sow("IR64", 1, "03-05")
    claiming = farm.claiming(id)
    moving = Server.sowings.move(id, Edit.of(at(1, "03-05"), at(1, "03-09")))
    (claimed, moved) = simulate(
      only: [],
      () => tasks.all(
        () => {
          wait(1ms * delays[0])
          farm.ana.post_call(claiming)
        },
        () => {
          wait(1ms * delays[1])
          farm.mila.post_call(moving)
        },
      ),
    )

    sowing = farm.sowing(id)
    outcome = (sowing.placement, sowing.claimant_names().size)
    if claimed.status() == 200 {
      expect outcome == (at(1, "03-05"), 1) and moved.contains("Ana must release this first.")
    } else {
      expect outcome == (at(1, "03-09"), 0) and moved.status() == 200
    }
  })
}

test "two breeders share a row, and the manager sees who she's waiting for" {
  play(() => {
    farm = nursery()
    id = farm.sow("IR64", 1, "03-05")
    farm.hold(farm.ben, id)
    (anas, milas) = (farm.open(farm.ana, "/rows"), farm.open(farm.mila, "/rows"))
    anas.click("Row 1, IR64")
    anas.click("Claim row 1")
    expect anas.texts(css(".claim-list .name")) == ["Ben", "Ana (you)"]

    wait(5s)
    expect milas.is_visible(role(:img, "Claimed by Ben and Ana"))
    milas.click("Row 1, IR64")
    expect not milas.is_visible("Move…") and not milas.is_visible("Remove")
    anas.click("Release row 1")
    farm.ben.send(Server.claims.release(id))
    wait(5s)
    expect milas.is_visible("Move…")
  })
}

test "a claim from a screen that's out of date is refused once" {
  play(() => {
    farm = nursery()
    id = farm.sow("IR64", 1, "03-05")
    tab = farm.open(farm.ana, "/rows")
    tab.click("Row 1, IR64")
    tab.hide()
    _ = farm.mila.send(Server.sowings.move(id, Edit.of(at(1, "03-05"), at(1, "03-09"))))
    tab.show()
    tab.click("Claim row 1")
    expect tab.has_text(css("body"), "has changed since") and farm.sowing(id).claimants.is_empty()
    tab.click("Claim row 1")
    expect farm.sowing(id).claimant_names() == ["Ana"]
  })
}

test "a claim is refused once if the variety has other days or another name, but not a respelling" {
  play(() => {
    (changed, is_refused) = each(
      (figures("IR64", 90), true),
      (figures("IR64", 85, flowering_days: 5), true),
      (figures("Swarna", 85), true),
      (figures("IR 64", 85), false),
    )
    farm = nursery()
    id = farm.sow("IR64", 1, "03-01")
    tab = farm.open(farm.ben, "/rows")
    tab.click("Row 1, IR64")
    expect tab.is_visible("May 25–31")

    // The change reaches either the server before his claim does, or his screen before he presses.
    is_on_its_way = each(true, false)
    if is_on_its_way {
      tab.set_network(:late_request(1s))
      tab.click("Claim row 1")
    }

    farm.change(farm.mila, "IR64", changed)
    tab.set_network(:ok)
    wait(5s)
    if not is_on_its_way { tab.click("Claim row 1") }
    expect tab.has_text(css("body"), "has changed since") == is_refused
    if is_refused {
      expect farm.sowing(id).claimants.is_empty()
      tab.click("Claim row 1")
    }

    expect farm.sowing(id).claimant_names() == ["Ben"]
  })
}
