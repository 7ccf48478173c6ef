import tasks
import test_tabs { css }
import server/scenarios { anonymous, wait }
import ./account { signed_in }
import ./claims
import ./crosses
import ./main { play }
import ./nursery { Delay, dry_season, figures, in_dialog, nursery }
import ./seasons
import ./sowings

with scenarios, test_tabs

test "a breeder adds a variety, corrects it and removes it" {
  play(() => {
    farm = nursery()
    tab = farm.ben.open_tab("/seasons/{farm.id}/varieties")
    tab.click("Add a variety")
    tab.type("Name", "Dular")
    tab.type("Days to flowering", "7")
    tab.click("Save")
    expect tab.is_visible("Enter from 30 to 200 days.")
    tab.type("Days to flowering", "72")
    tab.click("Save")
    tab.click("Edit Dular")
    tab.type("Days in flower", "9")
    tab.click("Save")
    expect tab.texts(css("td:nth-child(1)")) == ["Azucena", "Dular", "IR64", "N22"]
    expect tab.texts(css("td:nth-child(2)")) == ["100", "72", "85", "70"]
    expect tab.texts(css("td:nth-child(3)")) == ["5", "9", "7", "7"]

    tab.click("Remove Dular")
    tab.click("Remove")
    expect tab.texts(css("td:nth-child(1)")) == ["Azucena", "IR64", "N22"]
  })
}

test "a variety can't be entered twice in a season, however it's spelled" {
  play(() => {
    farm = nursery()
    for name in ["IR64", " ir 64", "IR-64"] {
      expect farm.ben.send(Server.varieties.add(farm.id, figures(name, 80))) fails e
        and e.message == "IR64 is already in this season."
    }

    renaming = Edit.of(figures("N22", 70), figures("ir64", 70))
    expect farm.ben.send(Server.varieties.update(farm.variety("N22"), renaming)) fails e
      and e.message == "IR64 is already in this season."

    other_season = farm.mila.send(Server.seasons.add(dry_season()))
    _ = farm.ben.send(Server.varieties.add(other_season, figures("IR64", 80)))
    expect farm.plan().varieties.size == 3
  })
}

test "a name that's pasted from a document is still the same variety" {
  play(() => {
    farm = nursery()
    for name in ["IR\u{a0}64", "IR\u{2011}64", "IR\u{2013}64", "IR64\u{200b}"] {
      expect farm.ben.send(Server.varieties.add(farm.id, figures(name, 80))) fails e
        and e.message == "IR64 is already in this season."
    }
  })
}

test "breeding lines are told apart by where their numbers break" {
  play(() => {
    farm = nursery()
    for name in ["IR8-1-12", "IR8-11-2", "IR8-112"] {
      _ = farm.ben.send(Server.varieties.add(farm.id, figures(name, 80)))
    }

    for (name, taken) in [
      ("ir 8 1 12", "IR8-1-12"),
      ("IR8–1 - 12", "IR8-1-12"),
      ("IR-64", "IR64"),
      ("IR6\u{200b}4", "IR64"),
    ] {
      expect farm.ben.send(Server.varieties.add(farm.id, figures(name, 80))) fails e
        and e.message == "{taken} is already in this season."
    }
  })
}

test "only whoever entered a variety, or a manager, can change it" {
  play(() => {
    farm = nursery()
    (ir64, saved) = (farm.variety("IR64"), figures("IR64", 85))
    correcting = Server.varieties.update(ir64, Edit.of(saved, figures("IR64", 88)))
    expect not farm.ben.open_tab("/seasons/{farm.id}/varieties").is_visible("Edit IR64")
    expect farm.ben.send(correcting) fails e
      and e.message == "Only Ana or the nursery manager can change IR64."
    expect farm.ben.send(Server.varieties.remove(ir64, Seen.of(saved))) fails e
      and e.kind is :forbidden
    expect anonymous().send(correcting) fails e and e.kind is :signed_out
    expect farm.mila.send(correcting).days_to_flowering == 88

    // Ana's screen is now out of date.
    expect farm.ana.send(Server.varieties.update(ir64, Edit.of(saved, figures("IR64", 80)))) fails _
    expect farm.plan().varieties[1].details == figures("IR64", 88)
  })
}

test "nobody renames a variety under another's claim, and only a manager changes its days" {
  play(() => {
    farm = nursery()
    (id, _) = farm.pair_up()
    farm.hold(farm.ben, id)
    lines = farm.history()
    for person in [copy farm.ana, copy farm.mila, signed_in("admin")] {
      for renamed in [figures("Swarna", 85), figures("Swarna", 90), figures("IR6-4", 85)] {
        expect farm.change(person, "IR64", renamed) fails e
          and e.message
            == "IR64 can't be renamed while it's claimed by Ben. Ask them to release it, or add a new variety."
      }
    }

    for corrected in [figures("IR64", 130), figures("IR 64", 85, flowering_days: 6)] {
      expect farm.change(farm.ana, "IR64", corrected) fails e
        and e.message
          == "IR64 is claimed by Ben, so its days can't be changed. Ask the nursery manager to correct them."
    }

    expect farm.plan().varieties[1].details == figures("IR64", 85)
    expect farm.history() == lines
    farm.change(farm.ana, "IR64", figures("IR 64", 85))
    farm.change(each(copy farm.mila, signed_in("admin")), "IR 64", figures("ir64", 90))
    expect farm.plan().varieties[1].details == figures("ir64", 90)
  })
}

test "the form names each other claimant once, and keeps what was typed" {
  play(() => {
    farm = nursery()
    (first, second) = (farm.sow("IR64", 1, "03-01"), farm.sow("IR64", 2, "03-08"))
    for person in [copy farm.ben, copy farm.ana] { farm.hold(person, first) }

    for person in [copy farm.mila, copy farm.ben] { farm.hold(person, second) }

    tab = farm.open(farm.ana, "/varieties")
    tab.click("Edit IR64")
    (field, typed) = each(("Name", "Swarna"), ("Days to flowering", "130"))
    tab.type(field, typed)
    tab.click("Save")
    expect tab.screen().contains("claimed by Ben and Mila") and tab.value(field) == typed
  })
}

test "her own claim doesn't stop a breeder from changing her variety, and nor does a lost row's" {
  play(() => {
    farm = nursery()
    (id, n22) = farm.pair_up()
    farm.hold(farm.ana, id)
    farm.hold(farm.ben, n22)
    if each(false, true) {
      farm.hold(farm.ben, id)
      farm.mark_sown(id)
      farm.mark_lost(id)
    }

    farm.change(farm.ana, "IR64", figures("Swarna", 130))
    expect farm.plan().varieties[2].details == figures("Swarna", 130)
  })
}

const ask_or_add = "Ask the nursery manager, or add a new variety."

test "a breeder can't rename a variety that's in another's cross, made or not" {
  play(() => {
    farm = nursery()
    id = farm.cross(farm.ben, "IR64", "N22")
    farm.ben.send(Server.crosses.set_made(id, each(false, true)))
    (plan, lines) = (farm.plan(), farm.history())
    tab = farm.open(farm.ana, "/varieties")
    tab.click("Edit IR64")
    tab.type("Name", "Swarna")
    tab.type("Days to flowering", "130")
    tab.click("Save")
    expect tab.is_visible("IR64 can't be renamed while it's in a cross of Ben's. {ask_or_add}")
    expect tab.value("Name") == "Swarna"
    expect farm.plan() == plan and farm.history() == lines

    farm.change(farm.ana, "IR64", figures("IR 64", 85))
    farm.change(farm.ana, "IR 64", figures("IR 64", 90))
    if each(true, false) {
      farm.change(farm.mila, "IR 64", figures("Swarna", 130))
    } else {
      farm.ben.send(Server.crosses.withdraw(id))
      farm.change(farm.ana, "IR 64", figures("Swarna", 130))
    }

    expect farm.plan().varieties[2].details == figures("Swarna", 130)
  })
}

test "a breeder can't rename a variety while a row of it is sown and living" {
  play(() => {
    farm = nursery()
    (id, _) = farm.pair_up()
    farm.change(farm.ana, "IR64", figures("Swarna", 85))
    farm.mark_sown(id)
    expect farm.change(farm.ana, "Swarna", figures("IR64", 130)) fails e
      and e.message == "Swarna can't be renamed while it's sown in row 1. {ask_or_add}"
    expect farm.plan().varieties[2].details == figures("Swarna", 85)
    farm.change(farm.mila, "Swarna", figures("IR64", 85))
    farm.mark_lost(id)
    farm.change(farm.ana, "IR64", figures("Swarna", 130))
    expect farm.sowing(id).variety_name == "Swarna"
  })
}

test "a rename's refusal gives the first reason that applies: a claim, a cross, then a sown row" {
  play(() => {
    farm = nursery()
    (bens, milas) = (farm.cross(farm.ben, "IR64", "N22"), farm.cross(farm.mila, "IR64", "N22"))
    (id, renamed) = (farm.sow("IR64", 1, "03-01"), figures("Swarna", 85))
    farm.mark_sown(id)
    farm.hold(farm.ben, id)
    expect farm.change(farm.ana, "IR64", renamed) fails e and e.message.contains("claimed by Ben.")
    farm.ben.send(Server.claims.release(id))
    expect farm.change(farm.ana, "IR64", renamed) fails e
      and e.message.contains("in a cross of Ben and Mila's.")
    farm.ben.send(Server.crosses.withdraw(bens))
    farm.mila.send(Server.crosses.withdraw(milas))
    expect farm.change(farm.ana, "IR64", renamed) fails e and e.message.contains("sown in row 1.")
  })
}

test "a parent can be renamed under a New cross form, but not once the cross is entered" {
  play(() => {
    farm = nursery()
    tab = farm.open(farm.ben, "/crosses")
    tab.click("Add a cross")
    tab.type("Female parent", "IR64")
    tab.type("Male parent", "N22")
    farm.change(farm.ana, "IR64", figures("Swarna", 85))
    wait(5s)
    expect in_dialog(tab, "option:checked") == ["Swarna", "N22"]
    tab.click("Add")
    expect tab.texts(css("td strong")) == ["Swarna × N22"]
    expect farm.change(farm.ana, "Swarna", figures("IR64", 85)) fails e
      and e.message == "Swarna can't be renamed while it's in a cross of Ben's. {ask_or_add}"
  })
}

test "a rename that races a new cross and a sowing's mark only goes through if it comes first" (
  delays: [Delay; 3],
) {
  set_time_limit(5m)
  play(() => {
    farm = nursery()
    (ir64, n22) = (farm.variety("IR64"), farm.variety("N22"))
    seen = farm.seen(farm.sow("IR64", 1, "03-01"))
    renaming = Edit.of(figures("IR64", 85), figures("Swarna", 130))
    statuses = simulate(only: [], () => {
      tasks.map_index(3, i => {
        wait(1ms * delays[i])
        reply = match i {
          0 => farm.ana.post_call(Server.varieties.update(ir64, renaming))
          1 => farm.ben.post_call(Server.crosses.add(n22, ir64))
          else => farm.mila.post_call(Server.sowings.mark_sown(seen, seen.value.placement.date))
        }

        reply.status()
      })
    })

    expect statuses[0] < 500 and statuses[1..] == [200, 200]
    name = if statuses[0] == 200 { "Swarna" } else { "IR64" }
    expect farm.plan().crosses[0].male == name

    // Each line of history has the name as it was then.
    latest = farm.history()[..2]
    expect latest.all(it => it.text.contains(name) and not it.text.starts_with("changed"))
  })
}

test "a correction shows what it would do to other breeders' crosses, and then does it" {
  play(() => {
    farm = nursery()
    _ = farm.fill()
    tab = farm.open(farm.ana, "/varieties")
    tab.click("Edit Azucena")
    tab.type("Days to flowering", "97")
    expect tab.texts(css(".changes .cross")) == ["Azucena × IR64 Ana", "N22 × Azucena Ben"]
    expect tab.texts(css(".changes .badge")) == ["At risk", "Not covered", "Not covered", "At risk"]
    tab.click("Save")
    expect farm.plan().sowings[0].flowering.dates() == "Jun 6–10"
  })
}

test "a manager copies another season's varieties, without replacing any" {
  play(() => {
    farm = nursery()
    wet = farm.mila.send(Server.seasons.add(details.SeasonDetails { ..dry_season(), name: "Wet" }))
    _ = farm.ben.send(Server.varieties.add(wet, figures("IR 64", 90)))
    expect farm.ana.send(Server.varieties.copy_all(wet, farm.id)) fails e and e.kind is :forbidden

    tab = farm.mila.open_tab("/seasons/{wet}/varieties")
    tab.click("Copy from…")
    tab.click("2027 dry season")
    expect tab.texts(css("td:nth-child(2)")) == ["100", "90", "70"]
    expect tab.texts(css("td:nth-child(4)")) == ["Ana", "Ben", "Ben"]
    tab.click("Copy from…")
    tab.click("2027 dry season")
    expect tab.is_visible("That season has no varieties that this one lacks.")
  })
}
