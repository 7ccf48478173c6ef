import calls { Edit, ExportCall }
import tasks
import server/scenarios { anonymous, kill, move_clock, start, wait }
import ../share/details { SeasonDetails }
import ../share/samples { on }
import ./account { signed_in }
import ./crosses
import ./main { play }
import ./notes
import ./nursery { Delay, Nursery, at, dry_season, figures, half_planned }
import ./requests
import ./seasons
import ./varieties

with scenarios

// The call that accepts all of a proposal that's drawn now.
fn accepting(farm: Nursery) -> ExportCall<List<Text>> {
  open = farm.mila.send(Server.proposals.draw(farm.id, 5))
  ticked = proposal.to_add(proposal.placed(open.plan, open.sowings))
  Server.proposals.accept(proposal.basis(open.plan), ticked)
}

test "only a manager or an admin draws or accepts a proposal, and drawing saves nothing" {
  play(() => {
    (farm, _, _) = half_planned()
    (plan, lines) = (farm.plan(), farm.history())
    (drawing, call) = (Server.proposals.draw(farm.id, 5), accepting(farm))
    expect farm.ana.send(drawing) fails e and e.kind is :forbidden
    expect farm.ana.send(call) fails e and e.kind is :forbidden
    expect anonymous().send(call) fails e and e.kind is :signed_out
    expect signed_in("admin").send(drawing).sowings == farm.mila.send(drawing).sowings
    expect farm.plan() == plan and farm.history() == lines
  })
}

test "the limit is from 1 to the rows that are free" {
  play(() => {
    (farm, _, _) = half_planned()
    for rows in [-1, 0, 6, 7] {
      expect farm.mila.send(Server.proposals.draw(farm.id, rows)) fails e
        and e.message == "Enter from 1 to 5 rows."
    }

    expect farm.mila.send(Server.proposals.draw(farm.id, 1)).sowings.size == 1
  })
}

test "accepting is refused, with the reason, once anything that it depends on has changed" {
  play(() => {
    (farm, cross_id, id) = half_planned()
    call = accepting(farm)
    reason = match each(0..10) {
      0 => {
        farm.change(farm.ben, "N22", figures("N22", 75))
        "The varieties have changed"
      }
      1 => {
        farm.change(farm.ben, "N22", figures("N 22", 70))
        "The varieties have changed"
      }
      2 => {
        _ = farm.cross(farm.ben, "N22", "Azucena")
        "The crosses have changed"
      }
      3 => {
        farm.ana.send(Server.crosses.set_made(cross_id, true))
        "The crosses have changed"
      }
      4 => {
        _ = farm.sow("Azucena", 6, "03-08")
        "The sowings have changed"
      }
      5 => {
        farm.mark_sown(id)
        "The sowings have changed"
      }
      6 => {
        _ = farm.mila.send(Server.sowings.move(id, Edit.of(at(1, "03-01"), at(3, "03-01"))))
        "The sowings have changed"
      }
      7 => {
        farm.change_season(SeasonDetails { ..farm.plan().season, margin: 4 })
        "The season's settings have changed"
      }
      8 => {
        lost = farm.mila.send(Server.sowings.add(farm.variety("N22"), at(6, "02-22"), true))
        farm.mark_lost(lost)
        "The sowings have changed"
      }
      else => {
        move_clock(7h)  // It's then 16:00 UTC.
        "Today's date has changed to Mar 2"
      }
    }

    before = farm.rows()
    expect farm.mila.send(call) fails e
      and e.message == "{reason} since this proposal was drawn, so nothing was added."
    expect farm.rows() == before
  })
}

test "claims, requests, notices, notes and other seasons don't put a proposal out of date" {
  play(() => {
    (farm, cross_id, id) = half_planned()
    call = accepting(farm)
    farm.hold(farm.ben, id)
    farm.mila.send(Server.requests.ask(farm.seen(id), on("2027-03-08")))
    _ = farm.ana.send(Server.notes.save(cross_id, Edit.of("", "Heat tolerance")))
    _ = farm.mila.send(Server.seasons.add(dry_season()))

    // These leave it as it was.
    farm.change(farm.mila, "IR64", figures("IR64", 90))
    farm.change(farm.mila, "IR64", figures("IR64", 85))
    move_clock(6h)
    first = farm.sowing(id)
    _ = farm.mila.send(call)
    expect farm.rows() == ["1 IR64 Mar 1", "2 N22 Mar 15"] and farm.sowing(id) == first
  })
}

test "one sowing that no proposal would have spoils the rest" {
  play(() => {
    (farm, _, _) = half_planned()
    other_id = farm.mila.send(Server.seasons.add(dry_season()))
    foreign = farm.mila.send(Server.varieties.add(other_id, figures("Dular", 80)))
    (seen, n22) = (proposal.basis(farm.plan()), farm.variety("N22"))
    lines = farm.history()
    good = NewSowing { variety_id: n22, placement: at(2, "03-15") }
    for (bad, message) in [
      (NewSowing { ..good, placement: at(1, "03-22") }, "Row 1 already has IR64 in it."),
      (NewSowing { ..good, placement: at(2, "03-22") }, "Row 2 already has N22 in it."),
      (NewSowing { ..good, placement: at(7, "03-22") }, "This season's last row is 6."),
      (NewSowing { ..good, placement: at(3, "03-16") }, "This season is sown on Mondays."),
      (NewSowing { ..good, placement: at(3, "02-22") }, "Feb 22 has passed."),
      (NewSowing { ..good, placement: at(3, "04-19") }, "This season's sowing days are"),
      (NewSowing { variety_id: foreign, placement: at(3, "03-22") }, "That variety isn't"),
    ] {
      expect farm.mila.send(Server.proposals.accept(seen, [copy good, copy bad])) fails e
        and e.message.starts_with(message)
    }

    expect farm.mila.send(Server.proposals.accept(seen, [])) fails e
      and e.message == "Tick at least one sowing."
    expect farm.rows() == ["1 IR64 Mar 1"]
    expect farm.history() == lines
  })
}

test "when two accept at once, as a breeder makes a change, it's added once or not at all" (
  delays: [Delay; 3],
  is_corrected: Bool,
) {
  set_time_limit(5m)
  play(() => {
    (farm, _, id) = half_planned()
    (admin, call) = (signed_in("admin"), accepting(farm))
    slower = Edit.of(figures("N22", 70), figures("N22", 75))
    (correcting, claiming) =
      (Server.varieties.update(farm.variety("N22"), slower), farm.claiming(id))
    statuses = simulate(only: [], () => tasks.map_index(3, i => {
      wait(1ms * delays[i])
      match i {
        0 => farm.mila.post_call(call).status()
        1 => admin.post_call(call).status()
        _ if is_corrected => farm.ben.post_call(correcting).status()
        else => farm.ben.post_call(claiming).status()
      }
    }))

    kill()
    start([])
    newest = farm.history().map(it => copy it.text)
    if is_corrected and not statuses[..2].has(200) {
      expect statuses == [400, 400, 200] and farm.rows() == ["1 IR64 Mar 1"]
    } else {
      expect statuses.sorted() == [200, 200, 400] and statuses[2] == 200
      expect farm.rows() == ["1 IR64 Mar 1", "2 N22 Mar 15"]
      expect newest.count(it => it == "planned N22 in row 2 for Mar 15") == 1
      if is_corrected { expect newest[0].starts_with("changed N22") }
    }
  })
}
