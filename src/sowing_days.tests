import tasks
import server/scenarios { anonymous, kill, move_clock, start, wait }
import ../share/samples { on }
import ./account { signed_in }
import ./claims
import ./main { play }
import ./nursery {
  Delay, Nursery, at, dry_season, figures, first_two_on, list_has_changed, two_mondays,
}
import ./requests
import ./seasons
import ./varieties

with scenarios

test "a day's sowings move together, with a line each, and no other does" {
  play(() => {
    (farm, _) = two_mondays()
    other = Nursery { ..farm, id: farm.mila.send(Server.seasons.add(dry_season())) }
    _ = farm.ana.send(Server.varieties.add(other.id, figures("IR64", 85)))
    _ = other.sow("IR64", 1, "03-01")
    expect farm.mila.send(farm.putting_off("03-01", "03-03")) == 2
    kill()
    start([])
    expect farm.rows() == first_two_on("Mar 3") and farm.standings() == ["Safe", "Safe"]
    expect farm.plan().sowings.all(it => it.stage == :planned)
    expect farm.moves() == [
      "Mila moved IR64 in row 1 from Mar 1 to Mar 3",
      "Mila moved Azucena in row 2 from Mar 1 to Mar 3",
    ]
    expect other.rows() == ["1 IR64 Mar 1"] and other.moves().is_empty()
  })
}

test "only a manager or an admin puts off a day" {
  play(() => {
    (farm, _) = two_mondays()
    call = farm.putting_off("03-01", "03-08")
    expect farm.ana.send(call) fails e and e.kind is :forbidden
    expect anonymous().send(call) fails e and e.kind is :signed_out
    expect farm.rows() == first_two_on("Mar 1")
    expect signed_in("admin").send(call) == 2
  })
}

test "a date that isn't later, or is after the season, moves nothing" {
  play(() => {
    (farm, _) = two_mondays()
    for (date, reason) in [
      ("03-08", "The new date has to be later than Mar 15."),
      ("03-15", "The new date has to be later than Mar 15."),
      ("04-16", "This season's sowing days are Feb 20 – Apr 15."),
    ] {
      expect farm.mila.send(farm.putting_off("03-15", date)) fails e and e.message == reason
    }

    expect farm.rows() == first_two_on("Mar 1") and farm.moves().is_empty()
    expect farm.mila.send(farm.putting_off("03-15", "04-15")) == 2
    expect farm.rows()[2..] == ["3 N22 Apr 15", "4 IR64 Apr 15"]
  })
}

test "a date that passes while the press is on its way is refused" {
  play(() => {
    (farm, _) = two_mondays()
    move_clock(24h)
    call = farm.putting_off("03-01", "03-02")
    move_clock(7h)  // It's then 16:00 UTC.
    expect farm.mila.send(call) fails e and e.message == "Mar 2 has passed."
  })
}

test "what's claimed, sown or lost stays, and only a moved sowing's request ends" {
  play(() => {
    (farm, ids) = two_mondays()
    (sown, lost) = (farm.sow("N22", 5, "03-01"), farm.sow("N22", 6, "03-01"))
    farm.mark_sown(sown)
    farm.mark_sown(lost)
    farm.mark_lost(lost)
    farm.hold(farm.ben, ids[1])
    for id in ids[..2] {
      farm.mila.send(Server.requests.ask(farm.seen(id), on("2027-03-22")))
    }

    left: List<Text> = [copy ids[1], sown, lost]
    before = left.map(id => farm.sowing(id))

    expect farm.mila.send(farm.putting_off("03-01", "03-08")) == 1
    expect farm.sowing(ids[0]).placement == at(1, "03-08") and farm.sowing(ids[0]).request is none
    expect farm.mila.send(farm.putting_off("03-01", "03-08")) fails e
      and e.message == "There's no sowing on Mar 1 that can be moved."
    expect left.map(id => farm.sowing(id)) == before and farm.moves().size == 1
  })
}

test "nothing moves once the sowings that would aren't as they were listed" {
  play(() => {
    (farm, ids) = two_mondays()
    held = farm.sow("N22", 6, "03-01")
    farm.hold(farm.ana, held)
    (admin, call) = (signed_in("admin"), farm.putting_off("03-01", "03-08"))
    match each(0..8) {
      0 => _ = admin.send(Server.sowings.add(farm.variety("N22"), at(5, "03-01"), false))
      1 => admin.send(Server.sowings.remove(farm.seen(ids[1])))
      2 => _ = admin.send(Server.sowings.move(ids[1], Edit.of(at(2, "03-01"), at(5, "03-01"))))
      3 => _ = admin.send(Server.sowings.move(ids[1], Edit.of(at(2, "03-01"), at(2, "03-02"))))
      4 => farm.mark_sown(ids[1])
      5 => farm.change(farm.ana, "Azucena", figures("Azucena", 100, flowering_days: 6))
      6 => farm.hold(farm.ben, ids[1])
      else => farm.ana.send(Server.claims.release(held))
    }

    before = (farm.plan(), farm.moves())
    expect farm.mila.send(call) fails e and e.message == list_has_changed
    expect (farm.plan(), farm.moves()) == before
  })
}

test "a change that leaves the listed rows and dates alone doesn't stop it" {
  play(() => {
    (farm, ids) = two_mondays()
    (admin, call) = (signed_in("admin"), farm.putting_off("03-01", "03-08"))
    _ = admin.send(Server.sowings.move(ids[2], Edit.of(at(3, "03-15"), at(3, "03-22"))))
    farm.hold(farm.ben, ids[3])
    farm.change(farm.ben, "N22", figures("N22", 75))
    farm.change(farm.mila, "Azucena", figures("Dinorado", 100, flowering_days: 5))
    expect farm.mila.send(call) == 2
    expect farm.rows() == ["1 IR64 Mar 8", "2 Dinorado Mar 8", "3 N22 Mar 22", "4 IR64 Mar 15"]
  })
}

test "when two put off a day at once, as a breeder claims a row, it moves once or not at all" (
  delays: [Delay; 3],
  is_claiming: Bool,
) {
  set_time_limit(5m)
  play(() => {
    (farm, ids) = two_mondays()
    (admin, call) = (signed_in("admin"), farm.putting_off("03-01", "03-08"))
    claiming = farm.claiming(ids[1])
    went_through = simulate(only: [], () => tasks.map_index(if is_claiming { 3 } else { 2 }, i => {
      wait(1ms * delays[i])
      status = match i {
        0 => farm.mila.post_call(call).status()
        1 => admin.post_call(call).status()
        else => farm.ben.post_call(claiming).status()
      }

      expect status < 500
      status == 200
    }))

    kill()
    start([])
    expect went_through.count(it => it) == 1
    if went_through[..2].has(true) {
      expect farm.rows() == first_two_on("Mar 8") and farm.moves().size == 2
    } else {
      expect farm.rows() == first_two_on("Mar 1") and farm.moves().is_empty()
    }
  })
}
