import calls { Edit }
import test_tabs { BrowserTab, css }
import server/scenarios { day, move_clock, wait }
import ../share/details { SeasonDetails }
import ../share/samples { on }
import ./account { signed_in }
import ./claims
import ./crosses
import ./main { play }
import ./nursery { at, dry_season, nursery }

with scenarios, test_tabs

test "the manager asks, the claimant sees what it would do and releases, and the row moves" {
  play(() => {
    farm = nursery()
    _ = farm.cross(farm.ana, "IR64", "N22")
    (id, _) = (farm.sow("IR64", 1, "03-05"), farm.sow("N22", 2, "03-26"))
    farm.hold(farm.ana, id)
    milas = farm.open(farm.mila, "/rows")
    milas.click("Row 1, IR64")
    milas.click("Ask to move…")
    milas.type("Proposed date", "2027-03-11")
    milas.click("Ask them")
    expect milas.is_visible("Waiting for Ana to release it.")
    expect farm.open(each(copy farm.ben, copy farm.mila)).count(css(".agenda li")) == 0

    anas = farm.open(farm.ana)
    expect anas.texts(css(".agenda span"))
      == ["Mila asks you to release IR64 in row 1, to move it from Mar 5 to Mar 11."]
    anas.click("Open row 1")
    expect anas.texts(css(".request .badge")) == ["At risk", "Safe"]
    expect not anas.is_visible("Withdraw the request")
    anas.click("Release row 1")

    milas.visit("/seasons/{farm.id}")
    expect milas.texts(css(".agenda span"))
      == ["IR64 in row 1 has been released, and can move to Mar 11."]
    milas.click("Open row 1")
    milas.click("Move…")
    milas.click("Move it")
    expect farm.sowing(id).placement == at(1, "03-11") and farm.sowing(id).request is none
  })
}

test "both sides are warned when the date that's asked for would uncover a cross" {
  play(() => {
    farm = nursery()
    _ = farm.cross(farm.ana, "IR64", "N22")
    (id, _) = (farm.sow("IR64", 1, "03-05"), farm.sow("N22", 2, "03-20"))
    farm.hold(farm.ana, id)
    milas = farm.open(farm.mila, "/rows")
    milas.click("Row 1, IR64")
    milas.click("Ask to move…")
    milas.type("Proposed date", "2027-03-12")
    expect milas.texts(css(".forecast .badge")) == ["Safe", "Not covered"]
    milas.click("Ask them")

    anas = farm.open(farm.ana)
    anas.click("Open row 1")
    expect anas.texts(css(".request .badge")) == ["Safe", "Not covered"]
  })
}

test "a claimant isn't told that a move is harmless just because no badge would change" {
  play(() => {
    farm = nursery()
    _ = farm.cross(farm.ana, "IR64", "N22")

    // They share June 2 to 4. After the move, or with only row 3's IR64, they'd share just one day.
    (id, _) = (farm.sow("IR64", 1, "03-05"), farm.sow("N22", 2, "03-24"))
    _ = farm.sow("IR64", 3, "03-03")
    farm.hold(farm.ana, id)
    farm.mila.send(Server.requests.ask(farm.seen(id), on("2027-03-03")))
    anas = farm.open(farm.ana)
    anas.click("Open row 1")
    expect anas.texts(css(each(".forecast .muted", ".dependents .muted")))
      == ["No cross's standing would change, though its shared days might."]
  })
}

test "only a manager asks or takes that back, and asking doesn't get round a claim" {
  play(() => {
    farm = nursery()
    id = farm.sow("IR64", 1, "03-01")
    farm.hold(farm.ana, id)
    asking = Server.requests.ask(farm.seen(id), on("2027-03-09"))
    expect farm.ben.send(asking) fails e and e.kind is :forbidden
    farm.mila.send(asking)
    expect farm.ana.send(Server.requests.withdraw(id)) fails e and e.kind is :forbidden
    expect farm.mila.send(Server.sowings.move(id, Edit.of(at(1, "03-01"), at(1, "03-09")))) fails e
      and e.message == "Ana must release this first."
    farm.mila.send(Server.requests.withdraw(id))
    expect farm.sowing(id).request is none

    // Sowing it settles the matter.
    farm.mila.send(asking)
    farm.mila.send(Server.sowings.mark_sown(farm.seen(id), on("2027-03-01")))
    expect farm.sowing(id).request is none
    expect farm.mila.send(Server.requests.ask(farm.seen(id), on("2027-03-09"))) fails e
      and e.message == "This was sown on Mar 1, so it can't be changed."
  })
}

// Mila asked for March 3, but Ana only releases the row on March 8, when it's due.
fn released_too_late() -> BrowserTab {
  farm = nursery()
  id = farm.sow("IR64", 1, "03-08")
  farm.hold(farm.ana, id)
  farm.mila.send(Server.requests.ask(farm.seen(id), on("2027-03-03")))
  move_clock(day * 7)
  signed_in("ana").send(Server.claims.release(id))
  farm.open(signed_in("mila"))
}

test "a request whose day has passed isn't offered as a move, and doesn't hide what's due" {
  play(() => {
    expect released_too_late().texts(css(".agenda span")) == [
      "IR64 in row 1 has been released, but it can no longer move to Mar 3.",
      "IR64 in row 1 is due to be sown today.",
    ]
  })
}

test "a day that was only asked for isn't taken for the day that a row was sown" {
  play(() => {
    tab = released_too_late()
    tab.click("Rows")
    tab.click("Row 1, IR64")
    tab.click("Mark as sown…")
    expect tab.value("Sown on") == ""
    tab.type("Sown on", "2027-03-08")
    tab.click("Mark as sown")
    expect tab.texts(css(".facts dd")) == ["1", "Mar 8", "Jun 1–7"]
  })
}

type DayInMarch = Int where 1 <= it <= 4
type Holder = nobody | ana | mila

test "whatever was asked for, the manager is told what's due and what she can really do" (
  planned: DayInMarch,
  asked: DayInMarch,
  today: DayInMarch,
  holder: Holder,
  is_season_cut_short: Bool,
) {
  set_time_limit(5m)
  if asked == planned { return }
  play(() => {
    (farm, was, wanted) = (nursery(), at(1, "03-0{planned}"), at(1, "03-0{asked}"))
    id = farm.sow("IR64", 1, "03-0{planned}")
    if holder is :ana { farm.hold(farm.ana, id) }
    if holder is :mila { farm.hold(farm.mila, id) }
    farm.mila.send(Server.requests.ask(farm.seen(id), wanted.date))
    if is_season_cut_short {
      farm.change_season(SeasonDetails { ..dry_season(), last_sowing: was.date })
    }

    move_clock(day * (today - 1))
    tab = farm.open(farm.mila)
    told = tab.texts(css(".agenda span"))
    expect told.any(it => it.contains(" due ")) == (planned <= today)

    // One press would fix this date for good. She has to choose if it could be either of two.
    tab.click(css(".lane"))
    if tab.is_visible("Mark as sown…") {
      tab.click("Mark as sown…")
      is_in_doubt = holder is :nobody and asked <= today
      expected: Text = if is_in_doubt { "" } else { "2027-03-0{min(planned, today)}" }
      expect tab.value("Sown on") == expected
    }

    reply = farm.mila.post_call(Server.sowings.move(id, Edit.of(was, wanted)))
    expect told.any(it => it.contains("can move to")) == (reply.status() == 200)
  })
}

test "the manager is told what's due, and a breeder when their cross can be made" {
  play(() => {
    farm = nursery()
    (_, later_id) = farm.fill()
    wait(day * 4)
    expect farm.open(farm.mila).texts(css(".agenda span")) == [
      "Azucena in row 3 was due on Mar 1, and isn't marked as sown.",
      "IR64 in row 1 is due to be sown today.",
    ]
    expect farm.open(farm.ana).count(css(".agenda li")) == 0

    move_clock(day * 79)  // That's May 23, which is eight days ahead of it.
    expect farm.open(signed_in("ana")).count(css(".agenda li")) == 0
    move_clock(day)
    expect farm.open(signed_in("ana")).texts(css(".agenda span"))
      == ["IR64 × N22 can be crossed soon: May 31 – Jun 4."]
    expect farm.open(signed_in("ben")).count(css(".agenda li")) == 0
    move_clock(day * 11)
    expect farm.open(signed_in("ana")).texts(css(".agenda span"))
      == ["IR64 × N22 can be crossed now: May 31 – Jun 4."]

    // A cross drops off once its days are over, or it has been made.
    move_clock(day * 2)
    ana = signed_in("ana")
    expect farm.open(ana).texts(css(".agenda span"))
      == ["Azucena × IR64 can be crossed soon: Jun 13."]
    ana.send(Server.crosses.set_made(later_id, true))
    expect farm.open(ana).count(css(".agenda li")) == 0
  })
}
