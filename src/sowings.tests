import tasks
import test_tabs { css }
import server/scenarios { day, kill, move_clock, start, wait }
import ../share/samples { on }
import ./account { signed_in }
import ./main { play }
import ./nursery { Delay, Nursery, at, dry_season, figures, nursery }
import ./varieties

with scenarios

test "a sowing needs a free row and a sowing day that hasn't passed" {
  play(() => {
    farm = nursery(rows: 2)
    _ = farm.sow("IR64", 1, "03-01")
    for (placement, reason) in [
      (at(1, "03-05"), "Row 1 already has IR64 in it."),
      (at(3, "03-05"), "This season's last row is 2."),
      (at(2, "04-16"), "This season's sowing days are Feb 20 – Apr 15."),
      (at(2, "02-28"), "Feb 28 has passed. If it went in that day, mark it as sown."),
    ] {
      expect farm.mila.send(Server.sowings.add(farm.variety("N22"), placement, false)) fails e
        and e.message == reason
    }

    _ = farm.sow("N22", 2, "04-15")
    expect farm.plan().sowings.map(it => it.flowering.dates()) == ["May 25–31", "Jun 24–30"]
  })
}

test "a sown sowing's date is fixed, even after a restart" {
  play(() => {
    farm = nursery()
    id = farm.sow("IR64", 1, "03-01")
    farm.mila.send(Server.sowings.mark_sown(farm.seen(id), on("2027-03-01")))
    kill()
    start([])

    fixed = "This was sown on Mar 1, so it can't be changed."
    for to in [at(1, "03-02"), at(2, "03-01")] {
      expect farm.mila.send(Server.sowings.move(id, Edit.of(at(1, "03-01"), to))) fails e
        and e.message == fixed
    }

    expect farm.mila.send(Server.sowings.mark_sown(farm.seen(id), on("2027-02-27"))) fails e
      and e.message == fixed
    expect farm.mila.send(Server.sowings.remove(farm.seen(id))) fails e and e.message == fixed
    expect farm.sowing(id).placement == at(1, "03-01")
  })
}

test "nothing is marked as sown before that day has begun in the Philippines" {
  play(() => {
    farm = nursery()
    id = farm.sow("IR64", 1, "03-02")
    marking = Server.sowings.mark_sown(farm.seen(id), on("2027-03-02"))
    wait(6h)
    expect farm.mila.send(marking) fails e and e.message == "It can't have been sown on Mar 2 yet."
    expect farm.mila.send(Server.sowings.add(farm.variety("N22"), at(2, "03-02"), true)) fails e
      and e.kind is :invalid
    wait(1h)
    farm.mila.send(marking)
    expect farm.sowing(id).stage == :sown
  })
}

test "a sowing that went in late flowers from the day that it really did" {
  play(() => {
    farm = nursery()
    id = farm.sow("IR64", 1, "03-01")
    wait(day * 3)
    farm.mila.send(Server.sowings.mark_sown(farm.seen(id), on("2027-03-03")))
    expect farm.sowing(id).flowering.dates() == "May 27 – Jun 2"
  })
}

test "a row that went in after the last sowing day is recorded once the season is lengthened" {
  play(() => {
    farm = nursery()
    id = farm.sow("N22", 2, "04-15")
    move_clock(day * 46)
    later = Nursery { ..farm, mila: signed_in("mila") }
    marking = Server.sowings.mark_sown(later.seen(id), on("2027-04-16"))
    expect later.mila.send(marking) fails e
      and e.message == "This season's sowing days are Feb 20 – Apr 15."
    later.change_season(details.SeasonDetails { ..dry_season(), last_sowing: on("2027-04-16") })
    later.mila.send(marking)
    expect later.sowing(id).flowering.dates() == "Jun 25 – Jul 1"
  })
}

test "a breeder can't plan, move, mark or remove a sowing" {
  play(() => {
    farm = nursery()
    id = farm.sow("IR64", 1, "03-01")
    for reply in [
      farm.ana.post_call(Server.sowings.add(farm.variety("N22"), at(2, "03-05"), false)),
      farm.ana.post_call(Server.sowings.move(id, Edit.of(at(1, "03-01"), at(1, "03-05")))),
      farm.ana.post_call(Server.sowings.mark_sown(farm.seen(id), on("2027-03-01"))),
      farm.ana.post_call(Server.sowings.mark_lost(farm.seen(id))),
      farm.ana.post_call(Server.sowings.remove(farm.seen(id))),
    ] {
      expect reply.status() == 403
    }
  })
}

test "of several sowings that are planned in one row at once, just one is saved" (
  delays: [Delay; 3],
) {
  set_time_limit(5m)
  play(() => {
    farm = nursery()
    adding = Server.sowings.add(farm.variety("N22"), at(1, "03-05"), false)
    simulate(only: [], () => {
      replies = tasks.map_index(3, i => {
        wait(1ms * delays[i])
        farm.mila.post_call(adding)
      })

      expect replies.count(it => it.contains("Row 1 already has N22")) == 2
    })

    expect farm.plan().sowings.size == 1
  })
}

test "a season can't lose a row, a day or a variety that a sowing uses" {
  play(() => {
    farm = nursery()
    _ = farm.sow("N22", 4, "03-20")
    shorter = details.SeasonDetails { ..dry_season(), last_sowing: on("2027-03-19") }
    for season in [dry_season(rows: 3), shorter] {
      expect farm.change_season(season) fails e
        and e.message == "That leaves out the sowing in row 4 on Mar 20."
    }

    farm.change_season(dry_season(rows: 4))
    removing = Server.varieties.remove(farm.variety("N22"), Seen.of(figures("N22", 70)))
    expect farm.ben.send(removing) fails e and e.message == "N22 has a sowing, so it has to stay."
  })
}

// ## Through the page

test "a manager plans, moves and sows a row, while a breeder watches" with test_tabs {
  play(() => {
    farm = nursery(rows: 3)
    (tab, anas) = (farm.open(farm.mila, "/rows"), farm.open(farm.ana, "/rows"))
    expect anas.texts(css(".invitation")) == ["Free", "Free", "Free"]
    tab.click("Plan a sowing in row 2")
    tab.type("Variety", "Azucena")
    tab.type("Sowing date", "2027-03-10")
    expect tab.has_text(css(".forecast"), "Sown on Mar 10, it flowers Jun 18–22.")
    tab.click("Add to the plan")
    wait(5s)
    expect anas.texts(css("li:nth-child(2) .fact")) == ["Mar 10", "Flowers Jun 18–22"]
    expect anas.is_visible("2 of 3 free")

    tab.click("Row 2, Azucena")
    tab.click("Move…")
    tab.type(css("input[type=date]"), "2027-03-01")
    tab.type(css("input[type=number]"), "3")
    tab.click("Move it")
    expect tab.texts(css("dd")) == ["3", "Mar 1", "Jun 9–13"]
    expect tab.texts(css("dialog .badge")) == ["Sow today"]
    tab.click("Mark as sown…")
    tab.click("Mark as sown")
    expect tab.texts(css("dialog .badge")) == ["Sown"] and not tab.is_visible("Move…")

    wait(5s)
    anas.click("Row 3, Azucena")
    expect anas.texts(css("dialog .badge")) == ["Sown"] and not anas.is_visible("Manage")
  })
}

test "a sowing whose reply is lost is planned once, and can be taken out again" with test_tabs {
  play(() => {
    farm = nursery()
    tab = farm.open(farm.mila, "/rows")
    tab.click("Plan a sowing in row 1")
    tab.type("Variety", "N22")
    tab.set_network(:lost_reply(1))
    tab.click("Add to the plan")
    wait(1m)
    expect tab.count(css("dialog")) == 0 and tab.is_visible("5 of 6 free")

    tab.click("Row 1, N22")
    tab.click("Remove")
    tab.click("Take it out")
    expect tab.count(css("dialog")) == 0 and tab.is_visible("6 of 6 free")
  })
}

test "marking a sowing starts from its planned day, and warns of what another would do"
    with test_tabs {
  play(() => {
    farm = nursery()
    _ = farm.cross(farm.ana, "IR64", "N22")
    _ = (farm.sow("IR64", 1, "03-01"), farm.sow("N22", 2, "03-16"))
    wait(day * 4)
    tab = farm.open(farm.mila, "/rows")
    tab.click("Row 1, IR64")
    tab.click("Mark as sown…")
    expect tab.value("Sown on") == "2027-03-01"
    tab.type("Sown on", "2027-03-05")
    expect tab.texts(css(".forecast .badge")) == ["Safe", "At risk"]
  })
}

test "a claimed sowing can be marked as sown from the day that it's due" with test_tabs {
  play(() => {
    farm = nursery()
    for id in [farm.sow("IR64", 1, "03-01"), farm.sow("IR64", 2, "03-02")] {
      farm.hold(farm.ana, id)
    }

    row = each(1, 2)
    tab = farm.open(farm.mila, "/rows")
    tab.click("Row {row}, IR64")
    expect tab.is_visible("Mark as sown…") == (row == 1)
  })
}

test "what went in today can be recorded as sown, and is drawn that way" with test_tabs {
  play(() => {
    farm = nursery()
    _ = farm.sow("N22", 2, "03-01")
    tab = farm.open(farm.mila)
    tab.click("Plan a sowing")
    tab.type("Variety", "IR64")
    tab.type("Sowing date", "2027-03-02")
    expect not tab.is_visible("It's already sown, so fix its date")
    tab.type("Sowing date", "2027-03-01")
    tab.click("It's already sown, so fix its date")
    tab.click("Add to the plan")
    expect tab.texts(css(".lane.sown .place")) == ["Row 1"]
    expect tab.texts(css(".lane.planned .place")) == ["Row 2"]
  })
}

test "a sowing that nobody marked is shown as overdue the next day" with test_tabs {
  play(() => {
    farm = nursery()
    _ = (farm.sow("IR64", 1, "03-01"), farm.sow("IR64", 2, "03-02"), farm.sow("IR64", 3, "03-03"))
    wait(day)
    expect farm.open(farm.ana, "/rows").texts(css(".badge")) == ["Overdue", "Sow today", "Planned"]
  })
}

test "a lost sowing covers nothing and frees its row, and its claimant is told" with test_tabs {
  play(() => {
    farm = nursery()
    _ = farm.cross(farm.ana, "IR64", "N22")
    (id, _) = (farm.sow("IR64", 1, "03-01"), farm.sow("N22", 2, "03-16"))
    farm.hold(farm.ana, id)
    expect farm.mark_lost(id) fails e
      and e.message == "Only a growing sowing can be marked as lost."
    farm.mila.send(Server.sowings.mark_sown(farm.seen(id), on("2027-03-01")))
    milas = farm.open(farm.mila, "/rows")
    milas.click("Row 1, IR64")
    milas.click("Mark as lost…")
    milas.click("It's lost")
    expect milas.texts(css(".rows.lost strong")) == ["IR64"]

    anas = farm.open(farm.ana)
    expect anas.texts(css(".stats dd")) == ["1", "0", "0", "5 of 6"]
    expect anas.texts(css(".agenda span"))
      == ["IR64 in row 1 has been lost. Check your crosses, and release it."]
    anas.click("Open row 1")
    anas.click("Release row 1")
    expect anas.count(css(".agenda li")) == 0 and not anas.is_visible("Claim row 1")

    expect farm.hold(farm.ben, id) fails e and e.message == "That sowing has been lost."
    expect farm.mila.send(Server.sowings.remove(farm.seen(id))) fails e and e.kind is :invalid
    _ = farm.sow("IR64", 1, "03-02")
    expect farm.sowing(id).placement == at(1, "03-01")
  })
}

test "the field book lists the sowings by row" with test_tabs {
  play(() => {
    farm = nursery()
    (_, id) = (farm.sow("IR64", 4, "03-05"), farm.sow("N22", 2, "03-22"))
    farm.hold(farm.ana, id)
    tab = farm.open(farm.ben, "/rows")
    tab.click("Field book (CSV)")
    lines = tab.downloads()[0].text().lines().map(line => line.replace(`"`, ""))
    expect lines[1..] == [
      "2,N22,2027-03-22,planned,2027-05-31,2027-06-06,Ana",
      "4,IR64,2027-03-05,planned,2027-05-29,2027-06-04,",
    ]
  })
}

test "the field book leaves out a lost sowing, and has a row's claimants in one cell"
    with test_tabs {
  play(() => {
    farm = nursery()
    lost = farm.sow("IR64", 1, "03-01")
    farm.mark_sown(lost)
    farm.mark_lost(lost)
    id = farm.sow("N22", 1, "03-16")
    for person in [copy farm.ben, copy farm.ana] { farm.hold(person, id) }
    tab = farm.open(farm.mila, "/rows")
    tab.click("Field book (CSV)")
    lines = tab.downloads()[0].text().lines()
    expect lines[1..] == [`1,N22,2027-03-16,planned,2027-05-25,2027-05-31,"Ben, Ana"`]
  })
}
