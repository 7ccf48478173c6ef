import calls { Seen }
import test_tabs { css }
import server/scenarios { day, move_clock }
import ../share/details { SeasonDetails }
import ../share/samples { on }
import ./account { signed_in }
import ./main { play }
import ./nursery { dry_season, figures, nursery }
import ./seasons
import ./varieties

with scenarios

test "a cross has two different parents from one season, and is entered once by each breeder" {
  play(() => {
    farm = nursery()
    (ir64, n22) = (farm.variety("IR64"), farm.variety("N22"))
    other_season = farm.mila.send(Server.seasons.add(dry_season()))
    stranger = farm.ana.send(Server.varieties.add(other_season, figures("Dular", 72)))
    _ = farm.ana.send(Server.crosses.add(ir64, n22))
    for (male, reason) in [
      (copy ir64, "Choose two different varieties."),
      (stranger, "Both parents have to be in the same season."),
      (Text("gone"), "That variety has been removed."),
      (copy n22, "You've already entered IR64 × N22."),
    ] {
      expect farm.ana.send(Server.crosses.add(ir64, male)) fails e and e.message == reason
    }

    _ = farm.ana.send(Server.crosses.add(n22, ir64))
    _ = farm.ben.send(Server.crosses.add(ir64, n22))
    expect farm.plan().crosses.map(it => "{it.name()}, {it.breeder}")
      == ["IR64 × N22, Ana", "IR64 × N22, Ben", "N22 × IR64, Ana"]
  })
}

test "only its breeder can mark or withdraw a cross, and its parents stay until they do" {
  play(() => {
    farm = nursery()
    id = farm.cross(farm.ana, "IR64", "N22")
    for other in [copy farm.ben, copy farm.mila] {
      expect other.send(Server.crosses.withdraw(id)) fails e and e.kind is :forbidden
      expect other.send(Server.crosses.set_made(id, true)) fails e and e.kind is :forbidden
    }

    removing = Server.varieties.remove(farm.variety("N22"), Seen.of(figures("N22", 70)))
    expect farm.ben.send(removing) fails e and e.message == "N22 is in a cross, so it has to stay."
    farm.ana.send(Server.crosses.withdraw(id))
    farm.ben.send(removing)
  })
}

// ## Through the page

test "the table shows each cross's shared days, and the slips that it survives" with test_tabs {
  play(() => {
    farm = nursery()
    _ = farm.fill()
    tab = farm.open(farm.ben, "/crosses")
    expect tab.texts(css("td strong")) == ["N22 × Azucena", "Azucena × IR64", "IR64 × N22"]
    expect tab.texts(css("td .badge")) == ["Not covered", "At risk", "Safe"]
    expect tab.texts(css("td:nth-child(4)")) == ["None", "Jun 13", "May 31 – Jun 4"]
    expect tab.texts(css(".reason")) == [
      "N22 flowers 3 days too early",
      "Lost if Azucena is 1 day early",
      "Survives 4 days either way",
    ]

    // The first is only met if N22 is three days late, and the second unless Azucena is early.
    expect [1, 2, 3].map(row => tab.count(css("tr:nth-child({row}) .survives"))) == [1, 4, 7]
    expect tab.attribute(css("tr:nth-child(1) .survives"), "data-tip")
      == "N22 3 days late: 1 shared day"
  })
}

test "a breeder adds a cross, after picking one parent twice" with test_tabs {
  play(() => {
    farm = nursery()
    tab = farm.open(farm.ana, "/crosses")
    expect tab.is_visible("Add the crosses that you'd like to make.")
    tab.click("Add a cross")
    tab.type("Female parent", "IR64")
    tab.type("Male parent", "IR64")
    tab.click("Add")
    expect tab.is_visible("Choose two different varieties.")
    tab.type("Male parent", "N22")
    tab.click("Add")
    expect tab.texts(css("td strong")) == ["IR64 × N22"]
  })
}

test "a cross's page says what it would survive, and which sowings it needs" with test_tabs {
  play(() => {
    farm = nursery()
    (_, id) = farm.fill()
    tab = farm.open(farm.ana, "/crosses/{id}")
    expect tab.texts(css(".facts dd")) == ["At risk", "Jun 13", "Ana"]

    // The axis has 42 days from May 17, and June 13 is 27 days along.
    expect tab.attribute(css(".marked"), "style") == "left: 64.28%; width: 2.38%;"

    // Azucena flowers from June 9 to 13, between IR64's last day, June 4, and its next, June 13.
    expect tab.texts(css(".count")).join(" ") == "3 2 1 0 0 0 0 1 2 3 4 5 5 5 4"
    expect tab.texts(css(".in-margin .offset")).join(" ") == "-3 -2 -1 0 +1 +2 +3"
    expect tab.texts(css(".list small")) == [
      "Needed to cover this cross",
      "This cross could do without it",
      "Needed to cover this cross",
    ]
    tab.click("Claim row 4")
    expect farm.plan().sowings.map(it => it.claimants.size) == [0, 0, 1, 0]

    // The suggestion here is for this cross, and not the one that's best for the whole nursery.
    expect tab.texts(css(".headline")) == ["Azucena on Mar 5"]
    _ = farm.sow("Azucena", 5, "03-05")
    tab.reload()
    expect tab.texts(css(".list small"))[2] == "Needed to keep this cross safe"
  })
}

test "the page of a cross that isn't covered shades no day, and says why" with test_tabs {
  play(() => {
    farm = nursery()
    _ = farm.fill()
    tab = farm.open(farm.ana, "/crosses/{farm.cross(farm.ana, "N22", "Azucena")}")
    expect tab.count(css(".marked")) == 0
    expect tab.texts(css(".list small"))
      == ["Meets no sowing of the other parent", "Meets no sowing of the other parent"]
  })
}

test "once its first sowings have flowered, a cross stands on those that are left" with test_tabs {
  play(() => {
    farm = nursery()
    id = farm.cross(farm.ana, "IR64", "N22")

    // The first two share May 25 to 31, and the others only June 20.
    _ = (farm.sow("IR64", 1, "03-01"), farm.sow("N22", 2, "03-16"))
    _ = (farm.sow("IR64", 3, "03-21"), farm.sow("N22", 4, "04-11"))
    move_clock(day * 91)  // That's May 31.
    expect farm.open(signed_in("ana"), "/crosses/{id}").texts(css(".facts .badge")) == ["Safe"]

    move_clock(day)
    tab = farm.open(signed_in("ana"), "/crosses/{id}")
    rows = "row 3, which was due on Mar 21, and row 4, which was due on Apr 11"
    standing: Text = "At risk Counts on {rows}. They aren't marked as sown."
    expect tab.texts(css(".facts dd")) == [standing, "May 25–31 and Jun 20", "Ana"]
    expect tab.is_visible("Lost if IR64 is 1 day early.")
    expect tab.texts(css(".count")).join(" ") == "0 0 0 0 0 0 0 1 2 3 4 5 6 7 6"
    expect tab.texts(css(".list small")) == [
      "Has finished flowering",
      "Has finished flowering",
      "Needed to cover this cross",
      "Needed to cover this cross",
    ]

    tab.click("Plan")
    tab.type("What if", "IR64")
    tab.type("Days late", "-1")
    expect tab.texts(css(".outcomes .badge")) == ["IR64 × N22 is lost"]
  })
}

test "a cross whose days were missed is given another chance, while there's time to sow"
    with test_tabs {
  play(() => {
    farm = nursery()
    farm.change_season(SeasonDetails { ..dry_season(), last_sowing: on("2027-07-31") })
    id = farm.cross(farm.ana, "IR64", "N22")
    _ = (farm.sow("IR64", 1, "03-01"), farm.sow("N22", 2, "03-18"))  // They share May 27 to 31.
    move_clock(day * 92)  // On June 1, N22 has two days left.
    tab = farm.open(signed_in("mila"), "/crosses/{id}")
    expect not tab.is_visible("This cross needs no more sowings.")
    rows = "row 1, which was due on Mar 1, and row 2, which was due on Mar 18"
    standing: Text = "Days passed Counts on {rows}. They aren't marked as sown."
    expect tab.texts(css(".facts dd")) == [standing, "May 27–31", "Ana"]
    expect tab.is_visible("IR64 has finished flowering.")
    expect tab.texts(css(".list small")) == ["Has finished flowering", "Has no shared day left"]

    move_clock(day * 2)
    later = farm.open(signed_in("mila"), "/crosses/{id}")
    for expected in ["IR64 on Jun 3", "N22 on Jun 18"] {
      expect later.texts(css(".headline")) == [Text(expected)]
      later.click("Plan this sowing…")
      later.click("Add to the plan")
    }

    expect later.texts(css(".facts .badge")) == ["Safe"]
  })
}

test "its breeder marks a cross as made and withdraws it, while another looks on" with test_tabs {
  play(() => {
    farm = nursery()
    (id, _) = farm.fill()
    (anas, bens) = (farm.open(farm.ana, "/crosses/{id}"), farm.open(farm.ben, "/crosses/{id}"))
    expect not bens.is_visible("Mark as made") and not bens.is_visible("Withdraw")
    anas.click("Mark as made")
    expect anas.texts(css(".facts dd")) == ["Made", "May 31 – Jun 4", "Ana", "Mar 1"]
    anas.click("Not made after all")
    expect anas.texts(css(".facts .badge")) == ["Safe"]

    anas.click("Withdraw")
    anas.click("Withdraw it")
    expect anas.texts(css("td strong")) == ["N22 × Azucena", "Azucena × IR64"]
    scenarios.wait(5s)
    expect bens.is_visible("That cross has been withdrawn.")
  })
}
