import test_tabs { BrowserTab, css }
import server/scenarios { day }
import ../share/details { SeasonDetails }
import ../share/samples { on }
import ./account { signed_in }
import ./crosses
import ./main { play }
import ./nursery { at, dry_season, monday_nursery, nursery }
import ./seasons

with scenarios, test_tabs

fn style_of(tab: BrowserTab, selector: Str) -> Text {
  tab.attribute(css(selector), "style") else ""
}

test "the plan counts the crosses by standing, and draws each sowing on its days" {
  play(() => {
    farm = nursery()
    _ = farm.fill()
    _ = farm.cross(farm.ben, "IR64", "N22")
    tab = farm.open(farm.ben)
    expect tab.texts(css(".stats dt")) == ["Not covered", "At risk", "Safe", "Free rows"]
    expect tab.texts(css(".stats dd")) == ["1", "1", "2", "2 of 6"]
    expect tab.texts(css(".lane .place")) == ["Row 3", "Row 1", "Row 4", "Row 2"]
    expect tab.texts(css(".lane .dates"))
      == ["Jun 9–13", "May 29 – Jun 4", "Jun 13–19", "May 31 – Jun 6"]

    // The axis has 42 days from May 17, so June 9 is 23 days along, and five days are 11.9%.
    expect tab.texts(css(".monday")) == ["May 17", "May 24", "May 31", "Jun 7", "Jun 14", "Jun 21"]
    expect style_of(tab, "[aria-label=Azucena] .bar") == "left: 54.76%; width: 11.9%;"
    expect style_of(tab, "[aria-label=Azucena] .whiskers") == "left: 47.61%; width: 26.19%;"

    // This axis has 126 days from February 22. Azucena is sown today, and grows for 100 of them.
    tab.click("From sowing")
    expect style_of(tab, ".today") == "left: 5.55%;"
    expect style_of(tab, "[aria-label=Azucena] .stem") == "left: 5.55%; width: 79.36%;"
  })
}

test "each cross is listed with its own reason, and a made one is set apart" {
  play(() => {
    farm = nursery()
    (_, at_risk_id) = farm.fill()
    tab = farm.open(farm.ana)
    expect tab.texts(css(".cross-list small")) == [
      "Ben · N22 flowers 3 days too early",
      "Ana · Lost if Azucena is 1 day early",
      "Ana · Survives 4 days either way",
    ]
    expect ["danger", "warning", "success"].map(
      tone => tab.texts(css(".cross-list .badge.{tone}")).join(", ")
    ) == ["Not covered", "At risk", "Safe"]

    farm.ana.send(Server.crosses.set_made(at_risk_id, true))
    tab.reload()
    expect tab.texts(css(".stats dt")) == ["Not covered", "At risk", "Safe", "Made", "Free rows"]
    expect tab.texts(css(".stats dd")) == ["1", "0", "1", "1", "2 of 6"]
    tab.type("What if", "Azucena")
    expect tab.texts(css(".outcomes .badge")) == ["N22 × Azucena still isn't covered"]
  })
}

test "a parent with no sowing is drawn, and a variety that nobody wants isn't" {
  play(() => {
    farm = nursery()
    _ = (farm.cross(farm.ana, "IR64", "N22"), farm.sow("IR64", 1, "03-05"))
    tab = farm.open(farm.ana)
    expect tab.texts(css(".timeline strong")) == ["IR64", "N22"]
    expect tab.texts(css("[aria-label=N22] .unsown")) == ["No sowing yet"]
  })
}

test "a wider margin changes the verdicts, the whiskers and the strips" {
  play(() => {
    farm = nursery()
    _ = farm.fill()
    farm.change_season(SeasonDetails { ..dry_season(), margin: 5 })
    tab = farm.open(farm.ben)
    expect tab.texts(css(".stats dd")) == ["1", "2", "0", "2 of 6"]

    // That's 15 of the axis's 42 days, from June 4.
    expect style_of(tab, "[aria-label=Azucena] .whiskers") == "left: 42.85%; width: 35.71%;"
    tab.visit("/seasons/{farm.id}/crosses")
    expect tab.count(css("tr:nth-child(1) .strip .cell")) == 11
  })
}

test "choosing a cross draws its parents, and shades the days that they share" {
  play(() => {
    farm = nursery()
    _ = farm.fill()
    tab = farm.open(farm.ana)
    tab.click("Only mine")
    expect tab.texts(css(".cross-list strong")) == ["Azucena × IR64", "IR64 × N22"]
    tab.click("Draw IR64 × N22, for Ana")
    expect tab.texts(css(".timeline strong")) == ["IR64", "N22"]

    // That's the five days from May 31.
    expect style_of(tab, ".marked") == "left: 33.33%; width: 11.9%;"

    // Two days later, IR64 would share all seven of N22's.
    tab.type("What if", "IR64")
    tab.type("Days late", "2")
    expect style_of(tab, ".marked") == "left: 33.33%; width: 16.66%;"
  })
}

test "the app opens on the season that's under way, until its last flowers are over" {
  play(() => {
    expect signed_in("admin").open_tab("/").address() == "/seasons"
    farm = nursery()
    (first_sowing, last_sowing) = (on("2027-06-10"), on("2027-07-20"))
    wet = SeasonDetails { ..dry_season(), name: "Wet", first_sowing, last_sowing }
    wet_id = farm.mila.send(Server.seasons.add(wet))
    _ = farm.sow("N22", 1, "03-01")  // This flowers from May 10 to 16.
    scenarios.move_clock(day * 76)
    expect signed_in("ana").open_tab("/").address() == "/seasons/{farm.id}"
    scenarios.move_clock(day)
    tab = signed_in("ana").open_tab("/")
    expect tab.address() == "/seasons/{wet_id}"
    expect tab.is_visible("Nothing is planned for this season yet")
  })
}

test "sliding a parent early or late moves its bars, and says which crosses survive" {
  play(() => {
    farm = nursery()
    _ = farm.fill()
    tab = farm.open(farm.ana)
    tab.type("What if", "Azucena")
    tab.type("Days late", "2")
    expect tab.texts(css(".outcomes .badge"))
      == ["Azucena × IR64 survives", "N22 × Azucena still isn't covered"]
    tab.type("Days late", "-3")
    expect tab.texts(css(".outcomes .badge"))
      == ["Azucena × IR64 is lost", "N22 × Azucena becomes covered"]
    expect tab.texts(css(".lane .dates"))
      == ["Jun 6–10", "May 29 – Jun 4", "Jun 13–19", "May 31 – Jun 6"]

    // The real plan hasn't changed.
    expect tab.texts(css(".stats dd")) == ["1", "1", "1", "2 of 6"]
    tab.click("Draw Azucena × IR64, for Ana")
    expect tab.texts(css(".lane .dates")) == ["Jun 9–13", "May 29 – Jun 4", "Jun 13–19"]
  })
}

// Ana's plan that many days after March 1, with both of her cross's rows sown.
fn sown_pair(n22_date: Str, days_later: Int) -> BrowserTab {
  farm = nursery()
  (ir64, n22) = farm.pair_up(n22_date)
  scenarios.move_clock(day * 22)
  farm.mark_sown(ir64)
  farm.mark_sown(n22)
  scenarios.move_clock(day * (days_later - 22))
  farm.open(signed_in("ana"))
}

test "the slider agrees with the badge while the parents are in flower" {
  play(() => {
    tab = sown_pair("03-16", days_later: 89)  // That's May 29.
    expect tab.texts(css(".cross-list .badge")) == ["Safe"]
    expect tab.texts(css(".cross-list small")) == ["Ana · Survives 6 days either way"]
    tab.type("What if", each("IR64", "N22"))
    for (days_late, outcome) in [(-3, "survives"), (-6, "survives"), (-7, "is lost")] {
      tab.type("Days late", "{days_late}")
      expect tab.texts(css(".outcomes .badge")) == ["IR64 × N22 {outcome}"]
    }
  })
}

test "a slip doesn't bring back a sowing that has finished flowering" {
  play(() => {
    tab = sown_pair("03-23", days_later: 92)  // That's June 1.
    tab.click("Draw IR64 × N22, for Ana")
    tab.type("What if", "IR64")
    tab.type("Days late", "1")
    expect tab.texts(css(".outcomes .badge")) == ["IR64 × N22 still isn't covered"]
    expect tab.texts(css(".lane .dates")) == ["May 25–31", "Jun 1–7"]
    expect tab.count(css(".marked")) == 0

    // Nor can the other parent go back to meet it.
    tab.type("What if", "N22")
    tab.type("Days late", "-1")
    expect tab.texts(css(".outcomes .badge")) == ["IR64 × N22 still isn't covered"]
    expect tab.texts(css(".lane .dates")) == ["May 25–31", "May 31 – Jun 6"]
    expect tab.count(css(".marked")) == 0
  })
}

test "the manager sees what a sowing holds up, and what moving it would do" {
  play(() => {
    farm = nursery()
    _ = farm.fill()
    tab = farm.open(farm.mila)
    tab.click("Row 2, N22, flowers May 31 – Jun 6")
    expect tab.texts(css(".dependents .cross")) == ["IR64 × N22 Ana"]
    expect tab.texts(css(".dependents .badge")) == ["Safe", "Not covered"]

    // It would then flower from June 4 to 10.
    tab.click("Move…")
    tab.type(css("input[type=date]"), "2027-03-26")
    expect tab.texts(css(".forecast .cross")) == ["IR64 × N22 Ana", "N22 × Azucena Ben"]
    expect tab.texts(css(".forecast .badge")) == ["Safe", "At risk", "Not covered", "At risk"]
  })
}

test "following the suggestions takes an empty nursery to one in which every cross is safe" {
  play(() => {
    farm = nursery()
    _ = (farm.cross(farm.ana, "IR64", "N22"), farm.cross(farm.ben, "Azucena", "IR64"))
    tab = farm.open(farm.mila)

    // Azucena flowers from June 9 to 13 at the soonest, so the others have to start then too.
    for expected in ["IR64 on Mar 16", "N22 on Mar 31", "Azucena on Mar 1"] {
      expect tab.texts(css(".headline")) == [Text(expected)]
      tab.click("Plan this sowing…")
      tab.click("Add to the plan")
    }

    expect tab.texts(css(".stats dd")) == ["0", "0", "2", "3 of 6"]
    expect tab.is_visible("No more sowings are needed.")
  })
}

test "the suggestion names the crosses that it helps, and says if there's no row for it" {
  play(() => {
    farm = nursery(rows: 4)
    _ = farm.fill()
    tab = farm.open(farm.mila)

    // No sowing helps two crosses, and covering one comes before making one safe. March 29 is the
    // first day from which N22 shares all of Azucena's days, June 9 to 13.
    expect tab.texts(css(".headline")) == ["N22 on Mar 29"]
    expect tab.texts(css(".advice .cross")) == ["N22 × Azucena Ben"]
    expect tab.texts(css(".advice .badge")) == ["Not covered", "Safe"]
    expect tab.is_visible("Every row is taken, so one would have to be freed first.")
    expect not tab.is_visible("Plan this sowing…")
    tab.click("Other choices")
    expect tab.texts(css(".runners-up span")) == ["Azucena on Mar 5", "IR64 on Mar 14"]
  })
}

test "another choice says how many it helps, and can be planned in place of the best" {
  play(() => {
    farm = nursery()
    _ = farm.fill()
    tab = farm.open(farm.mila)
    tab.click("Other choices")

    // Each of these makes Azucena × IR64 safe, and covers nothing.
    expect tab.texts(css(".runners-up small")) == ["Helps 1 cross", "Helps 1 cross"]
    tab.click("IR64 on Mar 14")
    tab.click("Add to the plan")
    added = farm.plan().sowing_in(5) else panic("it wasn't planned")
    expect (added.variety_name, added.placement) == ("IR64", at(5, "03-14"))
    expect tab.texts(css(".stats dd")) == ["1", "0", "2", "1 of 6"]
  })
}

test "the suggestion keeps to the season's weekdays, and a sowing by hand needn't" {
  play(() => {
    (farm, expected) = if each(true, false) {
      (monday_nursery(), "Mar 15")
    } else {
      (nursery(), "Mar 16")
    }

    _ = (farm.cross(farm.ana, "IR64", "N22"), farm.sow("IR64", 1, "03-01"))
    tab = farm.open(farm.mila)
    expect tab.texts(css(".headline")) == [Text("N22 on {expected}")]
    expect tab.is_visible("The nursery sows on Mondays.") == (expected == "Mar 15")
    tab.click("Plan this sowing…")
    tab.type("Sowing date", "2027-03-16")
    tab.click("Add to the plan")
    expect farm.plan().sowing_in(2)?.placement == at(2, "03-16")
  })
}

test "the suggestion says when the season has days left, but no weekday" {
  play(() => {
    farm = monday_nursery()
    _ = farm.cross(farm.ana, "IR64", "N22")
    scenarios.move_clock(day * 43)  // That's April 13.
    expect farm.open(signed_in("ana")).is_visible("None of this season's sowing weekdays is left.")
  })
}
