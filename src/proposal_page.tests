// What a manager sees of a proposal, and what her presses do.
import test_tabs { BrowserTab, css }
import server/scenarios { day, kill, move_clock, start, wait }
import ./account { signed_in }
import ./crosses
import ./main { play }
import ./nursery { Nursery, figures, half_planned, in_dialog, monday_nursery, nursery }
import ./proposals
import ./varieties

with scenarios, test_tabs

fn proposing(farm: Nursery) -> BrowserTab {
  tab = farm.open(signed_in("mila"))
  tab.click("Propose a plan")
  tab.click("Propose")
  tab
}

fn limit_to(tab: BrowserTab, rows: Int) {
  tab.type("Most rows to use", "{rows}")
  tab.click("Propose")
}

// The crosses that are not covered, at risk and safe.
fn totals(now: [Int], after: [Int]) -> List<Text> {
  [0, 1, 2].map(i => "{now[i]} now, {after[i]} afterward")
}

const could = "Further sowings could improve it."

test "an empty plan gets both parents a fortnight apart, unless there's only one row" {
  play(() => {
    farm = monday_nursery()
    _ = farm.cross(farm.ana, "IR64", "N22")
    expect not farm.open(farm.ana).is_visible("Propose a plan")
    tab = proposing(farm)
    expect tab.value("Most rows to use") == "6"
    expect in_dialog(tab, "legend") == ["Monday, Mar 1", "Monday, Mar 15"]
    expect in_dialog(tab, ".day .place") == ["Row 1", "Row 2"]
    expect in_dialog(tab, ".day strong") == ["IR64", "N22"]
    expect in_dialog(tab, ".day small") == ["Flowers May 25–31", "Flowers May 24–30"]
    expect in_dialog(tab, ".totals dt") == ["Not covered", "At risk", "Safe"]
    expect in_dialog(tab, ".totals dd") == totals([1, 0, 0], [0, 0, 1])
    expect in_dialog(tab, ".changes .badge") == ["Not covered", "Safe"]
    expect in_dialog(tab, ".unsafe li").is_empty()

    limit_to(tab, 1)
    expect tab.is_visible("Nothing is proposed within 1 row.")
      and in_dialog(tab, "footer").is_empty()
    expect in_dialog(tab, ".unsafe .cross") == ["IR64 × N22 Ana"]
    expect in_dialog(tab, ".prospect") == [Text(could)]
    limit_to(tab, each(0, 7))
    expect tab.is_visible("Enter from 1 to 6 rows.") and farm.rows().is_empty()
  })
}

test "the figures and the rows follow the ticks, and just what's ticked is added" {
  play(() => {
    farm = monday_nursery()
    _ = (farm.cross(farm.ana, "IR64", "N22"), farm.cross(farm.ben, "IR64", "Azucena"))
    _ = farm.ben.send(Server.varieties.add(farm.id, figures("Dular", 80)))
    (lost, dular) = (farm.sow("IR64", 1, "03-01"), farm.sow("Dular", 2, "03-08"))
    farm.mark_sown(lost)
    farm.mark_lost(lost)
    farm.hold(farm.ben, dular)
    before = (farm.sowing(lost), farm.sowing(dular))

    tab = proposing(farm)
    expect in_dialog(tab, ".day strong") == ["Azucena", "IR64", "N22"]
    expect in_dialog(tab, ".day .place") == ["Row 1", "Row 3", "Row 4"]
    expect in_dialog(tab, ".totals dd") == totals([2, 0, 0], [0, 0, 2])
    tab.click("Azucena on Mar 1")
    expect in_dialog(tab, ".day .place") == ["Left out", "Row 1", "Row 3"]
    expect in_dialog(tab, ".totals dd") == totals([2, 0, 0], [1, 0, 1])
    expect in_dialog(tab, ".changes .cross") == ["IR64 × N22 Ana"]
    expect in_dialog(tab, ".unsafe .cross") == ["IR64 × Azucena Ben"]
    expect in_dialog(tab, ".unsafe .badge") == ["Not covered"]
    expect in_dialog(tab, ".prospect") == [Text(could)]

    tab.click("Accept 2 sowings")
    expect tab.count(css("dialog")) == 0
      and tab.texts(css(".stats dd")) == ["1", "0", "1", "3 of 6"]
    kill()
    start([])
    expect farm.rows() == ["1 IR64 Mar 15", "2 Dular Mar 8", "3 N22 Mar 29"]
    expect farm.plan().sowings.all(it => it.stage == :planned)
    expect (farm.sowing(lost), farm.sowing(dular)) == before
    expect farm.open(farm.ana, "/history").texts(css(".history p"))[..3] == [
      "Mila planned N22 in row 3 for Mar 29.",
      "Mila planned IR64 in row 1 for Mar 15.",
      "Ben claimed Dular in row 2.",
    ]
  })
}

test "with nothing ticked there's nothing to accept, and another proposal starts all ticked" {
  play(() => {
    (farm, _, _) = half_planned()
    tab = proposing(farm)
    tab.click("N22 on Mar 15")
    expect tab.is_disabled("Nothing to accept")
    expect in_dialog(tab, ".totals dd") == totals([1, 0, 0], [1, 0, 0])
    limit_to(tab, 2)
    expect tab.is_checked("N22 on Mar 15")
  })
}

test "a margin of a week takes two sowings, and one leaves the cross at risk" {
  play(() => {
    (farm, _, _) = half_planned(margin: 7)
    tab = proposing(farm)
    expect in_dialog(tab, ".day .place") == ["Row 2", "Row 3"]
    expect in_dialog(tab, ".changes .badge") == ["Not covered", "Safe"]
    limit_to(tab, 1)
    expect in_dialog(tab, ".day .place") == ["Row 2"]
    expect in_dialog(tab, ".totals dd") == totals([1, 0, 0], [0, 1, 0])
    expect in_dialog(tab, ".unsafe .badge") == ["At risk"]
      and in_dialog(tab, ".prospect") == [Text(could)]
  })
}

test "a cross that's out of reach says so, and one that's made isn't listed" {
  play(() => {
    farm = monday_nursery()
    farm.ana.send(Server.crosses.set_made(farm.cross(farm.ana, "IR64", "N22"), true))
    _ = farm.ben.send(Server.varieties.add(farm.id, figures("Swarna", 140)))
    _ = farm.cross(farm.ben, "N22", "Swarna")
    tab = proposing(farm)
    expect tab.is_visible("Nothing is proposed within 6 rows.")
    expect in_dialog(tab, ".cross") == ["N22 × Swarna Ben"]
    expect in_dialog(tab, ".prospect") == ["No sowings on the days left could improve it."]
  })
}

test "a proposal counts on an overdue row, and says so" {
  play(() => {
    (farm, _, _) = half_planned(margin: each(3, 7))
    move_clock(day * 11)
    tab = proposing(farm)
    limit_to(tab, 1)
    expect in_dialog(tab, "legend") == ["Monday, Mar 15"]
      and in_dialog(tab, ".day .place") == ["Row 2"]
    warning = "row 1, which was due on Mar 1. It isn't marked as sown."
    expect in_dialog(tab, ".changes .overdue") == [Text("Afterward it would count on {warning}")]
    if farm.plan().season.margin == 3 {
      expect in_dialog(tab, ".changes .badge") == ["Not covered", "Safe"]
    } else {
      expect in_dialog(tab, ".unsafe .overdue") == [Text("Counts on {warning}")]
    }
  })
}

test "a proposal stays as it was drawn, and then is refused and can be drawn afresh" {
  play(() => {
    (farm, _, _) = half_planned()
    tab = proposing(farm)
    before = in_dialog(tab, "section")
    (reason, fresh) = match each("variety", "cross", "row", "midnight") {
      "variety" => {
        farm.change(farm.ben, "N22", figures("N22", 75))
        ("The varieties have changed", "2 N22 Mar 8")
      }
      "cross" => {
        _ = farm.cross(farm.ben, "N22", "IR64")
        ("The crosses have changed", "2 N22 Mar 15")
      }
      "row" => {
        _ = farm.sow("Azucena", 6, "03-08")
        ("The sowings have changed", "2 N22 Mar 15")
      }
      else => {
        move_clock(7h)
        ("Today's date has changed to Mar 2", "2 N22 Mar 15")
      }
    }

    wait(5s)
    rows = farm.rows()
    expect in_dialog(tab, "section") == before
    tab.click("Accept 1 sowing")
    expect tab.is_visible("{reason} since this proposal was drawn, so nothing was added.")
    expect farm.rows() == rows and in_dialog(tab, "section") == before
    tab.click("Draw a fresh proposal")
    expect tab.is_focused(css("#proposed"))
    tab.click("Accept 1 sowing")
    expect farm.rows() == (rows + [Text(fresh)]).sorted()
  })
}

test "a refusal reaches her even if she has closed the proposal while it was on its way" {
  play(() => {
    (farm, _, _) = half_planned()
    tab = proposing(farm)
    _ = farm.sow("Azucena", 6, "03-08")
    tab.set_network(:late_request(1s))
    tab.click("Accept 1 sowing")
    expect not tab.has_text(css("body"), "have changed")
    tab.click("Close")
    wait(5s)
    expect tab.count(css("dialog")) == 0
    expect tab.has_text(css("body"), "The sowings have changed since this proposal was drawn")
  })
}

test "a proposal whose reply is lost is added once" {
  play(() => {
    (farm, _, id) = half_planned()
    tab = proposing(farm)
    farm.hold(farm.ben, id)
    tab.set_network(:lost_reply(1))
    tab.click("Accept 1 sowing")
    wait(1m)
    expect farm.rows() == ["1 IR64 Mar 1", "2 N22 Mar 15"] and tab.count(css("dialog")) == 0
  })
}

test "with no free row or no day left, the screen says so instead" {
  play(() => {
    farm = if each(true, false) { nursery(rows: 1) } else { monday_nursery() }
    _ = farm.cross(farm.ana, "IR64", "N22")
    tab = farm.open(farm.mila)
    tab.click("Propose a plan")
    _ = farm.sow("IR64", 1, "03-01")
    reason = if farm.plan().free_rows().is_empty() {
      wait(5s)
      expect in_dialog(tab, ".alert") == ["No row is free to propose a plan for."]
      "No row is free to propose a plan for."
    } else {
      move_clock(day * 43)  // That's April 13.
      "No sowing weekday is left to propose a plan for."
    }

    mila = signed_in("mila")
    later = farm.open(mila)
    expect later.is_visible(reason) and not later.is_visible("Propose a plan")
    expect mila.send(Server.proposals.draw(farm.id, 1)) fails e and e.message == reason
  })
}
