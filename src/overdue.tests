// What people are told about a sowing that should have gone in, but isn't marked as sown.
import test_tabs { BrowserTab, css }
import server/scenarios { TestClient, day, move_clock }
import ../share/coverage
import ../share/overdue
import ../share/plan { Plan }
import ../share/what_if
import ./account { signed_in }
import ./crosses
import ./main { play }
import ./nursery { Nursery, in_dialog, nursery }

with scenarios, test_tabs

// The first cross's standing and any warning, which have to be the same on the plan, in the list of
// crosses and on its own page.
fn shown_to(farm: Nursery, person: TestClient) -> List<Text> {
  tab = farm.open(person)
  shown = tab.texts(css(".cross-list :is(.badge, .overdue)"))
  tab.visit("/seasons/{farm.id}/crosses")
  expect tab.texts(css("td :is(.badge, .overdue)")) == shown
  tab.visit("/seasons/{farm.id}/crosses/{farm.plan().crosses[0].id}")
  expect tab.texts(css(".facts :is(.badge, .overdue)")) == shown
  shown
}

fn reminders(farm: Nursery, person: TestClient) -> List<Text> {
  farm.open(person).texts(css(".agenda span"))
}

const on_row_1 = "Counts on row 1, which was due on Mar 1. It isn't marked as sown."

test "everyone is warned of a cross that counts on an overdue row, until it's marked as sown" {
  play(() => {
    farm = nursery()
    (id, _) = farm.pair_up()
    farm.hold(farm.ben, id)
    person = each(copy farm.ana, copy farm.ben, copy farm.mila)
    expect shown_to(farm, person) == ["Safe"]
    move_clock(day * 11)
    expect shown_to(farm, person) == ["Safe", on_row_1]
    farm.mark_sown(id)
    expect shown_to(farm, person) == ["Safe"]
  })
}

test "an overdue row's claimants get the manager's reminder" {
  play(() => {
    farm = nursery()
    (id, _) = farm.pair_up()
    for person in [copy farm.ben, copy farm.mila] { farm.hold(person, id) }

    expect reminders(farm, farm.ben).is_empty()
    move_clock(day * 11)
    for person in [copy farm.ben, copy farm.mila] {
      expect reminders(farm, person)
        == ["IR64 in row 1 was due on Mar 1, and isn't marked as sown."]
    }

    expect reminders(farm, farm.ana).is_empty()
    farm.mark_sown(id)
    expect reminders(farm, farm.ben).is_empty() and reminders(farm, farm.mila).is_empty()
  })
}

test "there's a warning only if the cross would be worse off without the overdue row" {
  play(() => {
    farm = nursery()
    _ = farm.pair_up()
    (date, is_warned) = each(("03-02", false), ("03-06", true))
    spare = farm.sow("IR64", 3, date)
    move_clock(day * 11)
    farm.mark_sown(spare)
    expect shown_to(farm, farm.ana) == if is_warned { ["Safe", on_row_1] } else { ["Safe"] }
  })
}

test "a preview says which of its two standings counts on an overdue row" {
  play(() => {
    farm = nursery()
    _ = (farm.cross(farm.ana, "IR64", "N22"), farm.sow("IR64", 1, "03-01"))
    move_clock(day * 11)
    tab = farm.open(farm.mila)
    expect tab.texts(css(".advice :is(.badge, .overdue)")) == [
      "Not covered",
      "Safe",
      "Afterward it would count on row 1, which was due on Mar 1. It isn't marked as sown.",
    ]
    at_present = "At present it counts on row 1, which was due on Mar 1. It isn't marked as sown."
    tab.click("Plan this sowing…")
    tab.click("Add to the plan")
    tab.click("Row 2, N22, flowers May 25–31")
    expect tab.texts(css(".dependents :is(.badge, .overdue)"))
      == ["Safe", "Not covered", at_present]

    // Once it's marked as sown, on whichever day, it won't be overdue.
    tab.click("Close")
    tab.click("Open row 1")
    tab.click("Mark as sown…")
    tab.type("Sown on", "2027-03-06")
    expect tab.texts(css(".forecast :is(.badge, .overdue)")) == ["Safe", "At risk", at_present]
  })
}

// It's March 3, and row 1 is overdue. Row 3 has more IR64, planned for that date.
fn with_spare(date: Str) -> Nursery {
  farm = nursery()
  _ = (farm.pair_up(), farm.sow("IR64", 3, date))
  move_clock(day * 2)
  farm
}

fn open_row(tab: BrowserTab, row: Int) { tab.click(css(".lane[aria-label^='Row {row},']")) }

fn moving_row_3(farm: Nursery, date: Str) -> BrowserTab {
  tab = farm.open(farm.mila)
  open_row(tab, 3)
  tab.click("Move…")
  tab.type("Sowing date", "2027-{date}")
  tab
}

// All that the preview in that part of the page says of the crosses.
fn previewed(tab: BrowserTab, part: Str) -> List<Text> { tab.texts(css("{part} .changes li > *")) }

const row_1_now = "At present it counts on row 1, which was due on Mar 1. It isn't marked as sown."

const row_1_after =
  "Afterward it would count on row 1, which was due on Mar 1. It isn't marked as sown."

test "each preview lists a cross that would stay safe, but come to count on an overdue row" {
  play(() => {
    farm = with_spare("03-03")
    expect shown_to(farm, farm.ana) == ["Safe"]
    tab = farm.open(farm.mila)
    (listed, without) = match each("put off", "move", "without", "correct") {
      "put off" => {
        tab.click("Put off a day")
        tab.type("Day to put off", "Mar 3")
        tab.type("New date", "2027-03-15")
        (previewed(tab, "dialog"), "Not covered")
      }
      "move" => (previewed(moving_row_3(farm, "03-05"), ".forecast"), "At risk")
      "without" => {
        open_row(tab, 3)
        (previewed(tab, ".dependents"), "Not covered")
      }
      else => {
        tab.click("Varieties")
        tab.click("Edit IR64")
        tab.type("Days to flowering", "87")
        (previewed(tab, "dialog"), "At risk")
      }
    }

    expect listed == [
      "IR64 × N22 Ana",
      "Stays Safe",
      row_1_after,
      "Without what's overdue, it would then read “{without}”.",
    ]
  })
}

test "a preview lists no cross that would do as well without the overdue row" {
  play(() => {
    tab = moving_row_3(with_spare("03-03"), "03-04")
    expect previewed(tab, ".forecast").is_empty()
    tab.click("Close")
    open_row(tab, 1)
    expect previewed(tab, ".dependents").is_empty()
  })
}

test "a preview lists a cross that's already warned, if it would lose more without that row" {
  play(() => {
    farm = with_spare("03-06")
    expect shown_to(farm, farm.ana) == ["Safe", on_row_1]
    expect previewed(moving_row_3(farm, "03-15"), ".forecast") == [
      "IR64 × N22 Ana",
      "Stays Safe",
      row_1_now,
      row_1_after,
      "Without what's overdue, it would then read “Not covered”.",
    ]
    expect previewed(moving_row_3(farm, "03-05"), ".forecast").is_empty()
  })
}

test "an overdue row that changes its row is still warned of, until it's marked as sown" {
  play(() => {
    farm = nursery()
    _ = farm.pair_up()
    move_clock(day * 2)
    tab = farm.open(farm.mila)
    open_row(tab, 1)
    tab.click("Move…")
    tab.type(css("input[type=number]"), "4")
    expect in_dialog(tab, ".forecast strong") == ["May 25–31"]
    expect previewed(tab, ".forecast").is_empty()
    tab.click("Move it")
    expect shown_to(farm, farm.ana)
      == ["Safe", "Counts on row 4, which was due on Mar 1. It isn't marked as sown."]

    tab.click("Mark as sown…")
    tab.type("Sown on", "2027-03-03")
    expect in_dialog(tab, ".forecast strong") == ["May 27 – Jun 2"]
    expect previewed(tab, ".forecast").is_empty()
    tab.click("Mark as sown")
    expect shown_to(farm, farm.ana) == ["Safe"]
  })
}

test "a cross's page names the overdue row that it would count on without a spare one" {
  play(() => {
    farm = with_spare("03-03")
    tab = farm.open(farm.ana, "/crosses/{farm.plan().crosses[0].id}")
    expect tab.texts(css(".list li > div > *")) == [
      "This cross could do without it",
      "This cross could do without it",
      "It would then count on row 1, which was due on Mar 1. It isn't marked as sown.",
      "Needed to cover this cross",
    ]
    expect tab.has_text(css(".list li", showing: "IR64 in row 3"), "count on row 1")
  })
}

// The varieties are IR64, N22 and Azucena, and each is sown so that it starts to flower that many
// days after May 25. Azucena is no parent of the cross.
type Kind = Int where 0 <= it <= 2
type Offset = Int where 0 <= it <= 8
data Bed { kind: Kind, offset: Offset, is_marked: Bool }

fn Bed.day_in_march(self) -> Int {
  @offset + if @kind == 1 { 16 } else { 1 }
}

// From March 1. These fall among the sowing days, and among the last days in flower.
const days_later = [1, 5, 16, 20, 88, 92, 95, 101]
type When = Int where 0 <= it < 8

test "no standing depends on overdue rows without naming them" (
  ir64: (Offset, Bool),
  n22: (Offset, Bool),
  others: [Bed; 2],
  when: When,
) {
  set_time_limit(5m)
  play(() => {
    (farm, today) = (nursery(), 1 + days_later[when])
    id = farm.cross(farm.ana, "IR64", "N22")
    beds = [
      Bed { kind: 0, offset: ir64.0, is_marked: ir64.1 },
      Bed { kind: 1, offset: n22.0, is_marked: n22.1 },
      others[0],
      others[1],
    ]
    ids = List.filled_by(4, i => {
      name = ["IR64", "N22", "Azucena"][beds[i].kind]
      farm.sow(name, i + 1, "03-{beds[i].day_in_march().zero_pad(2)}")
    })

    move_clock(day * (today - 1))
    later = Nursery { ..farm, mila: signed_in("mila"), ana: signed_in("ana") }
    var overdue_rows = List<Int>()
    for i, bed in beds {
      if bed.day_in_march() >= today { continue }
      if bed.is_marked { later.mark_sown(ids[i]) } else { overdue_rows.push(i + 1) }
    }

    plan = later.plan()
    rest = Plan {
      ..plan,
      sowings: plan.sowings.filter(it => not overdue_rows.has(it.placement.row)),
    }

    standing = coverage.standing(plan, plan.crosses[0])
    depends = standing != coverage.standing(rest, plan.crosses[0])
    shown = shown_to(later, later.ana)
    expect shown[0] == standing.label and shown.size == if depends { 2 } else { 1 }
    for i, bed in beds {
      has_finished = today > 92 + bed.offset  // May 31 would be March 92.
      is_named =
        overdue_rows.has(i + 1) and bed.kind != 2 and (standing == :passed or not has_finished)
      words: Text = "row {i + 1}, which was due on Mar {bed.day_in_march()}"
      expect shown.any(it => it.contains(words)) == (depends and is_named)
    }

    // Nor is anyone told that a row can be spared, and not what the cross would then rest on.
    tab = later.open(later.ana, "/crosses/{id}")
    for sowing in plan.sowings.filter(it => it.variety_name != "Azucena") {
      line = css(".list li", showing: "in row {sowing.placement.row},")
      if not tab.has_text(line, "could do without it") { continue }
      needed = overdue.counted_on(what_if.without(plan, sowing.id), plan.crosses[0])
      for row in 1..=4 {
        expect tab.has_text(line, "row {row}, which") == needed.any(it => it.placement.row == row)
      }
    }

    // A cross that's made has nothing left to count on.
    later.ana.send(Server.crosses.set_made(id, true))
    expect later.open(later.ana).texts(css(".cross-list :is(.badge, .overdue)")) == ["Made"]
  })
}
