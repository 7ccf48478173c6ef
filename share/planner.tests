import ./calendar
import ./remedy_model { blooms, fewest_needed, grade, possible }
import ./samples { Sketch, on, only_on, plan_of }

const parents: [(Str, Int)] = [("Azucena", 100), ("Dular", 80), ("IR64", 85), ("N22", 70)]

fn on_mondays(crosses: [(Str, Str)], planned: [(Str, Str)], margin: Int = 3) -> Plan {
  var made = plan_of(parents, crosses, planned)
  made.season.weekdays = only_on([1])
  made.season.margin = margin
  made
}

fn proposed(plan: Plan, rows: Int) -> List<Text> {
  sowings(plan, rows).map(it => "{it.variety_name} on {calendar.short(it.placement.date)}")
}

// Each unmade cross's grade with those sowings added, by the slow model.
fn grades(plan: Plan, added: [Sowing]) -> List<Int> {
  all = blooms(plan, plan.sowings + added)
  plan.crosses.filter(it => it.made_on is none).map(it => grade(plan, it, all))
}

fn worth(plan: Plan, added: [Sowing]) -> (Int, Int, Int) {
  all = grades(plan, added)
  (all.count(it => it >= 1), all.count(it => it == 2), -added.size)
}

test "a cross with neither parent sown takes two rows, so one is no use" {
  nursery = on_mondays([("IR64", "N22")], [])
  expect proposed(nursery, 6) == ["IR64 on Mar 1", "N22 on Mar 15"]
  expect proposed(nursery, 1).is_empty()
}

test "two crosses are covered before one is made safe" {
  nursery = on_mondays([("IR64", "N22"), ("Azucena", "Dular")], [], margin: 7)
  expect grades(nursery, sowings(nursery, 4)) == [1, 1]
  expect grades(nursery, sowings(nursery, 6)) == [2, 2]
}

test "both parents are sown again if neither can be sown to meet the other" {
  // N22 flowers too early for any IR64 that's left, and IR64 too late for any N22.
  nursery = on_mondays([("IR64", "N22")], [("N22", "03-01"), ("IR64", "04-15")])
  expect advice.suggestions(nursery).is_empty() and opening.best(nursery, nursery.crosses) is none
  expect proposed(nursery, 2) == ["IR64 on Mar 1", "N22 on Mar 15"]
}

test "a wide margin gets two sowings either side of the perfect match, and not that one too" {
  // The suggestion is N22 on March 16, which survives six days, and then needs two more.
  planned: List<(Str, Str)> = if each(true, false) { [("IR64", "03-01")] } else { [] }
  var nursery = plan_of(parents, [("IR64", "N22")], planned)
  nursery.season.margin = 7
  added = sowings(nursery, 6)
  expect (grades(nursery, added), planned.size + added.size) == ([2], 3)
}

type Rows = Int where 1 <= it <= 12

test "a proposal keeps to its days and rows, has nothing spare, and doesn't stop early" (
  sketch: Sketch,
  rows: Rows,
) {
  set_time_limit(2m)
  nursery = sketch.plan()
  added = sowings(nursery, rows)
  expect added.size <= rows and added.all(it => it.stage == :planned)
  allowed = nursery.crosses.flat_map(it => possible(nursery, it))
  expect blooms(nursery, added).count(it => allowed.has(it)) == added.size
  order = added.map(it => (it.placement.date, copy it.variety_name))
  expect order == order.sorted()

  for i in 0..added.size {
    expect grades(nursery, added[..i] + added[i + 1..]) != grades(nursery, added)
  }

  after = with_all(nursery, added)
  for cross in after.crosses.filter(it => it.made_on is none) {
    now = grade(after, cross, blooms(after, after.sowings))
    if now < 2 and fewest_needed(after, cross, now + 1) is some(count) {
      expect added.size + count > rows
    }
  }
}

test "a proposal is never worse than following the suggestion" (sketch: Sketch, rows: Rows) {
  set_time_limit(2m)
  nursery = sketch.plan()
  advised = after_taking_advice(nursery, rows).sowings[nursery.sowings.size..]
  found = worth(nursery, sowings(nursery, rows))
  for taken in 0..=advised.size { expect found >= worth(nursery, advised[..taken]) }
}

// ## Following the suggestion

// The plan after a manager has taken whatever the card offers, up to that many times.
fn after_taking_advice(take plan: Plan, rows: Int) -> Plan {
  for _ in 0..rows {
    (variety, day) = advice.suggestions(plan).first().map(it => (copy it.variety, it.day))
      else opening.best(plan, plan.crosses).map(it => (copy it.variety, it.day))
      else break
    plan = what_if.with_sowing(plan, variety, calendar.date_of(day))
  }

  plan
}

test "following the suggestion in one go is the same as asking afresh each time" (
  sketch: Sketch,
  rows: Rows,
) {
  nursery = sketch.plan()
  var by_hand = after_taking_advice(nursery, rows)
  before_last = after_taking_advice(nursery, rows - 1)
  if advice.suggestions(before_last).is_empty() { by_hand = before_last }
  expect what_if.with_all(nursery, followed(nursery, :safe, rows)) == by_hand
}

test "to cover the most crosses, the suggestion is only followed for those that aren't covered" {
  var nursery = plan_of(parents, [("IR64", "N22"), ("Azucena", "Dular")], [])
  nursery.season.margin = 7
  nursery.season.weekdays = only_on([1])  // So a third sowing would make either cross safe.
  goal = each(Verdict.at_risk, :safe)
  sown = followed(nursery, goal, 4).map(it => copy it.variety_id).sorted()
  expect Set.of(sown).size == if goal == :safe { 2 } else { 4 }
}
