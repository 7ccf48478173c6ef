import ./coverage { Sketch, plan_of }
import ./details { only_on }

// ## A slow model, which goes a day at a time and shares no code with the search

// A sowing's variety, and its first and last days in flower.
pub data Bloom { variety_id: Text, first: Int, last: Int }

pub fn blooms(plan: Plan, sowings: [Sowing]) -> List<Bloom> {
  all = sowings.map(it => bloom(plan, it.variety_id, it.placement.date.day_number()))
  all.filter(it => it.last >= plan.today.day_number())
}

fn bloom(plan: Plan, variety_id: Str, sown: Int) -> Bloom {
  variety = plan.variety(variety_id)?.details else panic("not listed")
  first = sown + variety.days_to_flowering
  Bloom { variety_id, first, last: first + variety.flowering_days - 1 }
}

// 0 is for a cross that isn't covered, 1 for one at risk, and 2 for one that's safe.
pub fn grade(plan: Plan, cross: Cross, all: [Bloom]) -> Int {
  var lates = List<Int>()
  for female in all {
    for male in all {
      if female.variety_id != cross.female_id or male.variety_id != cross.male_id { continue }
      for day in female.first..=female.last {
        for other in male.first..=male.last {
          if (other - day).abs() <= plan.season.margin and not lates.has(other - day) {
            lates.push(other - day)
          }
        }
      }
    }
  }

  if lates.size == 2 * plan.season.margin + 1 { 2 } else if lates.has(0) { 1 } else { 0 }
}

// Every sowing of either parent that the nursery could still make.
pub fn possible(plan: Plan, cross: Cross) -> List<Bloom> {
  dates = max(plan.today, plan.season.first_sowing).through(plan.season.last_sowing)
  week = plan.season.weekdays
  chosen = [
    week.monday,
    week.tuesday,
    week.wednesday,
    week.thursday,
    week.friday,
    week.saturday,
    week.sunday,
  ]
  dates.filter(it => chosen[it.weekday() - 1]).flat_map(date => {
    [bloom(plan, cross.female_id, date.day_number()), bloom(plan, cross.male_id, date.day_number())]
  })
}

// How many more sowings would give the cross that grade, or none if it's over two.
pub fn fewest_needed(plan: Plan, cross: Cross, goal: Int) -> Int? {
  (now, extras) = (blooms(plan, plan.sowings), possible(plan, cross))
  if grade(plan, cross, now) >= goal { return 0 }
  if extras.any(it => grade(plan, cross, now + [copy it]) >= goal) { return 1 }
  for j, other in extras {
    if extras[..j].any(it => grade(plan, cross, now + [copy it, copy other]) >= goal) { return 2 }
  }

  none
}

test "a cross gets the one or two sowings that would do, or more if any number would" (
  sketch: Sketch,
) {
  set_time_limit(2m)
  nursery = sketch.plan()
  cross = nursery.crosses.first() else return
  (now, extras) = (blooms(nursery, nursery.sowings), possible(nursery, cross))
  best = grade(nursery, cross, now + extras)
  expect could_improve(nursery, cross) == (best > grade(nursery, cross, now))
  for goal in [Verdict.at_risk, :safe] {
    found = blooms(nursery, sowings_for(nursery, cross, goal, 30))
    expect found.all(it => extras.has(it))
    expect (grade(nursery, cross, now + found) >= Int(goal)) == (best >= Int(goal))
    needed = fewest_needed(nursery, cross, Int(goal))
    for rows in 0..=2 {
      expected = if needed is some(count) and count <= rows { count } else { 0 }
      expect sowings_for(nursery, cross, goal, rows).size == expected
    }
  }
}

test "parents that flower for one day take many sowings to be safe by a week" {
  var nursery = plan_of([("IR64", 85), ("N22", 70)], [("IR64", "N22")], [])
  nursery.season.margin = 7
  for edit variety in nursery.varieties { variety.details.flowering_days = 1 }
  cross = nursery.crosses[0]
  added = sowings_for(nursery, cross, :safe, 20)
  expect grade(nursery, cross, blooms(nursery, added)) == 2

  // There are 15 slips, and seven sowings make at most 12 pairs.
  expect sowings_for(nursery, cross, :safe, 7).is_empty()

  // On Mondays alone, they always miss each other by a day.
  nursery.season.weekdays = only_on([1])
  expect not could_improve(nursery, cross)
}

test "of the sowings that would do, those that help other crosses too are chosen" {
  parents: [(Str, Int)] = [("IR64", 85), ("N22", 70), ("Dular", 70)]
  sowings: [(Str, Str)] = [("IR64", "03-08"), ("N22", "03-23"), ("Dular", "03-23")]
  var nursery = plan_of(parents, [("N22", "IR64"), ("Dular", "IR64")], sowings)
  nursery.season.margin = 7
  added = sowings_for(nursery, nursery.crosses[0], :safe, 2)
  expect added.map(it => copy it.variety_id) == ["IR64", "IR64"]
  expect coverage.verdict(what_if.with_all(nursery, added), nursery.crosses[1]) == :safe
}
