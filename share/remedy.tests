import ./coverage
import ./remedy_model { blooms, fewest_needed, grade, possible }
import ./samples { Sketch, only_on, plan_of }

test "a cross gets the one or two sowings that would do, or more if any number would" (
  sketch: Sketch,
) {
  set_time_limit(2m)
  nursery = sketch.plan()
  cross = nursery.crosses.first() else return
  (now, extras) = (blooms(nursery, nursery.sowings), possible(nursery, cross))
  best = grade(nursery, cross, now + extras)
  expect could_improve(nursery, cross) == (best > grade(nursery, cross, now))
  for goal in [Verdict.at_risk, :safe] {
    found = blooms(nursery, sowings_for(nursery, cross, goal, 30))
    expect found.all(it => extras.has(it))
    expect (grade(nursery, cross, now + found) >= Int(goal)) == (best >= Int(goal))
    needed = fewest_needed(nursery, cross, Int(goal))
    for rows in 0..=2 {
      expected = if needed is some(count) and count <= rows { count } else { 0 }
      expect sowings_for(nursery, cross, goal, rows).size == expected
    }
  }
}

test "parents that flower for one day take many sowings to be safe by a week" {
  var nursery = plan_of([("IR64", 85), ("N22", 70)], [("IR64", "N22")], [])
  nursery.season.margin = 7
  for edit variety in nursery.varieties { variety.details.flowering_days = 1 }
  cross = nursery.crosses[0]
  added = sowings_for(nursery, cross, :safe, 20)
  expect grade(nursery, cross, blooms(nursery, added)) == 2

  // There are 15 slips, and seven sowings make at most 12 pairs.
  expect sowings_for(nursery, cross, :safe, 7).is_empty()

  // On Mondays alone, they always miss each other by a day.
  nursery.season.weekdays = only_on([1])
  expect not could_improve(nursery, cross)
}

test "of the sowings that would do, those that help other crosses too are chosen" {
  parents: [(Str, Int)] = [("IR64", 85), ("N22", 70), ("Dular", 70)]
  sowings: [(Str, Str)] = [("IR64", "03-08"), ("N22", "03-23"), ("Dular", "03-23")]
  var nursery = plan_of(parents, [("N22", "IR64"), ("Dular", "IR64")], sowings)
  nursery.season.margin = 7
  added = sowings_for(nursery, nursery.crosses[0], :safe, 2)
  expect added.map(it => copy it.variety_id) == ["IR64", "IR64"]
  expect coverage.verdict(what_if.with_all(nursery, added), nursery.crosses[1]) == :safe
}
