import ./calendar
import ./samples { Sketch, on, only_on, plan_of }

pub const parents: [(Str, Int)] = [("IR64", 85), ("N22", 70), ("Azucena", 100), ("Dular", 80)]

fn advised(plan: Plan) -> List<Text> {
  suggestions(plan).map(it => {
    "{it.variety.id} on {calendar.short(calendar.date_of(it.day))} helps {it.helped}"
  })
}

test "one sowing between two partners beats a perfect match with either" {
  // IR64 flowers from May 25 to 31, and Dular from June 6 to 12.
  crosses = [("IR64", "N22"), ("N22", "Dular")]
  nursery = plan_of(parents, crosses, [("IR64", "03-01"), ("Dular", "03-18")])
  expect advised(nursery) == ["N22 on Mar 22 helps 2"]
}

test "of the days that help as many crosses, the one with the most shared days wins" {
  expect advised(plan_of(parents, [("IR64", "N22")], [("IR64", "03-01")]))
    == ["N22 on Mar 16 helps 1"]
}

test "covering a cross by one day comes before making another safe by seven" {
  sowings = [("IR64", "03-01"), ("Azucena", "03-05"), ("Dular", "03-31")]
  var nursery = plan_of(parents, [("IR64", "N22"), ("Azucena", "Dular")], sowings)
  nursery.today = on("2027-03-22")
  expect advised(nursery) == ["N22 on Mar 22 helps 1", "Dular on Mar 25 helps 1"]
}

test "a day that has passed isn't suggested, and nor is one after the season" {
  var nursery = plan_of(parents, [("IR64", "N22")], [("IR64", "03-01")])
  nursery.today = on("2027-03-20")
  expect advised(nursery) == ["N22 on Mar 20 helps 1"]
  nursery.today = on(each("2027-03-23", "2027-04-16"))
  expect advised(nursery).is_empty()
}

test "a cross that's safe or made needs nothing" {
  expect advised(plan_of(parents, [("IR64", "N22")], [("IR64", "03-01"), ("N22", "03-16")]))
    .is_empty()
  var nursery = plan_of(parents, [("IR64", "N22")], [("IR64", "03-01")])
  nursery.crosses[0].made_on = on("2027-03-01")
  expect advised(nursery).is_empty()
}

test "an empty plan opens with the busiest parent, late enough for its slowest partner" {
  first = opening(plan_of(parents, [("IR64", "N22"), ("Azucena", "IR64")], [])) else panic("none")
  expect (first.variety.id, first.partners) == ("IR64", 2)
  expect calendar.date_of(first.day) == on("2027-03-16")
  expect opening(plan_of(parents, [("IR64", "N22")], [("N22", "03-05")])) is none
}

test "a first sowing is suggested for as long as its partner could still be sown" {
  var nursery = plan_of(parents, [("IR64", "N22")], [])
  nursery.today = on("2027-03-31")  // N22 would then go in on the season's last day.
  expect opening(nursery).map(it => calendar.date_of(it.day)) == on("2027-03-31")
  nursery.today = on("2027-04-01")
  expect opening(nursery) is none
}

test "a first sowing is only suggested if a weekday would let its partner meet it" {
  var nursery = plan_of(parents, [("IR64", "N22")], [])
  nursery.season.weekdays = only_on([1])
  expect opening(nursery).map(it => calendar.date_of(it.day)) == on("2027-03-01")

  // On Mondays they start to flower a day apart at best, and one day in flower isn't enough.
  nursery.varieties[0].details.flowering_days = 1
  expect opening(nursery) is not none
  nursery.varieties[1].details.flowering_days = 1
  expect opening(nursery) is none
}

// ## A slow model, which goes a day at a time and shares no code with the search

pub type Parent = Int where 0 <= it <= 3
pub type DayInMarch = Int where 1 <= it <= 31

fn is_in_flower(sowings: [(Int, Int)], parent: Int, day: Int) -> Bool {
  sowings.any(((sown, on_day)) => sown == parent and 0 <= day - on_day - parents[parent].1 < 7)
}

// 0 is for a cross that isn't covered, 1 for one at risk, and 2 for one that's safe.
fn grade(sowings: [(Int, Int)], female: Int, male: Int) -> Int {
  survived = [-3, -2, -1, 0, 1, 2, 3].filter(late => {
    var is_met = false
    for day in 60..160 {
      if is_in_flower(sowings, female, day) and is_in_flower(sowings, male, day - late) {
        is_met = true
      }
    }

    is_met
  })

  if survived.size == 7 { 2 } else if survived.has(0) { 1 } else { 0 }
}

// A plan of those crosses and sowings, whose days count from February 28.
fn march_plan(crosses: [(Parent, Parent)], sowings: [(Int, Int)], weekdays: Weekdays) -> Plan {
  dated = sowings.map(((parent, day)) => (parent, Text("03-{day.zero_pad(2)}")))
  var made = plan_of(
    parents,
    crosses.map(((female, male)) => (parents[female].0, parents[male].0)),
    dated.map(it => (parents[it.0].0, it.1[..])),
  )

  made.season.weekdays = weekdays
  made
}

// March 1 is a Monday.
fn is_weekday(week: Weekdays, day: Int) -> Bool {
  [
    week.sunday,
    week.monday,
    week.tuesday,
    week.wednesday,
    week.thursday,
    week.friday,
    week.saturday,
  ][day.floor_mod(7)]
}

// That's March 1 to April 15.
const last_day = 46

fn day_in_march(day: DayNumber) -> Int { day - on("2027-02-28").day_number() }

// How many crosses the extra sowing helps and covers, and how many days it shares for them.
fn gains(
  crosses: [(Parent, Parent)],
  sowings: [(Int, Int)],
  parent: Int,
  day: Int,
) -> (Int, Int, Int) {
  var helped = 0, covered = 0, shared_days = 0
  for (female, male) in crosses {
    if parent != female and parent != male { continue }
    was = grade(sowings, female, male)
    if grade(sowings + [(parent, day)], female, male) <= was { continue }
    helped += 1
    if was == 0 { covered += 1 }
    partner = if parent == female { male } else { female }
    for shared in 60..160 {
      if is_in_flower([(parent, day)], parent, shared) and is_in_flower(sowings, partner, shared) {
        shared_days += 1
      }
    }
  }

  (helped, covered, shared_days)
}

test "each variety's suggestion is its best day, and the best variety comes first" (
  pairs: [(Parent, Parent); 4],
  planned: [(Parent, DayInMarch)?; 4],
  chosen: Weekdays?,
) {
  set_time_limit(2m)
  weekdays = chosen else Weekdays {}
  crosses = pairs.filter(((female, male)) => female != male)
  sowings = planned.filter_map(it => it.map(((parent, day)) => (Int(parent), Int(day))))
  found = suggestions(march_plan(crosses, sowings, weekdays))
  merits = found.map(it => ((it.helped, it.covered, it.shared_days), -day_in_march(it.day)))
  expect merits == merits.sorted().reversed()

  for parent in 0..4 {
    var best = ((0, 0, 0), 0)
    for day in 1..=last_day {
      if not is_weekday(weekdays, day) { continue }
      best = max(best, (gains(crosses, sowings, parent, day), -day))
    }

    place = found.find_where(it => it.variety.id == parents[parent].0)
    expect (place.map(i => merits[i]) else ((0, 0, 0), 0)) == best
  }
}

// Of the sowings that would help any of `wanted`, each variety's best for all of `crosses`, with
// the best first. Each is a parent, a day and how many it helps. The later name wins a dead heat.
pub fn best_sowings(
  crosses: [(Parent, Parent)],
  wanted: [(Parent, Parent)],
  sowings: [(Int, Int)],
) -> List<(Int, Int, Int)> {
  var found = List<((Int, Int, Int), Int, Text, Int)>()
  for parent in 0..4 {
    for day in 1..=last_day {
      if gains(wanted, sowings, parent, day).0 == 0 { continue }
      found.push((gains(crosses, sowings, parent, day), -day, parents[parent].0, parent))
    }
  }

  var best = List<(Int, Int, Int)>()
  for (gained, earliness, _, parent) in found.sorted().reversed() {
    if not best.any(it => it.0 == parent) { best.push((parent, -earliness, gained.0)) }
  }

  best
}

// How many crosses have neither parent sown, and a day on which to sow a partner that would start
// to flower as near to this sowing as any weekday could. Within a week, they always meet.
fn buildable(
  crosses: [(Parent, Parent)],
  weekdays: Weekdays,
  sown: Parent?,
  parent: Int,
  day: Int,
) -> Int {
  crosses.count(((female, male)) => {
    if sown == female or sown == male or (parent != female and parent != male) { return false }
    partner = if parent == female { male } else { female }
    var nearest = (7, true)
    for other in -50..100 {
      gap = (other + parents[partner].1 - day - parents[parent].1).abs()
      if is_weekday(weekdays, other) { nearest = min(nearest, (gap, not (1 <= other <= last_day))) }
    }

    not nearest.1
  })
}

test "the first sowing is the earliest on which the most crosses could be built" (
  pairs: [(Parent, Parent); 4],
  sown: Parent?,
  chosen: Weekdays?,
) {
  weekdays = chosen else Weekdays {}
  crosses = pairs.filter(((female, male)) => female != male)
  var best = (0, 0)
  for parent in 0..4 {
    for day in 1..=last_day {
      if not is_weekday(weekdays, day) { continue }
      best = max(best, (buildable(crosses, weekdays, sown, parent, day), -day))
    }
  }

  sowings: List<(Int, Int)> = if sown is some(parent) { [(parent, 5)] } else { [] }
  found = opening(march_plan(crosses, sowings, weekdays))
  expect (found.map(it => (it.partners, -day_in_march(it.day))) else (0, 0)) == best
  if found is some(first) {
    parent = parents.find_where(it => it.0 == first.variety.id) else panic("not listed")
    expect buildable(crosses, weekdays, sown, parent, day_in_march(first.day)) == first.partners
  }
}

// ## Following the suggestion

// The plan after a manager has taken whatever the card offers, up to that many times.
pub fn after_taking_advice(take plan: Plan, rows: Int) -> Plan {
  for _ in 0..rows {
    (variety, day) = suggestions(plan).first().map(it => (copy it.variety, it.day))
      else opening(plan).map(it => (copy it.variety, it.day))
      else break
    plan = what_if.with_sowing(plan, variety, calendar.date_of(day))
  }

  plan
}

type Rows = Int where 1 <= it <= 10

test "following the suggestion in one go is the same as asking afresh each time" (
  sketch: Sketch,
  rows: Rows,
) {
  nursery = sketch.plan()
  var by_hand = after_taking_advice(nursery, rows)
  before_last = after_taking_advice(nursery, rows - 1)
  if suggestions(before_last).is_empty() { by_hand = before_last }
  expect what_if.with_all(nursery, followed(nursery, :safe, rows)) == by_hand
}

test "to cover the most crosses, the suggestion is only followed for those that aren't covered" {
  var nursery = plan_of(parents, [("IR64", "N22"), ("Azucena", "Dular")], [])
  nursery.season.margin = 7
  nursery.season.weekdays = only_on([1])  // So a third sowing would make either cross safe.
  goal = each(Verdict.at_risk, :safe)
  sown = followed(nursery, goal, 4).map(it => copy it.variety_id).sorted()
  expect Set.of(sown).size == if goal == :safe { 2 } else { 4 }
}
