// A slow model of the suggestion and the first sowing. It goes a day at a time, and shares no code
// with either search.
import time { DayNumber }
import ./details { Weekdays }
import ./plan { Plan }
import ./samples { on, plan_of }

pub const parents: [(Str, Int)] = [("IR64", 85), ("N22", 70), ("Azucena", 100), ("Dular", 80)]

pub type Parent = Int where 0 <= it <= 3
pub type DayInMarch = Int where 1 <= it <= 31

fn is_in_flower(sowings: [(Int, Int)], parent: Int, day: Int) -> Bool {
  sowings.any(((sown, on_day)) => sown == parent and 0 <= day - on_day - parents[parent].1 < 7)
}

// 0 is for a cross that isn't covered, 1 for one at risk, and 2 for one that's safe.
fn grade(sowings: [(Int, Int)], female: Int, male: Int) -> Int {
  survived = [-3, -2, -1, 0, 1, 2, 3].filter(late => {
    var is_met = false
    for day in 60..160 {
      if is_in_flower(sowings, female, day) and is_in_flower(sowings, male, day - late) {
        is_met = true
      }
    }

    is_met
  })

  if survived.size == 7 { 2 } else if survived.has(0) { 1 } else { 0 }
}

// A plan of those crosses and sowings, whose days count from February 28.
pub fn march_plan(crosses: [(Parent, Parent)], sowings: [(Int, Int)], weekdays: Weekdays) -> Plan {
  dated = sowings.map(((parent, day)) => (parent, Text("03-{day.zero_pad(2)}")))
  var made = plan_of(
    parents,
    crosses.map(((female, male)) => (parents[female].0, parents[male].0)),
    dated.map(it => (parents[it.0].0, it.1[..])),
  )

  made.season.weekdays = weekdays
  made
}

// March 1 is a Monday.
pub fn is_weekday(week: Weekdays, day: Int) -> Bool {
  [
    week.sunday,
    week.monday,
    week.tuesday,
    week.wednesday,
    week.thursday,
    week.friday,
    week.saturday,
  ][day.floor_mod(7)]
}

// That's March 1 to April 15.
pub const last_day = 46

pub fn day_in_march(day: DayNumber) -> Int { day - on("2027-02-28").day_number() }

// How many crosses the extra sowing helps and covers, and how many days it shares for them.
pub fn gains(
  crosses: [(Parent, Parent)],
  sowings: [(Int, Int)],
  parent: Int,
  day: Int,
) -> (Int, Int, Int) {
  var helped = 0, covered = 0, shared_days = 0
  for (female, male) in crosses {
    if parent != female and parent != male { continue }
    was = grade(sowings, female, male)
    if grade(sowings + [(parent, day)], female, male) <= was { continue }
    helped += 1
    if was == 0 { covered += 1 }
    partner = if parent == female { male } else { female }
    for shared in 60..160 {
      if is_in_flower([(parent, day)], parent, shared) and is_in_flower(sowings, partner, shared) {
        shared_days += 1
      }
    }
  }

  (helped, covered, shared_days)
}

// Of the sowings that would help any of `wanted`, each variety's best for all of `crosses`, with
// the best first. Each is a parent, a day and how many it helps. The later name wins a dead heat.
pub fn best_sowings(
  crosses: [(Parent, Parent)],
  wanted: [(Parent, Parent)],
  sowings: [(Int, Int)],
) -> List<(Int, Int, Int)> {
  var found = List<((Int, Int, Int), Int, Text, Int)>()
  for parent in 0..4 {
    for day in 1..=last_day {
      if gains(wanted, sowings, parent, day).0 == 0 { continue }
      found.push((gains(crosses, sowings, parent, day), -day, parents[parent].0, parent))
    }
  }

  var best = List<(Int, Int, Int)>()
  for (gained, earliness, _, parent) in found.sorted().reversed() {
    if not best.any(it => it.0 == parent) { best.push((parent, -earliness, gained.0)) }
  }

  best
}

// How many crosses have neither parent sown, and a day on which to sow a partner that would start
// to flower as near to this sowing as any weekday could. Within a week, they always meet.
pub fn buildable(
  crosses: [(Parent, Parent)],
  weekdays: Weekdays,
  sown: Parent?,
  parent: Int,
  day: Int,
) -> Int {
  crosses.count(((female, male)) => {
    if sown == female or sown == male or (parent != female and parent != male) { return false }
    partner = if parent == female { male } else { female }
    var nearest = (7, true)
    for other in -50..100 {
      gap = (other + parents[partner].1 - day - parents[parent].1).abs()
      if is_weekday(weekdays, other) { nearest = min(nearest, (gap, not (1 <= other <= last_day))) }
    }

    not nearest.1
  })
}
