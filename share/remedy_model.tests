// A slow model of what further sowings could do for a cross, for remedy.tests and planner.tests. It
// goes a day at a time, and shares no code with the search.
import ./plan { Cross, Plan, Sowing }

// A sowing's variety, and its first and last days in flower.
pub data Bloom { variety_id: Text, first: Int, last: Int }

pub fn blooms(plan: Plan, sowings: [Sowing]) -> List<Bloom> {
  all = sowings.map(it => bloom(plan, it.variety_id, it.placement.date.day_number()))
  all.filter(it => it.last >= plan.today.day_number())
}

fn bloom(plan: Plan, variety_id: Str, sown: Int) -> Bloom {
  variety = plan.variety(variety_id)?.details else panic("not listed")
  first = sown + variety.days_to_flowering
  Bloom { variety_id, first, last: first + variety.flowering_days - 1 }
}

// 0 is for a cross that isn't covered, 1 for one at risk, and 2 for one that's safe.
pub fn grade(plan: Plan, cross: Cross, all: [Bloom]) -> Int {
  var lates = List<Int>()
  for female in all {
    for male in all {
      if female.variety_id != cross.female_id or male.variety_id != cross.male_id { continue }
      for day in female.first..=female.last {
        for other in male.first..=male.last {
          if (other - day).abs() <= plan.season.margin and not lates.has(other - day) {
            lates.push(other - day)
          }
        }
      }
    }
  }

  if lates.size == 2 * plan.season.margin + 1 { 2 } else if lates.has(0) { 1 } else { 0 }
}

// Every sowing of either parent that the nursery could still make.
pub fn possible(plan: Plan, cross: Cross) -> List<Bloom> {
  dates = max(plan.today, plan.season.first_sowing).through(plan.season.last_sowing)
  week = plan.season.weekdays
  chosen = [
    week.monday,
    week.tuesday,
    week.wednesday,
    week.thursday,
    week.friday,
    week.saturday,
    week.sunday,
  ]
  dates.filter(it => chosen[it.weekday() - 1]).flat_map(date => {
    [bloom(plan, cross.female_id, date.day_number()), bloom(plan, cross.male_id, date.day_number())]
  })
}

// How many more sowings would give the cross that grade, or none if it's over two.
pub fn fewest_needed(plan: Plan, cross: Cross, goal: Int) -> Int? {
  (now, extras) = (blooms(plan, plan.sowings), possible(plan, cross))
  if grade(plan, cross, now) >= goal { return 0 }
  if extras.any(it => grade(plan, cross, now + [copy it]) >= goal) { return 1 }
  for j, other in extras {
    if extras[..j].any(it => grade(plan, cross, now + [copy it, copy other]) >= goal) { return 2 }
  }

  none
}
