// Finds the extra sowing that would help the most crosses, by trying each variety on each of the
// season's weekdays that's left. A sowing helps a cross if it covers it, or makes it safe.
part advice_lemmas

import time { DayNumber }
import ./coverage { is_covered }
import ./details { Margin }
import ./flowering { Period, share_a_day }
import ./plan { Cross, Plan, Variety }

// `covered` is how many of the helped crosses weren't covered before.
pub data Suggestion {
  variety: Variety,
  day: DayNumber,
  helped: Int,
  covered: Int,
  shared_days: Int,
}

// Higher is better. What follows `helped` only breaks ties.
fn Suggestion.merit(self) -> (Int, Int, Int, Int) { (@helped, @covered, @shared_days, -@day) }

// Each variety's best day, with the most helpful first. A variety that can't help is left out.
pub fn suggestions(plan: Plan) -> List<Suggestion> {
  claim every suggestion in result {
    plan.varieties.has(suggestion.variety)
      and plan.weekdays_left().has(suggestion.day)
      and suggestion.helped > 0
      and suggestion.helped == crosses_helped(plan, suggestion.variety, suggestion.day)
  }

  // No other sowing would help more than the first, and there's none only if nothing would help.
  claim every variety in plan.varieties {
    every day in plan.weekdays_left() {
      crosses_helped(plan, variety, day) <= (result.first()?.helped else 0)
    }
  }

  ranked(plan.varieties.filter_map(variety => best_day(plan, variety)))
}

// The same, of only the sowings that would help that cross. They're still judged by all the
// crosses.
pub fn suggestions_for(plan: Plan, cross: Cross) -> List<Suggestion> {
  require plan.crosses.has(cross)

  claim every suggestion in result {
    plan.varieties.has(suggestion.variety)
      and plan.weekdays_left().has(suggestion.day)
      and helps(plan, suggestion.variety, suggestion.day, cross)
      and suggestion.helped == crosses_helped(plan, suggestion.variety, suggestion.day)
  }

  // Nobody spends a row on this cross that could have served it and more of the others.
  claim every variety in plan.varieties {
    every day in plan.weekdays_left() {
      if helps(plan, variety, day, cross) {
        result.first() is some(best) and crosses_helped(plan, variety, day) <= best.helped
      }
    }
  }

  ranked(plan.varieties.filter_map(it => best_among(plan, it, helpful_days(plan, it, cross))))
}

fn helpful_days(plan: Plan, variety: Variety, cross: Cross) -> List<DayNumber> {
  claim every day: DayNumber {
    result.has(day) == (plan.weekdays_left().has(day) and helps(plan, variety, day, cross))
  }

  wanted = need(plan, cross, variety) else return []
  plan.weekdays_left().filter(day => wanted.is_helped_by(flowering.period(variety.details, day)))
}

// Those that help, with the most helpful first.
pub fn ranked(best: [Suggestion]) -> List<Suggestion> {
  claim every it in result { best.has(it) and it.helped > 0 }
  claim every it in best { it.helped <= (result.first()?.helped else 0) }

  best.filter(it => it.helped > 0).sorted_by(it => it.merit()).reversed()
}

pub fn best_day(plan: Plan, variety: Variety) -> Suggestion? {
  best_among(plan, variety, plan.weekdays_left())
}

fn best_among(plan: Plan, variety: Variety, days: [DayNumber]) -> Suggestion? {
  claim if result is some(best) {
    days.has(best.day)
      and best.variety == variety
      and best.helped == crosses_helped(plan, variety, best.day)
  }

  claim every day in days {
    result is some(best) and crosses_helped(plan, variety, day) <= best.helped
  }

  needs = needs_of(plan, variety)
  tried = days.map(day => try_day(needs, variety, day))
  copy try tried.max_by(it => it.merit())
}

fn try_day(needs: [Need], variety: Variety, day: DayNumber) -> Suggestion {
  claim result.variety == variety and result.day == day
  claim result.helped == needs.count(it => it.is_helped_by(flowering.period(variety.details, day)))

  extra = flowering.period(variety.details, day)
  helped = needs.filter(it => it.is_helped_by(extra))
  Suggestion {
    variety,
    day,
    helped: helped.size,
    covered: helped.count(it => not flowering.meet(it.own, it.partners, 0)),
    shared_days: helped.sum(it => flowering.shared([extra], it.partners).sum(run => run.days())),
  }
}

// A cross that isn't safe yet, as it looks from one of its parents. It makes no difference to a
// verdict which parent is the female.
data Need { own: List<Period>, partners: List<Period>, margin: Margin }

fn needs_of(plan: Plan, variety: Variety) -> List<Need> {
  claim every day: DayNumber {
    result.count(it => it.is_helped_by(flowering.period(variety.details, day)))
      == crosses_helped(plan, variety, day)
  }

  plan.crosses.filter_map(cross => need(plan, cross, variety))
}

// It's none if no sowing of that variety could help the cross.
fn need(plan: Plan, cross: Cross, variety: Variety) -> Need? {
  claim every day: DayNumber {
    helps(plan, variety, day, cross)
      == (result is some(it) and it.is_helped_by(flowering.period(variety.details, day)))
  } by {
    either_parent_will_do(plan, variety, day, cross)
  }

  if not cross.has_parent(variety.id) or not coverage.needs_help(plan, cross) { return none }
  Need {
    own: coverage.periods_left(plan, variety.id),
    partners: coverage.periods_left(plan, cross.partner_of(variety.id)),
    margin: plan.season.margin,
  }
}

fn Need.is_helped_by(self, extra: Period) -> Bool {
  spec is_newly_covered =
    not share_a_day(@own, 0, @partners, 0) and share_a_day([extra], 0, @partners, 0)
  spec is_safe = every slip in -@margin..=@margin {
    share_a_day(@own, slip, @partners, 0) or share_a_day([extra], slip, @partners, 0)
  }

  claim result == (is_newly_covered or is_safe)

  if flowering.meet([extra], @partners, 0) and not flowering.meet(@own, @partners, 0) {
    return true
  }

  for slip in -@margin..=@margin {
    if not flowering.meet(@own, @partners, slip) and not flowering.meet([extra], @partners, slip) {
      return false
    }
  }

  true
}

// ## What it means to help. None of this calls the code above, so one slip can't change both.

spec fn crosses_helped(plan: Plan, variety: Variety, day: DayNumber) -> Int {
  plan.crosses.count(cross => helps(plan, variety, day, cross))
}

// The cross isn't made, and sowing that variety on that day would cover it or make it safe.
spec fn helps(plan: Plan, variety: Variety, day: DayNumber, cross: Cross) -> Bool {
  margin = plan.season.margin
  covers = not is_covered(plan, cross, 0) and would_meet(plan, variety, day, cross, 0)
  was_safe = every late in -margin..=margin { is_covered(plan, cross, late) }
  is_safe = every late in -margin..=margin { would_meet(plan, variety, day, cross, late) }
  cross.made_on is none and (covers or (is_safe and not was_safe))
}

// The brief's rule with the extra sowing in the plan, if the female is that many days late.
spec fn would_meet(plan: Plan, extra: Variety, sown: DayNumber, cross: Cross, late: Int) -> Bool {
  any day: Int {
    would_flower(plan, extra, sown, cross.female_id, day - late)
      and would_flower(plan, extra, sown, cross.male_id, day)
  }
}

spec fn would_flower(plan: Plan, extra: Variety, sown: DayNumber, id: Str, day: Int) -> Bool {
  first = sown + extra.details.days_to_flowering
  coverage.is_left_in_flower(plan, id, day)
    or (id == extra.id and first <= day < first + extra.details.flowering_days)
}
