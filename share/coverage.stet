// How each cross stands under a plan.
import ./flowering { Period, Verdict, has_day }
import ./plan { Cross, Plan, Sowing }
import ./words

// When a variety is in flower, with a period for each of its sowings.
fn all_periods(plan: Plan, variety_id: Str) -> List<Period> {
  plan.sowings.filter(it => it.variety_id == variety_id).map(it => it.flowering)
}

// The same, without those that have finished. A cross is judged by these.
pub fn periods_left(plan: Plan, variety_id: Str) -> List<Period> {
  plan.sowings
    .filter(it => it.variety_id == variety_id and not it.has_finished(plan.today))
    .map(it => it.flowering)
}

// It's a sowing of that variety, and it's in flower or has yet to be.
pub spec fn is_left_of(plan: Plan, variety_id: Str, sowing: Sowing) -> Bool {
  sowing.variety_id == variety_id and plan.today.day_number() <= sowing.flowering.last
}

// The brief's rule, for the sowings that are left, if the female is that many days late.
pub spec fn is_covered(plan: Plan, cross: Cross, days_late: Int) -> Bool {
  any female in plan.sowings {
    any male in plan.sowings {
      is_left_of(plan, cross.female_id, female)
        and is_left_of(plan, cross.male_id, male)
        and any day: Int {
          female.flowering.first <= day - days_late <= female.flowering.last
            and male.flowering.first <= day <= male.flowering.last
        }
    }
  }
}

pub fn verdict(plan: Plan, cross: Cross) -> Verdict {
  spec margin = plan.season.margin
  claim (result != :uncovered) == is_covered(plan, cross, 0)
  claim (result == :safe) == every late in -margin..=margin { is_covered(plan, cross, late) }

  // Nobody is left counting on days that have passed, and no day that's left is overlooked.
  claim (result != :uncovered) == has_day_left(plan, cross)

  proof covered_has_day_left(plan, cross)
  (females, males) = (periods_left(plan, cross.female_id), periods_left(plan, cross.male_id))
  flowering.verdict(females, males, plan.season.margin)
}

// If two sowings that are left share a day, the last one that they share hasn't passed.
proof fn covered_has_day_left(plan: Plan, cross: Cross) {
  claim is_covered(plan, cross, 0) == has_day_left(plan, cross)

  prove every female in plan.sowings {
    every male in plan.sowings {
      last = min(female.flowering.last, male.flowering.last)
      if is_left_of(plan, cross.female_id, female)
          and is_left_of(plan, cross.male_id, male)
          and max(female.flowering.first, male.flowering.first) <= last {
        last >= plan.today.day_number() and is_shared_day(plan, cross, last)
      }
    }
  }
}

spec fn has_day_left(plan: Plan, cross: Cross) -> Bool {
  any day: Int {
    day >= plan.today.day_number() and is_shared_day(plan, cross, day)
  }
}

pub spec fn is_in_flower(plan: Plan, variety_id: Str, day: Int) -> Bool {
  any sowing in plan.sowings {
    sowing.variety_id == variety_id and sowing.flowering.first <= day <= sowing.flowering.last
  }
}

pub spec fn is_left_in_flower(plan: Plan, variety_id: Str, day: Int) -> Bool {
  any sowing in plan.sowings {
    is_left_of(plan, variety_id, sowing) and sowing.flowering.first <= day <= sowing.flowering.last
  }
}

spec fn is_shared_day(plan: Plan, cross: Cross, day: Int) -> Bool {
  is_in_flower(plan, cross.female_id, day) and is_in_flower(plan, cross.male_id, day)
}

// The days on which both parents flower, including any that have passed.
pub fn shared_days(plan: Plan, cross: Cross) -> List<Period> {
  claim every day: Int { has_day(result, day) == is_shared_day(plan, cross, day) }
  claim flowering.are_apart(result)

  flowering.shared(all_periods(plan, cross.female_id), all_periods(plan, cross.male_id))
}

// The days that the sowings that are left would share, if the female were `slip` days late.
pub fn shared_if_late(plan: Plan, cross: Cross, slip: Int) -> List<Period> {
  claim every day: Int {
    has_day(result, day)
      == (is_left_in_flower(plan, cross.female_id, day - slip)
        and is_left_in_flower(plan, cross.male_id, day))
  }

  claim result.is_empty() == not is_covered(plan, cross, slip)
  claim flowering.are_apart(result)

  females = periods_left(plan, cross.female_id).map(it => it.shifted(slip))
  runs = flowering.shared(females, periods_left(plan, cross.male_id))
  prove if runs.first() is some(run) {
    has_day(runs, run.first) and is_left_in_flower(plan, cross.male_id, run.first)
  }

  runs
}

// As in "May 25–27 and Jun 2".
pub fn shared_dates(plan: Plan, cross: Cross) -> Text {
  runs = shared_days(plan, cross)
  if runs.is_empty() { "None" } else { words.list(runs.map(run => run.dates())) }
}

// A cross's verdict, unless it's made or its days were missed. The most urgent comes first.
pub table Standing | label: Str {
  uncovered        | "Not covered"
  at_risk          | "At risk"
  safe             | "Safe"
  passed           | "Days passed"
  made             | "Made"
}

pub fn standing(plan: Plan, cross: Cross) -> Standing {
  spec had_a_day = any day: Int { is_shared_day(plan, cross, day) }
  claim result == match verdict(plan, cross) {
    _ if cross.made_on is not none => :made
    _ if had_a_day and not has_day_left(plan, cross) => :passed
    :uncovered => :uncovered
    :at_risk => :at_risk
    :safe => :safe
  }

  // Nobody is left counting on a cross that has no day left on which to make it.
  claim if result is :safe | :at_risk { has_day_left(plan, cross) }

  if cross.made_on is not none { return :made }
  match verdict(plan, cross) {
    :uncovered => {
      runs = shared_days(plan, cross)
      prove if runs.first() is some(run) {
        has_day(runs, run.first) and is_shared_day(plan, cross, run.first)
      }

      if runs.is_empty() { :uncovered } else { :passed }
    }
    :at_risk => :at_risk
    :safe => :safe
  }
}

pub fn standings(plan: Plan) -> List<Standing> { plan.crosses.map(it => standing(plan, it)) }

// The standings that are given a total: each verdict, and any other that one of these crosses has.
pub fn totaled(of_crosses: [Standing]) -> List<Standing> {
  Standing.all.filter(it => it is :uncovered | :at_risk | :safe or of_crosses.has(it))
}

// `more` has all the flowering of that cross's parents that `less` has.
pub spec fn has_all(more: Plan, less: Plan, cross: Cross) -> Bool {
  more.today == less.today
    and more.season.margin == less.season.margin
    and every one in less.sowings {
      not cross.has_parent(one.variety_id) or any other in more.sowings {
        other.variety_id == one.variety_id and other.flowering == one.flowering
      }
    }
}

pub proof fn more_never_hurts(less: Plan, more: Plan, cross: Cross) {
  require has_all(more, less, cross)

  claim Int(verdict(less, cross)) <= Int(verdict(more, cross))
  claim every day: Int {
    if is_shared_day(less, cross, day) { is_shared_day(more, cross, day) }
  }

  prove every late: Int {
    if is_covered(less, cross, late) { is_covered(more, cross, late) }
  }
}

// One of them is of that variety, and flowers on just those days.
pub spec fn is_listed(sowings: [Sowing], variety_id: Str, period: Period) -> Bool {
  any it in sowings { it.variety_id == variety_id and it.flowering == period }
}

// Of a plan's sowings, a standing depends only on which varieties flower when.
pub proof fn same_standing(one: Plan, other: Plan, cross: Cross) {
  require one.today == other.today and one.season == other.season
  require every variety_id: Text {
    every period: Period {
      is_listed(one.sowings, variety_id, period) == is_listed(other.sowings, variety_id, period)
    }
  }

  claim if standing(one, cross) returns first and standing(other, cross) returns second {
    first == second
  }

  prove every it in one.sowings {
    is_listed(one.sowings, it.variety_id, it.flowering)
      and is_listed(other.sowings, it.variety_id, it.flowering)
  }

  prove every it in other.sowings {
    is_listed(other.sowings, it.variety_id, it.flowering)
      and is_listed(one.sowings, it.variety_id, it.flowering)
  }

  more_never_hurts(one, other, cross)
  more_never_hurts(other, one, cross)
}

pub fn needs_help(plan: Plan, cross: Cross) -> Bool {
  cross.made_on is none and verdict(plan, cross) != :safe
}

// The cross isn't made, and its verdict is worse than `goal`.
pub fn falls_short(plan: Plan, cross: Cross, goal: Verdict) -> Bool {
  cross.made_on is none and Int(verdict(plan, cross)) < Int(goal)
}

// Why a cross has its verdict. Each number of days is a slip of the female.
type Cause =
  | neither_sown
  | female_unsown
  | male_unsown
  | both_finished
  | female_finished
  | male_finished
  | too_early(days: Int)
  | too_late(days: Int)
  | lost_if_early(days: Int)
  | lost_if_late(days: Int)
  | lost_either_way(days: Int)
  | survives(days: Int)

// Says why a cross has its verdict.
pub fn reason(plan: Plan, cross: Cross) -> Text {
  claim match verdict(plan, cross) {
    :safe => result.starts_with("Survives ")
    :at_risk => result.starts_with("Lost if ")
    :uncovered => result.ends_with(" sowing")
      or result.ends_with(" finished flowering")
      or result.ends_with(" too early")
      or result.ends_with(" too late")
  }

  match cause(plan, cross) {
    :neither_sown => "Neither parent has a sowing"
    :female_unsown => "{cross.female} has no sowing"
    :male_unsown => "{cross.male} has no sowing"
    :both_finished => "Both parents have finished flowering"
    :female_finished => "{cross.female} has finished flowering"
    :male_finished => "{cross.male} has finished flowering"
    :too_early(count) => "{cross.female} flowers {days(count)} too early"
    :too_late(count) => "{cross.female} flowers {days(count)} too late"
    :lost_if_early(count) => "Lost if {cross.female} is {days(count)} early"
    :lost_if_late(count) => "Lost if {cross.female} is {days(count)} late"
    :lost_either_way(count) => "Lost if {cross.female} is {days(count)} early or late"
    :survives(count) => "Survives {days(count)} either way"
  }
}

fn cause(plan: Plan, cross: Cross) -> Cause {
  claim is_true(plan, cross, result)
  claim verdict(plan, cross) == match result {
    :survives(_) => :safe
    :lost_if_early(_) | :lost_if_late(_) | :lost_either_way(_) => :at_risk
    else => :uncovered
  }

  (females, males) = (periods_left(plan, cross.female_id), periods_left(plan, cross.male_id))
  prove every late: Int {
    flowering.share_a_day(females, late, males, 0) == is_covered(plan, cross, late)
  }

  has_female = plan.sowings.any(it => it.variety_id == cross.female_id)
  has_male = plan.sowings.any(it => it.variety_id == cross.male_id)
  if not has_female and not has_male { return :neither_sown }
  if not has_female { return :female_unsown }
  if not has_male { return :male_unsown }
  if females.is_empty() and males.is_empty() { return :both_finished }
  if females.is_empty() { return :female_finished }
  if males.is_empty() { return :male_finished }
  if not flowering.meet(females, males, 0) {
    slip = smallest_slip(females, males, meets: true)
    return if slip > 0 { :too_early(slip) } else { :too_late(-slip) }
  }

  slip = smallest_slip(females, males, meets: false)
  if slip.abs() > plan.season.margin { return :survives(slip.abs() - 1) }
  if not flowering.meet(females, males, -slip) { return :lost_either_way(slip.abs()) }
  if slip > 0 { :lost_if_late(slip) } else { :lost_if_early(-slip) }
}

// What a breeder takes each cause to mean. Its days are exact, and not just a bound.
spec fn is_true(plan: Plan, cross: Cross, told: Cause) -> Bool {
  has_female = any sowing in plan.sowings { sowing.variety_id == cross.female_id }
  has_male = any sowing in plan.sowings { sowing.variety_id == cross.male_id }
  is_female_left = any sowing in plan.sowings { is_left_of(plan, cross.female_id, sowing) }
  is_male_left = any sowing in plan.sowings { is_left_of(plan, cross.male_id, sowing) }
  match told {
    :neither_sown => not has_female and not has_male
    :female_unsown => not has_female and has_male
    :male_unsown => has_female and not has_male
    :both_finished => has_female and has_male and not is_female_left and not is_male_left
    :female_finished => has_female and not is_female_left and is_male_left
    :male_finished => has_male and is_female_left and not is_male_left
    :too_early(count) =>
      is_steady_within(plan, cross, count, false) and is_covered(plan, cross, count)
    :too_late(count) =>
      is_steady_within(plan, cross, count, false) and is_covered(plan, cross, -count)
    :lost_if_early(count) => is_steady_within(plan, cross, count, true)
      and not is_covered(plan, cross, -count)
      and is_covered(plan, cross, count)
    :lost_if_late(count) => is_steady_within(plan, cross, count, true)
      and is_covered(plan, cross, -count)
      and not is_covered(plan, cross, count)
    :lost_either_way(count) => is_steady_within(plan, cross, count, true)
      and not is_covered(plan, cross, -count)
      and not is_covered(plan, cross, count)
    :survives(count) => is_steady_within(plan, cross, count + 1, true)
      and not (is_covered(plan, cross, -count - 1) and is_covered(plan, cross, count + 1))
  }
}

// The cross stays covered, or stays uncovered, at each slip of fewer than that many days.
spec fn is_steady_within(plan: Plan, cross: Cross, count: Int, covered: Bool) -> Bool {
  count > 0 and every late in 1 - count..count { is_covered(plan, cross, late) == covered }
}

// The female's smallest slip at which the parents do or don't meet. If each has a sowing, there's
// always one of each kind.
fn smallest_slip(females: [Period], males: [Period], meets: Bool) -> Int {
  require not females.is_empty() and not males.is_empty()

  claim flowering.share_a_day(females, result, males, 0) == meets
  claim every smaller in 1 - result.abs()..result.abs() {
    flowering.share_a_day(females, smaller, males, 0) != meets
  }

  var slip = 0
  while flowering.meet(females, males, slip) != meets {
    invariant every smaller in 1 - slip.abs()..slip.abs() {
      flowering.share_a_day(females, smaller, males, 0) != meets
    }

    invariant if slip < 0 { flowering.share_a_day(females, -slip, males, 0) != meets }

    slip = if slip > 0 { -slip } else { 1 - slip }
  }

  slip
}

fn days(count: Int) -> Text { count.with_noun("day", "days") }
