// What further sowings could do for one cross, including those that only help together, which the
// suggestion can't see.
import time { DayNumber }
import ./calendar
import ./coverage
import ./details { Margin }
import ./flowering { Period, Verdict, has_day }
import ./plan { Cross, Plan, Sowing, Variety }
import ./what_if

// The cross's verdict if both of its parents were sown on every weekday that's left.
pub fn best_verdict(plan: Plan, cross: Cross) -> Verdict {
  spec margin = plan.season.margin
  claim (result != :uncovered) == could_meet(plan, cross, 0)
  claim (result == :safe) == every late in -margin..=margin { could_meet(plan, cross, late) }

  (females, males) = (reach(plan, cross.female_id), reach(plan, cross.male_id))
  flowering.verdict(females, males, plan.season.margin)
}

// Whether some number of further sowings would improve the cross's verdict.
pub fn could_improve(plan: Plan, cross: Cross) -> Bool {
  Int(best_verdict(plan, cross)) > Int(coverage.verdict(plan, cross))
}

// The days on which a variety will be in flower, or still could be.
fn reach(plan: Plan, variety_id: Str) -> List<Period> {
  claim every day: Int { has_day(result, day) == could_flower(plan, variety_id, day) }

  possible = plan.varieties.filter(it => it.id == variety_id).flat_map(it => if_sown(plan, it))
  prove every day: Int {
    has_day(possible, day)
      == any it in plan.varieties { it.id == variety_id and could_be_sown_for(plan, it, day) }
  }

  flowering.merged(coverage.periods_left(plan, variety_id) + possible)
}

fn if_sown(plan: Plan, variety: Variety) -> List<Period> {
  claim every day: Int {
    has_day(result, day) == could_be_sown_for(plan, variety, day)
  }

  plan.weekdays_left().map(day => flowering.period(variety.details, day))
}

spec fn could_meet(plan: Plan, cross: Cross, late: Int) -> Bool {
  any day: Int {
    could_flower(plan, cross.female_id, day - late) and could_flower(plan, cross.male_id, day)
  }
}

spec fn could_flower(plan: Plan, variety_id: Str, day: Int) -> Bool {
  coverage.is_left_in_flower(plan, variety_id, day)
    or any it in plan.varieties { it.id == variety_id and could_be_sown_for(plan, it, day) }
}

spec fn could_be_sown_for(plan: Plan, variety: Variety, day: Int) -> Bool {
  first = variety.details.days_to_flowering
  any sown in plan.weekdays_left() { first <= day - sown < first + variety.details.flowering_days }
}

// Nobody gives up on a cross that more rows would have helped.
pub proof fn nothing_does_better(plan: Plan, added: [Sowing], after: Plan, cross: Cross) {
  require every it in added { plan.allows(it) }
  require after == Plan { ..plan, sowings: after.sowings } and after.sowings == plan.sowings + added

  claim Int(coverage.verdict(after, cross)) <= Int(best_verdict(plan, cross))

  prove every it in after.sowings {
    every day in it.flowering.first..=it.flowering.last {
      it.has_finished(plan.today) or could_flower(plan, it.variety_id, day)
    }
  }

  prove every late: Int {
    if coverage.is_covered(after, cross, late) { could_meet(plan, cross, late) }
  }
}

// Sowings that would bring the cross up to `goal`, in no more than that many rows. If one or two
// would, it finds them, and takes no more. It's empty if it finds none.
pub fn sowings_for(plan: Plan, cross: Cross, goal: Verdict, rows: Size) -> List<Sowing> {
  claim result.size <= rows and every it in result { plan.allows(it) }

  if Int(best_verdict(plan, cross)) < Int(goal) { return [] }
  margin = plan.season.margin
  wanted = if goal == :safe {
    slips_from(-margin, margin, margin)
  } else {
    slips_from(0, 0, margin)
  }

  parents = plan.parents(cross)
  var added = List<Sowing>()
  loop {
    invariant added.size <= rows and every it in added { plan.allows(it) }

    met = slips_met(
      periods(plan, added, cross.female_id),
      periods(plan, added, cross.male_id),
      margin,
    )
    if met & wanted == wanted { return added }
    choices = parents.flat_map(parent => choices_for(plan, added, cross, parent, met))
    step = next_step(choices, wanted, margin, rows - added.size)
    if step.is_empty() { return [] }
    added.append(step.map(it => what_if.new_sowing(plan, it.variety, calendar.date_of(it.day))))
  }
}

fn periods(plan: Plan, added: [Sowing], variety_id: Str) -> List<Period> {
  coverage.periods_left(plan, variety_id)
    + added.filter(it => it.variety_id == variety_id).map(it => it.flowering)
}

// A set of the female's slips within the margin, with a bit for each. Comparing every pair of
// sowings is quick in this form.
type Slips = u32

fn slips_from(first: Int, last: Int, margin: Margin) -> Slips {
  (low, high) = (max(first, -margin) + margin, min(last, margin) + margin)
  if low > high { 0 } else { (u32(2) << high) - (u32(1) << low) }
}

fn slips_between(female: Period, male: Period, margin: Margin) -> Slips {
  slips_from(male.first - female.last, male.last - female.first, margin)
}

fn slips_met(females: [Period], males: [Period], margin: Margin) -> Slips {
  var met: Slips = 0
  for female in females {
    for male in males { met |= slips_between(female, male, margin) }
  }

  met
}

// One more sowing of a parent. `met` is the slips that the cross would then survive, and
// `side_gain` is how many more its variety's other crosses would.
data Choice {
  variety: Variety,
  day: DayNumber,
  period: Period,
  is_female: Bool,
  met: Slips,
  side_gain: Int,
}

fn choices_for(
  plan: Plan,
  added: [Sowing],
  cross: Cross,
  parent: Variety,
  met: Slips,
) -> List<Choice> {
  claim every it in result { it.variety == parent and plan.weekdays_left().has(it.day) }

  (margin, is_female) = (plan.season.margin, parent.id == cross.female_id)
  (own, partners) =
    (periods(plan, added, parent.id), periods(plan, added, cross.partner_of(parent.id)))
  others = plan.crosses
    .filter(it => it.id != cross.id and it.made_on is none and it.has_parent(parent.id))
    .map(it => periods(plan, added, it.partner_of(parent.id)))
    .map(theirs => (slips_met(own, theirs, margin), copy theirs))

  plan.weekdays_left().map(day => {
    period = flowering.period(parent.details, day)
    gained = if is_female {
      slips_met([period], partners, margin)
    } else {
      slips_met(partners, [period], margin)
    }

    side_gain =
      others.sum(((had, theirs)) => Int((slips_met([period], theirs, margin) & ~had).count_ones()))
    Choice { variety: parent, day, period, is_female, met: met | gained, side_gain }
  })
}

// The best one or two sowings if they're enough. Otherwise it's the better of the best two, since
// its partner may be worth choosing again with a third in view. It's empty if there aren't the
// rows.
fn next_step(choices: [Choice], wanted: Slips, margin: Margin, rows: Size) -> List<Choice> {
  claim result.size <= rows and every it in result { choices.has(it) }

  if rows < 1 { return [] }
  single = choices.max_by(it => (merit(it.met, wanted), it.side_gain, -it.day))
    else panic("no day is left, so the goal was out of reach")
  if single.met & wanted == wanted { return [copy single] }
  if rows < 2 { return [] }

  var best = (0, 0, 0), pair = (0, 0)
  for j, other in choices {
    for i, one in choices[..j] {
      var met = one.met | other.met

      // The female's choices come first.
      if one.is_female and not other.is_female {
        met |= slips_between(one.period, other.period, margin)
      }

      score = (merit(met, wanted), one.side_gain + other.side_gain, -max(one.day, other.day))
      if score > best { (best, pair) = (score, (i, j)) }
    }
  }

  (one, other) = (choices[pair.0], choices[pair.1])
  if best.0 >= merit(wanted, wanted) { return [copy one, copy other] }
  if rows < 3 { return [] }
  [copy if merit(one.met, wanted) >= merit(other.met, wanted) { one } else { other }]
}

// The wanted slips come first. The rest count too, so that a cross that's covered may also be safe.
fn merit(met: Slips, wanted: Slips) -> Int {
  16 * Int((met & wanted).count_ones()) + Int(met.count_ones())
}
