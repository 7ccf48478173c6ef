// Plans that differ from the real one, and what each would do to the crosses.
import ./coverage { Standing, is_covered, is_in_flower, is_left_in_flower }
import ./details { Placement, PlanDate, Stage, VarietyDetails }
import ./flowering { Period, has_day }
import ./overdue
import ./plan { Cross, Plan, Sowing, Variety }

// The variety's sowings that haven't finished flower that many days late, or early if it's
// negative. This is only for drawing. One that's moved into the past would look finished to a
// verdict, so a slip is judged by `outcome`.
pub fn slipped(take plan: Plan, variety_id: Str, days_late: Int) -> Plan {
  claim result == Plan { ..old plan, sowings: result.sowings }
  claim result.sowings.size == (old plan).sowings.size
  claim every i, was in (old plan).sowings {
    moved = if coverage.is_left_of(old plan, variety_id, was) { days_late } else { 0 }
    now = result.sowings[i]
    now == Sowing { ..was, flowering: now.flowering }
      and now.flowering.first == was.flowering.first + moved
      and now.flowering.last == was.flowering.last + moved
  }

  today = plan.today
  for edit sowing in plan.sowings {
    if sowing.variety_id == variety_id and not sowing.has_finished(today) {
      sowing.flowering = sowing.flowering.shifted(days_late)
    }
  }

  plan
}

// The days that the sowings that are left would share, if that parent were that many days late.
pub fn shared_if_slipped(plan: Plan, cross: Cross, parent_id: Str, days_late: Int) -> List<Period> {
  require cross.has_parent(parent_id)

  claim every day: Int {
    has_day(result, day)
      == (is_left_in_flower(plan, parent_id, day - days_late)
        and is_left_in_flower(plan, cross.partner_of(parent_id), day))
  }

  slipping = coverage.periods_left(plan, parent_id).map(it => it.shifted(days_late))
  flowering.shared(slipping, coverage.periods_left(plan, cross.partner_of(parent_id)))
}

pub table Outcome | words: Str {
  survives        | "survives"
  lost            | "is lost"
  gained          | "becomes covered"
  missed          | "still isn't covered"
}

// What the slider says of a cross, if that parent of it flowers that many days late.
pub fn outcome(plan: Plan, cross: Cross, parent_id: Str, days_late: Int) -> Outcome {
  require cross.has_parent(parent_id)

  spec female_late = if parent_id == cross.female_id { days_late } else { -days_late }
  claim (result is :survives | :lost) == is_covered(plan, cross, 0)
  claim (result is :survives | :gained) == is_covered(plan, cross, female_late)

  // Nobody reads that a cross is safe, and then that a slip within the margin would lose it.
  claim if coverage.standing(plan, cross) == :safe and days_late.abs() <= plan.season.margin {
    result == :survives
  }

  slip = if parent_id == cross.female_id { days_late } else { -days_late }
  meets = not coverage.shared_if_late(plan, cross, slip).is_empty()
  match (coverage.verdict(plan, cross) != :uncovered, meets) {
    (true, true) => :survives
    (true, false) => :lost
    (false, true) => :gained
    (false, false) => :missed
  }
}

// The variety has other figures, which shifts all of its sowings' flowering.
pub fn corrected(take plan: Plan, variety_id: Str, figures: VarietyDetails) -> Plan {
  for edit sowing in plan.sowings {
    if sowing.variety_id == variety_id {
      sowing.flowering = flowering.period(figures, sowing.placement.date.day_number())
    }
  }

  plan
}

pub fn without(take plan: Plan, sowing_id: Str) -> Plan {
  claim result == Plan { ..old plan, sowings: (old plan).sowings.filter(it => it.id != sowing_id) }

  plan.sowings.retain(it => it.id != sowing_id)
  plan
}

// What a sowing does for a cross.
pub table Part | words: Str {
  finished     | "Has finished flowering"
  unmet        | "Meets no sowing of the other parent"
  passed       | "Has no shared day left"
  covers       | "Needed to cover this cross"
  keeps_safe   | "Needed to keep this cross safe"
  spare        | "This cross could do without it"
}

pub fn part_played(plan: Plan, cross: Cross, sowing: Sowing) -> Part {
  if sowing.has_finished(plan.today) { return :finished }
  match (coverage.verdict(plan, cross), coverage.verdict(without(plan, sowing.id), cross)) {
    (:uncovered, _) if coverage.shared_days(plan, cross).is_empty() => :unmet
    (:uncovered, _) => :passed
    (_, :uncovered) => :covers
    (:safe, :at_risk) => :keeps_safe
    else => :spare
  }
}

pub fn with_sowing(take plan: Plan, variety: Variety, date: PlanDate) -> Plan {
  spec first = date.day_number() + variety.details.days_to_flowering
  claim result == Plan { ..old plan, sowings: result.sowings }
  claim every id: Text {
    every day: Int {
      is_in_flower(result, id, day)
        == (is_in_flower(old plan, id, day)
          or (id == variety.id and first <= day < first + variety.details.flowering_days))
    }
  }

  plan.sowings.push(new_sowing(plan, variety, date))
  plan
}

// That sowing goes in on that date instead.
pub fn with_moved(take plan: Plan, sowing_id: Str, date: PlanDate) -> Plan {
  claim result == Plan { ..old plan, sowings: result.sowings }
  claim result.sowings.size == (old plan).sowings.size
  claim every i, was in (old plan).sowings {
    now = result.sowings[i]
    days_later = date.day_number() - was.placement.date.day_number()
    if was.id == sowing_id {
      now.variety_id == was.variety_id
        and now.placement.date == date
        and now.flowering.first == was.flowering.first + days_later
        and now.flowering.last == was.flowering.last + days_later
        and not now.is_overdue(result.today)
    } else {
      now == was
    }
  }

  stage = stage_on(plan, date)
  for edit sowing in plan.sowings {
    if sowing.id == sowing_id { sowing = Sowing { ..sowing.moved_to(date), stage } }
  }

  plan
}

pub fn with_all(plan: Plan, added: [Sowing]) -> Plan {
  Plan { ..plan, sowings: plan.sowings + added }
}

// It has no id, and its row makes no difference to any cross.
pub fn new_sowing(plan: Plan, variety: Variety, date: PlanDate) -> Sowing {
  claim if plan.varieties.has(variety) and plan.weekdays_left().has(date.day_number()) {
    plan.allows(result)
  }

  Sowing {
    id: "",
    variety_id: variety.id,
    variety_name: variety.details.name,
    placement: Placement { row: 1, date },
    stage: stage_on(plan, date),
    flowering: flowering.period(variety.details, date.day_number()),
  }
}

// A day that has passed can only be given to a sowing that's recorded as sown, so a preview never
// takes the sowing that it's about for overdue.
fn stage_on(plan: Plan, date: PlanDate) -> Stage {
  if date < plan.today { :sown } else { :planned }
}

// Each standing comes with the overdue sowings that it counts on. `fallback` is what `to` would be
// without those.
pub data Change {
  cross: Cross,
  from: Standing,
  to: Standing,
  from_overdue: List<Sowing>,
  to_overdue: List<Sowing>,
  fallback: Standing,
}

// The crosses that stand differently under the other plan, or rest more on overdue sowings.
pub fn changes(plan: Plan, other: Plan) -> List<Change> {
  // No change of standing goes unmentioned. A cross can lose shared days and keep its standing.
  claim every cross in plan.crosses {
    (from, to) = (coverage.standing(plan, cross), coverage.standing(other, cross))
    (any it in result { it.cross == cross and it.from == from and it.to == to })
      == (from != to or overdue.matters_more(plan, other, cross))
  }

  claim every it in result {
    it.from_overdue == overdue.counted_on(plan, it.cross)
      and it.to_overdue == overdue.counted_on(other, it.cross)
      and it.fallback == coverage.standing(overdue.without_overdue(other), it.cross)
  }

  // No cross comes to depend on overdue sowings, or stands to lose more by them, with no warning.
  claim every cross in plan.crosses {
    if overdue.is_exposed(plan, other, cross) returns true {
      any it in result { it.cross == cross and not it.to_overdue.is_empty() }
    }
  }

  changed = plan.crosses.filter(it => {
    coverage.standing(plan, it) != coverage.standing(other, it)
      or overdue.matters_more(plan, other, it)
  })

  other_rest = overdue.without_overdue(other)
  changed.map(cross => Change {
    cross,
    from: coverage.standing(plan, cross),
    to: coverage.standing(other, cross),
    from_overdue: overdue.counted_on(plan, cross),
    to_overdue: overdue.counted_on(other, cross),
    fallback: coverage.standing(other_rest, cross),
  })
}
