// Plans that differ from the real one in a single way, and what each would do to the crosses.
import ./coverage { Standing, is_covered, is_in_flower }
import ./details { Placement, PlanDate, VarietyDetails }
import ./flowering
import ./plan { Cross, Plan, Sowing, Variety }

// Every sowing of the variety flowers that many days late, or early if it's negative.
pub fn slipped(take plan: Plan, variety_id: Str, days_late: Int) -> Plan {
  claim result == Plan { ..old plan, sowings: result.sowings }
  claim every id: Text {
    every day: Int {
      is_in_flower(result, id, day)
        == is_in_flower(old plan, id, if id == variety_id { day - days_late } else { day })
    }
  }

  for edit sowing in plan.sowings {
    if sowing.variety_id == variety_id { sowing.flowering = sowing.flowering.shifted(days_late) }
  }

  plan
}

pub table Outcome | words: Str {
  survives        | "survives"
  lost            | "is lost"
  gained          | "becomes covered"
  missed          | "still isn't covered"
}

// What the slider says of a cross, if that parent of it flowers that many days late.
pub fn outcome(plan: Plan, cross: Cross, parent_id: Str, days_late: Int) -> Outcome {
  require cross.has_parent(parent_id)

  spec female_late = if parent_id == cross.female_id { days_late } else { -days_late }
  claim (result is :survives | :lost) == is_covered(plan, cross, 0)
  claim (result is :survives | :gained) == is_covered(plan, cross, female_late)

  // Nobody reads that a cross is safe, and then that a slip within the margin would lose it.
  claim if coverage.standing(plan, cross) == :safe and days_late.abs() <= plan.season.margin {
    result == :survives
  }

  meets = coverage.verdict(slipped(plan, parent_id, days_late), cross) != :uncovered
  match (coverage.verdict(plan, cross) != :uncovered, meets) {
    (true, true) => :survives
    (true, false) => :lost
    (false, true) => :gained
    (false, false) => :missed
  }
}

// The variety has other figures, which shifts all of its sowings' flowering.
pub fn corrected(take plan: Plan, variety_id: Str, figures: VarietyDetails) -> Plan {
  for edit sowing in plan.sowings {
    if sowing.variety_id == variety_id {
      sowing.flowering = flowering.period(figures, sowing.placement.date.day_number())
    }
  }

  plan
}

pub fn without(take plan: Plan, sowing_id: Str) -> Plan {
  claim result == Plan { ..old plan, sowings: (old plan).sowings.filter(it => it.id != sowing_id) }

  plan.sowings.retain(it => it.id != sowing_id)
  plan
}

// There's one more sowing, which has no id. Its row makes no difference to any cross.
pub fn with_sowing(take plan: Plan, variety: Variety, date: PlanDate) -> Plan {
  spec first = date.day_number() + variety.details.days_to_flowering
  claim result == Plan { ..old plan, sowings: result.sowings }
  claim every id: Text {
    every day: Int {
      is_in_flower(result, id, day)
        == (is_in_flower(old plan, id, day)
          or (id == variety.id and first <= day < first + variety.details.flowering_days))
    }
  }

  plan.sowings.push(Sowing {
    id: "",
    variety_id: variety.id,
    variety_name: variety.details.name,
    placement: Placement { row: 1, date },
    stage: :planned,
    flowering: flowering.period(variety.details, date.day_number()),
  })

  plan
}

pub data Change { cross: Cross, from: Standing, to: Standing }

// The crosses that stand differently under the other plan.
pub fn changes(plan: Plan, other: Plan) -> List<Change> {
  // No change of standing goes unmentioned. A cross can lose shared days and keep its standing.
  claim every cross in plan.crosses {
    (from, to) = (coverage.standing(plan, cross), coverage.standing(other, cross))
    result.has(Change { cross, from, to }) == (from != to)
  }

  all = plan.crosses.map(cross => Change {
    cross,
    from: coverage.standing(plan, cross),
    to: coverage.standing(other, cross),
  })

  all.filter(change => change.from != change.to)
}
