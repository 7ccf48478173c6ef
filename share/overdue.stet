// An overdue sowing still counts, since it may only be unmarked. It may also never have gone in, so
// a standing that depends on one has to say so.
import ./coverage { standing, verdict }
import ./plan { Cross, Plan, Sowing }

// It's only planned, and for a day that has passed.
spec fn is_unmarked(plan: Plan, sowing: Sowing) -> Bool {
  sowing.stage == :planned and sowing.placement.date < plan.today
}

pub fn without_overdue(plan: Plan) -> Plan {
  claim result == Plan { ..plan, sowings: plan.sowings.filter(it => not is_unmarked(plan, it)) }

  Plan { ..plan, sowings: plan.sowings.filter(it => not it.is_overdue(plan.today)) }
}

// The overdue sowings to warn of beside a cross's standing. There are none if it would stand the
// same without them.
pub fn counted_on(plan: Plan, cross: Cross) -> List<Sowing> {
  spec shown = standing(plan, cross)
  spec rest = without_overdue(plan)
  claim if shown != :passed {
    result.is_empty()
      == (cross.made_on is not none or Int(verdict(rest, cross)) >= Int(verdict(plan, cross)))
  }

  claim result.is_empty() or every sowing: Sowing {
    result.has(sowing)
      == (plan.sowings.has(sowing)
        and cross.has_parent(sowing.variety_id)
        and is_unmarked(plan, sowing)
        and (shown == :passed or plan.today.day_number() <= sowing.flowering.last))
  }

  // Nobody is shown a standing that depends on overdue sowings, and left to think that it doesn't.
  claim if standing(plan, cross) returns one and standing(rest, cross) returns other {
    result.is_empty() == (one == other)
  }

  proof leaving_out(plan, rest, cross)
  overdue = plan.sowings.filter(it => it.is_overdue(plan.today) and cross.has_parent(it.variety_id))
  if overdue.is_empty() { return [] }
  now = standing(plan, cross)
  if standing(without_overdue(plan), cross) == now { return [] }

  // Days that have passed can rest on a sowing that has finished, which no other standing does.
  overdue.filter(it => now == :passed or not it.has_finished(plan.today))
}

// If no overdue sowing went in, the cross wouldn't stand as the other plan says. Either that's new,
// or it would then be worse off than it would today.
pub spec fn is_exposed(plan: Plan, other: Plan, cross: Cross) -> Bool {
  (rest, other_rest) = (without_overdue(plan), without_overdue(other))
  standing(other_rest, cross) != standing(other, cross)
    and (standing(rest, cross) == standing(plan, cross)
      or Int(verdict(other_rest, cross)) < Int(verdict(rest, cross)))
}

// Under the other plan, the cross would be warned of a sowing that it isn't now, or would have a
// worse verdict than now if no overdue sowing went in.
pub fn matters_more(plan: Plan, other: Plan, cross: Cross) -> Bool {
  claim if is_exposed(plan, other, cross) returns true { result }

  // A cross that's listed for this always has a warning to show, so it isn't one that's made.
  claim if result { not counted_on(other, cross).is_empty() }

  afterward = counted_on(other, cross)
  if afterward.is_empty() { return false }
  at_present = counted_on(plan, cross)
  afterward.any(it => not at_present.any(known => known.id == it.id))
    or Int(verdict(without_overdue(other), cross)) < Int(verdict(without_overdue(plan), cross))
}

// Leaving sowings out never helps a cross, and only its own parents' can hurt it.
proof fn leaving_out(plan: Plan, rest: Plan, cross: Cross) {
  require rest == Plan { ..plan, sowings: plan.sowings.filter(it => not is_unmarked(plan, it)) }

  spec has_any = any it in plan.sowings {
    cross.has_parent(it.variety_id) and is_unmarked(plan, it)
  }

  spec has_any_left = any it in plan.sowings {
    cross.has_parent(it.variety_id) and is_unmarked(plan, it) and not it.has_finished(plan.today)
  }

  claim Int(verdict(rest, cross)) <= Int(verdict(plan, cross))
  claim if not has_any_left { verdict(rest, cross) == verdict(plan, cross) }
  claim if standing(plan, cross) == :uncovered or not has_any {
    standing(rest, cross) == standing(plan, cross)
  }
}
