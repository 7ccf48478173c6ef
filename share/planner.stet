// Finds the sowings for a proposal. They make a good plan, but it needn't be the best possible.
import unicode
import ./advice
import ./calendar
import ./coverage { verdict }
import ./flowering { Verdict }
import ./opening
import ./plan { Plan, Sowing }
import ./remedy
import ./what_if { with_all }

// The sowings to add, in up to that many rows, by date and then by their variety's name.
pub fn sowings(plan: Plan, rows: Size) -> List<Sowing> {
  claim fits(plan, result, rows) and are_needed(plan, result)

  // Starting from the suggestion means that it's never worse. Starting from nothing often covers
  // more crosses if rows are short. Going straight for safety often takes fewer rows if the margin
  // is wide.
  starts: List<List<Sowing>> = [followed(plan, :safe, rows), [], remedies(plan, :safe, rows)]
  tried = starts.map(start => settled(plan, start, rows))
  copy tried.max_by(it => merit(plan, it)) else panic("there are three")
}

// Higher is better: more crosses covered, then more safe, and then fewer rows.
fn merit(plan: Plan, added: [Sowing]) -> (Int, Int, Int) {
  after = with_all(plan, added)
  verdicts = plan.crosses.filter(it => it.made_on is none).map(it => verdict(after, it))
  (verdicts.count(it => it != :uncovered), verdicts.count(it => it == :safe), -added.size)
}

// Drops what's spare and adds what helps, until there's neither. It ends because each round that
// adds something improves a verdict, and none is ever made worse.
fn settled(plan: Plan, take start: List<Sowing>, rows: Size) -> List<Sowing> {
  proved require fits(plan, start, rows)

  claim fits(plan, result, rows) and are_needed(plan, result)

  var added = start
  loop {
    added.sort_by(it => (it.placement.date, unicode.lower(it.variety_name)))
    needed = without_spares(plan, added)
    added = copy needed
    for goal in [Verdict.at_risk, :safe] {
      added.append(followed(with_all(plan, added), goal, rows - added.size))
      added.append(remedies(with_all(plan, added), goal, rows - added.size))
    }

    if added.size == needed.size { return needed }
  }
}

// The sowings that come of taking the suggestion over and over, in up to that many rows, for the
// crosses that fall short of `goal`. The last row isn't spent on a first sowing, which needs two.
fn followed(plan: Plan, goal: Verdict, rows: Size) -> List<Sowing> {
  claim result.size <= rows and every it in result { plan.allows(it) }

  var trial = Plan {
    ..plan,
    crosses: plan.crosses.filter(it => coverage.falls_short(plan, it, goal)),
  }

  var best = plan.varieties.filter_map(variety => advice.best_day(trial, variety))
  var added = List<Sowing>()
  while added.size < rows {
    invariant added.size <= rows and every it in added { plan.allows(it) }
    invariant trial == Plan { ..plan, crosses: trial.crosses, sowings: trial.sowings }
    invariant every it in best {
      plan.varieties.has(it.variety) and plan.weekdays_left().has(it.day)
    }

    sowing = if advice.ranked(best).first() is some(next) {
      what_if.new_sowing(plan, next.variety, calendar.date_of(next.day))
    } else if added.size + 2 <= rows and opening.best(trial, trial.crosses) is some(first) {
      what_if.new_sowing(plan, first.variety, calendar.date_of(first.day))
    } else {
      break
    }

    touched = trial.crosses.filter(it => it.has_parent(sowing.variety_id))
    trial.sowings.push(sowing)
    added.push(sowing)
    reached = touched.filter(it => not coverage.falls_short(trial, it, goal))
    trial.crosses.retain(it => not reached.has(it))

    // Only the parents of those crosses can have another best day now.
    for edit known in best {
      if touched.any(it => it.has_parent(known.variety.id)) {
        known = advice.best_day(trial, known.variety) else panic("it had a day before")
      }
    }
  }

  added
}

// Brings crosses up to `goal` one at a time, in up to that many rows. The cheaper ones go first.
fn remedies(plan: Plan, goal: Verdict, rows: Size) -> List<Sowing> {
  claim fits(plan, result, rows)

  var added = List<Sowing>(), trial = copy plan
  for most_for_one in [2, rows] {
    for cross in plan.crosses {
      if added.size == rows or not coverage.falls_short(trial, cross, goal) { continue }
      more = remedy.sowings_for(trial, cross, goal, min(most_for_one, rows - added.size))
      trial.sowings.extend(more)
      added.extend(more)
    }
  }

  added
}

fn without_spares(plan: Plan, added: [Sowing]) -> List<Sowing> {
  claim result.size <= added.size and every it in result { added.has(it) }
  claim are_needed(plan, result)

  full = with_all(plan, added)
  var trial = copy full
  first = plan.sowings.size
  for i in reverse first..full.sowings.size {
    invariant trial == Plan { ..plan, sowings: trial.sowings }
    invariant i <= trial.sowings.size <= full.sowings.size
      and trial.sowings[..first] == plan.sowings
    invariant every it in trial.sowings[first..] { added.has(it) }
    invariant every it in plan.crosses {
      it.made_on is not none or Int(verdict(trial, it)) == Int(verdict(full, it))
    }

    invariant every later in i..trial.sowings.size { is_needed(trial, later) }

    spec before = trial
    proof leaving_out(before, i)
    sowing = trial.sowings.remove(i)
    prove trial == without(before, i)
    is_missed = plan.crosses.any(it => {
      it.has_parent(sowing.variety_id) and coverage.falls_short(trial, it, verdict(full, it))
    })

    prove is_missed == is_needed(before, i)
    if is_missed {
      trial.sowings.insert(i, sowing)
      prove trial == before
    }
  }

  trial.sowings[first..]
}

pub spec fn fits(plan: Plan, added: [Sowing], rows: Int) -> Bool {
  added.size <= rows and every it in added { plan.allows(it) }
}

// Leaving out any one of them would worsen the verdict of a cross that isn't made.
pub spec fn are_needed(plan: Plan, added: [Sowing]) -> Bool {
  after = with_all(plan, added)
  every i in plan.sowings.size..after.sowings.size { is_needed(after, i) }
}

spec fn is_needed(plan: Plan, i: Int) -> Bool {
  require 0 <= i < plan.sowings.size

  any cross in plan.crosses {
    cross.made_on is none and Int(verdict(without(plan, i), cross)) < Int(verdict(plan, cross))
  }
}

spec fn without(plan: Plan, i: Int) -> Plan {
  require 0 <= i < plan.sowings.size

  Plan { ..plan, sowings: plan.sowings.without(i) }
}

// Leaving a sowing out can only hurt its own variety's crosses. If it's spare, those after it that
// were needed still are, so one pass is enough.
proof fn leaving_out(plan: Plan, i: Int) {
  require 0 <= i < plan.sowings.size

  spec rest = without(plan, i)
  claim every cross in plan.crosses {
    Int(verdict(rest, cross)) <= Int(verdict(plan, cross))
      and (cross.has_parent(plan.sowings[i].variety_id)
        or verdict(rest, cross) == verdict(plan, cross))
  } by {
    coverage.more_never_hurts(rest, plan, cross)
    if not cross.has_parent(plan.sowings[i].variety_id) {
      coverage.more_never_hurts(plan, rest, cross)
    }
  }

  claim every later in i + 1..plan.sowings.size {
    if is_needed(plan, later) and not is_needed(plan, i) { is_needed(rest, later - 1) }
  } by {
    prove every cross in plan.crosses {
      Int(verdict(without(rest, later - 1), cross)) <= Int(verdict(without(plan, later), cross))
    } by {
      coverage.more_never_hurts(without(rest, later - 1), without(plan, later), cross)
    }
  }
}
