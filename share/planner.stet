// Finds the sowings for a proposal. They make a good plan, but it needn't be the best possible.
import unicode
import ./advice
import ./coverage { verdict }
import ./flowering { Verdict }
import ./plan { Plan, Sowing }
import ./remedy
import ./what_if { with_all }

// The sowings to add, in up to that many rows, by date and then by their variety's name.
pub fn sowings(plan: Plan, rows: Int) -> List<Sowing> {
  // Starting from the suggestion means that it's never worse. Starting from nothing often covers
  // more crosses if rows are short. Going straight for safety often takes fewer rows if the margin
  // is wide.
  starts: List<List<Sowing>> = [advice.followed(plan, :safe, rows), [], remedies(plan, :safe, rows)]
  tried = starts.map(start => settled(plan, start, rows))
  copy tried.max_by(it => merit(plan, it)) else panic("there are three")
}

// Higher is better: more crosses covered, then more safe, and then fewer rows.
fn merit(plan: Plan, added: [Sowing]) -> (Int, Int, Int) {
  after = with_all(plan, added)
  verdicts = plan.crosses.filter(it => it.made_on is none).map(it => verdict(after, it))
  (verdicts.count(it => it != :uncovered), verdicts.count(it => it == :safe), -added.size)
}

// Drops what's spare and adds what helps, until there's neither. It ends because each round that
// adds something improves a verdict, and none is ever made worse.
fn settled(plan: Plan, take start: List<Sowing>, rows: Int) -> List<Sowing> {
  var added = start
  loop {
    added.sort_by(it => (it.placement.date, unicode.lower(it.variety_name)))
    added = without_spares(plan, added)
    before = added.size
    for goal in [Verdict.at_risk, :safe] {
      added.append(advice.followed(with_all(plan, added), goal, rows - added.size))
      added.append(remedies(with_all(plan, added), goal, rows - added.size))
    }

    if added.size == before { return added }
  }
}

// Brings crosses up to `goal` one at a time, in up to that many rows. The cheaper ones go first.
fn remedies(plan: Plan, goal: Verdict, rows: Int) -> List<Sowing> {
  var added = List<Sowing>(), trial = copy plan
  for most_for_one in [2, rows] {
    for cross in plan.crosses {
      if added.size == rows or not coverage.falls_short(trial, cross, goal) { continue }
      more = remedy.sowings_for(trial, cross, goal, min(most_for_one, rows - added.size))
      trial.sowings.extend(more)
      added.extend(more)
    }
  }

  added
}

fn without_spares(plan: Plan, added: [Sowing]) -> List<Sowing> {
  full = with_all(plan, added)
  var trial = copy full
  for i in reverse plan.sowings.size..full.sowings.size {
    sowing = trial.sowings.remove(i)
    is_needed = plan.crosses.any(it => {
      it.has_parent(sowing.variety_id) and coverage.falls_short(trial, it, verdict(full, it))
    })

    if is_needed { trial.sowings.insert(i, sowing) }
  }

  trial.sowings[plan.sowings.size..]
}
