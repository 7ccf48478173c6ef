// When a sowing flowers, and whether two parents meet. Days are day numbers, as in `time.Date`.
import time { DayNumber }
import ./calendar
import ./details { Margin, VarietyDetails }

// This is far wider than the calendar. It only lets proofs know that a sum of days can't overflow.
type Day = Int where -100_000_000 <= it <= 100_000_000

// A run of days, which includes both of its ends.
pub data Period { first: Day, last: Day } where first <= last

pub fn Period.has(self, day: Int) -> Bool { @first <= day <= @last }
pub fn Period.days(self) -> Int { @last - @first + 1 }

pub fn Period.shifted(self, days: Int) -> Period {
  Period { first: @first + days, last: @last + days }
}

pub fn Period.dates(self) -> Text {
  calendar.span(calendar.date_of(@first), calendar.date_of(@last))
}

// When a variety is in flower if it's sown on that day.
pub fn period(variety: VarietyDetails, sown: DayNumber) -> Period {
  claim result.first - sown == variety.days_to_flowering
  claim result.last - result.first + 1 == variety.flowering_days

  first = sown + variety.days_to_flowering
  Period { first, last: first + variety.flowering_days - 1 }
}

// The brief's own rule: there's a day on which a sowing of each parent is in flower. Here each
// parent's sowings all flower that many days late, or early if it's negative.
pub spec fn share_a_day(
  females: [Period],
  female_late: Int,
  males: [Period],
  male_late: Int,
) -> Bool {
  any female in females {
    any male in males {
      any day: Int {
        female.first <= day - female_late <= female.last
          and male.first <= day - male_late <= male.last
      }
    }
  }
}

// Whether the parents meet if the female is `slip` days late. That's the same as the male being
// that many days early.
pub fn meet(females: [Period], males: [Period], slip: Int) -> Bool {
  claim result == share_a_day(females, slip, males, 0)
  claim result == share_a_day(females, 0, males, -slip)

  females.any(female => {
    males.any(male => female.first + slip <= male.last and male.first <= female.last + slip)
  })
}

// From worst to best.
pub type Verdict = uncovered | at_risk | safe

pub fn verdict(females: [Period], males: [Period], margin: Margin) -> Verdict {
  claim (result != :uncovered) == share_a_day(females, 0, males, 0)
  claim (result == :safe) == every slip in -margin..=margin { share_a_day(females, slip, males, 0) }

  // Nobody is told that a cross is safe, and then loses it to the other parent's slip.
  claim if result == :safe {
    every slip in -margin..=margin { share_a_day(females, 0, males, slip) }
  }

  if not meet(females, males, 0) { return :uncovered }
  for slip in -margin..=margin {
    if not meet(females, males, slip) { return :at_risk }
  }

  :safe
}

pub spec fn has_day(periods: [Period], day: Int) -> Bool {
  any run in periods { run.first <= day <= run.last }
}

// They're in order with a gap after each, so no day is counted twice.
pub spec fn are_apart(runs: [Period]) -> Bool {
  every j in 0..runs.size {
    every i in 0..j { runs[i].last + 1 < runs[j].first }
  }
}

// The days on which both parents are in flower, as separate runs, in order.
pub fn shared(females: [Period], males: [Period]) -> List<Period> {
  claim every day: Int {
    has_day(result, day) == (has_day(females, day) and has_day(males, day))
  }

  claim are_apart(result)

  var overlaps = List<Period>()
  for i, female in females {
    invariant every day: Int {
      has_day(overlaps, day) == (has_day(females[..i], day) and has_day(males, day))
    }

    for j, male in males {
      invariant every day: Int {
        has_day(overlaps, day)
          == ((has_day(females[..i], day) and has_day(males, day))
            or (female.has(day) and has_day(males[..j], day)))
      }

      (first, last) = (max(female.first, male.first), min(female.last, male.last))
      if first <= last { overlaps.push(Period { first, last }) }
    }
  }

  merged(overlaps)
}

// Joins the periods that overlap or touch.
pub fn merged(periods: [Period]) -> List<Period> {
  claim every day: Int { has_day(result, day) == has_day(periods, day) }
  claim are_apart(result)

  var runs = List<Period>()
  in_order = periods.sorted_by(it => it.first)
  for i, next in in_order {
    invariant every day: Int { has_day(runs, day) == has_day(in_order[..i], day) }
    invariant if runs.last() is some(run) {
      every later in in_order[i..] { run.first <= later.first }
    }

    invariant are_apart(runs)

    if runs.last() is some(run) and next.first <= run.last + 1 {
      runs[runs.size - 1] = Period { first: run.first, last: max(run.last, next.last) }
    } else {
      runs.push(next)
    }
  }

  runs
}
