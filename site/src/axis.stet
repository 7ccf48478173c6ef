// The days along the top of a timeline, and where each falls on it.
import ../../share/calendar
import ../../share/flowering { Period }

// This runs from a Monday to a Sunday, so that the weeks' lines are evenly spaced.
pub type Axis { pub readonly days: Period }

// The whole weeks that hold these days, with `spare` more on either side.
pub fn around(first: Int, last: Int, spare: Int) -> Axis {
  monday = calendar.date_of(first - spare).monday().day_number()
  sunday = calendar.date_of(last + spare).monday().day_number() + 6
  Axis { days: Period { first: monday, last: sunday } }
}

pub fn Axis.weeks(self) -> Int { @days.days() / 7 }

// The Mondays to label. On a long axis, that's only some of them.
pub fn Axis.mondays(self) -> List<Int> {
  var mondays = List<Int>()
  step = 7 * @weeks().ceil_div(10)
  for day in @days.first..=@days.last + 1 - step by step { mondays.push(day) }
  mondays
}

// How far along a day begins, as a percentage.
pub fn Axis.left(self, day: Int) -> F64 { @width(day - @days.first) }

pub fn Axis.width(self, days: Int) -> F64 { F64(days * 10_000 / @days.days()) / 100.0 }
