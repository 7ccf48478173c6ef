// The nursery's calendar. Dates are saved and shown as `time.Date`, and worked with as day numbers.
import time { Date }

// Today at the nursery, wherever the server or the reader is. The Philippines is eight hours ahead
// of UTC all year.
pub fn today(now: Moment) -> Date {
  // The rules and the mutations both call this, so only this claim would notice a slip in it. A
  // Date stops at the years 0 and 9999.
  spec day = (now.ms() + 8 * 3_600_000).floor_div(86_400_000)
  claim if -719_528 <= day <= 2_932_896 { result.day_number() == day }

  time.date(now + 8h)
}

pub fn date_of(day: Int) -> Date { Date.from_day_number(day) }

pub fn month(date: Date) -> Text { time.month_names[date.month - 1].first_bytes(3) }

// As in "Mar 5". The server's messages and the page both use this, so they always agree.
pub fn short(date: Date) -> Text { "{month(date)} {date.day}" }

pub const weekday_names: [Str] = [
  "Monday", "Tuesday", "Wednesday", "Thursday", "Friday", "Saturday", "Sunday",
]

// As in "Friday, Mar 5".
pub fn with_weekday(date: Date) -> Text { "{weekday_names[date.weekday() - 1]}, {short(date)}" }

// As in "Mar 5–9" or "Mar 30 – Apr 2".
pub fn span(first: Date, last: Date) -> Text {
  if first == last { return short(first) }
  if first.year_month() == last.year_month() { return "{short(first)}–{last.day}" }
  "{short(first)} – {short(last)}"
}
