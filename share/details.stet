// What people type into the forms. A form shows the message that follows each `where`.
import time { Date }
import ./calendar
import ./words

pub type Name = Text
  where not it.is_blank() and it.char_count() <= 40, "Enter a name of up to 40 characters."

// The limits catch a mistyped year, and leave room to count on from any such date.
pub type PlanDate = Date where 2000 <= it.year <= 2200, "Check the year."

pub type RowCount = Int where 1 <= it <= 500, "Enter from 1 to 500 rows."

// How many days early or late a parent may flower, for a cross to count as safe.
pub type Margin = Int where 1 <= it <= 7, "Choose from 1 to 7 days."

// The days of the week on which the nursery sows. Only suggestions and proposals keep to them.
pub data Weekdays {
  monday: Bool = true,
  tuesday: Bool = true,
  wednesday: Bool = true,
  thursday: Bool = true,
  friday: Bool = true,
  saturday: Bool = true,
  sunday: Bool = true,
}
  where monday or tuesday or wednesday or thursday or friday or saturday or sunday,
    "Choose at least one weekday."

fn Weekdays.from_monday(self) -> [Bool; 7] {
  [@monday, @tuesday, @wednesday, @thursday, @friday, @saturday, @sunday]
}

// Day 0 was a Thursday.
pub fn Weekdays.has(self, day: Int) -> Bool { @from_monday()[(day + 3).floor_mod(7)] }

// As in "on Mondays and Thursdays".
pub fn Weekdays.summary(self) -> Text {
  var names = List<Text>()
  for i, is_chosen in @from_monday() {
    if is_chosen { names.push("{calendar.weekday_names[i]}s") }
  }

  if names.size == 7 { "on any day" } else { "on {words.list(names)}" }
}

pub data SeasonDetails {
  name: Name,
  rows: RowCount,
  first_sowing: PlanDate,
  last_sowing: PlanDate,
  margin: Margin = 3,
  weekdays: Weekdays = Weekdays {},
}
  where 0 <= time.days_between(first_sowing, last_sowing) <= 180,
    "The last sowing day has to be on or after the first, and within 180 days of it."

pub fn SeasonDetails.has_sowing_day(self, date: Date) -> Bool {
  @first_sowing <= date <= @last_sowing
}

pub fn SeasonDetails.summary(self) -> Text {
  days = "{calendar.span(@first_sowing, @last_sowing)}, {@last_sowing.year}, {@weekdays.summary()}"
  "Sowing {days} · {@rows.with_noun("row", "rows")} · margin of {@margin.with_noun("day", "days")}"
}

pub type DaysToFlowering = Int where 30 <= it <= 200, "Enter from 30 to 200 days."
pub type FloweringDays = Int where 1 <= it <= 30, "Enter from 1 to 30 days."

pub data VarietyDetails {
  name: Name,
  days_to_flowering: DaysToFlowering,  // From sowing to the first day in flower.
  flowering_days: FloweringDays = 7,
}

// Where and when a sowing goes in.
pub data Placement { row: RowCount, date: PlanDate }

// A sowing is lost if it was sown but won't flower, as after a flood or poor germination.
pub type Stage = planned | sown | lost

pub type NoteText = Text where it.char_count() <= 2_000, "Keep the note to 2,000 characters."
