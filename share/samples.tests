// The dates and plans that tests start from when they need no server.
import time { Date }
import ./calendar
import ./details { Margin, Placement, SeasonDetails, VarietyDetails, Weekdays }
import ./flowering
import ./plan { Cross, Plan, Sowing, Variety }

pub fn on(text: Str) -> Date { Date.parse(text) else panic("that isn't a date") }

// `numbers` go from 1 for Monday to 7 for Sunday.
pub fn only_on(numbers: [Int]) -> Weekdays {
  Weekdays {
    monday: numbers.has(1),
    tuesday: numbers.has(2),
    wednesday: numbers.has(3),
    thursday: numbers.has(4),
    friday: numbers.has(5),
    saturday: numbers.has(6),
    sunday: numbers.has(7),
  }
}

// A plan as it is on March 1, 2027. Each variety's id is its name, and each flowers for seven days.
// A sowing's date is a month and a day.
pub fn plan_of(varieties: [(Str, Int)], crosses: [(Str, Str)], sowings: [(Str, Str)]) -> Plan {
  (first_sowing, last_sowing) = (on("2027-02-20"), on("2027-04-15"))
  var made = Plan {
    id: "dry",
    season: SeasonDetails { name: "Dry", rows: 20, first_sowing, last_sowing },
    today: on("2027-03-01"),
    may_manage: true,
    varieties: varieties.map(((name, days_to_flowering)) => Variety {
      id: name,
      details: VarietyDetails { name, days_to_flowering },
      entered_by: "Ana",
      may_change: true,
    }),
    crosses: crosses.map(((female, male)) => Cross {
      id: "{female} {male}",
      female_id: female,
      female,
      male_id: male,
      male,
      breeder: "Ana",
      is_mine: true,
    }),
    sowings: [],
  }

  for i, (name, month_and_day) in sowings {
    variety = made.variety(name) else panic("not listed")
    date = on("2027-{month_and_day}")
    made.sowings.push(Sowing {
      id: "{i + 1}",
      variety_id: name,
      variety_name: name,
      placement: Placement { row: i + 1, date },
      stage: :planned,
      flowering: flowering.period(variety.details, date.day_number()),
    })
  }

  made
}

// ## Generated plans, which are small and crowded

type Line = Int where 0 <= it <= 3
type Delay = Int where 30 <= it <= 55
type Length = Int where 1 <= it <= 9
type DaysOn = Int where 0 <= it <= 27

// Each sowing is for some days after March 1, and so is `today`. Those that are `early` were
// planned six weeks before that, so they're overdue and may have finished.
pub data Sketch {
  varieties: [(Delay, Length); 4],
  crosses: [(Line, Line); 5],
  is_first_made: Bool,
  sowings: [(Line, DaysOn)?; 3],
  early: [(Line, DaysOn)?; 2],
  today: DaysOn,
  margin: Margin,
  weekdays: Weekdays,
}

pub fn Sketch.plan(self) -> Plan {
  names: [Str] = ["A", "B", "C", "D"]
  pairs = @crosses.filter(it => it.0 != it.1).map(it => (names[it.0], names[it.1]))
  var made = plan_of(names.map(name => (name, 30)), pairs, [])
  start = made.today.day_number()
  made.today = calendar.date_of(start + @today)
  made.season = SeasonDetails {
    ..made.season,
    first_sowing: calendar.date_of(start - 42),
    last_sowing: calendar.date_of(start + 34),
    margin: @margin,
    weekdays: @weekdays,
  }

  for i, (days_to_flowering, flowering_days) in @varieties {
    made.varieties[i].details = VarietyDetails { name: names[i], days_to_flowering, flowering_days }
  }

  for i in 0..made.crosses.size { made.crosses[i].id = "{i}" }
  if @is_first_made and not made.crosses.is_empty() { made.crosses[0].made_on = made.today }
  planned = @sowings.filter_map(it => it.map(((line, day)) => (line, start + day)))
    + @early.filter_map(it => it.map(((line, day)) => (line, start + day - 42)))
  for i, (line, day) in planned {
    variety = made.varieties[line]
    made.sowings.push(Sowing {
      id: "{i + 1}",
      variety_id: variety.id,
      variety_name: variety.id,
      placement: Placement { row: i + 1, date: calendar.date_of(day) },
      stage: :planned,
      flowering: flowering.period(variety.details, day),
    })
  }

  made
}
