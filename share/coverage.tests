import ./calendar { on }
import ./details { Margin, Placement, SeasonDetails, VarietyDetails, Weekdays }
import ./plan { Sowing, Variety }

// A plan as it is on March 1, 2027. Each variety's id is its name, and each flowers for seven days.
// A sowing's date is a month and a day.
pub fn plan_of(varieties: [(Str, Int)], crosses: [(Str, Str)], sowings: [(Str, Str)]) -> Plan {
  (first_sowing, last_sowing) = (on("2027-02-20"), on("2027-04-15"))
  var made = Plan {
    id: "dry",
    season: SeasonDetails { name: "Dry", rows: 20, first_sowing, last_sowing },
    today: on("2027-03-01"),
    may_manage: true,
    varieties: varieties.map(((name, days_to_flowering)) => Variety {
      id: name,
      details: VarietyDetails { name, days_to_flowering },
      entered_by: "Ana",
      may_change: true,
    }),
    crosses: crosses.map(((female, male)) => Cross {
      id: "{female} {male}",
      female_id: female,
      female,
      male_id: male,
      male,
      breeder: "Ana",
      is_mine: true,
    }),
    sowings: [],
  }

  for i, (name, month_and_day) in sowings {
    variety = made.variety(name) else panic("not listed")
    date = on("2027-{month_and_day}")
    made.sowings.push(Sowing {
      id: "{i + 1}",
      variety_id: name,
      variety_name: name,
      placement: Placement { row: i + 1, date },
      stage: :planned,
      flowering: flowering.period(variety.details, date.day_number()),
    })
  }

  made
}

// N22 is 15 days quicker than IR64, so it has to be sown that much later to flower with it.
fn judged(sowings: [(Str, Str)]) -> Text {
  nursery = plan_of([("IR64", 85), ("N22", 70), ("Dular", 70)], [("IR64", "N22")], sowings)
  "{standing(nursery, nursery.crosses[0]).label}: {reason(nursery, nursery.crosses[0])}"
}

test "a cross needs a sowing of each parent, and another variety's doesn't count" {
  expect judged([]) == "Not covered: Neither parent has a sowing"
  expect judged([("N22", "03-16"), ("N22", "03-17")]) == "Not covered: IR64 has no sowing"
  expect judged([("IR64", "03-01"), ("Dular", "03-16")]) == "Not covered: N22 has no sowing"
}

test "a cross says how far it is from being won or lost" {
  for (n22, expected) in [
    ("03-07", "Not covered: IR64 flowers 3 days too late"),
    ("03-10", "At risk: Lost if IR64 is 1 day late"),
    ("03-13", "Safe: Survives 3 days either way"),
    ("03-16", "Safe: Survives 6 days either way"),
    ("03-20", "At risk: Lost if IR64 is 3 days early"),
    ("03-23", "Not covered: IR64 flowers 1 day too early"),
  ] {
    expect judged([("IR64", "03-01"), ("N22", n22)]) == expected
  }
}

test "a cross whose parents flower for one day is lost either way" {
  var nursery =
    plan_of([("IR64", 85), ("N22", 70)], [("IR64", "N22")], [("IR64", "03-01"), ("N22", "03-16")])
  for edit sowing in nursery.sowings {
    sowing.flowering = Period { first: sowing.flowering.first, last: sowing.flowering.first }
  }

  expect reason(nursery, nursery.crosses[0]) == "Lost if IR64 is 1 day early or late"
}

test "a cross lists each run of its shared days" {
  sowings = [("IR64", "03-01"), ("N22", "03-22"), ("N22", "03-12")]
  nursery = plan_of([("IR64", 85), ("N22", 70)], [("IR64", "N22")], sowings)
  expect shared_dates(nursery, nursery.crosses[0]) == "May 25–27 and May 31"
}

test "a cross is only past once its last shared day is" {
  var nursery =
    plan_of([("IR64", 85), ("N22", 70)], [("IR64", "N22")], [("IR64", "03-01"), ("N22", "03-16")])
  nursery.today = on("2027-05-31")
  expect standing(nursery, nursery.crosses[0]) == :safe
  nursery.today = on("2027-06-01")
  expect standing(nursery, nursery.crosses[0]) == :passed
}

test "a cross says which of its parents have finished flowering" {
  // IR64 flowers from May 25 to 31, and N22 from May 27 to June 2.
  sowings = [("IR64", "03-01"), ("N22", "03-18")]
  var nursery = plan_of([("IR64", 85), ("N22", 70)], [("IR64", "N22"), ("N22", "IR64")], sowings)
  for (today, expected) in [
    ("2027-05-31", "Survives 4 days either way"),
    ("2027-06-01", "IR64 has finished flowering"),
    ("2027-06-02", "IR64 has finished flowering"),
    ("2027-06-03", "Both parents have finished flowering"),
  ] {
    nursery.today = on(today)
    expect nursery.crosses.all(cross => reason(nursery, cross) == expected)
  }
}

// ## Generated plans, which are small and crowded

type Line = Int where 0 <= it <= 3
type Delay = Int where 30 <= it <= 55
type Length = Int where 1 <= it <= 9
type DaysOn = Int where 0 <= it <= 27

// Each sowing is for some days after March 1, and so is `today`. Those that are `early` were
// planned six weeks before that, so they're overdue and may have finished.
pub data Sketch {
  varieties: [(Delay, Length); 4],
  crosses: [(Line, Line); 5],
  is_first_made: Bool,
  sowings: [(Line, DaysOn)?; 3],
  early: [(Line, DaysOn)?; 2],
  today: DaysOn,
  margin: Margin,
  weekdays: Weekdays,
}

pub fn Sketch.plan(self) -> Plan {
  names: [Str] = ["A", "B", "C", "D"]
  pairs = @crosses.filter(it => it.0 != it.1).map(it => (names[it.0], names[it.1]))
  var made = plan_of(names.map(name => (name, 30)), pairs, [])
  start = made.today.day_number()
  made.today = calendar.date_of(start + @today)
  made.season = SeasonDetails {
    ..made.season,
    first_sowing: calendar.date_of(start - 42),
    last_sowing: calendar.date_of(start + 34),
    margin: @margin,
    weekdays: @weekdays,
  }

  for i, (days_to_flowering, flowering_days) in @varieties {
    made.varieties[i].details = VarietyDetails { name: names[i], days_to_flowering, flowering_days }
  }

  for i in 0..made.crosses.size { made.crosses[i].id = "{i}" }
  if @is_first_made and not made.crosses.is_empty() { made.crosses[0].made_on = made.today }
  planned = @sowings.filter_map(it => it.map(((line, day)) => (line, start + day)))
    + @early.filter_map(it => it.map(((line, day)) => (line, start + day - 42)))
  for i, (line, day) in planned {
    variety = made.varieties[line]
    made.sowings.push(Sowing {
      id: "{i + 1}",
      variety_id: variety.id,
      variety_name: variety.id,
      placement: Placement { row: i + 1, date: calendar.date_of(day) },
      stage: :planned,
      flowering: flowering.period(variety.details, day),
    })
  }

  made
}
