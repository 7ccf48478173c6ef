import ./plan { Claimant }
import ./samples { on, only_on, plan_of }
import ./what_if

// Rows 1 and 2 are planned for March 1, and rows 3 and 4 for March 15. Both crosses are safe.
fn mondays() -> Plan {
  var made = plan_of(
    [("IR64", 85), ("N22", 70), ("Dular", 84)],
    [("IR64", "N22"), ("IR64", "Dular")],
    [("IR64", "03-01"), ("Dular", "03-01"), ("N22", "03-15"), ("IR64", "03-15")],
  )
  made.season.weekdays = only_on([1])
  made
}

fn march(day: Int) -> PlanDate { on("2027-03-{day.zero_pad(2)}") }
fn rows(sowings: [Sowing]) -> List<Int> { sowings.map(it => it.placement.row) }

fn changes(plan: Plan, date: PlanDate) -> List<Text> {
  what_if.changes(plan, after(plan, march(1), date)).map(it => "{it.cross.name()}: {it.to.label}")
}

test "a day is offered once, for as long as it has a planned sowing" {
  var plan = mondays()
  plan.today = march(3)
  plan.sowings[0].stage = :sown
  expect days(plan) == [march(1), march(15)] and rows(moving(plan, march(1))) == [2]
  expect staying(plan, march(1)).is_empty()
  plan.sowings[1].stage = :sown
  expect days(plan) == [march(15)]
}

test "the moves are judged together, so parents that both move still meet" {
  expect changes(mondays(), march(3)).is_empty()
  expect changes(mondays(), march(4)) == ["IR64 × N22: At risk"]
  expect changes(mondays(), march(8)) == ["IR64 × N22: Not covered"]
}

test "a claimed sowing stays behind, and its partner moves away from it" {
  var plan = mondays()
  plan.sowings[1].claimants = [Claimant { name: "Ana", is_me: false }]
  expect rows(moving(plan, march(1))) == [1] and rows(staying(plan, march(1))) == [2]
  expect changes(plan, march(8)) == ["IR64 × N22: Not covered", "IR64 × Dular: Not covered"]
}

test "the new date is later, hasn't passed, and is a sowing day on any weekday" {
  plan = Plan { ..mondays(), today: march(3) }
  expect obstacle(plan, march(1), march(2)) == "Mar 2 has passed."
  expect obstacle(plan, march(1), march(3)) is none
  expect obstacle(plan, march(15), march(each(8, 15)))
    == "The new date has to be later than Mar 15."
  expect obstacle(plan, march(15), on("2027-04-15")) is none
  expect obstacle(plan, march(15), on("2027-04-16"))
    == "This season's sowing days are Feb 20 – Apr 15."
}

test "the new date starts as the first sowing weekday that would do" {
  expect first_date(mondays(), march(1)) == march(8)
  expect first_date(Plan { ..mondays(), today: march(8) }, march(1)) == march(8)
  expect first_date(Plan { ..mondays(), today: march(9) }, march(1)) == march(15)
  expect first_date(mondays(), on("2027-04-11")) == on("2027-04-12")
  expect first_date(mondays(), on(each("2027-04-12", "2027-04-15"))) is none
}
