import ./advice_model { Parent, buildable, day_in_march, is_weekday, last_day, march_plan, parents }
import ./calendar
import ./samples { on, only_on, plan_of }

fn opening_of(plan: Plan) -> Opening? { best(plan, plan.crosses) }

test "an empty plan opens with the busiest parent, late enough for its slowest partner" {
  first =
    opening_of(plan_of(parents, [("IR64", "N22"), ("Azucena", "IR64")], [])) else panic("none")
  expect (first.variety.id, first.partners) == ("IR64", 2)
  expect calendar.date_of(first.day) == on("2027-03-16")
  expect opening_of(plan_of(parents, [("IR64", "N22")], [("N22", "03-05")])) is none
}

test "a first sowing is suggested for as long as its partner could still be sown" {
  var nursery = plan_of(parents, [("IR64", "N22")], [])
  nursery.today = on("2027-03-31")  // N22 would then go in on the season's last day.
  expect opening_of(nursery).map(it => calendar.date_of(it.day)) == on("2027-03-31")
  nursery.today = on("2027-04-01")
  expect opening_of(nursery) is none
}

test "a first sowing is only suggested if a weekday would let its partner meet it" {
  var nursery = plan_of(parents, [("IR64", "N22")], [])
  nursery.season.weekdays = only_on([1])
  expect opening_of(nursery).map(it => calendar.date_of(it.day)) == on("2027-03-01")

  // On Mondays they start to flower a day apart at best, and one day in flower isn't enough.
  nursery.varieties[0].details.flowering_days = 1
  expect opening_of(nursery) is not none
  nursery.varieties[1].details.flowering_days = 1
  expect opening_of(nursery) is none
}

// ## Generated plans, against the slow model

test "the first sowing is the earliest on which the most crosses could be built" (
  pairs: [(Parent, Parent); 4],
  sown: Parent?,
  chosen: Weekdays?,
) {
  weekdays = chosen else Weekdays {}
  crosses = pairs.filter(((female, male)) => female != male)
  var most = (0, 0)
  for parent in 0..4 {
    for day in 1..=last_day {
      if not is_weekday(weekdays, day) { continue }
      most = max(most, (buildable(crosses, weekdays, sown, parent, day), -day))
    }
  }

  sowings: List<(Int, Int)> = if sown is some(parent) { [(parent, 5)] } else { [] }
  found = opening_of(march_plan(crosses, sowings, weekdays))
  expect (found.map(it => (it.partners, -day_in_march(it.day))) else (0, 0)) == most
  if found is some(first) {
    parent = parents.find_where(it => it.0 == first.variety.id) else panic("not listed")
    expect buildable(crosses, weekdays, sown, parent, day_in_march(first.day)) == first.partners
  }
}
