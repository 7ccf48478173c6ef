import ./advice_model {
  DayInMarch, Parent, day_in_march, gains, is_weekday, last_day, march_plan, parents,
}
import ./calendar
import ./details { Weekdays }
import ./samples { on, plan_of }

fn advised(plan: Plan) -> List<Text> {
  suggestions(plan).map(it => {
    "{it.variety.id} on {calendar.short(calendar.date_of(it.day))} helps {it.helped}"
  })
}

test "one sowing between two partners beats a perfect match with either" {
  // IR64 flowers from May 25 to 31, and Dular from June 6 to 12.
  crosses = [("IR64", "N22"), ("N22", "Dular")]
  nursery = plan_of(parents, crosses, [("IR64", "03-01"), ("Dular", "03-18")])
  expect advised(nursery) == ["N22 on Mar 22 helps 2"]
}

test "of the days that help as many crosses, the one with the most shared days wins" {
  expect advised(plan_of(parents, [("IR64", "N22")], [("IR64", "03-01")]))
    == ["N22 on Mar 16 helps 1"]
}

test "covering a cross by one day comes before making another safe by seven" {
  sowings = [("IR64", "03-01"), ("Azucena", "03-05"), ("Dular", "03-31")]
  var nursery = plan_of(parents, [("IR64", "N22"), ("Azucena", "Dular")], sowings)
  nursery.today = on("2027-03-22")
  expect advised(nursery) == ["N22 on Mar 22 helps 1", "Dular on Mar 25 helps 1"]
}

test "a day that has passed isn't suggested, and nor is one after the season" {
  var nursery = plan_of(parents, [("IR64", "N22")], [("IR64", "03-01")])
  nursery.today = on("2027-03-20")
  expect advised(nursery) == ["N22 on Mar 20 helps 1"]
  nursery.today = on(each("2027-03-23", "2027-04-16"))
  expect advised(nursery).is_empty()
}

test "a cross that's safe or made needs nothing" {
  expect advised(plan_of(parents, [("IR64", "N22")], [("IR64", "03-01"), ("N22", "03-16")]))
    .is_empty()
  var nursery = plan_of(parents, [("IR64", "N22")], [("IR64", "03-01")])
  nursery.crosses[0].made_on = on("2027-03-01")
  expect advised(nursery).is_empty()
}

// ## Generated plans, against the slow model

test "each variety's suggestion is its best day, and the best variety comes first" (
  pairs: [(Parent, Parent); 4],
  planned: [(Parent, DayInMarch)?; 4],
  chosen: Weekdays?,
) {
  set_time_limit(2m)
  weekdays = chosen else Weekdays {}
  crosses = pairs.filter(((female, male)) => female != male)
  sowings = planned.filter_map(it => it.map(((parent, day)) => (Int(parent), Int(day))))
  found = suggestions(march_plan(crosses, sowings, weekdays))
  merits = found.map(it => ((it.helped, it.covered, it.shared_days), -day_in_march(it.day)))
  expect merits == merits.sorted().reversed()

  for parent in 0..4 {
    var best = ((0, 0, 0), 0)
    for day in 1..=last_day {
      if not is_weekday(weekdays, day) { continue }
      best = max(best, (gains(crosses, sowings, parent, day), -day))
    }

    place = found.find_where(it => it.variety.id == parents[parent].0)
    expect (place.map(i => merits[i]) else ((0, 0, 0), 0)) == best
  }
}
