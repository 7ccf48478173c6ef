import ./calendar
import ./samples { Sketch, on, plan_of }

// IR64 and N22 both flower from May 25 to 31.
fn matched() -> Plan {
  plan_of([("IR64", 85), ("N22", 70)], [("IR64", "N22")], [("IR64", "03-01"), ("N22", "03-16")])
}

fn standings(other: Plan) -> List<Standing> { changes(matched(), other).map(it => it.to) }

test "either parent can slip six days each way before the cross is lost" {
  (parent, sign) = (each("IR64", "N22"), each(-1, 1))
  expect standings(slipped(matched(), parent, 3 * sign)).is_empty()
  expect standings(slipped(matched(), parent, 6 * sign)) == [:at_risk]
  expect standings(slipped(matched(), parent, 7 * sign)) == [:uncovered]
}

test "a shorter flowering can put a cross at risk" {
  brief = VarietyDetails { name: "N22", days_to_flowering: 70, flowering_days: 3 }
  expect standings(corrected(matched(), "N22", brief)) == [:at_risk]
}

test "a cross that's warned of one overdue row is listed if it would come to count on another" {
  var plan = plan_of(
    [("IR64", 85), ("N22", 70)],
    [("IR64", "N22")],
    [("IR64", "03-01"), ("IR64", "03-11"), ("N22", "03-26")],
  )
  plan.sowings[1].stage = :sown
  plan.today = on("2027-06-04")  // Row 1 has finished, unless IR64 takes ten days longer.
  [change] = changes(plan, corrected(plan, "IR64", VarietyDetails {
    name: "IR64",
    days_to_flowering: 95,
  })) else panic("not listed")

  expect (change.from, change.to) == (:safe, :safe)
  expect change.from_overdue.map(it => it.placement.row) == [3]
  expect change.to_overdue.map(it => it.placement.row) == [1, 3]
}

test "a move is judged without the sowing's old date" {
  n22 = matched().variety("N22") else panic("not listed")
  expect standings(with_sowing(matched(), n22, on("2027-04-01"))).is_empty()
  expect standings(with_moved(matched(), "2", on("2027-04-01"))) == [:uncovered]
}

// From March 1, so it's often a day that has passed.
type DaysOn = Int where -42 <= it <= 34

test "a move does to the crosses what taking the sowing out and sowing it afresh would" (
  sketch: Sketch,
  days_on: DaysOn,
) {
  nursery = sketch.plan()
  for sowing in nursery.sowings {
    variety = nursery.variety(sowing.variety_id) else panic("not listed")
    for date in [sowing.placement.date, calendar.date_of(on("2027-03-01").day_number() + days_on)] {
      expect changes(nursery, with_moved(nursery, sowing.id, date))
        == changes(nursery, with_sowing(without(nursery, sowing.id), variety, date))
    }
  }
}
