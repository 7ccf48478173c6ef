import ./samples { on, plan_of }

// N22 is 15 days quicker than IR64, so it has to be sown that much later to flower with it.
fn judged(sowings: [(Str, Str)]) -> Text {
  nursery = plan_of([("IR64", 85), ("N22", 70), ("Dular", 70)], [("IR64", "N22")], sowings)
  "{standing(nursery, nursery.crosses[0]).label}: {reason(nursery, nursery.crosses[0])}"
}

test "a cross needs a sowing of each parent, and another variety's doesn't count" {
  expect judged([]) == "Not covered: Neither parent has a sowing"
  expect judged([("N22", "03-16"), ("N22", "03-17")]) == "Not covered: IR64 has no sowing"
  expect judged([("IR64", "03-01"), ("Dular", "03-16")]) == "Not covered: N22 has no sowing"
}

test "a cross says how far it is from being won or lost" {
  for (n22, expected) in [
    ("03-07", "Not covered: IR64 flowers 3 days too late"),
    ("03-10", "At risk: Lost if IR64 is 1 day late"),
    ("03-13", "Safe: Survives 3 days either way"),
    ("03-16", "Safe: Survives 6 days either way"),
    ("03-20", "At risk: Lost if IR64 is 3 days early"),
    ("03-23", "Not covered: IR64 flowers 1 day too early"),
  ] {
    expect judged([("IR64", "03-01"), ("N22", n22)]) == expected
  }
}

test "a cross whose parents flower for one day is lost either way" {
  var nursery =
    plan_of([("IR64", 85), ("N22", 70)], [("IR64", "N22")], [("IR64", "03-01"), ("N22", "03-16")])
  for edit sowing in nursery.sowings {
    sowing.flowering = Period { first: sowing.flowering.first, last: sowing.flowering.first }
  }

  expect reason(nursery, nursery.crosses[0]) == "Lost if IR64 is 1 day early or late"
}

test "a cross lists each run of its shared days" {
  sowings = [("IR64", "03-01"), ("N22", "03-22"), ("N22", "03-12")]
  nursery = plan_of([("IR64", 85), ("N22", 70)], [("IR64", "N22")], sowings)
  expect shared_dates(nursery, nursery.crosses[0]) == "May 25–27 and May 31"
}

expect totaled([]) == [:uncovered, :at_risk, :safe]
expect totaled([:made, :safe, :passed, :made]) == [:uncovered, :at_risk, :safe, :passed, :made]

test "a cross is only past once its last shared day is" {
  var nursery =
    plan_of([("IR64", 85), ("N22", 70)], [("IR64", "N22")], [("IR64", "03-01"), ("N22", "03-16")])
  nursery.today = on("2027-05-31")
  expect standing(nursery, nursery.crosses[0]) == :safe
  nursery.today = on("2027-06-01")
  expect standing(nursery, nursery.crosses[0]) == :passed
}

test "a cross says which of its parents have finished flowering" {
  // IR64 flowers from May 25 to 31, and N22 from May 27 to June 2.
  sowings = [("IR64", "03-01"), ("N22", "03-18")]
  var nursery = plan_of([("IR64", 85), ("N22", 70)], [("IR64", "N22"), ("N22", "IR64")], sowings)
  for (today, expected) in [
    ("2027-05-31", "Survives 4 days either way"),
    ("2027-06-01", "IR64 has finished flowering"),
    ("2027-06-02", "IR64 has finished flowering"),
    ("2027-06-03", "Both parents have finished flowering"),
  ] {
    nursery.today = on(today)
    expect nursery.crosses.all(cross => reason(nursery, cross) == expected)
  }
}
