import ./samples { on }

test "the nursery's day begins at 16:00 UTC" {
  midnight = on("2027-03-01").start_of_day() + 16h
  expect today(midnight - 1ms) == on("2027-03-01")
  expect today(midnight) == on("2027-03-02")
}

expect span(on("2027-03-05"), on("2027-03-05")) == "Mar 5"
expect span(on("2027-03-05"), on("2027-03-09")) == "Mar 5–9"
expect span(on("2027-12-30"), on("2028-01-02")) == "Dec 30 – Jan 2"
