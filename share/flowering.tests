import ./samples { on }

fn days(first: Int, last: Int) -> Period { Period { first, last } }

test "a sowing flowers for as many days as its variety does" {
  ir64 = VarietyDetails { name: "IR64", days_to_flowering: 85, flowering_days: 7 }
  expect period(ir64, on("2027-03-01").day_number()).dates() == "May 25–31"
}

test "one shared day covers a cross, but the day after doesn't" {
  expect verdict([days(10, 16)], [days(16, 22)], 3) == :at_risk
  expect verdict([days(10, 16)], [days(17, 23)], 3) == :uncovered
  expect verdict([days(10, 16)], [], 3) == :uncovered
  expect verdict([], [], 3) == :uncovered
}

test "a margin of three days takes four shared days" {
  expect verdict([days(10, 16)], [days(13, 19)], 3) == :safe
  expect verdict([days(10, 16)], [days(14, 20)], 3) == :at_risk
}

test "staggered sowings are safe together, though neither is alone" {
  expect verdict([days(10, 16)], [days(16, 22), days(4, 10)], 3) == :safe
}

test "a gap inside the margin is a risk, even if both ends of the margin are covered" {
  expect verdict([days(10, 10)], [days(7, 10), days(12, 13)], 3) == :at_risk
}

// These are small, so that generated periods often overlap.
type Start = Int where 0 <= it <= 25
type Length = Int where 0 <= it <= 6

test "the shared days are just those on which both parents flower" (
  females: List<(Start, Length)>,
  males: List<(Start, Length)>,
) {
  runs = shared(
    females.map(((start, length)) => days(start, start + length)),
    males.map(((start, length)) => days(start, start + length)),
  )

  for day in -1..35 {
    has_female = females.any(((start, length)) => start <= day <= start + length)
    has_male = males.any(((start, length)) => start <= day <= start + length)
    expect runs.count(run => run.has(day)) == if has_female and has_male { 1 } else { 0 }
  }

  for i in 1..runs.size { expect runs[i - 1].last + 1 < runs[i].first }
}
