import ./samples { only_on }

test "each limit is the one in NOTES.md" {
  number = each(0..=501)
  expect (DaysToFlowering.of(number) is not none) == (30 <= number <= 200)
  expect (FloweringDays.of(number) is not none) == (1 <= number <= 30)
  expect (RowCount.of(number) is not none) == (1 <= number <= 500)
  expect (Margin.of(number) is not none) == (1 <= number <= 7)
}

test "each weekday is the calendar's" (date: PlanDate) {
  number = each(1..=7)
  expect only_on([number]).has(date.day_number()) == (date.weekday() == number)
}

expect only_on([2, 3, 5, 6, 7]).summary()
  == "on Tuesdays, Wednesdays, Fridays, Saturdays and Sundays"
