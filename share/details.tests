test "each limit is the one in NOTES.md" {
  number = each(0..=501)
  expect (DaysToFlowering.of(number) is not none) == (30 <= number <= 200)
  expect (FloweringDays.of(number) is not none) == (1 <= number <= 30)
  expect (RowCount.of(number) is not none) == (1 <= number <= 500)
  expect (Margin.of(number) is not none) == (1 <= number <= 7)
}
