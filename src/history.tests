test "just the latest items are kept, under the numbers that they were given" {
  var history = History<Int>(3)
  total = each(0..8)
  for number in 1..=total { history.add(10 * number) }

  expect history.latest == total and history.gone == max(total - 3, 0)
  expect history.kept.size() == min(total, 3)
  for number in history.gone + 1..=total { expect history.at(number) == 10 * number }
}
