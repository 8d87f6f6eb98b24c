test "the ranges that add up to the most are separate, and may leave out the largest number" {
  var table = RangeTable()
  for (low, high, count) in [(2, 6, 2), (6, 9, 3), (7, 24, 2)] { table.set(low, high, count) }
  expect table.total() == 4 and table.running_totals(from: 3)[longest] == 3
  expect table.ranges_behind(table.running_totals())
    == [Lengths { low: 7, high: 24 }, Lengths { low: 2, high: 6 }]
}

expect RangeTable().total() == 0
