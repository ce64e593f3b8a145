test "a median is the middle value, or halfway between the middle two" {
  expect twice_median([7]) == 14
  expect twice_median([9, -1, 2]) == 4
  expect twice_median([9, 3, -1, 2]) == 5
  expect twice_median([2, 9, 2, 2]) == 4
}

test "a median is what a sort would give" (drawn: List<i32>, last: i32) {
  values = (drawn + [last]).map(value => Int(value))
  in_order = values.sorted()
  expect twice_median(values) == in_order[values.size / 2] + in_order.reversed()[values.size / 2]
}

test "so is the median of a whole pack, with few ties or many" {
  count: Size = each(95, 96, 999, 1000)
  distinct = each(1, 3, 1009)
  values = List.filled_by(count, at => at * at * 7919 % distinct)
  in_order = values.sorted()
  expect twice_median(values) == in_order[count / 2] + in_order.reversed()[count / 2]
}
