const small_pack = Pack { cells: 2, temps: 1 }

test "a sample has a number, a time and an exact reading for each channel" {
  expect parse_sample("sample 7 1500  3.701 3.7e0 25 -0.000001", small_pack)
    == Sample { number: 7, time: 1500, readings: [3.701, 3.7, 25, -0.000001] }
}

test "a malformed sample is refused" {
  line = each(
    "sample",
    "simple 0 0 1 2 3 4",
    "sample 0 0 1 2 3",
    "sample 0 0 1 2 3 4 5",
    "sample -1 0 1 2 3 4",
    "sample 0 0.5 1 2 3 4",
    "sample 0 0 1 2 3 nan",
    "sample 0 0 1 2 3 0.0000001",
    "sample 0 0 1 2 3 -1000000001",
  )
  expect parse_sample(line, small_pack) fails Refusal { .. }
}
