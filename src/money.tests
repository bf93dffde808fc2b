test "a fund that's large enough meets every demand and no more" {
  expect pro_rata(100, [30, 0, 70]) == [30, 0, 70]
  expect pro_rata(500, [30, 0, 70]) == [30, 0, 70]
  expect pro_rata(500, []).is_empty()
}

test "a fund that's too small is shared in proportion" {
  expect pro_rata(50, [30, 0, 70]) == [15, 0, 35]
  expect pro_rata(0, [30, 70]) == [0, 0]
}

test "an odd cent goes to the share that rounding cut most, and then to the earlier" {
  expect pro_rata(1, [10, 20]) == [0.33, 0.67]
  expect pro_rata(1, [10, 10, 10]) == [0.34, 0.33, 0.33]
}

test "the largest amounts are shared exactly" {
  expect pro_rata(45_000_000_000_000_000.01, [60_000_000_000_000_000, 30_000_000_000_000_000])
    == [30_000_000_000_000_000.01, 15_000_000_000_000_000]
}

expect fraction(1, 2, 3) == 0.66
expect fraction(0, 0, 0) == 0
