fn divided(pool: Size, asks: [(Wh, Weight)]) -> List<Wh> {
  divide(pool, asks.map(((wh, weight)) => Ask { wh, weight }))
}

test "equal weights get equal shares, and the first get the odd watt-hours" {
  expect divided(11, [(100, 1), (100, 1), (100, 1)]) == [4, 4, 3]
}

test "shares are in proportion to weight" {
  expect divided(120, [(100, 1), (100, 2), (100, 3)]) == [20, 40, 60]
}

test "what a small ask leaves goes to the others" {
  expect divided(120, [(100, 1), (10, 8), (100, 1)]) == [55, 10, 55]
}

test "asking for far more gains nothing" {
  expect divided(100, [(1_000_000_000, 1), (60, 1)]) == [50, 50]
}

test "nothing, everything and nobody" {
  expect divided(0, [(5, 1), (7, 8)]) == [0, 0]
  expect divided(1_000_000_007, [(1_000_000_000, 1), (7, 8)]) == [1_000_000_000, 7]
  expect divided(0, []).is_empty()
}
