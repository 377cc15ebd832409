fn span(low: Quantity, high: Quantity) -> Range { Range { low, high } }

expect best_overlaps([]) == []
expect best_overlaps([span(8, 12), span(11, 13), span(10, 12)]) == [span(11, 12)]
expect best_overlaps([span(8, 12), span(14, 15), span(11, 13)]) == [span(11, 12)]

test "ranges that only touch overlap at that point" {
  expect best_overlaps([span(0.1, 0.3), span(0.3, 0.5)]) == [span(0.3, 0.3)]
}

test "a wide range that bridges two narrow ones leaves a tie" {
  expect best_overlaps([span(7, 9), span(0, 10), span(1, 2)]) == [span(1, 2), span(7, 9)]
}

test "the middle rounds down, and doesn't overflow" {
  top = Quantity.units(Int.max_value())
  expect span(-0.000001, 0).middle() == -0.000001
  expect span(top, top).middle() == top
  expect span(-top, top).middle() == 0
}

type Small = Int where 0 <= it <= 8

test "the overlaps hold just the points with the most support" (pairs: List<(Small, Small)>) {
  // The ends are even, so that there's a point to try in every gap.
  ranges = pairs.map(((a, b)) => span(Quantity.units(2 * min(a, b)), Quantity.units(2 * max(a, b))))
  points = List.filled_by(17, n => Quantity.units(n))
  counts = points.map(point => ranges.count(range => range.low <= point <= range.high))
  found = best_overlaps(ranges)
  for at, point in points {
    is_best = counts[at] > 0 and counts.all(count => count <= counts[at])
    expect found.count(range => range.low <= point <= range.high) == Int(is_best)
  }

  for at in 1..found.size { expect found[at].low.units - found[at - 1].high.units >= 2 }
}
