// Why it's enough to look for the best overlaps at the low ends of the ranges.
part of overlap

// The highest low end of the ranges that hold the point.
spec fn start_below(ranges: [Range], point: Quantity) -> Quantity {
  claim result <= point
  claim every range in ranges {
    if range.has(point) { range.low <= result }
  }

  claim if depth(ranges, point) > 0 {
    any range in ranges { range.has(point) and range.low == result }
  } else {
    result.units == Int.min_value()
  }

  last = ranges.last() else return Quantity.units(Int.min_value())
  earlier = start_below(ranges[..ranges.size - 1], point)
  if last.has(point) { max(earlier, last.low) } else { earlier }
}

proof fn depth_grows(ranges: [Range], from: Quantity, to: Quantity) {
  require every range in ranges {
    if range.has(from) { range.has(to) }
  }

  claim depth(ranges, from) <= depth(ranges, to)
  claim every range in ranges {
    if range.has(to) and not range.has(from) { depth(ranges, from) < depth(ranges, to) }
  }
}

proof fn lows_bound_depth(ranges: [Range], most: Size) {
  require every range in ranges { depth(ranges, range.low) <= most }
  claim every point: Quantity { depth(ranges, point) <= most } by {
    depth_grows(ranges, point, start_below(ranges, point))
  }
}

// Sliding down from a peak to the nearest low end neither gains nor loses a range.
proof fn peak_has_start(ranges: [Range], point: Quantity) {
  require is_peak(ranges, point)

  spec start = start_below(ranges, point)
  claim is_peak(ranges, start)
  claim every range in ranges { range.has(start) == range.has(point) }
}
