// Why it's enough to look for the best overlaps at the low ends of the ranges.
part of overlap

// The prover needs this copy of `Range.has`. A proof's numbers have no limit, and that method only
// takes one that fits in a Quantity. An importing program can't always prove that a point fits, so
// no proof here may rely on that.
spec fn has_point(range: Range, point: Quantity) -> Bool { range.low <= point <= range.high }

// The highest low end of the ranges that hold the point, or the point itself if none does.
spec fn start_below(ranges: [Range], point: Quantity) -> Quantity {
  claim result <= point
  claim every range in ranges {
    if has_point(range, point) { range.low <= result }
  }

  claim if depth(ranges, point) > 0 {
    any range in ranges { has_point(range, point) and range.low == result }
  } else {
    result == point
  }

  last = ranges.last() else return point
  rest = ranges[..ranges.size - 1]
  earlier = start_below(rest, point)
  if not has_point(last, point) { return earlier }
  if depth(rest, point) > 0 { max(earlier, last.low) } else { last.low }
}

proof fn depth_grows(ranges: [Range], from: Quantity, to: Quantity) {
  require every range in ranges {
    if has_point(range, from) { has_point(range, to) }
  }

  claim depth(ranges, from) <= depth(ranges, to)
  claim every range in ranges {
    if has_point(range, to) and not has_point(range, from) {
      depth(ranges, from) < depth(ranges, to)
    }
  }
}

proof fn lows_bound_depth(ranges: [Range], most: Size) {
  require every range in ranges { depth(ranges, range.low) <= most }
  claim every point: Quantity { depth(ranges, point) <= most } by {
    depth_grows(ranges, point, start_below(ranges, point))
  }
}

// Sliding down from a peak to the nearest low end neither gains nor loses a range.
proof fn peak_has_start(ranges: [Range], point: Quantity) {
  require is_peak(ranges, point)

  spec start = start_below(ranges, point)
  claim is_peak(ranges, start)
  claim every range in ranges { has_point(range, start) == has_point(range, point) }
}
