// Finds where the most ranges overlap. This module knows nothing of sensors or time.

part proofs/overlap

// A measured amount, in whatever unit the caller uses. It's exact, so rounding never decides
// whether two ranges meet.
pub type Quantity = Decimal(6)

// Both ends belong to the range.
pub data Range { low: Quantity, high: Quantity } where low <= high

Range is Shown {
  fn text(self) -> Text {
    "{@low.text().without_trailing_zeros()} to {@high.text().without_trailing_zeros()}"
  }
}

pub fn Range.has(self, point: Quantity) -> Bool { @low <= point <= @high }

pub fn Range.overlaps(self, other: Range) -> Bool { @low <= other.high and other.low <= @high }

// The smallest range that holds both.
pub fn Range.stretched_to(self, other: Range) -> Range {
  Range { low: min(@low, other.low), high: max(@high, other.high) }
}

// Rounds down. The ends are added in 128 bits, since their sum may not fit in a Quantity.
pub fn Range.middle(self) -> Quantity {
  claim @low <= result <= @high
  claim 0 <= (@high.units - result.units) - (result.units - @low.units) <= 1

  Quantity.units(Int((i128(@low.units) + i128(@high.units)) >> 1))
}

// How many of the ranges hold the point.
pub fn support(ranges: [Range], point: Quantity) -> Size {
  claim result == depth(ranges, point)

  ranges.count(range => range.has(point))
}

// Returns the separate stretches on which the most ranges overlap, from the lowest up.
pub fn best_overlaps(ranges: [Range]) -> List<Range> {
  claim result.is_empty() == ranges.is_empty()
  claim every best in result { is_peak(ranges, best.low) and is_common_part(ranges, best) }
  claim every point: Quantity {
    is_peak(ranges, point) == any best in result { best.has(point) }
  }

  // No overlap is reported in two pieces.
  claim every i in 1..result.size {
    result[i - 1].high < result[i].low and any range in ranges {
      range.has(result[i - 1].low) and not range.has(result[i].low)
    }
  }

  starts = best_starts(ranges)
  found = starts.map(start => overlap_from(ranges, start))
  prove every i, best in found { best.low == starts[i] and is_overlap_from_low(ranges, best) }

  // A range that began inside a stretch would make a higher peak there.
  prove every best in found { is_common_part(ranges, best) }

  prove every point: Quantity {
    if is_peak(ranges, point) {
      any best in found { best.has(point) }
    }
  } by {
    peak_has_start(ranges, point)
  }

  found
}

// Returns where each of those stretches starts. An overlap starts where one of its ranges does, so
// no other points need trying.
fn best_starts(ranges: [Range]) -> List<Quantity> {
  claim result.is_empty() == ranges.is_empty()
  claim every start in result {
    is_peak(ranges, start) and any range in ranges { range.low == start }
  }

  claim every range in ranges {
    if is_peak(ranges, range.low) { result.has(range.low) }
  }

  claim every i in 1..result.size { result[i - 1] < result[i] }

  lows = ranges.map(range => range.low)
  busiest = lows.max_by(low => support(ranges, low)) else return []
  most = support(ranges, busiest)
  prove every range in ranges { depth(ranges, range.low) <= most }
  proof lows_bound_depth(ranges, most)
  prove most > 0
  var starts = lows.filter(low => support(ranges, low) == most)
  starts.sort()
  starts.dedup()
  starts
}

// The stretch from `start` to the first end of a range that holds it.
fn overlap_from(ranges: [Range], start: Quantity) -> Range {
  claim result.low == start and is_overlap_from_low(ranges, result)

  var high = Quantity.units(Int.max_value())
  for range in ranges {
    if range.has(start) { high = min(high, range.high) }
  }

  Range { low: start, high }
}

// The claims above are written in these terms.

pub spec fn depth(ranges: [Range], point: Quantity) -> Int {
  ranges.count(range => range.low <= point <= range.high)
}

// Whether some range holds the point, and no other point is held by more.
pub spec fn is_peak(ranges: [Range], point: Quantity) -> Bool {
  depth(ranges, point) > 0
    and every other: Quantity { depth(ranges, other) <= depth(ranges, point) }
}

// Whether each range either holds all of the stretch or misses it.
pub spec fn is_common_part(ranges: [Range], stretch: Range) -> Bool {
  every range in ranges {
    (range.low <= stretch.low and stretch.high <= range.high)
      or range.high < stretch.low
      or stretch.high < range.low
  }
}

// Whether the stretch runs for just as long as all the ranges that hold its low end do.
spec fn is_overlap_from_low(ranges: [Range], stretch: Range) -> Bool {
  (every range in ranges {
    if range.has(stretch.low) { stretch.high <= range.high }
  })
    and (stretch.high.units == Int.max_value()
      or any range in ranges { range.has(stretch.low) and range.high == stretch.high })
}
