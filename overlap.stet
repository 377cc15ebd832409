// Finds where the most ranges overlap. This module knows nothing of sensors or time.

// A measured amount, in whatever unit the caller uses. It's exact, so rounding never decides
// whether two ranges meet.
pub type Quantity = Decimal(6)

// Both ends belong to the range.
pub data Range { low: Quantity, high: Quantity } where low <= high

Range is Shown {
  fn text(self) -> Text {
    "{@low.text().without_trailing_zeros()} to {@high.text().without_trailing_zeros()}"
  }
}

pub fn Range.has(self, point: Quantity) -> Bool { @low <= point <= @high }

pub fn Range.overlaps(self, other: Range) -> Bool { @low <= other.high and other.low <= @high }

// Rounds down. The ends are added in 128 bits, since their sum may not fit in a Quantity.
pub fn Range.middle(self) -> Quantity {
  claim @low <= result <= @high
  claim 0 <= (@high.units - result.units) - (result.units - @low.units) <= 1

  Quantity.units(Int((i128(@low.units) + i128(@high.units)) >> 1))
}

// How many of the ranges hold the point.
pub fn support(ranges: [Range], point: Quantity) -> Size { ranges.count(range => range.has(point)) }

// Returns the separate stretches on which the most ranges overlap, from the lowest up.
pub fn best_overlaps(ranges: [Range]) -> List<Range> {
  // An overlap starts where one of its ranges does, so no other points need trying.
  var most = 0, starts = List<Quantity>()
  for range in ranges {
    count = support(ranges, range.low)
    if count > most {
      most = count
      starts = [range.low]
    } else if count == most {
      starts.push_unique(range.low)
    }
  }

  starts.sorted().map(start => overlap_from(ranges, start))
}

// The stretch from `start` to the end of the first range that holds it.
fn overlap_from(ranges: [Range], start: Quantity) -> Range {
  var high = Quantity.units(Int.max_value())
  for range in ranges {
    if range.has(start) { high = min(high, range.high) }
  }

  Range { low: start, high }
}
