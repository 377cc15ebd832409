// What a vote's new readings are compared with. verdict.stet chooses it.
import ./overlap { Quantity, Range }
import ./stillness { Panel }

pub type Benchmark =
  // The target is the fused range, and the panel is its supporters.
  | fused(Target, Panel)
  // There's no fused value to blame a sensor by, but one that is set aside can agree with this.
  | provisional(Target)
  | absent

pub fn Benchmark.target(self) -> read Target? {
  match self {
    :fused(target, _) | :provisional(target) => target
    :absent => none
  }
}

// A sensor's latest reading has to overlap the range, and its earlier ones to keep to the course.
pub data Target { range: Range, course: Course }

// Sums up any number of ranges, well enough to tell whether every one of them overlaps another.
pub data Batch { highest_low: Quantity, lowest_high: Quantity }

pub fn joined(batch: Batch?, range: Range) -> Batch {
  earlier = batch else return Batch { highest_low: range.low, lowest_high: range.high }
  Batch {
    highest_low: max(earlier.highest_low, range.low),
    lowest_high: min(earlier.lowest_high, range.high),
  }
}

pub fn Batch.all_overlap(self, range: Range) -> Bool {
  @highest_low <= range.high and range.low <= @lowest_high
}

// Where the quantity has been since the last vote, by the trails of some of the sensors. It takes
// `needed` of them to bear out a batch.
pub data Course { trails: List<Range>, needed: Int }

pub fn Course.bears_out(self, batch: Batch) -> Bool {
  @trails.count(trail => batch.all_overlap(trail)) >= @needed
}
