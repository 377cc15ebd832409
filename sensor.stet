// The record that is kept of one sensor, and the rules for changing it.
import ./overlap { Quantity, Range }

pub data Policy {
  // How many fresh, trusted sensors have to overlap for there to be a value.
  quorum: Int where it >= 1,
  // A reading is fresh up to and including this age. A sensor whose latest one isn't is silent.
  max_age: Duration where it >= 0s,
  // A sensor is set aside once this many of its readings in a row have missed the fused range.
  stray_limit: Int where it >= 1 = 3,
  // A sensor that was set aside returns after this many agreeing readings in a row.
  recovery_run: Int where it >= 1 = 3,
}

// Says that at the time `at`, the quantity was within `tolerance` of `value`.
pub data Reading { at: Moment, value: Quantity, tolerance: Quantity }

pub type ReadingError =
  | unknown_sensor
  | negative_tolerance
  | out_of_range
  | from_the_future
  | not_newer

ReadingError is Shown {
  fn text(self) -> Text {
    match self {
      :unknown_sensor => "there is no sensor of that name"
      :negative_tolerance => "the tolerance is negative"
      :out_of_range => "the value, give or take its tolerance, doesn't fit in a Quantity"
      :from_the_future => "the reading is dated in the future"
      :not_newer => "the reading is no newer than the sensor's last one"
    }
  }
}

// A reading that was accepted.
pub data Sample { at: Moment, value: Quantity, range: Range }

pub type Cause = silent | strayed

// Why a sensor is set aside, and how many agreeing readings in a row it has given since.
pub data Exclusion { cause: Cause, agreeing_run: Size = 0 }

// The running record of a sensor.
pub data Health {
  // This is none while the sensor is trusted.
  exclusion: Exclusion? = none,
  // Readings that missed the fused range: in all, and since the last one that agreed.
  disagreements: Size = 0,
  disagreeing_run: Size = 0,
}

// Sums up any number of ranges, well enough to tell whether every one of them overlaps another.
data Batch { highest_low: Quantity, lowest_high: Quantity }

fn joined(batch: Batch?, range: Range) -> Batch {
  earlier = batch else return Batch { highest_low: range.low, lowest_high: range.high }
  Batch {
    highest_low: max(earlier.highest_low, range.low),
    lowest_high: min(earlier.lowest_high, range.high),
  }
}

fn Batch.all_overlap(self, range: Range) -> Bool {
  @highest_low <= range.high and range.low <= @lowest_high
}

pub type Sensor {
  pub readonly name: Text,
  pub readonly latest: Sample? = none,
  pub readonly health: Health = Health {},
  // The readings since the last vote, if there are any.
  unjudged: Batch? = none,
}

pub fn Sensor.new(name: Str) -> Sensor { Sensor { name } }

pub fn Sensor.record(edit self, reading: Reading, now: Moment) fails ReadingError {
  if reading.tolerance < 0 { fail :negative_tolerance }
  low = reading.value.checked_sub(reading.tolerance) else fail :out_of_range
  high = reading.value.checked_add(reading.tolerance) else fail :out_of_range
  if reading.at > now { fail :from_the_future }

  // If the clock has been set back to before the last reading, that reading gives way. Otherwise
  // one wrong date would shut the sensor out until that date came.
  if @latest is some(last) and reading.at <= last.at <= now { fail :not_newer }

  range = Range { low, high }
  @latest = Sample { at: reading.at, value: reading.value, range }
  @unjudged = joined(@unjudged, range)
}

pub fn Sensor.fresh_sample(self, policy: Policy, now: Moment) -> Sample? {
  sample = try @latest
  if 0s <= now - sample.at <= policy.max_age { sample } else { none }
}

pub fn Sensor.is_trusted(self) -> Bool { @health.exclusion is none }

// Whether it's set aside for what it said, and not just for saying nothing.
pub fn Sensor.is_discredited(self) -> Bool {
  @health.exclusion is some(exclusion) and exclusion.cause != :silent
}

pub fn Sensor.check_silence(edit self, policy: Policy, now: Moment) {
  if @latest is none or @fresh_sample(policy, now) is not none { return }

  // An earlier cause stands, or a discredited sensor could clear its name by falling silent.
  @health.exclusion = Exclusion { cause: @health.exclusion?.cause else :silent }
}

// What a vote's new readings are compared with. Missing a range that is only provisional breaks a
// run, but isn't counted as a disagreement.
pub data Benchmark { range: Range, is_provisional: Bool }

// Compares the latest reading with the benchmark, unless an earlier vote has seen that reading.
pub fn Sensor.judge(edit self, benchmark: Benchmark?, policy: Policy, now: Moment) {
  batch = @unjudged.take() else return
  if benchmark is some(mark) and @fresh_sample(policy, now) is some(sample) {
    // Only the latest reading can count against a sensor, since the quantity may have moved since
    // the others. But a bad one among them still breaks a run.
    if not batch.all_overlap(mark.range) { @health.break_run() }
    if sample.range.overlaps(mark.range) {
      @health.count_agreement(policy)
    } else if not mark.is_provisional {
      @health.count_disagreement(policy)
    }
  } else {
    @health.break_run()
  }
}

fn Health.break_run(edit self) {
  if edit @exclusion is some(exclusion) { exclusion.agreeing_run = 0 }
}

fn Health.count_agreement(edit self, policy: Policy) {
  @disagreeing_run = 0
  edit exclusion = @exclusion else return
  exclusion.agreeing_run += 1
  if exclusion.agreeing_run >= policy.recovery_run { @exclusion = none }
}

fn Health.count_disagreement(edit self, policy: Policy) {
  @disagreements += 1
  @disagreeing_run += 1
  if @disagreeing_run >= policy.stray_limit { @exclusion = Exclusion { cause: :strayed } }
}
