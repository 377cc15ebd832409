// The record that is kept of one sensor, and the calls that change it. Their claims are written in
// the terms of rules/.
import ./benchmark { Batch, Benchmark, joined }
import ./inputs { Policy, Reading, ReadingError }
import ./overlap { Quantity, Range }
import ./standing { Exclusion, Finding, Health, Standing }
import ./stillness { Stillness }

part rules/judging, rules/recording, rules/servicing, rules/terms

// A reading that was accepted. The value and the range are corrected, and `raw` is the value that
// the instrument gave.
pub data Sample { at: Moment, raw: Quantity, value: Quantity, range: Range }

pub type Sensor {
  pub readonly name: Text,
  pub readonly latest: Sample? = none,
  // Taking the sensor out of service moves its latest reading here, where no vote looks.
  pub readonly withdrawn: Sample? = none,
  pub readonly standing: Standing,
  // The ground that its readings have covered, from the one that was its latest at the last vote.
  pub readonly trail: Range? = none,
  // The readings since the last vote, if there are any.
  unjudged: Batch? = none,
  // The first reading replaces this.
  stillness: Stillness = Stillness.new(Moment.epoch()),
}
  // The latest reading is one of the unjudged ones.
  claim if @unjudged is some(batch) {
    @latest is some(sample)
      and batch.highest_low >= sample.range.low
      and batch.lowest_high <= sample.range.high
  }

  // The trail takes in the latest reading.
  claim match @latest {
    some(sample) => @trail is some(trail) and covers(trail, sample.range)
    none => @trail is none
  }

  // A sensor that is out of service has no reading for a vote to use.
  claim if @health().is_out_of_service { has_nothing_to_judge(self) }

pub fn Sensor.new(name: Str) -> Sensor { Sensor { name, standing: Standing.trusted() } }

pub fn Sensor.untried(name: Str) -> Sensor {
  claim is_brand_new(result, name) and not result.health().is_out_of_service

  Sensor { name, standing: Standing.untried() }
}

pub fn Sensor.record(edit self, reading: Reading, now: Moment) fails ReadingError {
  claim succeeds == is_acceptable(reading, old self, now)
  claim if succeeds and not (old self).health().is_out_of_service {
    has_recorded(old self, self, reading)
  } else {
    identical(self, old self)
  }

  if reading.tolerance < 0 { fail :negative_tolerance }
  value = reading.value.checked_add(@standing.health.correction) else fail :out_of_range
  low = value.checked_sub(reading.tolerance) else fail :out_of_range
  high = value.checked_add(reading.tolerance) else fail :out_of_range
  if reading.at > now { fail :from_the_future }

  // If the clock has been set back to before the last reading, that reading gives way. Otherwise
  // one wrong date would shut the sensor out until that date came.
  previous = @latest else @withdrawn
  if previous is some(last) and reading.at <= last.at <= now { fail :not_newer }
  if @standing.health.is_out_of_service { return }

  // This may be a reading that the run has already counted.
  if previous is some(last) and reading.at <= last.at { @standing.break_run() }

  // Repeats go by the raw value, or a new correction would pass for a stuck sensor's recovery.
  if previous?.raw != reading.value { @standing.note_change_of_value() }

  // Movement isn't measured across a take-out, so repeating a withdrawn value starts afresh too.
  if @latest?.raw == reading.value {
    @stillness.repeat(reading.at)
  } else {
    @stillness = Stillness.new(reading.at)
  }

  range = Range { low, high }
  @latest = Sample { at: reading.at, raw: reading.value, value, range }
  @unjudged = joined(@unjudged, range)
  @trail = range.stretched_to(@trail else range)
}

pub fn Sensor.take_out(edit self) {
  claim was_taken_out(old self, self)

  self = Sensor { name: @name, withdrawn: @latest else @withdrawn, standing: @standing }
  @standing.take_out()
}

pub fn Sensor.put_back(edit self) {
  proved require @health().is_out_of_service
  claim was_put_back(old self, self)

  @standing.put_back()
}

pub fn Sensor.replace(edit self) {
  claim was_replaced(old self, self)

  was_out = @standing.health.is_out_of_service
  self = Sensor.untried(@name)
  if was_out { @standing.take_out() }
}

pub fn Sensor.correct(edit self, correction: Quantity) {
  claim was_corrected(old self, self, correction)

  @standing.correct(correction)
}

pub fn Sensor.forget_movement_of(edit self, other: Str) {
  claim has_only_forgotten(old self, self, other)

  @stillness.forget(other)
}

pub fn Sensor.fresh_sample(self, policy: Policy, now: Moment) -> Sample? {
  sample = try @latest
  if 0s <= now - sample.at <= policy.max_age { sample } else { none }
}

// Sets the sensor aside if it's silent. Otherwise compares its latest reading with the benchmark,
// unless an earlier vote has seen that reading.
pub fn Sensor.judge(edit self, benchmark: Benchmark, policy: Policy, now: Moment) {
  proved require has_distinct_witnesses(benchmark), is_within_limits(@health(), policy)
  proved require knows_stuck_value(self, policy)
  claim is_rightly_judged(old self, self, benchmark, policy, now)
  claim is_within_limits(@health(), policy) and knows_stuck_value(self, policy)

  latest = @latest else return

  // The readings are used up before anything can return, so that no later vote counts them.
  @trail = latest.range
  unjudged = @unjudged.take()

  // Silence comes next, since a sensor falls silent whether or not it has a new reading.
  sample = @fresh_sample(policy, now) else return @standing.note_silence()
  batch = unjudged else return

  // With nothing to agree with, a new reading can only end a run.
  target = benchmark.target() else return @standing.break_run()

  // Only the latest reading can count against a sensor, since the quantity may have moved since the
  // others. But one that lies where the quantity hasn't been still ends a run. That comes before
  // the latest is counted, which may then begin the next.
  if @standing.has_run() and not target.course.bears_out(batch) { @standing.break_run() }
  finding = @examine(sample, target.range, benchmark, policy)
  @standing.note_finding(finding, policy)
}

// Compares the latest reading with the benchmark's range. This edits the sensor only to note where
// the supporters of a fused value are.
fn Sensor.examine(
  edit self,
  sample: Sample,
  range: Range,
  benchmark: Benchmark,
  policy: Policy,
) -> Finding {
  proved require @latest == sample, has_distinct_witnesses(benchmark)

  agrees = sample.range.overlaps(range)
  :fused(_, panel) = benchmark
    else return Finding { raw: sample.raw, fit: if agrees { :agrees } else { :unconfirmed } }

  is_frozen = @stillness.observe(@name, sample.value, panel, policy.movement)
  Finding { raw: sample.raw, fit: if agrees { :agrees } else { :disagrees }, is_frozen }
}
