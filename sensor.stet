// The record that is kept of one sensor, and the calls that change it. Their claims are written in
// the terms of rules/.
import ./benchmark { Batch, Benchmark, joined }
import ./inputs { Policy, Reading, ReadingError }
import ./overlap { Quantity, Range }
import ./stillness { Stillness }

part rules/judging, rules/recording, rules/servicing, rules/terms

// A reading that was accepted. The value and the range are corrected, and `raw` is the value that
// the instrument gave.
pub data Sample { at: Moment, raw: Quantity, value: Quantity, range: Range }

pub type Cause =
  | silent
  | stuck
  | strayed
  // It was put back, replaced or added, and is judged like one that only fell silent.
  | untried

// Why a sensor is set aside, and how many agreeing readings in a row it has given since.
pub data Exclusion { cause: Cause, agreeing_run: Size = 0 }

// The running record of a sensor.
pub data Health {
  // This is none while the sensor is trusted, and stays so if it's then taken out of service.
  exclusion: Exclusion? = none,
  // Readings that missed the fused range: in all, and since the last one that agreed.
  disagreements: Size = 0,
  disagreeing_run: Size = 0,
  // Readings that were frozen while the others moved: in all, and since the value last changed.
  frozen: Size = 0,
  frozen_run: Size = 0,
  // While this is true, no reading or vote changes the rest.
  is_out_of_service: Bool = false,
  // This is added to the value of each reading as it's recorded.
  correction: Quantity = 0,
}

pub type Sensor {
  pub readonly name: Text,
  pub readonly latest: Sample? = none,
  // Taking the sensor out of service moves its latest reading here, where no vote looks.
  pub readonly withdrawn: Sample? = none,
  pub readonly health: Health = Health {},
  // The raw value at which it was last found stuck, until it's trusted again.
  pub readonly stuck_value: Quantity? = none,
  // The ground that its readings have covered, from the one that was its latest at the last vote.
  pub readonly trail: Range? = none,
  // The readings since the last vote, if there are any.
  unjudged: Batch? = none,
  // The first reading replaces this.
  stillness: Stillness = Stillness.new(Moment.epoch()),
}
  // The latest reading is one of the unjudged ones.
  claim if @unjudged is some(batch) {
    @latest is some(sample)
      and batch.highest_low >= sample.range.low
      and batch.lowest_high <= sample.range.high
  }

  // The trail takes in the latest reading.
  claim match @latest {
    some(sample) => @trail is some(trail) and covers(trail, sample.range)
    none => @trail is none
  }

  // A sensor that is out of service has no reading for a vote to use.
  claim if @health.is_out_of_service { has_nothing_to_judge(self) }

  // Nothing is held against a sensor once it's trusted.
  claim if @health.exclusion is none { @stuck_value is none }

pub fn Sensor.new(name: Str) -> Sensor { Sensor { name } }

pub fn Sensor.untried(name: Str) -> Sensor {
  claim is_brand_new(result, name) and not result.health.is_out_of_service

  Sensor { name, health: Health { exclusion: Exclusion { cause: :untried } } }
}

pub fn Sensor.record(edit self, reading: Reading, now: Moment) fails ReadingError {
  claim succeeds == is_acceptable(reading, old self, now)
  claim if succeeds and not old @health.is_out_of_service {
    has_recorded(old self, self, reading)
  } else {
    identical(self, old self)
  }

  if reading.tolerance < 0 { fail :negative_tolerance }
  value = reading.value.checked_add(@health.correction) else fail :out_of_range
  low = value.checked_sub(reading.tolerance) else fail :out_of_range
  high = value.checked_add(reading.tolerance) else fail :out_of_range
  if reading.at > now { fail :from_the_future }

  // If the clock has been set back to before the last reading, that reading gives way. Otherwise
  // one wrong date would shut the sensor out until that date came.
  previous = @latest else @withdrawn
  if previous is some(last) and reading.at <= last.at <= now { fail :not_newer }
  if @health.is_out_of_service { return }

  // This may be a reading that the run has already counted.
  if previous is some(last) and reading.at <= last.at { @health.break_run() }

  // Repeats go by the raw value, or a new correction would pass for a stuck sensor's recovery.
  if previous?.raw != reading.value { @health.frozen_run = 0 }

  // Movement isn't measured across a take-out, so repeating a withdrawn value starts afresh too.
  if @latest?.raw == reading.value {
    @stillness.repeat(reading.at)
  } else {
    @stillness = Stillness.new(reading.at)
  }

  range = Range { low, high }
  @latest = Sample { at: reading.at, raw: reading.value, value, range }
  @unjudged = joined(@unjudged, range)
  @trail = range.stretched_to(@trail else range)
}

pub fn Sensor.take_out(edit self) {
  claim was_taken_out(old self, self)

  self = Sensor {
    name: @name,
    withdrawn: @latest else @withdrawn,
    health: Health { ..@health, is_out_of_service: true },
    stuck_value: @stuck_value,
  }
}

// An earlier cause stands, or a discredited sensor could clear its name by going out and back.
pub fn Sensor.put_back(edit self) {
  proved require @health.is_out_of_service
  claim was_put_back(old self, self)

  @health.is_out_of_service = false
  @health.exclusion = Exclusion { cause: @health.exclusion?.cause else :untried }
}

pub fn Sensor.replace(edit self) {
  claim was_replaced(old self, self)

  was_out = @health.is_out_of_service
  self = Sensor.untried(@name)
  @health.is_out_of_service = was_out
}

pub fn Sensor.correct(edit self, correction: Quantity) {
  claim was_corrected(old self, self, correction)

  @health.correction = correction
}

pub fn Sensor.forget_movement_of(edit self, other: Str) {
  claim has_only_forgotten(old self, self, other)

  @stillness.forget(other)
}

pub fn Sensor.fresh_sample(self, policy: Policy, now: Moment) -> Sample? {
  sample = try @latest
  if 0s <= now - sample.at <= policy.max_age { sample } else { none }
}

pub fn Sensor.is_trusted(self) -> Bool { @health.exclusion is none }

// Whether it's set aside for what it said, and not just for saying nothing or being untried.
pub fn Sensor.is_discredited(self) -> Bool {
  @health.exclusion is some(exclusion) and exclusion.cause is :stuck | :strayed
}

// Sets the sensor aside if it's silent. Otherwise compares its latest reading with the benchmark,
// unless an earlier vote has seen that reading.
pub fn Sensor.judge(edit self, benchmark: Benchmark, policy: Policy, now: Moment) {
  proved require has_distinct_witnesses(benchmark), is_within_limits(@health, policy)
  proved require knows_stuck_value(self, policy)
  claim is_fairly_judged(old self, self, benchmark, policy, now)
  claim is_rightly_counted(old self, self, benchmark, policy, now)
  claim has_right_standing(old self, self, benchmark, policy, now)
  claim has_right_stuck_value(old self, self, benchmark, policy, now)
  claim is_within_limits(@health, policy) and knows_stuck_value(self, policy)

  latest = @latest else return
  @trail = latest.range
  unjudged = @unjudged.take()
  sample = @fresh_sample(policy, now) else return @health.note_silence()
  batch = unjudged else return
  (range, is_borne_out) = match benchmark {
    :fused(target, _) | :provisional(target) => (target.range, target.course.bears_out(batch))
    :absent => return @health.break_run()
  }

  is_frozen = benchmark is :fused(_, panel)
    and @stillness.observe(@name, sample.value, panel, policy.movement)
  agrees = sample.range.overlaps(range)

  // Only the latest reading can count against a sensor, since the quantity may have moved since
  // the others. But one that lies where the quantity hasn't been still breaks a run.
  if not agrees or not is_borne_out { @health.break_run() }
  if is_frozen { @health.count_frozen(policy) }
  if @health.is_stuck(policy) { @stuck_value = sample.raw }
  if agrees {
    @health.disagreeing_run = 0

    // A stuck sensor is right now and then by chance, so it takes another value to begin its run.
    is_barred = @stuck_value == sample.raw and @health.exclusion?.agreeing_run == 0
    if not is_frozen and not is_barred { @health.extend_run(policy) }
    if @health.exclusion is none { @stuck_value = none }
  } else if benchmark is :fused(..) {
    @health.count_disagreement(policy)
  }
}

fn Health.is_stuck(self, policy: Policy) -> Bool { @frozen_run >= policy.stuck_limit }

// An earlier cause stands, or a discredited sensor could clear its name by falling silent.
fn Health.note_silence(edit self) {
  @exclusion = Exclusion { cause: @exclusion?.cause else :silent }
}

fn Health.break_run(edit self) {
  if edit @exclusion is some(exclusion) { exclusion.agreeing_run = 0 }
}

fn Health.extend_run(edit self, policy: Policy) {
  edit exclusion = @exclusion else return
  exclusion.agreeing_run += 1
  if exclusion.agreeing_run >= policy.recovery_run { @exclusion = none }
}

fn Health.count_frozen(edit self, policy: Policy) {
  @frozen += 1
  @frozen_run += 1
  if @is_stuck(policy) { @exclusion = Exclusion { cause: :stuck } } else { @break_run() }
}

// A stuck sensor soon strays too, but being stuck says more about what's wrong with it.
fn Health.count_disagreement(edit self, policy: Policy) {
  @disagreements += 1
  @disagreeing_run += 1
  if @disagreeing_run >= policy.stray_limit and not @is_stuck(policy) {
    @exclusion = Exclusion { cause: :strayed }
  }
}
