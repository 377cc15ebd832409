// How far a sensor is believed: its counts, whether it's set aside, and what it takes to return.
//
// Three things record that a sensor has stuck, and each outlasts the one before:
// - `frozen_run` is the evidence. It counts the frozen readings at the present value, and any
//   change of value ends it.
// - The cause `stuck` is the judgment, given when that run reaches the limit. It stays after a
//   change of value, until the sensor returns or is found to have strayed.
// - `stuck_value` is what the instrument read when it was last found stuck. It stays whatever the
//   cause becomes, until the sensor returns, and no agreeing run can begin with it.
import ./inputs { Policy }
import ./overlap { Quantity }

pub type Cause =
  | silent
  | stuck
  | strayed
  // It was put back, replaced or added, and is judged like one that only fell silent.
  | untried

// Why a sensor is set aside, and how many agreeing readings in a row it has given since.
pub data Exclusion { cause: Cause, agreeing_run: Size = 0 }

// The running record of a sensor.
pub data Health {
  // This is none while the sensor is trusted, and stays so if it's then taken out of service.
  exclusion: Exclusion? = none,
  // Readings that missed the fused range: in all, and since the last one that agreed.
  disagreements: Size = 0,
  disagreeing_run: Size = 0,
  // Readings that were frozen while the others moved: in all, and since the value last changed.
  frozen: Size = 0,
  frozen_run: Size = 0,
  // While this is true, no reading or vote changes the rest.
  is_out_of_service: Bool = false,
  // This is added to the value of each reading as it's recorded.
  correction: Quantity = 0,
}

// The stuck value is kept apart from Health, which callers see. It's a raw value.
pub type Standing {
  pub readonly health: Health = Health {},
  pub readonly stuck_value: Quantity? = none,
}
  // Nothing is held against a sensor once it's trusted.
  claim if @health.exclusion is none { @stuck_value is none }

// What a vote finds of a sensor's latest reading, in which the instrument gave `raw`.
pub data Finding { raw: Quantity, fit: Fit, is_frozen: Bool = false }

pub type Fit =
  | agrees
  | disagrees
  // It doesn't agree, but there is no fused value to blame it by.
  | unconfirmed

pub fn Standing.trusted() -> Standing { Standing {} }

pub fn Standing.untried() -> Standing {
  Standing { health: Health { exclusion: Exclusion { cause: :untried } } }
}

pub fn Standing.is_trusted(self) -> Bool { @health.exclusion is none }

// Whether it's set aside for what it said, and not just for saying nothing or being untried.
pub fn Standing.is_discredited(self) -> Bool {
  @health.exclusion is some(exclusion) and exclusion.cause is :stuck | :strayed
}

pub fn Standing.has_run(self) -> Bool {
  @health.exclusion is some(exclusion) and exclusion.agreeing_run > 0
}

pub fn Standing.take_out(edit self) { @health.is_out_of_service = true }

pub fn Standing.put_back(edit self) {
  @health.is_out_of_service = false
  @set_aside(:untried)
}

pub fn Standing.correct(edit self, correction: Quantity) { @health.correction = correction }

pub fn Standing.note_change_of_value(edit self) { @health.frozen_run = 0 }

pub fn Standing.note_silence(edit self) { @set_aside(:silent) }

pub fn Standing.break_run(edit self) {
  if edit @health.exclusion is some(exclusion) { exclusion.agreeing_run = 0 }
}

pub fn Standing.note_finding(edit self, finding: Finding, policy: Policy) {
  if finding.fit == :agrees { @health.disagreeing_run = 0 }

  // Freezing is counted before disagreement, which has to know whether the sensor is now stuck.
  if finding.is_frozen { @count_frozen(finding.raw, policy) }
  if finding.fit == :disagrees { @count_disagreement(policy) }

  if finding.fit == :agrees and not finding.is_frozen {
    @extend_run(finding.raw, policy)
  } else {
    @break_run()
  }
}

fn Standing.count_frozen(edit self, raw: Quantity, policy: Policy) {
  @health.frozen += 1
  @health.frozen_run += 1
  if @has_reached_stuck_limit(policy) {
    @health.exclusion = Exclusion { cause: :stuck }
    @stuck_value = raw
  }
}

// A stuck sensor soon strays too, but being stuck says more about what's wrong with it.
fn Standing.count_disagreement(edit self, policy: Policy) {
  @health.disagreements += 1
  @health.disagreeing_run += 1
  if @health.disagreeing_run >= policy.stray_limit and not @has_reached_stuck_limit(policy) {
    @health.exclusion = Exclusion { cause: :strayed }
  }
}

fn Standing.extend_run(edit self, raw: Quantity, policy: Policy) {
  edit exclusion = @health.exclusion else return

  // A stuck sensor is right now and then by chance, so it takes another value to begin its run.
  if exclusion.agreeing_run == 0 and @stuck_value == raw { return }
  exclusion.agreeing_run += 1
  if exclusion.agreeing_run >= policy.recovery_run {
    @stuck_value = none
    @health.exclusion = none
  }
}

// An earlier cause stands, or a discredited sensor could clear its name by falling silent, or by
// going out and back.
fn Standing.set_aside(edit self, cause: Cause) {
  @health.exclusion = Exclusion { cause: @health.exclusion?.cause else cause }
}

fn Standing.has_reached_stuck_limit(self, policy: Policy) -> Bool {
  @health.frozen_run >= policy.stuck_limit
}
