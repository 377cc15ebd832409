// The record that is kept of one sensor, and the rules for changing it.
import ./overlap { Quantity, Range }

pub data Policy {
  // How many fresh, trusted sensors have to overlap for there to be a value.
  quorum: Int where it >= 1,
  // A reading is fresh up to and including this age.
  max_age: Duration where it >= 0s,
}

// Says that at the time `at`, the quantity was within `tolerance` of `value`.
pub data Reading { at: Moment, value: Quantity, tolerance: Quantity }

pub type ReadingError =
  | unknown_sensor
  | negative_tolerance
  | out_of_range
  | from_the_future
  | not_newer

ReadingError is Shown {
  fn text(self) -> Text {
    match self {
      :unknown_sensor => "there is no sensor of that name"
      :negative_tolerance => "the tolerance is negative"
      :out_of_range => "the value, give or take its tolerance, doesn't fit in a Quantity"
      :from_the_future => "the reading is dated in the future"
      :not_newer => "the reading is no newer than the sensor's last one"
    }
  }
}

// A reading that was accepted.
pub data Sample { at: Moment, value: Quantity, range: Range }

pub type Sensor { pub readonly name: Text, pub readonly latest: Sample? = none }

pub fn Sensor.new(name: Str) -> Sensor { Sensor { name } }

pub fn Sensor.record(edit self, reading: Reading, now: Moment) fails ReadingError {
  if reading.tolerance < 0 { fail :negative_tolerance }
  low = reading.value.checked_sub(reading.tolerance) else fail :out_of_range
  high = reading.value.checked_add(reading.tolerance) else fail :out_of_range
  if reading.at > now { fail :from_the_future }

  // If the clock has been set back to before the last reading, that reading gives way. Otherwise
  // one wrong date would shut the sensor out until that date came.
  if @latest is some(last) and reading.at <= last.at <= now { fail :not_newer }
  @latest = Sample { at: reading.at, value: reading.value, range: Range { low, high } }
}

pub fn Sensor.fresh_sample(self, policy: Policy, now: Moment) -> Sample? {
  sample = try @latest
  if 0s <= now - sample.at <= policy.max_age { sample } else { none }
}
