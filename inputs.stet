// What a caller gives the voter, and why a reading may be refused.
import ./overlap { Quantity }

pub data Policy {
  // How many fresh, trusted sensors have to overlap for there to be a value.
  quorum: Int where it >= 1,
  // A reading is fresh up to and including this age. A sensor whose latest one isn't is silent.
  max_age: Duration where it >= 0s,
  // A repeated value is frozen if most of the others are more than this from the nearest that they
  // have come to it since it was first read. That takes at least two of them, unless the quorum is
  // 1 or there are only two sensors. Set it above the sensors' noise, the coarsest one's step, and
  // the offsets between them.
  movement: Quantity where it >= 0,
  // A sensor is set aside once it has given this many frozen readings without a change of value.
  stuck_limit: Int where it >= 1 = 3,
  // A sensor is set aside once this many of its readings in a row have missed the fused range.
  stray_limit: Int where it >= 1 = 3,
  // A sensor that was set aside returns after this many agreeing readings in a row.
  recovery_run: Int where it >= 1 = 3,
}

// Says that at the time `at`, the quantity was within `tolerance` of `value`.
pub data Reading { at: Moment, value: Quantity, tolerance: Quantity }

pub type ReadingError =
  | unknown_sensor
  | negative_tolerance
  | out_of_range
  | from_the_future
  | not_newer

ReadingError is Shown {
  fn text(self) -> Text {
    match self {
      :unknown_sensor => "there is no sensor of that name"
      :negative_tolerance => "the tolerance is negative"
      :out_of_range => "the value, give or take its tolerance, doesn't fit in a Quantity"
      :from_the_future => "the reading is dated in the future"
      :not_newer => "the reading is no newer than the sensor's last one"
    }
  }
}
