// What a vote must never do to its users. These are worded in terms of the readings alone, so that
// they would catch a mistake in the rules for choosing a benchmark.
import ./benchmark { Benchmark }
import ./inputs { Policy }
import ./overlap { Quantity }
import ./sensor { Sensor, has_new_reading, is_fresh }
import ./verdict { is_credible, reaches }

part proofs/harm

// `sensors` are all of the voter's, as they were when the vote began.
pub spec fn is_unharmed(
  before: Sensor,
  after: Sensor,
  sensors: [Sensor],
  policy: Policy,
  now: Moment,
) -> Bool {
  is_confirmed_by_others(before, after, sensors, policy, now)
    and spares_the_right(before, after, sensors, policy, now)
    and takes_two_to_freeze(before, after, sensors, policy, now)
    and lets_the_right_return(before, after, sensors, policy, now)
}

// No sensor gets closer to returning on its own word. One that is untried or only fell silent has
// to overlap a quorum of fresh sensors, counting itself. Any other has to overlap a credible one.
spec fn is_confirmed_by_others(
  before: Sensor,
  after: Sensor,
  sensors: [Sensor],
  policy: Policy,
  now: Moment,
) -> Bool {
  was = before.health().exclusion else return true
  if after.health().exclusion is some(out) and out.agreeing_run <= was.agreeing_run { return true }
  sample = before.latest else return false
  if was.cause is :silent | :untried {
    sensors.count(other => reaches(other, sample.range, policy, now)) >= policy.quorum
  } else {
    any other in sensors {
      is_credible(other, policy, now) and reaches(other, sample.range, policy, now)
    }
  }
}

// While every fresh sensor is right, none of them is blamed.
spec fn spares_the_right(
  before: Sensor,
  after: Sensor,
  sensors: [Sensor],
  policy: Policy,
  now: Moment,
) -> Bool {
  every truth: Quantity {
    if all_are_right(sensors, truth, policy, now) {
      after.health().disagreements == before.health().disagreements
        and after.health().disagreeing_run <= before.health().disagreeing_run
        and if after.health().exclusion?.cause == :strayed {
          before.health().exclusion?.cause == :strayed
        }
    }
  }
}

// Two sensors can't show which of them is wrong. So if there is a third, and one sensor's word
// isn't enough for a value, it isn't enough to count a reading as frozen either.
spec fn takes_two_to_freeze(
  before: Sensor,
  after: Sensor,
  sensors: [Sensor],
  policy: Policy,
  now: Moment,
) -> Bool {
  if sensors.size >= 3 and policy.quorum > 1 and after.health().frozen != before.health().frozen {
    sensors.count(other => speaks_against(other, before, policy, now)) >= 2
  }
}

// Whether it's another sensor, which has a say and is more than `movement` from a reading that the
// judged one saw it give.
pub spec fn speaks_against(other: Sensor, judged: Sensor, policy: Policy, now: Moment) -> Bool {
  other.name != judged.name
    and other.health().exclusion is none
    and is_fresh(other, policy, now)
    and other.latest is some(sample)
    and judged.baseline(other.name) is some(earlier)
    and (sample.raw.units - earlier.units).abs() > policy.movement.units
}

// Sensors that are all right aren't locked out. Unless it's frozen or stuck, each one's new reading
// brings it back or leaves it with a run, which is one longer if its new readings all lie where the
// fresh sensors have been. The value at which it was found stuck can only add to a run.
spec fn lets_the_right_return(
  before: Sensor,
  after: Sensor,
  sensors: [Sensor],
  policy: Policy,
  now: Moment,
) -> Bool {
  was = before.health().exclusion else return true
  out = after.health().exclusion else return true
  if could_agree(sensors, policy, now)
      and has_new_reading(before, policy, now)
      and after.health().frozen == before.health().frozen
      and after.health().frozen_run < policy.stuck_limit {
    can_begin = before.latest?.raw != before.standing.stuck_value
    (if can_begin { out.agreeing_run >= 1 })
      and if keeps_with_others(before, sensors, policy, now)
          and (can_begin or was.agreeing_run > 0) {
            out.agreeing_run == was.agreeing_run + 1
          }
  }
}

pub spec fn keeps_with_others(
  judged: Sensor,
  sensors: [Sensor],
  policy: Policy,
  now: Moment,
) -> Bool {
  every other in sensors {
    if is_fresh(other, policy, now) and other.trail is some(trail) { judged.keeps_to(trail) }
  }
}

// Whether a quorum of sensors is fresh, they're all right, and one of them is credible.
pub spec fn could_agree(sensors: [Sensor], policy: Policy, now: Moment) -> Bool {
  sensors.count(each => is_fresh(each, policy, now)) >= policy.quorum
    and (any each in sensors { is_credible(each, policy, now) })
    and any truth: Quantity { all_are_right(sensors, truth, policy, now) }
}

pub spec fn all_are_right(sensors: [Sensor], truth: Quantity, policy: Policy, now: Moment) -> Bool {
  every each in sensors {
    if is_fresh(each, policy, now) {
      each.latest is some(sample) and sample.range.low <= truth <= sample.range.high
    }
  }
}
