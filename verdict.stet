// Works out what the sensors say as they stand, without changing any of them.
import ./overlap { Quantity, Range, best_overlaps }
import ./sensor { Benchmark, Cause, Policy, Sample, Sensor }
import ./stillness { Witness }

// Each sensor is in just one of the two lists, in the order in which the voter was given them.
pub data Verdict { outcome: Outcome, supporters: List<Text>, left_out: List<LeftOut> }

pub type Outcome =
  // The range is what the supporters' ranges have in common, and the value is its middle.
  | fused(value: Quantity, range: Range)
  // Separate ranges have the most support. They're listed from the lowest up.
  | conflict(List<Camp>)
  | no_quorum

// One side of a conflict. A sensor with a wide tolerance can be in several.
pub data Camp { range: Range, sensors: List<Text> }

pub data LeftOut { sensor: Text, reason: Reason }

pub type Reason =
  | no_reading
  // It has no vote until it has given this many more agreeing readings in a row.
  | set_aside(cause: Cause, readings_needed: Int)
  // It voted, but its range misses the fused one.
  | outvoted
  // It voted, but there was a conflict or no quorum.
  | no_agreement

Reason is Shown {
  fn text(self) -> Text {
    match self {
      :no_reading => "has given no reading"
      :set_aside(cause, needed) => {
        "set aside as {cause.name}, needs {needed.with_noun("agreeing reading", "agreeing readings")}"
      }
      :outvoted => "outvoted"
      :no_agreement => "has no agreement to support"
    }
  }
}

pub fn decide(sensors: [Sensor], policy: Policy, now: Moment) -> Verdict {
  outcome = tally(sensors, policy, now)
  var supporters = List<Text>(), left_out = List<LeftOut>()
  for sensor in sensors {
    match reason_to_leave_out(sensor, outcome, policy, now) {
      some(reason) => left_out.push(LeftOut { sensor: sensor.name, reason })
      none => supporters.push(sensor.name)
    }
  }

  Verdict { outcome, supporters, left_out }
}

// Chooses what new readings are judged against, which is the fused range if there is one.
pub fn benchmark(sensors: [Sensor], policy: Policy, now: Moment) -> Benchmark {
  if tally(sensors, policy, now) is :fused(value, range) {
    return :fused(range, sensors.filter_map(sensor => witness(sensor, value, policy, now)))
  }

  if provisional_range(sensors, policy, now) is some(range) { :provisional(range) } else { :absent }
}

// Only supporters are witnesses, so that a wild reading is never taken for movement.
fn witness(sensor: Sensor, fused: Quantity, policy: Policy, now: Moment) -> Witness? {
  sample = try ballot(sensor, policy, now)
  if not sample.range.has(fused) { return none }
  Witness { name: sensor.name, at: sample.at, value: sample.value }
}

// Without this, no sensor could ever return once too few were trusted to give a value. Discredited
// sensors may make up the quorum, but don't choose the range, or two that had gone wrong together
// could vouch for each other.
fn provisional_range(sensors: [Sensor], policy: Policy, now: Moment) -> Range? {
  credible = sensors.filter_map(sensor => {
    if sensor.is_discredited() { none } else { sensor.fresh_sample(policy, now)?.range }
  })

  [range] = best_overlaps(credible) else return none
  backers = sensors.count(sensor => {
    sensor.fresh_sample(policy, now) is some(sample) and sample.range.overlaps(range)
  })

  if backers >= policy.quorum { range } else { none }
}

fn tally(sensors: [Sensor], policy: Policy, now: Moment) -> Outcome {
  ranges = sensors.filter_map(sensor => ballot(sensor, policy, now)?.range)
  best = best_overlaps(ranges)
  if best.size > 1 {
    return :conflict(best.map(range => camp_at(range, sensors, policy, now)))
  }

  range = best.first() else return :no_quorum
  value = range.middle()
  if overlap.support(ranges, value) >= policy.quorum { :fused(value, range) } else { :no_quorum }
}

// The reading that a sensor votes with, if it has a vote.
fn ballot(sensor: Sensor, policy: Policy, now: Moment) -> Sample? {
  if sensor.is_trusted() { sensor.fresh_sample(policy, now) } else { none }
}

fn votes_for(sensor: Sensor, point: Quantity, policy: Policy, now: Moment) -> Bool {
  ballot(sensor, policy, now) is some(sample) and sample.range.has(point)
}

fn camp_at(range: Range, sensors: [Sensor], policy: Policy, now: Moment) -> Camp {
  Camp {
    range,
    sensors: sensors.filter_map(sensor => {
      if votes_for(sensor, range.low, policy, now) { sensor.name } else { none }
    }),
  }
}

fn reason_to_leave_out(sensor: Sensor, outcome: Outcome, policy: Policy, now: Moment) -> Reason? {
  if sensor.health.exclusion is some(exclusion) {
    return :set_aside(exclusion.cause, policy.recovery_run - exclusion.agreeing_run)
  }

  if sensor.latest is none { return :no_reading }
  :fused(value, _) = outcome else return :no_agreement
  if votes_for(sensor, value, policy, now) { none } else { :outvoted }
}
