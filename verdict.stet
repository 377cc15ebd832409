// Works out what the sensors say as they stand, without changing any of them.
import ./benchmark { Benchmark, Course, Target }
import ./harm
import ./inputs { Policy }
import ./overlap { Quantity, Range, best_overlaps }
import ./sensor { Sample, Sensor, has_distinct_witnesses, is_fresh, meet }
import ./standing { Cause }
import ./stillness { Panel, Witness }

part proofs/verdict

// Each sensor is in just one of the two lists, in the order in which the voter was given them.
pub data Verdict { outcome: Outcome, supporters: List<Text>, left_out: List<LeftOut> }

pub type Outcome =
  // The range is what the supporters' ranges have in common, and the value is its middle.
  | fused(value: Quantity, range: Range)
  // Separate ranges have the most support. They're listed from the lowest up.
  | conflict(List<Camp>)
  | no_quorum

// One side of a conflict. A sensor with a wide tolerance can be in several.
pub data Camp { range: Range, sensors: List<Text> }

pub data LeftOut { sensor: Text, reason: Reason }

pub type Reason =
  | no_reading
  // It has no vote until it has given this many more agreeing readings in a row.
  | set_aside(cause: Cause, readings_needed: Int)
  // It voted, but its range misses the fused one.
  | outvoted
  // It voted, but there was a conflict or no quorum.
  | no_agreement
  // This is given in place of any other reason.
  | out_of_service

Reason is Shown {
  fn text(self) -> Text {
    match self {
      :no_reading => "has given no reading"
      :set_aside(cause, needed) => {
        "set aside as {cause.name}, needs {needed.with_noun("agreeing reading", "agreeing readings")}"
      }
      :outvoted => "outvoted"
      :no_agreement => "has no agreement to support"
      :out_of_service => "out of service"
    }
  }
}

pub fn decide(sensors: [Sensor], policy: Policy, now: Moment) -> Verdict {
  claim is_right_verdict(result, sensors, policy, now)

  outcome = tally(sensors, policy, now)
  var supporters = List<Text>(), left_out = List<LeftOut>()
  for at, sensor in sensors {
    invariant accounts_for_all(
      Verdict { outcome, supporters, left_out },
      sensors[..at],
      policy,
      now,
    )

    match reason_to_leave_out(sensor, outcome, policy, now) {
      some(reason) => left_out.push(LeftOut { sensor: sensor.name, reason })
      none => supporters.push(sensor.name)
    }
  }

  Verdict { outcome, supporters, left_out }
}

// Chooses what new readings are judged against, which is the fused range if there is one.
pub fn choose_benchmark(sensors: [Sensor], policy: Policy, now: Moment) -> Benchmark {
  claim is_right_benchmark(result, sensors, policy, now)
  claim if have_distinct_names(sensors) { has_distinct_witnesses(result) }
  claim if harm.could_agree(sensors, policy, now) { result is not :absent }

  if tally(sensors, policy, now) is :fused(value, range) {
    trails = sensors.filter_map(sensor => {
      if votes_for(sensor, value, policy, now) { sensor.trail } else { none }
    })

    prove every sensor in sensors { (sensor.trail is none) == (sensor.latest is none) }
    prove trails.size == backing(sensors, value, policy, now)
    witnesses = sensors.filter_map(sensor => witness(sensor, value, policy, now))
    course = Course { trails, needed: policy.quorum }
    panel = Panel { witnesses, movers_needed: movers_needed(sensors.size, policy) }
    return :fused(Target { range, course }, panel)
  }

  range = provisional_range(sensors, policy, now) else return :absent
  :provisional(Target { range, course: provisional_course(range, sensors, policy, now) })
}

// Two sensors can't show which of them is wrong. So one's word is only taken if there is no third
// to settle it, or if one is enough for a value.
fn movers_needed(sensors: Size, policy: Policy) -> Int {
  if sensors <= 2 or policy.quorum == 1 { 1 } else { 2 }
}

// If the credible sensors are too few for a quorum, it takes every sensor that helps to make one
// up. Otherwise a lone credible one could bear out its own wild reading.
fn provisional_course(range: Range, sensors: [Sensor], policy: Policy, now: Moment) -> Course {
  claim is_provisional_course(result, range, sensors, policy, now)

  credible = sensors.filter_map(sensor => {
    if credible_range(sensor, policy, now) is some(own) and own.has(range.low) {
      sensor.trail
    } else {
      none
    }
  })

  prove credible.size == credit(sensors, range.low, policy, now)
  if credible.size >= policy.quorum { return Course { trails: credible, needed: policy.quorum } }
  trails = sensors.filter_map(sensor => {
    sample = try sensor.fresh_sample(policy, now)
    if sample.range.overlaps(range) { (try sensor.trail).stretched_to(range) } else { none }
  })

  Course { needed: trails.size, trails }
}

// Only supporters are witnesses, so that a wild reading is never taken for movement.
fn witness(sensor: Sensor, fused: Quantity, policy: Policy, now: Moment) -> Witness? {
  sample = try ballot(sensor, policy, now)
  if not sample.range.has(fused) { return none }
  Witness { name: sensor.name, at: sample.at, raw: sample.raw, value: sample.value }
}

// Without this, no sensor could ever return once too few were trusted to give a value. Discredited
// sensors may make up the quorum, but don't choose the range, or two that had gone wrong together
// could vouch for each other.
fn provisional_range(sensors: [Sensor], policy: Policy, now: Moment) -> Range? {
  claim if result is some(range) { is_provisional_range(range, sensors, policy, now) }
  claim if result is none { has_no_provisional_range(sensors, policy, now) }
  claim if harm.could_agree(sensors, policy, now) { result is not none }

  credible = credible_ranges(sensors, policy, now)
  best = best_overlaps(credible)
  prove every point: Quantity {
    is_most_credible(sensors, point, policy, now) == overlap.is_peak(credible, point)
  }

  prove if best.size > 1 {
    any sensor in sensors {
      vouches_for(sensor, best[0].low, policy, now)
        and not vouches_for(sensor, best[1].low, policy, now)
    }
  }

  prove if harm.could_agree(sensors, policy, now) {
    best.size == 1 and every each in sensors {
      if is_fresh(each, policy, now) { reaches(each, best[0], policy, now) }
    }
  } by {
    truth_is_most_credible(sensors, policy, now)
  }

  [range] = best else return none
  backers = sensors.count(sensor => {
    sensor.fresh_sample(policy, now) is some(sample) and sample.range.overlaps(range)
  })

  if backers >= policy.quorum { range } else { none }
}

fn credible_ranges(sensors: [Sensor], policy: Policy, now: Moment) -> List<Range> {
  claim every point: Quantity {
    overlap.depth(result, point) == credit(sensors, point, policy, now)
  }

  claim every sensor in sensors {
    if is_credible(sensor, policy, now) and sensor.latest is some(sample) {
      result.has(sample.range)
    }
  }

  claim every range in result {
    any sensor in sensors {
      is_credible(sensor, policy, now) and sensor.latest?.range == range
    }
  }

  sensors.filter_map(sensor => credible_range(sensor, policy, now))
}

fn credible_range(sensor: Sensor, policy: Policy, now: Moment) -> Range? {
  if sensor.standing.is_discredited() { none } else { sensor.fresh_sample(policy, now)?.range }
}

fn tally(sensors: [Sensor], policy: Policy, now: Moment) -> Outcome {
  claim is_right_outcome(result, sensors, policy, now)

  ranges = ballot_ranges(sensors, policy, now)
  best = best_overlaps(ranges)
  prove every point: Quantity {
    leads(sensors, point, policy, now) == overlap.is_peak(ranges, point)
  }

  if best.size > 1 {
    prove every range in best { backs_all_or_none(sensors, range, policy, now) }
    prove any sensor in sensors {
      backs(sensor, best[0].low, policy, now) and not backs(sensor, best[1].low, policy, now)
    }

    prove leads(sensors, best[0].low, policy, now) and leads(sensors, best[1].low, policy, now)
    return :conflict(best.map(range => camp_at(range, sensors, policy, now)))
  }

  range = best.first() else return :no_quorum
  value = range.middle()
  if overlap.support(ranges, value) >= policy.quorum { :fused(value, range) } else { :no_quorum }
}

fn ballot_ranges(sensors: [Sensor], policy: Policy, now: Moment) -> List<Range> {
  claim every point: Quantity {
    overlap.depth(result, point) == backing(sensors, point, policy, now)
  }

  claim every sensor in sensors {
    if ballot(sensor, policy, now) is some(sample) { result.has(sample.range) }
  }

  claim every range in result {
    any sensor in sensors { ballot(sensor, policy, now)?.range == range }
  }

  sensors.filter_map(sensor => ballot(sensor, policy, now)?.range)
}

// The reading that a sensor votes with, if it has a vote.
fn ballot(sensor: Sensor, policy: Policy, now: Moment) -> Sample? {
  if sensor.standing.is_trusted() { sensor.fresh_sample(policy, now) } else { none }
}

fn votes_for(sensor: Sensor, point: Quantity, policy: Policy, now: Moment) -> Bool {
  ballot(sensor, policy, now) is some(sample) and sample.range.has(point)
}

fn camp_at(range: Range, sensors: [Sensor], policy: Policy, now: Moment) -> Camp {
  claim result.range == range and result.sensors == names_behind(sensors, range.low, policy, now)

  Camp {
    range,
    sensors: sensors.filter_map(sensor => {
      if votes_for(sensor, range.low, policy, now) { sensor.name } else { none }
    }),
  }
}

fn reason_to_leave_out(sensor: Sensor, outcome: Outcome, policy: Policy, now: Moment) -> Reason? {
  health = sensor.standing.health
  if health.is_out_of_service { return :out_of_service }
  if health.exclusion is some(exclusion) {
    return :set_aside(exclusion.cause, policy.recovery_run - exclusion.agreeing_run)
  }

  if sensor.latest is none { return :no_reading }
  :fused(value, _) = outcome else return :no_agreement
  if votes_for(sensor, value, policy, now) { none } else { :outvoted }
}

// The rules that a verdict is proved to keep. They call none of the code above.

pub spec fn is_right_verdict(
  verdict: Verdict,
  sensors: [Sensor],
  policy: Policy,
  now: Moment,
) -> Bool {
  is_right_outcome(verdict.outcome, sensors, policy, now)
    and accounts_for_all(verdict, sensors, policy, now)
    and gives_true_reasons(verdict, sensors, policy)
}

// Whether the sensor is trusted and fresh, and its range holds the point.
pub spec fn backs(sensor: Sensor, point: Quantity, policy: Policy, now: Moment) -> Bool {
  sensor.health().exclusion is none
    and sensor.latest is some(sample)
    and 0s <= now - sample.at <= policy.max_age
    and sample.range.low <= point <= sample.range.high
}

pub spec fn backing(sensors: [Sensor], point: Quantity, policy: Policy, now: Moment) -> Int {
  sensors.count(sensor => backs(sensor, point, policy, now))
}

// Whether some sensor backs the point, and no other point has more backing.
pub spec fn leads(sensors: [Sensor], point: Quantity, policy: Policy, now: Moment) -> Bool {
  backing(sensors, point, policy, now) > 0 and every other: Quantity {
    backing(sensors, other, policy, now) <= backing(sensors, point, policy, now)
  }
}

spec fn is_right_outcome(outcome: Outcome, sensors: [Sensor], policy: Policy, now: Moment) -> Bool {
  match outcome {
    :fused(value, range) => is_fused_range(range, sensors, policy, now)
      and range.low <= value <= range.high
      and value.units == (range.low.units + range.high.units).floor_div(2)
      and backing(sensors, value, policy, now) >= policy.quorum
    :conflict(camps) => camps.size >= 2
      and not has_no_tie(sensors, policy, now)
      and (every camp in camps { names_its_backers(camp, sensors, policy, now) })
      and (every i in 1..camps.size { are_rivals(camps[i - 1], camps[i], sensors, policy, now) })
      and every point: Quantity {
        leads(sensors, point, policy, now)
          == any camp in camps { camp.range.low <= point <= camp.range.high }
      }
    :no_quorum => has_no_tie(sensors, policy, now)
      and every point: Quantity { backing(sensors, point, policy, now) < policy.quorum }
  }
}

// Whether the range is made of just the leading points, and one quorum is behind all of them.
pub spec fn is_fused_range(range: Range, sensors: [Sensor], policy: Policy, now: Moment) -> Bool {
  backing(sensors, range.low, policy, now) >= policy.quorum
    and has_no_tie(sensors, policy, now)
    and every point: Quantity {
      leads(sensors, point, policy, now) == (range.low <= point <= range.high)
    }
}

// Whether the camp names the sensors that back all of its range, and no other backs any of it.
spec fn names_its_backers(camp: Camp, sensors: [Sensor], policy: Policy, now: Moment) -> Bool {
  camp.sensors == names_behind(sensors, camp.range.low, policy, now)
    and backs_all_or_none(sensors, camp.range, policy, now)
}

spec fn names_behind(sensors: [Sensor], point: Quantity, policy: Policy, now: Moment) -> [Text] {
  sensors.filter(sensor => backs(sensor, point, policy, now)).map(sensor => sensor.name)
}

spec fn backs_all_or_none(sensors: [Sensor], range: Range, policy: Policy, now: Moment) -> Bool {
  every sensor in sensors {
    every point: Quantity {
      if range.low <= point <= range.high {
        backs(sensor, point, policy, now) == backs(sensor, range.low, policy, now)
      }
    }
  }
}

// Whether the camps are in order, and aren't two pieces of one overlap.
spec fn are_rivals(
  lower: Camp,
  upper: Camp,
  sensors: [Sensor],
  policy: Policy,
  now: Moment,
) -> Bool {
  lower.range.high < upper.range.low and any sensor in sensors {
    backs(sensor, lower.range.low, policy, now) and not backs(sensor, upper.range.low, policy, now)
  }
}

// Whether the same sensors are behind all of the leading points.
pub spec fn has_no_tie(sensors: [Sensor], policy: Policy, now: Moment) -> Bool {
  every a: Quantity {
    every b: Quantity {
      if leads(sensors, a, policy, now) and leads(sensors, b, policy, now) {
        every sensor in sensors {
          backs(sensor, a, policy, now) == backs(sensor, b, policy, now)
        }
      }
    }
  }
}

// Whatever the truth is, it takes a quorum of wrong sensors, all of them fresh and trusted, to
// produce a value that no right one would accept.
pub spec fn resists_faults(
  value: Quantity,
  sensors: [Sensor],
  policy: Policy,
  now: Moment,
) -> Bool {
  every truth: Quantity {
    if sensors.count(sensor => is_wrong(sensor, truth, policy, now)) < policy.quorum {
      any sensor in sensors {
        backs(sensor, value, policy, now) and backs(sensor, truth, policy, now)
      }
    }
  }
}

// Whether it has a say, and its range misses the truth.
spec fn is_wrong(sensor: Sensor, truth: Quantity, policy: Policy, now: Moment) -> Bool {
  sensor.health().exclusion is none
    and is_fresh(sensor, policy, now)
    and not backs(sensor, truth, policy, now)
}

pub spec fn supports(sensor: Sensor, outcome: Outcome, policy: Policy, now: Moment) -> Bool {
  outcome is :fused(value, _) and backs(sensor, value, policy, now)
}

// Whether the supporters are just the sensors that back the value, and the rest are left out.
spec fn accounts_for_all(verdict: Verdict, sensors: [Sensor], policy: Policy, now: Moment) -> Bool {
  verdict.supporters
      == sensors
        .filter(sensor => supports(sensor, verdict.outcome, policy, now))
        .map(sensor => sensor.name)
    and verdict.left_out.map(each => each.sensor)
      == sensors
        .filter(sensor => not supports(sensor, verdict.outcome, policy, now))
        .map(sensor => sensor.name)
}

spec fn gives_true_reasons(verdict: Verdict, sensors: [Sensor], policy: Policy) -> Bool {
  every entry in verdict.left_out {
    any sensor in sensors {
      sensor.name == entry.sensor and is_true_of(entry.reason, sensor, verdict.outcome, policy)
    }
  }
}

spec fn is_true_of(reason: Reason, sensor: Sensor, outcome: Outcome, policy: Policy) -> Bool {
  is_in_service = not sensor.health().is_out_of_service
  is_trusted = is_in_service and sensor.health().exclusion is none
  could_vote = is_trusted and sensor.latest is not none
  match reason {
    :out_of_service => not is_in_service
    :no_reading => is_trusted and sensor.latest is none
    :set_aside(cause, needed) => is_in_service
      and sensor.health().exclusion is some(exclusion)
      and exclusion.cause == cause
      and exclusion.agreeing_run + needed == policy.recovery_run
    :outvoted => could_vote and outcome is :fused(..)
    :no_agreement => could_vote and outcome is not :fused(..)
  }
}

// The rules for what a vote's new readings are judged against.

pub spec fn is_right_benchmark(
  benchmark: Benchmark,
  sensors: [Sensor],
  policy: Policy,
  now: Moment,
) -> Bool {
  has_value = has_no_tie(sensors, policy, now)
    and any point: Quantity { backing(sensors, point, policy, now) >= policy.quorum }
  match benchmark {
    :fused(Target { range, course }, panel) => is_fused_range(range, sensors, policy, now)
      and course.needed == policy.quorum
      and course.trails.size >= course.needed
      and course.trails == sensors.filter_map(sensor => {
        if backs(sensor, range.low, policy, now) { sensor.trail } else { none }
      })
      and panel.witnesses == readings_behind(sensors, range.low, policy, now)
      and panel.movers_needed == (if sensors.size >= 3 and policy.quorum > 1 { 2 } else { 1 })
    :provisional(Target { range, course }) => not has_value
      and is_provisional_range(range, sensors, policy, now)
      and is_provisional_course(course, range, sensors, policy, now)
    :absent => not has_value and has_no_provisional_range(sensors, policy, now)
  }
}

pub spec fn have_distinct_names(sensors: [Sensor]) -> Bool {
  every i in 0..sensors.size {
    every j in 0..i { sensors[i].name != sensors[j].name }
  }
}

spec fn readings_behind(
  sensors: [Sensor],
  point: Quantity,
  policy: Policy,
  now: Moment,
) -> [Witness] {
  sensors.filter_map(sensor => {
    if backs(sensor, point, policy, now) and sensor.latest is some(sample) {
      Witness { name: sensor.name, at: sample.at, raw: sample.raw, value: sample.value }
    } else {
      none
    }
  })
}

// Whether the range is made of just the points that the most credible sensors vouch for, the same
// ones vouch for all of it, and a quorum of fresh sensors overlaps it.
spec fn is_provisional_range(range: Range, sensors: [Sensor], policy: Policy, now: Moment) -> Bool {
  is_most_credible(sensors, range.low, policy, now)
    and is_most_credible(sensors, range.high, policy, now)
    and (every point: Quantity {
      is_most_credible(sensors, point, policy, now) == (range.low <= point <= range.high)
    })
    and (every sensor in sensors {
      every point: Quantity {
        if range.low <= point <= range.high {
          vouches_for(sensor, point, policy, now) == vouches_for(sensor, range.low, policy, now)
        }
      }
    })
    and sensors.count(sensor => reaches(sensor, range, policy, now)) >= policy.quorum
}

// It takes a quorum of the credible sensors that vouch for the range. If there are too few, it
// takes all of the fresh sensors that overlap the range, which counts as part of each one's trail.
spec fn is_provisional_course(
  course: Course,
  range: Range,
  sensors: [Sensor],
  policy: Policy,
  now: Moment,
) -> Bool {
  if course.trails.size < course.needed { return false }
  if credit(sensors, range.low, policy, now) >= policy.quorum {
    course.needed == policy.quorum
      and course.trails == sensors.filter_map(sensor => {
        if vouches_for(sensor, range.low, policy, now) { sensor.trail } else { none }
      })
  } else {
    course.needed == course.trails.size
      and course.trails == sensors.filter_map(sensor => {
        if reaches(sensor, range, policy, now) and sensor.trail is some(trail) {
          Range { low: min(trail.low, range.low), high: max(trail.high, range.high) }
        } else {
          none
        }
      })
  }
}

spec fn has_no_provisional_range(sensors: [Sensor], policy: Policy, now: Moment) -> Bool {
  every range: Range { not is_provisional_range(range, sensors, policy, now) }
}

// Whether the sensor is fresh, and is trusted, is untried or has only been silent.
pub spec fn is_credible(sensor: Sensor, policy: Policy, now: Moment) -> Bool {
  is_fresh(sensor, policy, now)
    and if sensor.health().exclusion is some(exclusion) { exclusion.cause is :silent | :untried }
}

spec fn vouches_for(sensor: Sensor, point: Quantity, policy: Policy, now: Moment) -> Bool {
  is_credible(sensor, policy, now)
    and sensor.latest is some(sample)
    and sample.range.low <= point <= sample.range.high
}

spec fn credit(sensors: [Sensor], point: Quantity, policy: Policy, now: Moment) -> Int {
  sensors.count(sensor => vouches_for(sensor, point, policy, now))
}

spec fn is_most_credible(sensors: [Sensor], point: Quantity, policy: Policy, now: Moment) -> Bool {
  credit(sensors, point, policy, now) > 0 and every other: Quantity {
    credit(sensors, other, policy, now) <= credit(sensors, point, policy, now)
  }
}

// Whether the sensor is fresh, and its range overlaps this one.
pub spec fn reaches(sensor: Sensor, range: Range, policy: Policy, now: Moment) -> Bool {
  is_fresh(sensor, policy, now) and sensor.latest is some(sample) and meet(sample.range, range)
}
