// What a vote is proved to do to a sensor.
part of sensor

// Each part fixes some of the sensor's fields, and no two fix the same one.
pub spec fn is_rightly_judged(
  before: Sensor,
  after: Sensor,
  benchmark: Benchmark,
  policy: Policy,
  now: Moment,
) -> Bool {
  has_used_up_readings(before, after)
    and keeps_what_was_given(before, after)
    and has_right_counts(before, after, benchmark, policy, now)
    and has_right_baselines(before, after, benchmark, policy, now)
    and has_right_exclusion(before, after, benchmark, policy, now)
    and has_right_stuck_value(before, after, benchmark, policy, now)
}

// No reading is left for a later vote to count again, and the trail starts afresh.
spec fn has_used_up_readings(before: Sensor, after: Sensor) -> Bool {
  after.unjudged is none and after.trail == before.latest?.range
}

// A vote changes nothing that a caller gave.
spec fn keeps_what_was_given(before: Sensor, after: Sensor) -> Bool {
  after.name == before.name
    and after.latest == before.latest
    and after.withdrawn == before.withdrawn
    and after.health().is_out_of_service == before.health().is_out_of_service
    and after.health().correction == before.health().correction
}

// A new reading adds one to the disagreements if it misses the fused range, and one to the frozen
// readings if the others have moved. One that overlaps the benchmark ends a run of disagreements.
spec fn has_right_counts(
  before: Sensor,
  after: Sensor,
  benchmark: Benchmark,
  policy: Policy,
  now: Moment,
) -> Bool {
  missed = if misses(before, benchmark, policy, now) { 1 } else { 0 }
  froze = if freezes(before, benchmark, policy, now) { 1 } else { 0 }
  after.health().disagreements == before.health().disagreements + missed
    and after.health().disagreeing_run
      == (if hits(before, benchmark, policy, now) {
        0
      } else {
        before.health().disagreeing_run + missed
      })
    and after.health().frozen == before.health().frozen + froze
    and after.health().frozen_run == before.health().frozen_run + froze
}

// It only notes where the others are if it has a new reading, and there is a fused value.
spec fn has_right_baselines(
  before: Sensor,
  after: Sensor,
  benchmark: Benchmark,
  policy: Policy,
  now: Moment,
) -> Bool {
  if has_new_reading(before, policy, now) and benchmark is :fused(_, panel) {
    before.latest is some(sample)
      and stillness.has_observed(
        before.stillness, after.stillness, before.name, sample.value, panel.witnesses,
      )
  } else {
    identical(after.stillness, before.stillness)
  }
}

// Says just when a sensor is set aside, for which cause, and when it returns.
spec fn has_right_exclusion(
  before: Sensor,
  after: Sensor,
  benchmark: Benchmark,
  policy: Policy,
  now: Moment,
) -> Bool {
  exclusion = after.health().exclusion
  if after.health().frozen_run >= policy.stuck_limit {
    return exclusion == Exclusion { cause: :stuck }
  }

  if misses(before, benchmark, policy, now)
      and after.health().disagreeing_run >= policy.stray_limit {
    return exclusion == Exclusion { cause: :strayed }
  }

  if before.latest is not none and not is_fresh(before, policy, now) {
    return exclusion == Exclusion { cause: before.health().exclusion?.cause else :silent }
  }

  was = before.health().exclusion else return exclusion is none
  run = if freezes(before, benchmark, policy, now) {
    0
  } else {
    next_run(before, was.agreeing_run, benchmark)
  }

  match exclusion {
    some(out) => out.cause == was.cause and out.agreeing_run == run and run < policy.recovery_run
    none => run == policy.recovery_run
  }
}

// A sensor keeps its stuck value until it's trusted, or is found stuck again.
spec fn has_right_stuck_value(
  before: Sensor,
  after: Sensor,
  benchmark: Benchmark,
  policy: Policy,
  now: Moment,
) -> Bool {
  if after.health().exclusion is none {
    after.standing.stuck_value is none
  } else if freezes(before, benchmark, policy, now)
      and after.health().frozen_run >= policy.stuck_limit {
    after.standing.stuck_value == before.latest?.raw
  } else {
    after.standing.stuck_value == before.standing.stuck_value
  }
}

// The rules above are written in these terms.

// Whether its latest reading is fresh, and no vote has seen it.
pub spec fn has_new_reading(sensor: Sensor, policy: Policy, now: Moment) -> Bool {
  sensor.unjudged is not none and is_fresh(sensor, policy, now)
}

// Whether it has a new reading that overlaps the benchmark's range.
pub spec fn hits(sensor: Sensor, benchmark: Benchmark, policy: Policy, now: Moment) -> Bool {
  has_new_reading(sensor, policy, now)
    and sensor.latest is some(sample)
    and range_of(benchmark) is some(range)
    and meet(sample.range, range)
}

// Whether there is a fused range, and the sensor has a new reading that doesn't overlap it.
pub spec fn misses(sensor: Sensor, benchmark: Benchmark, policy: Policy, now: Moment) -> Bool {
  has_new_reading(sensor, policy, now)
    and benchmark is :fused(..)
    and not hits(sensor, benchmark, policy, now)
}

// Whether it has a new reading, and enough of the other supporters have moved from the nearest that
// they have come to its value.
pub spec fn freezes(sensor: Sensor, benchmark: Benchmark, policy: Policy, now: Moment) -> Bool {
  has_new_reading(sensor, policy, now)
    and benchmark is :fused(_, panel)
    and sensor.latest is some(sample)
    and stillness.enough_have_moved(
      sensor.stillness, sensor.name, sample.value, panel, policy.movement,
    )
}

pub spec fn range_of(benchmark: Benchmark) -> Range? {
  match benchmark {
    :fused(target, _) | :provisional(target) => target.range
    :absent => none
  }
}

// How long a run is once the sensor's new readings are taken into account, if none is frozen.
spec fn next_run(sensor: Sensor, run: Int, benchmark: Benchmark) -> Int {
  if sensor.unjudged is none { return run }
  sample = sensor.latest else return run
  range = range_of(benchmark) else return 0
  if not meet(sample.range, range) { return 0 }
  if run > 0 and keeps_to_course(sensor, benchmark) { return run + 1 }
  if sensor.standing.stuck_value == sample.raw { 0 } else { 1 }
}

// Whether its new readings keep to enough of the benchmark's trails.
pub spec fn keeps_to_course(sensor: Sensor, benchmark: Benchmark) -> Bool {
  match benchmark {
    :fused(target, _) | :provisional(target) => {
      target.course.trails.count(trail => sensor.keeps_to(trail)) >= target.course.needed
    }
    :absent => false
  }
}

// What a vote relies on. The last two hold of every sensor in a voter, after any call.

pub spec fn has_distinct_witnesses(benchmark: Benchmark) -> Bool {
  if benchmark is :fused(_, panel) { stillness.are_distinct(panel.witnesses) }
}

// A sensor that has reached a limit is set aside with no run to its credit, and one that has
// completed its run isn't set aside.
pub spec fn is_within_limits(health: Health, policy: Policy) -> Bool {
  (if health.frozen_run >= policy.stuck_limit { health.exclusion == Exclusion { cause: :stuck } })
    and (if health.disagreeing_run >= policy.stray_limit {
      health.exclusion is some(out) and out.cause is :stuck | :strayed and out.agreeing_run == 0
    })
    and if health.exclusion is some(out) { out.agreeing_run < policy.recovery_run }
}

// A sensor that is still repeating the value that it was found stuck at has that as its stuck
// value.
pub spec fn knows_stuck_value(sensor: Sensor, policy: Policy) -> Bool {
  if sensor.health().frozen_run >= policy.stuck_limit {
    last_kept(sensor) is some(last) and sensor.standing.stuck_value == last.raw
  }
}
