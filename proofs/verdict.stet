// What a benchmark's range says about the readings that it came from.
part of verdict

// A reading that overlaps the benchmark overlaps the sensors that the benchmark came from.
pub proof fn benchmark_has_backers(
  benchmark: Benchmark,
  sensors: [Sensor],
  judged: Sensor,
  policy: Policy,
  now: Moment,
) {
  require is_right_benchmark(benchmark, sensors, policy, now), sensors.has(judged)
  claim if sensor.hits(judged, benchmark, policy, now) and judged.latest is some(sample) {
    (any other in sensors {
      is_credible(other, policy, now) and reaches(other, sample.range, policy, now)
    })
      and if is_credible(judged, policy, now) {
        sensors.count(other => reaches(other, sample.range, policy, now)) >= policy.quorum
      }
  }

  if judged.latest is some(sample)
      and sensor.range_of(benchmark) is some(range)
      and meet(sample.range, range) {
    spec point = max(sample.range.low, range.low)
    if benchmark is :fused(..) {
      prove leads(sensors, point, policy, now)
    } else {
      prove is_most_credible(sensors, point, policy, now)
    }
  }
}

// Each witness that has moved is a different sensor with a say.
pub proof fn freezing_takes_two(
  benchmark: Benchmark,
  sensors: [Sensor],
  judged: Sensor,
  policy: Policy,
  now: Moment,
) {
  require is_right_benchmark(benchmark, sensors, policy, now)
  claim if sensors.size >= 3
      and policy.quorum > 1
      and sensor.freezes(judged, benchmark, policy, now) {
    sensors.count(other => harm.speaks_against(other, judged, policy, now)) >= 2
  }

  if benchmark is :fused(target, panel) {
    prove if sensor.freezes(judged, benchmark, policy, now) {
      panel.witnesses.count(each => has_left_baseline(each, judged, policy)) >= panel.movers_needed
    }

    movers_speak_against(sensors, target.range.low, judged, policy, now)
  }
}

proof fn movers_speak_against(
  sensors: [Sensor],
  point: Quantity,
  judged: Sensor,
  policy: Policy,
  now: Moment,
) {
  spec witnesses = readings_behind(sensors, point, policy, now)
  claim witnesses.count(each => has_left_baseline(each, judged, policy))
    <= sensors.count(other => harm.speaks_against(other, judged, policy, now))

  if sensors.size > 0 {
    movers_speak_against(sensors[..sensors.size - 1], point, judged, policy, now)
  }
}

spec fn has_left_baseline(each: Witness, judged: Sensor, policy: Policy) -> Bool {
  each.name != judged.name
    and judged.baseline(each.name) is some(baseline)
    and (each.raw.units - baseline.units).abs() > policy.movement.units
}

// A course never needs more trails than it has, and each takes in a fresh sensor's.
pub proof fn course_is_of_fresh_trails(
  benchmark: Benchmark,
  sensors: [Sensor],
  judged: Sensor,
  policy: Policy,
  now: Moment,
) {
  require is_right_benchmark(benchmark, sensors, policy, now)
  claim if harm.keeps_with_others(judged, sensors, policy, now) and benchmark is not :absent {
    sensor.keeps_to_course(judged, benchmark)
  }

  if benchmark is :fused(target, _) | :provisional(target)
      and harm.keeps_with_others(judged, sensors, policy, now) {
    prove every trail in target.course.trails { judged.keeps_to(trail) }
  }
}

// No point can have more sensors behind it than one that they all hold.
pub proof fn benchmark_holds_truth(
  benchmark: Benchmark,
  sensors: [Sensor],
  truth: Quantity,
  policy: Policy,
  now: Moment,
) {
  require is_right_benchmark(benchmark, sensors, policy, now)
  claim if harm.all_are_right(sensors, truth, policy, now)
      and sensor.range_of(benchmark) is some(range) {
    range.low <= truth <= range.high
  }

  if harm.all_are_right(sensors, truth, policy, now) and sensor.range_of(benchmark) is some(range) {
    prove backing(sensors, range.low, policy, now) <= backing(sensors, truth, policy, now)
    prove credit(sensors, range.low, policy, now) <= credit(sensors, truth, policy, now)
  }
}

// The truth has every credible sensor behind it, so any other best point has them all too.
proof fn truth_is_most_credible(sensors: [Sensor], policy: Policy, now: Moment) {
  require any each in sensors { is_credible(each, policy, now) }
  claim every truth: Quantity {
    if harm.all_are_right(sensors, truth, policy, now) {
      is_most_credible(sensors, truth, policy, now)
    }
  }

  claim every truth: Quantity {
    every point: Quantity {
      if harm.all_are_right(sensors, truth, policy, now)
          and is_most_credible(sensors, point, policy, now) {
        every each in sensors {
          if is_credible(each, policy, now) { vouches_for(each, point, policy, now) }
        }
      }
    }
  }
}
