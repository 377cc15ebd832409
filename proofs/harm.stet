// Why a sensor that is judged by the rules, against the right benchmark, comes to no harm. The
// lemmas about the benchmark are in verdict.stet, beside this file.
part of harm

pub proof fn judging_does_no_harm(
  before: Sensor,
  after: Sensor,
  benchmark: Benchmark,
  sensors: [Sensor],
  policy: Policy,
  now: Moment,
) {
  require sensors.has(before), sensor.is_within_limits(before.health(), policy)
  require sensor.knows_stuck_value(before, policy)
  require verdict.is_right_benchmark(benchmark, sensors, policy, now)
  require sensor.is_rightly_judged(before, after, benchmark, policy, now)
  require if could_agree(sensors, policy, now) { benchmark is not :absent }
  claim is_unharmed(before, after, sensors, policy, now)

  prove is_confirmed_by_others(before, after, sensors, policy, now) by {
    verdict.benchmark_has_backers(benchmark, sensors, before, policy, now)
  }

  prove takes_two_to_freeze(before, after, sensors, policy, now) by {
    verdict.freezing_takes_two(benchmark, sensors, before, policy, now)
  }

  // The benchmark holds the truth, so every right reading overlaps it.
  prove every truth: Quantity {
    if all_are_right(sensors, truth, policy, now)
        and has_new_reading(before, policy, now)
        and benchmark is not :absent {
      sensor.hits(before, benchmark, policy, now)
    }
  } by {
    verdict.benchmark_holds_truth(benchmark, sensors, truth, policy, now)
  }

  // So no right reading is blamed, and each can add to a run.
  prove spares_the_right(before, after, sensors, policy, now)
  prove lets_the_right_return(before, after, sensors, policy, now) by {
    verdict.course_is_of_fresh_trails(benchmark, sensors, before, policy, now)
  }
}
