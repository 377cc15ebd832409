// The rule that no sensor is called frozen or stuck unless another has moved. It's a claim on a
// function that makes the real calls, and that only proofs and tests use.
import ../benchmark { Benchmark }
import ../sensor { Sensor }
import ../sensorvote { Policy, Quantity, ServiceError, SetupError, Voter }
import ../verdict
import ./calls { Call, is_left_alone, make_call }

// Makes a new voter, and then any calls in any order, with any clock. An operator's call that is
// refused changes nothing, so a history that has one ends like the history without it.
pub fn play_from_new(names: [Text], policy: Policy, calls: [Call]) -> Voter
    fails SetupError | ServiceError {
  // A sensor is never found frozen or stuck unless another one has really moved, whatever their
  // corrections are.
  claim if succeeds {
    every each in result.sensors { is_frozen_only_by_movement(each, calls, policy) }
  }

  var voter = Voter.new(names, policy)
  for calls_made, call in calls {
    invariant every each in voter.sensors { remembers_only(each, calls, calls_made) }
    invariant every each in voter.sensors { is_frozen_only_by_movement(each, calls, policy) }

    match call {
      :vote(now) => vote_in_history(edit voter, now, calls, calls_made)
      else => make_call(edit voter, call)
    }
  }

  voter
}

// This is apart from the loop so that its proof stays small.
fn vote_in_history(edit voter: Voter, now: Moment, calls: [Call], calls_made: Size) {
  proved require every each in voter.sensors { remembers_only(each, calls, calls_made) }
  proved require every each in voter.sensors {
    is_frozen_only_by_movement(each, calls, voter.policy)
  }

  claim voter.policy == old voter.policy
  claim every each in voter.sensors { remembers_only(each, calls, calls_made) }
  claim every each in voter.sensors { is_frozen_only_by_movement(each, calls, voter.policy) }

  spec before = voter.sensors
  spec benchmark = verdict.choose_benchmark(voter.sensors, voter.policy, now)
  prove every each in before {
    if sensor.freezes(each, benchmark, voter.policy, now) {
      has_another_moved(each.name, calls, voter.policy)
    }
  } by {
    freezing_takes_movement(each, benchmark, voter.policy, now, calls, calls_made)
  }

  _ = voter.vote(now)

  prove every at, each in voter.sensors {
    has_witnessed_baselines(before[at], each, benchmark)
  } by {
    baselines_come_from_witnesses(before[at], voter.sensors[at], benchmark, voter.policy, now)
  }
}

proof fn baselines_come_from_witnesses(
  before: Sensor,
  after: Sensor,
  benchmark: Benchmark,
  policy: Policy,
  now: Moment,
) {
  require sensor.is_rightly_judged(before, after, benchmark, policy, now)
  claim has_witnessed_baselines(before, after, benchmark)
}

// Whether each baseline that has changed is now a witness's raw value.
spec fn has_witnessed_baselines(before: Sensor, after: Sensor, benchmark: Benchmark) -> Bool {
  every other: Text {
    after.baseline(other) == before.baseline(other)
      or (benchmark is :fused(_, panel) and any witness in panel.witnesses {
        witness.name == other and after.baseline(other) == witness.raw
      })
  }
}

// A witness that has moved gave both its baseline and its present value since it was last serviced.
proof fn freezing_takes_movement(
  each: Sensor,
  benchmark: Benchmark,
  policy: Policy,
  now: Moment,
  calls: [Call],
  calls_made: Int,
) {
  require remembers_only(each, calls, calls_made)
  require if benchmark is :fused(_, panel) {
    every witness in panel.witnesses { was_read(witness.name, witness.raw, calls, calls_made) }
  }

  claim if sensor.freezes(each, benchmark, policy, now) {
    has_another_moved(each.name, calls, policy)
  }
}

spec fn is_frozen_only_by_movement(each: Sensor, calls: [Call], policy: Policy) -> Bool {
  has_another_moved(each.name, calls, policy)
    or (each.health().frozen == 0
      and each.health().frozen_run == 0
      and each.health().exclusion?.cause != :stuck)
}

// Whether some other sensor gave two values that are more than the policy's movement apart, and
// wasn't serviced in between.
spec fn has_another_moved(name: Str, calls: [Call], policy: Policy) -> Bool {
  any i in 0..calls.size {
    any j in 0..calls.size {
      calls[i] is :record(mover, first, _)
        and calls[j] is :record(same, second, _)
        and mover == same
        and mover != name
        and (first.value.units - second.value.units).abs() > policy.movement.units
        and is_left_alone(mover, calls, min(i, j), max(i, j))
    }
  }
}

// Whether the values that a sensor's record holds for a vote were all given in the calls so far.
spec fn remembers_only(each: Sensor, calls: [Call], calls_made: Int) -> Bool {
  (if each.latest is some(sample) { was_read(each.name, sample.raw, calls, calls_made) })
    and every other: Text {
      if each.baseline(other) is some(value) { was_read(other, value, calls, calls_made) }
    }
}

// Whether the sensor has given this value since it was last serviced.
spec fn was_read(name: Str, value: Quantity, calls: [Call], calls_made: Int) -> Bool {
  any at in 0..min(calls_made, calls.size) {
    calls[at] is :record(reader, reading, _)
      and reader == name
      and reading.value == value
      and is_left_alone(name, calls, at, calls_made)
  }
}
