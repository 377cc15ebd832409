// Rules about a voter's whole life. Each is a claim on a function that makes the real calls, and
// that only proofs and tests use.
part of sensorvote

type Call = record(name: Text, reading: Reading, now: Moment) | vote(now: Moment)

// Makes any calls in any order, with any clock.
fn voter_after(names: [Text], policy: Policy, calls: [Call]) -> Voter fails SetupError {
  // A sensor is never found frozen or stuck unless another one has really moved.
  claim if succeeds {
    every each in result.sensors { is_frozen_only_by_movement(each, calls, policy) }
  }

  var voter = Voter.new(names, policy)
  for call in calls {
    invariant every each in voter.sensors { remembers_only(each, calls) }
    invariant every each in voter.sensors { is_frozen_only_by_movement(each, calls, policy) }

    match call {
      :record(name, reading, now) => voter.record(name, reading, now) catch _ {}
      :vote(now) => vote_in_history(edit voter, now, calls)
    }
  }

  voter
}

// This is apart from the loop so that its proof stays small.
fn vote_in_history(edit voter: Voter, now: Moment, calls: [Call]) {
  proved require every each in voter.sensors { remembers_only(each, calls) }
  proved require every each in voter.sensors {
    is_frozen_only_by_movement(each, calls, voter.policy)
  }

  claim voter.policy == old voter.policy
  claim every each in voter.sensors { remembers_only(each, calls) }
  claim every each in voter.sensors { is_frozen_only_by_movement(each, calls, voter.policy) }

  spec before = voter.sensors
  spec standard = verdict.benchmark(voter.sensors, voter.policy, now)
  _ = voter.vote(now)
  prove if standard is :fused(_, _, witnesses) {
    every witness in witnesses { was_read(witness.name, witness.value, calls) }
  }

  prove every each in before {
    if sensor.freezes(each, standard, voter.policy, now) {
      has_another_moved(each.name, calls, voter.policy)
    }
  }
}

spec fn is_frozen_only_by_movement(each: Sensor, calls: [Call], policy: Policy) -> Bool {
  has_another_moved(each.name, calls, policy)
    or (each.health.frozen == 0
      and each.health.frozen_run == 0
      and each.health.exclusion?.cause != :stuck)
}

// Whether some other sensor gave two values that are more than the policy's movement apart.
spec fn has_another_moved(name: Str, calls: [Call], policy: Policy) -> Bool {
  any a in calls {
    any b in calls {
      a is :record(mover, first, _)
        and b is :record(same, second, _)
        and mover == same
        and mover != name
        and (first.value.units - second.value.units).abs() > policy.movement.units
    }
  }
}

// Whether the values that a sensor's record holds were all given in these calls.
spec fn remembers_only(each: Sensor, calls: [Call]) -> Bool {
  (if each.latest is some(sample) { was_read(each.name, sample.value, calls) })
    and every other: Text {
      if each.baseline(other) is some(value) { was_read(other, value, calls) }
    }
}

spec fn was_read(name: Str, value: Quantity, calls: [Call]) -> Bool {
  any call in calls {
    call is :record(reader, reading, _) and reader == name and reading.value == value
  }
}
