// The rule that good sensors do return, however they came to be set aside. It's a claim on a
// function that makes the real calls, and that only proofs and tests use.
part of sensorvote

// A reading for each sensor, in the voter's order.
data Round { now: Moment, truth: Quantity, readings: List<Reading> }

fn recover(edit voter: Voter, rounds: [Round]) fails ReadingError {
  proved require has_one_in_good_repute(voter.sensors)
  proved require every round in rounds { is_good(round, voter.sensors.size, voter.policy) }

  // Each value is a change from that sensor's last, so that none of them can be frozen. The clock
  // may have been set back before the first round, but the dates go forward from there.
  proved require if rounds.size > 0 { changes_every_value(rounds[0], voter.sensors) }
  proved require every k in 1..rounds.size {
    every i in 0..voter.sensors.size {
      rounds[k].readings[i].value != rounds[k - 1].readings[i].value
        and rounds[k].readings[i].at > rounds[k - 1].readings[i].at
    }
  }

  claim if succeeds and rounds.size >= voter.policy.recovery_run {
    every each in voter.sensors { each.health.exclusion is none }
  }

  for done, round in rounds {
    // Each round adds one to every run, and no sensor waits past the end of its run.
    invariant every each in voter.sensors { has_run_of(each, done) }

    play_round(edit voter, round, done)
  }
}

fn play_round(edit voter: Voter, round: Round, done: Int) fails ReadingError {
  proved require done >= 0, has_one_in_good_repute(voter.sensors)
  proved require is_good(round, voter.sensors.size, voter.policy),
    changes_every_value(round, voter.sensors)
  proved require every each in voter.sensors { has_run_of(each, done) }
  proved require if done > 0 {
    every at, each in voter.sensors { sensor.is_later(round.readings[at], each) }
  }

  claim voter.policy == old voter.policy and voter.sensors.size == old voter.sensors.size
  claim if succeeds { has_one_in_good_repute(voter.sensors) }
  claim if succeeds {
    every at, each in voter.sensors {
      has_run_of(each, done + 1)
        and each.latest?.value == round.readings[at].value
        and each.latest?.at == round.readings[at].at
    }
  }

  record_round(edit voter, round)
  spec before = voter.sensors
  spec standard = verdict.benchmark(voter.sensors, voter.policy, round.now)
  prove every each in before {
    sensor.has_new_reading(each, voter.policy, round.now) and each.health.frozen_run == 0
  }

  prove every each in before { not sensor.freezes(each, standard, voter.policy, round.now) }

  prove harm.all_are_right(before, round.truth, voter.policy, round.now)
  prove harm.could_agree(before, voter.policy, round.now)
  prove every each in before {
    if done > 0 {
      harm.keeps_with_others(each, before, voter.policy, round.now)
    }
  }

  _ = voter.vote(round.now)
}

fn record_round(edit voter: Voter, round: Round) fails ReadingError {
  proved require round.readings.size == voter.sensors.size
  claim voter.policy == old voter.policy and voter.sensors.size == old voter.sensors.size
  claim if succeeds {
    every at, each in voter.sensors {
      sensor.has_recorded((old voter.sensors)[at], each, round.readings[at])
    }
  }

  for at, reading in round.readings {
    invariant every i in at..voter.sensors.size {
      identical(voter.sensors[i], (old voter.sensors)[i])
    }

    voter.record(voter.sensors[at].name, reading, round.now)
  }
}

// Whether every sensor has a reading that is fresh and right.
spec fn is_good(round: Round, sensors: Int, policy: Policy) -> Bool {
  round.readings.size == sensors and every reading in round.readings {
    0s <= round.now - reading.at <= policy.max_age
      and (reading.value.units - round.truth.units).abs() <= reading.tolerance.units
  }
}

spec fn changes_every_value(round: Round, sensors: [Sensor]) -> Bool {
  round.readings.size == sensors.size
    and every at, each in sensors { each.latest?.value != round.readings[at].value }
}

spec fn has_one_in_good_repute(sensors: [Sensor]) -> Bool {
  any each in sensors { is_in_good_repute(each) }
}

spec fn is_in_good_repute(each: Sensor) -> Bool {
  if each.health.exclusion is some(out) { out.cause == :silent }
}

// Whether it's trusted or has a run at least this long, with no reading left over from the run.
spec fn has_run_of(each: Sensor, length: Int) -> Bool {
  (if each.health.exclusion is some(out) { out.agreeing_run >= length })
    and if length > 0 { each.is_judged() }
}
