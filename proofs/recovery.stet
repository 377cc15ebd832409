// The rule that good sensors do return, however they came to be set aside. It's a claim on a
// function that makes the real calls, and that only proofs and tests use.
import ../harm
import ../sensor { Sensor }
import ../sensorvote { Policy, Quantity, Reading, ReadingError, Voter }
import ../verdict
import ./terms { has_new_value, keep_corrections }

// A reading for each sensor, in the voter's order. Those of sensors that are out of service aren't
// used, since `record` throws away whatever they read.
pub data Sweep { now: Moment, truth: Quantity, readings: List<Reading> }

// The sensors are all read once or more, and then there is a vote.
pub data Round { earlier: List<Sweep> = [], last: Sweep }

pub fn recover(edit voter: Voter, rounds: [Round]) fails ReadingError {
  proved require can_recover(voter)
  proved require every round in rounds { is_good_round(round, voter.sensors, voter.policy) }

  // Each round ends on a value that is a change for that sensor, so that none of them can be
  // frozen.
  proved require if rounds.size > 0 { changes_every_value(rounds[0].last, voter.sensors) }
  proved require every k in 1..rounds.size {
    every i in 0..voter.sensors.size {
      rounds[k].last.readings[i].value != rounds[k - 1].last.readings[i].value
    }
  }

  // The clock may have been set back before the first vote, but not after it.
  proved require every k in 1..rounds.size { runs_on_from(rounds[k], rounds[k - 1].last.now) }

  claim voter.sensors.size == old voter.sensors.size
  claim if succeeds {
    every at, each in voter.sensors {
      if is_in_service(each)
          and rounds.size
            >= voter.policy.recovery_run + rounds_lost(old voter.sensors, at, rounds) {
        each.health().exclusion is none
      }
    }
  }

  for rounds_played, round in rounds {
    // Each round but a lost one adds one to every run, and no sensor waits past the end of its run.
    invariant voter.sensors.size == old voter.sensors.size
    invariant every at, each in voter.sensors {
      if is_in_service(each) and each.health().exclusion is some(out) {
        out.agreeing_run >= rounds_played - rounds_lost(old voter.sensors, at, rounds)
          and each.standing.stuck_value == (old voter.sensors)[at].standing.stuck_value
      }
    }

    play_round(
      edit voter,
      round,
      rounds_played,
      if rounds_played > 0 { rounds[rounds_played - 1].last.now } else { Moment.epoch() },
    )
  }
}

fn play_round(edit voter: Voter, round: Round, rounds_played: Int, start: Moment)
    fails ReadingError {
  proved require rounds_played >= 0, can_recover(voter)
  proved require is_good_round(round, voter.sensors, voter.policy),
    changes_every_value(round.last, voter.sensors)
  proved require if rounds_played > 0 {
    were_read_by(voter.sensors, start) and are_judged(voter.sensors) and runs_on_from(round, start)
  }

  claim voter.policy == old voter.policy and keep_corrections(old voter.sensors, voter.sensors)
  claim if succeeds {
    can_recover(voter) and were_read_by(voter.sensors, round.last.now) and are_judged(voter.sensors)
  }

  claim if succeeds {
    every at, each in voter.sensors {
      has_advanced((old voter.sensors)[at], each, rounds_played)
        and if is_in_service(each) { each.latest?.raw == round.last.readings[at].value }
    }
  }

  for at, sweep in round.earlier {
    invariant keep_corrections(old voter.sensors, voter.sensors)
    invariant every i, each in voter.sensors {
      is_on_course((old voter.sensors)[i], each, rounds_played)
    }

    invariant if rounds_played > 0 {
      keep_together(voter.sensors)
        and were_read_by(voter.sensors, if at == 0 { start } else { round.earlier[at - 1].now })
    }

    record_sweep(edit voter, sweep)
  }

  record_sweep(edit voter, round.last)
  prove every i, each in voter.sensors { is_on_course((old voter.sensors)[i], each, rounds_played) }
  vote_on_good_readings(edit voter, round.last, rounds_played)
}

// This is apart from the readings so that its proof stays small.
fn vote_on_good_readings(edit voter: Voter, sweep: Sweep, rounds_played: Int) {
  proved require rounds_played >= 0, can_recover(voter)
  proved require harm.all_are_right(voter.sensors, sweep.truth, voter.policy, sweep.now)
  proved require if rounds_played > 0 { keep_together(voter.sensors) }
  proved require every each in voter.sensors {
    if is_in_service(each) {
      sensor.has_new_reading(each, voter.policy, sweep.now) and has_new_value(each)
    }
  }

  claim voter.policy == old voter.policy and keep_corrections(old voter.sensors, voter.sensors)
  claim can_recover(voter) and are_judged(voter.sensors)
  claim every at, each in voter.sensors {
    has_advanced((old voter.sensors)[at], each, rounds_played)
      and each.latest == (old voter.sensors)[at].latest
      and is_in_service(each) == is_in_service((old voter.sensors)[at])
  }

  spec before = voter.sensors
  spec benchmark = verdict.choose_benchmark(voter.sensors, voter.policy, sweep.now)
  prove every each in before { not sensor.freezes(each, benchmark, voter.policy, sweep.now) }
  prove harm.could_agree(before, voter.policy, sweep.now)
  prove every each in before {
    if rounds_played > 0 {
      harm.keeps_with_others(each, before, voter.policy, sweep.now)
    }
  }

  _ = voter.vote(sweep.now)
}

fn record_sweep(edit voter: Voter, sweep: Sweep) fails ReadingError {
  proved require is_good(sweep, voter.sensors, voter.policy)
  claim voter.policy == old voter.policy and keep_corrections(old voter.sensors, voter.sensors)
  claim if succeeds {
    every at, each in voter.sensors {
      has_swept((old voter.sensors)[at], each, sweep.readings[at], sweep.now)
    }
  }

  claim if succeeds and keep_together(old voter.sensors) { keep_together(voter.sensors) }

  for at, reading in sweep.readings {
    invariant every i in at..voter.sensors.size {
      identical(voter.sensors[i], (old voter.sensors)[i])
    }

    if voter.sensors[at].standing.health.is_out_of_service { continue }
    voter.record(voter.sensors[at].name, reading, sweep.now)
  }
}

spec fn has_swept(before: Sensor, after: Sensor, reading: Reading, now: Moment) -> Bool {
  if not is_in_service(before) { return identical(after, before) }
  sensor.has_recorded(before, after, reading)
    and if before.latest is some(last) and last.at <= now { last.at < reading.at }
}

spec fn is_good_round(round: Round, sensors: [Sensor], policy: Policy) -> Bool {
  is_good(round.last, sensors, policy)
    and every sweep in round.earlier { is_good(sweep, sensors, policy) }
}

// Whether every sensor has a reading that is fresh, and right once it's corrected.
spec fn is_good(sweep: Sweep, sensors: [Sensor], policy: Policy) -> Bool {
  sweep.readings.size == sensors.size and every at, reading in sweep.readings {
    0s <= sweep.now - reading.at <= policy.max_age
      and (sensor.corrected(reading, sensors[at]) - sweep.truth.units).abs()
        <= reading.tolerance.units
  }
}

spec fn changes_every_value(sweep: Sweep, sensors: [Sensor]) -> Bool {
  sweep.readings.size == sensors.size and every at, each in sensors {
    if is_in_service(each) { sensor.last_kept(each)?.raw != sweep.readings[at].value }
  }
}

// Whether the clock never goes back, from the start to the end of the round.
spec fn runs_on_from(round: Round, start: Moment) -> Bool {
  start <= round.last.now
    and (every sweep in round.earlier { start <= sweep.now <= round.last.now })
    and every i in 1..round.earlier.size { round.earlier[i - 1].now <= round.earlier[i].now }
}

spec fn were_read_by(sensors: [Sensor], now: Moment) -> Bool {
  every each in sensors {
    if is_in_service(each) { each.latest is some(sample) and sample.at <= now }
  }
}

// Whether every sensor's new readings lie on every sensor's trail.
spec fn keep_together(sensors: [Sensor]) -> Bool {
  every each in sensors {
    every other in sensors {
      if is_in_service(other) { other.trail is some(trail) and each.keeps_to(trail) }
    }
  }
}

// Whether the round's readings so far have cost it nothing.
spec fn is_on_course(before: Sensor, after: Sensor, rounds_played: Int) -> Bool {
  if not is_in_service(before) { return not is_in_service(after) }
  is_in_service(after)
    and is_in_good_repute(after) == is_in_good_repute(before)
    and after.standing.stuck_value == before.standing.stuck_value
    and (if rounds_played > 0 { after.health().exclusion == before.health().exclusion })
    and (after.health().exclusion is none) == (before.health().exclusion is none)
    and (sensor.last_kept(after)?.raw == sensor.last_kept(before)?.raw or has_new_value(after))
}

// Whether a quorum is in service, and one of them isn't set aside as stuck or strayed.
spec fn can_recover(voter: Voter) -> Bool {
  voter.sensors.count(each => is_in_service(each)) >= voter.policy.quorum
    and any each in voter.sensors { is_in_service(each) and is_in_good_repute(each) }
}

spec fn is_in_service(each: Sensor) -> Bool { not each.health().is_out_of_service }

// This is `verdict.is_credible` without the test for freshness, so that it needs no time.
spec fn is_in_good_repute(each: Sensor) -> Bool {
  if each.health().exclusion is some(out) { out.cause is :silent | :untried }
}

// A sensor loses the first round if that ends on the value at which it was found stuck.
spec fn rounds_lost(sensors: [Sensor], at: Int, rounds: [Round]) -> Int {
  reading = rounds.first()?.last.readings.get(at) else return 0
  if sensors.get(at)?.standing.stuck_value == reading.value { 1 } else { 0 }
}

// Whether it's trusted, or the round has added to its run, or would have begun that with its stuck
// value. The first round may start a run again.
spec fn has_advanced(before: Sensor, after: Sensor, rounds_played: Int) -> Bool {
  if not is_in_service(before) { return not is_in_service(after) }
  out = after.health().exclusion else return true
  was = before.health().exclusion else return false
  run = if rounds_played > 0 { was.agreeing_run } else { 0 }
  after.standing.stuck_value == before.standing.stuck_value
    and (out.agreeing_run > run or (run == 0 and after.latest?.raw == before.standing.stuck_value))
}

spec fn are_judged(sensors: [Sensor]) -> Bool {
  every each in sensors { each.is_judged() }
}
