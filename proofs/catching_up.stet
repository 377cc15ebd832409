// The rule that a sensor isn't blamed for getting to a value first. It's a claim on a function that
// makes the real calls, and that only proofs and tests use.
import ../sensor { Sensor }
import ../sensorvote { Quantity, Voter }
import ../verdict
import ./calls { Call, is_left_alone, make_call, serve }
import ./terms { has_new_value, keep_corrections }

// A correction that the named sensor has at some time.
pub data Setting { name: Text, correction: Quantity }

// The sensor that holds a value, that value before any correction, and every correction that plays
// a part. If nobody is corrected, that's 0 for each sensor.
pub data Goal { holder: Text, raw: Quantity, settings: List<Setting> }

// The sensor at `holder` has just read the goal's value, and keeps to it. The calls come in any
// order, with any clock, but each of the other sensors only holds still or comes nearer. Any of
// those may be serviced, and any sensor may be corrected.
pub fn catch_up(edit voter: Voter, holder: Size, goal: Goal, calls: [Call]) -> Size {
  proved require holder < voter.sensors.size
  proved require is_holder_at_goal(voter.sensors[holder], goal),
    has_new_value(voter.sensors[holder])
  proved require every each in voter.sensors { has_listed_corrections(each, goal) }
  proved require every call in calls { leaves_listed_correction(call, goal) }
  proved require is_left_alone(voter.sensors[holder].name, calls, 0, calls.size)
  proved require all_close_in(voter.sensors, calls, goal)
  proved require every j in 0..calls.size {
    every i in 0..j {
      if calls[i] is :record(name, reading, _) {
        closes_in_from(name, reading.value, calls[j], goal)
      }
    }
  }

  // The result is the holder's place, which changes if a sensor before it is removed.
  spec first = (old voter.sensors)[holder]
  claim result < voter.sensors.size and voter.sensors[result].name == first.name
  claim is_spared(first, voter.sensors[result])

  var place = holder
  for calls_made, call in calls {
    invariant place < voter.sensors.size and voter.sensors[place].name == first.name
    invariant is_spared(first, voter.sensors[place])
    invariant is_holder_at_goal(voter.sensors[place], goal)
    invariant every each in voter.sensors { has_listed_corrections(each, goal) }
    invariant have_closed_in(voter.sensors, place, goal)
    invariant every each in voter.sensors {
      every j in calls_made..calls.size {
        if each.latest is some(last) { closes_in_from(each.name, last.raw, calls[j], goal) }
      }
    }

    match call {
      :vote(now) => vote_on_repeat(edit voter, place, goal, now)
      :serve(name, service) => {
        holder_name = copy voter.sensors[place].name
        serve(edit voter, name, service) catch _ {}
        place =
          voter.sensors.find_where(each => each.name == holder_name) else panic("it wasn't removed")
      }
      else => make_call(edit voter, call) catch _ {}
    }
  }

  place
}

// This is apart from the loop so that its proof stays small.
fn vote_on_repeat(edit voter: Voter, holder: Size, goal: Goal, now: Moment) {
  proved require holder < voter.sensors.size
  proved require is_holder_at_goal(voter.sensors[holder], goal)
  proved require every each in voter.sensors { has_listed_corrections(each, goal) }
  proved require voter.sensors[holder].health().frozen_run == 0
  proved require have_closed_in(voter.sensors, holder, goal)

  claim keep_corrections(old voter.sensors, voter.sensors)
  claim every at, each in voter.sensors {
    each.name == (old voter.sensors)[at].name and each.latest == (old voter.sensors)[at].latest
  }

  claim is_spared((old voter.sensors)[holder], voter.sensors[holder])
  claim have_closed_in(voter.sensors, holder, goal)

  spec before = voter.sensors
  spec benchmark = verdict.choose_benchmark(voter.sensors, voter.policy, now)
  prove if benchmark is :fused(_, panel) {
    every witness in panel.witnesses {
      any each in before {
        each.name == witness.name
          and each.latest?.raw == witness.raw
          and each.latest?.value == witness.value
      }
    }
  }

  prove not sensor.freezes(before[holder], benchmark, voter.policy, now)
  _ = voter.vote(now)
}

// Whether it has been given no frozen reading, and hasn't come to be called stuck.
spec fn is_spared(before: Sensor, after: Sensor) -> Bool {
  after.health().frozen == before.health().frozen
    and after.health().frozen_run == 0
    and if after.health().exclusion?.cause == :stuck { before.health().exclusion?.cause == :stuck }
}

// Whether it's the goal's holder, and its instrument last read the goal's value.
spec fn is_holder_at_goal(each: Sensor, goal: Goal) -> Bool {
  each.name == goal.holder and each.latest?.raw == goal.raw
}

// The correction is in millionths.
spec fn is_listed(name: Str, correction: Int, goal: Goal) -> Bool {
  any each in goal.settings { each.name == name and each.correction.units == correction }
}

// Whether the goal lists its present correction, and the one that its latest reading was given.
spec fn has_listed_corrections(each: Sensor, goal: Goal) -> Bool {
  is_listed(each.name, each.health().correction.units, goal)
    and if each.latest is some(last) {
      is_listed(each.name, last.value.units - last.raw.units, goal)
    }
}

spec fn leaves_listed_correction(call: Call, goal: Goal) -> Bool {
  match call {
    :correct(name, correction) => is_listed(name, correction.units, goal)
    :serve(name, :replace | :add) => is_listed(name, 0, goal)
    else => true
  }
}

// Whether the named sensor holds still or comes nearer, in going from one raw value to another. It
// has to come nearer by each correction of its own, and each of the holder's.
spec fn closes_in(name: Str, earlier: Quantity, later: Quantity, goal: Goal) -> Bool {
  later == earlier or every own in goal.settings {
    every held in goal.settings {
      if own.name == name and held.name == goal.holder {
        target = goal.raw.units + held.correction.units - own.correction.units
        (later.units - target).abs() < (earlier.units - target).abs()
      }
    }
  }
}

// Whether the call closes in from `earlier`, if it gives a reading of the named sensor.
spec fn closes_in_from(name: Str, earlier: Quantity, call: Call, goal: Goal) -> Bool {
  if call is :record(reader, reading, _) and reader == name {
    closes_in(name, earlier, reading.value, goal)
  }
}

// Whether every call closes in from its sensor's latest reading.
spec fn all_close_in(sensors: [Sensor], calls: [Call], goal: Goal) -> Bool {
  every each in sensors {
    every call in calls {
      if each.latest is some(last) { closes_in_from(each.name, last.raw, call, goal) }
    }
  }
}

// Whether each sensor has closed in from the reading that the holder measures it from.
spec fn have_closed_in(sensors: [Sensor], holder: Int, goal: Goal) -> Bool {
  0 <= holder < sensors.size and every each in sensors {
    if sensors[holder].baseline(each.name) is some(baseline) {
      each.latest is some(last) and closes_in(each.name, baseline, last.raw, goal)
    }
  }
}
