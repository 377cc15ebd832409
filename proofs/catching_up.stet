// The rule that a sensor isn't blamed for getting to a value first. It's a claim on a function that
// makes the real calls, and that only proofs and tests use.
part of sensorvote

// The sensor at `holder` has just read `value`, and keeps to it. The calls come in any order, with
// any clock, but each of the other sensors only holds still or comes nearer. Any of those may
// be serviced.
fn catch_up(edit voter: Voter, holder: Size, value: Quantity, calls: [Call]) -> Size {
  proved require holder < voter.sensors.size
  proved require voter.sensors[holder].latest?.value == value, has_new_value(voter.sensors[holder])
  proved require is_left_alone(voter.sensors[holder].name, calls, 0, calls.size)
  proved require all_close_in(voter.sensors, calls, value)
  proved require every j in 0..calls.size {
    every i in 0..j {
      if calls[i] is :record(name, reading, _) {
        closes_in_from(name, reading.value, calls[j], value)
      }
    }
  }

  // The result is the holder's place, which changes if a sensor before it is removed.
  spec first = (old voter.sensors)[holder]
  claim result < voter.sensors.size and voter.sensors[result].name == first.name
  claim is_spared(first, voter.sensors[result])

  var place = holder
  for done, call in calls {
    invariant place < voter.sensors.size and voter.sensors[place].name == first.name
    invariant is_spared(first, voter.sensors[place])
    invariant voter.sensors[place].latest?.value == value
    invariant have_closed_in(voter.sensors, place, value)
    invariant every each in voter.sensors {
      every j in done..calls.size {
        if each.latest is some(last) { closes_in_from(each.name, last.value, calls[j], value) }
      }
    }

    match call {
      :record(name, reading, now) => voter.record(name, reading, now) catch _ {}
      :vote(now) => vote_on_repeat(edit voter, place, value, now)
      :serve(name, service) => {
        holder_name = copy voter.sensors[place].name
        serve(edit voter, name, service) catch _ {}
        place =
          voter.sensors.find_where(each => each.name == holder_name) else panic("it wasn't removed")
      }
    }
  }

  place
}

// This is apart from the loop so that its proof stays small.
fn vote_on_repeat(edit voter: Voter, holder: Size, value: Quantity, now: Moment) {
  proved require holder < voter.sensors.size
  proved require voter.sensors[holder].latest?.value == value
  proved require voter.sensors[holder].health.frozen_run == 0
  proved require have_closed_in(voter.sensors, holder, value)

  claim voter.sensors.size == old voter.sensors.size
  claim every at, each in voter.sensors {
    each.name == (old voter.sensors)[at].name and each.latest == (old voter.sensors)[at].latest
  }

  claim is_spared((old voter.sensors)[holder], voter.sensors[holder])
  claim have_closed_in(voter.sensors, holder, value)

  spec before = voter.sensors
  spec standard = verdict.benchmark(voter.sensors, voter.policy, now)
  prove if standard is :fused(_, _, witnesses) {
    every witness in witnesses {
      any each in before {
        each.name == witness.name and each.latest?.value == witness.value
      }
    }
  }

  prove not sensor.freezes(before[holder], standard, voter.policy, now)
  _ = voter.vote(now)
}

// Whether it has been given no frozen reading, and hasn't come to be called stuck.
spec fn is_spared(before: Sensor, after: Sensor) -> Bool {
  after.health.frozen == before.health.frozen
    and after.health.frozen_run == 0
    and if after.health.exclusion?.cause == :stuck { before.health.exclusion?.cause == :stuck }
}

// Whether going from `earlier` to `later` is holding still or coming nearer to the value.
spec fn closes_in(earlier: Quantity, later: Quantity, value: Quantity) -> Bool {
  later == earlier or (later.units - value.units).abs() < (earlier.units - value.units).abs()
}

// Whether the call closes in from `earlier`, if it gives a reading of the named sensor.
spec fn closes_in_from(name: Str, earlier: Quantity, call: Call, value: Quantity) -> Bool {
  if call is :record(reader, reading, _) and reader == name {
    closes_in(earlier, reading.value, value)
  }
}

// Whether every call closes in from its sensor's latest reading.
spec fn all_close_in(sensors: [Sensor], calls: [Call], value: Quantity) -> Bool {
  every each in sensors {
    every call in calls {
      if each.latest is some(last) { closes_in_from(each.name, last.value, call, value) }
    }
  }
}

// Whether each sensor has closed in from the reading that the holder measures it from.
spec fn have_closed_in(sensors: [Sensor], holder: Int, value: Quantity) -> Bool {
  0 <= holder < sensors.size and every each in sensors {
    if sensors[holder].baseline(each.name) is some(baseline) {
      each.latest is some(last) and closes_in(baseline, last.value, value)
    }
  }
}
