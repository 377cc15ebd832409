// The rules that neither a correction nor a wild reading can clear a stuck sensor. Each is a claim
// on a function that makes the real calls, and that only proofs and tests use.
import ../sensor
import ../sensorvote { Exclusion, Quantity, Verdict, Voter }
import ../verdict
import ./calls { Call, make_call }

// The named sensor is stuck, and its instrument goes on reading `raw`. The calls come in any order
// with any clock, but don't replace or remove it. Then there is a vote.
pub fn vote_while_stuck(
  edit voter: Voter,
  name: Str,
  raw: Quantity,
  calls: [Call],
  now: Moment,
) -> Verdict {
  proved require is_stuck_at(voter, name, raw)
  proved require every call in calls { leaves_stuck(call, name, raw) }

  claim voter.health(name)?.exclusion == Exclusion { cause: :stuck }
  claim not result.supporters.has(name)

  for call in calls {
    invariant is_stuck_at(voter, name, raw)

    make_call(edit voter, call) catch _ {}
  }

  voter.vote(now)
}

// The named sensor is stuck at `raw`, and goes on to read anything at all. The calls come in any
// order with any clock, but don't replace or remove it. Returns whether a reading of another value
// has agreed since it was last found stuck.
pub fn play_after_sticking(
  edit voter: Voter,
  name: Str,
  raw: Quantity,
  calls: [Call],
) -> ProofOnly<Bool> {
  proved require is_stuck_at(voter, name, raw)
  proved require every call in calls { keeps_instrument(call, name) }

  claim result or (voter.health(name) is some(health) and health.exclusion is not none)

  spec var stuck_value = raw
  spec var has_agreed = false
  for call in calls {
    invariant voter.health(name) is not none
    invariant has_agreed or is_barred(voter, name, stuck_value)

    match call {
      :vote(time) => {
        spec benchmark = verdict.choose_benchmark(voter.sensors, voter.policy, time)
        spec agrees = any each in voter.sensors {
          each.name == name
            and each.latest?.raw != stuck_value
            and sensor.hits(each, benchmark, voter.policy, time)
        }

        _ = voter.vote(time)
        spec found = value_if_stuck(voter, name)
        spec stuck_value = found else stuck_value
        spec has_agreed = found is none and (has_agreed or agrees)
      }
      else => make_call(edit voter, call) catch _ {}
    }
  }

  proof_only(has_agreed)
}

spec fn value_if_stuck(voter: Voter, name: Str) -> Quantity? {
  each = try voter.sensors.first_where(other => other.name == name)
  if each.health().frozen_run >= voter.policy.stuck_limit {
    sensor.last_kept(each)?.raw
  } else {
    none
  }
}

// Whether it's set aside with no run, and can't begin one with this value.
spec fn is_barred(voter: Voter, name: Str, raw: Quantity) -> Bool {
  every each in voter.sensors {
    if each.name == name {
      each.standing.stuck_value == raw and each.health().exclusion?.agreeing_run == 0
    }
  }
}

spec fn is_stuck_at(voter: Voter, name: Str, raw: Quantity) -> Bool {
  voter.health(name) is not none and every each in voter.sensors {
    if each.name == name {
      each.health().frozen_run >= voter.policy.stuck_limit and sensor.last_kept(each)?.raw == raw
    }
  }
}

spec fn leaves_stuck(call: Call, name: Str, raw: Quantity) -> Bool {
  keeps_instrument(call, name)
    and if call is :record(reader, reading, _) { reader != name or reading.value == raw }
}

spec fn keeps_instrument(call: Call, name: Str) -> Bool {
  if call is :serve(served, :replace | :remove) { served != name }
}
