// The rule that no correction can clear a stuck sensor. It's a claim on a function that makes the
// real calls, and that only proofs and tests use.
part of sensorvote

// The named sensor is stuck, and its instrument goes on reading `raw`. The calls come in any order
// with any clock, but don't replace or remove it. Then there is a vote.
fn vote_while_stuck(
  edit voter: Voter,
  name: Str,
  raw: Quantity,
  calls: [Call],
  now: Moment,
) -> Verdict {
  proved require is_stuck_at(voter, name, raw)
  proved require every call in calls { leaves_stuck(call, name, raw) }

  claim voter.health(name)?.exclusion == Exclusion { cause: :stuck }
  claim not result.supporters.has(name)

  for call in calls {
    invariant is_stuck_at(voter, name, raw)

    match call {
      :record(reader, reading, time) => voter.record(reader, reading, time) catch _ {}
      :vote(time) => _ = voter.vote(time)
      :serve(served, service) => serve(edit voter, served, service) catch _ {}
      :correct(corrected, correction) => voter.correct(corrected, correction) catch _ {}
    }
  }

  voter.vote(now)
}

spec fn is_stuck_at(voter: Voter, name: Str, raw: Quantity) -> Bool {
  voter.health(name) is not none and every each in voter.sensors {
    if each.name == name {
      each.health.frozen_run >= voter.policy.stuck_limit and sensor.last_kept(each)?.raw == raw
    }
  }
}

spec fn leaves_stuck(call: Call, name: Str, raw: Quantity) -> Bool {
  match call {
    :record(reader, reading, _) => reader != name or reading.value == raw
    :serve(served, :replace | :remove) => served != name
    else => true
  }
}
