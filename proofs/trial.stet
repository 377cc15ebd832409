// The rule that an operator can't give a sensor a say. It's a claim on a function that makes the
// real calls, and that only proofs and tests use.
import ../sensor { Sensor }
import ../sensorvote { ServiceError, Verdict, Voter }
import ./calls { Call, Service, make_call, serve }

// Puts back, replaces or adds a sensor, makes any calls in any order with any clock, and then
// votes.
pub fn vote_on_trial(
  edit voter: Voter,
  name: Str,
  service: Service,
  calls: [Call],
  now: Moment,
) -> Verdict fails ServiceError {
  proved require service is :put_back | :replace | :add

  // The sensor supports no value until it has been given enough readings for a whole run.
  claim if succeeds and readings_of(name, calls) < voter.policy.recovery_run {
    is_on_trial(voter.sensors, name, readings_of(name, calls)) and not result.supporters.has(name)
  }

  serve(edit voter, name, service)
  for calls_made, call in calls {
    invariant voter.policy == old voter.policy
    invariant if readings_of(name, calls[..calls_made]) < voter.policy.recovery_run {
      is_on_trial(voter.sensors, name, readings_of(name, calls[..calls_made]))
    }

    make_call(edit voter, call) catch _ {}
  }

  voter.vote(now)
}

spec fn readings_of(name: Str, calls: [Call]) -> Int {
  calls.count(call => call is :record(reader, _, _) and reader == name)
}

// Whether it's set aside, and the next vote can't make its run longer than this.
spec fn is_on_trial(sensors: [Sensor], name: Str, longest: Int) -> Bool {
  every each in sensors {
    if each.name == name {
      each.health().exclusion is some(out)
        and out.agreeing_run + (if each.is_judged() { 0 } else { 1 }) <= longest
    }
  }
}
