// A voter's calls as data, so that a claim can be about any history of them.
import ../sensor
import ../sensorvote { Quantity, Reading, ServiceError, Voter }

pub type Service = take_out | put_back | replace | add | remove

pub type Call =
  | record(name: Text, reading: Reading, now: Moment)
  | vote(now: Moment)
  | serve(name: Text, service: Service)
  | correct(name: Text, correction: Quantity)

// A reading that is refused is passed over, since it changes nothing. This has no claims of its
// own, and is inline so that each proof sees those of the real call.
pub inline fn make_call(edit voter: Voter, call: Call) fails ServiceError {
  match call {
    :record(name, reading, now) => voter.record(name, reading, now) catch _ {}
    :vote(now) => _ = voter.vote(now)
    :serve(name, service) => serve(edit voter, name, service)
    :correct(name, correction) => voter.correct(name, correction)
  }
}

// Makes one of the five calls that service a sensor.
pub fn serve(edit voter: Voter, name: Str, service: Service) fails ServiceError {
  claim voter.policy == old voter.policy
  claim if fails { identical(voter, old voter) }

  // No call changes another sensor's health.
  claim every other: Text {
    other == name or voter.health(other) == (old voter).health(other)
  }

  // Nothing that the sensor read before the call is left for a vote to use.
  claim if succeeds {
    every each in voter.sensors {
      if each.name == name {
        sensor.has_nothing_to_judge(each)
      } else {
        any before in old voter.sensors { sensor.has_only_forgotten(before, each, name) }
      }
    }
  }

  // Only a take-out or a put-back leaves the sensor its correction.
  claim if succeeds {
    every each in voter.sensors {
      if each.name == name {
        if service is :take_out | :put_back {
          any before in old voter.sensors {
            before.name == name and before.health().correction == each.health().correction
          }
        } else {
          each.health().correction == 0
        }
      }
    }
  }

  // A take-out leaves the sensor's standing alone, and any other call leaves it the whole run to
  // give.
  claim if succeeds {
    every each in voter.sensors {
      if each.name == name {
        if service == :take_out {
          each.health().exclusion == (old voter).health(name)?.exclusion
        } else {
          each.health().exclusion?.agreeing_run == 0
        }
      }
    }
  }

  match service {
    :take_out => voter.take_out(name)
    :put_back => voter.put_back(name)
    :replace => voter.replace(name)
    :add => voter.add(name)
    :remove => voter.remove(name)
  }
}

// Whether none of the calls from `from` up to `to` services the named sensor.
pub spec fn is_left_alone(name: Str, calls: [Call], from: Int, to: Int) -> Bool {
  every at in 0..calls.size {
    if from <= at < to and calls[at] is :serve(served, _) { served != name }
  }
}
