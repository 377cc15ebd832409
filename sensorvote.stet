// Fuses readings from several sensors of one quantity into one value that a quorum of them agrees
// on.
//
// Give a Voter each round's readings with `record`, and then call `vote`.

pub module

must only panic explicitly

import ./harm
import ./inputs
import ./overlap
import ./sensor { Sensor }
import ./standing
import ./verdict

pub type Quantity = overlap.Quantity
pub type Range = overlap.Range
pub type Policy = inputs.Policy
pub type Reading = inputs.Reading
pub type ReadingError = inputs.ReadingError
pub type Health = standing.Health
pub type Exclusion = standing.Exclusion
pub type Cause = standing.Cause
pub type Verdict = verdict.Verdict
pub type Outcome = verdict.Outcome
pub type Camp = verdict.Camp
pub type LeftOut = verdict.LeftOut
pub type Reason = verdict.Reason

pub type SetupError = duplicate_name(Text) | too_few_sensors

SetupError is Shown {
  fn text(self) -> Text {
    match self {
      :duplicate_name(name) => "two sensors are named {name}"
      :too_few_sensors => "there are fewer sensors than the quorum"
    }
  }
}

// Why one of the operator's calls was refused. A call that is refused changes nothing.
pub type ServiceError =
  | unknown_sensor
  | name_in_use
  | already_out_of_service
  | not_out_of_service
  | too_few_sensors

ServiceError is Shown {
  fn text(self) -> Text {
    match self {
      :unknown_sensor => "there is no sensor of that name"
      :name_in_use => "there is already a sensor of that name"
      :already_out_of_service => "the sensor is already out of service"
      :not_out_of_service => "the sensor isn't out of service"
      :too_few_sensors => "that would leave fewer sensors than the quorum"
    }
  }
}

// The fields can be read inside the package, for the claims in proofs/.
pub type Voter { internal readonly policy: Policy, internal readonly sensors: List<Sensor> }
  // No sensor is counted twice toward a quorum.
  claim verdict.have_distinct_names(@sensors)
  claim @sensors.size >= @policy.quorum
  // No sensor keeps its say past a limit, or waits past the end of its run.
  claim every each in @sensors { sensor.is_within_limits(each.health(), @policy) }
  claim every each in @sensors { sensor.knows_stuck_value(each, @policy) }
  // No sensor measures the movement of one that is out of service, or gone.
  claim every each in @sensors { measures_only(each, @sensors) }

pub fn Voter.new(names: [Text], policy: Policy) -> Voter fails SetupError {
  claim succeeds
    == (names.size >= policy.quorum and every i in 0..names.size {
      every j in 0..i { names[i] != names[j] }
    })

  claim if succeeds {
    result.policy == policy
      and result.sensors.map(each => each.name) == names
      and every each in result.sensors { each.latest is none and each.health() == Health {} }
  }

  if names.size < policy.quorum { fail :too_few_sensors }
  for at, name in names {
    if names[..at].has(name) { fail :duplicate_name(name) }
  }

  Voter { policy, sensors: names.map(name => Sensor.new(name)) }
}

// Adds the sensor's correction to the reading, and makes that its latest. A reading that is refused
// changes nothing, and nor does one from a sensor that is out of service.
pub fn Voter.record(edit self, name: Str, reading: Reading, now: Moment) fails ReadingError {
  claim succeeds == any each in old @sensors {
    each.name == name and sensor.is_acceptable(reading, each, now)
  }

  claim if fails { identical(self, old self) }
  claim @policy == old @policy and @sensors.size == old @sensors.size
  claim every at, before in old @sensors {
    if succeeds and before.name == name and not before.health().is_out_of_service {
      sensor.has_recorded(before, @sensors[at], reading)
    } else {
      identical(@sensors[at], before)
    }
  }

  edit found = @sensors.first_where(each => each.name == name) else fail :unknown_sensor
  found.record(reading, now)
}

// Brings each sensor's record up to date, and fuses the latest readings of those that are then
// fresh and trusted. A reading is counted by the first vote that sees it, and by no later one.
pub fn Voter.vote(edit self, now: Moment) -> Verdict {
  spec before = old @sensors
  spec old_benchmark = verdict.choose_benchmark(before, old @policy, now)
  claim @policy == old @policy and @sensors.size == before.size

  // The verdict is right for the sensors as the vote leaves them.
  claim verdict.is_right_verdict(result, @sensors, @policy, now)

  // Each sensor is judged by the rules, against a benchmark from the sensors as they were.
  claim verdict.is_right_benchmark(old_benchmark, before, @policy, now)
  claim every at, after in @sensors {
    sensor.is_rightly_judged(before[at], after, old_benchmark, @policy, now)
  }

  // Neither the value nor any sensor comes to harm.
  claim if result.outcome is :fused(value, _) {
    verdict.resists_faults(value, @sensors, @policy, now)
  }

  claim every at, after in @sensors {
    harm.is_unharmed(before[at], after, before, @policy, now)
  } by {
    harm.judging_does_no_harm(before[at], @sensors[at], old_benchmark, before, @policy, now)
  }

  benchmark = verdict.choose_benchmark(@sensors, @policy, now)
  for edit each in @sensors { each.judge(benchmark, @policy, now) }
  verdict.decide(@sensors, @policy, now)
}

// Returns a sensor's running record, or none if there is no sensor of that name.
pub fn Voter.health(self, name: Str) -> Health? {
  claim (result is not none) == any each in @sensors { each.name == name }
  claim every each in @sensors {
    if each.name == name { result == each.health() }
  }

  @sensors.first_where(each => each.name == name)?.standing.health
}

// Leaves the sensor out of every vote, and throws its readings away, until it's put back.
pub fn Voter.take_out(edit self, name: Str) fails ServiceError {
  claim match (old self).health(name) {
    none => fails :unknown_sensor
    some(health) => if health.is_out_of_service { fails :already_out_of_service } else { succeeds }
  }

  claim if fails { identical(self, old self) }
  claim @policy == old @policy and @sensors.size == old @sensors.size
  claim if succeeds {
    every at, before in old @sensors {
      if before.name == name {
        sensor.was_taken_out(before, @sensors[at])
      } else {
        sensor.has_only_forgotten(before, @sensors[at], name)
      }
    }
  }

  edit found = @sensors.first_where(each => each.name == name) else fail :unknown_sensor
  if found.standing.health.is_out_of_service { fail :already_out_of_service }
  found.take_out()
  forget_movement_of(name, edit @sensors)
}

// Returns the sensor to service, set aside until it has given a whole run of agreeing readings.
pub fn Voter.put_back(edit self, name: Str) fails ServiceError {
  claim match (old self).health(name) {
    none => fails :unknown_sensor
    some(health) => if health.is_out_of_service { succeeds } else { fails :not_out_of_service }
  }

  claim if fails { identical(self, old self) }
  claim @policy == old @policy and @sensors.size == old @sensors.size
  claim every at, before in old @sensors {
    if succeeds and before.name == name {
      sensor.was_put_back(before, @sensors[at])
    } else {
      identical(@sensors[at], before)
    }
  }

  edit found = @sensors.first_where(each => each.name == name) else fail :unknown_sensor
  if not found.standing.health.is_out_of_service { fail :not_out_of_service }
  found.put_back()
}

// Forgets the sensor's readings, counts, cause, stuck value and correction, and sets it aside as
// untried. This takes the caller's word that the instrument has been changed or repaired. If it's
// out of service, it stays out.
pub fn Voter.replace(edit self, name: Str) fails ServiceError {
  claim if (old self).health(name) is none { fails :unknown_sensor } else { succeeds }
  claim if fails { identical(self, old self) }
  claim @policy == old @policy and @sensors.size == old @sensors.size
  claim if succeeds {
    every at, before in old @sensors {
      if before.name == name {
        sensor.was_replaced(before, @sensors[at])
      } else {
        sensor.has_only_forgotten(before, @sensors[at], name)
      }
    }
  }

  edit found = @sensors.first_where(each => each.name == name) else fail :unknown_sensor
  found.replace()
  forget_movement_of(name, edit @sensors)
}

// Adds a sensor after the others, in service and set aside as untried.
pub fn Voter.add(edit self, name: Str) fails ServiceError {
  claim if (old self).health(name) is none { succeeds } else { fails :name_in_use }
  claim if fails { identical(self, old self) }
  claim @policy == old @policy

  spec size = old @sensors.size
  claim if succeeds {
    @sensors.size == size + 1
      and identical(@sensors[..size], old @sensors)
      and sensor.is_brand_new(@sensors[size], name)
      and not @sensors[size].health().is_out_of_service
  }

  if @sensors.any(each => each.name == name) { fail :name_in_use }
  @sensors.push(Sensor.untried(name))
}

// Forgets the sensor. Those that are out of service count toward the quorum that has to be left.
pub fn Voter.remove(edit self, name: Str) fails ServiceError {
  claim match (old self).health(name) {
    none => fails :unknown_sensor
    some(_) => if old @sensors.size - 1 < @policy.quorum {
      fails :too_few_sensors
    } else {
      succeeds
    }
  }

  claim if fails { identical(self, old self) }
  claim @policy == old @policy
  claim if succeeds {
    @sensors.size == old @sensors.size - 1 and any gone in 0..old @sensors.size {
      (old @sensors)[gone].name == name and every at, after in @sensors {
        sensor.has_only_forgotten((old @sensors)[if at < gone { at } else { at + 1 }], after, name)
      }
    }
  }

  at = @sensors.find_where(each => each.name == name) else fail :unknown_sensor
  if @sensors.size <= @policy.quorum { fail :too_few_sensors }
  _ = @sensors.remove(at)
  forget_movement_of(name, edit @sensors)
}

// Has `correction` added to the value of each reading that is recorded for the sensor from now on,
// in place of any earlier correction. The sensor may be in service or out.
pub fn Voter.correct(edit self, name: Str, correction: Quantity) fails ServiceError {
  claim if (old self).health(name) is none { fails :unknown_sensor } else { succeeds }
  claim if fails { identical(self, old self) }
  claim @policy == old @policy and @sensors.size == old @sensors.size
  claim every at, before in old @sensors {
    if before.name == name {
      sensor.was_corrected(before, @sensors[at], correction)
    } else {
      identical(@sensors[at], before)
    }
  }

  edit found = @sensors.first_where(each => each.name == name) else fail :unknown_sensor
  found.correct(correction)
}

// An instrument reads a little differently once it has been worked on, and that mustn't get the
// steady ones called stuck.
fn forget_movement_of(name: Str, edit sensors: [Sensor]) {
  claim every at, before in old sensors { sensor.has_only_forgotten(before, sensors[at], name) }

  for edit each in sensors { each.forget_movement_of(name) }
}

spec fn measures_only(each: Sensor, sensors: [Sensor]) -> Bool {
  every name: Text {
    if each.baseline(name) is not none {
      any other in sensors { other.name == name and other.latest is not none }
    }
  }
}
