// What each of the operator's calls is proved to do to a sensor.
part of sensor

// It keeps its health, and of its readings just the last, which no vote will see.
pub spec fn was_taken_out(before: Sensor, after: Sensor) -> Bool {
  after.name == before.name
    and after.health() == Health { ..before.health(), is_out_of_service: true }
    and after.standing.stuck_value == before.standing.stuck_value
    and after.withdrawn == last_kept(before)
    and has_nothing_to_judge(after)
}

// It's set aside with the whole run to give, and keeps its counts and any cause.
pub spec fn was_put_back(before: Sensor, after: Sensor) -> Bool {
  exclusion = Exclusion { cause: before.health().exclusion?.cause else :untried, agreeing_run: 0 }
  after.name == before.name
    and after.health() == Health { ..before.health(), exclusion, is_out_of_service: false }
    and after.standing.stuck_value == before.standing.stuck_value
    and after.withdrawn == before.withdrawn
    and has_nothing_to_judge(after)
}

pub spec fn was_replaced(before: Sensor, after: Sensor) -> Bool {
  is_brand_new(after, before.name)
    and after.health().is_out_of_service == before.health().is_out_of_service
}

// Nothing changes but its correction, not even a reading that no vote has seen.
pub spec fn was_corrected(before: Sensor, after: Sensor, correction: Quantity) -> Bool {
  identical(after, Sensor { ..before, standing: after.standing })
    and after.health() == Health { ..before.health(), correction }
    and after.standing.stuck_value == before.standing.stuck_value
}

// Whether it has no readings, counts or correction, and is untried with the whole run to give.
pub spec fn is_brand_new(sensor: Sensor, name: Str) -> Bool {
  exclusion = Exclusion { cause: :untried, agreeing_run: 0 }
  sensor.name == name
    and sensor.health()
      == Health { exclusion, is_out_of_service: sensor.health().is_out_of_service }
    and sensor.standing.stuck_value is none
    and sensor.withdrawn is none
    and has_nothing_to_judge(sensor)
}

// It will measure the named sensor's movement afresh, and nothing else about it has changed.
pub spec fn has_only_forgotten(before: Sensor, after: Sensor, name: Str) -> Bool {
  after.name == before.name
    and after.standing == before.standing
    and after.latest == before.latest
    and after.withdrawn == before.withdrawn
    and after.trail == before.trail
    and after.unjudged == before.unjudged
    and stillness.has_forgotten(before.stillness, after.stillness, name)
}
