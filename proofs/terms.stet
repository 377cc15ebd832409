// The terms that more than one of the rules about histories is written in.
import ../sensor { Sensor }

pub spec fn keep_corrections(before: [Sensor], after: [Sensor]) -> Bool {
  after.size == before.size
    and every at, each in after { each.health().correction == before[at].health().correction }
}

// Whether no vote has seen its present value.
pub spec fn has_new_value(each: Sensor) -> Bool {
  each.health().frozen_run == 0 and every other: Text { each.baseline(other) is none }
}
