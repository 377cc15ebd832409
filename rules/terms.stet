// The terms that the other files in this folder share.
part of sensor

pub spec fn Sensor.health(self) -> Health { @standing.health }

// The last reading that it gave in service, even if it has been taken out since.
pub spec fn last_kept(sensor: Sensor) -> Sample? { sensor.latest else sensor.withdrawn }

// Whether it has no reading for a vote to use, and measures no other sensor's movement.
pub spec fn has_nothing_to_judge(sensor: Sensor) -> Bool {
  sensor.latest is none
    and sensor.trail is none
    and sensor.unjudged is none
    and every other: Text { sensor.baseline(other) is none }
}

// Whether each of its new readings overlaps the range.
pub spec fn Sensor.keeps_to(self, range: Range) -> Bool {
  if @unjudged is some(batch) { batch.all_overlap(range) }
}

pub spec fn Sensor.is_judged(self) -> Bool { @unjudged is none }

pub spec fn Sensor.baseline(self, other: Str) -> Quantity? { @stillness.baseline(other) }

pub spec fn is_fresh(sensor: Sensor, policy: Policy, now: Moment) -> Bool {
  sensor.latest is some(sample) and 0s <= now - sample.at <= policy.max_age
}

pub spec fn covers(outer: Range, inner: Range) -> Bool {
  outer.low <= inner.low and inner.high <= outer.high
}

pub spec fn meet(a: Range, b: Range) -> Bool { max(a.low, b.low) <= min(a.high, b.high) }
