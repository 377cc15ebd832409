// What recording a reading is proved to do to a sensor.
part of sensor

pub spec fn is_acceptable(reading: Reading, sensor: Sensor, now: Moment) -> Bool {
  reading.tolerance >= 0
    and corrected(reading, sensor) - reading.tolerance.units >= Int.min_value()
    and corrected(reading, sensor) + reading.tolerance.units <= Int.max_value()
    and reading.at <= now
    and if last_kept(sensor) is some(last) { last.at < reading.at or last.at > now }
}

// The reading's value with the sensor's present correction, in millionths.
pub spec fn corrected(reading: Reading, sensor: Sensor) -> Int {
  reading.value.units + sensor.health().correction.units
}

// The reading becomes the latest, and joins those that the next vote will judge.
pub spec fn has_recorded(before: Sensor, after: Sensor, reading: Reading) -> Bool {
  after.name == before.name
    and counts_nothing(before, after, reading)
    and after.latest is some(sample)
    and sample.at == reading.at
    and sample.raw == reading.value
    and sample.value.units == corrected(reading, before)
    and sample.range.low.units == corrected(reading, before) - reading.tolerance.units
    and sample.range.high.units == corrected(reading, before) + reading.tolerance.units
    and after.trail is some(trail)
    and trail.low == min(sample.range.low, (before.trail else sample.range).low)
    and trail.high == max(sample.range.high, (before.trail else sample.range).high)
    and after.unjudged is some(batch)
    and every range: Range {
      batch.all_overlap(range)
        == (meet(sample.range, range)
          and if before.unjudged is some(earlier) { earlier.all_overlap(range) })
    }
}

// Only a vote counts a reading. All that recording one can do is to end a frozen run, if the raw
// value has changed, and to start an agreeing run again, if the date has gone back.
spec fn counts_nothing(before: Sensor, after: Sensor, reading: Reading) -> Bool {
  exclusion: Exclusion? = if before.health().exclusion is some(out)
      and not is_later(reading, before) {
    Exclusion { cause: out.cause }
  } else {
    before.health().exclusion
  }

  frozen_run = if last_kept(before)?.raw == reading.value { before.health().frozen_run } else { 0 }
  after.health() == Health { ..before.health(), exclusion, frozen_run }
    and after.standing.stuck_value == before.standing.stuck_value
    and if before.latest is some(last) and last.raw == reading.value {
      stillness.has_repeated(before.stillness, after.stillness, reading.at)
    } else {
      stillness.has_begun(after.stillness, reading.at)
    }
}

pub spec fn is_later(reading: Reading, sensor: Sensor) -> Bool {
  if last_kept(sensor) is some(last) { reading.at > last.at }
}
