// A slow model of the voter, which keeps every reading and finds overlaps by trying both ends of
// every range. It takes only the public types from the package, and mustn't share any of its code.
import sensorvote { Camp, Exclusion, Health, LeftOut, Policy, Quantity, Range, Reading }
import sensorvote { ReadingError, Reason, ServiceError, Verdict }

pub data Track {
  name: Text,
  // The readings as they were corrected, and the values that they were given with.
  readings: List<Reading> = [],
  raw_values: List<Quantity> = [],
  readings_judged: Int = 0,
  // How many of the readings came before it was last put back.
  readings_retired: Int = 0,
  // The supporters' readings, from each fused vote that judged the present value. Each supporter's
  // begin with its first that wasn't then older than that value.
  sightings: List<Sighting> = [],
  // The raw value at each vote that found it stuck, since it was last trusted.
  stuck_values: List<Quantity> = [],
  health: Health = Health {},
}

// The target is what the supporter would have had to read to match the repeated value, once both
// were corrected.
pub data Sighting { name: Text, raw: i128, target: i128 }

pub data Model { policy: Policy, tracks: List<Track>, now: Moment = Moment.epoch() }

// The model does its sums in 128 bits, where none of them can overflow.
fn wide(amount: Quantity) -> i128 { i128(amount.units) }

fn gap(a: Quantity, b: Quantity) -> i128 { max(wide(a) - wide(b), wide(b) - wide(a)) }

fn halfway(range: Range) -> Quantity {
  Quantity.units(Int(wide(range.low) + gap(range.low, range.high) / 2))
}

fn holds(reading: Reading, point: Quantity) -> Bool {
  gap(point, reading.value) <= wide(reading.tolerance)
}

fn meets(reading: Reading, range: Range) -> Bool {
  holds(reading, reading.value.clamp(range.low, range.high))
}

fn ends(reading: Reading) -> List<Quantity> {
  [reading.value - reading.tolerance, reading.value + reading.tolerance]
}

fn Model.fresh(self) -> List<Track> {
  @tracks.filter(track => {
    not track.health.is_out_of_service
      and track.readings[track.readings_retired..].last() is some(last)
      and last.at <= @now <= last.at + @policy.max_age
  })
}

pub fn Model.track(self, name: Str) -> read Track? {
  @tracks.first_where(each => each.name == name)
}

fn Track.latest(self) -> Reading { @readings.last() else panic("it has a reading") }

fn Track.latest_raw(self) -> Quantity { @raw_values.last() else panic("it has a reading") }

fn largest_camps(tracks: [Track]) -> List<Camp> {
  var camps = List<Camp>()
  for point in tracks.flat_map(track => ends(track.latest())).sorted() {
    sensors = tracks.filter(track => holds(track.latest(), point)).map(track => track.name)
    if sensors.is_empty() { continue }
    if edit camps.first_where(camp => camp.sensors == sensors) is some(camp) {
      camp.range = Range { low: camp.range.low, high: point }
    } else {
      camps.push(Camp { range: Range { low: point, high: point }, sensors })
    }
  }

  camps.filter(camp => camps.all(other => other.sensors.size <= camp.sensors.size))
}

fn Model.verdict(self) -> Verdict {
  camps = largest_camps(@fresh().filter(track => track.health.exclusion is none))
  var verdict = Verdict { outcome: :no_quorum, supporters: [], left_out: [] }
  if camps.size > 1 {
    verdict.outcome = :conflict(camps)
  } else if camps is [camp] and camp.sensors.size >= @policy.quorum {
    verdict.outcome = :fused(halfway(camp.range), camp.range)
    verdict.supporters = camp.sensors
  }

  for track in @tracks.filter(track => not verdict.supporters.has(track.name)) {
    reason: Reason = match track.health.exclusion {
      _ if track.health.is_out_of_service => :out_of_service
      some(out) => :set_aside(out.cause, @policy.recovery_run - out.agreeing_run)
      none if track.readings.is_empty() => :no_reading
      none if verdict.supporters.is_empty() => :no_agreement
      none => :outvoted
    }

    verdict.left_out.push(LeftOut { sensor: track.name, reason })
  }

  verdict
}

fn Model.camp_to_agree_with(self) -> Camp? {
  verdict = @verdict()
  if verdict.outcome is :fused(_, range) { return Camp { range, sensors: verdict.supporters } }
  credible =
    @fresh().filter(track => (track.health.exclusion?.cause else :silent) is :silent | :untried)
  [camp] = largest_camps(credible) else return none
  backers = @fresh().count(track => meets(track.latest(), camp.range))
  if backers >= @policy.quorum { camp } else { none }
}

fn Track.is_frozen(edit self, supporters: [Track], sensors: Int, policy: Policy) -> Bool {
  last_other = @raw_values.find_last_where(raw => raw != @latest_raw()) else -1
  repeats = @readings[max(last_other + 1, @readings_retired)..]
  others = supporters.filter(track => track.name != @name)
  compared = others.filter(track => {
    repeats.any(reading => reading.at <= track.latest().at)
      or @sightings.any(each => each.name == track.name)
  })

  for track in compared {
    raw = wide(track.latest_raw())
    correction = wide(track.latest().value) - raw
    @sightings.push(Sighting { name: track.name, raw, target: wide(@latest().value) - correction })
  }

  moved = others.count(track => {
    nearest_raw(@sightings.filter(each => each.name == track.name)) is some(nearest)
      and (nearest - wide(track.latest_raw())).abs() > wide(policy.movement)
  })

  is_one_enough = policy.quorum == 1 or sensors == 2
  2 * moved > others.size and (moved >= 2 or is_one_enough)
}

// Each sighting is compared with the nearest before it, by its own target. On a tie, the earlier
// stays.
fn nearest_raw(sightings: [Sighting]) -> i128? {
  var nearest = (try sightings.first()).raw
  for each in sightings {
    if (each.raw - each.target).abs() < (nearest - each.target).abs() { nearest = each.raw }
  }

  nearest
}

// Whether the reading lies within the extremes of the range and of this sensor's readings, from its
// latest at the last vote.
fn Track.has_passed_through(self, reading: Reading, range: Range) -> Bool {
  points = @readings[max(@readings_judged - 1, @readings_retired)..].flat_map(each => ends(each))
  sorted = (points + [range.low, range.high]).sorted()
  meets(reading, Range { low: sorted[0], high: sorted[sorted.size - 1] })
}

// With no supporters, the range is provisional.
fn Track.judge(
  edit self,
  camp: Camp,
  fresh: [Track],
  supporters: [Track],
  sensors: Int,
  policy: Policy,
) {
  range = camp.range
  is_frozen = @is_frozen(supporters, sensors, policy)
  agrees = meets(@latest(), range)
  disagrees = not agrees and not supporters.is_empty()
  doubters = fresh.filter(other => {
    @readings[@readings_judged..].any(reading => not other.has_passed_through(reading, range))
  })

  is_unbroken = if camp.sensors.size >= policy.quorum {
    camp.sensors.size - doubters.count(other => camp.sensors.has(other.name)) >= policy.quorum
  } else {
    not doubters.any(other => meets(other.latest(), range))
  }

  raw = @latest_raw()
  edit health = @health
  health.frozen += Int(is_frozen)
  health.frozen_run += Int(is_frozen)
  health.disagreements += Int(disagrees)
  health.disagreeing_run = if agrees { 0 } else { health.disagreeing_run + Int(disagrees) }
  if health.frozen_run >= policy.stuck_limit {
    health.exclusion = Exclusion { cause: :stuck }
    if is_frozen { @stuck_values.push(raw) }
  } else if disagrees and health.disagreeing_run >= policy.stray_limit {
    health.exclusion = Exclusion { cause: :strayed }
  } else if health.exclusion is some(out) {
    var run = if is_frozen or not agrees {
      0
    } else if is_unbroken {
      out.agreeing_run + 1
    } else {
      1
    }

    if run == 1 and @stuck_values.last() == raw { run = 0 }
    health.exclusion = Exclusion { cause: out.cause, agreeing_run: run }
    if run == policy.recovery_run {
      health.exclusion = none
      @stuck_values = []
    }
  }
}

pub fn Model.vote(edit self) -> Verdict {
  fresh = @fresh().map(track => track.name)
  for edit track in @tracks {
    if track.health.is_out_of_service or track.readings.is_empty() { continue }
    if fresh.has(track.name) { continue }
    track.health.exclusion = Exclusion { cause: track.health.exclusion?.cause else :silent }
  }

  target = @camp_to_agree_with()
  fresh_tracks = @fresh()
  sensors = @tracks.size
  names = @verdict().supporters
  supporters = @tracks.filter(track => names.has(track.name))
  for edit track in @tracks {
    if track.health.is_out_of_service or track.readings_judged == track.readings.size { continue }
    if fresh.has(track.name) and target is some(camp) {
      track.judge(camp, fresh_tracks, supporters, sensors, @policy)
    } else if edit track.health.exclusion is some(out) {
      out.agreeing_run = 0
    }

    track.readings_judged = track.readings.size
  }

  @verdict()
}

// Returns why the reading was refused, if it was.
pub fn Model.record(edit self, name: Str, reading: Reading) -> ReadingError? {
  edit track = @tracks.first_where(each => each.name == name) else return :unknown_sensor
  if reading.tolerance < 0 { return :negative_tolerance }
  value = wide(reading.value) + wide(track.health.correction)
  room = [value - i128(Int.min_value()), i128(Int.max_value()) - value]
  if room.any(distance => distance < wide(reading.tolerance)) { return :out_of_range }
  if reading.at > @now { return :from_the_future }
  if track.readings.last() is some(last) and last.at >= reading.at and last.at <= @now {
    return :not_newer
  }

  if track.health.is_out_of_service { return none }
  goes_back = track.readings.last() is some(last) and last.at > @now
  if goes_back and edit track.health.exclusion is some(out) { out.agreeing_run = 0 }
  if track.raw_values.last() != reading.value {
    track.sightings = []
    track.health.frozen_run = 0
  }

  track.readings.push(Reading { ..reading, value: Quantity.units(Int(value)) })
  track.raw_values.push(reading.value)
  none
}

// Returns why the call was refused, if it was.
pub fn Model.correct(edit self, name: Str, correction: Quantity) -> ServiceError? {
  edit track = @tracks.first_where(each => each.name == name) else return :unknown_sensor
  track.health.correction = correction
  none
}

pub type Service = take_out | put_back | replace | add | remove

// Returns why the call was refused, if it was.
pub fn Model.serve(edit self, service: Service, name: Str) -> ServiceError? {
  untried = Track { name, health: Health { exclusion: Exclusion { cause: :untried } } }
  at = @tracks.find_where(track => track.name == name) else {
    if service != :add { return :unknown_sensor }
    @tracks.push(untried)
    return none
  }

  is_out = @tracks[at].health.is_out_of_service
  match service {
    :add => return :name_in_use
    :take_out if is_out => return :already_out_of_service
    :take_out => @tracks[at].health.is_out_of_service = true
    :put_back if not is_out => return :not_out_of_service
    :put_back => @tracks[at].put_back()
    :replace => @tracks[at] = Track {
      ..untried,
      health: Health { ..untried.health, is_out_of_service: is_out },
    }
    :remove if @tracks.size - 1 < @policy.quorum => return :too_few_sensors
    :remove => _ = @tracks.remove(at)
  }

  for edit track in @tracks { track.sightings.retain(each => each.name != name) }
  none
}

fn Track.put_back(edit self) {
  @health.is_out_of_service = false
  @health.exclusion = Exclusion { cause: @health.exclusion?.cause else :untried }
  @readings_judged = @readings.size
  @readings_retired = @readings.size
  @sightings = []
}
