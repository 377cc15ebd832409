// Compares the voter with a slow model, which keeps every reading and finds overlaps by trying
// both ends of every range. It takes only the public types from the package.
import random
import sensorvote { Camp, Cause, Exclusion, Health, LeftOut, Outcome, Policy, Quantity, Range }
import sensorvote { Reading, ReadingError, Reason, ServiceError, Verdict, Voter }

data Track {
  name: Text,
  // The readings as they were corrected, and the values that they were given with.
  readings: List<Reading> = [],
  raw_values: List<Quantity> = [],
  readings_judged: Int = 0,
  // How many of the readings came before it was last put back.
  readings_retired: Int = 0,
  // The supporters' readings, from each fused vote that judged the present value. Each supporter's
  // begin with its first that wasn't then older than that value.
  sightings: List<Sighting> = [],
  // The raw value at each vote that found it stuck, since it was last trusted.
  stuck_values: List<Quantity> = [],
  health: Health = Health {},
}

// The target is what the supporter would have had to read to match the repeated value, once both
// were corrected.
data Sighting { name: Text, raw: i128, target: i128 }

data Model { policy: Policy, tracks: List<Track>, now: Moment = Moment.epoch() }

// The model does its sums in 128 bits, where none of them can overflow.
fn wide(amount: Quantity) -> i128 { i128(amount.units) }

fn gap(a: Quantity, b: Quantity) -> i128 { max(wide(a) - wide(b), wide(b) - wide(a)) }

fn halfway(range: Range) -> Quantity {
  Quantity.units(Int(wide(range.low) + gap(range.low, range.high) / 2))
}

fn holds(reading: Reading, point: Quantity) -> Bool {
  gap(point, reading.value) <= wide(reading.tolerance)
}

fn meets(reading: Reading, range: Range) -> Bool {
  holds(reading, reading.value.clamp(range.low, range.high))
}

fn ends(reading: Reading) -> List<Quantity> {
  [reading.value - reading.tolerance, reading.value + reading.tolerance]
}

fn Model.fresh(self) -> List<Track> {
  @tracks.filter(track => {
    not track.health.is_out_of_service
      and track.readings[track.readings_retired..].last() is some(last)
      and last.at <= @now <= last.at + @policy.max_age
  })
}

fn Model.track(self, name: Str) -> read Track? { @tracks.first_where(each => each.name == name) }

fn Track.latest(self) -> Reading { @readings.last() else panic("it has a reading") }

fn Track.latest_raw(self) -> Quantity { @raw_values.last() else panic("it has a reading") }

fn largest_camps(tracks: [Track]) -> List<Camp> {
  var camps = List<Camp>()
  for point in tracks.flat_map(track => ends(track.latest())).sorted() {
    sensors = tracks.filter(track => holds(track.latest(), point)).map(track => track.name)
    if sensors.is_empty() { continue }
    if edit camps.first_where(camp => camp.sensors == sensors) is some(camp) {
      camp.range = Range { low: camp.range.low, high: point }
    } else {
      camps.push(Camp { range: Range { low: point, high: point }, sensors })
    }
  }

  camps.filter(camp => camps.all(other => other.sensors.size <= camp.sensors.size))
}

fn Model.verdict(self) -> Verdict {
  camps = largest_camps(@fresh().filter(track => track.health.exclusion is none))
  var verdict = Verdict { outcome: :no_quorum, supporters: [], left_out: [] }
  if camps.size > 1 {
    verdict.outcome = :conflict(camps)
  } else if camps is [camp] and camp.sensors.size >= @policy.quorum {
    verdict.outcome = :fused(halfway(camp.range), camp.range)
    verdict.supporters = camp.sensors
  }

  for track in @tracks.filter(track => not verdict.supporters.has(track.name)) {
    reason: Reason = match track.health.exclusion {
      _ if track.health.is_out_of_service => :out_of_service
      some(out) => :set_aside(out.cause, @policy.recovery_run - out.agreeing_run)
      none if track.readings.is_empty() => :no_reading
      none if verdict.supporters.is_empty() => :no_agreement
      none => :outvoted
    }

    verdict.left_out.push(LeftOut { sensor: track.name, reason })
  }

  verdict
}

fn Model.camp_to_agree_with(self) -> Camp? {
  verdict = @verdict()
  if verdict.outcome is :fused(_, range) { return Camp { range, sensors: verdict.supporters } }
  credible =
    @fresh().filter(track => (track.health.exclusion?.cause else :silent) is :silent | :untried)
  [camp] = largest_camps(credible) else return none
  backers = @fresh().count(track => meets(track.latest(), camp.range))
  if backers >= @policy.quorum { camp } else { none }
}

fn Track.is_frozen(edit self, supporters: [Track], sensors: Int, policy: Policy) -> Bool {
  last_other = @raw_values.find_last_where(raw => raw != @latest_raw()) else -1
  repeats = @readings[max(last_other + 1, @readings_retired)..]
  others = supporters.filter(track => track.name != @name)
  compared = others.filter(track => {
    repeats.any(reading => reading.at <= track.latest().at)
      or @sightings.any(each => each.name == track.name)
  })

  for track in compared {
    raw = wide(track.latest_raw())
    correction = wide(track.latest().value) - raw
    @sightings.push(Sighting { name: track.name, raw, target: wide(@latest().value) - correction })
  }

  moved = others.count(track => {
    nearest_raw(@sightings.filter(each => each.name == track.name)) is some(nearest)
      and (nearest - wide(track.latest_raw())).abs() > wide(policy.movement)
  })

  is_one_enough = policy.quorum == 1 or sensors == 2
  2 * moved > others.size and (moved >= 2 or is_one_enough)
}

// Each sighting is compared with the nearest before it, by its own target. On a tie, the earlier
// stays.
fn nearest_raw(sightings: [Sighting]) -> i128? {
  var nearest = (try sightings.first()).raw
  for each in sightings {
    if (each.raw - each.target).abs() < (nearest - each.target).abs() { nearest = each.raw }
  }

  nearest
}

// Whether the reading lies within the extremes of the range and of this sensor's readings, from its
// latest at the last vote.
fn Track.has_passed_through(self, reading: Reading, range: Range) -> Bool {
  points = @readings[max(@readings_judged - 1, @readings_retired)..].flat_map(each => ends(each))
  sorted = (points + [range.low, range.high]).sorted()
  meets(reading, Range { low: sorted[0], high: sorted[sorted.size - 1] })
}

// With no supporters, the range is provisional.
fn Track.judge(
  edit self,
  camp: Camp,
  fresh: [Track],
  supporters: [Track],
  sensors: Int,
  policy: Policy,
) {
  range = camp.range
  is_frozen = @is_frozen(supporters, sensors, policy)
  agrees = meets(@latest(), range)
  disagrees = not agrees and not supporters.is_empty()
  doubters = fresh.filter(other => {
    @readings[@readings_judged..].any(reading => not other.has_passed_through(reading, range))
  })

  is_unbroken = if camp.sensors.size >= policy.quorum {
    camp.sensors.size - doubters.count(other => camp.sensors.has(other.name)) >= policy.quorum
  } else {
    not doubters.any(other => meets(other.latest(), range))
  }

  raw = @latest_raw()
  edit health = @health
  health.frozen += Int(is_frozen)
  health.frozen_run += Int(is_frozen)
  health.disagreements += Int(disagrees)
  health.disagreeing_run = if agrees { 0 } else { health.disagreeing_run + Int(disagrees) }
  if health.frozen_run >= policy.stuck_limit {
    health.exclusion = Exclusion { cause: :stuck }
    if is_frozen { @stuck_values.push(raw) }
  } else if disagrees and health.disagreeing_run >= policy.stray_limit {
    health.exclusion = Exclusion { cause: :strayed }
  } else if health.exclusion is some(out) {
    var run = if is_frozen or not agrees {
      0
    } else if is_unbroken {
      out.agreeing_run + 1
    } else {
      1
    }

    if run == 1 and @stuck_values.last() == raw { run = 0 }
    health.exclusion = Exclusion { cause: out.cause, agreeing_run: run }
    if run == policy.recovery_run {
      health.exclusion = none
      @stuck_values = []
    }
  }
}

fn Model.vote(edit self) -> Verdict {
  fresh = @fresh().map(track => track.name)
  for edit track in @tracks {
    if track.health.is_out_of_service or track.readings.is_empty() { continue }
    if fresh.has(track.name) { continue }
    track.health.exclusion = Exclusion { cause: track.health.exclusion?.cause else :silent }
  }

  target = @camp_to_agree_with()
  fresh_tracks = @fresh()
  sensors = @tracks.size
  names = @verdict().supporters
  supporters = @tracks.filter(track => names.has(track.name))
  for edit track in @tracks {
    if track.health.is_out_of_service or track.readings_judged == track.readings.size { continue }
    if fresh.has(track.name) and target is some(camp) {
      track.judge(camp, fresh_tracks, supporters, sensors, @policy)
    } else if edit track.health.exclusion is some(out) {
      out.agreeing_run = 0
    }

    track.readings_judged = track.readings.size
  }

  @verdict()
}

// Returns why the reading was refused, if it was.
fn Model.record(edit self, name: Str, reading: Reading) -> ReadingError? {
  edit track = @tracks.first_where(each => each.name == name) else return :unknown_sensor
  if reading.tolerance < 0 { return :negative_tolerance }
  value = wide(reading.value) + wide(track.health.correction)
  room = [value - i128(Int.min_value()), i128(Int.max_value()) - value]
  if room.any(distance => distance < wide(reading.tolerance)) { return :out_of_range }
  if reading.at > @now { return :from_the_future }
  if track.readings.last() is some(last) and last.at >= reading.at and last.at <= @now {
    return :not_newer
  }

  if track.health.is_out_of_service { return none }
  goes_back = track.readings.last() is some(last) and last.at > @now
  if goes_back and edit track.health.exclusion is some(out) { out.agreeing_run = 0 }
  if track.raw_values.last() != reading.value {
    track.sightings = []
    track.health.frozen_run = 0
  }

  track.readings.push(Reading { ..reading, value: Quantity.units(Int(value)) })
  track.raw_values.push(reading.value)
  none
}

// Returns why the call was refused, if it was.
fn Model.correct(edit self, name: Str, correction: Quantity) -> ServiceError? {
  edit track = @tracks.first_where(each => each.name == name) else return :unknown_sensor
  track.health.correction = correction
  none
}

type Service = take_out | put_back | replace | add | remove

// Returns why the call was refused, if it was.
fn Model.serve(edit self, service: Service, name: Str) -> ServiceError? {
  untried = Track { name, health: Health { exclusion: Exclusion { cause: :untried } } }
  at = @tracks.find_where(track => track.name == name) else {
    if service != :add { return :unknown_sensor }
    @tracks.push(untried)
    return none
  }

  is_out = @tracks[at].health.is_out_of_service
  match service {
    :add => return :name_in_use
    :take_out if is_out => return :already_out_of_service
    :take_out => @tracks[at].health.is_out_of_service = true
    :put_back if not is_out => return :not_out_of_service
    :put_back => @tracks[at].put_back()
    :replace => @tracks[at] = Track {
      ..untried,
      health: Health { ..untried.health, is_out_of_service: is_out },
    }
    :remove if @tracks.size - 1 < @policy.quorum => return :too_few_sensors
    :remove => _ = @tracks.remove(at)
  }

  for edit track in @tracks { track.sightings.retain(each => each.name != name) }
  none
}

fn Track.put_back(edit self) {
  @health.is_out_of_service = false
  @health.exclusion = Exclusion { cause: @health.exclusion?.cause else :untried }
  @readings_judged = @readings.size
  @readings_retired = @readings.size
  @sightings = []
}

// A run's values are up to six steps either side of a centre. Both are in millionths.
table Scale          | centre: Int         | step: Int {
  whole_numbers      | 6_000_000           | 1_000_000
  around_zero        | 0                   | 1
  negative_fractions | -273_150_000        | 333_333
  at_the_top         | Int.max_value() - 6 | 1
  at_the_bottom      | Int.min_value() + 6 | 1
  end_to_end         | 0                   | Int.max_value() / 6
}

fn Scale.steps(self, count: Int) -> Quantity { Quantity.units(@step * count) }

fn Scale.value(self, steps: Int) -> Quantity { Quantity.units(@centre) + @steps(steps) }

type Fault = silent | stuck | strayed

// What happened in a run, so that a test can see that it reached the cases that it's meant to.
data Run {
  verdicts: List<Verdict> = [],
  refusals: List<ReadingError> = [],
  services: List<(Service, ServiceError?)> = [],
  corrections: List<ServiceError?> = [],
}

type Timing = steady | set_back_at_times

// A short jump leaves some readings fresh, and the clock soon catches up with the rest.
fn Timing.jump_back(self, edit rng: random.Rng) -> Duration {
  if self == :steady or rng.below(12) != 0 { return 0s }
  if rng.below(4) == 0 { 24h } else { 500ms * (1 + rng.below(12)) }
}

type Operator = absent | at_work

// Most calls bring a sensor in, or there would seldom be a value.
const services: List<Service> = [
  :take_out,
  :take_out,
  :put_back,
  :put_back,
  :put_back,
  :put_back,
  :replace,
  :add,
  :add,
  :remove,
]

// Now and then makes some calls, of both the voter and the model.
fn Operator.visit(
  self,
  names: [Text],
  edit voter: Voter,
  edit model: Model,
  edit run: Run,
  edit rng: random.Rng,
) {
  if self == :absent or rng.below(4 * names.size) != 0 { return }
  name = names[rng.below(names.size)]
  for _ in 0..=rng.below(3) {
    service = services[rng.below(services.size)]
    var refusal: ServiceError? = none
    serve(edit voter, service, name) catch problem { refusal = problem }
    expect refusal == model.serve(service, name)
    for each in names { expect voter.health(each) == model.track(each)?.health }
    run.services.push((service, refusal))
  }
}

fn serve(edit voter: Voter, service: Service, name: Str) {
  match service {
    :take_out => voter.take_out(name)
    :put_back => voter.put_back(name)
    :replace => voter.replace(name)
    :add => voter.add(name)
    :remove => voter.remove(name)
  }
}

type Calibrator = absent | at_work

// Now and then corrects a sensor, in both the voter and the model. Most corrections are small, or
// there would seldom be a value.
fn Calibrator.visit(
  self,
  names: [Text],
  scale: Scale,
  edit voter: Voter,
  edit model: Model,
  edit run: Run,
  edit rng: random.Rng,
) {
  if self == :absent or rng.below(2 * names.size) != 0 { return }
  name = names[rng.below(names.size)]
  correction = scale.steps(if rng.below(8) == 0 { rng.below(13) - 6 } else { rng.below(3) - 1 })
  var refusal: ServiceError? = none
  voter.correct(name, correction) catch problem { refusal = problem }
  expect refusal == model.correct(name, correction)
  for each in names { expect voter.health(each) == model.track(each)?.health }
  run.corrections.push(refusal)
}

// Plays rounds in which the quantity wanders, and sensors break and are mended at random.
fn compare(
  seed: Int,
  rounds: Int,
  scale: Scale,
  timing: Timing,
  operator: Operator = :absent,
  calibrator: Calibrator = :absent,
) -> Run {
  var rng = random.new(seed)
  names = List.filled_by(1 + rng.below(5), n => "s{n}")
  policy = Policy {
    quorum: 1 + rng.below(names.size),
    max_age: 1s * rng.below(4),
    movement: scale.steps(rng.below(2)),
    stuck_limit: 1 + rng.below(3),
    stray_limit: 1 + rng.below(3),
    recovery_run: 1 + rng.below(3),
  }

  var voter = Voter.new(names, policy)
  var model = Model { policy, tracks: names.map(name => Track { name }) }
  var faults = List<Fault?>.filled(names.size, none), truth = 0, run = Run {}
  for _ in 0..rounds {
    model.now += 1s - timing.jump_back(edit rng)
    truth = (truth + rng.below(3) - 1).clamp(-6, 6)
    for at, name in names {
      operator.visit(names, edit voter, edit model, edit run, edit rng)
      calibrator.visit(names, scale, edit voter, edit model, edit run, edit rng)
      if rng.below(5) == 0 { faults[at] = Fault.all.get(rng.below(7)) }
      value = match faults[at] {
        none => scale.value(truth)
        some(:stuck) => model.track(name)?.raw_values.last() else scale.value(-6)
        some(:strayed) => scale.value(rng.below(13) - 6)
        some(:silent) => continue
      }

      delay = if rng.below(8) == 0 { 1s * (rng.below(5) - 1) } else { 0s }
      tolerance = scale.steps(if rng.below(50) == 0 { -1 } else { rng.below(4) })
      reading = Reading { at: model.now - delay, value, tolerance }
      var refusal: ReadingError? = none
      voter.record(name, reading, model.now) catch problem { refusal = problem }
      expect refusal == model.record(name, reading)
      if refusal is some(problem) { run.refusals.push(problem) }
    }

    for _ in 0..rng.below(3) {
      operator.visit(names, edit voter, edit model, edit run, edit rng)
      calibrator.visit(names, scale, edit voter, edit model, edit run, edit rng)
      model.now -= timing.jump_back(edit rng)
      verdict = voter.vote(model.now)
      expect verdict == model.vote()
      for track in model.tracks { expect voter.health(track.name) == track.health }
      run.verdicts.push(verdict)
    }
  }

  run
}

test "the voter agrees with the model" (seed: u32) {
  _ = compare(seed, 30, each(Scale.all), each(Timing.all))
}

test "long runs agree with the model, and reach every outcome, cause and refusal" {
  scale = each(Scale.all)
  timing = each(Timing.all)
  runs = List.filled_by(20, seed => compare(seed, 150, scale, timing))
  verdicts = runs.flat_map(run => run.verdicts)
  outcomes: List<Outcome> = verdicts.map(verdict => verdict.outcome)
  expect outcomes.count(outcome => outcome is :fused(..)) > 100
  expect outcomes.count(outcome => outcome is :conflict(_)) > 10
  expect outcomes.count(outcome => outcome is :no_quorum) > 10
  left_out = verdicts.flat_map(verdict => verdict.left_out)
  for cause in [Cause.silent, :stuck, :strayed] {
    expect left_out.count(each => each.reason == :set_aside(cause, 1)) > 10
  }

  refusals = runs.flat_map(run => run.refusals)
  expect refusals.has(:negative_tolerance)
  expect refusals.has(:from_the_future) and refusals.has(:not_newer)
  expect refusals.has(:out_of_range) == (scale is :at_the_top | :at_the_bottom | :end_to_end)
}

test "the voter agrees with the model while sensors are serviced" (seed: u32) {
  _ = compare(seed, 30, each(Scale.all), each(Timing.all), :at_work)
}

test "long runs with an operator agree with the model, and reach every call, refusal and cause" {
  timing = each(Timing.all)
  runs = List.filled_by(60, seed => compare(seed, 150, :whole_numbers, timing, :at_work))
  calls = runs.flat_map(run => run.services)
  for service in Service.all { expect calls.count(call => call == (service, none)) > 50 }
  for problem in ServiceError.all { expect calls.count(call => call.1 == problem) > 50 }
  verdicts = runs.flat_map(run => run.verdicts)
  expect verdicts.count(verdict => verdict.outcome is :fused(..)) > 1000
  left_out = verdicts.flat_map(verdict => verdict.left_out)
  expect left_out.count(each => each.reason == :out_of_service) > 1000
  for cause in Cause.all {
    expect left_out.count(each => each.reason == :set_aside(cause, 1)) > 10
  }
}

test "the voter agrees with the model while sensors are corrected" (seed: u32) {
  _ = compare(seed, 30, each(Scale.all), :set_back_at_times, each(Operator.all), :at_work)
}

test "long runs with corrections agree with the model, and reach every cause and both refusals" {
  scale = each(Scale.all)
  timing = each(Timing.all)
  runs = List.filled_by(30, seed => {
    compare(seed, 150, scale, timing, Operator.all[seed % 2], :at_work)
  })

  corrections = runs.flat_map(run => run.corrections)
  expect corrections.count(refusal => refusal is none) > 1000
  expect corrections.count(refusal => refusal == :unknown_sensor) > 10
  verdicts = runs.flat_map(run => run.verdicts)
  expect verdicts.count(verdict => verdict.outcome is :fused(..)) > 500
  left_out = verdicts.flat_map(verdict => verdict.left_out)
  for cause in Cause.all {
    expect left_out.count(each => each.reason == :set_aside(cause, 1)) > 10
  }

  refusals = runs.flat_map(run => run.refusals)
  expect refusals.has(:out_of_range) == (scale is :at_the_top | :at_the_bottom | :end_to_end)
}
