// Makes the same random calls of a voter and of the slow model, and expects the same answers.
import random
import sensorvote { Policy, Quantity, Reading, ReadingError, ServiceError, Verdict, Voter }
import ./model { Model, Service, Track }

// A run's values are up to six steps either side of a centre. Both are in millionths.
pub table Scale      | centre: Int         | step: Int {
  whole_numbers      | 6_000_000           | 1_000_000
  around_zero        | 0                   | 1
  negative_fractions | -273_150_000        | 333_333
  at_the_top         | Int.max_value() - 6 | 1
  at_the_bottom      | Int.min_value() + 6 | 1
  end_to_end         | 0                   | Int.max_value() / 6
}

fn Scale.steps(self, count: Int) -> Quantity { Quantity.units(@step * count) }

fn Scale.value(self, steps: Int) -> Quantity { Quantity.units(@centre) + @steps(steps) }

type Fault = silent | stuck | strayed

// What happened in a run, so that a test can see that it reached the cases that it's meant to.
pub data Run {
  verdicts: List<Verdict> = [],
  refusals: List<ReadingError> = [],
  services: List<(Service, ServiceError?)> = [],
  corrections: List<ServiceError?> = [],
}

pub type Timing = steady | set_back_at_times

// A short jump leaves some readings fresh, and the clock soon catches up with the rest.
fn Timing.jump_back(self, edit rng: random.Rng) -> Duration {
  if self == :steady or rng.below(12) != 0 { return 0s }
  if rng.below(4) == 0 { 24h } else { 500ms * (1 + rng.below(12)) }
}

pub type Operator = absent | at_work

// Most calls bring a sensor in, or there would seldom be a value.
const services: List<Service> = [
  :take_out,
  :take_out,
  :put_back,
  :put_back,
  :put_back,
  :put_back,
  :replace,
  :add,
  :add,
  :remove,
]

// Now and then makes some calls, of both the voter and the model.
fn Operator.visit(
  self,
  names: [Text],
  edit voter: Voter,
  edit model: Model,
  edit run: Run,
  edit rng: random.Rng,
) {
  if self == :absent or rng.below(4 * names.size) != 0 { return }
  name = names[rng.below(names.size)]
  for _ in 0..=rng.below(3) {
    service = services[rng.below(services.size)]
    var refusal: ServiceError? = none
    serve(edit voter, service, name) catch problem { refusal = problem }
    expect refusal == model.serve(service, name)
    for each in names { expect voter.health(each) == model.track(each)?.health }
    run.services.push((service, refusal))
  }
}

fn serve(edit voter: Voter, service: Service, name: Str) {
  match service {
    :take_out => voter.take_out(name)
    :put_back => voter.put_back(name)
    :replace => voter.replace(name)
    :add => voter.add(name)
    :remove => voter.remove(name)
  }
}

pub type Calibrator = absent | at_work

// Now and then corrects a sensor, in both the voter and the model. Most corrections are small, or
// there would seldom be a value.
fn Calibrator.visit(
  self,
  names: [Text],
  scale: Scale,
  edit voter: Voter,
  edit model: Model,
  edit run: Run,
  edit rng: random.Rng,
) {
  if self == :absent or rng.below(2 * names.size) != 0 { return }
  name = names[rng.below(names.size)]
  correction = scale.steps(if rng.below(8) == 0 { rng.below(13) - 6 } else { rng.below(3) - 1 })
  var refusal: ServiceError? = none
  voter.correct(name, correction) catch problem { refusal = problem }
  expect refusal == model.correct(name, correction)
  for each in names { expect voter.health(each) == model.track(each)?.health }
  run.corrections.push(refusal)
}

// Plays rounds in which the quantity wanders, and sensors break and are mended at random.
pub fn compare(
  seed: Int,
  rounds: Int,
  scale: Scale,
  timing: Timing,
  operator: Operator = :absent,
  calibrator: Calibrator = :absent,
) -> Run {
  var rng = random.new(seed)
  names = List.filled_by(1 + rng.below(5), n => "s{n}")
  policy = Policy {
    quorum: 1 + rng.below(names.size),
    max_age: 1s * rng.below(4),
    movement: scale.steps(rng.below(2)),
    stuck_limit: 1 + rng.below(3),
    stray_limit: 1 + rng.below(3),
    recovery_run: 1 + rng.below(3),
  }

  var voter = Voter.new(names, policy)
  var model = Model { policy, tracks: names.map(name => Track { name }) }
  var faults = List<Fault?>.filled(names.size, none), truth = 0, run = Run {}
  for _ in 0..rounds {
    model.now += 1s - timing.jump_back(edit rng)
    truth = (truth + rng.below(3) - 1).clamp(-6, 6)
    for at, name in names {
      operator.visit(names, edit voter, edit model, edit run, edit rng)
      calibrator.visit(names, scale, edit voter, edit model, edit run, edit rng)
      if rng.below(5) == 0 { faults[at] = Fault.all.get(rng.below(7)) }
      value = match faults[at] {
        none => scale.value(truth)
        some(:stuck) => model.track(name)?.raw_values.last() else scale.value(-6)
        some(:strayed) => scale.value(rng.below(13) - 6)
        some(:silent) => continue
      }

      delay = if rng.below(8) == 0 { 1s * (rng.below(5) - 1) } else { 0s }
      tolerance = scale.steps(if rng.below(50) == 0 { -1 } else { rng.below(4) })
      reading = Reading { at: model.now - delay, value, tolerance }
      var refusal: ReadingError? = none
      voter.record(name, reading, model.now) catch problem { refusal = problem }
      expect refusal == model.record(name, reading)
      if refusal is some(problem) { run.refusals.push(problem) }
    }

    for _ in 0..rng.below(3) {
      operator.visit(names, edit voter, edit model, edit run, edit rng)
      calibrator.visit(names, scale, edit voter, edit model, edit run, edit rng)
      model.now -= timing.jump_back(edit rng)
      verdict = voter.vote(model.now)
      expect verdict == model.vote()
      for track in model.tracks { expect voter.health(track.name) == track.health }
      run.verdicts.push(verdict)
    }
  }

  run
}
