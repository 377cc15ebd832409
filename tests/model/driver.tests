// Makes the same random calls of a voter and of the slow model, and expects the same answers.
import random
import sensorvote { Policy, Quantity, Reading, ReadingError, ServiceError, Verdict, Voter }
import ./model { Model, Service, Track }

// A run's values are up to six steps either side of a centre. Both are in millionths.
pub table Scale      | centre: Int         | step: Int {
  whole_numbers      | 6_000_000           | 1_000_000
  around_zero        | 0                   | 1
  negative_fractions | -273_150_000        | 333_333
  at_the_top         | Int.max_value() - 6 | 1
  at_the_bottom      | Int.min_value() + 6 | 1
  end_to_end         | 0                   | Int.max_value() / 6
}

fn Scale.steps(self, count: Int) -> Quantity { Quantity.units(@step * count) }

fn Scale.value(self, steps: Int) -> Quantity { Quantity.units(@centre) + @steps(steps) }

type Fault = silent | stuck | strayed

pub type Timing = steady | set_back_at_times

// A short jump leaves some readings fresh, and the clock soon catches up with the rest.
fn Timing.jump_back(self, edit rng: random.Rng) -> Duration {
  if self == :steady or rng.below(12) != 0 { return 0s }
  if rng.below(4) == 0 { 24h } else { 500ms * (1 + rng.below(12)) }
}

// What the operator does now and then.
pub table Operator         | does_service: Bool | does_correct: Bool {
  absent                   | false              | false
  servicing                | true               | false
  correcting               | false              | true
  servicing_and_correcting | true               | true
}

pub type Operation = service(Service) | correction(Quantity)

// Most calls bring a sensor in, or there would seldom be a value.
const services: List<Service> = [
  :take_out,
  :take_out,
  :put_back,
  :put_back,
  :put_back,
  :put_back,
  :replace,
  :add,
  :add,
  :remove,
]

// What happened, so that a test can see that it reached the cases that it's meant to.
pub data Transcript {
  verdicts: List<Verdict> = [],
  refusals: List<ReadingError> = [],
  operations: List<(Operation, ServiceError?)> = [],
}

// A voter and a model that have been given the same calls. The names include any that were removed.
data Pair { names: List<Text>, voter: Voter, model: Model }

fn Pair.record(edit self, name: Str, reading: Reading, edit transcript: Transcript) {
  var refusal: ReadingError? = none
  @voter.record(name, reading, @model.now) catch problem { refusal = problem }
  expect refusal == @model.record(name, reading)
  if refusal is some(problem) { transcript.refusals.push(problem) }
}

fn Pair.vote(edit self, edit transcript: Transcript) {
  verdict = @voter.vote(@model.now)
  expect verdict == @model.vote()
  @expect_same_health()
  transcript.verdicts.push(verdict)
}

fn Pair.operate(edit self, name: Str, operation: Operation, edit transcript: Transcript) {
  var refusal: ServiceError? = none
  operate_voter(edit @voter, name, operation) catch problem { refusal = problem }
  expect refusal == match operation {
    :service(service) => @model.serve(service, name)
    :correction(correction) => @model.correct(name, correction)
  }

  @expect_same_health()
  transcript.operations.push((operation, refusal))
}

fn operate_voter(edit voter: Voter, name: Str, operation: Operation) {
  match operation {
    :service(:take_out) => voter.take_out(name)
    :service(:put_back) => voter.put_back(name)
    :service(:replace) => voter.replace(name)
    :service(:add) => voter.add(name)
    :service(:remove) => voter.remove(name)
    :correction(correction) => voter.correct(name, correction)
  }
}

fn Pair.expect_same_health(self) {
  for name in @names { expect @voter.health(name) == @model.track(name)?.health }
}

fn Operator.visit(
  self,
  scale: Scale,
  edit pair: Pair,
  edit transcript: Transcript,
  edit rng: random.Rng,
) {
  sensors = pair.names.size
  if @does_service and rng.below(4 * sensors) == 0 {
    name = pair.names[rng.below(sensors)]
    for _ in 0..=rng.below(3) {
      pair.operate(name, :service(services[rng.below(services.size)]), edit transcript)
    }
  }

  // Most corrections are small, or there would seldom be a value.
  if @does_correct and rng.below(2 * sensors) == 0 {
    name = pair.names[rng.below(sensors)]
    steps = if rng.below(8) == 0 { rng.below(13) - 6 } else { rng.below(3) - 1 }
    pair.operate(name, :correction(scale.steps(steps)), edit transcript)
  }
}

// Plays rounds in which the quantity wanders, and sensors break and are mended at random.
pub fn compare(
  seed: Int,
  rounds: Int,
  scale: Scale,
  timing: Timing,
  operator: Operator,
) -> Transcript {
  var rng = random.new(seed)
  names = List.filled_by(1 + rng.below(5), n => "s{n}")
  policy = Policy {
    quorum: 1 + rng.below(names.size),
    max_age: 1s * rng.below(4),
    movement: scale.steps(rng.below(2)),
    stuck_limit: 1 + rng.below(3),
    stray_limit: 1 + rng.below(3),
    recovery_run: 1 + rng.below(3),
  }

  model = Model { policy, tracks: names.map(name => Track { name }) }
  var pair = Pair { names, voter: Voter.new(names, policy), model }
  var faults = List<Fault?>.filled(names.size, none), truth = 0, transcript = Transcript {}
  for _ in 0..rounds {
    pair.model.now += 1s - timing.jump_back(edit rng)
    truth = (truth + rng.below(3) - 1).clamp(-6, 6)
    for at, name in names {
      operator.visit(scale, edit pair, edit transcript, edit rng)
      if rng.below(5) == 0 { faults[at] = Fault.all.get(rng.below(7)) }
      value = match faults[at] {
        none => scale.value(truth)
        some(:stuck) => pair.model.track(name)?.raw_values.last() else scale.value(-6)
        some(:strayed) => scale.value(rng.below(13) - 6)
        some(:silent) => continue
      }

      delay = if rng.below(8) == 0 { 1s * (rng.below(5) - 1) } else { 0s }
      tolerance = scale.steps(if rng.below(50) == 0 { -1 } else { rng.below(4) })
      pair.record(name, Reading { at: pair.model.now - delay, value, tolerance }, edit transcript)
    }

    for _ in 0..rng.below(3) {
      operator.visit(scale, edit pair, edit transcript, edit rng)
      pair.model.now -= timing.jump_back(edit rng)
      pair.vote(edit transcript)
    }
  }

  transcript
}
