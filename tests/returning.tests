// Says when a sensor may return in terms of the true quantity, and not of the package's rules.
import random
import sensorvote { Quantity }
import ./rig { Rig, all_three, names, under_a_round, usual }

// Sets aside the last sensor, and any of the others. At least one hasn't strayed.
fn after_trouble(edit rng: random.Rng, sensors: Size, quorum: Int, recovery_run: Int) -> Rig {
  var rig =
    Rig.new(sensors, quorum, max_age: under_a_round, recovery_run: recovery_run, tolerance: 1)
  var values = List<Quantity?>.filled(sensors, 0)
  _ = rig.round(values)
  if sensors > max(quorum, 2) and rng.below(2) == 0 {
    values[sensors - 1] = 50
    _ = rig.rounds(usual.stray_limit, values)
  }

  _ = rig.round(List.filled_by(sensors, at => {
    if at == sensors - 1 or rng.below(2) == 0 { none } else { values[at] }
  }))

  rig
}

// A value that is within 1 of the truth. The time is in its last digits, so that
// it's never a repeat.
fn measure(edit rng: random.Rng, truth: Int, rig: Rig) -> Quantity {
  Quantity.units(truth * 1_000_000 + (rng.below(19) - 9) * 100_000 + rig.now.ms())
}

// A sensor that is read less often can only bear out a quantity that keeps going one way.
type Pace = in_step | apart_while_rising | apart_while_falling

test "sensors that are all right return after their run, however often they're read" (seed: u32) {
  pace = each(Pace.all)
  var rng = random.new(seed)
  sensors = 1 + rng.below(5)
  quorum = 1 + rng.below(sensors)
  recovery_run = 1 + rng.below(4)
  var rig = after_trouble(edit rng, sensors, quorum, recovery_run), truth = 0
  for round in 1..=recovery_run {
    for still_to_come in reverse 0..1 + rng.below(6) {
      rig.now += 100ms
      truth += match pace {
        :in_step => rng.below(21) - 10
        :apart_while_rising => rng.below(10)
        :apart_while_falling => -rng.below(10)
      }

      for name in names[..sensors] {
        if pace == :in_step or still_to_come == 0 or rng.below(2) == 0 {
          rig.read(name, measure(edit rng, truth, rig))
        }
      }
    }

    expect rig.voter.vote(rig.now).left_out.is_empty() == (round == recovery_run)
  }
}

test "a wild reading starts a run again, even if a minority shares it" (seed: u32) {
  var rng = random.new(seed)
  quorum = 1 + rng.below(3)
  sensors = quorum + 1 + rng.below(2)
  last = names[sensors - 1]
  var rig = Rig.new(sensors, quorum, max_age: under_a_round, recovery_run: 9, tolerance: 1)
  var truth = 0
  _ = rig.round(List<Quantity?>.filled(sensors, 0))
  _ = rig.round(List<Quantity?>.filled(sensors - 1, 0))
  for round in 0..3 {
    steps = 2 + rng.below(4)
    wild_step = if round == 2 { rng.below(steps - 1) } else { -1 }
    wild: Quantity = if rng.below(2) == 0 { 500 } else { -500 }
    for step in 0..steps {
      rig.now += 100ms
      truth += rng.below(21) - 10
      for at, name in names[..sensors] {
        is_wild = step == wild_step and (name == last or at < quorum - 1)
        rig.read(name, if is_wild { wild } else { measure(edit rng, truth, rig) })
      }
    }

    _ = rig.voter.vote(rig.now)
  }

  expect rig.health(last).exclusion?.agreeing_run == 1
}

test "a wild reading starts a run again after an outage, whoever is left" (seed: u32) {
  var rng = random.new(seed)
  quorum = 2 + rng.below(2)
  var rig = Rig.new(5, quorum, max_age: under_a_round, recovery_run: 9, tolerance: 1), truth = 0
  _ = rig.rounds(3, [0, 0, 0, 50, 50])
  _ = rig.round([])

  // Any quorum comes back, or more. Those that strayed share a wild reading, or else a minority
  // does.
  var back = copy names
  rng.shuffle(edit back)
  back.truncate(quorum + rng.below(6 - quorum))
  if not back.any(name => name < "d") { back.push("a") }
  wild = if rng.below(2) == 0 { back.filter(name => name >= "d") } else { copy back[..quorum - 1] }
  for step in 0..6 {
    rig.now += 100ms
    truth += rng.below(21) - 10
    for name in back {
      rig.read(name, if step == 4 and wild.has(name) { 500 } else { measure(edit rng, truth, rig) })
    }

    if step % 2 == 1 { _ = rig.voter.vote(rig.now) }
    if step == 3 {
      expect back.all(name => rig.health(name).exclusion?.agreeing_run == 2)
    }
  }

  for name in wild { expect rig.health(name).exclusion?.agreeing_run == 1 }
}

test "a run is made of different readings, however a log is played" (seed: u32) {
  var rng = random.new(seed)
  recovery_run = 2 + rng.below(4)
  var rig = Rig.new(max_age: under_a_round, recovery_run: recovery_run)
  _ = rig.round([20, 20, 20])
  _ = rig.rounds(3, [20, 20, each(some(30), none)])
  start = rig.now

  // The log is one round too short for a run. Its rounds come in any order, any number of times.
  for _ in 0..40 {
    rig.now = start + 1s * (1 + rng.below(recovery_run - 1))
    for name in all_three {
      rig.read(name, 20) catch :not_newer {}
    }

    for _ in 0..rng.below(3) { expect not rig.voter.vote(rig.now).supporters.has("c") }
  }

  expect rig.rounds(recovery_run, [20, 20, 20]).supporters.has("c")
}
