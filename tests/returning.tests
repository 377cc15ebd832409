// The run of agreeing readings that brings back a sensor that was set aside.
import random
import sensorvote { Quantity, Reading }
import ./rig { Rig, all_three, gives, names, reason, under_a_round, usual, with_c_strayed }

test "a sensor has no say until the reading that completes its run" {
  var rig = with_c_strayed()
  verdict = rig.rounds(2, [20, 20, 20.4])
  expect verdict.outcome is :fused(20, _) and reason(verdict, "c") == :set_aside(:strayed, 1)
  expect rig.round([20, 20, 20.4]).outcome is :fused(20.2, _)
}

test "a sensor that is set aside can't break a tie" {
  var rig = with_c_strayed()
  expect rig.round([20, 30, 30]).outcome is :conflict(_)
}

test "a disagreement or a conflict starts the run again" {
  var rig = with_c_strayed()
  _ = rig.rounds(2, [20, 20, 20])
  expect reason(rig.round([20, each(20, 40), 30]), "c") == :set_aside(:strayed, 3)
}

test "a bad reading between two votes starts the run again" {
  var rig = with_c_strayed()
  _ = rig.rounds(2, [20, 20, 20])
  rig.now += 1ms
  rig.read("c", each(10, 30))
  expect reason(rig.round([20, 20, 20]), "c") == :set_aside(:strayed, 2)
}

test "a swing between two votes only keeps a run going if a quorum saw it" {
  witnesses = each(0..=2)
  var rig = with_c_strayed()
  _ = rig.rounds(2, [20, 20, 20])
  rig.now += 1ms
  for name in ["c", "a", "b"][..1 + witnesses] { rig.read(name, 30) }
  expect rig.round([20, 20, 20]).supporters.has("c") == (witnesses == 2)
}

test "two readings can't make a run of three by being fed in again" {
  var rig = with_c_strayed()
  _ = rig.rounds(2, [20, 20, 20])

  // A log is being played with its own times as the clock, and its last two rounds come again.
  rig.now -= 2s
  expect reason(rig.round([20, 20, 20]), "c") == :set_aside(:strayed, 2)
  expect reason(rig.round([20, 20, 20]), "c") == :set_aside(:strayed, 1)
  expect reason(rig.round([20, 20, 20]), "c") is none
}

// README.md gives this among its limits.
test "a sensor that delivers batches doesn't return while the tank keeps rising" {
  var rig = Rig.new(max_age: 15s)
  _ = rig.round([20, 20, 20])
  rig.take_out_and_put_back("c")
  var batch = List<Reading>()
  for second in 1..=100 {
    tank = 20 + Quantity(0.2) * second
    rig.now += 1s
    for name in ["a", "b"] { rig.read(name, tank) }
    batch.push(Reading { at: rig.now, value: tank, tolerance: 0.5 })
    if batch.size == 10 {
      for reading in batch { rig.voter.record("c", reading, rig.now) }
      batch.clear()
    }

    expect not rig.voter.vote(rig.now).supporters.has("c")
  }
}

// README.md gives this among its limits.
test "two sensors that return together can end the value" {
  var rig = Rig.new(sensors: 4)
  _ = rig.round([20, 20, 20, 20])
  for name in ["c", "d"] { rig.take_out_and_put_back(name) }
  expect gives(rig.rounds(2, [20, 20, 19.2, 20.8]), 20, ["a", "b"])
  for _ in 0..9 {
    expect rig.round([20, 20, 19.2, 20.8]).outcome is :conflict(_)
  }
}

// The rest say when a sensor may return in terms of the true quantity, and not of the package's
// rules.

// Sets aside the last sensor, and any of the others. At least one hasn't strayed.
fn after_trouble(edit rng: random.Rng, sensors: Size, quorum: Int, recovery_run: Int) -> Rig {
  var rig =
    Rig.new(sensors, quorum, max_age: under_a_round, recovery_run: recovery_run, tolerance: 1)
  var values = List<Quantity?>.filled(sensors, 0)
  _ = rig.round(values)
  if sensors > max(quorum, 2) and rng.below(2) == 0 {
    values[sensors - 1] = 50
    _ = rig.rounds(usual.stray_limit, values)
  }

  _ = rig.round(List.filled_by(sensors, at => {
    if at == sensors - 1 or rng.below(2) == 0 { none } else { values[at] }
  }))

  rig
}

// A value that is within 1 of the truth. The time is in its last digits, so that
// it's never a repeat.
fn measure(edit rng: random.Rng, truth: Int, rig: Rig) -> Quantity {
  Quantity.units(truth * 1_000_000 + (rng.below(19) - 9) * 100_000 + rig.now.ms())
}

// A sensor that is read less often can only bear out a quantity that keeps going one way.
type Pace = in_step | apart_while_rising | apart_while_falling

test "sensors that are all right return after their run, however often they're read" (seed: u32) {
  pace = each(Pace.all)
  var rng = random.new(seed)
  sensors = 1 + rng.below(5)
  quorum = 1 + rng.below(sensors)
  recovery_run = 1 + rng.below(4)
  var rig = after_trouble(edit rng, sensors, quorum, recovery_run), truth = 0
  for round in 1..=recovery_run {
    for still_to_come in reverse 0..1 + rng.below(6) {
      rig.now += 100ms
      truth += match pace {
        :in_step => rng.below(21) - 10
        :apart_while_rising => rng.below(10)
        :apart_while_falling => -rng.below(10)
      }

      for name in names[..sensors] {
        if pace == :in_step or still_to_come == 0 or rng.below(2) == 0 {
          rig.read(name, measure(edit rng, truth, rig))
        }
      }
    }

    expect rig.voter.vote(rig.now).left_out.is_empty() == (round == recovery_run)
  }
}

test "a wild reading starts a run again, even if a minority shares it" (seed: u32) {
  var rng = random.new(seed)
  quorum = 1 + rng.below(3)
  sensors = quorum + 1 + rng.below(2)
  last = names[sensors - 1]
  var rig = Rig.new(sensors, quorum, max_age: under_a_round, recovery_run: 9, tolerance: 1)
  var truth = 0
  _ = rig.round(List<Quantity?>.filled(sensors, 0))
  _ = rig.round(List<Quantity?>.filled(sensors - 1, 0))
  for round in 0..3 {
    steps = 2 + rng.below(4)
    wild_step = if round == 2 { rng.below(steps - 1) } else { -1 }
    wild: Quantity = if rng.below(2) == 0 { 500 } else { -500 }
    for step in 0..steps {
      rig.now += 100ms
      truth += rng.below(21) - 10
      for at, name in names[..sensors] {
        is_wild = step == wild_step and (name == last or at < quorum - 1)
        rig.read(name, if is_wild { wild } else { measure(edit rng, truth, rig) })
      }
    }

    _ = rig.voter.vote(rig.now)
  }

  expect rig.health(last).exclusion?.agreeing_run == 1
}

test "a wild reading starts a run again after an outage, whoever is left" (seed: u32) {
  var rng = random.new(seed)
  quorum = 2 + rng.below(2)
  var rig = Rig.new(5, quorum, max_age: under_a_round, recovery_run: 9, tolerance: 1), truth = 0
  _ = rig.rounds(3, [0, 0, 0, 50, 50])
  _ = rig.round([])

  // Any quorum comes back, or more. Those that strayed share a wild reading, or else a minority
  // does.
  var back = copy names
  rng.shuffle(edit back)
  back.truncate(quorum + rng.below(6 - quorum))
  if not back.any(name => name < "d") { back.push("a") }
  wild = if rng.below(2) == 0 { back.filter(name => name >= "d") } else { copy back[..quorum - 1] }
  for step in 0..6 {
    rig.now += 100ms
    truth += rng.below(21) - 10
    for name in back {
      rig.read(name, if step == 4 and wild.has(name) { 500 } else { measure(edit rng, truth, rig) })
    }

    if step % 2 == 1 { _ = rig.voter.vote(rig.now) }
    if step == 3 {
      expect back.all(name => rig.health(name).exclusion?.agreeing_run == 2)
    }
  }

  for name in wild { expect rig.health(name).exclusion?.agreeing_run == 1 }
}

test "a run is made of different readings, however a log is played" (seed: u32) {
  var rng = random.new(seed)
  recovery_run = 2 + rng.below(4)
  var rig = Rig.new(max_age: under_a_round, recovery_run: recovery_run)
  _ = rig.round([20, 20, 20])
  _ = rig.rounds(3, [20, 20, each(some(30), none)])
  start = rig.now

  // The log is one round too short for a run. Its rounds come in any order, any number of times.
  for _ in 0..40 {
    rig.now = start + 1s * (1 + rng.below(recovery_run - 1))
    for name in all_three {
      rig.read(name, 20) catch :not_newer {}
    }

    for _ in 0..rng.below(3) { expect not rig.voter.vote(rig.now).supporters.has("c") }
  }

  expect rig.rounds(recovery_run, [20, 20, 20]).supporters.has("c")
}
