// How many of the others have to move for a repeat to be frozen. It takes most of them, and since
// two sensors can't show which of them is wrong, it usually takes at least two.
import random
import sensorvote { Exclusion, Health, Quantity, Verdict }
import ../rig { Rig, all_three, gives, reason, usual }

test "one drifting sensor doesn't make two steady ones stuck" {
  // With a quorum of 1, it's only the lack of a majority that spares them. The tolerance is wide
  // so that the drifting one is a supporter for long enough.
  var rig = Rig.new(quorum: each(1, 2), tolerance: 1)
  for n in 0..9 { _ = rig.round([20, 20, 20 + usual.movement * (2 * n)]) }
  expect rig.health("a") == Health {} and rig.health("c").exclusion?.cause == :strayed
}

test "two drifting sensors don't make three steady ones stuck" {
  var rig = Rig.new(sensors: 5, tolerance: 1)
  for n in 0..9 {
    drift = 20 + usual.movement * (2 * n)
    _ = rig.round([20, 20, 20, drift, drift])
  }

  expect rig.health("a") == Health {} and rig.health("e").exclusion?.cause == :strayed
}

test "one of two that leaves isn't most, when the other comes nearer" {
  // With a quorum of 1, it's only the lack of a majority that spares a.
  var rig = Rig.new(quorum: each(1, 2))
  _ = rig.round([21, 20.6, 21])
  expect gives(rig.rounds(3, [21, 21, 21.3]), 21.15, all_three)
  for name in all_three { expect rig.health(name).frozen == 0 }
}

// README.md gives this among its limits.
test "two sensors that stick together outvote one that works" {
  var rig = Rig.new()
  expect gives(rig.round([20, 20, 20]), 20, all_three)
  expect gives(rig.round([20, 20, 20.5]), 20.25, all_three)
  expect gives(rig.round([20, 20, 21]), 20.5, all_three)
  for tank in [Quantity(21.5), 22] {
    verdict = rig.round([20, 20, tank])
    expect gives(verdict, 20, ["a", "b"]) and reason(verdict, "c") == :outvoted
  }

  last = rig.round([20, 20, 22.5])
  expect gives(last, 20, ["a", "b"]) and reason(last, "c") == :set_aside(:strayed, 3)
  for name in all_three { expect rig.health(name).frozen == 0 }
}

// Sensor b leaves a behind, while c is out of service.
fn after_b_moves_alone() -> Rig {
  var rig = Rig.new()
  _ = rig.round([20, 20, 20])
  rig.voter.take_out("c")
  expect gives(rig.round([20, 20.3, none]), 20.15, ["a", "b"])
  expect gives(rig.round([20, 20.6, none]), 20.3, ["a", "b"])
  expect gives(rig.round([20, 20.9, none]), 20.45, ["a", "b"])
  rig
}

fn splits_a_from_b(verdict: Verdict) -> Bool {
  verdict.outcome is :conflict([low, high]) and low.sensors == ["a"] and high.sensors == ["b"]
}

test "a sensor that drifts during a calibration is outvoted once the third is back" {
  var rig = after_b_moves_alone()
  rig.voter.put_back("c")
  expect splits_a_from_b(rig.round([20.1, 22.1, 20.1]))
  expect splits_a_from_b(rig.round([20.2, 22.2, 20.2]))
  settled = rig.round([20.3, 22.3, 20.3])
  expect gives(settled, 20.3, ["a", "c"]) and reason(settled, "b") == :outvoted

  for tank in [Quantity(20.4), 20.5, 20.6] { _ = rig.round([tank, tank + 2, tank]) }
  expect rig.health("b").exclusion?.cause == :strayed
  for name in all_three { expect rig.health(name).frozen == 0 }
}

test "a sensor that sticks during a calibration strays once the third is back" {
  var rig = after_b_moves_alone()
  expect splits_a_from_b(rig.round([20, 21.2, none]))
  rig.voter.put_back("c")
  for _ in 0..2 { expect splits_a_from_b(rig.round([20, 21.2, 21.2])) }
  for _ in 0..4 { expect gives(rig.round([20, 21.2, 21.2]), 21.2, ["b", "c"]) }
  expect rig.health("a")
    == Health { exclusion: Exclusion { cause: :strayed }, disagreements: 3, disagreeing_run: 3 }
}

// Only a and b are read. Returns the last verdict.
fn move_b_from_a(edit rig: Rig) -> Verdict {
  for b in [Quantity(20), 20.3, 20.6] { _ = rig.round([20, b]) }
  rig.round([20, 20.9])
}

test "one other sensor is enough if the voter has only two" {
  var rig = Rig.new(sensors: 2)
  last = move_b_from_a(edit rig)
  expect last.outcome == :no_quorum and reason(last, "a") == :set_aside(:stuck, 3)
}

test "one other sensor is enough if the quorum is 1" {
  var rig = Rig.new(quorum: 1)
  last = move_b_from_a(edit rig)
  expect gives(last, 20.9, ["b"]) and reason(last, "a") == :set_aside(:stuck, 3)
}

test "one other sensor isn't enough if there is a third, even one that has never been read" {
  var rig = Rig.new()
  expect gives(move_b_from_a(edit rig), 20.45, ["a", "b"])
  for name in all_three { expect rig.health(name).frozen == 0 }
}

test "the sensors are counted at each vote, and movement is measured whatever their number" {
  var rig = Rig.new()
  _ = move_b_from_a(edit rig)
  rig.voter.remove("c")
  _ = rig.round([20, 20.9])
  expect rig.health("a").frozen == 1

  rig.voter.add("c")
  _ = rig.round([20, 20.9])
  expect rig.health("a").frozen == 1
}

type Absence = taken_out | silent

test "whatever one sensor reads while a third is away, the right two give the value after" (
  seed: u32,
) {
  absence = each(Absence.all)
  var rng = random.new(seed), rig = Rig.new()
  _ = rig.round([20, 20, 20])
  if absence == :taken_out { rig.voter.take_out("c") }
  var faulty = Quantity(20)
  for _ in 0..rng.below(30) {
    faulty += Quantity(0.1) * (rng.below(9) - 4)
    _ = rig.round([20, faulty, none])
  }

  if absence == :taken_out { rig.voter.put_back("c") }
  expect gives(rig.rounds(3, [20, 25, 20]), 20, ["a", "c"])
  expect rig.health("a") == Health {}
}
