import sensorvote { Health, Quantity, Range, Reading }
import ./rig { Rig, all_three, gives, reason }

test "correcting a sensor that reads high ends a conflict" {
  var rig = Rig.new()
  expect rig.round([19.8, 20.1, 20.9]).outcome is :conflict(_)
  rig.voter.correct("c", -0.9)
  expect rig.health("c") == Health { correction: -0.9 }
  verdict = rig.round([19.9, 20.2, 21.1])
  expect verdict.outcome == :fused(20.05, Range { low: 19.7, high: 20.4 })
  expect verdict.supporters == all_three
}

test "a reading that is already recorded stays as it was" {
  var rig = Rig.new()
  rig.voter.correct("b", 0.1)
  for name in ["a", "b"] { rig.read(name, 20) }
  rig.voter.correct("a", 0.4)
  expect gives(rig.voter.vote(rig.now), 20.05, ["a", "b"])

  // The correction doesn't make it a new reading either.
  expect rig.read("a", 20) fails :not_newer
  expect gives(rig.round([20.1, 20.2, none]), 20.4, ["a", "b"])
}

test "a new correction takes the place of the old one" {
  var rig = Rig.new()
  rig.voter.correct("a", 1)
  rig.voter.correct("a", 0.4)
  expect gives(rig.round([20, 20, none]), 20.2, ["a", "b"])
  rig.voter.correct("a", 0)
  expect gives(rig.round([21, 21, none]), 21, ["a", "b"])
}

test "a sensor that had strayed still has the whole run to give once it's corrected" {
  var rig = Rig.new()
  for tank in [Quantity(20), 20.1, 20.2] { _ = rig.round([tank, tank, tank + 3]) }
  before = rig.health("c")
  expect before.exclusion?.cause == :strayed
  rig.voter.correct("c", -3)
  expect rig.health("c") == Health { ..before, correction: -3 }
  expect reason(rig.round([20.3, 20.3, 23.3]), "c") == :set_aside(:strayed, 2)
  expect reason(rig.round([20.4, 20.4, 23.4]), "c") == :set_aside(:strayed, 1)
  expect gives(rig.round([20.5, 20.5, 23.5]), 20.5, all_three)
  expect rig.health("c").disagreements == 3
}

test "a correction with the wrong sign makes a sensor stray" {
  var rig = Rig.new()
  rig.voter.correct("c", 0.8)
  expect reason(rig.round([20, 20, 20.8]), "c") == :outvoted
  expect reason(rig.round([20.1, 20.1, 20.9]), "c") == :outvoted
  expect reason(rig.round([20.2, 20.2, 21]), "c") == :set_aside(:strayed, 3)
}

test "a correction is kept across a take-out, and forgotten by a replacement or a removal" {
  var rig = Rig.new()
  rig.voter.take_out("a")
  rig.voter.correct("a", -2)
  rig.voter.put_back("a")
  for tank in [Quantity(20), 20.1] { _ = rig.round([tank + 2, tank, tank]) }
  expect gives(rig.round([22.2, 20.2, 20.2]), 20.2, all_three)
  rig.take_out_and_put_back("a")
  expect rig.health("a").correction == -2

  rig.voter.replace("a")
  expect rig.health("a").correction == 0
  for tank in [Quantity(20.3), 20.4] { _ = rig.round([tank, tank, tank]) }
  expect gives(rig.round([20.5, 20.5, 20.5]), 20.5, all_three)

  rig.voter.correct("b", 1)
  rig.voter.remove("b")
  rig.voter.add("b")
  expect rig.health("b").correction == 0
}

test "a reading is corrected by when it's recorded, and not by its date" {
  var rig = Rig.new()
  rig.voter.correct("a", 0.4)
  rig.voter.record("a", Reading { at: rig.now - 1s, value: 20, tolerance: 0.5 }, rig.now)
  rig.read("b", 20)
  expect gives(rig.voter.vote(rig.now), 20.2, ["a", "b"])
}
