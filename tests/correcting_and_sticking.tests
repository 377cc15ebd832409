// A correction changes what a reading says, but neither the instrument nor the quantity has moved.
import sensorvote { Quantity }
import ./rig {
  Rig, all_three, gives, reason, with_a_at_20_while_others_read, with_a_nearly_stuck, with_a_stuck,
}

test "a stuck sensor that is corrected is still stuck, until what it reads changes" {
  var rig = with_a_stuck()
  rig.voter.correct("a", 0.9)
  if each(false, true) { rig.take_out_and_put_back("a") }
  expect reason(rig.rounds(5, [20, 20.9, 20.9]), "a") == :set_aside(:stuck, 3)
  expect gives(rig.rounds(3, [20.2, 20.9, 20.9]), 21, all_three)
}

test "a sensor that is corrected on its way to being stuck is found just as soon" {
  var rig = with_a_nearly_stuck()
  rig.voter.correct("a", each(Quantity(0.1), -0.1))
  expect reason(rig.round([20, 20.6, 20.6]), "a") == :set_aside(:stuck, 3)
}

test "a change of value isn't a repeat, even if a new correction cancels it" {
  var rig = with_a_nearly_stuck()
  rig.voter.correct("a", -0.5)
  expect gives(rig.round([20.5, 20.6, 20.6]), 20.3, all_three)
  expect rig.health("a").frozen == 2 and rig.health("a").frozen_run == 0
}

test "correcting the others doesn't get a steady sensor called stuck" {
  var rig = with_a_at_20_while_others_read([20, 20])
  half = each(Quantity(0.2), -0.2)
  for name in ["b", "c"] { rig.voter.correct(name, half * 2) }
  expect gives(rig.rounds(5, [20, 20, 20]), 20 + half, all_three)
  for name in all_three { expect rig.health(name).frozen == 0 }
}

test "nor does a correction that falls between a reading and its vote" {
  var rig = Rig.new(sensors: 2)
  for name in ["a", "b"] { rig.read(name, 20) }
  rig.voter.correct("b", 0.4)
  _ = rig.voter.vote(rig.now)
  expect gives(rig.rounds(5, [20, 20]), 20.2, ["a", "b"])
  for name in ["a", "b"] { expect rig.health(name).frozen == 0 }
}

test "real movement is measured across corrections, however often they change" {
  var rig = with_a_at_20_while_others_read([20])
  for correction in [Quantity(-0.1), 0.1, 0] {
    for name in ["b", "c"] { rig.voter.correct(name, correction) }
    _ = rig.round([20, 20.3, 20.3])
  }

  expect rig.health("a").exclusion?.cause == :stuck and rig.health("a").frozen == 3
}

test "others whose drift is corrected back to a steady sensor's value have come nearer" {
  var rig = with_a_at_20_while_others_read([20, 20.3])
  for name in ["b", "c"] { rig.voter.correct(name, -0.3) }
  expect gives(rig.rounds(5, [20, 20.3, 20.3]), 20, all_three)
  expect rig.health("a").frozen == 1
}

test "coming nearer goes by the corrected values, whichever sensors are corrected" {
  var rig = Rig.new()
  own = each(Quantity(0), 3, -3)
  others = each(Quantity(0), 3, -3)
  rig.voter.correct("a", -own)
  for name in ["b", "c"] { rig.voter.correct(name, -others) }
  side = each(1, -1)
  for lag in [Quantity(0.9), 0.6, 0.3, 0, 0, 0] {
    slow = 20 + lag * side + others
    expect rig.round([20 + own, slow, slow]).supporters == all_three
  }

  expect rig.health("a").frozen == 0

  // Going on past its value is movement.
  past = 20 - Quantity(0.3) * side + others
  expect reason(rig.rounds(3, [20 + own, past, past]), "a") == :set_aside(:stuck, 3)
}

test "sensors that are corrected while they catch up are still only coming nearer" {
  var rig = with_a_at_20_while_others_read([19.4, 19.5])
  for name in ["b", "c"] { rig.voter.correct(name, -0.4) }
  for slow in [Quantity(19.8), 20.1, 20.4, 20.4] { _ = rig.round([20, slow, slow]) }
  expect rig.health("a").frozen == 0
}

test "a sensor that is corrected while it holds a value has the others catch up with the new one" {
  var rig = with_a_at_20_while_others_read([20.9])
  rig.voter.correct("a", -0.9)
  for slow in [Quantity(20.6), 20, 19.7, 19.4, 19.1, 19.1] { _ = rig.round([20, slow, slow]) }
  expect rig.health("a").frozen == 0
}
