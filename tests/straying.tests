// How disagreements are counted, and add up to a sensor's having strayed.
import sensorvote { Health }
import ./rig { Rig, reason, with_c_strayed }

test "a sensor is set aside at its third disagreement in a row" {
  var rig = Rig.new()
  expect reason(rig.rounds(2, [20, 20, 30]), "c") == :outvoted
  expect reason(rig.round([20, 20, 30]), "c") == :set_aside(:strayed, 3)
  expect rig.health("a") == Health {}
  expect rig.voter.health("z") is none
}

test "an agreeing reading ends the run of disagreements, but the total stays" {
  var rig = Rig.new()
  _ = rig.rounds(2, [20, 20, 30])
  _ = rig.round([20, 20, 20])
  _ = rig.rounds(2, [20, 20, 30])
  expect rig.health("c") == Health { disagreements: 4, disagreeing_run: 2 }
}

test "nobody is blamed for a conflict" {
  var rig = Rig.new(sensors: 2)
  _ = rig.rounds(9, [20, 30])
  expect rig.health("a") == Health {} and rig.health("b") == Health {}
}

test "voting again counts no reading twice" {
  var rig = if each(true, false) { with_c_strayed() } else { Rig.new() }
  verdict = rig.round([20, 20, each(20, 30)])
  health = rig.health("c")
  for _ in 0..9 { expect rig.voter.vote(rig.now) == verdict }
  expect rig.health("c") == health
}

test "the policy sets both limits" {
  var rig = Rig.new(stray_limit: 1, recovery_run: 5)
  expect reason(rig.round([20, 20, 30]), "c") == :set_aside(:strayed, 5)
  expect reason(rig.rounds(4, [20, 20, 20]), "c") == :set_aside(:strayed, 1)
  expect reason(rig.round([20, 20, 20]), "c") is none
}
