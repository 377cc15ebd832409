import sensorvote { Health }
import ./rig { Rig, reason, with_c_strayed }

test "a sensor is set aside at its third disagreement in a row" {
  var rig = Rig.new()
  expect reason(rig.rounds(2, [20, 20, 30]), "c") == :outvoted
  expect reason(rig.round([20, 20, 30]), "c") == :set_aside(:strayed, 3)
  expect rig.health("a") == Health {}
  expect rig.voter.health("z") is none
}

test "an agreeing reading ends the run of disagreements, but the total stays" {
  var rig = Rig.new()
  _ = rig.rounds(2, [20, 20, 30])
  _ = rig.round([20, 20, 20])
  _ = rig.rounds(2, [20, 20, 30])
  expect rig.health("c") == Health { disagreements: 4, disagreeing_run: 2 }
}

test "nobody is blamed for a conflict" {
  var rig = Rig.new(sensors: 2)
  _ = rig.rounds(9, [20, 30])
  expect rig.health("a") == Health {} and rig.health("b") == Health {}
}

test "a sensor has no say until the reading that completes its run" {
  var rig = with_c_strayed()
  verdict = rig.rounds(2, [20, 20, 20.4])
  expect verdict.outcome is :fused(20, _) and reason(verdict, "c") == :set_aside(:strayed, 1)
  expect rig.round([20, 20, 20.4]).outcome is :fused(20.2, _)
}

test "a sensor that is set aside can't break a tie" {
  var rig = with_c_strayed()
  expect rig.round([20, 30, 30]).outcome is :conflict(_)
}

test "a disagreement or a conflict starts the run again" {
  var rig = with_c_strayed()
  _ = rig.rounds(2, [20, 20, 20])
  expect reason(rig.round([20, each(20, 40), 30]), "c") == :set_aside(:strayed, 3)
}

test "a bad reading between two votes starts the run again" {
  var rig = with_c_strayed()
  _ = rig.rounds(2, [20, 20, 20])
  rig.now += 1ms
  rig.read("c", each(10, 30))
  expect reason(rig.round([20, 20, 20]), "c") == :set_aside(:strayed, 2)
}

test "voting again counts no reading twice" {
  var rig = if each(true, false) { with_c_strayed() } else { Rig.new() }
  verdict = rig.round([20, 20, each(20, 30)])
  health = rig.health("c")
  for _ in 0..9 { expect rig.voter.vote(rig.now) == verdict }
  expect rig.health("c") == health
}

test "the policy sets both limits" {
  var rig = Rig.new(stray_limit: 1, recovery_run: 5)
  expect reason(rig.round([20, 20, 30]), "c") == :set_aside(:strayed, 5)
  expect reason(rig.rounds(4, [20, 20, 20]), "c") == :set_aside(:strayed, 1)
  expect reason(rig.round([20, 20, 20]), "c") is none
}

test "a swing between two votes only keeps a run going if a quorum saw it" {
  witnesses = each(0..=2)
  var rig = with_c_strayed()
  _ = rig.rounds(2, [20, 20, 20])
  rig.now += 1ms
  for name in ["c", "a", "b"][..1 + witnesses] { rig.read(name, 30) }
  expect rig.round([20, 20, 20]).supporters.has("c") == (witnesses == 2)
}

test "two readings can't make a run of three by being fed in again" {
  var rig = with_c_strayed()
  _ = rig.rounds(2, [20, 20, 20])

  // A log is being played with its own times as the clock, and its last two rounds come again.
  rig.now -= 2s
  expect reason(rig.round([20, 20, 20]), "c") == :set_aside(:strayed, 2)
  expect reason(rig.round([20, 20, 20]), "c") == :set_aside(:strayed, 1)
  expect reason(rig.round([20, 20, 20]), "c") is none
}
