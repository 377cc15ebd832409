// When a reading is fresh, and what becomes of a sensor that has no fresh one.
import sensorvote { Reading }
import ./rig { Rig, all_three, gives, reason, under_a_round, with_c_strayed }

test "a sensor that falls silent is set aside, and has to earn its return" {
  var rig = Rig.new(max_age: under_a_round)
  _ = rig.round([20, 20, 20])
  expect reason(rig.round([20, 20, none]), "c") == :set_aside(:silent, 3)
  expect reason(rig.rounds(2, [20, 20, 20]), "c") == :set_aside(:silent, 1)
  expect rig.round([20, 20, 20]).supporters == all_three
}

test "a sensor that starts late is trusted from its first reading" {
  var rig = Rig.new()
  expect reason(rig.rounds(9, [20, 20, none]), "c") == :no_reading
  expect rig.round([20, 20, 20]).supporters == all_three
}

test "a reading that is stale when it arrives has no say" {
  var rig = Rig.new()
  rig.voter.record("c", Reading { at: rig.now - 1h, value: 20, tolerance: 0.5 }, rig.now)
  expect reason(rig.round([20, 20]), "c") == :set_aside(:silent, 3)
}

test "silence starts a run again, and doesn't hide an earlier cause" {
  var rig = with_c_strayed(max_age: under_a_round)
  _ = rig.rounds(2, [20, 20, 20])
  expect reason(rig.round([20, 20, none]), "c") == :set_aside(:strayed, 3)
}

test "a sensor that comes back wrong has strayed" {
  var rig = Rig.new(max_age: under_a_round)
  _ = rig.round([20, 20, 20])
  _ = rig.round([20, 20, none])
  expect reason(rig.rounds(3, [20, 20, 30]), "c") == :set_aside(:strayed, 3)
}

test "a reading is fresh up to and including the greatest age" {
  var rig = Rig.new(sensors: 2, max_age: 500ms)
  _ = rig.round([20, 20])
  expect rig.voter.vote(rig.now + 500ms).supporters == ["a", "b"]
  expect rig.voter.vote(rig.now + 500ms + 1us).outcome == :no_quorum
}

test "a clock that is set back doesn't shut the sensors out" {
  var rig = Rig.new(sensors: 2)
  _ = rig.round([20, 20])
  rig.now -= 24h
  expect rig.round([30, 30]).outcome is :fused(30, _)
}

// README.md gives this among its limits.
test "a clock that steps back between the readings and the vote silences every sensor" {
  var rig = Rig.new()
  for name in all_three { rig.read(name, 20) }
  expect rig.voter.vote(rig.now - 1ms).outcome == :no_quorum
  expect rig.rounds(2, [20, 20, 20]).outcome == :no_quorum
  expect gives(rig.round([20, 20, 20]), 20, all_three)
}
