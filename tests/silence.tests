import sensorvote { Quantity, Reading }
import ./rig { Rig, all_three, reason, under_a_round, usual, with_c_strayed }

test "a sensor that falls silent is set aside, and has to earn its return" {
  var rig = Rig.new(max_age: under_a_round)
  _ = rig.round([20, 20, 20])
  expect reason(rig.round([20, 20, none]), "c") == :set_aside(:silent, 3)
  expect reason(rig.rounds(2, [20, 20, 20]), "c") == :set_aside(:silent, 1)
  expect rig.round([20, 20, 20]).supporters == all_three
}

test "a sensor that starts late is trusted from its first reading" {
  var rig = Rig.new()
  expect reason(rig.rounds(9, [20, 20, none]), "c") == :no_reading
  expect rig.round([20, 20, 20]).supporters == all_three
}

test "a reading that is stale when it arrives has no say" {
  var rig = Rig.new()
  rig.voter.record("c", Reading { at: rig.now - 1h, value: 20, tolerance: 0.5 }, rig.now)
  expect reason(rig.round([20, 20]), "c") == :set_aside(:silent, 3)
}

test "silence starts a run again, and doesn't hide an earlier cause" {
  var rig = with_c_strayed(max_age: under_a_round)
  _ = rig.rounds(2, [20, 20, 20])
  expect reason(rig.round([20, 20, none]), "c") == :set_aside(:strayed, 3)
}

test "a sensor that comes back wrong has strayed" {
  var rig = Rig.new(max_age: under_a_round)
  _ = rig.round([20, 20, 20])
  _ = rig.round([20, 20, none])
  expect reason(rig.rounds(3, [20, 20, 30]), "c") == :set_aside(:strayed, 3)
}

fn after_a_power_cut(quorum: Int = usual.quorum) -> Rig {
  var rig = Rig.new(quorum: quorum, max_age: under_a_round)
  _ = rig.round([20, 20, 20])
  _ = rig.round([])
  rig
}

test "after a power cut, the sensors that agree confirm one another" {
  var rig = after_a_power_cut()
  expect rig.rounds(2, [25, 40, 25]).outcome == :no_quorum
  verdict = rig.round([25, 40, 25])
  expect verdict.supporters == ["a", "c"] and reason(verdict, "b") == :set_aside(:silent, 3)
  expect rig.health("b").disagreements == 0
}

test "a lone sensor can't confirm itself, unless one is a quorum" {
  var rig = after_a_power_cut()
  expect reason(rig.rounds(9, [25]), "a") == :set_aside(:silent, 3)
  rig = after_a_power_cut(quorum: 1)
  expect rig.rounds(3, [25]).supporters == ["a"]
}

test "a repaired sensor returns by agreeing with the only trusted one" {
  var rig = with_c_strayed(max_age: under_a_round)
  expect rig.rounds(2, [20, none, 20]).outcome == :no_quorum
  expect rig.round([20, none, 20]).supporters == ["a", "c"]
}

test "sensors that strayed together can't vouch for each other" {
  var rig = Rig.new(sensors: 5, max_age: under_a_round)
  _ = rig.rounds(3, [20, 20, 20, 30, 30])
  verdict = rig.rounds(9, [each(some(20), none), none, none, 30, 30])
  expect verdict.outcome == :no_quorum and reason(verdict, "d") == :set_aside(:strayed, 3)
}

test "sensors that are read twice a round return while the tank fills" {
  var rig = after_a_power_cut()
  for level in [30, 40, 50] {
    rig.now += 100ms
    for name in all_three { rig.read(name, Quantity(level - 5)) }
    _ = rig.round([Quantity(level), Quantity(level), Quantity(level)])
  }

  expect rig.voter.vote(rig.now).supporters == all_three
}

test "the only sensor that hasn't strayed can't bear out its own wild reading" {
  var rig = with_c_strayed(max_age: under_a_round)
  _ = rig.round([])
  _ = rig.rounds(2, [20, none, 20])
  rig.now += 1ms
  rig.read("a", 85)
  expect reason(rig.round([20, none, 20]), "a") == :set_aside(:silent, 2)
}
