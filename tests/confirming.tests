// Which sensors may confirm one another, and so return, while there is no value to agree with.
import sensorvote { Quantity }
import ./rig { Rig, all_three, gives, reason, under_a_round, usual, with_c_strayed }

fn after_a_power_cut(quorum: Int = usual.quorum) -> Rig {
  var rig = Rig.new(quorum: quorum, max_age: under_a_round)
  _ = rig.round([20, 20, 20])
  _ = rig.round([])
  rig
}

test "after a power cut, the sensors that agree confirm one another" {
  var rig = after_a_power_cut()
  expect rig.rounds(2, [25, 40, 25]).outcome == :no_quorum
  verdict = rig.round([25, 40, 25])
  expect verdict.supporters == ["a", "c"] and reason(verdict, "b") == :set_aside(:silent, 3)
  expect rig.health("b").disagreements == 0
}

test "a lone sensor can't confirm itself, unless one is a quorum" {
  var rig = after_a_power_cut()
  expect reason(rig.rounds(9, [25]), "a") == :set_aside(:silent, 3)
  rig = after_a_power_cut(quorum: 1)
  expect rig.rounds(3, [25]).supporters == ["a"]
}

test "a repaired sensor returns by agreeing with the only trusted one" {
  var rig = with_c_strayed(max_age: under_a_round)
  expect rig.rounds(2, [20, none, 20]).outcome == :no_quorum
  expect rig.round([20, none, 20]).supporters == ["a", "c"]
}

test "sensors that strayed together can't vouch for each other" {
  var rig = Rig.new(sensors: 5, max_age: under_a_round)
  _ = rig.rounds(3, [20, 20, 20, 30, 30])
  verdict = rig.rounds(9, [each(some(20), none), none, none, 30, 30])
  expect verdict.outcome == :no_quorum and reason(verdict, "d") == :set_aside(:strayed, 3)
}

test "sensors that are read twice a round return while the tank fills" {
  var rig = after_a_power_cut()
  for level in [30, 40, 50] {
    rig.now += 100ms
    for name in all_three { rig.read(name, Quantity(level - 5)) }
    _ = rig.round([Quantity(level), Quantity(level), Quantity(level)])
  }

  expect rig.voter.vote(rig.now).supporters == all_three
}

test "the only sensor that hasn't strayed can't bear out its own wild reading" {
  var rig = with_c_strayed(max_age: under_a_round)
  _ = rig.round([])
  _ = rig.rounds(2, [20, none, 20])
  rig.now += 1ms
  rig.read("a", 85)
  expect reason(rig.round([20, none, 20]), "a") == :set_aside(:silent, 2)
}

test "after a shutdown, untried sensors confirm one another but not themselves" {
  var rig = Rig.new()
  _ = rig.round([20, 20, 20])
  for name in all_three { rig.voter.take_out(name) }
  stopped = rig.round([])
  expect stopped.outcome == :no_quorum
  for name in all_three { expect reason(stopped, name) == :out_of_service }

  for name in all_three { rig.voter.put_back(name) }
  for _ in 0..3 {
    verdict = rig.round([20])
    expect verdict.outcome == :no_quorum
    for name in all_three { expect reason(verdict, name) == :set_aside(:untried, 3) }
  }

  for _ in 0..2 { expect rig.round([20, 20, 20]).outcome == :no_quorum }
  expect gives(rig.round([20, 20, 20]), 20, all_three)
}

test "a sensor that is out of service can't confirm another, even with a fresh reading" {
  var rig = with_c_strayed()
  for name in ["a", "b"] { rig.voter.take_out(name) }
  verdict = rig.rounds(3, [20, 20, 20])
  expect verdict.outcome == :no_quorum and reason(verdict, "c") == :set_aside(:strayed, 3)
}

// README.md gives this among its limits.
test "a sensor that strayed can make up the quorum for one wrong sensor" {
  var rig = with_c_strayed()
  _ = rig.rounds(6, [])
  expect gives(rig.rounds(3, [30, none, 30]), 30, ["a", "c"])
  expect reason(rig.rounds(3, [30, 20, 30]), "b") == :set_aside(:strayed, 3)
}
