import sensorvote { Health }
import ./rig { Rig, gives, reason }

test "a sensor that is added goes last, and has to earn its say" {
  var rig = Rig.new()
  _ = rig.round([20, 20, 20])
  rig.voter.add("d")
  expect reason(rig.round([20, 20, 20, none]), "d") == :set_aside(:untried, 3)
  expect reason(rig.rounds(3, [20, 20, 20, 25]), "d") == :set_aside(:strayed, 3)

  for name in ["a", "b"] { rig.voter.remove(name) }
  expect rig.voter.remove("c") fails :too_few_sensors
  rig.voter.add("a")
  for _ in 0..2 { expect rig.round([20, none, 20, 25]).outcome == :no_quorum }
  expect gives(rig.round([20, none, 20, 25]), 20, ["c", "a"])
}

test "a sensor that is removed is forgotten, in service or not" {
  var rig = Rig.new()
  _ = rig.rounds(3, [29, 20, 20])
  if each(false, true) { rig.voter.take_out("a") }
  rig.voter.remove("a")
  expect rig.voter.health("a") is none and rig.round([none, 20, 20]).left_out.is_empty()
  expect rig.read("a", 20) fails :unknown_sensor

  rig.voter.add("a")
  expect gives(rig.rounds(3, [20, 20, 20]), 20, ["b", "c", "a"])
  expect rig.health("a") == Health {}
}
