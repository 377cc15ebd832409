import sensorvote { Exclusion, Health, Quantity, Reason }
import ./rig { Rig, gives, reason, under_a_round }

test "a sensor that is out of service isn't blamed for what it reads, or for silence" {
  var rig = Rig.new()
  _ = rig.round([20, 20, 20])
  rig.voter.take_out("a")
  value: Quantity? = each(some(0), some(20), none)
  for _ in 0..7 {
    verdict = rig.round([value, 20, 20])
    expect gives(verdict, 20, ["b", "c"]) and reason(verdict, "a") == :out_of_service
  }

  expect rig.health("a") == Health { is_out_of_service: true }
  expect "{Reason.out_of_service}" == "out of service"
}

test "taking out a sensor that has failed ends a conflict" {
  var rig = Rig.new()
  expect reason(rig.rounds(3, [20, 20, 29]), "c") == :set_aside(:strayed, 3)
  for _ in 0..4 {
    expect rig.round([50, 20, 20]).outcome is :conflict([low, high])
      and low.sensors == ["b"]
      and high.sensors == ["a"]
  }

  rig.voter.take_out("a")
  for _ in 0..2 { expect rig.round([50, 20, 20]).outcome == :no_quorum }
  expect gives(rig.round([50, 20, 20]), 20, ["b", "c"])
  expect rig.health("c").disagreements == 3
}

test "out of service is given in place of any other reason, and the rest of the health is kept" {
  var rig = Rig.new(sensors: 4, max_age: under_a_round)
  _ = rig.rounds(3, [20, 20, 29])
  _ = rig.round([20, 20, 20])
  before = rig.health("c")
  expect before.exclusion == Exclusion { cause: :strayed, agreeing_run: 1 }
  for name in ["c", "d"] { rig.voter.take_out(name) }
  verdict = rig.rounds(4, [20, 20, 20])
  expect reason(verdict, "c") == :out_of_service and reason(verdict, "d") == :out_of_service
  expect rig.health("c") == Health { ..before, is_out_of_service: true }
}
