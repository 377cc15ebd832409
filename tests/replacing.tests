import sensorvote { Exclusion, Health }
import ./rig { Rig, all_three, gives, reason, with_a_stuck, with_c_strayed }

const untried = Health { exclusion: Exclusion { cause: :untried } }

test "replacing a sensor that has strayed ends a conflict between the others" {
  var rig = with_c_strayed()
  _ = rig.rounds(4, [50, 20, 20])
  rig.voter.replace("c")
  for _ in 0..2 { expect rig.round([50, 20, 20]).outcome is :conflict(_) }
  verdict = rig.round([50, 20, 20])
  expect gives(verdict, 20, ["b", "c"]) and reason(verdict, "a") == :outvoted
  expect rig.health("c").disagreements == 0
}

test "a stuck sensor that is replaced while out of service stays out, and returns in its place" {
  var rig = with_a_stuck()
  rig.voter.take_out("a")
  _ = rig.round([0, 20, 20])
  rig.voter.put_back("a")
  expect reason(rig.rounds(3, [20, 20, 20]), "a") == :set_aside(:stuck, 3)

  rig.voter.take_out("a")
  rig.voter.replace("a")
  expect reason(rig.round([20, 20, 20]), "a") == :out_of_service
  expect rig.health("a") == Health { ..untried, is_out_of_service: true }

  rig.voter.put_back("a")
  for needed in [2, 1] {
    expect reason(rig.round([20, 20, 20]), "a") == :set_aside(:untried, needed)
  }

  expect gives(rig.round([20, 20, 20]), 20, all_three)
}

test "a sensor that is replaced loses its say and its readings at once" {
  var rig = Rig.new()
  _ = rig.round([20, 20, 20])
  rig.voter.replace("a")
  expect rig.health("a") == untried
  expect reason(rig.voter.vote(rig.now), "a") == :set_aside(:untried, 3)

  // This is no newer than the old instrument's last reading.
  expect rig.read("a", 20) succeeds
}
