import sensorvote { Exclusion, Health }
import ./rig { Rig, all_three, gives, reason, under_a_round, with_c_strayed }

test "a probe that is calibrated in a bath comes back untried, with a clean record" {
  var rig = Rig.new()
  _ = rig.round([20, 20, 20])
  rig.voter.take_out("a")
  for _ in 0..7 {
    verdict = rig.round([0, 20, 20])
    expect gives(verdict, 20, ["b", "c"]) and reason(verdict, "a") == :out_of_service
  }

  rig.voter.put_back("a")
  for needed in [2, 1] {
    expect reason(rig.round([20, 20, 20]), "a") == :set_aside(:untried, needed)
  }

  expect gives(rig.round([20, 20, 20]), 20, all_three)
  expect rig.health("a") == Health {}
}

test "a sensor that was part way through its run keeps its cause, and starts the run again" {
  var rig = with_c_strayed()
  _ = rig.rounds(2, [20, 20, 20])
  rig.take_out_and_put_back("c")
  expect rig.health("c") == Health { exclusion: Exclusion { cause: :strayed }, disagreements: 3 }
}

test "a reading from before the take-out adds nothing to a run, though no vote has seen it" {
  var rig = Rig.new()
  rig.read("a", 20)
  rig.take_out_and_put_back("a")
  expect reason(rig.round([none, 20, 20]), "a") == :set_aside(:untried, 3)
}

test "silence leaves a sensor untried, and it can stray" {
  var rig = Rig.new(max_age: under_a_round)
  rig.take_out_and_put_back("a")
  _ = rig.round([20, 20, 20])
  expect reason(rig.round([none, 20, 20]), "a") == :set_aside(:untried, 3)
  expect reason(rig.rounds(3, [30, 20, 20]), "a") == :set_aside(:strayed, 3)
}
