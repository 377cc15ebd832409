// How a sensor that was found stuck returns. A frozen reading starts its run again, and until it's
// trusted it can't begin one with the value at which it was last found stuck.
import sensorvote { Quantity, Verdict }
import ../rig { Rig, all_three, gives, reason, with_a_nearly_stuck, with_a_stuck }

test "a stuck sensor has to change before it can return" {
  var rig = with_a_stuck()
  expect reason(rig.rounds(9, [20, 20, 20]), "a") == :set_aside(:stuck, 3)
  expect reason(rig.rounds(2, [20.1, 20, 20]), "a") == :set_aside(:stuck, 1)
  expect reason(rig.round([20.1, 20, 20]), "a") is none
}

test "a sensor that was called stuck stays so when the others come back to it" {
  var rig = with_a_nearly_stuck()
  fourth = rig.round([20, 20.9, 20.9])
  expect gives(fourth, 20.9, ["b", "c"]) and reason(fourth, "a") == :set_aside(:stuck, 3)
  for _ in 0..3 {
    verdict = rig.round([20, 20, 20])
    expect gives(verdict, 20, ["b", "c"]) and reason(verdict, "a") == :set_aside(:stuck, 3)
  }

  expect rig.health("a").frozen == 3
}

test "a stuck sensor is still stuck after going out and back" {
  var rig = with_a_stuck()
  rig.voter.take_out("a")
  _ = rig.round([0, 20, 20])
  rig.voter.put_back("a")
  for _ in 0..3 {
    expect reason(rig.round([20, 20, 20]), "a") == :set_aside(:stuck, 3)
  }

  expect rig.health("a").frozen == 3
  expect rig.rounds(3, [20.1, 20, 20]).supporters == all_three
}

test "a stuck sensor that is corrected is still stuck, until what it reads changes" {
  var rig = with_a_stuck()
  rig.voter.correct("a", 0.9)
  if each(false, true) { rig.take_out_and_put_back("a") }
  expect reason(rig.rounds(5, [20, 20.9, 20.9]), "a") == :set_aside(:stuck, 3)
  expect gives(rig.rounds(3, [20.2, 20.9, 20.9]), 21, all_three)
}

test "a frozen reading breaks a run" {
  var rig = with_a_stuck()
  _ = rig.rounds(2, [20.9, 20.9, 20.9])
  expect reason(rig.round([20.9, 21.4, 21.4]), "a") == :set_aside(:stuck, 3)
}

test "a frozen reading can't complete a run just after the clock is set back" {
  var rig = with_a_stuck()
  _ = rig.rounds(2, [20.9, 20.9, 20.9])
  rig.now -= 24h

  // The others have moved, and are read just before a is.
  rig.read("b", 21.4)
  rig.read("c", 21.4)
  rig.now += 1ms
  rig.read("a", 20.9)
  expect reason(rig.voter.vote(rig.now), "a") == :set_aside(:stuck, 3)
}

// Plays rounds in which the others hold still, and returns the last verdict.
fn a_reads(edit rig: Rig, value: Quantity, times: Int = 1) -> Verdict {
  rig.rounds(times, [value, 20.9, 20.9])
}

test "one wild reading doesn't let a stuck sensor return" {
  var rig = with_a_stuck()
  for value in [Quantity(85), 20, 20, 20, 20] {
    verdict = a_reads(edit rig, value)
    expect gives(verdict, 20.9, ["b", "c"]) and reason(verdict, "a") == :set_aside(:stuck, 3)
  }

  expect rig.health("a").disagreements == 1 and rig.health("a").frozen == 3

  // A run that began with another value may go on with this one.
  expect reason(a_reads(edit rig, 20.1), "a") == :set_aside(:stuck, 2)
  expect reason(a_reads(edit rig, 20), "a") == :set_aside(:stuck, 1)
  expect gives(a_reads(edit rig, 20), 20.45, all_three)
}

test "the stuck value outlasts a new cause, a take-out and a correction, but not a new instrument" {
  var rig = with_a_stuck()
  expect reason(a_reads(edit rig, 85, times: 3), "a") == :set_aside(:strayed, 3)
  rig.voter.take_out("a")
  rig.voter.correct("a", 0.9)
  rig.voter.put_back("a")
  expect reason(a_reads(edit rig, 20, times: 3), "a") == :set_aside(:strayed, 3)

  rig.voter.replace("a")
  expect reason(a_reads(edit rig, 20, times: 2), "a") == :set_aside(:untried, 1)
  expect gives(a_reads(edit rig, 20), 20.45, all_three)
}

test "removing a sensor forgets its stuck value" {
  var rig = with_a_stuck()
  rig.voter.remove("a")
  rig.voter.add("a")
  expect gives(a_reads(edit rig, 20, times: 3), 20.45, ["b", "c", "a"])
}

test "the stuck value begins no run until the sensor is trusted, and is then forgotten" {
  var rig = with_a_stuck()
  expect reason(a_reads(edit rig, 20.9), "a") == :set_aside(:stuck, 2)
  _ = a_reads(edit rig, 85)
  expect reason(a_reads(edit rig, 20, times: 3), "a") == :set_aside(:stuck, 3)
  expect reason(a_reads(edit rig, 20.9, times: 2), "a") == :set_aside(:stuck, 1)
  expect gives(a_reads(edit rig, 20.9), 20.9, all_three)

  rig.take_out_and_put_back("a")
  expect reason(a_reads(edit rig, 20, times: 2), "a") == :set_aside(:untried, 1)
  expect gives(a_reads(edit rig, 20), 20.45, all_three)
}

test "another value that no vote sees doesn't begin a run" {
  var rig = with_a_stuck()
  rig.now += 1ms
  rig.read("a", each(Quantity(85), 20.9))
  expect reason(a_reads(edit rig, 20, times: 3), "a") == :set_aside(:stuck, 3)
}

test "a run that a wild reading between votes starts again can't begin with the stuck value" {
  var rig = with_a_stuck()
  expect reason(a_reads(edit rig, 20.9), "a") == :set_aside(:stuck, 2)
  rig.now += 1ms
  rig.read("a", 85)
  expect reason(a_reads(edit rig, 20), "a") == :set_aside(:stuck, 3)
}

// README.md gives this among its limits.
test "only the value at which it was last found stuck is barred" {
  var rig = with_a_stuck()
  for others in [Quantity(20.9), 20.6, 20.3, 20] { _ = rig.round([21, others, others]) }
  expect rig.health("a").frozen == 6
  _ = rig.round([85, 20, 20])
  expect reason(rig.rounds(3, [21, 20, 20]), "a") == :set_aside(:stuck, 3)
  expect gives(rig.rounds(3, [20, 20, 20]), 20, all_three)
}

test "the stuck value outlasts silence" {
  var rig = with_a_stuck()
  steps: List<(Quantity?, Int)> = [(85, 1), (none, 6), (20, 3)]
  for (value, times) in steps {
    for _ in 0..times {
      verdict = rig.round([value, 20.9, 20.9])
      expect gives(verdict, 20.9, ["b", "c"]) and reason(verdict, "a") == :set_aside(:stuck, 3)
    }
  }

  expect gives(a_reads(edit rig, 20.9, times: 3), 20.9, all_three)
}

test "with every limit at 1, one reading sets a sensor aside and one brings it back" {
  var rig = Rig.new(stuck_limit: 1, stray_limit: 1, recovery_run: 1)
  _ = rig.round([20, 20, 20])
  for _ in 0..2 {
    verdict = rig.round([20, 20.3, 20.3])
    expect gives(verdict, 20.3, ["b", "c"]) and reason(verdict, "a") == :set_aside(:stuck, 1)
  }

  expect gives(rig.round([20.3, 20.3, 20.3]), 20.3, all_three)
  wild = rig.round([25, 20.3, 20.3])
  expect gives(wild, 20.3, ["b", "c"]) and reason(wild, "a") == :set_aside(:strayed, 1)

  // It has been trusted since it stuck, so 20 is no longer barred.
  expect gives(rig.round([20, 20.3, 20.3]), 20.15, all_three)
  expect rig.health("a").disagreements == 1 and rig.health("a").frozen == 2
}
