// How frozen readings add up to a sensor's being stuck, and what ends a run of them.
import sensorvote { Health, Quantity }
import ../rig { Rig, all_three, gives, reason, with_a_nearly_stuck, with_a_stuck }

test "a sensor that is frozen while the others move is set aside, though it still overlaps" {
  var rig = with_a_stuck()
  expect rig.health("a").frozen == 3 and rig.health("a").disagreements == 0
  verdict = rig.voter.vote(rig.now)
  expect verdict.outcome is :fused(20.9, _) and reason(verdict, "a") == :set_aside(:stuck, 3)
}

test "a stuck sensor that is left far behind is still called stuck" {
  var rig = with_a_stuck()
  expect reason(rig.rounds(9, [20, 30, 30]), "a") == :set_aside(:stuck, 3)
  expect reason(rig.round([19, 30, 30]), "a") == :set_aside(:strayed, 3)
}

test "a change of value ends the frozen run, even between two votes" {
  var rig = Rig.new()
  _ = rig.round([20, 20, 20])
  _ = rig.rounds(2, [20.6, 20.6, 20])
  rig.now += 1ms
  rig.read("c", 20.1)
  _ = rig.round([20.6, 20.6, 20])
  expect rig.health("c") == Health { frozen: 2 }
}

// README.md gives this among its limits.
test "a dead sensor whose last digit flickers is never called stuck" {
  var rig = Rig.new()
  for round in 0..100 {
    others = 20 + Quantity(0.3) * min(round, 3)
    expect rig.round([20 + Quantity(0.01) * (round % 2), others, others]).supporters == all_three
  }

  expect rig.health("a").frozen == 0
}

test "a repeat while the others come nearer doesn't end a frozen run" {
  var rig = Rig.new()
  _ = rig.round([21, 20.6, 20.6])
  _ = rig.rounds(2, [21, 20.3, 20.3])
  _ = rig.round([21, 21, 21])
  expect rig.health("a") == Health { frozen: 2, frozen_run: 2 }
  expect reason(rig.round([21, 20.6, 20.6]), "a") == :set_aside(:stuck, 3)
}

test "a sensor that comes back repeating its value keeps its frozen run, and can become stuck" {
  var rig = with_a_nearly_stuck()
  rig.take_out_and_put_back("a")
  expect reason(rig.round([20, 20.3, 20.3]), "a") == :set_aside(:untried, 2)
  expect rig.health("a").frozen_run == 2
  expect reason(rig.round([20, 20.6, 20.6]), "a") == :set_aside(:stuck, 3)
}

test "a sensor that is corrected on its way to being stuck is found just as soon" {
  var rig = with_a_nearly_stuck()
  rig.voter.correct("a", each(Quantity(0.1), -0.1))
  expect reason(rig.round([20, 20.6, 20.6]), "a") == :set_aside(:stuck, 3)
}

test "a change of value isn't a repeat, even if a new correction cancels it" {
  var rig = with_a_nearly_stuck()
  rig.voter.correct("a", -0.5)
  expect gives(rig.round([20.5, 20.6, 20.6]), 20.3, all_three)
  expect rig.health("a").frozen == 2 and rig.health("a").frozen_run == 0
}

// README.md gives this among its limits.
test "a correction can hide a sensor that has nearly been found stuck" {
  var rig = with_a_nearly_stuck()
  rig.voter.correct("a", 0.6)
  expect gives(rig.rounds(100, [20, 20.6, 20.6]), 20.6, all_three)
  expect rig.health("a").frozen == 2
}
