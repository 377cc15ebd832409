import sensorvote { Health, Policy }
import ./rig { Rig, reason, usual }

fn with_c_stuck() -> Rig {
  var rig = Rig.new(3)
  _ = rig.round([20, 20, 20])
  _ = rig.round([20.3, 20.3, 20])
  _ = rig.round([20.4, 20.4, 20])
  _ = rig.round([20.5, 20.5, 20])
  rig
}

test "a sensor that is frozen while the others move is set aside, though it still overlaps" {
  var rig = with_c_stuck()
  expect rig.health("c").frozen == 3 and rig.health("c").disagreements == 0
  verdict = rig.voter.vote(rig.now)
  expect verdict.outcome is :fused(20.5, _) and reason(verdict, "c") == :set_aside(:stuck, 3)
}

test "a steady tank makes nobody stuck" {
  var rig = Rig.new(3)
  for _ in 0..50 {
    _ = rig.round([20, 20, 20])
    _ = rig.round([20.25, 19.75, 20])
  }

  expect rig.health("c") == Health {}
}

test "one drifting sensor doesn't make two steady ones stuck" {
  // With a quorum of 1, it's only the lack of a majority that spares them.
  var rig = Rig.new(3, Policy { ..usual, quorum: each(1, 2) })
  for n in 0..9 { _ = rig.round([20, 20, 20 + usual.movement * (2 * n)]) }
  expect rig.health("a") == Health {} and rig.health("c").exclusion?.cause == :strayed
}

test "two drifting sensors don't make three steady ones stuck" {
  var rig = Rig.new(5)
  for n in 0..9 {
    drift = 20 + usual.movement * (2 * n)
    _ = rig.round([20, 20, 20, drift, drift])
  }

  expect rig.health("a") == Health {} and rig.health("e").exclusion?.cause == :strayed
}

test "the end of a wild reading isn't movement" {
  var rig = Rig.new(2)
  _ = rig.round([20, 85])
  _ = rig.rounds(9, [20, 20])
  expect rig.health("a") == Health {}
}

test "the first sensor to see a change isn't stuck when the others follow" {
  var rig = Rig.new(3, Policy { ..usual, max_age: 5s })
  _ = rig.round([20, 20, 20])
  _ = rig.round([21])
  _ = rig.rounds(9, [21, 21, 21])
  expect rig.health("a") == Health {}
}

test "a change of value ends the frozen run, even between two votes" {
  var rig = Rig.new(3)
  _ = rig.round([20, 20, 20])
  _ = rig.rounds(2, [21, 21, 20])
  rig.now += 1ms
  rig.read("c", 20.1)
  _ = rig.round([21, 21, 20])
  expect rig.health("c") == Health { frozen: 2 }
}

test "a stuck sensor has to change before it can return" {
  var rig = with_c_stuck()
  expect reason(rig.rounds(9, [20, 20, 20]), "c") == :set_aside(:stuck, 3)
  expect reason(rig.rounds(2, [20, 20, 20.1]), "c") == :set_aside(:stuck, 1)
  expect reason(rig.round([20, 20, 20.1]), "c") is none
}

test "a frozen reading breaks a run" {
  var rig = with_c_stuck()
  _ = rig.rounds(2, [20.5, 20.5, 20.5])
  expect reason(rig.round([21, 21, 20.5]), "c") == :set_aside(:stuck, 3)
}

test "a stuck sensor that is left far behind is still called stuck" {
  var rig = with_c_stuck()
  expect reason(rig.rounds(9, [30, 30, 20]), "c") == :set_aside(:stuck, 3)
  expect reason(rig.round([30, 30, 19]), "c") == :set_aside(:strayed, 3)
}

test "a sensor is found to be stuck after the clock is set back" {
  var rig = Rig.new(3)
  _ = rig.round([none, none, 20])
  rig.now -= 24h
  _ = rig.round([20, 20, 20])
  expect reason(rig.rounds(3, [21, 21, 20]), "c") == :set_aside(:stuck, 3)
}

test "a frozen reading can't complete a run just after the clock is set back" {
  var rig = with_c_stuck()
  _ = rig.rounds(2, [20.5, 20.5, 20.5])
  rig.now -= 24h

  // The others have moved, and are read just before c is.
  rig.read("a", 21)
  rig.read("b", 21)
  rig.now += 1ms
  rig.read("c", 20.5)
  expect reason(rig.voter.vote(rig.now), "c") == :set_aside(:stuck, 3)
}
