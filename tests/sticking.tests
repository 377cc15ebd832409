import sensorvote { Health }
import ./rig { Rig, reason, usual, with_a_stuck }

test "a sensor that is frozen while the others move is set aside, though it still overlaps" {
  var rig = with_a_stuck()
  expect rig.health("a").frozen == 3 and rig.health("a").disagreements == 0
  verdict = rig.voter.vote(rig.now)
  expect verdict.outcome is :fused(20.9, _) and reason(verdict, "a") == :set_aside(:stuck, 3)
}

test "a steady tank makes nobody stuck" {
  var rig = Rig.new()
  for _ in 0..50 {
    _ = rig.round([20, 20, 20])
    _ = rig.round([20 + usual.movement, 20 - usual.movement, 20])
  }

  expect rig.health("c") == Health {}
}

test "one drifting sensor doesn't make two steady ones stuck" {
  // With a quorum of 1, it's only the lack of a majority that spares them. The tolerance is wide
  // so that the drifting one is a supporter for long enough.
  var rig = Rig.new(quorum: each(1, 2), tolerance: 1)
  for n in 0..9 { _ = rig.round([20, 20, 20 + usual.movement * (2 * n)]) }
  expect rig.health("a") == Health {} and rig.health("c").exclusion?.cause == :strayed
}

test "two drifting sensors don't make three steady ones stuck" {
  var rig = Rig.new(sensors: 5, tolerance: 1)
  for n in 0..9 {
    drift = 20 + usual.movement * (2 * n)
    _ = rig.round([20, 20, 20, drift, drift])
  }

  expect rig.health("a") == Health {} and rig.health("e").exclusion?.cause == :strayed
}

test "the end of a wild reading isn't movement" {
  var rig = Rig.new(sensors: 2)
  _ = rig.round([20, 85])
  _ = rig.rounds(9, [20, 20])
  expect rig.health("a") == Health {}
}

test "the first sensor to see a change isn't stuck when the others follow" {
  var rig = Rig.new()
  _ = rig.round([20, 20, 20])
  _ = rig.round([20.6])
  _ = rig.rounds(9, [20.6, 20.6, 20.6])
  expect rig.health("a") == Health {}
}

test "a change of value ends the frozen run, even between two votes" {
  var rig = Rig.new()
  _ = rig.round([20, 20, 20])
  _ = rig.rounds(2, [20.6, 20.6, 20])
  rig.now += 1ms
  rig.read("c", 20.1)
  _ = rig.round([20.6, 20.6, 20])
  expect rig.health("c") == Health { frozen: 2 }
}

test "a stuck sensor has to change before it can return" {
  var rig = with_a_stuck()
  expect reason(rig.rounds(9, [20, 20, 20]), "a") == :set_aside(:stuck, 3)
  expect reason(rig.rounds(2, [20.1, 20, 20]), "a") == :set_aside(:stuck, 1)
  expect reason(rig.round([20.1, 20, 20]), "a") is none
}

test "a frozen reading breaks a run" {
  var rig = with_a_stuck()
  _ = rig.rounds(2, [20.9, 20.9, 20.9])
  expect reason(rig.round([20.9, 21.4, 21.4]), "a") == :set_aside(:stuck, 3)
}

test "a stuck sensor that is left far behind is still called stuck" {
  var rig = with_a_stuck()
  expect reason(rig.rounds(9, [20, 30, 30]), "a") == :set_aside(:stuck, 3)
  expect reason(rig.round([19, 30, 30]), "a") == :set_aside(:strayed, 3)
}

test "a sensor is found to be stuck after the clock is set back" {
  var rig = Rig.new()
  _ = rig.round([none, none, 20])
  rig.now -= 24h
  _ = rig.round([20, 20, 20])
  expect reason(rig.rounds(3, [20.6, 20.6, 20]), "c") == :set_aside(:stuck, 3)
}

test "a frozen reading can't complete a run just after the clock is set back" {
  var rig = with_a_stuck()
  _ = rig.rounds(2, [20.9, 20.9, 20.9])
  rig.now -= 24h

  // The others have moved, and are read just before a is.
  rig.read("b", 21.4)
  rig.read("c", 21.4)
  rig.now += 1ms
  rig.read("a", 20.9)
  expect reason(rig.voter.vote(rig.now), "a") == :set_aside(:stuck, 3)
}
