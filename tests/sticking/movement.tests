// What counts as another sensor's movement, and which reading it's measured from.
import sensorvote { Health, Quantity }
import ../rig { Rig, all_three, gives, reason, usual, with_a_at_20_while_others_read }

test "a steady tank makes nobody stuck" {
  var rig = Rig.new()
  for _ in 0..50 {
    _ = rig.round([20, 20, 20])
    _ = rig.round([20 + usual.movement, 20 - usual.movement, 20])
  }

  expect rig.health("c") == Health {}
}

test "others that creep on in steps smaller than `movement` have still moved" {
  rig = with_a_at_20_while_others_read([20, 20.3, 20.4, 20.5])
  expect rig.health("a").exclusion?.cause == :stuck and rig.health("a").frozen == 3
}

test "the end of a wild reading isn't movement" {
  var rig = Rig.new(sensors: 2)
  _ = rig.round([20, 85])
  _ = rig.rounds(9, [20, 20])
  expect rig.health("a") == Health {}
}

test "the first sensor to see a change isn't stuck when the others follow" {
  var rig = Rig.new()
  _ = rig.round([20, 20, 20])
  _ = rig.round([20.6])
  _ = rig.rounds(9, [20.6, 20.6, 20.6])
  expect rig.health("a") == Health {}
}

test "a sensor is found to be stuck after the clock is set back" {
  var rig = Rig.new()
  _ = rig.round([none, none, 20])
  rig.now -= 24h
  _ = rig.round([20, 20, 20])
  expect reason(rig.rounds(3, [20.6, 20.6, 20]), "c") == :set_aside(:stuck, 3)
}

// README.md gives this among its limits.
test "a stuck sensor that is dated after the others misses their first step" {
  var rig = Rig.new()
  for round in 0..100 {
    rig.now += 1s
    for name in ["b", "c"] {
      rig.read(name, if round == 0 { 20 } else { 20.9 })
    }

    rig.now += 1ms
    rig.read("a", 20)
    expect rig.voter.vote(rig.now).supporters == all_three
  }

  expect rig.health("a").frozen == 0
}

test "recalibrating isn't movement" {
  var rig = Rig.new(sensors: 2)
  _ = rig.round([20, 20])
  rig.take_out_and_put_back("a")
  for _ in 0..2 { expect rig.round([20.4, 20]).outcome == :no_quorum }
  for _ in 0..4 { expect gives(rig.round([20.4, 20]), 20.2, ["a", "b"]) }
  for name in ["a", "b"] { expect rig.health(name).frozen == 0 }
}

test "a sensor isn't frozen because the tank moved while it was out" {
  var rig = Rig.new()
  _ = rig.round([20, 20, 20])
  rig.voter.take_out("a")
  _ = rig.round([none, 20.4, 20.4])
  rig.voter.put_back("a")
  expect gives(rig.rounds(3, [20, 20.4, 20.4]), 20.2, all_three)
  for name in all_three { expect rig.health(name).frozen == 0 }
}

test "a sensor that comes back repeating its value doesn't measure from readings before that" {
  var rig = Rig.new()
  _ = rig.rounds(2, [20, 20, 20])
  rig.take_out_and_put_back("a")
  _ = rig.round([20, none, none])
  expect gives(rig.rounds(2, [20, 20.4, 20.4]), 20.2, all_three)
  expect rig.health("a") == Health {}
}

test "a new instrument that reads a little differently isn't movement" {
  var rig = Rig.new(sensors: 2)
  _ = rig.round([20, 20])
  rig.voter.replace("a")
  for _ in 0..2 { expect rig.round([20.4, 20]).outcome == :no_quorum }
  for _ in 0..4 { expect gives(rig.round([20.4, 20]), 20.2, ["a", "b"]) }
  for name in ["a", "b"] { expect rig.health(name).frozen == 0 }
}

test "movement isn't measured from the last sensor that had a name" {
  var rig = Rig.new()
  _ = rig.round([20, 20, none])
  rig.voter.remove("a")
  rig.voter.add("a")

  // With c gone, a's movement alone would be enough.
  rig.voter.remove("c")
  expect gives(rig.rounds(6, [20.4, 20, none]), 20.2, ["b", "a"])
  expect rig.health("b").frozen == 0
}

test "correcting the others doesn't get a steady sensor called stuck" {
  var rig = with_a_at_20_while_others_read([20, 20])
  half = each(Quantity(0.2), -0.2)
  for name in ["b", "c"] { rig.voter.correct(name, half * 2) }
  expect gives(rig.rounds(5, [20, 20, 20]), 20 + half, all_three)
  for name in all_three { expect rig.health(name).frozen == 0 }
}

test "nor does a correction that falls between a reading and its vote" {
  var rig = Rig.new(sensors: 2)
  for name in ["a", "b"] { rig.read(name, 20) }
  rig.voter.correct("b", 0.4)
  _ = rig.voter.vote(rig.now)
  expect gives(rig.rounds(5, [20, 20]), 20.2, ["a", "b"])
  for name in ["a", "b"] { expect rig.health(name).frozen == 0 }
}

test "real movement is measured across corrections, however often they change" {
  var rig = with_a_at_20_while_others_read([20])
  for correction in [Quantity(-0.1), 0.1, 0] {
    for name in ["b", "c"] { rig.voter.correct(name, correction) }
    _ = rig.round([20, 20.3, 20.3])
  }

  expect rig.health("a").exclusion?.cause == :stuck and rig.health("a").frozen == 3
}
