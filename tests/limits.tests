// The limits that README.md gives, and that the owner has accepted.
import sensorvote { Quantity, Reading }
import ./rig { Rig, all_three, gives, reason, with_a_nearly_stuck, with_c_strayed }

test "a sensor that delivers batches doesn't return while the tank keeps rising" {
  var rig = Rig.new(max_age: 15s)
  _ = rig.round([20, 20, 20])
  rig.take_out_and_put_back("c")
  var batch = List<Reading>()
  for second in 1..=100 {
    tank = 20 + Quantity(0.2) * second
    rig.now += 1s
    for name in ["a", "b"] { rig.read(name, tank) }
    batch.push(Reading { at: rig.now, value: tank, tolerance: 0.5 })
    if batch.size == 10 {
      for reading in batch { rig.voter.record("c", reading, rig.now) }
      batch.clear()
    }

    expect not rig.voter.vote(rig.now).supporters.has("c")
  }
}

test "coming nearer is judged by the latest corrections, which can make it movement" {
  var rig = Rig.new()
  _ = rig.round([20, 19.2, 19.2])
  for name in ["b", "c"] { rig.voter.correct(name, 0.7) }
  expect reason(rig.rounds(3, [20, 19.5, 19.5]), "a") == :set_aside(:stuck, 3)
}

test "a correction can hide a sensor that has nearly been found stuck" {
  var rig = with_a_nearly_stuck()
  rig.voter.correct("a", 0.6)
  expect gives(rig.rounds(100, [20, 20.6, 20.6]), 20.6, all_three)
  expect rig.health("a").frozen == 2
}

test "a sensor that strayed can make up the quorum for one wrong sensor" {
  var rig = with_c_strayed()
  _ = rig.rounds(6, [])
  expect gives(rig.rounds(3, [30, none, 30]), 30, ["a", "c"])
  expect reason(rig.rounds(3, [30, 20, 30]), "b") == :set_aside(:strayed, 3)
}

test "a clock that steps back between the readings and the vote silences every sensor" {
  var rig = Rig.new()
  for name in all_three { rig.read(name, 20) }
  expect rig.voter.vote(rig.now - 1ms).outcome == :no_quorum
  expect rig.rounds(2, [20, 20, 20]).outcome == :no_quorum
  expect gives(rig.round([20, 20, 20]), 20, all_three)
}

test "a stuck sensor that is dated after the others misses their first step" {
  var rig = Rig.new()
  for round in 0..100 {
    rig.now += 1s
    for name in ["b", "c"] {
      rig.read(name, if round == 0 { 20 } else { 20.9 })
    }

    rig.now += 1ms
    rig.read("a", 20)
    expect rig.voter.vote(rig.now).supporters == all_three
  }

  expect rig.health("a").frozen == 0
}

test "a dead sensor whose last digit flickers is never called stuck" {
  var rig = Rig.new()
  for round in 0..100 {
    others = 20 + Quantity(0.3) * min(round, 3)
    expect rig.round([20 + Quantity(0.01) * (round % 2), others, others]).supporters == all_three
  }

  expect rig.health("a").frozen == 0
}

test "two sensors that return together can end the value" {
  var rig = Rig.new(sensors: 4)
  _ = rig.round([20, 20, 20, 20])
  for name in ["c", "d"] { rig.take_out_and_put_back(name) }
  expect gives(rig.rounds(2, [20, 20, 19.2, 20.8]), 20, ["a", "b"])
  for _ in 0..9 {
    expect rig.round([20, 20, 19.2, 20.8]).outcome is :conflict(_)
  }
}

test "two sensors that stick together outvote one that works" {
  var rig = Rig.new()
  expect gives(rig.round([20, 20, 20]), 20, all_three)
  expect gives(rig.round([20, 20, 20.5]), 20.25, all_three)
  expect gives(rig.round([20, 20, 21]), 20.5, all_three)
  for tank in [Quantity(21.5), 22] {
    verdict = rig.round([20, 20, tank])
    expect gives(verdict, 20, ["a", "b"]) and reason(verdict, "c") == :outvoted
  }

  last = rig.round([20, 20, 22.5])
  expect gives(last, 20, ["a", "b"]) and reason(last, "c") == :set_aside(:strayed, 3)
  for name in all_three { expect rig.health(name).frozen == 0 }
}
