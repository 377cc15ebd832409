// The limits that README.md gives, and that the owner has accepted.
import sensorvote { Quantity, Reading }
import ./rig { Rig, all_three, gives, reason, with_c_strayed }

test "a sensor that delivers batches doesn't return while the tank keeps rising" {
  var rig = Rig.new(max_age: 15s)
  _ = rig.round([20, 20, 20])
  rig.take_out_and_put_back("c")
  var batch = List<Reading>()
  for second in 1..=100 {
    tank = 20 + Quantity(0.2) * second
    rig.now += 1s
    for name in ["a", "b"] { rig.read(name, tank) }
    batch.push(Reading { at: rig.now, value: tank, tolerance: 0.5 })
    if batch.size == 10 {
      for reading in batch { rig.voter.record("c", reading, rig.now) }
      batch.clear()
    }

    expect not rig.voter.vote(rig.now).supporters.has("c")
  }
}

test "a sensor that strayed can make up the quorum for one wrong sensor" {
  var rig = with_c_strayed()
  _ = rig.rounds(6, [])
  expect gives(rig.rounds(3, [30, none, 30]), 30, ["a", "c"])
  expect reason(rig.rounds(3, [30, 20, 30]), "b") == :set_aside(:strayed, 3)
}

test "a clock that steps back between the readings and the vote silences every sensor" {
  var rig = Rig.new()
  for name in all_three { rig.read(name, 20) }
  expect rig.voter.vote(rig.now - 1ms).outcome == :no_quorum
  expect rig.rounds(2, [20, 20, 20]).outcome == :no_quorum
  expect gives(rig.round([20, 20, 20]), 20, all_three)
}

test "two sensors that return together can end the value" {
  var rig = Rig.new(sensors: 4)
  _ = rig.round([20, 20, 20, 20])
  for name in ["c", "d"] { rig.take_out_and_put_back(name) }
  expect gives(rig.rounds(2, [20, 20, 19.2, 20.8]), 20, ["a", "b"])
  for _ in 0..9 {
    expect rig.round([20, 20, 19.2, 20.8]).outcome is :conflict(_)
  }
}
