import sensorvote { Camp, LeftOut, Policy, Quantity, Range, Reading, Verdict, Voter }
import ./rig { Rig, reason, usual }

test "two sensors outvote a third" {
  var rig = Rig.new(3)
  expect rig.round([20, 35, 20.5]) == Verdict {
    outcome: :fused(20.25, Range { low: 19.5, high: 21 }),
    supporters: ["a", "c"],
    left_out: [LeftOut { sensor: "b", reason: :outvoted }],
  }
}

test "equal camps are a conflict, even if each has a quorum" {
  var rig = Rig.new(4)
  verdict = rig.round([30, 20, 30, 21])
  expect verdict.outcome == :conflict([
    Camp { range: Range { low: 20, high: 21 }, sensors: ["b", "d"] },
    Camp { range: Range { low: 29, high: 31 }, sensors: ["a", "c"] },
  ])

  expect verdict.supporters == []
  expect verdict.left_out.count(each => each.reason == :no_agreement) == 4
}

test "a sensor that overlaps two rivals is in both camps" {
  var rig = Rig.new(3)
  :conflict(camps) = rig.round([18.5, 20, 21.5]).outcome else panic("expected a conflict")
  expect camps.map(camp => camp.sensors.join("")) == ["ab", "bc"]
}

test "a tie below the quorum is a conflict too" {
  var rig = Rig.new(2)
  expect rig.round([20, 30]).outcome is :conflict(_)
}

test "too few sensors give no value" {
  var rig = Rig.new(3, Policy { ..usual, quorum: 3 })
  expect rig.round([]).outcome == :no_quorum
  verdict = rig.round([20, 20, none])
  expect verdict.outcome == :no_quorum and verdict.supporters == []
  expect reason(verdict, "a") == :no_agreement and reason(verdict, "c") == :no_reading
}

test "a reading is fresh up to and including the greatest age" {
  var rig = Rig.new(2)
  _ = rig.round([20, 20])
  expect rig.voter.vote(rig.now + 500ms).supporters == ["a", "b"]
  expect rig.voter.vote(rig.now + 500ms + 1us).outcome == :no_quorum
}

test "a voter needs distinct names, and enough of them" {
  expect Voter.new(["a", "b", "a"], usual) fails :duplicate_name("a")
  expect Voter.new(["a"], usual) fails :too_few_sensors
  expect Voter.new([], usual) fails :too_few_sensors
}

test "bad readings are refused, and change nothing" {
  var rig = Rig.new(2)
  before = rig.round([20, 20])
  now = rig.now + 1ms
  good = Reading { at: now, value: 50, tolerance: 1 }
  top = Quantity.units(Int.max_value())
  expect rig.voter.record("z", good, now) fails :unknown_sensor
  expect rig.voter.record("a", Reading { ..good, tolerance: -1 }, now) fails :negative_tolerance
  expect rig.voter.record("a", Reading { ..good, value: top }, now) fails :out_of_range
  expect rig.voter.record("a", Reading { ..good, value: -top }, now) fails :out_of_range
  expect rig.voter.record("a", Reading { ..good, at: now + 1us }, now) fails :from_the_future
  expect rig.voter.record("a", Reading { ..good, at: rig.now }, now) fails :not_newer
  expect rig.voter.record("a", Reading { ..good, at: rig.now - 1s }, now) fails :not_newer
  expect rig.voter.vote(now) == before
}

test "a clock that is set back doesn't shut the sensors out" {
  var rig = Rig.new(2)
  _ = rig.round([20, 20])
  rig.now -= 24h
  expect rig.round([30, 30]).outcome is :fused(30, _)
}
