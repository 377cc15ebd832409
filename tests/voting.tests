// What one vote makes of the ranges: a value, a conflict or no quorum.
import sensorvote { Camp, Health, LeftOut, Quantity, Range, Reading, Verdict }
import ./rig { Rig, all_three, reason }

test "two sensors outvote a third" {
  var rig = Rig.new()
  expect rig.round([20, 35, 20.5]) == Verdict {
    outcome: :fused(20.25, Range { low: 20, high: 20.5 }),
    supporters: ["a", "c"],
    left_out: [LeftOut { sensor: "b", reason: :outvoted }],
  }
}

test "equal camps are a conflict, even if each has a quorum" {
  var rig = Rig.new(sensors: 4)
  verdict = rig.round([30, 20, 30, 20.5])
  expect verdict.outcome == :conflict([
    Camp { range: Range { low: 20, high: 20.5 }, sensors: ["b", "d"] },
    Camp { range: Range { low: 29.5, high: 30.5 }, sensors: ["a", "c"] },
  ])

  expect verdict.supporters == []
  expect verdict.left_out.count(each => each.reason == :no_agreement) == 4
}

test "a sensor that overlaps two rivals is in both camps" {
  var rig = Rig.new()
  :conflict(camps) = rig.round([19.25, 20, 20.75]).outcome else panic("expected a conflict")
  expect camps.map(camp => camp.sensors.join("")) == ["ab", "bc"]
}

test "a tie below the quorum is a conflict too" {
  var rig = Rig.new(sensors: 2)
  expect rig.round([20, 30]).outcome is :conflict(_)
}

test "too few sensors give no value" {
  var rig = Rig.new(quorum: 3)
  expect rig.round([]).outcome == :no_quorum
  verdict = rig.round([20, 20, none])
  expect verdict.outcome == :no_quorum and verdict.supporters == []
  expect reason(verdict, "a") == :no_agreement and reason(verdict, "c") == :no_reading
}

// Waits a second, records a value and a tolerance for each of a, b and c, and votes.
fn round_with_tolerances(edit rig: Rig, readings: [(Quantity, Quantity)]) -> Verdict {
  rig.now += 1s
  for at, name in all_three {
    (value, tolerance) = readings[at]
    rig.voter.record(name, Reading { at: rig.now, value, tolerance }, rig.now)
  }

  rig.voter.vote(rig.now)
}

test "each of three unlike instruments votes with its own tolerance" {
  var rig = Rig.new()
  first = round_with_tolerances(edit rig, [(20, 2), (20.4, 0.1), (20.45, 0.1)])
  expect first.outcome == :fused(20.425, Range { low: 20.35, high: 20.5 })
  expect first.supporters == all_three

  second = round_with_tolerances(edit rig, [(20.1, 2), (20.4, 0.1), (20.7, 0.1)])
  expect second.outcome == :conflict([
    Camp { range: Range { low: 20.3, high: 20.5 }, sensors: ["a", "b"] },
    Camp { range: Range { low: 20.6, high: 20.8 }, sensors: ["a", "c"] },
  ])

  third = round_with_tolerances(edit rig, [(20, 2), (20.5, 0), (20.6, 0.1)])
  expect third.outcome == :fused(20.5, Range { low: 20.5, high: 20.5 })
  expect third.supporters == all_three
  for name in all_three { expect rig.health(name) == Health {} }
}

test "three sensors that are all apart are three camps, from the lowest up" {
  var rig = Rig.new()
  expect rig.round([30, 10, 20]).outcome == :conflict([
    Camp { range: Range { low: 9.5, high: 10.5 }, sensors: ["b"] },
    Camp { range: Range { low: 19.5, high: 20.5 }, sensors: ["c"] },
    Camp { range: Range { low: 29.5, high: 30.5 }, sensors: ["a"] },
  ])

  for name in all_three { expect rig.health(name).disagreements == 0 }
}
