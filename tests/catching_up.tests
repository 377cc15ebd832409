// Coming nearer to a repeated value isn't movement.
import sensorvote { Policy, Quantity, Verdict }
import ./rig { Rig }

const all_three: List<Text> = ["a", "b", "c"]

fn thermometers() -> Rig {
  Rig.new(3, Policy { quorum: 2, max_age: 5s, movement: 0.2 }, 0.5)
}

fn gives(verdict: Verdict, value: Quantity, supporters: [Text]) -> Bool {
  verdict.outcome is :fused(fused, _) and fused == value and verdict.supporters == supporters
}

fn frozen_counts(rig: Rig) -> List<Int> { all_three.map(name => Int(rig.health(name).frozen)) }

test "thermometers that respond at different speeds all support the new value" {
  var rig = thermometers()
  warming: List<List<Quantity?>> = [
    [20, 20, 20],
    [21, 20.5, 20.2],
    [21, 20.8, 20.5],
    [21, 21, 20.6],
    [21, 21, 20.6],
    [21, 21, 20.7],
    [21, 21, 20.9],
  ]

  for values in warming { expect rig.round(values).supporters == all_three }
  for _ in 0..3 { expect gives(rig.round([21, 21, 21]), 21, all_three) }
  expect frozen_counts(rig) == [0, 0, 0]
}
