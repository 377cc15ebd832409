// A correction changes what a reading says, but neither the instrument nor the quantity has moved.
import sensorvote { Quantity }
import ./rig { Rig, gives, reason, thermometers }

const all_three: List<Text> = ["a", "b", "c"]

// Sensor a stays at 20, and the others give each of these values.
fn as_others_read(values: [Quantity]) -> Rig {
  var rig = thermometers()
  for others in values { _ = rig.round([20, others, others]) }
  rig
}

test "a stuck sensor that is corrected is still stuck, until what it reads changes" {
  var rig = as_others_read([20, 20.3, 20.6, 20.9])
  rig.voter.correct("a", 0.9)
  if each(false, true) { rig.take_out_and_put_back("a") }
  expect reason(rig.rounds(5, [20, 20.9, 20.9]), "a") == :set_aside(:stuck, 3)
  expect gives(rig.rounds(3, [20.2, 20.9, 20.9]), 21, all_three)
}

test "a sensor that is corrected on its way to being stuck is found just as soon" {
  var rig = as_others_read([20, 20.3, 20.6])
  rig.voter.correct("a", each(Quantity(0.1), -0.1))
  expect reason(rig.round([20, 20.6, 20.6]), "a") == :set_aside(:stuck, 3)
}

test "a change of value isn't a repeat, even if a new correction cancels it" {
  var rig = as_others_read([20, 20.3, 20.6])
  rig.voter.correct("a", -0.5)
  expect gives(rig.round([20.5, 20.6, 20.6]), 20.3, all_three)
  expect rig.health("a").frozen == 2 and rig.health("a").frozen_run == 0
}
