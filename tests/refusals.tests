// Which lists of names, readings and operator's calls are refused, and with what message.
import sensorvote { Policy, Quantity, Reading, ServiceError, Voter }
import ./rig { Rig, all_three, gives, usual }

test "a voter needs distinct names, and enough of them" {
  expect Voter.new(["a", "b", "a"], usual) fails :duplicate_name("a")
  expect Voter.new(["a"], usual) fails :too_few_sensors
  expect Voter.new([], usual) fails :too_few_sensors
}

test "a list of names with two things wrong is refused first for being too short" {
  expect setup_refusal(["a", "a"], quorum: 3) == "there are fewer sensors than the quorum"
  expect setup_refusal(["a", "a"], quorum: 2) == "two sensors are named a"
}

// Returns the message with which the names are refused, if they are.
fn setup_refusal(sensors: [Text], quorum: Int = 2) -> Text? {
  _ = Voter.new(sensors, Policy { ..usual, quorum }) catch problem { return "{problem}" }
  none
}

test "bad readings are refused, and change nothing" {
  var rig = Rig.new(sensors: 2)
  before = rig.round([20, 20])
  now = rig.now + 1ms
  good = Reading { at: now, value: 50, tolerance: 1 }
  top = Quantity.units(Int.max_value())
  expect rig.voter.record("z", good, now) fails :unknown_sensor
  expect rig.voter.record("a", Reading { ..good, tolerance: -1 }, now) fails :negative_tolerance
  expect rig.voter.record("a", Reading { ..good, value: top }, now) fails :out_of_range
  expect rig.voter.record("a", Reading { ..good, value: -top }, now) fails :out_of_range
  expect rig.voter.record("a", Reading { ..good, at: now + 1us }, now) fails :from_the_future
  expect rig.voter.record("a", Reading { ..good, at: rig.now }, now) fails :not_newer
  expect rig.voter.record("a", Reading { ..good, at: rig.now - 1s }, now) fails :not_newer
  expect rig.voter.vote(now) == before
}

test "a reading with several things wrong is refused for the first of them" {
  var rig = Rig.new()
  rig.read("a", 20)
  top = Quantity.units(Int.max_value())
  var reading = Reading { at: rig.now + 1s, value: top, tolerance: -0.5 }
  expect refusal_of(edit rig, "z", reading) == "there is no sensor of that name"
  expect refusal_of(edit rig, "a", reading) == "the tolerance is negative"
  reading.tolerance = 0.5
  expect refusal_of(edit rig, "a", reading)
    == "the value, give or take its tolerance, doesn't fit in a Quantity"
  reading.value = 20
  expect refusal_of(edit rig, "a", reading) == "the reading is dated in the future"
  reading.at = rig.now
  expect refusal_of(edit rig, "a", reading) == "the reading is no newer than the sensor's last one"

  verdict = rig.voter.vote(rig.now)
  expect verdict.outcome == :no_quorum
  expect verdict.left_out.map(each => "{each.sensor} {each.reason}")
    == ["a has no agreement to support", "b has given no reading", "c has given no reading"]
}

// Returns the message with which the reading is refused, if it is.
fn refusal_of(edit rig: Rig, name: Str, reading: Reading) -> Text? {
  rig.voter.record(name, reading, rig.now) catch problem { return "{problem}" }
  none
}

test "a reading is refused for the usual reasons while its sensor is out of service" {
  var rig = Rig.new()
  _ = rig.round([20, 20, 20])
  rig.voter.take_out("a")
  last = Reading { at: rig.now, value: 20, tolerance: 0.5 }
  now = rig.now + 2s
  good = Reading { ..last, at: now }
  too_high = Reading { ..good, value: Quantity.units(Int.max_value()) }
  expect rig.voter.record("a", Reading { ..good, tolerance: -1 }, now) fails :negative_tolerance
  expect rig.voter.record("a", too_high, now) fails :out_of_range
  expect rig.voter.record("a", good, now - 1s) fails :from_the_future
  expect rig.voter.record("a", last, now) fails :not_newer

  // The first is thrown away, so the second is just as new.
  for _ in 0..2 { expect rig.voter.record("a", good, now) succeeds }
}

test "the last reading from before the take-out decides which are newer" {
  var rig = Rig.new()
  _ = rig.round([20, 20, 20])
  rig.voter.take_out("a")
  last = Reading { at: rig.now, value: 20, tolerance: 0.5 }
  now = rig.now + 2s
  rig.voter.record("a", Reading { ..last, at: now }, now)
  rig.voter.put_back("a")
  expect rig.voter.record("a", last, now) fails :not_newer
  rig.take_out_and_put_back("a")
  expect rig.voter.record("a", last, now) fails :not_newer
  expect rig.voter.record("a", Reading { ..last, at: last.at + 1s }, now) succeeds
}

test "a corrected value has to fit" {
  var rig = Rig.new()
  rig.voter.correct("a", 9_000_000_000_000)
  expect rig.read("a", 1_000_000_000_000) fails :out_of_range
  rig.read("a", -8_999_999_999_980)
  rig.read("b", 20)
  expect gives(rig.voter.vote(rig.now), 20, ["a", "b"])
}

test "it's the corrected range that has to fit, in service or out" {
  var rig = Rig.new()
  if each(false, true) { rig.voter.take_out("a") }
  (limit, inward) = each(
    (Quantity.units(Int.max_value()), Quantity(-0.5)),
    (Quantity.units(Int.min_value()), Quantity(0.5)),
  )

  rig.voter.correct("a", limit)
  expect rig.read("a", 0) fails :out_of_range
  rig.voter.correct("a", inward)
  expect rig.read("a", limit) succeeds
}

test "an operator's calls that are refused cost no sensor its say" {
  var rig = Rig.new()
  _ = rig.round([20, 20, 20])
  expect rig.voter.put_back("a") fails :not_out_of_service
  expect rig.voter.add("a") fails :name_in_use
  expect rig.voter.take_out("z") fails :unknown_sensor
  expect rig.voter.put_back("z") fails :unknown_sensor
  expect rig.voter.replace("z") fails :unknown_sensor
  expect rig.voter.remove("z") fails :unknown_sensor
  expect rig.voter.correct("z", 1) fails :unknown_sensor
  expect gives(rig.round([20, 20, 20]), 20, all_three)

  rig.voter.take_out("a")
  expect rig.voter.take_out("a") fails :already_out_of_service
  expect rig.voter.add("a") fails :name_in_use
}

test "sensors that are out of service count toward those that a removal has to leave" {
  var rig = Rig.new()
  for name in ["a", "b"] { rig.voter.take_out(name) }
  expect rig.voter.remove("c") succeeds
  expect rig.voter.remove("a") fails :too_few_sensors
  expect rig.voter.remove("z") fails :unknown_sensor
}

test "each refusal of an operator's call has its own message" {
  expect ServiceError.all.map(problem => "{problem}") == [
    "there is no sensor of that name",
    "there is already a sensor of that name",
    "the sensor is already out of service",
    "the sensor isn't out of service",
    "that would leave fewer sensors than the quorum",
  ]
}
