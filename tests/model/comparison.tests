// Compares the voter with the slow model, and checks that the long runs reach the cases that
// matter.
import sensorvote { Cause, Outcome, ServiceError }
import ./driver { Operator, Scale, Timing, compare }
import ./model { Service }

test "the voter agrees with the model" (seed: u32) {
  _ = compare(seed, 30, each(Scale.all), each(Timing.all))
}

test "long runs agree with the model, and reach every outcome, cause and refusal" {
  scale = each(Scale.all)
  timing = each(Timing.all)
  runs = List.filled_by(20, seed => compare(seed, 150, scale, timing))
  verdicts = runs.flat_map(run => run.verdicts)
  outcomes: List<Outcome> = verdicts.map(verdict => verdict.outcome)
  expect outcomes.count(outcome => outcome is :fused(..)) > 100
  expect outcomes.count(outcome => outcome is :conflict(_)) > 10
  expect outcomes.count(outcome => outcome is :no_quorum) > 10
  left_out = verdicts.flat_map(verdict => verdict.left_out)
  for cause in [Cause.silent, :stuck, :strayed] {
    expect left_out.count(each => each.reason == :set_aside(cause, 1)) > 10
  }

  refusals = runs.flat_map(run => run.refusals)
  expect refusals.has(:negative_tolerance)
  expect refusals.has(:from_the_future) and refusals.has(:not_newer)
  expect refusals.has(:out_of_range) == (scale is :at_the_top | :at_the_bottom | :end_to_end)
}

test "the voter agrees with the model while sensors are serviced" (seed: u32) {
  _ = compare(seed, 30, each(Scale.all), each(Timing.all), :at_work)
}

test "long runs with an operator agree with the model, and reach every call, refusal and cause" {
  timing = each(Timing.all)
  runs = List.filled_by(60, seed => compare(seed, 150, :whole_numbers, timing, :at_work))
  calls = runs.flat_map(run => run.services)
  for service in Service.all { expect calls.count(call => call == (service, none)) > 50 }
  for problem in ServiceError.all { expect calls.count(call => call.1 == problem) > 50 }
  verdicts = runs.flat_map(run => run.verdicts)
  expect verdicts.count(verdict => verdict.outcome is :fused(..)) > 1000
  left_out = verdicts.flat_map(verdict => verdict.left_out)
  expect left_out.count(each => each.reason == :out_of_service) > 1000
  for cause in Cause.all {
    expect left_out.count(each => each.reason == :set_aside(cause, 1)) > 10
  }
}

test "the voter agrees with the model while sensors are corrected" (seed: u32) {
  _ = compare(seed, 30, each(Scale.all), :set_back_at_times, each(Operator.all), :at_work)
}

test "long runs with corrections agree with the model, and reach every cause and both refusals" {
  scale = each(Scale.all)
  timing = each(Timing.all)
  runs = List.filled_by(30, seed => {
    compare(seed, 150, scale, timing, Operator.all[seed % 2], :at_work)
  })

  corrections = runs.flat_map(run => run.corrections)
  expect corrections.count(refusal => refusal is none) > 1000
  expect corrections.count(refusal => refusal == :unknown_sensor) > 10
  verdicts = runs.flat_map(run => run.verdicts)
  expect verdicts.count(verdict => verdict.outcome is :fused(..)) > 500
  left_out = verdicts.flat_map(verdict => verdict.left_out)
  for cause in Cause.all {
    expect left_out.count(each => each.reason == :set_aside(cause, 1)) > 10
  }

  refusals = runs.flat_map(run => run.refusals)
  expect refusals.has(:out_of_range) == (scale is :at_the_top | :at_the_bottom | :end_to_end)
}
