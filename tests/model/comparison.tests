// Compares the voter with the slow model, and checks that the long runs reach the cases that
// matter.
import sensorvote { Cause, Reason, ServiceError }
import ./driver { Operator, Scale, Timing, Transcript, compare }
import ./model { Service }

test "the voter agrees with the model" (seed: u32) {
  _ = compare(seed, 30, each(Scale.all), each(Timing.all), :absent)
}

test "the voter agrees with the model while sensors are serviced" (seed: u32) {
  _ = compare(seed, 30, each(Scale.all), each(Timing.all), :servicing)
}

test "the voter agrees with the model while sensors are corrected" (seed: u32) {
  operator = each(Operator.correcting, :servicing_and_correcting)
  _ = compare(seed, 30, each(Scale.all), :set_back_at_times, operator)
}

// Returns all that happened in this many runs. The operators take the runs in turn.
fn long_runs(count: Size, scale: Scale, timing: Timing, operators: [Operator]) -> Transcript {
  runs = List.filled_by(count, seed => {
    compare(seed, 150, scale, timing, operators[seed % operators.size])
  })

  Transcript {
    verdicts: runs.flat_map(run => run.verdicts),
    refusals: runs.flat_map(run => run.refusals),
    operations: runs.flat_map(run => run.operations),
  }
}

fn times_left_out(runs: Transcript, reason: Reason) -> Int {
  runs.verdicts.sum(verdict => verdict.left_out.count(each => each.reason == reason))
}

// Expects more than `fused_values` values, sensors that are one reading from returning after each
// of the causes, and readings that are out of range just where the scale allows them.
fn expect_to_reach(runs: Transcript, scale: Scale, fused_values: Int, causes: [Cause]) {
  expect runs.verdicts.count(verdict => verdict.outcome is :fused(..)) > fused_values
  for cause in causes { expect times_left_out(runs, :set_aside(cause, 1)) > 10 }
  expect runs.refusals.has(:out_of_range) == (scale is :at_the_top | :at_the_bottom | :end_to_end)
}

test "long runs agree with the model, and reach every outcome, cause and refusal" {
  scale = each(Scale.all)
  runs = long_runs(20, scale, each(Timing.all), [:absent])
  expect_to_reach(runs, scale, 100, [:silent, :stuck, :strayed])
  expect runs.verdicts.count(verdict => verdict.outcome is :conflict(_)) > 10
  expect runs.verdicts.count(verdict => verdict.outcome is :no_quorum) > 10
  expect runs.refusals.has(:negative_tolerance)
  expect runs.refusals.has(:from_the_future) and runs.refusals.has(:not_newer)
}

test "long runs with an operator agree with the model, and reach every call, refusal and cause" {
  runs = long_runs(60, :whole_numbers, each(Timing.all), [:servicing])
  expect_to_reach(runs, :whole_numbers, 1000, Cause.all)
  for service in Service.all {
    expect runs.operations.count(each => each == (:service(service), none)) > 50
  }

  for problem in ServiceError.all { expect runs.operations.count(each => each.1 == problem) > 50 }
  expect times_left_out(runs, :out_of_service) > 1000
}

test "long runs with corrections agree with the model, and reach every cause and both refusals" {
  scale = each(Scale.all)
  runs = long_runs(30, scale, each(Timing.all), [:correcting, :servicing_and_correcting])
  expect_to_reach(runs, scale, 500, Cause.all)
  expect runs.operations.count(each => each is (:correction(_), none)) > 1000
  expect runs.operations.count(each => each is (:correction(_), some(:unknown_sensor))) > 10
}
