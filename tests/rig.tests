// A voter and a clock, for tests that go a round at a time.
import sensorvote { Health, Policy, Quantity, Reading, Reason, Verdict, Voter }

pub const names: List<Text> = ["a", "b", "c", "d", "e"]
pub const all_three: List<Text> = ["a", "b", "c"]

pub const usual = Policy { quorum: 2, max_age: 5s, movement: 0.2 }

// With this as `max_age`, a sensor is silent as soon as it misses a round.
pub const under_a_round = 500ms

pub data Rig { voter: Voter, now: Moment, tolerance: Quantity }

// These are the only defaults, so a test passes just what it needs to be different.
pub fn Rig.new(
  sensors: Size = 3,
  quorum: Int = usual.quorum,
  max_age: Duration = usual.max_age,
  movement: Quantity = usual.movement,
  stuck_limit: Int = usual.stuck_limit,
  stray_limit: Int = usual.stray_limit,
  recovery_run: Int = usual.recovery_run,
  tolerance: Quantity = 0.5,
) -> Rig {
  policy = Policy { quorum, max_age, movement, stuck_limit, stray_limit, recovery_run }
  Rig { voter: Voter.new(names[..sensors], policy), now: Moment.epoch(), tolerance }
}

// Plays a round for each of these values, in which b and c read it and a reads 20.
pub fn with_a_at_20_while_others_read(values: [Quantity]) -> Rig {
  var rig = Rig.new()
  for others in values { _ = rig.round([20, others, others]) }
  rig
}

// Sensor a has two frozen readings of 20, and the tank is at 20.6.
pub fn with_a_nearly_stuck() -> Rig { with_a_at_20_while_others_read([20, 20.3, 20.6]) }

// Sensor a is stuck at 20, and the tank is at 20.9.
pub fn with_a_stuck() -> Rig { with_a_at_20_while_others_read([20, 20.3, 20.6, 20.9]) }

// Sensor c has strayed to 30, and the tank is at 20.
pub fn with_c_strayed(max_age: Duration = usual.max_age) -> Rig {
  var rig = Rig.new(max_age: max_age)
  _ = rig.rounds(3, [20, 20, 30])
  rig
}

// Records a reading that is taken now, with the rig's tolerance.
pub fn Rig.read(edit self, name: Str, value: Quantity) {
  @voter.record(name, Reading { at: @now, value, tolerance: @tolerance }, @now)
}

// Waits a second, records a value for each sensor that has one, and votes.
pub fn Rig.round(edit self, values: [Quantity?]) -> Verdict {
  @now += 1s
  for at, value in values {
    if value is some(known) { @read(names[at], known) }
  }

  @voter.vote(@now)
}

// Plays the same round several times, and returns the last verdict.
pub fn Rig.rounds(edit self, count: Int, values: [Quantity?]) -> Verdict {
  for _ in 1..count { _ = @round(values) }
  @round(values)
}

pub fn Rig.health(self, name: Str) -> Health { @voter.health(name) else panic("no such sensor") }

pub fn Rig.take_out_and_put_back(edit self, name: Str) {
  @voter.take_out(name)
  @voter.put_back(name)
}

pub fn reason(verdict: Verdict, name: Str) -> Reason? {
  verdict.left_out.first_where(each => each.sensor == name)?.reason
}

pub fn gives(verdict: Verdict, value: Quantity, supporters: [Text]) -> Bool {
  verdict.outcome is :fused(fused, _) and fused == value and verdict.supporters == supporters
}
