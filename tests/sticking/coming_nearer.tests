// Coming nearer to a repeated value isn't movement.
import random
import sensorvote { Exclusion, Health, Quantity }
import ../rig { Rig, all_three, gives, names, reason, with_a_at_20_while_others_read }

fn frozen_counts(rig: Rig) -> List<Int> { all_three.map(name => Int(rig.health(name).frozen)) }

test "thermometers that respond at different speeds all support the new value" {
  var rig = Rig.new()
  warming: List<List<Quantity?>> = [
    [20, 20, 20],
    [21, 20.5, 20.2],
    [21, 20.8, 20.5],
    [21, 21, 20.6],
    [21, 21, 20.6],
    [21, 21, 20.7],
    [21, 21, 20.9],
  ]

  for values in warming { expect rig.round(values).supporters == all_three }
  for _ in 0..3 { expect gives(rig.round([21, 21, 21]), 21, all_three) }
  expect frozen_counts(rig) == [0, 0, 0]
}

test "a sensor is stuck if the others catch up and then turn back" {
  var rig = Rig.new()
  _ = rig.round([20, 20, 20])
  _ = rig.round([21, 20.2, 20.2])
  _ = rig.round([21, 20.6, 20.6])
  _ = rig.rounds(2, [21, 21, 21])
  expect gives(rig.round([21, 20.8, 20.8]), 20.9, all_three)
  expect frozen_counts(rig) == [0, 0, 0]
  for frozen in 1..=2 {
    expect gives(rig.round([21, 20.7, 20.7]), 20.85, all_three)
    expect frozen_counts(rig) == [frozen, 0, 0]
  }

  last = rig.round([21, 20.7, 20.7])
  expect gives(last, 20.7, ["b", "c"]) and reason(last, "a") == :set_aside(:stuck, 3)
  expect frozen_counts(rig) == [3, 0, 0]
}

test "a sensor is stuck if the others pass it" {
  var rig = Rig.new()
  steps: List<(Quantity, Int)> = [(20.2, 0), (20.6, 0), (21, 0), (21.3, 1), (21.6, 2)]
  for (others, frozen) in steps {
    _ = rig.round([21, others, others])
    expect rig.health("a").frozen == frozen
  }

  last = rig.round([21, 21.9, 21.9])
  expect gives(last, 21.9, ["b", "c"]) and reason(last, "a") == :set_aside(:stuck, 3)
  expect rig.health("a").frozen == 3
}

test "a jump across the value to somewhere nearer isn't movement" {
  var rig = Rig.new()
  _ = rig.round([21, 20.6, 20.6])
  expect gives(rig.rounds(3, [21, 21.3, 21.3]), 21.15, all_three)
  expect rig.health("a").frozen == 0
}

test "a jump across the value to somewhere just as far is movement" {
  var rig = Rig.new()
  _ = rig.round([21, 20.6, 20.6])
  last = rig.rounds(3, [21, 21.4, 21.4])
  expect gives(last, 21.4, ["b", "c"]) and reason(last, "a") == :set_aside(:stuck, 3)
  expect rig.health("a").frozen == 3
}

test "a sensor that is far ahead strays, and returns when the others arrive" {
  var rig = Rig.new()
  _ = rig.round([25, 20, 20])
  expect reason(rig.round([25, 21, 21]), "a") == :outvoted
  expect reason(rig.round([25, 22, 22]), "a") == :set_aside(:strayed, 3)
  _ = rig.round([25, 23, 23])
  expect reason(rig.rounds(2, [25, 25, 25]), "a") == :set_aside(:strayed, 1)
  expect gives(rig.round([25, 25, 25]), 25, all_three)
  expect rig.health("a") == Health { disagreements: 4 }
}

test "a nearer reading counts though it's dated before the value, after the clock is set back" {
  var rig = Rig.new()
  _ = rig.round([21, 20.6, 20.6])
  rig.now -= 24h
  rig.read("b", 21)
  rig.read("c", 21)
  _ = rig.round([21])
  expect rig.health("a").frozen == 0
  _ = rig.round([21, 20.6, 20.6])
  expect rig.health("a").frozen == 1
}

test "others whose drift is corrected back to a steady sensor's value have come nearer" {
  var rig = with_a_at_20_while_others_read([20, 20.3])
  for name in ["b", "c"] { rig.voter.correct(name, -0.3) }
  expect gives(rig.rounds(5, [20, 20.3, 20.3]), 20, all_three)
  expect rig.health("a").frozen == 1
}

test "coming nearer goes by the corrected values, whichever sensors are corrected" {
  var rig = Rig.new()
  own = each(Quantity(0), 3, -3)
  others = each(Quantity(0), 3, -3)
  rig.voter.correct("a", -own)
  for name in ["b", "c"] { rig.voter.correct(name, -others) }
  side = each(1, -1)
  for lag in [Quantity(0.9), 0.6, 0.3, 0, 0, 0] {
    slow = 20 + lag * side + others
    expect rig.round([20 + own, slow, slow]).supporters == all_three
  }

  expect rig.health("a").frozen == 0

  // Going on past its value is movement.
  past = 20 - Quantity(0.3) * side + others
  expect reason(rig.rounds(3, [20 + own, past, past]), "a") == :set_aside(:stuck, 3)
}

test "sensors that are corrected while they catch up are still only coming nearer" {
  var rig = with_a_at_20_while_others_read([19.4, 19.5])
  for name in ["b", "c"] { rig.voter.correct(name, -0.4) }
  for slow in [Quantity(19.8), 20.1, 20.4, 20.4] { _ = rig.round([20, slow, slow]) }
  expect rig.health("a").frozen == 0
}

test "a sensor that is corrected while it holds a value has the others catch up with the new one" {
  var rig = with_a_at_20_while_others_read([20.9])
  rig.voter.correct("a", -0.9)
  for slow in [Quantity(20.6), 20, 19.7, 19.4, 19.1, 19.1] { _ = rig.round([20, slow, slow]) }
  expect rig.health("a").frozen == 0
}

// README.md gives this among its limits.
test "coming nearer is judged by the latest corrections, which can make it movement" {
  var rig = Rig.new()
  _ = rig.round([20, 19.2, 19.2])
  for name in ["b", "c"] { rig.voter.correct(name, 0.7) }
  expect reason(rig.rounds(3, [20, 19.5, 19.5]), "a") == :set_aside(:stuck, 3)
}

fn tenths(count: Int) -> Quantity { Quantity.units(count * 100_000) }

// Where a sensor goes from this offset: nowhere, or to a smaller one on either side.
fn close_in(edit rng: random.Rng, offset: Int) -> Int {
  if offset == 0 or rng.below(2) == 0 { return offset }
  rng.below(2 * offset.abs() - 1) - (offset.abs() - 1)
}

test "no repeat is frozen while the others hold still or come nearer" (seed: u32) {
  var rng = random.new(seed)
  sensors = 2 + rng.below(4)
  quorum = 1 + rng.below(sensors)
  movement = tenths(rng.below(3))
  var rig = Rig.new(sensors, quorum, movement: movement, tolerance: tenths(rng.below(30)))
  held = rng.below(201) - 100
  var offsets = List.filled_by(sensors, at => if at == 0 { 0 } else { rng.below(81) - 40 })
  for _ in 0..40 {
    // Sensors miss rounds, votes are skipped or repeated, and the clock is sometimes set back.
    rig.now += if rng.below(12) == 0 { -24h } else { 1s }
    for at in 0..sensors {
      offsets[at] = close_in(edit rng, offsets[at])
      if rng.below(4) > 0 { rig.read(names[at], tenths(held + offsets[at])) }
    }

    for _ in 0..rng.below(3) { _ = rig.voter.vote(rig.now) }
  }

  expect rig.health("a").frozen == 0 and rig.health("a").exclusion?.cause != :stuck
}

test "a sensor that sticks ahead of the others is set aside once they leave it" (seed: u32) {
  var rng = random.new(seed)
  sensors = 2 + rng.below(4)
  movement = rng.below(3)
  stuck_limit = 1 + rng.below(4)

  // The others have to stay supporters. So the tolerance is too wide for them to stray, and they
  // hold still by giving no new reading, which could be frozen.
  var rig = Rig.new(
    sensors,
    max_age: 1h,
    movement: tenths(movement),
    stuck_limit: stuck_limit,
    tolerance: 100,
  )
  var offsets = List.filled_by(sensors, at => if at == 0 { 0 } else { rng.below(81) - 40 })
  _ = rig.round(offsets.map(offset => some(tenths(offset))))
  for _ in 0..rng.below(9) {
    next = offsets.map(offset => close_in(edit rng, offset))
    _ = rig.round(List.filled_by(sensors, at => {
      if at > 0 and next[at] == offsets[at] { none } else { some(tenths(next[at])) }
    }))

    offsets = next
  }

  // Just over half of the others leave, by just over `movement`. The rest stay.
  leavers = (sensors - 1) / 2 + 1
  for edit offset in offsets[1..=leavers] {
    offset += if offset < 0 { -movement - 1 } else { movement + 1 }
  }

  for repeats in 1..=stuck_limit {
    expect rig.health("a").exclusion is none
    _ = rig.round(offsets.map(offset => some(tenths(offset))))
    expect rig.health("a").frozen == repeats
  }

  expect rig.health("a").exclusion == Exclusion { cause: :stuck }
}

test "lagging thermometers all support the value once a new set point is reached" (seed: u32) {
  var rng = random.new(seed), rig = Rig.new()
  lags = [2.0, 6.0, 12.0]
  offsets = List.filled_by(3, _ => 0.2 * rng.float() - 0.1)
  set_point = 15.0 + 10.0 * rng.float()
  var levels = List.filled(3, 20.0)
  for _ in 0..200 {
    _ = rig.round(List.filled_by(3, at => {
      some(tenths((10.0 * (levels[at] + offsets[at])).round().to_int() else panic("it's small")))
    }))

    for at, lag in lags {
      levels[at] += (set_point - levels[at]) * (1.0 - (-1.0 / lag).exp())
    }
  }

  expect rig.voter.vote(rig.now).supporters == all_three
}
