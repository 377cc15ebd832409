// Coming nearer to a repeated value isn't movement.
import random
import sensorvote { Exclusion, Policy, Quantity, Verdict }
import ./rig { Rig }

const names: List<Text> = ["a", "b", "c", "d", "e"]
const all_three: List<Text> = ["a", "b", "c"]

fn thermometers() -> Rig {
  Rig.new(3, Policy { quorum: 2, max_age: 5s, movement: 0.2 }, 0.5)
}

fn gives(verdict: Verdict, value: Quantity, supporters: [Text]) -> Bool {
  verdict.outcome is :fused(fused, _) and fused == value and verdict.supporters == supporters
}

fn frozen_counts(rig: Rig) -> List<Int> { all_three.map(name => Int(rig.health(name).frozen)) }

test "thermometers that respond at different speeds all support the new value" {
  var rig = thermometers()
  warming: List<List<Quantity?>> = [
    [20, 20, 20],
    [21, 20.5, 20.2],
    [21, 20.8, 20.5],
    [21, 21, 20.6],
    [21, 21, 20.6],
    [21, 21, 20.7],
    [21, 21, 20.9],
  ]

  for values in warming { expect rig.round(values).supporters == all_three }
  for _ in 0..3 { expect gives(rig.round([21, 21, 21]), 21, all_three) }
  expect frozen_counts(rig) == [0, 0, 0]
}

fn tenths(count: Int) -> Quantity { Quantity.units(count * 100_000) }

// Where a sensor goes from this offset: nowhere, or to a smaller one on either side.
fn close_in(edit rng: random.Rng, offset: Int) -> Int {
  if offset == 0 or rng.below(2) == 0 { return offset }
  rng.below(2 * offset.abs() - 1) - (offset.abs() - 1)
}

test "no repeat is frozen while the others hold still or come nearer" (seed: u32) {
  var rng = random.new(seed)
  sensors = 2 + rng.below(4)
  policy = Policy { quorum: 1 + rng.below(sensors), max_age: 5s, movement: tenths(rng.below(3)) }
  var rig = Rig.new(sensors, policy, tenths(rng.below(30)))
  held = rng.below(201) - 100
  var offsets = List.filled_by(sensors, at => if at == 0 { 0 } else { rng.below(81) - 40 })
  for _ in 0..40 {
    // Sensors miss rounds, votes are skipped or repeated, and the clock is sometimes set back.
    rig.now += if rng.below(12) == 0 { -24h } else { 1s }
    for at in 0..sensors {
      offsets[at] = close_in(edit rng, offsets[at])
      if rng.below(4) > 0 { rig.read(names[at], tenths(held + offsets[at])) }
    }

    for _ in 0..rng.below(3) { _ = rig.voter.vote(rig.now) }
  }

  expect rig.health("a").frozen == 0 and rig.health("a").exclusion?.cause != :stuck
}

test "a sensor that sticks ahead of the others is set aside once they leave it" (seed: u32) {
  var rng = random.new(seed)
  sensors = 2 + rng.below(4)
  movement = rng.below(3)
  stuck_limit = 1 + rng.below(4)
  policy = Policy { quorum: 2, max_age: 1h, movement: tenths(movement), stuck_limit }

  // The others have to stay supporters. So the tolerance is too wide for them to stray, and they
  // hold still by giving no new reading, which could be frozen.
  var rig = Rig.new(sensors, policy, 100)
  var offsets = List.filled_by(sensors, at => if at == 0 { 0 } else { rng.below(81) - 40 })
  _ = rig.round(offsets.map(offset => some(tenths(offset))))
  for _ in 0..rng.below(9) {
    next = offsets.map(offset => close_in(edit rng, offset))
    _ = rig.round(List.filled_by(sensors, at => {
      if at > 0 and next[at] == offsets[at] { none } else { some(tenths(next[at])) }
    }))

    offsets = next
  }

  // Just over half of the others leave, by just over `movement`. The rest stay.
  leavers = (sensors - 1) / 2 + 1
  for edit offset in offsets[1..=leavers] {
    offset += if offset < 0 { -movement - 1 } else { movement + 1 }
  }

  for repeats in 1..=stuck_limit {
    expect rig.health("a").exclusion is none
    _ = rig.round(offsets.map(offset => some(tenths(offset))))
    expect rig.health("a").frozen == repeats
  }

  expect rig.health("a").exclusion == Exclusion { cause: :stuck }
}

test "lagging thermometers all support the value once a new set point is reached" (seed: u32) {
  var rng = random.new(seed), rig = thermometers()
  lags = [2.0, 6.0, 12.0]
  offsets = List.filled_by(3, _ => 0.2 * rng.float() - 0.1)
  set_point = 15.0 + 10.0 * rng.float()
  var levels = List.filled(3, 20.0)
  for _ in 0..200 {
    _ = rig.round(List.filled_by(3, at => {
      some(tenths((10.0 * (levels[at] + offsets[at])).round().to_int() else panic("it's small")))
    }))

    for at, lag in lags {
      levels[at] += (set_point - levels[at]) * (1.0 - (-1.0 / lag).exp())
    }
  }

  expect rig.voter.vote(rig.now).supporters == all_three
}
