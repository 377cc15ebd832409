// Tells whether the other sensors have moved while one has kept to the same value.
import ./overlap { Quantity }

// The latest reading of a sensor that supports the fused value, before and after its correction.
pub data Witness { name: Text, at: Moment, raw: Quantity, value: Quantity }

// The supporters of a fused value. A repeat is only frozen if at least `movers_needed` have moved.
pub data Panel { witnesses: List<Witness>, movers_needed: Int }

// Lasts for as long as one sensor repeats one value.
pub type Stillness {
  since: Moment,
  // The nearest that each of the other sensors has been seen to the value during this time. These
  // are raw values, so that a new correction isn't taken for movement.
  baselines: Map<Text, Quantity> = Map(),
}

pub fn Stillness.new(since: Moment) -> Stillness { Stillness { since } }

// Notes that the value was read again. That can be earlier than before, if the clock was set back.
pub fn Stillness.repeat(edit self, at: Moment) { @since = min(@since, at) }

// The other sensor will be measured afresh, from its next reading as a witness.
pub fn Stillness.forget(edit self, other: Str) {
  claim has_forgotten(old self, self, other)

  _ = @baselines.swap_remove(other)
}

// Returns whether most of the others are now more than `movement` from their baselines, and no
// nearer to the repeated value, and there are as many as the panel needs. It takes a majority
// so that a few drifting sensors can't get the steady ones called stuck.
pub fn Stillness.observe(
  edit self,
  name: Str,
  value: Quantity,
  panel: Panel,
  movement: Quantity,
) -> Bool {
  proved require are_distinct(panel.witnesses), movement >= 0
  claim result == enough_have_moved(old self, name, value, panel, movement)
  claim has_observed(old self, self, name, value, panel.witnesses)

  witnesses = panel.witnesses
  var others = 0, moved = 0
  for at, witness in witnesses {
    invariant has_observed(old self, self, name, value, witnesses[..at])
    invariant moved == witnesses[..at].count(
      each => each.name != name and has_moved(old self, value, each, movement)
    )

    if witness.name == name { continue }
    others += 1

    if edit @baselines.get(witness.name) is some(baseline) {
      // Holding still is the usual case, and needs no sums.
      if witness.raw == baseline { continue }
      gap = difference(witness.value, value)
      travel = difference(witness.raw, baseline)

      // Coming nearer isn't movement, since this sensor may just have got there first.
      if gap.abs() < (gap - travel).abs() {
        baseline = witness.raw
      } else if travel.abs() > movement.units {
        moved += 1
      }
    } else if witness.at >= @since {
      // An earlier reading is no baseline, since this sensor may just have seen a change first.
      @baselines[witness.name] = witness.raw
    }
  }

  moved > others - moved and moved >= panel.movers_needed
}

fn difference(a: Quantity, b: Quantity) -> i128 { i128(a.units) - i128(b.units) }

// The rules that these changes are proved to keep.

pub spec fn Stillness.baseline(self, other: Str) -> Quantity? { @baselines.get(other) }

// A new value starts with no baselines, so that nobody has moved yet.
pub spec fn has_begun(stillness: Stillness, at: Moment) -> Bool {
  stillness.since == at and stillness.baselines.is_empty()
}

// Reading the value again forgets no movement.
pub spec fn has_repeated(before: Stillness, after: Stillness, at: Moment) -> Bool {
  after.since == min(before.since, at) and identical(after.baselines, before.baselines)
}

pub spec fn has_forgotten(before: Stillness, after: Stillness, name: Str) -> Bool {
  after.since == before.since and after.baselines.get(name) is none and every other: Text {
    other == name or after.baselines.get(other) == before.baselines.get(other)
  }
}

pub spec fn are_distinct(witnesses: [Witness]) -> Bool {
  every i in 0..witnesses.size {
    every j in 0..i { witnesses[i].name != witnesses[j].name }
  }
}

// Whether more than half of the witnesses have moved, and no fewer than are needed, not counting
// the named sensor itself.
pub spec fn enough_have_moved(
  stillness: Stillness,
  name: Str,
  value: Quantity,
  panel: Panel,
  movement: Quantity,
) -> Bool {
  witnesses = panel.witnesses
  movers =
    witnesses.count(each => each.name != name and has_moved(stillness, value, each, movement))
  2 * movers > witnesses.count(each => each.name != name) and movers >= panel.movers_needed
}

pub spec fn has_moved(
  stillness: Stillness,
  value: Quantity,
  witness: Witness,
  movement: Quantity,
) -> Bool {
  stillness.baselines.get(witness.name) is some(baseline)
    and not is_nearer(witness, baseline, value)
    and (witness.raw.units - baseline.units).abs() > movement.units
}

// The baseline is viewed with the same correction as the witness's reading.
spec fn is_nearer(witness: Witness, baseline: Quantity, value: Quantity) -> Bool {
  correction = witness.value.units - witness.raw.units
  (witness.value.units - value.units).abs() < (baseline.units + correction - value.units).abs()
}

// Each of the others' baselines starts as its first reading as a witness that is no older than the
// repeated value. After that it changes only to a reading that is nearer to the value.
pub spec fn has_observed(
  before: Stillness,
  after: Stillness,
  name: Str,
  value: Quantity,
  witnesses: [Witness],
) -> Bool {
  after.since == before.since
    and (every witness in witnesses {
      if witness.name != name {
        after.baselines.get(witness.name) == next_baseline(before, value, witness)
      }
    })
    and every other: Text {
      after.baselines.get(other) == before.baselines.get(other)
        or (other != name and any witness in witnesses { witness.name == other })
    }
}

spec fn next_baseline(stillness: Stillness, value: Quantity, witness: Witness) -> Quantity? {
  match stillness.baselines.get(witness.name) {
    some(baseline) => if is_nearer(witness, baseline, value) { witness.raw } else { baseline }
    none => if witness.at >= stillness.since { witness.raw } else { none }
  }
}
