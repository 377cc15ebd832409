// Tells whether the other sensors have moved while one has kept to the same value.
import ./overlap { Quantity }

// The latest reading of a sensor that supports the fused value.
pub data Witness { name: Text, at: Moment, value: Quantity }

// Lasts for as long as one sensor repeats one value.
pub type Stillness {
  since: Moment,
  // Where each of the other sensors was when it was first seen during this time.
  baselines: Map<Text, Quantity> = Map(),
}

pub fn Stillness.new(since: Moment) -> Stillness { Stillness { since } }

// Notes that the value was read again. That can be earlier than before, if the clock was set back.
pub fn Stillness.repeat(edit self, at: Moment) { @since = min(@since, at) }

// Returns whether most of the others are now more than `movement` from their baselines. It takes a
// majority so that one drifting sensor can't get two steady ones called stuck.
pub fn Stillness.observe(edit self, name: Str, witnesses: [Witness], movement: Quantity) -> Bool {
  var others = 0, moved = 0
  for witness in witnesses {
    if witness.name == name { continue }
    others += 1

    if @baselines.get(witness.name) is some(baseline) {
      if distance(witness.value, baseline) > movement.units { moved += 1 }
    } else if witness.at >= @since {
      // An earlier reading is no baseline, since this sensor may just have seen a change first.
      @baselines[witness.name] = witness.value
    }
  }

  moved > others - moved
}

fn distance(a: Quantity, b: Quantity) -> i128 { i128(max(a, b).units) - i128(min(a, b).units) }

// The rules that these changes are proved to keep.

// A new value starts with no baselines, so that nobody has moved yet.
pub spec fn has_begun(stillness: Stillness, at: Moment) -> Bool {
  stillness.since == at and stillness.baselines.is_empty()
}

// Reading the value again forgets no movement.
pub spec fn has_repeated(before: Stillness, after: Stillness, at: Moment) -> Bool {
  after.since == min(before.since, at) and identical(after.baselines, before.baselines)
}
