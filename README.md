# sensorvote

A Stet package that turns several sensors of one quantity into one trustworthy value. You give it
timed readings, each with its tolerance. It finds the range on which the most fresh, trusted sensors
agree, and returns a value, its supporters and a reason for each sensor left out. Sensors that stick,
stray or fall silent are set aside until they have agreed for a while.

Add it with `stet add PATH_TO_THIS_FOLDER local/sensorvote`, and then:

```stet
import local/sensorvote { Policy, Reading, Voter }

fn main() {
  var voter =
    Voter.new(["left", "middle", "right"], Policy { quorum: 2, max_age: 5s, movement: 0.2 })

  // Each round, record every reading that you have, and then vote.
  now = Clock.now()
  voter.record("left", Reading { at: now, value: 20.1, tolerance: 0.5 }, now)
  voter.record("middle", Reading { at: now, value: 20.3, tolerance: 0.5 }, now)
  voter.record("right", Reading { at: now, value: 85, tolerance: 0.5 }, now)

  verdict = voter.vote(now)
  match verdict.outcome {
    :fused(value, _) =>
      Console.print("{value.text().without_trailing_zeros()} from {verdict.supporters.join(", ")}")
    :conflict(camps) => Console.print("the sensors are split {camps.size} ways")
    :no_quorum => Console.print("too few sensors agree")
  }

  for each in verdict.left_out { Console.print("{each.sensor}: {each.reason}") }
}
```

That prints `20.2 from left, middle` and `right: outvoted`. [demo/main.stet](demo/main.stet) follows
three thermometers through each kind of fault, and handles a refused reading.

## Calls

| Call | What it does |
|-|-|
| `Voter.new(names, policy)` | Starts with every sensor trusted. Fails if a name is repeated, or there are fewer than the quorum. |
| `record(name, reading, now)` | Stores a reading. Fails if the sensor is unknown, the tolerance is negative, the range doesn't fit in a `Quantity`, or the reading is dated after `now` or is no newer than the last. |
| `vote(now)` | Updates each sensor's record, and returns a `Verdict`. The value is the middle of the agreed range. |
| `health(name)` | Returns a sensor's counts of disagreeing and frozen readings, and whether it's set aside. |

A `Quantity` is an exact decimal with six places, up to about ±9 trillion, in any unit. To make one
from a float, use `Quantity.from_float(x, :half_even)`, which returns none for a NaN or one that
doesn't fit. The package reads no clock and does no input or output.

| Policy | Meaning | Default |
|-|-|-|
| `quorum` | How many fresh, trusted sensors have to overlap. | |
| `max_age` | How long a reading is fresh. A sensor is **silent** if a vote finds its latest one older, so leave room for a late reading. | |
| `movement` | A repeated value is *frozen* if most of the other supporters have changed by more than this since it was first read. Set it above the sensors' noise and the coarsest one's step. | |
| `stuck_limit` | A sensor is **stuck** after this many frozen readings without a change of value. | 3 |
| `stray_limit` | A sensor has **strayed** after this many readings in a row miss the fused range. | 3 |
| `recovery_run` | A sensor that was set aside returns after this many agreeing readings in a row. | 3 |

The counts have to be at least 1, and the other two can't be negative. Building a `Policy` that
breaks this panics.

Vote once a round, and not after each reading, or the first sensor to see a sudden change will be
outvoted by the others' older readings. A vote judges only each sensor's latest reading, so a
sensor's counts grow by at most one a vote. And a vote can't see through a quorum that fails
together: two sensors stuck at one value outvote a third that works. [NOTES.md](NOTES.md) has the
finer rules.

A round takes under a microsecond for 3 sensors, and about 0.4 ms for 100. Time and memory grow with
the square of the number of sensors, and memory doesn't grow with the number of readings.

## What's proved

- There is a value exactly when a quorum of fresh, trusted sensors overlaps and no separate range has
  as much support. It lies within every supporter's range, and no point has more support.
- There is a conflict exactly when separate ranges tie for the most support, and it lists them all.
- If fewer sensors than the quorum are wrong, the value is within the range of one that is right.
- Every sensor is either a supporter or left out with a reason that matches its record.
- A vote sets aside every sensor whose latest reading isn't fresh.
- A sensor that was set aside has no say until its run is complete. The run starts at 0, grows by at
  most one a vote and only on a new, fresh reading that overlaps the range it's judged against, and
  starts again after one that doesn't. That range is the fused one whenever the trusted sensors give
  one.
- Voting again counts no reading twice. A reading is refused only for the reasons above, and then
  changes nothing.

## What's only tested

Examples, and long runs with random faults against a slow model, cover the rest: counting
disagreements and frozen readings, setting aside the stuck and the strayed, that a good sensor does
return, the range that it's judged against when there is no value, and the names in a conflict's
camps. That the counts don't overflow is checked at run time.
