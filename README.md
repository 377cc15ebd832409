# sensorvote

A Stet package that turns several sensors of one quantity into one trustworthy value. You give it
timed readings, each with its tolerance. It finds the range on which the most fresh, trusted sensors
agree, and returns a value, its supporters and a reason for each sensor left out. Sensors that stick,
stray or fall silent are set aside until they have agreed for a while.

Add it with `stet add PATH_TO_THIS_FOLDER local/sensorvote`, and then:

```stet
import local/sensorvote { Policy, Reading, Voter }

fn main() {
  var voter =
    Voter.new(["left", "middle", "right"], Policy { quorum: 2, max_age: 5s, movement: 0.2 })

  // Each round, record every reading that you have, and then vote.
  now = Clock.now()
  voter.record("left", Reading { at: now, value: 20.1, tolerance: 0.5 }, now)
  voter.record("middle", Reading { at: now, value: 20.3, tolerance: 0.5 }, now)
  voter.record("right", Reading { at: now, value: 85, tolerance: 0.5 }, now)

  verdict = voter.vote(now)
  match verdict.outcome {
    :fused(value, _) =>
      Console.print("{value.text().without_trailing_zeros()} from {verdict.supporters.join(", ")}")
    :conflict(camps) => Console.print("the sensors are split {camps.size} ways")
    :no_quorum => Console.print("too few sensors agree")
  }

  for each in verdict.left_out { Console.print("{each.sensor}: {each.reason}") }
}
```

That prints `20.2 from left, middle` and `right: outvoted`. [demo/main.stet](demo/main.stet) follows
three thermometers through each kind of fault, and handles a refused reading.

## Calls

| Call | What it does |
|-|-|
| `Voter.new(names, policy)` | Starts with every sensor trusted. Fails if a name is repeated, or there are fewer than the quorum. |
| `record(name, reading, now)` | Adds the sensor's correction to a reading, and stores it. Fails if the sensor is unknown, the tolerance is negative, the corrected range doesn't fit in a `Quantity`, or the reading is dated after `now` or is no newer than the last. |
| `vote(now)` | Updates each sensor's record, and returns a `Verdict`. The value is the middle of the agreed range. |
| `health(name)` | Returns a sensor's counts of disagreeing and frozen readings, whether it's set aside, whether it's out of service, and its correction. |
| `take_out(name)` | Leaves a sensor out of every vote, and throws its readings away. Fails with `already_out_of_service` if it's out. |
| `put_back(name)` | Returns it to service, set aside with the whole run to give. It keeps its counts, its runs of disagreeing and frozen readings, its correction, any stuck value and any cause, and otherwise is *untried*. Fails with `not_out_of_service` if it isn't out. |
| `replace(name)` | Forgets a sensor's readings, counts, cause, stuck value and correction, and sets it aside as untried. It keeps its place, and stays out of service if it was. |
| `add(name)` | Adds an untried sensor after the others. Fails with `name_in_use` if a sensor has that name. |
| `remove(name)` | Forgets a sensor. Fails with `too_few_sensors` if that would leave fewer than the quorum, counting those out of service. |
| `correct(name, correction)` | Sets what is added to the value of each reading that is recorded for a sensor from then on, in place of its last correction. Every sensor starts with 0, and may be corrected in service or out. |

The last six act at once, and fail with a `ServiceError`. All of them but `add` fail with
`unknown_sensor` if there is no sensor of that name.

A `Quantity` is an exact decimal with six places, up to about ±9 trillion, in any unit. To make one
from a float, use `Quantity.from_float(x, :half_even)`, which returns none for a NaN or one that
doesn't fit. The package reads no clock and does no input or output.

| Policy | Meaning | Default |
|-|-|-|
| `quorum` | How many fresh, trusted sensors have to overlap. | |
| `max_age` | How long a reading is fresh. A sensor is **silent** if a vote finds its latest one older, so leave room for a late reading. | |
| `movement` | A repeated value is *frozen* if most of the other supporters are more than this from the nearest that they have come to it since it was first read. That takes at least two of them, unless the quorum is 1 or the voter has only two sensors. Catching up with it isn't movement, but passing it or turning back is. Set it above the sensors' noise, the coarsest one's step and the offsets between them. | |
| `stuck_limit` | A sensor is **stuck** after this many frozen readings without a change of value. What the instrument read when it was last found stuck is its *stuck value*, until it's trusted again. | 3 |
| `stray_limit` | A sensor has **strayed** after this many readings in a row miss the fused range. | 3 |
| `recovery_run` | A sensor that was set aside returns after this many agreeing readings in a row. They can't begin with its stuck value. | 3 |

The counts have to be at least 1, and the other two can't be negative. Building a `Policy` that
breaks this panics.

Read the clock once a round, and use that one time for the round's recording and its vote, as the
example does. A clock that steps back between the two, even by a millisecond, silences every sensor,
and there is no value until they have given a whole run. And a stuck sensor whose readings are dated
just after the others' can't measure from their readings of the round in which it stuck, so it isn't
found if they move once in the next round and then hold still.

Vote once a round, and not after each reading, or the first sensor to see a sudden change will be
outvoted by the others' older readings. A vote judges only each sensor's latest reading, so a
sensor's counts grow by at most one a vote. And a vote can't see through a quorum that fails
together: two sensors stuck at one value outvote a third that works. [NOTES.md](NOTES.md) has the
finer rules.

Two sensors can't show which of them is wrong. So a sensor that sticks beside just one other, as
while the third is silent or out of service, keeps its say. It can pull the value aside until the
two end in a conflict, for a third to settle. The exceptions are a voter with a quorum of 1 or with
only two sensors, where one that drifts can get the right one called stuck.

A round takes a microsecond or two for 3 sensors, and about 0.5 ms for 100. Time and memory grow with
the square of the number of sensors, and memory doesn't grow with the number of readings.

## Servicing a sensor

Here one of three thermometers is calibrated in an ice bath, while the program goes on feeding it:

```stet
import local/sensorvote { Policy, Quantity, Reading, Voter }

// The tank is at 20, and the left probe reads `left`.
fn round(edit voter: Voter, second: Int, left: Quantity) {
  now = Moment.epoch() + 1s * second
  voter.record("left", Reading { at: now, value: left, tolerance: 0.5 }, now)
  voter.record("middle", Reading { at: now, value: 20, tolerance: 0.5 }, now)
  voter.record("right", Reading { at: now, value: 20, tolerance: 0.5 }, now)

  verdict = voter.vote(now)
  notes = verdict.left_out.map(each => " ({each.sensor}: {each.reason})")
  Console.print("{second}s: {verdict.supporters.join(", ")}{notes.join("")}")
}

fn main() {
  var voter =
    Voter.new(["left", "middle", "right"], Policy { quorum: 2, max_age: 5s, movement: 0.2 })
  round(edit voter, 0, 20.4)

  // Take it out before it leaves the tank.
  voter.take_out("left")
  for second in 1..=2 { round(edit voter, second, 0) }

  // Put it back once it's in the tank again, and has settled.
  voter.put_back("left")
  for second in 3..=5 { round(edit voter, second, 20) }
}
```

```text
0s: left, middle, right
1s: middle, right (left: out of service)
2s: middle, right (left: out of service)
3s: middle, right (left: set aside as untried, needs 2 agreeing readings)
4s: middle, right (left: set aside as untried, needs 1 agreeing reading)
5s: left, middle, right
```

The bath adds nothing to its counts, and the change from 20.4 to 20 isn't taken for movement.

- **`replace` takes your word that the instrument has been changed or repaired.** It clears the
  record of one that stuck or strayed. That sensor then helps to choose the range that others have to
  agree with when there is no value, so a quorum of faulty ones that you have replaced can confirm
  one another. If you aren't sure, take it out and put it back, which keeps its counts and cause.
- The quorum stays the same however many are out, even if that leaves no value.
- A reading is thrown away if its sensor is out when you record it, whatever its date. So record any
  that are still on their way before you call `put_back` or `replace`.

If a sound probe reads a steady 0.9 high, call `voter.correct("right", -0.9)`, and go on recording
just what it reads. A new correction isn't taken for movement, or for a stuck sensor's recovery.

## What's proved

A sensor is *trusted* unless it's set aside. It's *right* if its latest range, as corrected, holds the
true value at the time of the vote. A reading *agrees* if its range overlaps the fused range, though
it needn't hold the value. A sensor's *run* is the agreeing readings in a row that it has given while
set aside.

The verdict:

- There is a value exactly when a quorum of fresh, trusted sensors overlaps and no separate range has
  as much support. It's the middle of their common range, rounded down to a millionth. It lies
  within every supporter's range, and no point has more support.
- There is a conflict exactly when separate ranges tie for the most support. It lists each of them
  once, and each camp names just the fresh, trusted sensors that hold its range.
- If fewer than a quorum of the fresh, trusted sensors are wrong, the value is within the range of
  one that is right. A wrong one can still pull it aside, so the agreed range may miss the truth.
- Every sensor is either a supporter or left out with a reason that matches its record.

Each sensor's record:

- A list of names or a reading is refused only for the reasons above, and a refused reading changes
  nothing. One that is accepted in service keeps its time and tolerance, has its own sensor's
  present correction added once to its value, and touches no other sensor. It adds to no count. A
  new value from the instrument ends the frozen run, and an earlier date starts the agreeing run
  again.
- A vote judges new readings against the fused range of the sensors that were trusted when it began.
  If they give none, it uses the one best range of the fresh sensors that haven't stuck or strayed,
  exactly when there is such a range and a quorum of fresh sensors overlaps it.
- A sensor's latest reading, if it's new and fresh, adds one to its disagreements exactly when it
  misses a fused range. It adds one to its frozen readings exactly when most of the other supporters
  have moved, as [NOTES.md](NOTES.md) measures that, and at least two have. One is enough if the
  quorum is 1, or the voter has only two sensors. Voting again counts no reading twice.
- A vote sets a sensor aside exactly when it reaches the stuck limit or the stray limit, or its
  latest reading isn't fresh.
- A sensor that was set aside has no say until its run is complete, and returns in the vote that
  completes it.
- A run starts at 0. A vote adds one exactly when the latest reading is new and fresh, overlaps the
  range that it's judged against, and isn't frozen, unless that would begin the run with the
  sensor's stuck value. Silence, or a new reading that fails that test, starts the run again.
- A sensor keeps its stuck value until it's trusted, found stuck again, replaced or removed.
- If a sensor gives several readings between two votes, the earlier ones never add to its run. They
  start it again exactly when they lie where too few sensors have been since the last vote, as
  [NOTES.md](NOTES.md) measures that.

Servicing:

- Each of the six calls is refused exactly when the table says, with the error that it names, and
  then changes nothing. Otherwise it does what the table says, and changes no other sensor's health.
- `correct` changes nothing but that sensor's correction: no count, no standing, and no reading that
  is already recorded. Only `correct`, `replace` and `remove` change or forget a correction.
- A reading from a sensor that is out of service changes nothing at all in the voter, so it can't
  affect any later call. That sensor has no reading for a vote to use, and a vote leaves its health
  alone and gives *out of service* as its reason.
- A sensor that is put back has no reading for a vote to use until it gives another. Its last one
  from before still decides whether that is newer, and whether it ends a frozen run.
- A sensor that is put back, replaced or added starts its run at 0. Whatever calls follow, and
  whatever the clock does, it stays set aside at least until it has been given `recovery_run`
  readings since. Only those that agree add to its run, as above.

Safeguards:

- No sensor returns on its own word, unless the quorum is 1. To add to its run, a sensor that is
  untried or only fell silent has to overlap a quorum of fresh sensors, counting itself and any that
  are set aside. One that stuck or strayed has to overlap a fresh one that didn't.
- While every fresh sensor is right, no reading is counted as disagreeing and no sensor strays.
- With three or more sensors, in service or out, and a quorum above 1, no reading is counted as
  frozen unless two other sensors, which are fresh and were trusted when the vote began, have each
  moved more than `movement`.
- No sensor is called frozen or stuck unless another has at some time given two values that are more
  than `movement` apart before any correction, and wasn't serviced in between. So if no instrument
  has ever moved that far, no correction gets a sensor called stuck.
- A sensor that was found stuck, and isn't replaced or removed, stays set aside until a vote has
  found a reading other than its stuck value to agree. That holds whatever else it reads, however
  it's corrected, and if it's taken out and put back.
- A sensor isn't called frozen or stuck for getting to a value first, so long as from the first vote
  on that value each of the others only holds still or comes nearer. Nearer is by the corrected
  values, and a change of correction is an exception (see below). One that is far ahead can still
  stray.
- After `recovery_run` good rounds in a row, every sensor in service is trusted. One whose first
  round ends on its stuck value may take a round more. That needs a quorum in service, at least one
  of which isn't set aside as stuck or strayed. In a good round:
  - They're all read together, once or more, and every reading is fresh, right and accepted.
  - Each sensor ends on a different value from the round before, by however much.
  - The clock isn't set back, and no correction changes.

### Where the proofs stop

- They're about calls that return. That the counts don't overflow, and that a `Policy` is valid, are
  checked at run time.
- A late reading can be wrong at the vote, and blamed, though it was right when it was taken. Nothing
  is promised about the truth when a quorum is wrong, which wrong corrections can bring about.
- If a correction changes while the others catch up with a sensor, it's only safe if they come nearer
  by both the old and the new correction. Otherwise it can be called stuck.
- A correction can hide a sensor that has nearly been found stuck, which then agrees and keeps its
  say until the quantity moves again.
- A dead sensor whose last digit flickers is never called stuck, since any change of value counts.
- A sensor that stuck or strayed can make up the quorum for one wrong sensor that is untried or fell
  silent, so while the right one is away the two can return together and then outvote it.
- Two sensors that each overlap the fused range, but not one another, can return together and turn
  the value into a conflict for which nobody is blamed.
- A working sensor can stay set aside. One that was called stuck stays so while it reads its stuck
  value. One that delivers its readings in batches may not return while the quantity moves fast. And
  if every sensor that hasn't stuck or strayed stays silent, or they stay in conflict, the rest never
  return unless an operator steps in, as by taking out the one that is wrong or replacing one that
  was repaired.
- A sensor that really sticks ahead of the others looks just like a fast one, until they move away
  from it. Until then it can only be found to have strayed, and it may return while they're near it.
- Only the last stuck value is barred. A sensor that is found stuck at a second value can return on
  the first.
- A sensor is only found to have stuck or strayed while there is a value, and its own vote can
  prevent one.
- The safeguard that another sensor must have moved counts any two of its values, even two from long
  before the repeats, or that were refused or thrown away.
- If you feed in the same readings again after the clock is set back, or after replacing their
  sensor, they count as new ones. That none counts twice in one run is only tested, though it follows
  from the proved rule on earlier dates.

## What's only tested

Examples cover which error a refused reading or list of names gives, the wording of messages, the
demo and most of the limits above. Long runs with random faults also compare every verdict, count and
refusal with a slow model. They use whole numbers, negative values, fractions and amounts at both
limits of a `Quantity`, with a steady clock and with one that is set back, and with and without an
operator who services and corrects sensors at random.

Random runs also test that:

- Sensors that are read at different rates return while the quantity keeps rising or falling, if
  they're all read just before each vote.
- Thermometers with different lags all support the value after a change of set point.
- One that sticks ahead of the others is set aside once they leave it.
- Whatever one of three sensors reads while another is away from a steady tank, the two that are
  right give the value once it's back.

Scripts add the package to a new program, and release it. `stet test --scripts` does that for the
first example and for a program that uses all ten calls. [slow/every_call.sh](slow/every_call.sh)
also proves and releases the second example, and a program for each call.

Speed and memory were measured by hand, and have no test.
