# sensorvote

This Stet package turns several sensors of one quantity into one value that you can trust, such as
one temperature from three thermometers on a tank. You give it timed readings, each with its
tolerance, and ask for a vote. It tells you the value, which sensors support it, and why each of the
others was left out. A sensor that sticks, strays or falls silent is set aside until it has agreed
with the others for a while.

The package reads no clock, and does no input or output.

## Getting started

Make a program, and add the package to it:

```sh
stet new app tool empty
cd app
stet add PATH_TO_THIS_FOLDER local/sensorvote
```

Put this in src/main.stet, and run it with `stet run`:

```stet
import local/sensorvote { Policy, Reading, Voter }

fn main() {
  var voter =
    Voter.new(["left", "middle", "right"], Policy { quorum: 2, max_age: 5s, movement: 0.2 })

  // Each round, record every reading that you have, and then vote.
  now = Clock.now()
  voter.record("left", Reading { at: now, value: 20.1, tolerance: 0.5 }, now)
  voter.record("middle", Reading { at: now, value: 20.3, tolerance: 0.5 }, now)
  voter.record("right", Reading { at: now, value: 85, tolerance: 0.5 }, now)

  verdict = voter.vote(now)
  match verdict.outcome {
    :fused(value, _) =>
      Console.print("{value.text().without_trailing_zeros()} from {verdict.supporters.join(", ")}")
    :conflict(camps) => Console.print("the sensors are split {camps.size} ways")
    :no_quorum => Console.print("too few sensors agree")
  }

  for each in verdict.left_out { Console.print("{each.sensor}: {each.reason}") }
}
```

It prints:

```text
20.2 from left, middle
right: outvoted
```

A real program keeps the voter, and plays a round like this one each time that it reads its sensors.
[demo/main.stet](demo/main.stet) follows three thermometers through each kind of fault, and handles
a refused reading.

## How a vote works

Each reading stands for a range, so 20.1 with a tolerance of 0.5 is 19.6 to 20.6. A vote takes the
latest reading of each sensor that is fresh and trusted, and finds where the most of those ranges
overlap. It has one of three outcomes:

- There is a **fused value** if at least a quorum of sensors overlaps there. Those sensors are its
  *supporters*, what their ranges have in common is the *fused range*, and the value is its middle.
- There is a **conflict** if separate ranges have equal support. You're told who is behind each, and
  no side is picked for you.
- Otherwise there is **no quorum**.

The vote also keeps a record of each sensor. A reading *agrees* if its range overlaps the fused
range, though it needn't hold the value. A reading is *frozen* if it repeats the sensor's last value
while most of the other supporters have moved. A sensor is *trusted* until it's set aside, for one
of these causes:

- It's **silent** if a vote finds that its latest reading is too old.
- It has **strayed** if several readings in a row miss the fused range.
- It's **stuck** if it gives several frozen readings. What it read when it was last found stuck is
  its *stuck value*.
- It's **untried** if you have just put it back in service, replaced it or added it.

A sensor that is set aside has no say until it has given enough agreeing readings in a row, which
are called its *run*. A run can't begin with the stuck value. While there is no value to agree with,
as after a power cut, sensors that are only silent or untried can confirm one another.

## Choosing a policy

| Field | Meaning | Default |
|-|-|-|
| `quorum` | This many fresh, trusted sensors have to overlap for there to be a value. | |
| `max_age` | A reading is fresh up to this age. Leave room for a late reading. | |
| `movement` | The other sensors have to move by more than this for a repeat to be frozen. Catching up with the repeated value isn't movement, but passing it or turning back is. Set it above the sensors' noise, the coarsest one's step and the offsets between them. | |
| `stuck_limit` | A sensor is stuck after this many frozen readings without a change of value. | 3 |
| `stray_limit` | A sensor has strayed after this many readings in a row miss the fused range. | 3 |
| `recovery_run` | A sensor that was set aside returns after a run of this many readings. | 3 |

The counts have to be at least 1, and the other two can't be negative. Building a `Policy` that
breaks this panics.

Values, tolerances and `movement` are of the type `Quantity`. That is an exact decimal with six
places, up to about ±9 trillion, in any unit. To make one from a float, use
`Quantity.from_float(x, :half_even)`, which returns none for a NaN or a number that doesn't fit.

## Calls

| Call | What it does |
|-|-|
| `Voter.new(names, policy)` | Makes a voter in which every sensor is trusted. It fails with a `SetupError` if there are fewer names than the quorum, or one is repeated. |
| `record(name, reading, now)` | Adds the sensor's correction to a reading, and stores it. It fails with a `ReadingError` if the sensor is unknown, the tolerance is negative, the corrected range doesn't fit in a `Quantity`, or the reading is dated after `now` or is no newer than the last. |
| `vote(now)` | Updates each sensor's record, and returns a `Verdict`. |
| `health(name)` | Returns a sensor's counts of disagreeing and frozen readings, whether it's set aside, whether it's out of service, and its correction. |
| `take_out(name)` | Leaves a sensor out of every vote, and throws its readings away. It fails with `already_out_of_service` if the sensor is out. |
| `put_back(name)` | Returns a sensor to service, set aside with the whole run to give. The sensor keeps its counts, its runs of disagreeing and frozen readings, its correction, any stuck value and any cause, and otherwise is untried. It fails with `not_out_of_service` if the sensor isn't out. |
| `replace(name)` | Forgets a sensor's readings, counts, cause, stuck value and correction, and sets it aside as untried. The sensor keeps its place, and stays out of service if it was. |
| `add(name)` | Adds an untried sensor after the others, in service. It fails with `name_in_use` if a sensor has that name. |
| `remove(name)` | Forgets a sensor. It fails with `too_few_sensors` if that would leave fewer than the quorum, counting those out of service. |
| `correct(name, correction)` | Sets what is added to the value of each reading that is recorded for a sensor from then on, whatever its date. This takes the place of the last correction. Every sensor starts with 0, and may be corrected in service or out. |

The last six are an operator's calls. They act at once, and fail with a `ServiceError`. All of them
but `add` fail with `unknown_sensor` if there is no sensor of that name.

## Servicing a sensor

Here one of three thermometers is calibrated in an ice bath, while the program goes on feeding it:

```stet
import local/sensorvote { Policy, Quantity, Reading, Voter }

// The tank is at 20, and the left probe reads `left`.
fn round(edit voter: Voter, second: Int, left: Quantity) {
  now = Moment.epoch() + 1s * second
  voter.record("left", Reading { at: now, value: left, tolerance: 0.5 }, now)
  voter.record("middle", Reading { at: now, value: 20, tolerance: 0.5 }, now)
  voter.record("right", Reading { at: now, value: 20, tolerance: 0.5 }, now)

  verdict = voter.vote(now)
  notes = verdict.left_out.map(each => " ({each.sensor}: {each.reason})")
  Console.print("{second}s: {verdict.supporters.join(", ")}{notes.join("")}")
}

fn main() {
  var voter =
    Voter.new(["left", "middle", "right"], Policy { quorum: 2, max_age: 5s, movement: 0.2 })
  round(edit voter, 0, 20.4)

  // Take it out before it leaves the tank.
  voter.take_out("left")
  for second in 1..=2 { round(edit voter, second, 0) }

  // Put it back once it's in the tank again, and has settled.
  voter.put_back("left")
  for second in 3..=5 { round(edit voter, second, 20) }
}
```

```text
0s: left, middle, right
1s: middle, right (left: out of service)
2s: middle, right (left: out of service)
3s: middle, right (left: set aside as untried, needs 2 agreeing readings)
4s: middle, right (left: set aside as untried, needs 1 agreeing reading)
5s: left, middle, right
```

The bath adds nothing to its counts, and the change from 20.4 to 20 isn't taken for movement.

If a sound probe reads a steady 0.9 high, call `voter.correct("right", -0.9)`, and go on recording
just what it reads. A new correction isn't taken for movement, or for a stuck sensor's recovery.

## Limits to plan for

### Rounds and the clock

- **Vote once a round, and not after each reading.** Otherwise the first sensor to see a sudden
  change is outvoted by the others' older readings. A vote judges only each sensor's latest reading,
  so a sensor's counts grow by at most one a vote.
- **Read the clock once a round,** and use that time for all of the round's readings and for its
  vote. If the clock steps back between the readings and the vote, even by a millisecond, every
  sensor is set aside as silent. There is then no value until they have given a whole run.
- **Giving each reading its own time can hide a stuck sensor.** Say that one is always dated just
  after the others, and sticks at 20. If the tank jumps to 20.9 in the very next round and stays
  there, that sensor is never found stuck. The others' readings of 20 were older than its own, so
  their jump isn't counted as movement.
- **A late reading is judged at the time of the vote.** After a sudden change it can be wrong, and
  be blamed, though it was right when it was taken.
- **Readings that you feed in again can count again.** That happens after the clock is set back, or
  after their sensor is replaced. A whole run that is played again brings a sensor back.

### When several sensors are wrong or away

- **A vote can't see through a quorum that fails together.** Two sensors that are stuck at one value
  outvote a third that works. Wrong corrections can do the same.
- **Two sensors can't show which of them is wrong.** So one that sticks beside just one other, as
  while the third is silent or out of service, keeps its say. It can pull the value aside until the
  two end in a conflict, for a third to settle.
- **With a quorum of 1, or only two sensors, the right one can be blamed.** One other sensor's
  movement is then enough, so one that drifts can get the right one called stuck.
- **Two wrong sensors can return together.** One that stuck or strayed can make up the quorum for a
  wrong one that is untried or fell silent. While the right one is away the two can return, and then
  outvote it.
- **Sensors that return can end the value.** Two that each overlap the fused range, but not one
  another, can return together and cause a conflict for which nobody is blamed.

### Faults that can be missed

- **A sensor is only found to have stuck or strayed while there is a value,** and its own vote can
  prevent one.
- **A dead sensor whose last digit flickers is never called stuck,** since any change of value
  counts.
- **A sensor that sticks ahead of the others looks just like a fast one,** until they move away from
  it. Until then it can only be found to have strayed, and it may return while they're near it.
- **Only the last stuck value is barred.** A sensor that is found stuck at a second value can return
  on the first.

### A working sensor can stay set aside

- **One that was called stuck stays so while it reads its stuck value,** even if that is now right.
- **One that delivers its readings in batches may not return** while the quantity moves fast.
- **One that stuck or strayed needs another that didn't to agree with.** If every such other sensor
  stays silent, or they stay in conflict, the rest never return and there is no value. You can end
  that by taking out the one that is wrong, or by replacing one that was repaired.

### Servicing and corrections

- **`replace` takes your word that the instrument has been changed or repaired.** It clears the
  record of one that stuck or strayed. That sensor then helps to choose the range that others have
  to agree with when there is no value, so a quorum of faulty ones that you have replaced can
  confirm one another. If you aren't sure, take it out and put it back, which keeps its counts and
  cause.
- **The quorum stays the same however many sensors are out,** even if that leaves no value.
- **A reading is thrown away if its sensor is out when you record it,** and is kept if it isn't,
  whatever its date. So record any that are still on their way before you call `put_back` or
  `replace`.
- **Changing a correction while slower sensors catch up with a fast one can get that one called
  stuck.** It's only safe if they come nearer to it by both the old and the new correction.
- **A correction can hide a sensor that has nearly been found stuck.** It then agrees, and keeps its
  say until the quantity moves again.

### Speed and memory

A round takes a microsecond or two for 3 sensors, and about 0.5 ms for 100. Time and memory grow
with the square of the number of sensors, and memory doesn't grow with the number of readings.

## What's proved

These statements are proved for every input. Here a sensor is *right* if its latest range, as
corrected, holds the true value at the time of the vote. [NOTES.md](NOTES.md) has the finer rules.

### The verdict

- There is a value exactly when a quorum of fresh, trusted sensors overlaps and no separate range
  has as much support. It's the middle of their common range, rounded down to a millionth. It lies
  within every supporter's range, and no point has more support.
- There is a conflict exactly when separate ranges tie for the most support. It lists each of them
  once, and each camp names just the fresh, trusted sensors that hold its range.
- If fewer than a quorum of the fresh, trusted sensors are wrong, the value is within the range of
  one that is right. A wrong one can still pull it aside, so the agreed range may miss the truth.
- Every sensor is either a supporter or left out with a reason that matches its record.

### Each sensor's record

- A list of names or a reading is refused only for the reasons under "Calls", and a refused reading
  changes nothing. One that is accepted in service keeps its time and tolerance, has its own
  sensor's present correction added once to its value, and touches no other sensor. It adds to no
  count. A new value from the instrument ends the frozen run, and an earlier date starts the
  agreeing run again.
- A vote judges new readings against the fused range of the sensors that were trusted when it began.
  If they give none, it uses the one best range of the fresh sensors that haven't stuck or strayed,
  exactly when there is such a range and a quorum of fresh sensors overlaps it.
- A sensor's latest reading, if it's new and fresh, adds one to its disagreements exactly when it
  misses a fused range. It adds one to its frozen readings exactly when most of the other supporters
  have moved, as [NOTES.md](NOTES.md) measures that, and at least two have. One is enough if the
  quorum is 1, or the voter has only two sensors. Voting again counts no reading twice.
- A vote sets a sensor aside exactly when it reaches the stuck limit or the stray limit, or its
  latest reading isn't fresh.
- A sensor that was set aside has no say until its run is complete, and returns in the vote that
  completes it.
- A run starts at 0. A vote adds one exactly when the latest reading is new and fresh, overlaps the
  range that it's judged against, and isn't frozen, unless that would begin the run with the
  sensor's stuck value. Silence, or a new reading that fails that test, starts the run again.
- A sensor keeps its stuck value until it's trusted, found stuck again, replaced or removed.
- If a sensor gives several readings between two votes, the earlier ones never add to its run. They
  start it again exactly when they lie where too few sensors have been since the last vote, as
  [NOTES.md](NOTES.md) measures that.

### Servicing

- Each of an operator's calls is refused exactly when the table says, with the error that it names,
  and then changes nothing. Otherwise it does what the table says, and changes no other sensor's
  health.
- `correct` changes nothing but that sensor's correction: no count, no standing, and no reading that
  is already recorded. Only `correct`, `replace` and `remove` change or forget a correction.
- A reading from a sensor that is out of service changes nothing at all in the voter, so it can't
  affect any later call. That sensor has no reading for a vote to use, and a vote leaves its health
  alone and gives *out of service* as its reason.
- A sensor that is put back has no reading for a vote to use until it gives another. Its last one
  from before still decides whether that is newer, and whether it ends a frozen run.
- A sensor that is put back, replaced or added starts its run at 0. Whatever calls follow, and
  whatever the clock does, it stays set aside at least until it has been given `recovery_run`
  readings since. Only those that agree add to its run, as above.

### Safeguards

- No sensor returns on its own word, unless the quorum is 1. To add to its run, a sensor that is
  untried or only fell silent has to overlap a quorum of fresh sensors, counting itself and any that
  are set aside. One that stuck or strayed has to overlap a fresh one that didn't.
- While every fresh sensor is right, no reading is counted as disagreeing and no sensor strays.
- With three or more sensors, in service or out, and a quorum above 1, no reading is counted as
  frozen unless two other sensors, which are fresh and were trusted when the vote began, have each
  moved more than `movement`.
- No sensor is called frozen or stuck unless another has at some time given two values that are more
  than `movement` apart before any correction, and wasn't serviced in between. So if no instrument
  has ever moved that far, no correction gets a sensor called stuck.
- A sensor that was found stuck, and isn't replaced or removed, stays set aside until a vote has
  found a reading other than its stuck value to agree. That holds whatever else it reads, however
  it's corrected, and if it's taken out and put back.
- A sensor isn't called frozen or stuck for getting to a value first, so long as from the first vote
  on that value each of the others only holds still or comes nearer. Nearer is by the corrected
  values, and a change of correction is an exception (see the limits above). One that is far ahead
  can still stray.
- After `recovery_run` good rounds in a row, every sensor in service is trusted. One whose first
  round ends on its stuck value may take a round more. That needs a quorum in service, at least one
  of which isn't set aside as stuck or strayed. In a good round:
  - They're all read together, once or more, and every reading is fresh, right and accepted.
  - Each sensor ends on a different value from the round before, by however much.
  - The clock isn't set back, and no correction changes.

### Where the proofs stop

- They're about calls that return. That the counts don't overflow, and that a `Policy` is valid, are
  checked at run time.
- Nothing is promised about the truth when a quorum of sensors is wrong.
- The safeguard that another sensor must have moved counts any two of its values, even two from long
  before the repeats, or that were refused or thrown away.

## What's only tested

Examples cover which error a refused reading or list of names gives, and the wording of every
error's message and of every reason. They also cover the demo and most of the limits above.

Long runs with random faults compare every verdict, count and refusal with a slow model. They use
whole numbers, negative values, fractions and amounts at both limits of a `Quantity`. They run with
a steady clock and with one that is set back, and with and without an operator who services and
corrects sensors at random.

Random runs also test that:

- Sensors that are read at different rates return while the quantity keeps rising or falling, if
  they're all read just before each vote.
- Thermometers with different lags all support the value after a change of set point.
- One that sticks ahead of the others is set aside once they leave it.
- Whatever one of three sensors reads while another is away from a steady tank, the two that are
  right give the value once it's back.
- A reading that is fed in again never counts twice in one run. That also follows from the proved
  rule on earlier dates.

Scripts add the package to a new program, and release it. `stet test --scripts` does that for the
first example and for a program that uses all ten calls. [slow/every_call.sh](slow/every_call.sh)
also proves and releases the second example, and a program for each call.

Speed and memory were measured by hand, and have no test.

## Working on the package

A change has to pass `stet prove --thorough`, and then `stet test --thorough --scripts`. After
changing a claim or a proof, run `sh slow/every_call.sh` too.

| Where | What it has |
|-|-|
| sensorvote.stet | The voter, with all of the public calls and what each promises. |
| inputs.stet | The policy, a reading, and the errors for a reading. |
| sensor.stet, rules/ | One sensor's readings and how a vote judges them, and the exact rules for that. |
| standing.stet | A sensor's counts, why it's set aside, and its run. |
| stillness.stet | Whether the others have moved while a sensor repeats a value. |
| verdict.stet, benchmark.stet, overlap.stet | The outcome of a vote, and what new readings are compared with. |
| harm.stet | What a vote must never do, worded apart from the rules. |
| proofs/ | Lemmas, and the claims about whole histories of calls. |
| tests/ | A file for each rule or operator's call. Those on sticking are in tests/sticking/, and the slow model is in tests/model/. |
