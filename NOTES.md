# Notes

## Open questions about the spec
- Should every value at which a sensor was found stuck be barred, until it's trusted again? The rule
  bars only the last. So one that sticks at 20, is then found stuck at 85, and goes back to 20 can
  return on 20 alone. For now, rule 14's "another value" means other than the last.

## Rules that must always hold
1. I get a value only when a quorum of fresh, trusted sensors overlaps, and it lies within the range
   of every sensor that is named as supporting it.
2. The value comes from the range on which the most of those sensors agree. If separate ranges have
   equal support, I'm told of the conflict, and no side is picked for me.
3. A sensor that was set aside has no say until it has given the required run of agreeing readings,
   all of them different.
4. Every sensor either supports the value or is left out with a reason, and never both.
5. A sensor in service that sticks, strays or falls silent is set aside. It's stuck after
   `stuck_limit` repeats at which most of the other supporters, and as many as rule 13 asks, are
   more than `movement` from their nearest reading. If the others have only held still or come
   nearer to its value since it first read that value, none of its repeats is frozen. So a steady
   one isn't called stuck unless the others have moved. Coming nearer is judged by the latest
   corrections, which are applied to the earlier reading too. Movement is never measured across a
   take-out, a replacement or a removal. A correction is neither movement nor a change of value.
6. No reading counts twice, however often I vote, and a reading that is refused changes nothing.
7. Nothing that a sensor reads while it's out of service changes any verdict, count or refusal, then
   or later.
8. Taking out, putting back, replacing, adding and removing give no sensor a say. One that is put
   back, replaced or added has none until it has given the whole run of agreeing readings since.
9. If one of those five calls is refused it changes nothing, and none of them changes another
   sensor's health.
10. Each reading is corrected once, by the correction that its own sensor had when it was recorded.
    A voter that is given no correction takes every reading as it's given.
11. Correcting a sensor changes no count, sets no sensor aside and brings none back. If it's refused,
    it changes nothing.
12. A program that imports the package can be released, whichever of its calls it uses.
13. With three or more sensors and a quorum above 1, no reading is counted as frozen on the word of
    one other sensor. At least two other supporters have to have moved.
14. A sensor that was found stuck, and isn't replaced or removed, doesn't return until a reading of
    another value has agreed.

## Other rules
- Ranges include their ends, so two that only touch agree. The middle is rounded down to a millionth.
- A tie below the quorum is a conflict too. So two sensors that disagree are a conflict, whatever the
  quorum.
- A reading agrees if its range overlaps the fused range. It needn't hold the fused value.
- A sensor that has never given a reading isn't silent. It's trusted from its first, unless it was
  put back, replaced or added.
- Silence is only noticed by a vote. A gap that falls between two votes costs nothing, however long.
- A vote judges new readings against the sensors that were trusted when it began. Its verdict comes
  from those that are trusted when it ends, so a sensor supports the value, or loses its say, in the
  same vote that completes its run.
- A late reading is judged at the time of the vote. So after a sudden change a sensor whose readings
  arrive late can be blamed, though each was right when it was taken.
- Without a fused value, no reading is counted as disagreeing or frozen. So nobody is found stuck,
  even a sensor whose own vote prevents the value.
- Without a fused value, a sensor that is set aside is judged against the one best range of the
  fresh sensors that haven't stuck or strayed, if a quorum of fresh sensors overlaps it. If there is
  no such range, a new reading starts its run again. So sensors that are untried or only fell
  silent may confirm one another, as after a power cut or a shutdown, and one that stuck or strayed
  can't outweigh one that didn't.
- A vote never brings back a sensor that has no credible one to agree with. The credible ones are
  those that haven't stuck or strayed. If they all stay silent, or stay in conflict, the rest stay
  set aside even once they're repaired. There is no value until that ends, or the operator ends it,
  as by taking out the one that is wrong or replacing one that was repaired.
- Readings that were replaced before a vote saw them aren't counted, but one with a different value
  still ends a frozen run.
- Those readings start a run again unless they all overlap the trails of a quorum of the sensors
  that gave the range. If fewer gave it, it takes every fresh sensor that overlaps it. A trail spans
  the range and a sensor's readings, starting with the one that was its latest at the last vote. So
  a swing that too few sensors were read in time to see does start a run again.
- Silence or a frozen reading starts a run again.
- Until it's trusted again, a sensor that was found stuck can't begin a run with its stuck value,
  which is what the instrument read when it was last found stuck, before any correction. That lasts
  even if its cause changes, or it's taken out and put back. A run that began with another value may
  go on with this one, but not if it's started again. A reading that no vote saw begins no run.
- A repeat is frozen only if most of the other supporters have moved. So two stuck sensors outvote a
  working one. The caller says how far a move is, in `Policy.movement`, which has no default.
- One other supporter's movement is enough if the quorum is 1, or the voter has just two sensors at
  that vote, counting those out of service. Movement is measured even while too few have moved, so
  it counts as soon as a second supporter moves, or a removal leaves two sensors.
- Each other supporter's movement is first measured from its first supporting reading that is no
  older than the repeated value. Its later readings are compared with that one whatever their dates,
  even after the clock is set back.
- Coming nearer to a repeated value isn't movement. When a vote compares the repeat with a
  supporter's reading that is strictly nearer to the value than the one that it's measured from, the
  new reading takes that one's place, and the supporter hasn't moved in that vote. Otherwise it has
  moved if it's more than `movement` from the reading that it's measured from.
- Nearness is the distance between the two corrected values, on either side, and tolerances play no
  part. On a tie the earlier reading stays.
- Whether a value has changed, and how far a supporter has moved, go by what the instrument read,
  before any correction. So a stuck sensor that is corrected is still stuck, and real movement is
  still measured across a correction.
- To tell whether a supporter has come nearer, the reading that it's measured from is viewed with
  the same correction as its latest. The repeated value is that of the latest repeat, as corrected.
- A repeat that isn't frozen neither adds to the frozen run nor ends it.
- A sensor that is both stuck and straying is called stuck. Falling silent replaces neither cause.
- If the clock is set back to before a sensor's latest reading, that reading isn't fresh, and an
  earlier-dated one may replace it, even one that was given before. That starts a run again. If none
  does, the reading is fresh again when the clock catches up, but isn't counted again.
- A reading that comes again after the clock is set back is a new one. It adds to the counts again,
  and a whole run that is played again brings a sensor back.
- A sensor that is out of service is left out as that, in place of any other reason. It plays no part
  in a vote, even in confirming another, and the rest of its health stays as it was. Any number may
  be out, and the quorum stays the same.
- Its readings are refused for the usual reasons, and otherwise accepted and thrown away. So they
  only have to be newer than its last one from before it was taken out.
- What matters is whether the sensor is in service when a reading is recorded, and not the reading's
  date. So one that arrives after the sensor is put back counts, whenever it was taken.
- A sensor that is put back is set aside, with the whole run to give. It keeps its cause if it had
  one, and otherwise it's untried. It keeps its counts, its correction, its stuck value, and its
  runs of disagreeing and frozen readings.
- Its readings from before it was taken out play no part in any vote, even if they're fresh and no
  vote has seen them. The last of them still decides whether a reading is newer, and whether its
  value has changed. So a stuck sensor is still stuck.
- Replacing a sensor forgets its readings, counts, cause, stuck value and correction, and leaves it
  untried. It keeps its place in the order, and stays out of service if it was. Its next reading is
  a new one, even if it was given before.
- A sensor that is added goes last, in service and untried. One that is removed is forgotten, and its
  name may be added again. A removal is refused if it would leave fewer sensors than the quorum,
  counting those out of service. An unknown name is refused as that, however few sensors there are.
- An untried sensor is judged just like one that only fell silent. It can become stuck or strayed,
  and silence leaves it untried. It's reported as set aside even before its first reading.
- After a take-out, a replacement or a removal, the others measure that sensor's movement afresh,
  from its next supporting reading that is no older than their repeated value. If it comes back
  repeating its old value, it measures them as though it had only now first read that value, but
  keeps its frozen run.
- A correction applies to the readings that are recorded after it's given, whatever their dates. It
  doesn't start any run again, or make a reading that was given before a new one.
- Any correction is accepted, however large. Only a reading's corrected range has to fit, in service
  or out, so one that wouldn't fit as it was given may be accepted.
