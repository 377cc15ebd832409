# Notes

## Rules that must always hold
1. I get a value only when a quorum of fresh, trusted sensors overlaps, and it lies within the range
   of every sensor that is named as supporting it.
2. The value comes from the range on which the most of those sensors agree. If separate ranges have
   equal support, I'm told of the conflict, and no side is picked for me.
3. A sensor that was set aside, put back, replaced or added has no say until it has given the
   required run of agreeing readings since. They have to be separate readings, but may have the same
   value. No call of an operator's gives a sensor a say.
4. Every sensor either supports the value or is left out with a reason, and never both.
5. A sensor in service that sticks, strays or falls silent is set aside. It's stuck after
   `stuck_limit` repeats at which most of the other supporters are more than `movement` from their
   nearest reading. With three or more sensors and a quorum above 1, at least two have to have
   moved. If the others have only held still or come nearer to its value since it first read that
   value, none of its repeats is frozen. Coming nearer is judged by the latest corrections, which
   are applied to the earlier reading too. Movement is never measured across a take-out, a
   replacement or a removal. A correction is neither movement nor a change of value.
6. A sensor that was found stuck, and isn't replaced or removed, doesn't return until a reading
   other than its stuck value has agreed. Only the value at which it was last found stuck is barred.
7. No reading counts twice, however often I vote.
8. A call that is refused changes nothing.
9. Nothing that a sensor reads while it's out of service changes any verdict, count or refusal, then
   or later.
10. Taking out, putting back, replacing, adding or removing a sensor changes no other's health.
11. Each reading is corrected once, by the correction that its own sensor had when it was recorded.
    Correcting a sensor changes no count, sets no sensor aside and brings none back.
12. A program that imports the package can be released, whichever of its calls it uses.

## Other rules

### Voting
- Ranges include their ends, so two that only touch agree.
- A tie below the quorum is a conflict too. So two sensors that disagree are a conflict, whatever
  the quorum.
- A verdict comes from the sensors that are trusted when the vote ends. So a sensor loses its say in
  the vote that sets it aside, and has it in the vote that completes its run.
- A sensor that has never given a reading isn't silent. One that the voter began with is trusted
  from its first, and an untried one is reported as set aside even before that.
- Silence is only noticed by a vote. A gap that falls between two votes costs nothing, however long.
- A sensor that is both stuck and straying is called stuck. One that is untried or silent can become
  either. Falling silent replaces no other cause.

### Measuring movement
- Each other supporter's movement is first measured from its first supporting reading that is no
  older than the repeated value. Its later readings are compared with that one whatever their dates,
  even after the clock is set back.
- When a vote finds a supporter's reading strictly nearer to the repeated value than the one that
  it's measured from, the new reading takes that one's place, and the supporter hasn't moved in that
  vote. Otherwise it has moved if what its instrument read differs between the two by more than
  `movement`. So real movement is still measured across a correction.
- Nearness is the distance from the latest repeat, as corrected, on either side. Tolerances play no
  part.
- The sensors are counted at each vote, to tell whether one mover is enough. Movement is measured
  even while too few have moved, so it counts as soon as a second supporter moves, or a removal
  leaves two sensors.
- A repeat that isn't frozen neither adds to the frozen run nor ends it.
- After a take-out, a replacement or a removal, the others measure that sensor's movement afresh. If
  it comes back repeating its old value, it measures them as though it had only now first read that
  value, but keeps its frozen run.

### Returning
- The readings that a sensor gives between two votes start its run again unless they all overlap the
  trails of a quorum of the sensors that gave the range. If fewer gave it, it takes every fresh
  sensor that overlaps it. A trail spans the range and a sensor's readings, starting with the one
  that was its latest at the last vote. So a swing that too few sensors were read in time to see
  does start a run again.
- A run that began with another value may go on with the stuck value, but not if it's started again.

### Dates, refusals and service
- If the clock is set back to before a sensor's latest reading, that reading isn't fresh, and an
  earlier-dated one may replace it. If none does, the reading is fresh again when the clock catches
  up, but isn't counted again.
- While a sensor is out of service, its readings are refused for the usual reasons. They only have
  to be newer than its last one from before it was taken out.
- Any correction is accepted, however large. Only a reading's corrected range has to fit, so one
  that wouldn't fit as it was given may be accepted.
- Removing an unknown name is refused as that, however few sensors there are. A name that was
  removed may be added again.
