# Notes

## Open questions about the spec
- **How does a sensor return when too few trusted ones are left to give a value?** After a power cut
  all of them are set aside, so there is no fused value to agree with. Decided: sensors that only
  fell silent may confirm one another. One that stuck or strayed can't outweigh one that didn't.
- **What if the only sensor that hasn't stuck or strayed dies?** The others have nobody to agree
  with, so they stay set aside even once they're repaired, and there is no value until that sensor
  comes back or the caller makes a new `Voter`. Decided: keep this, since two sensors that went
  wrong together look just like two that were repaired. A call to reinstate a sensor would help.
  It's the same if one of two trusted sensors goes wrong: a repaired third can't end their conflict.
- **Should a late reading be judged against its own time?** Today it's judged against the vote's. So
  a sensor whose readings arrive three rounds late is called stuck or strayed after a sudden change,
  though each was right when it was taken. The alternative is to keep `max_age` of history.
- **Should a sensor be found stuck while there is no value?** Today it isn't, since two sensors in
  conflict can't show which is wrong. But nor is one that stays at 20 while two others move away
  together, if the quorum is 3, or if it still overlaps just one of them. The alternative is to
  measure movement by any two others that agree.
- **Is a sensor silent if no vote falls in its gap?** Today it isn't, even after an hour. The
  alternative is to compare its readings' dates, which would set aside every sensor of a caller who
  reads and votes less often than `max_age`.
- **Is a reading that comes again after the clock is set back a new one?** Today it is, since nothing
  tells the two apart. It adds to the counts again, and a whole run that is played again brings a
  sensor back. The alternative is to refuse every earlier date, so that one wrong date would shut a
  sensor out until that date came.
- **Is a tie below the quorum a conflict?** Decided: yes. Two sensors that disagree are a conflict,
  whatever the quorum.
- **How far do the others have to move for a repeated reading to be frozen?** It depends on the unit
  and on the noise, so the caller says, in `Policy.movement`.
- **How many of the others have to move?** Decided: most of those that support the value. Two stuck
  sensors and a working one look just like two steady sensors and a drifting one, so the two win.

## Rules that must always hold
1. I get a value only when a quorum of fresh, trusted sensors overlaps, and it lies within the range
   of every sensor that is named as supporting it.
2. The value comes from the range on which the most of those sensors agree. If separate ranges have
   equal support, I'm told of the conflict, and no side is picked for me.
3. A sensor that was set aside has no say until it has given the required run of agreeing readings,
   all of them different.
4. Every sensor either supports the value or is left out with a reason, and never both.
5. A sensor that sticks, strays or falls silent is set aside. It's stuck after `stuck_limit` repeats
   at which most of the other supporters are more than `movement` from their nearest reading. If the
   others have only held still or come nearer to its value since it first read that value, none of
   its repeats is frozen.
6. No reading counts twice, however often I vote, and a reading that is refused changes nothing.

## Other rules
- Ranges include their ends, so two that only touch agree. The middle is rounded down to a millionth.
- A reading agrees if its range overlaps the fused range. It needn't hold the fused value.
- A sensor that has never given a reading isn't silent, and is trusted from its first.
- Silence is only noticed by a vote. A gap that falls between two votes costs nothing.
- A vote judges new readings against the sensors that were trusted when it began. Its verdict comes
  from those that are trusted when it ends, so a sensor supports the value, or loses its say, in the
  same vote that completes its run.
- Without a fused value, no reading is counted as disagreeing or frozen.
- Without a fused value, a sensor that is set aside is judged against the one best range of the
  fresh sensors that haven't stuck or strayed, if a quorum of fresh sensors overlaps it. If there is
  no such range, a new reading starts its run again.
- Readings that were replaced before a vote saw them aren't counted, but one with a different value
  still ends a frozen run.
- Those readings start a run again unless they all overlap the trails of a quorum of the sensors
  that gave the range. If fewer gave it, it takes every fresh sensor that overlaps it. A trail spans
  the range and a sensor's readings, starting with the one that was its latest at the last vote. So
  a swing that too few sensors were read in time to see does start a run again.
- Silence or a frozen reading starts a run again. A stuck sensor has to change its value before any
  of its readings can agree.
- Each other supporter's movement is first measured from its first supporting reading that is no
  older than the repeated value. Its later readings are compared with that one whatever their dates,
  even after the clock is set back.
- Coming nearer to a repeated value isn't movement. When a vote compares the repeat with a
  supporter's reading that is strictly nearer to the value than the one that it's measured from, the
  new reading takes that one's place, and the supporter hasn't moved in that vote. Otherwise it has
  moved if it's more than `movement` from the reading that it's measured from.
- Nearness is the distance between the two values, on either side, and tolerances play no part. On a
  tie the earlier reading stays.
- A repeat that isn't frozen neither adds to the frozen run nor ends it.
- A sensor that is both stuck and straying is called stuck. Falling silent replaces neither cause.
- If the clock is set back to before a sensor's latest reading, that reading isn't fresh, and an
  earlier-dated one may replace it, even one that was given before. That starts a run again. If none
  does, the reading is fresh again when the clock catches up, but isn't counted again.
