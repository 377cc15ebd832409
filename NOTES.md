# Notes

## Open questions about the spec
- **How does a sensor return when too few trusted ones are left to give a value?** After a power cut
  all of them are set aside, so there is no fused value to agree with. Decided: sensors that only
  fell silent may confirm one another. One that stuck or strayed can't outweigh one that didn't.
- **Is a tie below the quorum a conflict?** Decided: yes. Two sensors that disagree are a conflict,
  whatever the quorum.
- **How far do the others have to move for a repeated reading to be frozen?** It depends on the unit
  and on the noise, so the caller says, in `Policy.movement`.

## Rules that must always hold
1. I get a value only when a quorum of fresh, trusted sensors overlaps, and it lies within the range
   of every sensor that is named as supporting it.
2. The value comes from the range on which the most of those sensors agree. If separate ranges have
   equal support, I'm told of the conflict, and no side is picked for me.
3. A sensor that was set aside has no say until it has given the required run of agreeing readings.
4. Every sensor either supports the value or is left out with a reason, and never both.
5. A sensor that sticks, strays or falls silent is set aside. One that is steady while the others are
   steady is not.
6. No reading counts twice, however often I vote, and a reading that is refused changes nothing.
