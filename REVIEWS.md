# Reviews

## 2027-01-07, at 22edc11: no bug found

### What I tried
- Added the package to a new program, and ran both of README.md's examples and the demo.
- Compared every verdict, refusal and sampled count with a second model, which I wrote in Python
  after reading NOTES.md and the code. That was 4,000 random histories and 1.4 million calls, with
  many ties, repeated votes, a clock that is set back, servicing and corrections. Nothing differed.
- Tried both limits of a `Quantity`, a correction and a `Moment`, the largest and smallest policy,
  and empty and odd names. Nothing panicked.
- Timed 3 to 2,000 sensors that were steady, moving or all apart. A round took at most 0.7 ms for
  100 and 260 ms for 2,000, including my caller's input and output.
- Tried the gaps that README.md and NOTES.md name.

### For the owner to decide
Each of these follows NOTES.md, so I don't call it a bug, but it could hurt. I've left out the limits
that you accepted in earlier tickets. The notation and the policy are those of TICKET.md's cases.

1. **One wild reading lets a stuck sensor return on the value that it stuck at.** (20, 20, 20),
   (20, 20.3, 20.3), (20, 20.6, 20.6), (20, 20.9, 20.9), so a is stuck and the value is 20.9. Then
   (85, 20.9, 20.9) once, and (20, 20.9, 20.9) three times. Sensor a is trusted again, and the value
   is 20.45 on the range 20.4 to 20.5. It's the same 100 rounds later. Should going back to the stuck
   value count as a change?
2. **A sound sensor that delivers its readings in batches can't return while the tank keeps rising.**
   Use a `max_age` of 15 seconds. (20, 20, 20), and take c out and put it back. The tank rises 0.2 a
   second. Record a and b and vote each second, and record c's last ten readings every tenth second.
   Each is exact, fresh and rightly dated, but after 600 seconds c still needs 2. If just the last of
   each ten is recorded, it returns after 30. Should a replaced reading be compared with where the
   others were at its own date?
3. **A correction can turn catching up into movement.** (20, 19.2, 19.2), correct b and c by 0.7,
   and (20, 19.5, 19.5) three times. As corrected, b and c went from 19.2 to 20.2, which is nearer to
   20. But a is stuck, and stays so while the tank is steady, since their first readings are now
   viewed as 19.9. It's the same if they moved before the correction: (20, 19.2, 19.2),
   (–, 19.6, 19.6), correct a by -0.7, and (20, 19.6, 19.6) three times. Without the correction,
   neither has a frozen reading. This belongs with the open question in NOTES.md, whose rule 5
   doesn't mention the exception.
4. **A correction can also hide a sensor that has nearly been found stuck.** (20, 20, 20),
   (20, 20.3, 20.3), (20, 20.6, 20.6), and correct a by 0.6. After (20, 20.6, 20.6) 100 times, a
   still has 2 frozen readings and supports the value. It agrees until the tank moves again.
5. **A sensor that strayed can make up the quorum for one wrong sensor.** (20, 20, 29) three times,
   six rounds with no readings, and (29, –, 29) three times. The value is 29 from a and c. Then
   (29, 20, 29) three times, and b, which is right, has strayed. It takes two faults. In place of the
   silence, taking b out and replacing a does the same, though README.md's warning speaks of
   replacing a whole quorum.
6. **A clock that steps back a millisecond between the readings and the vote silences every
   sensor.** That vote and the next two give no quorum.
