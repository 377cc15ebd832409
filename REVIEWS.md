# Reviews

## 2027-01-07, at 22edc11: no bug found

### What I tried
- Added the package to a new program, and ran both of README.md's examples and the demo.
- Compared every verdict, refusal and sampled count with a second model, which I wrote in Python
  after reading NOTES.md and the code. That was 4,000 random histories and 1.4 million calls, with
  many ties, repeated votes, a clock that is set back, servicing and corrections. Nothing differed.
- Tried both limits of a `Quantity`, a correction and a `Moment`, the largest and smallest policy,
  and empty and odd names. Nothing panicked.
- Timed 3 to 2,000 sensors that were steady, moving or all apart. A round took at most 0.7 ms for
  100 and 260 ms for 2,000, including my caller's input and output.
- Tried the gaps that README.md and NOTES.md name.

### For the owner to decide
Each of these follows NOTES.md, so I don't call it a bug, but it could hurt. I've left out the limits
that you accepted in earlier tickets. The notation and the policy are those of TICKET.md's cases.

1. **One wild reading lets a stuck sensor return on the value that it stuck at.** (20, 20, 20),
   (20, 20.3, 20.3), (20, 20.6, 20.6), (20, 20.9, 20.9), so a is stuck and the value is 20.9. Then
   (85, 20.9, 20.9) once, and (20, 20.9, 20.9) three times. Sensor a is trusted again, and the value
   is 20.45 on the range 20.4 to 20.5. It's the same 100 rounds later. Should going back to the stuck
   value count as a change?
2. **A sound sensor that delivers its readings in batches can't return while the tank keeps rising.**
   Use a `max_age` of 15 seconds. (20, 20, 20), and take c out and put it back. The tank rises 0.2 a
   second. Record a and b and vote each second, and record c's last ten readings every tenth second.
   Each is exact, fresh and rightly dated, but after 600 seconds c still needs 2. If just the last of
   each ten is recorded, it returns after 30. Should a replaced reading be compared with where the
   others were at its own date?
3. **A correction can turn catching up into movement.** (20, 19.2, 19.2), correct b and c by 0.7,
   and (20, 19.5, 19.5) three times. As corrected, b and c went from 19.2 to 20.2, which is nearer to
   20. But a is stuck, and stays so while the tank is steady, since their first readings are now
   viewed as 19.9. It's the same if they moved before the correction: (20, 19.2, 19.2),
   (–, 19.6, 19.6), correct a by -0.7, and (20, 19.6, 19.6) three times. Without the correction,
   neither has a frozen reading. This belongs with the open question in NOTES.md, whose rule 5
   doesn't mention the exception.
4. **A correction can also hide a sensor that has nearly been found stuck.** (20, 20, 20),
   (20, 20.3, 20.3), (20, 20.6, 20.6), and correct a by 0.6. After (20, 20.6, 20.6) 100 times, a
   still has 2 frozen readings and supports the value. It agrees until the tank moves again.
5. **A sensor that strayed can make up the quorum for one wrong sensor.** (20, 20, 29) three times,
   six rounds with no readings, and (29, –, 29) three times. The value is 29 from a and c. Then
   (29, 20, 29) three times, and b, which is right, has strayed. It takes two faults. In place of the
   silence, taking b out and replacing a does the same, though README.md's warning speaks of
   replacing a whole quorum.
6. **A clock that steps back a millisecond between the readings and the vote silences every
   sensor.** That vote and the next two give no quorum.

## 2027-01-07, at 5e737e1: one bug found

### Bug: a program that votes can't be released
**Input.** Follow README.md in a new program, with PACKAGE as this folder:

```sh
stet new app tool && cd app
rm -r src/main.tests src/rules.stet test
stet add PACKAGE local/sensorvote
# Put README.md's first example in src/main.stet, and then:
stet release
```

**Right answer.** It writes out/main. SPEC.md asks for a package that other programs import, a
release is how they ship, and this is README.md's own example, with no claims of its own.

**What it did.** It built nothing, and exited with 1:

```text
release: FAILED: 2 claims aren't proved (deps/local.sensorvote/proofs/overlap.stet:6, deps/local.sensorvote/sensor.stet:234).
```

- The caller's `stet prove` fails too, with or without `--thorough`.
- Every caller that I tried which calls `vote` failed: both examples, a copy of the demo, one that
  only calls `new` and `vote`, and a JavaScript library. One that only calls `new` and `health` is
  released. The line in sensor.stet is 185 for some callers.
- The caller's `stet run`, `stet build` and `stet prove deps` all pass. So do `stet prove --thorough`,
  `stet release` and `stet release demo/main.stet` in this folder, so the gate doesn't see it.

### What else I tried
None of this found a bug.
- Changed one thing at a time in 1,500 random histories, and compared the verdicts and final counts:
  the order of the sensors or of their readings, the sign, scale and zero of the values, the scale
  and start of time, every vote or reading given twice, a bias that a correction cancels, and a spare
  sensor that is out of service.
- Simulated 6,300 tanks of known temperature, with 2 to 5 sensors, and one of them sound, stuck,
  offset, drifting, wild or silent. With three or more, no sound one was ever set aside.
- Compared the native build with the development, JavaScript and WebAssembly ones.
- Ran 10 million rounds while sensors were removed and added, and memory stayed at 13 MB. With 2,000
  steady sensors it's 305 MB, or 1.2 GB if their names are 245 bytes long.
- Converted floats as README.md says, and voted on a copy of a voter.

### For the owner to decide
As before, these follow NOTES.md but could hurt, and the notation and policy are TICKET.md's.

7. **One sensor that drifts during a calibration can lock out both of the right ones.** (20, 20, 20),
   take c out, (20, 20.3, –), (20, 20.6, –), (20, 20.9, –). Sensor b alone is "most of the others", so
   a, which is right, is stuck. Put c back, and raise the tank 0.1 a round, with a and c exact and b
   2 high. All 3,600 votes give no quorum, and b is the only one trusted, with a clean record. It's
   the same if c was only silent. Taking b out or replacing a ends it, but the verdict points away
   from b. You accepted each of these rules, but together they need just one fault. Should one other
   sensor be enough to get a sensor called stuck?
8. **The order of polling can hide a stuck sensor.** (20, 20, 20), and (20, 20.9, 20.9) 100 times. If
   a's readings are dated with the others', or a millisecond before, a is stuck and the value is 20.9.
   If they're dated a millisecond after, a has no frozen reading and the value is 20.45, since b's and
   c's readings of 20 are too old to measure from.
9. **A dead sensor whose last digit flickers is never called stuck.** (20, 20, 20),
   (20.01, 20.3, 20.3), (20, 20.6, 20.6), and then b and c read 20.9 for 100 rounds while a goes
   between 20.01 and 20. It has no frozen reading, and holds the value at about 20.45. Should a change
   of value have a least size?
10. **Two sensors that return together can end the value.** With a fourth sensor, (20, 20, 20, 20),
    and take c and d out and put them back. (20, 20, 19.2, 20.8) gives 20 twice. Both overlap the fused
    range, so both return in the third round, and from then on it's a conflict with nobody blamed.
