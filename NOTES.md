# Notes

## Rules that must always hold
1. The radio never transmits on a channel before its listening period is complete.
2. The radio never transmits on a channel during its lockout.
3. A detection blocks every channel that it overlaps, even after a reset.
4. Pulses heard before a retune never count toward a detection afterward.
5. Radar that fits a pattern, steady or staggered, is found, even if our own transmissions hid some of its pulses, and the evidence is recorded. README.md's limits say where that stops.
6. Once radar is found, the radio is off that channel within the move time, whatever the memory does.
7. The work for one pulse is bounded, however noisy the house is.
8. However hard the host sends, no frame starts on a shared channel before the last one's pause is over.
9. Once the memory works, an unsaved detection is saved in about a second, moving or not.
10. A staggered detection is never a guess. Its evidence has enough pulses, two or more at every place, and they're all within twice the tolerance of the beats of one radar that the pattern allows.
11. Changing the home channel doesn't itself start listening again, and leaves every lockout as it was.
12. Once any move is over, the radio is no wider than its home channel. Nor is the spare, within a second of that or of a choice that needs no move.
13. A radar that keeps to one half of the home channel, and returns before each lockout is over, doesn't keep the router off the air beyond the first lockout and its listening.
14. Idle time never excuses a missing pulse. README.md's limits say where that stops.
15. A client that obeys the last announcement that it heard ends up on the radio's channel. README.md's limits say where that stops.

## Other rules
These are the ones that neither SPEC.md nor README.md gives.

### Starting and listening
- Rules that share a channel with radar but have no patterns are refused.
- The spare only listens, and isn't deafened by the transmitter. Retuning one receiver discards that receiver's pulses, and not the other's.
- Listening counts only while it's unbroken. So a channel that both receivers have left has to be checked again.
- If the chip drops reports, or gives one that's out of order or from the future, all listening starts again, even on the channel in use, and a radio that was leaving radar leaves at once. A pulse from before a retune is out of order if the queue has been empty since.
- Pulses are ignored on a channel with no part that's shared with radar, unless it's locked out and a radar is being traced. So a traced radar may close an unshared half of home, and the radio then uses the shared half. A detection on a wider channel always blocks the unshared parts that it overlaps.
- Idle time earns no credit toward a pause.

### Detections
- The move time runs from the pulse that completes a detection, and applies to a radio that was on the air.
- The pulses of one detection all overlap the last one in frequency.
- A long burst may be detected and logged more than once, and each time extends the lockout.
- A steady pattern's least difference is ignored.
- A staggered train's pulses are each within the tolerance of the beats of a cycle that's fitted to them, and that cycle's beats are within the tolerance of an allowed radar's. A silent beat is excused by where the fitted cycle puts it, and the train reaches as far back as the lost beats allow.
- A staggered detection's intervals are measured from its pulses, so one may be a little outside the pattern's limits.

### Saving lockouts
- A detection's first writes come before it's logged or announced, unless a retune is due, which goes ahead of the remaining writes.
- A cell that's torn or unreadable at the start isn't written until its lockout is over, or radar is found there.
- A detection's retry of a refused cell comes after the detection is logged, and one write serves if the retry of each second is waiting too. The limit of one a second goes for each cell by itself, and a cell's first write doesn't count toward it.
- Retries are made one cell at a time. Each waits for an announcement or a retune that would be due before it's over, if it took as long as the last one. A move puts off the first try at erasing a cell.

### Choosing channels
- The radio goes to the channel that's ready soonest, of those that are no wider than home. In a tie it prefers home, then a wider one, then narrowing, then a lower one. It doesn't leave its own channel for one that's no sooner or better, unless it has to.
- A radio that's wider than a new home moves without waiting for the home to be ready. Data flows while a move is announced, unless the radio is leaving radar.
- With nowhere to go, a radio that's leaving radar announces the channel where it will wait, and is retuned even if that's the one that it's on. No choice of home prevents that or puts it off, though a late one still changes where it goes.
- A move's destination only changes if that saves more time than its announcements take, or if a new home makes another channel the best.
- The announcements then start again, after the last one's gap. If that gap would last until the time that clients were last given, or until the radio has to leave radar, the first goes at once, unless that time has already come.
- If a new home calls off a move and the radio stays, the new announcements name the channel that it's on, and there's no retune. `state()` is `:moving` until its last announcement's gap is over.
- The spare checks the quickest channel that's better than the one in use, or else the best that doesn't overlap it. With nothing to check it stays put, or goes to the home channel if it's wider than that. It isn't retuned while the radio is leaving radar, even to narrow it.

### Tracing
- A lockout of any part of home is enough to start tracing, unless home is 20 MHz wide or has no shared part.
- A chip counts as unable to locate pulses from its first pulse without frequencies until the next reset. One that has reported nothing since a reset does too, until one gap before home's lockout ends.
- While tracing, the radio doesn't pick the whole of home. It waits out a lockout on all of the half that has its best channel, and narrows at the end. Until then, `state()` gives the time for the whole half.
- The spare takes the part of home whose lockout ends last, as wide as it can without overlapping the radio's channel. Rule 13 comes before its checking in advance.
