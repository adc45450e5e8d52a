# Notes

## Open questions
- May a radar close an unshared half of home? For now it may, while it's being traced. If pulses there were ignored, the half would seem clear, and each return to the whole channel would cost another lockout, against rule 13. So the radio uses the shared half instead.
- Is rule 13 worth the spare's checking in advance? For now it is. A spare that left home unwatched would let its lockout end under a lasting radar, and the radio could lose a listening period each time that it went back.

## Rules that must always hold
1. The radio never transmits on a channel before its listening period is complete.
2. The radio never transmits on a channel during its lockout.
3. A detection blocks every channel that it overlaps, even after a reset.
4. Pulses heard before a retune never count toward a detection afterward.
5. Radar that fits a pattern, steady or staggered, is found, even if our own transmissions hid some of its pulses, and the evidence is recorded. README.md's limits say where that stops.
6. Once radar is found, the radio is off that channel within the move time, whatever the memory does.
7. The work for one pulse is bounded, however noisy the house is.
8. However hard the host sends, no frame starts on a shared channel before the last one's pause is over.
9. Once the memory works, an unsaved detection is saved in about a second, moving or not.
10. A staggered detection is never a guess. Its evidence has enough pulses, two or more at every place, and they're all within twice the tolerance of the beats of one radar that the pattern allows.
11. Changing the home channel doesn't itself start listening again, and leaves every lockout as it was.
12. Once any move is over, the radio is no wider than its home channel. Nor is the spare, within a second of that or of a choice that needs no move.
13. A radar that keeps to one half of the home channel, and returns before each lockout is over, doesn't keep the router off the air beyond the first lockout and its listening.
14. Idle time never excuses a missing pulse. README.md's limits say where that stops.
15. A client that obeys the last announcement that it heard ends up on the radio's channel. README.md's limits say where that stops.

## Other rules
The owner has decided these, and README.md's limits say what they cost:
- Noise that fills a pattern's ring doesn't start listening again.
- A radar is taken to keep its frequency within a burst, so the pulses of one detection all overlap the last one in frequency.
- A detection blocks the channel and stops data at once, but announcements may go on until the move time is up. The lockout runs in full from then. For strict silence, set `announcements` to 0.
- A report may give the frequencies that its pulse covered. If it doesn't, the whole channel is blocked, and the radio can't narrow.
- A second receiver checks the spare. It only listens, and isn't deafened by the transmitter. Retuning one receiver discards that receiver's pulses, and not the other's.
- A detection's first writes come before it's logged or announced, unless a retune is due, which goes ahead of the remaining writes. A detection that isn't saved yet may be lost in a reset.
- `announcement_gap` has to cover one write and a retune. The move time has to cover that gap and the saving of the spare's radar. The chip's queue has to hold the reports that come during one detection's writes.
- A late choice of home still changes where a radio that's leaving radar goes, and never delays its leaving.

The rest:
- Idle time earns no credit toward a pause. A retune of the main receiver ends one. Announcements and retunes don't wait for a pause, and an announcement doesn't start or lengthen one.
- A reset starts each saved lockout again in full, since no clock outlives it. A cell that's torn or unreadable counts as a lockout, and isn't written until that's over or radar is found there.
- A failed write is tried again within a second and then once a second, moving or not.
- A detection also tries its refused cells again, unless a detection has already retried them in the last second. That goes for each cell by itself, and a cell's first write isn't a retry. The retry comes after the detection is logged, and one write serves if both kinds are waiting.
- Retries are made one cell at a time. Each waits for unread reports, unless the radio is silent, and for an announcement or a retune that would be due before it's over, if it took as long as the last one. A move puts off the first try at erasing a cell.
- The move time runs from the pulse that completes a detection, and applies to a radio that was on the air. One that's waiting only moves if another channel is better.
- Listening during a lockout doesn't count, so a channel needs a whole listening period afterward.
- Listening counts only while it's unbroken. A channel that both receivers have left has to be checked again.
- If the chip drops reports, or gives one that's out of order or from the future, all listening starts again, even on the channel in use. A pulse from before a retune is out of order if the queue has been empty since. While reports come faster than they can be read, the radio is silent. If it was leaving radar when reports were lost, it leaves at once.
- Pulses are ignored on a channel with no part that's shared with radar, unless it's locked out and a radar is being traced. But a detection on a wider channel blocks the unshared parts that it overlaps.
- A staggered train's pulses are each within the tolerance of the beats of a cycle that's fitted to them, and that cycle's beats are within the tolerance of an allowed radar's. A silent beat is excused by where the fitted cycle puts it.
- A staggered detection's intervals are measured from its pulses, so one may be a little outside the pattern's limits. Its train reaches as far back as the lost beats allow.
- A steady pattern's least difference is ignored.
- A long burst may be detected and logged more than once, and each time extends the lockout.
- Only the last 1,024 transmissions are remembered. A pulse that's missing from before those is excused.
- The radio goes to the channel that's ready soonest. Among those it prefers the home channel, then a wider one, then narrowing, then a lower one. It never picks one that's wider than the home channel.
- A radio that's wider than a new home moves to the best channel that's no wider, without waiting for the home to be ready.
- When a better channel becomes ready, the radio announces a move and goes there, and data flows meanwhile.
- A move's destination only changes if that saves more time than its announcements take, or if a new home makes another channel the best. They then start again, after the last one's gap.
- If that gap would last until the time that clients were last given, or until the radio has to leave radar, the first new announcement goes at once. Once that time has come, it waits for the gap after all.
- If a new home calls off a move and the radio stays, the new announcements name the channel that it's on, and there's no retune. That move lasts until its last announcement's gap is over.
- No choice of home keeps the radio on a channel with radar, or puts off its leaving. With nowhere to go, it's still retuned, even to the channel that it's on.
- The spare checks the quickest channel that's better than the one in use, or else the best that doesn't overlap it. With nothing to check it stays put, or goes to the home channel if it's wider than that. It isn't retuned while the radio is leaving radar, even to narrow it.
- A radar is traced while any part of home is locked out, if the chip may be unable to locate pulses. That's not done for a home that's 20 MHz wide or not shared, or if an unshared channel outside home is allowed.
- A chip counts as unable from its first pulse without frequencies until the next reset. One that has reported nothing since a reset does too, until one gap before home's lockout ends.
- While a radar is traced, the radio doesn't pick the whole of home. It waits out a lockout on all of the half that has its best channel, and narrows at the end. Until then, `state()` gives the time for the whole half.
- Meanwhile the spare takes the part of home whose lockout ends last, as wide as it can without overlapping the radio's channel.
- With nowhere to go, the radio announces the channel where it will wait, which may be the one that it's on. A radio that wasn't on the air moves without announcing.
- Rules that share a channel with radar but have no patterns are refused.
