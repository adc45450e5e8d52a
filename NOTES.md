# Notes

## Open questions
- **Should the driver limit how much the radio transmits?** It's deaf while it does, so a host that sends without a pause never finds radar, and nothing says so. On the simulator, with 1,500-byte frames, a sample radar's burst was found every time at 30% airtime, 98% of the time at 50%, 45% at 70%, and never at 100%. SPEC.md sets no limit, so we leave it to the host. The alternative is for `send` to keep some of the time quiet, which caps the router's speed.
- **Should a ring that's full of noise count as not listening?** Each pattern remembers the last 64 pulses of its widths, so a radar is missed if more than that come between the first and last pulses that it needs. A device that sends 5,000 pulses a second of the sample cloud radar's width hides that radar, even from another part of the channel. The listening period still passes, and the radio transmits. The alternative is to start listening again, as for lost reports, which keeps such a house off the channel.
- **Can a radar change its frequency within a burst?** We assumed not, so the pulses of one detection all overlap the last one in frequency. One that hops around a channel is missed by a chip that reports frequencies, though it's found by one that doesn't. The alternative is to search without them, which lets more noise pass for radar.
- **May the radio announce a move on the channel where it found radar?** SPEC.md asks for an announcement, and also forbids transmitting during a lockout. We decided that a detection blocks the channel and stops data at once, that only announcements may follow until the move time is up, and that the lockout runs in full from then. For strict silence, set `announcements` to 0.
- **How does the driver know which part of a wide channel to give up?** SPEC.md names only widths and timestamps. We let a report also say which frequencies the pulse covered. If it doesn't, the whole channel is blocked, and the radio can't narrow.
- **What checks the spare?** We gave the chip a second receiver, which only listens and isn't deafened by the transmitter. Retuning one receiver discards that receiver's pulses, and not the other's.
- **What if a detection can't be saved?** It's saved before it's logged or announced, unless a retune is due, which then goes ahead of the remaining writes. A power cut during those few writes, or that retune, can lose all or part of it. So can a reset while the memory refuses writes, which the driver logs and retries. The channel then still needs a new listening period. The only cure is to lock out the channel in use after every reset, which we thought too harsh.
- **How slow may the memory be?** The rules give no time for a write, and one that has begun can't be stopped. We decided that `announcement_gap` has to cover one write and a retune. The move time has to cover that gap and the saving of the spare's radar, usually at most eight writes, since the main receiver's reports wait behind those. The driver can't check either, and is late but silent if they don't hold. The chip's queue also has to hold the reports that come during one detection's writes, or all listening starts again. On the simulator, eight writes overflow it at 5,000 pulses a second on each receiver. Reading reports between those writes would cure that, but would leave a detection unsaved for longer.

## Rules that must always hold
1. The radio never transmits on a channel before its listening period is complete.
2. The radio never transmits on a channel during its lockout.
3. A detection blocks every channel that it overlaps, even after a reset.
4. Pulses heard before a retune never count toward a detection afterward.
5. Radar that fits a pattern is found, even if our own transmissions hid some of its pulses, and the evidence is recorded. The first three open questions are about where that stops.
6. Once radar is found, the radio is off that channel within the move time.
7. The work for one pulse is bounded, however noisy the house is.

## Other rules
- A reset starts each saved lockout again in full, since no clock outlives it. A cell that's torn or unreadable counts as a lockout, and isn't written until that's over or radar is found there.
- A failed write is tried again within a second and then once a second, however often radar is detected. That waits during a move, or while there are reports to read.
- The move time runs from the pulse that completes a detection, and applies to a radio that was on the air. One that's waiting only moves if another channel is better.
- Listening during a lockout doesn't count, so a channel needs a whole listening period afterward.
- Listening counts only while it's unbroken. A channel that both receivers have left has to be checked again.
- If the chip drops reports, or gives one that's out of order or from the future, all listening starts again, even on the channel in use. A pulse from before a retune is out of order if the queue has been empty since. While reports come faster than they can be read, the radio is silent. If it was leaving radar when reports were lost, it leaves at once.
- Pulses are ignored on a channel with no part that's shared with radar. But a detection on a wider channel blocks the unshared parts that it overlaps.
- A long burst may be detected and logged more than once, and each time extends the lockout.
- Only the last 64 transmissions are remembered. A pulse that's missing from before those is excused.
- The radio goes to the channel that's ready soonest. Among those it prefers the home channel, then a wider one, then narrowing, then a lower one. It's never wider than the home channel.
- When a better channel becomes ready, the radio announces a move and goes there, and data flows meanwhile.
- A move's destination only changes if that saves more time than its announcements take. They then start again, after the last one's gap.
- The spare checks the quickest channel that's better than the one in use, or else the best that doesn't overlap it. It isn't retuned while the radio is leaving radar.
- With nowhere to go, the radio announces the channel where it will wait, which may be the one that it's on. A radio that wasn't on the air moves without announcing.
- Rules that share a channel with radar but have no patterns are refused.
