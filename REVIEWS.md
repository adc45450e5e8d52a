# Reviews
Each review describes the commit that it names. Bugs 1 to 3 and the hum after a batch of frames have since been fixed.

## 2027-01-09, at 8dd2e22
I found two bugs, both with callers on the simulator that aren't committed. "A storm" below is eight 1,000 ns pulses, 1,000 µs apart, at 5276–5284 MHz unless I say otherwise.

These showed nothing wrong:
- 6,000 random days with random allowances, listening periods and numbers of announcements, an owner who keeps choosing, and radar on half of them. The referee saw no foul, no poll spun, and the radio always got home.
- 100,000 draws of a train built from a known radar, for random patterns of one to three intervals, with noise. They were exact with the fewest pulses, or whole with half the tolerance of jitter, and often at the pattern's limits. None was missed.
- Choices during and after radar, 0, 1 and 20 announcements, a gap of 0 s, and an endless lockout and move time.

### Bugs
**1. After a narrower home is chosen, the spare can stay on the old wide channel, and radar then costs 20 minutes off the air.**
- *Input:* The sample rules, but allowing only 36/80 (0 s of listening) and 52/80 (45 s). The board has `can_locate_pulses = false`. Start with 36/160 as home, and choose 52/80 at 100 s. A storm starts at 200 s.
- *Right answer:* Only 52/80 is locked out, and the radio is sending on 36/80 by 201 s. That's what a driver that's started with 52/80 does. The ticket says that the driver "chooses its channel and its spare as today, by the new home", and such a driver's spare is never wider than home.
- *What it did:* At 199 s, `spare()` was still 36/160. The spare's detection covered 5170–5330 MHz, so 36/80 was locked out too, and no frame was taken until 1,402 s.
- The same outage follows a storm at 5196–5204 MHz, which is outside the new home and on a channel that isn't shared. The driver that's started with 52/80 stays on the air through that.

**2. A choice after a move's last announcement leaves every client behind.**
- *Input:* The sample rules, with 52/80 as home. Choose 100/80 at 100 s, and 52/80 at 100.25 s.
- *Right answer:* A client that obeys its notices ends up on the radio's channel. The ticket says that "no client is left behind", and hardware.stet says that a `Notice` tells clients that the router "will be on the channel `to` from `at`".
- *What it did:* Three notices named 100/80 from 100.300002 s. The first that named 52/80 went out on 52/80 at 100.300006 s, when those clients had gone. The radio stayed on 52/80.
- Each second choice that I tried from 100.205 s to 100.295 s did this, which is a third of the move. With one announcement, a second choice just 1 ms after the first did.
- One choice is enough if the radio is already moving, even with most of the move time left. With a storm at 100 s and a choice of 36/20 at 100.25 s, the clients went to 100/80 and the radio to 36/20.
- It also happens with no second choice, if a storm on the destination (5510–5530 MHz) starts at 100.243 s.
- The driver does keep to the ticket's "after the last one's gap". That and "no client is left behind" conflict here, so the owner may have to say which gives way.

### For the owner to decide
README.md or NOTES.md names each of these gaps. I tried them, and they could hurt a user.
- **Frames in step with a radar hide more than README.md's averages suggest.** During a download at 40%, a 1,000 µs storm radar was found in 313 of 500 bursts with 350-byte frames, and a 3,127 µs cloud radar in 294 with 1,200-byte frames. Hail at 1,000 and 1,130 µs was found in 107 with 802-byte frames. With 9,000-byte frames, a 200 µs wind radar was found in 365.
- **A late choice while leaving radar isn't announced** (NOTES.md's open question). With 20 announcements, a storm at 100 s and a choice of 36/20 at 101.85 s, all 19 notices named 100/80, and the radio went to 36/20.
- **Listening by the two receivers isn't added up.** With the radio on the air on 116/80 and the spare finished with 100/80, choosing 100/160 took another 481 s.
- **A choice that's taken back can cost all the listening so far.** Choosing 116/80 at 100 s, 52/80 at 400 s and 116/80 at 401 s got there at 882 s, and not 581 s. Going from 116/80 to 116/40 for one second cost 527 s.
- **A full ring or a hopping radar isn't noticed.** A device at 5320 MHz with about 5,000 pulses a second of the cloud radar's width hid that radar on channel 56 through the listening period, and the radio then sent over it. A storm radar that hopped among four frequencies was missed by a chip that locates pulses.
- **A fast household rhythm locks a channel out.** A pulse every 350 µs of hail's width was always taken for radar. So was one every 100, 300 or 500 µs of the storm radar's width, though README.md only warns of this for staggered patterns.
- **A reset while the memory refuses writes loses the lockout.** The radio was sending on the radar's channel 47 s after the reset.
- **A slow memory or a late host means leaving late, unannounced.** With 600 ms writes, the radio left 2.4 s after radar across 52/80. A host that slept for 4 s left after 3 s.

## 2027-01-09, at 3a709ee
A second review of the same code, looking where the first didn't: radars that stay for hours, noise that meets traffic, and the evidence. I found one more bug, with callers on the simulator that aren't committed. The two bugs above are still open.

These showed nothing wrong:
- About 3,000 three-hour days with random allowances and up to three radars that keep coming back. A chip that locates pulses never left the radio off the air for long while a channel was clear. With either chip, all 1,870 moves from the air were announced.
- About 3,000 random days with no choice of home, against the code from before that ticket (27580de). Their events and states were identical. They had resets, a failing memory, a host that hangs, and clocks ten years old.
- 20,000 whole bursts of a second radar on a move's destination, timed around the retune. The radio was never left sending on one.
- 50,000 exact bursts during downloads. Each staggered one that was found had the right intervals. Twelve steady ones were logged with a wrong interval. In those that I looked at, it was 1.5 times the true one, which also fits the pulses that were heard.
- A host that only calls `send`, and about 6,000 kinds of clumped noise. The slowest took 0.3 ms a pulse during a download, a little over the 200 µs that README.md gives as the worst that was found.

### Bugs
**3. A radar that keeps coming back holds the router off the air for good, though the radio is on a channel that isn't shared with radar.**
- *Input:* The sample rules, but allowing only 36/80 (0 s of listening) and 52/80 (45 s). The board has `can_locate_pulses = false`. Start with 36/160 as home, and never change it. From 100 s, a storm at 5276–5284 MHz comes again after each pause of 30 s, as from a weather radar that turns.
- *Right answer:* The first detection locks out all of 36/160 until 1,302 s, as NOTES.md says. After that, the radio should be sending on 36/80, which the radar never touches. With 52/80 or 36/80 as home, the same chip and radar, it took every frame for 24 hours. A weather radar doesn't go away, and no owner would want a wider home to mean no service at all.
- *What it did:* From 101 s I offered a frame every 100 ms for 24 hours, and none was taken. The radio waited on 36/80 and detected nothing. The spare stayed on 36/160 throughout, and each of its 2,879 detections extended the lockout of 36/80. `state()` kept promising an end about 20 minutes away.
- A reset didn't help, and one storm every 15 minutes is enough. It also happens with only 100/80 and 116/80 allowed, 100/160 as home, and the storm at 5596–5604 MHz. With 116/80 as home, that router sent all day on 100/80.
- Each step keeps to a line of NOTES.md, on the spare's choice or on what a detection blocks, so the cure may change one of those lines. Neither NOTES.md nor README.md warns of the result. Unlike bug 1, this needs no call of `set_home`.

### For the owner to decide
README.md or NOTES.md names each of these rules, and the first review didn't list them. All use the sample rules.
- **Forgetting all but 64 transmissions turns a mains hum into radar.** The forgotten time is all excused, even where the radio was idle. A 20 µs pulse every 10 ms at 5276–5284 MHz is ignored by an idle radio. One batch of 64 50-byte frames gave no detection at any of 200 phases, and a batch of 65 gave one at 60 of them, as cloud radar with 7 pulses and 12 missed. With a stream of frames of 40 to 120 bytes, all 20 routers locked the channel out within 5 s, and so they did for a pulse every 8,333 µs.
- **Any download lets a slow rhythm pass for radar,** since hidden beats are excused. A pulse every 2 ms of the storm radar's width was taken for it within half a second by all 20 routers, with 1,500-byte frames or mixed ones. Hail's width at a steady 1,000 µs, which an idle radio ignores, was taken for hail within about 3 s with frames of 40 to 1,500 bytes. README.md only warns of rhythms that are faster than a pattern.
- **One stall of 60 ms can drop every client and cost nine minutes.** The radio was on the air on 116/80, with 5,000 pulses a second of noise on the spare's channel only. The queue overflowed, the radio went to 36/20 with no announcement, and it was home 527 s later.
- **A memory that can't be read at the start closes the whole band.** The first frame went out at 1,202 s, even though 36/20 isn't shared with radar.
- **`send` takes frames that are long enough to hide a burst.** During a download of 11,454-byte frames, a 200 µs wind radar was found in 355 of 500 bursts.
