# Notes

## Open questions
- **May the radio announce a move on the channel where it found radar?** SPEC.md asks for an announcement, and also forbids transmitting during a lockout. We decided that a detection blocks the channel and stops data at once, that only announcements may follow until the move time is up, and that the lockout runs in full from then. For strict silence, set `announcements` to 0.
- **How does the driver know which part of a wide channel to give up?** SPEC.md names only widths and timestamps. We let a report also say which frequencies the pulse covered. If it doesn't, the whole channel is blocked, and the radio can't narrow.
- **What checks the spare?** We gave the chip a second receiver, which only listens and isn't deafened by the transmitter. Retuning one receiver discards that receiver's pulses, and not the other's.

## Rules that must always hold
1. The radio never transmits on a channel before its listening period is complete.
2. The radio never transmits on a channel during its lockout.
3. A detection blocks every channel that it overlaps, even after a reset.
4. Pulses heard before a retune never count toward a detection afterward.
5. Radar that fits a pattern is found, even if our own transmissions hid some of its pulses, and the evidence is recorded.
6. Once radar is found, the radio is off that channel within the move time.
7. The work for one pulse is bounded, however noisy the house is.
