# radar
This package is a wireless router's driver for the 5 GHz channels that it shares with weather radar. It listens before it transmits, and searches the pulses that its chip reports for the manufacturer's radar patterns. When it finds one, it records the evidence, tells the router's clients, and moves the radio out of the way. A second receiver checks another channel in advance, so most moves cost no wait.

The sample patterns and waiting times are invented, and the chip is simulated.

## Run it
In this folder, `stet run demo/main.stet` prints half an hour in a router's life.

To use the driver yourself, run `stet add DIR home/radar` in your project, where DIR is this folder. Save this program as src/main.stet, and run `stet run src/main.stet`:

```stet
import home/radar { Driver }
import home/radar/band { Channel, Span }
import home/radar/hardware { Chip, Logbook, Nvram }
import home/radar/samples
import home/radar/simulator { Board, Rhythm, World }

// The router's main loop. A report from the chip ends its sleep early.
fn run_until(edit driver: Driver, end: Duration) {
  while Chip.now() < end {
    World.sleep_until(min(end, driver.next_poll()))
    driver.poll()
  }
}

fn main() {
  home = Channel.numbered(52, :mhz80) else panic("52 starts an 80 MHz channel")
  with Chip, Nvram, Logbook, World = Board.new(1) {
    var driver = Driver.start(samples.manufacturer, home)
    run_until(edit driver, 100s)
    if driver.send("hello") { Console.print("sent on {driver.channel()}") }

    // A storm radar turns up on the home channel.
    span = Span { low_mhz: 5276, high_mhz: 5284 }
    World.add(:rhythm(Rhythm { span, width_ns: 1000, interval: 1ms, pulses: 8 }), 1ms)
    run_until(edit driver, 101s)
    if driver.send("hello") { Console.print("sent on {driver.channel()}") }
  }
}
```

It prints these lines, in which `52/80` is the 80 MHz channel that starts at number 52:

    sent on 52/80
    sent on 100/80

On a real router, write your own `Rules` (rules.stet), and provide the three ports of hardware.stet in place of the board. A `Pattern`, a `Channel`, a wait or an `airtime_percent` that breaks its limits is refused at run time, when it's made.

| Call | What it does |
|-|-|
| `Driver.start(rules, home)` | It takes charge of the chip, and reads what the driver has saved. Call it after each reset. |
| `poll()` | It reads reports and does what's due. Call it when the chip has a report, and at `next_poll()`. |
| `send(frame)` | It transmits a frame, or returns false if the radio is pausing or has to be silent. Either way, it polls. |
| `next_send()` | It says when the pause after the last frame ends. With no pause running, that's no later than now. |
| `set_home(channel)` | It changes the home channel while the driver runs. |
| `state()`, `home()`, `channel()`, `spare()`, `lockout_end(channel)` | These say what's going on. |

## How it works
NOTES.md has the finer rules.

**Listening.** The *home* channel is the one that the owner picked. The radio uses it whenever it can, and never picks a wider one. Before it transmits on a channel that's shared with radar, it needs a *listening period* there. The second receiver, the *spare*, does that listening in advance.

**Finding radar.** A radar sends a *burst* of pulses, and the times at which they're due are its *beats*. Enough pulses on the beats of a pattern make a *train*, and that's a *detection*, which goes to your `Logbook`. The radio can't hear while it transmits, so a silent beat is excused if a transmission could have hidden the pattern's widest pulse there, within its tolerance. Any other silent beat is *lost*.

**Leaving.** A detection on the radio's channel stops its data at once. The radio announces a move, with a *gap* after each announcement, and has to be gone within the *move time*. Its *last call* is the latest time to start retuning, which is one gap before that's up. For strict silence, set `announcements` to 0.

**Lockouts.** A detection closes every channel that it overlaps, for the move time and then a whole *lockout*. The driver saves that in a memory that outlives a reset, which has one byte, or *cell*, for each 20 MHz.

**Pauses.** On a channel with any shared part, each frame is followed by a pause for listening. It lasts the frame's duration times (100 − `airtime_percent`) / `airtime_percent`, rounded up. Your `Rules` give `airtime_percent`, from 1 to 100, or leave it at 40. A host can sleep until `next_send()`, so long as it still polls. `state()` doesn't change for a pause, and `next_send()` says nothing of the other reasons for silence.

**Changing home.** `set_home` fails with `:not_allowed` for a channel that the rules don't allow. After a change, `next_poll()` has already come, so wake your main loop. Data flows on the best channel that's ready until the new home is. The driver doesn't save the choice, so save it yourself and give it to `Driver.start` after a reset.

**Tracing.** If the chip can't *locate* a pulse, by giving its frequencies, a detection locks out all of the channel where it was heard. So while home has a lockout, the driver *traces* the radar: its receivers listen to home's halves apart, and only the half with the radar is locked out again. The radio uses the other half, or a channel outside home, until the radar has stayed away for a whole lockout. There's no tracing if the rules allow an unshared channel outside home, as the samples do.

**Staggered radar.** A *steady* radar has one interval. A *staggered* one takes turns among two or three, in a fixed order called its *cycle*, and a beat's *place* is its position in that. Give its pattern `intervals` and `least_difference_us`, as samples.stet does for hail and rain. It has to need three pulses for each interval, its least difference has to be more than ten times its tolerance, and its range needs room for intervals that far apart. The intervals may come in any order, and a burst may start at any place. A detection's `intervals_us()` lists them in the order of time, ending with its `interval_us`. To simulate such a radar, put its other intervals in a `Rhythm`'s `stagger`.

## Limits
### What can hide a radar
- **Noise can crowd it out.** Each pattern remembers the last 64 pulses of its widths, so a radar is missed if more than that come between the first and last pulses that it needs. A device that sends 5,000 pulses a second of the sample cloud radar's width hides that radar, even from another part of the channel. The listening period still passes.
- **It may hop.** A radar that changes its frequency within a burst is missed by a chip that locates pulses, though it's found by one that doesn't.
- **The pauses may be too short.** The sample radars start to be missed at an `airtime_percent` of about 50. At 100 there's no pause, so a busy radio finds none.
- **One frame can cover a burst,** since `send` takes a frame of any length. Keep frames well short of your shortest burst, which is about 6 ms for the sample radars.
- **Frames can fall in step with it.** In a *download*, the host sends as fast as the pauses allow. At 40%, 350-byte frames let a storm radar at 1,000 µs be found in only 120 of 200 bursts. A staggered radar is also missed while frames keep hiding one of its places, so 802-byte frames let hail at 1,000 and 1,130 µs be found in only 42 of 200. Averages hide those cases. Over all of a radar's intervals, with frames of one size from 0 to 4,000 bytes, at least 92% of each steady sample's bursts were found, 93% of hail's and 86% of rain's. With 1,500-byte frames, all 4,000 of hail's and of rain's were.
- **A staggered train may both jitter and miss beats.** It then isn't certain to be found, though 2 µs of jitter made no difference to those rates. If our frames hid every pair of neighbouring pulses for one interval, the evidence can have that wrong by more than the tolerance.

### What can pass for radar
Each of these needs a pattern's width, and locks the channel out as a real radar would.
- **A fast rhythm can hold a train among its pulses.** The storm radar's width every 500 µs is taken for a storm, and hail's width every 350 µs is taken for hail.
- **A slow rhythm can pass during an unbroken download,** since our frames then hide the beats that it lacks. The storm radar's width every 2 ms is taken for a storm within seconds. A mains hum of 20 µs every 10 ms is taken for the cloud radar now and then, and within a second if the frames fall in step with it, as 350-byte ones do. An idle radio ignores both.
- **Forgotten transmissions can help a slow rhythm too.** The driver remembers the last 1,024, and excuses every beat from before those, even in idle time. With the sample rules on the simulator, at most about 530 fit in a burst. With longer bursts, a higher `airtime_percent` or a quicker chip, more than 1,024 may.

### Where tracing stops
- Only home is traced, and no finer than its halves. With no other channel, a radar that reaches both halves keeps the router off the air for as long as it keeps coming back, even if a quarter is clear. So does a radar on a 20 MHz home.
- A radar that stays away for longer than a lockout is taken to have stopped, and its return can cost another whole lockout.
- A spare that's watching home isn't checking another channel. So the radio doesn't step up to a wider one outside home, and a second radar can cost a listening period. After a reset, that goes for any chip until it has located a pulse.
- If the first channel to be ready is unshared and less than half of home, the radio has to narrow to it as the lockout ends. That takes one retune, which is 2 ms on the simulator.

### When a client has to search for the router
- **A change of destination may be too late to announce.** Before the time that clients were last given, the driver has to be polled, and to have saved any radar that caused the change. Saving takes 3 ms a cell on the simulator. The radio still goes by a later change, but announces it on the channel that the clients have left. While it's leaving radar, a new home gets only the announcements that fit.
- **A silent radio announces nothing,** even if it moves. That's so while it waits for a lockout or a listening period, after a reset, lost reports or a poll that's too late, during a flood of reports, and with `announcements` at 0.
- **A `move_time` of less than two gaps** lets radar make the radio leave before the time that it gave, and it may move again before the clients arrive.

### When a detection can be lost
A reset loses whatever part of a detection isn't saved yet, and the channel then needs only a new listening period. That can happen during its first few writes, or during a retune that was due and went ahead of them. It can also happen while the memory refuses writes, and for about a second after it recovers. The driver retries once a second, moving or not, and at most once a second more for new detections. Each refusal goes to your `Logbook`.

### What the waits and the chip's queue have to cover
The driver can't check these, and can't stop a write that has begun. If a wait is too short, or you poll late, the radio leaves late, but is silent.
- `announcement_gap` has to cover one write or one announcement, and then a retune. A memory that's slower than the gap isn't retried during a move.
- It also has to cover the searches for a few batches of 64 reports. That's milliseconds with the sample rules, but can be most of a second with the hardest staggered pattern under Speed.
- `move_time` has to cover that gap and the saving of the spare's radar, which is usually at most eight writes.
- The chip's queue has to hold the reports that come during one detection's writes, or all listening starts again. On the simulator, eight writes overflow it at 5,000 pulses a second on each receiver.

## What's proved
`stet prove --thorough` checks these, for whatever the chip reports and whichever channels the driver picks. They assume that the chip's clock doesn't go back, and that your providers don't themselves call the driver's ports. They're about the driver's own records and the calls that it makes. The numbers are those of the rules in NOTES.md.

**Silence (1, 2)**
- Data is sent only right after the chip has said that it has no more reports. Every part of the channel has to be allowed, and to have had its listening period since any lockout.
- A retune keeps earlier listening only if one receiver was already on all of the new channel.
- An announcement also needs an empty queue and a complete listening period. After radar, it starts no later than the last call.

**Lockouts (3, 9)**
- A detection locks out, for the full time, every channel that one of its pulses overlaps. A running driver never shortens a lockout.
- Before a poll returns, it has tried to write each of those cells that wasn't already saved. For a cell that has refused, it queues a retry instead, but only if no detection has in the last second.
- While a cell refuses, the driver asks for a poll within a second of the last round of retries. That poll queues a retry, which stays queued until it's made or the lockout is over. It makes every queued write, unless it asks to be called again before another could end.
- A cell only counts as saved after a write that worked or a read that said so. During a lockout it isn't erased, and is only written to save a detection.
- After a reset, each channel whose cell doesn't read as erased is locked out in full again.

**Finding radar (4, 5, 10)**
- Only pulses from after a receiver's last retune are kept or given as evidence.
- On a shared channel, each such pulse that's read is shown to every pattern, unless it's out of order or from the future, which starts all listening again. Each pattern searches on every pulse of its widths, and every train that it finds is acted on and logged.
- Each frame and each announcement is recorded as a time when the radio couldn't hear.
- A staggered detection's pulses have the pattern's widths, and are on separate beats of one burst. The other beats between them are counted as missed.
- It has as many pulses as the pattern needs, and two or more at every place. They're all within twice the tolerance of the beats of one radar that the pattern allows. The search's answer is checked for those counts and that fit on every call.

**Leaving (6, 15)**
- Radar on a channel where the radio may transmit sets a last call. Only a retune of the radio ends that, nothing puts it off, and no write starts between the two. A retry or an erasure also waits for unread reports, unless the radio is silent.
- A poll that leaves the retune for later has just seen that the last call is still to come, and `next_poll()` is no later than that.
- Until the radio retunes, each announcement is due at least one gap after the last, unless a new destination would then be too late.
- If the destination changes before the move's time and any last call, the driver tries to announce that at once, or has it due before both. That's for a radio that may transmit, with rules that have announcements and a gap.

**Pauses (8)**
- A frame on a channel with a shared part starts a pause of the right length, to the microsecond, and no frame is sent until that's over.
- Nothing else starts or lengthens a pause, and only a retune of the radio cuts one short. For the rest of the `send` that started the pause, that's only tested.

**Changing home (11, 12)**
- `set_home` itself doesn't touch the hardware, and leaves listening, lockouts and any last call as they were. If it fails or is given the present home, it changes nothing. Otherwise it sets the home, and asks for a poll at once.
- A poll never tunes either receiver wider than home. One that ends a move, or has read all the reports and finds that a choice needs none, leaves neither of them wider. Only new radar to leave makes the spare wait to narrow.

**Work (7)**
- For each pattern, a pulse starts at most one search, which allocates nothing and ends.
- A steady search makes at most 2,048 guesses at a train. A staggered one tries at most 960 periods for the cycle, and at most 2,016 ways to fill the other places for each.
- The driver's own code has no overflow or bad index.

## What's only tested
`stet test --thorough --scripts` checks these.
- **The searches find the trains that they should.** They're compared with plain searches, and tried with patterns of every scale, jitter, noise and our own transmissions. A staggered train that's exactly on its beats is found whatever noise lies between, and so is a whole burst that jitters by half the tolerance. The count of lost beats and the reported intervals are only tested too.
- **Transmissions are looked up correctly,** so idle time excuses no missing pulse (rule 14), with the sample rules and frames of any size.
- **A download hides few radars.** With 1,500-byte or 50-byte frames, at least 95 of 100 bursts of each sample radar are found.
- **A pause holds up nothing else.** A frame is taken as soon as it's over, and announcements and retunes don't wait for it.
- **The radio gets away from radar in time,** even with a second radar, a slow or failing memory, or a flood of reports. With nowhere to go, it waits in silence.
- **A recovered memory is written in about a second,** and retries cost a move none of its announcements.
- **The driver picks good channels, and gets on the air.** That includes rule 13, with random homes, listening periods, radars and resets. Which frequencies a channel covers, and whether one channel contains another, are only tested too.
- **A change of home keeps data flowing.** The tests check which channels are accepted, where both receivers go, and which listening they keep.
- **Announcements go out, and a client that obeys them stays with the radio,** through random choices and radars.
- **The pieces add up.** The driver's records match what the chip was told, and a lockout comes through a reset. A referee that shares no code with the driver judges random days by rules 1 to 4 and 6, and checks that announcements and failed writes don't come too often. The days have radars, resets, power cuts, failing writes, floods of reports, a host that hangs and an owner who keeps changing home.
- **Each pulse takes little time.** The proofs count a search's steps, but not the work inside them. A script fails if a row of the first table below takes over 400 µs, or the hardest staggered pattern takes over 40 ms. It also fails if another staggered row reaches 100 µs or has a detection.

## Speed
`stet build bench/main.stet -o tmp/bench && tmp/bench` times a poll that reads one pulse. These times are from an x86-64 server, with a chip that can't locate pulses:

| Noise, in pulses a second | Time for each | False detections |
|-|-|-|
| 1,000, of any width | 0.7 µs | none in an hour |
| 5,000, of any width | 1.4 µs | 1 in 10 minutes |
| 2,000, all of the storm radar's width | 7 µs | none in 5 minutes |
| 500, against a steady pattern that keeps the sieve busy | 33 µs | none in 40 seconds |
| 1,000, against the hardest steady pattern we know | 55 µs | none in 10 seconds |

A staggered pattern costs more, and more again during a download of 1,500-byte frames, since hidden beats rule out fewer guesses:

| Noise, in pulses a second | Radio | Time for each | False detections |
|-|-|-|-|
| 2,000, all of hail's widths | idle | 20 µs | none in 5 minutes |
| 2,000, all of rain's widths | idle | 18 µs | none in 5 minutes |
| 2,000, all of hail's widths | download | 40 µs | none in a minute |
| 2,000, all of rain's widths | download | 27 µs | none in a minute |
| 1,000, of any width | download | 0.5 µs | none in 10 minutes |
| 300, against the hardest staggered pattern we know | idle | 1.2 ms | none in 3 seconds |
| 50, in clumps of five, against that pattern with three intervals | idle | 4 ms | none in 10 seconds |

Run for 100 minutes each, the first four gave one false detection, of hail during the download. With 50-byte frames, hail's noise gave none in 10 minutes, and took nearly twice as long for each pulse. The hardest pattern has two intervals of 500 µs to 1 s, and may lose any number of beats. A narrow range and a small `max_lost` keep a pattern cheap. Regular noise can cost more than random noise: the worst that we found for the samples is 300 µs a pulse, for clumps during a download.

## Where the code is
Hosts import radar.stet and the modules beside it. In driver/, menu.stet and tracing.stet choose channels, and move.stet plans the moves. radio.stet and radio/ keep the radio silent when it has to be, and lockouts.stet keeps the cells. detector.stet hands pulses to the searches in steady.stet and stagger.stet. The tests share the helpers in tests/helpers/.
