# radar
A wireless router's driver for the 5 GHz channels that it shares with weather radar. It listens before it transmits, and searches its chip's pulse reports for the manufacturer's patterns, steady or staggered, allowing for pulses that it missed while transmitting. When it finds one, it locks out the channels that the radar overlaps, records the evidence, announces a move, and narrows or retunes. A second receiver checks a spare channel in advance, so most moves cost no wait.

The sample patterns and waiting times are invented, and the chip is simulated. NOTES.md has the rules.

## Try it
`stet run demo/main.stet` prints half an hour in a router's life, which includes:

     120.022 s  RADAR on main, pattern 0 at 5276-5284 MHz: 8 pulses 1100 us apart, 3 missed
     120.022 s  announced a move to 100/80
     120.324 s  main tuned to 100/80
    1760.031 s  RADAR on main, pattern 3 at 5276-5284 MHz: 10 pulses 1130 and 1000 us apart, 3 missed

`100/80` is the 80 MHz channel that starts at number 100.

## Use it
Add this folder to your project with `stet add DIR home/radar`. Then:

```stet
import home/radar { Driver }
import home/radar/band { Channel }
import home/radar/hardware { Chip, Logbook, Nvram }
import home/radar/samples
import home/radar/simulator { Board, World }

fn main() {
  channel = Channel.numbered(52, :mhz80) else panic("52 starts an 80 MHz channel")
  with Chip, Nvram, Logbook, World = Board.new(1) {
    var driver = Driver.start(samples.manufacturer, channel)
    while Chip.now() < 1m {
      World.sleep_until(driver.next_poll())  // A report from the chip ends this early.
      driver.poll()
    }

    if driver.send("hello") { Console.print("sent on {driver.channel()}") }
  }
}
```

That prints `sent on 52/80`. On a real router, write your own `Rules` (rules.stet), and provide the three ports in hardware.stet in place of the board.

| Call | What it does |
|-|-|
| `Driver.start(rules, home)` | Takes charge of the chip, and reads the saved lockouts. Call it after each reset. |
| `poll()` | Reads reports and does what's due. Call it when the chip has a report, and at `next_poll()`. |
| `send(frame)` | Transmits a frame, or returns false if the radio is pausing or has to be silent. Either way, it polls. |
| `next_send()` | Says when the last frame's pause ends. With no pause running, that's no later than now. |
| `set_home(channel)` | Changes the home channel while the driver runs. |
| `state()`, `home()`, `channel()`, `spare()`, `lockout_end(channel)` | Say what's going on. |

Each detection goes to your `Logbook`, with its pulses.

**The radio pauses between frames,** since it can't hear radar while it transmits. On a channel with any part that's shared with radar, each frame is followed by a pause of its own duration times (100 − `airtime_percent`) / `airtime_percent`, rounded up. `airtime_percent` is one of your `Rules`. It's from 1 to 100, and 40 if you don't give it. The sample radars start to be missed at about 50, and at 100 there's no pause, so a busy radio finds none.

A host with frames waiting can sleep until `next_send()`, so long as it still polls. `state()` doesn't change for a pause, and `next_send()` says nothing of the other reasons for silence.

## Changing the home channel
When the owner picks a channel on your settings page, pass it to the running driver. Listening that's been done still counts, and lockouts stay as they are.

```stet
import home/radar { Driver }
import home/radar/band { Channel }

// Returns what the settings page should say.
fn pick_channel(edit driver: Driver, channel: Channel) -> Text {
  driver.set_home(channel) catch e { return "{e}" }
  "home is {driver.home()}"
}
```

A channel that the rules don't allow fails with `:not_allowed`, as at the start. That changes nothing, and nor does picking the present home. Otherwise `next_poll()` has already come, so wake your main loop if it's asleep. The poll then goes by the new home:
- If it's ready, the radio announces a move and goes there. If it isn't, data flows on the best channel that is, until it's ready.
- A radio that's wider than its new home first moves to the best channel that's no wider. A spare that's wider narrows as soon as any move is over.
- A move that's being announced is chosen afresh, and if its destination changes, the announcements start again. The first waits for the last one's gap, unless the clients would have left by then, in which case it goes at once. If the change keeps the radio where it is, they name its own channel, `state()` is `:moving` until they're over, and there's no retune.
- A radio that's leaving radar still goes within the move time. A late choice changes where it goes, and gets only the announcements that fit.

The driver doesn't save the choice. To keep it through a reset, save it yourself and give it to `Driver.start`.

## A radar that keeps coming back
If your chip can't locate pulses, a detection locks out all of the channel where it was heard. So while the home channel has a lockout, the driver *traces* the radar: its receivers listen to home's halves apart, and only the half that has the radar is locked out again. The radio uses the other half after the first lockout and its listening, and goes home once the radar has stayed away for a whole lockout. If the radio has a channel outside home, it stays there, and the spare watches home.

There's no tracing for a chip that has shown that it locates pulses, or with rules that allow an unshared channel outside home, as the samples do, since the radio can always go there.

## Staggered radar
Some radars take turns among two or three intervals, in a fixed order that we call the *cycle*. A beat's *place* is its position in the cycle. Give such a pattern `intervals` and `least_difference_us`:

```stet
import home/radar/rules { Pattern }

const hail: Pattern = Pattern {
  min_width_ns: 2500,
  max_width_ns: 3500,
  min_interval_us: 800,  // Every interval is in this range.
  max_interval_us: 1500,
  tolerance_us: 4,
  burst: 30,  // These three count the beats of all places together.
  needed: 10,
  max_lost: 3,
  intervals: 2,  // 1, 2 or 3. It's 1, a steady radar, if you don't give it.
  least_difference_us: 50,  // Any two intervals differ by this or more.
}
```

It has to need at least three pulses for each interval, its least difference has to be more than ten times its tolerance, and its range needs room for intervals that far apart. The intervals may come in any order, and a burst may start anywhere in the cycle. A train also needs two or more pulses heard at every place.

A train that's exactly on its beats is found, whatever noise lies between, and so is a whole burst with each pulse within half the tolerance of its beat. Nothing counts unless its pulses are within twice the tolerance of the beats of a radar that the pattern allows. A detection's `intervals_us()` has the measured intervals in the order of time, ending with the one that leads to the newest pulse, which is also its `interval_us`.

To try a pattern on the simulator, give a `Rhythm` the rest of its cycle in `stagger`:

```stet
World.add(:rhythm(Rhythm { span, width_ns: 3000, interval: 1000us, stagger: [1130us], pulses: 30 }), 1ms)
```

## Limits
**What can hide a radar**
- *A full ring.* Each pattern remembers the last 64 pulses of its widths, so a radar is missed if more than that come between the first and last pulses that it needs. A device that sends 5,000 pulses a second of the sample cloud radar's width hides that radar, even from another part of the channel. The listening period still passes.
- *Hopping.* A radar that changes its frequency within a burst is missed by a chip that reports frequencies, though it's found by one that doesn't.
- *One frame that's as long as a burst.* The radio can't hear while it transmits, and `send` takes a frame of any length. Keep frames well short of your shortest burst, which is about 6 ms for the sample radars.
- *Frames in step with a radar.* Shorter frames can hide much of a radar too. During a download of 350-byte frames at 40% on the simulator, a storm radar at 1,000 µs was found in only 120 of 200 bursts. Averages hide that: over all of a steady sample radar's intervals, with frames of one size from 0 to 4,000 bytes, 92% to 100% of its bursts were found.
- *Frames that keep hiding one place.* A staggered radar isn't found until two pulses are heard at each of its places, so frames that fall in step with its cycle can hide it, however many other pulses are heard. With 802-byte frames, hail at 1,000 and 1,130 µs was found in only 42 of 200 bursts. On average over their intervals, with the same sizes as above, 93% to 100% of hail's bursts were found, and 86% to 100% of rain's. With 1,500-byte frames, all 4,000 of each were.
- *Jitter with missing beats.* A staggered train that both jitters and has beats missing isn't certain to be found, though 2 µs of jitter made no difference to those rates. If our frames hid every pair of neighbouring pulses for one interval, the evidence can have it wrong by more than the tolerance.

**What can pass for radar.** Each of these needs a pattern's width, and locks the channel out as a real radar would.
- *A fast rhythm* can hold a pattern's train among its pulses, whether the pattern is steady or staggered. The storm radar's width every 500 µs is taken for a storm. Hail's width every 350 µs has gaps of 1,050 and 1,400 µs among them, and so is taken for hail.
- *A slow rhythm during an unbroken download,* since our frames then really do hide the beats that it lacks. The storm radar's width every 2 ms is taken for a storm within seconds. A mains hum of 20 µs every 10 ms is taken for the cloud radar now and then, and within a second if the frames fall in step with it, as 350-byte ones do. An idle radio ignores both.

**How many transmissions are remembered.** A silent beat is only excused if one of our transmissions could have hidden a pulse of the pattern's greatest width, within its tolerance. The driver remembers the last 1,024, and excuses every beat from before those, which errs toward finding radar. With the sample rules on the simulator, at most about 530 fit in a burst, so none that matters is forgotten. With longer bursts, a higher `airtime_percent` or a quicker chip, more than 1,024 may fit, and idle time before them can then help a slow rhythm pass for radar.

**Where tracing stops.** These are for a chip that can't locate pulses.
- The search is no finer than home's halves, and only home is traced. With no other channel, a radar that reaches both halves keeps the router off the air for as long as it keeps coming back, even if a quarter is clear. So does a radar on a 20 MHz home.
- A radar that stays away for longer than a lockout is taken to have stopped, and its return can cost another whole lockout.
- A spare that's watching home isn't checking another channel. So the radio doesn't step up to a wider one outside home, and a second radar can cost a listening period. After a reset, that goes for any chip until it has reported a pulse with its frequencies.
- If the first channel to be ready is unshared and less than half of home, the radio has to narrow to it as the lockout ends. That takes one retune, which is 2 ms on the simulator.

**When a client can be left behind.** A client that obeys the last announcement that it heard ends up on the radio's channel, but has to search for the router in these cases:
- *A change that's too late to announce* before the time that clients were last given. The driver has to be polled by then, and to have saved any radar that caused the change, which takes 3 ms for each 20 MHz on the simulator. The radio still goes by the change, and any announcements of it are on the channel that the clients have left.
- *A radio that has to be silent.* It announces nothing while it waits for a lockout or a listening period, even if it moves, as it may when it traces a radar. Nor does it after a reset, lost reports or a poll that's too late, during a flood of reports, or with `announcements` at 0.
- *A `move_time` of less than two gaps.* Radar can then make the radio leave before the time that it gave, and it may move again before the clients arrive.

**When a detection can be lost.** A reset loses whatever part of it isn't saved yet. The channel then needs only a new listening period. That can happen:
- during its first few writes, or during a retune that was due and went ahead of them.
- while the memory refuses writes, and for up to about a second after it recovers. The driver retries once a second, moving or not, and at most once a second more for new detections. Each refusal goes to your `Logbook`.

**What the waits and the queue have to cover.** The driver can't check these, and a write that has begun can't be stopped. If a wait is too short, the radio leaves late, but is silent.
- `announcement_gap` has to cover one write or one announcement, and then a retune. A memory that's slower than the gap isn't retried during a move.
- `move_time` has to cover that gap and the saving of the spare's radar, usually at most eight writes, since the main receiver's reports wait behind those.
- `announcement_gap` also has to cover the searches for a few batches of 64 reports. That's milliseconds with the sample rules, but can be most of a second with a staggered pattern as vague as the hardest one under Speed.
- The chip's queue has to hold the reports that come during one detection's writes, or all listening starts again. On the simulator, eight writes overflow it at 5,000 pulses a second on each receiver.

## What's proved
These hold whatever the chip reports, and whichever channels the driver picks. They assume that the chip's clock doesn't go back, and that your providers don't themselves call the driver's ports. They're about the driver's own records and the calls that it makes. Which frequencies a channel covers, and whether one channel contains another, are only tested. The numbers are those of the rules in NOTES.md.

**Silence (1, 2)**
- Data is sent only right after the chip has said that it has no more reports, and only if every part of the channel is allowed, has had its listening period, and has had that again since any lockout. A retune keeps earlier listening only if a receiver was already on all of the new channel.
- An announcement also needs an empty queue and a complete listening period. After radar, it can start no later than one gap before the move time is up, which is when the lockout begins.
- Until the radio retunes, each announcement is due at least one gap after the last. The exception is a change of destination, if that gap would last until the move's time or a last call, and neither has come yet.

**Clients (15)**
- If a move's destination changes before the move's time and any last call, the driver tries to announce the new one at once, or has that due before both. That's for a radio that may transmit, with rules that have announcements and a gap. That the announcement goes out, and so that clients end up with the radio, is only tested.

**Lockouts (3)**
- A detection locks out, for the full time, every channel that one of its pulses overlaps. A running driver never shortens a lockout.
- By the time that a poll returns, it has tried to write each of those cells that wasn't already marked. For a cell that has already refused, it queues a retry instead, unless a detection has done that in the last second. Detections queue a cell no more often than that.
- While a cell refuses its lockout, the driver asks for a poll within a second of the last round of retries, moving or not. That poll queues the cell's retry, which stays queued until it's made or the lockout is over.
- Such a poll makes every queued write, unless it asks to be called again at once, or something is due within the time that the last write took.
- A cell only counts as marked after a write that worked or a read that said so, and it isn't erased before its lockout ends. During a lockout, a cell is only written to save a detection.
- After a reset, each channel whose cell doesn't read as erased is locked out for the whole move time and lockout.

**Finding radar (4, 5)**
- A detector holds, and gives as evidence, only pulses stamped after its receiver's last retune.
- On a channel that's shared with radar, each pulse that's read is shown to every pattern, on the receiver that heard it. The exceptions are one from before a retune that comes before the queue is next empty, and one that's out of order or from the future, which starts all listening again.
- Each pattern searches on every pulse of its widths, and every train that it finds is acted on and logged. Whether the search finds the trains that it should is only tested.
- Each frame and each announcement is recorded as a time when the main receiver was deaf. Looking those times up is only tested.

**Staggered evidence (10)**
- A staggered detection's pulses have the pattern's widths, are on separate beats of one burst, and are all within twice the tolerance of the beats of one radar that the pattern allows. The other beats between them are its missed beats.
- It has as many pulses as the pattern needs, and two or more at every place. The search's answer is checked for those counts, and for its pulses' fit, on every call.
- That no more beats were lost than the pattern allows, and the intervals that it reports, are only tested.

**Leaving (6)**
- Radar on a channel where the radio may transmit sets a *last call*, no later than one gap before the move time is up. Only a retune of the main receiver ends it, and nothing puts it off. That the retune takes the radio away from the radar is only tested. With nowhere to go, it waits there in silence.
- No write of a cell starts between the last call and that retune. A retry or an erasure also needs an empty queue of reports, unless the radio is silent.
- A poll that leaves the retune for later has just seen that the last call is still to come, and `next_poll()` is no later than that. How long the hardware and the reading of reports take isn't proved, so being gone in time is only tested.

**Pauses (8)**
- A frame on a channel with a shared part starts a pause of the length above, to the microsecond, by the clock's readings on either side of it. A frame elsewhere starts none.
- A frame is only sent once the clock has reached the end of the last pause.
- Nothing else starts or lengthens a pause. A retune of the main receiver ends it, and nothing else cuts it short. For the rest of the `send` that started the pause, that's only tested.

**Changing home (11, 12)**
- `set_home` itself doesn't touch the hardware, and leaves listening, lockouts and any last call as they were. Later polls may retune, and a channel that both receivers leave loses its listening.
- If `set_home` fails or is given the present home, it changes nothing. Otherwise the home is the new one, and it asks for a poll at once. Which channels it accepts is only tested.
- A poll never tunes either receiver wider than the home. One that ends a move, or has read all the reports and finds that a choice needs none, leaves neither of them wider. But if it has just found radar that the radio has to leave, the spare narrows when that move ends.

**Work (7)**
- For each pattern, a pulse starts at most one search, which allocates nothing and ends.
- A steady pattern's search makes at most 2,048 guesses at a train. It sieves, follows and checks for silence no more than that many times.
- A staggered pattern's search tries at most 960 periods for the cycle. For each, it sorts the pulses into clusters once, and tries at most 2,016 choices of them for the other places.
- The work inside each of those steps is only timed, below.
- The driver's own code has no overflow or bad index.

## What's only tested
- Finding radar, steady or staggered: against a plain search, with patterns of every scale, and with jitter, noise and our own frames and announcements in the way.
- That idle time excuses no missing pulse (rule 14), with the sample rules and frames of any size.
- That `send` takes a frame as soon as the pause is over, that announcements and retunes don't wait for one, and that at least 95 of 100 bursts of each sample radar are found during a download.
- Leaving on time, also with a second radar, a slow or failing memory, and a flood of reports. That needs you to poll on time, and waits that suit your hardware (see Limits). A driver that's polled late stays silent, and leaves without announcing.
- That a recovered memory is written in about a second, and that retries cost a move none of its announcements, with memories and waits of many speeds.
- Choosing channels, and that the radio does get on the air. That includes rule 13, with random homes, listening periods, radars and resets.
- What follows a change of home: where the radio and the spare go, and which listening they keep. With random choices and no radar, data keeps flowing, and the last three announcements of each move name the channel where the radio ends up. With random choices and radars, a client that obeys its notices stays with the radio.
- That the pieces add up: that the driver's records match what the chip was told, and that a lockout comes through a reset. A referee that shares no code with the driver judges random days by rules 1 to 4 and 6. It also checks that announcements and failed writes don't come too often. The days have one or two radars at a time, some of which don't pause, resets, power cuts in the middle of a poll, failing writes, floods of reports, a host that hangs and an owner who keeps changing the home channel.
- The time for each pulse, and false detections. `stet test --scripts` fails if one of the first five staggered rows below reaches 100 µs or has a detection, a row in the first table takes over 400 µs, or the hardest staggered pattern takes over 40 ms.

A `Pattern`, a `Channel`, a wait or an `airtime_percent` that breaks its limits is refused at run time, when it's made.

## Speed
`stet build bench/main.stet -o tmp/bench && tmp/bench` times a poll that reads one pulse. On an x86-64 server, with a chip that can't tell the pulses' frequencies apart:

| Noise, in pulses a second | Time for each | False detections |
|-|-|-|
| 1,000, of any width | 0.7 µs | none in an hour |
| 5,000, of any width | 1.4 µs | 1 in 10 minutes |
| 2,000, all of the storm radar's width | 7 µs | none in 5 minutes |
| 500, against a steady pattern that keeps the sieve busy | 33 µs | none in 40 seconds |
| 1,000, against the hardest steady pattern we know | 55 µs | none in 10 seconds |

A staggered pattern costs more, and more again during a download of 1,500-byte frames, since hidden beats rule out fewer guesses:

| Noise, in pulses a second | Radio | Time for each | False detections |
|-|-|-|-|
| 2,000, all of hail's widths | idle | 20 µs | none in 5 minutes |
| 2,000, all of rain's widths | idle | 18 µs | none in 5 minutes |
| 2,000, all of hail's widths | download | 40 µs | none in a minute |
| 2,000, all of rain's widths | download | 27 µs | none in a minute |
| 1,000, of any width | download | 0.5 µs | none in 10 minutes |
| 300, against the hardest staggered pattern we know | idle | 1.2 ms | none in 3 seconds |
| 50, in clumps of five, against that pattern with three intervals | idle | 4 ms | none in 10 seconds |

Run for 100 minutes each, the first four gave one false detection, of hail during the download. With 50-byte frames, hail's noise gave none in 10 minutes, and took nearly twice as long for each pulse. The hardest pattern has two intervals of 500 µs to 1 s, and may lose any number of beats. A narrow range and a small `max_lost` keep a pattern cheap. Regular noise can cost more than random noise: the worst that we found for the samples is 300 µs a pulse, for clumps during a download.
