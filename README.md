# radar
A wireless router's driver for the 5 GHz channels that it shares with weather radar. It listens before it transmits, and searches its chip's pulse reports for the manufacturer's patterns, allowing for pulses that it missed while transmitting. When it finds one, it locks out the channels that the radar overlaps, records the evidence, announces a move, and narrows or retunes. A second receiver checks a spare channel in advance, so most moves cost no wait.

The sample patterns and waiting times are invented, and the chip is simulated. NOTES.md has the rules and the open questions.

## Try it
`stet run demo/main.stet` prints half an hour in a router's life, which includes:

     120.022 s  RADAR on main, pattern 0 at 5276-5284 MHz: 8 pulses 1100 us apart, 3 missed
     120.022 s  announced a move to 100/80
     120.324 s  main tuned to 100/80

`100/80` is the 80 MHz channel that starts at number 100.

## Use it
Add this folder to your project with `stet add DIR home/radar`. Then:

```stet
import home/radar { Driver }
import home/radar/band { Channel }
import home/radar/hardware { Chip, Logbook, Nvram }
import home/radar/samples
import home/radar/simulator { Board, World }

fn main() {
  channel = Channel.numbered(52, :mhz80) else panic("52 starts an 80 MHz channel")
  with Chip, Nvram, Logbook, World = Board.new(1) {
    var driver = Driver.start(samples.manufacturer, channel)
    while Chip.now() < 1m {
      World.sleep_until(driver.next_poll())  // A report from the chip ends this early.
      driver.poll()
    }

    if driver.send("hello") { Console.print("sent on {driver.channel()}") }
  }
}
```

That prints `sent on 52/80`. On a real router, write your own `Rules` (rules.stet), and provide the three ports in hardware.stet in place of the board.

| Call | What it does |
|-|-|
| `Driver.start(rules, home)` | Takes charge of the chip, and reads the saved lockouts. Call it after each reset. |
| `poll()` | Reads reports and does what's due. Call it when the chip has a report, and at `next_poll()`. |
| `send(frame)` | Transmits a frame, or returns false if the radio has to be silent. |
| `state()`, `channel()`, `spare()`, `lockout_end(channel)` | Say what's going on. |

Each detection goes to your `Logbook`, with its pulses.

## What's proved
These hold whatever the chip reports, and whichever channels the driver picks. They assume that the chip's clock doesn't go back.
- Data is sent only right after the chip has said that it has no more reports, and only if every part of the channel is allowed, has had its listening period, and has had that again since any lockout. That's by the driver's own record of when listening began, which a retune keeps only if a receiver was already on all of the new channel.
- An announcement also needs a complete listening period. After radar, it can start no later than one gap before the move time is up, which is when the lockout begins.
- A detection locks out every channel that it overlaps for the full time, and is logged. A running driver never shortens a lockout.
- A lockout's cell is written unless it's already marked, and isn't erased before the lockout ends. After a reset, each channel whose cell doesn't read as erased is locked out.
- A detector holds, and gives as evidence, only pulses stamped after its receiver's last retune.
- For each pattern, the search that a pulse starts allocates nothing, ends, and makes at most 2,048 guesses at a train. The time that takes is only measured, below.
- The driver's own code has no overflow or bad index.

## What's only tested
- Finding radar, against a plain search, and with jitter, noise and our own frames in the way.
- Leaving on time, which needs you to poll on time. A driver that's polled late stays silent, and leaves without announcing.
- Choosing channels, and that the radio does get on the air.
- That the pieces add up: that the driver's records match what the chip was told, and that a lockout comes through a reset. A referee that shares no code with the driver judges random runs with radar, resets, floods of reports and a host that hangs.

## Speed
`stet build bench/main.stet -o tmp/bench && tmp/bench` times a poll that reads one pulse. On an x86-64 server, with a chip that can't tell the pulses' frequencies apart:

| Noise, in pulses a second | Time for each | False detections |
|-|-|-|
| 1,000, of any width | 0.5 µs | none in an hour |
| 5,000, of any width | 0.7 µs | 1 in 10 minutes |
| 2,000, all of a radar's width | 5 µs | none in 5 minutes |
| 500, against a pattern that keeps the sieve busy | 20 µs | none in 40 seconds |
| 1,000, against the hardest pattern we know | 40 µs | none in 10 seconds |
