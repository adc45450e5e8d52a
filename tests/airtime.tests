// The radio is deaf while it transmits, so a host that sends all it can mustn't hide radar from it.

import random
import ../band { Channel, Span }
import ../hardware { Chip, Logbook, Nvram }
import ../radar { Driver }
import ../rules { AirtimePercent, Allowance, Pattern, Rules }
import ../samples
import ../simulator { Board, Rhythm, World, airtime }

const home = Channel { first: 4, width: :mhz80 }
const channel_56 = Span { low_mhz: 5276, high_mhz: 5284 }

with Chip, Nvram, Logbook, World = Board.new(1)

fn run_until(edit driver: Driver, end: Duration) {
  while Chip.now() < end {
    World.sleep_until(min(end, driver.next_poll()))
    driver.poll()
  }
}

fn at_home(rules: Rules = samples.manufacturer) -> Driver {
  var driver = Driver.start(rules, home)
  run_until(edit driver, 47s)
  expect driver.state() == :on_air and driver.channel() == home
  driver
}

// Sends 1,500-byte frames as fast as the driver takes them.
fn download(edit driver: Driver, duration: Duration) {
  end = Chip.now() + duration
  while Chip.now() < end {
    if not driver.send([u8(0); 1500]) { World.pass(100us) }
  }
}

fn is_found_during_download(pattern: Pattern, edit rng: random.Rng) -> Bool {
  burst = Rhythm {
    span: channel_56,
    width_ns: u32(rng.between(pattern.min_width_ns, pattern.max_width_ns)),
    interval: rng.between(pattern.min_interval_us, pattern.max_interval_us) * 1us,
    pulses: pattern.burst,
  }

  var board = Board.new(1)
  with Chip, Nvram, Logbook, World = edit board {
    var driver = at_home()
    World.add(:rhythm(burst), rng.between(10_000, 20_000) * 1us)
    download(edit driver, 30ms + burst.interval * burst.pulses)
  }

  board.events.any(event => event.happening is :radar(:main, _))
}

test "during a download, at least 95 of 100 bursts of each sample radar are found" {
  set_time_limit(120s)
  pattern = samples.manufacturer.patterns[each(0..3)]
  var rng = random.new(1), found = 0
  for _ in 0..100 {
    if is_found_during_download(pattern, edit rng) { found += 1 }
  }

  expect found >= 95
}

// A frame, and how many times the main receiver had been tuned when it was sent.
type Sent { end: Duration, length: Duration, tunings: Int }

fn main_tunings() -> Int { Chip.tune.calls.count(call => call.args.receiver == :main) }

// Says whether the frame has had its share of quiet by `time`, or needs none any more.
fn Sent.has_rested(self, percent: Int, time: Duration) -> Bool {
  @tunings != main_tunings() or (time - @end) * percent >= @length * (100 - percent)
}

test "whatever the host sends, a frame waits for the last one's pause, and no longer" (
  seed: u64,
  airtime_percent: AirtimePercent,
) {
  // Only the lower half of the first 40 MHz channel is free of radar.
  unshared = Channel { first: 0, width: :mhz20 }
  allowed: List<Allowance> = [
    Allowance { channel: unshared, listening: 0s },
    Allowance { channel: Channel { first: 1, width: :mhz20 }, listening: 50ms },
    Allowance { channel: Channel { first: 4, width: :mhz40 }, listening: 50ms },
  ]

  rules = Rules {
    ..samples.manufacturer,
    allowed,
    lockout: 100ms,
    move_time: 50ms,
    announcement_gap: 10ms,
    airtime_percent,
  }

  var rng = random.new(seed), driver = Driver.start(rules, Channel { first: 0, width: :mhz40 })
  var last: Sent? = none
  for _ in 0..400 {
    if rng.chance(0.02) {
      span = driver.channel().span()
      World.add(:rhythm(Rhythm { span, width_ns: 5000, interval: 200us, pulses: 30 }), 1us)
    }

    run_until(edit driver, Chip.now() + rng.below([1, 300, 3000, 30_000][rng.below(4)]) * 1us)
    (asked_at, channel, tunings) = (Chip.now(), driver.channel(), main_tunings())
    was_rested = last.map(sent => sent.has_rested(airtime_percent, asked_at)) else true
    was_on_air = driver.state() == :on_air
    bytes = rng.below(2000)
    if not driver.send(List.filled(bytes, u8(0))) {
      expect not (was_rested and was_on_air and driver.state() == :on_air)
      continue
    }

    frames = Chip.events.last_where(event => event.happening is :sent(_))
    some(:sent(end)) = frames?.happening else panic("nothing was sent")
    expect was_rested
    last = if channel == unshared { none } else { Sent { end, length: airtime(bytes), tunings } }
  }

  expect Chip.transmit called
}
