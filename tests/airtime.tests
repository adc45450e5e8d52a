// The radio is deaf while it transmits, so a host that sends all it can mustn't hide radar from it.

import random
import ./helpers/channels { channel_56, home }
import ./helpers/host { at_home, download, run_for, run_until, send_batch }
import ./helpers/radars { draw_burst }
import ../band { Channel }
import ../hardware { Chip, Logbook, Nvram }
import ../radar { Driver }
import ../rules { AirtimePercent, Allowance, Pattern, Rules }
import ../samples
import ../simulator { Board, Event, Rhythm, World, airtime }

const unshared = Channel { first: 0, width: :mhz20 }

with Chip, Nvram, Logbook, World = Board.new(1)

fn is_found_during_download(pattern: Pattern, edit rng: random.Rng) -> Bool {
  burst = draw_burst(edit rng, pattern)
  var board = Board.new(1)
  with Chip, Nvram, Logbook, World = edit board {
    var driver = at_home(at: 47s)
    World.add(:rhythm(burst), rng.between(10_000, 20_000) * 1us)
    download(edit driver, 30ms + burst.interval * burst.pulses)
  }

  board.events.any(event => event.happening is :radar(:main, _))
}

test "during a download, at least 95 of 100 bursts of each steady sample radar are found" {
  set_time_limit(120s)
  pattern = samples.manufacturer.patterns[each(0..3)]
  var rng = random.new(1), found = 0
  for _ in 0..100 {
    if is_found_during_download(pattern, edit rng) { found += 1 }
  }

  expect found >= 95
}

fn is_found_among_small_frames(pattern: Pattern, edit rng: random.Rng) -> Bool {
  burst = draw_burst(edit rng, pattern)
  var board = Board.new(1)
  with Chip, Nvram, Logbook, World = edit board {
    var driver = at_home(at: 47s)

    // The burst comes late, when the oldest frames have been forgotten.
    World.add(:rhythm(burst), rng.between(260_000, 270_000) * 1us)
    send_batch(edit driver, 1400)
  }

  board.events.any(event => event.happening is :radar(:main, _))
}

// The frames hide enough of a few bursts for them to be missed. The counts are how many of this
// seed's bursts are found, for storm, wind, cloud, hail and rain, and they mustn't fall.
test "during a download of small frames, at least 95 of 100 bursts of each radar are found" {
  set_time_limit(120s)
  (number, expected) = each((0, 100), (1, 99), (2, 95), (3, 97), (4, 95))
  var rng = random.new(1), found = 0
  for _ in 0..100 {
    if is_found_among_small_frames(samples.manufacturer.patterns[number], edit rng) { found += 1 }
  }

  expect found >= expected
}

test "a download fills its share of the time" {
  var driver = at_home(at: 47s)
  download(edit driver, 10s)
  frame = airtime(1500)
  expect 3900ms - frame <= frame * Chip.transmit.calls.size <= 4s + frame
}

// Sends a frame, and returns when it ended.
fn send_frame(edit driver: Driver, bytes: Size) -> Duration {
  expect driver.send(List.filled(bytes, u8(0)))
  last_frame_end(Chip.events)
}

fn last_frame_end(events: [Event]) -> Duration {
  event = events.last_where(it => it.happening is :sent(_))
  some(:sent(end)) = event?.happening else panic("nothing was sent")
  end
}

test "a frame is followed by its pause, however long the radio was idle" {
  var driver = at_home(at: 47s)
  run_for(edit driver, 1m)
  end = send_frame(edit driver, 950)
  expect driver.next_send() == end + 1500us

  World.pass(end + 1400us - Chip.now())
  expect not driver.send("early") and Chip.transmit.calls.size == 1
  expect driver.state() == :on_air and driver.next_send() == end + 1500us

  World.pass(end + 1500us - Chip.now())
  expect driver.send("on time")
}

test "a pause is rounded up" {
  (percent, pause) = each((1, 99ms), (30, 2334us), (99, 11us), (100, 0s))
  var driver = at_home(Rules { ..samples.manufacturer, airtime_percent: percent }, at: 47s)
  end = send_frame(edit driver, 950)
  expect driver.next_send() == end + pause
}

test "there's no pause at 100 percent, or on a channel that isn't shared" {
  (percent, start, channel) = each((100, 47s, home), (40, 10s, unshared))
  var driver = Driver.start(Rules { ..samples.manufacturer, airtime_percent: percent }, home)
  run_until(edit driver, start)
  expect driver.channel() == channel
  for _ in 0..1000 {
    expect driver.next_send() <= Chip.now() and driver.send([u8(0); 950])
  }
}

test "radar during a pause is found by a send, and announced without touching the pause" {
  var driver = at_home(at: 47s)
  earlier = Chip.announce.calls.size
  end = send_frame(edit driver, 19_950)
  burst = Rhythm { span: channel_56, width_ns: 5000, interval: 200us, pulses: 30 }
  World.add(:rhythm(burst), end + 1ms - Chip.now())
  World.pass(8ms)
  expect not driver.send("hello")
  expect Chip.announce.calls.size == earlier + 1 and Chip.now() < end + 30ms
  expect driver.next_send() == end + 30ms

  run_until(edit driver, end + 150ms)
  expect Chip.announce.calls.size == earlier + 2 and driver.next_send() == end + 30ms
}

test "a retune doesn't wait for a pause, and only the main receiver's ends it" {
  var driver = at_home(Rules { ..samples.manufacturer, airtime_percent: 1 }, at: 47s)
  run_until(edit driver, 100s)
  (spare, is_on_main) = (driver.spare(), each(true, false))
  end = send_frame(edit driver, 19_950)
  span = if is_on_main { channel_56 } else { spare.span() }
  World.add(:rhythm(Rhythm { span, width_ns: 5000, interval: 200us, pulses: 9 }), 1ms)
  run_until(edit driver, end + 400ms)
  expect driver.spare() != spare and driver.channel() == if is_on_main { spare } else { home }
  expect driver.send("hello") == is_on_main
}

// A frame, and how many times the main receiver had been tuned when it was sent.
type Sent { end: Duration, length: Duration, tunings: Int }

fn main_tunings() -> Int { Chip.tune.calls.count(call => call.args.receiver == :main) }

// Says whether the frame has had its share of quiet by `time`, or needs none any more.
fn Sent.has_rested(self, percent: Int, time: Duration) -> Bool {
  @tunings != main_tunings() or (time - @end) * percent >= @length * (100 - percent)
}

test "whatever the host sends, a frame waits for the last one's pause, and no longer" (
  seed: u64,
  airtime_percent: AirtimePercent,
) {
  // Only the lower half of the first 40 MHz channel is free of radar.
  allowed: List<Allowance> = [
    Allowance { channel: unshared, listening: 0s },
    Allowance { channel: Channel { first: 1, width: :mhz20 }, listening: 50ms },
    Allowance { channel: Channel { first: 4, width: :mhz40 }, listening: 50ms },
  ]

  rules = Rules {
    ..samples.manufacturer,
    allowed,
    lockout: 100ms,
    move_time: 50ms,
    announcement_gap: 10ms,
    airtime_percent,
  }

  var rng = random.new(seed), driver = Driver.start(rules, Channel { first: 0, width: :mhz40 })
  var last: Sent? = none
  for _ in 0..400 {
    if rng.chance(0.02) {
      span = driver.channel().span()
      World.add(:rhythm(Rhythm { span, width_ns: 5000, interval: 200us, pulses: 30 }), 1us)
    }

    run_for(edit driver, rng.below([1, 300, 3000, 30_000][rng.below(4)]) * 1us)
    (asked_at, channel, tunings) = (Chip.now(), driver.channel(), main_tunings())
    was_rested = last.map(sent => sent.has_rested(airtime_percent, asked_at)) else true
    expect was_rested == (driver.next_send() <= asked_at)
    was_on_air = driver.state() == :on_air
    bytes = rng.below(2000)
    if not driver.send(List.filled(bytes, u8(0))) {
      expect not (was_rested and was_on_air and driver.state() == :on_air)
      continue
    }

    expect was_rested
    end = last_frame_end(Chip.events)
    last = if channel == unshared { none } else { Sent { end, length: airtime(bytes), tunings } }
  }

  expect Chip.transmit called
}
