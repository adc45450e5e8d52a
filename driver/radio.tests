import random
import ../band { slot_span }
import ../samples
import ../simulator { Board, Rhythm, World }
import ../tests/helpers/channels { home }
import ../tests/helpers/radars { add_storm }

with Chip, hardware.Nvram, Logbook, World = Board.new(1)

const lower_half = Channel { first: 4, width: :mhz40 }
const other = Channel { first: 8, width: :mhz80 }

fn started(channel: Channel = home) -> Radio { Radio.start(samples.manufacturer, channel) }

fn on_air() -> Radio {
  var radio = started()
  radio.retune(:spare, other)
  World.pass(45s)
  expect radio.send("hello")
  World.pass(radio.pause_end - Chip.now())
  radio
}

// A whole storm goes by, and its reports are left in the chip's queue.
fn storm_passes(slot: Slot) {
  add_storm(slot_span(slot))
  World.pass(8ms)
}

// These fit no pattern.
fn noise_passes(pulses: Int) {
  World.add(:rhythm(Rhythm { span: home.span(), width_ns: 100, interval: 2us, pulses }), 2us)
  World.pass(pulses * 2us)
}

// Expects the radio to be silent until a time, and to send from then on.
fn Radio.expect_silent_until(edit self, time: Duration) {
  World.pass(time - Chip.now() - 1ms)
  expect not @send("early")
  World.pass(1ms)
  expect @send("on time")
}

test "nothing is sent until the longest listening period of the channel is complete" {
  (channel, period) = each((home, 45s), (Channel { first: 8, width: :mhz160 }, 8m))
  var radio = started(channel)
  radio.announce(Notice { to: other, at: 1s })
  radio.expect_silent_until(2ms + period)
  expect Chip.announce never called
}

test "a channel with a slot that isn't allowed is never used" {
  var radio = started(Channel { first: 0, width: :mhz40 })
  World.pass(24h)
  expect not radio.send("hello")
}

test "a channel that isn't shared is used at once, and pulses there are ignored" {
  var radio = started(Channel { first: 0, width: :mhz20 })
  storm_passes(0)
  expect radio.send("hello")
}

test "radar that's still in the queue when the listening period ends is found first" {
  var radio = started()
  World.pass(44s)
  noise_passes(each(1, 100))
  storm_passes(5)
  heard_at = Chip.now()
  World.pass(2s)
  for _ in 0..5 { expect not radio.send("hello") }
  radio.expect_silent_until(heard_at + 2s + 20m + 45s)
}

test "radar stops data at once, and announcements before the move time is up" {
  var radio = on_air()
  storm_passes(5)
  expect not radio.send("hello")
  World.pass(1850ms)
  for _ in 0..2 {
    radio.announce(Notice { to: other, at: 50s })
    World.pass(100ms)
  }

  expect Chip.announce.calls.size == 1
}

test "a second detection doesn't put off the deadline" {
  var radio = on_air()
  storm_passes(5)
  deadline = Chip.now() + 2s
  World.pass(1s)
  storm_passes(6)
  expect radio.catch_up() and radio.permit == :closing(deadline)
}

test "the spare's listening counts, as does a wider channel's" {
  var radio = on_air()
  storm_passes(7)
  radio.retune(:main, each(other, lower_half))
  expect radio.send("hello")
}

test "a narrower channel's listening doesn't count" {
  var radio = on_air()
  radio.retune(:main, lower_half)
  radio.retune(:main, home)
  radio.expect_silent_until(Chip.now() + 45s)
}

test "radar on the spare blocks that, and leaves the main channel open" {
  var radio = on_air()
  storm_passes(9)
  expect radio.send("hello")
  radio.retune(:main, other)
  expect not radio.send("hello")
}

test "no listening carries over a retune that leaves reports unread" {
  var radio = on_air()
  noise_passes(100)
  storm_passes(4)
  radio.retune(:main, lower_half)
  tuned_at = Chip.now()
  _ = radio.catch_up()
  radio.expect_silent_until(tuned_at + 45s)
}

test "listening starts again after the chip has dropped reports" {
  var radio = on_air()
  noise_passes(300)
  while not radio.catch_up() {}
  expect Logbook.reports_lost called
  radio.expect_silent_until(Chip.now() + 45s)
}

test "a reset starts a lockout again" {
  var radio = on_air()
  storm_passes(5)
  _ = radio.catch_up()
  World.pass(19m)
  World.reset()
  radio = started(lower_half)
  radio.expect_silent_until(2s + 20m + 45s)
}

test "listening starts again after a report that makes no sense" {
  var radio = on_air()
  Chip.next_report.answer_next(:pulse(PulseReport { receiver: :spare, at: 1h, width_ns: 1000 }))
  expect not radio.send("hello") and Logbook.reports_lost called
  radio.expect_silent_until(Chip.now() + 45s)
}

test "listening starts again if the chip's stamps go back to zero" {
  var radio = on_air()
  for at in each([44s, 0s], [0s, 1ms]) {
    Chip.next_report.answer_next(:pulse(PulseReport { receiver: :spare, at, width_ns: 1000 }))
  }

  expect not radio.send("hello") and Logbook.reports_lost called
}

test "listening starts again for just the reports that a sound chip couldn't give" (seed: u64) {
  var rng = random.new(seed), radio = on_air(), unsound = 0

  // A sound chip's stamps never go back, and a pulse from before a retune is in the queue by the
  // end of it. These are for the main receiver and the spare.
  var tuned_at = [radio.main.listener.tuned_at, radio.spare.listener.tuned_at]
  var earliest = copy tuned_at
  for _ in 0..30 {
    World.pass(rng.below(5) * 1ms)
    if rng.chance(0.4) {
      tuned = Receiver.all[rng.below(2)]
      radio.retune(tuned, if rng.chance(0.5) { home } else { other })
      tuned_at[Int(tuned)] = Chip.now()
    }

    for _ in 0..rng.below(4) {
      receiver = Receiver.all[rng.below(2)]
      near = [0s, earliest[Int(receiver)], tuned_at[Int(receiver)], Chip.now()][rng.below(4)]
      at = near + rng.between(-1, 1) * 1us
      Chip.next_report.answer_next(:pulse(PulseReport { receiver, at, width_ns: 100 }))
      is_sound = earliest[Int(receiver)] <= at <= Chip.now()
      if is_sound { earliest[Int(receiver)] = at } else { unsound += 1 }
    }

    expect radio.catch_up() and Logbook.reports_lost.calls.size == unsound
    for at in 0..2 { earliest[at] = max(earliest[at], tuned_at[at]) }
  }
}

test "the spare isn't retuned while the main receiver has to leave" {
  var radio = on_air()
  storm_passes(5)
  radio.retune(:spare, lower_half)
  expect radio.spare_channel() == other
}

test "a second detection's retry waits until the reports are read, on either receiver" {
  slot = each(5, 9)
  var radio = on_air()
  Chip.memory.can_write = false
  for _ in 0..2 { storm_passes(Slot(slot)) }
  expect radio.catch_up() and Chip.memory.writes == 1

  Chip.memory.can_write = true
  radio.retune(:main, lower_half)
  radio.work_through_queue(Chip.now())
  expect Chip.memory.cells[slot] != hardware.erased
}

test "each detection tries its refused cells again, unless one did in the last second" (seed: u64) {
  var rng = random.new(seed), radio = on_air()
  var was_tried = Set<Int>(), retried_at = Map<Int, Duration>(), expected = List<Int>()
  Chip.memory.can_write = false
  for _ in 0..30 {
    World.pass(rng.between(1, 8) * 100ms)

    // Two of these are on the main receiver, and two on the spare.
    slot = [5, 6, 9, 10][rng.below(4)]
    storm_passes(Slot(slot))
    is_first = not was_tried.has(slot)
    if is_first or retried_at.get(slot).map(at => Chip.now() - at >= 1s) != false {
      expected.push(slot)
      if not is_first { retried_at[slot] = Chip.now() }
    }

    was_tried.add(slot)
    expect radio.catch_up()
    if radio.last_call() is not none { radio.retune(:main, home) }
    radio.work_through_queue(Chip.now())
    expect Logbook.write_failed.calls.map(call => Int(call.args.cell)) == expected
  }
}

type Hider = frame | announcement | nothing

test "pulses that a frame or an announcement hid aren't held against a radar" {
  var radio = on_air()
  hider = each(Hider.all)

  // Three of this radar's beats may be lost, and it only sends on the even ones.
  span = slot_span(5)
  World.add(:rhythm(Rhythm { span, width_ns: 1000, interval: 2ms, pulses: 8 }), 2ms)
  start = Chip.now()
  for beat in [3, 5, 7, 9] {
    World.pass(start + beat * 1ms - 50us - Chip.now())
    if hider == :frame { expect radio.send([u8(0); 100]) }
    if hider == :announcement { radio.announce(Notice { to: other, at: 50s }) }
  }

  World.pass(10ms)
  expect radio.catch_up()
  expect Logbook.radar.calls.map(call => call.args.detection.missed)
    == if hider == :nothing { [] } else { [7] }
}

// No sample radar's beats reach further back from its newest pulse than this.
const longest_burst: Duration = samples.manufacturer.patterns
    .map(it => (it.burst * Int(it.max_interval_us) + it.tolerance_us) * 1us)
    .max()
  else 0s

test "as far back as a burst goes, the radio counts as deaf just when it transmitted" (seed: u64) {
  set_time_limit(120s)
  var rng = random.new(seed), radio = on_air(), sent = List<(Duration, Duration)>()
  World.pass(1s)

  // The smallest frames with no rest between them are the most that there can be to remember.
  (most_bytes, most_rest_us) = ([0, 50, 1500][rng.below(3)], [0, 100, 5000][rng.below(3)])
  for _ in 0..rng.between(1, 2500) {
    World.pass(max(radio.pause_end - Chip.now(), 0s) + rng.between(0, most_rest_us) * 1us)
    bytes = rng.between(0, most_bytes)
    expect radio.send(List.filled(bytes, u8(0)))
    sent.push((Chip.now() - simulator.airtime(bytes), Chip.now()))

    if rng.chance(0.002) {
      radio.announce(Notice { to: other, at: 1h })
      sent.push((Chip.now() - simulator.announcement_time, Chip.now()))
    }
  }

  for _ in 0..200 {
    time = Chip.now() - rng.between(0, longest_burst.micros()) * 1us
    was_deaf = sent.any(((start, end)) => start <= time <= end)
    expect radio.main.listener.deafness.touches(time, time) == was_deaf
  }
}
