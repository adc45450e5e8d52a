// A weather radar comes back each time that it turns, and the chip can't tell where its pulses are.

import random
import ./helpers/channels { allowing, channel, channel_56, middle_of, only }
import ./helpers/host { at_home, is_on, run_for, run_until, sends_on }
import ./helpers/radars { add_storm, burst }
import ./referee { first_foul }
import ../band
import ../band { Channel, Span, Width }
import ../hardware { Chip, Logbook, Nvram }
import ../radar { Driver }
import ../rules { Allowance, Rules }
import ../samples
import ../simulator { Board, Event, World }

const half_shared: Rules = allowing([(channel(36, :mhz80), 0s), (channel(52, :mhz80), 45s)])
const wide_home: Channel = channel(36, :mhz160)

fn vague_board() -> Board {
  var board = Board.new(1)
  board.can_locate_pulses = false
  board
}

with Chip, Nvram, Logbook, World = vague_board()

// Returns what the chip's clock will say at a time of the board's, which goes on through a reset.
fn chip_time(board_time: Duration) -> Duration { Chip.now() + (board_time - World.time) }

// Expects a frame to be taken on this channel twice a second.
fn send_until(edit driver: Driver, expected: Channel, end: Duration) {
  while Chip.now() < end {
    expect driver.channel() == expected and driver.send("hello")
    run_until(edit driver, min(end, Chip.now() + 500ms))
  }
}

// Adds a storm for each turn of the radar.
fn add_lasting_radar(span: Span, period: Duration, last: Duration, first: Duration = 100s) {
  var at = first
  while at <= last {
    add_storm(span, at)
    at += period
  }
}

test "after the first lockout the radio uses the clear half, and goes home when the radar stops" {
  var driver = Driver.start(half_shared, wide_home)
  add_lasting_radar(channel_56, period: 30s, last: 3580s)
  run_until(edit driver, 1304s)
  send_until(edit driver, channel(36, :mhz80), 4800s)
  while Chip.now() < 4900s {
    expect driver.send("hello")
    run_for(edit driver, 500ms)
  }

  expect driver.channel() == wide_home and driver.state() == :on_air
  expect first_foul(half_shared, Chip.events) is none
}

test "a reset doesn't lose the clear half, or cost more than starting its lockout again" {
  (reset_at, back_at) = each((2000s, 2001s), (500s, 1703s))
  var driver = Driver.start(half_shared, wide_home)
  add_lasting_radar(channel_56, period: 30s, last: 3580s)
  run_until(edit driver, reset_at)
  World.reset()
  driver = Driver.start(half_shared, wide_home)
  run_until(edit driver, chip_time(back_at))
  send_until(edit driver, channel(36, :mhz80), chip_time(4000s))
  expect first_foul(half_shared, Chip.events) is none
}

test "a radar that only comes once in each lockout doesn't cost the clear half" {
  var driver = Driver.start(half_shared, wide_home)
  add_lasting_radar(channel_56, period: each(900s, 1201990ms), last: 2h)
  run_until(edit driver, 1304s)
  send_until(edit driver, channel(36, :mhz80), 2h)
}

test "the clear half is used as soon as it has had its own listening period" {
  rules = allowing([(channel(100, :mhz80), 45s), (channel(116, :mhz80), 8m)])
  (radar, clear, ready_at) = each((120, 100, 1349s), (104, 116, 1785s))
  var driver = Driver.start(rules, channel(100, :mhz160))
  add_lasting_radar(middle_of(radar), period: 30s, last: 4500s)
  run_until(edit driver, ready_at)
  send_until(edit driver, channel(clear, :mhz80), 4500s)
  expect first_foul(rules, Chip.events) is none
}

test "an 80 MHz home has halves too" {
  var driver = Driver.start(only([channel(52, :mhz80)]), channel(52, :mhz80))
  add_lasting_radar(channel_56, period: 30s, last: 4000s)
  run_until(edit driver, 1349s)
  send_until(edit driver, channel(60, :mhz40), 4000s)
}

test "a single burst costs one lockout and one listening period" {
  var driver = Driver.start(only([channel(52, :mhz80)]), channel(52, :mhz80))
  add_storm(channel_56, at: 100s)
  run_until(edit driver, 1_347_007ms)
  expect driver.send("hello")
  run_until(edit driver, 1349s)
  send_until(edit driver, channel(52, :mhz80), 1400s)
}

test "the radar may be on a half that isn't shared" {
  var driver = Driver.start(half_shared, wide_home)
  add_lasting_radar(middle_of(40), period: 30s, last: 3580s)
  run_until(edit driver, 1349s)
  send_until(edit driver, channel(52, :mhz80), 4700s)
  run_until(edit driver, 4900s)
  send_until(edit driver, wide_home, 4910s)
}

test "pulses on an unshared half are ignored again once the owner picks it" {
  var driver = Driver.start(half_shared, wide_home)
  add_lasting_radar(middle_of(40), period: 30s, last: 3000s)
  run_until(edit driver, 500s)
  driver.set_home(channel(36, :mhz80))
  run_until(edit driver, 1694s)
  send_until(edit driver, channel(36, :mhz80), 3000s)
}

test "the spare only gives up checking in advance where a lasting radar could cost a wait" {
  (can_locate, refuge, spare) = each((false, 45s, 52), (true, 45s, 116), (false, 0s, 116))
  Chip.can_locate_pulses = can_locate
  var rules = only([52, 100, 116].map(number => channel(number, :mhz80)))
  rules.allowed.push(Allowance { channel: channel(36, :mhz20), listening: refuge })
  var driver = Driver.start(rules, channel(52, :mhz80))
  add_lasting_radar(channel_56, period: 30s, last: 200s)
  run_until(edit driver, 200s)
  expect driver.channel() == channel(100, :mhz80) and driver.spare() == channel(spare, :mhz80)
}

test "a burst on the unshared half is ignored once that half's lockout is over" {
  var driver = Driver.start(half_shared, wide_home)
  add_lasting_radar(channel_56, period: 30s, last: 1500s)
  add_storm(middle_of(40), at: 1400s)
  run_until(edit driver, 1304s)
  send_until(edit driver, channel(36, :mhz80), 1500s)
  expect not Logbook.radar.calls.any(call => 1400s <= call.args.detection.at < 1401s)
}

test "a radar that stays away for longer than a lockout costs another whole one" {
  var driver = Driver.start(half_shared, wide_home)
  for at in [100s, 1600s] { add_storm(channel_56, at) }
  run_until(edit driver, 1349s)
  expect is_on(driver, wide_home)

  run_until(edit driver, 1601s)
  while Chip.now() < 2802s {
    expect not driver.send("hello")
    run_for(edit driver, 100ms)
  }

  run_until(edit driver, 2803s)
  expect sends_on(edit driver, channel(36, :mhz80))
}

test "after a reset, a radar is traced until the chip shows that it can locate pulses" {
  Chip.can_locate_pulses = true
  rules = only([52, 100, 116].map(number => channel(number, :mhz80)))
  var driver = at_home(rules, at: 99s)
  add_storm(channel_56, at: 100s)
  run_until(edit driver, 200s)
  World.reset()
  driver = Driver.start(rules, channel(52, :mhz80))
  run_until(edit driver, chip_time(300s))
  expect is_on(driver, channel(60, :mhz40)) and driver.spare() == channel(52, :mhz40)

  World.add(:rhythm(burst(100, [1], 1, middle_of(60))), 310s - World.time)
  run_until(edit driver, chip_time(311s))
  expect driver.spare() == channel(100, :mhz80)
  run_until(edit driver, chip_time(357s))
  expect is_on(driver, channel(100, :mhz80))
}

// A home of any width above 20 MHz, whose parts may have different listening periods, and up to
// three other channels. One period is longer than the lockout.
fn draw_house(edit rng: random.Rng) -> (Rules, Channel) {
  periods = [0s, 1s, 1s, 1s, 3s, 3s, 30s]
  width = [Width.mhz40, Width.mhz80, Width.mhz160][rng.below(3)]
  homes = band.channels.filter(it => it.width == width)
  home = homes[rng.below(homes.size)]

  part = Width.all[rng.below(Int(width) + 1)]
  var channels = band.channels.filter(it => it.width == part and home.covers(it))
  others = band.channels.filter(it => not it.span().overlaps(home.span()))
  for _ in 0..max(rng.below(6) - 2, 0) { channels.push(others[rng.below(others.size)]) }

  var allowed = List<Allowance>()
  for channel in channels {
    allowed.push(Allowance { channel, listening: periods[rng.below(periods.size)] })
  }

  (Rules { ..samples.manufacturer, allowed, lockout: 20s }, home)
}

fn first_detection(events: [Event]) -> Duration? {
  events.first_where(event => event.happening is :radar(_, _))?.at
}

// Offers ten frames a second, and returns when the last break of a second or more ended. Both
// times are the board's.
fn serve_until(edit driver: Driver, end: Duration) -> Duration {
  var sent_at = World.time, back_at = 0s
  while World.time < end {
    if World.time - sent_at >= 1s { back_at = World.time }
    if driver.send("hello") { sent_at = World.time }
    run_for(edit driver, 100ms)
  }

  back_at
}

fn expect_service(seed: u64) {
  var rng = random.new(seed)
  (rules, home) = draw_house(edit rng)
  closed = rules.move_time + rules.lockout
  listening = rules.allowed.filter(it => home.covers(it.channel)).map(it => it.listening).max()
  radar = Channel { first: rng.between(home.first, home.last()), width: :mhz20 }
  period = rng.between(500, if rng.chance(0.5) { 3000 } else { closed.ms() - 20 }) * 1ms

  var driver = Driver.start(rules, home)
  add_lasting_radar(
    middle_of(radar.number()),
    period,
    last: 220s,
    first: rng.between(10, 70_000) * 1ms,
  )
  reset_at = if rng.chance(0.3) { rng.between(1, 120_000) * 1ms } else { 0s }
  if reset_at > 0s {
    run_until(edit driver, reset_at)
    World.reset()
    driver = Driver.start(rules, home)
  }

  back_at = serve_until(edit driver, 220s)
  closed_at = max(reset_at, first_detection(Chip.events) else 0s)
  expect back_at <= closed_at + closed + (listening else 0s) + 1s

  // Once the radar has stopped, the radio goes home without a break.
  expect serve_until(edit driver, 360s) == 0s and driver.channel() == home
  expect first_foul(rules, Chip.events) is none
}

test "in any house, a lasting radar costs at most one lockout and its listening" (seed: u64) {
  set_time_limit(120s)
  expect_service(seed)
}

// In each of these, a better channel outside home takes most of a lockout to check.
test "the radar isn't missed while there's a step up to check" {
  expect_service(u64(each(22_390, 30_912, 31_897)))
}

test "in any house, a single burst costs no more than the wait for the quickest slot" (seed: u64) {
  set_time_limit(120s)
  var rng = random.new(seed)
  (rules, home) = draw_house(edit rng)
  var driver = Driver.start(rules, home)
  run_until(edit driver, 100s)
  expect driver.channel() == home
  add_storm(middle_of(home.number()), at: 101s)

  // The move and its announcements take under half a second, and a retune takes 2 ms.
  waits = rules.allowed.map(it => {
    start = if home.covers(it.channel) {
      101_010ms + rules.move_time + rules.lockout
    } else {
      101_500ms
    }

    start + (rules.listening(it.channel.first) else panic("it's allowed"))
  })

  run_until(edit driver, waits.min() else panic("home is allowed"))
  expect driver.send("hello")
}
