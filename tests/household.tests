// Runs the whole driver through random days in a noisy house, and has the referee judge them.

import random
import ./helpers/channels { home }
import ./helpers/host { run_for }
import ./helpers/radars { burst, draw_gaps, draw_width }
import ./referee { Hang, first_foul }
import ../band
import ../band { Channel, Span }
import ../hardware { Chip, Logbook, Nvram, Receiver, erased }
import ../radar { Driver }
import ../rules { Allowance, Rules }
import ../samples
import ../simulator { Board, Crackle, Rhythm, World }

// The waits are short, so that a few steps see lockouts begin and end.
fn brisk_rules(edit rng: random.Rng) -> Rules {
  var allowed = List<Allowance>()
  for first in [0, 4, 8] {
    if first == 4 or rng.chance(0.6) {
      listening = if first == 0 { 0s } else { rng.between(1, 4) * 200ms }
      allowed.push(Allowance { channel: Channel { first, width: :mhz80 }, listening })
    }
  }

  Rules {
    ..samples.manufacturer,
    allowed,
    move_time: 300ms,
    lockout: 2s,
    announcements: u8(rng.below(7)),
    announcement_gap: 60ms,
  }
}

// Radars are drawn from the first `kinds` sample patterns, of which three are steady.
fn burst_near(edit rng: random.Rng, span: Span, kinds: Int = 3) -> Rhythm {
  pattern = samples.manufacturer.patterns[rng.below(kinds)]
  middle = u16(rng.between(span.low_mhz, span.high_mhz))
  around = Span { low_mhz: middle - 3, high_mhz: middle + 3 }

  // The tests with fixed seeds need the width to be drawn first, and `draw_burst` draws it last.
  burst(draw_width(edit rng, pattern), draw_gaps(edit rng, pattern), pattern.burst, around)
}

fn add_crackle(mean_gap: Duration) {
  span = Span { low_mhz: 5170, high_mhz: 5570 }
  World.add(:crackle(Crackle { span, min_width_ns: 100, max_width_ns: 40_000, mean_gap }), 1us)
}

// Offers a frame, and then rests for `pause`, until the time is up.
fn serve(edit driver: Driver, duration: Duration, bytes: Size = 100, pause: Duration = 20ms) {
  frame = List.filled(bytes, u8(0))
  end = Chip.now() + duration
  while Chip.now() < end {
    _ = driver.send(frame)
    run_for(edit driver, pause)

    is_settled = driver.state() is not :moving(_) and driver.next_poll() > Chip.now()
    if is_settled {
      expect driver.channel().width.slots <= driver.home().width.slots
      expect driver.spare().width.slots <= driver.home().width.slots
    }
  }
}

// The owner often picks the channel of one of the receivers, and sometimes one that isn't allowed.
fn choose_home(edit rng: random.Rng, edit driver: Driver, rules: Rules) {
  any_channel = band.channels[rng.below(band.channels.size)]
  allowed = band.channels.filter(it => rules.allows(it))
  picks = [driver.channel(), driver.spare(), allowed[rng.below(allowed.size)], any_channel]
  (pick, before) = (picks[rng.below(4)], driver.home())
  lockouts = band.channels.map(it => driver.lockout_end(it))
  if rules.allows(pick) {
    driver.set_home(pick)
    expect driver.home() == pick
  } else {
    expect driver.set_home(pick) fails :not_allowed(_)
    expect driver.home() == before
  }

  expect band.channels.map(it => driver.lockout_end(it)) == lockouts
}

fn hang(start: Duration, duration: Duration) -> Hang {
  World.pass(duration)
  Hang { start, end: start + duration }
}

// Channels are wider, and the radio stays until its last call, which leaves little time to spare.
fn harsh_rules(edit rng: random.Rng) -> Rules {
  var rules = brisk_rules(edit rng)
  rules.allowed.push(Allowance { channel: Channel { first: 12, width: :mhz80 }, listening: 400ms })
  if rng.chance(0.7) { (rules.announcements, rules.announcement_gap) = (40, 10ms) }
  if rng.chance(0.5) { rules.lockout = 4s }
  rules
}

// How likely each step is on a mild day and on a harsh one.
table Step       | mild: F64 | harsh: F64 {
  radar_on_main  | 4.0       | 3.0
  radar_on_spare | 2.0       | 2.0
  wait           | 4.0       | 5.0
  hang           | 1.0       | 1.0
  flood          | 1.0       | 1.0
  reset          | 1.0       | 1.0
  two_radars     | 0.0       | 2.0
  memory_fails   | 0.0       | 1.0
  memory_heals   | 0.0       | 3.0
  power_cut      | 0.0       | 1.0
  long_radars    | 0.0       | 1.0
}

fn expect_fair_day(seed: u64, is_harsh: Bool = false, kinds: Int = 3, has_owner: Bool = false) {
  var rng = random.new(seed), board = Board.new(seed)
  rules = if is_harsh { harsh_rules(edit rng) } else { brisk_rules(edit rng) }
  if is_harsh { board.write_time = rng.between(3, 5) * 1ms }
  weights = Step.all.map(step => if is_harsh { step.harsh } else { step.mild })
  var wanted = if rules.allows(Channel { first: 0, width: :mhz160 }) and rng.chance(0.5) {
    Channel { first: 0, width: :mhz160 }
  } else {
    home
  }

  board.can_locate_pulses = rng.chance(0.7)
  var hangs = List<Hang>()
  with Chip, Nvram, Logbook, World = edit board {
    var driver = Driver.start(rules, wanted)
    add_crackle(20ms)
    for _ in 0..25 {
      match Step.all[rng.weighted(weights) else panic("no weights")] {
        :radar_on_main =>
          World.add(:rhythm(burst_near(edit rng, driver.channel().span(), kinds)), 1ms)
        :radar_on_spare =>
          World.add(:rhythm(burst_near(edit rng, driver.spare().span(), kinds)), 1ms)
        :wait => serve(edit driver, rng.below(1500) * 1ms)
        :hang => hangs.push(hang(World.time, rng.below(500) * 1ms))
        :flood => {
          World.add(
            :rhythm(Rhythm {
              span: wanted.span(),
              width_ns: 100,
              interval: 3us,
              pulses: rng.between(1, 300),
            }),
            1us,
          )
          hangs.push(hang(World.time, 1ms))
        }
        :reset => {
          World.reset()
          driver = Driver.start(rules, wanted)
        }
        :two_radars => {
          // The second comes at about the time when the first one's move is due.
          World.add(:rhythm(burst_near(edit rng, driver.channel().span(), kinds)), 1ms)
          second = if rng.chance(0.7) { driver.spare() } else { driver.channel() }
          World.add(
            :rhythm(burst_near(edit rng, second.span(), kinds)),
            rng.between(250, 310) * 1ms,
          )
          serve(edit driver, rng.between(250, 400) * 1ms)
        }
        :long_radars => for channel in [driver.channel(), driver.spare()] {
          if rng.chance(0.3) { continue }
          radar = burst_near(edit rng, channel.span(), kinds)
          World.add(:rhythm(Rhythm { ..radar, pulses: 400ms / radar.interval }), 1ms)
        }
        :memory_fails => {
          Nvram.memory.can_write = false
          Nvram.memory.rubbish = if rng.chance(0.8) { erased } else { u8(rng.below(256)) }
        }
        :memory_heals => Nvram.memory.can_write = true
        :power_cut => {
          // It's likely to come while this radar is being saved, or while the radio is moving.
          target = if rng.chance(0.5) { driver.spare() } else { driver.channel() }
          World.add(:rhythm(burst_near(edit rng, target.span(), kinds)), 1ms)
          delay = rng.between(1, if rng.chance(0.7) { 60_000 } else { 400_000 }) * 1us
          World.cut_power(delay)
          serve(edit driver, delay)
          World.reset()
          driver = Driver.start(rules, wanted)
        }
      }

      serve(edit driver, rng.below(3) * rng.below(40) * 1ms)

      // These come close enough together to override each other's moves, and those after radar.
      while has_owner and rng.chance(0.5) {
        choose_home(edit rng, edit driver, rules)
        wanted = driver.home()
        serve(edit driver, rng.below(3) * rng.below(80) * 1ms)
      }
    }

    Nvram.memory.can_write = true
    serve(edit driver, rules.lockout + 5s)
    expect driver.channel() == wanted and driver.send("hello")
  }

  expect board.memory.cells.all(cell => cell == erased)
  expect first_foul(rules, board.events, hangs) is none
}

test "no rule is broken, and the radio always gets home again" (seed: u64) {
  set_time_limit(120s)
  expect_fair_day(seed)
}

test "no rule is broken with two radars, a failing memory and power cuts" (seed: u64) {
  set_time_limit(120s)
  for day in 0..5 { expect_fair_day(seed +% u64(day), is_harsh: true) }
}

test "no rule is broken when some of the radars are staggered" (seed: u64, is_harsh: Bool) {
  set_time_limit(120s)
  expect_fair_day(seed, is_harsh, kinds: samples.manufacturer.patterns.size)
}

test "no rule is broken when the owner keeps changing the home channel" (
  seed: u64,
  is_harsh: Bool,
) {
  set_time_limit(120s)
  expect_fair_day(seed, is_harsh, has_owner: true)
}

test "a radio that sat out a lockout without retuning may announce again" { expect_fair_day(68) }

fn expect_timely_move(seed: u64) {
  var rng = random.new(seed), board = Board.new(seed)
  rules = brisk_rules(edit rng)
  radar = burst_near(edit rng, home.span())
  var start = 0s, finder = Receiver.main
  with Chip, Nvram, Logbook, World = edit board {
    var driver = Driver.start(rules, home)
    serve(edit driver, 3s)
    expect driver.channel() == home

    // A spare that has nowhere else to listen hears the radar first, since it isn't deafened.
    if driver.spare() == home { finder = :spare }

    // One long frame hides about half of the burst, and the rest falls between frames.
    add_crackle(1ms)
    start = Chip.now()
    length = radar.interval * radar.pulses
    World.add(:rhythm(radar), 10us)
    World.pass(radar.interval * 5)
    expect driver.send(List.filled(length.micros() / 2, u8(0)))
    serve(edit driver, 1s, pause: 100ms)
    expect not driver.channel().span().overlaps(radar.span) or not driver.send("hello")
  }

  found = board.events.first_where(event => event.happening is :radar(_, _)) else panic("no radar")
  :radar(receiver, detection) = found.happening else panic("not radar")
  left = board.events.first_where(event => event.at > start and event.happening is :tuned(:main, _))
  expect receiver == finder and detection.span.overlaps(radar.span)
  expect if finder == :main { detection.missed > 5 } else { detection.missed == 0 }
  expect left is some(event) and event.at <= detection.at + rules.move_time
  expect first_foul(rules, board.events) is none
}

test "under traffic and noise, radar is found and the radio is gone in time" (seed: u64) {
  set_time_limit(120s)
  expect_timely_move(seed)
}

test "the spare can find the main channel's radar" { expect_timely_move(12811585100477471078) }

test "household noise alone doesn't move a busy radio" {
  set_time_limit(120s)
  var board = Board.new(7)
  with Chip, Nvram, Logbook, World = edit board {
    var driver = Driver.start(Rules { ..samples.manufacturer, airtime_percent: 100 }, home)
    serve(edit driver, 47s)
    add_crackle(200us)

    // An oven follows the mains, and a phone has a frame every 10 ms.
    World.add(
      :rhythm(Rhythm { span: home.span(), width_ns: 20_000, interval: 20ms, pulses: 500 }),
      1ms,
    )
    World.add(
      :rhythm(Rhythm { span: home.span(), width_ns: 1000, interval: 10ms, pulses: 1000 }),
      2ms,
    )
    serve(edit driver, 10s, bytes: 950, pause: 1ms)
    expect driver.channel() == home
  }

  expect not board.events.any(event => event.happening is :radar(_, _))
}
