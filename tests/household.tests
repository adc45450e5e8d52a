// Runs the whole driver through random days in a noisy house, and has the referee judge them.

import random
import ./helpers/channels { home }
import ./helpers/host { run_for }
import ./helpers/radars { burst, draw_gaps, draw_width, steady_samples }
import ./referee { Hang, first_foul }
import ../band
import ../band { Channel, Span }
import ../hardware { Chip, Logbook, Nvram, Receiver, erased }
import ../radar { Driver }
import ../rules { Allowance, Pattern, Rules }
import ../samples
import ../simulator { Board, Crackle, Rhythm, World }

// The waits are short, so that a few steps see lockouts begin and end.
fn brisk_rules(edit rng: random.Rng) -> Rules {
  var allowed = List<Allowance>()
  for first in [0, 4, 8] {
    if first == 4 or rng.chance(0.6) {
      listening = if first == 0 { 0s } else { rng.between(1, 4) * 200ms }
      allowed.push(Allowance { channel: Channel { first, width: :mhz80 }, listening })
    }
  }

  Rules {
    ..samples.manufacturer,
    allowed,
    move_time: 300ms,
    lockout: 2s,
    announcements: u8(rng.below(7)),
    announcement_gap: 60ms,
  }
}

// Returns a whole burst that fits one of these patterns, and is centered within the span.
fn burst_near(edit rng: random.Rng, span: Span, patterns: [Pattern]) -> Rhythm {
  pattern = patterns[rng.below(patterns.size)]
  middle = u16(rng.between(span.low_mhz, span.high_mhz))
  around = Span { low_mhz: middle - 3, high_mhz: middle + 3 }

  // The tests with fixed seeds need the width to be drawn first, and `draw_burst` draws it last.
  burst(draw_width(edit rng, pattern), draw_gaps(edit rng, pattern), pattern.burst, around)
}

fn add_crackle(mean_gap: Duration) {
  span = Span { low_mhz: 5170, high_mhz: 5570 }
  World.add(:crackle(Crackle { span, min_width_ns: 100, max_width_ns: 40_000, mean_gap }), 1us)
}

// Offers a frame, and then rests for `pause`, until the time is up.
fn serve(edit driver: Driver, duration: Duration, bytes: Size = 100, pause: Duration = 20ms) {
  frame = List.filled(bytes, u8(0))
  end = Chip.now() + duration
  while Chip.now() < end {
    _ = driver.send(frame)
    run_for(edit driver, pause)

    is_settled = driver.state() is not :moving(_) and driver.next_poll() > Chip.now()
    if is_settled {
      expect driver.channel().width.slots <= driver.home().width.slots
      expect driver.spare().width.slots <= driver.home().width.slots
    }
  }
}

// The owner often picks the channel of one of the receivers, and sometimes one that isn't allowed.
fn choose_home(edit rng: random.Rng, edit driver: Driver, rules: Rules) {
  any_channel = band.channels[rng.below(band.channels.size)]
  allowed = band.channels.filter(it => rules.allows(it))
  picks = [driver.channel(), driver.spare(), allowed[rng.below(allowed.size)], any_channel]
  (pick, before) = (picks[rng.below(4)], driver.home())
  lockouts = band.channels.map(it => driver.lockout_end(it))
  if rules.allows(pick) {
    driver.set_home(pick)
    expect driver.home() == pick
  } else {
    expect driver.set_home(pick) fails :not_allowed(_)
    expect driver.home() == before
  }

  expect band.channels.map(it => driver.lockout_end(it)) == lockouts
}

// Channels are wider, and the radio stays until its last call, which leaves little time to spare.
fn harsh_rules(edit rng: random.Rng) -> Rules {
  var rules = brisk_rules(edit rng)
  rules.allowed.push(Allowance { channel: Channel { first: 12, width: :mhz80 }, listening: 400ms })
  if rng.chance(0.7) { (rules.announcements, rules.announcement_gap) = (40, 10ms) }
  if rng.chance(0.5) { rules.lockout = 4s }
  rules
}

// How likely each step is on a mild day and on a harsh one.
table Step       | mild: F64 | harsh: F64 {
  radar_on_main  | 4.0       | 3.0
  radar_on_spare | 2.0       | 2.0
  wait           | 4.0       | 5.0
  hang           | 1.0       | 1.0
  flood          | 1.0       | 1.0
  reset          | 1.0       | 1.0
  two_radars     | 0.0       | 2.0
  memory_fails   | 0.0       | 1.0
  memory_heals   | 0.0       | 3.0
  power_cut      | 0.0       | 1.0
  long_radars    | 0.0       | 1.0
}

// What a day has drawn so far, and what the referee has to be told of it.
type Day {
  rng: random.Rng,
  rules: Rules,
  radars: List<Pattern>,  // The kinds that turn up.
  wanted: Channel,        // The owner's last choice, which the host keeps through a reset.
  hangs: List<Hang> = [],
}

// Draws the rules and the home channel, and sets up the board.
fn Day.draw(seed: u64, is_harsh: Bool, radars: [Pattern], edit board: Board) -> Day {
  var rng = random.new(seed)
  rules = if is_harsh { harsh_rules(edit rng) } else { brisk_rules(edit rng) }
  if is_harsh { board.write_time = rng.between(3, 5) * 1ms }
  wide = Channel { first: 0, width: :mhz160 }
  wanted = if rules.allows(wide) and rng.chance(0.5) { wide } else { home }
  board.can_locate_pulses = rng.chance(0.7)
  Day { rng, rules, radars, wanted }
}

fn Day.radar_near(edit self, channel: Channel) -> Rhythm {
  burst_near(edit @rng, channel.span(), @radars)
}

// The host stops polling. `start` is the board's time.
fn Day.hang(edit self, start: Duration, duration: Duration) {
  World.pass(duration)
  @hangs.push(Hang { start, end: start + duration })
}

fn Day.flood(edit self, start: Duration) {
  pulses = @rng.between(1, 300)
  World.add(:rhythm(Rhythm { span: @wanted.span(), width_ns: 100, interval: 3us, pulses }), 1us)
  @hang(start, 1ms)
}

fn Day.reset(self, edit driver: Driver) {
  World.reset()
  driver = Driver.start(@rules, @wanted)
}

// The second comes at about the time when the first one's move is due.
fn Day.add_two_radars(edit self, edit driver: Driver) {
  World.add(:rhythm(@radar_near(driver.channel())), 1ms)
  second = @radar_near(if @rng.chance(0.7) { driver.spare() } else { driver.channel() })
  World.add(:rhythm(second), @rng.between(250, 310) * 1ms)
  serve(edit driver, @rng.between(250, 400) * 1ms)
}

fn Day.add_long_radars(edit self, driver: Driver) {
  for channel in [driver.channel(), driver.spare()] {
    if @rng.chance(0.3) { continue }
    radar = @radar_near(channel)
    World.add(:rhythm(Rhythm { ..radar, pulses: 400ms / radar.interval }), 1ms)
  }
}

// The cut is likely to come while a radar is being saved, or while the radio is moving.
fn Day.cut_power(edit self, edit driver: Driver) {
  target = if @rng.chance(0.5) { driver.spare() } else { driver.channel() }
  World.add(:rhythm(@radar_near(target)), 1ms)
  delay = @rng.between(1, if @rng.chance(0.7) { 60_000 } else { 400_000 }) * 1us
  World.cut_power(delay)
  serve(edit driver, delay)
  @reset(edit driver)
}

// Takes a step, and then lets a little time pass.
fn Day.take_step(edit self, step: Step, edit driver: Driver, edit board: Board) {
  with Chip, Nvram, Logbook, World = edit board {
    match step {
      :radar_on_main => World.add(:rhythm(@radar_near(driver.channel())), 1ms)
      :radar_on_spare => World.add(:rhythm(@radar_near(driver.spare())), 1ms)
      :wait => serve(edit driver, @rng.below(1500) * 1ms)
      :hang => @hang(World.time, @rng.below(500) * 1ms)
      :flood => @flood(World.time)
      :reset => @reset(edit driver)
      :two_radars => @add_two_radars(edit driver)
      :long_radars => @add_long_radars(driver)
      :memory_fails => {
        Nvram.memory.can_write = false
        Nvram.memory.rubbish = if @rng.chance(0.8) { erased } else { u8(@rng.below(256)) }
      }
      :memory_heals => Nvram.memory.can_write = true
      :power_cut => @cut_power(edit driver)
    }

    serve(edit driver, @rng.below(3) * @rng.below(40) * 1ms)
  }
}

// The choices come close enough together to override each other's moves, and those after radar.
fn Day.let_owner_choose(edit self, edit driver: Driver) {
  while @rng.chance(0.5) {
    choose_home(edit @rng, edit driver, @rules)
    @wanted = driver.home()
    serve(edit driver, @rng.below(3) * @rng.below(80) * 1ms)
  }
}

// With a sound memory and no more radar, the radio gets home and every cell is erased.
fn Day.expect_recovery(self, edit driver: Driver, edit board: Board) {
  board.memory.can_write = true
  with Chip, Nvram, Logbook, World = edit board {
    serve(edit driver, @rules.lockout + 5s)
    expect driver.channel() == @wanted and driver.send("hello")
  }

  expect board.memory.cells.all(cell => cell == erased)
}

fn expect_fair_day(
  seed: u64,
  is_harsh: Bool = false,
  radars: [Pattern] = steady_samples,
  has_owner: Bool = false,
) {
  var board = Board.new(seed), day = Day.draw(seed, is_harsh, radars, edit board)
  var driver = with Chip, Nvram = edit board { Driver.start(day.rules, day.wanted) }
  with World = edit board { add_crackle(20ms) }

  weights = Step.all.map(step => if is_harsh { step.harsh } else { step.mild })
  for _ in 0..25 {
    step = Step.all[day.rng.weighted(weights) else panic("no weights")]
    day.take_step(step, edit driver, edit board)
    if has_owner {
      with Chip, Nvram, Logbook, World = edit board { day.let_owner_choose(edit driver) }
    }
  }

  day.expect_recovery(edit driver, edit board)
  expect first_foul(day.rules, board.events, day.hangs) is none
}

test "no rule is broken, and the radio always gets home again" (seed: u64) {
  set_time_limit(120s)
  expect_fair_day(seed)
}

test "no rule is broken with two radars, a failing memory and power cuts" (seed: u64) {
  set_time_limit(120s)
  for day in 0..5 { expect_fair_day(seed +% u64(day), is_harsh: true) }
}

test "no rule is broken when some of the radars are staggered" (seed: u64, is_harsh: Bool) {
  set_time_limit(120s)
  expect_fair_day(seed, is_harsh, radars: samples.manufacturer.patterns)
}

test "no rule is broken when the owner keeps changing the home channel" (
  seed: u64,
  is_harsh: Bool,
) {
  set_time_limit(120s)
  expect_fair_day(seed, is_harsh, has_owner: true)
}

test "a radio that sat out a lockout without retuning may announce again" { expect_fair_day(68) }

fn expect_timely_move(seed: u64) {
  var rng = random.new(seed), board = Board.new(seed)
  rules = brisk_rules(edit rng)
  radar = burst_near(edit rng, home.span(), steady_samples)
  var start = 0s, finder = Receiver.main
  with Chip, Nvram, Logbook, World = edit board {
    var driver = Driver.start(rules, home)
    serve(edit driver, 3s)
    expect driver.channel() == home

    // A spare that has nowhere else to listen hears the radar first, since it isn't deafened.
    if driver.spare() == home { finder = :spare }

    // One long frame hides about half of the burst, and the rest falls between frames.
    add_crackle(1ms)
    start = Chip.now()
    length = radar.interval * radar.pulses
    World.add(:rhythm(radar), 10us)
    World.pass(radar.interval * 5)
    expect driver.send(List.filled(length.micros() / 2, u8(0)))
    serve(edit driver, 1s, pause: 100ms)
    expect not driver.channel().span().overlaps(radar.span) or not driver.send("hello")
  }

  found = board.events.first_where(event => event.happening is :radar(_, _)) else panic("no radar")
  :radar(receiver, detection) = found.happening else panic("not radar")
  left = board.events.first_where(event => event.at > start and event.happening is :tuned(:main, _))
  expect receiver == finder and detection.span.overlaps(radar.span)
  expect if finder == :main { detection.missed > 5 } else { detection.missed == 0 }
  expect left is some(event) and event.at <= detection.at + rules.move_time
  expect first_foul(rules, board.events) is none
}

test "under traffic and noise, radar is found and the radio is gone in time" (seed: u64) {
  set_time_limit(120s)
  expect_timely_move(seed)
}

test "the spare can find the main channel's radar" { expect_timely_move(12811585100477471078) }

test "household noise alone doesn't move a busy radio" {
  set_time_limit(120s)
  var board = Board.new(7)
  with Chip, Nvram, Logbook, World = edit board {
    var driver = Driver.start(Rules { ..samples.manufacturer, airtime_percent: 100 }, home)
    serve(edit driver, 47s)
    add_crackle(200us)

    // An oven follows the mains, and a phone has a frame every 10 ms.
    World.add(
      :rhythm(Rhythm { span: home.span(), width_ns: 20_000, interval: 20ms, pulses: 500 }),
      1ms,
    )
    World.add(
      :rhythm(Rhythm { span: home.span(), width_ns: 1000, interval: 10ms, pulses: 1000 }),
      2ms,
    )
    serve(edit driver, 10s, bytes: 950, pause: 1ms)
    expect driver.channel() == home
  }

  expect not board.events.any(event => event.happening is :radar(_, _))
}
