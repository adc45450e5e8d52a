// Radar that takes turns among two or three intervals, from the air to the lockout.

import random
import ./helpers/channels { channel, channel_56, home }
import ./helpers/host { at_home, download, run_until }
import ./helpers/radars { add_storm, burst, draw_burst }
import ../band { Span }
import ../hardware { Chip, Logbook, Nvram }
import ../radar { Driver }
import ../rules { Rules }
import ../samples
import ../simulator { Board, Crackle, Rhythm, World }

const hail_ns: u32 = 3000
const rain_ns: u32 = 12_000

with Chip, Nvram, Logbook, World = Board.new(1)

// Returns what's logged for a burst whose first pulse comes at 50 s.
fn play(edit driver: Driver, rhythm: Rhythm) -> List<Text> {
  World.add(:rhythm(rhythm), 50s - Chip.now())
  run_until(edit driver, 50100ms)
  logged()
}

fn logged() -> List<Text> {
  Logbook.radar.calls.map(call => {
    found = call.args.detection
    "{(found.at - 50s).micros()} us: {call.args.receiver}, {found}"
  })
}

test "hail is found at its tenth pulse, and is left and locked out" {
  var driver = at_home(at: 47s)
  earlier = Chip.announce.calls.size
  expect play(edit driver, burst(hail_ns, [1000, 1130], 10))
    == ["9520 us: main, pattern 3 at 5276-5284 MHz: 10 pulses 1130 and 1000 us apart, 0 missed"]
  expect Logbook.radar.calls[0].args.detection.intervals_us() == [1130, 1000]
  expect Chip.announce.calls.size > earlier

  run_until(edit driver, 52s)
  expect not driver.channel().span().overlaps(channel_56)

  World.reset()
  driver = Driver.start(samples.manufacturer, home)
  expect driver.lockout_end(channel(56, :mhz20)) == 2s + 20m
}

test "hail is found at the ends of its range" {
  var driver = at_home(at: 47s)
  second = each(850, 1500)
  expect play(edit driver, burst(hail_ns, [800, second], 10)).size == 1
  expect Logbook.radar.calls[0].args.detection.intervals_us() == [second, 800]
}

test "rain is found at its twelfth pulse, in either order" {
  var driver = at_home(at: 47s)
  (gaps, at, words) =
    each(([600, 850, 710], 7930, "710, 600 and 850"), ([600, 710, 850], 7790, "850, 600 and 710"))

  expect play(edit driver, burst(rain_ns, gaps, 12))
    == ["{at} us: main, pattern 4 at 5276-5284 MHz: 12 pulses {words} us apart, 0 missed"]
}

test "rain on the spare locks out its channels, and the radio stays on the air" {
  var driver = at_home(at: 47s)
  expect driver.spare() == channel(100, :mhz80)
  gaps = each([600, 850, 710], [600, 710, 850])
  _ = play(edit driver, burst(rain_ns, gaps, 12, Span { low_mhz: 5526, high_mhz: 5534 }))
  expect Logbook.radar.calls.map(call => call.args.receiver) == [:spare]

  run_until(edit driver, 53s)
  locked = [100, 104, 108, 112].filter(number => driver.lockout_end(channel(number, :mhz20)) > 0s)
  expect locked == [104, 108]
  expect driver.state() == :on_air and driver.channel() == home
}

fn is_found(width_ns: u32, gaps_us: [Int], pulses: Int) -> Bool {
  var driver = at_home(at: 47s)
  not play(edit driver, burst(width_ns, gaps_us, pulses)).is_empty()
}

test is_found {
  hail_ns, [1000, 1130], 9     => false
  hail_ns, [1000], 30          => false
  hail_ns, [1000, 1010], 30    => false
  hail_ns, [1000, 1600], 30    => false
  rain_ns, [600, 850], 30      => false
  rain_ns, [600, 850, 710], 11 => false
}

// Plays hail from 50 s, with some beats silent and others under a 50-byte frame. They're numbered
// from 1.
fn play_hail(beats: Int, silent: [Int] = [], hidden: [Int] = []) -> List<Text> {
  var driver = at_home(at: 47s)
  for beat in 1..=beats {
    due = 50s + (beat - 1) / 2 * 2130us + (beat - 1) % 2 * 1000us
    run_until(edit driver, due - 50us)
    if not silent.has(beat) { World.add(:rhythm(burst(hail_ns, [1], 1)), due - Chip.now()) }
    if hidden.has(beat) { expect driver.send([u8(0); 50]) }
    run_until(edit driver, due + 100us)
    if Logbook.radar called { break }
  }

  logged()
}

fn hail_at(us: Int, missed: Int, words: Str) -> Text {
  "{us} us: main, pattern 3 at 5276-5284 MHz: 10 pulses {words} us apart, {missed} missed"
}

test "three beats may be lost" {
  expect play_hail(13, silent: [3, 6, 9]) == [hail_at(12_780, 3, "1000 and 1130")]
}

test "four beats may not be lost" { expect play_hail(14, silent: [3, 6, 9, 12]) == [] }

test "beats that our frames hid are excused" {
  expect play_hail(14, hidden: [3, 6, 9, 12]) == [hail_at(13_780, 4, "1130 and 1000")]
}

test "a place that's heard only once shows nothing" {
  expect play_hail(30, hidden: List.filled_by(14, n => 4 + 2 * n)) == []
}

test "a place that's heard twice is enough" {
  expect play_hail(30, hidden: List.filled_by(13, n => 6 + 2 * n))
    == [hail_at(14_910, 5, "1000 and 1130")]
}

test "hail from before a retune doesn't count toward hail after it" {
  allowed = samples.manufacturer.allowed.filter(it => it.channel.number() is 52 | 116)
  var driver = at_home(Rules { ..samples.manufacturer, allowed }, at: 47s)
  run_until(edit driver, 100s)
  expect driver.spare() == channel(116, :mhz80)
  add_storm(channel_56)
  run_until(edit driver, 100100ms)
  :moving(notice) = driver.state() else panic("the storm wasn't found")

  // The retune takes 2 ms, and hides the tenth pulse and the eleventh. A 21st is the tenth after
  // it.
  pulses = each(20, 21)
  span = Span { low_mhz: 5316, high_mhz: 5324 }
  World.add(:rhythm(burst(hail_ns, [1000, 1130], pulses, span)), notice.at - 9ms - Chip.now())
  run_until(edit driver, notice.at + 50ms)
  expect driver.channel() == channel(60, :mhz40)

  heard = Chip.next_report.calls.filter_map(call => {
    if call.result is :pulse(pulse) and pulse.width_ns == hail_ns { pulse.at } else { none }
  })

  expect heard.count(at => at < notice.at) == 9 and heard.size == pulses - 2
  expect Logbook.radar.calls.count(call => call.args.detection.pattern == 3) == pulses - 20
}

// Sends 1,500-byte frames as fast as the pauses allow, in noise of 1,000 pulses a second.
fn download_in_noise(edit driver: Driver, duration: Duration) {
  noise = Crackle { span: home.span(), min_width_ns: 100, max_width_ns: 40_000, mean_gap: 1ms }
  World.add(:crackle(noise), 1us)
  download(edit driver, duration)
}

fn is_found_in_noise(number: Size, edit rng: random.Rng) -> Bool {
  radar = draw_burst(edit rng, samples.manufacturer.patterns[number])
  var board = Board.new(rng.next())
  with Chip, Nvram, Logbook, World = edit board {
    var driver = at_home(at: 47s)
    World.add(:rhythm(radar), rng.between(50_000, 60_000) * 1us)
    download_in_noise(edit driver, 110ms)
  }

  board.events.any(event => event.happening is :radar(:main, found) and found.pattern == number)
}

test "during a download in noise, at least 95 of 100 bursts of hail and of rain are found" {
  set_time_limit(120s)
  number = each(3, 4)
  var rng = random.new(1), found = 0
  for _ in 0..100 {
    if is_found_in_noise(number, edit rng) { found += 1 }
  }

  expect found >= 95
}

test "ten minutes of that download and noise give no detection" {
  set_time_limit(120s)
  var board = Board.new(1)
  with Chip, Nvram, Logbook, World = edit board {
    var driver = at_home(at: 47s)
    download_in_noise(edit driver, 10m)
  }

  expect not board.events.any(event => event.happening is :radar(_, _))
}
