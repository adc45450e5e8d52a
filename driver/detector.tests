import random
import ../band { Span }
import ../samples { storm_radar }
import ../tests/helpers/radars { steady_samples }

const here = Span { low_mhz: 5255, high_mhz: 5265 }
const elsewhere = Span { low_mhz: 5295, high_mhz: 5305 }

fn pulse_at(us: Int, width_ns: u32 = 1000, span: Span = here) -> Pulse {
  Pulse { at: 1s + us * 1us, width_ns, span }
}

fn on_beats(beats: [Int], interval_us: Int = 1000) -> List<Pulse> {
  beats.map(beat => pulse_at(beat * interval_us))
}

fn detections(
  pattern: Pattern,
  pulses: [Pulse],
  deafness: Deafness = Deafness.new(),
) -> List<Detection> {
  var detector = Detector.new(0, pattern, 0s)
  pulses.sorted_by(pulse => pulse.at).filter_map(pulse => detector.hear(pulse, deafness))
}

fn is_storm(beats: [Int], interval_us: Int) -> Bool {
  not detections(storm_radar, on_beats(beats, interval_us)).is_empty()
}

test is_storm {
  [0, 1, 2, 3, 4, 5, 6, 7], 900        => true
  [0, 1, 2, 3, 4, 5, 6, 7], 1600       => true
  [0, 1, 2, 3, 4, 5, 6, 7], 899        => false
  [0, 1, 2, 3, 4, 5, 6, 7], 1601       => false
  [0, 1, 2, 3, 4, 5, 6], 1000          => false
  [0, 2, 3, 4, 6, 7, 8, 10], 1000      => true
  [0, 2, 3, 4, 6, 7, 9, 11], 1000      => false
  [0, 2, 4, 6, 8, 10, 12, 14], 1000    => false
  [0, 0, 1, 1, 2, 2, 3, 3, 4, 4], 1000 => false
}

test "the evidence has the radar's pulses and none of the noise" {
  radar = on_beats([0, 1, 2, 4, 5, 6, 7, 8])
  found = detections(storm_radar, radar + [pulse_at(350), pulse_at(3005), pulse_at(7990)])

  expect found.size == 1
  expect found[0].pulses() == radar.reversed()
  expect "{found[0]}" == "pattern 0 at 5255-5265 MHz: 8 pulses 1000 us apart, 1 missed"
}

test "a pulse of the wrong width or frequency doesn't count" {
  last = each(pulse_at(7000, 499), pulse_at(7000, 2001), pulse_at(7000, span: elsewhere))
  expect detections(storm_radar, on_beats([0, 1, 2, 3, 4, 5, 6]) + [last]).is_empty()
}

test "a detection covers the frequencies of all its pulses" {
  wide = pulse_at(3000, span: Span { low_mhz: 5260, high_mhz: 5275 })
  found = detections(storm_radar, on_beats([0, 1, 2, 4, 5, 6, 7]) + [wide])
  expect found.map(detection => "{detection.span}") == ["5255-5275 MHz"]
}

test "a train is reported once, and doesn't hide one on another frequency" {
  first = List.filled_by(12, beat => pulse_at(beat * 1000))
  second = List.filled_by(12, beat => pulse_at(beat * 1300 + 50, span: elsewhere))
  expect detections(storm_radar, first + second).map(found => found.span) == [here, elsewhere]
}

test "one radar's detection doesn't hide another that partly overlaps it" {
  wider = Span { low_mhz: 5260, high_mhz: 5275 }
  second = List.filled_by(8, beat => pulse_at(beat * 1300 + 50, span: wider))
  found = detections(storm_radar, on_beats([0, 1, 2, 3, 4, 5, 6, 7]) + second)
  expect found.map(detection => detection.span) == [here, wider]
}

test "a storm of pulses of another width can't hide a radar" {
  noise = List.filled_by(2000, n => pulse_at(n * 4, 3000))
  expect detections(storm_radar, noise + on_beats([0, 1, 2, 3, 4, 5, 6, 7])).size == 1
}

test "a radar is found as long as its first pulse is among the last 64 of its width" {
  crowd = each(57, 58)
  noise = List.filled_by(crowd, n => pulse_at(100 + n, span: elsewhere))
  found = detections(storm_radar, noise + on_beats([0, 1, 2, 3, 4, 5, 6, 7]))
  expect found.size == if crowd + 7 <= 64 { 1 } else { 0 }
}

fn transmitting(from_us: Int, to_us: Int) -> Deafness {
  var deafness = Deafness.new()
  deafness.add(pulse_at(from_us).at, pulse_at(to_us).at)
  deafness
}

test "a long gap is allowed only where we were transmitting" {
  radar = on_beats([0, 1, 2, 3, 20, 21, 22, 23])
  expect detections(storm_radar, radar).is_empty()
  expect detections(storm_radar, radar, transmitting(3500, 15_500)).is_empty()
  expect detections(storm_radar, radar, transmitting(3500, 16_500)).map(it => it.missed) == [16]
}

test "a gap can't make a train longer than a burst" {
  radar = on_beats([0, 1, 2, 3, 21, 22, 23, 24])
  expect detections(storm_radar, radar, transmitting(3500, 20_500)).is_empty()
}

test "radar is found if enough of a burst falls between our frames" (seed: u64) {
  var rng = random.new(seed)
  for pattern in steady_samples {
    interval = rng.between(pattern.min_interval_us, pattern.max_interval_us)
    var beats = List.filled_by(pattern.burst, beat => beat)
    rng.shuffle(edit beats)

    // Each hidden pulse has only its first microsecond under a frame.
    var deafness = Deafness.new(), pulses = List<Pulse>()
    for beat in 0..pattern.burst {
      pulse = pulse_at(beat * interval + rng.between(-2, 2), pattern.max_width_ns)
      start = pulse.at - Int(pulse.width_ns / 1000) * 1us
      if beats[..pattern.needed].has(beat) {
        pulses.push(pulse)
      } else {
        deafness.add(start - 100us, start + 1us)
      }
    }

    expect detections(pattern, pulses, deafness).size == 1
  }
}

test "every steady sample radar is found through jitter and noise" (seed: u64) {
  var rng = random.new(seed)
  for pattern in steady_samples {
    interval = rng.between(pattern.min_interval_us, pattern.max_interval_us)
    radar = List.filled_by(pattern.needed, beat => beat * interval + rng.between(-2, 2))
    noise = List.filled_by(40, _ => rng.below(pattern.needed * interval))
    pulses = (radar + noise).map(us => pulse_at(us, pattern.min_width_ns))
    expect not detections(pattern, pulses).is_empty()
  }
}

// Its intervals run from microseconds to minutes, and its other limits vary as much.
fn any_pattern(edit rng: random.Rng) -> Pattern {
  min_interval_us = rng.between(16, 1 << rng.between(4, 27))
  max_width_ns = rng.between(1, min(min_interval_us * 100, 1 << 31))
  burst = rng.between(3, max_burst)
  Pattern {
    min_width_ns: u32(rng.between(0, max_width_ns)),
    max_width_ns: u32(max_width_ns),
    min_interval_us: u32(min_interval_us),
    max_interval_us: u32(min_interval_us + rng.below(3) * rng.below(min_interval_us)),
    tolerance_us: u32(rng.below(min_interval_us / 4)),
    burst,
    needed: rng.between(3, burst),
    max_lost: rng.below(4),
  }
}

test "any pattern's radar is found, with its pulses jittered, hidden or lost" (seed: u64) {
  var rng = random.new(seed)
  for _ in 0..20 {
    pattern = any_pattern(edit rng)
    interval = rng.between(pattern.min_interval_us, pattern.max_interval_us)
    jitter = Int(pattern.tolerance_us) / 2
    var beats = List.filled_by(pattern.burst, beat => beat)
    rng.shuffle(edit beats)

    // The shuffled beats are heard, then lost, and then hidden by a frame as their pulse starts.
    var deafness = Deafness.new(), pulses = List<Pulse>()
    for beat in 0..pattern.burst {
      pulse = pulse_at((beat + 1) * interval + rng.between(-1, 1) * jitter, pattern.max_width_ns)
      start = pulse.at - Int(pulse.width_ns / 1000) * 1us
      if beats[..pattern.needed].has(beat) {
        pulses.push(pulse)
      } else if not beats.first_items(pattern.needed + pattern.max_lost).has(beat) {
        deafness.add(start - 1us, start)
      }
    }

    expect detections(pattern, pulses, deafness).map(found => found.pulses().reversed()) == [pulses]
  }
}

// The plain version tries every first pulse and every number of beats, and looks at each beat.
// It's only given patterns whose widest pulse is 2 us.
fn completes_train(
  pattern: Pattern,
  earlier: [Pulse],
  newest: Pulse,
  frames: [(Duration, Duration)],
) -> Bool {
  tolerance = Int(pattern.tolerance_us)
  ages = earlier.map(pulse => (newest.at - pulse.at).micros())
  for whole in ages {
    for intervals in 1..pattern.burst {
      if whole < intervals * pattern.min_interval_us - tolerance { continue }
      if whole > intervals * pattern.max_interval_us + tolerance { continue }

      var heard = 0, lost = 0
      for beat in 0..=intervals {
        is_heard = beat == 0
          or ages.any(age => (age * intervals - whole * beat).abs() <= tolerance * intervals)
        due = newest.at - (whole * beat / intervals) * 1us
        margin = (tolerance + 1) * 1us
        was_deaf = frames.any(((start, end)) => start - margin <= due <= end + margin + 2us)
        if is_heard { heard += 1 } else if not was_deaf { lost += 1 }
      }

      if heard >= pattern.needed and lost <= pattern.max_lost { return true }
    }
  }

  false
}

// Short intervals and few needed pulses make trains and near misses common.
fn small_pattern(edit rng: random.Rng) -> Pattern {
  tolerance_us = u32(rng.below(3))
  min_interval_us = 4 * tolerance_us + u32(rng.between(1, 60))
  needed = rng.between(3, 7)
  Pattern {
    ..storm_radar,
    min_interval_us,
    max_interval_us: min_interval_us + u32(rng.below(20)),
    tolerance_us,
    needed,
    burst: rng.between(needed, max_burst),
    max_lost: rng.below(6),
  }
}

test "the detector agrees with the plain version" (seed: u64) {
  var rng = random.new(seed)
  pattern = small_pattern(edit rng)
  longest_gap = rng.between(2, 100)
  var detector = Detector.new(0, pattern, 0s), earlier = List<Pulse>(), us = 0
  var deafness = Deafness.new(), frames = List<(Duration, Duration)>()
  for _ in 0..100 {
    if rng.chance(0.2) {
      start = pulse_at(us).at
      us += rng.below(150)
      deafness.add(start, pulse_at(us).at)
      frames.push((start, pulse_at(us).at))
    }

    us += rng.below(longest_gap)
    pulse = pulse_at(us)
    found = detector.hear(pulse, deafness)
    expect (found is not none) == completes_train(pattern, earlier.last_items(64), pulse, frames)

    earlier.push(pulse)
    if found is some(detection) {
      expect detection.heard >= pattern.needed
      expect detection.pulses().all(member => earlier.has(member))
      earlier.clear()
    }
  }
}
