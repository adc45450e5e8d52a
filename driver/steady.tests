import random
import ./detector { Detector }
import ../evidence { Pulse }
import ../samples { storm_radar }
import ../tests/helpers/pulses { detections, on_beats, pulse_at }
import ../tests/helpers/radars { steady_samples }

fn is_storm(beats: [Int], interval_us: Int) -> Bool {
  not detections(storm_radar, on_beats(beats, interval_us)).is_empty()
}

test is_storm {
  [0, 1, 2, 3, 4, 5, 6, 7], 900        => true
  [0, 1, 2, 3, 4, 5, 6, 7], 1600       => true
  [0, 1, 2, 3, 4, 5, 6, 7], 899        => false
  [0, 1, 2, 3, 4, 5, 6, 7], 1601       => false
  [0, 1, 2, 3, 4, 5, 6], 1000          => false
  [0, 2, 3, 4, 6, 7, 8, 10], 1000      => true
  [0, 2, 3, 4, 6, 7, 9, 11], 1000      => false
  [0, 2, 4, 6, 8, 10, 12, 14], 1000    => false
  [0, 0, 1, 1, 2, 2, 3, 3, 4, 4], 1000 => false
}

fn transmitting(from_us: Int, to_us: Int) -> Deafness {
  var deafness = Deafness.new()
  deafness.add(pulse_at(from_us).at, pulse_at(to_us).at)
  deafness
}

test "a long gap is allowed only where we were transmitting" {
  radar = on_beats([0, 1, 2, 3, 20, 21, 22, 23])
  expect detections(storm_radar, radar).is_empty()
  expect detections(storm_radar, radar, transmitting(3500, 15_500)).is_empty()
  expect detections(storm_radar, radar, transmitting(3500, 16_500)).map(it => it.missed) == [16]
}

test "a gap can't make a train longer than a burst" {
  radar = on_beats([0, 1, 2, 3, 21, 22, 23, 24])
  expect detections(storm_radar, radar, transmitting(3500, 20_500)).is_empty()
}

test "radar is found if enough of a burst falls between our frames" (seed: u64) {
  var rng = random.new(seed)
  for pattern in steady_samples {
    interval = rng.between(pattern.min_interval_us, pattern.max_interval_us)
    var beats = List.filled_by(pattern.burst, beat => beat)
    rng.shuffle(edit beats)

    // Each hidden pulse has only its first microsecond under a frame.
    var deafness = Deafness.new(), pulses = List<Pulse>()
    for beat in 0..pattern.burst {
      pulse = pulse_at(beat * interval + rng.between(-2, 2), pattern.max_width_ns)
      start = pulse.at - Int(pulse.width_ns / 1000) * 1us
      if beats[..pattern.needed].has(beat) {
        pulses.push(pulse)
      } else {
        deafness.add(start - 100us, start + 1us)
      }
    }

    expect detections(pattern, pulses, deafness).size == 1
  }
}

test "every steady sample radar is found through jitter and noise" (seed: u64) {
  var rng = random.new(seed)
  for pattern in steady_samples {
    interval = rng.between(pattern.min_interval_us, pattern.max_interval_us)
    radar = List.filled_by(pattern.needed, beat => beat * interval + rng.between(-2, 2))
    noise = List.filled_by(40, _ => rng.below(pattern.needed * interval))
    pulses = (radar + noise).map(us => pulse_at(us, pattern.min_width_ns))
    expect not detections(pattern, pulses).is_empty()
  }
}

// Its intervals run from microseconds to minutes, and its other limits vary as much.
fn any_pattern(edit rng: random.Rng) -> Pattern {
  min_interval_us = rng.between(16, 1 << rng.between(4, 27))
  max_width_ns = rng.between(1, min(min_interval_us * 100, 1 << 31))
  burst = rng.between(3, max_burst)
  Pattern {
    min_width_ns: u32(rng.between(0, max_width_ns)),
    max_width_ns: u32(max_width_ns),
    min_interval_us: u32(min_interval_us),
    max_interval_us: u32(min_interval_us + rng.below(3) * rng.below(min_interval_us)),
    tolerance_us: u32(rng.below(min_interval_us / 4)),
    burst,
    needed: rng.between(3, burst),
    max_lost: rng.below(4),
  }
}

test "any pattern's radar is found, with its pulses jittered, hidden or lost" (seed: u64) {
  var rng = random.new(seed)
  for _ in 0..20 {
    pattern = any_pattern(edit rng)
    interval = rng.between(pattern.min_interval_us, pattern.max_interval_us)
    jitter = Int(pattern.tolerance_us) / 2
    var beats = List.filled_by(pattern.burst, beat => beat)
    rng.shuffle(edit beats)

    // The shuffled beats are heard, then lost, and then hidden by a frame as their pulse starts.
    var deafness = Deafness.new(), pulses = List<Pulse>()
    for beat in 0..pattern.burst {
      pulse = pulse_at((beat + 1) * interval + rng.between(-1, 1) * jitter, pattern.max_width_ns)
      start = pulse.at - Int(pulse.width_ns / 1000) * 1us
      if beats[..pattern.needed].has(beat) {
        pulses.push(pulse)
      } else if not beats.first_items(pattern.needed + pattern.max_lost).has(beat) {
        deafness.add(start - 1us, start)
      }
    }

    expect detections(pattern, pulses, deafness).map(found => found.pulses().reversed()) == [pulses]
  }
}

// The plain version tries every first pulse and every number of beats, and looks at each beat.
// It's only given patterns whose widest pulse is 2 us.
fn completes_train(
  pattern: Pattern,
  earlier: [Pulse],
  newest: Pulse,
  frames: [(Duration, Duration)],
) -> Bool {
  tolerance = Int(pattern.tolerance_us)
  ages = earlier.map(pulse => (newest.at - pulse.at).micros())
  for whole in ages {
    for intervals in 1..pattern.burst {
      if whole < intervals * pattern.min_interval_us - tolerance { continue }
      if whole > intervals * pattern.max_interval_us + tolerance { continue }

      var heard = 0, lost = 0
      for beat in 0..=intervals {
        is_heard = beat == 0
          or ages.any(age => (age * intervals - whole * beat).abs() <= tolerance * intervals)
        due = newest.at - (whole * beat / intervals) * 1us
        margin = (tolerance + 1) * 1us
        was_deaf = frames.any(((start, end)) => start - margin <= due <= end + margin + 2us)
        if is_heard { heard += 1 } else if not was_deaf { lost += 1 }
      }

      if heard >= pattern.needed and lost <= pattern.max_lost { return true }
    }
  }

  false
}

// Short intervals and few needed pulses make trains and near misses common.
fn small_pattern(edit rng: random.Rng) -> Pattern {
  tolerance_us = u32(rng.below(3))
  min_interval_us = 4 * tolerance_us + u32(rng.between(1, 60))
  needed = rng.between(3, 7)
  Pattern {
    ..storm_radar,
    min_interval_us,
    max_interval_us: min_interval_us + u32(rng.below(20)),
    tolerance_us,
    needed,
    burst: rng.between(needed, max_burst),
    max_lost: rng.below(6),
  }
}

test "the detector agrees with the plain version" (seed: u64) {
  var rng = random.new(seed)
  pattern = small_pattern(edit rng)
  longest_gap = rng.between(2, 100)
  var detector = Detector.new(0, pattern, 0s), earlier = List<Pulse>(), us = 0
  var deafness = Deafness.new(), frames = List<(Duration, Duration)>()
  for _ in 0..100 {
    if rng.chance(0.2) {
      start = pulse_at(us).at
      us += rng.below(150)
      deafness.add(start, pulse_at(us).at)
      frames.push((start, pulse_at(us).at))
    }

    us += rng.below(longest_gap)
    pulse = pulse_at(us)
    found = detector.hear(pulse, deafness)
    expect (found is not none) == completes_train(pattern, earlier.last_items(64), pulse, frames)

    earlier.push(pulse)
    if found is some(detection) {
      expect detection.heard >= pattern.needed
      expect detection.pulses().all(member => earlier.has(member))
      earlier.clear()
    }
  }
}
