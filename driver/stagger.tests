import random
import ./detector { Detector }
import ../band { Span }
import ../evidence { Detection, Pulse }
import ../rules { IntervalCount }
import ../samples { hail_radar, rain_radar }

const here = Span { low_mhz: 5276, high_mhz: 5284 }

fn time_of(us: Int) -> Duration { 1s + us * 1us }

fn detections(
  pattern: Pattern,
  times_us: [Int],
  deafness: Deafness = Deafness.new(),
) -> List<Detection> {
  var detector = Detector.new(0, pattern, 0s)
  times_us.sorted().filter_map(us => {
    detector.hear(Pulse { at: time_of(us), width_ns: pattern.max_width_ns, span: here }, deafness)
  })
}

// Returns the times of a burst's beats, starting from 0.
fn burst(gaps: [Int], count: Size) -> List<Int> {
  List.filled_by(count, beat => beat / gaps.size * gaps.sum() + gaps[..beat % gaps.size].sum())
}

fn is_found(gaps: [Int]) -> Bool {
  pattern = if gaps.size == 2 { hail_radar } else { rain_radar }
  not detections(pattern, burst(gaps, 30)).is_empty()
}

test is_found {
  [800, 850]       => true
  [1500, 800]      => true
  [1500, 1450]     => true
  [791, 1000]      => false
  [1000, 1509]     => false
  [795, 850]       => false
  [1000, 1033]     => false
  [500, 550, 600]  => true
  [1000, 900, 950] => true
  [500, 1000, 550] => true
  [600, 850, 600]  => false
  [600, 850, 1009] => false
}

test "the evidence has the radar's pulses and none of the noise" {
  radar = burst([600, 850, 710], 13).filter(us => us != 1450)
  found = detections(rain_radar, radar + [350, 1470, 2790, 8000])

  expect found.size == 1
  expect found[0].pulses().map(pulse => pulse.at) == radar.reversed().map(time_of)
  expect "{found[0]}" == "pattern 0 at 5276-5284 MHz: 12 pulses 600, 850 and 710 us apart, 1 missed"
}

test "jitter puts an interval off by no more than the tolerance, with beats hidden too" (
  seed: u64,
) {
  var rng = random.new(seed), deafness = Deafness.new(), pulses = List<Int>()
  gaps = [600, 850, 710]

  // Each place has two neighbours among the first four beats.
  for beat, us in burst(gaps, 30) {
    if beat < 4 or rng.chance(0.6) {
      pulses.push(us + 4 * rng.below(2))
    } else {
      deafness.add(time_of(us - 20), time_of(us + 20))
    }
  }

  found = detections(rain_radar, pulses, deafness).first() else return
  if found.pulses().last()?.at != time_of(pulses[0]) { return }
  for at, us in found.intervals_us() {
    expect (us - gaps[(found.heard + found.missed - 1 + at) % 3]).abs() <= 4
  }
}

test "a train is reported once" {
  found = detections(hail_radar, burst([1000, 1130], 29))
  expect found.map(detection => detection.at) == [time_of(9520), time_of(20_170)]
}

test "a gap can't make a train longer than a burst" {
  count = each(30, 31)
  beats = burst([1000, 1130], count)
  var deafness = Deafness.new()
  deafness.add(time_of(beats[5]), time_of(beats[count - 6]))
  found = detections(hail_radar, beats[..5] + beats[count - 5..], deafness)
  expect found.map(detection => detection.missed) == if count == 30 { [20] } else { [] }
}

// Its intervals run from microseconds to minutes, and its other limits vary as much. Half of these
// need a whole burst, and many have no room to spare, so that their edges are what's tested.
fn any_pattern(edit rng: random.Rng) -> Pattern {
  intervals = rng.between(2, 3)
  min_interval_us = rng.between(16, 1 << rng.between(4, 28))
  tolerance_us = rng.below(min(min_interval_us / 4, 1 << rng.below(26)))
  difference = 10 * tolerance_us + 1 + rng.below(2) * rng.below(min_interval_us)
  room = rng.below(3) * rng.below(min_interval_us)
  beats = rng.between(3 * intervals, if rng.chance(0.5) { 12 } else { max_burst })
  Pattern {
    min_width_ns: 0,
    max_width_ns: u32(rng.between(1, min(min_interval_us * 100, 1 << 31))),
    min_interval_us: u32(min_interval_us),
    max_interval_us: u32(min_interval_us + (intervals - 1) * difference + room),
    tolerance_us: u32(tolerance_us),
    burst: beats,
    needed: if rng.chance(0.5) { beats } else { rng.between(3 * intervals, beats) },
    max_lost: rng.below(4),
    intervals: IntervalCount(intervals),
    least_difference_us: u32(difference),
  }
}

// Returns intervals that the pattern allows, in these parts of a microsecond. They're often at one
// of its limits.
fn any_gaps(edit rng: random.Rng, pattern: Pattern, parts: Int = 1) -> List<Int> {
  (shortest, difference) = (Int(pattern.min_interval_us), Int(pattern.least_difference_us))
  room = (pattern.max_interval_us - shortest - (pattern.intervals - 1) * difference) * parts
  extras =
    List.filled_by(pattern.intervals, _ => [0, room, rng.between(0, room)][rng.below(3)]).sorted()
  var gaps = List.filled_by(extras.size, at => (shortest + at * difference) * parts + extras[at])
  rng.shuffle(edit gaps)
  gaps
}

// Returns as many pulses as the ring can spare, or fewer. Half are only just off a beat.
fn any_noise(edit rng: random.Rng, pattern: Pattern, beats: [Int]) -> List<Int> {
  reach = 3 * Int(pattern.tolerance_us) + 2
  List
    .filled_by(rng.below(2) * rng.between(0, 65 - beats.size), _ => {
      if rng.chance(0.5) {
        beats[rng.below(beats.size)] + rng.between(-reach, reach)
      } else {
        rng.between(0, beats[beats.size - 1])
      }
    })
    .filter(us => us >= 0)
}

test "a train that's exactly on its beats is found, whatever noise lies between" (seed: u64) {
  var rng = random.new(seed)
  for _ in 0..20 {
    pattern = any_pattern(edit rng)
    gaps = any_gaps(edit rng, pattern)
    beats = burst(gaps, pattern.burst)

    // The beats are heard, then lost, and then hidden, in an order that starts with two a place.
    var order = List.filled_by(pattern.burst, beat => beat)
    rng.shuffle(edit order)
    pairs = order.group_by(beat => beat % gaps.size).values().flat_map(place => copy place[..2])
    order = pairs + order.filter(beat => not pairs.has(beat))

    var deafness = Deafness.new(), heard = List<Int>()
    for beat, us in beats {
      if order[..pattern.needed].has(beat) {
        heard.push(us)
      } else if not order.first_items(pattern.needed + pattern.max_lost).has(beat) {
        // The frame touches only one end of the pulse.
        edge = time_of(us) - rng.below(2) * Int(pattern.max_width_ns / 1000) * 1us
        deafness.add(edge, edge)
      }
    }

    noise = any_noise(edit rng, pattern, heard)
    found = detections(pattern, heard + noise, deafness)
    expect found.any(detection => detection.at <= time_of(heard[heard.size - 1]))
  }
}

test "a whole burst is found with each pulse within half the tolerance of its beat" (seed: u64) {
  var rng = random.new(seed)
  for _ in 0..20 {
    // A radar needn't keep to whole microseconds, if the tolerance covers the rounding.
    pattern = any_pattern(edit rng)
    parts = if pattern.tolerance_us > 0 and rng.chance(0.5) { 10 } else { 1 }
    gaps = any_gaps(edit rng, pattern, parts)
    jitter = Int(pattern.tolerance_us) * parts / 2
    pulses = burst(gaps, pattern.burst).map(beat => {
      (early, late) = ((beat - jitter).ceil_div(parts), (beat + jitter).floor_div(parts))
      Int(pattern.tolerance_us) + [early, late, early, late, rng.between(early, late)][rng.below(5)]
    })

    expect not detections(pattern, pulses + any_noise(edit rng, pattern, pulses)).is_empty()

    // With no noise, the first pulses are the evidence, and give intervals within the tolerance.
    found = detections(pattern, pulses)[0]
    expect found.pulses().map(pulse => pulse.at) == pulses[..pattern.needed].reversed().map(time_of)
    for at, us in found.intervals_us() {
      gap = gaps[(pattern.needed - 1 + at) % gaps.size]
      expect (us * parts - gap).abs() <= Int(pattern.tolerance_us) * parts + parts / 2
    }
  }
}

// Short intervals and few needed pulses make trains and near misses common.
fn small_pattern(edit rng: random.Rng) -> Pattern {
  (intervals, tolerance_us) = (rng.between(2, 3), u32(rng.below(2)))
  min_interval_us = 4 * tolerance_us + u32(rng.between(1, 12))
  least_difference_us = 10 * tolerance_us + u32(rng.between(1, 3))
  needed = 3 * intervals + rng.below(3)
  Pattern {
    min_width_ns: 1000,
    max_width_ns: 1000,
    min_interval_us,
    max_interval_us: min_interval_us + u32((intervals - 1) * least_difference_us + rng.below(3)),
    tolerance_us,
    burst: rng.between(needed, 16),
    needed,
    max_lost: rng.below(5),
    intervals: IntervalCount(intervals),
    least_difference_us,
  }
}

fn allows(pattern: Pattern, gaps: [Int], unit: Int = 1) -> Bool {
  sorted = gaps.sorted()
  sorted.size == pattern.intervals
    and sorted.all(it => pattern.min_interval_us * unit <= it <= pattern.max_interval_us * unit)
    and every at in 1..sorted.size {
      sorted[at] - sorted[at - 1] >= pattern.least_difference_us * unit
    }
}

fn allowed_cycles(pattern: Pattern) -> List<List<Int>> {
  choices = Int(pattern.max_interval_us) - pattern.min_interval_us + 1
  List
    .filled_by(choices.pow(pattern.intervals), way => {
      List.filled_by(pattern.intervals, at => {
        pattern.min_interval_us + way / choices.pow(at) % choices
      })
    })
    .filter(gaps => allows(pattern, gaps))
}

// Says whether these beats make a train. They're counted back from the newest pulse.
fn is_train(pattern: Pattern, heard: [Int], is_hidden: fn(Int) -> Bool) -> Bool {
  oldest = heard.max() else return false
  var lost = 0
  for beat in 0..oldest {
    if not heard.has(beat) and not is_hidden(beat) { lost += 1 }
  }

  heard.size >= pattern.needed
    and oldest < pattern.burst
    and lost <= pattern.max_lost
    and every place in 0..pattern.intervals {
      heard.count(beat => beat % pattern.intervals == place) >= 2
    }
}

// The plain version tries every cycle of whole microseconds, and every length of train. It finds
// the trains that have to be found, and the ones that are found have to pass its rules.
test "the search stays within its bounds in dense noise" (seed: u64) {
  var rng = random.new(seed), deafness = Deafness.new(), frames = List<(Int, Int)>()
  var earlier = List<Int>(), now = 0
  pattern = small_pattern(edit rng)
  (cycles, tolerance) = (allowed_cycles(pattern), Int(pattern.tolerance_us))
  longest_gap = rng.between(3, 16)
  for _ in 0..80 {
    if rng.chance(0.1) {
      frames.push((now, now + rng.below(30)))
      deafness.add(time_of(now), time_of(frames[frames.size - 1].1))
      now = frames[frames.size - 1].1
    }

    now += rng.below(longest_gap)
    ages: List<Age> = earlier.last_items(ring_size).reversed().map(us => Age(now - us))
    earlier.push(now)

    found = find(pattern, ages, time_of(now), deafness) else {
      for gaps in cycles {
        beats = burst(gaps, pattern.burst)
        heard = List
          .filled_by(beats.size, beat => beat)
          .filter(beat => beat == 0 or ages.has(Age(beats[beat])))
        expect every count in pattern.needed..=heard.size {
          not is_train(pattern, heard[..count], beat => {
            frames.any(((start, end)) => start <= now - beats[beat] <= end + 1)
          })
        }
      }

      continue
    }

    radar = found.radar
    gaps = List.filled_by(radar.places, place => radar.interval(place))
    expect allows(pattern, gaps, ticks_per_us)

    dues = burst(gaps, pattern.burst).map(age => age + radar.offsets[0])
    heard = found.beats[..found.size()].map(beat => Int(beat))
    for at, age in [0] + found.train.members[..found.train.size].map(member => Int(ages[member])) {
      expect (age * ticks_per_us - dues[heard[at]]).abs() <= 2 * tolerance * ticks_per_us
      expect at == 0 or heard[at] > heard[at - 1]
    }

    margin = 2 * tolerance + 1
    expect is_train(pattern, heard, beat => {
      due = now - dues[beat] / ticks_per_us
      frames.any(((start, end)) => start - margin <= due <= end + margin + 1)
    })
  }
}
