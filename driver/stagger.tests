import random
import ./detector { Detector }
import ../band { Span }
import ../evidence { Detection, Pulse }
import ../rules { IntervalCount }
import ../samples { hail_radar, rain_radar }

const here = Span { low_mhz: 5276, high_mhz: 5284 }

fn time_of(us: Int) -> Duration { 1s + us * 1us }

fn detections(
  pattern: Pattern,
  times_us: [Int],
  deafness: Deafness = Deafness.new(),
) -> List<Detection> {
  var detector = Detector.new(0, pattern, 0s)
  times_us.sorted().filter_map(us => {
    detector.hear(Pulse { at: time_of(us), width_ns: pattern.max_width_ns, span: here }, deafness)
  })
}

// Returns the times of a burst's beats, starting from 0.
fn burst(gaps: [Int], count: Size) -> List<Int> {
  List.filled_by(count, beat => beat / gaps.size * gaps.sum() + gaps[..beat % gaps.size].sum())
}

fn is_found(gaps: [Int]) -> Bool {
  pattern = if gaps.size == 2 { hail_radar } else { rain_radar }
  not detections(pattern, burst(gaps, 30)).is_empty()
}

test is_found {
  [800, 850]       => true
  [1500, 800]      => true
  [1500, 1450]     => true
  [791, 1000]      => false
  [1000, 1509]     => false
  [795, 850]       => false
  [1000, 1033]     => false
  [500, 550, 600]  => true
  [1000, 900, 950] => true
  [500, 1000, 550] => true
  [600, 850, 600]  => false
  [600, 850, 1009] => false
}

test "the evidence has the radar's pulses and none of the noise" {
  radar = burst([600, 850, 710], 13).filter(us => us != 1450)
  found = detections(rain_radar, radar + [350, 1470, 2790, 8000])

  expect found.size == 1
  expect found[0].pulses().map(pulse => pulse.at) == radar.reversed().map(time_of)
  expect "{found[0]}" == "pattern 0 at 5276-5284 MHz: 12 pulses 600, 850 and 710 us apart, 1 missed"
}

test "a train is reported once" {
  found = detections(hail_radar, burst([1000, 1130], 29))
  expect found.map(detection => detection.at) == [time_of(9520), time_of(20_170)]
}

test "a gap can't make a train longer than a burst" {
  count = each(30, 31)
  beats = burst([1000, 1130], count)
  var deafness = Deafness.new()
  deafness.add(time_of(beats[5]), time_of(beats[count - 6]))
  found = detections(hail_radar, beats[..5] + beats[count - 5..], deafness)
  expect found.map(detection => detection.missed) == if count == 30 { [20] } else { [] }
}

// Its intervals run from microseconds to an hour, and its other limits vary as much. Half of these
// need a whole burst, and many have no room to spare, so that their edges are what's tested.
fn any_pattern(edit rng: random.Rng) -> Pattern {
  intervals = rng.between(2, 3)
  min_interval_us = rng.between(16, 1 << rng.between(4, 28))
  tolerance_us = rng.below(min(min_interval_us / 4, 1 << rng.below(26)))
  difference = 10 * tolerance_us + 1 + rng.below(2) * rng.below(min_interval_us)
  room = rng.below(3) * rng.below(min_interval_us)
  beats = rng.between(3 * intervals, if rng.chance(0.5) { 12 } else { max_burst })
  Pattern {
    min_width_ns: 0,
    max_width_ns: u32(rng.between(1, min(min_interval_us * 100, 1 << 31))),
    min_interval_us: u32(min_interval_us),
    max_interval_us: u32(min_interval_us + (intervals - 1) * difference + room),
    tolerance_us: u32(tolerance_us),
    burst: beats,
    needed: if rng.chance(0.5) { beats } else { rng.between(3 * intervals, beats) },
    max_lost: rng.below(4),
    intervals: IntervalCount(intervals),
    least_difference_us: u32(difference),
  }
}

// Returns intervals that the pattern allows, in these parts of a microsecond. They're often at one
// of its limits.
fn any_gaps(edit rng: random.Rng, pattern: Pattern, parts: Int = 1) -> List<Int> {
  (shortest, difference) = (Int(pattern.min_interval_us), Int(pattern.least_difference_us))
  room = (pattern.max_interval_us - shortest - (pattern.intervals - 1) * difference) * parts
  extras =
    List.filled_by(pattern.intervals, _ => [0, room, rng.between(0, room)][rng.below(3)]).sorted()
  var gaps = List.filled_by(extras.size, at => (shortest + at * difference) * parts + extras[at])
  rng.shuffle(edit gaps)
  gaps
}

// Returns as many pulses as the ring can spare, or fewer. Half are only just off a beat.
fn any_noise(edit rng: random.Rng, pattern: Pattern, beats: [Int]) -> List<Int> {
  reach = 3 * Int(pattern.tolerance_us) + 2
  List
    .filled_by(rng.below(2) * rng.between(0, 65 - beats.size), _ => {
      if rng.chance(0.5) {
        beats[rng.below(beats.size)] + rng.between(-reach, reach)
      } else {
        rng.between(0, beats[beats.size - 1])
      }
    })
    .filter(us => us >= 0)
}

test "a train that's exactly on its beats is found, whatever noise lies between" (seed: u64) {
  var rng = random.new(seed)
  for _ in 0..20 {
    pattern = any_pattern(edit rng)
    gaps = any_gaps(edit rng, pattern)
    beats = burst(gaps, pattern.burst)

    // The beats are heard, then lost, and then hidden, in an order that starts with two a place.
    var order = List.filled_by(pattern.burst, beat => beat)
    rng.shuffle(edit order)
    pairs = order.group_by(beat => beat % gaps.size).values().flat_map(place => copy place[..2])
    order = pairs + order.filter(beat => not pairs.has(beat))

    var deafness = Deafness.new(), heard = List<Int>()
    for beat, us in beats {
      if order[..pattern.needed].has(beat) {
        heard.push(us)
      } else if not order.first_items(pattern.needed + pattern.max_lost).has(beat) {
        // The frame touches only one end of the pulse.
        edge = time_of(us) - rng.below(2) * Int(pattern.max_width_ns / 1000) * 1us
        deafness.add(edge, edge)
      }
    }

    noise = any_noise(edit rng, pattern, heard)
    found = detections(pattern, heard + noise, deafness)
    expect found.any(detection => detection.at <= time_of(heard[heard.size - 1]))
  }
}

test "a whole burst is found with each pulse within half the tolerance of its beat" (seed: u64) {
  var rng = random.new(seed)
  for _ in 0..20 {
    // A radar needn't keep to whole microseconds, if the tolerance covers the rounding.
    pattern = any_pattern(edit rng)
    parts = if pattern.tolerance_us > 0 and rng.chance(0.5) { 10 } else { 1 }
    gaps = any_gaps(edit rng, pattern, parts)
    jitter = Int(pattern.tolerance_us) * parts / 2
    pulses = burst(gaps, pattern.burst).map(beat => {
      (early, late) = ((beat - jitter).ceil_div(parts), (beat + jitter).floor_div(parts))
      Int(pattern.tolerance_us) + [early, late, early, late, rng.between(early, late)][rng.below(5)]
    })

    expect not detections(pattern, pulses + any_noise(edit rng, pattern, pulses)).is_empty()

    // With no noise, the first pulses are the evidence, and give intervals within the tolerance.
    found = detections(pattern, pulses)[0]
    expect found.pulses().map(pulse => pulse.at) == pulses[..pattern.needed].reversed().map(time_of)
    for at, us in found.intervals_us() {
      gap = gaps[(pattern.needed - 1 + at) % gaps.size]
      expect (us * parts - gap).abs() <= Int(pattern.tolerance_us) * parts + parts / 2
    }
  }
}
