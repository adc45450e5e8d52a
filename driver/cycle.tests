import random
import ../rules { max_burst }
import ../samples

fn cycle_of(intervals_us: [Int]) -> Cycle {
  var offsets = [Ticks(0); max_intervals]
  for place in 1..intervals_us.size { offsets[place] = intervals_us[..place].sum() * ticks_per_us }
  period = intervals_us.sum() * ticks_per_us
  Cycle { places: IntervalCount(intervals_us.size), period, offsets }
}

test "a microsecond can be cut into any burst's cycles, and then halved" {
  expect every cycles in 1..=(max_burst - 1) / 2 { ticks_per_us % (2 * cycles) == 0 }
}

test "the beats go through the intervals in turn" {
  cycle = cycle_of([600, 850, 710])
  expect List.filled_by(5, beat => cycle.age_of(beat) / ticks_per_us) == [0, 600, 1450, 2160, 2760]
  expect List.filled_by(3, place => cycle.interval(place) / ticks_per_us) == [600, 850, 710]
}

fn allows(pattern: Pattern, intervals: [Int], unit: Int) -> Bool {
  sorted = intervals.sorted()
  sorted.all(it => pattern.min_interval_us * unit <= it <= pattern.max_interval_us * unit)
    and every at in 1..sorted.size {
      sorted[at] - sorted[at - 1] >= pattern.least_difference_us * unit
    }
}

// The plain version tries every way to move the beats by up to the tolerance.
fn is_near_allowed(pattern: Pattern, intervals_us: [Int]) -> Bool {
  (tolerance, places) = (Int(pattern.tolerance_us), intervals_us.size)
  choices = 2 * tolerance + 1
  any way in 0..choices.pow(places) {
    moves = List.filled_by(places, place => way / choices.pow(place) % choices)
    allows(
      pattern,
      List.filled_by(places, at => intervals_us[at] + moves[(at + 1) % places] - moves[at]),
      1,
    )
  }
}

test "an allowed radar is found near a cycle whenever there is one" (seed: u64) {
  var rng = random.new(seed)
  for _ in 0..100 {
    (places, tolerance) = (rng.between(2, 3), rng.below(3))
    difference = 10 * tolerance + rng.between(1, 4)
    pattern = Pattern {
      ..samples.storm_radar,
      min_interval_us: 100,
      max_interval_us: u32(100 + (places - 1) * difference + rng.below(8)),
      tolerance_us: u32(tolerance),
      needed: 9,
      intervals: IntervalCount(places),
      least_difference_us: u32(difference),
    }

    reach = 2 * tolerance + 2
    var intervals = List.filled_by(places, at => 100 + at * difference + rng.between(-reach, reach))
    rng.shuffle(edit intervals)
    cycle = cycle_of(intervals)
    found = cycle.allowed_near(pattern)
    expect (found is not none) == is_near_allowed(pattern, intervals)

    radar = found else continue
    expect not cycle.is_far_from(pattern)
    expect allows(pattern, List.filled_by(places, place => radar.interval(place)), ticks_per_us)
    expect every beat in 0..max_burst {
      (radar.age_of(beat) - cycle.age_of(beat)).abs() <= tolerance * ticks_per_us
    }
  }
}
