import random

test "no beat that's within the tolerance of a pulse is missed" (seed: u64) {
  var rng = random.new(seed)
  for _ in 0..50 {
    tolerance = rng.below(1 << rng.below(30))
    intervals = rng.between(2, 31)
    whole = rng.below(1 << rng.between(1, 37))

    // Each pulse is as early or as late as it may be.
    ages: List<Age> = List.filled_by(intervals - 1, at => {
      due = whole * (at + 1)
      early = max(due.ceil_div(intervals) - tolerance, 0)
      Age(if rng.chance(0.5) { early } else { due / intervals + tolerance })
    })

    is_exact = whole % intervals == 0
    if tolerance > 0 or is_exact {
      expect Sieve.of(ages, u32(tolerance)).most_heard(whole, intervals) == intervals + 1
    }
  }
}

test "beats that are far from every pulse aren't counted" {
  expect Sieve.of([1000, 2100, 3000], 4).most_heard(4000, 4) == 4
}
