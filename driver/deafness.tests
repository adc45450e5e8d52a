import random

test "a radio that hasn't transmitted was never deaf" { expect not Deafness.new().touches(-1h, 1h) }

test "the ring agrees with a list of every transmission" (seed: u64) {
  set_time_limit(120s)
  var rng = random.new(seed), deafness = Deafness.new(), all = List<Window>(), now = 0s
  for _ in 0..1200 {
    start = now + rng.below(9) * 1us
    now = start + rng.below(5) * 1us
    deafness.add(start, now)
    all.push(Window { start, end: now })

    for _ in 0..4 {
      from = now + 4us - rng.below(if rng.chance(0.5) { 300 } else { now.micros() + 5 }) * 1us
      to = from + rng.below(4) * 1us
      is_forgotten = all.size > 1024 and from <= all[all.size - 1025].end
      was_deaf = all.any(window => window.start <= to and from <= window.end)
      expect deafness.touches(from, to) == (was_deaf or is_forgotten)
    }
  }
}
