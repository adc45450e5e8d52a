test "a detection gives and shows all its intervals, in the order of time" {
  (intervals, list, words) = each(
    (1, "[850]", "850"),
    (2, "[710, 850]", "710 and 850"),
    (3, "[710, 600, 850]", "710, 600 and 850"),
  )

  span = Span { low_mhz: 5276, high_mhz: 5284 }
  detection = Detection {
    pattern: 4,
    at: 1s,
    span,
    interval_us: 850,
    missed: 1,
    heard: 12,
    storage: [Pulse { at: 1s, width_ns: 12_000, span }; max_burst],
    intervals: IntervalCount(intervals),
    earlier_intervals_us: [710, 600],
  }

  expect "{detection.intervals_us()}" == list
  expect "{detection}" == "pattern 4 at 5276-5284 MHz: 12 pulses {words} us apart, 1 missed"
}
