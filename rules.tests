import sim
import tasks
import ./samples

test "a slot that's allowed twice has the longer listening period" {
  var rules = Rules { ..samples.manufacturer, allowed: [] }
  rules.allowed.push(Allowance { channel: Channel { first: 4, width: :mhz20 }, listening: 9s })
  rules.allowed.push(Allowance { channel: Channel { first: 4, width: :mhz40 }, listening: 0s })

  expect rules.listening(4) == 9s
  expect rules.listening(5) == 0s
  expect rules.listening(6) is none
}

test "the airtime is from 1 to 100 percent, and 40 if it isn't given" {
  rules = Rules {
    allowed: [],
    patterns: [],
    move_time: 2s,
    lockout: 20m,
    announcements: 3,
    announcement_gap: 100ms,
  }

  expect rules.airtime_percent == 40 and samples.manufacturer.airtime_percent == 40
  expect [0, 1, 100, 101].map(percent => AirtimePercent.of(percent)) == [none, 1, 100, none]
}

test "a pattern is steady unless it says otherwise" { expect samples.storm_radar.intervals == 1 }

fn staggered(intervals: Int, needed: PulseCount, difference_us: u32, range_us: u32) -> Pattern {
  Pattern {
    ..samples.storm_radar,
    min_interval_us: 500,
    max_interval_us: 500 + range_us,
    burst: 30,
    needed,
    intervals: IntervalCount(intervals),
    least_difference_us: difference_us,
  }
}

// Its tolerance is 4 us.
test staggered {
  2, 6, 50, 700  => _
  3, 9, 50, 500  => _
  2, 10, 41, 700 => _
  2, 10, 50, 50  => _
  3, 12, 50, 100 => _
  1, 3, 0, 0     => _
  1, 3, 50, 0    => _
}

fn is_refused(intervals: Int, needed: PulseCount, difference_us: u32, range_us: u32) -> Bool {
  sim.allow_panics(1)
  _ = tasks.isolated(() => staggered(intervals, needed, difference_us, range_us)) catch _ {
    return true
  }

  false
}

test is_refused {
  0, 10, 50, 700 => true
  4, 12, 50, 700 => true
  2, 5, 50, 700  => true
  3, 8, 50, 500  => true
  2, 10, 40, 700 => true
  2, 10, 50, 49  => true
  3, 12, 50, 99  => true
}
