// The rules of an invented manufacturer, for demos and tests. They meet no country's regulations.

pub module

import ./band { Channel, Width }
import ./rules { Allowance, Pattern, Rules }

pub const storm_radar: Pattern = Pattern {
  min_width_ns: 500,
  max_width_ns: 2000,
  min_interval_us: 900,
  max_interval_us: 1600,
  tolerance_us: 4,
  burst: 24,
  needed: 8,
  max_lost: 3,
}

pub const wind_radar: Pattern = Pattern {
  min_width_ns: 4000,
  max_width_ns: 9000,
  min_interval_us: 200,
  max_interval_us: 450,
  tolerance_us: 4,
  burst: 30,
  needed: 9,
  max_lost: 3,
}

pub const cloud_radar: Pattern = Pattern {
  min_width_ns: 15_000,
  max_width_ns: 30_000,
  min_interval_us: 2200,
  max_interval_us: 3500,
  tolerance_us: 4,
  burst: 20,
  needed: 7,
  max_lost: 2,
}

pub const hail_radar: Pattern = Pattern {
  min_width_ns: 2500,
  max_width_ns: 3500,
  min_interval_us: 800,
  max_interval_us: 1500,
  tolerance_us: 4,
  burst: 30,
  needed: 10,
  max_lost: 3,
  intervals: 2,
  least_difference_us: 50,
}

pub const rain_radar: Pattern = Pattern {
  min_width_ns: 10_000,
  max_width_ns: 14_000,
  min_interval_us: 500,
  max_interval_us: 1000,
  tolerance_us: 4,
  burst: 30,
  needed: 12,
  max_lost: 3,
  intervals: 3,
  least_difference_us: 50,
}

pub const manufacturer: Rules = Rules {
  allowed: [
    allow(36, :mhz20, listening: 0s),
    allow(52, :mhz80, listening: 45s),
    allow(100, :mhz80, listening: 45s),
    allow(116, :mhz80, listening: 8m),
  ],
  patterns: [storm_radar, wind_radar, cloud_radar, hail_radar, rain_radar],
  move_time: 2s,
  lockout: 20m,
  announcements: 3,
  announcement_gap: 100ms,
  airtime_percent: 40,
}

fn allow(number: Int, width: Width, listening: Duration) -> Allowance {
  Allowance { channel: Channel.numbered(number, width) else panic("no such channel"), listening }
}
