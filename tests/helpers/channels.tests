// The channels and the rules that many tests use.

import ../../band { Channel, Span, Width }
import ../../rules { Allowance, Rules }
import ../../samples

pub fn channel(number: Int, width: Width) -> Channel {
  Channel.numbered(number, width) else panic("no such channel")
}

pub const home: Channel = channel(52, :mhz80)

// Returns 8 MHz in the middle of a 20 MHz channel.
pub fn middle_of(number: Int) -> Span {
  Span { low_mhz: u16(4996 + 5 * number), high_mhz: u16(5004 + 5 * number) }
}

// This is 5276 to 5284 MHz, in the lower half of `home`.
pub const channel_56: Span = middle_of(56)

// The sample rules, but allowing only these channels, each with its own listening period.
pub fn allowing(periods: [(Channel, Duration)]) -> Rules {
  Rules {
    ..samples.manufacturer,
    allowed: periods.map(((allowed, listening)) => Allowance { channel: allowed, listening }),
  }
}

// The same, with one listening period for them all.
pub fn only(channels: [Channel], listening: Duration = 45s) -> Rules {
  allowing(channels.map(it => (it, listening)))
}
