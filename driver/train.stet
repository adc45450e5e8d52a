// What both searches are given, and what they find.
//
// steady.stet and stagger.stet each have a `find`, which takes the ages of the earlier pulses,
// youngest first, and looks for a train that ends with the newest pulse. Beats and places are
// counted back from that one, which is on beat 0 and at place 0.

must not panic

import ../rules { PulseCount, max_burst, max_intervals }

// This is the most ages that a search is given.
pub const ring_size = 2 * max_burst

pub type Position = u8 where it < ring_size
pub type Count = Int where 0 <= it <= ring_size

// How long before the newest pulse another one came, in microseconds, and no longer than a burst.
// That has at most 32 beats, and an interval fits in 32 bits.
pub type Age = Int where 0 <= it < 1 << 38

// The first `size` members are the positions among the ages of the train's earlier pulses,
// youngest first. The newest pulse isn't a member.
pub data Train {
  members: [Position; max_burst] = [0; max_burst],
  size: PulseCount = 0,
  oldest_beat: PulseCount = 0,
  intervals_us: [Int; max_intervals] = [0; max_intervals],  // By the places that they lead to.
} where size < max_burst

pub spec fn Train.is_among(self, count: Int) -> Bool {
  every at in 0..@size { @members[at] < count }
}
