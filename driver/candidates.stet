// The pulses that a search for a train can choose from.

must not panic

import ./sieve { Age }
import ../rules { max_burst }

pub const ring_size = 2 * max_burst

pub type Position = u8 where it < ring_size
pub type Count = Int where 0 <= it <= ring_size

// The earlier pulses that could share a burst with the newest, youngest first, and where they are
// in the detector's ring.
pub data Candidates {
  ages: [Age; ring_size] = [0; ring_size],
  positions: [Position; ring_size] = [0; ring_size],
  size: Count = 0,
}
