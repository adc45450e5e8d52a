// Rules out nearly every wrong guess at a train, with one load for each beat and no branches.
//
// Time is cut into buckets, and a bucket's bit is set if a beat there could be close enough to a
// pulse. The buckets wrap around, so a bit may be set for another time's sake, but none is ever
// missing.

must not panic

import ./train { Age }
import ../rules { PulseCount }

const bucket_count = 4096

// Beats are stepped through in 256ths of a microsecond, so a whole burst loses less than one.
const fraction_bits = 8

pub type Sieve { bits: [u64; bucket_count / 64], shift: Int } where 0 <= shift <= 34

pub fn Sieve.of(ages: [Age], tolerance_us: u32) -> Sieve {
  // A bucket is wide enough that the times near one pulse lie in at most two.
  reach = Int(tolerance_us) + 1
  shift = Int(u64(2 * reach - 1).bit_width())

  var bits = [u64(0); bucket_count / 64]
  for age in ages {
    for edge in [max(age - reach, 0), age + tolerance_us] {
      bucket = (edge >> shift) & (bucket_count - 1)
      bits[bucket >> 6] |= u64(1) << (bucket & 63)
    }
  }

  Sieve { bits, shift }
}

// Returns no fewer than the beats that have a pulse, if `whole` is cut into this many intervals.
// Both ends count as heard.
pub fn Sieve.most_heard(self, whole: Age, intervals: PulseCount) -> Int {
  require intervals > 0

  step = (whole << fraction_bits) / intervals
  var heard = 2
  for beat in 1..intervals {
    bucket = ((step * beat) >> (@shift + fraction_bits)) & (bucket_count - 1)
    heard += Int((@bits[bucket >> 6] >> (bucket & 63)) & 1)
  }

  heard
}
