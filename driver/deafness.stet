// Remembers when the radio was transmitting, since it can't hear a pulse then.

must not panic

import ../rules { Pattern }

// This has to hold every transmission within one burst. The longest sample burst is 67 ms, which
// has room for about 530 of the simulator's shortest frames and their pauses.
const capacity_bits = 10
const capacity = 1 << capacity_bits

// Unless frames are small, a burst's transmissions are among this many of the newest.
const recent_bits = 5
const recent = 1 << recent_bits

type Window { start: Duration = 0s, end: Duration = 0s }

// The newest windows, in order of time. An older one is forgotten, and the radio is then taken to
// have been deaf all the way up to its end, which errs on the side of finding radar.
pub type Deafness {
  windows: [Window; capacity] = [Window {}; capacity],
  oldest: Size = 0,
  size: Size = 0,
  forgotten_until: Duration? = none,
} where oldest < capacity, size <= capacity

pub fn Deafness.new() -> Deafness { Deafness {} }

pub spec fn Deafness.ends_with(self, start: Duration, end: Duration) -> Bool {
  @size > 0 and @window(@size - 1) == Window { start, end }
}

// Adds a transmission, which can't start before the last one ended.
pub fn Deafness.add(edit self, start: Duration, end: Duration) {
  claim @ends_with(start, end)

  if @size == capacity {
    @forgotten_until = @windows[@oldest].end
    @oldest = (@oldest + 1) % capacity
    @size -= 1
  }

  @windows[(@oldest + @size) % capacity] = Window { start, end }
  @size += 1
}

// Says whether the radio transmitted at any time from `start` to `end`, both included.
pub fn Deafness.touches(self, start: Duration, end: Duration) -> Bool {
  if @forgotten_until is some(until) and start <= until { return true }

  // Count the windows that ended before `start`, one bit at a time. Only the next one can matter.
  // If that's a recent one, the high bits can be skipped.
  var passed = max(@size - recent, 0)
  if not @have_ended(passed, start) {
    passed = 0
    for bit in reverse recent_bits..capacity_bits {
      if @have_ended(passed + (1 << bit), start) { passed += 1 << bit }
    }
  }

  for bit in reverse 0..recent_bits {
    if @have_ended(passed + (1 << bit), start) { passed += 1 << bit }
  }

  passed < @size and @window(passed).end >= start and @window(passed).start <= end
}

// Says whether a transmission could have hidden a pattern's pulse that was due to end at this time.
pub fn Deafness.excuses(self, pattern: Pattern, due: Duration) -> Bool {
  // The extra microsecond is for the rounding of `due`.
  tolerance = (Int(pattern.tolerance_us) + 1) * 1us
  width = Int(pattern.max_width_ns).ceil_div(1000) * 1us
  @touches(due - tolerance - width, due + tolerance)
}

// Says whether there are `count` windows that ended before this time.
fn Deafness.have_ended(self, count: Size, time: Duration) -> Bool {
  count == 0 or (count <= @size and @window(count - 1).end < time)
}

fn Deafness.window(self, at: Size) -> Window { @windows[(@oldest + at) % capacity] }
