// Remembers when the radio was transmitting, since it can't hear a pulse then.

must not panic

import ../rules { Pattern }

const capacity = 64

type Window { start: Duration = 0s, end: Duration = 0s }

// The newest windows, in order of time. An older one is forgotten, and the radio is then taken to
// have been deaf all the way up to its end, which errs on the side of finding radar.
pub type Deafness {
  windows: [Window; capacity] = [Window {}; capacity],
  oldest: Size = 0,
  size: Size = 0,
  forgotten_until: Duration? = none,
} where oldest < capacity, size <= capacity

pub fn Deafness.new() -> Deafness { Deafness {} }

pub spec fn Deafness.ends_with(self, start: Duration, end: Duration) -> Bool {
  @size > 0 and @window(@size - 1) == Window { start, end }
}

// Adds a transmission, which can't start before the last one ended.
pub fn Deafness.add(edit self, start: Duration, end: Duration) {
  claim @ends_with(start, end)

  if @size == capacity {
    @forgotten_until = @windows[@oldest].end
    @oldest = (@oldest + 1) % capacity
    @size -= 1
  }

  @windows[(@oldest + @size) % capacity] = Window { start, end }
  @size += 1
}

// Says whether the radio transmitted at any time from `start` to `end`, both included.
pub fn Deafness.touches(self, start: Duration, end: Duration) -> Bool {
  if @forgotten_until is some(until) and start <= until { return true }

  // Count the windows that ended before `start`, by halves. Only the next one can matter.
  var passed = 0
  for step in [32, 16, 8, 4, 2, 1] {
    if passed + step <= @size and @window(passed + step - 1).end < start { passed += step }
  }

  passed < @size and @window(passed).end >= start and @window(passed).start <= end
}

// Says whether a transmission could have hidden a pattern's pulse that was due to end at this time.
pub fn Deafness.excuses(self, pattern: Pattern, due: Duration) -> Bool {
  // The extra microsecond is for the rounding of `due`.
  tolerance = (Int(pattern.tolerance_us) + 1) * 1us
  width = Int(pattern.max_width_ns).ceil_div(1000) * 1us
  @touches(due - tolerance - width, due + tolerance)
}

fn Deafness.window(self, at: Size) -> Window { @windows[(@oldest + at) % capacity] }
