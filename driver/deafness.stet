// Remembers when the radio was transmitting, since it can't hear a pulse then.

must not panic

import ../rules { Pattern }

// This has to hold every transmission within one burst. The longest sample burst is 67 ms, which
// has room for about 530 of the simulator's shortest frames and their pauses.
const capacity = 1024

type Window { start: Duration = 0s, end: Duration = 0s }

// The newest windows, in order of time. An older one is forgotten, and the radio is then taken to
// have been deaf all the way up to its end, which errs on the side of finding radar.
pub type Deafness {
  windows: [Window; capacity] = [Window {}; capacity],
  oldest: Size = 0,
  size: Size = 0,
  forgotten_until: Duration? = none,
} where oldest < capacity, size <= capacity

pub fn Deafness.new() -> Deafness { Deafness {} }

pub spec fn Deafness.ends_with(self, start: Duration, end: Duration) -> Bool {
  @size > 0 and @window(@size - 1) == Window { start, end }
}

// Adds a transmission, which can't start before the last one ended.
pub fn Deafness.add(edit self, start: Duration, end: Duration) {
  claim @ends_with(start, end)

  if @size == capacity {
    @forgotten_until = @windows[@oldest].end
    @oldest = (@oldest + 1) % capacity
    @size -= 1
  }

  @windows[(@oldest + @size) % capacity] = Window { start, end }
  @size += 1
}

// Says whether the radio transmitted at any time from `start` to `end`, both included.
pub fn Deafness.touches(self, start: Duration, end: Duration) -> Bool {
  if @forgotten_until is some(until) and start <= until { return true }

  // Count the windows that ended before `start`, by halves. Only the next one can matter. Unless
  // frames are small, it's among the newest 32.
  var passed = max(@size - 32, 0)
  if not @have_ended(passed, start) {
    passed = 0
    for step in [512, 256, 128, 64, 32] {
      if @have_ended(passed + step, start) { passed += step }
    }
  }

  for step in [16, 8, 4, 2, 1] {
    if @have_ended(passed + step, start) { passed += step }
  }

  passed < @size and @window(passed).end >= start and @window(passed).start <= end
}

// Says whether a transmission could have hidden a pattern's pulse that was due to end at this time.
pub fn Deafness.excuses(self, pattern: Pattern, due: Duration) -> Bool {
  // The extra microsecond is for the rounding of `due`.
  tolerance = (Int(pattern.tolerance_us) + 1) * 1us
  width = Int(pattern.max_width_ns).ceil_div(1000) * 1us
  @touches(due - tolerance - width, due + tolerance)
}

// Says whether there are `count` windows that ended before this time.
fn Deafness.have_ended(self, count: Size, time: Duration) -> Bool {
  count == 0 or (count <= @size and @window(count - 1).end < time)
}

fn Deafness.window(self, at: Size) -> Window { @windows[(@oldest + at) % capacity] }
