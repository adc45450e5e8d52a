// The 5 GHz band: its channels, and which frequencies each one covers.

pub module

must not panic

// The band is made of 20 MHz slots. They lie side by side in three groups, which have the channel
// numbers 36 to 64, 100 to 144 and 149 to 177.
pub const slot_count = 28

pub type Slot = Int where 0 <= it < slot_count

// The frequencies from `low_mhz` up to `high_mhz`. Two spans that only touch don't overlap.
pub data Span { low_mhz: u16, high_mhz: u16 } where low_mhz < high_mhz

pub fn Span.overlaps(self, other: Span) -> Bool {
  claim result == (max(@low_mhz, other.low_mhz) < min(@high_mhz, other.high_mhz))

  @low_mhz < other.high_mhz and other.low_mhz < @high_mhz
}

pub fn Span.covers(self, other: Span) -> Bool {
  claim result == (@joined(other) == self)

  @low_mhz <= other.low_mhz and other.high_mhz <= @high_mhz
}

// Returns the smallest span that includes both.
pub fn Span.joined(self, other: Span) -> Span {
  Span { low_mhz: min(@low_mhz, other.low_mhz), high_mhz: max(@high_mhz, other.high_mhz) }
}

pub Span is Shown {
  fn text(self) -> Text { "{@low_mhz}-{@high_mhz} MHz" }
}

pub table Width | slots: Int {
  mhz20         | 1
  mhz40         | 2
  mhz80         | 4
  mhz160        | 8
}

// One slot, or several that are bonded into a wider channel.
pub data Channel { first: Slot, width: Width } where is_bondable(first, width)

// A wide channel starts at a multiple of its width within a group, and can't leave that group.
fn is_bondable(first: Slot, width: Width) -> Bool {
  (start, end) = if first < 8 { (0, 8) } else if first < 20 { (8, 20) } else { (20, slot_count) }
  (first - start) % width.slots == 0 and first + width.slots <= end
}

fn slot_number(slot: Slot) -> Int {
  if slot < 8 { 36 + 4 * slot } else if slot < 20 { 68 + 4 * slot } else { 69 + 4 * slot }
}

pub fn slot_span(slot: Slot) -> Span {
  center_mhz = 5000 + 5 * slot_number(slot)
  Span { low_mhz: u16(center_mhz - 10), high_mhz: u16(center_mhz + 10) }
}

// Returns the channel whose lowest 20 MHz has this number, or none if the band has no such channel.
pub fn Channel.numbered(number: Int, width: Width) -> Channel? {
  for first in 0..slot_count {
    if slot_number(first) == number and is_bondable(first, width) {
      return Channel { first, width }
    }
  }

  none
}

// Every channel of the band, narrowest first and then lowest first.
pub const channels: List<Channel> = Width.all.flat_map(width => {
  List
    .filled_by(slot_count, slot => slot_number(slot))
    .filter_map(number => Channel.numbered(number, width))
})

pub fn Channel.number(self) -> Int { slot_number(@first) }

pub fn Channel.last(self) -> Slot { @first + @width.slots - 1 }

pub fn Channel.has(self, slot: Slot) -> Bool {
  claim result == @span().overlaps(slot_span(slot))

  @first <= slot <= @last()
}

pub fn Channel.covers(self, other: Channel) -> Bool {
  @first <= other.first and other.last() <= @last()
}

pub fn Channel.span(self) -> Span { slot_span(@first).joined(slot_span(@last())) }

pub Channel is Shown {
  fn text(self) -> Text { "{@number()}/{20 * @width.slots}" }
}
