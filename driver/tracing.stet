// What each receiver does while a radar is traced.
//
// If the chip can't locate pulses, a detection locks out all of its receiver's channel. A receiver
// on the whole of home would then keep both halves closed for as long as a radar came back to
// either. So while home has a lockout, we *trace* the radar: the receivers take separate parts of
// home, and only the part that has the radar is locked out again.
//
// `main_choice` and `spare_choice` here take the place of the menu's.

must only panic explicitly

import ./lockouts { Lockouts }
import ./menu { Choice, Menu }
import ./radio { Radio }
import ../band { Channel }
import ../hardware { PulseReport }

pub type Tracing { home: Channel, end: Duration }

// Returns none if there's no call for tracing now.
pub fn Tracing.of(menu: Menu, radio: Radio, now: Duration) -> Tracing? {
  home = menu.home
  if menu.has_refuge or home.width == :mhz20 or not radio.is_shared(home) { return none }

  end = match radio.precision {
    :exact => return none
    :vague => radio.lockouts.end_of(home)

    // Nothing has been heard since the reset, so this leaves time to retune to home and lose no
    // listening there.
    :unknown => radio.lockouts.end_of(home) - radio.rules.announcement_gap
  }

  if now < end { Tracing { home, end } } else { none }
}

// Says whether a pulse on a receiver's channel may be from the radar that locked that out. It then
// counts even where the band isn't shared, or that part of home would seem clear.
pub fn Tracing.suspects(self, report: PulseReport, channel: Channel, lockouts: Lockouts) -> Bool {
  report.span is none and @home.covers(channel) and report.at < lockouts.end_of(channel)
}

// The radio takes the best channel but the whole of home, and watches for the radar if it has to
// wait. It has nothing to lose by moving while it's locked out.
pub fn Tracing.main_choice(self, menu: Menu, radio: Radio, now: Duration) -> Choice {
  claim result.channel.width.slots <= menu.home.width.slots
  claim result.is_worth_moving or radio.channel().width.slots <= menu.home.width.slots

  best = menu.best(radio, now, avoiding: @home)
  channel = if radio.permit == :silent { @lookout(best, menu, radio, now) } else { best }
  is_worth_moving = if now < radio.lockouts.end_of(radio.channel()) {
    channel != radio.channel()
  } else {
    menu.is_worth_moving(radio, channel, now)
  }

  Choice { channel, is_worth_moving }
}

// Returns where to wait for a channel's lockout to end. That takes in the rest of its half of home,
// if that's locked out for just as long, since the radar may be there.
fn Tracing.lookout(self, channel: Channel, menu: Menu, radio: Radio, now: Duration) -> Channel {
  end = radio.lockouts.end_of(channel)
  if now >= end or not @home.covers(channel) { return channel }

  around = menu.channels.filter(it => {
    it != @home and it.covers(channel) and radio.lockouts.end_of(it) == end
  })

  around.max_by(it => it.width.slots) else channel
}

// The spare takes the widest part of home that the radar may be on, and that's clear of the main
// receiver. Each detection blocks the radar's own slot, so no lockout ends later than that one.
// While the radio is locked out, it may need a half, so the spare doesn't take the whole.
pub fn Tracing.spare_choice(self, menu: Menu, radio: Radio, now: Duration) -> Channel? {
  claim if result is some(channel) { channel.width.slots <= menu.home.width.slots }

  main = radio.channel()
  is_locked_out = now < radio.lockouts.end_of(main)
  parts = menu.channels.filter(it => {
    @home.covers(it) and not it.span().overlaps(main.span()) and not (is_locked_out and it == @home)
  })

  parts.max_by(it => (radio.lockouts.end_of(it), it.width.slots))
}

// Returns when a receiver is next free to go elsewhere.
pub fn Tracing.next_release(self, radio: Radio, now: Duration) -> Duration {
  main_end = radio.lockouts.end_of(radio.channel())
  if now < main_end { min(main_end, @end) } else { @end }
}
