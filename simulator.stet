// Simulated hardware, to try the driver without a router.

pub module

import random
import ./band { Channel, Slot, Span, slot_count }
import ./evidence { Detection }
import ./hardware { Chip, Logbook, Notice, Nvram, PulseReport, Receiver, Report, Uptime, erased }
import ./rules { Wait }

// An EEPROM. While it can't write, each attempt leaves `rubbish` in the cell.
pub data Memory {
  cells: [u8; slot_count] = [erased; slot_count],
  can_read: Bool = true,
  can_write: Bool = true,
  rubbish: u8 = erased,
  writes: Int = 0,
}

pub Memory is Nvram {
  fn read(self, cell: Slot) -> u8? {
    if @can_read { @cells[cell] } else { none }
  }

  fn write(edit self, cell: Slot, byte: u8) -> Bool {
    @writes += 1
    @cells[cell] = if @can_write { byte } else { @rubbish }
    @can_write
  }
}

pub type Gap = Duration where it > 0s

// Bursts of regular pulses, as from a radar, an oven or a cordless phone.
pub data Rhythm {
  span: Span,
  width_ns: u32,
  interval: Gap,
  pulses: Int,
  pause: Gap? = none,  // From one burst's last pulse to the next one's first, if there's another.

  // A staggered radar's other intervals. Each burst starts with `interval`, goes on with these, and
  // then repeats them all.
  stagger: List<Gap> = [],
} where pulses >= 1

// Returns the time from a source's nth pulse to its next, counting from 1.
fn Rhythm.gap_after(self, count: Int) -> Gap? {
  beat = count % @pulses
  if beat == 0 { return @pause }

  turn = (beat - 1).floor_mod(@stagger.size + 1)
  if turn == 0 { @interval } else { @stagger[turn - 1] }
}

// Pulses at random times, each with a random width and a random 2 MHz of the span.
pub data Crackle { span: Span, min_width_ns: u32, max_width_ns: u32, mean_gap: Gap }
  where min_width_ns <= max_width_ns

pub type Source = rhythm(Rhythm) | crackle(Crackle)

// What a test or a demo can do to the simulated router, from inside the `with` that provides it.
pub port World {
  // Adds a source, whose first pulse comes after `delay`.
  add(source: Source, delay: Gap)

  // Resets the chip and its clock. The EEPROM keeps what it holds.
  reset()

  // Cuts the power after `delay`, even in the middle of a call, and may tear a write. The driver's
  // code runs on, but nothing that it does reaches the board until `reset`.
  cut_power(delay: Gap)

  // Sleeps until the chip's clock says `wake`, or until there's a report, as if for an interrupt.
  sleep_until(wake: Duration)

  // Lets time go by, however many reports pile up.
  pass(duration: Wait)
}

type Emitter { source: Source, next_at: Duration, count: Int = 0 }

// Frames that have no other event between them are one `sent`, which holds when the last one ended.
// A power cut is a `reset`, and so is the power coming back.
pub type Happening =
  | reset
  | tuned(Receiver, Channel)
  | sent(Duration)
  | announced(Notice)
  | radar(Receiver, Detection)
  | reports_lost
  | write_failed(Slot)

// `at` is on the board's own time, which goes on through a reset.
pub data Event { at: Duration, happening: Happening }

pub const tune_time = 2ms
pub const write_time = 3ms
pub const announcement_time = 200us
pub const queue_capacity = 256

// A frame takes a microsecond for each byte, after a preamble.
pub fn airtime(bytes: Size) -> Duration { 50us + bytes * 1us }

type Tuning { channel: Channel? = none, deaf_until: Duration = 0s }

type Power = on | until(Duration) | off

// A chip, its EEPROM and the air around them. Time passes only in the calls of its ports.
pub type Board {
  pub memory: Memory = Memory {},
  pub can_locate_pulses: Bool = true,
  pub write_time: Wait = write_time,
  pub readonly time: Duration = 0s,
  pub readonly events: List<Event> = [],
  uptime: Uptime = 0s,
  power: Power = :on,
  rng: random.Rng,
  emitters: List<Emitter> = [],
  tunings: [Tuning; 2] = [Tuning {}; 2],
  queue: Deque<Report> = Deque(),
}

pub fn Board.new(seed: u64) -> Board { Board { rng: random.new(seed) } }

pub Board is World {
  fn add(edit self, source: Source, delay: Gap) {
    @emitters.push(Emitter { source, next_at: @time + delay })
  }

  fn reset(edit self) {
    @power = :on
    @uptime = 0s
    @tunings = [Tuning {}; 2]
    @queue.clear()
    @note(:reset)
  }

  fn cut_power(edit self, delay: Gap) {
    if @power != :off { @power = :until(@time + delay) }
  }

  fn sleep_until(edit self, wake: Duration) {
    while @queue.is_empty() and @uptime < wake {
      next = @emitters.min_by(emitter => emitter.next_at)?.next_at
      @advance(min(wake - @uptime, next.map(at => at - @time) else wake))
    }
  }

  fn pass(edit self, duration: Wait) { @advance(duration) }
}

fn Board.advance(edit self, duration: Duration) {
  end = @time + duration
  while @emitters.find_min_by(emitter => emitter.next_at) is some(at)
      and @emitters[at].next_at <= end {
    @move_clocks_to(@emitters[at].next_at)
    @emit(at)
  }

  @move_clocks_to(end)
}

fn Board.move_clocks_to(edit self, time: Duration) {
  if @power is :until(at) and at <= time {
    @events.push(Event { at, happening: :reset })
    @power = :off
  }

  @uptime += time - @time
  @time = time
}

fn Board.emit(edit self, at: Size) {
  @emitters[at].count += 1
  gap: Duration? = match @emitters[at].source {
    :rhythm(rhythm) => {
      wait = rhythm.gap_after(@emitters[at].count)
      @receive(rhythm.width_ns, rhythm.span)
      wait
    }
    :crackle(crackle) => {
      size_mhz = min(2, crackle.span.high_mhz - crackle.span.low_mhz)
      low_mhz = u16(@rng.between(crackle.span.low_mhz, crackle.span.high_mhz - size_mhz))
      width_ns = u32(@rng.between(crackle.min_width_ns, crackle.max_width_ns))
      @receive(width_ns, Span { low_mhz, high_mhz: low_mhz + size_mhz })

      // Exponential gaps make each pulse independent of the last.
      share = -(1.0 - @rng.float()).ln()
      Duration.from_float_seconds(share * crackle.mean_gap.float_seconds())
    }
  }

  if gap is some(wait) { @emitters[at].next_at += wait } else { _ = @emitters.remove(at) }
}

fn Board.receive(edit self, width_ns: u32, span: Span) {
  start = @time - Int(width_ns).ceil_div(1000) * 1us
  for receiver in Receiver.all {
    tuning = @tunings[Int(receiver)]
    channel = tuning.channel else continue
    if start < tuning.deaf_until or not channel.span().overlaps(span) { continue }

    if @queue.size < queue_capacity {
      location = if @can_locate_pulses { span } else { none }
      @queue.push_back(:pulse(PulseReport { receiver, at: @uptime, width_ns, span: location }))
    } else if @queue.last() != :overflow {
      @queue.push_back(:overflow)
    }
  }
}

fn Board.deafen(edit self, receiver: Receiver, duration: Duration) {
  @tunings[Int(receiver)].deaf_until = @time + duration
  @advance(duration)
}

fn Board.note(edit self, happening: Happening) {
  if @power != :off { @events.push(Event { at: @time, happening }) }
}

pub Board is Chip {
  fn now(self) -> Uptime { @uptime }

  fn tune(edit self, receiver: Receiver, channel: Channel) {
    @tunings[Int(receiver)].channel = channel
    @deafen(receiver, tune_time)
    @note(:tuned(receiver, channel))
  }

  fn next_report(edit self) -> Report {
    @advance(1us)
    @queue.pop_front() else :empty
  }

  fn transmit(edit self, frame: [u8]) {
    sent = Happening.sent(@time + airtime(frame.size))
    if @events.last()?.happening is some(:sent(_)) {
      @events[@events.size - 1].happening = sent
    } else {
      @note(sent)
    }

    @deafen(:main, airtime(frame.size))
  }

  fn announce(edit self, notice: Notice) {
    @note(:announced(notice))
    @deafen(:main, announcement_time)
  }
}

pub Board is Nvram {
  fn read(self, cell: Slot) -> u8? {
    with Nvram = copy @memory { Nvram.read(cell) }
  }

  fn write(edit self, cell: Slot, byte: u8) -> Bool {
    if @power == :off { return false }
    @advance(@write_time)
    if @power == :off {
      @memory.cells[cell] = [@memory.cells[cell], byte, erased, u8(@rng.below(256))][@rng.below(4)]
      return false
    }

    with Nvram = edit @memory { Nvram.write(cell, byte) }
  }
}

pub Board is Logbook {
  fn radar(edit self, receiver: Receiver, detection: Detection) {
    @note(:radar(receiver, detection))
  }

  fn reports_lost(edit self) { @note(:reports_lost) }
  fn write_failed(edit self, cell: Slot) { @note(:write_failed(cell)) }
}
