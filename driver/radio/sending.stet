// Frames and their pauses, and announcements. Nothing else transmits.

part of radio

// Sends a frame and returns true, unless the radio is pausing, has to be silent or has reports left
// to read.
pub fn Radio.send(edit self, frame: [u8]) -> Bool {
  claim before Chip.transmit(_) { last Chip.next_report returned :empty }
  claim before Chip.transmit(_) {
    any Chip.now() returned now { now >= old @pause_end }
  }

  claim result == Chip.transmit called
  claim result or @pause_end == old @pause_end

  is_pausing = Chip.now() < @pause_end
  if not @catch_up() or is_pausing or @permit != :open { return false }
  @transmit(frame)
  true
}

fn Radio.transmit(edit self, frame: [u8]) {
  proved require @has_listened(@channel(), @main.since, @checked_at)
  proved require @is_past_lockouts(@channel(), @checked_at)

  // The main receiver is told that it was deaf, from the time just before to the time just after.
  claim before Chip.transmit(_) { Chip.now.calls.size == 1 }
  claim after Chip.transmit(_) returned _ { Chip.now called }
  claim Chip.now.calls.first()?.result is some(from)
    and last Chip.now returned to
    and @main.listener.deafness.ends_with(from, to)

  // Where there may be radar, it then gets its share of the time to listen.
  claim Chip.now.calls.first()?.result is some(from)
    and last Chip.now returned to
    and @pause_end
      == if @is_shared(@channel()) {
        to + pause_after(to - from, @rules.airtime_percent)
      } else {
        old @pause_end
      }

  start = Chip.now()
  Chip.transmit(frame)
  end = Chip.now()
  @main.listener.was_deaf(start, end)
  if @is_shared(@channel()) {
    @pause_end = end + pause_after(end - start, @rules.airtime_percent)
  }
}

// Returns the shortest pause that keeps a frame to its share of the time.
fn pause_after(frame: Duration, percent: AirtimePercent) -> Duration {
  spec with_pause = frame.micros() + result.micros()

  claim if frame >= 0s and result < end_of_time {
    (with_pause - 1) * percent < frame.micros() * 100 <= with_pause * percent
  }

  micros = frame.micros().mul_div(100 - percent, percent, :ceiling) else return end_of_time
  micros * 1us
}

// Announces a move, if the radio may transmit and would still be gone in time.
pub fn Radio.announce(edit self, notice: Notice) {
  claim before Chip.announce(_) { last Chip.next_report returned :empty }
  claim Chip.announce.calls.size <= 1
  claim before Radio.transmit_notice(_, _, time) { last Chip.now returned now and time == now }

  if not @catch_up() or @permit is :silent | :closed { return }

  now = Chip.now()
  if @permit is :closing(deadline) and now + @rules.announcement_gap > deadline { return }
  @transmit_notice(notice, now)
}

fn Radio.transmit_notice(edit self, notice: Notice, now: Duration) {
  proved require @has_listened(@channel(), @main.since, @checked_at)
  proved require @is_past_lockouts(@channel(), @checked_at)
    or (@permit is :closing(deadline) and now + @rules.announcement_gap <= deadline)

  // An announcement deafens the main receiver too.
  claim after Chip.announce(_) returned _ { Chip.now called }
  claim last Chip.now returned to and @main.listener.deafness.ends_with(now, to)

  Chip.announce(notice)
  @main.listener.was_deaf(now, Chip.now())
}
