// Reads the chip's reports, shows each pulse to the detectors, and gives way to what they find.

part of radio

// How many reports are read in one go, so that a flood of them can't keep us from moving.
const batch_size = 64

// Reads a batch of reports, and returns true if that was all of them. Only then can the listening
// period be complete, since a radar's pulses might be among the rest.
pub fn Radio.catch_up(edit self) -> Bool {
  claim Chip.next_report.calls.size <= batch_size and Radio.hear.calls.size <= batch_size
  claim if result {
    last Chip.next_report returned :empty
  } else {
    Chip.next_report.calls.size == batch_size
  }

  // Listening is judged by a time from before the queue was found empty.
  claim before Radio.open_if_ready(_, time) {
    last Chip.now returned now
      and time == now
      and after Chip.now() returned _ { Chip.next_report called }
  }

  // No report is read and then dropped.
  claim after Chip.next_report() returned :pulse(pulse) { Radio.hear(report: pulse) called }
  claim after Chip.next_report() returned :overflow { Radio.listen_again called }

  // Once the queue has been empty, no report can pass for one from before a retune.
  claim if result {
    @main.listener.earliest >= @main.listener.tuned_at
      and @spare.listener.earliest >= @spare.listener.tuned_at
  }

  claim if old @permit == :silent { @last_call() is none }
  claim @checked_at == old @checked_at or any Chip.now() returned now { now == @checked_at }

  for _ in 0..batch_size {
    invariant @permit.is_no_looser_than(old @permit)

    now = Chip.now()
    match Chip.next_report() {
      :empty => {
        @main.listener.was_drained()
        @spare.listener.was_drained()
        @open_if_ready(now)
        return true
      }
      :overflow => @listen_again()
      :pulse(report) => @hear(report)
    }
  }

  false
}

fn Radio.hear(edit self, report: PulseReport) {
  spec listener = (old self).watch(report.receiver).listener

  // On a channel that's shared with radar, each fresh pulse is shown to every pattern.
  claim not (old self).is_shared(listener.channel) or Listener.read(report: report) called
  claim before Listener.read(reader, _, _) { reader.receiver == report.receiver }
  claim before Listener.read(_, _, time) { last Chip.now returned now and time == now }
  claim before Listener.hear(hearer, _, _) { hearer.receiver == report.receiver }
  claim after Listener.read(_, _, _) returned :impossible { Radio.listen_again called }
  claim after Listener.read(_, _, _) returned :fresh(fresh) {
    every number in 0..(old @rules).patterns.size {
      Listener.hear(pattern: number, pulse: fresh) called
    }
  }

  claim Listener.hear.calls.size <= (old @rules).patterns.size
  claim after Listener.hear(_, _, _) returned some(found) {
    Radio.give_way(receiver: report.receiver, detection: found) called
  }

  claim @permit.is_no_looser_than(old @permit)

  @precision = if report.span is none or @precision == :vague { :vague } else { :exact }
  channel = @watch(report.receiver).listener.channel
  matters = @is_shared(channel)
    or (@tracing is some(tracing) and tracing.suspects(report, channel, @lockouts))
  if not matters { return }

  match @watch(report.receiver).listener.read(report, Chip.now()) {
    :stale => {}
    :impossible => @listen_again()
    :fresh(pulse) => for pattern in 0..@watch(report.receiver).listener.pattern_count() {
      detection = @watch(report.receiver).listener.hear(pattern, pulse) else continue
      @give_way(report.receiver, detection)
    }
  }
}

fn Radio.give_way(edit self, receiver: Receiver, detection: Detection) {
  proved require detection.is_all_after(@watch(receiver).listener.tuned_at)
  spec move_by = detection.at + (old @rules).move_time

  claim every slot in 0..slot_count {
    if slot_span(slot).overlaps(detection.span) { @lockouts.ends[slot] >= move_by + @rules.lockout }
  }

  // Its cells are written, or else the retune is due, and they're written after that. One that
  // has refused is queued to be tried again, unless a detection did that in the last second.
  claim every slot in 0..slot_count {
    if slot_span(slot).overlaps(detection.span) {
      (old @lockouts).is_marked(slot)
        or was_lock_written(slot)
        or @lockouts.owes(slot)
        or @lockouts.awaits_retry(slot)
        or ((old @lockouts).has_refused(slot)
          and any Chip.now() returned now { now < (old @lockouts).extra_retry_from(slot) })
    }
  }

  // It queues a cell no more often than that.
  claim every slot in 0..slot_count {
    (@lockouts.is_queued(slot) == (old @lockouts).is_queued(slot)
        and @lockouts.extra_retry_from(slot) == (old @lockouts).extra_retry_from(slot))
      or (@lockouts.is_queued(slot)
        and any Chip.now() returned now {
          now >= (old @lockouts).extra_retry_from(slot)
            and @lockouts.extra_retry_from(slot) == now + 1s
        })
  }

  // Any announcements are over before that lockout begins.
  claim if @channel().span().overlaps(detection.span) {
    @permit is :silent | :closed or (@permit is :closing(time) and time <= move_by)
  }

  // A radio that was on the air has to leave, and no write may start after its last call to do so.
  spec has_to_leave =
    old @permit != :silent and (old self).channel().span().overlaps(detection.span)
  spec leave_at = max(move_by - (old @rules).announcement_gap, 0s)

  claim if has_to_leave { @last_call() is some(time) and time <= leave_at }
  claim before Nvram.write(_, _) {
    if has_to_leave { last Chip.now returned now and now < leave_at }
  }

  claim before Nvram.write(_, _) {
    if (old self).last_call() is some(time) { last Chip.now returned now and now < max(time, 0s) }
  }

  claim @permit.is_no_looser_than(old @permit)
  claim Logbook.radar(receiver, detection) called

  deadline = detection.at + @rules.move_time
  if @channel().span().overlaps(detection.span) { @permit = @permit.after_radar(deadline) }

  // Retries aren't made here, since the reports that are waiting may hold a radar to leave.
  last_call = @last_call()
  read_at = Chip.now()
  prove any Chip.now() returned now { now == read_at }
  @lockouts.block(detection.span, deadline + @rules.lockout, read_at)
  if not @lockouts.write_owed(until: last_call) { @permit = :closed }
  @has_news = true
  Logbook.radar(receiver, detection)
}
