// When each slot's lockout ends, and the record of it that outlives a reset.
//
// The router has no clock that survives a reset, so a cell only says whether its slot is locked
// out, and a reset starts that lockout again. Anything but `erased` means that it is. A cell that's
// known to be locked is never rewritten until its lockout is over, so a power cut can't free it
// early, and a radar that keeps coming back doesn't wear it out. One that couldn't be read is left
// alone too, unless there's a new detection to save.
//
// A detection's first writes are made at once, by `block` and then `write_owed`. Every other write
// goes through a queue. A cell that has refused its lockout joins that in each *round*, once a
// second, and a new detection can add an *extra retry*. radio/saving.stet decides when.

must only panic explicitly

import ../band { Channel, Slot, Span, slot_count, slot_span }
import ../hardware { Chip, Logbook, Nvram, erased }

const locked_byte: u8 = 0

// How often a write that has failed is tried again.
pub const retry_interval = 1s

// What we know a cell to hold. We don't know after a failed read or erase, or once it has `refused`
// a lockout. An `owed` cell has been blocked, and is waiting to be written.
type Contents = free | locked | unknown | refused | owed

// All that we know of one slot's byte of the memory.
type Cell {
  contents: Contents = :free,
  is_queued: Bool = false,  // Retries and erasures are slow, so they're fitted in one at a time.

  // Radar can be detected faster than a cell can be written, so it adds no retry before this.
  extra_retry_from: Duration = 0s,
}

pub type Lockouts { pub readonly ends: [Duration; slot_count], cells: [Cell; slot_count] }
  // A marked cell is never written again, so it only counts as one after a write that worked, and
  // not after any attempt to erase it.
  claim every method {
    every slot in 0..slot_count {
      if @is_marked(slot) {
        ((old self).is_marked(slot) or Nvram.write(slot, locked_byte) returned true)
          and Nvram.write(slot, erased) never called
      }
    }
  }

  // Any write can spoil what a cell holds, so a lockout is only written for an unsaved detection.
  claim every method {
    every slot in 0..slot_count {
      if was_lock_written(slot) {
        (old self).is_unsaved(slot) and (@is_marked(slot) or @has_refused(slot))
      }
    }
  }

  // Only a detection's own retry can keep the next detection from making one.
  claim every method except [block] {
    every slot in 0..slot_count { @extra_retry_from(slot) == (old self).extra_retry_from(slot) }
  }

  // Only a detection can give a cell something to save.
  claim every method except [block] {
    every slot in 0..slot_count {
      if @is_unsaved(slot) { (old self).is_unsaved(slot) }
    }
  }

pub spec fn Lockouts.is_marked(self, slot: Slot) -> Bool { @cells[slot].contents == :locked }

pub spec fn Lockouts.has_refused(self, slot: Slot) -> Bool { @cells[slot].contents == :refused }

pub fn Lockouts.is_queued(self, slot: Slot) -> Bool { @cells[slot].is_queued }

pub spec fn Lockouts.has_queue_of(self, before: Lockouts) -> Bool {
  every slot in 0..slot_count { @is_queued(slot) == before.is_queued(slot) }
}

pub spec fn Lockouts.extra_retry_from(self, slot: Slot) -> Duration {
  @cells[slot].extra_retry_from
}

pub spec fn Lockouts.awaits_retry(self, slot: Slot) -> Bool {
  @has_refused(slot) and @is_queued(slot)
}

pub spec fn Lockouts.owes(self, slot: Slot) -> Bool { @cells[slot].contents == :owed }

// A detection has blocked this slot, and hasn't reached its cell yet.
pub spec fn Lockouts.is_unsaved(self, slot: Slot) -> Bool { @owes(slot) or @has_refused(slot) }

pub spec fn Lockouts.owes_nothing(self) -> Bool {
  every slot in 0..slot_count { not @owes(slot) }
}

pub spec fn was_lock_written(slot: Slot) -> Bool { Nvram.write(slot, locked_byte) called }

pub spec fn Lockouts.is_marked_only_by_writes(self, before: Lockouts) -> Bool {
  every slot in 0..slot_count {
    if @is_marked(slot) { before.is_marked(slot) or was_lock_written(slot) }
  }
}

// No unsaved detection has been forgotten.
pub spec fn Lockouts.is_saved_only_by_writes(self, before: Lockouts) -> Bool {
  every slot in 0..slot_count {
    if before.is_unsaved(slot) { @is_unsaved(slot) or was_lock_written(slot) }
  }
}

// Each retry that was queued has been made or is still queued, unless its lockout ends by `now`.
pub spec fn Lockouts.keeps_retries_of(self, before: Lockouts, now: Duration) -> Bool {
  every slot in 0..slot_count {
    if before.awaits_retry(slot) and now < before.ends[slot] {
      @awaits_retry(slot) or was_lock_written(slot)
    }
  }
}

// Reads the cells after a reset. Each slot that isn't certainly free is locked out until `end`.
pub fn Lockouts.load(end: Duration) -> Lockouts {
  claim every slot in 0..slot_count {
    result.ends[slot] == end or Nvram.read(slot) returned some(erased)
  }

  claim every slot in 0..slot_count {
    if result.cells[slot].contents == :locked {
      any Nvram.read(cell) returned byte { cell == slot and byte is some(held) and held != erased }
    }
  }

  claim every slot in 0..slot_count { not result.is_unsaved(slot) }

  var lockouts = Lockouts { ends: [0s; slot_count], cells: [Cell {}; slot_count] }
  for slot in 0..slot_count {
    byte = Nvram.read(slot)
    if byte == erased { continue }
    lockouts.ends[slot] = end
    lockouts.cells[slot].contents = if byte is none { :unknown } else { :locked }
  }

  lockouts
}

pub fn Lockouts.end_of(self, channel: Channel) -> Duration {
  claim every slot in 0..slot_count {
    if channel.has(slot) { @ends[slot] <= result }
  }

  var end = 0s
  for slot in channel.first..=channel.last() { end = max(end, @ends[slot]) }
  end
}

// Locks out every slot that overlaps `span` until at least `end`. `write_owed` then saves that.
// A cell that has refused its lockout is queued instead, unless it had an extra retry in the last
// second.
pub fn Lockouts.block(edit self, span: Span, end: Duration, now: Duration) {
  claim every slot in 0..slot_count {
    @ends[slot]
      == if slot_span(slot).overlaps(span) { max(old @ends[slot], end) } else { old @ends[slot] }
  }

  claim every slot in 0..slot_count {
    if slot_span(slot).overlaps(span)
        and not (old self).is_marked(slot)
        and not (old self).has_refused(slot) {
      @owes(slot)
    } else {
      @cells[slot].contents == old @cells[slot].contents
    }
  }

  claim every slot in 0..slot_count {
    if slot_span(slot).overlaps(span)
        and (old self).has_refused(slot)
        and now >= (old self).extra_retry_from(slot) {
      @is_queued(slot) and @extra_retry_from(slot) == now + 1s
    } else {
      @is_queued(slot) == (old self).is_queued(slot)
        and @extra_retry_from(slot) == (old self).extra_retry_from(slot)
    }
  }

  for slot in 0..slot_count {
    if not slot_span(slot).overlaps(span) { continue }
    @ends[slot] = max(@ends[slot], end)
    edit cell = @cells[slot]
    match cell.contents {
      :free | :unknown | :owed => cell.contents = :owed
      :locked => {}
      :refused => if now >= cell.extra_retry_from {
        cell.is_queued = true
        cell.extra_retry_from = now + retry_interval
      }
    }
  }
}

// Writes the cells that have been blocked, and returns true, unless the chip's clock reaches
// `until` first.
pub fn Lockouts.write_owed(edit self, until: Duration? = none) -> Bool {
  claim @ends == old @ends and @has_queue_of(old self)
  claim every slot in 0..slot_count {
    (old self).owes(slot)
      or (@cells[slot].contents == old @cells[slot].contents and not was_lock_written(slot))
  }

  claim result == @owes_nothing()
  claim result or (until is some(limit) and last Chip.now returned now and now >= limit)
  claim every slot in 0..slot_count {
    if (old self).owes(slot) { @owes(slot) or was_lock_written(slot) }
  }

  claim before Nvram.write(_, byte) { byte != erased }

  for slot in 0..slot_count {
    if @cells[slot].contents != :owed { continue }
    if until is some(limit) and Chip.now() >= limit { return false }
    store(slot, edit @cells[slot].contents, is_locked: true)
  }

  true
}

// Says whether a slot's cell has a detection to save, or a lockout to erase.
fn Lockouts.needs_write(self, slot: Slot, now: Duration) -> Bool {
  if now < @ends[slot] {
    @cells[slot].contents is :owed | :refused
  } else {
    @cells[slot].contents != :free
  }
}

pub fn Lockouts.needs_any_write(self, now: Duration) -> Bool {
  claim result or every slot in 0..slot_count { not @is_unsaved(slot) }

  for slot in 0..slot_count {
    if @needs_write(slot, now) { return true }
  }

  false
}

// Queues each write that has failed, and if `may_erase`, each cell whose lockout is over.
pub fn Lockouts.queue_round(edit self, now: Duration, may_erase: Bool) {
  claim @ends == old @ends
  claim every slot in 0..slot_count { @cells[slot].contents == old @cells[slot].contents }
  claim every slot in 0..slot_count {
    if @has_refused(slot) or (old self).is_queued(slot) { @is_queued(slot) }
  }

  for slot in 0..slot_count {
    if @needs_write(slot, now) and (may_erase or @cells[slot].contents != :locked) {
      @cells[slot].is_queued = true
    }
  }
}

// Takes a cell off the queue. It's erased if its lockout is over, and otherwise tried again.
pub fn Lockouts.write_queued(edit self, slot: Slot, now: Duration) {
  claim @ends == old @ends
  claim every each in 0..slot_count {
    @is_queued(each) == ((old self).is_queued(each) and each != slot)
  }

  claim if (old self).owes_nothing() { @owes_nothing() }
  claim if now < @ends[slot] and (old self).is_unsaved(slot) { was_lock_written(slot) }
  claim before Nvram.write(cell, byte) { byte != erased or old @ends[cell] <= now }

  @cells[slot].is_queued = false
  if @needs_write(slot, now) {
    store(slot, edit @cells[slot].contents, is_locked: now < @ends[slot])
  }
}

fn store(slot: Slot, edit contents: Contents, is_locked: Bool) {
  claim if contents == :locked { Nvram.write(slot, locked_byte) returned true }
  claim if is_locked { contents is :locked | :refused }
  claim after Nvram.write(_, _) returned false { Logbook.write_failed(slot) called }

  (wanted, byte) = if is_locked { (Contents.locked, locked_byte) } else { (Contents.free, erased) }
  if Nvram.write(slot, byte) {
    contents = wanted
  } else {
    contents = if is_locked { :refused } else { :unknown }
    Logbook.write_failed(slot)
  }
}
