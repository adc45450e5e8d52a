// When each slot's lockout ends, and the record of it that outlives a reset.
//
// The router has no clock that survives a reset, so a cell only says whether its slot is locked
// out, and a reset starts that lockout again. Anything but `erased` means that it is. A cell that's
// known to be locked is never rewritten until its lockout is over, so a power cut can't free it
// early, and a radar that keeps coming back doesn't wear it out. One that couldn't be read is left
// alone too, unless there's a new detection to save.

must only panic explicitly

import ../band { Channel, Slot, Span, slot_count, slot_span }
import ../hardware { Chip, Logbook, Nvram, erased }

const locked_byte: u8 = 0

// How often a write that has failed is tried again.
pub const retry_interval = 1s

// What we know a cell to hold. We don't know after a failed read or erase, or once it has `refused`
// a lockout. An `owed` cell has been blocked, and is waiting to be written.
type Cell = free | locked | unknown | refused | owed

pub type Lockouts {
  pub readonly ends: [Duration; slot_count],
  cells: [Cell; slot_count],

  // These cells wait for `save`. Retries and erasures are slow, so they're fitted in one at a time.
  pub readonly is_queued: [Bool; slot_count] = [false; slot_count],

  // Radar can be detected faster than a cell can be written, so it can't retry one before this.
  pub readonly retry_from: [Duration; slot_count] = [0s; slot_count],
}
  // A marked cell is never written again, so it only counts as one after a write that worked, and
  // not after any attempt to erase it.
  claim every method {
    every slot in 0..slot_count {
      if @is_marked(slot) {
        ((old self).is_marked(slot) or Nvram.write(slot, locked_byte) returned true)
          and Nvram.write(slot, erased) never called
      }
    }
  }

  // Any write can spoil what a cell holds, so a lockout is only written for an unsaved detection.
  claim every method {
    every slot in 0..slot_count {
      if was_lock_written(slot) {
        (old self).is_unsaved(slot) and (@is_marked(slot) or @has_refused(slot))
      }
    }
  }

  // Only a detection's own retry can keep the next detection from making one.
  claim every method except [queue_retries] { @retry_from == old @retry_from }

  // Only a detection can give a cell something to save.
  claim every method except [block] {
    every slot in 0..slot_count {
      if @is_unsaved(slot) { (old self).is_unsaved(slot) }
    }
  }

pub spec fn Lockouts.is_marked(self, slot: Slot) -> Bool { @cells[slot] == :locked }

pub spec fn Lockouts.has_refused(self, slot: Slot) -> Bool { @cells[slot] == :refused }

pub spec fn Lockouts.awaits_retry(self, slot: Slot) -> Bool {
  @has_refused(slot) and @is_queued[slot]
}

pub spec fn Lockouts.owes(self, slot: Slot) -> Bool { @cells[slot] == :owed }

// A detection has blocked this slot, and hasn't reached its cell yet.
pub spec fn Lockouts.is_unsaved(self, slot: Slot) -> Bool { @owes(slot) or @has_refused(slot) }

pub spec fn Lockouts.owes_nothing(self) -> Bool {
  every slot in 0..slot_count { not @owes(slot) }
}

pub spec fn was_lock_written(slot: Slot) -> Bool { Nvram.write(slot, locked_byte) called }

pub spec fn Lockouts.is_marked_only_by_writes(self, before: Lockouts) -> Bool {
  every slot in 0..slot_count {
    if @is_marked(slot) { before.is_marked(slot) or was_lock_written(slot) }
  }
}

// No unsaved detection has been forgotten.
pub spec fn Lockouts.is_saved_only_by_writes(self, before: Lockouts) -> Bool {
  every slot in 0..slot_count {
    if before.is_unsaved(slot) { @is_unsaved(slot) or was_lock_written(slot) }
  }
}

// Each retry that was queued has been made or is still queued, unless its lockout ends by `now`.
pub spec fn Lockouts.keeps_retries_of(self, before: Lockouts, now: Duration) -> Bool {
  every slot in 0..slot_count {
    if before.awaits_retry(slot) and now < before.ends[slot] {
      @awaits_retry(slot) or was_lock_written(slot)
    }
  }
}

// Reads the cells after a reset. Each slot that isn't certainly free is locked out until `end`.
pub fn Lockouts.load(end: Duration) -> Lockouts {
  claim every slot in 0..slot_count {
    result.ends[slot] == end or Nvram.read(slot) returned some(erased)
  }

  claim every slot in 0..slot_count {
    if result.cells[slot] == :locked {
      any Nvram.read(cell) returned byte { cell == slot and byte is some(held) and held != erased }
    }
  }

  claim every slot in 0..slot_count { not result.is_unsaved(slot) }

  var lockouts = Lockouts { ends: [0s; slot_count], cells: [Cell.free; slot_count] }
  for slot in 0..slot_count {
    byte = Nvram.read(slot)
    if byte == erased { continue }
    lockouts.ends[slot] = end
    lockouts.cells[slot] = if byte is none { :unknown } else { :locked }
  }

  lockouts
}

pub fn Lockouts.end_of(self, channel: Channel) -> Duration {
  claim every slot in 0..slot_count {
    if channel.has(slot) { @ends[slot] <= result }
  }

  var end = 0s
  for slot in channel.first..=channel.last() { end = max(end, @ends[slot]) }
  end
}

// Locks out every slot that overlaps `span` until at least `end`. `write_owed` then saves that.
// A cell that has refused its lockout is left for `queue_retries`.
pub fn Lockouts.block(edit self, span: Span, end: Duration) {
  claim every slot in 0..slot_count {
    @ends[slot]
      == if slot_span(slot).overlaps(span) { max(old @ends[slot], end) } else { old @ends[slot] }
  }

  claim every slot in 0..slot_count {
    if slot_span(slot).overlaps(span)
        and not (old self).is_marked(slot)
        and not (old self).has_refused(slot) {
      @owes(slot)
    } else {
      @cells[slot] == old @cells[slot]
    }
  }

  for slot in 0..slot_count {
    if not slot_span(slot).overlaps(span) { continue }
    @ends[slot] = max(@ends[slot], end)
    if @cells[slot] is not :locked | :refused { @cells[slot] = :owed }
  }
}

// Queues a new detection's refused cells, unless a detection has done that in the last second.
pub fn Lockouts.queue_retries(edit self, span: Span, now: Duration) {
  claim @ends == old @ends and @cells == old @cells
  claim every slot in 0..slot_count {
    if slot_span(slot).overlaps(span) and @has_refused(slot) and now >= old @retry_from[slot] {
      @is_queued[slot] and @retry_from[slot] == now + 1s
    } else {
      @is_queued[slot] == old @is_queued[slot] and @retry_from[slot] == old @retry_from[slot]
    }
  }

  for slot in 0..slot_count {
    if slot_span(slot).overlaps(span) and @cells[slot] == :refused and now >= @retry_from[slot] {
      @is_queued[slot] = true
      @retry_from[slot] = now + retry_interval
    }
  }
}

// Writes the cells that have been blocked, and returns true, unless the chip's clock reaches
// `until` first.
pub fn Lockouts.write_owed(edit self, until: Duration? = none) -> Bool {
  claim @ends == old @ends and @is_queued == old @is_queued
  claim every slot in 0..slot_count {
    (old self).owes(slot) or (@cells[slot] == old @cells[slot] and not was_lock_written(slot))
  }

  claim result == @owes_nothing()
  claim result or (until is some(limit) and last Chip.now returned now and now >= limit)
  claim every slot in 0..slot_count {
    if (old self).owes(slot) { @owes(slot) or was_lock_written(slot) }
  }

  claim before Nvram.write(_, byte) { byte != erased }

  for slot in 0..slot_count {
    if @cells[slot] != :owed { continue }
    if until is some(limit) and Chip.now() >= limit { return false }
    store(slot, edit @cells[slot], is_locked: true)
  }

  true
}

// Says whether a slot's cell has a detection to save, or a lockout to erase.
fn Lockouts.needs_write(self, slot: Slot, now: Duration) -> Bool {
  if now < @ends[slot] { @cells[slot] is :owed | :refused } else { @cells[slot] != :free }
}

pub fn Lockouts.needs_any_write(self, now: Duration) -> Bool {
  claim result or every slot in 0..slot_count { not @is_unsaved(slot) }

  for slot in 0..slot_count {
    if @needs_write(slot, now) { return true }
  }

  false
}

// Queues each write that has failed, and if `may_erase`, each cell whose lockout is over.
pub fn Lockouts.queue_writes(edit self, now: Duration, may_erase: Bool) {
  claim @ends == old @ends and @cells == old @cells
  claim every slot in 0..slot_count {
    if @has_refused(slot) or old @is_queued[slot] { @is_queued[slot] }
  }

  for slot in 0..slot_count {
    if @needs_write(slot, now) and (may_erase or @cells[slot] != :locked) {
      @is_queued[slot] = true
    }
  }
}

// Erases a cell whose lockout is over, or tries again a write that failed.
pub fn Lockouts.save(edit self, slot: Slot, now: Duration) {
  claim @ends == old @ends
  claim every each in 0..slot_count { @is_queued[each] == (old @is_queued[each] and each != slot) }
  claim if (old self).owes_nothing() { @owes_nothing() }
  claim if now < @ends[slot] and (old self).is_unsaved(slot) { was_lock_written(slot) }
  claim before Nvram.write(cell, byte) { byte != erased or old @ends[cell] <= now }

  @is_queued[slot] = false
  if @needs_write(slot, now) { store(slot, edit @cells[slot], is_locked: now < @ends[slot]) }
}

fn store(slot: Slot, edit cell: Cell, is_locked: Bool) {
  claim if cell == :locked { Nvram.write(slot, locked_byte) returned true }
  claim if is_locked { cell is :locked | :refused }
  claim after Nvram.write(_, _) returned false { Logbook.write_failed(slot) called }

  (wanted, byte) = if is_locked { (Cell.locked, locked_byte) } else { (Cell.free, erased) }
  if Nvram.write(slot, byte) {
    cell = wanted
  } else {
    cell = if is_locked { :refused } else { :unknown }
    Logbook.write_failed(slot)
  }
}
