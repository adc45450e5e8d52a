import ../simulator { Memory }

with Nvram = Memory {}

// This straddles the edge between slots 4 and 5.
const radar = Span { low_mhz: 5269, high_mhz: 5271 }

fn Lockouts.locked_at(self, now: Duration) -> List<Int> {
  List.filled_by(slot_count, slot => slot).filter(slot => now < @ends[slot])
}

fn Lockouts.block_and_write(edit self, span: Span, end: Duration) {
  @block(span, end, now: 0s)
  expect @write_owed()
}

fn Lockouts.save_all(edit self, now: Duration) {
  for slot in 0..slot_count { @write_queued(slot, now) }
}

fn locked_after_reset() -> List<Int> { Lockouts.load(10s).locked_at(0s) }

test "a new router has no lockouts" { expect locked_after_reset() == [] }

test "a detection blocks each slot that it overlaps, even after a reset" {
  var lockouts = Lockouts.load(10s)
  lockouts.block_and_write(radar, 30s)
  expect lockouts.locked_at(30s - 1us) == [4, 5]
  expect lockouts.locked_at(30s) == []
  expect locked_after_reset() == [4, 5]
}

test "a cell is written once for a lockout, and erased only when that's over" {
  var lockouts = Lockouts.load(10s)
  for end in [20s, 30s, 25s] { lockouts.block_and_write(radar, end) }
  lockouts.save_all(30s - 1us)
  expect Nvram.writes == 2
  expect locked_after_reset() == [4, 5]

  lockouts.save_all(30s)
  expect locked_after_reset() == []
}

test "a cell that a power cut has torn is a lockout" {
  Nvram.cells[9] = u8(each(0..255))
  expect locked_after_reset() == [9]
}

test "cells that can't be read are lockouts, and are only written for a new detection" {
  Nvram.can_read = false
  var lockouts = Lockouts.load(10s)
  expect lockouts.locked_at(0s).size == slot_count

  Nvram.can_read = true
  lockouts.save_all(1s)
  expect Nvram.writes == 0

  lockouts.block_and_write(radar, 30s)
  expect locked_after_reset() == [4, 5]
}

test "a cell that couldn't be read is erased when its lockout is over" {
  for cell in [4, 5] { Nvram.cells[cell] = locked_byte }
  Nvram.can_read = false
  var lockouts = Lockouts.load(10s)
  Nvram.can_read = true
  lockouts.save_all(10s - 1us)
  expect locked_after_reset() == [4, 5]

  lockouts.save_all(10s)
  expect locked_after_reset() == []
}

test "a failed write is reported, and tried again" {
  var lockouts = Lockouts.load(10s)
  Nvram.can_write = false
  lockouts.block_and_write(radar, 30s)
  expect lockouts.locked_at(1s) == [4, 5]
  expect Logbook.write_failed.calls.map(call => Int(call.args.cell)) == [4, 5]

  Nvram.can_write = true
  lockouts.save_all(1s)
  expect locked_after_reset() == [4, 5]
}

test "an erase that was said to fail doesn't lose the next lockout" {
  var lockouts = Lockouts.load(10s)
  lockouts.block_and_write(radar, 30s)
  Nvram.can_write = false
  lockouts.save_all(30s)

  Nvram.can_write = true
  lockouts.block_and_write(radar, 60s)
  expect locked_after_reset() == [4, 5]
}

test "writing stops when the time is up, and goes on from there" {
  var lockouts = Lockouts.load(10s)
  lockouts.block(radar, 30s, now: 0s)
  for now in [999ms, 1s] { Chip.now.answer_next(now) }
  expect not lockouts.write_owed(until: 1s)
  expect lockouts.locked_at(1s) == [4, 5] and locked_after_reset() == [4]

  expect lockouts.write_owed()
  expect locked_after_reset() == [4, 5] and Nvram.writes == 2
}
