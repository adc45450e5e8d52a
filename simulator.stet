// Simulated hardware, to try the driver without a router.

pub module

import ./band { Slot, slot_count }
import ./hardware { Nvram, erased }

// An EEPROM. While it can't write, each attempt leaves `rubbish` in the cell.
pub data Memory {
  cells: [u8; slot_count] = [erased; slot_count],
  can_read: Bool = true,
  can_write: Bool = true,
  rubbish: u8 = erased,
  writes: Int = 0,
}

pub Memory is Nvram {
  fn read(self, cell: Slot) -> u8? {
    if @can_read { @cells[cell] } else { none }
  }

  fn write(edit self, cell: Slot, byte: u8) -> Bool {
    @writes += 1
    @cells[cell] = if @can_write { byte } else { @rubbish }
    @can_write
  }
}
