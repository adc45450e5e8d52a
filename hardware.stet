// What the driver needs from the router. The program that imports it provides these ports.

pub module

must not panic

import ./band { Slot }

// One byte for each slot of the band, in memory that outlives a reset, such as an EEPROM. A write
// that's cut short may leave anything in its own cell, but mustn't disturb another.
pub port Nvram {
  // Returns none if the cell can't be read. One that was never written has to read as `erased`.
  read(cell: Slot) readonly -> u8?

  // Returns true once the byte is safely stored.
  write(cell: Slot, byte: u8) keeps -> Bool
}

pub const erased: u8 = 0xff

// Where the driver says what has happened.
pub port Logbook {
  // A cell couldn't be written, so a reset now could forget a lockout. The driver keeps trying.
  write_failed(cell: Slot)
}
