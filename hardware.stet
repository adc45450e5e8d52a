// What the driver needs from the router. The program that imports it provides these ports.

pub module

must not panic

import ./band { Channel, Slot, Span }
import ./evidence { Detection }

// The time since the chip was last reset. It never goes back while one driver is running.
pub type Uptime = Duration where it >= 0s

// The main receiver shares its tuning with the transmitter, and is deaf while that's on. The spare
// one only listens, and is never deafened.
pub type Receiver = main | spare

pub data PulseReport {
  receiver: Receiver,
  at: Duration,  // When the pulse ended.
  width_ns: u32,
  span: Span? = none,  // The frequencies that it covered, if the chip can tell.
}

// `overflow` says that the queue was full, and reports were dropped.
pub type Report = empty | pulse(PulseReport) | overflow

// Tells the router's clients that it will be on the channel `to` from `at`.
pub data Notice { to: Channel, at: Duration }

// The chip sends nothing unless it's asked to, and each call returns when its work is done.
pub port Chip {
  now() readonly -> Uptime
  tune(receiver: Receiver, channel: Channel)

  // Takes the oldest report from the queue that both receivers share. A pulse joins the queue as it
  // ends, and tuning needn't clear it.
  next_report() -> Report

  transmit(frame: [u8])
  announce(notice: Notice)
}

// One byte for each slot of the band, in memory that outlives a reset, such as an EEPROM. A write
// that's cut short may leave anything in its own cell, but mustn't disturb another.
pub port Nvram {
  // Returns none if the cell can't be read. One that was never written has to read as `erased`.
  read(cell: Slot) readonly -> u8?

  // Returns true once the byte is safely stored.
  write(cell: Slot, byte: u8) keeps -> Bool
}

pub const erased: u8 = 0xff

// Where the driver says what has happened.
pub port Logbook {
  radar(receiver: Receiver, detection: Detection)

  // The chip dropped reports or gave one that made no sense, so all listening starts again.
  reports_lost()

  // A cell couldn't be written, so a reset now could forget a lockout. The driver keeps trying.
  write_failed(cell: Slot)
}
