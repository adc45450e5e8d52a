// What the radio may transmit on the channel that it's on.

must not panic

// `closing` follows radar on the open channel. It allows only announcements, and holds the time by
// which we have to be gone. Once it's `closed`, nothing may come before the retune.
pub type Permit = silent | open | closing(Duration) | closed

// Radar has been found on the channel, and a radio that's on the air has to be gone by `deadline`.
pub fn Permit.after_radar(self, deadline: Duration) -> Permit {
  match self {
    :silent | :closed => self
    :open => :closing(deadline)
    :closing(earlier) => :closing(min(earlier, deadline))
  }
}

// A radio that was leaving can't announce any more, but still has to go.
pub fn Permit.after_lost_reports(self) -> Permit {
  match self {
    :silent | :open => :silent
    :closing(_) | :closed => :closed
  }
}

pub spec fn Permit.is_no_looser_than(self, before: Permit) -> Bool {
  match before {
    :silent => self == :silent
    :open => true
    :closing(earlier) => self == :closed or (self is :closing(later) and later <= earlier)
    :closed => self == :closed
  }
}

pub spec fn Permit.keeps_deadline_of(self, before: Permit) -> Bool {
  before is :silent | :open or @is_no_looser_than(before)
}
