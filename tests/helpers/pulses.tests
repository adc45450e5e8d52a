// Plays pulses to one detector, with no chip.

import ../../band { Span }
import ../../driver/deafness { Deafness }
import ../../driver/detector { Detector }
import ../../evidence { Detection, Pulse }
import ../../rules { Pattern }

pub const here = Span { low_mhz: 5255, high_mhz: 5265 }

pub fn pulse_at(us: Int, width_ns: u32 = 1000, span: Span = here) -> Pulse {
  Pulse { at: 1s + us * 1us, width_ns, span }
}

pub fn on_beats(beats: [Int], interval_us: Int = 1000) -> List<Pulse> {
  beats.map(beat => pulse_at(beat * interval_us))
}

pub fn detections(
  pattern: Pattern,
  pulses: [Pulse],
  deafness: Deafness = Deafness.new(),
) -> List<Detection> {
  var detector = Detector.new(0, pattern, 0s)
  pulses.sorted_by(pulse => pulse.at).filter_map(pulse => detector.hear(pulse, deafness))
}
