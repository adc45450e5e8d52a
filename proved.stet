// Brings the public modules together, so that radar.stet's claims about the whole package cover
// them all. Users can't import this file.

import ./radar
import ./samples
import ./simulator
