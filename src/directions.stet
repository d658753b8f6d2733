// Which way a sensor's paths point. Angles are in degrees.
import ./measures { Measure }

const full_turn = Measure.whole(360)
const straight_up = Measure.whole(-90)
const straight_down = Measure.whole(90)

// Clockwise from north.
pub type Azimuth = Measure where not it.is_below(measures.zero) and it.is_below(full_turn)

// Down from the horizontal.
pub type Dip = Measure where not it.is_below(straight_up) and not straight_down.is_below(it)

pub data Direction { azimuth: Azimuth, dip: Dip }
