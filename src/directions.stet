// Which way a sensor's paths point. Angles are in degrees.
import ./measures { Measure }

const full_turn = Measure.whole(360)
const straight_up = Measure.whole(-90)
const straight_down = Measure.whole(90)

// Clockwise from north.
pub type Azimuth = Measure where not it.is_below(measures.zero) and it.is_below(full_turn)

// Down from the horizontal.
pub type Dip = Measure where not it.is_below(straight_up) and not straight_down.is_below(it)

pub data Direction { azimuth: Azimuth, dip: Dip }

// Where an axis points if its sensor stands this far clockwise from north.
pub fn Direction.turned(self, turn: Azimuth) -> Direction {
  claim result.is_turned_from(self, turn)

  prove full_turn.value() == 360 * measures.scale()
  prove straight_up.value() == -90 * measures.scale()
  proof measures.equals_by_value(@dip, straight_up)
  proof measures.equals_by_value(@dip, straight_down)
  if @dip == straight_up or @dip == straight_down {
    return Direction { azimuth: measures.zero, dip: @dip }
  }

  sum = @azimuth.plus(turn)
  Direction { azimuth: if sum.is_below(full_turn) { sum } else { sum.minus(full_turn) }, dip: @dip }
}

// It has the axis's dip, and the sum of the two azimuths modulo 360, or 0 if it's vertical.
pub spec fn Direction.is_turned_from(self, axis: Direction, turn: Azimuth) -> Bool {
  sum = axis.azimuth.value() + turn.value()
  @dip == axis.dip
    and @azimuth.value() == if axis.is_vertical() { 0 } else { sum % (360 * measures.scale()) }
}

pub spec fn Direction.is_vertical(self) -> Bool { @dip.value().abs() == 90 * measures.scale() }

// Turning a sensor changes the direction of each of its axes, except for a vertical one. So no turn
// goes unnoticed, and none splits a vertical channel.
pub proof fn changes_unless_vertical(
  axis: Direction,
  one: Azimuth,
  other: Azimuth,
  was: Direction,
  now: Direction,
) {
  require was.is_turned_from(axis, one), now.is_turned_from(axis, other)

  claim (was == now) == (one == other or axis.is_vertical())

  prove measures.zero.value() == 0
  prove full_turn.value() == 360 * measures.scale()

  measures.equals_by_value(one, other)
  measures.equals_by_value(was.azimuth, now.azimuth)
}
