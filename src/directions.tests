import ./helpers { measure }

test "a turn is added to an axis's azimuth, exactly and modulo 360, unless the axis is vertical" {
  (azimuth, dip, turn, expected) = each(
    ("0.1", "0", "0.2", "0.3"),
    ("90", "0", "350.1", "80.1"),
    ("90", "0", "270", "0"),
    ("359.9", "-35.26", "359.9", "359.8"),
    ("45", "89.999", "10", "55"),
    ("45", "90", "10", "0"),
    ("45", "-90", "0", "0"),
  )
  axis = Direction { azimuth: measure(azimuth), dip: measure(dip) }
  expect axis.turned(measure(turn)) == Direction { azimuth: measure(expected), dip: axis.dip }
}
