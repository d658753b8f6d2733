import ./helpers { measure }
import ./numbers { Number }

test "a measure is the same however it's written or worked out" {
  expect measure("12.0") == Measure.whole(12) and measure("1.2e1") == Measure.whole(12)
  expect measure("11.75").plus(measure("0.25")) == Measure.whole(12)
  expect measure("-0.0") == zero and measure("0.3").minus(measure("0.3")) == zero
}

test "words and numbers that are too large aren't read" {
  expect Measure.read(each("", "deep", "1,5", "inf", "nan", "1e999")) is none
}

test "sums are exact, however far apart their sizes are" {
  expect "{measure("0.1").plus(measure("0.2"))}" == "0.3"
  expect "{measure("2890.1").minus(measure("0.3"))}" == "2889.8"
  expect "{measure("1").minus(measure("2.5"))}" == "-1.5"
  expect "{measure("1e308").plus(measure("5e-324"))}" == "1.{"0".repeat(631)}5e308"
}

test "a measure prints as a gain does, and may also be zero" (value: F64) {
  found = Measure.of_float(value) else return
  expect "{found}" == if Number.read("{value}") is some(gain) { "{gain}" } else { "0" }
}

test "measures are in the order of their floats" (first: F64, second: F64) {
  (some(one), some(other)) = (Measure.of_float(first), Measure.of_float(second)) else return
  expect one.is_below(other) == (first < second)
}
