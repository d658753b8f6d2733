// Angles, lengths and frequencies, which add exactly: 2890.1 less 0.3 is 2889.8.
// numbers.stet says which type to use for which figure.
import big
import ./numbers { LongNumber }

// No 64-bit float prints with more decimal places than this.
const places = 400

// These are kept in a table, since working one out would take longer than reading a whole line.
type PowersOfTen { by_exponent: List<big.Integer> }
  claim every n, power in @by_exponent { power.value() == big.power(10, n) }

fn PowersOfTen.up_to(last: Size) -> PowersOfTen {
  PowersOfTen { by_exponent: List.filled_by(last + 1, n => big.Integer.from_int(10).pow(n)) }
}

const powers_of_ten = PowersOfTen.up_to(2 * places)

// A number that's worth units × 10^-places. All have the same scale, so equal ones are `==` however
// they were worked out.
pub type Measure { units: big.Integer }

pub const zero = Measure.whole(0)

pub fn Measure.whole(number: Int) -> Measure {
  claim result.value() == number * scale()

  Measure.of_digits(number, 0)
}

// Returns the decimal that the float prints as, or none if it isn't finite.
pub fn Measure.of_float(number: F64) -> Measure? {
  (digits, exponent) = try number.decimal_digits()
  Measure.of_digits(digits, exponent)
}

pub fn Measure.read(text: Str) -> Measure? { Measure.of_float(try text.to_float()) }

fn Measure.of_digits(digits: Int, exponent: Int) -> Measure {
  claim result.value() == digits * big.power(10, places + exponent)

  Measure { units: powers_of_ten.by_exponent[places + exponent].mul_int(digits) }
}

pub fn Measure.plus(self, other: Measure) -> Measure {
  claim result.value() == @value() + other.value()

  Measure { units: @units.add(other.units) }
}

pub fn Measure.minus(self, other: Measure) -> Measure {
  claim result.value() == @value() - other.value()

  Measure { units: @units.sub(other.units) }
}

pub fn Measure.abs(self) -> Measure { Measure { units: @units.abs() } }

pub fn Measure.is_below(self, other: Measure) -> Bool {
  claim result == (@value() < other.value())

  @units.compare(other.units) < 0
}

// How many units make 1.
pub spec fn scale() -> Int {
  claim result > 0

  big.power(10, places)
}

// Its exact value, in units.
pub spec fn Measure.value(self) -> Int { @units.value() }

pub proof fn equals_by_value(one: Measure, other: Measure) {
  claim (one == other) == (one.value() == other.value())

  one.units.equals_by_value(other.units)
}

pub Measure is Shown {
  fn text(self) -> Text {
    if @units.is_zero() { "0" } else { "{LongNumber { digits: @units, exponent: -places }}" }
  }
}
