// Decimal numbers, which multiply exactly: a gain of 0.1 and one of 3 make 0.3.
//
// A figure has one of three types, from when it's read until it's printed:
// - `Number` for a gain or a sample rate. It's never zero, and is only ever multiplied.
// - `LongNumber` for what's worked out from Numbers: a sensitivity or a conversion factor.
// - `measures.Measure` for an angle, a length, a coordinate or a frequency. It may be zero, and can
//   be added and compared.
//
// Nothing is worked out in floats. They only serve to read a number's text, and to spell a
// coordinate in a station's file.
part proofs/numbers

import big

// The significant digits that a reciprocal is rounded to.
const reciprocal_digits = 12

// A gain or a sample rate, worth digits × 10^exponent. `read` leaves no zeros at the end of the
// digits, so 1200 and 1.2e3 are equal.
pub data Number { digits: Int, exponent: Int } where digits != 0, -400 <= exponent <= 400

// A number that was worked out from others, and so may have any number of digits.
pub data LongNumber { digits: big.Integer, exponent: Int }

// Returns none for zero, and for a number outside the range of a 64-bit float.
pub fn Number.read(text: Str) -> Number? {
  (digits, exponent) = try (try text.to_float()).decimal_digits()
  if digits == 0 { none } else { Number { digits, exponent } }
}

pub fn product(numbers: [Number]) -> LongNumber {
  claim result.is_product_of(numbers)
  claim result.digits.value() != 0

  var digits = big.Integer.from_int(1), exponent = 0
  for number in numbers {
    digits = digits.mul(big.Integer.from_int(number.digits))
    exponent += number.exponent
  }

  LongNumber { digits, exponent }
}

// Whether this is exactly the product of the numbers.
pub spec fn LongNumber.is_product_of(self, numbers: [Number]) -> Bool {
  @digits.value() == product_of_digits(numbers)
    and @exponent == numbers.sum(number => number.exponent)
}

pub spec fn product_of_digits(numbers: [Number]) -> Int {
  last = numbers.last() else return 1
  product_of_digits(numbers[..numbers.size - 1]) * last.digits
}

pub fn LongNumber.reciprocal(self) -> LongNumber {
  claim result.is_reciprocal_of(self)

  places = @digits.magnitude.decimal().size + reciprocal_digits - 1
  proof counts_digits(@digits.magnitude.value())
  proof power_of_sum(10, places - 11, 11)
  proof powers_agree(places)
  digits = big.Integer.from_int(10).pow(places).div_rounded(@digits, :half_even)
    else panic("no gain is zero, so no product of gains is")
  LongNumber { digits, exponent: -@exponent - places }
}

// Whether this is 1 / `number`, rounded to 12 significant digits, with ties to even.
pub spec fn LongNumber.is_reciprocal_of(self, number: LongNumber) -> Bool {
  // The exact answer would have `one / number.digits` as its digits.
  places = -(@exponent + number.exponent)
  one = Int(10).power(places)
  divisor = number.digits.magnitude.value()
  error = (@digits.value() * number.digits.value() - one).abs()
  places >= 0
    and 100_000_000_000 * divisor < one <= 1_000_000_000_000 * divisor
    and (2 * error < divisor or (2 * error == divisor and @digits.value() % 2 == 0))
}

pub Number is Shown {
  fn text(self) -> Text {
    "{LongNumber { digits: big.Integer.from_int(@digits), exponent: @exponent }}"
  }
}

// Only a number from 0.0001 up to 10^15 is written without an exponent. Both forms are valid JSON.
pub LongNumber is Shown {
  fn text(self) -> Text {
    all_digits = @digits.magnitude.decimal()
    digits = all_digits[..(all_digits.bytes.find_last_where(digit => digit != '0') else 0) + 1]
    sign = if @digits.negative { "-" } else { "" }
    whole_digits = all_digits.size + @exponent
    if not -3 <= whole_digits <= 15 { return "{sign}{with_point(digits, 1)}e{whole_digits - 1}" }
    "{sign}{with_point(digits, whole_digits)}"
  }
}

fn with_point(digits: Str, whole_digits: Int) -> Text {
  if whole_digits <= 0 { return "0.{"0".repeat(-whole_digits)}{digits}" }
  if whole_digits >= digits.size { return digits.pad_end(whole_digits, '0') }
  "{digits[..whole_digits]}.{digits[whole_digits..]}"
}
