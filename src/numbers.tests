import decimal

fn number(text: Str) -> Number { Number.read(text) else panic("{text} is a number") }

fn product_of(texts: [Str]) -> LongNumber { product(texts.map(text => number(text))) }

test "a number is the same however it's written" {
  expect number("1200") == number("1.2e3") and number("+1200.00") == number("1200")
  expect number("1200") != number("-1200")
}

test "zero, words and numbers out of range aren't read" {
  expect Number.read(each("0", "-0.0", "", "ten", "1,5", "inf", "nan", "1e999", "1e-999")) is none
}

test "a number prints with an exponent only if it's very large or small" {
  text = each("1200", "-1.25", "0.0001", "9.5e-5", "999999999999999", "1e15", "-1.5e300", "1")
  expect "{number(text)}" == text
}

test "a product is exact" {
  expect "{product_of(["0.1", "3"])}" == "0.3"
  expect "{product_of(["2.5", "-4"])}" == "-10"
  expect "{product_of(["1198.5", "10.02", "419430.4"])}" == "5036927090.688"
  expect "{product_of(["1e300", "1e300", "1.000000001", "1.000000001"])}"
    == "1.000000002000000001e600"
}

test "a reciprocal is rounded to 12 digits" {
  expect "{product_of(["3"]).reciprocal()}" == "0.333333333333"
  expect "{product_of(["-1.5e9"]).reciprocal()}" == "-6.66666666667e-10"
  expect "{product_of(["2.5", "4"]).reciprocal()}" == "0.1"
  expect "{product_of(["0.008"]).reciprocal()}" == "125"
  expect "{product_of(["9.99999999999999"]).reciprocal()}" == "0.1"
}

test "a reciprocal that's halfway between two is rounded to the even one" {
  expect "{product_of(["262144"]).reciprocal()}" == "3.81469726562e-6"
  expect "{product_of(["-262144"]).reciprocal()}" == "-3.81469726562e-6"
}

test "a long number prints with its exact value" (first: Int, second: Int, exponent: i8) {
  digits = big.Integer.from_int(first).mul_int(second)
  if digits.is_zero() { return }
  exact = decimal.Unbounded.read("{digits}e{exponent}") else panic("it's a number")
  expect decimal.Unbounded.read("{LongNumber { digits, exponent }}") == exact
}

test "a number reads back as it prints" (value: F64) {
  original = Number.read("{value}") else return
  expect Number.read("{original}") == original and "{original}".to_float() == value
}

test "a reciprocal agrees with floating point" (digits: i32, exponent: i8) {
  if digits == 0 { return }
  value = F64.from_decimal(digits, exponent)
  reciprocal = "{product_of(["{value}"]).reciprocal()}".to_float() else panic("it's a number")
  expect (reciprocal * value - 1.0).abs() < 5.1e-12
}
