// Lemmas about powers of ten.
part of numbers

proof fn counts_digits(n: Int) {
  decreases n
  claim if n > 0 {
    Int(10).power(decimal(n).size - 1) <= n < Int(10).power(decimal(n).size)
  }

  if n >= 10 { counts_digits(n / 10) }
}

proof fn powers_agree(n: Int) { claim big.power(10, n) == Int(10).power(n) }
