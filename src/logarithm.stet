// A natural logarithm that the prover can follow. It knows nothing about std's `ln`, not even its
// sign, so with that one no weight could be proved to be positive, or to be a number at all.

must not panic

const ln_2 = 0.6931471805599453

// Returns the natural logarithm. Its range is proved, and its accuracy is tested against std's.
internal fn ln(x: F64) -> F64 {
  proved require 1.0 <= x <= 1e19

  claim 0.0 <= result <= 99.0
  claim if x >= 1.0000000001 { result >= 1e-11 }

  // 1e19 is less than 2^64, so this leaves a number from 1 to 2.
  var rest = x, halvings = 0
  while rest >= 2.0 and halvings < 64 {
    invariant 1.0 <= rest <= 1e19 and 0 <= halvings <= 64 and (halvings > 0 or rest == x)

    rest /= 2.0
    halvings += 1
  }

  F64(halvings) * ln_2 + 2.0 * atanh((rest - 1.0) / (rest + 1.0))
}

// Adds up x + x^3 / 3 + x^5 / 5 and so on, with enough terms for an x of up to a third.
fn atanh(x: F64) -> F64 {
  proved require 0.0 <= x <= 1.0

  claim x <= result <= 25.0

  // This is the usual case, since most counts are 1 or 2.
  if x == 0.0 { return 0.0 }

  square = x * x
  var tail = 0.0
  for n in reverse 1..17 {
    invariant 0.0 <= tail <= F64(17 - n)

    tail = (tail + 1.0 / F64(2 * n + 1)) * square
  }

  x + x * tail
}
