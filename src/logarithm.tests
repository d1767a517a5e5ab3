fn expect_as_std(x: F64) {
  expect (ln(x) - x.ln()).abs() <= 2.0 * F64.epsilon() * x.ln()
}

test "the logarithm agrees with std's on small counts, and on either side of each power of two" {
  for count in 1..=100_000 { expect_as_std(F64(count)) }
  for power in 1..=63 {
    x = 2.0.powi(power)
    for near in [x.nextafter(0.0), x, x.nextafter(1e19)] { expect_as_std(near) }
  }
}

test "the logarithm agrees with std's on any count" (bits: u64) {
  expect_as_std(F64(bits / 2) + 1.0)
}

test "the logarithm agrees with std's on any term's rarity" (having: u32, lacking: u32) {
  expect_as_std((F64(having) + F64(lacking) + 1.0) / (F64(having) + 0.5))
}

test "the logarithm agrees with std's all the way from 1 to 2" {
  for step in 0..=100_000 { expect_as_std(1.0 + F64(step) / 100_000.0) }
}
