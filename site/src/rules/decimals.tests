fn texts(length: F64) -> Text {
  [0, 1, 2, 3].map(it => length_text(length, Precision.of(it))).join(" ")
}

expect texts(25.88235) == "26 25.9 25.88 25.882"
expect texts(99.996) == "100 100 100 99.996"
expect texts(20_000.05) == "20000 20000.1 20000.05 20000.05"
expect texts(-1e-12) == "0 0 0 0"

test "a length is rounded once, and not from its three decimals" {
  expect texts(252.1497) == "252 252.1 252.15 252.15"
  expect texts(0.499999) == "0 0.5 0.5 0.5"
}

test "a half goes up, even if its float is a little short" {
  expect texts(12.5 - 1e-9) == "13 12.5 12.5 12.5"
  expect texts(1.005) == "1 1 1.01 1.005"
  expect texts(100.35 - 100.0) == "0 0.4 0.35 0.35"
}

test "any number of thousandths is rounded as a Decimal would be" (count: u32) {
  decimals: Decimals = each(0, 1, 2, 3)
  exact = Thousandths.units(Int(count) % 20_000_001)
  wanted = exact.round(decimals, :half_up) else panic("it doesn't fit")
  expect length_text(F64(exact), Precision.of(decimals)) == wanted.text().without_trailing_zeros()
}

type Thousandths = Decimal(3)
