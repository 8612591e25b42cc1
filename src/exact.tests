test "small numbers agree with integer arithmetic" (a: i16, b: i16, c: i32, d: i32) {
  found = Exact(F64(a) / 8.0).times(Exact(F64(b))).plus(difference(F64(c), F64(d) / 4.0))
  expected = Int(a) * Int(b) + 8 * Int(c) - 2 * Int(d)
  expect found.sign() == expected.sign()
  expect found.minus(Exact(F64(expected) / 8.0)).sign() == 0
}

test "nothing is lost to rounding, overflow or underflow" {
  (huge, tiny) = (Exact(F64.max_value()), Exact(F64.from_bits(1)))
  expect huge.times(huge).plus(tiny.times(tiny)).minus(huge.times(huge)).sign() == 1
  expect Exact(0.1).plus(Exact(0.2)).minus(Exact(0.1 + 0.2)).sign() == -1
}
