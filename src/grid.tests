expect to_steps(1.5) == 24 and to_steps(-0.1) == -2
expect between(10, 20, 1, 5) == 12

test "a mirror image is rounded to the mirror image" (start: i8, end: i8, part: u8, rest: u8) {
  expect to_steps(3.0 - F64(start) / 32.0) == 48 - to_steps(F64(start) / 32.0)

  whole = Int(part) + rest + 1
  expect between(48 - Int(end), 48 - Int(start), whole - part, whole)
    == 48 - between(start, end, part, whole)
}

test "a quotient is rounded to the nearest, and a tie to the even one" (dividend: i16, size: u8) {
  divisor = Int(size) % 12 + 1
  expect divide(dividend, divisor) == Int(dividend).mul_div(1, divisor, :half_even)
}
