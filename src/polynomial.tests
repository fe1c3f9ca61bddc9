expect evaluate([1.0, 2.0, 3.0], 2.0) == 17.0
expect shifted([0.0, 0.0, 0.0, 1.0], 2.0) == [8.0, 12.0, 6.0, 1.0]
expect peak([-3.0, 0.0, 2.0]) == 3.0 and peak([1.0, -2.0]) == 3.0

test "a Chebyshev polynomial turns cos(a) into cos(degree * a)" {
  degree = each(1..=12)
  scaled = evaluate(monic_chebyshev(degree), F64(0.7).cos()).ldexp(degree - 1)
  expect scaled.is_near((0.7 * F64(degree)).cos(), 1e-9)
}
