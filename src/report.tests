type Exponent = Int where -20 <= it <= 3
type Closeness = Int where 0 <= it <= 52

test "the two numbers in the reason for a stop are the real ones, and the error is the larger" (
  digits: u16,
  exponent: Exponent,
  closeness: Closeness,
) {
  tolerance = (1.0 + F64(digits) / 7000.0) * F64(10).powi(exponent)
  error = tolerance * (1.0 + F64(0.5).powi(closeness))
  reason = excess("residual", error, tolerance) else panic("expected a reason")
  numbers = reason.split_in(ascii_set("( )")).filter_map(word => word.to_float())
  [shown_error, shown_tolerance] = numbers else panic("expected two numbers")
  expect shown_error > shown_tolerance
  expect (shown_error / error).is_near(1.0, 0.005)
  expect (shown_tolerance / tolerance).is_near(1.0, 0.005)
}
