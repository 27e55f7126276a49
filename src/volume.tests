import math { pi }
import ./samples { span }

test "volumes match those worked by hand" {
  // pi / 4 x (100 - 36) / 144 x 100 is 34.9066 cubic feet.
  expect ring(span(0, 100), 10, 6).hundredths(:us).to_int() == 3491

  // pi / 4 x (0.25^2 - 0.15^2) x 10 cubic meters is 314.159 liters.
  expect ring(span(5, 15), 250, 150).hundredths(:metric).to_int() == 31416
}

test "a volume rounds up even when the nearer figure is below it" {
  // A foot of 12 inch hole holds 0.785398 cubic feet, so 2 feet hold 1.5708.
  expect ring(span(0, 2), 12, 0).hundredths(:us).to_int() == 158
  expect ring(span(0, 0.000001), 0.000002, 0.000001).bags(:us, 1000, 0).to_int() == 1
}

test "the slightest shortfall takes another bag" {
  // This holds pi cubic feet.
  volume = ring(span(0, 4), 12, 0)
  expect volume.bags(:us, 3.141593, 0).to_int() == 1
  expect volume.bags(:us, 3.141592, 0).to_int() == 2
  expect volume.bags(:us, 3.141593, 0.0001).to_int() == 2
}

test "waste is added before rounding" {
  // 34.9066 x 1.15 / 0.5 is 80.29.
  expect ring(span(0, 100), 10, 6).bags(:us, 0.5, 15).to_int() == 81
  expect ring(span(0, 100), 10, 6).hundredths(:us, 100).to_int() == 6982
}

expect Volume.zero().bags(:metric, 25, 10).to_int() == 0

test "the constant is above pi" {
  // Machin's formula, pi = 16 atan(1/5) - 4 atan(1/239), to 30 places.
  one: i128 = 1_000_000_000_000_000_000_000_000_000_000
  computed = 16 * inverse_arctangent(5, one) - 4 * inverse_arctangent(239, one)
  excess = i128(pi_rounded_up.units) * 1_000_000_000_000 - computed
  expect 1_000_000 < excess < 1_000_000_000_000
}

fn inverse_arctangent(n: Int, one: i128) -> i128 {
  var power = one / n, total: i128 = 0
  for term in 0..30 {
    total += power / (2 * term + 1)
    power = -power / (n * n)
  }

  total
}

test "bag counts agree with floating point" (feet: u8, casing: u8, gap: u8, waste: u8) {
  height = Int(feet) + 1
  hole = Int(casing) + gap + 1
  volume = ring(span(0, Length(height)), Length(hole), Length(casing))
  bags = volume.bags(:us, 0.75, Percent(waste)).to_float() else panic("it's small")
  area = pi * (F64(hole) / 24.0).powi(2) - pi * (F64(casing) / 24.0).powi(2)
  expect bags == (area * F64(height) * (1.0 + F64(waste) / 100.0) / 0.75).ceil()
}
