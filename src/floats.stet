// Lets a proof compare a float with an exact fraction. Each lemma takes one float operation over to
// whole numbers, in units of 2^-48, and the rest of an argument about rounding is done there.

pub const unit = 1 << 48

pub spec fn fine(x: F64) -> Int {
  opaque

  (x * F64(unit)).to_int_clamped()
}

pub proof fn fine_is_close(x: F64) {
  require x.abs() <= 30_000.0
  claim (F64(fine(x)) - x * F64(unit)).abs() <= 2.0 + x.abs() / 8.0
  claim -30_001 * unit <= fine(x) <= 30_001 * unit
  claim if x.abs() <= 8200.0 { -8201 * unit <= fine(x) <= 8201 * unit }
  claim if x.abs() <= 4096.0 { -4097 * unit <= fine(x) <= 4097 * unit }

  unfold fine(x)
}

// Whether x is within `error` units of the fraction `n / d`.
pub spec fn is_near(x: F64, n: Int, d: Int, error: Int) -> Bool {
  -error * d <= fine(x) * d - n * unit <= error * d
}

pub proof fn quotient_is_near(n: Int, d: Int) {
  require 1 <= d <= 4_000_000_000_000, -d <= n <= 8192 * d

  spec x = F64(n) / F64(d)
  claim x.abs() <= 8193.0 and is_near(x, n, d, 8000)

  if n >= 0 { positive_quotient(n, d, fine(x)) } else { negative_quotient(n, d, fine(x)) }
}

proof fn positive_quotient(n: Int, d: Int, q: Int) {
  require 1 <= d <= 4_000_000_000_000,
    0 <= n <= 1 << 56,
    n <= 8192 * d,
    -30_001 * unit <= q <= 30_001 * unit
  require (F64(q) - F64(n) / F64(d) * F64(unit)).abs() <= 1100.0
  claim q * d - n * unit <= 8000 * d
  claim q * d - n * unit >= -8000 * d
}

proof fn negative_quotient(n: Int, d: Int, q: Int) {
  require 1 <= d <= 4_000_000_000_000,
    -4_000_000_000_000 <= n < 0,
    -d <= n,
    -30_001 * unit <= q <= 30_001 * unit
  require (F64(q) - F64(n) / F64(d) * F64(unit)).abs() <= 1100.0
  claim q * d - n * unit <= 8000 * d
  claim q * d - n * unit >= -8000 * d
}

pub proof fn whole_is_close(n: Int) {
  require -8202 <= n <= 8202
  claim (fine(F64(n)) - n * unit).abs() <= 4000
}

pub proof fn sum_is_close(a: F64, b: F64) {
  require a.abs() <= 8300.0, b.abs() <= 17_000.0
  claim (fine(a + b) - fine(a) - fine(b)).abs() <= 20_000
  claim (fine(a - b) - fine(a) + fine(b)).abs() <= 20_000

  fine_is_close(a)
  fine_is_close(b)
  fine_is_close(a + b)
  fine_is_close(a - b)
  whole_sum(a, b, fine(a), fine(b), fine(a + b), fine(a - b))
}

proof fn whole_sum(a: F64, b: F64, x: Int, y: Int, sum: Int, difference: Int) {
  require a.abs() <= 8300.0, b.abs() <= 17_000.0
  require -30_001 * unit <= x <= 30_001 * unit, -30_001 * unit <= y <= 30_001 * unit
  require -30_001 * unit <= sum <= 30_001 * unit, -30_001 * unit <= difference <= 30_001 * unit
  require (F64(x) - a * F64(unit)).abs() <= 1100.0, (F64(y) - b * F64(unit)).abs() <= 2200.0
  require (F64(sum) - (a + b) * F64(unit)).abs() <= 3300.0,
    (F64(difference) - (a - b) * F64(unit)).abs() <= 3300.0
  claim -20_000 <= sum - x - y <= 20_000
  claim -20_000 <= difference - x + y <= 20_000
}

pub proof fn product_is_close(a: F64, b: F64) {
  require a.abs() <= 4096.0, b.abs() <= 17_000.0, (a * b).abs() <= 17_000.0
  claim (fine(a) * fine(b) - fine(a * b) * unit).abs() <= (1 << 26) * unit

  fine_is_close(a)
  fine_is_close(b)
  fine_is_close(a * b)
  prove (F64(fine(a)) * F64(fine(b)) - F64(fine(a * b)) * F64(unit)).abs() <= 1e22 by {
    float_product(a, b, F64(fine(a)), F64(fine(b)), F64(fine(a * b)))
  }

  whole_product(fine(a), fine(b), fine(a * b))
}

proof fn float_product(a: F64, b: F64, x: F64, y: F64, z: F64) {
  require a.abs() <= 4096.0, b.abs() <= 17_000.0, (a * b).abs() <= 17_000.0
  require (x - a * F64(unit)).abs() <= 520.0, (y - b * F64(unit)).abs() <= 2200.0
  require (z - a * b * F64(unit)).abs() <= 2200.0
  claim (x * y - z * F64(unit)).abs() <= 1e22
}

proof fn whole_product(x: Int, y: Int, z: Int) {
  require -4097 * unit <= x <= 4097 * unit,
    -17_001 * unit <= y <= 17_001 * unit,
    -17_001 * unit <= z <= 17_001 * unit
  require (F64(x) * F64(y) - F64(z) * F64(unit)).abs() <= 1e22
  claim x * y - z * unit <= (1 << 26) * unit
  claim x * y - z * unit >= -(1 << 26) * unit
}

// The point between `from` and `to` where a quantity that goes from `u` to `v` passes 0.
pub proof fn blend_is_close(from: F64, to: F64, u: Int, v: Int) {
  require from.abs() <= 8193.0,
    to.abs() <= 8193.0,
    (u > 0) != (v > 0),
    -(1 << 32) <= u <= 1 << 32,
    -(1 << 32) <= v <= 1 << 32

  spec x = from + F64(u) / (F64(u) - F64(v)) * (to - from)
  claim x.abs() <= 8200.0
  claim (fine(x) * (u - v) + fine(from) * v - fine(to) * u).abs() <= 12_000 * (u - v).abs()

  prove x.abs() <= 8200.0 by { cases u > 0 }
  fine_is_close(from)
  fine_is_close(to)
  fine_is_close(x)
  if u > 0 {
    falling_blend(from, to, u, v, fine(from), fine(to), fine(x))
  } else {
    rising_blend(from, to, u, v, fine(from), fine(to), fine(x))
  }
}

proof fn falling_blend(from: F64, to: F64, u: Int, v: Int, a: Int, b: Int, x: Int) {
  require from.abs() <= 8193.0, to.abs() <= 8193.0, 1 <= u <= 1 << 32, -(1 << 32) <= v <= 0
  require -(1 << 62) <= a <= 1 << 62, -(1 << 62) <= b <= 1 << 62, -(1 << 62) <= x <= 1 << 62
  require (F64(a) - from * F64(unit)).abs() <= 1100.0, (F64(b) - to * F64(unit)).abs() <= 1100.0
  require (F64(x) - (from + F64(u) / (F64(u) - F64(v)) * (to - from)) * F64(unit)).abs() <= 1100.0
  claim x * (u - v) + a * v - b * u <= 12_000 * (u - v)
  claim x * (u - v) + a * v - b * u >= -12_000 * (u - v)
}

proof fn rising_blend(from: F64, to: F64, u: Int, v: Int, a: Int, b: Int, x: Int) {
  require from.abs() <= 8193.0, to.abs() <= 8193.0, 1 <= v <= 1 << 32, -(1 << 32) <= u <= 0
  require -(1 << 62) <= a <= 1 << 62, -(1 << 62) <= b <= 1 << 62, -(1 << 62) <= x <= 1 << 62
  require (F64(a) - from * F64(unit)).abs() <= 1100.0, (F64(b) - to * F64(unit)).abs() <= 1100.0
  require (F64(x) - (from + F64(u) / (F64(u) - F64(v)) * (to - from)) * F64(unit)).abs() <= 1100.0
  claim x * (u - v) + a * v - b * u <= 12_000 * (v - u)
  claim x * (u - v) + a * v - b * u >= -12_000 * (v - u)
}
