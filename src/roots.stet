// Compares square roots exactly, by squaring them away. Every comparison here gives -1, 0 or 1 for
// less, equal or greater.
part proofs/roots

// Compares sqrt(wide_squared) - sqrt(narrow_squared) with `lead`.
pub fn compare_root_gap(wide_squared: i128, narrow_squared: i128, lead: i128) -> Int {
  require 0 < narrow_squared < wide_squared
  claim result == root_gap_order(wide_squared, narrow_squared, lead)

  if lead <= 0 { return 1 }
  lead_squared = lead.checked_mul(lead) else return -1  // Then it's larger than any root.

  // Squaring both sides leaves this to compare with 2 * lead * narrow, and those are squared again.
  rest = wide_squared - narrow_squared - lead_squared
  if rest <= 0 { return -1 }
  compare_square_with_product(rest, 4 * lead_squared, narrow_squared)
}

// Compares n * n with a * b, though neither may fit in an i128.
fn compare_square_with_product(n: i128, a: i128, b: i128) -> Int {
  require n > 0 and a > 0 and b > 0
  claim result == order_of(n * n, a * b)

  (small, large) = (min(a, b), max(a, b))
  if n > large { return 1 }
  prove a * b == small * large
  floor = n.mul_div(n, large, :floor) else never
  prove floor * large <= n * n < (floor + 1) * large
  if floor < small { return -1 }
  if floor > small { return 1 }
  ceiling = n.mul_div(n, large, :ceiling) else never
  if ceiling > small { 1 } else { 0 }
}

// How sqrt(wide) - sqrt(narrow) compares with `lead`, once the roots are squared away.
pub spec fn root_gap_order(wide: Int, narrow: Int, lead: Int) -> Int {
  if lead <= 0 { return 1 }
  -root_order(4 * lead * lead * narrow, wide - narrow - lead * lead)
}

// How sqrt(square) compares with n.
pub spec fn root_order(square: Int, n: Int) -> Int {
  if n < 0 { 1 } else { order_of(square, n * n) }
}

pub spec fn order_of(a: Int, b: Int) -> Int {
  if a < b { -1 } else if a == b { 0 } else { 1 }
}
