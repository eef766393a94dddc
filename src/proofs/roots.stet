// Facts about comparing square roots, for the proof that entries are in their exact order.
part of roots

pub proof fn root_scales(square: Int, n: Int, scale: Int) {
  require scale > 0
  claim root_order(square * scale * scale, n * scale) == root_order(square, n)
}

pub proof fn root_gap_scales(wide: Int, narrow: Int, lead: Int, scale: Int) {
  require scale > 0
  claim root_gap_order(wide * scale * scale, narrow * scale * scale, lead * scale)
    == root_gap_order(wide, narrow, lead)

  root_scales(4 * lead * lead * narrow, wide - narrow - lead * lead, scale * scale)
}

// If one root is at most its number, u or v, and the other is at least its own, that settles how
// the roots' difference compares with the numbers'.
pub proof fn sides_settle_root_gap(wide: Int, narrow: Int, u: Int, v: Int) {
  require 0 < narrow < wide

  spec sides = (root_order(wide, u), root_order(narrow, v))

  require sides.0 <= 0 <= sides.1 or sides.1 <= 0 <= sides.0

  claim root_gap_order(wide, narrow, u - v) == order_of(sides.0, sides.1)

  lead = u - v
  rest = wide - narrow - lead * lead
  if lead > 0 and v >= 0 {
    // This is why the two sides decide how `rest` compares with 2 * lead * sqrt(narrow).
    prove rest - v * (2 * lead) == (wide - u * u) - (narrow - v * v)
    root_scales(narrow, v, 2 * lead)

    // A root that is at most the smaller of two numbers is below the larger.
    root_falls(4 * lead * lead * narrow, rest, v * (2 * lead))
  }
}

pub proof fn root_falls(square: Int, less: Int, more: Int) {
  claim if less < more {
    root_order(square, less) == 1 or root_order(square, more) == -1
  }
}
