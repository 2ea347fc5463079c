// Adds up the ground above a level. The sum is kept in whole numbers, so it doesn't depend on the
// order of the triangles.

import ./geometry { Millimeters, double_area }
import ./height { quotient }
import ./mesh { Mesh }

// A volume is counted in parts. Twice a triangle's area times the sum of its heights is six times
// its volume, and the rest of the factor makes the rounding of a cut triangle negligible.
const fineness = 256
const parts_per_cubic_millimeter = 6 * fineness

// Returns cubic millimeters.
pub fn total_above(mesh: Mesh, level: Millimeters) -> F64 {
  var parts: i128 = 0
  mesh.each_triangle(edge => {
    [a, b, c] = mesh.triangle(edge)
    area = double_area(mesh.spot(a), mesh.spot(b), mesh.spot(c))
    parts += parts_above(
      area,
      mesh.height(a) - level,
      mesh.height(b) - level,
      mesh.height(c) - level,
    )
  })

  quotient(parts, parts_per_cubic_millimeter)
}

// The volume over one triangle, given twice its area and its corners' heights above the level.
fn parts_above(area: i128, a: Int, b: Int, c: Int) -> i128 {
  require area > 0

  // It's never less than nothing, nor more than a block as tall as the highest corner.
  claim 0 <= result <= area * fineness * 3 * max(0, max(a, max(b, c)))

  base = area * fineness
  (high, low) = (max(a, max(b, c)), min(a, min(b, c)))
  middle = a + b + c - high - low
  if high <= 0 { return 0 }
  if low >= 0 { return base * (a + b + c) }

  // What's left is a tetrahedron under the high corner, whose base is cut short on two sides.
  if middle <= 0 { return share(share(base * high, high, -low), high, -middle) }

  // What's left has four sides. It's split from the high corner to where the level cuts the edge
  // between the other two.
  share(base * (high + middle), middle, -low) + share(share(base * high, high, -low), -low, middle)
}

// Divides an amount in the ratio of `kept` to `rest`, and returns the first part.
fn share(amount: i128, kept: Int, rest: Int) -> i128 {
  require amount >= 0, kept > 0, rest >= 0

  claim 0 <= result <= amount

  amount.mul_div(kept, kept + rest, :half_even) else never
}
