// Measures a prism, which is the space between a convex part of one triangle, its base, and another
// plane. Both ways of finding cut and fill add up such prisms.

import ../geometry { Spot, double_area }
import ../height { quotient }
import ../mesh { Facet }

// Sums are kept in whole numbers, so they don't depend on the order of the triangles.
const parts_per_cubic_millimeter = 4096

pub data Volumes { cut: i128 = 0, fill: i128 = 0 }

pub fn Volumes.add(edit self, more: Volumes) {
  @cut += more.cut
  @fill += more.fill
}

pub fn Volumes.in_cubic_millimeters(self) -> (F64, F64) {
  (quotient(@cut, parts_per_cubic_millimeter), quotient(@fill, parts_per_cubic_millimeter))
}

// A corner of a prism, and how far the base is above the other plane there. It's placed as if the
// base's corners were at `unit_corners`, so that a sliver loses no more digits than any other.
pub data PrismCorner { u: F64, v: F64, gap: F64 }

pub const unit_corners = [(0.0, 0.0), (1.0, 0.0), (0.0, 1.0)]

// Keeps what's on the left of the line through two spots.
pub data Fence { from: Spot, to: Spot }

// The corners have to be counterclockwise.
pub fn fences_around(corners: [Spot]) -> List<Fence> {
  List.filled_by(corners.size, i => Fence { from: corners[i], to: corners[(i + 1) % corners.size] })
}

// How far each corner is on the side that's kept.
pub fn Fence.leans(self, facet: Facet) -> [i128; 3] {
  [a, b, c] = facet.spots
  [double_area(@from, @to, a), double_area(@from, @to, b), double_area(@from, @to, c)]
}

// Cuts a convex part of the base back to the fences.
pub fn fenced(base: Facet, take corners: List<PrismCorner>, fences: [Fence]) -> List<PrismCorner> {
  for fence in fences {
    leans = fence.leans(base)
    if leans.all(lean => lean >= 0) { continue }
    if leans.all(lean => lean <= 0) { return [] }

    (a, b, c) = (F64(leans[0]), F64(leans[1]), F64(leans[2]))
    corners =
      clipped(corners, corner => a * (1.0 - corner.u - corner.v) + b * corner.u + c * corner.v)
  }

  corners
}

// Cuts away the part of a polygon where the lean is negative. A gap between two of one sign has
// that sign too.
fn clipped(corners: [PrismCorner], lean: fn(PrismCorner) -> F64) -> List<PrismCorner> {
  var kept = List<PrismCorner>()
  for i, p in corners {
    q = corners[(i + 1) % corners.size]
    (at_p, at_q) = (lean(p), lean(q))
    if at_p >= 0.0 { kept.push(p) }
    if min(at_p, at_q) < 0.0 < max(at_p, at_q) {
      (s, t) = (at_q / (at_q - at_p), at_p / (at_p - at_q))
      kept.push(PrismCorner {
        u: s * p.u + t * q.u,
        v: s * p.v + t * q.v,
        gap: s * p.gap + t * q.gap,
      })
    }
  }

  kept
}

// Returns the volumes where the gap is positive and where it's negative, over a convex part of the
// base.
pub fn volumes_over(base: Facet, corners: [PrismCorner]) -> (F64, F64) {
  var above = 0.0, below = 0.0
  for i in 2..corners.size {
    (a, b, c) = (corners[0], corners[i - 1], corners[i])
    share = ((b.u - a.u) * (c.v - a.v) - (b.v - a.v) * (c.u - a.u)).abs()
    above += share * mean_above_zero(a.gap, b.gap, c.gap)
    below += share * mean_above_zero(-a.gap, -b.gap, -c.gap)
  }

  area = F64(base.double_area()) / 2.0
  (above * area, below * area)
}

// The mean over a triangle of a height that has these values at its corners, where what's below
// zero counts as zero. It cuts the triangle as `parts_above` does in core/volume.stet.
fn mean_above_zero(a: F64, b: F64, c: F64) -> F64 {
  (high, low) = (max(a, max(b, c)), min(a, min(b, c)))
  middle = max(min(a, b), min(max(a, b), c))
  if high <= 0.0 { return 0.0 }
  if low >= 0.0 { return (a + b + c) / 3.0 }

  peak = high * high / (high - low)
  if middle <= 0.0 { return peak * high / (high - middle) / 3.0 }
  ((high + middle) * middle - peak * low) / (middle - low) / 3.0
}

// A float can only be converted to an Int, so this takes it in two halves.
pub fn parts_of(volume: F64) -> i128 {
  parts = volume * F64(parts_per_cubic_millimeter)
  high = parts.ldexp(-62).floor()
  whole_number(high) * (1 << 62) + whole_number(parts - high.ldexp(62))
}

fn whole_number(x: F64) -> i128 {
  x.round().to_int() else panic("no volume is larger than the range of the coordinates allows")
}
