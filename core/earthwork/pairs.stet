// Measures cut and fill by laying each old triangle over each present one that it overlaps.
//
// The fall in height at each corner of an overlap is an exact fraction until it's rounded to a
// float. So its sign is right, and ground that didn't rise has no fill at all.

import ../geometry { Spot }
import ../mesh { Edge, Facet, Mesh, Place }
import ./prisms { Fence, PrismCorner, Volumes, fenced, parts_of, unit_corners, volumes_over }

// The old triangles should come in the order of the curve.
pub fn by_pairs(before: [Facet], mesh: Mesh) -> Volumes {
  var volumes = Volumes {}, finder = Finder {}
  for was in before {
    for now in mesh.facets_at(finder.triangles_over(was, mesh)) {
      if now != was { volumes.add(measure_pair(was, now, [])) }
    }
  }

  volumes
}

// Finds each old triangle by a short walk from the last, since a cleared area has no landmarks.
// They should come in the order of the curve.
pub data Finder { last: (Place, Spot)? = none }

pub fn Finder.triangles_over(edit self, was: Facet, mesh: Mesh) -> Set<Edge> {
  spot = was.spots[0]
  start = match (mesh.vertex_at(spot), @last) {
    (some(vertex), _) => Place.vertex(vertex)
    (none, some((place, from))) => mesh.walk(place, from, spot, _ => {})
    (none, none) => mesh.locate(spot)
  }

  @last = (start, spot)
  mesh.triangles_over(start, was.spots)
}

// Returns what's between an old triangle and a present one, within the fences.
pub fn measure_pair(was: Facet, now: Facet, fences: [Fence]) -> Volumes {
  // Rounding errors are in proportion to the base's area.
  is_smaller = was.double_area() <= now.double_area()
  (base, other) = if is_smaller { (was, now) } else { (now, was) }
  var corners = overlap(base, other)

  // The overlap is convex, so its corners are in order of their bearings from its middle.
  u = corners.sum(corner => corner.u) / F64(corners.size)
  v = corners.sum(corner => corner.v) / F64(corners.size)
  corners.sort_by(corner => bearing(corner.u - u, corner.v - v))
  (above, below) = volumes_over(base, fenced(base, corners, fences))
  (cut, fill) = if is_smaller { (above, below) } else { (below, above) }
  Volumes { cut: parts_of(cut), fill: parts_of(fill) }
}

// This is in the same order as the angle, and is much quicker to work out.
fn bearing(u: F64, v: F64) -> F64 {
  lean = if u == 0.0 { 0.0 } else { u / (u.abs() + v.abs()) }
  if v < 0.0 { lean - 1.0 } else { 1.0 - lean }
}

// Returns the corners of each triangle that are in the other, and the crossings of their sides.
fn overlap(base: Facet, other: Facet) -> List<PrismCorner> {
  ours = corner_weights(other, base)
  theirs = corner_weights(base, other)
  var corners = List<PrismCorner>()
  for i in 0..3 {
    if ours[i].all(weight => weight >= 0) {
      (u, v) = unit_corners[i]
      corners.push(PrismCorner { u, v, gap: -depth_below(other, ours[i], base.heights[i]) })
    }

    if theirs[i].all(weight => weight >= 0) and not base.spots.has(other.spots[i]) {
      whole = F64(base.double_area())
      gap = depth_below(base, theirs[i], other.heights[i])
      corners.push(PrismCorner { u: F64(theirs[i][1]) / whole, v: F64(theirs[i][2]) / whole, gap })
    }
  }

  for (i, a, b) in sides {
    for (j, c, d) in sides {
      if ours[a][j].sign() * ours[b][j].sign() >= 0 { continue }
      if theirs[c][i].sign() * theirs[d][i].sign() >= 0 { continue }

      // Each end of a side is weighted by how far its other end is from the side that it crosses.
      // Both pairs of weights have the same total.
      (a_weight, b_weight) = (ours[b][j].abs(), ours[a][j].abs())
      (c_weight, d_weight) = (theirs[d][i].abs(), theirs[c][i].abs())
      gap = a_weight * base.heights[a]
        + b_weight * base.heights[b]
        - c_weight * other.heights[c]
        - d_weight * other.heights[d]
      total = F64(a_weight + b_weight)
      corners.push(PrismCorner {
        u: (F64(a_weight) * unit_corners[a].0 + F64(b_weight) * unit_corners[b].0) / total,
        v: (F64(a_weight) * unit_corners[a].1 + F64(b_weight) * unit_corners[b].1) / total,
        gap: F64(gap) / total,
      })
    }
  }

  corners
}

// Each side is named by the corner that's opposite it, and is followed by its ends.
const sides = [(0, 1, 2), (1, 2, 0), (2, 0, 1)]

// The weights in the first triangle of each corner of the second.
fn corner_weights(facet: Facet, other: Facet) -> [[i128; 3]; 3] {
  [a, b, c] = other.spots
  [facet.weights(a), facet.weights(b), facet.weights(c)]
}

// How far a height is below the triangle, at the spot in it that has these weights.
fn depth_below(facet: Facet, at: [i128; 3], height: Int) -> F64 {
  F64(sides.sum(((i, _, _)) => at[i] * (facet.heights[i] - height))) / F64(at.sum())
}
