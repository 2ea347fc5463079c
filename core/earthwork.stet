// Measures the ground that was cut and filled, by laying old triangles over the present ones.
//
// Where two triangles overlap, the fall in height at each corner of the overlap is an exact
// fraction until it's rounded to a float. So its sign is right, and ground that didn't rise has no
// fill at all.

part tiles

import ./bounds { Bounds }
import ./curve { curve_key, rank }
import ./geometry { Spot, double_area }
import ./height { quotient }
import ./hull
import ./mesh { Edge, Facet, Journal, Mesh, Place, is_surveyed }

// Sums are kept in whole numbers, so they don't depend on the order of the triangles.
const parts_per_cubic_millimeter = 4096

type Volumes { cut: i128 = 0, fill: i128 = 0 }

fn Volumes.in_cubic_millimeters(self) -> (F64, F64) {
  (quotient(@cut, parts_per_cubic_millimeter), quotient(@fill, parts_per_cubic_millimeter))
}

// Tiles pay once the average old triangle is crossed by this many present ones. The work that they
// may take grows with that number, up to a limit.
const min_crossings = 8
const max_crossings = 256
const crossings_per_part = 4.0

// Returns cubic millimeters, counting only where both the old triangles and the mesh have ground.
pub fn cut_and_fill(take journal: Journal, mesh: Mesh) -> (F64, F64) {
  journal.originals.sort_by_int(facet => curve_key(facet.spots[0]))
  crossings = mean_crossings(journal.originals, mesh)
  volumes = if crossings < min_crossings {
    by_pairs(journal.originals, mesh)
  } else {
    by_tiles(journal, mesh, F64(crossings) / crossings_per_part, few_triangles)
  }

  volumes.in_cubic_millimeters()
}

// Finds each old triangle by a short walk from the last, since a cleared area has no landmarks.
// They should come in the order of the curve.
type Finder { last: (Place, Spot)? = none }

fn Finder.triangles_over(edit self, was: Facet, mesh: Mesh) -> Set<Edge> {
  spot = was.spots[0]
  start = match (mesh.vertex_at(spot), @last) {
    (some(vertex), _) => Place.vertex(vertex)
    (none, some((place, from))) => mesh.walk(place, from, spot, _ => {})
    (none, none) => mesh.locate(spot)
  }

  @last = (start, spot)
  mesh.triangles_over(start, was.spots)
}

// Estimates, from a sample, how many present triangles go through an old one without having a
// corner in it. One that hasn't changed is left out, since whether a journal has it depends on the
// order of the edits.
fn mean_crossings(before: [Facet], mesh: Mesh) -> Int {
  sample = before.filter(facet => rank(facet.spots[0]) >= 2)
  var finder = Finder {}, total = 0, changed = 0
  for was in sample {
    edges = finder.triangles_over(was, mesh)
    if edges.size == 1 and mesh.facets_at(edges) == [was] { continue }
    changed += 1
    total += edges.count(edge => {
      not mesh.triangle(edge).any(vertex => {
        is_surveyed(vertex) and weights(was, mesh.spot(vertex)).all(weight => weight >= 0)
      })
    })

    if total >= max_crossings * sample.size { break }
  }

  if changed == 0 { 0 } else { min(total / changed, max_crossings) }
}

fn by_pairs(before: [Facet], mesh: Mesh) -> Volumes {
  var volumes = Volumes {}, finder = Finder {}
  for was in before {
    for now in mesh.facets_at(finder.triangles_over(was, mesh)) {
      if now != was { volumes.add_pair(was, now, []) }
    }
  }

  volumes
}

fn by_tiles(journal: Journal, mesh: Mesh, effort: F64, few: Size) -> Volumes {
  var gone = Set.of(journal.originals), volumes = Volumes {}, finder = Finder {}
  made = mesh.facets_since(journal).filter(now => not gone.swap_remove(now))
  var tiles_left = Map<Facet, List<Bounds>>()
  for patch in volumes.add_by_tiles(gone.keys(), made, effort, few) {
    for was in patch.before { tiles_left.get_or_insert(was, []).push(patch.tile) }
  }

  for was in tiles_left.keys().sorted_by(facet => curve_key(facet.spots[0])) {
    present = mesh.facets_at(finder.triangles_over(was, mesh))
    for tile in tiles_left[was] {
      fences = fences_around(tile.corners()).filter(fence => fence.leans(was).any(lean => lean < 0))
      for now in present {
        if fences.is_empty() or overlaps(tile, now) { volumes.add_pair(was, now, fences) }
      }
    }
  }

  volumes
}

// Twice its area.
fn area_of(facet: Facet) -> i128 { double_area(facet.spots[0], facet.spots[1], facet.spots[2]) }

// A corner of an overlap, and how far the base triangle is above the other there. It's placed as if
// the base's corners were at `unit_corners`, so that a sliver loses no more digits than any other.
type Mark { u: F64, v: F64, gap: F64 }

const unit_corners = [(0.0, 0.0), (1.0, 0.0), (0.0, 1.0)]

// Adds what's between an old triangle and a present one, within the fences.
fn Volumes.add_pair(edit self, was: Facet, now: Facet, fences: [Fence]) {
  // Rounding errors are in proportion to the base's area.
  is_smaller = area_of(was) <= area_of(now)
  (base, other) = if is_smaller { (was, now) } else { (now, was) }
  var marks = overlap(base, other)

  // The overlap is convex, so its corners are in order of their bearings from its middle.
  u = marks.sum(mark => mark.u) / F64(marks.size)
  v = marks.sum(mark => mark.v) / F64(marks.size)
  marks.sort_by(mark => bearing(mark.u - u, mark.v - v))
  (above, below) = volumes_over(base, fenced(base, marks, fences))
  @cut += parts_of(if is_smaller { above } else { below })
  @fill += parts_of(if is_smaller { below } else { above })
}

// This is in the same order as the angle, and is much quicker to work out.
fn bearing(u: F64, v: F64) -> F64 {
  lean = if u == 0.0 { 0.0 } else { u / (u.abs() + v.abs()) }
  if v < 0.0 { lean - 1.0 } else { 1.0 - lean }
}

// Returns the volumes where the gap is positive and where it's negative, over a convex part of the
// base.
fn volumes_over(base: Facet, marks: [Mark]) -> (F64, F64) {
  var above = 0.0, below = 0.0
  for i in 2..marks.size {
    (a, b, c) = (marks[0], marks[i - 1], marks[i])
    share = ((b.u - a.u) * (c.v - a.v) - (b.v - a.v) * (c.u - a.u)).abs()
    above += share * mean_above_zero(a.gap, b.gap, c.gap)
    below += share * mean_above_zero(-a.gap, -b.gap, -c.gap)
  }

  area = F64(area_of(base)) / 2.0
  (above * area, below * area)
}

// Returns the corners of each triangle that are in the other, and the crossings of their sides.
fn overlap(base: Facet, other: Facet) -> List<Mark> {
  ours = corner_weights(other, base)
  theirs = corner_weights(base, other)
  var marks = List<Mark>()
  for i in 0..3 {
    if ours[i].all(weight => weight >= 0) {
      (u, v) = unit_corners[i]
      marks.push(Mark { u, v, gap: -depth_below(other, ours[i], base.heights[i]) })
    }

    if theirs[i].all(weight => weight >= 0) and not base.spots.has(other.spots[i]) {
      whole = F64(area_of(base))
      gap = depth_below(base, theirs[i], other.heights[i])
      marks.push(Mark { u: F64(theirs[i][1]) / whole, v: F64(theirs[i][2]) / whole, gap })
    }
  }

  // Each side is named by the corner that's opposite it.
  for (i, a, b) in sides {
    for (j, c, d) in sides {
      if ours[a][j].sign() * ours[b][j].sign() >= 0 { continue }
      if theirs[c][i].sign() * theirs[d][i].sign() >= 0 { continue }

      // Each end of a side is weighted by how far its other end is from the side that it crosses.
      // Both pairs of weights have the same total.
      (a_weight, b_weight) = (ours[b][j].abs(), ours[a][j].abs())
      (c_weight, d_weight) = (theirs[d][i].abs(), theirs[c][i].abs())
      gap = a_weight * base.heights[a]
        + b_weight * base.heights[b]
        - c_weight * other.heights[c]
        - d_weight * other.heights[d]
      total = F64(a_weight + b_weight)
      marks.push(Mark {
        u: (F64(a_weight) * unit_corners[a].0 + F64(b_weight) * unit_corners[b].0) / total,
        v: (F64(a_weight) * unit_corners[a].1 + F64(b_weight) * unit_corners[b].1) / total,
        gap: F64(gap) / total,
      })
    }
  }

  marks
}

const sides = [(0, 1, 2), (1, 2, 0), (2, 0, 1)]

// How much each corner counts toward the height at the spot. None is negative if the spot is in the
// triangle, and they add up to twice its area.
fn weights(facet: Facet, spot: Spot) -> [i128; 3] {
  [a, b, c] = facet.spots
  [double_area(b, c, spot), double_area(c, a, spot), double_area(a, b, spot)]
}

// The weights in the first triangle of each corner of the second.
fn corner_weights(facet: Facet, other: Facet) -> [[i128; 3]; 3] {
  [a, b, c] = other.spots
  [weights(facet, a), weights(facet, b), weights(facet, c)]
}

// How far a height is below the triangle, at the spot in it that has these weights.
fn depth_below(facet: Facet, at: [i128; 3], height: Int) -> F64 {
  F64(sides.sum(((i, _, _)) => at[i] * (facet.heights[i] - height))) / F64(at.sum())
}

// The mean over a triangle of a height that has these values at its corners, where what's below
// zero counts as zero. It cuts the triangle as `parts_above` does in volume.stet.
fn mean_above_zero(a: F64, b: F64, c: F64) -> F64 {
  (high, low) = (max(a, max(b, c)), min(a, min(b, c)))
  middle = max(min(a, b), min(max(a, b), c))
  if high <= 0.0 { return 0.0 }
  if low >= 0.0 { return (a + b + c) / 3.0 }

  peak = high * high / (high - low)
  if middle <= 0.0 { return peak * high / (high - middle) / 3.0 }
  ((high + middle) * middle - peak * low) / (middle - low) / 3.0
}

// A float can only be converted to an Int, so this takes it in two halves.
fn parts_of(volume: F64) -> i128 {
  parts = volume * F64(parts_per_cubic_millimeter)
  high = parts.ldexp(-62).floor()
  whole_number(high) * (1 << 62) + whole_number(parts - high.ldexp(62))
}

fn whole_number(x: F64) -> i128 {
  x.round().to_int() else panic("no volume is larger than the range of the coordinates allows")
}
