// Measures cut and fill without visiting each pair of triangles, which is too slow where long, thin
// ones cross.
//
// If one level is between the old ground and the new all over a tile of the map, the volume between
// them is the sum of each one's volume from that level. Other tiles are halved while that's worth
// the work, and what's left is measured pair by pair.

import ../bounds { Bounds }
import ../curve { curve_key }
import ../geometry { double_area }
import ../hull
import ../mesh { Facet, Journal, Mesh }
import ./pairs { Finder, measure_pair }
import ./prisms {
  Fence, PrismCorner, Volumes, fenced, fences_around, parts_of, unit_corners, volumes_over,
}

// The old and new triangles that have some area in a tile, and the sides of their outlines that may
// go through it.
type Patch { tile: Bounds, before: List<Facet>, after: List<Facet>, fences: List<Fence> }

// A patch is halved only if it has more triangles than this, both old and new.
pub const few_triangles = 16

// Each triangle is tried against each fence, so a patch with more is halved before it's measured.
const few_fences = 8

pub fn by_tiles(journal: Journal, mesh: Mesh, effort: F64, few: Size) -> Volumes {
  var gone = Set.of(journal.originals), volumes = Volumes {}, finder = Finder {}
  made = mesh.facets_since(journal).filter(now => not gone.swap_remove(now))
  var tiles_left = Map<Facet, List<Bounds>>()
  for patch in add_by_tiles(edit volumes, gone.keys(), made, effort, few) {
    for was in patch.before { tiles_left.get_or_insert(was, []).push(patch.tile) }
  }

  for was in tiles_left.keys().sorted_by(facet => curve_key(facet.spots[0])) {
    present = mesh.facets_at(finder.triangles_over(was, mesh))
    for tile in tiles_left[was] {
      fences = fences_around(tile.corners()).filter(fence => fence.leans(was).any(lean => lean < 0))
      for now in present {
        if fences.is_empty() or overlaps(tile, now) { volumes.add(measure_pair(was, now, fences)) }
      }
    }
  }

  volumes
}

// Adds what it can to the volumes, and returns the patches that are left. On average, it cuts a
// triangle into about `effort` parts at most. Neither list may have a triangle that's in the other.
fn add_by_tiles(
  edit volumes: Volumes,
  take before: List<Facet>,
  take after: List<Facet>,
  effort: F64,
  few: Size,
) -> List<Patch> {
  if before.is_empty() or after.is_empty() { return [] }

  // The ground is convex, so within both outlines the two lists cover the same part of the map. A
  // side of both can't cut either.
  (old_sides, new_sides) = (outline_of(before), outline_of(after))
  fences =
    old_sides.union(new_sides).keys().filter(side => old_sides.has(side) != new_sides.has(side))
  tile = Bounds.around(old_sides.map(side => side.from))
  after.retain(facet => overlaps(tile, facet))
  patch = Patch { tile, before, after, fences }
  if patch.would_lose_accuracy() { return [patch] }

  var left = List<Patch>()
  _ = add_patch(edit volumes, patch, effort, few, edit left)
  left
}

// Rounding errors are in proportion to the whole of each triangle that's cut, and the accuracy
// that's promised is in proportion to the old ground. So new triangles mustn't be far larger than
// that, unless they are too small for their errors to reach a thousandth of a cubic millimeter.
fn Patch.would_lose_accuracy(self) -> Bool {
  var low = Int.max_value(), high = Int.min_value()
  for facets in [@before[..], @after[..]] {
    for facet in facets {
      for height in facet.heights { (low, high) = (min(low, height), max(high, height)) }
    }
  }

  large = @after.filter(facet => facet.double_area() * (high - low) > (1 << 41))
  large.sum(facet => facet.double_area()) > 16 * @before.sum(facet => facet.double_area())
}

// Returns false if all of the patch is left.
fn add_patch(
  edit volumes: Volumes,
  take patch: Patch,
  effort: F64,
  few: Size,
  edit left: List<Patch>,
) -> Bool {
  if patch.before.is_empty() or patch.after.is_empty() { return true }

  is_worth_halving = effort > 1.0 and min(patch.before.size, patch.after.size) > few
  tiles = if is_worth_halving { patch.tile.halves() } else { [] }
  if (tiles.is_empty() or patch.fences.size <= few_fences) and add_if_apart(edit volumes, patch) {
    return true
  }

  halves = tiles.map(tile => patch.within(tile))
  growth = F64(halves.sum(half => half.size())) / F64(patch.size())
  earlier = left.size
  var has_progress = false
  for half in take halves {
    if add_patch(edit volumes, half, effort / growth, few, edit left) { has_progress = true }
  }

  // Pairs are quicker to measure whole than in parts.
  if not has_progress {
    left.truncate(earlier)
    left.push(patch)
  }

  has_progress
}

// Returns false if the old ground and the new share a range of height.
fn add_if_apart(edit volumes: Volumes, patch: Patch) -> Bool {
  if level_between(patch.tile, patch.before, patch.after) is some(level) {
    volumes.cut += patch.parts_between(patch.before, level, patch.after)
  } else if level_between(patch.tile, patch.after, patch.before) is some(level) {
    volumes.fill += patch.parts_between(patch.after, level, patch.before)
  } else {
    return false
  }

  true
}

fn Patch.size(self) -> Int { @before.size + @after.size }

fn Patch.within(self, tile: Bounds) -> Patch {
  Patch {
    tile,
    before: @before.filter(facet => overlaps(tile, facet)),
    after: @after.filter(facet => overlaps(tile, facet)),
    fences: @fences.filter(fence => tile.meets(Bounds.around([fence.from, fence.to]))),
  }
}

// Neither volume is negative, so no digits cancel.
fn Patch.parts_between(self, uppers: [Facet], level: Int, lowers: [Facet]) -> i128 {
  fences = fences_around(@tile.corners()) + @fences
  uppers.sum(facet => parts_of(volumes_over(facet, part_within(facet, level, fences)).0))
    + lowers.sum(facet => parts_of(volumes_over(facet, part_within(facet, level, fences)).1))
}

// Returns the corners of what's within the fences, each with its height above the level.
fn part_within(facet: Facet, level: Int, fences: [Fence]) -> List<PrismCorner> {
  corners = List.filled_by(3, i => {
    PrismCorner { u: unit_corners[i].0, v: unit_corners[i].1, gap: F64(facet.heights[i] - level) }
  })

  fenced(facet, corners, fences)
}

// Returns a level that none of the first ground is below in the tile, and none of the second above.
// It goes through both lists together, so as to give up early.
fn level_between(tile: Bounds, uppers: [Facet], lowers: [Facet]) -> Int? {
  fences = fences_around(tile.corners())
  var floor = Int.max_value(), ceiling = Int.min_value()
  for i in 0..max(uppers.size, lowers.size) {
    if uppers.get(i) is some(upper) and upper.heights.any(height => height < floor) {
      floor = min(floor, height_range(upper, fences).0)
    }

    if lowers.get(i) is some(lower) and lower.heights.any(height => height > ceiling) {
      ceiling = max(ceiling, height_range(lower, fences).1)
    }

    if floor < ceiling { return none }
  }

  ceiling
}

// On a slope, much of a long triangle's range may be outside the fences. The extra millimeter
// allows for rounding.
fn height_range(facet: Facet, fences: [Fence]) -> (Int, Int) {
  [a, b, c] = facet.heights
  (bottom, top) = (min(a, min(b, c)), max(a, max(b, c)))
  heights = part_within(facet, 0, fences).map(corner => corner.gap)
  (least, most) = (heights.min() else F64(bottom), heights.max() else F64(top))
  (
    (least - 1.0).floor().to_int_clamped(bottom, top),
    (most + 1.0).ceil().to_int_clamped(bottom, top),
  )
}

// Whether they have some area in common. If not, a side of one keeps them apart.
fn overlaps(tile: Bounds, facet: Facet) -> Bool {
  Bounds { low, high } = Bounds.around(facet.spots)
  tile.low.x < high.x
    and low.x < tile.high.x
    and tile.low.y < high.y
    and low.y < tile.high.y
    and [(0, 1), (1, 2), (2, 0)].all(((a, b)) => {
      tile.corners().any(corner => double_area(facet.spots[a], facet.spots[b], corner) > 0)
    })
}

fn outline_of(facets: [Facet]) -> Set<Fence> {
  Set.of(fences_around(hull.corners_of(facets.flat_map(facet => facet.spots))))
}
