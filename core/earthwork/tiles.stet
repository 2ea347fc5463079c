// Measures cut and fill without visiting each pair of triangles, which is too slow where long, thin
// ones cross.
//
// If one level is between the old ground and the new all over a tile of the map, the volume between
// them is the sum of each one's volume from that level. Other tiles are halved while that's worth
// the work, and what's left is measured pair by pair.

import ../bounds { Bounds }
import ../curve { curve_key }
import ../geometry { double_area }
import ../hull
import ../mesh { Facet, Journal, Mesh }
import ./pairs { Finder, measure_pair }
import ./prisms {
  Fence, PrismCorner, Volumes, fenced, fences_around, parts_of, unit_corners, volumes_over,
}

// The old and new triangles that have some area in a tile, and the sides of their outlines that may
// go through it. Halving may cut its average triangle into about `effort` more parts.
type Patch {
  tile: Bounds,
  before: List<Facet>,
  after: List<Facet>,
  fences: List<Fence>,
  effort: F64,
}

type Tiling {
  volumes: Volumes = Volumes {},  // What's been measured so far.
  left: List<Patch> = [],         // What has to be measured by pairs.
  // A patch is halved only if it has more triangles than this, both old and new. Tests lower it, so
  // that surveys which are small enough for the slow model are halved too.
  few_triangles: Size = 16,
}

// Each triangle is tried against each fence, so a patch with more is halved before it's measured.
const few_fences = 8

// On average, it cuts a triangle into about `effort` parts at most.
pub fn by_tiles(journal: Journal, mesh: Mesh, effort: F64) -> Volumes {
  Tiling {}.measure(changed_ground(journal, mesh, effort), mesh)
}

// Returns one patch with all the triangles that changed, or none if it would lack old or new ones.
fn changed_ground(journal: Journal, mesh: Mesh, effort: F64) -> Patch? {
  var gone = Set.of(journal.originals)
  var after = mesh.facets_since(journal).filter(now => not gone.swap_remove(now))
  before = gone.keys()
  if before.is_empty() or after.is_empty() { return none }

  // The ground is convex, so within both outlines the two lists cover the same part of the map. A
  // side of both can't cut either.
  (old_sides, new_sides) = (outline_of(before), outline_of(after))
  fences =
    old_sides.union(new_sides).keys().filter(side => old_sides.has(side) != new_sides.has(side))
  tile = Bounds.around(old_sides.map(side => side.from))
  after.retain(facet => overlaps(tile, facet))
  Patch { tile, before, after, fences, effort }
}

fn Tiling.measure(take self, take changed: Patch?, mesh: Mesh) -> Volumes {
  whole = changed else return @volumes
  if whole.would_lose_accuracy() { @left.push(whole) } else { _ = @add_patch(whole) }
  @volumes.add(by_pairs_within(@left, mesh))
  @volumes
}

// This is an area times a range of height, in cubic millimeters, and is about 1,100 m3. A float has
// 53 bits, so rounding that is off by at most 2^-13 mm3. README.md allows each pair of triangles
// 0.001 mm3, which is room for eight such errors.
const negligible_block = 1 << 40

// README.md also allows 10^-14 of the old ground's area times the change in height, which is about
// 90 roundings. If the new triangles have this many times that area, it's still room for five.
const max_area_ratio = 16

// Rounding errors are in proportion to the whole of each triangle that's cut, and the accuracy
// that's promised is in proportion to the old ground. So new triangles mustn't be far larger than
// that, unless their errors are negligible. Both limits are margins, which are tested and not
// proved.
fn Patch.would_lose_accuracy(self) -> Bool {
  var low = Int.max_value(), high = Int.min_value()
  for facets in [@before[..], @after[..]] {
    for facet in facets {
      for height in facet.heights { (low, high) = (min(low, height), max(high, height)) }
    }
  }

  large = @after.filter(facet => facet.double_area() * (high - low) > 2 * negligible_block)
  large.sum(facet => facet.double_area())
    > max_area_ratio * @before.sum(facet => facet.double_area())
}

// Measures what it can of the patch, and leaves the rest. Returns false if all of it is left.
fn Tiling.add_patch(edit self, take patch: Patch) -> Bool {
  if patch.before.is_empty() or patch.after.is_empty() { return true }

  is_worth_halving =
    patch.effort > 1.0 and min(patch.before.size, patch.after.size) > @few_triangles
  tiles = if is_worth_halving { patch.tile.halves() } else { [] }
  if (tiles.is_empty() or patch.fences.size <= few_fences)
      and patch.volumes_if_apart() is some(volumes) {
    @volumes.add(volumes)
    return true
  }

  earlier = @left.size
  var has_progress = false
  for half in patch.split(tiles) {
    if @add_patch(half) { has_progress = true }
  }

  // Pairs are quicker to measure whole than in parts.
  if not has_progress {
    @left.truncate(earlier)
    @left.push(patch)
  }

  has_progress
}

// A triangle that's in several of the tiles is cut, which uses up effort.
fn Patch.split(self, tiles: [Bounds]) -> List<Patch> {
  var parts = tiles.map(tile => @within(tile))
  growth = F64(parts.sum(part => part.size())) / F64(@size())
  for edit part in parts { part.effort /= growth }
  parts
}

fn Patch.size(self) -> Int { @before.size + @after.size }

fn Patch.within(self, tile: Bounds) -> Patch {
  Patch {
    tile,
    before: @before.filter(facet => overlaps(tile, facet)),
    after: @after.filter(facet => overlaps(tile, facet)),
    fences: @fences.filter(fence => tile.meets(Bounds.around([fence.from, fence.to]))),
    effort: @effort,
  }
}

// Returns none if the old ground and the new share a range of height.
fn Patch.volumes_if_apart(self) -> Volumes? {
  if level_between(@tile, @before, @after) is some(level) {
    return Volumes { cut: @parts_between(@before, level, @after) }
  }

  level = try level_between(@tile, @after, @before)
  Volumes { fill: @parts_between(@after, level, @before) }
}

// Neither volume is negative, so no digits cancel.
fn Patch.parts_between(self, uppers: [Facet], level: Int, lowers: [Facet]) -> i128 {
  fences = fences_around(@tile.corners()) + @fences
  uppers.sum(facet => parts_of(volumes_over(facet, part_within(facet, level, fences)).0))
    + lowers.sum(facet => parts_of(volumes_over(facet, part_within(facet, level, fences)).1))
}

// Returns the corners of what's within the fences, each with its height above the level.
fn part_within(facet: Facet, level: Int, fences: [Fence]) -> List<PrismCorner> {
  corners = List.filled_by(3, i => {
    PrismCorner { u: unit_corners[i].0, v: unit_corners[i].1, gap: F64(facet.heights[i] - level) }
  })

  fenced(facet, corners, fences)
}

// Returns a level that none of the first ground is below in the tile, and none of the second above.
// It goes through both lists together, so as to give up early.
fn level_between(tile: Bounds, uppers: [Facet], lowers: [Facet]) -> Int? {
  fences = fences_around(tile.corners())
  var floor = Int.max_value(), ceiling = Int.min_value()
  for i in 0..max(uppers.size, lowers.size) {
    if uppers.get(i) is some(upper) and upper.heights.any(height => height < floor) {
      floor = min(floor, height_range(upper, fences).0)
    }

    if lowers.get(i) is some(lower) and lower.heights.any(height => height > ceiling) {
      ceiling = max(ceiling, height_range(lower, fences).1)
    }

    if floor < ceiling { return none }
  }

  ceiling
}

// On a slope, much of a long triangle's range may be outside the fences. The extra millimeter
// allows for rounding.
fn height_range(facet: Facet, fences: [Fence]) -> (Int, Int) {
  [a, b, c] = facet.heights
  (bottom, top) = (min(a, min(b, c)), max(a, max(b, c)))
  heights = part_within(facet, 0, fences).map(corner => corner.gap)
  (least, most) = (heights.min() else F64(bottom), heights.max() else F64(top))
  (
    (least - 1.0).floor().to_int_clamped(bottom, top),
    (most + 1.0).ceil().to_int_clamped(bottom, top),
  )
}

// Each old triangle is looked up once, however many of the patches have it.
fn by_pairs_within(patches: [Patch], mesh: Mesh) -> Volumes {
  var tiles = Map<Facet, List<Bounds>>(), volumes = Volumes {}, finder = Finder {}
  for patch in patches {
    for was in patch.before { tiles.get_or_insert(was, []).push(patch.tile) }
  }

  for was in tiles.keys().sorted_by(facet => curve_key(facet.spots[0])) {
    present = mesh.facets_at(finder.triangles_over(was, mesh))
    for tile in tiles[was] {
      fences = fences_around(tile.corners()).filter(fence => fence.leans(was).any(lean => lean < 0))
      for now in present {
        if fences.is_empty() or overlaps(tile, now) { volumes.add(measure_pair(was, now, fences)) }
      }
    }
  }

  volumes
}

// Whether they have some area in common. If not, a side of one keeps them apart.
fn overlaps(tile: Bounds, facet: Facet) -> Bool {
  Bounds { low, high } = Bounds.around(facet.spots)
  tile.low.x < high.x
    and low.x < tile.high.x
    and tile.low.y < high.y
    and low.y < tile.high.y
    and [(0, 1), (1, 2), (2, 0)].all(((a, b)) => {
      tile.corners().any(corner => double_area(facet.spots[a], facet.spots[b], corner) > 0)
    })
}

fn outline_of(facets: [Facet]) -> Set<Fence> {
  Set.of(fences_around(hull.corners_of(facets.flat_map(facet => facet.spots))))
}
