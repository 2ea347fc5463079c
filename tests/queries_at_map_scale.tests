// Compares each query with exact fractions, on edited surfaces at real coordinates and heights.

import ../core/contours { ContourPoint }
import ../pit { Triangle, max_millimeters }
import ./exact { Fraction, Mark }
import ./helpers { at }
import ./model { Xy, corners }
import ./terrain { Kind }
import ./trial { Trial, Width, edited_trial }

// A few units in the last place of a float, as a share of its size.
const rounding = 1e-15

// `scale` is the size of the numbers that the answer is made from, if those may be larger.
fn is_rounded(found: F64, exact: F64, scale: Int = 1) -> Bool {
  (found - exact).abs() <= rounding * max(exact.abs(), F64(scale))
}

fn is_height(found: F64, exact: Fraction) -> Bool {
  if exact.is_whole() { found == exact.rounded() } else { is_rounded(found, exact.rounded()) }
}

// A corner, the middle of a side or any place in a triangle, or a millimeter from one of those.
fn Trial.some_place(edit self, triangles: [Triangle]) -> Xy {
  var ends = corners(triangles[@rng.below(triangles.size)])
  @rng.shuffle(edit ends)
  weights = match @rng.below(3) {
    0 => [1, 0, 0]
    1 => [1, 1, 0]
    else => [@rng.between(1, 1000), @rng.below(1000), @rng.below(1000)]
  }

  x = (weights[0] * ends[0].0 + weights[1] * ends[1].0 + weights[2] * ends[2].0) / weights.sum()
  y = (weights[0] * ends[0].1 + weights[1] * ends[1].1 + weights[2] * ends[2].1) / weights.sum()
  if @rng.chance(0.5) { (x, y) } else { (@nudged(x), @nudged(y)) }
}

fn Trial.nudged(edit self, n: Int) -> Int {
  (n + @rng.between(-1, 1)).clamp(-max_millimeters, max_millimeters)
}

// One place in four is any cell, and so may be far outside the outline.
fn Trial.some_end(edit self, triangles: [Triangle]) -> Xy {
  if @rng.chance(0.75) { return @some_place(triangles) }
  @terrain.place(@rng.below(@width), @rng.below(@width))
}

// Two levels at or next to a surveyed height, and two anywhere between the lowest and the highest.
fn Trial.some_levels(edit self) -> List<Int> {
  heights = @terrain.heights
  near = List.filled_by(2, _ => @nudged(heights[@rng.below(7)]))
  Set.of(near + List.filled_by(2, _ => @rng.between(heights[0], heights[6]))).keys()
}

test "a height is the exact one, rounded" (seed: Int, width: Width) {
  set_time_limit(120s)
  var trial = edited_trial(seed, width, each(Kind.all))
  triangles = trial.surface.triangles()
  if triangles.is_empty() { return }

  for _ in 0..40 {
    (x, y) = trial.some_end(triangles)
    found = trial.surface.height_at(at(x, y))
    if exact.height(triangles, (x, y)) is some(z) {
      expect found is some(height) and is_height(height, z)
    } else {
      expect found is none
    }
  }
}

test "a cross section has the exact stations, rounded" (seed: Int, width: Width) {
  set_time_limit(120s)
  var trial = edited_trial(seed, width, each(Kind.all))
  triangles = trial.surface.triangles()
  if triangles.is_empty() { return }

  for _ in 0..6 {
    (from, to) = (trial.some_end(triangles), trial.some_end(triangles))
    found = trial.surface.cross_section(at(from.0, from.1), at(to.0, to.1))
    expected = exact.stations(triangles, from, to)
    expect found.size == expected.size
    for i, station in found {
      mark = expected[i]
      expect is_rounded(station.x, mark.x.rounded(), from.0.abs() + 1)
      expect is_rounded(station.y, mark.y.rounded(), from.1.abs() + 1)
      expect is_rounded(station.distance, exact.distance(from, mark))
      expect is_height(station.z, mark.z)
      expect i == 0 or found[i - 1].distance <= station.distance
    }
  }
}

fn rounded(mark: Mark) -> ContourPoint { ContourPoint { x: mark.x.rounded(), y: mark.y.rounded() } }

// How far apart two points are, as a share of their coordinates.
fn gap(p: ContourPoint, q: ContourPoint) -> F64 {
  max((p.x - q.x).abs() / max(q.x.abs(), 1.0), (p.y - q.y).abs() / max(q.y.abs(), 1.0))
}

test "contours have the exact pieces, rounded and joined up" (seed: Int, width: Width) {
  set_time_limit(120s)
  var trial = edited_trial(seed, width, each(Kind.all))
  (triangles, levels) = (trial.surface.triangles(), trial.some_levels())
  contours = trial.surface.contours(levels)
  expect trial.rebuilt(p => p).contours(levels) == contours
  expect contours.all(contour => levels.has(contour.level))

  for level in levels {
    var pieces = exact.contour_pieces(triangles, level).map(((p, q)) => (rounded(p), rounded(q)))
    ends = exact.contour_ends(triangles, level).map(mark => rounded(mark))
    for contour in contours.filter(contour => contour.level == level) {
      (first, last) = (contour.points[0], contour.points[contour.points.size - 1])
      expect first == last or [first, last].all(p => ends.any(end => gap(p, end) <= rounding))
      for i in 1..contour.points.size {
        (from, to) = (contour.points[i - 1], contour.points[i])
        nearest = pieces.find_min_by(((p, q)) => max(gap(from, p), gap(to, q)))
        (p, q) = pieces.remove(nearest else panic("a contour has more pieces than the model"))
        expect gap(from, p) <= rounding and gap(to, q) <= rounding
      }
    }

    // A piece is left out only if its ends round to one point.
    expect pieces.all(((p, q)) => gap(p, q) <= rounding)
  }
}

test "a volume is the exact one, rounded" (seed: Int, width: Width) {
  set_time_limit(120s)
  var trial = edited_trial(seed, width, each(Kind.all))
  (triangles, rebuilt) = (trial.surface.triangles(), trial.rebuilt(p => p))
  for level in trial.some_levels() {
    found = trial.surface.volume_above(level)
    expected = triangles.sum(triangle => exact.volume_above(triangle, level).rounded())

    // Each triangle may be off by a thousandth of a cubic millimeter, and this sum rounds each too.
    expect (found - expected).abs() <= F64(triangles.size) * (0.001 + expected * rounding)
    expect rebuilt.volume_above(level) == found
  }
}
