// A slow and obvious account of what a surface has to be, written from SPEC.md. It calls nothing in
// the library. What it says of triangles and crossings is exact at any coordinates, but its queries
// are in floats, and are only for small ones.

import big
import ../pit { Breakline, Point, Triangle }

pub type Xy = (Int, Int)

pub data Model {
  heights: Map<Xy, Int> = Map(),
  breaklines: Map<Int, List<Xy>> = Map(),
  accepted_count: Int = 0,
}

pub fn xy(point: Point) -> Xy { (point.x, point.y) }

// Twice the triangle's area, which is positive if it's counterclockwise.
pub fn turn(a: Xy, b: Xy, c: Xy) -> i128 {
  i128(b.0 - a.0) * (c.1 - a.1) - i128(b.1 - a.1) * (c.0 - a.0)
}

pub fn is_on_segment(a: Xy, b: Xy, p: Xy) -> Bool {
  turn(a, b, p) == 0 and i128(a.0 - p.0) * (b.0 - p.0) + i128(a.1 - p.1) * (b.1 - p.1) <= 0
}

pub fn corners(triangle: Triangle) -> [Xy; 3] { [xy(triangle.a), xy(triangle.b), xy(triangle.c)] }

fn sides(triangle: Triangle) -> [(Xy, Xy); 3] {
  [a, b, c] = corners(triangle)
  [(a, b), (b, c), (c, a)]
}

pub fn holds(triangle: Triangle, p: Xy) -> Bool {
  sides(triangle).all(((a, b)) => turn(a, b, p) >= 0)
}

// Whether a side of the first triangle has all of the second outside it.
pub fn shuts_out(first: Triangle, second: Triangle) -> Bool {
  sides(first).any(((a, b)) => corners(second).all(p => turn(a, b, p) <= 0))
}

fn is_in_circumcircle(triangle: Triangle, p: Xy) -> Bool {
  [a, b, c] = corners(triangle)
  plane = lift(a, turn(p, b, c)).add(lift(b, turn(a, p, c))).add(lift(c, turn(a, b, p)))
  lift(p, turn(a, b, c)).compare(plane) < 0
}

fn lift(p: Xy, weight: i128) -> big.Integer {
  big.Integer.from_i128(i128(p.0) * p.0 + i128(p.1) * p.1).mul(big.Integer.from_i128(weight))
}

// A side of the outline has no point on its right, and none in line with it beyond its ends.
pub fn Model.outline(self) -> List<(Xy, Xy)> {
  places = @heights.keys()
  places.flat_map(a => {
    ends =
      places.filter(b => a != b and places.all(p => turn(a, b, p) > 0 or is_on_segment(a, b, p)))
    ends.map(b => (a, b))
  })
}

pub fn Model.points(self) -> List<Point> { @heights.map(((x, y), z) => Point { x, y, z }) }

pub fn Model.listing(self) -> List<Breakline> {
  lines = @breaklines.map((id, line) => {
    var points = line.map(((x, y)) => Point { x, y, z: @heights[(x, y)] })
    points.dedup()
    Breakline { id, points }
  })

  lines.sorted_by(line => line.id)
}

pub fn Model.is_listed(self, place: Xy) -> Bool { @breaklines.any((_, line) => line.has(place)) }

pub fn Model.add_points(edit self, points: [Point]) {
  for point in points { @heights[xy(point)] = point.z }
}

// Triangles of surveyed points that don't overlap, and have the outline's area, must cover it.
pub fn Model.expect_covered_by(self, triangles: [Triangle]) {
  expect triangles.sum(t => turn(xy(t.a), xy(t.b), xy(t.c)))
    == @outline().sum(((a, b)) => turn((0, 0), a, b))

  for index, triangle in triangles {
    expect turn(xy(triangle.a), xy(triangle.b), xy(triangle.c)) > 0
    expect [triangle.a, triangle.b, triangle.c].all(point => @heights.get(xy(point)) == point.z)
    expect @heights.count((place, _) => holds(triangle, place)) == 3
    expect triangles[..index].all(other => shuts_out(triangle, other) or shuts_out(other, triangle))
  }
}

fn Model.breakline_segments(self) -> List<(Xy, Xy)> {
  @breaklines.values().flat_map(line => segments(line)).filter(((a, b)) => a != b)
}

// A segment misses the inside of a triangle if its own line, or one of the sides, keeps them apart.
pub fn Model.expect_breaklines_kept(self, triangles: [Triangle]) {
  for (a, b) in @breakline_segments() {
    for triangle in triangles {
      expect corners(triangle).all(p => turn(a, b, p) >= 0)
        or corners(triangle).all(p => turn(a, b, p) <= 0)
        or sides(triangle).any(((p, q)) => turn(p, q, a) <= 0 and turn(p, q, b) <= 0)
    }
  }
}

// No triangle has a corner of its neighbor inside its circle, unless a breakline is between them.
pub fn Model.expect_delaunay(self, triangles: [Triangle]) {
  fixed = @breakline_segments()
  for triangle in triangles {
    for (p, q) in sides(triangle) {
      if fixed.any(((a, b)) => is_on_segment(a, b, p) and is_on_segment(a, b, q)) { continue }
      neighbor = triangles.first_where(other => sides(other).has((q, p))) else continue
      expect corners(neighbor).all(corner => not is_in_circumcircle(triangle, corner))
    }
  }
}

// The height of the plane of a triangle that holds p. Points in one row have no triangles, and the
// ground then runs straight from each to the next.
pub fn Model.height_at(self, triangles: [Triangle], p: Xy) -> F64? {
  if triangles.first_where(t => holds(t, p)) is some(triangle) {
    return plane_height(triangle, F64(p.0), F64(p.1))
  }

  if @heights.get(p) is some(z) { return F64(z) }
  if not triangles.is_empty() { return none }
  row = @heights.keys().sorted()
  for i in 1..row.size {
    (a, b) = (row[i - 1], row[i])
    if is_on_segment(a, b, p) {
      return F64(@heights[a]) + F64(@heights[b] - @heights[a]) * distance(a, p) / distance(a, b)
    }
  }

  none
}

pub fn distance(a: Xy, b: Xy) -> F64 { F64(a.0 - b.0).hypot(F64(a.1 - b.1)) }

pub fn plane_height(triangle: Triangle, x: F64, y: F64) -> F64 {
  Triangle { a, b, c } = triangle
  area = F64(turn(xy(a), xy(b), xy(c)))
  east_slope = F64((b.z - a.z) * (c.y - a.y) - (c.z - a.z) * (b.y - a.y)) / area
  north_slope = F64((c.z - a.z) * (b.x - a.x) - (b.z - a.z) * (c.x - a.x)) / area
  F64(a.z) + east_slope * (x - F64(a.x)) + north_slope * (y - F64(a.y))
}

pub fn segments(line: [Xy]) -> List<(Xy, Xy)> {
  List.filled_by(max(line.size - 1, 0), i => (line[i], line[i + 1]))
}

// Whether the segments meet at a single position that's at an end of neither.
pub fn segments_cross(first: (Xy, Xy), second: (Xy, Xy)) -> Bool {
  ((a, b), (c, d)) = (first, second)
  turn(a, b, c).sign() * turn(a, b, d).sign() < 0
    and turn(c, d, a).sign() * turn(c, d, b).sign() < 0
}

// One time that a line goes through a place, with its stops before and after it.
type Visit { before: Xy, place: Xy, after: Xy }

// The line stops at each of these places that it goes through. Its ends aren't visits, but a ring's
// first point is.
fn visits(line: [Xy], places: [Xy]) -> List<Visit> {
  var stops: List<Xy> = [line[0]]
  for (a, b) in segments(line) {
    passed = places.filter(p => p != a and is_on_segment(a, b, p))
    stops.append(passed.sorted_by(p => (p.0 - a.0).abs() + (p.1 - a.1).abs()))
  }

  if stops.size > 1 and is_ring(stops) { stops.push(stops[1]) }
  List.filled_by(max(stops.size - 2, 0), i => Visit {
    before: stops[i],
    place: stops[i + 1],
    after: stops[i + 2],
  })
}

pub fn is_ring(line: [Xy]) -> Bool { line.last() == line.first() }

// Tries each way to put the second line after or before the first, in the order that ties go.
pub fn joined(first: [Xy], second: [Xy]) -> List<Xy> {
  (ours, theirs, turned) = (copy first, copy second, second.reversed())
  ways = [(ours, theirs), (ours, turned), (turned, ours), (theirs, ours)]
  (front, back) = ways.min_by(((a, b)) => {
    (p, q) = (a[a.size - 1], b[0])
    i128(p.0 - q.0) * (p.0 - q.0) + i128(p.1 - q.1) * (p.1 - q.1)
  }) else never

  front + back
}

// Whether p comes before q, going counterclockwise around the center from just past due south.
fn has_lower_bearing(center: Xy, p: Xy, q: Xy) -> Bool {
  if (p > center) == (q > center) { turn(center, p, q) > 0 } else { p > center }
}

pub fn lines_cross(first: [Xy], second: [Xy]) -> Bool {
  segments(first).any(a => segments(second).any(b => segments_cross(a, b)))
    or cross_at_a_place(first, second)
    or cross_along_a_stretch(first, second)
    or cross_along_a_stretch(first, second.reversed())
}

fn cross_at_a_place(first: [Xy], second: [Xy]) -> Bool {
  places = Set.of(first + second).keys()
  others = visits(second, places)
  visits(first, places).any(one => {
    others.filter(other => other.place == one.place).any(other => {
      ends = [one.before, one.after, other.before, other.after]
      bearings = ends.map(end => ends.count(p => has_lower_bearing(one.place, p, end)))
      (low, high) = (min(bearings[0], bearings[1]), max(bearings[0], bearings[1]))
      (near, far) = (min(bearings[2], bearings[3]), max(bearings[2], bearings[3]))
      low < near < high < far or near < low < far < high
    })
  })
}

// This only looks at stretches that both lines run in the same direction.
fn cross_along_a_stretch(first: [Xy], second: [Xy]) -> Bool {
  places = Set.of(first + second).keys()
  (ours, theirs) = (visits(first, places), visits(second, places))
  for i, one in ours {
    for j, other in theirs {
      if one.place != other.place or one.before == other.before or one.after != other.after {
        continue
      }

      // The lines join here. If one ends before they part, or turns back, there's no last pair.
      for step in 0..=ours.size * theirs.size {
        last = onward(ours, i + step, is_ring(first)) else break
        other_last = onward(theirs, j + step, is_ring(second)) else break
        if last.after == other_last.after { continue }
        if other.has_on_left(one.before) != other_last.has_on_left(last.after) { return true }
        break
      }
    }
  }

  false
}

// Returns none if the line has ended by this visit, or turns straight back there.
fn onward(route: [Visit], index: Int, goes_around: Bool) -> Visit? {
  visit = try route.get(if goes_around { index % route.size } else { index })
  if visit.before == visit.after { none } else { visit }
}

// The inside of a bend is beside both of its legs, and the outside is beside either.
fn Visit.has_on_left(self, p: Xy) -> Bool {
  (coming, going) = (turn(@before, @place, p) > 0, turn(@place, @after, p) > 0)
  if turn(@before, @place, @after) > 0 { coming and going } else { coming or going }
}

// The height at a position that's been rounded, and so may be a hair outside its triangle.
pub fn height_near(triangles: [Triangle], x: F64, y: F64) -> F64? {
  triangle = try triangles.first_where(t => {
    sides(t)
      .all(((a, b)) => F64(b.0 - a.0) * (y - F64(a.1)) - F64(b.1 - a.1) * (x - F64(a.0)) > -1e-12)
  })

  plane_height(triangle, x, y)
}

pub data Mark { x: F64, y: F64, z: F64 }

// Cuts away the part of a triangle that's below a level, and returns the corners of what's left.
pub fn part_above(triangle: Triangle, level: Int) -> List<Mark> {
  Triangle { a, b, c } = triangle
  var marks = List<Mark>()
  for (p, q) in [(a, b), (b, c), (c, a)] {
    if p.z >= level { marks.push(Mark { x: F64(p.x), y: F64(p.y), z: F64(p.z) }) }
    if (p.z >= level) != (q.z >= level) {
      share = F64(level - p.z) / F64(q.z - p.z)
      (x, y) = (F64(p.x) + share * F64(q.x - p.x), F64(p.y) + share * F64(q.y - p.y))
      marks.push(Mark { x, y, z: F64(level) })
    }
  }

  marks
}

// The pieces of the line between the ground that's below a level and the rest, with the rest on
// their left.
pub fn contour_pieces(triangles: [Triangle], level: Int) -> List<(Mark, Mark)> {
  triangles.filter(t => min(t.a.z, min(t.b.z, t.c.z)) < level).flat_map(triangle => {
    marks = part_above(triangle, level)
    around = List.filled_by(marks.size, i => (marks[i], marks[(i + 1) % marks.size]))
    pieces = around.filter(((p, q)) => p.z == F64(level) and q.z == F64(level) and p != q)

    // A side that's at the level is cut down to a line that goes there and back.
    if marks.all(mark => mark.z == F64(level)) {
      pieces.filter(((p, q)) => plane_height(triangle, p.x - q.y + p.y, p.y + q.x - p.x) > p.z)
    } else {
      pieces
    }
  })
}

// Splits each part that's above the level into triangles, and adds their areas times mean heights.
pub fn volume_above(triangles: [Triangle], level: Int) -> F64 {
  var total = 0.0
  for triangle in triangles {
    marks = part_above(triangle, level)
    for i in 2..marks.size {
      (a, b, c) = (marks[0], marks[i - 1], marks[i])
      area = ((b.x - a.x) * (c.y - a.y) - (b.y - a.y) * (c.x - a.x)) / 2.0
      total += area * ((a.z + b.z + c.z) / 3.0 - F64(level))
    }
  }

  total
}
