// Exact tests on positions in the plane. Nothing here rounds, so the tests never contradict each
// other, however thin a triangle is.

part geometry_laws

import big

// 100,000 km, which holds any map grid, even with a zone number in front of the easting. It keeps
// an area times a height inside an i128.
pub const max_millimeters = 100_000_000_000

pub type Millimeters = Int where -max_millimeters <= it <= max_millimeters

// A position on the map. Spots are ordered by x and then by y, so the spots on one straight line
// are in order along it.
pub data Spot { x: Millimeters, y: Millimeters }

pub Spot is Ordered

// Along one line, this is in proportion to the true distance.
pub fn grid_distance(a: Spot, b: Spot) -> Int { (a.x - b.x).abs() + (a.y - b.y).abs() }

pub fn squared_distance(a: Spot, b: Spot) -> i128 {
  (east, north) = (i128(b.x - a.x), i128(b.y - a.y))
  east * east + north * north
}

// Twice the area of the triangle, which is positive if c is to the left of the line from a to b.
pub inline fn double_area(a: Spot, b: Spot, c: Spot) -> i128 {
  i128(b.x - a.x) * i128(c.y - a.y) - i128(b.y - a.y) * i128(c.x - a.x)
}

// Three corners make a frame around every possible survey, so that a point is always inside some
// triangle, and an empty survey or one straight row of points is no special case.
pub type Corner = Int where 0 <= it < 3

// A circle through three spots has a radius under 2^114, so none reaches a corner that's 2^120
// away. The frame therefore never changes which triangles the surveyed points make.
const frame_bits = 120
const corner_directions = [(-1, -1), (1, -1), (0, 1)]

pub type Site = at(Spot) | corner(Corner)

// Returns 1 if c is to the left of the line from a to b, -1 if it's to the right, and 0 if on it.
pub inline fn side(a: Site, b: Site, c: Site) -> Int {
  claim result == turn(a, b, c)

  if a is :at(p) and b is :at(q) and c is :at(r) { return Int(double_area(p, q, r).sign()) }
  frame_side(a, b, c)
}

// Tests with one corner are common along the outline, so they don't go through wide integers.
fn frame_side(a: Site, b: Site, c: Site) -> Int {
  claim result == sign_of(exact_area(a, b, c))

  match (a, b, c) {
    (:at(p), :at(q), :corner(corner)) => corner_side(p, q, corner)
    (:at(q), :corner(corner), :at(p)) => corner_side(p, q, corner)
    (:corner(corner), :at(p), :at(q)) => corner_side(p, q, corner)
    else => wide_side(a, b, c)
  }
}

// A corner is so far away that its direction decides, unless the line is parallel to that.
fn corner_side(a: Spot, b: Spot, corner: Corner) -> Int {
  claim result == sign_of(exact_area(:at(a), :at(b), :corner(corner)))

  (x, y) = corner_directions[corner]
  turn = (b.x - a.x) * y - (b.y - a.y) * x
  if turn != 0 { turn.sign() } else { Int(double_area(a, b, Spot { x: 0, y: 0 }).sign()) }
}

// Returns whether d is inside the circle through a, b and c, which are counterclockwise.
//
// Four points of a grid often lie on one circle. Such a tie is settled as if the greatest of the
// spots were moved very slightly outward, so that the same points always give the same triangles.
pub fn is_in_circle(a: Site, b: Site, c: Site, d: Site) -> Bool {
  claim if depth(a, b, c, d) != 0 { result == (depth(a, b, c, d) > 0) }

  if a is :at(p) and b is :at(q) and c is :at(r) and d is :at(s) {
    sign = circle_side(p, q, r, s)
    return if sign == 0 { is_inside_on_tie(p, q, r, s) } else { sign > 0 }
  }

  frame_circle_side(a, b, c, d) > 0
}

// Swapping two sites changes the sign.
fn frame_circle_side(a: Site, b: Site, c: Site, d: Site) -> Int {
  claim result == sign_of(exact_depth(a, b, c, d))

  match (a, b, c, d) {
    (:at(p), :at(q), :corner(corner), :at(r)) => corner_circle_side(p, q, corner, r)
    (:at(q), :corner(corner), :at(p), :at(r)) => corner_circle_side(p, q, corner, r)
    (:corner(corner), :at(p), :at(q), :at(r)) => corner_circle_side(p, q, corner, r)
    (:at(p), :at(q), :at(r), :corner(corner)) => -corner_circle_side(p, q, corner, r)
    else => wide_circle_side(a, b, c, d)
  }
}

// Near the spots, a circle through a, b and a corner holds one side of the line through a and b,
// and the part of that line which is between them.
fn corner_circle_side(a: Spot, b: Spot, corner: Corner, d: Spot) -> Int {
  claim result == sign_of(exact_depth(:at(a), :at(b), :corner(corner), :at(d)))

  proof depth_with_corner(a, b, corner, d)
  area = double_area(a, b, d)
  if area != 0 { return Int(area.sign()) }
  betweenness = i128(d.x - a.x) * i128(b.x - d.x) + i128(d.y - a.y) * i128(b.y - d.y)
  Int(betweenness.sign()) * corner_side(a, b, corner)
}

fn is_inside_on_tie(a: Spot, b: Spot, c: Spot, d: Spot) -> Bool {
  if d > a and d > b and d > c { return false }
  if a > b and a > c { return double_area(d, b, c) > 0 }
  if b > c { double_area(a, d, c) > 0 } else { double_area(a, b, d) > 0 }
}

// About 1,000 km. The circle test fits in an i128 for spots that are no further apart than this.
const max_narrow_offset = 1 << 30

// Returns 1 if d is inside the circle through a, b and c, -1 if it's outside, and 0 if on it.
fn circle_side(a: Spot, b: Spot, c: Spot, d: Spot) -> Int {
  claim result == sign_of(exact_depth(:at(a), :at(b), :at(c), :at(d)))

  if not (is_near(a, d) and is_near(b, d) and is_near(c, d)) {
    return wide_circle_side(:at(a), :at(b), :at(c), :at(d))
  }

  (ax, ay) = (a.x - d.x, a.y - d.y)
  (bx, by) = (b.x - d.x, b.y - d.y)
  (cx, cy) = (c.x - d.x, c.y - d.y)
  determinant = i128(ax * ax + ay * ay) * i128(bx * cy - by * cx)
    + i128(bx * bx + by * by) * i128(cx * ay - cy * ax)
    + i128(cx * cx + cy * cy) * i128(ax * by - ay * bx)
  Int(determinant.sign())
}

inline fn is_near(a: Spot, b: Spot) -> Bool {
  (a.x - b.x).abs() <= max_narrow_offset and (a.y - b.y).abs() <= max_narrow_offset
}

// The same tests in integers of any size, for two or more corners and for spots that are far apart.
type Wide { x: big.Integer, y: big.Integer }

fn widen(site: Site) -> Wide {
  claim result.x.value() == x_of(site) and result.y.value() == y_of(site)

  match site {
    :at(spot) => Wide { x: big.Integer.from_int(spot.x), y: big.Integer.from_int(spot.y) }
    :corner(corner) => {
      (x, y) = corner_directions[corner]
      Wide {
        x: big.Integer.from_int(x).shl(frame_bits),
        y: big.Integer.from_int(y).shl(frame_bits),
      }
    }
  }
}

fn Wide.minus(self, other: Wide) -> Wide {
  claim result.x.value() == @x.value() - other.x.value()
  claim result.y.value() == @y.value() - other.y.value()

  Wide { x: @x.sub(other.x), y: @y.sub(other.y) }
}

fn Wide.cross(self, other: Wide) -> big.Integer {
  claim result.value() == @x.value() * other.y.value() - @y.value() * other.x.value()

  @x.mul(other.y).sub(@y.mul(other.x))
}

fn Wide.squared(self) -> big.Integer {
  claim result.value() == @x.value() * @x.value() + @y.value() * @y.value()

  @x.mul(@x).add(@y.mul(@y))
}

fn wide_side(a: Site, b: Site, c: Site) -> Int {
  claim result == sign_of(exact_area(a, b, c))

  origin = widen(a)
  widen(b).minus(origin).cross(widen(c).minus(origin)).sign()
}

fn wide_circle_side(a: Site, b: Site, c: Site, d: Site) -> Int {
  claim result == sign_of(exact_depth(a, b, c, d))

  origin = widen(d)
  wide_depth(widen(a).minus(origin), widen(b).minus(origin), widen(c).minus(origin)).sign()
}

fn wide_depth(p: Wide, q: Wide, r: Wide) -> big.Integer {
  claim result.value()
    == depth_of_origin(p.x.value(), p.y.value(), q.x.value(), q.y.value(), r.x.value(), r.y.value())

  first = p.squared().mul(q.cross(r))
  second = q.squared().mul(r.cross(p))
  third = r.squared().mul(p.cross(q))
  first.add(second).add(third)
}
