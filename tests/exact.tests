// What the queries have to answer, in exact fractions. It calls nothing in the library.

import big { Integer }
import ../pit { Point, Triangle }
import ./model { Xy, holds, is_on_segment, turn, xy }

// The bottom is positive. Fractions aren't reduced, so only `minus` can compare two.
pub type Fraction { top: Integer, bottom: Integer }

pub fn ratio(top: i128, bottom: i128 = 1) -> Fraction {
  Fraction { top: Integer.from_i128(top * bottom.sign()), bottom: Integer.from_i128(bottom.abs()) }
}

pub fn Fraction.plus(self, other: Fraction) -> Fraction {
  top = @top.mul(other.bottom).add(other.top.mul(@bottom))
  Fraction { top, bottom: @bottom.mul(other.bottom) }
}

pub fn Fraction.minus(self, other: Fraction) -> Fraction { @plus(other.times(ratio(-1))) }

pub fn Fraction.times(self, other: Fraction) -> Fraction {
  Fraction { top: @top.mul(other.top), bottom: @bottom.mul(other.bottom) }
}

pub fn Fraction.sign(self) -> Int { @top.sign() }

pub fn Fraction.floor(self) -> Int {
  @top.div_rem_floor(@bottom)?.quotient.to_int() else panic("a test's fraction fits in an Int")
}

pub fn Fraction.ceiling(self) -> Int { -@times(ratio(-1)).floor() }

pub fn Fraction.rounded(self) -> F64 {
  @top.divide_to_float(@bottom) else panic("a test's fraction fits in a float")
}

pub fn Fraction.is_whole(self) -> Bool {
  @top.div_rem_floor(@bottom) is some(division) and division.remainder.is_zero()
}

pub data Mark { x: Fraction, y: Fraction, z: Fraction }

fn part_way(from: Int, to: Int, share: Fraction) -> Fraction {
  ratio(from).plus(share.times(ratio(to - from)))
}

pub fn mark_between(p: Point, q: Point, share: Fraction) -> Mark {
  Mark { x: part_way(p.x, q.x, share), y: part_way(p.y, q.y, share), z: part_way(p.z, q.z, share) }
}

fn sides(t: Triangle) -> [(Point, Point); 3] { [(t.a, t.b), (t.b, t.c), (t.c, t.a)] }

// Starts at one corner of a triangle that holds the place, and follows the slopes of its plane.
pub fn height(triangles: [Triangle], place: Xy) -> Fraction? {
  Triangle { a, b, c } = try triangles.first_where(t => holds(t, place))
  area = turn(xy(a), xy(b), xy(c))
  east_slope = ratio(turn((a.z, a.y), (b.z, b.y), (c.z, c.y)), area)
  north_slope = ratio(turn((a.x, a.z), (b.x, b.z), (c.x, c.z)), area)
  rise = east_slope.times(ratio(place.0 - a.x)).plus(north_slope.times(ratio(place.1 - a.y)))
  ratio(a.z).plus(rise)
}

// The line's ends, the points that it passes and the edges that it crosses, in order.
pub fn stations(triangles: [Triangle], from: Xy, to: Xy) -> List<Mark> {
  edges = Set.of(triangles.flat_map(t => sides(t).map(((p, q)) => {
    if xy(p) < xy(q) { (p, q) } else { (q, p) }
  }))).keys()

  var marks = List<Mark>()
  for place in Set.of(edges.flat_map(((p, q)) => [xy(p), xy(q)]) + [from, to]) {
    if is_on_segment(from, to, place) and height(triangles, place) is some(z) {
      marks.push(Mark { x: ratio(place.0), y: ratio(place.1), z })
    }
  }

  for (p, q) in edges {
    if model.segments_cross((from, to), (xy(p), xy(q))) {
      (start, end) = (turn(from, to, xy(p)), turn(from, to, xy(q)))
      marks.push(mark_between(p, q, ratio(start, start - end)))
    }
  }

  marks.sort_with((a, b) => {
    east = b.x.minus(a.x).times(ratio(to.0 - from.0))
    east.plus(b.y.minus(a.y).times(ratio(to.1 - from.1))).top.sign() > 0
  })

  marks
}

pub fn distance(from: Xy, mark: Mark) -> F64 {
  (east, north) = (mark.x.minus(ratio(from.0)), mark.y.minus(ratio(from.1)))
  east.times(east).plus(north.times(north)).rounded().sqrt()
}

fn mark_at_level(p: Point, q: Point, level: Int) -> Mark {
  mark_between(p, q, ratio(level - p.z, q.z - p.z))
}

// Going counterclockwise around a triangle, a piece runs from where its sides go below the level to
// where they come back. It has no length if only a corner reaches the level.
pub fn contour_pieces(triangles: [Triangle], level: Int) -> List<(Mark, Mark)> {
  triangles.filter_map(triangle => {
    (p, q) = try sides(triangle).first_where(((a, b)) => a.z >= level and b.z < level)
    (r, s) = try sides(triangle).first_where(((a, b)) => a.z < level and b.z >= level)
    (mark_at_level(p, q, level), mark_at_level(r, s, level))
  })
}

// Where the outline goes through the level, which is the only place that a contour may end.
pub fn contour_ends(triangles: [Triangle], level: Int) -> List<Mark> {
  edges = triangles.flat_map(triangle => sides(triangle).map(side => side))
  ends = edges.filter(((p, q)) => (p.z >= level) != (q.z >= level) and not edges.has((q, p)))
  ends.map(((p, q)) => mark_at_level(p, q, level))
}

// Cuts away the part of the triangle that's below the level, and adds up a fan of prisms.
pub fn volume_above(triangle: Triangle, level: Int) -> Fraction {
  var marks = List<Mark>(), total = ratio(0)
  for (p, q) in sides(triangle) {
    if p.z >= level { marks.push(mark_between(p, q, ratio(0))) }
    if (p.z >= level) != (q.z >= level) { marks.push(mark_at_level(p, q, level)) }
  }

  for i in 2..marks.size {
    (a, b, c) = (marks[0], marks[i - 1], marks[i])
    area = b.x.minus(a.x).times(c.y.minus(a.y)).minus(b.y.minus(a.y).times(c.x.minus(a.x)))
    depth = a.z.plus(b.z).plus(c.z).minus(ratio(3 * level))
    total = total.plus(area.times(depth).times(ratio(1, 6)))
  }

  total
}
