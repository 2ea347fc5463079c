// The facts of plane geometry that the mesh's proofs use. They're stated in signs, so that those
// proofs need no algebra. None of this is built.

part circles

import ../geometry {
  Corner, Site, Spot, depth, exact_area, exact_depth, max_millimeters, reach, sign_of, turn, x_of,
  y_of,
}

// Any position whose coordinates are fractions, such as one where two lines cross.
pub spec data Probe { x: Int, y: Int, divisor: Int } where divisor > 0

pub spec fn probe_at(site: Site) -> Probe { Probe { x: x_of(site), y: y_of(site), divisor: 1 } }

// 1 if the probe is to the left of the line from a to b, -1 if it's to the right, and 0 if on it.
pub spec fn lean(a: Site, b: Site, q: Probe) -> Int {
  opaque

  claim -1 <= result <= 1

  sign_of(area_to(a, b, q))
}

// 1 if the site comes after the probe, in order of x and then of y, -1 if before, and 0 if it's
// there.
pub spec fn order(a: Site, q: Probe) -> Int {
  opaque

  claim -1 <= result <= 1

  first_sign(east_of(a, q), north_of(a, q))
}

// The same, for two sites.
pub spec fn compare(a: Site, b: Site) -> Int {
  opaque

  claim -1 <= result <= 1

  first_sign(x_of(a) - x_of(b), y_of(a) - y_of(b))
}

pub spec fn is_inside(a: Site, b: Site, c: Site, q: Probe) -> Bool {
  lean(a, b, q) > 0 and lean(b, c, q) > 0 and lean(c, a, q) > 0
}

// Between a and b, or at one of them.
pub spec fn is_on(a: Site, b: Site, q: Probe) -> Bool {
  lean(a, b, q) == 0 and (order(a, q) != order(b, q) or order(a, q) == 0)
}

spec fn first_sign(x: Int, y: Int) -> Int {
  if x != 0 { sign_of(x) } else { sign_of(y) }
}

spec fn east_of(a: Site, q: Probe) -> Int { x_of(a) * q.divisor - q.x }
spec fn north_of(a: Site, q: Probe) -> Int { y_of(a) * q.divisor - q.y }

spec fn area_to(a: Site, b: Site, q: Probe) -> Int {
  (y_of(b) - y_of(a)) * east_of(a, q) - (x_of(b) - x_of(a)) * north_of(a, q)
}

// The sign of a product, given the signs of its factors.
pub spec fn times(s: Int, t: Int) -> Int {
  if s == 0 { 0 } else if s > 0 { t } else { -t }
}

// Whether numbers with the first three signs can add up to one with the last.
pub spec fn can_add(r: Int, s: Int, t: Int, total: Int) -> Bool {
  has_plus = r > 0 or s > 0 or t > 0 or total < 0
  has_minus = r < 0 or s < 0 or t < 0 or total > 0
  has_plus == has_minus
}

proof fn sign_of_product(m: Int, n: Int) { claim sign_of(m * n) == times(sign_of(m), sign_of(n)) }

pub proof fn turn_symmetries(a: Site, b: Site, c: Site) {
  claim turn(b, c, a) == turn(a, b, c) and turn(c, a, b) == turn(a, b, c)
  claim turn(b, a, c) == -turn(a, b, c) and turn(a, c, b) == -turn(a, b, c)
  claim turn(c, b, a) == -turn(a, b, c)
  claim if a == b or b == c or c == a { turn(a, b, c) == 0 }
}

pub proof fn pair_symmetries(a: Site, b: Site, q: Probe) {
  claim lean(b, a, q) == -lean(a, b, q) and compare(b, a) == -compare(a, b)
  claim (compare(a, b) == 0) == (a == b)
  claim if order(a, q) == 0 or order(b, q) == 0 { lean(a, b, q) == 0 }
  claim can_add(order(a, q), -order(b, q), 0, compare(a, b))

  sign_of_product(y_of(a) - y_of(b), q.divisor)
}

pub proof fn probe_is_at(site: Site) { claim order(site, probe_at(site)) == 0 }

// A probe that's at a site is on the same side of everything.
pub proof fn same_position(a: Site, b: Site, site: Site, q: Probe) {
  require order(site, q) == 0
  claim lean(a, b, q) == turn(a, b, site)
  claim order(a, q) == compare(a, site) and order(b, q) == compare(b, site)

  pair_symmetries(a, site, q)
  pair_symmetries(b, site, q)
  prove q.x == x_of(site) * q.divisor and q.y == y_of(site) * q.divisor
  prove area_to(a, b, q) == exact_area(a, b, site) * q.divisor
  sign_of_product(exact_area(a, b, site), q.divisor)
}

// The three areas that a probe makes with a triangle's sides add up to the triangle's. As weights
// on the opposite corners, they average to the probe.
pub proof fn weights(a: Site, b: Site, c: Site, q: Probe) {
  claim can_add(lean(b, c, q), lean(c, a, q), lean(a, b, q), turn(a, b, c))
  claim can_add(
    times(lean(b, c, q), order(a, q)),
    times(lean(c, a, q), order(b, q)),
    times(lean(a, b, q), order(c, q)),
    0,
  )

  (u, v, w) = (area_to(b, c, q), area_to(c, a, q), area_to(a, b, q))
  prove u + v + w == exact_area(a, b, c) * q.divisor
  sign_of_product(exact_area(a, b, c), q.divisor)
  prove u * east_of(a, q) + v * east_of(b, q) + w * east_of(c, q) == 0
  prove u * north_of(a, q) + v * north_of(b, q) + w * north_of(c, q) == 0
  first_sign_of_product(u, east_of(a, q), north_of(a, q))
  first_sign_of_product(v, east_of(b, q), north_of(b, q))
  first_sign_of_product(w, east_of(c, q), north_of(c, q))
}

proof fn first_sign_of_product(n: Int, x: Int, y: Int) {
  claim first_sign(n * x, n * y) == times(sign_of(n), first_sign(x, y))
}

// So they also average the corners' distances from any line.
pub proof fn weights_across(a: Site, b: Site, c: Site, from: Site, to: Site, q: Probe) {
  claim can_add(
    times(lean(b, c, q), turn(from, to, a)),
    times(lean(c, a, q), turn(from, to, b)),
    times(lean(a, b, q), turn(from, to, c)),
    times(turn(a, b, c), lean(from, to, q)),
  )

  (u, v, w) = (area_to(b, c, q), area_to(c, a, q), area_to(a, b, q))
  prove u * exact_area(from, to, a) + v * exact_area(from, to, b) + w * exact_area(from, to, c)
    == exact_area(a, b, c) * area_to(from, to, q)

  // These turn each of the equation's four terms into a sign.
  sign_of_product(u, exact_area(from, to, a))
  sign_of_product(v, exact_area(from, to, b))
  sign_of_product(w, exact_area(from, to, c))
  sign_of_product(exact_area(a, b, c), area_to(from, to, q))
}

// Any position that could be surveyed, or that's between such positions.
pub spec fn is_on_map(q: Probe) -> Bool {
  opaque
  limit = max_millimeters * q.divisor
  -limit <= q.x <= limit and -limit <= q.y <= limit
}

pub proof fn map_is_in_frame(q: Probe) {
  require is_on_map(q)
  claim is_inside(:corner(0), :corner(1), :corner(2), q)
}

pub proof fn spot_is_on_map(spot: Spot) { claim is_on_map(probe_at(:at(spot))) }

// A probe on a line counts as a hair to one side of it, the same way for every line. So a probe on
// an edge or a vertex belongs to just one of the triangles there.
pub spec fn is_left(a: Site, b: Site, q: Probe) -> Bool {
  lean(a, b, q) > 0 or (lean(a, b, q) == 0 and compare(a, b) < 0)
}

pub spec fn encloses(a: Site, b: Site, c: Site, q: Probe) -> Bool {
  is_left(a, b, q) and is_left(b, c, q) and is_left(c, a, q)
}

// A triangle, seen from above. It encloses what's inside it, and its share of what's on its sides.
pub spec data Shape { a: Site, b: Site, c: Site }

pub spec fn Shape.is_counterclockwise(self) -> Bool { turn(@a, @b, @c) > 0 }
pub spec fn Shape.has_inside(self, q: Probe) -> Bool { is_inside(@a, @b, @c, q) }

pub spec fn Shape.encloses(self, q: Probe) -> Bool {
  @is_counterclockwise() and encloses(@a, @b, @c, q)
}

// 1 if the edge passes north of the probe going west, -1 if going east, and otherwise 0.
pub spec fn winding(a: Site, b: Site, q: Probe) -> Int {
  opaque
  if order(a, q) >= 0 and order(b, q) < 0 and lean(a, b, q) > 0 { return 1 }
  if order(a, q) < 0 and order(b, q) >= 0 and lean(a, b, q) < 0 { -1 } else { 0 }
}

pub proof fn winding_reverses(a: Site, b: Site, q: Probe) {
  claim winding(b, a, q) == -winding(a, b, q)
}

// A counterclockwise triangle winds once around what it encloses, and not around anything else.
pub proof fn triangle_winds(a: Site, b: Site, c: Site, q: Probe) {
  require turn(a, b, c) > 0
  claim winding(a, b, q) + winding(b, c, q) + winding(c, a, q)
    == if encloses(a, b, c, q) { 1 } else { 0 }

  weights(a, b, c, q)
  pair_symmetries(a, b, q)
  pair_symmetries(b, c, q)
  pair_symmetries(c, a, q)
}

pub proof fn frame_winds(q: Probe) {
  require is_on_map(q)
  claim winding(:corner(1), :corner(0), q)
      + winding(:corner(2), :corner(1), q)
      + winding(:corner(0), :corner(2), q)
    == -1
}

// Between a and b, and at neither.
pub spec fn is_between(a: Site, b: Site, q: Probe) -> Bool {
  lean(a, b, q) == 0 and order(a, q) != 0 and order(b, q) == -order(a, q)
}

// Where a probe is on the line of a triangle's side, the other two sides say where along it.
pub proof fn along_side(a: Site, b: Site, c: Site, q: Probe) {
  require turn(a, b, c) > 0
  claim compare(a, b) != 0 and compare(b, a) == -compare(a, b) and lean(b, a, q) == -lean(a, b, q)
  claim is_between(a, b, q) == (lean(a, b, q) == 0 and lean(b, c, q) > 0 and lean(c, a, q) > 0)
  claim (order(a, q) == 0) == (lean(a, b, q) == 0 and lean(c, a, q) == 0)
  claim (order(b, q) == 0) == (lean(a, b, q) == 0 and lean(b, c, q) == 0)

  weights(a, b, c, q)
  pair_symmetries(a, b, q)
}

// Within half a turn around the center, counterclockwise is an order.
pub proof fn turns_chain(center: Site, a: Site, b: Site, c: Site) {
  require compare(a, center) != 0, compare(b, center) == compare(a, center)
  require compare(c, center) == compare(a, center)
  claim if turn(center, a, b) >= 0 and turn(center, b, c) >= 0 { turn(center, a, c) >= 0 }

  q = probe_at(center)
  weights(a, b, c, q)
  same_position(a, b, center, q)
  same_position(b, c, center, q)
  same_position(c, a, center, q)
}

// For a site and a probe on the line, 1 if the probe is further along it, and -1 if it's less far.
pub spec fn past(from: Site, to: Site, site: Site, q: Probe) -> Int {
  times(order(site, q), compare(from, to))
}

// Going along a line, one gets to the left of an edge that goes from the line's left to its right.
// An edge that's on the line is in line with every position on it.
pub proof fn along_line(from: Site, to: Site, a: Site, b: Site, site: Site, q: Probe) {
  require from != to, turn(from, to, site) == 0, lean(from, to, q) == 0
  claim if turn(from, to, a) > turn(from, to, b) {
    can_add(turn(a, b, site), past(from, to, site, q), 0, lean(a, b, q))
  }

  claim if turn(from, to, a) == 0 and turn(from, to, b) == 0 { lean(a, b, q) == turn(a, b, site) }

  (dx, dy) = (x_of(from) - x_of(to), y_of(from) - y_of(to))
  (ex, ey) = (x_of(b) - x_of(a), y_of(b) - y_of(a))
  (rx, ry) = (east_of(site, q), north_of(site, q))
  prove dx * ry - dy * rx == area_to(from, to, q) - exact_area(from, to, site) * q.divisor
  prove ey * rx - ex * ry == area_to(a, b, q) - exact_area(a, b, site) * q.divisor
  prove ey * dx - ex * dy == exact_area(from, to, a) - exact_area(from, to, b)
  pair_symmetries(from, to, q)
  parallel_signs(dx, dy, rx, ry, ex, ey)
  sign_of_product(exact_area(a, b, site), q.divisor)
}

// r is a multiple of d, so its cross product with e is that multiple of d's.
proof fn parallel_signs(dx: Int, dy: Int, rx: Int, ry: Int, ex: Int, ey: Int) {
  require dx != 0 or dy != 0, dx * ry == dy * rx
  claim sign_of(ey * rx - ex * ry)
    == times(times(first_sign(rx, ry), first_sign(dx, dy)), sign_of(ey * dx - ex * dy))
}

// Two sites on a line have the same left as it does, or the opposite if they're the other way
// round.
pub proof fn in_line(from: Site, to: Site, a: Site, b: Site, c: Site) {
  require from != to, turn(from, to, a) == 0, turn(from, to, b) == 0
  claim turn(a, b, c) == times(times(compare(a, b), compare(from, to)), turn(from, to, c))

  q = probe_at(b)
  same_position(from, to, b, q)
  same_position(a, c, b, q)
  same_position(c, a, b, q)
  along_line(from, to, a, c, a, q)
  along_line(from, to, c, a, a, q)
}

pub proof fn ends_are_on_line(from: Site, to: Site) {
  claim turn(from, to, from) == 0 and turn(from, to, to) == 0
  claim lean(from, to, probe_at(from)) == 0 and lean(from, to, probe_at(to)) == 0
  claim order(from, probe_at(from)) == 0 and order(to, probe_at(to)) == 0
  claim if from != to { past(from, to, from, probe_at(to)) == 1 }
}

pub proof fn between_spots_is_on_map(a: Spot, b: Spot, q: Probe) {
  require is_on(:at(a), :at(b), q)
  claim is_on_map(q)
  claim min(a.x, b.x) * q.divisor <= q.x <= max(a.x, b.x) * q.divisor
  claim min(a.y, b.y) * q.divisor <= q.y <= max(a.y, b.y) * q.divisor

  (from, to) = (Site.at(a), Site.at(b))
  prove east_of(from, q) * north_of(to, q) - north_of(from, q) * east_of(to, q)
    == area_to(from, to, q)
  prove min(east_of(from, q), east_of(to, q)) <= 0 <= max(east_of(from, q), east_of(to, q))
  prove min(north_of(from, q), north_of(to, q)) <= 0 <= max(north_of(from, q), north_of(to, q))
}

// Nothing is outside the frame.
pub proof fn site_is_in_frame(corner: Corner, site: Site) {
  claim turn(:corner(corner), :corner((corner + 1) % 3), site) >= 0
}

// If d is inside or on the circle of the triangle across an edge from it, the two make a convex
// shape.
pub proof fn flip_is_convex(a: Site, b: Site, c: Site, d: Site) {
  require turn(a, b, c) > 0, turn(b, a, d) > 0, depth(a, b, c, d) >= 0
  claim turn(d, c, a) > 0 and turn(c, d, b) > 0

  convex_at(a, b, c, d)
  convex_at(b, a, d, c)
}

proof fn convex_at(a: Site, b: Site, c: Site, d: Site) {
  require turn(a, b, c) > 0, turn(b, a, d) > 0, depth(a, b, c, d) >= 0
  claim turn(d, c, a) > 0

  depth_from_first(a, b, c, d)
  prove exact_area(a, b, d) == -exact_area(b, a, d) and exact_area(a, c, d) == -exact_area(d, c, a)
  turn_symmetries(a, b, c)
  turn_symmetries(b, a, d)
  distance_is_positive(a, b)
  distance_is_positive(a, c)
  distance_is_positive(a, d)
  sign_of_product(squared_distance(a, b), exact_area(a, c, d))
  sign_of_product(squared_distance(a, c), exact_area(a, b, d))
  sign_of_product(squared_distance(a, d), exact_area(a, b, c))
}

proof fn depth_from_first(a: Site, b: Site, c: Site, d: Site) {
  claim exact_depth(a, b, c, d)
    == squared_distance(a, c) * exact_area(a, b, d)
      - squared_distance(a, b) * exact_area(a, c, d)
      - squared_distance(a, d) * exact_area(a, b, c)
}

spec fn squared_distance(a: Site, b: Site) -> Int {
  (x_of(a) - x_of(b)) * (x_of(a) - x_of(b)) + (y_of(a) - y_of(b)) * (y_of(a) - y_of(b))
}

proof fn distance_is_positive(a: Site, b: Site) {
  require a != b
  claim squared_distance(a, b) > 0
}

pub proof fn depth_symmetries(a: Site, b: Site, c: Site, d: Site) {
  claim depth(b, a, d, c) == depth(a, b, c, d) and depth(b, c, a, d) == depth(a, b, c, d)
  claim depth(d, c, a, b) == -depth(a, b, c, d)
}

// For three sites in line, a position between the outer two is on the way to or from the middle
// one.
pub proof fn segment_splits(a: Site, b: Site, c: Site, q: Probe) {
  require a != c, turn(a, c, b) == 0
  claim if is_on(a, c, q) { is_on(a, b, q) or (b != c and is_on(b, c, q)) }

  if lean(a, c, q) == 0 {
    along_line(a, c, a, b, a, q)
    along_line(a, c, b, c, b, q)
  }
}

// If b is between a and c, so is whatever is between b and a.
pub proof fn segment_extends(a: Site, b: Site, c: Site, q: Probe) {
  require turn(a, c, b) == 0, compare(a, b) != 0, compare(a, b) == compare(b, c)
  claim if is_on(b, a, q) { is_on(a, c, q) and is_on(c, a, q) }

  pair_symmetries(a, b, q)
  pair_symmetries(b, c, q)
  pair_symmetries(a, c, q)
  if lean(a, b, q) == 0 { along_line(a, b, a, c, a, q) }
}

// Where the segment from a to b crosses the line from c to d.
pub spec fn crossing_of(a: Spot, b: Spot, c: Spot, d: Spot) -> Probe {
  opaque

  require turn(:at(c), :at(d), :at(a)) > 0, turn(:at(c), :at(d), :at(b)) < 0

  (near, far) = (exact_area(:at(c), :at(d), :at(a)), -exact_area(:at(c), :at(d), :at(b)))
  Probe { x: far * a.x + near * b.x, y: far * a.y + near * b.y, divisor: near + far }
}

// Segments that each have the other's ends on opposite sides have a position in common.
pub proof fn segments_meet(a: Spot, b: Spot, c: Spot, d: Spot) {
  require turn(:at(c), :at(d), :at(a)) > 0, turn(:at(c), :at(d), :at(b)) < 0
  require times(turn(:at(a), :at(b), :at(c)), turn(:at(a), :at(b), :at(d))) < 0
  claim is_on(:at(a), :at(b), crossing_of(a, b, c, d))
    and is_on(:at(c), :at(d), crossing_of(a, b, c, d))

  q = crossing_of(a, b, c, d)
  prove area_to(:at(a), :at(b), q) == 0
  prove area_to(:at(c), :at(d), q) == 0
  lines_meet_on(:at(a), :at(b), :at(c), :at(d), q)
  lines_meet_on(:at(c), :at(d), :at(a), :at(b), q)
}

proof fn lines_meet_on(a: Site, b: Site, c: Site, d: Site, q: Probe) {
  require lean(a, b, q) == 0, lean(c, d, q) == 0
  require times(turn(a, b, c), turn(a, b, d)) < 0, times(turn(c, d, a), turn(c, d, b)) < 0
  claim is_on(a, b, q)

  pair_symmetries(c, d, q)
  along_line(a, b, c, d, a, q)
  along_line(a, b, c, d, b, q)
  along_line(a, b, d, c, a, q)
  along_line(a, b, d, c, b, q)
}

pub spec fn boxes_meet(a: Spot, b: Spot, c: Spot, d: Spot) -> Bool {
  min(a.x, b.x) <= max(c.x, d.x)
    and min(c.x, d.x) <= max(a.x, b.x)
    and min(a.y, b.y) <= max(c.y, d.y)
    and min(c.y, d.y) <= max(a.y, b.y)
}

pub proof fn meeting_boxes(a: Spot, b: Spot, c: Spot, d: Spot, q: Probe) {
  require is_on(:at(a), :at(b), q), is_on(:at(c), :at(d), q)
  claim boxes_meet(a, b, c, d)

  between_spots_is_on_map(a, b, q)
  between_spots_is_on_map(c, d, q)
}

// The edge from a site in a triangle to a corner can't be flipped, so it's Delaunay.
pub proof fn spoke_is_legal(a: Site, b: Site, c: Site, site: Site) {
  claim if turn(a, b, site) > 0 and turn(c, a, site) > 0 and turn(b, c, site) >= 0 {
    depth(site, a, b, c) < 0
  }

  if turn(a, b, site) > 0 and turn(c, a, site) > 0 and depth(site, a, b, c) >= 0 {
    flip_is_convex(site, a, b, c)
  }
}
