// Facts about circles, and why an empty one through a corner of the frame is outside the convex
// hull.

part of plane

// How far a site is inside a triangle's circle: the radius squared, less its own distance squared.
pub spec data Power { top: Int, bottom: Int }

pub spec fn power(a: Site, b: Site, c: Site, site: Site) -> Power {
  opaque

  claim sign_of(result.bottom) == turn(a, b, c) and sign_of(result.top) == depth(a, b, c, site)

  Power { top: exact_depth(a, b, c, site), bottom: exact_area(a, b, c) }
}

pub spec fn Power.exceeds(self, other: Power) -> Bool {
  opaque
  @top * other.bottom > other.top * @bottom
}

pub proof fn powers_chain(high: Power, middle: Power, low: Power) {
  require high.bottom > 0, middle.bottom > 0, low.bottom > 0
  claim not middle.exceeds(middle)
  claim if high.exceeds(middle) and not low.exceeds(middle) { high.exceeds(low) }
}

pub proof fn power_turns(a: Site, b: Site, c: Site, site: Site) {
  claim power(b, c, a, site) == power(a, b, c, site)
  claim if site == a or site == b or site == c { depth(a, b, c, site) == 0 }

  prove exact_depth(a, b, c, a) == 0
    and exact_depth(a, b, c, b) == 0
    and exact_depth(a, b, c, c) == 0
}

// Crossing a Delaunay edge toward a site takes it no less far inside the circle.
pub proof fn across_edge(a: Site, b: Site, c: Site, d: Site, site: Site) {
  require turn(a, b, c) > 0, turn(b, a, d) > 0

  spec gain = times(depth(a, b, c, d), turn(a, b, site))
  claim power(b, a, d, site).exceeds(power(a, b, c, site)) == (gain > 0)
  claim power(a, b, c, site).exceeds(power(b, a, d, site)) == (gain < 0)
  claim can_add(depth(a, b, c, site), gain, 0, depth(b, a, d, site))

  circles_through_edge(a, b, c, d, site)
  sign_of_product(exact_depth(b, a, d, site), exact_area(a, b, c))
  sign_of_product(exact_depth(a, b, c, site), exact_area(b, a, d))
  sign_of_product(exact_depth(a, b, c, d), exact_area(a, b, site))
}

proof fn circles_through_edge(a: Site, b: Site, c: Site, d: Site, e: Site) {
  claim exact_depth(b, a, d, e) * exact_area(a, b, c)
      - exact_depth(a, b, c, e) * exact_area(b, a, d)
    == exact_depth(a, b, c, d) * exact_area(a, b, e)

  prove exact_depth(b, a, d, e) == -exact_depth(a, b, d, e)
    and exact_area(b, a, d) == -exact_area(a, b, d)

  depth_from_first(a, b, c, d)
  depth_from_first(a, b, c, e)
  depth_from_first(a, b, d, e)
  areas = [
    exact_area(a, b, c),
    exact_area(a, b, d),
    exact_area(a, b, e),
    exact_area(a, c, d),
    exact_area(a, c, e),
    exact_area(a, d, e),
  ]
  prove areas[0] * areas[5] - areas[1] * areas[4] + areas[2] * areas[3] == 0
}

// Near the spots, a circle through two of them and a corner is their line.
pub proof fn circle_is_line(a: Spot, b: Spot, corner: Corner, spot: Spot) {
  spec side = turn(:at(a), :at(b), :at(spot))
  claim side == 0 or depth(:at(a), :at(b), :corner(corner), :at(spot)) == side

  geometry.depth_with_corner(a, b, corner, spot)
}

// Two corners that have one site on their left have no site on their right.
pub proof fn corners_have_one_side(a: Corner, b: Corner, inside: Site, site: Site) {
  require turn(:corner(a), :corner(b), inside) > 0
  claim b == (a + 1) % 3 and turn(:corner(a), :corner(b), site) >= 0

  site_is_in_frame(a, site)
  site_is_in_frame(b, inside)
}

// A tilted plane, whose line of height 0 parts the map in two.
spec data Slope { east: Int, north: Int, level: Int }

spec fn Slope.at(self, site: Site) -> Int { @east * x_of(site) + @north * y_of(site) - @level }

// Which side of the line the probe counts as on.
spec fn Slope.side(self, q: Probe) -> Int {
  first_sign(@east * q.x + @north * q.y - @level * q.divisor, first_sign(@north, -@east))
}

// What a triangle encloses is on the same side as its corners, which may be on the line.
proof fn stays_on_side(slope: Slope, a: Site, b: Site, c: Site, q: Probe) {
  require turn(a, b, c) > 0,
    encloses(a, b, c, q),
    slope.at(a) >= 0,
    slope.at(b) >= 0,
    slope.at(c) >= 0
  claim slope.side(q) >= 0

  (g, h, k, area) = (slope.at(a), slope.at(b), slope.at(c), exact_area(a, b, c))
  height = slope.east * q.x + slope.north * q.y - slope.level * q.divisor
  prove g * area_to(b, c, q) + h * area_to(c, a, q) + k * area_to(a, b, q) == area * height
  sign_of_product(g, area_to(b, c, q))
  sign_of_product(h, area_to(c, a, q))
  sign_of_product(k, area_to(a, b, q))
  sign_of_product(area, height)
  if height == 0 {
    prove (g == 0 or compare(b, c) < 0)
      and (h == 0 or compare(c, a) < 0)
      and (k == 0 or compare(a, b) < 0)
    prove g * (x_of(b) - x_of(c)) + h * (x_of(c) - x_of(a)) + k * (x_of(a) - x_of(b))
      == area * -slope.north
    prove g * (y_of(b) - y_of(c)) + h * (y_of(c) - y_of(a)) + k * (y_of(a) - y_of(b))
      == area * slope.east
    first_sign_of_product(g, x_of(b) - x_of(c), y_of(b) - y_of(c))
    first_sign_of_product(h, x_of(c) - x_of(a), y_of(c) - y_of(a))
    first_sign_of_product(k, x_of(a) - x_of(b), y_of(a) - y_of(b))
    first_sign_of_product(area, -slope.north, slope.east)
  }
}

// The line that a triangle's circle follows near the spots, with the inside of the circle above it.
// The triangle is two spots and then a corner, or two corners and then a spot.
spec fn slope_of_circle(a: Site, b: Site, c: Site) -> Slope {
  if a is :corner(corner) {
    (east, north) = if corner == 0 { (0, -1) } else if corner == 1 { (3, 1) } else { (-3, 1) }
    return Slope { east, north, level: east * x_of(c) + north * y_of(c) }
  }

  (east, north) = (y_of(a) - y_of(b), x_of(b) - x_of(a))
  Slope { east, north, level: east * x_of(a) + north * y_of(a) }
}

spec fn reaches_frame(a: Site, b: Site, c: Site) -> Bool {
  (a is :at(_) and b is :at(_) and c is :corner(_))
    or (a is :corner(_) and b is :corner(_) and c is :at(_))
}

proof fn circle_follows_slope(a: Site, b: Site, c: Site, spot: Spot) {
  require turn(a, b, c) > 0, reaches_frame(a, b, c)

  spec slope = slope_of_circle(a, b, c)
  claim slope.at(a) >= 0 and slope.at(b) >= 0 and slope.at(c) >= 0
  claim slope.east != 0 or slope.north != 0
  claim if slope.at(:at(spot)) > 0 { depth(a, b, c, :at(spot)) > 0 }

  if a is :at(from) and b is :at(to) and c is :corner(corner) {
    prove slope.at(c) == exact_area(a, b, c) and slope.at(:at(spot)) == exact_area(a, b, :at(spot))
    circle_is_line(from, to, corner, spot)
  }

  if a is :corner(first) and b is :corner(second) and c is :at(apex) {
    corners_have_one_side(first, second, c, c)
    two_corners(first, apex, spot)
  }
}

// The frame is so far away that only the term with the cube of its distance counts.
proof fn two_corners(corner: Corner, apex: Spot, spot: Spot) {
  spec (a, b, c) = (Site.corner(corner), Site.corner((corner + 1) % 3), Site.at(apex))
  spec slope = slope_of_circle(a, b, c)
  claim slope.at(a) >= 0 and slope.at(b) >= 0 and slope.at(c) >= 0 by { cases corner }
  claim if slope.at(:at(spot)) > 0 { exact_depth(a, b, c, :at(spot)) > 0 }

  (square, x, y) = (reach() * reach(), spot.x - apex.x, spot.y - apex.y)
  cube = square * reach()
  (east, north) = if corner == 0 {
    (0, -4 * cube)
  } else if corner == 1 {
    (3 * cube, cube)
  } else {
    (-3 * cube, cube)
  }

  (off_east, off_north) = (pull_east(a, b, c) - east, pull_north(a, b, c) - north)
  unfold pull_east(a, b, c)
  prove -square * (1 << 45) <= off_east <= square * (1 << 45) by { cases corner }
  prove -square * (1 << 45) <= off_north <= square * (1 << 45)
  prove if slope.at(:at(spot)) > 0 { x * east + y * north >= cube }
  depth_from_last(a, b, c, :at(spot))
  small_terms(x, y, off_east, off_north, exact_area(a, b, c))
}

// The way from c to the center of the circle, times four times the triangle's area.
spec fn pull_east(a: Site, b: Site, c: Site) -> Int {
  opaque
  squared_distance(c, a) * (y_of(b) - y_of(c)) - squared_distance(c, b) * (y_of(a) - y_of(c))
}

spec fn pull_north(a: Site, b: Site, c: Site) -> Int {
  opaque
  squared_distance(c, b) * (x_of(a) - x_of(c)) - squared_distance(c, a) * (x_of(b) - x_of(c))
}

proof fn depth_from_last(a: Site, b: Site, c: Site, d: Site) {
  spec (x, y) = (x_of(d) - x_of(c), y_of(d) - y_of(c))
  claim exact_depth(a, b, c, d)
    == x * pull_east(a, b, c) + y * pull_north(a, b, c) - (x * x + y * y) * exact_area(a, b, c)
}

proof fn small_terms(x: Int, y: Int, east: Int, north: Int, area: Int) {
  spec square = reach() * reach()

  require -(1 << 38) <= x <= 1 << 38, -(1 << 38) <= y <= 1 << 38, 0 < area <= 5 * square
  require max(east, -east) <= square * (1 << 45), max(north, -north) <= square * (1 << 45)

  claim x * east + y * north - (x * x + y * y) * area > -square * reach()
}

proof fn circle_keeps_apart(a: Site, b: Site, c: Site, spots: [Spot; 3], q: Probe) {
  spec (r, s, t) = (Site.at(spots[0]), Site.at(spots[1]), Site.at(spots[2]))

  require turn(a, b, c) > 0, encloses(a, b, c, q), reaches_frame(a, b, c), turn(r, s, t) > 0
  require depth(a, b, c, r) <= 0, depth(a, b, c, s) <= 0, depth(a, b, c, t) <= 0

  claim not encloses(r, s, t, q)

  circle_follows_slope(a, b, c, spots[0])
  circle_follows_slope(a, b, c, spots[1])
  circle_follows_slope(a, b, c, spots[2])
  slope_keeps_apart(slope_of_circle(a, b, c), a, b, c, r, s, t, q)
}

proof fn slope_keeps_apart(
  slope: Slope,
  a: Site,
  b: Site,
  c: Site,
  r: Site,
  s: Site,
  t: Site,
  q: Probe,
) {
  require slope.east != 0 or slope.north != 0,
    turn(a, b, c) > 0,
    encloses(a, b, c, q),
    turn(r, s, t) > 0
  require slope.at(a) >= 0, slope.at(b) >= 0, slope.at(c) >= 0
  require slope.at(r) <= 0, slope.at(s) <= 0, slope.at(t) <= 0
  claim not encloses(r, s, t, q)

  opposite = Slope { east: -slope.east, north: -slope.north, level: -slope.level }
  stays_on_side(slope, a, b, c, q)
  if encloses(r, s, t, q) { stays_on_side(opposite, r, s, t, q) }
}

// A triangle with a corner of the frame shares no position with three spots outside its circle.
pub proof fn outside_hull(a: Site, b: Site, c: Site, spots: [Spot; 3], q: Probe) {
  spec (r, s, t) = (Site.at(spots[0]), Site.at(spots[1]), Site.at(spots[2]))

  require turn(a, b, c) > 0, encloses(a, b, c, q), turn(r, s, t) > 0, encloses(r, s, t, q)
  require depth(a, b, c, r) <= 0, depth(a, b, c, s) <= 0, depth(a, b, c, t) <= 0

  claim a is :at(_) and b is :at(_) and c is :at(_)

  turn_symmetries(a, b, c)
  prove every site in [r, s, t] { depth(b, c, a, site) <= 0 and depth(c, a, b, site) <= 0 } by {
    depth_symmetries(a, b, c, site)
  }

  if reaches_frame(a, b, c) { circle_keeps_apart(a, b, c, spots, q) }
  if reaches_frame(b, c, a) { circle_keeps_apart(b, c, a, spots, q) }
  if reaches_frame(c, a, b) { circle_keeps_apart(c, a, b, spots, q) }
  if a is :corner(i) and b is :corner(j) and c is :corner(k) {
    corners_have_one_side(i, j, c, c)
    frame_circle(i, spots[0])
  }
}

proof fn frame_circle(corner: Corner, spot: Spot) {
  claim depth(:corner(corner), :corner((corner + 1) % 3), :corner((corner + 2) % 3), :at(spot))
      > 0 by {
    cases corner
  }
}

pub proof fn enclosed_is_on_map(a: Site, b: Site, c: Site, q: Probe) {
  require a is :at(_), b is :at(_), c is :at(_), turn(a, b, c) > 0, encloses(a, b, c, q)
  claim is_on_map(q)

  stays_on_side(Slope { east: 1, north: 0, level: -max_millimeters }, a, b, c, q)
  stays_on_side(Slope { east: -1, north: 0, level: -max_millimeters }, a, b, c, q)
  stays_on_side(Slope { east: 0, north: 1, level: -max_millimeters }, a, b, c, q)
  stays_on_side(Slope { east: 0, north: -1, level: -max_millimeters }, a, b, c, q)
}
