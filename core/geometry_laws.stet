// What the tests in geometry.stet mean, in arithmetic that has no limits. None of this is built.

part of geometry

pub spec fn sign_of(n: Int) -> Int {
  if n > 0 { 1 } else if n < 0 { -1 } else { 0 }
}

// How far away the frame is, which is 2^120.
pub spec fn reach() -> Int { (1 << 60) * (1 << 60) }

pub spec fn x_of(site: Site) -> Int {
  match site {
    :at(spot) => spot.x
    :corner(corner) => if corner == 0 { -reach() } else if corner == 1 { reach() } else { 0 }
  }
}

pub spec fn y_of(site: Site) -> Int {
  match site {
    :at(spot) => spot.y
    :corner(corner) => if corner == 2 { reach() } else { -reach() }
  }
}

pub spec fn exact_area(a: Site, b: Site, c: Site) -> Int {
  (x_of(b) - x_of(a)) * (y_of(c) - y_of(a)) - (y_of(b) - y_of(a)) * (x_of(c) - x_of(a))
}

// 1 if c is to the left of the line from a to b, -1 if it's to the right, and 0 if it's on it.
pub spec fn turn(a: Site, b: Site, c: Site) -> Int {
  opaque

  claim -1 <= result <= 1

  sign_of(exact_area(a, b, c))
}

// Positive if d is inside the circle through a, b and c.
pub spec fn exact_depth(a: Site, b: Site, c: Site, d: Site) -> Int {
  (x, y) = (x_of(d), y_of(d))
  depth_of_origin(x_of(a) - x, y_of(a) - y, x_of(b) - x, y_of(b) - y, x_of(c) - x, y_of(c) - y)
}

// 1 if d is inside the circle through a, b and c, -1 if it's outside, and 0 if it's on it.
pub spec fn depth(a: Site, b: Site, c: Site, d: Site) -> Int {
  opaque
  sign_of(exact_depth(a, b, c, d))
}

spec fn depth_of_origin(ax: Int, ay: Int, bx: Int, by: Int, cx: Int, cy: Int) -> Int {
  (ax * ax + ay * ay) * (bx * cy - by * cx)
    + (bx * bx + by * by) * (cx * ay - cy * ax)
    + (cx * cx + cy * cy) * (ax * by - ay * bx)
}

// Positive if the angle from a to b, seen from c, is less than a right angle.
spec fn exact_dot(a: Site, b: Site, c: Site) -> Int {
  (x_of(a) - x_of(c)) * (x_of(b) - x_of(c)) + (y_of(a) - y_of(c)) * (y_of(b) - y_of(c))
}

// Why the shortcut for one corner is right.
pub proof fn depth_with_corner(a: Spot, b: Spot, corner: Corner, d: Spot) {
  spec whole = exact_depth(:at(a), :at(b), :corner(corner), :at(d))
  spec area = exact_area(:at(a), :at(b), :at(d))
  spec dot = exact_dot(:at(a), :at(b), :at(d))
  spec far_area = exact_area(:at(a), :at(b), :corner(corner))
  spec far_dot = exact_dot(:at(a), :at(b), :corner(corner))

  claim sign_of(whole) == if area != 0 { sign_of(area) } else { -sign_of(dot) * sign_of(far_area) }

  // The depth has two terms, and the first outweighs the second unless it's zero.
  prove whole == area * far_dot - dot * far_area
  prove far_dot >= reach() * reach() / 2
  prove -reach() * (1 << 40) <= far_area <= reach() * (1 << 40)
  larger_term_decides(area, far_dot, dot, far_area)
}

proof fn larger_term_decides(area: Int, far_dot: Int, dot: Int, far_area: Int) {
  require far_dot >= reach() * reach() / 2
  require -reach() * (1 << 40) <= far_area <= reach() * (1 << 40)
  require -reach() / (1 << 43) <= dot <= reach() / (1 << 43)

  claim sign_of(area * far_dot - dot * far_area)
    == if area != 0 { sign_of(area) } else { -sign_of(dot) * sign_of(far_area) }
}
