const far = max_millimeters

fn at(x: Int, y: Int) -> Site { :at(Spot { x, y }) }

test side {
  at(0, 0), at(5, 0), at(2, 1)                           => 1
  at(0, 0), at(5, 0), at(2, -1)                          => -1
  at(0, 0), at(5, 5), at(-9, -9)                         => 0
  at(-far, -far), at(far, far - 1), at(far - 1, far - 2) => -1
  :corner(0), :corner(1), :corner(2)                     => 1
}

test "every spot is inside the frame" (spot: Spot, corner: Corner) {
  expect side(:corner(corner), :corner((corner + 1) % 3), :at(spot)) == 1
}

test "a millimeter decides whether a spot is in a circle of any size" {
  r = each(5, max_narrow_offset / 2, max_narrow_offset, far - 1)
  expect is_in_circle(at(r, 0), at(0, r), at(-r, 0), at(0, 1 - r))
  expect not is_in_circle(at(r, 0), at(0, r), at(-r, 0), at(0, -1 - r))
}

test "the circle of the thinnest triangle doesn't reach the frame" {
  (a, b, c) = (at(-far, -far), at(far - 1, far - 2), at(far, far - 1))
  expect not is_in_circle(a, b, c, :corner(each(0..3)))
}

test "exactly one diagonal of a square is Delaunay, from whichever corner it's tested" {
  (a, b, c, d) = (at(0, 0), at(7, 0), at(7, 7), at(0, 7))
  expect is_in_circle(a, b, c, d) and is_in_circle(c, d, a, b)
  expect not is_in_circle(b, c, d, a) and not is_in_circle(d, a, b, c)
}

type Narrow = Int where -(max_narrow_offset / 2) <= it <= max_narrow_offset / 2

test "the narrow circle test agrees with the wide one" (xs: [Narrow; 4], ys: [Narrow; 4]) {
  spots = List.filled_by(4, i => Spot { x: xs[i], y: ys[i] })
  expect circle_side(spots[0], spots[1], spots[2], spots[3])
    == wide_circle_side(:at(spots[0]), :at(spots[1]), :at(spots[2]), :at(spots[3]))
}

fn expect_shortcuts_agree(spots: [Spot; 3]) {
  for corner in 0..3 {
    for position in 0..4 {
      var sites = spots.map(spot => Site.at(spot))
      sites.insert(position, :corner(corner))
      (a, b, c, d) = (sites[0], sites[1], sites[2], sites[3])
      expect frame_side(a, b, c) == wide_side(a, b, c)
      expect frame_circle_side(a, b, c, d) == wide_circle_side(a, b, c, d)
    }
  }
}

test "the shortcuts for one corner agree with wide integers" (spots: [Spot; 3]) {
  expect_shortcuts_agree(spots)
}

test "the shortcuts agree for every three spots of a small grid, in or out of line" {
  set_time_limit(120s)
  (origin, scale) = each((-1, 1), (far - 2, 1), (-far, far))
  grid = List.filled_by(9, i => Spot { x: origin + i % 3 * scale, y: -origin - i / 3 * scale })
  for n in 0..9 * 9 * 9 {
    expect_shortcuts_agree([grid[n % 9], grid[n / 9 % 9], grid[n / 81]])
  }
}
