import ./tests/helpers { at, in_order, plan, point, surface_of }

const far = max_millimeters

test "points on one line make no triangles, until one is off it" {
  var surface = surface_of([point(0, 0), point(20, 0), point(10, 0)])
  expect surface.triangles().is_empty()
  surface.add_points([point(5, 1)])
  expect plan(surface) == [[(0, 0), (5, 1), (10, 0)], [(5, 1), (10, 0), (20, 0)]]
}

test "the thinnest triangle that can be surveyed is kept" {
  surface = surface_of([point(-far, -far), point(far, far - 1), point(far - 1, far - 2)])
  expect surface.triangles().size == 1
}

test "a point that's measured again gets the new height" {
  var surface = surface_of([point(1, 2, 30), point(1, 2, 30)])
  surface.add_points([point(1, 2, 25)])
  expect surface.points() == [point(1, 2, 25)]
}

test "one bad point refuses the whole call" {
  var surface = surface_of([point(0, 0, 1)])
  bad = each(point(far + 1, 0), point(0, -far - 1), point(0, 0, Int.min_value()))
  expect surface.add_points([point(0, 0, 2), bad]) fails :out_of_range(1)
  expect surface.add_points([point(5, 5, 1), point(6, 6), point(5, 5, 2)]) fails :two_heights(2)
  expect in_order(surface.points()) == [point(0, 0, 1)]
}

test "heights are exact at the limits of the range" {
  surface = surface_of([point(-far, -far, -far), point(far, -far, far), point(-far, far, -far)])
  expect surface.height_at(at(far, -far)) == F64(far)
  expect surface.height_at(at(-7, -123_456_789)) == -7.0
  expect surface.height_at(at(far - 1, 1 - far)) == F64(far - 1)
  expect surface.height_at(at(far - 1, 2 - far)) is none
  expect surface.height_at(at(Int.max_value(), 0)) is none
}

test "a single row of points has heights along it, and an empty surface has none" {
  surface = surface_of([point(0, 0, 10), point(4, 8, 11)])
  expect surface.height_at(at(1, 2)) == 10.25 and surface.height_at(at(1, 3)) is none
  expect Surface.new().height_at(at(0, 0)) is none
}

test "the outline shrinks as points go, down to a row and then to nothing" {
  var surface = surface_of([point(0, 0), point(10, 0), point(0, 10), point(10, 10)])
  surface.remove_points([at(10, 10), at(10, 10)])
  expect plan(surface) == [[(0, 0), (0, 10), (10, 0)]] and surface.height_at(at(9, 9)) is none
  surface.remove_points([at(0, 10)])
  expect surface.triangles().is_empty() and surface.height_at(at(5, 0)) == 0.0
  surface.remove_points([at(0, 0), at(10, 0)])
  expect surface.points().is_empty()
}

test "a point where two diagonals meet can be removed" {
  square = [point(0, 0), point(10, 0), point(0, 10), point(10, 10)]
  var surface = surface_of([point(5, 5, 9)] + square)
  surface.remove_points([at(5, 5)])
  expect plan(surface) == plan(surface_of(square)) and surface.height_at(at(5, 5)) == 0.0
}

test "nothing is removed if one of the points isn't there" {
  var surface = surface_of([point(0, 0)])
  expect surface.remove_points([at(0, 0), at(0, 1)]) fails :no_such_point(1)
  expect surface.remove_points([at(0, 0), at(far + 1, 0)]) fails :out_of_range(1)
  expect surface.points() == [point(0, 0)]
}

// Without the breakline from west to east, the short diagonal would be used.
fn ridge() -> Surface {
  var surface = surface_of([point(10, -2), point(10, 2)])
  _ = surface.add_breakline([point(0, 0, 8), point(20, 0, 8)])
  surface
}

test "a breakline keeps a ridge sharp until it's removed" {
  var surface = ridge()
  expect surface.height_at(at(10, 0)) == 8.0
  surface.remove_breakline(1)
  expect surface.height_at(at(10, 0)) == 0.0 and surface.points().size == 4
  expect surface.remove_breakline(1) fails :no_such_breakline(1)
  expect surface.add_breakline([point(0, 0, 8), point(20, 0, 8)]) == 2
}

test "a refused breakline adds no point and changes no height, though its first leg is clear" {
  var surface = ridge()
  line = [point(10, 2, 99), point(5, 9), point(5, -9)]
  expect surface.add_breakline(line) fails :crosses_breakline(1)
  expect surface.triangles() == ridge().triangles() and surface.points() == ridge().points()
}

test "a line that crosses several is refused for the first that's found, which may not be nearest" {
  var surface = Surface.new()
  for x in [30_000, 10_000, 20_000] {
    _ = surface.add_breakline([point(x, -10_000), point(x, 10_000)])
  }

  line = [point(0, 0), point(40_000, 0)]
  expect surface.add_breakline(line) fails :crosses_breakline(2)
  expect surface.add_breakline(line.reversed()) fails :crosses_breakline(1)
}

test "a breakline needs two points, each with one height" {
  var surface = Surface.new()
  expect surface.add_breakline([]) fails :too_short
  expect surface.add_breakline([point(1, 1), point(1, 1)]) fails :too_short
  expect surface.add_breakline([point(1, 1, 0), point(1, 1, 5)]) fails :two_heights(1)
  expect surface.add_breakline([point(1, 1), point(far + 1, 1)]) fails :out_of_range(1)
}

test "a point on a breakline has its own height, and can be removed, unlike the breakline's ends" {
  var surface = ridge()
  surface.add_points([point(4, 0, 0)])
  expect surface.height_at(at(4, 0)) == 0.0 and surface.height_at(at(12, 0)) == 4.0
  expect surface.remove_points([at(4, 0), at(20, 0)]) fails :held_by_breakline(HeldPoint {
    index: 1,
    breakline: 1,
  })

  surface.remove_points([at(4, 0)])
  expect plan(surface) == plan(ridge())
}

test "an old point notches a new breakline that passes over it, and isn't listed" {
  var surface = surface_of([point(50_000, 0), point(0, 50_000)])
  lip = [point(0, 0, 15_000), point(100_000, 0, 15_000)]
  _ = surface.add_breakline(lip)
  expect surface.height_at(at(50_000, 0)) == 0.0 and surface.height_at(at(25_000, 0)) == 7500.0
  expect surface.breaklines() == [Breakline { id: 1, points: lip }]
}

test "a breakline's own point takes the height that a later point or breakline gives it" {
  var surface = ridge()
  _ = surface.add_breakline([point(20, 0, 0), point(20, 9, 0)])
  expect surface.height_at(at(10, 0)) == 4.0
  surface.add_points([point(0, 0, 2)])
  expect surface.height_at(at(10, 0)) == 1.0
}

test "a shared stretch stays sharp until both breaklines are gone" {
  var surface = ridge()
  second = surface.add_breakline([point(20, 0, 8), point(0, 0, 8)])
  surface.remove_breakline(1)
  expect surface.height_at(at(10, 0)) == 8.0
  surface.remove_breakline(second)
  expect surface.height_at(at(10, 0)) == 0.0
}

test "breaklines are listed in order of id, with their own points at their present heights" {
  var surface = ridge()
  ring = [point(0, 5), point(9, 5), point(9, 9), point(0, 5)]
  _ = surface.add_breakline([point(0, -5), point(0, -5), point(20, -5)])
  _ = surface.add_breakline(ring)
  surface.remove_breakline(1)
  surface.add_points([point(10, -5, 7), point(20, -5, 3)])
  expect surface.breaklines() == [
    Breakline { id: 2, points: [point(0, -5), point(20, -5, 3)] },
    Breakline { id: 3, points: ring },
  ]
  expect Surface.new().breaklines().is_empty()
}

fn profile(surface: Surface, from: Position, to: Position) -> List<(F64, F64)> {
  surface.cross_section(from, to).map(station => (station.distance, station.z))
}

test "a cross section is cut to the outline, and measured from the start of its line" {
  expect profile(ridge(), at(5, -10), at(5, 10)) == [(9.0, 4.0), (10.0, 8.0), (11.0, 4.0)]
  expect profile(ridge(), at(-far, 0), at(far, 0)) == [(F64(far), 8.0), (F64(far + 20), 8.0)]
  expect profile(ridge(), at(10, 1), at(10, 1)) == [(0.0, 4.0)]
  expect profile(ridge(), at(0, 5), at(20, 5)).is_empty()
  expect profile(Surface.new(), at(0, 0), at(-5, -5)).is_empty()
  expect ridge().cross_section(at(-far - 1, 0), at(0, 0)) fails :out_of_range(0)
  expect ridge().cross_section(at(0, 0), at(0, far + 1)) fails :out_of_range(1)
}

test "a single row of points has a cross section along it, and one station across it" {
  row = surface_of([point(0, 0, 0), point(4, 0, 8), point(8, 0, 0)])
  expect profile(row, at(1, 0), at(9, 0)) == [(0.0, 2.0), (3.0, 8.0), (7.0, 0.0)]
  expect profile(row, at(2, -3), at(2, 3)) == [(3.0, 4.0)]
}

test "distances never go backward, even where two stations are closer than a float can tell" {
  var surface = surface_of([
    point(-4, 79_999_999_992),
    point(-40_000_000_002, 99_999_999_991),
    point(-80_000_000_001, 19_999_999_995),
    point(-60_000_000_002, 59_999_999_992),
    point(-40_000_000_002, -40_000_000_003),
  ])

  stations =
    profile(surface, at(-40_000_000_003, 99_999_999_990), at(99_999_999_990, 79_999_999_992))
  expect stations[1].0 - stations[0].0 < 1e-15
  expect every i in 1..stations.size { stations[i - 1].0 <= stations[i].0 }
}

fn pyramid(peak: Int) -> Surface {
  surface_of([point(0, 0), point(8, 0), point(8, 8), point(0, 8), point(4, 4, peak)])
}

fn lines(surface: Surface, level: Int) -> List<List<(F64, F64)>> {
  surface.contours([level]).map(contour => contour.points.map(p => (p.x, p.y)))
}

test "a contour goes counterclockwise around a hill, and clockwise around a pit" {
  expect lines(pyramid(6), 3) == [[(2.0, 2.0), (6.0, 2.0), (6.0, 6.0), (2.0, 6.0), (2.0, 2.0)]]
  expect lines(pyramid(-6), -3) == [[(2.0, 2.0), (2.0, 6.0), (6.0, 6.0), (6.0, 2.0), (2.0, 2.0)]]
}

test "a level that only touches a peak has no contour, and one at a pit's rim follows the rim" {
  expect lines(pyramid(6), 6).is_empty() and lines(pyramid(0), 0).is_empty()
  expect lines(pyramid(-6), 0) == [[(0.0, 0.0), (0.0, 8.0), (8.0, 8.0), (8.0, 0.0), (0.0, 0.0)]]
}

test "levels may come in any order, and more than once" {
  expect pyramid(6).contours([5, 1, 5, far]).map(contour => contour.level) == [1, 5]
  expect pyramid(6).contours([]).is_empty()
  expect pyramid(6).contours([1, far + 1]) fails :out_of_range(1)
}

test "the volume of a pyramid, of its top, and of what's left around a pit" {
  expect pyramid(6).volume_above(0) == 128.0 and pyramid(6).volume_above(-1) == 192.0
  expect pyramid(6).volume_above(3) == 16.0 and pyramid(6).volume_above(6) == 0.0
  expect pyramid(-6).volume_above(-3) == 80.0
  expect Surface.new().volume_above(0) == 0.0
  expect pyramid(6).volume_above(-far - 1) fails :out_of_range(0)
}

test "a bay in the survey's edge counts toward the volume, even with a ring around the survey" {
  meters = [(0, 0), (200, 0), (200, 50), (50, 50), (50, 200), (0, 200), (0, 0)]
  var surface = Surface.new()
  _ = surface.add_breakline(meters.map(((x, y)) => point(x * 1000, y * 1000, 10_000)))
  expect surface.volume_above(0) == 287_500e9
}

test "the largest surface that can be given has a volume, contours and a section" {
  west = each(far, -far)
  surface = surface_of([
    point(-far, -far, west),
    point(far, -far, far),
    point(far, far, far),
    point(-far, far, west),
  ])

  expect surface.volume_above(-far).is_near(if west > 0 { 8e33 } else { 4e33 }, 1e19)
  expect surface.volume_above(0).is_near(if west > 0 { 4e33 } else { 1e33 }, 1e19)
  expect lines(surface, 0) == if west > 0 { [] } else { [[(0.0, 1e11), (0.0, 0.0), (0.0, -1e11)]] }
  expect profile(surface, at(0, -far), at(0, far)).map(((_, z)) => z)
    == List.filled(3, F64(west + far) / 2.0)
}

test explain {
  :two_heights(3)       => "point 3 is straight above or below an earlier one"
  :out_of_range(1)      => "item 1 has a number beyond 100000000000 mm"
  :too_short            => "a breakline needs two different points"
  :crosses_itself       => "the breakline would cross itself"
  :no_such_point(0)     => "there is no point at position 0"
  :held_by_breakline(HeldPoint { index: 2, breakline: 7 }) => "point 2 belongs to breakline 7"
  :crosses_breakline(7) => "the breakline would cross breakline 7"
  :no_such_breakline(9) => "there is no breakline 9"
  :is_ring(2)           => "breakline 2 is a ring, which has no ends"
}
