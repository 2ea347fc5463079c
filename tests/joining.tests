// Joining breaklines: worked examples, and the joins that would cross.

import ../pit { Breakline, Point, Surface, max_millimeters }
import ./fields { field_with_lip, square }
import ./helpers { area, at, level, of_level_lines, of_lines, point, surface_of, with_lines }
import ./model { Xy }
import ./refusals { expect_join_refused }

fn expect_only(surface: Surface, id: Int, points: [Point]) {
  expect surface.breaklines() == [Breakline { id, points }]
}

fn bend() -> List<Point> {
  [point(0, 0, 1000), point(10_000, 0, 2000), point(20_000, 5000, 3000)]
}

test "lines whose ends meet list that point once, and their ids are gone" {
  var surface = of_lines([bend()[..2], bend()[1..]])
  (first, second) = each((1, 2), (2, 1))
  expect surface.join_breaklines(first, second) == 3
  expect_only(surface, 3, bend())
  expect surface.remove_breakline(1) fails :no_such_breakline(1)
  expect surface.remove_breakline(2) fails :no_such_breakline(2)
}

test "the joined line runs the way that the first did" {
  var surface = of_lines([bend()[..2], bend()[1..].reversed()])
  (first, second, points) = each((1, 2, bend()), (2, 1, bend().reversed()))
  expect surface.join_breaklines(first, second) == 3
  expect_only(surface, 3, points)
}

fn lip() -> List<Point> {
  [0, 20_000, 80_000, 100_000].map(x => point(x, 50_000, 10_000))
}

fn lip_with_gap() -> Surface {
  with_lines(surface_of(level([(50_000, 40_000), (50_000, 60_000)])), [lip()[..2], lip()[2..]])
}

test "a straight leg bridges the gap, and the ground follows it" {
  var surface = lip_with_gap()
  expect surface.height_at(at(50_000, 50_000)) == 0.0
  expect surface.join_breaklines(1, 2) == 3
  expect_only(surface, 3, lip())
  expect surface.height_at(at(50_000, 50_000)) == 10_000.0 and surface.points().size == 6
}

test "a point on that leg keeps its height, isn't listed, and can be removed" {
  var surface = lip_with_gap()
  surface.add_points([point(50_000, 50_000, 4000)])
  expect surface.join_breaklines(1, 2) == 3
  expect_only(surface, 3, lip())
  expect surface.height_at(at(50_000, 50_000)) == 4000.0
  surface.remove_points([at(50_000, 50_000)])
  expect surface.height_at(at(50_000, 50_000)) == 10_000.0
}

test "a tie goes to the first line's last point, and one id twice makes a ring" {
  var surface = of_level_lines([[(0, 0), (10_000, 0)], [(0, 5000), (10_000, 5000)]])
  points = level([(0, 0), (10_000, 0), (10_000, 5000), (0, 5000)])
  expect surface.join_breaklines(1, 2) == 3
  expect_only(surface, 3, points)
  expect surface.join_breaklines(3, 3) == 4
  expect_only(surface, 4, points + [point(0, 0)])
}

test "a tie then goes to the second line's first point" {
  var surface = of_level_lines([[(0, 0), (10_000, 0)], [(20_000, 5000), (20_000, -5000)]])
  expect surface.join_breaklines(1, 2) == 3
  expect_only(surface, 3, level([(0, 0), (10_000, 0), (20_000, 5000), (20_000, -5000)]))
}

test "lines that meet at both ends make a ring, and no triangle changes" {
  var surface = of_level_lines([
    [(0, 0), (10_000, 0), (10_000, 10_000)],
    [(0, 0), (0, 10_000), (10_000, 10_000)],
  ])

  triangles = surface.triangles()
  expect surface.join_breaklines(1, 2) == 3
  expect_only(surface, 3, level([(0, 0), (10_000, 0), (10_000, 10_000), (0, 10_000), (0, 0)]))
  expect surface.triangles() == triangles
}

test "a lip's pieces are joined to the line that was surveyed between them" {
  var surface = field_with_lip()
  middle = [point(30_000, 50_000, 5000), point(70_000, 50_000, 5000)]
  _ = surface.replace_area(area(square), [], [middle])
  expect surface.join_breaklines(2, 4) == 5 and surface.join_breaklines(3, 5) == 6
  west = [point(0, 50_000, 10_000), point(20_000, 50_000, 12_000)]
  east = [point(80_000, 50_000, 18_000), point(100_000, 50_000, 20_000)]
  expect_only(surface, 6, west[..] + middle + east)
}

test "a missing id or a ring is refused, and the first at fault is named" {
  surface =
    of_level_lines([[(0, 0), (10_000, 0)], [(0, 5000), (10_000, 5000), (0, 10_000), (0, 5000)]])
  expect_join_refused(surface, 1, 9, :no_such_breakline(9))
  expect_join_refused(surface, 9, 2, :no_such_breakline(9))
  expect_join_refused(surface, 1, 2, :is_ring(2))
  expect_join_refused(surface, 2, 9, :is_ring(2))
  expect_join_refused(surface, 2, 2, :is_ring(2))
}

// The two squared distances are 4e22 and one more, which a float can't tell apart.
test "the nearest ends are found exactly, across the whole map" {
  far = max_millimeters
  var surface = of_level_lines([[(-far, 0), (-far, 9)], [(far, 10), (far, 0)]])
  expect surface.join_breaklines(1, 2) == 3
  expect_only(surface, 3, level([(far, 10), (far, 0), (-far, 0), (-far, 9)]))
}

test "a straight line closes into a ring that goes there and back" {
  var surface = of_level_lines([[(0, 0), (10, 0)]])
  expect surface.join_breaklines(1, 1) == 2
  expect_only(surface, 2, level([(0, 0), (10, 0), (0, 0)]))
}

test "a gap can't be bridged over another line, though it may be along one or past its end" {
  halves: List<List<Xy>> = [[(0, 0), (10, 0)], [(20, 0), (30, 0)]]
  across: List<Xy> = each([(15, -5), (15, 5)], [(15, -5), (15, 0), (15, 5)])
  expect_join_refused(of_level_lines(halves + [across]), 1, 2, :crosses_breakline(3))

  var surface = of_level_lines(halves + [each([(15, -5), (15, 0)], [(5, 0), (25, 0)])])
  expect surface.join_breaklines(1, 2) == 4
}

test "two halves of a ramp that end on a lip can't be joined, at a point or along a stretch" {
  south: List<Xy> = each([(6, -3), (6, 0)], [(4, -3), (4, 0), (6, 0)], [(4, -3), (4, 0)])
  surface = of_level_lines([[(0, 0), (10, 0)], south, [(6, 0), (6, 3)]])
  expect_join_refused(surface, 2, 3, :crosses_breakline(1))
}

test "a join is refused if the joined line would cross itself" {
  hook: List<Xy> = [(0, 0), (-10, 0), (-10, 50), (5, 50), (5, -50)]
  expect_join_refused(of_level_lines([hook, [(10, 0), (90, 0)]]), 1, 2, :crosses_itself)

  // The first line ends on itself, and the second would carry it on to the other side.
  loop_back: List<Xy> = [(-10, 0), (10, 0), (10, 10), (0, 10), (0, 0)]
  expect_join_refused(of_level_lines([loop_back, [(0, 0), (0, -10)]]), 1, 2, :crosses_itself)
}

test "a line can't be closed across itself or another" {
  zigzag: List<Xy> = [(0, 0), (10, 0), (0, 10), (10, 10)]
  expect_join_refused(of_level_lines([zigzag]), 1, 1, :crosses_itself)

  cup: List<Xy> = [(0, 10), (0, 0), (10, 0), (10, 10)]
  expect_join_refused(of_level_lines([cup, [(5, 5), (5, 15)]]), 1, 1, :crosses_breakline(2))
}

// At (0, 0) it's the ring's first point that would go from one side of the other line to the other.
test "lines that meet at both ends can't be joined if the ring would cross at the far pair" {
  halves: List<List<Xy>> = [[(0, 0), (10, -5), (20, 0)], [(20, 0), (10, 5), (0, 0)]]
  expect_join_refused(of_level_lines(halves + [[(-5, 0), (5, 0)]]), 1, 2, :crosses_breakline(3))
}
