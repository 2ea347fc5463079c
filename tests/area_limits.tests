// What replacing an area refuses, and how it behaves at the limits of rounding and of the range.

import ../pit {
  Fault, Item, LinePoint, Point, Position, Problem, Surface, explain, max_millimeters,
}
import ./helpers { area, at, in_order, level, of_lines, point, surface_of }
import ./refusals { expect_fault }

const far = max_millimeters

fn plot() -> List<Position> { area([(0, 0), (100, 0), (100, 100), (0, 100)]) }

test "an area needs three corners, and every number has to be in range" {
  surface = surface_of([point(5, 5)])
  expect_fault(surface, each([], plot()[..2] + plot()[..1]), [], [], :area, :too_few_corners)
  expect_fault(surface, plot() + [at(Int.min_value(), 0)], [], [], :corner(4), :out_of_range)

  points = [point(1, 1), each(point(far + 1, 1), point(2, 2, -far - 1))]
  second = Item.line_point(LinePoint { line: 0, index: 1 })
  expect_fault(surface, plot(), points, [], :point(1), :out_of_range)
  expect_fault(surface, plot(), [], [points], second, :out_of_range)
}

test "a new line is refused as it would be by itself" {
  (sound, bow) = (level([(1, 1), (2, 1)]), level([(10, 10), (20, 20), (20, 10), (10, 20)]))
  short = each(level([]), level([(3, 3), (3, 3)]))
  expect_fault(Surface.new(), plot(), [], [sound, short], :line(1), :too_short)
  expect_fault(Surface.new(), plot(), [], [sound, bow], :line(1), :crosses_itself)
}

test "a trim with no position is refused" {
  slit = area([(0, 0), (30, 0), (30, 100), (12, 100), (10, 1), (11, 100), (0, 100)])
  expect_fault(of_lines([level([(1, 20), (20, 20)])]), slit, [], [], :pieces_of(1), :no_position)
}

test "two trims can't give one position two heights, unless an old or a new point gives it one" {
  var surface = of_lines([level([(-30, 51), (10, 50)]), [point(-30, 49, 90), point(5, 50, 90)]])
  expect_fault(surface, plot(), [], [], :pieces_of(2), :two_heights)

  meeting = point(0, 50, 7)
  if each(true, false) {
    surface.add_points([meeting])
    _ = surface.replace_area(plot(), [], [])
  } else {
    _ = surface.replace_area(plot(), [meeting], [])
  }

  expect surface.breaklines().map(line => line.points)
    == [[point(-30, 51), meeting], [point(-30, 49, 90), meeting]]
}

// The line passes just north of (-6, 51), and its piece would pass just south of it.
test "a piece can't be rounded across an old line or a new one" {
  (lip, spur) = (level([(-1000, 150), (1000, -49)]), level([(-6, 51), (-6, 10)]))
  expect_fault(of_lines([lip, spur]), plot(), [], [], :pieces_of(1), :crosses(:breakline(2)))

  horned = area([(100, 0), (100, 100), (0, 100), (0, 40), (-6, 51), (-7, 0)])
  expect_fault(of_lines([lip]), horned, [], [spur], :pieces_of(1), :crosses(:line(0)))
}

test "a piece that rounds to one position takes no id, and adds no point" {
  var surface = of_lines([level([(0, 1), (5, 1)])])
  answer = surface.replace_area(area([(0, 0), (10, 0), (1, 10)]), [], [level([(2, 2), (3, 3)])])
  expect answer.removed[0].pieces.is_empty() and answer.line_ids == [2]
  expect in_order(surface.points()) == level([(0, 1), (2, 2), (3, 3)])
}

test "a point on the edge stays, and takes a new height if it's given one" {
  var surface = surface_of([point(0, 0, 1), point(0, 50, 1), point(1, 50, 1)])
  _ = surface.replace_area(plot(), [point(0, 50, 2)], [])
  expect in_order(surface.points()) == [point(0, 0, 1), point(0, 50, 2)]
}

test "the largest surface that can be given can be dug from top to bottom" {
  corners = [(-far, -far), (far, -far), (far, far), (-far, far)]
  var surface = surface_of(corners.map(((x, y)) => point(x, y, far)))
  answer = surface.replace_area(area(corners), corners.map(((x, y)) => point(x, y, -far)), [])
  expect answer.cut.is_near(8e33, 1e19) and answer.fill == 0.0
}

fn words(item: Item, problem: Problem) -> Text { explain(:cannot_replace(Fault { item, problem })) }

test "a refusal says in words what's at fault" {
  place = LinePoint { line: 1, index: 2 }
  expect words(:area, :too_few_corners) == "the area needs three different corners"
  expect words(:corner(2), :edge_meets_itself)
    == "the area's edge meets itself between corner 2 and the next"
  expect words(:point(3), :out_of_range) == "point 3 has a number beyond 100000000000 mm"
  expect words(:line_point(place), :two_heights)
    == "point 2 of new line 1 would give one position two heights"
  expect words(:leg(place), :outside_area)
    == "the leg from point 2 of new line 1 goes outside the area"
  expect words(:line(0), :too_short) == "new line 0 needs two different points"
  expect words(:line(0), :crosses_itself) == "new line 0 would cross itself"
  expect words(:pieces_of(4), :crosses(:breakline(5)))
    == "what's left of breakline 4 would cross breakline 5"
  expect words(:pieces_of(4), :no_position)
    == "what's left of breakline 4 can't be rounded to end outside the area"
  expect words(:breakline(4), :grazes_edge) == "breakline 4 grazes the edge of the area"
}
