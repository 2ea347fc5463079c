// Worked examples of replacing an area.

import ../pit { Breakline, LinePoint, Point, Position, RemovedLine }
import ./fields { field, field_with_lip, square }
import ./helpers { area, at, in_order, level, of_lines, point, surface_of, with_lines }
import ./refusals { expect_fault }

fn notched() -> List<Position> { area(square[..3]) + [at(50_000, 40_000)] + area(square[3..]) }

fn northward() -> List<Point> { level([(50_000, 30_000), (50_000, 70_000)]) }

fn west_piece() -> Breakline {
  Breakline { id: 2, points: [point(0, 50_000, 10_000), point(20_000, 50_000, 12_000)] }
}

fn east_piece(id: Int) -> Breakline {
  Breakline { id, points: [point(80_000, 50_000, 18_000), point(100_000, 50_000, 20_000)] }
}

test "a bench is dug into level ground" {
  var surface = field()
  surface.add_points([point(50_000, 50_000)])
  floor = [(30_000, 30_000), (70_000, 30_000), (70_000, 70_000), (30_000, 70_000), (30_000, 30_000)]
  rings = [level(square[..] + square[..1]), floor.map(((x, y)) => point(x, y, -10_000))]
  answer = surface.replace_area(area(square), [], rings)
  expect answer.line_ids == [1, 2] and answer.removed.is_empty() and surface.points().size == 12
  expect answer.cut.is_near(76_000e9 / 3.0, 1.0) and answer.fill == 0.0
}

test "a lip is trimmed at both sides of the area, whichever way its corners run" {
  var surface = field_with_lip()
  answer = surface.replace_area(each(area(square), area(square).reversed()), [], [northward()])
  expect answer.line_ids == [4] and answer.removed == [RemovedLine { id: 1, pieces: [2, 3] }]
  expect surface.breaklines()
    == [west_piece(), east_piece(3), Breakline { id: 4, points: northward() }]
  expect surface.remove_breakline(1) fails :no_such_breakline(1)
}

test "a lip keeps a piece in the area's notch" {
  var surface = field_with_lip()
  answer = surface.replace_area(notched(), [], [])
  middle = Breakline {
    id: 3,
    points: [point(42_500, 50_000, 14_250), point(57_500, 50_000, 15_750)],
  }

  expect answer.removed == [RemovedLine { id: 1, pieces: [2, 3, 4] }]
  expect surface.breaklines() == [west_piece(), middle, east_piece(4)]
}

test "a ring leaves one piece, a line on the edge stays, and one inside goes" {
  ring = [(10_000, 10_000), (50_000, 10_000), (50_000, 50_000), (10_000, 50_000), (10_000, 10_000)]
  along = level([(80_000, 10_000), (80_000, 90_000)])
  var surface =
    with_lines(field(), [level(ring), along, level([(60_000, 60_000), (70_000, 70_000)])])
  answer = surface.replace_area(area(square), [], [])
  piece = [(20_000, 50_000), (10_000, 50_000), (10_000, 10_000), (50_000, 10_000), (50_000, 20_000)]
  expect answer.removed == [RemovedLine { id: 1, pieces: [4] }, RemovedLine { id: 3, pieces: [] }]
  expect surface.breaklines()
    == [Breakline { id: 2, points: along }, Breakline { id: 4, points: level(piece) }]
  expect surface.points().size == 11 and answer.cut == 0.0 and answer.fill == 0.0
}

test "a trim that's halfway between two positions goes to the lesser" {
  var surface = of_lines([[point(0, 0), point(100_000, 50_000, 30_000)]])
  _ = surface.replace_area(
    area([(20_001, 0), (80_000, 0), (80_000, 80_000), (20_001, 80_000)]),
    [],
    [],
  )
  expect surface.breaklines() == [
    Breakline { id: 2, points: [point(0, 0), point(20_001, 10_000, 6000)] },
    Breakline { id: 3, points: [point(80_000, 40_000, 24_000), point(100_000, 50_000, 30_000)] },
  ]
}

test "a trim isn't rounded into the area, and its height follows a point on the leg" {
  var surface = with_lines(surface_of([point(30_000, 0, 9000)]), [level([(0, 0), (100_000, 0)])])
  corners = area([(50_000, -1000), (60_000, -1000), (60_000, 4000), (50_003, 4000)])
  line = level([(50_003, 4000), (50_000, -1000)])
  expect surface.replace_area(corners, [], [line]).line_ids == [4]
  expect surface.breaklines() == [
    Breakline { id: 2, points: [point(0, 0), point(30_000, 0, 9000), point(50_000, 0, 6428)] },
    Breakline { id: 3, points: [point(60_000, 0, 5143), point(100_000, 0)] },
    Breakline { id: 4, points: line },
  ]
}

test "the whole survey is replaced by a wider one, whose new ground isn't counted" {
  var surface = field()
  corners = area([(-10_000, -10_000), (210_000, -10_000), (210_000, 210_000), (-10_000, 210_000)])
  west = [point(0, 0, -10_000), point(0, 100_000, -10_000)]
  east = [point(200_000, 0, 30_000), point(200_000, 100_000, 30_000)]
  answer = surface.replace_area(corners, west[..] + east, [])
  expect answer.cut.is_near(25_000e9, 1.0) and answer.fill.is_near(25_000e9, 1.0)
  expect in_order(surface.points()) == west[..] + east
}

test "a peak is taken away, and its slopes outside the area count too" {
  var surface = field()
  surface.add_points([point(50_000, 50_000, 30_000)])
  answer = surface.replace_area(area(square), [], [])
  expect answer.cut.is_near(100_000e9, 1.0) and answer.fill == 0.0
  expect in_order(surface.points()) == in_order(field().points())
}

test "cut counts the ground that's bridged over a bay in the survey's edge" {
  meters = [(0, 0), (200, 0), (200, 50), (50, 50), (50, 200), (0, 200), (0, 0)]
  ring = meters.map(((x, y)) => point(x * 1000, y * 1000, 10_000))
  var surface = of_lines([ring])
  corners = [(190_000, 40_000), (200_000, 40_000), (200_000, 50_000), (190_000, 50_000)]
  points = corners.map(((x, y)) => point(x, y, if (x, y) == corners[2] { 0 } else { 10_000 }))
  answer = surface.replace_area(area(corners), points, [])
  expect answer.removed.is_empty() and answer.cut.is_near(8000e9 / 3.0, 1.0) and answer.fill == 0.0
}

test "ground that drops out of the outline isn't cut, though the volume loses it" {
  var surface = surface_of([0, 50_000, 100_000].flat_map(x => {
    [point(x, 0, 10_000), point(x, 100_000, 10_000)]
  }))

  expect surface.volume_above(0) == 100_000e9
  corners = area([(50_000, -10_000), (110_000, -10_000), (110_000, 110_000), (50_000, 110_000)])
  answer = surface.replace_area(corners, level([(60_000, 0), (60_000, 100_000)]), [])
  expect answer.cut.is_near(5000e9, 1.0) and answer.fill == 0.0
  expect surface.volume_above(0) == 55_000e9 and surface.height_at(at(70_000, 0)) is none
}

test "a refusal names what's at fault, and changes nothing" {
  bow = area([square[0], square[2], square[1], square[3]])
  expect_fault(field_with_lip(), bow, [], [], :corner(2), :edge_meets_itself)
  expect_fault(
    field_with_lip(),
    area(square),
    [point(80_001, 50_000)],
    [],
    :point(0),
    :outside_area,
  )

  start = LinePoint { line: 0, index: 0 }
  over_notch = level([(25_000, 60_000), (75_000, 60_000)])
  expect_fault(field_with_lip(), notched(), [], [over_notch], :leg(start), :outside_area)

  lines = [northward(), level([(30_000, 40_000), (70_000, 40_000)])]
  expect_fault(field_with_lip(), area(square), [], lines, :line(1), :crosses(:line(0)))

  above = [point(50_000, 30_000, 1)]
  expect_fault(field_with_lip(), area(square), above, lines[..1], :line_point(start), :two_heights)
}
