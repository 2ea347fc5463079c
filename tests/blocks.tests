// Digs blocks side by side, where one block's trim is on the edge of the next.

import ../pit { Breakline, Point, Replacement, Surface }
import ./fields { plateau, plateau_with_lip }
import ./helpers { area, at, in_order, level, plan, point, raised, with_lines }
import ./model { Xy }

const west = [(20_000, 40_000), (50_000, 40_000), (50_000, 60_000), (20_000, 60_000)]
const east = [(50_000, 40_000), (80_000, 40_000), (80_000, 60_000), (50_000, 60_000)]

fn dig(
  edit surface: Surface,
  block: [Xy],
  points: [Point] = [],
  lines: [List<Point>] = [],
) -> Replacement {
  surface.replace_area(area(block), level(block) + points, lines)
}

test "two blocks leave the same ground in either order, or as one area" {
  var surface = plateau_with_lip(), at_once = plateau_with_lip()
  (first, second) = each((west, east), (east, west))
  _ = dig(edit surface, first)
  answer = dig(edit surface, second)
  expect answer.cut.is_near(7000e9, 1.0) and answer.fill == 0.0
  expect surface.points().size == 14 and surface.height_at(at(50_000, 50_000)) == 0.0
  expect surface.volume_above(0).is_near(164_000e9 / 3.0, 1.0)

  _ = dig(edit at_once, [west[0], east[0], east[1], east[2], east[3], west[3]])
  expect in_order(surface.points()) == in_order(at_once.points()) and plan(surface) == plan(at_once)
}

test "a gap of a millimeter between two blocks leaves the lip standing in it" {
  var surface = plateau_with_lip()
  _ = dig(edit surface, west)
  answer = dig(edit surface, [(50_001, 40_000), east[1], east[2], (50_001, 60_000)])
  expect answer.cut.is_near(5000e9, 0.0005e9) and surface.points().size == 18
  expect surface.breaklines()
    .has(Breakline { id: 4, points: raised([(50_000, 50_000), (50_001, 50_000)]) })
}

test "a removed line's end stays on the edge if the call gives its position" {
  var surface = plateau_with_lip()
  _ = dig(edit surface, west)
  _ = dig(edit surface, east, [point(50_000, 50_000, 3000)])
  expect surface.points().has(point(50_000, 50_000, 3000))
}

test "an end goes if a new line only passes through it" {
  var surface = plateau_with_lip()
  _ = dig(edit surface, west)
  _ = dig(edit surface, east, [], [[point(50_000, 40_000), point(50_000, 60_000)]])
  expect surface.points().size == 14 and surface.height_at(at(50_000, 50_000)) == 0.0
}

fn plateau_with_spur() -> Surface {
  var surface = with_lines(plateau(), [raised([(50_000, 50_000), (70_000, 50_000)])])
  surface.add_points(raised([(80_000, 50_000)]))
  surface
}

test "a surveyed end goes too, and any other point on the edge stays" {
  var surface = plateau_with_spur()
  _ = dig(edit surface, east)
  expect in_order(surface.points())
    == in_order(plateau().points() + level(east) + raised([(80_000, 50_000)]))
}

test "an end stays if another line lists it" {
  var surface = with_lines(plateau_with_spur(), [raised([(30_000, 50_000), (50_000, 50_000)])])
  _ = dig(edit surface, east)
  expect surface.points().size == 11 and surface.points().has(point(50_000, 50_000, 10_000))
}

test "an end goes from a line that stays and only passes through it" {
  along = raised([(50_000, 30_000), (50_000, 70_000)])
  var surface = with_lines(plateau_with_spur(), [along])
  _ = surface.replace_area(area(east), [], [])
  expect surface.points().size == 7 and surface.breaklines().map(line => line.points) == [along]
}

test "an end stays if its own piece lists it, or another line's trim is there" {
  hook = raised([(50_000, 50_000), (40_000, 55_000), (60_000, 55_000)])
  ramp = raised([(40_000, 45_000), (60_000, 55_000)])
  var surface = each(with_lines(plateau(), [hook]), with_lines(plateau_with_spur(), [ramp]))
  _ = dig(edit surface, east)
  expect surface.points().has(point(50_000, 50_000, 10_000))
}

test "a ring has no end, so its first point stays on the edge" {
  ring = raised([(50_000, 50_000), (60_000, 45_000), (60_000, 55_000), (50_000, 50_000)])
  var surface = with_lines(plateau(), [ring])
  _ = dig(edit surface, east)
  expect surface.breaklines().is_empty() and surface.points().has(ring[0])
}
