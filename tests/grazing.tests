// Areas whose edge runs within a millimeter of a breakline.

import ../pit { Point, Position, Surface }
import ./fields { plateau_with_lip }
import ./helpers { area, in_order, level, of_lines, plan, point, raised, surface_of, with_lines }
import ./model { Xy }
import ./refusals { expect_fault }

fn slope(lines: [List<Xy>]) -> Surface {
  corners = level([(0, -50_000), (100_000, -50_000), (100_000, 80_000), (0, 80_000)])
  with_lines(surface_of(corners), lines.map(line => raised(line)))
}

fn strip(a: Int, b: Int) -> List<Position> {
  area([(20_000, a), (80_000, b), (80_000, 40_000), (20_000, 40_000)])
}

fn lip() -> List<Xy> { [(0, 0), (100_000, 30_001)] }

fn expect_grazing(surface: Surface, corners: [Position], id: Int = 1) {
  expect_fault(surface, corners, [], [], :breakline(id), :grazes_edge)
}

fn lines_left(take surface: Surface, corners: [Position]) -> List<List<Point>> {
  _ = surface.replace_area(corners, [], [])
  surface.breaklines().map(line => line.points)
}

fn expect_unchanged(before: Surface, corners: [Position]) {
  var surface = copy before
  answer = surface.replace_area(corners, [], [])
  expect answer.cut == 0.0 and answer.fill == 0.0 and surface.breaklines() == before.breaklines()
  expect in_order(surface.points()) == in_order(before.points()) and plan(surface) == plan(before)
}

test "an area that's drawn along a slanting lip is refused" {
  expect_grazing(slope([lip()]), strip(each(6000, 6001), 24_000))
}

test "an area that misses the lip, or has it 2 mm inside, is accepted" {
  expect_unchanged(slope([lip()]), strip(6001, 24_001))
  expect lines_left(slope([lip()]), strip(5998, 23_998))
    == [raised([(0, 0), (20_000, 6000)]), raised([(80_000, 24_001), (100_000, 30_001)])]
}

test "a line may graze over several legs" {
  line = [(0, 0), (20_000, 6000), (50_001, 15_001), (80_000, 24_000), (100_000, 30_000)]
  expect_grazing(slope([line]), strip(6000, 24_000))
}

test "following the edge, ending just inside it and being 1 mm inside aren't grazing" {
  expect_unchanged(slope([[(0, 0), (100_000, 30_000)]]), strip(6000, 24_000))
  expect lines_left(slope([[(50_001, -10_000), (50_001, 15_001)]]), strip(6000, 24_000))
    == [raised([(50_001, -10_000), (50_001, 15_000)])]

  corners = area([(20_000, 49_999), (80_000, 49_999), (80_000, 60_000), (20_000, 60_000)])
  expect lines_left(plateau_with_lip(), corners)
    == [raised([(0, 50_000), (20_000, 50_000)]), raised([(80_000, 50_000), (100_000, 50_000)])]
}

test "a ring grazes wherever it starts, and a line that starts inside doesn't" {
  around = [(50_001, 15_001), (80_000, 24_000), (50_000, 0), (20_000, 6000)]
  start = each(0..4)
  expect_grazing(slope([around[start..] + around[..start + 1]]), strip(6000, 24_000))
  expect lines_left(slope([around[..] + [(40_001, 12_001)]]), strip(6000, 24_000))
    == [raised(around[1..])]
}

test "touching the edge from inside is meeting it" {
  line = [(30_000, 30_000), (30_000, 9000), (50_001, 15_001), (70_000, 21_000), (70_000, 30_000)]
  expect_grazing(slope([line]), strip(6000, 24_000))

  // The lip comes in beside the first side, touches the corner where that ends, and stays inside.
  dented = [(20_001, 6000), (50_000, 15_000), (80_000, 0), (80_000, 40_000), (20_001, 40_000)]
  expect_grazing(slope([[(0, 0), (100_000, 30_000)]]), area(dented))
}

test "a line that's near one side and then another doesn't graze" {
  corners = strip(6000, 24_000)
  split = corners[..1] + area([(50_000, 15_000)]) + corners[1..]
  var surface = slope([lip()])
  answer = surface.replace_area(split, [], [])
  expect answer.cut.is_near(2000.020e9, 0.0005e9) and answer.fill.is_near(0.020e9, 0.0005e9)
  expect surface.breaklines().map(line => line.points)
    == [raised([(0, 0), (20_000, 6000)]), raised([(80_000, 24_001), (100_000, 30_001)])]
}

test "three corners along a lip spare it, if they're 2 mm short of it or on its own points" {
  surveyed: List<Xy> = [(0, 0), (20_000, 6000), (50_000, 15_000), (80_000, 24_000), lip()[1]]
  (line, shift) = each((lip(), 2), (surveyed, 0))
  corners = strip(6000 + shift, 24_000 + shift)
  expect_unchanged(slope([line]), corners[..1] + area([(50_000, 15_000 + shift)]) + corners[1..])
}

test "a line that goes in exactly 1 mm from a side doesn't graze, and one that's nearer does" {
  corners = area([(20_000, 0), (80_000, 0), (80_000, 40_000), (20_000, 40_000)])
  line = level([(10_000, 1), (20_000, 1), (50_000, 0), (50_000, -10_000)])
  expect lines_left(of_lines([line]), corners) == [line[..2], line[2..]]
  expect_grazing(of_lines([line[..1] + line[2..]]), corners)
}

test "each old line is judged for grazing and for rounding before the next is judged at all" {
  low = level([(17_000, 30_001), (21_000, 30_000)])
  high = [point(17_000, 29_999, 90), point(20_500, 30_000, 90)]
  grazing = level([(20_000, 6000), (50_001, 15_001), (80_000, 24_000)])
  corners = strip(6000, 24_000)
  surface = of_lines([low, high, grazing])
  expect_fault(surface, corners, [], [], :pieces_of(2), :two_heights)
  expect_grazing(of_lines([low, grazing, high]), corners, 2)
}

test "the least id is named, after a fault of the call's own and before lines that cross" {
  west = [(20_000, 6000), (30_001, 9001), (40_000, 12_000)]
  east = [(60_000, 18_000), (70_001, 21_001), (80_000, 24_000)]
  ending = [(50_001, -10_000), (50_001, 15_001)]
  surface = each(slope([ending, west, east]), slope([ending, east, west]))
  corners = strip(6000, 24_000)
  bow = level([(30_000, 30_000), (40_000, 35_000), (40_000, 30_000), (30_000, 35_000)])
  expect_fault(surface, corners, [], [bow], :breakline(2), :grazes_edge)
  expect_fault(surface, corners, [point(0, 0)], [], :point(0), :outside_area)
}
