// Breaklines that share a stretch, with each other or with themselves.

import ../pit { Surface }
import ./helpers { level, of_level_lines }
import ./model { Xy }

const lip = [(0, 0), (10000, 0)]

test "a line that follows a lip for a millimeter, and leaves on its other side, is refused" {
  ramp = [(5000, -3000), (5000, 0), (5001, 0), (5001, 3000)]
  var surface = of_level_lines([lip])
  expect surface.add_breakline(level(ramp)) fails :crosses_breakline(1)
  expect surface.add_breakline(level(ramp.reversed())) fails :crosses_breakline(1)
  expect surface.points() == level(lip)
  expect surface.add_breakline(level([(0, 1000), (10000, 1000)])) == 2

  var ramp_first = of_level_lines([ramp])
  expect ramp_first.add_breakline(level(lip)) fails :crosses_breakline(1)
}

test "a line may leave by the side it came from, where the lip ends, or after turning back" {
  line: List<Xy> = each(
    [(4000, -3000), (4000, 0), (6000, 0), (6000, -3000)],
    [(4000, -3000), (4000, 0), (10000, 0), (10000, 3000)],
    [(4000, -3000), (4000, 0), (7000, 0), (5000, 0), (5000, 3000)],
  )

  var surface = of_level_lines([lip])
  expect surface.add_breakline(level(line)) == 2
}

test "a ramp can pass over a lip as two lines that end on it" {
  var surface = of_level_lines([lip])
  expect surface.add_breakline(level([(4000, -3000), (4000, 0), (6000, 0)])) == 2
  expect surface.add_breakline(level([(6000, 0), (6000, 3000)])) == 3
}

test "a stretch may turn a corner" {
  var surface = of_level_lines([[(0, 0), (10000, 0), (10000, 10000)]])
  start: List<Xy> = [(4000, -3000), (4000, 0), (10000, 0), (10000, 6000)]
  expect surface.add_breakline(level(start + [(7000, 6000)])) fails :crosses_breakline(1)
  expect surface.add_breakline(level(start + [(13000, 6000)])) == 2
}

test "a stretch goes on through a ring's first point, and rings that never part don't cross" {
  ring = [(0, 0), (10000, 0), (10000, 10000), (0, 10000), (0, 0)]
  line = [(-3000, 4000), (0, 4000), (0, 0), (4000, 0), (4000, 3000)]
  var surface = of_level_lines([ring])
  expect surface.add_breakline(level(line)) fails :crosses_breakline(1)
  expect surface.add_breakline(level(ring)) == 2
  expect surface.add_breakline(level(ring.reversed())) == 3
}

test "a stretch may go more than once around a ring" {
  lap: List<Xy> = [(0, 0), (10000, 0), (10000, 10000), (0, 10000)]
  var surface = of_level_lines([lap + [(0, 0)]])
  laps = [(-3000, -3000)] + lap + lap + lap
  expect surface.add_breakline(level(laps + [(3000, 7000)])) fails :crosses_breakline(1)
  expect surface.add_breakline(level(lap + lap + [(0, 0)])) == 2
}

test "a line that crosses itself along a stretch is refused for that, before any other crossing" {
  line = [(0, 0), (10000, 0), (10000, 5000), (4000, 5000), (4000, 0), (6000, 0), (6000, -5000)]
  var surface = each(Surface.new(), of_level_lines([[(1000, -1000), (1000, 1000)]]))
  expect surface.add_breakline(level(line)) fails :crosses_itself
}

test "each stretch is judged by itself, so crossing back doesn't make up for crossing" {
  over: List<Xy> = [(2000, -3000), (2000, 0), (3000, 0), (3000, 3000)]
  back: List<Xy> = [(7000, 3000), (7000, 0), (8000, 0), (8000, -3000)]
  var surface = of_level_lines([lip])
  expect surface.add_breakline(level(over + back)) fails :crosses_breakline(1)
}

test "a line that crosses along a stretch isn't excused by coming back to end on it" {
  line = [(4000, -3000), (4000, 0), (6000, 0), (6000, 3000), (5000, 3000), (5000, 0)]
  var surface = of_level_lines([lip])
  expect surface.add_breakline(level(line)) fails :crosses_breakline(1)
}
