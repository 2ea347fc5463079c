// Checks that a call is refused for the right reason, and leaves no trace.

import ../pit { Fault, Item, Point, Position, Problem, Refusal, Surface }
import ./helpers { level }

// A replacement is refused for a fault, which is an item and its problem.
pub fn expect_fault(
  before: Surface,
  corners: [Position],
  points: [Point],
  lines: [List<Point>],
  item: Item,
  problem: Problem,
) {
  var surface = copy before
  expect surface.replace_area(corners, points, lines) fails :cannot_replace(Fault { item, problem })
  expect_no_trace(surface, before)
}

pub fn expect_join_refused(before: Surface, first: Int, second: Int, reason: Refusal) {
  var surface = copy before
  expect surface.join_breaklines(first, second) fails reason
  expect_no_trace(surface, before)
}

fn expect_no_trace(take surface: Surface, take before: Surface) {
  expect surface.points() == before.points() and surface.triangles() == before.triangles()
  expect surface.breaklines() == before.breaklines()

  // No id was used up.
  apart = level([(-900_000, 0), (-900_000, 1)])
  expect surface.add_breakline(apart) == before.add_breakline(apart)
}
