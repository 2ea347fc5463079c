// Short ways to write points, areas and surfaces, and to compare them.

import ../pit { Point, Position, Surface }
import ./model { Xy, corners }

pub fn point(x: Int, y: Int, z: Int = 0) -> Point { Point { x, y, z } }

// The points of a line at a height of 0.
pub fn level(line: [Xy]) -> List<Point> { line.map(((x, y)) => point(x, y)) }

// The same at a height of 10 m.
pub fn raised(line: [Xy]) -> List<Point> { line.map(((x, y)) => point(x, y, 10_000)) }

pub fn at(x: Int, y: Int) -> Position { Position { x, y } }

pub fn area(corners: [Xy]) -> List<Position> { corners.map(((x, y)) => at(x, y)) }

pub fn is_close(a: F64, b: F64) -> Bool { (a - b).abs() < 1e-9 }

pub fn surface_of(points: [Point]) -> Surface {
  var surface = Surface.new()
  surface.add_points(points)
  surface
}

pub fn with_lines(take surface: Surface, lines: [List<Point>]) -> Surface {
  for line in lines { _ = surface.add_breakline(line) }
  surface
}

pub fn of_lines(lines: [List<Point>]) -> Surface { with_lines(Surface.new(), lines) }

pub fn of_level_lines(lines: [List<Xy>]) -> Surface { of_lines(lines.map(line => level(line))) }

// The triangles seen from above, in an order that doesn't depend on how they're stored.
pub fn plan(surface: Surface) -> List<List<Xy>> {
  surface.triangles().map(triangle => corners(triangle).sorted()).sorted()
}

pub fn in_order(points: [Point]) -> List<Point> { points.sorted_by(p => (p.x, p.y)) }
