import ../pit { Point, Surface }
import ./model { Xy, corners }

pub fn point(x: Int, y: Int, z: Int = 0) -> Point { Point { x, y, z } }

pub fn surface_of(points: [Point]) -> Surface {
  var surface = Surface.new()
  surface.add_points(points)
  surface
}

// The triangles seen from above, in an order that doesn't depend on how they're stored.
pub fn plan(surface: Surface) -> List<List<Xy>> {
  surface.triangles().map(triangle => corners(triangle).sorted()).sorted()
}

pub fn in_order(points: [Point]) -> List<Point> { points.sorted_by(p => (p.x, p.y)) }
