// Reads heights off the mesh. Each is worked out as an exact fraction and rounded only at the end,
// so level ground is exactly level.

import ./geometry { Spot, double_area, grid_distance }
import ./mesh { Edge, Mesh, Place }

// Returns the height at a spot, which is at `place`, or none if it's outside the outline.
pub fn height_in(mesh: Mesh, place: Place, spot: Spot) -> F64? {
  match place {
    :vertex(vertex) => F64(mesh.height(vertex))
    :edge(edge) => if mesh.joins_points(edge) { height_on_edge(mesh, edge, spot) } else { none }
    :face(edge) => if mesh.is_ground(edge) { height_in_face(mesh, edge, spot) } else { none }
  }
}

fn height_on_edge(mesh: Mesh, edge: Edge, spot: Spot) -> F64 {
  (a, b) = (mesh.origin(edge), mesh.target(edge))
  (to_a, to_b) = (i128(grid_distance(spot, mesh.spot(a))), i128(grid_distance(spot, mesh.spot(b))))
  quotient(to_b * mesh.height(a) + to_a * mesh.height(b), to_a + to_b)
}

fn height_in_face(mesh: Mesh, edge: Edge, spot: Spot) -> F64 {
  [a, b, c] = mesh.triangle(edge)
  (p, q, r) = (mesh.spot(a), mesh.spot(b), mesh.spot(c))
  weighted = double_area(spot, q, r) * mesh.height(a)
    + double_area(p, spot, r) * mesh.height(b)
    + double_area(p, q, spot) * mesh.height(c)
  quotient(weighted, double_area(p, q, r))
}

// Divides, with a result that's exact if it's a whole number of millimeters.
pub fn quotient(numerator: i128, denominator: i128) -> F64 {
  require denominator > 0

  whole = numerator.floor_div(denominator)
  F64(whole) + F64(numerator - whole * denominator) / F64(denominator)
}
