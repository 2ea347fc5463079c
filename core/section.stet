// Cuts the ground along a straight line.

import ./geometry { Spot, double_area }
import ./height { height_in, quotient }
import ./mesh { Edge, Mesh, Place }

// A point of a cross section, at a level distance from the start of the line.
pub data Station { distance: F64, x: F64, y: F64, z: F64 }

pub fn stations(mesh: Mesh, from: Spot, to: Spot) -> List<Station> {
  var found = List<Station>()
  start = mesh.locate(from)
  if station_at(mesh, start, from, from) is some(station) { found.push(station) }
  if from == to { return found }

  end = mesh.walk(start, from, to, place => {
    if station_passed(mesh, place, from, to) is some(station) { found.push(station) }
  })

  if station_at(mesh, end, to, from) is some(station) { found.push(station) }

  // Rounding can swap the distances of two stations that are all but in one place.
  for i in 1..found.size {
    found[i].distance = max(found[i].distance, found[i - 1].distance)
  }

  found
}

// These two return none outside the outline.
fn station_at(mesh: Mesh, place: Place, spot: Spot, from: Spot) -> Station? {
  Station {
    distance: F64(spot.x - from.x).hypot(F64(spot.y - from.y)),
    x: F64(spot.x),
    y: F64(spot.y),
    z: try height_in(mesh, place, spot),
  }
}

fn station_passed(mesh: Mesh, place: Place, from: Spot, to: Spot) -> Station? {
  match place {
    :vertex(vertex) => station_at(mesh, place, mesh.spot(vertex), from)
    :edge(edge) => if mesh.joins_points(edge) { crossing(mesh, edge, from, to) } else { none }
    :face(_) => panic("a walk passes only vertices and edges")
  }
}

// Each end of the edge is weighted by how far the other is from the line.
fn crossing(mesh: Mesh, edge: Edge, from: Spot, to: Spot) -> Station {
  (a, b) = (mesh.origin(edge), mesh.target(edge))
  (p, q) = (mesh.spot(a), mesh.spot(b))
  (p_weight, q_weight) = (double_area(from, to, q).abs(), double_area(from, to, p).abs())
  total = p_weight + q_weight
  east = quotient(p_weight * (p.x - from.x) + q_weight * (q.x - from.x), total)
  north = quotient(p_weight * (p.y - from.y) + q_weight * (q.y - from.y), total)
  Station {
    distance: east.hypot(north),
    x: F64(from.x) + east,
    y: F64(from.y) + north,
    z: quotient(p_weight * mesh.height(a) + q_weight * mesh.height(b), total),
  }
}
