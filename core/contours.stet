// Traces contours. Ground that's exactly at a level counts as above it, so each triangle is cut in
// one place or not at all, and a contour never forks.

import ./geometry { Millimeters }
import ./height { quotient }
import ./mesh { Edge, Mesh, twin }

pub data ContourPoint { x: F64, y: F64 }

// One unbroken line at a level, with the higher ground on its left. Either it's a ring, whose last
// point repeats its first, or it runs from the outline to the outline.
pub data Contour { level: Int, points: List<ContourPoint> }

// A contour enters a triangle by its downhill edge, which goes from above the level to below it.
pub fn trace_levels(mesh: Mesh, wanted: [Millimeters]) -> List<Contour> {
  var levels = wanted.sorted()
  levels.dedup()

  var entries = List.filled(levels.size, List<Edge>())
  mesh.each_triangle(first => {
    for edge in [first, mesh.next(first), mesh.previous(first)] {
      (top, bottom) = (mesh.height(mesh.origin(edge)), mesh.height(mesh.target(edge)))
      if top <= bottom { continue }
      var index = levels.partition_point(level => level <= bottom)
      while index < levels.size and levels[index] <= top {
        entries[index].push(edge)
        index += 1
      }
    }
  })

  var contours = List<Contour>()
  for index, level in levels { contours.append(trace_level(mesh, level, entries[index])) }
  contours
}

fn trace_level(mesh: Mesh, level: Millimeters, entries: [Edge]) -> List<Contour> {
  // Lines that come in over the outline are traced first, so what's left is rings. The rest of the
  // key makes the answer the same however the edges are numbered.
  starts = entries.sorted_by(edge => {
    (mesh.is_ground(twin(edge)), mesh.spot(mesh.origin(edge)), mesh.spot(mesh.target(edge)))
  })

  var contours = List<Contour>(), entered = Set<Edge>()
  for start in starts {
    if entered.has(start) { continue }
    var edge = start, points: List<ContourPoint> = [crossing(mesh, start, level)]
    while mesh.is_ground(edge) and not entered.has(edge) {
      entered.add(edge)
      is_apex_above = mesh.height(mesh.apex(edge)) >= level
      edge = twin(if is_apex_above { mesh.next(edge) } else { mesh.previous(edge) })
      points.push(crossing(mesh, edge, level))
    }

    // Each edge of a point that's exactly at the level is crossed at that point.
    points.dedup()
    if points.size > 1 { contours.push(Contour { level, points }) }
  }

  contours
}

fn crossing(mesh: Mesh, downhill: Edge, level: Millimeters) -> ContourPoint {
  (top, bottom) = (mesh.origin(downhill), mesh.target(downhill))
  (above, below) = (i128(mesh.height(top) - level), i128(level - mesh.height(bottom)))
  (p, q) = (mesh.spot(top), mesh.spot(bottom))
  ContourPoint {
    x: quotient(below * p.x + above * q.x, above + below),
    y: quotient(below * p.y + above * q.y, above + below),
  }
}
