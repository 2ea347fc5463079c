// Carries the mesh's proofs over to the surface's breaklines and triangles.

part of pit

proof fn triangles_are_right(surface: Surface, edges: [Edge], triangles: [Triangle]) {
  require surface.mesh.lists_triangles(edges), triangles.size == edges.size
  require every i in 0..edges.size { triangles[i].shape() == surface.mesh.shape(edges[i]) }
  claim every i in 0..edges.size { triangles[i].shape().is_counterclockwise() } by {
    mesh.triangle_is_upright(surface.mesh, edges[i])
  }

  claim every q: Probe {
    if surface.mesh.outlines(q) {
      any t in triangles { t.shape().encloses(q) }
    }
  } by {
    mesh.triangles_cover(surface.mesh, edges, q)
  }

  claim every j in 0..edges.size {
    every i in 0..j { are_apart(triangles[i].shape(), triangles[j].shape()) }
  } by {
    prove every q: Probe {
      not triangles[i].shape().encloses(q) or not triangles[j].shape().encloses(q)
    } by {
      mesh.triangles_are_apart(surface.mesh, edges[j], edges[i], q)
    }
  }

  claim every i in 0..edges.size {
    every id, path in surface.breaklines { path.misses(triangles[i].shape()) }
  } by {
    prove every index in 0..path.spots.size - 1 {
      every q: Probe {
        if path.holds(index, q) { not triangles[i].shape().has_inside(q) }
      }
    } by {
      mesh.leg_misses_triangle(surface.mesh, edges[i], Leg { breakline: id, index }, q)
    }
  }
}

proof fn listed_legs_are_found(surface: Surface, vertex: Vertex, spot: Spot, legs: [Leg]) {
  require surface.mesh.has_vertex(vertex, spot), surface.mesh.lists_legs_at(legs, :vertex(vertex))
  claim every id, path in surface.breaklines {
    every index in 0..path.spots.size - 1 {
      if spot == path.spots[index] or spot == path.spots[index + 1] {
        legs.has(Leg { breakline: id, index })
      }
    }
  } by {
    (from, to) = (path.spots[index], path.spots[index + 1])
    mesh.vertex_has_leg(surface.mesh, vertex, spot, legs, Leg { breakline: id, index }, from, to)
  }
}
