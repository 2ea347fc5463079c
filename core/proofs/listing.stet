// What the other proofs come to, for a list with one edge of each triangle of the ground.

part of mesh

// It's the lowest-numbered side of a triangle of the ground.
pub spec fn Mesh.leads_triangle(self, edge: Int) -> Bool {
  layout = @layout()
  edge < layout.next(edge) and edge < layout.previous(edge) and layout.is_ground(edge)
}

pub spec fn Mesh.lists_triangles(self, edges: [Edge]) -> Bool {
  (every edge in edges { @leads_triangle(edge) })
    and (every j in 0..edges.size {
      every i in 0..j { edges[i] < edges[j] }
    })
    and every e in 0..@halves.size {
      not @leads_triangle(e) or any edge in edges { edge == e }
    }
}

// The corners of the triangle on the edge's left.
pub spec fn Mesh.shape(self, edge: Int) -> Shape {
  opaque
  Shape { a: @layout().first(edge), b: @layout().second(edge), c: @layout().third(edge) }
}

// Some three of the points enclose the probe, as they do any that's inside the convex hull.
pub spec fn Mesh.outlines(self, q: Probe) -> Bool {
  any a: Spot, b: Spot, c: Spot {
    @heights.has(a)
      and @heights.has(b)
      and @heights.has(c)
      and Shape { a: :at(a), b: :at(b), c: :at(c) }.encloses(q)
  }
}

proof fn leader_is_ground(mesh: Mesh, edge: Int, q: Probe) {
  require mesh.is_sound(), mesh.leads_triangle(edge)
  claim mesh.layout().is_inner(edge) and mesh.shape(edge).is_counterclockwise()
  claim mesh.shape(edge).encloses(q) == mesh.layout().holds(edge, q)
  claim if mesh.shape(edge).encloses(q) { is_on_map(q) }

  layout = mesh.layout()
  sound_at(layout, edge)
  if layout.holds(edge, q) {
    plane.enclosed_is_on_map(layout.first(edge), layout.second(edge), layout.third(edge), q)
  }
}

pub proof fn triangle_is_upright(mesh: Mesh, edge: Int) {
  require mesh.is_sound(), mesh.leads_triangle(edge)
  claim mesh.shape(edge).is_counterclockwise()

  leader_is_ground(mesh, edge, probe_at(:corner(0)))
}

pub proof fn triangles_cover(mesh: Mesh, edges: [Edge], q: Probe) {
  require mesh.is_sound(), mesh.is_settled(), mesh.lists_triangles(edges), mesh.outlines(q)
  claim any edge in edges { mesh.shape(edge).encloses(q) }

  prove every a: Spot, b: Spot, c: Spot {
    if mesh.heights.has(a)
        and mesh.heights.has(b)
        and mesh.heights.has(c)
        and Shape { a: :at(a), b: :at(b), c: :at(c) }.encloses(q) {
      any edge in edges { mesh.shape(edge).encloses(q) }
    }
  } by {
    layout = mesh.layout()
    plane.enclosed_is_on_map(:at(a), :at(b), :at(c), q)
    no_holes(layout, q)
    if range_list(0, layout.halves.size).first_where(e => layout.holds(e, q)) is some(face) {
      hull_is_ground(mesh, face, [a, b, c], q)
      leader = min(face, min(layout.next(face), layout.previous(face)))
      sound_at(layout, face)
      leader_is_ground(mesh, leader, q)
    }
  }
}

pub proof fn triangles_are_apart(mesh: Mesh, one: Int, other: Int, q: Probe) {
  require mesh.is_sound(), mesh.leads_triangle(one), mesh.leads_triangle(other), other < one
  claim not mesh.shape(one).encloses(q) or not mesh.shape(other).encloses(q)

  leader_is_ground(mesh, one, q)
  leader_is_ground(mesh, other, q)
  if mesh.shape(one).encloses(q) and mesh.shape(other).encloses(q) {
    no_overlaps(mesh.layout(), one, other, q)
  }
}

pub proof fn leg_misses_triangle(mesh: Mesh, edge: Int, leg: Leg, q: Probe) {
  require mesh.is_sound(), mesh.leads_triangle(edge), mesh.covers(leg, q)
  claim not mesh.shape(edge).has_inside(q)

  leader_is_ground(mesh, edge, q)
  if mesh.shape(edge).has_inside(q) { face_is_clear(mesh.layout(), edge, mesh.carrier(leg, q), q) }
}
