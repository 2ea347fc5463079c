// Why looking at the places along a line finds every leg that meets it.

part of mesh

// The leg is on the edge, or on an edge of the vertex.
spec fn Mesh.is_leg_at(self, place: Place, leg: Leg) -> Bool {
  opaque
  match place {
    :vertex(vertex) => corner_count <= vertex < @spokes.size
      and any e in 0..@halves.size { @layout().origin(e) == vertex and @legs_of(e).has(leg) }
    :edge(edge) => @legs_of(edge).has(leg)
    :face(_) => false
  }
}

// The list has every leg that covers the probe.
pub spec fn Mesh.lists_legs(self, legs: [Leg], q: Probe) -> Bool {
  every leg: Leg {
    if @covers(leg, q) { legs.has(leg) }
  }
}

pub spec fn Mesh.lists_legs_at(self, legs: [Leg], place: Place) -> Bool {
  every q: Probe {
    if is_on_map(q) and @layout().is_in(place, q) { @lists_legs(legs, q) }
  }
}

proof fn leg_is_at_place(mesh: Mesh, place: Place, leg: Leg, q: Probe) {
  require mesh.is_sound(), is_on_map(q), mesh.layout().is_in(place, q), mesh.covers(leg, q)
  claim mesh.is_leg_at(place, leg)

  (layout, carrier) = (mesh.layout(), mesh.carrier(leg, q))
  unfold layout.is_in(place, q)
  if place is :face(face) { face_is_clear(layout, face, carrier, q) }
  if place is :edge(edge) { edges_meet_at_ends(layout, edge, carrier, q) }
  if place is :vertex(vertex) {
    spoke = mesh.spokes[vertex]
    spoke_facts(layout, spoke)
    edges_meet_at_ends(layout, spoke, carrier, q)
  }
}

proof fn place_lists_legs(mesh: Mesh, place: Place, legs: [Leg]) {
  require mesh.is_sound(),
    every leg: Leg {
      if mesh.is_leg_at(place, leg) { legs.has(leg) }
    }

  claim mesh.lists_legs_at(legs, place)

  prove every q: Probe {
    if is_on_map(q) and mesh.layout().is_in(place, q) { mesh.lists_legs(legs, q) }
  } by {
    prove every leg: Leg {
      if mesh.covers(leg, q) { legs.has(leg) }
    } by {
      leg_is_at_place(mesh, place, leg, q)
    }
  }
}

spec fn Line.holds(self, q: Probe) -> Bool { is_on(:at(@from), :at(@to), q) }

// The list has the legs of each position on the line, up to where that gets to the place.
spec fn Mesh.lists_legs_to(self, legs: [Leg], place: Place, line: Line) -> Bool {
  every q: Probe {
    if line.holds(q) { @lists_legs(legs, q) or @layout().is_past(place, line, q) }
  }
}

proof fn search_starts(mesh: Mesh, start: Place, line: Line, legs: [Leg]) {
  require mesh.is_sound(),
    line.from != line.to,
    mesh.layout().is_in(start, probe_at(:at(line.from)))
  require mesh.lists_legs_at(legs, start)
  claim mesh.layout().can_leave(start, line) and mesh.lists_legs_to(legs, start, line)

  walk_starts(mesh.layout(), start, line, line.end())
  prove every q: Probe {
    if line.holds(q) {
      mesh.lists_legs(legs, q) or mesh.layout().is_past(start, line, q)
    }
  } by {
    plane.between_spots_is_on_map(line.from, line.to, q)
    plane.pair_symmetries(:at(line.from), :at(line.to), q)
    walk_starts(mesh.layout(), start, line, q)
  }
}

proof fn search_goes_on(
  mesh: Mesh,
  place: Place,
  line: Line,
  step: Step,
  legs: [Leg],
  more: [Leg],
) {
  spec progress = mesh.layout().progress(step.reaches, line, line.end())

  require mesh.layout().is_step(place, line, step), mesh.lists_legs_to(legs, place, line)
  require legs.is_prefix_of(more), mesh.lists_legs_at(more, step.through)
  require progress < 0 or mesh.lists_legs_at(more, step.reaches)

  claim if progress > 0 {
    mesh.lists_legs_to(more, step.reaches, line)
  } else {
    every q: Probe {
      if line.holds(q) { mesh.lists_legs(more, q) }
    }
  }

  layout = mesh.layout()
  prove every q: Probe {
    if line.holds(q) {
      mesh.lists_legs(more, q) or (progress > 0 and layout.is_past(step.reaches, line, q))
    }
  } by {
    plane.between_spots_is_on_map(line.from, line.to, q)
    prove not mesh.lists_legs(legs, q)
    step_lands(layout, place, line, step, q)
    end_is_furthest(layout, place, line, step, q)
  }
}

proof fn end_is_furthest(layout: Layout, place: Place, line: Line, step: Step, q: Probe) {
  require layout.is_step(place, line, step), line.holds(q)
  claim layout.progress(step.reaches, line, q) <= layout.progress(step.reaches, line, line.end())

  (from, to) = (Site.at(line.from), Site.at(line.to))
  plane.pair_symmetries(from, to, q)
  if step.reaches is :vertex(vertex) { plane.pair_symmetries(layout.site(vertex), to, q) }

  if step.reaches is :edge(edge) {
    (a, b) = (layout.first(edge), layout.second(edge))
    plane.along_line(from, to, b, a, to, q)
    plane.pair_symmetries(a, b, q)
    plane.turn_symmetries(a, b, to)
    plane.same_position(a, b, to, line.end())
  }
}

// A leg that ends at a vertex is among the legs there.
pub proof fn vertex_has_leg(
  mesh: Mesh,
  vertex: Vertex,
  spot: Spot,
  legs: [Leg],
  leg: Leg,
  from: Spot,
  to: Spot,
) {
  require mesh.has_vertex(vertex, spot), mesh.lists_legs_at(legs, :vertex(vertex))
  require mesh.has_leg(leg, from, to), spot == from or spot == to
  claim legs.has(leg)

  q = probe_at(:at(spot))
  plane.probe_is_at(:at(spot))
  plane.spot_is_on_map(spot)
  plane.pair_symmetries(:at(from), :at(to), q)
  prove is_on(:at(from), :at(to), q) and mesh.layout().is_in(:vertex(vertex), q)
}

pub spec fn Mesh.has_vertex(self, vertex: Int, spot: Spot) -> Bool {
  corner_count <= vertex < @heights.size + corner_count and @layout().site(vertex) == :at(spot)
}

pub spec fn Mesh.has_place(self, place: Place, spot: Spot) -> Bool {
  @layout().is_in(place, probe_at(:at(spot)))
}
