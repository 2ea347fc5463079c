// Fixes edges along the legs of breaklines, so that they're never flipped. A leg is made of several
// edges if there are points on it, and an edge has several legs if breaklines share it.

part of mesh

// One straight part of a breakline.
pub data Leg { breakline: Int, index: Size }

// Both halves of an edge have the same entry in `fixed`.
fn even_half(edge: Edge) -> Edge { edge - edge % 2 }

pub fn Mesh.is_fixed(self, edge: Edge) -> Bool { @fixed.has(even_half(edge)) }

fn Mesh.legs_on(self, edge: Edge) -> List<Leg> {
  if @fixed.get(even_half(edge)) is some(legs) { legs } else { [] }
}

// Makes edges from one point of the mesh to another, and fixes them. No fixed edge may be in the
// way. It then settles the mesh, along with any suspects that an earlier edit has left.
pub fn Mesh.fix(edit self, from: Spot, to: Spot, legs: [Leg], take suspects: List<Edge> = []) {
  proved require @is_sound(), @is_settled_except(suspects), from != to
  claim @is_sound() and @is_settled() and @keeps_legs(old self)
  claim every leg in legs { @has_leg(leg, from, to) }

  line = Line { from, to }
  var vertex = @vertex_at(from) else panic("a leg starts at a point of the mesh")
  var reached = from
  proof plane.ends_are_on_line(:at(from), :at(to))
  while reached != to {
    invariant @is_sound() and @is_settled_except(suspects) and @keeps_legs(old self)
    invariant @has_vertex(vertex, reached) and line.side_of(:at(reached)) == 0
    invariant @covers_up_to(:at(reached), line, legs)

    spec start = self
    @clear_the_way(vertex, line, edit suspects)
    edge = @edge_along(vertex, line)
    spec cleared = self
    @fixed.get_or_insert(even_half(edge), []).extend(legs)
    proof legs_stay(cleared, self)
    proof one_edge_further(start, self, edge, line, legs)
    vertex = @target(edge)
    reached = @spot(vertex)
    proof holds_changed(cleared, self, -1, suspects, suspects)
  }

  @settle(suspects)
}

fn Mesh.edge_along(self, vertex: Vertex, line: Line) -> Edge {
  spec layout = @layout()
  claim if @is_sound() and layout.can_leave(:vertex(vertex), line) {
    layout.is_live(result)
      and layout.origin(result) == vertex
      and line.side_of(layout.second(result)) == 0
  }

  :edge(edge) = @step_from_vertex(vertex, line).through else panic("an edge runs along the line")
  edge
}

// Flips the edges that cross the line between the vertex and the next one on the line. Some have to
// wait until their two triangles make a convex shape, but there's always one that doesn't (Sloan,
// "A fast algorithm for generating constrained Delaunay triangulations", 1993).
fn Mesh.clear_the_way(edit self, vertex: Vertex, line: Line, edit suspects: List<Edge>) {
  proved require @is_sound(), @is_settled_except(suspects)
  claim @is_sound() and @is_settled_except(suspects) and @keeps_legs(old self)

  var crossing = Deque<Edge>(), step = @step_from_vertex(vertex, line)
  while step.reaches is :edge(edge) {
    if @is_fixed(edge) {
      panic("a breakline that crosses another is refused before it's fixed")
    }

    // However often it's flipped, it stays among the triangles that the line goes through.
    suspects.push(edge)
    suspects.extend(@sides_around(edge))
    crossing.push_back(edge)
    step = @step_from_edge(edge, line)
  }

  while crossing.pop_front() is some(edge) {
    invariant @is_sound() and @is_settled_except(suspects) and @keeps_legs(old self)
    invariant every e in crossing { not @is_held(e) and @layout().suspects_quad(e, suspects) }

    if @can_flip(edge) {
      spec before = self
      @flip_convex(edge)
      proof flip_settles(before, self, edge, -1, suspects, suspects)
      proof quads_stay_suspect(before.layout(), @layout(), edge, suspects)
    }

    if @side_of(line, @origin(edge)) * @side_of(line, @target(edge)) < 0 {
      crossing.push_back(edge)
    } else if crossing.pop_back() is some(behind) {
      // Its neighbor may have been waiting for it. Going on would clear a fan at one edge a round.
      crossing.push_front(behind)
    }
  }
}

fn Mesh.can_flip(self, edge: Edge) -> Bool {
  claim if result { edge < @halves.size and @layout().is_convex(edge) }

  (left, right) = (@site(@apex(edge)), @site(@apex(twin(edge))))
  side(left, right, @site(@target(edge))) > 0 and side(right, left, @site(@origin(edge))) > 0
}

// Takes a leg off the edges that `fix` made for it.
pub fn Mesh.release(edit self, from: Spot, to: Spot, leg: Leg) {
  proved require @is_sound(), @is_settled()
  claim @is_sound() and @is_settled()
  claim every other: Leg { other == leg or @keeps_leg(old self, other) }

  var vertex = @vertex_at(from) else panic("a leg starts at a point of the mesh")
  var released = List<Edge>()
  while @spot(vertex) != to {
    invariant @is_settled_except(released)
    invariant every other: Leg { other == leg or @keeps_leg(old self, other) }

    spec (start, waiting) = (self, released)
    edge = @edge_along(vertex, Line { from, to })
    edit legs = @fixed[even_half(edge)]
    legs.retain(other => other != leg)
    if legs.is_empty() { @fixed.swap_remove(even_half(edge)) }
    prove every other: Leg { other == leg or @keeps_leg(start, other) } by {
      leg_stays(start, self, other)
    }

    released.push(edge)
    proof holds_changed(start, self, -1, waiting, released)
    vertex = @target(edge)
  }

  @settle(released)
}

// Returns the legs that go through a place or end there. One that goes through may be there twice.
pub fn Mesh.legs_at(self, place: Place) -> List<Leg> {
  claim if @is_sound() { @lists_legs_at(result, place) }

  legs = match place {
    :vertex(vertex) => @legs_around(vertex)
    :edge(edge) => @legs_on(edge)
    :face(_) => []
  }

  proof if @is_sound() { place_lists_legs(self, place, legs) }
  legs
}

fn Mesh.legs_around(self, vertex: Vertex) -> List<Leg> {
  claim if @is_sound() {
    every leg: Leg {
      if @is_leg_at(:vertex(vertex), leg) { result.has(leg) }
    }
  }

  spokes = @spokes_of(vertex)
  proof if @is_sound() and corner_count <= vertex < @spokes.size {
    ring_has_all(@layout(), vertex, spokes)
  }

  spokes.flat_map(spoke => @legs_on(spoke))
}

// Returns the legs that have a position in common with the line between two spots. It moves `place`
// from the first spot to the second.
pub fn Mesh.legs_meeting(self, edit place: Place, from: Spot, to: Spot) -> List<Leg> {
  proved require @is_sound(), from != to, @has_place(place, from)
  claim @has_place(place, to)
  claim every q: Probe {
    if is_on(:at(from), :at(to), q) { @lists_legs(result, q) }
  }

  line = Line { from, to }
  var legs = @legs_at(place)
  proof search_starts(self, place, line, legs)
  proof walk_starts(@layout(), place, line, line.end())
  loop {
    // No leg has been missed so far along the line.
    invariant @layout().can_leave(place, line) and @lists_legs_to(legs, place, line)

    spec earlier = legs
    step = @step(place, line)
    proof step_reaches(@layout(), place, line, step)
    proof step_lands(@layout(), place, line, step, line.end())
    overshoot = @overshoot(step.reaches, line)
    legs.append(@legs_at(step.through))
    if overshoot <= 0 { legs.append(@legs_at(step.reaches)) }
    proof search_goes_on(self, place, line, step, earlier, legs)
    place = if overshoot > 0 { step.through } else { step.reaches }
    if overshoot >= 0 { return legs }
  }
}
