// Follows a straight line through the mesh. Unlike a walk that just heads for its goal, this can't
// go around in circles where breaklines keep triangles from being Delaunay.

part of mesh

// Where a spot is: on a vertex, inside an edge, or inside the triangle on an edge's left.
pub type Place = vertex(Vertex) | edge(Edge) | face(Edge)

// A line between two different spots.
type Line { from: Spot, to: Spot }

// One step along a line, through a triangle or along an edge, to the next vertex or crossed edge.
pub data Step { through: Place, reaches: Place }

pub fn Mesh.locate(self, spot: Spot) -> Place {
  claim if @is_sound() { @layout().is_in(result, probe_at(:at(spot))) }

  if @heights.is_empty() { return :face(0) }
  start = @vertex_near(spot)
  proof plane.probe_is_at(@layout().site(start))
  @walk(:vertex(start), @spot(start), spot, _ => {})
}

// Goes from `from`, which is at `start`, and returns the place of `to`. It calls `visit` with each
// vertex that it passes and each edge that it crosses, strictly between the two.
pub fn Mesh.walk(self, start: Place, from: Spot, to: Spot, visit: fn(Place)) -> Place {
  spec layout = @layout()
  spec starts_well = @is_sound() and layout.is_in(start, probe_at(:at(from)))
  claim if starts_well { layout.is_in(result, probe_at(:at(to))) }

  if from == to { return start }

  line = Line { from, to }
  proof if starts_well { walk_starts(layout, start, line, line.end()) }
  var place = start
  loop {
    // The goal is still ahead.
    invariant if starts_well {
      layout.can_leave(place, line) and layout.is_past(place, line, line.end())
    }

    step = @step(place, line)
    proof if starts_well {
      step_reaches(layout, place, line, step)
      step_lands(layout, place, line, step, line.end())
    }

    overshoot = @overshoot(step.reaches, line)
    if overshoot > 0 { return step.through }
    if overshoot == 0 { return step.reaches }
    visit(step.reaches)
    place = step.reaches
  }
}

// Returns 1 if the place that a step reached is past the line's end, 0 if it's at the end, and -1
// if it's short of it.
inline fn Mesh.overshoot(self, reached: Place, line: Line) -> Int {
  claim if reached is :vertex(vertex) and vertex < corner_count {
    result == 1
  } else {
    line.from == line.to or result == -@layout().progress(reached, line, line.end())
  }

  proof end_is_plain(@layout(), reached, line)
  match reached {
    :vertex(vertex) => {
      if not is_surveyed(vertex) { return 1 }
      spot = @spot(vertex)
      if spot == line.to { 0 } else if (line.from < line.to) == (line.to < spot) { 1 } else { -1 }
    }
    // A step comes to an edge from the edge's left.
    :edge(edge) => side(@site(@origin(edge)), @site(@target(edge)), :at(line.to))
    :face(_) => panic("a step ends on a vertex or an edge")
  }
}

inline fn Mesh.side_of(self, line: Line, vertex: Vertex) -> Int {
  side(:at(line.from), :at(line.to), @site(vertex))
}

fn Mesh.step(self, place: Place, line: Line) -> Step {
  claim if @is_sound() and @layout().can_leave(place, line) {
    @layout().is_step(place, line, result)
  }

  match place {
    :vertex(vertex) => @step_from_vertex(vertex, line)
    :edge(edge) => @step_from_edge(edge, line)
    :face(edge) => @step_from_face(edge, line)
  }
}

fn Mesh.step_from_vertex(self, vertex: Vertex, line: Line) -> Step {
  spec layout = @layout()
  spec starts_well = @is_sound() and layout.can_leave(:vertex(vertex), line)
  claim if starts_well { layout.is_step(:vertex(vertex), line, result) }

  var spoke = @spokes[vertex], spoke_side = @side_of(line, @target(spoke))
  loop {
    invariant if starts_well { layout.origin(spoke) == vertex }
    invariant spoke_side == line.side_of(layout.second(spoke))

    proof if starts_well { spoke_meets_line(layout, spoke, line) }
    following = @next_spoke(spoke)
    following_side = @side_of(line, @target(following))
    if spoke_side <= 0 and following_side > 0 { break }
    (spoke, spoke_side) = (following, following_side)
  }

  if spoke_side == 0 {
    return Step { through: :edge(spoke), reaches: :vertex(@target(spoke)) }
  }

  Step { through: :face(spoke), reaches: :edge(@next(spoke)) }
}

fn Mesh.step_from_edge(self, edge: Edge, line: Line) -> Step {
  spec starts_well = @layout().can_leave(:edge(edge), line)
  claim if starts_well { @layout().is_step(:edge(edge), line, result) }

  proof if starts_well {
    edge_meets_line(@layout(), edge, line)
    edge_meets_line(@layout(), other_half(edge), line)
  }

  origin_side = @side_of(line, @origin(edge))
  if origin_side == 0 {
    ahead = if @side_of(line, @apex(edge)) > 0 { @target(edge) } else { @origin(edge) }
    return Step { through: :edge(edge), reaches: :vertex(ahead) }
  }

  entry = if origin_side > 0 { edge } else { twin(edge) }
  apex_side = @side_of(line, @apex(entry))
  if apex_side == 0 {
    return Step { through: :face(entry), reaches: :vertex(@apex(entry)) }
  }

  exit = if apex_side > 0 { @next(entry) } else { @previous(entry) }
  Step { through: :face(entry), reaches: :edge(exit) }
}

fn Mesh.step_from_face(self, edge: Edge, line: Line) -> Step {
  spec starts_well = @layout().can_leave(:face(edge), line)
  claim if starts_well { @layout().is_step(:face(edge), line, result) }

  proof if starts_well { sound_at(@layout(), edge) }
  var exit = edge
  while @side_of(line, @origin(exit)) > 0 or @side_of(line, @target(exit)) <= 0 {
    invariant if starts_well { @layout().shares_triangle(edge, exit) }

    exit = @next(exit)
  }

  is_at_vertex = @side_of(line, @origin(exit)) == 0
  Step {
    through: :face(edge),
    reaches: if is_at_vertex { :vertex(@origin(exit)) } else { :edge(exit) },
  }
}
