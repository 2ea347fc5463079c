// Why a walk misses no position on its line. A position that's past one place is in the next, or
// past that too.

part of mesh

spec fn Layout.is_in(self, place: Place, q: Probe) -> Bool {
  opaque
  match place {
    :vertex(vertex) =>
      corner_count <= vertex < @spots.size + corner_count and order(@site(vertex), q) == 0
    :edge(edge) => edge >= 6 and @is_live(edge) and is_between(@first(edge), @second(edge), q)
    :face(edge) => @is_inner(edge) and is_inside(@first(edge), @second(edge), @third(edge), q)
  }
}

spec fn Line.side_of(self, site: Site) -> Int { turn(:at(@from), :at(@to), site) }
spec fn Line.passes(self, q: Probe) -> Bool { lean(:at(@from), :at(@to), q) == 0 }
spec fn Line.past(self, site: Site, q: Probe) -> Int { plane.past(:at(@from), :at(@to), site, q) }
spec fn Line.end(self) -> Probe { probe_at(:at(@to)) }

spec fn Line.runs_with(self, a: Site, b: Site) -> Bool {
  compare(a, b) == compare(:at(@from), :at(@to))
}

// If the edge goes from the line's left to its right, the probe is beyond it.
spec fn Line.has_crossed(self, a: Site, b: Site, q: Probe) -> Bool {
  @side_of(a) <= @side_of(b) or lean(a, b, q) > 0
}

// A step along the line can start from the place.
spec fn Layout.can_leave(self, place: Place, line: Line) -> Bool {
  @is_sound() and line.from != line.to and match place {
    :vertex(vertex) =>
      corner_count <= vertex < @spots.size + corner_count and line.side_of(@site(vertex)) == 0
    :edge(edge) =>
      edge >= 6 and @is_live(edge) and line.side_of(@first(edge)) == -line.side_of(@second(edge))
    :face(edge) => {
      (a, b, c) =
        (line.side_of(@first(edge)), line.side_of(@second(edge)), line.side_of(@third(edge)))
      @is_inner(edge) and min(a, min(b, c)) < 0 < max(a, max(b, c))
    }
  }
}

// A probe on the line is past the position where the line gets to the place.
spec fn Layout.is_past(self, place: Place, line: Line, q: Probe) -> Bool {
  opaque
  match place {
    :vertex(vertex) => line.past(@site(vertex), q) > 0
    :edge(edge) => {
      (a, b) = (@first(edge), @second(edge))
      if line.side_of(a) == 0 {
        line.past(a, q) > 0 or line.past(b, q) > 0
      } else {
        line.has_crossed(a, b, q) and line.has_crossed(b, a, q)
      }
    }
    :face(edge) => {
      (a, b, c) = (@first(edge), @second(edge), @third(edge))
      line.has_crossed(a, b, q) and line.has_crossed(b, c, q) and line.has_crossed(c, a, q)
    }
  }
}

// 1 if a probe on the line is past the place that a step reached, 0 if it's there, or else -1.
spec fn Layout.progress(self, reached: Place, line: Line, q: Probe) -> Int {
  match reached {
    :vertex(vertex) => line.past(@site(vertex), q)
    :edge(edge) | :face(edge) => -lean(@first(edge), @second(edge), q)
  }
}

// The line goes on from the place into `through`.
spec fn Layout.enters(self, place: Place, line: Line, through: Place) -> Bool {
  match (place, through) {
    (:vertex(vertex), :edge(edge)) => @origin(edge) == vertex
    (:vertex(vertex), :face(edge)) =>
      @origin(edge) == vertex and line.side_of(@second(edge)) < 0 < line.side_of(@third(edge))
    (:edge(edge), :face(entry)) =>
      (entry == edge or entry == other_half(edge)) and line.side_of(@first(entry)) > 0
    else => through == place
  }
}

// The line leaves the triangle by this edge, or by its origin.
spec fn Layout.is_exit(self, exit: Int, line: Line, reached: Place) -> Bool {
  (a, b, c) = (line.side_of(@first(exit)), line.side_of(@second(exit)), line.side_of(@third(exit)))
  match reached {
    :vertex(vertex) => vertex == @origin(exit) and a == 0 and c < 0 < b
    :edge(edge) => edge == exit and a < 0 < b
    :face(_) => false
  }
}

spec fn Layout.leads_on(self, line: Line, step: Step) -> Bool {
  match step.through {
    :vertex(_) => false
    :edge(edge) => {
      (a, b) = (@first(edge), @second(edge))
      edge >= 6
        and @is_live(edge)
        and line.side_of(a) == 0
        and line.side_of(b) == 0
        and step.reaches is :vertex(ahead)
        and ahead == if line.runs_with(a, b) { @target(edge) } else { @origin(edge) }
    }
    :face(edge) => @is_inner(edge)
      and (@is_exit(edge, line, step.reaches)
        or @is_exit(@next(edge), line, step.reaches)
        or @is_exit(@previous(edge), line, step.reaches))
  }
}

spec fn Layout.is_step(self, place: Place, line: Line, step: Step) -> Bool {
  opaque
  @can_leave(place, line) and @enters(place, line, step.through) and @leads_on(line, step)
}

proof fn walk_starts(layout: Layout, start: Place, line: Line, q: Probe) {
  require layout.is_sound(), line.from != line.to, layout.is_in(start, probe_at(:at(line.from)))
  require line.passes(q)
  claim layout.can_leave(start, line)
  claim if line.past(:at(line.from), q) > 0 { layout.is_past(start, line, q) }
  claim if line.past(:at(line.from), q) == 0 { layout.is_in(start, q) }

  (from, to, p) = (Site.at(line.from), Site.at(line.to), probe_at(:at(line.from)))
  plane.ends_are_on_line(from, to)
  if start is :vertex(vertex) { plane.pair_symmetries(layout.site(vertex), from, p) }
  if start is :edge(edge) | :face(edge) {
    sound_at(layout, edge)
    (a, b, c) = (layout.first(edge), layout.second(edge), layout.third(edge))
    plane.weights_across(a, b, c, from, to, p)
    plane.along_side(a, b, c, p)
    if line.side_of(a) == 0 and line.side_of(b) == 0 { plane.in_line(from, to, a, b, c) }
    from_start(line, a, b, q)
    from_start(line, b, c, q)
    from_start(line, c, a, q)
  }
}

// How a probe on the line lies against an edge, given how the line's start does.
proof fn from_start(line: Line, a: Site, b: Site, q: Probe) {
  require line.from != line.to, line.passes(q)

  spec (from, p) = (Site.at(line.from), probe_at(:at(line.from)))
  claim if line.past(from, q) == 0 {
    lean(a, b, q) == lean(a, b, p) and order(a, q) == order(a, p)
  }

  claim if line.past(from, q) > 0 and lean(a, b, p) >= 0 { line.has_crossed(a, b, q) }
  claim if line.past(from, q) > 0 and lean(a, b, p) <= 0 { line.has_crossed(b, a, q) }
  claim if line.past(from, q) > 0 and line.past(a, p) > 0 { line.past(a, q) > 0 }

  to = Site.at(line.to)
  plane.ends_are_on_line(from, to)
  plane.pair_symmetries(a, from, q)
  plane.same_position(a, b, from, p)
  if order(from, q) == 0 { plane.same_position(a, b, from, q) }
  plane.along_line(from, to, a, b, from, q)
  plane.along_line(from, to, b, a, from, q)
}

proof fn step_enters(layout: Layout, place: Place, line: Line, step: Step, q: Probe) {
  require layout.is_step(place, line, step), line.passes(q), layout.is_past(place, line, q)
  claim layout.is_past(step.through, line, q)

  if place is :vertex(_) and step.through is :face(edge) {
    beside_vertex(line, layout.first(edge), layout.second(edge), q)
    beside_vertex(line, layout.first(edge), layout.third(edge), q)
  }
}

// An edge from a vertex on the line parts the positions before the vertex from those after it.
proof fn beside_vertex(line: Line, a: Site, b: Site, q: Probe) {
  require line.from != line.to, line.passes(q), line.side_of(a) == 0
  claim lean(b, a, q) == times(line.side_of(b), line.past(a, q)) and lean(a, b, q) == -lean(b, a, q)

  plane.along_line(:at(line.from), :at(line.to), a, b, a, q)
  plane.along_line(:at(line.from), :at(line.to), b, a, a, q)
}

proof fn step_lands(layout: Layout, place: Place, line: Line, step: Step, q: Probe) {
  require layout.is_step(place, line, step),
    line.passes(q),
    is_on_map(q),
    layout.is_past(place, line, q)

  spec progress = layout.progress(step.reaches, line, q)
  claim if progress < 0 { layout.is_in(step.through, q) }
  claim if progress == 0 { layout.is_in(step.reaches, q) }
  claim if progress > 0 { layout.is_past(step.reaches, line, q) }

  step_enters(layout, place, line, step, q)
  if step.through is :edge(edge) {
    beside_vertex(line, layout.first(edge), layout.second(edge), q)
  }

  if step.through is :face(face) {
    exit_lands(layout, face, layout.exit_of(face, line, step.reaches), line, step.reaches, q)
  }
}

spec fn Layout.exit_of(self, face: Int, line: Line, reached: Place) -> Int {
  if @is_exit(face, line, reached) { return face }
  if @is_exit(@next(face), line, reached) { @next(face) } else { @previous(face) }
}

proof fn exit_lands(layout: Layout, face: Edge, exit: Int, line: Line, reached: Place, q: Probe) {
  require layout.is_sound(), line.from != line.to, line.passes(q), is_on_map(q)
  require layout.is_inner(face), layout.shares_triangle(face, exit)
  require layout.is_exit(exit, line, reached), layout.is_past(:face(face), line, q)

  spec progress = layout.progress(reached, line, q)
  claim if progress < 0 { layout.is_in(:face(face), q) }
  claim if progress == 0 { layout.is_in(reached, q) }
  claim if progress > 0 { layout.is_past(reached, line, q) }

  sound_at(layout, face)
  sound_at(layout, exit)
  (a, b, c) = (layout.first(exit), layout.second(exit), layout.third(exit))
  unfold layout.is_past(:face(face), line, q)
  frame_is_clear(layout, q)
  plane.weights_across(a, b, c, :at(line.from), :at(line.to), q)
  plane.along_side(a, b, c, q)
  if line.side_of(a) == 0 { beside_vertex(line, a, b, q) }
}

// A step reaches a corner of the frame only past the line's end, so a walk never goes on from one.
proof fn step_reaches(layout: Layout, place: Place, line: Line, step: Step) {
  require layout.is_step(place, line, step)

  spec progress = layout.progress(step.reaches, line, line.end())
  claim step.reaches is not :face(_)
  claim if step.reaches is :vertex(vertex) and vertex < corner_count { progress < 0 }
  claim if progress > 0 { layout.can_leave(step.reaches, line) }

  (from, to, q) = (Site.at(line.from), Site.at(line.to), line.end())
  unfold layout.is_step(place, line, step)
  plane.ends_are_on_line(from, to)
  if step.through is :edge(edge) {
    sound_at(layout, edge)
    if step.reaches is :vertex(vertex) and vertex < corner_count {
      behind = if vertex == layout.origin(edge) { layout.second(edge) } else { layout.first(edge) }
      plane.along_side(layout.first(edge), layout.second(edge), layout.third(edge), q)
      corner_ends_line(line, vertex, behind)
    }
  }

  if step.through is :face(face) {
    exit = layout.exit_of(face, line, step.reaches)
    sound_at(layout, face)
    sound_at(layout, exit)
    frame_is_clear(layout, q)
    if step.reaches is :vertex(vertex) and vertex < corner_count {
      prove layout.site(vertex) == :corner(vertex)
      corner_ends_face(line, vertex, layout.second(exit), layout.third(exit))
    }
  }
}

proof fn corner_ends_line(line: Line, corner: Corner, behind: Site) {
  require line.from != line.to, line.side_of(:corner(corner)) == 0, line.side_of(behind) == 0
  require line.runs_with(behind, :corner(corner))
  claim line.past(:corner(corner), line.end()) < 0

  (from, to, a) = (Site.at(line.from), Site.at(line.to), Site.corner(corner))
  (after, before) = (Site.corner((corner + 1) % 3), Site.corner((corner + 2) % 3))
  beside_vertex(line, a, after, line.end())
  plane.in_line(from, to, behind, a, after)
  plane.site_is_in_frame(corner, behind)
}

proof fn corner_ends_face(line: Line, corner: Corner, b: Site, c: Site) {
  require line.from != line.to,
    line.side_of(:corner(corner)) == 0,
    line.side_of(c) < 0 < line.side_of(b)
  require turn(:corner(corner), b, c) > 0
  claim line.past(:corner(corner), line.end()) < 0

  (a, after) = (Site.corner(corner), Site.corner((corner + 1) % 3))
  plane.map_is_in_frame(line.end())
  beside_vertex(line, a, b, line.end())
  beside_vertex(line, a, c, line.end())
  plane.weights_across(a, b, c, a, after, line.end())
  plane.site_is_in_frame(corner, b)
  plane.site_is_in_frame(corner, c)
}

proof fn edge_meets_line(layout: Layout, edge: Int, line: Line) {
  require layout.is_sound(), layout.is_inner(edge), line.from != line.to

  spec (a, b, c) = (layout.first(edge), layout.second(edge), layout.third(edge))
  claim layout.is_triangle(edge, layout.next(edge), layout.previous(edge))
  claim if line.side_of(a) == 0 and line.side_of(b) == 0 {
    line.runs_with(a, b) == (line.side_of(c) > 0)
  }

  sound_at(layout, edge)
  if line.side_of(a) == 0 and line.side_of(b) == 0 {
    plane.in_line(:at(line.from), :at(line.to), a, b, c)
  }
}

proof fn spoke_meets_line(layout: Layout, spoke: Int, line: Line) {
  require layout.is_sound(), layout.origin(spoke) >= corner_count, line.from != line.to
  require line.side_of(layout.first(spoke)) == 0
  claim spoke >= 6 and layout.is_triangle(spoke, layout.next(spoke), layout.previous(spoke))
  claim if line.side_of(layout.second(spoke)) == 0 and line.side_of(layout.third(spoke)) > 0 {
    line.runs_with(layout.first(spoke), layout.second(spoke))
  }

  edge_meets_line(layout, spoke, line)
}

// The line's end is a spot, so the code's tests on spots say where it is.
proof fn end_is_plain(layout: Layout, place: Place, line: Line) {
  claim compare(:at(line.from), :at(line.to)) == spot_order(line.from, line.to)
  claim if place is :vertex(vertex) and layout.site(vertex) is :at(spot) {
    order(:at(spot), line.end()) == spot_order(spot, line.to)
  }

  claim if place is :edge(edge) {
    lean(layout.first(edge), layout.second(edge), line.end())
      == turn(layout.first(edge), layout.second(edge), :at(line.to))
  }
}

spec fn spot_order(a: Spot, b: Spot) -> Int {
  if a == b { 0 } else if a < b { -1 } else { 1 }
}
