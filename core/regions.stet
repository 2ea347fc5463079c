// Finds the parts of the mesh that are along a line or within a region, without visiting the rest.

part of mesh

// Returns the steps from one spot to another. What the last one reaches may be beyond `to`.
pub fn Mesh.steps(self, from: Spot, to: Spot) -> List<Step> {
  require from != to

  line = Line { from, to }
  var steps = List<Step>(), place = @locate(from)
  loop {
    step = @step(place, line)
    steps.push(step)
    if @overshoot(step.reaches, line) >= 0 { return steps }
    place = step.reaches
  }
}

// Returns one edge of each triangle that can be reached from the one on the left of `start`, by
// crossing only edges that are open.
pub fn Mesh.flood(self, start: Edge, is_open: fn(Edge) -> Bool) -> Set<Edge> {
  var found = Set.of([@least_side(start)]), done = 0
  while done < found.size {
    edge = found.key_at(done)
    done += 1
    for exit in [edge, @next(edge), @previous(edge)] {
      beyond = @least_side(twin(exit))
      if not found.has(beyond) and is_open(exit) { found.add(beyond) }
    }
  }

  found
}

// The edge that stands for the triangle on this one's left, in what `flood` returns.
pub fn Mesh.least_side(self, edge: Edge) -> Edge { min(edge, min(@next(edge), @previous(edge))) }

// The points inside a region, and the legs that have a position inside it or on its edge.
pub data Contents { spots: List<Spot>, legs: Set<Leg> }

// The region has these corners. Edges join each point inside it to the frame, so each can be
// reached through other such points from an edge that meets the region's own.
pub fn Mesh.contents(self, corners: [Spot], is_inside: fn(Spot) -> Bool) -> Contents {
  claim every spot in result.spots { is_inside(spot) }

  var edges = List<Edge>(), place = @locate(corners[0])
  for i, from in corners {
    to = corners[(i + 1) % corners.size]
    place = @walk(place, from, to, passed => edges.append(@edges_at(passed)))
    edges.append(@edges_at(place))
  }

  var found = Contents { spots: [], legs: Set() }, seen = Set<Vertex>()
  while edges.pop() is some(edge) {
    found.legs.extend(@legs_on(edge))
    for vertex in [@origin(edge), @target(edge)] {
      if is_surveyed(vertex) and seen.add(vertex) and is_inside(@spot(vertex)) {
        found.spots.push(@spot(vertex))
        edges.append(@spokes_of(vertex))
      }
    }
  }

  found
}

fn Mesh.edges_at(self, place: Place) -> List<Edge> {
  match place {
    :vertex(vertex) => @spokes_of(vertex)
    :edge(edge) => [edge]
    :face(_) => []
  }
}

// Returns one edge of each triangle that has some area in common with a counterclockwise one, whose
// first corner is at `start`.
pub fn Mesh.triangles_over(self, start: Place, corners: [Spot; 3]) -> Set<Edge> {
  step = @step(start, Line { from: corners[0], to: corners[1] })
  first = match step.through {
    :edge(edge) => if step.reaches == :vertex(@target(edge)) { edge } else { twin(edge) }
    :face(edge) => edge
    :vertex(_) => panic("a step goes through a triangle or along an edge")
  }

  @flood(first, edge => @enters(edge, corners))
}

// An edge misses the inside of a triangle if its own line, or one of the sides, keeps them apart.
fn Mesh.enters(self, edge: Edge, corners: [Spot; 3]) -> Bool {
  (from, to) = (@site(@origin(edge)), @site(@target(edge)))
  (a, b, c) = (Site.at(corners[0]), Site.at(corners[1]), Site.at(corners[2]))
  [(a, b), (b, c), (c, a)].all(((p, q)) => side(p, q, from) > 0 or side(p, q, to) > 0)
    and [a, b, c].any(corner => side(from, to, corner) > 0)
    and [a, b, c].any(corner => side(from, to, corner) < 0)
}
