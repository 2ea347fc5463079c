// An area of the map, with one edge that doesn't meet itself. It has a mesh of its own corners, in
// which that edge is fixed, so a spot or a line is judged without looking at every corner.

import ./geometry { Millimeters, Spot, double_area, grid_distance, max_millimeters }
import ./mesh { Edge, Leg, Mesh, Place }

pub type Area { pub readonly corners: List<Spot>, mesh: Mesh, outer_triangles: Set<Edge> }

pub type Zone = inside | edge | outside

pub type Flaw =
  | too_few_corners
  // The edge touches or crosses itself at the corner with this index, or on its way to the next.
  | meets_itself(Size)

// The corners may run either way. One that's repeated straight away counts once.
pub fn Area.new(given: [Spot]) -> Area fails Flaw {
  sides = List
    .filled_by(given.size, i => (i, given[i], given[(i + 1) % given.size]))
    .filter(((_, from, to)) => from != to)
  if sides.size < 3 { fail :too_few_corners }

  var corners = Map<Spot, Millimeters>()
  for (index, from, _) in sides {
    if corners.put(from, 0) is not none { fail :meets_itself(index) }
  }

  var mesh = Mesh.new()
  mesh.put_all(corners)
  for corner, (index, from, to) in sides {
    if is_blocked(mesh, from, to) { fail :meets_itself(index) }
    mesh.fix(from, to, [Leg { breakline: 0, index: corner }])
  }

  // The first edge is a side of the frame, so it's outside.
  outer_triangles = mesh.flood(0, edge => not mesh.is_fixed(edge))
  Area { corners: corners.keys(), mesh, outer_triangles }
}

// Whether a corner or a fixed edge is in the way from one corner to another.
fn is_blocked(mesh: Mesh, from: Spot, to: Spot) -> Bool {
  steps = mesh.steps(from, to)
  steps[..steps.size - 1].any(step => not (step.reaches is :edge(edge) and not mesh.is_fixed(edge)))
}

pub fn Area.zone(self, spot: Spot) -> Zone { @zone_of(@mesh.locate(spot)) }

fn Area.zone_of(self, place: Place) -> Zone {
  match place {
    :vertex(_) => :edge
    :edge(edge) if @mesh.is_fixed(edge) => :edge
    :edge(edge) | :face(edge) => {
      if @outer_triangles.has(@mesh.least_side(edge)) { :outside } else { :inside }
    }
  }
}

// Returns the ends of each side that comes within this many millimeters of the spot, in both x and
// y.
pub fn Area.sides_around(self, spot: Spot, reach: Int) -> List<(Spot, Spot)> {
  (west, east) = (max(spot.x - reach, -max_millimeters), min(spot.x + reach, max_millimeters))
  (south, north) = (max(spot.y - reach, -max_millimeters), min(spot.y + reach, max_millimeters))
  square =
    [(west, south), (east, south), (east, north), (west, north)].map(((x, y)) => Spot { x, y })
  found = @mesh.contents(square, corner => west < corner.x < east and south < corner.y < north)
  found.legs.map(leg => (@corners[leg.index], @corners[(leg.index + 1) % @corners.size]))
}

// An exact place on a line, as the ratio of its distances from the line's start and from its end.
pub data Share { behind: i128, ahead: i128 }

pub fn Share.total(self) -> i128 { @behind + @ahead }

// A part of a line that has some length, and runs from `start` to where the next span starts.
pub data Span { zone: Zone, start: Share }

// Splits a line where its zone changes. Just touching the edge isn't a change.
pub fn Area.spans(self, from: Spot, to: Spot) -> List<Span> {
  var spans = @spans_between_meetings(from, to)
  spans.dedup_by(span => span.zone)
  spans
}

// Splits a line wherever it crosses or touches the edge, or comes to a corner along it.
pub fn Area.spans_between_meetings(self, from: Spot, to: Spot) -> List<Span> {
  steps = @mesh.steps(from, to)
  var spans: List<Span> = [
    Span { zone: @zone_of(steps[0].through), start: Share { behind: 0, ahead: 1 } },
  ]
  for i in 1..steps.size {
    place = steps[i - 1].reaches
    if @zone_of(place) == :edge {
      spans.push(Span { zone: @zone_of(steps[i].through), start: @share_at(place, from, to) })
    }
  }

  spans
}

// Whether any part of the line is in this zone, apart from single positions.
pub fn Area.has_span(self, zone: Zone, from: Spot, to: Spot) -> Bool {
  @spans(from, to).any(span => span.zone == zone)
}

// The place is where the line passes a corner, or crosses the area's edge.
fn Area.share_at(self, place: Place, from: Spot, to: Spot) -> Share {
  match place {
    :vertex(vertex) => {
      corner = @mesh.spot(vertex)
      Share { behind: grid_distance(from, corner), ahead: grid_distance(corner, to) }
    }
    :edge(edge) => {
      (a, b) = (@mesh.spot(@mesh.origin(edge)), @mesh.spot(@mesh.target(edge)))
      Share { behind: double_area(a, b, from).abs(), ahead: double_area(a, b, to).abs() }
    }
    :face(_) => panic("a step ends on a vertex or an edge")
  }
}
