// A constrained Delaunay triangulation, which fills the frame that geometry.stet describes. The
// triangles that don't touch a corner of the frame are the ground, and cover the convex hull of the
// surveyed points.
//
// Each edge is stored as two halves that point opposite ways, and each half has a triangle on its
// left. A triangle is just three halves that follow each other. An edge keeps its number when it's
// flipped, so a list of edges to visit stays good while the mesh changes.

part walk, landmarks, insertion, removal, ears, fixing, regions, journal
part proofs/layout, proofs/cover, proofs/places, proofs/steps, proofs/edits, proofs/points
part proofs/removals, proofs/legs, proofs/lookups, proofs/settling, proofs/outline, proofs/listing

import sorted { SortedMap }
import ./curve { curve_key, insertion_key, rank, removal_key }
import ./geometry {
  Corner, Millimeters, Site, Spot, depth, double_area, grid_distance, is_in_circle, side,
  squared_distance, turn,
}
import ./proofs/plane {
  Probe, Shape, compare, encloses, is_between, is_inside, is_on, is_on_map, lean, order, probe_at,
  times, winding,
}

// The frame's corners come first, and then the surveyed points in the order of `heights`.
pub type Vertex = u32

// One half of an edge. The halves are numbered 2n and 2n + 1, and the frame's sides come first.
pub type Edge = u32

const corner_count = 3

type HalfEdge { origin: Vertex, next: Edge }

// A free edge has a corner of the frame at both ends, so it's never ground and is never flipped.
const unused_half = HalfEdge { origin: 0, next: 0 }

pub type Mesh {
  pub readonly heights: Map<Spot, Millimeters> = Map(),
  halves: List<HalfEdge>,
  spokes: List<Edge>,  // For each vertex, one of the edges that leave it.
  free_edges: List<Edge> = [],
  fixed: Map<Edge, List<Leg>> = Map(),  // The edges that are on breaklines.
  landmarks: SortedMap<Int, Vertex> = SortedMap.new(),
  journal: Journal? = none,
}

// Returns a mesh that's just the frame.
pub fn Mesh.new() -> Mesh {
  claim result.is_sound() and result.is_settled() and result.heights.is_empty()

  var mesh = Mesh { halves: [], spokes: [0, 2, 4] }
  for origin in [Vertex(0), 1, 1, 2, 2, 0] { mesh.halves.push(HalfEdge { origin, next: 0 }) }
  mesh.link(0, 2, 4)
  mesh.link(5, 3, 1)
  proof frame_is_sound(mesh.layout())
  mesh
}

pub fn twin(edge: Edge) -> Edge {
  claim result == other_half(edge)

  edge ^ 1
}

pub fn Mesh.next(self, edge: Edge) -> Edge { @halves[edge].next }
pub fn Mesh.previous(self, edge: Edge) -> Edge { @next(@next(edge)) }
pub fn Mesh.origin(self, edge: Edge) -> Vertex { @halves[edge].origin }
pub fn Mesh.target(self, edge: Edge) -> Vertex { @origin(twin(edge)) }

// The third vertex of the triangle on the edge's left.
pub fn Mesh.apex(self, edge: Edge) -> Vertex { @origin(@previous(edge)) }

// The next edge counterclockwise that leaves the same vertex.
fn Mesh.next_spoke(self, edge: Edge) -> Edge { twin(@previous(edge)) }

// The edges that leave a surveyed vertex, counterclockwise.
fn Mesh.spokes_of(self, vertex: Vertex) -> List<Edge> {
  spec layout = @layout()
  spec starts_well = corner_count <= vertex < @spokes.size
    and layout.is_wired()
    and layout.origin(@spokes[vertex]) == vertex
  claim if starts_well { layout.is_ring(vertex, result) }

  var spokes = List<Edge>(), spoke = @spokes[vertex]
  loop {
    invariant if starts_well {
      layout.origin(spoke) == vertex and every e in spokes { layout.origin(e) == vertex }
    }

    invariant every i in 1..spokes.size { spokes[i] == layout.next_spoke(spokes[i - 1]) }
    invariant if spokes.last() is some(last) {
      spoke == layout.next_spoke(last) and spokes[0] == @spokes[vertex]
    } else {
      spoke == @spokes[vertex]
    }

    proof if starts_well { spoke_facts(layout, spoke) }
    spokes.push(spoke)
    spoke = @next_spoke(spoke)
    if spoke == @spokes[vertex] { return spokes }
  }
}

pub fn is_surveyed(vertex: Vertex) -> Bool { vertex >= corner_count }

pub fn Mesh.spot(self, vertex: Vertex) -> Spot {
  claim corner_count <= vertex < @heights.size + corner_count
    and @layout().site(vertex) == :at(result)

  @heights.key_at(vertex - corner_count)
}

pub fn Mesh.height(self, vertex: Vertex) -> Millimeters { @heights.value_at(vertex - corner_count) }

pub fn Mesh.vertex_at(self, spot: Spot) -> Vertex? {
  claim (result is not none) == @heights.has(spot)
  claim if result is some(vertex) {
    corner_count <= vertex < @heights.size + corner_count
      and @layout().spots[vertex - corner_count] == spot
      and @layout().site(vertex) == :at(spot)
  }

  u32((try @heights.position(spot)) + corner_count)
}

inline fn Mesh.site(self, vertex: Vertex) -> Site {
  claim result == @layout().site(vertex)

  if is_surveyed(vertex) { :at(@spot(vertex)) } else { :corner(vertex) }
}

// The vertices of the triangle on the edge's left, counterclockwise from the edge's origin.
pub fn Mesh.triangle(self, edge: Edge) -> [Vertex; 3] {
  [@origin(edge), @target(edge), @apex(edge)]
}

// Whether the edge is inside the outline or on it.
pub fn Mesh.joins_points(self, edge: Edge) -> Bool {
  is_surveyed(@origin(edge)) and is_surveyed(@target(edge))
}

// Whether the triangle on the edge's left is inside the outline.
pub fn Mesh.is_ground(self, edge: Edge) -> Bool {
  claim result == @layout().is_ground(edge)

  @triangle(edge).all(v => is_surveyed(v))
}

// Calls `visit` with one edge of each triangle of the ground.
pub fn Mesh.each_triangle(self, visit: fn(Edge)) {
  for index, half in @halves {
    edge = u32(index)
    if edge < half.next and edge < @next(half.next) and @is_ground(edge) { visit(edge) }
  }
}

// Returns the edges that `each_triangle` visits.
pub fn Mesh.triangle_edges(self) -> List<Edge> {
  claim @lists_triangles(result)

  var edges = List<Edge>()
  @each_triangle(edge => edges.push(edge))
  edges
}

// Returns an edge that isn't in any triangle yet.
fn Mesh.new_edge(edit self, origin: Vertex, target: Vertex) -> Edge {
  spec before = (old self).layout()
  proved require @halves.size % 2 == 0, before.has_free(@free_edges)
  claim @halves.size % 2 == 0 and @halves.size >= before.halves.size and result < @halves.size
  claim @layout().has_free(@free_edges)
  claim before.origin(result) == 0 and before.target(result) == 0
  claim @layout().origin(result) == origin and @layout().target(result) == target
  claim every e: Int {
    e == result or e == other_half(result) or @layout().origin(e) == before.origin(e)
  }

  claim every e: Int { @layout().next(e) == before.next(e) }

  if @free_edges.is_empty() {
    @free_edges.push(u32(@halves.size))
    @halves.grow_by(2, unused_half)
  }

  edge = @free_edges.remove(@free_edges.size - 1)
  @halves[edge].origin = origin
  @halves[twin(edge)].origin = target
  edge
}

fn Mesh.free_edge(edit self, edge: Edge) {
  spec before = (old self).layout()
  proved require before.is_live(edge), before.has_free(@free_edges)
  claim @layout().has_free(@free_edges) and @halves.size == before.halves.size
  claim every e: Int {
    if e == edge or e == other_half(edge) {
      @layout().origin(e) == 0
    } else {
      @layout().origin(e) == before.origin(e) and @layout().next(e) == before.next(e)
    }
  }

  @halves[edge] = unused_half
  @halves[twin(edge)] = unused_half
  @free_edges.push(edge)
}

fn Mesh.link(edit self, a: Edge, b: Edge, c: Edge) {
  spec before = (old self).layout()
  claim @halves.size == before.halves.size and max(a, max(b, c)) < @halves.size
  claim every e: Int { @layout().origin(e) == before.origin(e) }
  claim every e: Int { @layout().next(e) == linked(e, a, b, c, before.next(e)) }
  claim if before.has_free(@free_edges) { @layout().has_free(@free_edges) }

  @halves[a].next = b
  @halves[b].next = c
  @halves[c].next = a
}

// The other sides of the edge's two triangles, which may no longer be Delaunay once it's flipped.
inline fn Mesh.sides_around(self, edge: Edge) -> [Edge; 4] {
  claim result[..] == @layout().sides_around(edge)

  [@next(edge), @previous(edge), @next(twin(edge)), @previous(twin(edge))]
}

// Makes the edge the other diagonal of its two triangles.
fn Mesh.flip(edit self, edge: Edge) {
  spec before = (old self).layout()
  proved require @is_wired(), before.has_two_apexes(edge), not @is_held(edge)
  claim @is_wired() and @layout().is_flip_of(before, edge) and @keeps_legs(old self)

  @note(:edge(edge))
  back = twin(edge)
  proof wired_at(before, edge)
  proof wired_at(before, back)
  [left_next, left_previous, right_next, right_previous] = @sides_around(edge)

  @spokes[@origin(edge)] = right_next
  @spokes[@origin(back)] = left_next
  @halves[edge].origin = @origin(right_previous)
  @halves[back].origin = @origin(left_previous)
  @link(edge, left_previous, right_next)
  @link(back, right_previous, left_next)
  proof after_flip(before, @layout(), edge)
  proof flip_keeps_legs(old self, self, edge)
}

// The usual kind of flip, which leaves every triangle counterclockwise.
inline fn Mesh.flip_convex(edit self, edge: Edge) {
  spec before = (old self).layout()
  proved require @is_sound(), edge < @halves.size, before.is_convex(edge), not @is_held(edge)
  claim @is_sound() and @keeps_legs(old self)
  claim before.has_two_apexes(edge) and @layout().is_flip_of(before, edge)

  proof convex_is_flippable(before, edge)
  @flip(edge)
  proof convex_flip(before, @layout(), edge)
}

fn Mesh.should_flip(self, edge: Edge) -> Bool {
  claim if result {
    max(@layout().origin(edge), @layout().target(edge)) >= corner_count
      and @layout().depth(edge) >= 0
      and not @is_held(edge)
  }

  claim result or @is_legal(edge)

  (origin, target) = (@origin(edge), @target(edge))
  if not is_surveyed(origin) and not is_surveyed(target) { return false }
  is_in_circle(@site(origin), @site(target), @site(@apex(edge)), @site(@apex(twin(edge))))
    and not @is_fixed(edge)
}

// Flips edges until each is Delaunay or fixed. Any edge that's neither has to be among the
// suspects.
fn Mesh.settle(edit self, take suspects: List<Edge>) {
  proved require @is_sound(), @is_settled_except(suspects)
  claim @is_sound() and @is_settled() and @keeps_legs(old self)

  while suspects.pop() is some(edge) {
    invariant @is_sound() and @is_settled_except(suspects) and @keeps_legs(old self)

    spec (before, waiting) = (self, suspects + [edge])
    if @should_flip(edge) {
      proof illegal_is_convex(@layout(), edge)
      suspects.extend(@sides_around(edge))
      @flip_convex(edge)
      proof flip_settles(before, self, edge, -1, waiting, suspects)
    } else {
      proof suspect_cleared(self, suspects, edge)
    }
  }
}
