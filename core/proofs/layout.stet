// What it means for a mesh to be sound. None of this is built.

part of mesh

// All that decides a mesh's triangles. Its methods are the mesh's own, with an answer for any
// number.
spec data Layout { halves: [HalfEdge], spots: [Spot] }

spec fn other_half(edge: Int) -> Int {
  if edge % 2 == 0 { edge + 1 } else { edge - 1 }
}

spec fn Layout.next(self, edge: Int) -> Int {
  if 0 <= edge < @halves.size { @halves[edge].next } else { 0 }
}

spec fn Layout.previous(self, edge: Int) -> Int { @next(@next(edge)) }

spec fn Layout.origin(self, edge: Int) -> Int {
  if 0 <= edge < @halves.size { @halves[edge].origin } else { 0 }
}

spec fn Layout.target(self, edge: Int) -> Int { @origin(other_half(edge)) }
spec fn Layout.apex(self, edge: Int) -> Int { @origin(@previous(edge)) }

spec fn Layout.site(self, vertex: Int) -> Site {
  opaque
  if 0 <= vertex < corner_count { return :corner(vertex) }
  if @spots.get(vertex - corner_count) is some(spot) { :at(spot) } else { :corner(0) }
}

// The corners of the triangle on the edge's left, counterclockwise from its origin.
spec fn Layout.first(self, edge: Int) -> Site { @site(@origin(edge)) }
spec fn Layout.second(self, edge: Int) -> Site { @site(@target(edge)) }
spec fn Layout.third(self, edge: Int) -> Site { @site(@apex(edge)) }

// It isn't a free edge.
spec fn Layout.is_live(self, edge: Int) -> Bool {
  0 <= edge < @halves.size and @origin(edge) != @target(edge)
}

// Nor is it the outer half of a side of the frame.
spec fn Layout.is_inner(self, edge: Int) -> Bool {
  @is_live(edge) and edge != 1 and edge != 3 and edge != 5
}

// A live edge is one of three that follow each other, end to start.
spec fn Layout.is_linked(self, edge: Int) -> Bool {
  opaque
  if not @is_live(edge) { return @origin(edge) == 0 }
  @is_live(@next(edge))
    and @next(@previous(edge)) == edge
    and @origin(@next(edge)) == @target(edge)
    and @origin(edge) < @spots.size + corner_count
}

spec fn Layout.has_frame(self) -> Bool {
  6 <= @halves.size <= 1 << 56
    and @halves.size % 2 == 0
    and @origin(0) == 0
    and @origin(2) == 1
    and @origin(4) == 2
    and @origin(1) == 1
    and @origin(3) == 2
    and @origin(5) == 0
    and @next(1) == 5
    and @next(5) == 3
    and @next(3) == 1
}

spec fn Layout.is_wired(self) -> Bool {
  opaque
  @has_frame() and every edge in 0..@halves.size { @is_linked(edge) }
}

// The triangle on the edge's left is counterclockwise, and isn't flat.
spec fn Layout.is_upright(self, edge: Int) -> Bool {
  opaque
  turn(@first(edge), @second(edge), @third(edge)) > 0
}

spec fn Layout.is_sound(self) -> Bool {
  opaque
  @is_wired() and every edge in 0..@halves.size {
    if @is_inner(edge) { @is_upright(edge) }
  }
}

// The three halves are a triangle, in this order.
spec fn Layout.is_triangle(self, a: Int, b: Int, c: Int) -> Bool {
  @is_live(a)
    and @is_live(b)
    and @is_live(c)
    and @next(a) == b
    and @next(b) == c
    and @next(c) == a
    and @target(a) == @origin(b)
    and @target(b) == @origin(c)
    and @target(c) == @origin(a)
    and max(@origin(a), max(@origin(b), @origin(c))) < @spots.size + corner_count
}

proof fn wired_at(layout: Layout, edge: Int) {
  require layout.is_wired()
  claim layout.has_frame()
  claim if layout.origin(edge) != 0 { layout.is_live(edge) }
  claim if layout.is_live(edge) {
    layout.is_triangle(edge, layout.next(edge), layout.previous(edge))
  }

  claim if layout.is_inner(edge) {
    layout.is_inner(layout.next(edge)) and layout.is_inner(layout.previous(edge))
  }
}

proof fn sound_at(layout: Layout, edge: Int) {
  require layout.is_sound(), layout.is_inner(edge)
  claim layout.is_wired() and layout.has_frame()
  claim layout.is_triangle(edge, layout.next(edge), layout.previous(edge))
  claim layout.is_inner(layout.next(edge)) and layout.is_inner(layout.previous(edge))
  claim turn(layout.first(edge), layout.second(edge), layout.third(edge)) > 0

  unfold layout.is_sound()
  wired_at(layout, edge)
}

spec fn Mesh.layout(self) -> Layout { Layout { halves: @halves, spots: @heights.keys() } }

// Each surveyed vertex knows one of its edges.
spec fn Layout.has_spokes(self, spokes: [Edge]) -> Bool {
  every vertex in corner_count..spokes.size { @origin(spokes[vertex]) == vertex }
}

// These edges are free, and none is listed twice.
spec fn Layout.has_free(self, edges: [Edge]) -> Bool {
  opaque
  (every e in edges { e < @halves.size and @origin(e) == 0 and @target(e) == 0 })
    and every j in 0..edges.size {
      every i in 0..j { edges[i] / 2 != edges[j] / 2 }
    }
}

// Its lists agree, though some of its triangles may be flat for now.
spec fn Mesh.is_wired(self) -> Bool {
  @layout().is_wired()
    and @layout().has_free(@free_edges)
    and @layout().has_spokes(@spokes)
    and @spokes.size == @heights.size + corner_count
}

pub spec fn Mesh.is_sound(self) -> Bool { @is_wired() and @layout().is_sound() }

proof fn frame_is_sound(layout: Layout) {
  require layout.has_frame(), layout.halves.size == 6, layout.is_cycle(0, 2, 4)
  claim layout.is_sound()

  triangle_is_linked(layout, 0, 2, 4)
  triangle_is_linked(layout, 1, 5, 3)
}
