// What each of the mesh's basic edits does to its layout, and why that keeps it sound.

part of mesh

spec fn Layout.is_same_at(self, before: Layout, edge: Int) -> Bool {
  @next(edge) == before.next(edge)
    and @origin(edge) == before.origin(edge)
    and @target(edge) == before.target(edge)
}

// The edge has the same triangle on its left as before, or is still free.
spec fn Layout.keeps_triangle(self, before: Layout, edge: Int) -> Bool {
  @is_same_at(before, edge)
    and if before.is_live(edge) {
      @apex(edge) == before.apex(edge) and @is_upright(edge) == before.is_upright(edge)
    }
}

proof fn same_sites(before: Layout, after: Layout) {
  require after.spots == before.spots
  claim every vertex: Int { after.site(vertex) == before.site(vertex) }
}

// An edit that redoes whole triangles, and links them well, leaves the mesh wired.
proof fn rewired(before: Layout, after: Layout, touched: [Int]) {
  require before.is_wired(), after.has_frame(), after.spots == before.spots
  require after.halves.size >= before.halves.size
  require every e: Int { touched.has(e) or after.is_same_at(before, e) }
  require every e in touched {
    after.is_linked(e) and (not before.is_live(e) or touched.has(before.next(e)))
  }

  claim after.is_wired()
  claim every e in 0..after.halves.size { touched.has(e) or after.keeps_triangle(before, e) }

  prove every e in 0..after.halves.size {
    touched.has(e) or (after.is_linked(e) and after.keeps_triangle(before, e))
  } by {
    wired_at(before, e)
  }
}

// What follows an edge once a, b and c have been linked, given what did before.
spec fn linked(edge: Int, a: Int, b: Int, c: Int, next: Int) -> Int {
  if edge == c { a } else if edge == b { c } else if edge == a { b } else { next }
}

proof fn triangle_is_linked(layout: Layout, a: Int, b: Int, c: Int) {
  require layout.is_triangle(a, b, c)

  spec is_upright = turn(layout.first(a), layout.first(b), layout.first(c)) > 0
  claim layout.is_linked(a) and layout.is_linked(b) and layout.is_linked(c)
  claim layout.is_upright(a) == is_upright
    and layout.is_upright(b) == is_upright
    and layout.is_upright(c) == is_upright
}

// The six halves of the two triangles beside an edge.
spec fn Layout.quad(self, edge: Int) -> [Int] {
  back = other_half(edge)
  [edge, @next(edge), @previous(edge), back, @next(back), @previous(back)]
}

spec fn Layout.has_two_apexes(self, edge: Int) -> Bool {
  edge >= 6 and @is_live(edge) and @apex(edge) != @apex(other_half(edge))
}

// Both triangles that a flip would make are counterclockwise.
spec fn Layout.is_convex(self, edge: Int) -> Bool {
  (left, right) = (@third(edge), @third(other_half(edge)))
  turn(right, left, @first(edge)) > 0 and turn(left, right, @second(edge)) > 0
}

spec fn Layout.is_flip_of(self, before: Layout, edge: Int) -> Bool {
  opaque
  back = other_half(edge)
  @spots == before.spots
    and @halves.size == before.halves.size
    and @origin(edge) == before.apex(back)
    and @origin(back) == before.apex(edge)
    and @is_cycle(edge, before.previous(edge), before.next(back))
    and @is_cycle(back, before.previous(back), before.next(edge))
    and (every e: Int { e == edge or e == back or @origin(e) == before.origin(e) })
    and every e: Int { before.quad(edge).has(e) or @next(e) == before.next(e) }
}

spec fn Layout.is_cycle(self, a: Int, b: Int, c: Int) -> Bool {
  @next(a) == b and @next(b) == c and @next(c) == a
}

proof fn after_flip(before: Layout, after: Layout, edge: Int) {
  require before.is_wired(), before.has_two_apexes(edge), after.is_flip_of(before, edge)

  spec back = other_half(edge)
  spec (left, right) = (before.third(edge), before.third(back))
  claim after.is_wired() and after.spots == before.spots and after.halves.size == before.halves.size
  claim after.origin(edge) == before.apex(back) and after.origin(back) == before.apex(edge)
  claim every e: Int {
    e == edge or e == back or after.origin(e) == before.origin(e)
  }

  claim every e in 0..after.halves.size {
    before.quad(edge).has(e) or after.keeps_triangle(before, e)
  }

  claim after.is_triangle(edge, before.previous(edge), before.next(back))
  claim after.is_triangle(back, before.previous(back), before.next(edge))
  claim every e in [edge, before.previous(edge), before.next(back)] {
    after.is_upright(e) == (turn(right, left, before.first(edge)) > 0)
  }

  claim every e in [back, before.previous(back), before.next(edge)] {
    after.is_upright(e) == (turn(left, right, before.second(edge)) > 0)
  }

  unfold after.is_flip_of(before, edge)
  wired_at(before, edge)
  wired_at(before, back)
  same_sites(before, after)
  triangle_is_linked(after, edge, before.previous(edge), before.next(back))
  triangle_is_linked(after, back, before.previous(back), before.next(edge))
  rewired(before, after, before.quad(edge))
}

// Every triangle is counterclockwise, but for those with these edges.
spec fn Layout.is_sound_except(self, edges: [Int]) -> Bool {
  @is_wired() and every e in 0..@halves.size { edges.has(e) or not @is_inner(e) or @is_upright(e) }
}

proof fn convex_flip(before: Layout, after: Layout, edge: Int) {
  require before.is_sound_except(before.quad(edge)), before.has_two_apexes(edge)
  require before.is_convex(edge), after.is_flip_of(before, edge)
  claim after.is_sound()

  after_flip(before, after, edge)
}

// A side of the frame never has a convex shape around it, nor does a free edge.
proof fn convex_is_flippable(layout: Layout, edge: Int) {
  require layout.is_sound(), 0 <= edge < layout.halves.size, layout.is_convex(edge)
  claim layout.has_two_apexes(edge) and layout.is_sound_except(layout.quad(edge))

  unfold layout.is_sound()
  (left, right) = (layout.third(edge), layout.third(other_half(edge)))
  plane.turn_symmetries(right, left, layout.first(edge))
  plane.turn_symmetries(left, right, layout.second(edge))
  if edge < 6 {
    inside = if edge % 2 == 0 { left } else { right }
    plane.site_is_in_frame(0, inside)
    plane.site_is_in_frame(1, inside)
  }
}

// 1 if the far corner of the triangle on the edge's right is inside the circle of the one on its
// left.
spec fn Layout.depth(self, edge: Int) -> Int {
  depth(@first(edge), @second(edge), @third(edge), @third(other_half(edge)))
}

proof fn illegal_is_convex(layout: Layout, edge: Int) {
  require layout.is_sound(), max(layout.origin(edge), layout.target(edge)) >= corner_count
  require layout.depth(edge) >= 0
  claim layout.is_convex(edge) and layout.is_live(edge)

  wired_at(layout, edge)
  sound_at(layout, edge)
  sound_at(layout, other_half(edge))
  plane.flip_is_convex(
    layout.first(edge),
    layout.second(edge),
    layout.third(edge),
    layout.third(other_half(edge)),
  )
}
