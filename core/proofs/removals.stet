// Why removing a point keeps a mesh sound.

part of mesh

// These are the vertex's edges in order around it, from any of them.
spec fn Layout.is_ring(self, vertex: Int, ring: [Edge]) -> Bool {
  ring.size > 0
    and (every spoke in ring { @origin(spoke) == vertex })
    and (every i in 1..ring.size { ring[i] == @next_spoke(ring[i - 1]) })
    and ring[0] == @next_spoke(ring[ring.size - 1])
}

spec fn Layout.has_all_spokes(self, vertex: Int, ring: [Edge]) -> Bool {
  every e in 0..@halves.size {
    @origin(e) != vertex or any spoke in ring { spoke == e }
  }
}

proof fn ring_has_all(layout: Layout, vertex: Int, ring: [Edge]) {
  require layout.is_sound(), vertex >= corner_count, layout.is_ring(vertex, ring)
  claim layout.has_all_spokes(vertex, ring)

  spokes: [Int] = ring
  prove every i in 0..ring.size {
    spokes.has(layout.next_spoke(ring[i])) and spokes.has(layout.next(other_half(ring[i])))
  } by {
    (after, before) =
      (if i + 1 < ring.size { i + 1 } else { 0 }, if i > 0 { i - 1 } else { ring.size - 1 })
    spoke_facts(layout, ring[before])
  }

  ring_is_whole(layout, vertex, spokes)
}

// How many of the first few halves leave the vertex.
spec fn Layout.degree(self, vertex: Int, size: Int) -> Int {
  opaque
  range_list(0, size).sum(e => one_if(@origin(e) == vertex))
}

proof fn degree_at_most(layout: Layout, vertex: Int, ring: [Edge], size: Int) {
  require every e in 0..size {
    layout.origin(e) != vertex or any spoke in ring { spoke == e }
  }

  decreases size
  claim layout.degree(vertex, size) <= ring.size

  if size > 0 {
    if layout.origin(size - 1) == vertex
        and ring.find_where(spoke => spoke == size - 1) is some(at) {
      degree_at_most(layout, vertex, ring.without(at), size - 1)
    } else {
      degree_at_most(layout, vertex, ring, size - 1)
    }
  }
}

proof fn degree_falls(before: Layout, after: Layout, vertex: Int, spoke: Int, size: Int) {
  require spoke >= 0, before.origin(spoke) == vertex, after.origin(spoke) != vertex
  require every e in 0..size {
    if after.origin(e) == vertex { before.origin(e) == vertex }
  }

  claim after.degree(vertex, size) <= before.degree(vertex, size) - one_if(spoke < size)

  if size > 0 { degree_falls(before, after, vertex, spoke, size - 1) }
}

// Every triangle is counterclockwise, but for those around the vertex.
spec fn Layout.is_sound_beyond(self, vertex: Int) -> Bool {
  opaque
  every e in 0..@halves.size {
    not @is_inner(e) or @is_upright(e) or [@origin(e), @target(e), @apex(e)].has(vertex)
  }
}

spec fn Layout.is_ear(self, spoke: Int) -> Bool {
  turn(@third(other_half(spoke)), @second(spoke), @third(spoke)) > 0
}

proof fn ear_is_flippable(layout: Layout, spoke: Int) {
  require layout.is_wired(), layout.origin(spoke) >= corner_count, layout.is_ear(spoke)
  claim layout.has_two_apexes(spoke)
}

proof fn after_ear(before: Layout, after: Layout, vertex: Int, spoke: Int) {
  require before.is_wired(), vertex >= corner_count, before.origin(spoke) == vertex
  require before.is_ear(spoke), before.is_sound_beyond(vertex), after.is_flip_of(before, spoke)
  claim after.is_sound_beyond(vertex)
  claim every e in 0..after.halves.size { after.origin(e) != vertex or before.origin(e) == vertex }
  claim after.degree(vertex, after.halves.size) < before.degree(vertex, before.halves.size)

  ear_is_flippable(before, spoke)
  wired_at(before, spoke)
  wired_at(before, other_half(spoke))
  after_flip(before, after, spoke)
  plane.turn_symmetries(before.third(other_half(spoke)), before.second(spoke), before.third(spoke))
  degree_falls(before, after, vertex, spoke, before.halves.size)
  unfold before.is_sound_beyond(vertex)
  unfold after.is_sound_beyond(vertex)
}

// The vertex has just these three edges, and the three triangles between them.
spec fn Layout.is_tripod(self, vertex: Int, a: Int, b: Int, c: Int) -> Bool {
  @is_triangle(a, @next(a), other_half(b))
    and @is_triangle(b, @next(b), other_half(c))
    and @is_triangle(c, @next(c), other_half(a))
    and min(a, min(b, c)) >= 6
    and @is_inner(@next(a))
    and @is_inner(@next(b))
    and @is_inner(@next(c))
    and every e: Int { (@origin(e) == vertex) == (e == a or e == b or e == c) }
}

proof fn ring_is_tripod(layout: Layout, vertex: Int, ring: [Edge]) {
  require layout.is_wired(), vertex >= corner_count, layout.is_ring(vertex, ring), ring.size == 3
  require layout.degree(vertex, layout.halves.size) <= 3
  claim layout.has_frame() and layout.is_tripod(vertex, ring[0], ring[1], ring[2])

  (a, b, c) = (Int(ring[0]), Int(ring[1]), Int(ring[2]))
  prove layout.origin(a) == vertex and layout.origin(b) == vertex and layout.origin(c) == vertex
  wired_at(layout, a)
  wired_at(layout, b)
  wired_at(layout, c)
  prove every d in 0..layout.halves.size {
    if layout.origin(d) == vertex { d == a or d == b or d == c }
  } by {
    four_are_counted(e => layout.origin(e) == vertex, a, b, c, d, layout.halves.size)
  }
}

// The three edges are free, and the far sides of their triangles make one.
spec fn Layout.is_merge_of(self, before: Layout, spokes: [Edge; 3]) -> Bool {
  opaque
  sides = [before.next(spokes[0]), before.next(spokes[1]), before.next(spokes[2])]
  @spots == before.spots
    and @halves.size == before.halves.size
    and @is_cycle(sides[0], sides[1], sides[2])
    and (every e: Int {
      @origin(e) == if is_half_of(e, spokes) { 0 } else { before.origin(e) }
    })
    and every e: Int {
      is_half_of(e, spokes) or sides.has(e) or @next(e) == before.next(e)
    }
}

proof fn after_merge(before: Layout, after: Layout, vertex: Int, spokes: [Edge; 3]) {
  spec (a, b, c) = (Int(spokes[0]), Int(spokes[1]), Int(spokes[2]))

  require before.is_wired(), before.is_sound_beyond(vertex), before.is_tripod(vertex, a, b, c)
  require turn(before.second(a), before.second(b), before.second(c)) > 0
  require vertex >= corner_count, after.is_merge_of(before, spokes)

  claim after.is_sound()
    and after.is_wired()
    and after.spots == before.spots
    and after.halves.size == before.halves.size
  claim every e in 0..after.halves.size {
    is_half_of(e, spokes)
      or [before.next(a), before.next(b), before.next(c)].has(e)
      or after.keeps_triangle(before, e)
  }

  claim every e: Int {
    after.origin(e)
      == if before.origin(e) == vertex or before.target(e) == vertex { 0 } else { before.origin(e) }
  }

  unfold after.is_merge_of(before, spokes)
  wired_at(before, a)
  same_sites(before, after)
  (ab, bc, ca) = (before.next(a), before.next(b), before.next(c))
  triangle_is_linked(after, ab, bc, ca)
  touched = [a, ab, other_half(b), b, bc, other_half(c), c, ca, other_half(a)]
  prove every e in [a, b, c] { after.is_linked(e) and after.is_linked(other_half(e)) }
  rewired(before, after, touched)
  prove every e in 0..after.halves.size {
    if after.is_inner(e) { after.is_upright(e) }
  } by {
    if not touched.has(e) {
      wired_at(before, e)
      prove after.keeps_triangle(before, e)
      prove before.origin(e) != vertex and before.target(e) != vertex and before.apex(e) != vertex
    }
  }
}

// No edge leaves the vertex, and each of the others knows one of its edges.
spec fn Mesh.is_sound_without(self, vertex: Int) -> Bool {
  @layout().is_sound()
    and @layout().is_wired()
    and @layout().has_free(@free_edges)
    and @spokes.size == @heights.size + corner_count
    and (every e: Int { @layout().origin(e) != vertex })
    and every v in corner_count..@spokes.size { v == vertex or @layout().origin(@spokes[v]) == v }
}

// The last vertex takes over the number of one that has no edges.
proof fn last_takes_over(before: Layout, after: Layout, vertex: Int) {
  spec last = before.spots.size + corner_count - 1

  require before.is_sound(),
    corner_count <= vertex <= last,
    every e: Int { before.origin(e) != vertex }
  require after.spots == before.spots.swap_removed(vertex - corner_count)
  require after.halves.size == before.halves.size
  require every e in 0..after.halves.size {
    after.next(e) == before.next(e)
      and after.origin(e) == if before.origin(e) == last { vertex } else { before.origin(e) }
  }

  claim after.is_sound() and after.is_wired() and after.is_renaming_of(before, last, vertex)

  renaming_is_sound(before, after, last, vertex)
}
