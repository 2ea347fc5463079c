// Why each position is at just one place in a sound mesh, and why going around a vertex finds all
// of its edges. Both follow from the triangles not overlapping.

part of mesh

// The probe is on the edge, or at one of its ends.
spec fn Layout.runs_through(self, edge: Int, q: Probe) -> Bool {
  @is_live(edge) and is_on(@first(edge), @second(edge), q)
}

spec fn Layout.next_spoke(self, edge: Int) -> Int { other_half(@previous(edge)) }

// These edges leave the vertex, and the next one around it is always among them.
spec fn Layout.go_around(self, vertex: Int, spokes: [Int]) -> Bool {
  spokes.size > 0
    and every spoke in spokes { @origin(spoke) == vertex and spokes.has(@next_spoke(spoke)) }
}

proof fn spoke_facts(layout: Layout, spoke: Int) {
  require layout.is_wired(), layout.origin(spoke) >= corner_count
  claim spoke >= 6 and layout.is_inner(spoke) and layout.first(spoke) is :at(_)
  claim layout.origin(layout.next_spoke(spoke)) == layout.origin(spoke)
  claim layout.target(layout.next_spoke(spoke)) == layout.apex(spoke)
  claim layout.next(other_half(layout.next_spoke(spoke))) == spoke
}

// Of edges that leave a vertex within half a turn, this is the furthest counterclockwise.
spec fn Layout.last_around(self, center: Site, spokes: [Int], half: Int) -> Int {
  require spokes.size > 0, half != 0, every e in spokes { compare(@second(e), center) == half }
  decreases spokes.size
  claim spokes.has(result)
  claim every e in spokes { turn(center, @second(e), @second(result)) >= 0 } by {
    plane.turn_symmetries(center, @second(e), @second(result))
    if spokes.size > 1 {
      best = @last_around(center, spokes[1..], half)
      plane.turn_symmetries(center, @second(spokes[0]), @second(best))
      plane.turns_chain(center, @second(e), @second(best), @second(spokes[0]))
    }
  }

  if spokes.size == 1 { return spokes[0] }
  rest = @last_around(center, spokes[1..], half)
  if turn(center, @second(spokes[0]), @second(rest)) >= 0 { rest } else { spokes[0] }
}

// Edges that go around a vertex make at least one whole turn.
proof fn one_spoke_holds(layout: Layout, vertex: Int, spokes: [Int], q: Probe) {
  require layout.is_sound(), vertex >= corner_count, layout.go_around(vertex, spokes)
  require order(layout.site(vertex), q) == 0
  claim any spoke in spokes { layout.holds(spoke, q) }

  center = layout.site(vertex)
  half = if any e in spokes { compare(layout.second(e), center) == 1 } { 1 } else { -1 }
  spoke_turns(layout, spokes[0], q)
  in_half = spokes.filter(e => compare(layout.second(e), center) == half)
  last = layout.last_around(center, in_half, half)
  spoke_turns(layout, last, q)
  prove spokes.has(layout.next_spoke(last))
  prove not in_half.has(layout.next_spoke(last))
}

proof fn spoke_turns(layout: Layout, spoke: Int, q: Probe) {
  require layout.is_sound(),
    layout.origin(spoke) >= corner_count,
    order(layout.first(spoke), q) == 0

  spec (center, left) = (layout.first(spoke), layout.second(layout.next_spoke(spoke)))
  claim compare(layout.second(spoke), center) != 0 and compare(left, center) != 0
  claim turn(center, left, layout.second(spoke)) < 0
  claim if compare(layout.second(spoke), center) > 0 and compare(left, center) < 0 {
    layout.holds(spoke, q)
  }

  sound_at(layout, spoke)
  plane.pair_symmetries(center, layout.second(spoke), q)
  plane.pair_symmetries(left, center, q)
  plane.same_position(layout.second(spoke), left, center, q)
  plane.turn_symmetries(center, layout.second(spoke), left)
}

// Returns an edge from the vertex whose triangle holds the vertex's own position.
spec fn Layout.holding_spoke(self, spoke: Int, q: Probe) -> Int {
  opaque

  require @is_sound(), @origin(spoke) >= corner_count, order(@first(spoke), q) == 0
  claim @origin(result) == @origin(spoke) and @holds(result, q) by {
    spokes = @all_spokes(@origin(spoke))
    prove @is_wired()
    spoke_facts(self, spoke)
    prove spokes.has(spoke)
    prove every e in spokes { spokes.has(@next_spoke(e)) } by {
      spoke_facts(self, e)
      spoke_facts(self, @next_spoke(e))
    }

    one_spoke_holds(self, @origin(spoke), spokes, q)
  }

  @all_spokes(@origin(spoke)).first_where(e => @holds(e, q)) else spoke
}

spec fn Layout.all_spokes(self, vertex: Int) -> [Int] {
  claim every e in result { @origin(e) == vertex }
  claim every e in 0..@halves.size {
    if @origin(e) == vertex { result.has(e) }
  }

  range_list(0, @halves.size).filter(e => @origin(e) == vertex)
}

// A second ring of edges around the vertex would have a second triangle that holds it.
proof fn ring_is_whole(layout: Layout, vertex: Int, ring: [Int]) {
  require layout.is_sound(), vertex >= corner_count, layout.go_around(vertex, ring)
  require every spoke in ring { ring.has(layout.next(other_half(spoke))) }
  claim every e in 0..layout.halves.size {
    if layout.origin(e) == vertex { ring.has(e) }
  }

  q = probe_at(layout.site(vertex))
  spoke_facts(layout, ring[0])
  others = layout.all_spokes(vertex).filter(e => not ring.has(e))
  if others.size > 0 {
    prove every e in others { others.has(layout.next_spoke(e)) } by { spoke_facts(layout, e) }

    one_spoke_holds(layout, vertex, ring, q)
    one_spoke_holds(layout, vertex, others, q)
    if ring.first_where(e => layout.holds(e, q)) is some(one)
        and others.first_where(e => layout.holds(e, q)) is some(other) {
      no_overlaps(layout, one, other, q)
      wired_at(layout, one)
    }
  }
}

// Returns an edge whose triangle holds a probe that's on this edge: one of its halves, or if the
// probe is at one of its ends, an edge from there.
spec fn Layout.holder(self, edge: Int, q: Probe) -> Int {
  opaque

  require @is_sound(), is_on_map(q), @runs_through(edge, q)
  claim @holds(result, q) by { edge_is_held(self, edge, q) }
  claim if order(@first(edge), q) == 0 {
    @origin(result) == @origin(edge)
  } else if order(@second(edge), q) == 0 {
    @origin(result) == @target(edge)
  } else {
    (result == edge or result == other_half(edge))
      and is_between(@first(result), @second(result), q)
  } by {
    edge_is_held(self, edge, q)
  }

  if @origin(edge) >= corner_count and order(@first(edge), q) == 0 {
    return @holding_spoke(edge, q)
  }

  if @target(edge) >= corner_count and order(@second(edge), q) == 0 {
    return @holding_spoke(other_half(edge), q)
  }

  if @holds(edge, q) { edge } else { other_half(edge) }
}

proof fn edge_is_held(layout: Layout, edge: Int, q: Probe) {
  require layout.is_sound(), is_on_map(q), layout.runs_through(edge, q)
  claim edge >= 6
  claim if order(layout.first(edge), q) == 0 { layout.origin(edge) >= corner_count }
  claim if order(layout.second(edge), q) == 0 { layout.target(edge) >= corner_count }
  claim lean(layout.second(edge), layout.first(edge), q) == 0
  claim if is_between(layout.first(edge), layout.second(edge), q) {
    layout.holds(edge, q) or layout.holds(other_half(edge), q)
  }

  frame_is_clear(layout, q)
  sound_at(layout, edge)
  sound_at(layout, other_half(edge))
  plane.along_side(layout.first(edge), layout.second(edge), layout.third(edge), q)
  plane.along_side(layout.second(edge), layout.first(edge), layout.third(other_half(edge)), q)
}

proof fn frame_is_clear(layout: Layout, q: Probe) {
  require layout.has_frame(), is_on_map(q)
  claim every vertex in 0..corner_count { order(layout.site(vertex), q) != 0 }
  claim every edge in 0..6 {
    lean(layout.first(edge), layout.second(edge), q) == if edge % 2 == 0 { 1 } else { -1 }
  }

  prove layout.site(0) == :corner(0)
    and layout.site(1) == :corner(1)
    and layout.site(2) == :corner(2)

  plane.map_is_in_frame(q)
  plane.pair_symmetries(:corner(0), :corner(1), q)
  plane.pair_symmetries(:corner(1), :corner(2), q)
}

// No edge passes through the inside of a triangle.
proof fn face_is_clear(layout: Layout, face: Int, edge: Int, q: Probe) {
  require layout.is_sound(), is_on_map(q), layout.is_inner(face)
  require is_inside(layout.first(face), layout.second(face), layout.third(face), q)
  claim not layout.runs_through(edge, q)

  if layout.runs_through(edge, q) {
    holder = layout.holder(edge, q)
    no_overlaps(layout, face, holder, q)
    sound_at(layout, face)
    plane.pair_symmetries(layout.first(holder), layout.second(holder), q)
  }
}

// Two edges meet only at a vertex that they share.
proof fn edges_meet_at_ends(layout: Layout, edge: Int, other: Int, q: Probe) {
  require layout.is_sound(),
    is_on_map(q),
    layout.runs_through(edge, q),
    layout.runs_through(other, q)
  claim if is_between(layout.first(edge), layout.second(edge), q) {
    other == edge or other == other_half(edge)
  }

  claim if order(layout.first(edge), q) == 0 {
    layout.origin(other) == layout.origin(edge) or layout.target(other) == layout.origin(edge)
  }

  (one, two) = (layout.holder(edge, q), layout.holder(other, q))
  one_holder(layout, one, two, q)
}

// A probe that's on a side of a triangle, short of that side's end, is so on no other side.
proof fn one_holder(layout: Layout, one: Int, two: Int, q: Probe) {
  require layout.is_sound(), is_on_map(q), layout.holds(one, q), layout.holds(two, q)
  require order(layout.first(one), q) == 0 or is_between(layout.first(one), layout.second(one), q)
  require order(layout.first(two), q) == 0 or is_between(layout.first(two), layout.second(two), q)
  claim one == two

  no_overlaps(layout, one, two, q)
  sound_at(layout, one)
  (a, b, c) = (layout.first(one), layout.second(one), layout.third(one))
  plane.along_side(a, b, c, q)
  plane.along_side(b, c, a, q)
  plane.along_side(c, a, b, q)
}
