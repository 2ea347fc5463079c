// Why adding a point keeps a mesh sound.

part of mesh

// A spot that's inside an edge or a triangle isn't at a vertex.
proof fn place_is_vacant(layout: Layout, spokes: [Edge], place: Place, spot: Spot) {
  require layout.is_sound(),
    layout.has_spokes(spokes),
    spokes.size == layout.spots.size + corner_count
  require layout.is_in(place, probe_at(:at(spot)))
  claim layout.spots.has(spot) == (place is :vertex(_))

  q = probe_at(:at(spot))
  plane.probe_is_at(:at(spot))
  plane.spot_is_on_map(spot)
  unfold layout.is_in(place, q)
  if place is :vertex(vertex) { plane.pair_symmetries(layout.site(vertex), :at(spot), q) }
  if layout.spots.find_where(other => other == spot) is some(index) {
    spoke = spokes[index + corner_count]
    prove layout.is_wired() and layout.first(spoke) == :at(spot)
    spoke_facts(layout, spoke)
    plane.pair_symmetries(layout.first(spoke), layout.second(spoke), q)
    if place is :face(face) { face_is_clear(layout, face, spoke, q) }
    if place is :edge(edge) { edges_meet_at_ends(layout, edge, spoke, q) }
  }
}

// The edges are as they were, but the vertex has a new number.
spec fn Layout.is_renaming_of(self, before: Layout, vertex: Int, renamed: Int) -> Bool {
  opaque
  @halves.size == before.halves.size and every e in 0..@halves.size {
    @next(e) == before.next(e)
      and @origin(e) == (if before.origin(e) == vertex { renamed } else { before.origin(e) })
      and @origin(e) < @spots.size + corner_count
      and (renamed == vertex or before.origin(e) != renamed)
      and @first(e) == before.first(e)
  }
}

proof fn renaming_is_sound(before: Layout, after: Layout, vertex: Int, renamed: Int) {
  require before.is_sound(), vertex >= corner_count, renamed >= corner_count
  require after.is_renaming_of(before, vertex, renamed)
  claim after.is_sound()

  prove every e in 0..after.halves.size {
    after.is_linked(e) and (not after.is_inner(e) or after.is_upright(e))
  } by {
    if before.is_inner(e) { sound_at(before, e) }
  }
}

proof fn renamed_at(before: Layout, after: Layout, vertex: Int, renamed: Int, e: Int) {
  require before.has_frame(), vertex >= corner_count, after.is_renaming_of(before, vertex, renamed)
  claim after.next(e) == before.next(e) and after.is_live(e) == before.is_live(e)
  claim after.origin(e) == if before.origin(e) == vertex { renamed } else { before.origin(e) }
  claim after.target(e) == if before.target(e) == vertex { renamed } else { before.target(e) }
  claim after.origin(e) < after.spots.size + corner_count
  claim after.first(e) == before.first(e) and after.second(e) == before.second(e)
}

// A spot that no edge goes to yet changes nothing.
proof fn spot_added(before: Layout, after: Layout, spot: Spot) {
  require before.is_sound(), after.halves == before.halves, after.spots == before.spots + [spot]
  claim after.is_sound() and after.site(before.spots.size + corner_count) == :at(spot)
  claim every e: Int { after.first(e) == before.first(e) }
  claim after.is_renaming_of(before, corner_count, corner_count)

  renaming_is_sound(before, after, corner_count, corner_count)
}

spec fn Layout.has_new_spokes(
  self,
  before: Layout,
  vertex: Int,
  ends: [Int; 3],
  spokes: [Edge; 3],
) -> Bool {
  @halves.size >= before.halves.size
    and @is_new(before, spokes[0], vertex, ends[0])
    and @is_new(before, spokes[1], vertex, ends[1])
    and @is_new(before, spokes[2], vertex, ends[2])
    and (every e: Int { is_half_of(e, spokes) or @origin(e) == before.origin(e) })
    and every e: Int { @next(e) == before.next(e) }
}

spec fn Layout.is_new(self, before: Layout, edge: Edge, origin: Int, target: Int) -> Bool {
  edge < @halves.size
    and @origin(edge) == origin
    and @target(edge) == target
    and before.origin(edge) == 0
    and before.target(edge) == 0
}

proof fn can_split_apart(layout: Layout, edge: Int, vertex: Int) {
  require layout.is_sound(), layout.can_split(edge, layout.site(vertex))
  claim layout.has_frame() and layout.is_triangle(edge, layout.next(edge), layout.previous(edge))
  claim vertex != layout.origin(edge)
    and vertex != layout.target(edge)
    and vertex != layout.apex(edge)
  claim layout.is_inner(layout.next(edge)) and layout.is_inner(layout.previous(edge))

  sound_at(layout, edge)
}

// The triangle of the edge has become three, which meet at the vertex.
spec fn Layout.is_split_of(
  self,
  before: Layout,
  edge: Int,
  vertex: Int,
  spokes: [Edge; 3],
) -> Bool {
  opaque
  sides = [edge, before.next(edge), before.previous(edge)]
  @spots == before.spots
    and @halves.size >= before.halves.size
    and @has_frame()
    and @is_triangle(spokes[0], sides[0], other_half(spokes[1]))
    and @is_triangle(spokes[1], sides[1], other_half(spokes[2]))
    and @is_triangle(spokes[2], sides[2], other_half(spokes[0]))
    and (every spoke in spokes { @origin(spoke) == vertex and not before.is_live(spoke) })
    and (every e: Int { is_half_of(e, spokes) or @origin(e) == before.origin(e) })
    and every e: Int {
      is_half_of(e, spokes) or sides.has(e) or @next(e) == before.next(e)
    }
}

proof fn links_split(
  before: Layout,
  spoked: Layout,
  after: Layout,
  edge: Int,
  vertex: Int,
  spokes: [Edge; 3],
) {
  spec (a, b, c) = (Int(spokes[0]), Int(spokes[1]), Int(spokes[2]))
  spec (ab, bc, ca) = (edge, before.next(edge), before.previous(edge))

  require before.is_sound(), before.can_split(edge, before.site(vertex))
  require corner_count <= vertex < before.spots.size + corner_count
  require spoked.has_new_spokes(
    before,
    vertex,
    [before.origin(ab), before.origin(bc), before.origin(ca)],
    spokes,
  )
  require after.spots == before.spots, after.halves.size == spoked.halves.size
  require after.halves.size % 2 == 0, after.halves.size <= 1 << 56
  require every e: Int { after.origin(e) == spoked.origin(e) }
  require every e: Int {
    first = linked(e, a, ab, other_half(b), spoked.next(e))
    after.next(e) == linked(e, c, ca, other_half(a), linked(e, b, bc, other_half(c), first))
  }

  claim after.is_split_of(before, edge, vertex, spokes)

  can_split_apart(before, edge, vertex)
  prove a != b and b != c and a != c and min(a, min(b, c)) >= 6
  prove not is_half_of(ab, spokes) and not is_half_of(bc, spokes) and not is_half_of(ca, spokes)
  prove after.has_frame()
  prove after.is_triangle(a, ab, other_half(b))
  prove after.is_triangle(b, bc, other_half(c))
  prove after.is_triangle(c, ca, other_half(a))
}

spec fn is_half_of(half: Int, edges: [Edge; 3]) -> Bool {
  half == edges[0]
    or half == edges[1]
    or half == edges[2]
    or half == other_half(edges[0])
    or half == other_half(edges[1])
    or half == other_half(edges[2])
}

// The site is inside the triangle on the edge's left, or on that edge.
spec fn Layout.can_split(self, edge: Int, site: Site) -> Bool {
  @is_inner(edge)
    and turn(@first(edge), @second(edge), site) >= 0
    and turn(@second(edge), @third(edge), site) > 0
    and turn(@third(edge), @first(edge), site) > 0
}

// The result of a split, in which only the triangle that still has the edge may be flat.
spec fn Layout.has_split(self, before: Layout, edge: Int, vertex: Int) -> Bool {
  opaque
  @spots == before.spots
    and @is_sound_except([edge, @next(edge), @previous(edge)])
    and (turn(before.first(edge), before.second(edge), @site(vertex)) == 0 or @is_sound())
    and @apex(edge) == vertex
    and not before.is_live(@next(edge))
    and not before.is_live(@previous(edge))
    and @apex(other_half(edge)) == before.apex(other_half(edge))
    and every e in 0..before.halves.size {
      if before.is_live(e) { @is_live(e) and @origin(e) == before.origin(e) }
    }
}

proof fn after_split(before: Layout, after: Layout, edge: Int, vertex: Int, spokes: [Edge; 3]) {
  require before.is_sound(), before.can_split(edge, before.site(vertex))
  require after.is_split_of(before, edge, vertex, spokes)
  claim after.is_wired() and after.has_split(before, edge, vertex)
  claim every e in 0..after.halves.size {
    is_half_of(e, spokes) or before.shares_triangle(edge, e) or after.keeps_triangle(before, e)
  }

  unfold after.is_split_of(before, edge, vertex, spokes)
  sound_at(before, edge)
  same_sites(before, after)
  (ab, bc, ca) = (edge, before.next(edge), before.previous(edge))
  (va, vb, vc) = (Int(spokes[0]), Int(spokes[1]), Int(spokes[2]))
  (av, bv, cv) = (other_half(va), other_half(vb), other_half(vc))
  triangle_is_linked(after, ab, bv, va)
  triangle_is_linked(after, bc, cv, vb)
  triangle_is_linked(after, ca, av, vc)
  touched = [ab, bv, va, bc, cv, vb, ca, av, vc]
  rewired(before, after, touched)
  prove after.is_upright(bc) and after.is_upright(ca)
  prove after.is_upright(ab)
    == (turn(before.first(edge), before.second(edge), after.site(vertex)) > 0)
  prove after.is_sound_except([ab, bv, va])
  prove not after.is_upright(ab) or after.is_sound()
  prove after.keeps_triangle(before, other_half(edge))
}

proof fn place_can_split(layout: Layout, place: Place, spot: Spot) {
  require layout.is_sound(), layout.is_in(place, probe_at(:at(spot)))
  claim if place is :face(edge) {
    layout.can_split(edge, :at(spot))
      and turn(layout.first(edge), layout.second(edge), :at(spot)) > 0
  }

  claim if place is :edge(edge) {
    edge >= 6
      and layout.can_split(edge, :at(spot))
      and layout.can_split(other_half(edge), :at(spot))
  }

  if place is :face(edge) { sides_of_site(layout, edge, :at(spot)) }
  if place is :edge(edge) {
    prove layout.is_wired()
    sides_of_site(layout, edge, :at(spot))
    sides_of_site(layout, other_half(edge), :at(spot))
    plane.pair_symmetries(layout.first(edge), layout.second(edge), probe_at(:at(spot)))
  }
}

proof fn sides_of_site(layout: Layout, edge: Int, site: Site) {
  require layout.is_sound(), layout.is_inner(edge)

  spec (a, b, c) = (layout.first(edge), layout.second(edge), layout.third(edge))
  claim if is_inside(a, b, c, probe_at(site)) {
    layout.can_split(edge, site) and turn(a, b, site) > 0
  }

  claim if is_between(a, b, probe_at(site)) { layout.can_split(edge, site) }

  sound_at(layout, edge)
  plane.along_side(a, b, c, probe_at(site))
  plane.same_position(a, b, site, probe_at(site))
  plane.same_position(b, c, site, probe_at(site))
  plane.same_position(c, a, site, probe_at(site))
}

// After a split at a spot on the edge, flipping the edge leaves no flat triangle.
proof fn flat_split_can_flip(before: Layout, after: Layout, edge: Int, vertex: Int) {
  require edge >= 6, after.has_split(before, edge, vertex), before.has_frame()
  require before.can_split(other_half(edge), before.site(vertex))
  claim after.has_two_apexes(edge)
    and after.apex(edge) == vertex
    and after.is_convex(edge)
    and after.is_sound_except(after.quad(edge))

  unfold after.has_split(before, edge, vertex)
  same_sites(before, after)
  (site, far) = (before.site(vertex), before.third(other_half(edge)))
  plane.turn_symmetries(before.first(edge), far, site)
  plane.turn_symmetries(far, before.second(edge), site)
}

// It's sound but for its newest point, which has no edges yet, and is in this edge's triangle.
spec fn Mesh.can_split(self, edge: Int) -> Bool {
  @layout().is_sound()
    and @layout().has_free(@free_edges)
    and @layout().has_spokes(@spokes)
    and @spokes.size + 1 == @heights.size + corner_count
    and @spokes.size >= corner_count
    and @layout().can_split(edge, @layout().site(@spokes.size))
}
