// Why each edit leaves every edge Delaunay or fixed. Whenever an edge may stop being so, it's put
// among the suspects.

part of mesh

spec fn Mesh.is_legal(self, edge: Int) -> Bool {
  opaque
  layout = @layout()
  max(layout.origin(edge), layout.target(edge)) < corner_count
    or @is_held(edge)
    or layout.depth(edge) <= 0
}

// Only edges between surveyed points are fixed.
spec fn Mesh.holds_only_points(self) -> Bool {
  opaque
  every e: Int { not @is_held(e) or @layout().origin(e) >= corner_count }
}

spec fn is_suspect(suspects: [Edge], edge: Int) -> Bool {
  any s in suspects { s / 2 == edge / 2 }
}

// The vertex is a corner of one of the edge's two triangles.
spec fn Layout.is_beside(self, edge: Int, vertex: Int) -> Bool {
  @origin(edge) == vertex
    or @target(edge) == vertex
    or @apex(edge) == vertex
    or @apex(other_half(edge)) == vertex
}

// Every edge is legal, but for the suspects and those beside the vertex.
spec fn Mesh.is_settled_beyond(self, vertex: Int, suspects: [Edge]) -> Bool {
  opaque
  @holds_only_points() and every e in 0..@halves.size {
    @is_legal(e) or is_suspect(suspects, e) or @layout().is_beside(e, vertex)
  }
}

spec fn Mesh.is_settled_except(self, suspects: [Edge]) -> Bool { @is_settled_beyond(-1, suspects) }
pub spec fn Mesh.is_settled(self) -> Bool { @is_settled_except([]) }

proof fn settled_at(mesh: Mesh, vertex: Int, suspects: [Edge], e: Int) {
  require mesh.is_settled_beyond(vertex, suspects)
  claim mesh.holds_only_points()
  claim not mesh.is_held(e) or min(mesh.layout().origin(e), mesh.layout().target(e)) >= corner_count
  claim if 0 <= e < mesh.halves.size {
    mesh.is_legal(e) or is_suspect(suspects, e) or mesh.layout().is_beside(e, vertex)
  }
}

proof fn halves_are_alike(layout: Layout, edge: Int) {
  claim layout.depth(other_half(edge)) == layout.depth(edge)

  plane.depth_symmetries(
    layout.first(edge),
    layout.second(edge),
    layout.third(edge),
    layout.third(other_half(edge)),
  )
}

// An edit that changes no triangle only has to add the edges that it releases to the suspects.
proof fn holds_changed(before: Mesh, after: Mesh, vertex: Int, was: [Edge], now: [Edge]) {
  require before.is_settled_except(was), after.layout() == before.layout(), was.is_prefix_of(now)
  require every e: Int {
    before.is_held(e) == after.is_held(e)
      or if after.is_held(e) {
        after.layout().origin(e) >= corner_count
      } else {
        is_suspect(now, e) or after.layout().is_beside(e, vertex)
      }
  }

  claim after.is_settled_beyond(vertex, now)
}

proof fn suspect_cleared(mesh: Mesh, suspects: [Edge], edge: Edge) {
  require mesh.is_settled_except(suspects + [edge]), mesh.is_legal(edge)
  claim mesh.is_settled_except(suspects)

  halves_are_alike(mesh.layout(), edge)
  prove mesh.is_legal(other_half(edge))
}

spec fn Layout.sides_around(self, edge: Int) -> [Int] {
  [@next(edge), @previous(edge), @next(other_half(edge)), @previous(other_half(edge))]
}

// The flipped edge itself has to be a suspect already, or made legal by the flip, or beside the
// vertex.
proof fn flip_settles(before: Mesh, after: Mesh, edge: Int, vertex: Int, was: [Edge], now: [Edge]) {
  spec (layout, back) = (before.layout(), other_half(edge))

  require layout.is_wired(), layout.has_two_apexes(edge), not before.is_held(edge)
  require after.layout().is_flip_of(layout, edge), identical(after.fixed, before.fixed)
  require before.is_settled_beyond(vertex, was)
  require every s in was { s == edge or is_suspect(now, s) }
  require every e in layout.sides_around(edge) { is_suspect(now, e) }
  require is_suspect(now, edge) or layout.depth(edge) >= 0 or layout.origin(edge) == vertex

  claim after.is_settled_beyond(vertex, now)

  after_flip(layout, after.layout(), edge)
  same_sites(layout, after.layout())
  wired_at(layout, edge)
  wired_at(layout, back)
  prove every e: Int {
    not after.is_held(e) or after.layout().origin(e) >= corner_count
  } by {
    settled_at(before, vertex, was, e)
  }

  prove every e in 0..after.halves.size {
    after.is_legal(e) or is_suspect(now, e) or after.layout().is_beside(e, vertex)
  } by {
    if e == edge or e == back {
      plane.depth_symmetries(
        layout.first(edge),
        layout.second(edge),
        layout.third(edge),
        layout.third(back),
      )
      halves_are_alike(after.layout(), edge)
      prove after.layout().depth(edge) == -layout.depth(edge)
    } else {
      prove not layout.quad(edge).has(e) and not layout.quad(edge).has(other_half(e))
      settled_at(before, vertex, was, e)
      stays_legal(before, after, e, vertex)
    }
  }
}

// The edge and the other sides of its two triangles are all suspects.
spec fn Layout.suspects_quad(self, edge: Int, suspects: [Edge]) -> Bool {
  is_suspect(suspects, edge) and every e in @sides_around(edge) { is_suspect(suspects, e) }
}

// A flip only rearranges the sides of its own two triangles.
proof fn quads_stay_suspect(before: Layout, after: Layout, edge: Int, suspects: [Edge]) {
  require before.is_wired(), before.has_two_apexes(edge), after.is_flip_of(before, edge)
  require before.suspects_quad(edge, suspects)

  claim every e: Int {
    if before.suspects_quad(e, suspects) { after.suspects_quad(e, suspects) }
  } by {
    wired_at(before, edge)
    wired_at(before, other_half(edge))
    unfold after.is_flip_of(before, edge)
  }
}

proof fn stays_legal(before: Mesh, after: Mesh, e: Int, vertex: Int) {
  spec (was, now) = (before.layout(), after.layout())

  require was.is_wired(), now.spots == was.spots, identical(after.fixed, before.fixed)
  require now.keeps_triangle(was, e), now.keeps_triangle(was, other_half(e))

  claim after.is_legal(e)
    or (not before.is_legal(e) and now.is_beside(e, vertex) == was.is_beside(e, vertex))

  wired_at(was, e)
}

proof fn renaming_settles(before: Mesh, after: Mesh, vertex: Int, renamed: Int, suspects: [Edge]) {
  spec (was, now) = (before.layout(), after.layout())

  require was.is_wired(), vertex >= corner_count, renamed >= corner_count
  require now.is_renaming_of(was, vertex, renamed), identical(after.fixed, before.fixed)
  require before.is_settled_except(suspects)

  claim after.is_settled_except(suspects)

  wired_at(was, 0)
  prove every e: Int {
    (not after.is_held(e) or now.origin(e) >= corner_count)
      and (after.is_legal(e) or is_suspect(suspects, e))
  } by {
    settled_at(before, -1, suspects, e)
    renamed_at(was, now, vertex, renamed, e)
    renamed_at(was, now, vertex, renamed, other_half(e))
    renamed_at(was, now, vertex, renamed, was.next(e))
    renamed_at(was, now, vertex, renamed, was.next(other_half(e)))
    renamed_at(was, now, vertex, renamed, was.previous(e))
    renamed_at(was, now, vertex, renamed, was.previous(other_half(e)))
  }
}

// The other two sides of the edge's triangle.
spec fn Layout.pieces(self, edge: Int) -> [Edge] { [u32(@next(edge)), u32(@previous(edge))] }

// The new edges of a split are legal from the start, unless they are beside a flat triangle.
proof fn split_settles(
  before: Mesh,
  after: Mesh,
  edge: Int,
  vertex: Int,
  spokes: [Edge; 3],
  sides: [Edge],
) {
  spec (was, now) = (before.layout(), after.layout())
  spec is_flat = turn(was.first(edge), was.second(edge), was.site(vertex)) == 0

  require was.is_sound(), was.can_split(edge, was.site(vertex)), before.is_settled()
  require now.is_split_of(was, edge, vertex, spokes), identical(after.fixed, before.fixed)
  require sides.size == 3,
    sides[0] == edge,
    sides[1] == was.next(edge),
    sides[2] == was.previous(edge)

  claim after.is_settled_except(if is_flat { sides + now.pieces(edge) } else { sides })

  suspects = if is_flat { sides + now.pieces(edge) } else { sides }
  after_split(was, now, edge, vertex, spokes)
  unfold now.is_split_of(was, edge, vertex, spokes)
  sound_at(was, edge)
  same_sites(was, now)
  (a, b, c, site) = (was.first(edge), was.second(edge), was.third(edge), was.site(vertex))
  plane.spoke_is_legal(c, a, b, site)
  plane.spoke_is_legal(a, b, c, site)
  plane.spoke_is_legal(b, c, a, site)
  prove now.depth(spokes[2]) == depth(site, c, a, b)
  prove now.depth(spokes[0]) == depth(site, a, b, c)
  prove now.depth(spokes[1]) == depth(site, b, c, a)
  halves_are_alike(now, spokes[0])
  halves_are_alike(now, spokes[1])
  halves_are_alike(now, spokes[2])
  prove every e: Int { not after.is_held(e) or now.origin(e) >= corner_count } by {
    settled_at(before, -1, [], e)
  }

  prove every e in 0..after.halves.size { after.is_legal(e) or is_suspect(suspects, e) } by {
    prove not is_half_of(e, spokes)
    prove not is_suspect(sides, e)
    settled_at(before, -1, [], e)
    stays_legal(before, after, e, -1)
  }
}

proof fn merge_settles(
  before: Mesh,
  after: Mesh,
  vertex: Int,
  spokes: [Edge; 3],
  was: [Edge],
  now: [Edge],
) {
  spec layout = before.layout()

  require layout.is_wired(),
    layout.is_sound_beyond(vertex),
    layout.is_tripod(vertex, spokes[0], spokes[1], spokes[2])
  require turn(layout.second(spokes[0]), layout.second(spokes[1]), layout.second(spokes[2])) > 0
  require vertex >= corner_count, after.layout().is_merge_of(layout, spokes)
  require before.is_loose(vertex), identical(after.fixed, before.fixed)
  require before.is_settled_beyond(vertex, was), was.is_prefix_of(now)
  require every spoke in spokes { is_suspect(now, layout.next(spoke)) }

  claim after.is_settled_except(now)

  after_merge(layout, after.layout(), vertex, spokes)
  wired_at(layout, 0)
  prove every e: Int {
    not after.is_held(e) or after.layout().origin(e) >= corner_count
  } by {
    prove not (layout.target(e) == vertex) by { prove before.is_held(other_half(e)) }
  }

  prove every e in 0..after.halves.size { after.is_legal(e) or is_suspect(now, e) } by {
    prove not is_half_of(e, spokes)
    prove not is_suspect(now, layout.next(spokes[0])) or e / 2 != layout.next(spokes[0]) / 2
    settled_at(before, vertex, was, e)
    stays_legal(before, after, e, vertex)
    prove layout.is_live(e) by { wired_at(layout, e) }
    wired_at(layout, other_half(e))
    prove not layout.is_beside(e, vertex)
  }
}

// Setting a height changes no edge, even if it's at a new spot.
proof fn height_is_set(before: Mesh, after: Mesh, spot: Spot) {
  spec (was, now) = (before.layout(), after.layout())

  require before.is_sound(),
    before.is_settled(),
    now.halves == was.halves,
    identical(after.fixed, before.fixed)
  require now.spots == was.spots or now.spots == was.spots + [spot]

  claim now.is_sound() and after.is_settled() and after.keeps_legs(before)
  claim every e: Int { now.first(e) == was.first(e) }
  claim now.spots == was.spots or now.site(was.spots.size + corner_count) == :at(spot)

  if now.spots == was.spots {} else {
    spot_added(was, now, spot)
    renaming_settles(before, after, corner_count, corner_count, [])
  }

  legs_stay(before, after)
}

// The edge may have passed its legs on to the other two sides of its triangle.
proof fn pieces_settle(before: Mesh, after: Mesh, edge: Int, suspects: [Edge]) {
  spec layout = before.layout()
  spec waiting = suspects + layout.pieces(edge)

  require layout.is_wired(),
    layout.is_live(edge),
    layout.apex(edge) >= corner_count,
    after.layout() == layout
  require before.is_settled_except(suspects) or before.is_settled_except(waiting),
    is_suspect(suspects, edge)
  require every e: Int {
    after.is_held(e) == before.is_held(e)
      or e / 2 == edge / 2
      or (before.is_held(edge) and is_suspect(layout.pieces(edge), e))
  }

  require not after.is_held(edge)

  claim after.is_settled_except(waiting)

  wired_at(layout, edge)
  was = if before.is_settled_except(suspects) { suspects } else { waiting }
  settled_at(before, -1, was, edge)
  holds_changed(before, after, -1, was, waiting)
}
