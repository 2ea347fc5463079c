// Why the ground fills the convex hull. No point is inside the circle of a triangle that touches
// the frame: a way toward that point would cross only Delaunay edges, and lead ever deeper without
// end.

part of mesh

spec fn Layout.is_ground(self, edge: Int) -> Bool {
  min(@origin(edge), min(@target(edge), @apex(edge))) >= corner_count
}

// Each edge between a point and a corner is Delaunay.
spec fn Layout.has_legal_rim(self) -> Bool {
  opaque
  every e in 0..@halves.size {
    (@origin(e) < corner_count) == (@target(e) < corner_count) or @depth(e) <= 0
  }
}

spec fn Layout.power(self, edge: Int, site: Site) -> plane.Power {
  plane.power(@first(edge), @second(edge), @third(edge), site)
}

spec fn Layout.encircles(self, edge: Int, site: Site) -> Bool {
  depth(@first(edge), @second(edge), @third(edge), site) > 0
}

spec fn Layout.faces_away(self, edge: Int, site: Site) -> Bool {
  turn(@first(edge), @second(edge), site) < 0
}

spec fn Layout.is_deeper(self, other: Int, edge: Int, site: Site) -> Bool {
  opaque
  @is_inner(other) and @power(other, site).exceeds(@power(edge, site))
}

// The vertex is on the circle of the edge's triangle, and across the edge from it.
spec fn Layout.is_on_arc(self, vertex: Int, edge: Int) -> Bool {
  opaque
  depth(@first(edge), @second(edge), @third(edge), @site(vertex)) == 0
    and @faces_away(edge, @site(vertex))
}

spec fn Layout.count_deeper(self, edge: Int, site: Site) -> Int {
  claim result >= 0

  range_list(0, @halves.size).sum(other => one_if(@is_deeper(other, edge, site)))
}

spec fn Layout.count_on_arc(self, edge: Int) -> Int {
  claim result >= 0

  range_list(0, @spots.size + corner_count).sum(vertex => one_if(@is_on_arc(vertex, edge)))
}

proof fn fewer_counted(few: fn(Int) -> Bool, many: fn(Int) -> Bool, extra: Int, size: Int) {
  require extra >= 0, every i in 0..size { not few(i) or many(i) }
  claim range_list(0, size).sum(i => one_if(few(i)))
      + one_if(extra < size and many(extra) and not few(extra))
    <= range_list(0, size).sum(i => one_if(many(i)))

  if size > 0 { fewer_counted(few, many, extra, size - 1) }
}

// Returns a side of the triangle that the spoke's origin is beyond, given that its circle holds
// that.
spec fn Layout.side_toward(self, face: Int, spoke: Int) -> Int {
  opaque

  require @is_sound(),
    @is_inner(face),
    @origin(spoke) >= corner_count,
    @encircles(face, @first(spoke))
  claim @shares_triangle(face, result) and @faces_away(result, @first(spoke)) by {
    is_beyond_a_side(self, face, spoke)
  }

  if @faces_away(face, @first(spoke)) { return face }
  if @faces_away(@next(face), @first(spoke)) { @next(face) } else { @previous(face) }
}

proof fn is_beyond_a_side(layout: Layout, face: Int, spoke: Int) {
  spec site = layout.first(spoke)

  require layout.is_sound(),
    layout.is_inner(face),
    layout.origin(spoke) >= corner_count,
    layout.encircles(face, site)

  claim layout.faces_away(face, site)
    or layout.faces_away(layout.next(face), site)
    or layout.faces_away(layout.previous(face), site)

  (a, b, c, q) = (layout.first(face), layout.second(face), layout.third(face), probe_at(site))
  sound_at(layout, face)
  plane.power_turns(a, b, c, site)
  spoke_facts(layout, spoke)
  side_misses(layout, face, spoke)
  side_misses(layout, layout.next(face), spoke)
  side_misses(layout, layout.previous(face), spoke)
  if is_inside(a, b, c, q) { face_is_clear(layout, face, spoke, q) }
}

// A vertex that's in line with a side, and isn't one of its ends, is beyond another side.
proof fn side_misses(layout: Layout, edge: Int, spoke: Int) {
  spec (a, b, c, site) =
    (layout.first(edge), layout.second(edge), layout.third(edge), layout.first(spoke))

  require layout.is_sound(), layout.is_inner(edge), layout.runs_through(spoke, probe_at(site))
  require is_on_map(probe_at(site)), site != a, site != b

  claim lean(a, b, probe_at(site)) == turn(a, b, site)
  claim if turn(a, b, site) == 0 { turn(b, c, site) < 0 or turn(c, a, site) < 0 }

  q = probe_at(site)
  sound_at(layout, edge)
  plane.along_side(a, b, c, q)
  plane.same_position(a, b, site, q)
  plane.same_position(b, c, site, q)
  plane.same_position(c, a, site, q)
  plane.pair_symmetries(a, site, q)
  plane.pair_symmetries(b, site, q)
  if is_between(a, b, q) { edges_meet_at_ends(layout, edge, spoke, q) }
}

proof fn same_triangle(layout: Layout, face: Int, edge: Int, site: Site) {
  require layout.is_sound(), layout.is_inner(face), layout.shares_triangle(face, edge)
  claim layout.is_inner(edge) and layout.is_ground(edge) == layout.is_ground(face)
  claim layout.power(edge, site) == layout.power(face, site)

  sound_at(layout, face)
  plane.power_turns(layout.first(face), layout.second(face), layout.third(face), site)
  plane.power_turns(layout.second(face), layout.third(face), layout.first(face), site)
}

proof fn no_way_deeper(layout: Layout, edge: Int, spoke: Int) {
  spec site = layout.first(spoke)

  require layout.is_sound(), layout.has_legal_rim(), layout.origin(spoke) >= corner_count
  require layout.is_inner(edge), not layout.is_ground(edge), layout.faces_away(edge, site)
  decreases (layout.count_deeper(edge, layout.first(spoke)), layout.count_on_arc(edge))

  claim not layout.encircles(edge, site)

  if layout.encircles(edge, site) {
    back = other_half(edge)
    leads_along_rim(layout, edge, spoke)
    exit = layout.side_toward(back, spoke)
    same_triangle(layout, back, exit, site)
    gets_deeper(layout, edge, exit, site)
    no_way_deeper(layout, exit, spoke)
  }
}

// The way out of such a triangle is by an edge from a point to a corner, into another such
// triangle.
proof fn leads_along_rim(layout: Layout, edge: Int, spoke: Int) {
  spec (site, back) = (layout.first(spoke), other_half(edge))

  require layout.is_sound(), layout.has_legal_rim(), layout.origin(spoke) >= corner_count
  require layout.is_inner(edge),
    not layout.is_ground(edge),
    layout.faces_away(edge, site),
    layout.encircles(edge, site)

  claim layout.is_inner(back) and not layout.is_ground(back) and layout.depth(edge) <= 0
  claim layout.encircles(back, site)

  sound_at(layout, edge)
  spoke_facts(layout, spoke)
  (a, b, c) = (layout.first(edge), layout.second(edge), layout.third(edge))
  if a is :at(from) and b is :at(to) and c is :corner(corner) and site is :at(spot) {
    plane.circle_is_line(from, to, corner, spot)
  }

  if a is :corner(from) and b is :corner(to) { plane.corners_have_one_side(from, to, c, site) }
  sound_at(layout, back)
  plane.across_edge(a, b, c, layout.third(back), site)
}

// The next triangle has a deeper circle, or the same circle with fewer vertices left on the way.
proof fn gets_deeper(layout: Layout, edge: Int, exit: Int, site: Site) {
  spec back = other_half(edge)

  require layout.is_sound(), layout.is_inner(edge), layout.is_inner(back), layout.depth(edge) <= 0
  require layout.shares_triangle(back, exit),
    layout.faces_away(edge, site),
    layout.faces_away(exit, site)

  claim layout.count_deeper(exit, site) + one_if(layout.depth(edge) < 0)
    <= layout.count_deeper(edge, site)
  claim if layout.depth(edge) == 0 { layout.count_on_arc(exit) < layout.count_on_arc(edge) }

  (a, b, c, d) = (layout.first(edge), layout.second(edge), layout.third(edge), layout.third(back))
  sound_at(layout, edge)
  sound_at(layout, back)
  same_triangle(layout, back, exit, site)
  plane.across_edge(a, b, c, d, site)
  (here, there) = (layout.power(edge, site), layout.power(exit, site))
  prove every e in 0..layout.halves.size {
    not layout.is_deeper(e, exit, site) or layout.is_deeper(e, edge, site)
  } by {
    sound_at(layout, e)
    plane.powers_chain(layout.power(e, site), there, here)
  }

  fewer_counted(
    e => layout.is_deeper(e, exit, site),
    e => layout.is_deeper(e, edge, site),
    exit,
    layout.halves.size,
  )
  if layout.depth(edge) == 0 {
    plane.turn_symmetries(a, b, site)
    count = layout.spots.size + corner_count
    prove every v in 0..count { not layout.is_on_arc(v, exit) or layout.is_on_arc(v, edge) } by {
      arc_shrinks(layout, edge, exit, v)
    }

    arc_shrinks(layout, edge, exit, layout.apex(back))
    fewer_counted(
      v => layout.is_on_arc(v, exit),
      v => layout.is_on_arc(v, edge),
      layout.apex(back),
      count,
    )
  }
}

proof fn arc_shrinks(layout: Layout, edge: Int, exit: Int, vertex: Int) {
  spec back = other_half(edge)

  require layout.is_sound(), layout.is_inner(edge), layout.is_inner(back), layout.depth(edge) == 0
  require layout.shares_triangle(back, exit), exit != back

  claim if layout.is_on_arc(vertex, exit) { layout.is_on_arc(vertex, edge) }
  claim if vertex == layout.apex(back) {
    layout.is_on_arc(vertex, edge) and not layout.is_on_arc(vertex, exit)
  }

  (a, b, c, d) = (layout.first(edge), layout.second(edge), layout.third(edge), layout.third(back))
  (r, s, t, site) =
    (layout.first(exit), layout.second(exit), layout.third(exit), layout.site(vertex))
  sound_at(layout, edge)
  sound_at(layout, back)
  sound_at(layout, exit)
  same_triangle(layout, back, exit, site)
  plane.across_edge(a, b, c, d, site)
  plane.turn_symmetries(a, b, site)
  plane.turn_symmetries(r, s, site)
  unfold layout.is_on_arc(vertex, exit)
  if layout.is_on_arc(vertex, exit) { plane.flip_is_convex(r, s, t, site) }
}

proof fn rim_circle_is_empty(mesh: Mesh, face: Int, spot: Spot) {
  require mesh.is_sound(), mesh.is_settled(), mesh.heights.has(spot)
  require mesh.layout().is_inner(face), not mesh.layout().is_ground(face)
  claim not mesh.layout().encircles(face, :at(spot))

  layout = mesh.layout()
  prove every e in 0..layout.halves.size {
    (layout.origin(e) < corner_count) == (layout.target(e) < corner_count) or layout.depth(e) <= 0
  } by {
    settled_at(mesh, -1, [], e)
  }

  if mesh.heights.position(spot) is some(index) and layout.encircles(face, :at(spot)) {
    spoke = mesh.spokes[index + corner_count]
    exit = layout.side_toward(face, spoke)
    same_triangle(layout, face, exit, :at(spot))
    no_way_deeper(layout, exit, spoke)
  }
}

// A triangle that holds a position inside the convex hull is ground.
proof fn hull_is_ground(mesh: Mesh, face: Int, spots: [Spot; 3], q: Probe) {
  spec (a, b, c) = (Site.at(spots[0]), Site.at(spots[1]), Site.at(spots[2]))

  require mesh.is_sound(), mesh.is_settled(), every spot in spots { mesh.heights.has(spot) }
  require turn(a, b, c) > 0, encloses(a, b, c, q), mesh.layout().holds(face, q)

  claim mesh.layout().is_ground(face)

  layout = mesh.layout()
  sound_at(layout, face)
  if not layout.is_ground(face) {
    rim_circle_is_empty(mesh, face, spots[0])
    rim_circle_is_empty(mesh, face, spots[1])
    plane.outside_hull(layout.first(face), layout.second(face), layout.third(face), spots, q)
  }
}
