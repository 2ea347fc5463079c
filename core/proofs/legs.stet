// Why each leg of a breakline stays covered by edges of the mesh, from end to end.

part of mesh

spec fn Mesh.entry(self, edge: Int) -> [Leg]? {
  if 0 <= edge < 1 << 32 { @fixed.get(u32(edge - edge % 2)) } else { none }
}

spec fn Mesh.legs_of(self, edge: Int) -> [Leg] { @entry(edge) else [] }
spec fn Mesh.is_held(self, edge: Int) -> Bool { @entry(edge) is not none }

// The probe is on an edge that's fixed for this leg.
pub spec fn Mesh.covers(self, leg: Leg, q: Probe) -> Bool {
  opaque
  any edge in 0..@halves.size { @carries(edge, leg, q) }
}

spec fn Mesh.carries(self, edge: Int, leg: Leg, q: Probe) -> Bool {
  opaque
  @legs_of(edge).has(leg) and @layout().runs_through(edge, q)
}

// Returns the edge that `covers` speaks of.
spec fn Mesh.carrier(self, leg: Leg, q: Probe) -> Int {
  opaque

  require @covers(leg, q)
  claim @legs_of(result).has(leg) and @layout().runs_through(result, q)

  range_list(0, @halves.size).first_where(edge => @carries(edge, leg, q)) else 0
}

proof fn edge_covers(mesh: Mesh, edge: Int, leg: Leg, q: Probe) {
  claim if mesh.legs_of(edge).has(leg) and mesh.layout().runs_through(edge, q) {
    mesh.covers(leg, q)
  }
}

pub spec fn Mesh.has_leg(self, leg: Leg, from: Spot, to: Spot) -> Bool {
  every q: Probe {
    if is_on(:at(from), :at(to), q) { @covers(leg, q) }
  }
}

pub spec fn Mesh.keeps_leg(self, before: Mesh, leg: Leg) -> Bool {
  every q: Probe {
    if before.covers(leg, q) { @covers(leg, q) }
  }
}

pub spec fn Mesh.keeps_legs(self, before: Mesh) -> Bool {
  every leg: Leg { @keeps_leg(before, leg) }
}

// The edge is still where it was, if it was live.
spec fn Layout.keeps_edge(self, before: Layout, edge: Int) -> Bool {
  not before.is_live(edge)
    or (@is_live(edge)
      and @first(edge) == before.first(edge)
      and @second(edge) == before.second(edge))
}

proof fn leg_stays(before: Mesh, after: Mesh, leg: Leg) {
  require every e in 0..before.halves.size {
    if before.legs_of(e).has(leg) and before.layout().is_live(e) {
      after.legs_of(e).has(leg) and after.layout().keeps_edge(before.layout(), e)
    }
  }

  claim after.keeps_leg(before, leg)
}

proof fn legs_stay(before: Mesh, after: Mesh) {
  require every e in 0..before.halves.size {
    if before.is_held(e) and before.layout().is_live(e) {
      before.legs_of(e).is_prefix_of(after.legs_of(e))
        and after.layout().keeps_edge(before.layout(), e)
    }
  }

  claim after.keeps_legs(before)
}

proof fn flip_keeps_legs(before: Mesh, after: Mesh, edge: Int) {
  require before.layout().is_wired(), before.layout().has_two_apexes(edge), not before.is_held(edge)
  require after.layout().is_flip_of(before.layout(), edge), identical(after.fixed, before.fixed)
  claim after.keeps_legs(before)

  legs_stay(before, after)
}

proof fn split_keeps_edges(before: Layout, after: Layout, edge: Int, vertex: Int) {
  require before.is_sound(), before.is_inner(edge), after.has_split(before, edge, vertex)
  claim every e in 0..before.halves.size { after.keeps_edge(before, e) }
  claim after.is_wired()
    and after.spots == before.spots
    and after.is_live(edge)
    and after.apex(edge) == vertex
  claim not before.is_live(after.next(edge)) and not before.is_live(after.previous(edge))
  claim after.origin(edge) == before.origin(edge) and after.target(edge) == before.target(edge)

  sound_at(before, edge)
  same_sites(before, after)
}

// The legs of an edge have moved to the two that join its ends to a spot on it.
proof fn pieces_keep_legs(before: Mesh, after: Mesh, edge: Int) {
  spec (was, now) = (before.layout(), after.layout())
  spec spot = was.site(before.spokes.size)

  require edge >= 6,
    before.can_split(edge),
    was.can_split(other_half(edge), spot),
    now.has_split(was, edge, before.spokes.size)
  require if before.is_held(edge) {
    after.legs_of(now.next(edge)) == before.legs_of(edge)
      and after.legs_of(now.previous(edge)) == before.legs_of(edge)
  }

  require every e in 0..before.halves.size {
    e / 2 == edge / 2
      or e / 2 == now.next(edge) / 2
      or e / 2 == now.previous(edge) / 2
      or after.legs_of(e) == before.legs_of(e)
  }

  claim after.keeps_legs(before)

  split_keeps_edges(was, now, edge, before.spokes.size)
  wired_at(now, edge)
  same_sites(was, now)
  plane.turn_symmetries(was.first(edge), was.second(edge), spot)
  plane.turn_symmetries(was.second(edge), was.third(edge), spot)
  sound_at(was, edge)
  plane.turn_symmetries(was.first(edge), was.second(edge), was.third(edge))
  prove every leg: Leg { after.keeps_leg(before, leg) } by {
    prove every q: Probe {
      if before.covers(leg, q) { after.covers(leg, q) }
    } by {
      carrier = before.carrier(leg, q)
      if carrier / 2 == edge / 2 {
        plane.segment_splits(was.first(edge), spot, was.second(edge), q)
        plane.pair_symmetries(was.first(edge), was.second(edge), q)
        plane.pair_symmetries(was.first(edge), spot, q)
        plane.pair_symmetries(spot, was.second(edge), q)
        edge_covers(after, now.next(edge), leg, q)
        edge_covers(after, now.previous(edge), leg, q)
      } else {
        edge_covers(after, carrier, leg, q)
      }
    }
  }
}

// The legs are covered, but for the stretch from this site to the end of the line.
spec fn Mesh.covers_up_to(self, site: Site, line: Line, legs: [Leg]) -> Bool {
  every leg in legs {
    every q: Probe {
      if is_on(:at(line.from), :at(line.to), q) {
        @covers(leg, q) or (site != :at(line.to) and is_on(site, :at(line.to), q))
      }
    }
  }
}

proof fn one_edge_further(before: Mesh, after: Mesh, edge: Int, line: Line, legs: [Leg]) {
  spec (a, b) = (after.layout().first(edge), after.layout().second(edge))

  require before.covers_up_to(a, line, legs), after.keeps_legs(before), after.layout().is_live(edge)
  require line.from != line.to, line.side_of(a) == 0, line.side_of(b) == 0, a != :at(line.to)
  require every leg in legs { after.legs_of(edge).has(leg) }

  claim after.covers_up_to(b, line, legs)

  to = Site.at(line.to)
  plane.in_line(:at(line.from), to, a, to, b)
  prove every leg in legs {
    every q: Probe {
      if is_on(:at(line.from), to, q) { after.covers(leg, q) or (b != to and is_on(b, to, q)) }
    }
  } by {
    plane.segment_splits(a, b, to, q)
    edge_covers(after, edge, leg, q)
  }
}

// No edge of the vertex is fixed.
spec fn Mesh.is_loose(self, vertex: Int) -> Bool {
  every e in 0..@halves.size { @layout().origin(e) != vertex or not @is_held(e) }
}

spec fn Mesh.is_one_stretch(self, back: Int, ahead: Int) -> Bool {
  (from, middle, to) = (@layout().second(back), @layout().first(back), @layout().second(ahead))
  turn(from, to, middle) == 0
    and compare(from, middle) != 0
    and compare(from, middle) == compare(middle, to)
    and from != to
    and @legs_of(back) == @legs_of(ahead)
}

// Two edges in line have lost their legs, which then have been fixed from the end of one to the
// end of the other.
proof fn join_keeps_legs(
  before: Mesh,
  loosened: Mesh,
  after: Mesh,
  back: Int,
  ahead: Int,
  from: Spot,
  to: Spot,
) {
  spec (was, middle) = (before.layout(), before.layout().first(back))

  require was.first(ahead) == middle, was.second(back) == :at(from), was.second(ahead) == :at(to)
  require before.is_one_stretch(back, ahead), loosened.layout() == was
  require every e in 0..before.halves.size {
    e / 2 == back / 2 or e / 2 == ahead / 2 or loosened.legs_of(e) == before.legs_of(e)
  }

  require after.keeps_legs(loosened),
    every leg in before.legs_of(back) { after.has_leg(leg, from, to) }

  claim after.keeps_legs(before)

  prove every leg: Leg { after.keeps_leg(before, leg) } by {
    prove every q: Probe {
      if before.covers(leg, q) { after.covers(leg, q) }
    } by {
      carrier = before.carrier(leg, q)
      if carrier / 2 == back / 2 or carrier / 2 == ahead / 2 {
        plane.pair_symmetries(:at(from), middle, q)
        plane.pair_symmetries(middle, :at(to), q)
        plane.segment_extends(:at(from), middle, :at(to), q)
        plane.segment_extends(:at(to), middle, :at(from), q)
      } else {
        edge_covers(loosened, carrier, leg, q)
      }
    }
  }
}

proof fn merge_keeps_legs(before: Mesh, after: Mesh, vertex: Int) {
  spec (was, now) = (before.layout(), after.layout())

  require before.is_loose(vertex), identical(after.fixed, before.fixed), was.has_frame()
  require now.spots == was.spots, now.halves.size == was.halves.size
  require every e: Int {
    was.origin(e) == vertex or was.target(e) == vertex or now.origin(e) == was.origin(e)
  }

  claim after.keeps_legs(before)

  legs_stay(before, after)
}

proof fn renaming_keeps_legs(before: Mesh, after: Mesh, vertex: Int, renamed: Int) {
  spec (was, now) = (before.layout(), after.layout())

  require was.is_wired(), vertex >= corner_count, now.is_renaming_of(was, vertex, renamed)
  require identical(after.fixed, before.fixed)

  claim after.keeps_legs(before)
}
