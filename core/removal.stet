// Takes points out of the mesh.

part of mesh

// Each spot has to be a point of the mesh. Legs may go straight through one, and are kept, but none
// may end there.
pub fn Mesh.remove_all(edit self, spots: Set<Spot>) {
  proved require @is_sound(), @is_settled()
  claim @is_sound() and @is_settled() and @keeps_legs(old self)
  claim every spot: Spot {
    @heights.get(spot) == if spots.has(spot) { none } else { (old @heights).get(spot) }
  }

  var ordered = spots.keys()
  ordered.sort_by_int(spot => removal_key(spot))
  for done, spot in ordered {
    invariant every gone in ordered[..done] { not @heights.has(gone) }
    invariant every other: Spot {
      spots.has(other) or @heights.get(other) == (old @heights).get(other)
    }

    @remove(spot)
  }
}

fn Mesh.remove(edit self, spot: Spot) {
  proved require @is_sound(), @is_settled()
  claim @is_sound() and @is_settled() and @keeps_legs(old self)
  claim not @heights.has(spot)
  claim every other: Spot {
    other == spot or @heights.get(other) == (old @heights).get(other)
  }

  vertex = @vertex_at(spot) else panic("only a point of the mesh is removed")
  @note(:vertex(vertex))
  spokes = @spokes_of(vertex)
  proof ring_has_all(@layout(), vertex, spokes)
  match spokes.filter(spoke => @is_fixed(spoke)) {
    [] => {
      proof holds_changed(self, self, vertex, [], [])
      @settle(@remove_vertex(vertex, spot))
    }
    [back, ahead] if @are_one_stretch(back, ahead) => {
      (from, to, legs) = (@spot(@target(back)), @spot(@target(ahead)), @legs_on(back))
      @fixed.swap_remove(even_half(back))
      @fixed.swap_remove(even_half(ahead))
      spec loosened = self
      proof holds_changed(old self, self, vertex, [], [])

      // The legs are joined before anything settles, or all the ground along them would be redrawn
      // as if they had gone, and then redrawn again.
      @fix(from, to, legs, @remove_vertex(vertex, spot, kept: [back, ahead]))
      proof join_keeps_legs(old self, loosened, self, back, ahead, from, to)
    }
    else => panic("legs that don't end at a point are in one line there, or they would cross")
  }
}

// Whether two edges from one vertex go opposite ways, and are on the same legs.
fn Mesh.are_one_stretch(self, back: Edge, ahead: Edge) -> Bool {
  claim if result { @is_one_stretch(back, ahead) }

  (from, middle, to) = (@spot(@target(back)), @spot(@origin(back)), @spot(@target(ahead)))
  side(:at(from), :at(to), :at(middle)) == 0
    and (from < middle < to or to < middle < from)
    and @legs_on(back) == @legs_on(ahead)
}

// Returns the edges that may no longer be Delaunay.
fn Mesh.remove_vertex(edit self, vertex: Vertex, spot: Spot, kept: [Edge] = []) -> List<Edge> {
  proved require @is_sound(), @is_settled_beyond(vertex, []), corner_count <= vertex < @spokes.size
  proved require @layout().spots[vertex - corner_count] == spot, @is_loose(vertex)
  claim @is_sound() and @is_settled_except(result) and @keeps_legs(old self)
  claim every other: Spot {
    @heights.get(other) == if other == spot { none } else { (old @heights).get(other) }
  }

  var suspects = List<Edge>()
  @flip_down_to_three(vertex, kept, edit suspects)
  @merge_around(vertex, edit suspects)
  spec merged = self
  @drop_vertex(vertex, spot)
  proof renaming_settles(merged, self, @spokes.size, vertex, suspects)
  suspects
}

// The last vertex takes over this one's number, as its entry does in `heights`.
fn Mesh.drop_vertex(edit self, vertex: Vertex, spot: Spot) {
  spec before = (old self).layout()
  proved require @is_sound_without(vertex), corner_count <= vertex < @spokes.size
  proved require before.spots[vertex - corner_count] == spot
  claim @is_sound() and @keeps_legs(old self)
  claim @layout().is_renaming_of(before, @spokes.size, vertex)
  claim every other: Spot {
    @heights.get(other) == if other == spot { none } else { (old @heights).get(other) }
  }

  _ = @drop_landmark(vertex)
  last = u32(@spokes.size - 1)
  if vertex != last {
    @renumber(last, vertex)
    if @drop_landmark(last) { _ = @landmarks.put(curve_key(@spot(last)), vertex) }
  }

  @spokes.swap_remove(vertex)
  @heights.swap_remove(spot)
  proof last_takes_over(before, @layout(), vertex)
  proof renaming_keeps_legs(old self, self, last, vertex)
}

fn Mesh.renumber(edit self, vertex: Vertex, renumbered: Vertex) {
  spec before = (old self).layout()
  proved require before.is_sound(), before.is_wired(), corner_count <= vertex < @spokes.size
  proved require before.origin(@spokes[vertex]) == vertex
  claim @halves.size == before.halves.size
  claim every e in 0..@halves.size {
    @layout().next(e) == before.next(e)
      and @layout().origin(e)
        == if before.origin(e) == vertex { renumbered } else { before.origin(e) }
  }

  spokes = @spokes_of(vertex)
  proof ring_has_all(before, vertex, spokes)
  for done, spoke in spokes {
    invariant every e in 0..@halves.size {
      @layout().next(e) == before.next(e)
        and @layout().origin(e)
          == if any s in spokes[..done] { s == e } { renumbered } else { before.origin(e) }
    }

    @halves[spoke].origin = renumbered
  }
}

// Flips edges away from the vertex until it has three. Each flip cuts an ear off the polygon of its
// neighbors. A polygon has two ears, so there's always one that doesn't have the vertex inside it.
// The vertex may be on the cut, and the flat triangle that this leaves goes when the vertex does.
//
// Two edges in one line may be kept from being flipped, so that nothing comes to cross that line.
// The neighbors on each side of it then have an ear of their own.
fn Mesh.flip_down_to_three(edit self, vertex: Vertex, kept: [Edge], edit suspects: List<Edge>) {
  proved require @is_sound(), corner_count <= vertex < @spokes.size, @is_loose(vertex)
  proved require @is_settled_beyond(vertex, suspects)
  claim @is_settled_beyond(vertex, suspects)
  claim @is_loose(vertex) and @keeps_legs(old self)
  claim @is_wired()
    and @layout().is_sound_beyond(vertex)
    and @layout().degree(vertex, @halves.size) <= 3

  spokes = @spokes_of(vertex)
  proof ring_has_all(@layout(), vertex, spokes)
  proof degree_at_most(@layout(), vertex, spokes, @halves.size)
  suspects.reserve(4 * spokes.size)
  var degree = spokes.size, candidates = Candidates.new(self, spokes)
  while degree > 3 {
    invariant @is_wired() and @layout().is_sound_beyond(vertex)
    invariant @layout().degree(vertex, @halves.size) <= degree
    invariant @is_loose(vertex) and @is_settled_beyond(vertex, suspects) and @keeps_legs(old self)

    spoke = candidates.pop(self) else panic("a polygon has an ear without the vertex in it")
    if @origin(spoke) != vertex or kept.has(spoke) or not @is_ear(spoke) { continue }

    // Only its two neighbors get new ears by this flip.
    neighbors = [@next(twin(spoke)), @next_spoke(spoke)]
    spec (before, waiting) = (self, suspects)
    proof ear_is_flippable(@layout(), spoke)
    suspects.extend(@sides_around(spoke))
    @flip(spoke)
    proof after_ear(before.layout(), @layout(), vertex, spoke)
    proof flip_settles(before, self, spoke, vertex, waiting, suspects)
    degree -= 1
    for neighbor in neighbors { candidates.push(self, neighbor) }
  }
}

fn Mesh.is_ear(self, spoke: Edge) -> Bool {
  claim if result { @layout().is_ear(spoke) }

  (before, after) = (@site(@apex(twin(spoke))), @site(@apex(spoke)))
  side(before, @site(@target(spoke)), after) > 0 and side(@site(@origin(spoke)), before, after) >= 0
}

// Makes one triangle of the three around the vertex.
fn Mesh.merge_around(edit self, vertex: Vertex, edit suspects: List<Edge>) {
  spec before = (old self).layout()
  proved require @is_wired(), corner_count <= vertex < @spokes.size, @is_loose(vertex)
  proved require before.is_sound_beyond(vertex), before.degree(vertex, @halves.size) <= 3
  proved require @is_settled_beyond(vertex, suspects)
  claim @is_sound_without(vertex) and @is_settled_except(suspects) and @keeps_legs(old self)

  spokes = @spokes_of(vertex)
  [a, b, c] = spokes else panic("a vertex with no ear to cut has three edges")
  if side(@site(@target(a)), @site(@target(b)), @site(@target(c))) <= 0 {
    panic("a vertex's last three neighbors are counterclockwise")
  }

  proof ring_is_tripod(before, vertex, spokes)
  sides = [@next(a), @next(b), @next(c)]
  @spokes[@target(a)] = sides[0]
  @spokes[@target(b)] = sides[1]
  @spokes[@target(c)] = sides[2]
  @free_edge(a)
  @free_edge(b)
  @free_edge(c)
  @link(sides[0], sides[1], sides[2])
  proof after_merge(before, @layout(), vertex, [a, b, c])
  proof merge_keeps_legs(old self, self, vertex)
  suspects.extend(sides)
  proof merge_settles(old self, self, vertex, [a, b, c], old suspects, suspects)
}
