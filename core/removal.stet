// Takes points out of the mesh.

part of mesh

// Each spot has to be a point of the mesh. Legs may go straight through one, and are kept, but none
// may end there.
pub fn Mesh.remove_all(edit self, spots: Set<Spot>) {
  claim every spot: Spot {
    @heights.get(spot) == if spots.has(spot) { none } else { (old @heights).get(spot) }
  }

  var ordered = spots.keys()
  ordered.sort_by_int(spot => -insertion_key(spot))
  for done, spot in ordered {
    invariant every gone in ordered[..done] { not @heights.has(gone) }
    invariant every other: Spot {
      spots.has(other) or @heights.get(other) == (old @heights).get(other)
    }

    @remove(spot)
  }
}

fn Mesh.remove(edit self, spot: Spot) {
  claim not @heights.has(spot)
  claim every other: Spot {
    other == spot or @heights.get(other) == (old @heights).get(other)
  }

  vertex = @vertex_at(spot) else panic("only a point of the mesh is removed")
  match @spokes_of(vertex).filter(spoke => @is_fixed(spoke)) {
    [] => @remove_vertex(vertex, spot)
    [back, ahead] => {
      (from, to, legs) = (@spot(@target(back)), @spot(@target(ahead)), @legs_on(back))
      @fixed.swap_remove(even_half(back))
      @fixed.swap_remove(even_half(ahead))
      @remove_vertex(vertex, spot)
      @fix(from, to, legs)
    }
    else => panic("legs that don't end at a point are in one line there, or they would cross")
  }
}

fn Mesh.remove_vertex(edit self, vertex: Vertex, spot: Spot) {
  var suspects = List<Edge>()
  @flip_down_to_three(vertex, edit suspects)
  @merge_around(vertex, edit suspects)
  _ = @drop_landmark(vertex)

  // The last vertex takes over this one's number, as its entry does in `heights`.
  last = u32(@spokes.size - 1)
  if vertex != last {
    for spoke in @spokes_of(last) { @halves[spoke].origin = vertex }
    if @drop_landmark(last) { _ = @landmarks.put(curve_key(@spot(last)), vertex) }
  }

  @spokes.swap_remove(vertex)
  @heights.swap_remove(spot)
  @settle(suspects)
}

// Flips edges away from the vertex until it has three. Each flip cuts an ear off the polygon of its
// neighbors. A polygon has two ears, so there's always one that doesn't have the vertex inside it.
// The vertex may be on the cut, and the flat triangle that this leaves goes when the vertex does.
fn Mesh.flip_down_to_three(edit self, vertex: Vertex, edit suspects: List<Edge>) {
  var candidates = Deque.of(@spokes_of(vertex)), degree = candidates.size
  while degree > 3 {
    spoke = candidates.pop_front() else panic("a polygon has an ear without the vertex in it")
    if @origin(spoke) != vertex or not @is_ear(spoke) { continue }

    // Only its two neighbors can become ears by this flip.
    candidates.push_back(@next(twin(spoke)))
    candidates.push_back(@next_spoke(spoke))
    @flip(spoke, edit suspects)
    degree -= 1
  }
}

fn Mesh.is_ear(self, spoke: Edge) -> Bool {
  (before, after) = (@site(@apex(twin(spoke))), @site(@apex(spoke)))
  side(before, @site(@target(spoke)), after) > 0 and side(@site(@origin(spoke)), before, after) >= 0
}

// Makes one triangle of the three around the vertex.
fn Mesh.merge_around(edit self, vertex: Vertex, edit suspects: List<Edge>) {
  spokes = @spokes_of(vertex)
  sides = spokes.map(spoke => @next(spoke))
  @link(sides[0], sides[1], sides[2])
  for edge in sides { @spokes[@origin(edge)] = edge }
  for spoke in spokes { @free_edge(spoke) }
  suspects.extend(sides)
}
