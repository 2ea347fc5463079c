// Adds points to the mesh.

part of mesh

pub fn Mesh.put_all(edit self, heights: Map<Spot, Millimeters>) {
  proved require @is_sound(), @is_settled()
  claim @is_sound() and @is_settled() and @keeps_legs(old self)
  claim every spot: Spot {
    @heights.get(spot) == (heights.get(spot) else (old @heights).get(spot))
  }

  var points = heights.entry_list()
  points.sort_by_int(point => insertion_key(point.key))
  for done, point in points {
    invariant every p in points[..done] { @heights.get(p.key) == heights.get(p.key) }
    invariant every spot: Spot {
      heights.has(spot) or @heights.get(spot) == (old @heights).get(spot)
    }

    @put(point.key, point.value)
  }
}

// Adds a point, or changes the height of the one that's already at that spot.
fn Mesh.put(edit self, spot: Spot, height: Millimeters) {
  spec before = (old self).layout()
  proved require @is_sound(), @is_settled()
  claim @is_sound() and @is_settled() and @keeps_legs(old self)
  claim @heights.get(spot) == height
  claim every other: Spot {
    other == spot or @heights.get(other) == (old @heights).get(other)
  }

  place = @locate(spot)
  proof place_is_vacant(before, @spokes, place, spot)
  proof place_can_split(before, place, spot)
  @note(place)
  @heights[spot] = height
  proof height_is_set(old self, self, spot)
  match place {
    :vertex(_) => {}
    :edge(edge) => @split_edge(edge)
    :face(edge) => @settle(@split_face(edge))
  }
}

// Joins the newest point to the vertices of the triangle on the edge's left, and returns that
// triangle's sides.
fn Mesh.split_face(edit self, edge: Edge) -> List<Edge> {
  spec before = (old self).layout()
  spec newest = old @spokes.size
  spec is_flat = turn(before.first(edge), before.second(edge), before.site(newest)) == 0
  proved require @can_split(edge), @is_settled()
  claim result.has(edge)
    and @is_settled_except(if is_flat { result + @layout().pieces(edge) } else { result })
  claim @is_wired() and @layout().has_split(before, edge, newest) and @keeps_legs(old self)

  vertex = u32(@spokes.size)
  sides = [edge, @next(edge), @previous(edge)]
  proof can_split_apart(before, edge, vertex)
  [a, b, c] = @new_spokes(vertex, @triangle(edge))
  spec spoked = @layout()
  @link(a, sides[0], twin(b))
  @link(b, sides[1], twin(c))
  @link(c, sides[2], twin(a))
  proof links_split(before, spoked, @layout(), edge, vertex, [a, b, c])
  proof after_split(before, @layout(), edge, vertex, [a, b, c])
  @spokes.push(a)
  @offer_landmark(vertex)
  proof split_keeps_edges(before, @layout(), edge, vertex)
  proof legs_stay(old self, self)
  proof split_settles(old self, self, edge, vertex, [a, b, c], sides)
  sides
}

// Returns an edge from the vertex to each of these.
inline fn Mesh.new_spokes(edit self, vertex: Vertex, ends: [Vertex; 3]) -> [Edge; 3] {
  spec before = (old self).layout()
  proved require vertex != 0, @halves.size % 2 == 0, before.has_free(@free_edges)
  claim @halves.size % 2 == 0 and @layout().has_free(@free_edges)
  claim @layout().has_new_spokes(before, vertex, ends, result)

  [@new_edge(vertex, ends[0]), @new_edge(vertex, ends[1]), @new_edge(vertex, ends[2])]
}

// Splitting the triangle on the edge's left leaves one with no area, which a flip removes. The
// other two sides of that triangle are the pieces of the edge, and are fixed if it was.
fn Mesh.split_edge(edit self, edge: Edge) {
  spec before = (old self).layout()
  spec newest = old @spokes.size
  proved require edge >= 6,
    @can_split(edge),
    @is_settled(),
    before.can_split(other_half(edge), before.site(newest))
  claim @is_sound() and @is_settled() and @keeps_legs(old self)

  var suspects = @split_face(edge)
  spec (split, waiting) = (self, suspects + @layout().pieces(edge))
  proof sound_at(before, edge)
  proof flat_split_can_flip(before, @layout(), edge, newest)
  if @fixed.swap_remove(even_half(edge)) is some(legs) {
    @fixed[even_half(@next(edge))] = legs
    @fixed[even_half(@previous(edge))] = legs
  }

  proof pieces_keep_legs(old self, self, edge)
  proof pieces_settle(split, self, edge, suspects)
  spec moved = self
  suspects.extend(@sides_around(edge))
  @flip(edge)
  proof convex_flip(split.layout(), @layout(), edge)
  proof flip_settles(moved, self, edge, -1, waiting, suspects)
  @settle(suspects)
}
