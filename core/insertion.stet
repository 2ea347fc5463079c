// Adds points to the mesh.

part of mesh

pub fn Mesh.put_all(edit self, heights: Map<Spot, Millimeters>) {
  claim every spot: Spot {
    @heights.get(spot) == (heights.get(spot) else (old @heights).get(spot))
  }

  var points = heights.entry_list()
  points.sort_by_int(point => insertion_key(point.key))
  for done, point in points {
    invariant every p in points[..done] { @heights.get(p.key) == heights.get(p.key) }
    invariant every spot: Spot {
      heights.has(spot) or @heights.get(spot) == (old @heights).get(spot)
    }

    @put(point.key, point.value)
  }
}

// Adds a point, or changes the height of the one that's already at that spot.
fn Mesh.put(edit self, spot: Spot, height: Millimeters) {
  claim @heights.get(spot) == height
  claim every other: Spot {
    other == spot or @heights.get(other) == (old @heights).get(other)
  }

  place = @locate(spot)
  @heights[spot] = height
  match place {
    :vertex(_) => {}
    :edge(edge) => @split_edge(edge)
    :face(edge) => @settle(@split_face(edge))
  }
}

// Joins the newest point to the vertices of the triangle on the edge's left, and returns that
// triangle's sides.
fn Mesh.split_face(edit self, edge: Edge) -> List<Edge> {
  vertex = u32(@spokes.size)
  sides = [edge, @next(edge), @previous(edge)]
  var spokes = [Edge(0); 3]
  for i in 0..3 { spokes[i] = @new_edge(vertex, @origin(sides[i])) }
  for i in 0..3 { @link(spokes[i], sides[i], twin(spokes[(i + 1) % 3])) }
  @spokes.push(spokes[0])
  @offer_landmark(vertex)
  sides
}

// Splitting the triangle on the edge's left leaves one with no area, which a flip removes. The
// other two sides of that triangle are the pieces of the edge, and are fixed if it was.
fn Mesh.split_edge(edit self, edge: Edge) {
  var suspects = @split_face(edge)
  if @fixed.swap_remove(even_half(edge)) is some(legs) {
    @fixed[even_half(@next(edge))] = legs
    @fixed[even_half(@previous(edge))] = legs
  }

  @flip(edge, edit suspects)
  @settle(suspects)
}
