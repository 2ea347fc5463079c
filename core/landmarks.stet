// Keeps a sample of the vertices in the order of the curve, so that a walk can start near its goal.

part of mesh

// Returns a surveyed vertex near the spot. The mesh has to have one.
fn Mesh.vertex_near(self, spot: Spot) -> Vertex {
  // The next of a batch of points is usually near the last.
  var best = u32(@spokes.size - 1)
  key = curve_key(spot)
  var above = @landmarks.iter().at_least(key), below = @landmarks.iter().less_than(key).descending()
  for found in [above.next(), below.next()] {
    landmark = found else continue
    if grid_distance(@spot(landmark.value), spot) < grid_distance(@spot(best), spot) {
      best = landmark.value
    }
  }

  best
}

fn Mesh.offer_landmark(edit self, vertex: Vertex) {
  if rank(@spot(vertex)) > 0 { _ = @landmarks.put(curve_key(@spot(vertex)), vertex) }
}

// Returns whether the vertex was a landmark.
fn Mesh.drop_landmark(edit self, vertex: Vertex) -> Bool {
  spot = @spot(vertex)
  if rank(spot) == 0 or @landmarks.get(curve_key(spot)) != vertex { return false }
  _ = @landmarks.remove(curve_key(spot))
  true
}
