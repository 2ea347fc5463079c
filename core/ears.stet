// Chooses the order in which ears are cut off around a point that's being removed. This affects
// only speed.
//
// The ear whose circle has the point least deep inside it is a triangle of the settled mesh
// (Devillers, "On deletion in Delaunay triangulations", 1999). In any other order, settling can
// take a flip for each pair of neighbors.

part of mesh

// The spokes that may be worth flipping.
type Candidates = in_turn(Deque<Edge>) | by_depth(Heap<Ear>)

// With so few spokes, choosing the order would cost more than it saves.
const max_spokes_in_turn = 16

// The triangle that flipping a spoke would cut off. It's out of date once its base has changed.
type Ear { spoke: Edge, base: (Vertex, Vertex), depth: F64 }

fn is_shallower(one: Ear, other: Ear) -> Bool { one.depth < other.depth }

inline fn Candidates.new(mesh: Mesh, spokes: [Edge]) -> Candidates {
  if spokes.size <= max_spokes_in_turn { return :in_turn(Deque.of(spokes)) }
  :by_depth(Heap.of(spokes.filter_map(spoke => mesh.ear_at(spoke)), is_shallower))
}

inline fn Candidates.push(edit self, mesh: Mesh, spoke: Edge) {
  match edit self {
    :in_turn(spokes) => spokes.push_back(spoke)
    :by_depth(ears) => if mesh.ear_at(spoke) is some(ear) { ears.push(ear, is_shallower) }
  }
}

inline fn Candidates.pop(edit self, mesh: Mesh) -> Edge? {
  match edit self {
    :in_turn(spokes) => spokes.pop_front()
    :by_depth(ears) => {
      while ears.pop(is_shallower) is some(ear) {
        if ear.base == mesh.apexes(ear.spoke) { return ear.spoke }
      }

      none
    }
  }
}

fn Mesh.apexes(self, edge: Edge) -> (Vertex, Vertex) { (@apex(twin(edge)), @apex(edge)) }

fn Mesh.ear_at(self, spoke: Edge) -> Ear? {
  if not @is_ear(spoke) { return none }
  (tip, (before, after)) = (@target(spoke), @apexes(spoke))
  depth = if [before, tip, after].all(corner => is_surveyed(corner)) {
    rough_depth(@spot(tip), @spot(after), @spot(before), @spot(@origin(spoke)))
  } else {
    F64.infinity()
  }

  Ear { spoke, base: (before, after), depth }
}

// The squared radius of the circle through a, b and c, which are counterclockwise, less the spot's
// squared distance from its center.
fn rough_depth(a: Spot, b: Spot, c: Spot, spot: Spot) -> F64 {
  weighted = F64(double_area(a, spot, c)) * F64(squared_distance(a, b))
    + F64(double_area(a, b, spot)) * F64(squared_distance(a, c))
  weighted / F64(double_area(a, b, c)) - F64(squared_distance(a, spot))
}
