import random

// On so small a grid, most sets of points have three on a line and four on a circle.
type Cell = Int where 0 <= it < 7

fn spot_of(cell: (Cell, Cell)) -> Spot { Spot { x: cell.0, y: cell.1 } }

fn mesh_of(cells: [(Cell, Cell)]) -> Mesh {
  var mesh = Mesh.new()
  for cell in cells { mesh.put(spot_of(cell), 0) }
  mesh
}

fn Mesh.expect_sound(self) {
  expect @spokes.size == @heights.size + corner_count
  expect @halves.size - 2 * @free_edges.size == 6 * @heights.size + 6
  for vertex, spoke in @spokes { expect @origin(spoke) == vertex }
  for (key, vertex) in @landmarks.pairs() { expect curve_key(@spot(vertex)) == key }
  for index in 2 * corner_count..@halves.size {
    edge = u32(index)
    if @free_edges.has(edge) or @free_edges.has(twin(edge)) { continue }
    expect @next(@previous(edge)) == edge and @origin(@next(edge)) == @target(edge)
    expect side(@site(@origin(edge)), @site(@target(edge)), @site(@apex(edge))) == 1
    expect not @should_flip(edge)
  }
}

fn Mesh.is_at(self, place: Place, spot: Spot) -> Bool {
  match place {
    :vertex(vertex) => @spot(vertex) == spot
    :edge(edge) => @sides_at(edge, spot) == [0, 1, 1]
    :face(edge) => @sides_at(edge, spot) == [1, 1, 1]
  }
}

fn Mesh.sides_at(self, edge: Edge, spot: Spot) -> List<Int> {
  sides = [edge, @next(edge), @previous(edge)]
  sides.map(e => side(@site(@origin(e)), @site(@target(e)), :at(spot)))
}

test "a mesh is sound after any points are added" (cells: List<(Cell, Cell)>) {
  mesh_of(cells).expect_sound()
}

test "a mesh stays sound as its points are removed, and reuses their edges" (
  cells: List<(Cell, Cell)>,
) {
  var mesh = mesh_of(cells)
  most_halves = mesh.halves.size
  for spot in mesh.heights.keys() {
    mesh.remove(spot)
    mesh.expect_sound()
  }

  for cell in cells { mesh.put(spot_of(cell), 0) }
  mesh.expect_sound()
  expect mesh.halves.size == most_halves
}

// The hub may be between the rows, beyond them or beside them, and on a leg or not.
test "a point with many neighbors leaves the triangles that were there before it" (seed: Int) {
  var rng = random.new(seed), mesh = Mesh.new()
  roughness = rng.between(1, 3)
  for x in 0..40 {
    for y in [0, 400] { mesh.put(Spot { x, y: y + rng.below(roughness) }, 0) }
  }

  hub = Spot { x: rng.between(-20, 60), y: each(-300, 100, 200) }
  if rng.chance(0.5) {
    (east, north) = (rng.between(1, 300), rng.between(-90, 90))
    from = Spot { x: hub.x - east, y: hub.y - north }
    to = Spot { x: hub.x + east, y: hub.y + north }
    for spot in [from, to] { mesh.put(spot, 0) }
    mesh.fix(from, to, [Leg { breakline: 1, index: 0 }])
  }

  before = Set.of(mesh.triangle_edges().map(edge => mesh.facet(edge)))
  mesh.put(hub, 0)
  mesh.remove(hub)
  mesh.expect_sound()
  expect Set.of(mesh.triangle_edges().map(edge => mesh.facet(edge))) == before
}

test "landmarks follow their points as others are removed" (seed: Int) {
  var rng = random.new(seed), mesh = Mesh.new()
  for _ in 0..100 { mesh.put(Spot { x: rng.below(3000), y: rng.below(3000) }, 0) }
  var spots = mesh.heights.keys()
  rng.shuffle(edit spots)
  for spot in spots[..70] { mesh.remove(spot) }
  mesh.expect_sound()
  for spot in spots[70..] { mesh.remove(spot) }
  expect mesh.landmarks.is_empty()
}

test "a walk ends at its goal, and passes each point on the way" (
  cells: List<(Cell, Cell)>,
  start: (Cell, Cell),
) {
  mesh = mesh_of(cells)
  from = spot_of(start)
  for cell in 0..49 {
    to = Spot { x: cell % 7, y: cell / 7 }
    var passed = List<Spot>()
    end = mesh.walk(mesh.locate(from), from, to, place => {
      if place is :vertex(vertex) { passed.push(mesh.spot(vertex)) }
    })

    on_the_way = mesh.heights.keys().filter(spot => {
      double_area(from, to, spot) == 0 and (from < spot < to or to < spot < from)
    })

    expect mesh.is_at(end, to)
    expect passed.sorted() == on_the_way.sorted()
  }
}

fn Mesh.fixed_ends(self) -> List<List<Spot>> {
  @fixed.map((edge, _) => [@spot(@origin(edge)), @spot(@target(edge))].sorted()).sorted()
}

test "a leg is split by points on it, and joined again as they go" (
  cells: List<(Cell, Cell)>,
  ends: [Cell; 2],
) {
  (from, to) = (Spot { x: -1, y: ends[0] }, Spot { x: 7, y: ends[1] })
  leg = Leg { breakline: 1, index: 0 }
  var mesh = mesh_of(cells[..cells.size / 2])
  for spot in [from, to] { mesh.put(spot, 0) }
  mesh.fix(from, to, [leg])
  mesh.expect_sound()

  for cell in cells { mesh.put(spot_of(cell), 0) }
  on_leg = mesh.heights.keys().filter(spot => double_area(from, to, spot) == 0).sorted()
  expect mesh.fixed_ends() == List.filled_by(on_leg.size - 1, i => copy on_leg[i..i + 2])
  mesh.expect_sound()

  for spot in on_leg[1..on_leg.size - 1] { mesh.remove(spot) }
  expect mesh.fixed_ends() == [[from, to]]
  (south, north) = (Spot { x: 3, y: -1 }, Spot { x: 3, y: 7 })
  var place = mesh.locate(south)
  expect mesh.legs_meeting(edit place, south, north) == [leg] and mesh.is_at(place, north)
  mesh.expect_sound()

  mesh.release(from, to, leg)
  expect mesh.fixed.is_empty()
  mesh.expect_sound()
}
