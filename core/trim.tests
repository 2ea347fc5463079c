import ./mesh { Leg }

type Xyz = (Int, Int, Int)

const square = [(0, 0), (10, 0), (10, 10), (0, 10)]

// Trims a breakline on a mesh that has it and some other points.
fn trimmed(corners: [(Int, Int)], line: [Xyz], others: [Xyz] = []) -> List<List<Xyz>>? {
  var mesh = Mesh.new()
  mesh.put_all(Map.of(line + others, ((x, y, z)) => (Spot { x, y }, Millimeters(z))))
  path = Path.through(line.map(((x, y, _)) => Spot { x, y })) else panic("the line has a leg")
  area = Area.new(corners.map(((x, y)) => Spot { x, y })) catch _ { panic("the area is sound") }
  var entering = Set<Size>()
  for index in 0..path.leg_count() {
    (from, to) = path.leg(index)
    mesh.fix(from, to, [Leg { breakline: 1, index }])
    if area.has_span(:inside, from, to) { entering.add(index) }
  }

  (try pieces(mesh, area, path, entering)).map(piece => {
    var stops: List<Xyz> = piece.map(stop => (stop.spot.x, stop.spot.y, stop.height))
    stops.dedup()
    stops
  })
}

test "a trim's height is on the old ground, with halves upward" {
  expect trimmed(square, [(-5, 5, -4), (15, 5, -2)])
    == [[(-5, 5, -4), (0, 5, -3)], [(10, 5, -2), (15, 5, -2)]]
}

test "only a leg that's trimmed comes to list the points that lay on it" {
  line = [(-9, 9, 0), (-9, 5, 0), (5, 5, 0)]
  expect trimmed(square, line, [(-9, 7, 1), (-2, 5, 2), (2, 5, 4)])
    == [[(-9, 9, 0), (-9, 5, 0), (-2, 5, 2), (0, 5, 3)]]
}

test "what follows the edge is kept, and what only touches it from inside is not" {
  expect trimmed(square, [(1, 1, 0), (2, 0, 0), (3, 1, 0), (4, 0, 0), (6, 0, 0), (7, 1, 0)])
    == [[(4, 0, 0), (6, 0, 0)]]
}

test "a piece that starts at a ring's first point is first, and one that runs through it is last" {
  around = [(5, 10, 0), (5, 15, 0), (8, 15, 0), (8, -5, 0), (5, -5, 0)]
  north = [(5, 10, 0), (5, 15, 0), (8, 15, 0), (8, 10, 0)]
  south = [(8, 0, 0), (8, -5, 0), (5, -5, 0), (5, 0, 0)]
  expect trimmed(square, around + around[..1]) == [north, south]
  expect trimmed(square, around[1..] + around[..2]) == [south, north]
}

test "a piece that rounds to one position is dropped" {
  expect trimmed([(0, 0), (10, 0), (1, 10)], [(0, 1, 0), (5, 1, 0)]) == []
}

test "a trim in a thin enough notch has no position" {
  thin = [(0, 0), (30, 0), (30, 100), (12, 100), (10, 1), (11, 100), (0, 100)]
  expect trimmed(thin, [(1, 20, 0), (20, 20, 0)]) is none
}
