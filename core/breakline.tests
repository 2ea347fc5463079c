import ../tests/model { Xy }

fn path(places: [Xy]) -> Path {
  Path.through(places.map(((x, y)) => Spot { x, y })) else panic("a test's path has a leg")
}

fn cross(first: [Xy], second: [Xy]) -> Bool {
  (a, b) = (path(first), path(second))
  for i in 0..a.leg_count() {
    for j in 0..b.leg_count() {
      if legs_cross(a, i, b, j) { return true }
    }
  }

  false
}

const west_to_east = [(0, 0), (4, 0), (8, 0)]

test "a path crosses between two spots, at a spot of either, or where a ring closes" {
  expect cross(west_to_east, [(1, -1), (1, 1)])
  expect cross(west_to_east, [(4, -1), (4, 1)])
  expect cross(west_to_east, [(1, -1), (2, 0), (1, 1)])
  expect cross(west_to_east, [(4, -1), (4, 0), (9, 1)])
  expect cross(west_to_east, [(2, 0), (2, 1), (-1, 1), (-1, -1), (2, -1), (2, 0)])
}

test "paths may meet, end on each other, touch and share a stretch" {
  expect not cross(west_to_east, [(8, 0), (8, 5)])
  expect not cross(west_to_east, [(2, 0), (2, 5)])
  expect not cross(west_to_east, [(3, 1), (4, 0), (5, 1)])
  expect not cross(west_to_east, [(1, 1), (2, 0), (6, 0), (7, 1)])
  expect not cross(west_to_east, west_to_east)
}

test "a path that joins another from one side and leaves on the other crosses, unless it turns back" {
  expect cross(west_to_east, [(2, -1), (2, 0), (3, 0), (3, 1)])
  expect not cross(west_to_east, [(2, -1), (2, 0), (3, 0), (2, 0), (2, 1)])
}

test "a ring doesn't cross itself, and a figure of eight does" {
  expect not path([(0, 0), (2, 0), (2, 2), (0, 2), (0, 0)]).crosses_itself()
  expect path([(0, 0), (2, 2), (2, 0), (0, 2), (0, 0)]).crosses_itself()
  expect path([(1, 1), (2, 2), (2, 0), (1, 1), (0, 2), (0, 0), (1, 1)]).crosses_itself()
}

type Cell = Int where 0 <= it < 5
type Cells = List<(Cell, Cell)> where it.size <= 7

test "crossing agrees with the model" (first: Cells, second: Cells) {
  a: List<Xy> = [(1, 1), (3, 3)] + first.map(((x, y)) => (Int(x), Int(y)))
  b: List<Xy> = second.map(((x, y)) => (Int(x), Int(y))) + [(2, 2), (2, 4)]
  expect cross(a, b) == model.lines_cross(a, b)
  expect path(a).crosses_itself() == model.lines_cross(a, a)
}
