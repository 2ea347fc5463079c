import ./tests/helpers { at, in_order, plan, point, surface_of }

const far = max_millimeters

test "points on one line make no triangles, until one is off it" {
  var surface = surface_of([point(0, 0), point(20, 0), point(10, 0)])
  expect surface.triangles().is_empty()
  surface.add_points([point(5, 1)])
  expect plan(surface) == [[(0, 0), (5, 1), (10, 0)], [(5, 1), (10, 0), (20, 0)]]
}

test "the thinnest triangle that can be surveyed is kept" {
  surface = surface_of([point(-far, -far), point(far, far - 1), point(far - 1, far - 2)])
  expect surface.triangles().size == 1
}

test "a point that's measured again gets the new height" {
  var surface = surface_of([point(1, 2, 30), point(1, 2, 30)])
  surface.add_points([point(1, 2, 25)])
  expect surface.points() == [point(1, 2, 25)]
}

test "one bad point refuses the whole call" {
  var surface = surface_of([point(0, 0, 1)])
  bad = each(point(far + 1, 0), point(0, -far - 1), point(0, 0, Int.min_value()))
  expect surface.add_points([point(0, 0, 2), bad]) fails :out_of_range(1)
  expect surface.add_points([point(5, 5, 1), point(6, 6), point(5, 5, 2)]) fails :two_heights(2)
  expect in_order(surface.points()) == [point(0, 0, 1)]
}

test "heights are exact at the limits of the range" {
  surface = surface_of([point(-far, -far, -far), point(far, -far, far), point(-far, far, -far)])
  expect surface.height_at(at(far, -far)) == F64(far)
  expect surface.height_at(at(-7, -123_456_789)) == -7.0
  expect surface.height_at(at(far - 1, 1 - far)) == F64(far - 1)
  expect surface.height_at(at(far - 1, 2 - far)) is none
  expect surface.height_at(at(Int.max_value(), 0)) is none
}

test "a single row of points has heights along it, and an empty surface has none" {
  surface = surface_of([point(0, 0, 10), point(4, 8, 11)])
  expect surface.height_at(at(1, 2)) == 10.25 and surface.height_at(at(1, 3)) is none
  expect Surface.new().height_at(at(0, 0)) is none
}
