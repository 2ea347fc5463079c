fn spots(places: [(Int, Int)]) -> List<Spot> { places.map(((x, y)) => Spot { x, y }) }

// A square with a notch in its north side.
const notched = [(0, 0), (8, 0), (8, 8), (4, 4), (0, 8)]

fn zones(area: Area, from: (Int, Int), to: (Int, Int)) -> List<(Zone, F64)> {
  ends = spots([from, to])
  area.spans(ends[0], ends[1]).map(span => {
    (span.zone, F64(span.start.behind) / F64(span.start.total()))
  })
}

test "an area's edge is neither inside nor outside, whichever way its corners run" {
  area = Area.new(each(spots(notched), spots(notched).reversed()))
  expect spots([(1, 1), (4, 3), (7, 6)]).all(spot => area.zone(spot) == :inside)
  expect spots([(0, 0), (4, 0), (4, 4), (6, 6)]).all(spot => area.zone(spot) == :edge)
  expect spots([(4, 5), (4, 8), (-1, 0), (900, 900)]).all(spot => area.zone(spot) == :outside)
}

test "a line is split where it goes in, comes out or follows the edge, but not where it touches" {
  area = Area.new(spots(notched))
  expect zones(area, (-4, 6), (12, 6))
    == [(:outside, 0.0), (:inside, 0.25), (:outside, 0.375), (:inside, 0.625), (:outside, 0.75)]
  expect zones(area, (0, 0), (16, 16)) == [(:inside, 0.0), (:edge, 0.25), (:outside, 0.5)]
  expect zones(area, (0, 4), (8, 4)) == [(:inside, 0.0)]
  expect zones(area, (-1, 8), (9, 8)) == [(:outside, 0.0)]
}

test "a corner that's repeated straight away, or at the end, counts once" {
  area = Area.new(spots([(0, 0), (0, 0), (4, 0), (4, 0), (0, 4), (0, 0), (0, 0)]))
  expect area.corners == spots([(0, 0), (4, 0), (0, 4)])
  expect Area.new([]) fails :too_few_corners
  expect Area.new(spots([(0, 0), (4, 0), (4, 0), (0, 0)])) fails :too_few_corners
}

test "an edge may not cross itself, touch itself or turn straight back" {
  expect Area.new(spots([(0, 0), (0, 0), (4, 4), (4, 0), (0, 4)])) fails :meets_itself(3)
  expect Area.new(spots([(0, 0), (8, 0), (8, 8), (4, 0), (0, 8)])) fails :meets_itself(0)
  expect Area.new(spots([(0, 0), (8, 0), (4, 4), (8, 8), (0, 8), (4, 4)])) fails :meets_itself(5)
  expect Area.new(spots([(0, 0), (4, 0), (8, 0)])) fails :meets_itself(2)
}
