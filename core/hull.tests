type Cell = Int where 0 <= it < 7

test "a hull has every spot within it, and turns left at each corner" (cells: List<(Cell, Cell)>) {
  spots = cells.map(((x, y)) => Spot { x, y })
  corners = corners_of(spots)
  expect corners.first() == spots.min() and (spots.max() is none or corners.max() == spots.max())
  for i, a in corners {
    (b, c) = (corners[(i + 1) % corners.size], corners[(i + 2) % corners.size])
    expect spots.has(a) and spots.all(spot => double_area(a, b, spot) >= 0)
    expect corners.size < 3 or double_area(a, b, c) > 0
  }
}
