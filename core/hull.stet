// Finds the convex hull of some spots.

import ./geometry { Spot, double_area }

// Returns the hull's corners, counterclockwise from the least. A spot in the middle of a side isn't
// one.
pub fn corners_of(spots: [Spot]) -> List<Spot> {
  (first, last) = (spots.min() else return [], spots.max() else return [])
  if first == last { return [first] }
  corners_between(first, last, spots) + corners_between(last, first, spots)
}

// Returns the corners from one up to another. Each level of this has at most a quarter of the area
// of the last, so it isn't deep.
fn corners_between(from: Spot, to: Spot, spots: [Spot]) -> List<Spot> {
  beyond = spots.filter(spot => double_area(from, to, spot) < 0)
  corner = beyond.min_by(spot => (double_area(from, to, spot), spot)) else return [from]
  corners_between(from, corner, beyond) + corners_between(corner, to, beyond)
}
