// The course of the line that two breaklines make when they're joined.

part of breakline

// Joins the two paths at their nearest ends, and keeps this one's direction. On a tie it prefers
// this path's last spot, and then the other's first.
pub fn Path.joined(self, other: Path) -> Path {
  claim result.spots == join_of(@spots, other.spots)

  // No spot is lost, and none is made up.
  claim every spot: Spot {
    result.spots.has(spot) == (@spots.has(spot) or other.spots.has(spot))
  }

  (first, last) = (@spots[0], @spots[@leg_count()])
  is_after = other.gap_to(last) <= other.gap_to(first)
  end = if is_after { last } else { first }
  meets_its_first = squared_distance(end, other.spots[0]) == other.gap_to(end)
  spots = if meets_its_first == is_after { other.spots } else { other.spots.reversed() }
  Path { spots: if is_after { chain(@spots, spots) } else { chain(spots, @spots) } }
}

// Makes a ring, by a leg from the last spot to the first.
pub fn Path.closed(self) -> Path {
  proved require not @is_ring()
  claim result.spots == @spots + [@spots[0]]

  Path { spots: @spots + [@spots[0]] }
}

// The squared distance from the path's nearer end.
fn Path.gap_to(self, spot: Spot) -> i128 {
  min(squared_distance(spot, @spots[0]), squared_distance(spot, @spots[@leg_count()]))
}

fn chain(front: [Spot], back: [Spot]) -> List<Spot> {
  if front.last() == back.first() { front + back[1..] } else { front + back }
}

// Of the four ways to pair the ends, it takes the first that's nearest.
pub spec fn join_of(ours: [Spot], theirs: [Spot]) -> [Spot] {
  require ours.size >= 2, theirs.size >= 2

  turned = theirs.reversed()
  least = min(min(gap(ours, theirs), gap(ours, turned)), min(gap(turned, ours), gap(theirs, ours)))
  if gap(ours, theirs) == least { return followed_by(ours, theirs) }
  if gap(ours, turned) == least { return followed_by(ours, turned) }
  if gap(turned, ours) == least { followed_by(turned, ours) } else { followed_by(theirs, ours) }
}

// The squared distance from where one list ends to where the next starts.
spec fn gap(front: [Spot], back: [Spot]) -> Int {
  require front.size >= 1, back.size >= 1

  (a, b) = (front[front.size - 1], back[0])
  (a.x - b.x) * (a.x - b.x) + (a.y - b.y) * (a.y - b.y)
}

spec fn followed_by(front: [Spot], back: [Spot]) -> [Spot] {
  require front.size >= 1, back.size >= 1

  front + back[if front[front.size - 1] == back[0] { 1 } else { 0 }..]
}
