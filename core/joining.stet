// The course of the line that two breaklines make when they're joined.

part of breakline

// Joins the two paths at their nearest ends, and keeps this one's direction. On a tie it prefers
// this path's last spot, and then the other's first.
pub fn Path.joined(self, other: Path) -> Path {
  (first, last) = (@spots[0], @spots[@leg_count()])
  is_after = other.gap_to(last) <= other.gap_to(first)
  end = if is_after { last } else { first }
  meets_its_first = squared_distance(end, other.spots[0]) == other.gap_to(end)
  spots = if meets_its_first == is_after { other.spots } else { other.spots.reversed() }
  Path { spots: if is_after { chain(@spots, spots) } else { chain(spots, @spots) } }
}

// Makes a ring, by a leg from the last spot to the first.
pub fn Path.closed(self) -> Path { Path { spots: chain(@spots, @spots[..1]) } }

// The squared distance from the path's nearer end.
fn Path.gap_to(self, spot: Spot) -> i128 {
  min(squared_distance(spot, @spots[0]), squared_distance(spot, @spots[@leg_count()]))
}

fn chain(front: [Spot], back: [Spot]) -> List<Spot> {
  if front.last() == back.first() { front + back[1..] } else { front + back }
}
