// Lays the cells of a drawn test out on the map, and chooses the heights that its points can have.

import random
import ../pit { max_millimeters }
import ./model { Xy }

pub type Kind =
  // Millimeters from the origin, with heights from 0 to 6.
  | tiny
  // A turned square grid at a mine's map coordinates, with many points on one line or one circle.
  | grid
  // The same, with each point up to a millimeter off, so that those are near misses.
  | near_grid
  // Points anywhere in their cells.
  | scattered
  // A long strip at an angle, a few millimeters wide.
  | sliver
  // A near grid that spans every coordinate and every height that can be given.
  | vast

pub data Terrain { origin: Xy, across: Xy, up: Xy, slack: Int, heights: [Int; 7] }

pub fn Terrain.new(kind: Kind, width: Size, edit rng: random.Rng) -> Terrain {
  if kind is :tiny {
    heights = [0, 1, 2, 3, 4, 5, 6]
    return Terrain { origin: (0, 0), across: (1, 0), up: (0, 1), slack: 0, heights }
  }

  if kind is :vast {
    (far, step) = (max_millimeters, (2 * max_millimeters - 1) / (width - 1))
    heights = [-far, rng.between(-far, 0), -1, 0, rng.below(far), far - 1, far]
    return Terrain { origin: (-far, -far), across: (step, 0), up: (0, step), slack: 1, heights }
  }

  // A mine in the south Gobi, with the zone number in front of its easting, or one that's as far
  // the other way and below sea level.
  sign = if rng.chance(0.7) { 1 } else { -1 }
  (east, north) = (rng.between(2_000, 300_000), rng.between(-300_000, 300_000))
  (floor, lip) = (sign * 1_000_000, sign * 1_000_000 + rng.between(10_000, 400_000))
  (lower, upper) = (rng.between(floor, lip), rng.between(floor, lip))
  Terrain {
    origin: (sign * 48_650_000_000 + rng.below(1000), sign * 4_760_000_000 + rng.below(1000)),
    across: (east, north),
    up: if kind is :sliver { (east + 1, north + 1) } else { (-north, east) },
    slack: if kind is :scattered { east } else if kind is :near_grid { 1 } else { 0 },
    heights: [floor, floor + 1, lower, upper, upper + 1, lip - 1, lip],
  }
}

// A cell is always at the same place, so that later edits can meet the points of earlier ones.
pub fn Terrain.place(self, column: Int, row: Int) -> Xy {
  var rng = random.stream(@across.0 + column, row)
  (
    @origin.0 + column * @across.0 + row * @up.0 + rng.below(@slack + 1),
    @origin.1 + column * @across.1 + row * @up.1 + rng.below(@slack + 1),
  )
}
