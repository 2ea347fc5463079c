// The small surfaces that the tests of replacing and joining start from. Each is 100 m square.

import ../pit { Surface }
import ./helpers { level, point, raised, surface_of, with_lines }

const corners = [(0, 0), (100_000, 0), (100_000, 100_000), (0, 100_000)]

// An area in the middle of any of them.
pub const square = [(20_000, 20_000), (80_000, 20_000), (80_000, 80_000), (20_000, 80_000)]

// It's level, at a height of 0.
pub fn field() -> Surface { surface_of(level(corners)) }

// The lip runs east through the middle, and rises from 10 m to 20 m.
pub fn field_with_lip() -> Surface {
  with_lines(field(), [[point(0, 50_000, 10_000), point(100_000, 50_000, 20_000)]])
}

// It's level, at a height of 10 m.
pub fn plateau() -> Surface { surface_of(raised(corners)) }

// The lip runs east through the middle, level with the rest.
pub fn plateau_with_lip() -> Surface {
  with_lines(plateau(), [raised([(0, 50_000), (100_000, 50_000)])])
}
