// Orders spots so that a walk from one to another is short. This affects only speed.

import ./geometry { Millimeters, Spot, max_millimeters }

// Where the spot is on a Z-shaped curve through cells of 256 mm, as a number of 60 bits. Spots that
// are close on the curve are nearly always close on the map.
pub fn curve_key(spot: Spot) -> Int { Int(spread(spot.x) | (spread(spot.y) << 1)) }

// Puts a zero between each two bits of the cell's number.
fn spread(coordinate: Millimeters) -> u64 {
  var bits = u64(coordinate + max_millimeters) >> 8
  bits = (bits | (bits << 16)) & 0x0000_ffff_0000_ffff
  bits = (bits | (bits << 8)) & 0x00ff_00ff_00ff_00ff
  bits = (bits | (bits << 4)) & 0x0f0f_0f0f_0f0f_0f0f
  bits = (bits | (bits << 2)) & 0x3333_3333_3333_3333
  (bits | (bits << 1)) & 0x5555_5555_5555_5555
}

const top_rank = 7

// Samples the spots evenly, by a hash. About an eighth as many have each rank as have the one
// below.
pub fn rank(spot: Spot) -> Int {
  var hash = (u64.wrap(spot.x) *% 0x9e37_79b9_7f4a_7c15) +% u64.wrap(spot.y)
  hash = (hash ^ (hash >> 32)) *% 0xd6e8_feb8_6659_fd93
  hash = (hash ^ (hash >> 32)) *% 0xd6e8_feb8_6659_fd93
  min(hash.leading_zeros() / 3, top_rank)
}

// Sorting by this puts a sparse sample first and then denser ones, each along the curve. Points
// that were added or removed row by row would each flip a whole row of edges.
pub fn insertion_key(spot: Spot) -> Int { curve_key(spot) - (rank(spot) << 60) }

// Sorting by this leaves the sparsest sample until last, and still goes forward along the curve.
// The newest vertex takes over each number that's freed, so going backward would renumber the same
// few at every step, however many edges they have.
pub fn removal_key(spot: Spot) -> Int { curve_key(spot) + (rank(spot) << 60) }
