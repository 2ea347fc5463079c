// The path of a breakline on the map, and the rule for when two of them cross.

part joining, stretch, proofs/self_crossing

import ./bounds { Bounds }
import ./geometry { Site, Spot, double_area, squared_distance, turn }
import ./proofs/plane { Probe, Shape, is_on, probe_at, times }

// Leg i runs from spot i to the next. A path that ends where it starts is a closed ring.
pub type Path { pub readonly spots: List<Spot> } where spots.size >= 2
  claim every i in 1..@spots.size { @spots[i] != @spots[i - 1] }

// Leaves out a spot that repeats the one before it. Returns none if that leaves no leg.
pub fn Path.through(take spots: List<Spot>) -> Path? {
  claim (result is none) == every spot in spots { spot == spots[0] }
  claim if result is some(path) { path.spots == spots.deduped() }

  spots.dedup()
  if spots.size < 2 { none } else { Path { spots } }
}

pub fn Path.leg_count(self) -> Size { @spots.size - 1 }
pub fn Path.leg(self, index: Size) -> (Spot, Spot) { (@spots[index], @spots[index + 1]) }
pub fn Path.is_ring(self) -> Bool { @spots[0] == @spots[@leg_count()] }

pub fn Path.ends(self) -> List<Spot> {
  if @is_ring() { [] } else { [@spots[0], @spots[@leg_count()]] }
}

// Whether one path goes from one side of the other to its other side, either at a single position
// that's on both of these legs, or along a shared stretch that has one of its ends on both.
pub fn legs_cross(first: Path, first_leg: Size, second: Path, second_leg: Size) -> Bool {
  require first_leg < first.leg_count(), second_leg < second.leg_count()

  // Legs that cut through each other do cross, and legs that don't meet don't.
  claim if cuts(first, first_leg, second, second_leg)
      and cuts(second, second_leg, first, first_leg) {
    result
  }

  claim if result {
    any q: Probe { first.holds(first_leg, q) and second.holds(second_leg, q) }
  }

  (a, b) = first.leg(first_leg)
  (c, d) = second.leg(second_leg)
  if separates(a, b, c, d) and separates(c, d, a, b) {
    proof cuts_meet(first, first_leg, second, second_leg)
    return true
  }

  if overlap(a, b, c, d) { return stretch_crosses(first, first_leg, second, second_leg) }

  [a, b, c, d].any(spot => {
    first.passage(first_leg, spot) is some(one)
      and second.passage(second_leg, spot) is some(other)
      and passages_cross(spot, one, other)
  })
}

// The probe is on this leg.
pub spec fn Path.holds(self, index: Int, q: Probe) -> Bool {
  0 <= index < @spots.size - 1 and is_on(:at(@spots[index]), :at(@spots[index + 1]), q)
}

// The line of the first leg has the ends of the second on opposite sides.
spec fn cuts(first: Path, i: Int, second: Path, j: Int) -> Bool {
  require 0 <= i < first.spots.size - 1, 0 <= j < second.spots.size - 1

  (a, b) = (Site.at(first.spots[i]), Site.at(first.spots[i + 1]))
  times(turn(a, b, :at(second.spots[j])), turn(a, b, :at(second.spots[j + 1]))) < 0
}

proof fn cuts_meet(first: Path, i: Int, second: Path, j: Int) {
  require 0 <= i < first.spots.size - 1, 0 <= j < second.spots.size - 1
  require cuts(first, i, second, j), cuts(second, j, first, i)
  claim any q: Probe { first.holds(i, q) and second.holds(j, q) }

  (a, b, c, d) = (first.spots[i], first.spots[i + 1], second.spots[j], second.spots[j + 1])
  (left, right) = if turn(:at(c), :at(d), :at(a)) > 0 { (a, b) } else { (b, a) }
  plane.segments_meet(left, right, c, d)
  q = plane.crossing_of(left, right, c, d)
  plane.pair_symmetries(:at(a), :at(b), q)
}

// Whether c and d are on opposite sides of the line through a and b, and neither is on it.
fn separates(a: Spot, b: Spot, c: Spot, d: Spot) -> Bool {
  claim result == (times(turn(:at(a), :at(b), :at(c)), turn(:at(a), :at(b), :at(d))) < 0)

  (first, second) = (double_area(a, b, c), double_area(a, b, d))
  (first < 0 and second > 0) or (first > 0 and second < 0)
}

// Where a path comes from as it goes through a spot, and where it goes next.
type Passage { from: Spot, to: Spot }

// Returns none if the spot isn't on the leg, or the path ends there.
fn Path.passage(self, index: Size, spot: Spot) -> Passage? {
  claim if result is not none { @holds(index, probe_at(:at(spot))) }

  (from, to) = @leg(index)
  if spot == from {
    if index > 0 { return Passage { from: @spots[index - 1], to } }
    return if @is_ring() { Passage { from: @spots[@leg_count() - 1], to } } else { none }
  }

  if spot == to {
    if index + 1 < @leg_count() { return Passage { from, to: @spots[index + 2] } }
    return if @is_ring() { Passage { from, to: @spots[1] } } else { none }
  }

  is_inside = double_area(from, to, spot) == 0 and (from < spot) == (spot < to)
  if is_inside { Passage { from, to } } else { none }
}

// They cross if their four directions take turns around the center.
fn passages_cross(center: Spot, one: Passage, other: Passage) -> Bool {
  [(other.from, other.to), (other.to, other.from)].any(((left, right)) => {
    is_in_sweep(center, one.to, left, one.from) and is_in_sweep(center, one.from, right, one.to)
  })
}

// Whether a ray that turns counterclockwise from `start` passes `spot` before it gets to `end`.
fn is_in_sweep(center: Spot, start: Spot, spot: Spot, end: Spot) -> Bool {
  [(start, spot), (spot, end), (end, start)].count(((a, b)) => double_area(center, a, b) > 0) >= 2
}

// Returns the bounds of each leg, then those of each two legs, of each four, and so on up to all.
fn Path.bounds_by_level(self) -> List<List<Bounds>> {
  claim result.last() is some(top) and top.size <= 1
  claim every level, runs in result { @is_bounded_by(runs, level) }

  ends = @spots.map(spot => Bounds { low: spot, high: spot })
  var levels: List<List<Bounds>> = [List.filled_by(@leg_count(), i => ends[i].joined(ends[i + 1]))]
  while levels.last() is some(top) and top.size > 1 {
    above = List.filled_by(
      top.size.ceil_div(2),
      i => top[2 * i].joined(top[min(2 * i + 1, top.size - 1)]),
    )
    levels.push(above)
  }

  levels
}

// It only looks into runs of legs whose bounds meet, so a long path is quadratic only if most of
// its legs' bounds overlap.
pub fn Path.crosses_itself(self) -> Bool {
  claim result == @has_crossing()

  levels = @bounds_by_level()
  var pending: List<(Size, Size, Size)> = [(levels.size - 1, 0, 0)]
  while pending.pop() is some((level, i, j)) {
    invariant every second in 0..@spots.size - 1 {
      every first in 0..second {
        if cross_at(self, first, self, second) { is_pending(pending, first, second) }
      }
    }

    runs = levels[level]
    prove every second in 0..@spots.size - 1 {
      every first in 0..second {
        if cross_at(self, first, self, second)
            and i == run_of(first, level)
            and j == run_of(second, level) {
          i <= j < runs.size and runs[i].meets(runs[j])
        }
      }
    } by {
      crossing_runs_meet(self, runs, level, first, second)
    }

    if i > j or j >= runs.size or not runs[i].meets(runs[j]) { continue }
    if level > 0 {
      pending.push((level - 1, 2 * i, 2 * j))
      pending.push((level - 1, 2 * i, 2 * j + 1))
      pending.push((level - 1, 2 * i + 1, 2 * j))
      pending.push((level - 1, 2 * i + 1, 2 * j + 1))
    } else if i != j and legs_cross(self, i, self, j) {
      return true
    }
  }

  false
}

pub spec fn cross_at(first: Path, i: Int, second: Path, j: Int) -> Bool {
  claim if result {
    any q: Probe { first.holds(i, q) and second.holds(j, q) }
  }

  0 <= i < first.spots.size - 1
    and 0 <= j < second.spots.size - 1
    and legs_cross(first, i, second, j)
}

pub spec fn Path.crosses(self, other: Path) -> Bool {
  any i in 0..@spots.size - 1 {
    any j in 0..other.spots.size - 1 { cross_at(self, i, other, j) }
  }
}

// One of its legs crosses a later one.
pub spec fn Path.has_crossing(self) -> Bool {
  any second in 0..@spots.size - 1 {
    any first in 0..second { cross_at(self, first, self, second) }
  }
}

// No position on the path is strictly inside the triangle.
pub spec fn Path.misses(self, shape: Shape) -> Bool {
  every index in 0..@spots.size - 1 {
    every q: Probe {
      if @holds(index, q) { not shape.has_inside(q) }
    }
  }
}
