// Follows two paths along a stretch that they share, to see whether they change sides on it.

part of breakline

// Whether the legs from a to b and from c to d have more than one position in common.
fn overlap(a: Spot, b: Spot, c: Spot, d: Spot) -> Bool {
  claim if result {
    any q: Probe { is_on(:at(a), :at(b), q) and is_on(:at(c), :at(d), q) }
  }

  if double_area(a, b, c) != 0 or double_area(a, b, d) != 0 { return false }
  (low, high) = (max(min(a, b), min(c, d)), min(max(a, b), max(c, d)))
  proof if low < high {
    plane.in_line(:at(a), :at(b), :at(c), :at(d), :at(low))
    prove is_on(:at(a), :at(b), probe_at(:at(low))) and is_on(:at(c), :at(d), probe_at(:at(low)))
  }

  low < high
}

// Whether the stretch that these overlapping legs are on has an end here, and is a crossing. It's
// only followed from its ends, since doing so from each leg would take time in its length squared.
// Either end will do, so that it doesn't matter which path is first or which way they run.
fn stretch_crosses(first: Path, first_leg: Size, second: Path, second_leg: Size) -> Bool {
  [true, false].any(is_ascending => {
    one = first.heading(first_leg, is_ascending)
    other = second.heading(second_leg, is_ascending)

    // Looking back swaps left and right, so paths that keep their sides part differently each way.
    next_junction(first, one.reversed(), second, other.reversed()) is :parted(side)
      and last_junction(first, one, second, other) == :parted(side)
  })
}

// A leg of a path, and whether it's being followed in the path's own direction.
type Heading { leg: Size, is_forward: Bool }

fn Heading.reversed(self) -> Heading { Heading { leg: @leg, is_forward: not @is_forward } }

// Heads along a leg toward its greater end if `is_ascending`, and otherwise toward its lesser.
fn Path.heading(self, leg: Size, is_ascending: Bool) -> Heading {
  (from, to) = @leg(leg)
  Heading { leg, is_forward: (from < to) == is_ascending }
}

// The end of the leg that's ahead.
fn Path.goal(self, heading: Heading) -> Spot {
  (from, to) = @leg(heading.leg)
  if heading.is_forward { to } else { from }
}

// Returns the heading just after a spot on the leg, or none if the path ends there. Turning
// straight back counts as ending.
fn Path.heading_after(self, heading: Heading, spot: Spot) -> Heading? {
  if spot != @goal(heading) { return heading }

  leg = if heading.is_forward { heading.leg + 1 } else { heading.leg - 1 }
  if not (0 <= leg < @leg_count() or @is_ring()) { return none }
  after = Heading { ..heading, leg: leg.floor_mod(@leg_count()) }
  if is_same_way(spot, @goal(heading.reversed()), @goal(after)) { none } else { after }
}

fn is_same_way(center: Spot, a: Spot, b: Spot) -> Bool {
  double_area(center, a, b) == 0 and (center < a) == (center < b)
}

type Side = left | right

// What two paths that are running together do at a spot that one of them lists.
type Junction =
  | together(Heading, Heading)
  // The first leaves on this side of the second.
  | parted(Side)
  // At least one of them ends.
  | ended

fn next_junction(first: Path, one: Heading, second: Path, other: Heading) -> Junction {
  (behind, a, b) = (first.goal(one.reversed()), first.goal(one), second.goal(other))
  spot = if behind < a { min(a, b) } else { max(a, b) }
  one_after = first.heading_after(one, spot) else return :ended
  other_after = second.heading_after(other, spot) else return :ended

  (c, d) = (first.goal(one_after), second.goal(other_after))
  if is_same_way(spot, c, d) { return :together(one_after, other_after) }
  :parted(if is_in_sweep(spot, d, c, behind) { :left } else { :right })
}

// Follows the paths until they part or end. They must have just joined, or two rings could go
// around together forever. Each pair of headings has only one before it, so from a join none comes
// twice.
fn last_junction(first: Path, one: Heading, second: Path, other: Heading) -> Junction {
  var junction = Junction.together(one, other)
  while junction is :together(a, b) { junction = next_junction(first, a, second, b) }
  junction
}
