// Why the triangles of a sound mesh cover the map exactly once. Each winds once around what it
// encloses. The two halves of an edge cancel, so together the triangles wind just as the frame
// does.

part of mesh

// The triangle on the edge's left encloses the probe.
spec fn Layout.holds(self, edge: Int, q: Probe) -> Bool {
  opaque
  @is_inner(edge) and encloses(@first(edge), @second(edge), @third(edge), q)
}

spec fn Layout.shares_triangle(self, edge: Int, other: Int) -> Bool {
  other == edge or other == @next(edge) or other == @previous(edge)
}

proof fn no_holes(layout: Layout, q: Probe) {
  require layout.is_sound(), is_on_map(q)
  claim any edge in 0..layout.halves.size { layout.holds(edge, q) }

  three_sides_hold(layout, q)
}

proof fn no_overlaps(layout: Layout, edge: Int, other: Int, q: Probe) {
  require layout.is_sound(), is_on_map(q), layout.holds(edge, q), layout.holds(other, q)
  claim layout.shares_triangle(edge, other)

  three_sides_hold(layout, q)
  sound_at(layout, edge)
  if not layout.shares_triangle(edge, other) {
    (next, previous) = (layout.next(edge), layout.previous(edge))
    four_are_counted(e => layout.holds(e, q), edge, next, previous, other, layout.halves.size)
  }
}

spec fn Layout.count_holding(self, q: Probe, size: Int) -> Int {
  range_list(0, size).sum(edge => one_if(@holds(edge, q)))
}

spec fn one_if(condition: Bool) -> Int {
  if condition { 1 } else { 0 }
}

proof fn four_are_counted(f: fn(Int) -> Bool, a: Int, b: Int, c: Int, d: Int, size: Int) {
  require a != b, a != c, a != d, b != c, b != d, c != d, min(min(a, b), min(c, d)) >= 0
  require f(a), f(b), f(c), f(d)
  claim range_list(0, size).sum(e => one_if(f(e)))
    >= one_if(a < size) + one_if(b < size) + one_if(c < size) + one_if(d < size)

  if size > 0 { four_are_counted(f, a, b, c, d, size - 1) }
}

spec fn Layout.winding(self, edge: Int, q: Probe) -> Int {
  opaque
  winding(@first(edge), @second(edge), q)
}

// The next edge, except that a free one stays where it is.
spec fn Layout.after(self, edge: Int) -> Int {
  opaque
  if @is_live(edge) { @next(edge) } else { edge }
}

proof fn three_sides_hold(layout: Layout, q: Probe) {
  require layout.is_sound(), is_on_map(q)
  claim layout.count_holding(q, layout.halves.size) == 3

  size = layout.halves.size
  halves_cancel(layout, q, size)
  after_permutes(layout)
  sum_in_any_order(
    size,
    e => layout.after(e),
    e => layout.after(layout.after(e)),
    e => layout.winding(e, q),
  )
  sum_in_any_order(
    size,
    e => layout.after(layout.after(e)),
    e => layout.after(e),
    e => layout.winding(e, q),
  )
  triangles_add_up(layout, q, size)
}

proof fn halves_cancel(layout: Layout, q: Probe, size: Int) {
  require size >= 0, size % 2 == 0
  claim range_list(0, size).sum(e => layout.winding(e, q)) == 0

  if size > 0 {
    halves_cancel(layout, q, size - 2)
    plane.winding_reverses(layout.first(size - 2), layout.second(size - 2), q)
  }
}

proof fn after_permutes(layout: Layout) {
  require layout.is_wired()
  claim every e in 0..layout.halves.size {
    0 <= layout.after(e) < layout.halves.size and layout.after(layout.after(layout.after(e))) == e
  }
}

// Each triangle is counted from each of its sides. The outside of the frame is a clockwise one.
proof fn triangles_add_up(layout: Layout, q: Probe, size: Int) {
  require layout.is_sound(), is_on_map(q), 0 <= size <= layout.halves.size
  claim range_list(0, size).sum(e => layout.winding(e, q))
      + range_list(0, size).sum(e => layout.winding(layout.after(e), q))
      + range_list(0, size).sum(e => layout.winding(layout.after(layout.after(e)), q))
    == layout.count_holding(q, size) - min(size / 2, 3)

  if size > 0 {
    triangles_add_up(layout, q, size - 1)
    triangle_adds_up(layout, q, size - 1)
  }
}

proof fn triangle_adds_up(layout: Layout, q: Probe, e: Int) {
  require layout.is_sound(), is_on_map(q), 0 <= e < layout.halves.size
  claim layout.winding(e, q)
      + layout.winding(layout.after(e), q)
      + layout.winding(layout.after(layout.after(e)), q)
    == one_if(layout.holds(e, q)) - one_if(e == 1 or e == 3 or e == 5)

  prove layout.is_wired()

  if layout.is_inner(e) {
    sound_at(layout, e)
    plane.triangle_winds(layout.first(e), layout.second(e), layout.third(e), q)
  } else if layout.is_live(e) {
    plane.frame_winds(q)
  }
}

// A sum over a range is the same in the order that `move` gives, if `back` undoes that.
proof fn sum_in_any_order(
  size: Int,
  move: fn(Int) -> Int,
  back: fn(Int) -> Int,
  f: fn(Int) -> Int,
) {
  require size >= 0, every i in 0..size { 0 <= back(i) < size and move(back(i)) == i }
  claim range_list(0, size).sum(i => f(move(i))) == range_list(0, size).sum(f)

  moved = range_list(0, size).map(move)
  prove every i in 0..size { moved.has(i) } by { prove moved[back(i)] == i }
  sum_of_all(moved, f)
}

proof fn sum_of_all(numbers: [Int], f: fn(Int) -> Int) {
  require every i in 0..numbers.size { numbers.has(i) }
  decreases numbers.size
  claim numbers.sum(f) == range_list(0, numbers.size).sum(f)

  if numbers.size > 0 { prove numbers.has(numbers.size - 1) }
  if numbers.find_where(n => n == numbers.size - 1) is some(at) {
    sum_of_all(numbers.without(at), f)
  }
}
