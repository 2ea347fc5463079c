// A slow and obvious account of replacing an area, written from its rules and not its code. It
// calls nothing in the library, and is exact at any coordinates.

import ../pit { Fault, Item, LinePoint, Point, Problem, RemovedLine }
import ./exact { Fraction, Mark, mark_between, ratio }
import ./model {
  Model, Xy, is_on_segment, is_ring, lines_cross, segments, segments_cross, turn, xy,
}

// The sides of an area, each with the index of the corner that it starts at.
fn sides_of(corners: [Xy]) -> List<(Int, Xy, Xy)> {
  all = List.filled_by(corners.size, i => (i, corners[i], corners[(i + 1) % corners.size]))
  all.filter(((_, a, b)) => a != b)
}

// Two sides may only share the corner where one follows the other.
pub fn area_faults(corners: [Xy]) -> List<Fault> {
  sides = sides_of(corners)
  if sides.size < 3 { return [fault(:area, :too_few_corners)] }

  var faults = List<Fault>()
  for i, (index, a, b) in sides {
    for j, (_, c, d) in sides {
      has_corner = j != i and j != (i + 1) % sides.size and is_on_segment(a, b, c)
      if has_corner or segments_cross((a, b), (c, d)) {
        faults.push(fault(:corner(index), :edge_meets_itself))
      }
    }
  }

  faults
}

fn fault(item: Item, problem: Problem) -> Fault { Fault { item, problem } }

// Returns 1 inside the area, 0 on its edge and -1 outside, by counting the sides that are due east.
fn depth(corners: [Xy], x: Fraction, y: Fraction) -> Int {
  var crossed = 0
  for (_, a, b) in sides_of(corners) {
    (ax, ay, bx, by) =
      (ratio(a.0).minus(x), ratio(a.1).minus(y), ratio(b.0).minus(x), ratio(b.1).minus(y))
    side = ax.times(by).minus(ay.times(bx)).sign()
    if side == 0 and ax.times(bx).plus(ay.times(by)).sign() <= 0 { return 0 }
    if (ay.sign() > 0) != (by.sign() > 0) and (side > 0) == (by.sign() > 0) { crossed += 1 }
  }

  if crossed % 2 == 1 { 1 } else { -1 }
}

pub fn depth_at(corners: [Xy], place: Xy) -> Int { depth(corners, ratio(place.0), ratio(place.1)) }

// A straight part of a line that's all inside, all on the edge or all outside, apart from its ends.
type Stretch { start: Mark, end: Mark, depth: Int }

// Cuts the line wherever it crosses the line of a side, and judges each stretch by its middle.
fn cut_up(corners: [Xy], p: Point, q: Point) -> List<Stretch> {
  var shares: List<Fraction> = [ratio(0), ratio(1)]
  for (_, a, b) in sides_of(corners) {
    (start, end) = (turn(a, b, xy(p)), turn(a, b, xy(q)))
    if start.sign() * end.sign() < 0 { shares.push(ratio(start, start - end)) }
  }

  shares.sort_with((a, b) => a.minus(b).sign() < 0)
  var found = List<Stretch>()
  for i in 1..shares.size {
    (from, to) = (shares[i - 1], shares[i])
    if from.minus(to).sign() == 0 { continue }
    middle = mark_between(p, q, from.plus(to).times(ratio(1, 2)))
    found.push(Stretch {
      start: mark_between(p, q, from),
      end: mark_between(p, q, to),
      depth: depth(corners, middle.x, middle.y),
    })
  }

  found
}

// Joins up the stretches that are inside, and those that aren't.
fn stretches(corners: [Xy], p: Point, q: Point) -> List<Stretch> {
  var found = List<Stretch>()
  for here in cut_up(corners, p, q) {
    if edit found.last() is some(last) and (last.depth > 0) == (here.depth > 0) {
      (last.end, last.depth) = (here.end, min(last.depth, here.depth))
    } else {
      found.push(here)
    }
  }

  found
}

pub fn goes_outside(corners: [Xy], p: Point, q: Point) -> Bool {
  stretches(corners, p, q).any(stretch => stretch.depth < 0)
}

// Measures to the nearest place on the side, which may be one of its corners.
fn is_near_side(a: Xy, b: Xy, mark: Mark) -> Bool {
  (east, north) = (i128(b.0 - a.0), i128(b.1 - a.1))
  (x, y) = (mark.x.minus(ratio(a.0)), mark.y.minus(ratio(a.1)))
  length = east * east + north * north
  var share = x.times(ratio(east, length)).plus(y.times(ratio(north, length)))
  if share.sign() < 0 { share = ratio(0) }
  if share.minus(ratio(1)).sign() > 0 { share = ratio(1) }
  (dx, dy) = (x.minus(share.times(ratio(east))), y.minus(share.times(ratio(north))))
  dx.times(dx).plus(dy.times(dy)).minus(ratio(1)).sign() < 0
}

// Tries each side with each place that the line goes inside from the edge.
fn grazes(corners: [Xy], line: [Xy]) -> Bool {
  legs = segments(line).filter(((a, b)) => a != b)
  once = legs.flat_map(((a, b)) => {
    cut_up(corners, Point { x: a.0, y: a.1, z: 0 }, Point { x: b.0, y: b.1, z: 0 })
  })

  all = if is_ring(line) { once + once } else { once }
  for i, first in once {
    if first.depth <= 0 or depth(corners, first.start.x, first.start.y) != 0 { continue }
    for (_, a, b) in sides_of(corners) {
      for stretch in all[i..] {
        if not is_near_side(a, b, stretch.start) or not is_near_side(a, b, stretch.end) { break }
        if depth(corners, stretch.end.x, stretch.end.y) == 0 { return true }
      }
    }
  }

  false
}

// Returns the exact parts of the line that aren't inside, or none if no part of it is inside.
fn exact_pieces(model: Model, corners: [Xy], line: [Xy]) -> List<List<Mark>>? {
  var all = List<Stretch>()
  for (a, b) in segments(line).filter(((a, b)) => a != b) {
    on_leg = model.points().filter(p => is_on_segment(a, b, xy(p)))
    stops = on_leg.sorted_by(p => (p.x - a.0).abs() + (p.y - a.1).abs())
    whole = stretches(corners, stops[0], stops[stops.size - 1])
    if whole.any(stretch => stretch.depth > 0) {
      for i in 1..stops.size { all.append(stretches(corners, stops[i - 1], stops[i])) }
    } else {
      all.append(whole)
    }
  }

  first_inside = try all.find_where(stretch => stretch.depth > 0)

  // On a ring, what comes before the first part inside carries on from what comes after the last.
  if is_ring(line) and all[all.size - 1].depth <= 0 {
    all = all[first_inside..] + all[..first_inside]
  }

  var pieces = List<List<Mark>>()
  for i, stretch in all {
    if stretch.depth > 0 { continue }
    if i == 0 or all[i - 1].depth > 0 { pieces.push([stretch.start]) }
    pieces[pieces.size - 1].push(stretch.end)
  }

  pieces
}

fn rounded(corners: [Xy], mark: Mark) -> Point? {
  distance = [mark.x.floor(), mark.x.ceiling()].flat_map(x => {
    [mark.y.floor(), mark.y.ceiling()].map(y => {
      (east, north) = (mark.x.minus(ratio(x)), mark.y.minus(ratio(y)))
      ((x, y), east.times(east).plus(north.times(north)))
    })
  })

  var choices = distance.filter(((place, _)) => depth_at(corners, place) <= 0)
  choices.sort_with((a, b) => a.1.minus(b.1).sign() < 0)
  ((x, y), _) = try choices.first()
  Point { x, y, z: mark.z.plus(ratio(1, 2)).floor() }
}

// If there are faults, the call has to be refused for one of them.
pub data Outcome {
  faults: List<Fault> = [],
  model: Model,
  line_ids: List<Int> = [],
  removed: List<RemovedLine> = [],
}

fn input_faults(corners: [Xy], points: [Point], lines: [List<Point>]) -> List<Fault> {
  var faults = List<Fault>(), named = List.filled_by(points.size, i => (Item.point(i), points[i]))
  for line, stops in lines {
    if stops.all(p => xy(p) == xy(stops[0])) { faults.push(fault(:line(line), :too_short)) }
    for index, p in stops {
      named.push((:line_point(LinePoint { line, index }), p))
      if stops.get(index + 1) is some(q) and goes_outside(corners, p, q) {
        faults.push(fault(:leg(LinePoint { line, index }), :outside_area))
      }
    }
  }

  for i, (item, p) in named {
    if depth_at(corners, xy(p)) < 0 { faults.push(fault(item, :outside_area)) }
    if named[..i].any(((_, q)) => xy(q) == xy(p) and q.z != p.z) {
      faults.push(fault(item, :two_heights))
    }
  }

  faults
}

pub fn replaced(before: Model, corners: [Xy], points: [Point], lines: [List<Point>]) -> Outcome {
  var outcome = Outcome { faults: area_faults(corners), model: before }
  if outcome.faults.is_empty() { outcome.faults = input_faults(corners, points, lines) }
  if not outcome.faults.is_empty() { return outcome }

  outcome.model.heights.retain((place, _) => depth_at(corners, place) <= 0)
  outcome.model.add_points(points + lines.flat_map(line => line))
  surveyed = Set.of(outcome.model.heights.keys())
  var names = Map.of(before.breaklines.keys(), id => (id, Item.breakline(id)))
  for id in before.breaklines.keys().sorted() {
    pieces = exact_pieces(before, corners, before.breaklines[id]) else continue
    outcome.model.breaklines.swap_remove(id)
    ids = pieces.filter_map(marks => outcome.add_piece(corners, marks, id, surveyed))
    for piece in ids { names[piece] = :pieces_of(id) }
    outcome.removed.push(RemovedLine { id, pieces: ids })
  }

  if before.breaklines.keys().sorted().first_where(id => grazes(corners, before.breaklines[id]))
      is some(id) {
    outcome.faults.push(fault(:breakline(id), :grazes_edge))
  }

  // These come before any lines that cross.
  if not outcome.faults.is_empty() { return outcome }

  for index, line in lines {
    id = outcome.add_line(line)
    names[id] = :line(index)
    outcome.line_ids.push(id)
  }

  // An end of a removed line goes from the edge, unless it's given or is still listed.
  for removed in outcome.removed {
    line = before.breaklines[removed.id]
    for end in [line[0], line[line.size - 1]] {
      is_wanted = points.any(p => xy(p) == end) or outcome.model.is_listed(end)
      if not is_ring(line) and depth_at(corners, end) == 0 and not is_wanted {
        outcome.model.heights.swap_remove(end)
      }
    }
  }

  for id, line in outcome.model.breaklines {
    for other_id, other in outcome.model.breaklines {
      if not lines_cross(line, other) { continue }
      (item, crossed) = (names[id], names[other_id])
      outcome.faults.push(
        fault(item, if item == crossed { :crosses_itself } else { :crosses(crossed) })
      )
    }
  }

  outcome
}

fn Outcome.add_piece(edit self, corners: [Xy], marks: [Mark], id: Int, surveyed: Set<Xy>) -> Int? {
  stops = marks.filter_map(mark => rounded(corners, mark))
  if stops.size < marks.size { @faults.push(fault(:pieces_of(id), :no_position)) }
  if stops.all(p => xy(p) == xy(stops[0])) { return none }
  for p in stops.filter(p => not surveyed.has(xy(p))) {
    if @model.heights.get_or_insert(xy(p), p.z) != p.z {
      @faults.push(fault(:pieces_of(id), :two_heights))
    }
  }

  @add_line(stops)
}

fn Outcome.add_line(edit self, points: [Point]) -> Int {
  @model.accepted_count += 1
  @model.breaklines[@model.accepted_count] = points.map(p => xy(p))
  @model.accepted_count
}
