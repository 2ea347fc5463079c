// Draws lines that keep meeting and following each other, and checks which of them are refused.

import random
import ../pit { Refusal, Surface }
import ./helpers { level, plan }
import ./model { Xy, is_on_segment, is_ring, lines_cross }
import ./terrain { Kind, Terrain }
import ./trial { new_trial }

// No two of these steps cut through each other, so lines only meet where both have a stop.
const steps = [(1, 0), (1, 1), (0, 1), (-1, 0), (-1, -1), (0, -1)]
const width = 5

// Walks from cell to cell, and mostly stays on the guide or its own track once it's there. It turns
// straight back now and then, and usually stops if that makes it a ring.
fn wander(guide: [Xy], edit rng: random.Rng) -> List<Xy> {
  var line: List<Xy> = [(rng.below(width), rng.below(width))]
  for _ in 0..rng.between(2, 16) {
    here = line[line.size - 1]
    behind = if rng.chance(0.03) { none } else { line.get(line.size - 2) }
    near = steps.map(((x, y)) => (here.0 + x, here.1 + y))
    open = near.filter(p => 0 <= p.0 < width and 0 <= p.1 < width and p != behind)
    trodden = open.filter(p => has_step(guide, here, p) or has_step(line, here, p))
    choices = if not trodden.is_empty() and rng.chance(0.7) { trodden } else { open }
    line.push(choices[rng.below(choices.size)])
    if is_ring(line) and rng.chance(0.7) { break }
  }

  line
}

fn has_step(line: [Xy], a: Xy, b: Xy) -> Bool {
  any i in 1..line.size {
    (line[i - 1], line[i]) == (a, b) or (line[i - 1], line[i]) == (b, a)
  }
}

// Gives the same course another way: in either direction, from anywhere on a ring, and without some
// of the points that it goes straight through.
fn restated(line: [Xy], edit rng: random.Rng) -> List<Xy> {
  start = rng.below(line.size)
  var stops = if is_ring(line) { line[start..] + line[1..start + 1] } else { copy line }
  if rng.chance(0.5) { stops.reverse() }
  for i in reverse 1..stops.size - 1 {
    if is_on_segment(stops[i - 1], stops[i + 1], stops[i]) and rng.chance(0.7) { stops.remove(i) }
  }

  stops
}

// Adds the lines in turn to a surface that has some other points, and returns the first refusal.
fn first_refusal(lines: [List<Xy>], edit rng: random.Rng) -> Refusal? {
  kinds = [Kind.tiny, :grid, :sliver]
  terrain = Terrain.new(kinds[rng.below(kinds.size)], width, edit rng)
  var surface = Surface.new()
  others = List.filled_by(rng.below(12), _ => terrain.place(rng.below(width), rng.below(width)))
  surface.add_points(level(others))
  for line in lines {
    points = level(restated(line, edit rng).map(((x, y)) => terrain.place(x, y)))
    before = copy surface
    _ = surface.add_breakline(points) catch refusal {
      expect surface.points() == before.points() and surface.triangles() == before.triangles()
      return refusal
    }
  }

  none
}

// Half of these are rings.
fn some_line(guide: [Xy], edit rng: random.Rng) -> List<Xy> {
  wants_ring = rng.chance(0.5)
  loop {
    line = wander(guide, edit rng)
    if is_ring(line) == wants_ring { return line }
  }
}

fn acceptable_line(guide: [Xy], edit rng: random.Rng) -> List<Xy> {
  loop {
    line = some_line(guide, edit rng)
    if not lines_cross(line, line) { return line }
  }
}

test "a line crosses itself just when the model says so, however it's given" (seed: Int) {
  set_time_limit(120s)
  var rng = random.new(seed)
  for _ in 0..20 {
    line = some_line([], edit rng)
    expected: Refusal? = if lines_cross(line, line) { :crosses_itself } else { none }
    for _ in 0..3 { expect first_refusal([line], edit rng) == expected }
  }
}

test "two lines cross just when the model says so, however they're given" (seed: Int) {
  set_time_limit(120s)
  var rng = random.new(seed)
  for _ in 0..20 {
    first = acceptable_line([], edit rng)
    second = acceptable_line(first, edit rng)
    expected: Refusal? = if lines_cross(first, second) { :crosses_breakline(1) } else { none }
    expect first_refusal([first, second], edit rng) == expected
    expect first_refusal([second, first], edit rng) == expected
  }
}

// These lines often end on each other or have their ends in a tie, and joining them can make a
// crossing without adding a leg.
test "lines that follow each other are joined just as the model says" (seed: Int) {
  set_time_limit(120s)
  var trial = new_trial(seed, width, each(Kind.tiny, :grid, :sliver))
  trial.add_points()
  var guide = List<Xy>()
  for _ in 0..10 {
    guide = wander(guide, edit trial.rng)
    trial.offer_breakline(
      level(restated(guide, edit trial.rng).map(((x, y)) => trial.terrain.place(x, y)))
    )
  }

  for _ in 0..8 {
    trial.join_breaklines()
    trial.expect_agreement()
  }

  expect plan(trial.rebuilt(p => p)) == plan(trial.surface)
}

// A square ring around (2, 2).
const fence = [(1, 1), (2, 1), (3, 1), (3, 2), (3, 3), (2, 3), (1, 3), (1, 2), (1, 1)]

// This needs no model, and no rule about sides.
test "a line can't get from inside a ring to outside it, but may keep to one side" (seed: Int) {
  set_time_limit(120s)
  var rng = random.new(seed)
  for _ in 0..20 {
    line = wander(fence, edit rng)
    if first_refusal([line], edit rng) is not none { continue }

    cuts_a_corner = has_step(line, (2, 1), (3, 2)) or has_step(line, (1, 2), (2, 3))
    is_inside = line.has((2, 2)) or cuts_a_corner
    is_outside = line.any(p => p != (2, 2) and not fence.has(p))
    turns_back = any i in 2..line.size { line[i] == line[i - 2] }
    refusal = first_refusal([fence, line], edit rng)
    if not is_inside or not is_outside {
      expect refusal is none
    } else if not turns_back {
      expect refusal == :crosses_breakline(1)
    }
  }
}
