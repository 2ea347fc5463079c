// Replaces drawn areas of drawn surfaces, and compares each with the model.

import ../pit { Fault, Point, max_millimeters }
import ./area_model { depth_at, goes_outside, replaced }
import ./earthwork_model { expect_volumes }
import ./helpers { area, plan }
import ./model { Xy, turn, xy }
import ./terrain { Kind }
import ./trial { Trial, Width, edited_trial, new_trial }

// Most have their corners in order around their middle, which seldom makes the edge meet itself.
fn some_corners(edit trial: Trial) -> List<Xy> {
  var corners = trial.some_points(trial.rng.between(3, 8)).map(p => xy(p))
  (x, y) =
    (corners.sum(c => F64(c.0)) / F64(corners.size), corners.sum(c => F64(c.1)) / F64(corners.size))
  if trial.rng.chance(0.9) { corners.sort_by(c => (F64(c.1) - y).atan2(F64(c.0) - x)) }
  if trial.rng.chance(0.5) { corners.reverse() }
  if trial.rng.chance(0.2) { corners.push(corners[0]) }
  corners
}

// Most keep within the area, and give each position one height.
fn some_survey(edit trial: Trial, corners: [Xy]) -> (List<Point>, List<List<Point>>) {
  var pool = trial.some_points(20).filter(p => depth_at(corners, xy(p)) >= 0)
  if trial.rng.chance(0.1) { pool.append(trial.some_points(2)) }
  count = trial.rng.below(min(pool.size, 5) + 1)
  points = trial.rng.sample(pool, count)
  var lines = List<List<Point>>()
  for _ in 0..trial.rng.below(4) {
    length = min(pool.size, trial.rng.between(2, 4))
    line = trial.rng.sample(pool, length)
    is_sound = line.any(p => p != line[0])
      and every i in 1..line.size { not goes_outside(corners, line[i - 1], line[i]) }
    if is_sound or trial.rng.chance(0.1) { lines.push(line) }
  }

  (points, lines)
}

fn replace_once(edit trial: Trial) {
  corners = some_corners(edit trial)
  (points, lines) = some_survey(edit trial, corners)
  _ = try_replacing(edit trial, corners, points, lines)
}

// Returns whether it was accepted.
fn try_replacing(edit trial: Trial, corners: [Xy], points: [Point], lines: [List<Point>]) -> Bool {
  outcome = replaced(trial.model, corners, points, lines)
  before = copy trial.surface
  answer = trial.surface.replace_area(area(corners), points, lines) catch refusal {
    expect refusal is :cannot_replace(fault) and outcome.faults.has(fault)
    expect trial.surface.triangles() == before.triangles()
    return false
  }

  expect outcome.faults == []
  expect answer.line_ids == outcome.line_ids and answer.removed == outcome.removed
  trial.model = outcome.model

  // This much always has to hold, and needs only the model's word for what's inside.
  (old_points, new_points) = (before.points(), trial.surface.points())
  given = points + lines.flat_map(line => line)
  expect new_points.all(p => depth_at(corners, xy(p)) <= 0 or given.has(p))
  expect old_points.all(p => depth_at(corners, xy(p)) >= 0 or new_points.has(p))
  expect_volumes(answer, before.triangles(), trial.surface.triangles())
  true
}

test "a replacement agrees with the model, among other edits" (seed: Int, width: Width) {
  set_time_limit(120s)
  var trial = edited_trial(seed, width, each(Kind.all))
  for _ in 0..3 {
    replace_once(edit trial)
    trial.expect_agreement()
    for _ in 0..3 { trial.edit_once() }
  }

  expect plan(trial.rebuilt(p => p)) == plan(trial.surface)
}

// Here many points and lines are too far inside for the area's edge to come near them.
test "a replacement on a crowded surface agrees with the model" (seed: Int) {
  set_time_limit(120s)
  var trial = edited_trial(seed, 14, each(Kind.tiny, :scattered))
  points = trial.some_points(80)
  trial.surface.add_points(points)
  trial.model.add_points(points)
  replace_once(edit trial)
  trial.expect_agreement()
}

// The lines end anywhere, so the shared side has surveyed ends on it as well as trims.
test "two blocks that share a side leave nothing on it that nobody surveyed" (
  seed: Int,
  width: Width,
) {
  set_time_limit(120s)
  var trial = new_trial(seed, width, each(Kind.all))
  for _ in 0..6 { trial.offer_breakline(trial.some_points(2)) }
  [a, b, left, right] = trial.some_points(4).map(p => xy(p)) else never
  if turn(a, b, left).sign() * turn(a, b, right).sign() >= 0 { return }

  surveyed = trial.surface.points()
  if not [left, right].all(tip => try_replacing(edit trial, [a, b, tip], [], [])) { return }
  trial.expect_agreement()
  for p in trial.surface.points().filter(p => depth_at([a, left, b, right], xy(p)) > 0) {
    expect surveyed.has(p) or trial.model.is_listed(xy(p))
  }
}

// In a plot of a few millimeters, most lines come near a side, and many come near several.
test "the lines that graze a tiny area are those that the model finds" (seed: Int, width: Width) {
  set_time_limit(120s)
  for round in 0..10 {
    var trial = new_trial(seed +% round, width)
    corners = some_corners(edit trial)
    line = trial.some_points(trial.rng.between(2, 5))
    trial.offer_breakline(if trial.rng.chance(0.4) { line + line[..1] } else { line })
    _ = try_replacing(edit trial, corners, [], [])
  }
}

// The corner is this many hundredths of the way along the lip, to the nearest millimeter.
fn corner_on(a: Point, b: Point, share: Int) -> Xy {
  (a.x + ((b.x - a.x) * share + 50).floor_div(100), a.y + ((b.y - a.y) * share + 50).floor_div(100))
}

// This needs no model of grazing.
test "a block that's drawn along a lip is refused, or leaves the lip alone" (seed: Int) {
  var trial = new_trial(seed, 14, each(Kind.grid, :scattered, :vast))
  [a, b] = trial.some_points(2) else never
  if xy(a) == xy(b) { return }

  trial.offer_breakline([a, b])
  (start, end) =
    (corner_on(a, b, trial.rng.between(30, 45)), corner_on(a, b, trial.rng.between(55, 70)))
  (east, north) = ((start.1 - end.1) / 4, (end.0 - start.0) / 4)
  corners = [start, end, (end.0 + east, end.1 + north), (start.0 + east, start.1 + north)]
  if corners.any(((x, y)) => max(x.abs(), y.abs()) > max_millimeters) { return }

  _ = trial.surface.replace_area(area(corners), [], []) catch refusal {
    expect refusal == :cannot_replace(Fault { item: :breakline(1), problem: :grazes_edge })
    return
  }

  trial.expect_agreement()
}

// This needs no model of cut and fill.
test "cut less fill is the fall in volume, and neither depends on the order of the edits" (
  seed: Int,
  width: Width,
) {
  set_time_limit(120s)
  var trial = edited_trial(seed, width, each(Kind.all))
  var again = trial.rebuilt(p => p)
  corners = some_corners(edit trial)
  (points, lines) = some_survey(edit trial, corners)
  outcome = replaced(trial.model, corners, points, lines)
  if not outcome.faults.is_empty() { return }

  floor = trial.terrain.heights[0]
  before = trial.surface.volume_above(floor)
  answer = trial.surface.replace_area(area(corners), points, lines)
  repeated = again.replace_area(area(corners), points, lines)
  expect answer.cut == repeated.cut and answer.fill == repeated.fill

  if outcome.model.outline().sorted() == trial.model.outline().sorted() {
    after = trial.surface.volume_above(floor)
    expect (answer.cut - answer.fill).is_near(before - after, (before + after) * 1e-14 + 0.1)
  }
}
