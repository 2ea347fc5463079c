// Replaces drawn areas of drawn surfaces, and compares each with the model.

import ../pit { Point, Replacement }
import ./area_model { depth_at, goes_outside, replaced }
import ./edits { Trial, Width, edited_trial }
import ./helpers { plan }
import ./model { Xy, xy }
import ./replacing { area }
import ./terrain { Kind }

// Most have their corners in order around their middle, which seldom makes the edge meet itself.
fn some_corners(edit trial: Trial) -> List<Xy> {
  var corners = trial.some_points(trial.rng.between(3, 8)).map(p => xy(p))
  (x, y) =
    (corners.sum(c => F64(c.0)) / F64(corners.size), corners.sum(c => F64(c.1)) / F64(corners.size))
  if trial.rng.chance(0.9) { corners.sort_by(c => (F64(c.1) - y).atan2(F64(c.0) - x)) }
  if trial.rng.chance(0.5) { corners.reverse() }
  if trial.rng.chance(0.2) { corners.push(corners[0]) }
  corners
}

// Most keep within the area, and give each position one height.
fn some_survey(edit trial: Trial, corners: [Xy]) -> (List<Point>, List<List<Point>>) {
  var pool = trial.some_points(20).filter(p => depth_at(corners, xy(p)) >= 0)
  if trial.rng.chance(0.1) { pool.append(trial.some_points(2)) }
  count = trial.rng.below(min(pool.size, 5) + 1)
  points = trial.rng.sample(pool, count)
  var lines = List<List<Point>>()
  for _ in 0..trial.rng.below(4) {
    length = min(pool.size, trial.rng.between(2, 4))
    line = trial.rng.sample(pool, length)
    is_sound = line.any(p => p != line[0])
      and every i in 1..line.size { not goes_outside(corners, line[i - 1], line[i]) }
    if is_sound or trial.rng.chance(0.1) { lines.push(line) }
  }

  (points, lines)
}

// Returns none if it was rightly refused.
fn replace_once(edit trial: Trial) -> Replacement? {
  corners = some_corners(edit trial)
  (points, lines) = some_survey(edit trial, corners)
  outcome = replaced(trial.model, corners, points, lines)
  before = copy trial.surface
  answer = trial.surface.replace_area(area(corners), points, lines) catch refusal {
    expect refusal is :cannot_replace(fault) and outcome.faults.has(fault)
    expect trial.surface.triangles() == before.triangles()
    return none
  }

  expect outcome.faults == []
  expect answer.line_ids == outcome.line_ids and answer.removed == outcome.removed
  trial.model = outcome.model

  // This much is the ticket's own rule, and needs only the model's word for what's inside.
  (old_points, new_points) = (before.points(), trial.surface.points())
  given = points + lines.flat_map(line => line)
  expect new_points.all(p => depth_at(corners, xy(p)) <= 0 or given.has(p))
  expect old_points.all(p => depth_at(corners, xy(p)) >= 0 or new_points.has(p))
  answer
}

test "a replacement agrees with the model, among other edits" (seed: Int, width: Width) {
  set_time_limit(120s)
  var trial = edited_trial(seed, width, each(Kind.all))
  for _ in 0..3 {
    _ = replace_once(edit trial)
    trial.expect_agreement()
    for _ in 0..3 { trial.edit_once() }
  }

  expect plan(trial.rebuilt(p => p)) == plan(trial.surface)
}
