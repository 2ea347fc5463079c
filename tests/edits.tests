// Makes random edits to a surface and to the model, and compares them.

import ../pit { max_millimeters }
import ./helpers { plan, point }
import ./terrain { Kind }
import ./trial { Width, edited_trial, new_trial }

test "the surface agrees with the model after every edit" (seed: Int, width: Width) {
  set_time_limit(120s)
  var trial = new_trial(seed, width)
  for _ in 0..30 {
    trial.edit_once()
    trial.expect_agreement()
  }
}

test "a surface at map coordinates agrees with the model" (seed: Int, width: Width) {
  set_time_limit(120s)
  var trial = new_trial(seed, width, each(Kind.grid, :near_grid, :scattered, :sliver, :vast))
  for _ in 0..4 {
    for _ in 0..10 { trial.edit_once() }
    trial.expect_agreement()
  }

  expect plan(trial.rebuilt(p => p)) == plan(trial.surface)
}

// Here a breakline has many edges in its way, and many of them can't be flipped at first.
test "a crowded surface agrees with the model" (seed: Int) {
  set_time_limit(120s)
  var trial = new_trial(seed, each(16, 600))
  for _ in 0..50 { trial.add_points() }
  for _ in 0..60 { trial.edit_once() }
  trial.expect_agreement()
}

test "the order of the edits leaves no trace" (seed: Int, width: Width) {
  set_time_limit(120s)
  var trial = new_trial(seed, width)
  for _ in 0..30 { trial.edit_once() }

  expect plan(trial.rebuilt(p => p)) == plan(trial.surface)
}

test "a survey has the same triangles at any size, anywhere on the map" (seed: Int, width: Width) {
  set_time_limit(120s)
  var trial = edited_trial(seed, width)
  (scale, origin) = each((1, 4_800_000_000), (300_000_000, 0), (15_000_000_000, -max_millimeters))
  large = trial.rebuilt(p => point(origin + p.x * scale, origin + p.y * scale, p.z))
  expect plan(large)
    == plan(trial.surface).map(t => t.map(((x, y)) => (origin + x * scale, origin + y * scale)))
}
