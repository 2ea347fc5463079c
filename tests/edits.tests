// Makes random edits to a surface and to the model, and compares them after each one.

import random
import ../pit { Point, Surface }
import ./helpers { at, in_order, plan, point, surface_of }
import ./model { Model }

// A small grid has many points on one line or one circle, and a larger one has few.
pub type Width = Int where 2 <= it <= 14

pub data Trial { rng: random.Rng, width: Width, surface: Surface, model: Model = Model {} }

// The same spot always gets the same height within one call.
fn Trial.some_points(edit self, count: Size) -> List<Point> {
  salt = @rng.below(1000)
  List.filled_by(count, _ => {
    (x, y) = (@rng.below(@width), @rng.below(@width))
    point(x, y, (x * x * 31 + y * 17 + x * y * salt + salt) % 7)
  })
}

fn Trial.add_points(edit self) {
  points = @some_points(@rng.between(1, 3))
  @surface.add_points(points)
  @model.add_points(points)
}

fn Trial.remove_point(edit self) {
  (x, y) = @rng.choice(@model.heights.keys()) else return
  @surface.remove_points([at(x, y)])
  @model.heights.swap_remove((x, y))
}

fn Trial.edit_once(edit self) {
  if @rng.chance(0.5) { @add_points() } else { @remove_point() }
}

fn Trial.expect_agreement(self) {
  triangles = @surface.triangles()
  expect in_order(@surface.points()) == in_order(@model.points())
  @model.expect_covered_by(triangles)
  @model.expect_delaunay(triangles)
}

// Returns a trial that has had a random number of edits.
pub fn edited_trial(seed: Int, width: Width) -> Trial {
  var trial = new_trial(seed, width)
  for _ in 0..trial.rng.below(30) { trial.edit_once() }
  trial
}

fn new_trial(seed: Int, width: Width) -> Trial {
  Trial { rng: random.new(seed), width, surface: Surface.new() }
}

test "the surface agrees with the model after every edit" (seed: Int, width: Width) {
  set_time_limit(120s)
  var trial = new_trial(seed, width)
  for _ in 0..30 {
    trial.edit_once()
    trial.expect_agreement()
  }
}

test "the order of the edits leaves no trace" (seed: Int, width: Width) {
  set_time_limit(120s)
  var trial = new_trial(seed, width)
  for _ in 0..30 { trial.edit_once() }

  var points = trial.model.points()
  trial.rng.shuffle(edit points)
  expect plan(surface_of(points)) == plan(trial.surface)
}
