// Compares each query with the model, on surfaces that have had random edits.

import ./edits { Width, edited_trial }
import ./helpers { at, is_close }

test "heights lie on the triangles, and there are none outside them" (seed: Int, width: Width) {
  set_time_limit(120s)
  trial = edited_trial(seed, width)
  triangles = trial.surface.triangles()
  for x in -1..=width {
    for y in -1..=width {
      found = trial.surface.height_at(at(x, y))
      expected = trial.model.height_at(triangles, (x, y))
      expect (found is none) == (expected is none)
      if found is some(a) and expected is some(b) { expect is_close(a, b) }
    }
  }

  for (x, y), z in trial.model.heights { expect trial.surface.height_at(at(x, y)) == F64(z) }
}
