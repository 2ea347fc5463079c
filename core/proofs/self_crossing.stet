// Why skipping runs of legs whose bounds don't meet never skips a crossing.

part of breakline

// Which run a leg is in, at a level.
spec fn run_of(leg: Int, level: Int) -> Int {
  claim if leg >= 0 { result >= 0 }

  if level <= 0 { leg } else { run_of(leg, level - 1) / 2 }
}

proof fn runs_keep_order(i: Int, j: Int, level: Int) {
  require 0 <= i <= j
  claim run_of(i, level) <= run_of(j, level)

  if level > 0 { runs_keep_order(i, j, level - 1) }
}

// Each leg is inside the bounds of its run.
spec fn Path.is_bounded_by(self, runs: [Bounds], level: Int) -> Bool {
  every leg in 0..@spots.size - 1 {
    runs.get(run_of(leg, level)) is some(bounds)
      and bounds.has(@spots[leg])
      and bounds.has(@spots[leg + 1])
  }
}

// One of these pairs of runs has the two legs.
spec fn is_pending(pending: [(Size, Size, Size)], first: Int, second: Int) -> Bool {
  any runs in pending {
    runs.1 == run_of(first, runs.0) and runs.2 == run_of(second, runs.0)
  }
}

proof fn crossing_runs_meet(path: Path, runs: [Bounds], level: Int, first: Int, second: Int) {
  require path.is_bounded_by(runs, level), first < second, cross_at(path, first, path, second)

  spec (i, j) = (run_of(first, level), run_of(second, level))
  claim 0 <= i <= j < runs.size and runs[i].meets(runs[j])

  runs_keep_order(first, second, level)
  (a, b, c, d) =
    (path.spots[first], path.spots[first + 1], path.spots[second], path.spots[second + 1])
  prove every q: Probe {
    if path.holds(first, q) and path.holds(second, q) { plane.boxes_meet(a, b, c, d) }
  } by {
    plane.meeting_boxes(a, b, c, d, q)
  }
}
