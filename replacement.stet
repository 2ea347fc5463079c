// Replaces the survey inside an area, in two stages. replacement/planning.stet judges all that
// could be refused, before anything changes. This file then carries out the plan, which can't fail.

part of pit

// A breakline that had a part inside the area, and the ids of the pieces that are left of it.
pub data RemovedLine { id: Int, pieces: List<Int> }

// The volumes are in cubic millimeters. They count all the ground that's within both the old
// outline and the new, including triangles that were redrawn outside the area.
pub data Replacement {
  line_ids: List<Int>,         // The new lines' ids, in the order that they were given.
  removed: List<RemovedLine>,  // In order of id.
  cut: F64,                    // Where the ground is now lower.
  fill: F64,                   // Where it's now higher.
}

// Replaces the survey inside an area with new points and breaklines, which have to be inside it or
// on its edge. The corners may run either way, and the edge itself isn't inside.
//
// Every old point inside goes. So does each breakline with a part inside, and its other parts come
// back as new breaklines, whose trimmed ends are rounded to positions that aren't inside. If such a
// line ended on the edge, that point goes too, unless the call gives it or a line still lists it.
export fn Surface.replace_area(
  edit self,
  corners: [Position],
  points: [Point],
  lines: [List<Point>],
) -> Replacement fails Refusal {
  claim if fails { identical(self, old self) }
  claim if succeeds {
    every p in points { @has_point(p) }
  }

  claim if succeeds {
    every line in lines {
      every p in line { @has_point(p) }
    }
  }

  @replace_within(checked_area(corners), points, lines)
}

fn Surface.replace_within(
  edit self,
  area: Area,
  points: [Point],
  lines: [List<Point>],
) -> Replacement fails Refusal {
  claim if fails { identical(self, old self) }
  claim if succeeds {
    every p in points { @has_point(p) }
  }

  claim if succeeds {
    every line in lines {
      every p in line { @has_point(p) }
    }
  }

  // No point outside goes or changes its height, and only a removed line's end goes from the edge.
  claim every spot, z in (old self).mesh.heights {
    area.zone(spot) != :outside or @mesh.heights.get(spot) == z
  }

  claim every spot, _ in (old self).mesh.heights {
    area.zone(spot) != :edge
      or @mesh.heights.has(spot)
      or any id, path in old @breaklines { not @breaklines.has(id) and path.ends().has(spot) }
  }

  // An old breakline is either just as it was, or is gone and named in the answer.
  claim if succeeds {
    every id, path in old @breaklines {
      @breaklines.get(id)
        == if any line in result.removed { line.id == id } { none } else { some(path) }
    }
  }

  @carry_out(@plan(area, points, lines))
}

fn Surface.carry_out(edit self, plan: Plan) -> Replacement {
  claim @has_points_of(plan, old self)
  claim every id, path in old @breaklines {
    @breaklines.get(id)
      == if any line in result.removed { line.id == id } { none } else { some(path) }
  }

  // A point can't go while a breakline lists it, and a line is added through points that are there.
  @mesh.open_journal()
  @remove_lines(plan.removed.keys())
  @exchange_points(plan)
  removed = @add_pieces(plan)
  line_ids = @add_paths(plan.survey.lines)
  (cut, fill) = cut_and_fill(@mesh.close_journal(), @mesh)
  Replacement { line_ids, removed, cut, fill }
}

fn Surface.remove_lines(edit self, ids: [Int]) {
  claim identical(@mesh.heights, old @mesh.heights)
  claim every id, path in old @breaklines {
    @breaklines.get(id) == if ids.has(id) { none } else { some(path) }
  }

  for done, id in ids {
    invariant every other, path in old @breaklines {
      @breaklines.get(other) == if ids[..done].has(other) { none } else { some(path) }
    }

    @remove_breakline(id) catch _ { panic("a plan removes only breaklines that are there") }
  }
}

fn Surface.exchange_points(edit self, plan: Plan) {
  claim @has_points_of(plan, old self)
  claim identical(@breaklines, old @breaklines)

  // The outermost new points go in first, since a hole that reached the outline would redraw ground
  // far along it. The rest wait, since mixing two surveys takes many more flips if their rows
  // cross.
  outermost = Set.of(hull.corners_of(plan.survey.heights.keys()))
  @mesh.put_all(plan.trims)
  @mesh.put_all(plan.survey.heights.filter((spot, _) => outermost.has(spot)))
  stale = plan.stale.map(spot => Position { x: spot.x, y: spot.y })
  @remove_points(stale) catch _ { panic("no breakline that stays lists a point that goes") }
  @mesh.put_all(plan.survey.heights)
}

fn Surface.add_pieces(edit self, plan: Plan) -> List<RemovedLine> {
  claim @has_only_gained_lines(old self)
  claim every id: Int {
    plan.removed.has(id) == any line in result { line.id == id }
  }

  var removed = List<RemovedLine>()
  for id in plan.removed {
    removed.push(RemovedLine { id, pieces: @add_paths(plan.pieces[id]) })
  }

  removed
}

// Adds breaklines through points that the surface already has, and returns their ids.
fn Surface.add_paths(edit self, paths: [Path]) -> List<Int> {
  claim @has_only_gained_lines(old self)
  claim result.size == paths.size and every id in result { id > old @last_id }
  claim every id: Int {
    result.has(id) or @breaklines.get(id) == (old @breaklines).get(id)
  }

  var ids = List<Int>()
  for path in paths {
    id = @add_breakline(@points_of(path)) catch _ { panic("a plan's lines don't cross") }
    ids.push(id)
  }

  ids
}

// Its points are those that it had before, with the plan's changes.
spec fn Surface.has_points_of(self, plan: Plan, before: Surface) -> Bool {
  every spot: Spot {
    @mesh.heights.get(spot)
      == if plan.stale.has(spot) and not plan.survey.heights.has(spot) {
        none
      } else {
        plan.survey.heights.get(spot) else plan.trims.get(spot) else before.mesh.heights.get(spot)
      }
  }
}

// It has the points that it had before, and any change to its breaklines is under a fresh id.
spec fn Surface.has_only_gained_lines(self, before: Surface) -> Bool {
  (every spot: Spot { @mesh.heights.get(spot) == before.mesh.heights.get(spot) })
    and every id: Int {
      id > before.last_id or @breaklines.get(id) == before.breaklines.get(id)
    }
}
