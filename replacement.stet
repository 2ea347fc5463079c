// Replaces the survey inside an area. All that could be refused is judged before anything changes.

part of pit

// A breakline that had a part inside the area, and the ids of the pieces that are left of it.
pub data RemovedLine { id: Int, pieces: List<Int> }

// The volumes are in cubic millimeters. They count all the ground that's within both the old
// outline and the new, including triangles that were redrawn outside the area.
pub data Replacement {
  line_ids: List<Int>,         // The new lines' ids, in the order that they were given.
  removed: List<RemovedLine>,  // In order of id.
  cut: F64,                    // Where the ground is now lower.
  fill: F64,                   // Where it's now higher.
}

// The point at position `index` in the new line at position `line`.
pub data LinePoint { line: Size, index: Size }

// What a replacement was refused for. All but an old breakline are named by their positions in the
// call's lists.
pub type Item =
  | area
  | corner(Size)
  | point(Size)
  | line(Size)
  | line_point(LinePoint)
  // The leg that starts at this point.
  | leg(LinePoint)
  // The pieces of the old breakline with this id, once their ends are rounded.
  | pieces_of(Int)
  // The old breakline with this id, as it is now.
  | breakline(Int)

pub type Problem =
  | out_of_range
  | too_few_corners
  // The area's edge touches or crosses itself at this corner, or on its way to the next.
  | edge_meets_itself
  | outside_area
  | two_heights
  | too_short
  | crosses_itself
  | crosses(Item)
  // Every position that a trim could be rounded to is inside the area.
  | no_position
  // It goes inside from the edge and meets the edge again, all within a millimeter of one side.
  | grazes_edge

pub data Fault { item: Item, problem: Problem }

Item is Shown {
  fn text(self) -> Text {
    match self {
      :area => "the area"
      :corner(index) => "corner {index}"
      :point(index) => "point {index}"
      :line(index) => "new line {index}"
      :line_point(at) => "point {at.index} of new line {at.line}"
      :leg(at) => "the leg from point {at.index} of new line {at.line}"
      :pieces_of(id) => "what's left of breakline {id}"
      :breakline(id) => "breakline {id}"
    }
  }
}

Fault is Shown {
  fn text(self) -> Text {
    match @problem {
      :out_of_range => "{@item} has a number beyond {max_millimeters} mm"
      :too_few_corners => "{@item} needs three different corners"
      :edge_meets_itself => "the area's edge meets itself between {@item} and the next"
      :outside_area => "{@item} goes outside the area"
      :two_heights => "{@item} would give one position two heights"
      :too_short => "{@item} needs two different points"
      :crosses_itself => "{@item} would cross itself"
      :crosses(other) => "{@item} would cross {other}"
      :no_position => "{@item} can't be rounded to end outside the area"
      :grazes_edge => "{@item} grazes the edge of the area"
    }
  }
}

fn blame(item: Item, problem: Problem) -> Refusal { :cannot_replace(Fault { item, problem }) }

// A piece or a new line that's to be added.
type Arrival { item: Item, path: Path }

// What a replacement will do, once it's been accepted.
type Plan {
  given: Map<Spot, Millimeters> = Map(),  // The call's points, including those of its lines.
  trims: Map<Spot, Millimeters> = Map(),  // The ends of pieces, where no other point is.
  stale: List<Spot> = [],
  removed: Set<Int> = Set(),     // In order of id.
  arrivals: List<Arrival> = [],  // In the order that they get their ids.
}

// Replaces the survey inside an area with new points and breaklines, which have to be inside it or
// on its edge. The corners may run either way, and the edge itself isn't inside.
//
// Every old point inside goes. So does each breakline with a part inside, and its other parts come
// back as new breaklines, whose trimmed ends are rounded to positions that aren't inside. If such a
// line ended on the edge, that point goes too, unless the call gives it or a line still lists it.
export fn Surface.replace_area(
  edit self,
  corners: [Position],
  points: [Point],
  lines: [List<Point>],
) -> Replacement fails Refusal {
  claim if fails { identical(self, old self) }
  claim if succeeds {
    every p in points { @has_point(p) }
  }

  claim if succeeds {
    every line in lines {
      every p in line { @has_point(p) }
    }
  }

  @replace_within(area_of(corners), points, lines)
}

fn Surface.replace_within(
  edit self,
  area: Area,
  points: [Point],
  lines: [List<Point>],
) -> Replacement fails Refusal {
  claim if fails { identical(self, old self) }
  claim if succeeds {
    every p in points { @has_point(p) }
  }

  claim if succeeds {
    every line in lines {
      every p in line { @has_point(p) }
    }
  }

  // No point outside goes or changes its height, and only a removed line's end goes from the edge.
  claim every spot, z in (old self).mesh.heights {
    area.zone(spot) != :outside or @mesh.heights.get(spot) == z
  }

  claim every spot, _ in (old self).mesh.heights {
    area.zone(spot) != :edge
      or @mesh.heights.has(spot)
      or any id, path in old @breaklines { not @breaklines.has(id) and path.ends().has(spot) }
  }

  // An old breakline is either just as it was, or is gone and named in the answer.
  claim if succeeds {
    every id, path in old @breaklines {
      @breaklines.get(id)
        == if any line in result.removed { line.id == id } { none } else { some(path) }
    }
  }

  @carry_out(@plan(area, points, lines))
}

fn area_of(corners: [Position]) -> Area fails Refusal {
  spots = List.filled_by(corners.size, i => {
    spot_at(corners[i].x, corners[i].y) else fail blame(:corner(i), :out_of_range)
  })

  Area.new(spots) catch flaw {
    fail match flaw {
      :too_few_corners => blame(:area, :too_few_corners)
      :meets_itself(index) => blame(:corner(index), :edge_meets_itself)
    }
  }
}

fn Surface.plan(self, area: Area, points: [Point], lines: [List<Point>]) -> Plan fails Refusal {
  claim if succeeds { result.is_within(area) }
  claim if succeeds {
    every p in points { result.gives(p) }
  }

  claim if succeeds {
    every line in lines {
      every p in line { result.gives(p) }
    }
  }

  claim if succeeds {
    every spot, _ in result.trims { not @mesh.heights.has(spot) }
  }

  claim if succeeds {
    every spot in result.stale {
      not result.given.has(spot)
        and (area.zone(spot) == :inside
          or (area.zone(spot) == :edge and @has_end(result.removed, spot)))
    }
  }

  var plan = Plan {}
  for index, point in points { plan.give(area, point, :point(index)) }
  var new_lines = List<Arrival>()
  for index, line in lines { new_lines.push(plan.give_line(area, line, index)) }

  contents = @mesh.contents(area.corners, spot => area.zone(spot) == :inside)
  plan.stale = contents.spots.filter(spot => not plan.given.has(spot))
  entering = contents.legs.filter(leg => {
    (from, to) = @breaklines[leg.breakline].leg(leg.index)
    area.has_span(:inside, from, to)
  })

  plan.removed = Set.of(entering.map(leg => leg.breakline).sorted())
  for id in plan.removed.keys() {
    if trim.grazes(area, @breaklines[id], index => entering.has(Leg { breakline: id, index })) {
      fail blame(:breakline(id), :grazes_edge)
    }

    plan.trim(self, area, id)
  }

  plan.stale.append(@loose_ends(area, plan))
  plan.arrivals.append(new_lines)
  @check_crossings(plan)
  plan
}

fn Plan.give(edit self, area: Area, point: Point, item: Item) fails Refusal {
  claim if succeeds { @gives(point) and @follows(old self, area) }

  spot = spot_at(point.x, point.y) else fail blame(item, :out_of_range)
  height = Millimeters.of(point.z) else fail blame(item, :out_of_range)
  if area.zone(spot) == :outside { fail blame(item, :outside_area) }
  if @given.put(spot, height) is some(earlier) and earlier != height {
    fail blame(item, :two_heights)
  }
}

fn Plan.give_line(edit self, area: Area, points: [Point], line: Size) -> Arrival fails Refusal {
  claim if succeeds {
    @follows(old self, area) and every p in points { @gives(p) }
  }

  for index, point in points { @give(area, point, :line_point(LinePoint { line, index })) }
  spots = spots_of(points)
  for index in 0..spots.size - 1 {
    (from, to) = (spots[index], spots[index + 1])
    if from != to and area.has_span(:outside, from, to) {
      fail blame(:leg(LinePoint { line, index }), :outside_area)
    }
  }

  Arrival { item: :line(line), path: Path.through(spots) else fail blame(:line(line), :too_short) }
}

fn Plan.trim(edit self, surface: Surface, area: Area, id: Int) fails Refusal {
  claim every spot, _ in @trims { (old @trims).has(spot) or not surface.mesh.heights.has(spot) }

  item = Item.pieces_of(id)
  pieces =
    trim.pieces(surface.mesh, area, surface.breaklines[id]) else fail blame(item, :no_position)
  for piece in pieces {
    for stop in piece {
      if surface.mesh.heights.has(stop.spot) or @given.has(stop.spot) { continue }
      if @trims.put(stop.spot, stop.height) is some(earlier) and earlier != stop.height {
        fail blame(item, :two_heights)
      }
    }

    path = Path.through(piece.map(stop => stop.spot)) else panic("a piece has two positions")
    @arrivals.push(Arrival { item, path })
  }
}

// Returns the ends of removed lines that are on the edge, and that nothing has a use for any more.
// One may be the trim of a neighboring block, which would stand as a spike between the two floors.
fn Surface.loose_ends(self, area: Area, plan: Plan) -> List<Spot> {
  claim every spot in result {
    area.zone(spot) == :edge and not plan.given.has(spot) and @has_end(plan.removed, spot)
  }

  on_pieces = Set.of(plan.arrivals.flat_map(piece => piece.path.spots))
  var ends = Set<Spot>()
  for id in plan.removed {
    invariant every spot in ends { @has_end(plan.removed, spot) }

    ends.extend(@breaklines[id].ends())
  }

  ends.keys().filter(spot => {
    vertex = @mesh.vertex_at(spot) else panic("a breakline's points are in the mesh")
    area.zone(spot) == :edge
      and not plan.given.has(spot)
      and not on_pieces.has(spot)
      and @holder_of(vertex, spot, plan.removed) is none
  })
}

// Whether lines cross depends only on their courses, so the arrivals are tried against each other
// on a level surface of their own.
fn Surface.check_crossings(self, plan: Plan) fails Refusal {
  var draft = Surface.new()
  draft.mesh.put_all(Map.of(plan.arrivals.flat_map(line => line.path.spots), spot => (spot, 0)))
  for line in plan.arrivals {
    _ = draft.add_breakline(draft.points_of(line.path)) catch refusal {
      fail match refusal {
        :crosses_breakline(id) => crossing(line.item, plan.arrivals[id - 1].item)
        :crosses_itself => crossing(line.item, line.item)
        else => panic("a path of the draft's own points is refused only for crossing")
      }
    }

    if @breakline_crossed_by(line.path, plan.removed) is some(id) {
      fail crossing(line.item, :breakline(id))
    }
  }
}

// A new line keeps within the area, so it only crosses a piece because of how that was rounded.
fn crossing(later: Item, earlier: Item) -> Refusal {
  match (later, earlier) {
    _ if later == earlier => blame(later, :crosses_itself)
    (:line(_), :pieces_of(_)) => blame(earlier, :crosses(later))
    else => blame(later, :crosses(earlier))
  }
}

fn Surface.carry_out(edit self, plan: Plan) -> Replacement {
  claim every spot: Spot {
    @mesh.heights.get(spot)
      == if plan.stale.has(spot) and not plan.given.has(spot) {
        none
      } else {
        plan.given.get(spot) else plan.trims.get(spot) else (old self).mesh.heights.get(spot)
      }
  }

  claim every id, path in old @breaklines {
    @breaklines.get(id)
      == if any line in result.removed { line.id == id } { none } else { some(path) }
  }

  @mesh.open_journal()
  ids = plan.removed.keys()
  for done, id in ids {
    invariant every other, path in old @breaklines {
      @breaklines.get(other) == if ids[..done].has(other) { none } else { some(path) }
    }

    @remove_breakline(id) catch _ { panic("a plan removes only breaklines that are there") }
  }

  // The outermost new points go in first, since a hole that reached the outline would redraw ground
  // far along it. The rest wait, since mixing two surveys takes many more flips if their rows
  // cross.
  outermost = Set.of(hull.corners_of(plan.given.keys()))
  @mesh.put_all(plan.trims)
  @mesh.put_all(plan.given.filter((spot, _) => outermost.has(spot)))
  stale = plan.stale.map(spot => Position { x: spot.x, y: spot.y })
  @remove_points(stale) catch _ { panic("no breakline that stays lists a point that goes") }
  @mesh.put_all(plan.given)

  var line_ids = List<Int>(), pieces = Map.of(ids, id => (id, List<Int>()))
  for line in plan.arrivals {
    invariant @last_id >= old @last_id and every other, path in old @breaklines {
      @breaklines.get(other) == if ids.has(other) { none } else { some(path) }
    }

    id = @add_path(line.path)
    if line.item is :pieces_of(source) { pieces[source].push(id) } else { line_ids.push(id) }
  }

  (cut, fill) = cut_and_fill(@mesh.close_journal(), @mesh)
  removed = ids.map(id => RemovedLine { id, pieces: pieces[id] })
  Replacement { line_ids, removed, cut, fill }
}

// Adds a breakline through points that the surface already has.
fn Surface.add_path(edit self, path: Path) -> Int {
  claim every spot: Spot { @mesh.heights.get(spot) == (old self).mesh.heights.get(spot) }
  claim result > old @last_id and @has_other_breaklines_of(old self, result)

  @add_breakline(@points_of(path)) catch _ { panic("a plan's lines don't cross") }
}

// One of the breaklines with these ids ends at the spot.
spec fn Surface.has_end(self, ids: Set<Int>, spot: Spot) -> Bool {
  any id, path in @breaklines { ids.has(id) and path.ends().has(spot) }
}

spec fn Plan.gives(self, point: Point) -> Bool {
  spot_at(point.x, point.y) is some(spot) and @given.get(spot) is some(z) and z == point.z
}

spec fn Plan.is_within(self, area: Area) -> Bool {
  every spot, _ in @given { area.zone(spot) != :outside }
}

// It still gives what it gave before, and what it gives besides isn't outside the area.
spec fn Plan.follows(self, before: Plan, area: Area) -> Bool {
  (every spot, z in before.given { @given.get(spot) == z })
    and every spot, _ in @given { before.given.has(spot) or area.zone(spot) != :outside }
}
