// Works out what a replacement will do, or why it's refused, without changing the surface.

part of pit

// A piece or a new line that's to be added.
type Arrival { item: Item, path: Path }

// What a replacement will do, once it's been accepted.
type Plan {
  given: Map<Spot, Millimeters> = Map(),  // The call's points, including those of its lines.
  trims: Map<Spot, Millimeters> = Map(),  // The ends of pieces, where no other point is.
  stale: List<Spot> = [],
  removed: Set<Int> = Set(),     // In order of id.
  arrivals: List<Arrival> = [],  // In the order that they get their ids.
}

fn checked_area(corners: [Position]) -> Area fails Refusal {
  spots = List.filled_by(corners.size, i => {
    spot_at(corners[i].x, corners[i].y) else fail blame(:corner(i), :out_of_range)
  })

  Area.new(spots) catch flaw {
    fail match flaw {
      :too_few_corners => blame(:area, :too_few_corners)
      :meets_itself(index) => blame(:corner(index), :edge_meets_itself)
    }
  }
}

fn Surface.plan(self, area: Area, points: [Point], lines: [List<Point>]) -> Plan fails Refusal {
  claim if succeeds { result.is_within(area) }
  claim if succeeds {
    every p in points { result.gives(p) }
  }

  claim if succeeds {
    every line in lines {
      every p in line { result.gives(p) }
    }
  }

  claim if succeeds {
    every spot, _ in result.trims { not @mesh.heights.has(spot) }
  }

  claim if succeeds {
    every spot in result.stale {
      not result.given.has(spot)
        and (area.zone(spot) == :inside
          or (area.zone(spot) == :edge and @has_end(result.removed, spot)))
    }
  }

  var plan = Plan {}
  for index, point in points { plan.give(area, point, :point(index)) }
  var new_lines = List<Arrival>()
  for index, line in lines { new_lines.push(plan.give_line(area, line, index)) }

  contents = @mesh.contents(area.corners, spot => area.zone(spot) == :inside)
  plan.stale = contents.spots.filter(spot => not plan.given.has(spot))
  entering = @entering_legs(area, contents.legs)
  plan.removed = Set.of(entering.keys().sorted())
  for id in plan.removed.keys() {
    if trim.grazes(area, @breaklines[id], entering[id]) { fail blame(:breakline(id), :grazes_edge) }
    plan.trim(self, area, id, entering[id])
  }

  plan.stale.append(@loose_ends(area, plan))
  plan.arrivals.append(new_lines)
  @check_crossings(plan)
  plan
}

fn Plan.give(edit self, area: Area, point: Point, item: Item) fails Refusal {
  claim if succeeds { @gives(point) and @follows(old self, area) }

  spot = spot_at(point.x, point.y) else fail blame(item, :out_of_range)
  height = Millimeters.of(point.z) else fail blame(item, :out_of_range)
  if area.zone(spot) == :outside { fail blame(item, :outside_area) }
  if @given.put(spot, height) is some(earlier) and earlier != height {
    fail blame(item, :two_heights)
  }
}

fn Plan.give_line(edit self, area: Area, points: [Point], line: Size) -> Arrival fails Refusal {
  claim if succeeds {
    @follows(old self, area) and every p in points { @gives(p) }
  }

  for index, point in points { @give(area, point, :line_point(LinePoint { line, index })) }
  spots = spots_of(points)
  for index in 0..spots.size - 1 {
    (from, to) = (spots[index], spots[index + 1])
    if from != to and area.has_span(:outside, from, to) {
      fail blame(:leg(LinePoint { line, index }), :outside_area)
    }
  }

  Arrival { item: :line(line), path: Path.through(spots) else fail blame(:line(line), :too_short) }
}

// Returns the indexes of the legs that have a part inside the area, by the id of their breakline.
fn Surface.entering_legs(self, area: Area, nearby: Set<Leg>) -> Map<Int, Set<Size>> {
  var entering = Map<Int, Set<Size>>()
  for leg in nearby {
    (from, to) = @breaklines[leg.breakline].leg(leg.index)
    if area.has_span(:inside, from, to) {
      entering.get_or_insert(leg.breakline, Set()).add(leg.index)
    }
  }

  entering
}

fn Plan.trim(edit self, surface: Surface, area: Area, id: Int, entering: Set<Size>) fails Refusal {
  claim every spot, _ in @trims { (old @trims).has(spot) or not surface.mesh.heights.has(spot) }

  item = Item.pieces_of(id)
  pieces = trim.pieces(surface.mesh, area, surface.breaklines[id], entering)
    else fail blame(item, :no_position)
  for piece in pieces {
    for stop in piece {
      if surface.mesh.heights.has(stop.spot) or @given.has(stop.spot) { continue }
      if @trims.put(stop.spot, stop.height) is some(earlier) and earlier != stop.height {
        fail blame(item, :two_heights)
      }
    }

    path = Path.through(piece.map(stop => stop.spot)) else panic("a piece has two positions")
    @arrivals.push(Arrival { item, path })
  }
}

// Returns the ends of removed lines that are on the edge, and that nothing has a use for any more.
// One may be the trim of a neighboring block, which would stand as a spike between the two floors.
fn Surface.loose_ends(self, area: Area, plan: Plan) -> List<Spot> {
  claim every spot in result {
    area.zone(spot) == :edge and not plan.given.has(spot) and @has_end(plan.removed, spot)
  }

  on_pieces = Set.of(plan.arrivals.flat_map(piece => piece.path.spots))
  var ends = Set<Spot>()
  for id in plan.removed {
    invariant every spot in ends { @has_end(plan.removed, spot) }

    ends.extend(@breaklines[id].ends())
  }

  ends.keys().filter(spot => {
    vertex = @mesh.vertex_at(spot) else panic("a breakline's points are in the mesh")
    area.zone(spot) == :edge
      and not plan.given.has(spot)
      and not on_pieces.has(spot)
      and @holder_of(vertex, spot, plan.removed) is none
  })
}

// Whether lines cross depends only on their courses, so the arrivals are tried against each other
// on a level surface of their own.
fn Surface.check_crossings(self, plan: Plan) fails Refusal {
  var draft = Surface.new()
  draft.mesh.put_all(Map.of(plan.arrivals.flat_map(line => line.path.spots), spot => (spot, 0)))
  for line in plan.arrivals {
    _ = draft.add_breakline(draft.points_of(line.path)) catch refusal {
      fail match refusal {
        :crosses_breakline(id) => crossing(line.item, plan.arrivals[id - 1].item)
        :crosses_itself => crossing(line.item, line.item)
        else => panic("a path of the draft's own points is refused only for crossing")
      }
    }

    if @breakline_crossed_by(line.path, plan.removed) is some(id) {
      fail crossing(line.item, :breakline(id))
    }
  }
}

// A new line keeps within the area, so it only crosses a piece because of how that was rounded.
fn crossing(later: Item, earlier: Item) -> Refusal {
  match (later, earlier) {
    _ if later == earlier => blame(later, :crosses_itself)
    (:line(_), :pieces_of(_)) => blame(earlier, :crosses(later))
    else => blame(later, :crosses(earlier))
  }
}

// One of the breaklines with these ids ends at the spot.
spec fn Surface.has_end(self, ids: Set<Int>, spot: Spot) -> Bool {
  any id, path in @breaklines { ids.has(id) and path.ends().has(spot) }
}

spec fn Plan.gives(self, point: Point) -> Bool {
  spot_at(point.x, point.y) is some(spot) and @given.get(spot) is some(z) and z == point.z
}

spec fn Plan.is_within(self, area: Area) -> Bool {
  every spot, _ in @given { area.zone(spot) != :outside }
}

// It still gives what it gave before, and what it gives besides isn't outside the area.
spec fn Plan.follows(self, before: Plan, area: Area) -> Bool {
  (every spot, z in before.given { @given.get(spot) == z })
    and every spot, _ in @given { before.given.has(spot) or area.zone(spot) != :outside }
}
