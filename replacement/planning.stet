// Works out what a replacement will do, or why it's refused, without changing the surface.

part of pit

// What a replacement will do, once it's been accepted.
type Plan {
  survey: Survey,
  removed: Set<Int> = Set(),              // The old breaklines that go, in order of id.
  pieces: Map<Int, List<Path>> = Map(),   // What's left of each of those.
  trims: Map<Spot, Millimeters> = Map(),  // The ends of pieces, where no other point is.
  stale: List<Spot> = [],                 // The old points that go.
}

// Each step needs those before it. A call with several faults is refused for the first that's
// found, so callers can see this order, and NOTES.md gives it as a rule.
fn Surface.plan(self, area: Area, points: [Point], lines: [List<Point>]) -> Plan fails Refusal {
  claim if succeeds { result.survey.is_within(area) }
  claim if succeeds {
    every p in points { result.survey.gives(p) }
  }

  claim if succeeds {
    every line in lines {
      every p in line { result.survey.gives(p) }
    }
  }

  claim if succeeds {
    every spot, _ in result.trims { not @mesh.heights.has(spot) }
  }

  claim if succeeds {
    every spot in result.stale {
      not result.survey.heights.has(spot)
        and (area.zone(spot) == :inside
          or (area.zone(spot) == :edge and @has_end(result.removed, spot)))
    }
  }

  // The survey comes first, since its heights win over those of trims.
  var plan = Plan { survey: checked_survey(area, points, lines) }
  contents = @mesh.contents(area.corners, spot => area.zone(spot) == :inside)
  plan.trim_lines(self, area, @entering_legs(area, contents.legs))

  // An end on the edge stays if a piece lists it, so this has to wait for all the pieces.
  plan.stale = contents.spots.filter(spot => not plan.survey.heights.has(spot))
  plan.stale.append(@loose_ends(area, plan))

  // Rounding moves a piece's ends, so only now is it known which lines would cross.
  @check_crossings(plan)
  plan
}

// Returns the indexes of the legs that have a part inside the area, by the id of their breakline.
fn Surface.entering_legs(self, area: Area, nearby: Set<Leg>) -> Map<Int, Set<Size>> {
  var entering = Map<Int, Set<Size>>()
  for leg in nearby {
    (from, to) = @breaklines[leg.breakline].leg(leg.index)
    if area.has_span(:inside, from, to) {
      entering.get_or_insert(leg.breakline, Set()).add(leg.index)
    }
  }

  entering
}

// Each line is judged for grazing and then for rounding, before the next is judged at all.
fn Plan.trim_lines(edit self, surface: Surface, area: Area, entering: Map<Int, Set<Size>>)
    fails Refusal {
  claim every spot, _ in @trims { (old @trims).has(spot) or not surface.mesh.heights.has(spot) }

  for id in entering.keys().sorted() {
    (path, legs) = (surface.breaklines[id], entering[id])
    if trim.grazes(area, path, legs) { fail blame(:breakline(id), :grazes_edge) }
    pieces =
      trim.pieces(surface.mesh, area, path, legs) else fail blame(:pieces_of(id), :no_position)
    for piece in pieces { @add_trims(surface, piece, id) }
    @removed.add(id)
    @pieces[id] = pieces.map(piece => {
      Path.through(piece.map(stop => stop.spot)) else panic("a piece has two positions")
    })
  }
}

fn Plan.add_trims(edit self, surface: Surface, piece: [trim.Stop], id: Int) fails Refusal {
  claim every spot, _ in @trims { (old @trims).has(spot) or not surface.mesh.heights.has(spot) }

  for stop in piece {
    if surface.mesh.heights.has(stop.spot) or @survey.heights.has(stop.spot) { continue }
    if @trims.put(stop.spot, stop.height) is some(earlier) and earlier != stop.height {
      fail blame(:pieces_of(id), :two_heights)
    }
  }
}

// Returns the ends of removed lines that are on the edge, and that nothing has a use for any more.
// One may be the trim of a neighboring block, which would stand as a spike between the two floors.
fn Surface.loose_ends(self, area: Area, plan: Plan) -> List<Spot> {
  claim every spot in result {
    area.zone(spot) == :edge and not plan.survey.heights.has(spot) and @has_end(plan.removed, spot)
  }

  var ends = Set<Spot>(), on_pieces = Set<Spot>()
  for id in plan.removed {
    invariant every spot in ends { @has_end(plan.removed, spot) }

    ends.extend(@breaklines[id].ends())
    for piece in plan.pieces[id] { on_pieces.extend(piece.spots) }
  }

  ends.keys().filter(spot => {
    vertex = @mesh.vertex_at(spot) else panic("a breakline's points are in the mesh")
    area.zone(spot) == :edge
      and not plan.survey.heights.has(spot)
      and not on_pieces.has(spot)
      and @holder_of(vertex, spot, plan.removed) is none
  })
}

// A piece or a new line, and what a refusal would call it.
type Arrival { item: Item, path: read Path }

// They are in the order that they'll get their ids.
fn Plan.arrivals(self) -> List<Arrival> {
  var arrivals = List<Arrival>()
  for id, pieces in @pieces {
    for path in pieces { arrivals.push(Arrival { item: :pieces_of(id), path }) }
  }

  for index, path in @survey.lines { arrivals.push(Arrival { item: :line(index), path }) }
  arrivals
}

// Whether lines cross depends only on their courses, so the arrivals are tried against each other
// on a level surface of their own.
fn Surface.check_crossings(self, plan: Plan) fails Refusal {
  arrivals = plan.arrivals()
  var draft = Surface.new()
  draft.mesh.put_all(Map.of(arrivals.flat_map(line => line.path.spots), spot => (spot, 0)))
  for line in arrivals {
    _ = draft.add_breakline(draft.points_of(line.path)) catch refusal {
      fail match refusal {
        :crosses_breakline(id) => crossing(line.item, arrivals[id - 1].item)
        :crosses_itself => crossing(line.item, line.item)
        else => panic("a path of the draft's own points is refused only for crossing")
      }
    }

    if @breakline_crossed_by(line.path, plan.removed) is some(id) {
      fail crossing(line.item, :breakline(id))
    }
  }
}

// A new line keeps within the area, so it only crosses a piece because of how that was rounded.
fn crossing(later: Item, earlier: Item) -> Refusal {
  match (later, earlier) {
    _ if later == earlier => blame(later, :crosses_itself)
    (:line(_), :pieces_of(_)) => blame(earlier, :crosses(later))
    else => blame(later, :crosses(earlier))
  }
}

// One of the breaklines with these ids ends at the spot.
spec fn Surface.has_end(self, ids: Set<Int>, spot: Spot) -> Bool {
  any id, path in @breaklines { ids.has(id) and path.ends().has(spot) }
}
