// Finds a breakline that goes inside an area by so little that whole millimeters can't tell whether
// it was meant to.

part of trim

// A straight part of a line that's all inside the area, except that either end may be on the edge.
type Run { start: Mark, end: Mark, starts_on_edge: Bool, ends_on_edge: Bool }

// Whether the path goes inside from the edge and meets the edge again, and all that way is less
// than a millimeter from one side. `entering` has the index of each leg with a part inside.
pub fn grazes(area: Area, path: Path, entering: Set<Size>) -> Bool {
  var runs = List<Run>()
  for index in 0..path.leg_count() {
    (from, to) = path.leg(index)
    if entering.has(index) { runs.append(runs_inside(area, from, to)) }
  }

  // A ring's first point doesn't interrupt it.
  if path.is_ring() and runs.find_where(run => run.starts_on_edge) is some(first) {
    runs = runs[first..] + runs[..first]
  }

  // A run is near a side all the way if both of its ends are.
  var sides = List<(Spot, Spot)>()
  for run in runs {
    if run.starts_on_edge { sides = run.start.sides_near(area) }
    sides.retain(((a, b)) => run.end.is_near(a, b))
    if run.ends_on_edge and not sides.is_empty() { return true }
  }

  false
}

fn runs_inside(area: Area, from: Spot, to: Spot) -> List<Run> {
  spans = area.spans_between_meetings(from, to)
  var runs = List<Run>()
  for i, span in spans {
    if span.zone != :inside { continue }
    runs.push(Run {
      start: Mark { from, to, share: span.start },
      end: Mark { from, to, share: spans.get(i + 1)?.start else Share { behind: 1, ahead: 0 } },
      starts_on_edge: i > 0 or area.zone(from) == :edge,
      ends_on_edge: i + 1 < spans.size or area.zone(to) == :edge,
    })
  }

  runs
}

fn Mark.sides_near(self, area: Area) -> List<(Spot, Spot)> {
  ((x, _), (y, _)) = (part_way(@share, @from.x, @to.x), part_way(@share, @from.y, @to.y))
  area.sides_around(Spot { x, y }, 2).filter(((a, b)) => @is_near(a, b))
}

// Whether it's less than a millimeter from some place between the two spots.
fn Mark.is_near(self, a: Spot, b: Spot) -> Bool {
  (side, from_a, from_b) = (offset_of(b.x - a.x, b.y - a.y), @offset_from(a), @offset_from(b))
  millimeter_squared = Integer.from_i128(@share.total()).pow(2)
  if from_a.dot(side).sign() <= 0 { return from_a.dot(from_a).compare(millimeter_squared) < 0 }
  if from_b.dot(side).sign() >= 0 { return from_b.dot(from_b).compare(millimeter_squared) < 0 }

  across = from_a.dot(offset_of(a.y - b.y, b.x - a.x))
  across.pow(2).compare(millimeter_squared.mul(side.dot(side))) < 0
}

// It's multiplied by the share's total, which makes it whole.
fn Mark.offset_from(self, spot: Spot) -> Offset {
  offset_of(
    @share.ahead * (@from.x - spot.x) + @share.behind * (@to.x - spot.x),
    @share.ahead * (@from.y - spot.y) + @share.behind * (@to.y - spot.y),
  )
}

// The products of these wouldn't fit in an i128.
type Offset { east: Integer, north: Integer }

fn offset_of(east: i128, north: i128) -> Offset {
  Offset { east: Integer.from_i128(east), north: Integer.from_i128(north) }
}

fn Offset.dot(self, other: Offset) -> Integer { @east.mul(other.east).add(@north.mul(other.north)) }
