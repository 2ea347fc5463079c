// An editable ground surface, made of survey points and breaklines. Every length is in millimeters.

part replacement, replacement/survey, replacement/planning, replacement/faults, core/proofs/surface

import ./core/area { Area }
import ./core/breakline { Path, legs_cross }
import ./core/contours { Contour, trace_levels }
import ./core/earthwork { cut_and_fill }
import ./core/geometry { Millimeters, Site, Spot }
import ./core/height { height_in }
import ./core/hull
import ./core/mesh { Edge, Leg, Mesh, Place, Vertex }
import ./core/proofs/plane { Probe, Shape }
import ./core/section { Station }
import ./core/trim
import ./core/volume

// No coordinate, height or level may be further from zero than this, which is 100,000 km.
export const max_millimeters = geometry.max_millimeters

// A place on the map.
pub data Position { x: Int, y: Int }

// A surveyed point, whose height is z.
pub data Point { x: Int, y: Int, z: Int }

// Its corners are counterclockwise, when x is east and y is north.
pub data Triangle { a: Point, b: Point, c: Point }

// A breakline's listed points, at their present heights. A ring's last point repeats its first.
pub data Breakline { id: Int, points: List<Point> }

// The point at position `index` is one that this breakline was given.
pub data HeldPoint { index: Size, breakline: Int }

// Why a call was refused. A refused call changes nothing.
pub type Refusal =
  // The item at this index has a number beyond `max_millimeters`. If the call takes no list, the
  // index counts its arguments.
  | out_of_range(Size)
  // The point at this index is straight above or below an earlier one in the same call.
  | two_heights(Size)
  // The surface has no point at the position with this index.
  | no_such_point(Size)
  // A breakline's own point can't be removed until the breakline has been.
  | held_by_breakline(HeldPoint)
  // A breakline needs two different points.
  | too_short
  // It would cross the breakline with this id.
  | crosses_breakline(Int)
  | crosses_itself
  // The surface has no breakline with this id.
  | no_such_breakline(Int)
  // Every refusal of `replace_area` is one of these.
  | cannot_replace(Fault)
  // The breakline with this id is a ring, so it has no ends to join.
  | is_ring(Int)

Refusal is Shown {
  fn text(self) -> Text {
    match self {
      :out_of_range(index) => "item {index} has a number beyond {max_millimeters} mm"
      :two_heights(index) => "point {index} is straight above or below an earlier one"
      :no_such_point(index) => "there is no point at position {index}"
      :held_by_breakline(held) => "point {held.index} belongs to breakline {held.breakline}"
      :too_short => "a breakline needs two different points"
      :crosses_breakline(id) => "the breakline would cross breakline {id}"
      :crosses_itself => "the breakline would cross itself"
      :no_such_breakline(id) => "there is no breakline {id}"
      :cannot_replace(fault) => fault.text()
      :is_ring(id) => "breakline {id} is a ring, which has no ends"
    }
  }
}

// Says in words why a call was refused.
export fn explain(refusal: Refusal) -> Text { refusal.text() }

// A triangulated surface, whose outline is the convex hull of its points.
pub type Surface { mesh: Mesh, breaklines: Map<Int, Path> = Map(), last_id: Int = 0 }
  // Its triangles fit together, and each edge is Delaunay or fixed.
  claim @mesh.is_sound() and @mesh.is_settled()

  // Edges of the mesh run along each breakline, from end to end.
  claim every id, path in @breaklines { has_legs(@mesh, id, path, path.spots.size - 1) }

  // No breakline crosses an earlier one, or has lost one of its points.
  claim every id, path in @breaklines {
    every earlier, other in @breaklines { earlier >= id or not path.crosses(other) }
  }
  claim every _, path in @breaklines {
    every spot in path.spots { @mesh.heights.has(spot) }
  }

  // An id that's been given out is never above `last_id`, which only grows, so none is used twice.
  claim @last_id >= 0 and every id, _ in @breaklines { 1 <= id <= @last_id }
  claim every method { @last_id >= old @last_id }

export fn Surface.new() -> Surface {
  claim result.mesh.heights.is_empty() and result.breaklines.is_empty()

  Surface { mesh: Mesh.new() }
}

// Adds points. One that has the x and y of a point in the surface gives that point a new height.
export fn Surface.add_points(edit self, points: [Point]) fails Refusal {
  claim succeeds == are_acceptable(points)
  claim if fails { identical(self, old self) }
  claim if succeeds { @has_gained(points, old self) }
  claim identical(@breaklines, old @breaklines)

  @mesh.put_all(heights_of(points))
}

// Removes the points at these positions. The outline shrinks if they were on it.
export fn Surface.remove_points(edit self, positions: [Position]) fails Refusal {
  claim succeeds == every p in positions { (old self).can_remove(p) }
  claim if fails { identical(self, old self) }
  claim if succeeds {
    every spot: Spot {
      @mesh.heights.get(spot)
        == if any p in positions { p.x == spot.x and p.y == spot.y } {
          none
        } else {
          (old self).mesh.heights.get(spot)
        }
    }
  }

  claim identical(@breaklines, old @breaklines)

  var spots = Set<Spot>()
  for index, position in positions {
    spot = spot_at(position.x, position.y) else fail :out_of_range(index)
    vertex = @mesh.vertex_at(spot) else fail :no_such_point(index)
    if @holder_of(vertex, spot) is some(id) {
      fail :held_by_breakline(HeldPoint { index, breakline: id })
    }

    spots.add(spot)
  }

  @mesh.remove_all(spots)
}

// Adds a breakline through these points, and returns its id, which is never used again. The points
// are added as by `add_points`. To make a ring, repeat the first one at the end.
//
// It's refused if it would cross another breakline or itself, even at a surveyed point, or by
// running along it and leaving on the other side. It may end on another, touch it, or run along it
// and leave by the side that it came from.
export fn Surface.add_breakline(edit self, points: [Point]) -> Int fails Refusal {
  claim succeeds
    == (are_acceptable(points)
      and Path.through(spots_of(points)) is some(path)
      and (old self).has_room_for(path))
  claim if fails :crosses_breakline(id) {
    Path.through(spots_of(points)) is some(path)
      and @breaklines.get(id) is some(other)
      and path.crosses(other)
  }

  claim if fails { identical(self, old self) }
  claim if succeeds { @has_gained(points, old self) }
  claim if succeeds { result == old @last_id + 1 and @last_id == result }
  claim if succeeds {
    @breaklines.get(result) is some(path) and path.spots == spots_of(points).deduped()
  }

  claim if succeeds {
    not (old @breaklines).has(result) and @has_other_breaklines_of(old self, result)
  }

  heights = heights_of(points)
  path = Path.through(spots_of(points)) else fail :too_short
  if path.crosses_itself() { fail :crosses_itself }
  if @breakline_crossed_by(path) is some(id) { fail :crosses_breakline(id) }

  @last_id += 1
  @mesh.put_all(heights)
  fix_legs(edit @mesh, @last_id, path)
  @breaklines[@last_id] = path
  @last_id
}

// Removes a breakline. Its points stay, as ordinary survey points.
export fn Surface.remove_breakline(edit self, id: Int) fails Refusal {
  claim succeeds == (old @breaklines).has(id)
  claim if fails { identical(self, old self) }
  claim identical(@mesh.heights, old @mesh.heights)
  claim not @breaklines.has(id) and @has_other_breaklines_of(old self, id)

  path = @breaklines.swap_remove(id) else fail :no_such_breakline(id)
  release_legs(edit @mesh, id, path)
}

// Joins two breaklines at their nearest ends, with a straight leg if those don't meet, and returns
// the joined line's id. It runs the way that the first did, and the old ids are gone. The same id
// twice closes that line into a ring.
//
// Like any breakline, it's refused if it would cross another or itself. That can happen even where
// the ends meet, since the line no longer ends there.
export fn Surface.join_breaklines(edit self, first: Int, second: Int) -> Int fails Refusal {
  spec before = old self
  claim if fails { identical(self, before) }
  claim identical(@mesh.heights, before.mesh.heights)
  claim if succeeds { result == before.last_id + 1 and @last_id == result }
  claim if succeeds {
    @breaklines.get(result) is some(path) and before.is_join(first, second, path)
  }

  claim if succeeds {
    every id: Int {
      id == result
        or @breaklines.get(id)
          == if id == first or id == second { none } else { before.breaklines.get(id) }
    }
  }

  // The first id at fault is named. Otherwise it's refused just if the joined line would cross.
  spec flaw = before.flaw_of(first) else before.flaw_of(second)
  claim if flaw is some(reason) { fails reason }
  claim if flaw is none {
    any path: Path {
      before.is_join(first, second, path)
        and succeeds
          == (not path.has_crossing() and every id, line in before.breaklines {
            id == first or id == second or not path.crosses(line)
          })
    }
  }

  (one, other) = (@open_path(first), @open_path(second))
  path = if first == second { one.closed() } else { one.joined(other) }
  prove before.is_join(first, second, path)
  ids = Set.of([first, second])
  if path.crosses_itself() { fail :crosses_itself }
  if @breakline_crossed_by(path, ids) is some(id) { fail :crosses_breakline(id) }

  // The new legs are fixed before the old are released, so only a gap's triangles are redrawn.
  @last_id += 1
  fix_legs(edit @mesh, @last_id, path)
  spec fixed = @mesh
  release_legs(edit @mesh, first, one)
  if second != first { release_legs(edit @mesh, second, other) }
  prove every leg: Leg {
    leg.breakline == first or leg.breakline == second or @mesh.keeps_leg(fixed, leg)
  }

  prove has_legs(@mesh, @last_id, path, path.spots.size - 1)
  prove every id, line in before.breaklines {
    id == first or id == second or has_legs(@mesh, id, line, line.spots.size - 1)
  }

  @breaklines.swap_remove(first)
  @breaklines.swap_remove(second)
  prove every id, line in @breaklines { before.breaklines.get(id) == line and not ids.has(id) }
  prove every id, line in @breaklines { id < @last_id and not path.crosses(line) }
  @breaklines[@last_id] = path
  @last_id
}

// Returns the height of the ground, or none outside the outline.
export fn Surface.height_at(self, position: Position) -> F64? {
  claim if @given_height(position.x, position.y) is some(z) { identical(result, some(F64(z))) }

  spot = try spot_at(position.x, position.y)
  if @mesh.heights.get(spot) is some(given) { return F64(given) }
  height_in(@mesh, @mesh.locate(spot), spot)
}

// Returns the profile of the ground along a line, in order. It has a station wherever the line
// crosses an edge or passes a point, and at its ends, and the ground is straight between them.
// What's outside the outline is left out.
export fn Surface.cross_section(self, from: Position, to: Position) -> List<Station> fails Refusal {
  start = spot_at(from.x, from.y) else fail :out_of_range(0)
  end = spot_at(to.x, to.y) else fail :out_of_range(1)
  section.stations(@mesh, start, end)
}

// Returns the contours at these levels, lowest first. Ground that's exactly at a level counts as
// above it, so a terrace at that level has its contour along its lip.
export fn Surface.contours(self, levels: [Int]) -> List<Contour> fails Refusal {
  checked =
    List.filled_by(levels.size, i => Millimeters.of(levels[i]) else fail Refusal.out_of_range(i))
  trace_levels(@mesh, checked)
}

// Returns the volume of the ground that's above a level, in cubic millimeters. Ground below the
// level takes nothing away. A bay in the survey's edge is inside the outline, so it's counted too.
export fn Surface.volume_above(self, level: Int) -> F64 fails Refusal {
  volume.total_above(@mesh, Millimeters.of(level) else fail :out_of_range(0))
}

// Returns every point, including those of breaklines, in no particular order.
export fn Surface.points(self) -> List<Point> {
  claim result.size == @mesh.heights.size
  claim every point in result { @has_point(point) }
  claim every spot, z in @mesh.heights { result.has(Point { x: spot.x, y: spot.y, z }) }

  @mesh.heights.map((spot, height) => Point { x: spot.x, y: spot.y, z: height })
}

// Returns every breakline, in order of id. A point that only lies on one isn't listed.
export fn Surface.breaklines(self) -> List<Breakline> {
  claim result.size == @breaklines.size
  claim every i in 1..result.size { result[i - 1].id < result[i].id }
  claim every line in result {
    @breaklines.get(line.id) is some(path)
      and line.points.size == path.spots.size
      and every i, p in line.points {
        p.x == path.spots[i].x and p.y == path.spots[i].y and @has_point(p)
      }
  }

  @breaklines.keys().sorted().map(id => Breakline { id, points: @points_of(@breaklines[id]) })
}

// Returns every triangle, in no particular order. There are none while the points are on one line.
export fn Surface.triangles(self) -> List<Triangle> {
  claim every t in result { @has_point(t.a) and @has_point(t.b) and @has_point(t.c) }
  claim every t in result { t.shape().is_counterclockwise() }

  // They cover the outline with no holes or overlaps, and none has a breakline going through it.
  claim every q: Probe {
    if @mesh.outlines(q) {
      any t in result { t.shape().encloses(q) }
    }
  }

  claim every j in 0..result.size {
    every i in 0..j { are_apart(result[i].shape(), result[j].shape()) }
  }

  claim every t in result {
    every _, path in @breaklines { path.misses(t.shape()) }
  }

  edges = @mesh.triangle_edges()
  triangles = edges.map(edge => @triangle(edge))
  proof triangles_are_right(self, edges, triangles)
  triangles
}

fn Surface.triangle(self, edge: Edge) -> Triangle {
  claim @has_point(result.a) and @has_point(result.b) and @has_point(result.c)
  claim result.shape() == @mesh.shape(edge)

  [a, b, c] = @mesh.triangle(edge)
  Triangle { a: @point(a), b: @point(b), c: @point(c) }
}

// Returns a breakline that was given this point, and doesn't just pass through it.
fn Surface.holder_of(self, vertex: Vertex, spot: Spot, ignored: Set<Int> = Set()) -> Int? {
  proved require @mesh.has_vertex(vertex, spot)
  claim if result is some(id) { @breaklines.get(id) is some(path) and path.spots.has(spot) }
  claim if result is none {
    every id, path in @breaklines { ignored.has(id) or not path.spots.has(spot) }
  }

  legs = @mesh.legs_at(:vertex(vertex))
  proof listed_legs_are_found(self, vertex, spot, legs)
  for leg in legs {
    if ignored.has(leg.breakline) { continue }
    (from, to) = @breaklines[leg.breakline].leg(leg.index)
    if spot == from or spot == to { return leg.breakline }
  }

  none
}

fn Surface.open_path(self, id: Int) -> Path fails Refusal {
  path = @breaklines.get(id) else fail :no_such_breakline(id)
  if path.is_ring() { fail :is_ring(id) }
  path
}

fn Surface.breakline_crossed_by(self, path: Path, ignored: Set<Int> = Set()) -> Int? {
  claim if result is some(id) {
    not ignored.has(id) and @breaklines.get(id) is some(other) and path.crosses(other)
  }

  claim if result is none {
    every id, other in @breaklines { ignored.has(id) or not path.crosses(other) }
  }

  // Each leg goes on from the last. The path's points may not be in the mesh yet, and to locate one
  // afresh could mean crossing thousands of thin triangles.
  var place = @mesh.locate(path.spots[0])
  for index in 0..path.leg_count() {
    if @breakline_crossed_at(path, index, edit place, ignored) is some(id) { return id }
  }

  none
}

// Returns a breakline that one leg of the path crosses. It moves `place` along that leg.
fn Surface.breakline_crossed_at(
  self,
  path: Path,
  index: Size,
  edit place: Place,
  ignored: Set<Int>,
) -> Int? {
  proved require index < path.leg_count(), @mesh.has_place(place, path.spots[index])
  claim @mesh.has_place(place, path.spots[index + 1])
  claim if result is some(id) {
    not ignored.has(id) and @breaklines.get(id) is some(other) and path.crosses(other)
  }

  claim if result is none {
    every id, other in @breaklines {
      ignored.has(id)
        or every j in 0..other.spots.size - 1 { not breakline.cross_at(path, index, other, j) }
    }
  }

  (from, to) = path.leg(index)

  // The mesh lists a leg at each point on it, and judging one can mean following a long stretch.
  legs = Set.of(@mesh.legs_meeting(edit place, from, to)).keys()

  // Legs that cross have a position in common, so the mesh has found each one that this crosses.
  prove every id, other in @breaklines {
    every j in 0..other.spots.size - 1 {
      if breakline.cross_at(path, index, other, j) { legs.has(Leg { breakline: id, index: j }) }
    }
  }

  for leg in legs {
    if ignored.has(leg.breakline) { continue }
    if legs_cross(path, index, @breaklines[leg.breakline], leg.index) { return leg.breakline }
  }

  none
}

fn Surface.points_of(self, path: Path) -> List<Point> {
  path.spots.map(spot => Point { x: spot.x, y: spot.y, z: @mesh.heights[spot] })
}

fn Surface.point(self, vertex: Vertex) -> Point {
  spot = @mesh.spot(vertex)
  Point { x: spot.x, y: spot.y, z: @mesh.height(vertex) }
}

fn fix_legs(edit mesh: Mesh, id: Int, path: Path) {
  proved require mesh.is_sound(), mesh.is_settled()
  claim mesh.is_sound() and mesh.is_settled() and mesh.keeps_legs(old mesh)
  claim has_legs(mesh, id, path, path.spots.size - 1)

  for index in 0..path.leg_count() {
    (from, to) = path.leg(index)
    mesh.fix(from, to, [Leg { breakline: id, index }])
  }
}

fn release_legs(edit mesh: Mesh, id: Int, path: Path) {
  proved require mesh.is_sound(), mesh.is_settled()
  claim mesh.is_sound() and mesh.is_settled()
  claim every leg: Leg { leg.breakline == id or mesh.keeps_leg(old mesh, leg) }

  for index in 0..path.leg_count() {
    (from, to) = path.leg(index)
    mesh.release(from, to, Leg { breakline: id, index })
  }
}

fn spot_at(x: Int, y: Int) -> Spot? {
  claim (result is not none) == (x.abs() <= max_millimeters and y.abs() <= max_millimeters)
  claim if result is some(spot) { spot.x == x and spot.y == y }

  Spot { x: try Millimeters.of(x), y: try Millimeters.of(y) }
}

fn spots_of(points: [Point]) -> List<Spot> {
  claim result.size == points.size
  claim every i, point in points { result[i].x == point.x and result[i].y == point.y }

  points.map(point => Spot { x: point.x, y: point.y })
}

// Checks the points of one call.
fn heights_of(points: [Point]) -> Map<Spot, Millimeters> fails Refusal {
  claim succeeds == are_acceptable(points)
  claim if succeeds {
    every point in points {
      spot_at(point.x, point.y) is some(spot) and result.get(spot) is some(z) and z == point.z
    }
  }

  claim if succeeds {
    every spot, _ in result {
      any p in points { p.x == spot.x and p.y == spot.y }
    }
  }

  var heights = Map<Spot, Millimeters>()
  for index, point in points {
    invariant every p in points[..index] {
      spot_at(p.x, p.y) is some(s) and heights.get(s) is some(z) and z == p.z
    }

    invariant every s, z in heights {
      any p in points[..index] { p.x == s.x and p.y == s.y and p.z == z }
    }

    spot = spot_at(point.x, point.y) else fail :out_of_range(index)
    height = Millimeters.of(point.z) else fail :out_of_range(index)
    if heights.put(spot, height) is some(earlier) and earlier != height { fail :two_heights(index) }
  }

  heights
}

// Every number is in range, and no two points are straight above each other.
spec fn are_acceptable(points: [Point]) -> Bool {
  every p in points {
    p.x.abs() <= max_millimeters
      and p.y.abs() <= max_millimeters
      and p.z.abs() <= max_millimeters
      and every q in points {
        if p.x == q.x and p.y == q.y { p.z == q.z }
      }
  }
}

// The height that was last given at a position, if it has a point.
spec fn Surface.given_height(self, x: Int, y: Int) -> Millimeters? {
  @mesh.heights.get(try spot_at(x, y))
}

spec fn Surface.has_point(self, point: Point) -> Bool {
  @given_height(point.x, point.y) is some(z) and z == point.z
}

// It has these points at their heights, and is otherwise made of the points that it had before.
spec fn Surface.has_gained(self, points: [Point], before: Surface) -> Bool {
  (every p in points { @has_point(p) }) and every spot: Spot {
    @mesh.heights.get(spot) == before.mesh.heights.get(spot)
      or any p in points { p.x == spot.x and p.y == spot.y }
  }
}

// Apart from the one with this id, it has just the breaklines that it had before.
spec fn Surface.has_other_breaklines_of(self, before: Surface, id: Int) -> Bool {
  every other: Int {
    other == id or @breaklines.get(other) == before.breaklines.get(other)
  }
}

// The mesh has edges along the first few legs of the breakline.
spec fn has_legs(mesh: Mesh, id: Int, path: Path, count: Int) -> Bool {
  every index in 0..min(count, path.spots.size - 1) {
    mesh.has_leg(Leg { breakline: id, index }, path.spots[index], path.spots[index + 1])
  }
}

// Some breakline was given this spot.
spec fn Surface.lists(self, spot: Spot) -> Bool {
  any _, path in @breaklines { path.spots.has(spot) }
}

spec fn Surface.can_remove(self, position: Position) -> Bool {
  spot_at(position.x, position.y) is some(spot) and @mesh.heights.has(spot) and not @lists(spot)
}

// The path crosses neither itself nor any breakline.
spec fn Surface.has_room_for(self, path: Path) -> Bool {
  not path.has_crossing() and every _, other in @breaklines { not path.crosses(other) }
}

// Why the breakline with this id can't be joined to anything.
spec fn Surface.flaw_of(self, id: Int) -> Refusal? {
  path = @breaklines.get(id) else return :no_such_breakline(id)
  if path.spots.first() == path.spots.last() { :is_ring(id) } else { none }
}

// The path is what these two breaklines make when they're joined.
spec fn Surface.is_join(self, first: Int, second: Int, path: Path) -> Bool {
  @breaklines.get(first) is some(one)
    and @breaklines.get(second) is some(other)
    and path.spots
      == if first == second {
        one.spots + [one.spots[0]]
      } else {
        breakline.join_of(one.spots, other.spots)
      }
}

spec fn site_of(point: Point) -> Site { :at(spot_at(point.x, point.y) else Spot { x: 0, y: 0 }) }

spec fn Triangle.shape(self) -> Shape { Shape { a: site_of(@a), b: site_of(@b), c: site_of(@c) } }

spec fn are_apart(one: Shape, other: Shape) -> Bool {
  every q: Probe { not one.encloses(q) or not other.encloses(q) }
}
