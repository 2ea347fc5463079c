// A trial is a surface and the model side by side, which are given the same random edits.

import random
import ../pit { Point, Position, Refusal, Surface }
import ./helpers { at, in_order, point }
import ./model { Model, is_ring, joined, lines_cross, xy }
import ./terrain { Kind, Terrain }

// A small grid has many points on one line or one circle, and a larger one has few.
pub type Width = Int where 2 <= it <= 14

pub data Trial {
  rng: random.Rng,
  width: Size,
  terrain: Terrain,
  surface: Surface,
  model: Model = Model {},
}

// The same spot always gets the same height within one call.
pub fn Trial.some_points(edit self, count: Size) -> List<Point> {
  salt = @rng.below(1000)
  List.filled_by(count, _ => {
    (x, y) = @terrain.place(@rng.below(@width), @rng.below(@width))
    (i, j) = (x.floor_mod(997), y.floor_mod(997))
    point(x, y, @terrain.heights[(i * i * 31 + j * 17 + i * j * salt + salt) % 7])
  })
}

pub fn Trial.add_points(edit self) {
  points = @some_points(@rng.between(1, 3))
  @surface.add_points(points)
  @model.add_points(points)
}

// Removes a few points in one call, or now and then all that may go. A position may come twice, and
// one call in four also has a position that may be refused.
fn Trial.remove_points(edit self) {
  free = @model.heights.keys().filter(place => not @model.is_listed(place))
  count = if @rng.chance(0.1) { free.size } else { min(@rng.between(1, 4), free.size) }
  var places = @rng.sample(free, count)
  if @rng.chance(0.2) and @rng.choice(places) is some(again) { places.push(again) }
  if @rng.chance(0.25) {
    listed = @rng.choice(@model.breaklines.values().flat_map(line => line))
    risky = if @rng.chance(0.5) and listed is some(place) { place } else { xy(@some_points(1)[0]) }
    places.insert(@rng.below(places.size + 1), risky)
  }

  positions = places.map(((x, y)) => at(x, y))
  if places.find_where(p => @model.is_listed(p) or not @model.heights.has(p)) is some(index) {
    @expect_refused_at(positions, index)
  } else {
    @surface.remove_points(positions)
    for place in places { @model.heights.swap_remove(place) }
  }
}

fn Trial.expect_refused_at(edit self, positions: [Position], index: Size) {
  place = (positions[index].x, positions[index].y)
  @surface.remove_points(positions) catch refusal {
    if refusal is :held_by_breakline(held) {
      expect held.index == index and @model.breaklines[held.breakline].has(place)
    } else {
      expect refusal == :no_such_point(index) and not @model.heights.has(place)
    }

    return
  }

  panic("a point was removed that's missing, or that a breakline lists")
}

fn Trial.add_breakline(edit self) {
  var points = @some_points(@rng.between(2, 4))
  if @rng.chance(0.2) { points.push(points[0]) }
  @offer_breakline(points)
}

pub fn Trial.offer_breakline(edit self, points: [Point]) {
  line = points.map(point => xy(point))
  if line.all(place => place == line[0]) {
    expect @surface.add_breakline(points) fails :too_short
  } else if lines_cross(line, line) {
    expect @surface.add_breakline(points) fails :crosses_itself
  } else if @model.breaklines.any((_, other) => lines_cross(line, other)) {
    @expect_crossing(points)
  } else {
    @model.accepted_count += 1
    expect @surface.add_breakline(points) == @model.accepted_count
    @model.breaklines[@model.accepted_count] = line
    @model.add_points(points)
  }
}

fn Trial.expect_crossing(edit self, points: [Point]) {
  before = @surface.triangles()
  _ = @surface.add_breakline(points) catch :crosses_breakline(id) {
    expect lines_cross(points.map(point => xy(point)), @model.breaklines[id])
    expect @surface.triangles() == before
    return
  }

  panic("a breakline that crosses another was accepted")
}

fn Trial.remove_breakline(edit self) {
  id = @rng.choice(@model.breaklines.keys()) else return
  @surface.remove_breakline(id)
  @model.breaklines.swap_remove(id)
  expect @surface.remove_breakline(id) fails :no_such_breakline(id)
}

// Now and then it's one that's gone, or that hasn't been given out.
fn Trial.some_id(edit self) -> Int {
  if @rng.chance(0.9) and @rng.choice(@model.breaklines.keys()) is some(id) { return id }
  @rng.below(@model.accepted_count + 2)
}

pub fn Trial.join_breaklines(edit self) {
  (first, second) = (@some_id(), @some_id())
  for id in [first, second] {
    line =
      @model.breaklines.get(id) else return @expect_no_join(first, second, [:no_such_breakline(id)])
    if is_ring(line) { return @expect_no_join(first, second, [:is_ring(id)]) }
  }

  (one, other) = (@model.breaklines[first], @model.breaklines[second])
  line = if first == second { one + [one[0]] } else { joined(one, other) }
  if lines_cross(line, line) { return @expect_no_join(first, second, [:crosses_itself]) }
  var rest = copy @model.breaklines
  rest.retain((id, _) => id != first and id != second)
  crossed = rest.keys().filter(id => lines_cross(line, rest[id]))
  if not crossed.is_empty() {
    return @expect_no_join(first, second, crossed.map(id => Refusal.crosses_breakline(id)))
  }

  triangles = @surface.triangles()
  @model.accepted_count += 1
  expect @surface.join_breaklines(first, second) == @model.accepted_count
  ends_met = first != second
    and [one.first(), one.last()].any(end => end == other.first() or end == other.last())
  expect not ends_met or @surface.triangles() == triangles
  rest[@model.accepted_count] = line
  @model.breaklines = rest
}

fn Trial.expect_no_join(edit self, first: Int, second: Int, reasons: [Refusal]) {
  before = @surface.triangles()
  _ = @surface.join_breaklines(first, second) catch refusal {
    expect reasons.has(refusal) and @surface.triangles() == before
    return
  }

  panic("a join was accepted that the model refuses")
}

pub fn Trial.edit_once(edit self) {
  match @rng.below(11) {
    0..=2 => @add_points()
    3..=5 => @remove_points()
    6..=8 => @add_breakline()
    9 => @join_breaklines()
    else => @remove_breakline()
  }
}

pub fn Trial.expect_agreement(self) {
  triangles = @surface.triangles()
  expect in_order(@surface.points()) == in_order(@model.points())
  expect @surface.breaklines() == @model.listing()
  @model.expect_covered_by(triangles)
  @model.expect_breaklines_kept(triangles)
  @model.expect_delaunay(triangles)
}

// Makes a surface from what the model now has, in a random order, with each point moved by `moved`.
pub fn Trial.rebuilt(edit self, moved: fn(Point) -> Point) -> Surface {
  var surface = Surface.new(), lines = @model.breaklines.values(), points = @model.points()
  @rng.shuffle(edit lines)
  @rng.shuffle(edit points)
  for line in lines {
    _ = surface.add_breakline(line.map(((x, y)) => moved(point(x, y, @model.heights[(x, y)]))))
  }

  for each_point in points { surface.add_points([moved(each_point)]) }
  surface
}

// Returns a trial that has had a random number of edits.
pub fn edited_trial(seed: Int, width: Width, kind: Kind = :tiny) -> Trial {
  var trial = new_trial(seed, width, kind)
  for _ in 0..trial.rng.below(30) { trial.edit_once() }
  trial
}

pub fn new_trial(seed: Int, width: Size, kind: Kind = :tiny) -> Trial {
  var rng = random.new(seed)
  terrain = Terrain.new(kind, width, edit rng)
  Trial { rng, width, terrain, surface: Surface.new() }
}
