// Checks the area, points and lines of a call, as far as that can be done without the old ground.

part of pit

// The new points and lines of a replacement.
type Survey {
  heights: Map<Spot, Millimeters> = Map(),  // This includes the points of the lines.
  lines: List<Path> = [],
}

fn checked_area(corners: [Position]) -> Area fails Refusal {
  spots = List.filled_by(corners.size, i => {
    spot_at(corners[i].x, corners[i].y) else fail blame(:corner(i), :out_of_range)
  })

  Area.new(spots) catch flaw {
    fail match flaw {
      :too_few_corners => blame(:area, :too_few_corners)
      :meets_itself(index) => blame(:corner(index), :edge_meets_itself)
    }
  }
}

fn checked_survey(area: Area, points: [Point], lines: [List<Point>]) -> Survey fails Refusal {
  claim if succeeds { result.is_within(area) }
  claim if succeeds {
    every p in points { result.gives(p) }
  }

  claim if succeeds {
    every line in lines {
      every p in line { result.gives(p) }
    }
  }

  var survey = Survey {}
  for index, point in points { survey.give(area, point, :point(index)) }
  for index, line in lines { survey.give_line(area, line, index) }
  survey
}

fn Survey.give(edit self, area: Area, point: Point, item: Item) fails Refusal {
  claim if succeeds { @gives(point) and @follows(old self, area) }

  spot = spot_at(point.x, point.y) else fail blame(item, :out_of_range)
  height = Millimeters.of(point.z) else fail blame(item, :out_of_range)
  if area.zone(spot) == :outside { fail blame(item, :outside_area) }
  if @heights.put(spot, height) is some(earlier) and earlier != height {
    fail blame(item, :two_heights)
  }
}

fn Survey.give_line(edit self, area: Area, points: [Point], line: Size) fails Refusal {
  claim if succeeds {
    @follows(old self, area) and every p in points { @gives(p) }
  }

  for index, point in points {
    invariant @follows(old self, area) and every p in points[..index] { @gives(p) }

    @give(area, point, :line_point(LinePoint { line, index }))
  }

  spots = spots_of(points)
  for index in 0..spots.size - 1 {
    (from, to) = (spots[index], spots[index + 1])
    if from != to and area.has_span(:outside, from, to) {
      fail blame(:leg(LinePoint { line, index }), :outside_area)
    }
  }

  @lines.push(Path.through(spots) else fail blame(:line(line), :too_short))
}

spec fn Survey.gives(self, point: Point) -> Bool {
  spot_at(point.x, point.y) is some(spot) and @heights.get(spot) is some(z) and z == point.z
}

spec fn Survey.is_within(self, area: Area) -> Bool {
  every spot, _ in @heights { area.zone(spot) != :outside }
}

// It still gives what it gave before, and what it gives besides isn't outside the area.
spec fn Survey.follows(self, before: Survey, area: Area) -> Bool {
  (every spot, z in before.heights { @heights.get(spot) == z })
    and every spot, _ in @heights { before.heights.has(spot) or area.zone(spot) != :outside }
}
