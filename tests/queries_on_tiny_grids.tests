// Compares each query with a model in floats, on edited surfaces that are a few millimeters across.
// They are small enough to try every position and every level.

import ../core/contours { ContourPoint }
import ../core/section { Station }
import ./helpers { at, is_close }
import ./model { Mark, Xy, contour_pieces, distance, height_near }
import ./trial { Width, edited_trial }

fn are_close(first: F64?, second: F64?) -> Bool {
  if first is some(a) and second is some(b) { is_close(a, b) } else { first == second }
}

test "heights lie on the triangles, and there are none outside them" (seed: Int, width: Width) {
  set_time_limit(120s)
  trial = edited_trial(seed, width)
  triangles = trial.surface.triangles()
  for x in -1..=width {
    for y in -1..=width {
      found = trial.surface.height_at(at(x, y))
      expected = trial.model.height_at(triangles, (x, y))
      expect are_close(found, expected)
    }
  }

  for (x, y), z in trial.model.heights { expect trial.surface.height_at(at(x, y)) == F64(z) }
}

test "a cross section follows the ground wherever the line is over it" (seed: Int, width: Width) {
  set_time_limit(120s)
  var trial = edited_trial(seed, width)
  triangles = trial.surface.triangles()
  if triangles.is_empty() { return }

  for _ in 0..10 {
    (x, y) = (trial.rng.between(-1, width), trial.rng.between(-1, width))
    (end_x, end_y) = (trial.rng.between(-1, width), trial.rng.between(-1, width))
    if (x, y) == (end_x, end_y) { continue }
    length = distance((x, y), (end_x, end_y))
    (east, north) = (F64(end_x - x) / length, F64(end_y - y) / length)
    stations = trial.surface.cross_section(at(x, y), at(end_x, end_y))
    for i, station in stations {
      expect i == 0 or stations[i - 1].distance < station.distance
      expect is_close(station.x, F64(x) + east * station.distance)
      expect is_close(station.y, F64(y) + north * station.distance)
      expect height_near(triangles, station.x, station.y) is some(z) and is_close(z, station.z)
    }

    for step in 0..=40 {
      along = length * F64(step) / 40.0
      expected = height_near(triangles, F64(x) + east * along, F64(y) + north * along)
      expect are_close(profile_height(stations, along), expected)
    }
  }
}

fn profile_height(stations: [Station], along: F64) -> F64? {
  if stations.first_where(s => is_close(s.distance, along)) is some(station) { return station.z }
  i = try stations.find_where(s => s.distance > along)
  (a, b) = (try stations.get(i - 1), stations[i])
  a.z + (b.z - a.z) * (along - a.distance) / (b.distance - a.distance)
}

test "contours are the whole edge of the lower ground, joined up" (seed: Int, width: Width) {
  set_time_limit(120s)
  var trial = edited_trial(seed, width)
  levels = List.filled_by(9, i => i - 1)
  contours = trial.surface.contours(levels)
  expect trial.rebuilt(p => p).contours(levels) == contours

  (triangles, outline) = (trial.surface.triangles(), trial.model.outline())
  for level in levels {
    var pieces = contour_pieces(triangles, level)
    for contour in contours.filter(contour => contour.level == level) {
      points = contour.points
      for i in 1..points.size {
        found = pieces.find_where(((p, q)) => is_at(points[i - 1], p) and is_at(points[i], q))
        pieces.remove(found else panic("a contour has a piece that the model doesn't"))
      }

      (first, last) = (points[0], points[points.size - 1])
      expect first == last or (is_on_outline(outline, first) and is_on_outline(outline, last))
    }

    expect pieces.is_empty()
  }
}

fn is_at(point: ContourPoint, mark: Mark) -> Bool {
  is_close(point.x, mark.x) and is_close(point.y, mark.y)
}

fn is_on_outline(outline: [(Xy, Xy)], point: ContourPoint) -> Bool {
  outline.any(((a, b)) => {
    is_close(F64(b.0 - a.0) * (point.y - F64(a.1)), F64(b.1 - a.1) * (point.x - F64(a.0)))
  })
}

test "a volume is that of the triangles, to a thousandth for each" (seed: Int, width: Width) {
  set_time_limit(120s)
  var trial = edited_trial(seed, width)
  (triangles, rebuilt) = (trial.surface.triangles(), trial.rebuilt(p => p))
  for level in -1..=7 {
    found = trial.surface.volume_above(level)
    expect (found - model.volume_above(triangles, level)).abs() <= 0.001 * F64(triangles.size)
    expect rebuilt.volume_above(level) == found
  }
}
