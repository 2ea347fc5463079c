// Cuts a breakline back to the edge of an area.

part grazing

import big { Integer }
import ./area { Area, Share }
import ./breakline { Path }
import ./geometry { Millimeters, Spot }
import ./mesh { Mesh }

// A spot of a piece, and the height of the ground at the exact place that was rounded to it.
pub data Stop { spot: Spot, height: Millimeters }

// An exact place on a breakline, with no point of the mesh between `from` and `to`, unless it's at
// one of them.
type Mark { from: Spot, to: Spot, share: Share }

// Returns the parts of a breakline of the mesh that aren't inside the area, in the order that they
// start. Returns none if one of their ends can't be rounded to a spot that isn't inside. `entering`
// has the index of each leg with a part inside.
pub fn pieces(mesh: Mesh, area: Area, path: Path, entering: Set<Size>) -> List<List<Stop>>? {
  var found = List<List<Stop>>()
  for marks in parts_left(area, course(mesh, path, entering)) {
    var stops = List<Stop>()
    for mark in marks { stops.push(try mark.rounded(mesh, area)) }
    if stops.any(stop => stop.spot != stops[0].spot) { found.push(stops) }
  }

  found
}

// The path's spots, and the points that lie on each leg that goes inside the area.
fn course(mesh: Mesh, path: Path, entering: Set<Size>) -> List<Spot> {
  var spots: List<Spot> = [path.spots[0]]
  for index in 0..path.leg_count() {
    (from, to) = path.leg(index)
    if entering.has(index) {
      _ = mesh.walk(mesh.locate(from), from, to, place => {
        if place is :vertex(vertex) { spots.push(mesh.spot(vertex)) }
      })
    }

    spots.push(to)
  }

  spots
}

// Returns each unbroken part of the line that isn't inside, and is more than one position.
fn parts_left(area: Area, spots: [Spot]) -> List<List<Mark>> {
  var parts = List<List<Mark>>(), is_in_part = false, starts_in_part = false
  for i in 1..spots.size {
    (from, to) = (spots[i - 1], spots[i])
    for j, span in area.spans(from, to) {
      is_kept = span.zone != :inside
      if i == 1 and j == 0 { starts_in_part = is_kept }
      if is_kept == is_in_part { continue }
      if is_kept { parts.push([]) }
      parts[parts.size - 1].push(Mark { from, to, share: span.start })
      is_in_part = is_kept
    }

    if is_in_part {
      parts[parts.size - 1].push(Mark { from, to, share: Share { behind: 1, ahead: 0 } })
    }
  }

  // A ring's first point doesn't split a part.
  if spots.first() == spots.last() and starts_in_part and is_in_part and parts.size > 1 {
    first = parts.remove(0)
    parts[parts.size - 1].append(first)
  }

  parts
}

// Returns the nearest spot around the mark that isn't inside, or the least of them on a tie.
fn Mark.rounded(self, mesh: Mesh, area: Area) -> Stop? {
  var choices = List<(i128, Spot)>()
  for (x, x_cost) in roundings(@share, @from.x, @to.x) {
    for (y, y_cost) in roundings(@share, @from.y, @to.y) {
      choices.push((x_cost + y_cost, Spot { x, y }))
    }
  }

  (_, spot) = try choices.filter(((_, choice)) => area.zone(choice) != :inside).min()
  Stop { spot, height: @ground_height(mesh) }
}

// Returns the whole numbers on either side of a coordinate, each with a cost. That's how much more
// its squared distance is than that of rounding down, times the share's total. The squares
// themselves wouldn't fit in an i128.
fn roundings(share: Share, from: Millimeters, to: Millimeters) -> List<(Millimeters, i128)> {
  (down, rest) = part_way(share, from, to)
  if rest == 0 { [(down, 0)] } else { [(down, 0), (down + 1, share.total() - 2 * rest)] }
}

// To the nearest millimeter, with halves upward.
fn Mark.ground_height(self, mesh: Mesh) -> Millimeters {
  (down, rest) = part_way(@share, mesh.heights[@from], mesh.heights[@to])
  if 2 * rest >= @share.total() { down + 1 } else { down }
}

// Returns the number that's this share of the way, rounded down, and the rest times the share's
// total.
fn part_way(share: Share, from: Millimeters, to: Millimeters) -> (Millimeters, i128) {
  weighted = share.ahead * from + share.behind * to
  (Int(weighted.floor_div(share.total())), weighted.floor_mod(share.total()))
}
