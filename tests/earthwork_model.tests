// What cut and fill have to be, by clipping each old triangle to each new one in whole numbers. It
// calls nothing in the library.

import big { Integer }
import ../pit { Point, Replacement, Triangle }
import ./model { shuts_out, turn, xy }

// The position (x / w, y / w) is kept as [x, y, w], with w positive. The function ax + by + c is
// kept as [a, b, c], so that their dot product is its value there, times w.
type Triple { numbers: List<Integer> }

fn triple(a: i128, b: i128, c: i128) -> Triple {
  Triple { numbers: [a, b, c].map(n => Integer.from_i128(n)) }
}

fn Triple.dot(self, other: Triple) -> Integer {
  [a, b, c] = [0, 1, 2].map(i => @numbers[i].mul(other.numbers[i])) else never
  a.add(b).add(c)
}

fn mixed(p: Triple, p_weight: Integer, q: Triple, q_weight: Integer) -> Triple {
  Triple { numbers: [0, 1, 2].map(i => p.numbers[i].mul(p_weight).add(q.numbers[i].mul(q_weight))) }
}

// This function is positive on the left of the line.
fn left_of(p: Point, q: Point) -> Triple {
  triple(p.y - q.y, q.x - p.x, turn((0, 0), xy(p), xy(q)))
}

fn double_area(t: Triangle) -> Integer { Integer.from_i128(turn(xy(t.a), xy(t.b), xy(t.c))) }

// The height of the triangle's plane, times twice its area.
fn plane(t: Triangle) -> Triple {
  [a, b, c] = [t.a, t.b, t.c].map(p => Integer.from_int(p.z)) else never
  mixed(
    mixed(left_of(t.b, t.c), a, left_of(t.c, t.a), b),
    Integer.from_int(1),
    left_of(t.a, t.b),
    c,
  )
}

// Cuts away the part of a polygon where the function is negative.
fn clipped(polygon: [Triple], function: Triple) -> List<Triple> {
  var kept = List<Triple>()
  for i, p in polygon {
    q = polygon[(i + 1) % polygon.size]
    (at_p, at_q) = (function.dot(p), function.dot(q))
    if at_p.sign() >= 0 { kept.push(p) }
    if at_p.sign() * at_q.sign() < 0 { kept.push(mixed(p, at_q.abs(), q, at_p.abs())) }
  }

  kept
}

fn quotient(top: Integer, bottom: Integer) -> F64 {
  top.divide_to_float(bottom) else panic("a test's fraction fits in a float")
}

fn area_within(p: Triple, q: Triple, r: Triple) -> F64 {
  (a, b) = (q.numbers, r.numbers)
  normal = Triple {
    numbers: [(1, 2), (2, 0), (0, 1)].map(((i, j)) => a[i].mul(b[j]).sub(a[j].mul(b[i]))),
  }

  quotient(normal.dot(p), p.numbers[2].mul(a[2]).mul(b[2])) / 2.0
}

data Excess { volume: F64 = 0.0, greatest_depth: F64 = 0.0, overlap_count: Int = 0 }

// Measures the ground of the first triangles that's above the second. Only positive numbers are
// rounded and added, so no digits cancel.
fn excess(uppers: [Triangle], lowers: [Triangle]) -> Excess {
  var total = Excess {}
  for upper in uppers {
    for lower in lowers {
      if shuts_out(upper, lower) or shuts_out(lower, upper) { continue }

      depth = mixed(plane(upper), double_area(lower), plane(lower), double_area(upper).neg())
      var polygon = [upper.a, upper.b, upper.c].map(p => triple(p.x, p.y, 1))
      for limit in [
        left_of(lower.a, lower.b),
        left_of(lower.b, lower.c),
        left_of(lower.c, lower.a),
        depth,
      ] {
        polygon = clipped(polygon, limit)
      }

      scale = double_area(upper).mul(double_area(lower))
      depths = polygon.map(p => quotient(depth.dot(p), scale.mul(p.numbers[2])))
      for i in 2..polygon.size {
        mean = (depths[0] + depths[i - 1] + depths[i]) / 3.0
        total.volume += area_within(polygon[0], polygon[i - 1], polygon[i]) * mean
      }

      for each_depth in depths { total.greatest_depth = max(total.greatest_depth, each_depth) }
      total.overlap_count += 1
    }
  }

  total
}

// The triangles that aren't among the others, whichever corner each starts at.
fn without(triangles: [Triangle], others: [Triangle]) -> List<Triangle> {
  triangles.filter(t => not others.any(o => [t.a, t.b, t.c].all(p => [o.a, o.b, o.c].has(p))))
}

// This is the accuracy that README.md gives.
pub fn expect_volumes(answer: Replacement, before: [Triangle], after: [Triangle]) {
  (gone, made) = (without(before, after), without(after, before))
  (cut, fill) = (excess(gone, made), excess(made, gone))
  redrawn = F64(gone.sum(t => turn(xy(t.a), xy(t.b), xy(t.c)))) / 2.0
  block = redrawn * max(cut.greatest_depth, fill.greatest_depth)
  tolerance = block * 1e-14 + F64(cut.overlap_count) * 0.001
  expect answer.cut.is_near(cut.volume, tolerance) and answer.fill.is_near(fill.volume, tolerance)
  expect cut.volume > 0.0 or answer.cut == 0.0
  expect fill.volume > 0.0 or answer.fill == 0.0
}
