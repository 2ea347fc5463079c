// Measures small surveys by tiles, which only large ones would need.

import random
import ../../pit { Point, Replacement, Triangle }
import ../../tests/earthwork_model { expect_volumes }
import ../../tests/terrain { Kind, Terrain }
import ../geometry { Millimeters, Spot }

const width = 8

// The ground is level, sloping or rough, and may be far above or below another survey's.
fn survey(terrain: Terrain, count: Size, edit rng: random.Rng) -> Map<Spot, Millimeters> {
  (floor, step) = (terrain.heights[0], max((terrain.heights[6] - terrain.heights[0]) / 40, 1))
  (base, slope, roughness) = (rng.between(8, 24), rng.between(-1, 1), rng.below(3) * rng.below(4))
  var heights = Map<Spot, Millimeters>()
  for _ in 0..count {
    column = rng.below(width)
    (x, y) = terrain.place(column, rng.below(width))
    heights[Spot { x, y }] = floor + step * (base + slope * column + rng.below(roughness + 1))
  }

  heights
}

fn triangles(mesh: Mesh) -> List<Triangle> {
  mesh.triangle_edges().map(edge => {
    Facet { spots, heights } = mesh.facet(edge)
    corners = [0, 1, 2].map(i => Point { x: spots[i].x, y: spots[i].y, z: heights[i] })
    Triangle { a: corners[0], b: corners[1], c: corners[2] }
  })
}

// Replaces all but the kept points with the new ones.
fn expect_exact_volumes(take mesh: Mesh, kept: [Spot], fresh: Map<Spot, Millimeters>, effort: F64) {
  before = triangles(mesh)
  mesh.open_journal()
  mesh.remove_all(Set.of(mesh.heights.keys().filter(spot => not kept.has(spot))))
  mesh.put_all(fresh)
  changed = changed_ground(mesh.close_journal(), mesh, effort)
  (cut, fill) = Tiling { few_triangles: 0 }.measure(changed, mesh).in_cubic_millimeters()
  expect_volumes(Replacement { line_ids: [], removed: [], cut, fill }, before, triangles(mesh))
}

test "tiles give the cut and fill of exact clipping, whatever the outlines" (seed: Int) {
  set_time_limit(120s)
  var rng = random.new(seed), mesh = Mesh.new()
  terrain = Terrain.new(each(Kind.all), width, edit rng)
  mesh.put_all(survey(terrain, rng.below(14), edit rng))
  kept_share = rng.float() * F64(rng.below(2))
  kept = mesh.heights.keys().filter(_ => rng.chance(kept_share))
  fresh = survey(terrain, rng.below(14), edit rng)
  expect_exact_volumes(mesh, kept, fresh, F64(rng.between(1, 12)))
}

fn at_height(height: Millimeters, places: [(Int, Int)]) -> Map<Spot, Millimeters> {
  Map.of(places, ((x, y)) => (Spot { x, y }, height))
}

test "a sliver under a far larger triangle keeps its accuracy" {
  var mesh = Mesh.new()
  mesh.put_all(at_height(0, [(0, 0), (300_590, -559_935), (601_182, -1_119_871)]))
  cover = at_height(9000, [(-3_000_001, -2_000_000), (4_000_000, -2_100_003), (500_007, 3_000_000)])
  expect_exact_volumes(mesh, [], cover, 1.0)
}
