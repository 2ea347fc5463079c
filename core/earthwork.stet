// Measures the ground that was cut and filled, by the quicker of two ways. Pairs of triangles suit
// most surveys, and tiles suit those whose long, thin triangles cross.

import ./curve { curve_key, rank }
import ./earthwork/pairs { Finder, by_pairs }
import ./earthwork/tiles { by_tiles }
import ./mesh { Facet, Journal, Mesh, is_surveyed }

// Tiles pay once the average old triangle is crossed by this many present ones. The work that they
// may take grows with that number, up to a limit.
const min_crossings = 8
const max_crossings = 256
const crossings_per_part = 4.0

// Returns cubic millimeters, counting only where both the old triangles and the mesh have ground.
pub fn cut_and_fill(take journal: Journal, mesh: Mesh) -> (F64, F64) {
  journal.originals.sort_by_int(facet => curve_key(facet.spots[0]))
  crossings = mean_crossings(journal.originals, mesh)
  volumes = if crossings < min_crossings {
    by_pairs(journal.originals, mesh)
  } else {
    by_tiles(journal, mesh, F64(crossings) / crossings_per_part)
  }

  volumes.in_cubic_millimeters()
}

// About one spot in 64 has this rank or more. So the estimate costs little beside the measuring,
// and since a rank depends only on the spot, the same ground always gives the same sample.
const sample_rank = 2

// Estimates, from a sample, how many present triangles go through an old one without having a
// corner in it. One that hasn't changed is left out, since whether a journal has it depends on the
// order of the edits.
fn mean_crossings(before: [Facet], mesh: Mesh) -> Int {
  sample = before.filter(facet => rank(facet.spots[0]) >= sample_rank)
  var finder = Finder {}, total = 0, changed = 0
  for was in sample {
    edges = finder.triangles_over(was, mesh)
    if edges.size == 1 and mesh.facets_at(edges) == [was] { continue }
    changed += 1
    total += edges.count(edge => {
      not mesh.triangle(edge).any(vertex => {
        is_surveyed(vertex) and was.weights(mesh.spot(vertex)).all(weight => weight >= 0)
      })
    })

    if total >= max_crossings * sample.size { break }
  }

  if changed == 0 { 0 } else { min(total / changed, max_crossings) }
}
