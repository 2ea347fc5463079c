// Keeps the triangles of the ground that edits redraw, so that it can be compared with what it was
// without a copy of the whole mesh.

part of mesh

// A triangle of the ground, whose spots are counterclockwise.
pub data Facet { spots: [Spot; 3], heights: [Millimeters; 3] }

pub fn Facet.double_area(self) -> i128 { double_area(@spots[0], @spots[1], @spots[2]) }

// How much each corner counts toward the height at the spot. None is negative if the spot is in the
// triangle, and they add up to twice its area.
pub fn Facet.weights(self, spot: Spot) -> [i128; 3] {
  [a, b, c] = @spots
  [double_area(b, c, spot), double_area(c, a, spot), double_area(a, b, spot)]
}

// Each triangle that an edit makes has a side of one that it replaced. So a triangle is from before
// the journal just if none of its sides has been noted.
pub type Journal { noted: Set<Edge> = Set(), pub originals: List<Facet> = [] }

pub fn Mesh.open_journal(edit self) {
  claim @keeps_legs(old self)

  @journal = Journal {}
}

// Its originals are the ground as it was when it was opened, wherever that may have changed since.
pub fn Mesh.close_journal(edit self) -> Journal {
  claim @keeps_legs(old self)

  @journal.take() else panic("a journal is opened before it's closed")
}

// Returns the present ground, wherever it may have changed while the journal was open.
pub fn Mesh.facets_since(self, journal: Journal) -> List<Facet> {
  @facets_at(Set.of(journal.noted.map(edge => @least_side(edge))))
}

// Leaves out the triangles that aren't ground.
pub fn Mesh.facets_at(self, edges: Set<Edge>) -> List<Facet> {
  edges.filter_map(edge => if @is_ground(edge) { @facet(edge) } else { none })
}

// This has to come before the triangles that touch the place are redrawn, or change their heights.
inline fn Mesh.note(edit self, place: Place) {
  if @journal is not none { @note_triangles(place) }
}

fn Mesh.note_triangles(edit self, place: Place) {
  match place {
    :vertex(vertex) => {
      for spoke in @spokes_of(vertex) { @note_triangle(spoke) }
    }
    :edge(edge) => {
      @note_triangle(edge)
      @note_triangle(twin(edge))
    }
    :face(edge) => @note_triangle(edge)
  }
}

fn Mesh.note_triangle(edit self, edge: Edge) {
  sides = [edge, @next(edge), @previous(edge)]
  edit noted = (@journal else return).noted
  is_original = sides.count(side => noted.add(side)) == 3
  if is_original and @is_ground(edge) {
    facet = @facet(edge)
    if edit @journal is some(journal) { journal.originals.push(facet) }
  }
}

// The triangle of the ground on the edge's left. It starts with its shortest side, however it's
// stored. A walk along that side doesn't have to search the many edges at the hub of a fan.
pub fn Mesh.facet(self, edge: Edge) -> Facet {
  shortest = [edge, @next(edge), @previous(edge)].min_by(side => {
    (from, to) = (@spot(@origin(side)), @spot(@target(side)))
    (grid_distance(from, to), from)
  })

  [a, b, c] = @triangle(shortest else never)
  Facet { spots: [@spot(a), @spot(b), @spot(c)], heights: [@height(a), @height(b), @height(c)] }
}
