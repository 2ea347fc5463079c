# Notes

## Rules that always hold
1. Triangles cover the surveyed outline, with no holes and no overlaps.
2. No triangle crosses a breakline, and away from breaklines the triangles are Delaunay.
3. A breakline that would cross another or itself is refused, whether it crosses at a point or along
   a shared stretch. So is a join that would make one, even if the two ends already meet.
4. Whether two lines cross depends only on their courses on the map: not on which came first, which
   way each runs, where a ring starts, or what other points the surface has.
5. Every edit happens whole or not at all, so a call that is refused leaves the surface as it was.
6. The height at a surveyed point is exactly the height that was given.
7. The ground, and what a replacement does to it, depend only on the points and breaklines that the
   surface has now, and not on the order of the edits. So last week's volume comes out the same when
   it is loaded again.
8. Heights, cross sections, contours and volumes all describe the same triangles.
9. A breakline keeps its course on the map, with all of its points, until it is removed, joined or
   replaced.
10. The work of an edit depends on the triangles and lines that it meets, and not on the size of the
    surface. Judging a shared stretch takes time in proportion to its legs and points.
11. Replacing an area leaves no old point inside it, and never removes a point outside it or changes
    one's height. The only points that go from its edge are ends of the breaklines that it removes.
12. While the outline stays the same, a replacement's cut less its fill is the fall in the volume
    above a level that's below all the ground.
13. A joined line lists all the points of both lines, in order. Joining adds no point, removes none,
    and changes no height that was given. If the ends already met, no triangle changes.

## Other rules
### Points and breaklines
- The latest height at a position wins, on a breakline too. So a new breakline that meets a lip at
  one of its points, but 5 m lower, pulls that point of the lip down.
- One call that gives two heights at the same x and y is refused, since the surface can't hold a
  vertical wall. A point or a position that's simply repeated counts once.
- A point that lies exactly on a breakline keeps its own height, and the breakline goes through it,
  whichever came first. Unless a breakline lists it, it can be removed again.
- A breakline whose last point repeats its first is a ring.
- Breakline ids count up from 1.

### Crossing
- A line that crosses both itself and another is refused for crossing itself. If it crosses several
  others, the refusal names the first that's found going along it, which may not be the nearest.
- A stretch is excused by a line's end only if the line ends while it's following that stretch. One
  that crosses, and later comes back to end on the same ground, is still refused.

### Replacing an area
- A replacement with several faults is refused for the first in this order: the area, the new points,
  each new line by itself, grazing and rounding the trims, and then lines that cross. Old breaklines
  are judged in order of id, each for grazing and then for rounding.
- Grazing is judged against one side at a time, from a corner to the next. A line that's exactly 1 mm
  from that side anywhere, even just where it goes in or comes out, doesn't graze.
- A breakline that touches the area's edge from inside has met it, as far as grazing goes. It leaves
  no piece there, and adds no point.
- Two trims that would give one position two heights aren't refused if the call gives it one, or if it
  has an old point.
- A removed line's end stays on the edge, at its old height, if another line's trim lands on it.
- A piece that runs through a ring's first point starts where it leaves the area, so it's that ring's
  last piece. One that starts at the first point is its first.
- A piece that ends where it starts is a ring, and is judged for crossing as one.
- If a piece would cross a new line, the refusal blames the old breakline, and names the new line too.

### Joining
- Only the nearest pair of ends is tried. If that line would cross, the join is refused, even where
  another pair wouldn't.
- Where one of the two lines would cross the other, the joined line is refused for crossing itself.
- A straight line can be closed, into a ring that goes there and back.

### Queries
- Points that are all on one line make no triangles, contours or volume, but have heights and cross
  sections along that line.
- A cross section leaves out what's outside the outline, and measures distance from the start of the
  line that was asked for. Distances never go backward, but two stations that are closer than a float
  can tell may have the same one.
- For contours, ground that's exactly at the level counts as above it. So a terrace at that level has
  a contour along its lip, and a pit's floor or a lone peak at that level has none.
- Ground below the level takes nothing away from a volume.
