# Notes

## Open questions
- Should grazing be judged against several sides together? It's one side, from a corner to the next, as
  the ticket says. So an area with three or more corners along a slanting lip can still delete it, if
  the lip is inside at a middle corner. So can one whose corner is so blunt that the lip comes in
  through the next side, a millimeter or more away.
- Does a line graze if it's exactly 1 mm from the side where it goes in or comes out, and nearer
  everywhere between? It's taken not to, so it's trimmed.

## Rules that always hold
1. Triangles cover the surveyed outline, with no holes and no overlaps.
2. No triangle crosses a breakline, and away from breaklines the triangles are Delaunay.
3. A breakline that would cross another or itself is refused, whether it crosses at a point or along
   a shared stretch. So is a join that would make one, even if the two ends already meet.
4. A call that is refused leaves the surface as it was.
5. The height at a surveyed point is exactly the height that was given.
6. The surface depends only on the points and breaklines that it has now, and not on the order of
   the edits, so last week's volume comes out the same when it is loaded again.
7. Heights, cross sections, contours and volumes all describe the same triangles.
8. A breakline keeps its course on the map, with all of its points, until it is removed or joined.
9. The work of an edit depends on the triangles that it meets, and not on the size of the surface.
10. Whether two lines cross depends only on their courses on the map: not on which came first, which
    way each runs, where a ring starts, or what other points the surface has.
11. Judging a shared stretch takes time in proportion to its legs and points, so a breakline isn't
    slow to add however far it follows another.
12. Replacing an area leaves no old point inside it, and never removes a point outside it or changes
    one's height. The only points that go from its edge are ends of the breaklines that it removes.
13. While the outline stays the same, a replacement's cut less its fill is the fall in the volume
    above a level that's below all the ground.
14. A replacement happens whole or not at all. Its work depends on the triangles and lines that it
    meets, and not on the size of the surface.
15. Joining two breaklines adds no point, removes none, and changes no height that was given.
16. A joined line lists all the points of both lines, in order. If their ends already met, no
    triangle changes.
17. A join happens whole or not at all.
18. What a replacement does to the ground depends only on the points and breaklines that the surface
    has now, and not on how they came to be there.

## Other rules
- The outline is the convex hull of the points. A bay in the edge of the survey is bridged by
  triangles and counts toward the volume, even if a ring of breakline goes around the survey.
- Crossing at a point that both lines list is refused. To make a four-way junction, send one of the
  lines as two halves that end there.
- The latest height at a position wins, on a breakline too. So a new breakline that meets a lip at
  one of its points, but 5 m lower, pulls that point of the lip down.
- A leg has no limit on its length. The three slow shapes under Speed in README.md are acceptable as
  it gives them.
- A breakline whose last point repeats its first is a ring.
- A line that crosses both itself and another is refused for crossing itself. If it crosses several
  others, the refusal names the first that's found going along it.
- A stretch is excused by a line's end only if the line ends while it's following that stretch. One
  that crosses, and later comes back to end on the same ground, is still refused.
- One call that gives two heights at the same x and y is refused, since the surface can't hold a
  vertical wall. A point or a position that's simply repeated counts once.
- A point that lies exactly on a breakline keeps its own height, and the breakline goes through it,
  whichever came first. Unless a breakline lists it, it can be removed again.
- New points don't displace old ones nearby. Ground that was dug away is cleared by replacing its
  area, or by removing its points and breaklines.
- An old point on a replaced area's edge takes the height of a new point that's given there.
- A removed line's end stays on the edge, at its old height, if another line's trim lands on it.
- A new point's height also wins where a trim is rounded to. So two trims that would give that position
  two heights aren't refused if the call gives it one, or if it has an old point.
- A breakline that touches the area's edge from inside leaves no piece there, and adds no point.
- A piece that runs through a ring's first point starts where it leaves the area, so it's that ring's
  last piece. One that starts at the first point is its first.
- A piece that ends where it starts is a ring, and is judged for crossing as one.
- Only a leg that's trimmed gains listed points. A piece's other legs list what they did before.
- A replacement with several faults is refused for the first in this order: the area, the new points,
  each new line by itself, grazing and rounding the trims, and then lines that cross. Old breaklines
  are judged in order of id, each for grazing and then for rounding.
- A line that only touches the edge from inside has met it, as far as grazing goes.
- If a piece would cross a new line, the refusal blames the old breakline, and names the new line too.
- Only the nearest pair of ends is tried for a join. If that line would cross, the join is refused,
  even where another pair wouldn't.
- A join's ids are judged before its crossings. Where one of its two lines would cross the other, the
  joined line is refused for crossing itself.
- A straight line can be closed, into a ring that goes there and back.
- Breakline ids count up from 1 and aren't reused.
- Points that are all on one line make no triangles, contours or volume, but have heights and cross
  sections along that line.
- A cross section leaves out what's outside the outline, and measures distance from the start of the
  line that was asked for. Distances never go backward, but two stations that are closer than a float
  can tell may have the same one.
- For contours, ground that's exactly at the level counts as above it. So a terrace at that level has
  a contour along its lip, and a pit's floor or a lone peak at that level has none.
- Ground below the level takes nothing away from a volume.
