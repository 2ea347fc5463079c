# Notes

## Rules that always hold
1. Triangles cover the surveyed outline, with no holes and no overlaps.
2. No triangle crosses a breakline, and away from breaklines the triangles are Delaunay.
3. A breakline that would cross another or itself is refused, whether it crosses at a point or along
   a shared stretch. So is a join that would make one, even if the two ends already meet.
4. Whether two lines cross depends only on their courses on the map: not on which came first, which
   way each runs, where a ring starts, or what other points the surface has.
5. Every edit happens whole or not at all, so a call that is refused leaves the surface as it was.
6. The height at a surveyed point is exactly the height that was given.
7. The ground, and what a replacement does to it, depend only on the points and breaklines that the
   surface has now, and not on the order of the edits. So last week's volume comes out the same when
   it is loaded again.
8. Heights, cross sections, contours and volumes all describe the same triangles.
9. A breakline keeps its course on the map, with all of its points, until it is removed, joined or
   replaced.
10. The work of an edit depends on the triangles and lines that it meets, and not on the size of the
    surface. Judging a shared stretch takes time in proportion to its legs and points.
11. Replacing an area leaves no old point inside it, and never removes a point outside it or changes
    one's height. The only points that go from its edge are ends of the breaklines that it removes.
12. While the outline stays the same, a replacement's cut less its fill is the fall in the volume
    above a level that's below all the ground.
13. A joined line lists all the points of both lines, in order. Joining adds no point, removes none,
    and changes no height that was given. If the ends already met, no triangle changes.

## Other rules
### Points and breaklines
- One call that gives two heights at the same x and y is refused, since the surface can't hold a
  vertical wall. A point or a position that's simply repeated counts once.
- A breakline goes through any point that lies exactly on it, at that point's height, whichever came
  first. Unless a breakline lists the point, it can be removed again.
- Breakline ids count up from 1.

### Crossing
- Lines may touch, and may share a stretch, which is the whole of one unbroken run along which they
  follow the same course. It may turn corners, and they may run it in opposite directions and list
  different points on it. Each pair of lines, and each stretch, is judged by itself.
- Two lines, or two parts of one, cross along a stretch if both go on beyond both of its ends, and one
  is on the other's left at one end and on its right at the other.
- So a stretch is excused if either line ends while following it, even at one of its ends. Coming back
  later to end on the same ground is no excuse.
- A line that turns straight back counts as ending there and starting again. A ring has no end, and
  two rings that never part don't cross.
- A line that crosses both itself and another is refused for crossing itself. If it crosses several
  others, the refusal names the first that's found going along it, which may not be the nearest.

### Replacing an area
- The corners may run either way. The edge isn't inside the area, and doesn't become a breakline. A
  line that only follows it, or touches it from outside, is left alone.
- A removed line's end goes from the edge, whether it was surveyed or trimmed, unless the call gives
  that position or a breakline lists it afterwards. If another line's trim lands on it, it stays at its
  old height.
- A trimmed leg ends at the nearest position that isn't inside, of those found by rounding x and y up or
  down. It has the old ground's height there, unless it ends at an old point or a new one. The piece
  also lists the points that lay on its part of that leg, but gains none on its other legs.
- A trim refuses the call if every position around it is inside, if its piece would cross a line, or if
  two trims give two heights to a position that has no old or new point. If a piece would cross a new
  line, the refusal blames the old breakline, and names the new line too.
- A breakline grazes if it goes inside from the edge, meets the edge again, and all that way is less
  than 1 mm from one and the same side, which runs from a corner to the next. Exactly 1 mm away isn't
  grazing, even if that's only where it goes in or comes out. A ring's first point doesn't interrupt it.
- A breakline that touches the edge from inside has met it, as far as grazing goes. It leaves no piece
  there, and adds no point.
- Fresh ids go to the pieces first, by old id and then along the old line, and then to the new lines. A
  piece that starts at a ring's first point is its first, and one that runs through that point is its
  last. A piece that ends where it starts is a ring.
- A call with several faults is refused for the first in this order: the area, the new points, each new
  line by itself, grazing and rounding the trims, and then lines that cross. Old breaklines are judged
  in order of id, each for grazing and then for rounding.

### Joining
- If pairs of ends are equally near, the tie goes to the first line's last point, and then to the second
  line's first point. Only that pair is tried, even if it would cross and another wouldn't.
- The joined line runs the way that the first did, and the second is turned round if need be. If both
  pairs of ends meet, it's a ring.
- Ends that meet are listed once. Otherwise a straight leg goes between them, and a point that lies on
  it isn't listed.
- A line is closed by a leg from its last point to its first, so a straight one becomes a ring that goes
  there and back.
- An id that's missing or is a ring's refuses the join before any crossing does, and the first such id
  is named. If one of the two lines would cross the other, the joined line crosses itself.

### Queries
- Points that are all on one line make no triangles, contours or volume, but have heights and cross
  sections along that line.
- A cross section leaves out what's outside the outline, and measures distance from the start of the
  line that was asked for. Distances never go backward, but two stations that are closer than a float
  can tell may have the same one.
- For contours, ground that's exactly at the level counts as above it. So a terrace at that level has
  a contour along its lip, and a pit's floor or a lone peak at that level has none.
- Ground below the level takes nothing away from a volume.
