# Notes

## Open questions
- **What is the surveyed outline?** The caller sends only points and breaklines, so the outline is
  taken to be the convex hull of the points. A bay in the edge of the survey is bridged by
  triangles, and counts toward the volume.
- **May two breaklines cross at a point that both of them list?** SPEC.md makes no exception, so
  that is refused too. They may end on each other, touch, and share a stretch. To make a four-way
  junction, send one of the lines as two halves that end there.

## Rules that always hold
1. Triangles cover the surveyed outline, with no holes and no overlaps.
2. No triangle crosses a breakline, and away from breaklines the triangles are Delaunay.
3. A breakline that would cross another is refused.
4. A call that is refused leaves the surface as it was.
5. The height at a surveyed point is exactly the height that was given.
6. The surface depends only on the points and breaklines that it has now, and not on the order of
   the edits, so last week's volume comes out the same when it is loaded again.
7. Heights, cross sections, contours and volumes all describe the same triangles.
