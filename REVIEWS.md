# Reviews

## 2027-01-07, of ce93de6
No wrong answer, lost data or panic was found. One kind of input is far too slow.

### Bugs
**1. Replacing a survey of profile lines with lines that run the other way takes minutes.**
- **Input:** A square kilometer is surveyed along straight east-west lines, 20 m apart, with a point
  every 100 mm: (100 i, 20000 k, 0) for i from 0 to 10,000 and k from 0 to 50, or 510,051 points.
  Call `replace_area` with the corners (-1000, -1000), (1001000, -1000), (1001000, 1001000),
  (-1000, 1001000), no breaklines, and the same survey run north-south and 5 m lower:
  (20000 k, 100 i, -5000).
- **Right answer:** A cut of 5,000,000 m3 and no fill, in seconds. README.md gives 16 s for replacing
  twice as many points, and this is neither of the two slow shapes that it lists and NOTES.md accepts.
- **What it did:** It gave that cut and fill after 261 s. With the new lines running east-west, the
  same call took 3.4 s. Removing the old points, adding the north-south ones and subtracting two
  volumes took 3.1 s.
- **How far it reaches:** A point every 200 mm took 77 s, so the time grows with about the square of
  the points on a line. It's worst on exactly straight lines, such as sections that another program
  exported. With every point moved by up to 20 mm at random, the first call took 31 s.

### For the owner to decide
README.md or NOTES.md allows each of these. Each was tried, and could hurt a surveyor.
- **A bay counts in the volume, and in cut and fill too.** README.md's L-shaped ring gives 287,500 m3,
  of which 175,000 is inside the ring. Replacing its corner from (190000, 40000) to (200000, 50000),
  with (200000, 50000) at 0 and the other three corners at 10000, reports 2,667 m3 cut. The area holds
  only 1,000 m3, and the rest is in the unsurveyed bay. The warning about bays speaks only of volumes.
- **Ground that leaves the outline isn't cut.** Take points at x = 0, 50000 and 100000 and y = 0 and
  100000, all at 10000. Replace everything east of x = 50000 with (60000, 0, 0) and (60000, 100000, 0).
  The cut is 5,000 m3, while the volume above 0 falls by 45,000 m3. The answer doesn't say that the
  outline shrank.
- **Another height can notch a lip without warning.** A line that ends at (50000, 0, 10000) pulls that
  point of a lip at 15000 down by 5 m, and it stays there once that line is removed. An old point at
  (50000, 0, 0) makes a 15 m notch in a new lip from (0, 0, 15000) to (100000, 0, 15000), which
  `breaklines()` doesn't show.
- **A line can pass over another by stepping back 1 mm.** With the lip (0, 0), (100000, 0), the line
  (50000, -10000), (50000, 0), (50001, 0), (50000, 0), (50000, 10000) is accepted, though SPEC.md
  refuses a crossing.
- **A ramp that ends on a slanting lip can refuse a replacement that doesn't reach it.** With the lip
  (0, 0), (100000, 30001) and the ramp (20000, -20000), (20000, 6000), an area over the lip east of
  x = 25004 is refused, while 25000 and 25005 are accepted. Of 2,000 random cases, 87 were refused.
- **A join has no limit on its gap.** Two lines 1 m long, at 90000 and a kilometer apart, are joined by
  a 90 m ridge over the level ground between them, as the ticket says. A mistyped id would do that, and
  the old ids are then gone.

### What was tried
All of it went through the C++ wrapper and a release build.
- About 900,000 random edits of every kind, on crowded grids, at map coordinates and near the limits of
  the range. After each accepted one, the surface was loaded again in another order, with lines
  reversed and rings started elsewhere, and had the same triangles. Heights, volumes, contour lengths,
  cut and fill were compared with separate code in 128-bit floats, joins with the ticket's rules, and
  cross sections with their reverse.
- Timing of fans with 10,000 spokes, dense rings and roads, a stray point at (0, 0), areas with 20,000
  corners, clearing and refilling a million points, and joining 1,000 pieces one by one. None took
  over 13 s.
- Empty lists, the extremes of `int64_t`, four threads querying at once, README.md's examples, and
  30,000 rounds of replacing and joining, over which memory didn't grow.
