# Reviews

## 2027-01-07, of ce93de6
No wrong answer, lost data or panic was found. One kind of input is far too slow.

### Bugs
**1. Replacing a survey of profile lines with lines that run the other way takes minutes.**
- **Input:** A square kilometer is surveyed along straight east-west lines, 20 m apart, with a point
  every 100 mm: (100 i, 20000 k, 0) for i from 0 to 10,000 and k from 0 to 50, or 510,051 points.
  Call `replace_area` with the corners (-1000, -1000), (1001000, -1000), (1001000, 1001000),
  (-1000, 1001000), no breaklines, and the same survey run north-south and 5 m lower:
  (20000 k, 100 i, -5000).
- **Right answer:** A cut of 5,000,000 m3 and no fill, in seconds. README.md gives 16 s for replacing
  twice as many points, and this is neither of the two slow shapes that it lists and NOTES.md accepts.
- **What it did:** It gave that cut and fill after 261 s. With the new lines running east-west, the
  same call took 3.4 s. Removing the old points, adding the north-south ones and subtracting two
  volumes took 3.1 s.
- **How far it reaches:** A point every 200 mm took 77 s, so the time grows with about the square of
  the points on a line. It's worst on exactly straight lines, such as sections that another program
  exported. With every point moved by up to 20 mm at random, the first call took 31 s.

### For the owner to decide
README.md or NOTES.md allows each of these. Each was tried, and could hurt a surveyor.
- **A bay counts in the volume, and in cut and fill too.** README.md's L-shaped ring gives 287,500 m3,
  of which 175,000 is inside the ring. Replacing its corner from (190000, 40000) to (200000, 50000),
  with (200000, 50000) at 0 and the other three corners at 10000, reports 2,667 m3 cut. The area holds
  only 1,000 m3, and the rest is in the unsurveyed bay. The warning about bays speaks only of volumes.
- **Ground that leaves the outline isn't cut.** Take points at x = 0, 50000 and 100000 and y = 0 and
  100000, all at 10000. Replace everything east of x = 50000 with (60000, 0, 0) and (60000, 100000, 0).
  The cut is 5,000 m3, while the volume above 0 falls by 45,000 m3. The answer doesn't say that the
  outline shrank.
- **Another height can notch a lip without warning.** A line that ends at (50000, 0, 10000) pulls that
  point of a lip at 15000 down by 5 m, and it stays there once that line is removed. An old point at
  (50000, 0, 0) makes a 15 m notch in a new lip from (0, 0, 15000) to (100000, 0, 15000), which
  `breaklines()` doesn't show.
- **A line can pass over another by stepping back 1 mm.** With the lip (0, 0), (100000, 0), the line
  (50000, -10000), (50000, 0), (50001, 0), (50000, 0), (50000, 10000) is accepted, though SPEC.md
  refuses a crossing.
- **A ramp that ends on a slanting lip can refuse a replacement that doesn't reach it.** With the lip
  (0, 0), (100000, 30001) and the ramp (20000, -20000), (20000, 6000), an area over the lip east of
  x = 25004 is refused, while 25000 and 25005 are accepted. Of 2,000 random cases, 87 were refused.
- **A join has no limit on its gap.** Two lines 1 m long, at 90000 and a kilometer apart, are joined by
  a 90 m ridge over the level ground between them, as the ticket says. A mistyped id would do that, and
  the old ids are then gone.

### What was tried
All of it went through the C++ wrapper and a release build.
- About 900,000 random edits of every kind, on crowded grids, at map coordinates and near the limits of
  the range. After each accepted one, the surface was loaded again in another order, with lines
  reversed and rings started elsewhere, and had the same triangles. Heights, volumes, contour lengths,
  cut and fill were compared with separate code in 128-bit floats, joins with the ticket's rules, and
  cross sections with their reverse.
- Timing of fans with 10,000 spokes, dense rings and roads, a stray point at (0, 0), areas with 20,000
  corners, clearing and refilling a million points, and joining 1,000 pieces one by one. None took
  over 13 s.
- Empty lists, the extremes of `int64_t`, four threads querying at once, README.md's examples, and
  30,000 rounds of replacing and joining, over which memory didn't grow.

## 2027-01-07, a second review, of 5307f96
No wrong answer, lost data or panic was found. Two more kinds of input are far too slow. Both need
closely spaced points on exactly straight lines, as in a design that another program exported. Neither
is one of the slow shapes that README.md lists, and neither needs `replace_area`, as the bug above does.

### Bugs
**1. Loading benches as closely spaced, straight breaklines takes minutes.**
- **Input:** On an empty surface, call `add_breakline` with 25 square rings around (0, 0), outermost
  first. Ring k, from 24 down to 0, has its corners at x and y of ±(500000 + 20000 k), a height of
  10000 k, and a point every 50 mm, counterclockwise from its southwest corner. That's 2,960,000 points.
- **Right answer:** 377,877,902 m3 above level 0, in seconds. README.md gives 4 ms for a breakline of
  1,000 points, which comes to 12 s.
- **What it did:** It gave that volume after 250 s. Sending all the points to `add_points` first, and
  then making the same 25 calls, took 14 s in all.
- **How far it reaches:** With a point every 100 mm it took 68 s, and with 20 mm of scatter, 23 s. One
  call can show it. Add the line (10 i, 0, 10000), for i from 0 to 100,000, and the points
  (0, 100000, 0) and (1000000, 100000, 0). Adding the line (10 i, 50000, 0) then takes 49 s, against
  0.7 s with its points sent first. With a point every 5 mm on both lines, it takes 204 s.

**2. Removing one spot height between two closely spaced, straight rows takes minutes.**
- **Input:** Add the points (20 i, 0, 10000) and (20 i, 1000000, 10000), for i from 0 to 50,000. Add
  (500000, 500000, 0), and then remove it with `remove_points`.
- **Right answer:** 10,000,000 m3 above level 0, in about a second. Loading all the other points takes
  0.4 s, and adding that one takes 0.01 s.
- **What it did:** It gave that volume, but the removal took 127 s.
- **How far it reaches:** A point every 50 mm took 20 s, and every 100 mm, 5 s. With 20 mm of scatter,
  or with the rows turned by half a radian, it took under a second. Removing the point by replacing an
  area 2 m square around it is worse, at 359 s with a point every 50 mm, or just 40,003 points. That
  may be partly the first review's bug.

### For the owner to decide
README.md or NOTES.md allows each of these. Each was tried, and could hurt a surveyor.
- **Digging two blocks side by side leaves a spike that the library made itself.** Take the corners of
  the square from (0, 0) to (100000, 100000) and the lip (0, 50000), (100000, 50000), all at 10000.
  Between y = 20000 and 80000, replace x = 20000 to 50000, and then x = 50000 to 80000, each with floor
  points at 0. The first trim, (50000, 50000), is on the second area's edge, so it stays. It stands
  10 m above the floor, though nobody surveyed it and no breakline lists it any more.
- **An area that's drawn along a slanting lip can delete that stretch of it.** Take the lip (0, 0),
  (100000, 30001) at 10000, and points at 0 at x = 0 and 100000, y = -50000 and 80000. Replace the area
  (20000, 6000), (80000, 24000), (80000, 40000), (20000, 40000) with nothing. Its first two corners are
  the lip's, to the nearest millimeter, but 63 m of lip goes and 2,000 m3 is reported cut. If the lip
  ends at (100000, 30000), nothing changes.
- **Sending the same replacement twice can change the ground again.** Take the lip (0, 0),
  (90000, 30000) at 10000, and the points (0, 60000, 0) and (90000, 60000, 0). Replace the area
  (30000, 10000), (70001, 30000), (70001, 0), (80000, 0), (80000, 50000), (30000, 50000) with the point
  (50000, 40000, 0). Rounding the trim moves the lip just inside the first corner, which it had only
  touched. So the same call again splits it there, and reports 1,833 m3 of fill. Of 291,000 random
  replacements on grids of 5 to 30 m, 64 trimmed a line again when they were repeated.

### What was tried
All of it went through the C++ wrapper and a release build. Up to four timings ran at once, on four cores.
- Two million pairs of a ring and a ring or line, many sharing stretches. One was refused exactly when
  it had parts both inside and outside the other.
- 385,000 replacements of areas, concave ones included, scaled so that every trim is exact. None was
  refused, and the pieces' courses, order and heights matched separate code. So did 2.9 million cross
  sections, and each segment and its direction in 755,000 contour queries. Another 750,000 with rounded
  trims kept every old point that wasn't inside, and none that was.
- Timing of height rasters inside and outside the outline, loading and removing by rows, tiles and
  single points, two distant pits, and a surface whose every edge is a breakline. None took over 30 s.
  Replacing a million points of a scanner's rings, with a scan from 60 m away, took 69 s, which looks
  like the first review's bug.
- The library in a host: a global surface, a shared object, a forked child, a 64 KB stack, other
  rounding modes, floating-point traps, and surfaces that are edited on four threads and then moved
  to another. The answers were the same, and memory didn't grow.
