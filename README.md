# Pit
An editable ground surface for an open-pit mine, as a library for a C++ program. It keeps a
constrained Delaunay triangulation of survey points and breaklines, changes only the triangles near
each edit, and answers heights, cross sections, contours and the volume above a level.

## Using it
Save this as example.cpp. Every length is in whole millimeters, up to 100,000 km either side of
zero, so map grid coordinates can be passed as they are.

```cpp
#include <cstdio>
#include "pit.hpp"

int main() {
  pit::Surface surface;
  surface.add_points({{0, 0, 0}, {20000, 0, 0}, {20000, 10000, 0}, {0, 10000, 0}});
  surface.add_breakline({{0, 5000, 3000}, {20000, 5000, 3000}});  // A ridge, 3 m high.

  if (auto height = surface.height_at({7000, 2500})) std::printf("%.0f mm\n", *height);  // 1500 mm
  std::printf("%.0f m3\n", surface.volume_above(0) / 1e9);                               // 300 m3

  try {
    surface.add_breakline({{9000, 0, 0}, {9000, 10000, 0}});
  } catch (const pit::Refused &refused) {
    std::puts(refused.what());  // the breakline would cross breakline 1
  }
}
```
```sh
stet release pit.stet --lib c -o out
c++ -std=c++17 -O2 -Iout -Ihosts/cpp example.cpp out/libpit.a -pthread -o out/example
out/example
```

| Call | What it does |
|-|-|
| `add_points(points)` | Adds points. One at the x and y of an earlier point gives that a new height. |
| `remove_points(positions)` | Removes points. One that a breakline lists is refused until that breakline is gone. |
| `add_breakline(points)` | Adds the points and the sharp edge through them, and returns its id. |
| `remove_breakline(id)` | Removes the sharp edge, and leaves its points. |
| `join_breaklines(first, second)` | Joins two breaklines into one, or closes one into a ring, and returns the new id. |
| `replace_area(corners, points, lines)` | Replaces the survey inside an area, and returns the new ids, the cut and the fill. |
| `height_at(position)` | The height, or nothing outside the outline, which is the points' convex hull. |
| `cross_section(from, to)` | The profile along a line, with a station at each edge that it crosses. |
| `contours(levels)` | Joined lines, with the higher ground on their left. |
| `volume_above(level)` | The volume of the ground above the level, in cubic millimeters. It counts any bay in the survey's edge, as the warning below says. |
| `points()`, `triangles()` | Everything in the surface, for drawing. |
| `breaklines()` | Every breakline in order of id, with its listed points at their present heights. |

**A volume includes any bay in the survey's edge.** The outline is the convex hull, so a bay is
bridged and counted, even with a ring of breakline around the survey. The L-shaped ring (0, 0),
(200000, 0), (200000, 50000), (50000, 50000), (50000, 200000), (0, 200000), (0, 0), at a height of
10000 throughout, has 287,500 m3 above level 0. Only 175,000 m3 of that is inside the ring.

A refused call throws `pit::Refused`, whose `reason` says which item or breakline was at fault.
Several threads may query a surface at once, but an edit needs it to itself. Running out of memory
aborts the process, as does going past the 715 million points that 32-bit edge numbers allow.

hosts/cpp/demo/demo.cpp goes through two weeks at a small pit. `sh test/hosts.sh` builds and runs it, with
the C++ tests. The library's calls are in pit.stet, and the mesh is in core/.

## Replacing a dug area
Each week, send the area that was dug with its new points and breaklines. This goes at the end of
`main` above, and digs a notch through the ridge:

```cpp
  auto week = surface.replace_area({{5000, 0}, {15000, 0}, {15000, 10000}, {5000, 10000}},
                                   {{10000, 5000, 0}},                     // New points.
                                   {{{7000, 0, 0}, {7000, 10000, 0}}});    // New breaklines.
  std::printf("%.1f m3 cut, %.1f m3 filled\n", week.cut / 1e9, week.fill / 1e9);

  // week.removed says that breakline 1 is now pieces 2 and 3, and week.line_ids is {4}.
  for (const auto &line : surface.breaklines()) std::printf("%zu points\n", line.points.size());
```

- **The area** may run either way, be concave, or reach beyond the outline. Its edge may not touch or
  cross itself. That edge isn't inside the area, and doesn't become a breakline.
- **Every old point inside goes,** and so does each breakline with a part inside. Each unbroken part
  that isn't inside comes back as a piece, with a new id. A line that only touches or follows the
  edge is left alone.
- **Old points on the edge stay, except the ends of a removed breakline.** Such an end goes, whether it
  was surveyed or trimmed, unless the call gives that position or a breakline lists it afterwards. A
  ring has no end.
- **A trimmed leg** ends at the nearest position that isn't inside, of those found by rounding x and y
  up or down. It has the old ground's height there, unless it ends at an old point or a new one. The
  piece also lists the points that lay on its part of that leg.
- **New points and lines** have to be inside or on the edge, and their heights win. Fresh ids go to the
  pieces first, by old id and then along the old line, and then to the new lines.
- **A refusal** changes nothing. Its `reason.cannot_replace` has the `item` at fault, such as a corner,
  a point, a new line or an old breakline's pieces, and its `problem`.

**Neighboring blocks have to share their side exactly, or overlap.** Whatever is in a gap between them
stays at its old height, even if the gap is a millimeter wide. A lip that crosses it is left standing
between the two floors.

**Rounding a trim can refuse the call.** That happens if every position around the trim is inside, as
in a notch about a millimeter wide, if two trims give one position two heights, or if moving a leg's
end by about a millimeter makes it cross another line. Move the area's edge a little, and try again.

**An old breakline that grazes the edge refuses the call too,** since whole millimeters can't tell
whether it was meant to stay. It grazes if it goes inside from the edge, meets the edge again, and
between those two places stays less than 1 mm from one and the same side. A ring's first point doesn't
interrupt that. It's what happens when two corners are put on a slanting lip, to the nearest
millimeter. The problem is `grazes_edge`, and the item is that breakline, or the one with the least id.
Draw the edge through the line's own points, or 2 mm to one side.

**Cut and fill** are in cubic millimeters. They count all the ground that's within both the old
outline and the new, including triangles that were redrawn outside the area. They come from
the old triangles and the new themselves, and not from sampling, so their only error is rounding. Each
is tested to be within 10^-14 of the area that was redrawn times the greatest change in height, plus
0.001 mm3 for each pair of triangles that overlap. For a square kilometer with a million points,
lowered by up to 100 m, that's about 10 cm3. Fill is exactly 0 if no ground rose, and cut is exactly
0 if none fell.

## Joining breaklines
Replacing areas leaves a lip in pieces. This goes on from the example above, where the new line 4 is
in the way of the ridge's two pieces:

```cpp
  try {
    surface.join_breaklines(2, 3);
  } catch (const pit::Refused &refused) {
    std::puts(refused.what());  // the breakline would cross breakline 4
  }

  surface.remove_breakline(4);
  int64_t ridge = surface.join_breaklines(2, 3);  // It's 5, and ids 2 and 3 are gone.
  std::printf("breakline %d\n", int(ridge));
```

- **The nearest two ends** on the map are joined, however far apart they are. A tie goes to the first
  line's last point, and then to the second line's first point.
- **The joined line** runs the way that the first did. The second comes after it or before it, and is
  turned round if need be. If both pairs of ends meet, it's a ring.
- **Ends that meet** are listed once, and no triangle changes. Otherwise a straight leg goes between
  them. A point that lies on that leg keeps its height, and isn't listed.
- **The same id twice** closes that line into a ring, by a leg from its last point to its first.
- **A refusal** changes nothing. Its reason is `no_such_breakline` or `is_ring`, with the first id at
  fault, or else `crosses_itself` or `crosses_breakline`.

**A joined line may not cross another or itself,** any more than a new one may. That can refuse a join
even where the ends meet. The two halves of a ramp that end on a lip have to stay two lines.

## When breaklines cross
A breakline that would cross another or itself is refused, even at a point that both list. Lines may
end on each other, touch, and share a stretch, which is the whole of one unbroken run along which
they follow the same course on the map. It may turn corners, and the lines may run it in opposite
directions and list different points on it.
- Two lines cross along a stretch if both go on beyond both of its ends, and one is on the other's
  left at one end and on its right at the other. So do two parts of one line. Each stretch is judged
  by itself, however short or long it is.
- Leaving by the side that it came from isn't crossing. Nor is a stretch on which either line ends,
  its two ends included.
- A ring has no end, so its first point is like any other. Two rings that never part don't cross.
- A line that turns straight back on itself counts as ending there and starting again.

Each pair of lines is judged by itself. So a ramp that really does pass over a lip is sent as two
lines that end on it.

## Speed
With a million points, on one core, as measured by hosts/cpp/checks/scale.cpp, areas.cpp and rows.cpp:

| Job | Time |
|-|-|
| Loading them all | 1 s |
| Replacing a week's 10,000, with their cut and fill | 30 ms |
| Replacing all of them in one area (slow/whole_mines.sh) | 10 s |
| Replacing half a million in profile lines with lines that run the other way (slow/whole_rows.sh) | 5 s |
| Loading three million as 25 straight-sided benches (slow/whole_rows.sh) | 13 s |
| Removing a point with 100,000 neighbors | 0.1 s |
| A breakline of 1,000 points | 4 ms |
| A height | 3 µs |
| A cross section of the whole mine | 1 ms |
| A volume, or contours at 50 levels | 0.1 to 0.2 s |

Send points in batches, which are put in a good order for you. Adding or removing a grid's outer row
one point at a time redraws a fan of triangles in each call, and is up to hundreds of times slower.

Three shapes take time that grows with the square of their size, though their memory doesn't:
- **One straight leg that runs almost exactly along straight rows of points.** If it passes 8,000
  columns of a grid and drifts by one row, adding it takes about 3 s, and so does removing it. If it
  stays between two rows, only removing it is slow, at up to 2 s. As 25 shorter legs, the same
  line takes milliseconds.
- **One breakline with thousands of long legs side by side,** as in a tight zigzag or a square
  spiral. With 8,000 legs that takes up to a few seconds.
- **Cut and fill where long, thin triangles cross, if the old and new ground there overlap in their
  ranges of height.** Take a square kilometer of profile lines, 20 m apart with a point every 100 mm,
  whose heights are scattered over 2 m. Replacing them with lines that run the other way, within the
  same 2 m, takes about 210 s. Clearing an area around one point between two such uneven rows of
  20,000 points, a kilometer apart, takes about 110 s. `remove_points` works out no cut or fill.
  To keep their accuracy, cut and fill also go the slow way where a small old survey lies under vast
  new triangles. Those have to cover 16 times its area, and each one's area times the whole range of
  height has to be over about 1,000 m3.

Replacing an area redraws the whole length of each breakline that it trims, at about 1 s for 100,000
legs. So trimming the leg past 8,000 columns takes about 30 s. An area with thousands of corners in
straight rows is also slower, by about 25 µs a point with 2,000 corners.

A join redraws only its gap, but goes along the whole length of both lines, at about 3 s for a million
legs. If the joined line has thousands of long legs side by side, it's as slow as adding that line.

## How sure it is
**Proved,** for any edits in any order, and for calls that return. The claims are in pit.stet and
replacement.stet, and the reasons are in core/proofs/.
- `triangles()` covers the outline with no holes and no overlaps. Every triangle is counterclockwise,
  and its corners are surveyed points at their given heights.
- No breakline goes through the inside of a triangle.
- The triangles are Delaunay, except at edges that the library has marked as being on a breakline.
  That it marks no other edge, and unmarks a removed line's, is only tested.
- The height at a point is exactly the one given. Adding points, removing them and adding a breakline
  change no point but those in the call, and removing a breakline changes none. `points()` lists each
  point once, at its height.
- A refused edit changes nothing. `add_points` is refused only for a number out of range or for two
  heights at one position. `remove_points` is refused only for a position that has no point, or whose
  point a breakline lists. `remove_breakline` is refused only for an id that the surface doesn't have.
- `add_breakline` accepts a line exactly when `add_points` would take its points, it has two different
  ones, and it crosses neither itself nor another. It keeps the course that was given, under an id that
  has never been used. A refusal for crossing another line names one that it does cross.
- A breakline keeps its course on the map, and all its listed points, until it's removed, joined or
  replaced. Its heights can change, since they are those of the points that lie on it. `breaklines()`
  lists each one once, in order of id, with its points at their present heights.
- A join adds no point, removes none and changes no height that was given. The joined line lists both
  lines' points in order, by the rules under Joining breaklines. It gets a fresh id, and the old ids go.
- A join is refused exactly when an id is missing or is a ring's, or the joined line would cross itself
  or another. If an id is at fault, the refusal names the first that is.
- After a replacement, each new point has the height that was given. No old point that was judged to be
  outside the area goes or changes its height, and one that was judged to be on its edge goes only if
  it's an end of a removed breakline. Each old breakline either keeps its course, or is gone and named
  in the answer. The rest of a replacement is only tested, including that judging, and that its new
  lines and pieces become breaklines at all.
- Which side of a line a point is on, and whether it's inside or outside a circle, are worked out
  exactly for all coordinates.
- One triangle's volume is never negative, nor more than a block as tall as its highest corner. That
  any volume is right is only tested.

**What counts as crossing is only partly proved,** wherever these rules speak of it. Two legs that cut
through each other always cross, and two that don't meet never do. Lines that meet at a listed point or
share a stretch are judged by code that's only tested.

**Checked on every call,** as are the indexes and overflow that the compiler couldn't rule out. The
proofs rest on these checks. Only a bug in the library can fail one, and that aborts the process.
- A new leg ends up with edges along it, and no fixed edge was in its way.
- A point that's being removed ends up with three neighbors, which are counterclockwise. If it's on
  a breakline, it has just two fixed edges, which are in line and on the same legs.
- Once a replacement is accepted, its pieces and new lines cross nothing, and no breakline that stays
  lists a point that goes.

**Only tested:**
- That every call returns, without failing one of those checks or looping forever. The proofs
  take it as given that following two lines along a shared stretch comes to an end, and so do
  finding a position in an area and planning a replacement.
- Heights between points, cross sections, contours and volumes. After random edits (tests/), they are
  compared with exact fractions, on grids, scattered points and slivers at map coordinates, and at
  the limits of the range. They have to agree to about 15 digits, or to 15 decimal places below a
  millimeter. A station's x and y are only as fine as those of its line's start. A volume has to
  agree to about 14 digits, give or take a thousandth of a cubic millimeter for each triangle. Each
  contour has to be a ring, or end on the outline.
- Which lines cross at a listed point or along a stretch, and that this depends only on their
  courses. Drawn lines and rings that keep following each other are compared with a slow model, in
  either order and direction, from any start and among other points (tests/crossing.tests).
- That a replacement leaves no old point inside its area, keeps the heights of those that stay on its
  edge, and adds only the new points and the trimmed ends. Also which breaklines it removes, which of
  their ends go, the courses and ids of their pieces and of its new lines, and when it's refused, for
  grazing or anything else. Drawn areas are compared with a slow model in exact fractions, on the same
  kinds of ground (tests/areas.tests). So are cut and fill, to the accuracy given above, and cut less
  fill is compared with the fall in `volume_above`. Where thin triangles cross, cut and fill are added
  up another way, which is held to the same model (core/earthwork/tiles.tests).
- That no triangle changes when a join's ends already meet, and which crossing its refusal names.
  Drawn joins are compared with a slow model (tests/edits.tests and crossing.tests).
- That every point is a corner of some triangle, unless they are all on one line.
- The order of the edits leaves no trace, even in a grid, where four points share each circle.
- Which reason and which index a refusal gives, where that isn't proved above.
- Edits are local. hosts/cpp/checks/local.cpp fails if a small edit takes over four times as long among a
  million points and 124,000 breaklines as it does in a patch of 10,000 points. It leaves out edits
  at the outline, where one point can rightly change a long fan of triangles. hosts/cpp/checks/areas.cpp
  fails if a replacement takes over three times as long among a million points as among 40,000.
- Edits along a long breakline are cheap. On 96 closely surveyed strips, hosts/cpp/checks/memory.cpp fails if
  one triples the surface's memory, and long_legs.cpp if one takes over four times as long as
  loading the strip. The slow cases that are listed under Speed aren't timed.
- Following another breakline is cheap. On stretches of up to 100,000 legs, hosts/cpp/checks/stretches.cpp
  fails if adding or refusing a line takes over ten times as long as building the surface.
- Joining long lines is cheap. On up to a million legs, hosts/cpp/checks/joins.cpp fails if a join takes over
  five times as long as building the surface.
- Closely spaced, straight rows are cheap, at any angle and on uneven ground. hosts/cpp/checks/rows.cpp fails
  if loading them as breaklines takes over twice as long as with their points sent first, or if
  removing a point among them takes over five times as long as loading them. It also fails if
  replacing them with rows that cross takes over five times as long as with rows that don't.
- The C++ wrapper, by example, and with a million points.
