# Pit
Pit keeps the ground surface of an open-pit mine up to date, and tells you how much was dug. It's a
library for a C++ program, which sends it survey points and *breaklines*. Those mark sharp edges, such
as the lip of a terrace.

Pit joins the points into triangles that never cross a breakline, which is known as a constrained
Delaunay triangulation. Each week you send only the ground that was dug, and it redraws just that
part. It also gives heights, cross sections, contours and volumes.

## The weekly job
This program loads a survey, replaces a dug area, and prints the cut and fill. Save it as example.cpp
in this folder. Lengths are whole millimeters, up to 100,000 km either side of zero, so you can pass
map grid coordinates as they are. Volumes are cubic millimeters.

```cpp
#include <cstdio>
#include "pit.hpp"

int main() {
  // Last week's survey is level ground, 100 m square and 10 m high, with a road across it.
  pit::Surface surface;
  surface.add_points({{0, 0, 10000}, {100000, 0, 10000}, {100000, 100000, 10000}, {0, 100000, 10000}});
  surface.add_breakline({{0, 50000, 10000}, {100000, 50000, 10000}});

  // This week a pit was dug through the road. Its lip and its toe are rings, which end where they start.
  std::vector<pit::Position> area = {{20000, 20000}, {80000, 20000}, {80000, 80000}, {20000, 80000}};
  std::vector<pit::Point> floor = {{50000, 50000, 0}};
  std::vector<pit::Point> lip = {{20000, 20000, 10000}, {80000, 20000, 10000}, {80000, 80000, 10000},
                                 {20000, 80000, 10000}, {20000, 20000, 10000}};
  std::vector<pit::Point> toe = {{30000, 30000, 0}, {70000, 30000, 0}, {70000, 70000, 0},
                                 {30000, 70000, 0}, {30000, 30000, 0}};

  try {
    pit::Replacement week = surface.replace_area(area, floor, {lip, toe});
    std::printf("%.0f m3 was cut, and %.0f m3 was filled.\n", week.cut / 1e9, week.fill / 1e9);
    for (const auto &line : week.removed)
      std::printf("Breakline %d is now in %zu pieces.\n", int(line.id), line.pieces.size());
  } catch (const pit::Refused &refused) {
    std::printf("Nothing was changed, because %s.\n", refused.what());
    return 1;
  }
}
```

These commands build the library, which takes a few minutes the first time, and run the program:

```sh
stet release pit.stet --lib c -o out
c++ -std=c++17 -O2 -Iout -Ihosts/cpp example.cpp out/libpit.a -pthread -o out/example
out/example
```
```text
25333 m3 was cut, and 0 m3 was filled.
Breakline 1 is now in 2 pieces.
```

The area may be concave or reach beyond the survey, but its edge may not touch or cross itself. The
new points and lines have to be inside it or on its edge. Every old point inside goes. So does each
breakline with a part inside, and its other parts come back as *pieces*, with new ids. Cut and fill
include any triangles that were redrawn outside the area.

## Limits that can mislead a surveyor
The surface's *outline* is the convex hull of its points, like a string pulled tight around them.

- **Volumes, cut and fill count a bay in the survey's edge,** even with a ring of breakline around
  the survey. An L-shaped survey, 10 m high with arms 200 m long and 50 m wide, holds 175,000 m3, but
  its volume is given as 287,500 m3. Lowering a corner beside the bay reports a cut in the bay too.
- **Cut and fill leave out ground that drops out of the outline,** or that's new to it. So they can
  differ greatly from the change in volume. One replacement that shrinks the outline reports 5,000 m3
  cut, while the volume falls by 45,000 m3.
- **An area that's drawn along a slanting lip can delete that stretch without a refusal.** Corners
  that are rounded to whole millimeters can leave the lip just inside. If it's that close to a single
  side, the call is refused because the lip *grazes* the edge. But three or more corners along the
  lip, or a very blunt corner on it, can escape that. Of 600 drawn areas with three such corners, 314
  deleted the stretch. To keep the lip, draw the edge through the lip's own points, or stop at least
  2 mm short of it. The answer's `removed` names every breakline that was cut.
- **Neighboring blocks have to share their side exactly, or overlap.** Whatever is in a gap between
  them stays at its old height. Even a gap of 1 mm leaves a lip standing between the two floors.
- **An old point that lies on a new breakline keeps its height.** It can notch the lip without showing
  in `breaklines()`, which lists only the points that the line was given. Remove the old point, or
  list it in the line at the right height.
- **The latest height at a position wins, on a breakline too.** A new line that meets a lip at one of
  its points, but 5 m lower, pulls that point of the lip down.

## The calls
They are methods of `pit::Surface`, in hosts/cpp/pit.hpp. NOTES.md has their finer rules, and
hosts/cpp/demo/demo.cpp is a longer example.

| Call | What it does |
|-|-|
| `add_points(points)` | Adds points, or gives new heights to those already at the same x and y. Old points nearby stay. |
| `remove_points(positions)` | Removes points. One that a breakline lists is refused until that line is gone. |
| `add_breakline(points)` | Adds the points and the sharp edge through them, and returns its id. |
| `remove_breakline(id)` | Removes the sharp edge, and leaves its points. |
| `join_breaklines(first, second)` | Joins two lines at their nearest ends, however far apart, and returns the new id. The same id twice closes that line into a ring. |
| `replace_area(corners, points, lines)` | Replaces the survey inside an area, and returns the new ids, the cut and the fill. |
| `height_at(position)` | Returns the height, or nothing outside the outline. |
| `cross_section(from, to)` | Returns the profile along a line, with a station at each edge that it crosses. |
| `contours(levels)` | Returns joined lines, with the higher ground on their left. |
| `volume_above(level)` | Returns the volume of the ground above the level. |
| `points()`, `triangles()`, `breaklines()` | Return what the surface has now, for drawing. |

A refused call changes nothing. It throws `pit::Refused`, whose `reason` says what was at fault. Two
refusals are easy to meet:
- A breakline may not cross another or itself, even at a point that both list. Lines may end on each
  other, so send a ramp that passes over a lip as two lines that end on it.
- Trimming a line to whole millimeters can refuse a replacement, as when it would then cross another
  line. Move the area's edge a little, and try again.

Several threads may query a surface at once, but an edit needs it to itself. Running out of memory
aborts the process, as does going past 715 million points.

## What is proved
These hold for any edits in any order, in calls that return. The claims are in pit.stet and
replacement.stet.
- The triangles cover the outline with no holes or overlaps, and no breakline goes through one. They
  are counterclockwise, and their corners are surveyed points.
- They are Delaunay, except at edges that the library has marked as being on a breakline.
- The height at a point is exactly the one given. `points()` lists every point once, and
  `breaklines()` lists every line once.
- A refused edit changes nothing. An accepted one, other than a replacement, changes no point but
  those in the call.
- `add_points` refuses only a number out of range, or two heights at one position. `add_breakline`
  refuses only those, and a line that's too short or crosses. A join is refused only for crossing, or
  for an id that's missing or is a ring's. Any line can be removed, and so can any point that no line
  lists.
- No breakline crosses an earlier one, and a line that would cross itself can't be added or made by a
  join. A joined line lists both lines' points in order.
- A breakline keeps its course on the map until it's removed, joined or replaced. No id is used twice.
- After a replacement, each new point has its given height. No old point that was judged to be outside
  the area goes or changes, and one judged to be on its edge goes only if it's a removed line's end.
  Each old breakline keeps its course, or is gone and named in the answer.
- The tests of which side of a line or a circle a point is on are exact.

What counts as crossing is only partly proved. Two legs that cut through each other always cross, and
two that don't meet never do. (A *leg* is one straight part of a breakline.)

The proofs rest on some checks that run on every call. They check indexes and overflow, that a new leg
gets its edges, that a removed point's hole closes, and that an accepted replacement can be carried
out. Only a bug in the library can fail one, and that aborts the process.

## What is only tested
Most of these are compared with slow, exact models after random edits. `stet test --scripts` runs the
tests and the C++ checks, and `stet prove` runs the proofs.
- Every call returns, without failing one of those checks or looping forever.
- Heights between points, cross sections and contours are right to about 15 digits. Volumes are right
  to about 14, give or take 0.001 mm3 for each triangle.
- Cut and fill are right to within 10^-14 of the redrawn area times the greatest change in height, plus
  0.001 mm3 for each pair of triangles that overlap. That's about 10 cm3 for a square kilometer with a
  million points, lowered by 100 m. Fill is exactly 0 if no ground rose, and cut is if none fell.
- A replacement judges rightly what's inside, and removes it. It keeps the heights on its edge, trims
  the right lines, adds their pieces and the new lines, and is refused when it should be.
- Lines that meet at a point or share a stretch are refused just if they cross.
- Only edges on a breakline are marked, and every point is a corner once there are triangles.
- The order of the edits leaves no trace, and joining ends that meet changes no triangle.
- A refusal gives the right reason. That's proved only for a join's ids, and for the line that a new
  breakline is said to cross.
- Edits are local, within limits on time and memory, and the C++ wrapper works (hosts/cpp/checks/).

## Speed
These times are for one core, on a surface of a million points unless they say otherwise.

| Job | Time |
|-|-|
| Loading them all | 1 s |
| Replacing a week's 10,000, with their cut and fill | 30 ms |
| Replacing all of them in one area | 10 s |
| Loading three million as 25 straight-sided benches | 13 s |
| Adding a breakline of 1,000 points | 4 ms |
| Finding a height | 3 µs |
| Cutting a cross section of the whole mine | 1 ms |
| Finding a volume, or contours at 50 levels | 0.1 to 0.2 s |

Send points in batches. Adding or removing a grid's outer row one point at a time is up to hundreds of
times slower. Trimming a breakline redraws all of it, at about 1 s for 100,000 legs, and a join takes
about 3 s for a million. An area with 2,000 corners in straight rows adds about 25 µs for each point.

Four shapes take time that grows with the square of their size, though their memory doesn't:
- **One leg runs almost exactly along straight rows of points.** Past 8,000 columns of a grid, adding
  or removing it takes up to 3 s, and trimming it takes 30 s. As 25 shorter legs, it takes milliseconds.
- **One breakline has thousands of long legs side by side,** as in a tight zigzag. Adding or joining one
  with 8,000 legs takes a few seconds.
- **Long, thin triangles cross in a replacement, and the old and new ground overlap in height.** A
  square kilometer of uneven profile lines, 20 m apart with a point every 100 mm, takes 210 s to replace
  with lines that run the other way. Clearing an area between two uneven rows of 20,000 points takes
  110 s. `remove_points` works out no cut or fill, and stays quick.
- **Such triangles cross where a small old survey lies under vast new ones.** Cut and fill go the slow
  way to keep their accuracy, if the new triangles cover over 16 times its area, and each one's area
  times the whole range of height is over about 1,000 m3.
