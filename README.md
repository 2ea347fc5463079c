# Pit
An editable ground surface for an open-pit mine, as a library for a C++ program. It keeps a
constrained Delaunay triangulation of survey points and breaklines, changes only the triangles near
each edit, and answers heights, cross sections, contours and the volume above a level.

## Using it
Save this as example.cpp. Every length is in whole millimeters, up to 100,000 km either side of
zero, so map grid coordinates can be passed as they are.

```cpp
#include <cstdio>
#include "pit.hpp"

int main() {
  pit::Surface surface;
  surface.add_points({{0, 0, 0}, {20000, 0, 0}, {20000, 10000, 0}, {0, 10000, 0}});
  surface.add_breakline({{0, 5000, 3000}, {20000, 5000, 3000}});  // A ridge, 3 m high.

  if (auto height = surface.height_at({7000, 2500})) std::printf("%.0f mm\n", *height);  // 1500 mm
  std::printf("%.0f m3\n", surface.volume_above(0) / 1e9);                               // 300 m3

  try {
    surface.add_breakline({{9000, 0, 0}, {9000, 10000, 0}});
  } catch (const pit::Refused &refused) {
    std::puts(refused.what());  // the breakline would cross breakline 1
  }
}
```
```sh
stet release pit.stet --lib c -o out
c++ -std=c++17 -O2 -Iout -Ihosts/cpp example.cpp out/libpit.a -pthread -o out/example
out/example
```

| Call | What it does |
|-|-|
| `add_points(points)` | Adds points. One at the x and y of an earlier point gives that a new height. |
| `remove_points(positions)` | Removes points. One that a breakline lists is refused until that breakline is gone. |
| `add_breakline(points)` | Adds the points and the sharp edge through them, and returns its id. |
| `remove_breakline(id)` | Removes the sharp edge, and leaves its points. |
| `height_at(position)` | The height, or nothing outside the outline, which is the points' convex hull. |
| `cross_section(from, to)` | The profile along a line, with a station at each edge that it crosses. |
| `contours(levels)` | Joined lines, with the higher ground on their left. |
| `volume_above(level)` | The volume of the ground above the level, in cubic millimeters. |
| `points()`, `triangles()` | Everything in the surface, for drawing. |

A refused call throws `pit::Refused`, whose `reason` says which item or breakline was at fault.
Several threads may query a surface at once, but an edit needs it to itself. Running out of memory
aborts the process, as does going past the 715 million points that 32-bit edge numbers allow.

hosts/cpp/demo.cpp goes through two weeks at a small pit. `sh test/hosts.sh` builds and runs it, with
the C++ tests. The library's calls are in pit.stet, and the mesh is in core/.

## Speed
With a million points, on one core, as measured by hosts/cpp/scale.cpp:

| Job | Time |
|-|-|
| Loading them all | 1 s |
| Replacing a week's 10,000 | 30 ms |
| A breakline of 1,000 points | 4 ms |
| A height | 3 µs |
| A cross section of the whole mine | 1 ms |
| A volume, or contours at 50 levels | 0.1 to 0.2 s |

Send points in batches, which are put in a good order for you. Adding or removing a grid's outer row
one point at a time redraws a fan of triangles in each call, and is up to hundreds of times slower.

## How sure it is
**Proved,** for calls that return:
- A refused edit changes nothing, including a breakline that's refused for crossing another.
- Once points or a breakline are added, the height at each of their points is exactly the one given.
  It stays so until that point is given again or removed. No edit adds, removes or changes any other
  point.
- `add_points` is refused only for a number out of range or for two heights at one position, and
  `remove_breakline` only for an id that the surface doesn't have.
- The tests for which side of a line a point is on, and whether it's inside or outside a circle, are
  exact for all coordinates.
- One triangle's volume is never negative, nor more than a block as tall as its highest corner.

**Only tested,** against a slow model after random edits (tests/), and at a million points from C++:
- Triangles cover the outline with no holes or overlaps, cross no breakline, and are Delaunay.
- Which breaklines and which removals of points are refused.
- The order of the edits leaves no trace, even in a grid, where four points share each circle.
- Heights between points, cross sections, contours and volumes agree with the triangles.

The C++ wrapper is tested by example. Indexes and overflow that the compiler couldn't rule out are
checked at run time, and so is that a new breakline never flips away the edge of another. Only a bug
in the library can fail those checks, and that aborts the process.
