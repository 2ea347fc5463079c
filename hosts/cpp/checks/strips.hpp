// Long strips of closely surveyed ground, with one straight breakline from end to end. Its edges
// cross thousands of triangles, which is where the cost of an edit can outgrow the surface.
#pragma once

#include <random>
#include <string>

#include "pit.hpp"
#include "surveys.hpp"

struct Strip {
  std::string name;
  Points points;
  pit::Point from, to;
  bool skims_a_row;  // The breakline drifts through a straight row, or from one all the way to the next.
};

// Each strip has two rows of points to the south of the breakline and two to its north. The rows are
// straight or curved, and exact or a little rough. Each end of the breakline is in line with one of
// the inner rows, or between them.
inline std::vector<Strip> strips(int64_t columns) {
  constexpr int64_t spacing = 250, gap = 1000;
  std::mt19937_64 random(1);
  std::vector<Strip> all;
  for (int64_t bend : {0, -400, 20'000})
    for (int64_t roughness : {0, 2}) {
      Points points;
      for (int64_t column = 0; column <= columns; column++) {
        int64_t bulge = 4 * bend * column * (columns - column) / (columns * columns);
        for (int64_t y : {-gap - bulge, -bulge, gap + bulge, 2 * gap + bulge})
          points.push_back({column * spacing, y + int64_t(random() % (roughness + 1)), 0});
      }

      for (int64_t start : {0, 100, 500, 1000})
        for (int64_t end : {0, 100, 500, 1000}) {
          std::string name = "bend " + std::to_string(bend) + ", roughness " + std::to_string(roughness) +
                             ", from " + std::to_string(start) + " to " + std::to_string(end);
          int ends_in_line = (start % gap == 0) + (end % gap == 0);
          bool skims_a_row = bend == 0 && start != end && ends_in_line >= (roughness ? 1 : 2);
          all.push_back({name, points, {-spacing, start, 0}, {(columns + 1) * spacing, end, 0}, skims_a_row});
        }
    }
  return all;
}

// Adds the breakline, and then points on it and beside it, which it removes again. Each edit is
// passed to `measure`, with a name. Returns the breakline's id.
template <class Measure>
int64_t edit_along(pit::Surface &surface, const Strip &strip, Measure measure) {
  int64_t id = 0;
  measure("add the breakline", [&] { id = surface.add_breakline({strip.from, strip.to}); });

  pit::Point on = {(strip.from.x + strip.to.x) / 2, (strip.from.y + strip.to.y) / 2, 0};
  measure("add a point on it", [&] { surface.add_points({on}); });
  measure("remove a point on it", [&] { surface.remove_points({{on.x, on.y}}); });
  measure("add a point beside it", [&] { surface.add_points({{on.x, on.y + 3, 0}}); });
  measure("remove a point beside it", [&] { surface.remove_points({{on.x, on.y + 3}}); });
  return id;
}
