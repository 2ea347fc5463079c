// The lists of points, and the surfaces, that several checks are made from.
#pragma once

#include "pit.hpp"

using Points = std::vector<pit::Point>;
using Positions = std::vector<pit::Position>;

inline Positions positions_of(const Points &points) {
  Positions positions;
  for (const auto &point : points) positions.push_back({point.x, point.y});
  return positions;
}

inline pit::Surface surface_of(const Points &points) {
  pit::Surface surface;
  surface.add_points(points);
  return surface;
}

// The corners of a square, from `low` to `high` in both x and y.
inline Points square(int64_t low, int64_t high) {
  return {{low, low, 0}, {high, low, 0}, {high, high, 0}, {low, high, 0}};
}

// Point i is at x = 1000 i, and every other one is a meter to the north.
inline Points zigzag(int64_t first, int64_t last) {
  Points line;
  for (int64_t i = first; i <= last; i++) line.push_back({1000 * i, i % 2 * 1000, 0});
  return line;
}
