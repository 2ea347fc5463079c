// Two weeks at a small pit: the first survey, and then a new bench that's dug into the floor.
#include <cinttypes>
#include <cstdio>

#include "pit.hpp"

// These take meters from the middle of the pit, and give millimeters on the map grid.
static pit::Position position(int64_t x, int64_t y) {
  return {(650'000 + x) * 1000, (4'760'000 + y) * 1000};
}

static pit::Point point(int64_t x, int64_t y, int64_t z) {
  return {position(x, y).x, position(x, y).y, z * 1000};
}

// The lip or the toe of a bench, as a closed square.
static std::vector<pit::Point> ring(int64_t r, int64_t z) {
  return {point(-r, -r, z), point(r, -r, z), point(r, r, z), point(-r, r, z), point(-r, -r, z)};
}

int main() {
  pit::Surface surface;
  surface.add_points({point(-100, -100, 1200), point(100, -100, 1200), point(100, 100, 1200),
                      point(-100, 100, 1200), point(0, 0, 1185), point(20, -10, 1185)});
  surface.add_breakline(ring(70, 1200));
  surface.add_breakline(ring(60, 1185));
  surface.add_breakline({point(-50, 20, 1185), point(50, 20, 1185)});  // A drain across the floor.
  std::printf("Week 1: %.0f m3 above 1100 m\n", surface.volume_above(1'100'000) / 1e9);

  // Only the ground that was dug is measured again.
  auto week = surface.replace_area({position(-40, -40), position(40, -40), position(40, 40), position(-40, 40)},
                                   {point(0, 0, 1170)}, {ring(40, 1185), ring(30, 1170)});
  std::printf("Week 2: %.0f m3 cut, %.0f m3 filled\n", week.cut / 1e9, week.fill / 1e9);
  for (const auto &line : week.removed) {
    std::printf("Breakline %" PRId64 " was cut into %zu pieces\n", line.id, line.pieces.size());
  }
  for (const auto &line : surface.breaklines()) {
    std::printf("Breakline %" PRId64 " has %zu points\n", line.id, line.points.size());
  }

  try {
    surface.add_breakline({point(0, 50, 1185), point(0, 65, 1192)});
  } catch (const pit::Refused &refused) {
    std::printf("Refused: %s\n", refused.what());
  }

  if (auto height = surface.height_at(position(35, 0))) {
    std::printf("Height 35 m east of the middle: %.3f m\n", *height / 1000);
  }

  for (const auto &contour : surface.contours({1'180'000, 1'190'000})) {
    std::printf("Contour at %.0f m: %zu points\n", contour.level / 1000.0, contour.points.size());
  }

  std::puts("Section eastward:");
  for (const auto &station : surface.cross_section(position(0, 0), position(80, 0))) {
    std::printf("%6.1f m along, %.1f m high\n", station.distance / 1000, station.z / 1000);
  }
}
