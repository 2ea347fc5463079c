// Runs every call on surveys of a million points, and on shapes that are hard to triangulate. It
// checks the answers, and prints how long each step takes.
#include <algorithm>
#include <cmath>
#include <random>

#include "check.hpp"
#include "pit.hpp"
#include "surveys.hpp"
#include "timing.hpp"

// A corner of a mine in the south Gobi, in UTM zone 48.
constexpr int64_t east = 650'000'000, north = 4'760'000'000, base = 1'000'000;

// The ground is one tilted plane, so every answer is known whichever triangles are used.
static pit::Point ground(int64_t x, int64_t y) { return {east + x, north + y, base + x}; }

// A hole or an overlap would change the volume, or break a contour.
static void check_square(const pit::Surface &surface, int64_t width) {
  print_time("volume", [&] {
    double expected = std::pow(width - 1234, 2) / 2 * width;
    CHECK(std::abs(surface.volume_above(base + 1234) / expected - 1) < 1e-14);
  });
  print_time("50 contours", [&] {
    std::vector<int64_t> levels;
    for (int i = 1; i <= 50; i++) levels.push_back(base + width * i / 51);
    auto contours = surface.contours(levels);
    CHECK(contours.size() == 50);
    for (const auto &line : contours) CHECK(line.points[0].y - line.points.back().y == width);
  });
  print_time("a cross section", [&] {
    auto stations = surface.cross_section({east - 5, north + 7}, {east + width + 5, north + width / 2});
    CHECK(stations.front().z == base && stations.back().z == base + width);
    for (const auto &station : stations) CHECK(std::abs(station.z - base - (station.x - east)) < 1e-3);
  });
}

static void scattered_survey() {
  constexpr int64_t width = 2'000'000;
  std::mt19937_64 random(1);
  auto scatter = [&](size_t count, int64_t low, int64_t size) {
    Points points;
    while (points.size() < count) {
      int64_t x = low + random() % size, y = low + random() % size;
      points.push_back(ground(x, y));
    }
    return points;
  };

  pit::Surface surface;
  auto points = scatter(1'000'000, 0, width);
  for (int64_t x : {int64_t{0}, width})
    for (int64_t y : {int64_t{0}, width}) points.push_back(ground(x, y));
  print_time("load 1,000,000 scattered points", [&] { surface.add_points(points); });

  auto week = scatter(10'000, 700'000, 200'000);
  Points stale;
  std::copy_if(points.begin(), points.end(), std::back_inserter(stale), [](const pit::Point &p) {
    return std::abs(p.x - east - 800'000) < 100'000 && std::abs(p.y - north - 800'000) < 100'000;
  });
  print_time("replace 10,000 of them", [&] {
    surface.remove_points(positions_of(stale));
    surface.add_points(week);
  });

  std::vector<int64_t> ids;
  print_time("add 90 rings of 1,000 legs", [&] {
    for (int radius = 50'000; radius < 950'000; radius += 10'000) {
      Points ring;
      for (int i = 0; i <= 1000; i++) {
        double angle = i % 1000 * M_PI / 500;
        ring.push_back(ground(width / 2 + radius * std::cos(angle), width / 2 + radius * std::sin(angle)));
      }
      ids.push_back(surface.add_breakline(ring));
    }
  });

  auto probes = scatter(1'000'000, 0, width);
  print_time("1,000,000 heights in random order", [&] {
    for (const auto &probe : probes) CHECK(surface.height_at({probe.x, probe.y}) == double(probe.z));
  });
  check_square(surface, width);
  print_time("remove the rings", [&] {
    for (int64_t id : ids) surface.remove_breakline(id);
  });
  print_time("list the triangles", [&] { CHECK(surface.triangles().size() > 2'000'000); });
  print_time("remove every point", [&] { surface.remove_points(positions_of(surface.points())); });
  CHECK(surface.points().empty());
}

// In a grid, the corners of every cell are on one circle.
static void grid_survey() {
  constexpr int64_t width = 999'000;
  Points points;
  for (int64_t y = 0; y <= width; y += 1000)
    for (int64_t x = 0; x <= width; x += 1000) points.push_back(ground(x, y));

  pit::Surface surface;
  print_time("load a grid of 1,000,000 points", [&] { surface.add_points(points); });
  print_time("add a breakline that skims two whole rows", [&] {
    surface.add_breakline({ground(0, 500'000), ground(width, 501'000)});
  });
  CHECK(surface.triangles().size() == 2 * 999 * 999);
  check_square(surface, width);
  print_time("remove it, listed row by row", [&] {
    surface.remove_breakline(1);
    surface.remove_points(positions_of(points));
  });

  // At the outline, each of these changes a fan of triangles as long as the row.
  points.resize(10'000);
  print_time("add 10 rows, one point to a call", [&] {
    for (const auto &point : points) surface.add_points({point});
  });
  CHECK(surface.triangles().size() == 2 * 999 * 9);
  print_time("remove a row, one point to a call", [&] {
    for (int i = 0; i < 1000; i++) surface.remove_points({{points[i].x, points[i].y}});
  });
  CHECK(surface.triangles().size() == 2 * 999 * 8);
}

static void awkward_surveys() {
  Points row, rim;
  for (int64_t i = 0; i < 100'000; i++) row.push_back(ground(i * 100, i * 30));
  pit::Surface line;
  print_time("a straight breakline of 100,000 points, alone", [&] { line.add_breakline(row); });
  CHECK(line.triangles().empty() && line.height_at({east + 50, north + 15}) == base + 50.0);

  for (int i = 0; i < 20'000; i++) {
    rim.push_back(ground(9e7 * std::cos(i * M_PI / 10'000), 9e7 * std::sin(i * M_PI / 10'000)));
  }
  pit::Surface wheel;
  print_time("a circle of 20,000 points", [&] { wheel.add_points(rim); });
  print_time("add and remove its center", [&] {
    wheel.add_points({ground(0, 0)});
    wheel.remove_points({{east, north}});
  });
  CHECK(wheel.height_at({east, north}) == double(base));
}

int main() {
  scattered_survey();
  grid_survey();
  awkward_surveys();
}
