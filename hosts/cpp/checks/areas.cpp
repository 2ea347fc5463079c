// Replaces areas of large surfaces, and checks the answers and how long they take. It fails if an
// area takes much longer in a whole mine than in a patch that only just holds it.
#include <algorithm>
#include <cmath>

#include "check.hpp"
#include "pit.hpp"
#include "surveys.hpp"
#include "timing.hpp"

// The columns and rows from `start` up to `end`, a meter apart.
static Points grid(int64_t start, int64_t end, int64_t z, int64_t shift = 0) {
  Points points;
  for (int64_t y = start; y < end; y++)
    for (int64_t x = start; x < end; x++) points.push_back({x * 1000 + shift, y * 1000 + shift / 2, z});
  return points;
}

// Lowers a floor of 10,000 points by a meter a week, and returns the least time that a week took.
static double dig_a_week(pit::Surface &surface) {
  Positions area = positions_of(square(449'500, 549'500));
  double least = INFINITY;
  for (int64_t week = 1; week <= 5; week++) {
    Points floor = grid(450, 550, -1000 * week);
    pit::Replacement answer;
    least = std::min(least, seconds([&] { answer = surface.replace_area(area, floor, {}); }));
    CHECK(std::abs(answer.cut - 10'000e9) < 1e9 && answer.fill == 0);
  }
  return least;
}

// Each of these small areas trims a breakline, removes four points, and brings a point and a line.
static double dig_holes(pit::Surface &surface) {
  double least = INFINITY;
  for (int64_t y = 410'000; y < 440'000; y += 5000) {
    least = std::min(least, seconds([&] {
      for (int64_t x = 410'000; x < 590'000; x += 5000) {
        surface.add_breakline({{x - 1000, y, 0}, {x + 2000, y + 1000, 0}});
        Positions area = {{x - 500, y - 500}, {x + 1500, y - 500}, {x + 1500, y + 1500}, {x - 500, y + 1500}};
        auto answer = surface.replace_area(area, {{x + 700, y, -90}}, {{{x, y, -9}, {x, y + 900, -9}}});
        CHECK(answer.removed.size() == 1 && answer.removed[0].pieces.size() == 2 && answer.fill == 0);
      }
    }));
  }
  return least;
}

static void replacing_is_local() {
  pit::Surface patch = surface_of(grid(400, 600, 0)), mine = surface_of(grid(0, 1000, 0));
  for (int64_t y = 0; y < 400'000; y += 2000)
    for (int64_t x = 0; x < 999'000; x += 2000) mine.add_breakline({{x, y, 0}, {x + 1000, y, 0}});

  for (auto [name, dig] : {std::pair{"10,000 points", dig_a_week}, {"36 small areas", dig_holes}}) {
    double alone = dig(patch), in_mine = dig(mine);
    std::printf("%9.1f ms alone, %.1f ms in the mine: %s\n", alone * 1e3, in_mine * 1e3, name);
    CHECK(in_mine <= 3 * alone && in_mine < 1.0);
  }
}

// The outline has to stay the same, so that cut less fill is the fall in the volume.
static void replace(const char *name, pit::Surface surface, const Points &corners, const Points &points,
                    const std::vector<Points> &lines = {}) {
  double before = surface.volume_above(-100'000);
  pit::Replacement answer;
  print_time(name, [&] { answer = surface.replace_area(positions_of(corners), points, lines); });
  CHECK(answer.cut > 0);
  CHECK(std::abs(answer.cut - answer.fill - (before - surface.volume_above(-100'000))) < before * 1e-14);
}

static Points circle(int count, double radius, int64_t center, int64_t z) {
  Points points;
  for (int i = 0; i < count; i++) {
    double angle = 2 * M_PI * i / count;
    points.push_back({center + std::llround(radius * std::cos(angle)), center + std::llround(radius * std::sin(angle)), z});
  }
  return points;
}

static void whole_mines() {
  replace("a million points with a million others", surface_of(grid(0, 1000, 0)), square(1, 998'999),
          grid(1, 998, -1000, 300));
  replace("a million points with one", surface_of(grid(0, 1000, 0)), square(1, 998'999), {{400'100, 500'200, -1000}});
  replace("an area of 100,000 corners", surface_of(grid(0, 1000, 0)),
          circle(100'000, 400'000, 500'000, 0), grid(450, 550, -1000, 300));
}

static void awkward_areas() {
  std::vector<Points> lines;
  for (const auto &p : grid(10, 190, -1000, 300)) lines.push_back({p, {p.x + 500, p.y + 100, p.z}});
  replace("32,400 new lines", surface_of(grid(0, 200, 0)), square(1, 198'999), {}, lines);

  pit::Surface ringed = surface_of(grid(0, 1000, 0));
  Points lip = circle(100'000, 400'000, 500'000, 0);
  lip.push_back(lip[0]);
  ringed.add_breakline(lip);
  replace("a bite from a lip of 100,000 legs", std::move(ringed), square(200'500, 230'500), grid(201, 230, -1000));

  pit::Surface wheel = surface_of(circle(20'000, 9e7, 0, 0));
  wheel.add_points({{0, 0, 0}});
  replace("the hub of 20,000 spokes", std::move(wheel), square(-9, 9), {{0, 0, -1000}});
}

// With any argument, it replaces whole mines instead, which is too slow to do after every change.
int main(int argument_count, char **) {
  if (argument_count > 1) {
    whole_mines();
  } else {
    replacing_is_local();
    awkward_areas();
  }
}
