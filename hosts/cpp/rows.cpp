// Edits surveys that are made of closely spaced, straight rows of points, whose triangles are long
// and thin. Only ratios of processor times are judged, so the speed of the machine doesn't matter.
#include <cmath>
#include <ctime>
#include <string>

#include "check.hpp"
#include "pit.hpp"

using Points = std::vector<pit::Point>;

template <class Work>
static double seconds(Work work) {
  std::clock_t start = std::clock();
  work();
  return double(std::clock() - start) / CLOCKS_PER_SEC;
}

static int slow_count = 0;

static void judge(const std::string &name, double time, double yardstick, double max_ratio) {
  bool is_slow = time > max_ratio * yardstick;
  std::printf("%7.2f s against %5.2f s  %s%s\n", time, yardstick, name.c_str(), is_slow ? ": TOO SLOW" : "");
  std::fflush(stdout);
  slow_count += is_slow;
}

static bool is_near(double volume, double expected) { return std::abs(volume - expected) <= expected * 1e-14; }

// It has `legs` + 1 points, and each is a step further on.
static Points row(pit::Point start, pit::Position step, int64_t legs) {
  Points points;
  for (int64_t i = 0; i <= legs; i++) points.push_back({start.x + i * step.x, start.y + i * step.y, start.z});
  return points;
}

static Points operator+(Points points, const Points &more) {
  points.insert(points.end(), more.begin(), more.end());
  return points;
}

static pit::Surface surface_of(const Points &points) {
  pit::Surface surface;
  surface.add_points(points);
  return surface;
}

// Adding the lines may take twice as long as it does when their points are sent first. Returns the
// volume above level 0.
static double load_lines(const std::string &name, const Points &points, const std::vector<Points> &lines) {
  pit::Surface plain = surface_of(points), primed = surface_of(points);
  Points all;
  for (const auto &line : lines) all = std::move(all) + line;
  double yardstick = seconds([&] {
    primed.add_points(all);
    for (const auto &line : lines) primed.add_breakline(line);
  });
  judge(name, seconds([&] { for (const auto &line : lines) plain.add_breakline(line); }), yardstick, 2);
  CHECK(plain.volume_above(0) == primed.volume_above(0));
  return plain.volume_above(0);
}

// The outermost is first.
static std::vector<Points> benches(int64_t count, int64_t spacing) {
  std::vector<Points> rings;
  for (int64_t k = count - 1; k >= 0; k--) {
    int64_t r = 500'000 + 20'000 * k, z = 10'000 * k, legs = 2 * r / spacing;
    rings.push_back(row({-r, -r, z}, {spacing, 0}, legs - 1) + row({r, -r, z}, {0, spacing}, legs - 1) +
                    row({r, r, z}, {-spacing, 0}, legs - 1) + row({-r, r, z}, {0, -spacing}, legs));
  }
  return rings;
}

static void all_the_benches() { CHECK(is_near(load_lines("25 benches", {}, benches(25, 50)), 377'877'902.4e9)); }

static void a_line_across_a_fan() {
  std::vector<Points> lines = {row({0, 0, 10'000}, {10, 0}, 100'000), row({0, 50'000, 0}, {10, 0}, 100'000)};
  CHECK(is_near(load_lines("a line across a fan", {{0, 100'000, 0}, {1'000'000, 100'000, 0}}, lines), 250'000e9));
}

// With any argument, it runs the cases that are too large to run after every change.
int main(int argument_count, char **) {
  if (argument_count > 1) {
    all_the_benches();
  } else {
    a_line_across_a_fan();
  }
  CHECK(slow_count == 0);
}
