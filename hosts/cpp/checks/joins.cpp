// Checks that joining long breaklines isn't much slower than adding them was, and redraws nothing
// along them. Only the ratio of two processor times is judged, so the speed of the machine doesn't
// matter.
#include "check.hpp"
#include "pit.hpp"
#include "surveys.hpp"
#include "timing.hpp"

// Adds these points and one or two lines, and joins the first line to the last.
static void check(const char *name, const Points &points, const std::vector<Points> &lines, size_t joined_size,
                  double max_ratio) {
  pit::Surface surface;
  double build = seconds([&] {
    surface.add_points(points);
    for (const Points &line : lines) surface.add_breakline(line);
  });
  double join = seconds([&] { surface.join_breaklines(1, lines.size()); });
  std::printf("%7.1f ms to build, %7.1f ms to join %s\n", build * 1e3, join * 1e3, name);
  auto after = surface.breaklines();
  CHECK(after.size() == 1 && after[0].points.size() == joined_size && join <= max_ratio * build);
}

// Drawing this leg is one of README.md's slow shapes, and so is taking it out.
static void a_leg_that_skims_a_row() {
  Points points;
  for (int64_t x = 0; x <= 1'000'000; x += 250)
    for (int64_t y : {-1000, 0, 1000, 2000}) points.push_back({x, y, 0});
  Points leg = {{-250, 0, 0}, {1'000'250, 1000, 0}}, tail = {{1'001'000, 1000, 0}, {1'002'000, 0, 0}};
  check("a leg that skims a row", points, {leg, tail}, 4, 0.1);
}

int main() {
  check("two halves of a million points", {}, {zigzag(0, 499'999), zigzag(500'000, 999'999)}, 1'000'000, 5);
  check("two lines on one course", {}, {zigzag(0, 99'999), zigzag(0, 99'999)}, 199'999, 5);
  check("a zigzag's ends, along its troughs", {}, {zigzag(0, 100'000)}, 100'002, 5);
  a_leg_that_skims_a_row();
}
