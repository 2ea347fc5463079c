// Checks that an edit along a long breakline doesn't take much longer than loading the whole survey.
// Only the ratio of two processor times is judged, so the speed of the machine doesn't matter.
#include <algorithm>

#include "check.hpp"
#include "pit.hpp"
#include "strips.hpp"
#include "surveys.hpp"
#include "timing.hpp"

// An edit whose work is in proportion to the triangles it meets takes less time than loading. One
// that takes a step for each pair of them takes tens or hundreds of times as long.
constexpr double max_ratio = 4;

// A lip of 4 km starts in line with a row of points, and drifts away from it.
static void a_lip_that_leaves_a_row() {
  Points points;
  for (int64_t y : {0, 1000})
    for (int64_t x = 0; x <= 4'000'000; x += 250) points.push_back({x, y, 0});

  pit::Surface surface;
  double load = seconds([&] { surface.add_points(points); });
  double lip = seconds([&] { surface.add_breakline({{-250, 0, 0}, {4'000'250, 500, 0}}); });
  std::printf("the lip takes %.1f times as long as loading\n", lip / load);
  CHECK(lip <= max_ratio * load);
}

// Removing the breakline isn't timed, and nor is adding one that skims a row. Both can take a flip
// for each pair of points, as README.md says.
static bool is_quick_along(const Strip &strip) {
  pit::Surface surface;
  double load = seconds([&] { surface.add_points(strip.points); });
  bool is_quick = true;
  edit_along(surface, strip, [&](const std::string &edit, auto call) {
    double ratio = seconds(call) / load;
    if (ratio <= max_ratio || (strip.skims_a_row && edit == "add the breakline")) return;
    std::printf("%s: %s: %.0f times as long as loading\n", strip.name.c_str(), edit.c_str(), ratio);
    is_quick = false;
  });
  return is_quick;
}

int main() {
  auto all = strips(6000);
  CHECK(size_t(std::count_if(all.begin(), all.end(), is_quick_along)) == all.size());
  a_lip_that_leaves_a_row();
}
