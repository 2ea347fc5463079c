// Checks that an edit along a long breakline doesn't take much longer than loading the whole survey.
// Only the ratio of two processor times is judged, so the speed of the machine doesn't matter.
#include <ctime>

#include "check.hpp"
#include "pit.hpp"

template <class Call>
static double seconds(Call call) {
  std::clock_t start = std::clock();
  call();
  return double(std::clock() - start) / CLOCKS_PER_SEC;
}

// A lip of 4 km starts in line with a row of points, and drifts away from it.
static void a_lip_that_leaves_a_row() {
  std::vector<pit::Point> points;
  for (int64_t y : {0, 1000})
    for (int64_t x = 0; x <= 4'000'000; x += 250) points.push_back({x, y, 0});

  pit::Surface surface;
  double load = seconds([&] { surface.add_points(points); });
  double lip = seconds([&] { surface.add_breakline({{-250, 0, 0}, {4'000'250, 500, 0}}); });
  std::printf("the lip takes %.1f times as long as loading\n", lip / load);
  CHECK(lip <= 4 * load);
}

int main() { a_lip_that_leaves_a_row(); }
