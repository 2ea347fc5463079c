// Tests each call as a C++ program sees it.
#include <cmath>
#include <thread>

#include "check.hpp"
#include "pit.hpp"
#include "surveys.hpp"

// Returns the refusal that the call has to end in.
template <class Call>
static pit::Refused refusal_of(Call call) {
  try {
    call();
  } catch (const pit::Refused &refused) {
    return refused;
  }
  CHECK(!"the call was refused");
}

// A square of 10 m, with a peak of 6 m in the middle.
static pit::Surface pyramid() {
  pit::Surface surface;
  surface.add_points({{0, 0, 0}, {10000, 0, 0}, {10000, 10000, 0}, {0, 10000, 0}, {5000, 5000, 6000}});
  return surface;
}

static void points_become_triangles() {
  pit::Surface surface;
  surface.add_points({});
  CHECK(surface.points().empty() && surface.triangles().empty());
  surface = pyramid();
  CHECK(surface.points().size() == 5 && surface.triangles().size() == 4);
}

static void a_surface_can_be_moved() {
  std::vector<pit::Surface> weeks;
  for (int week = 0; week < 5; week++) weeks.push_back(pyramid());
  weeks[0].add_points({{20000, 5000, 0}});
  CHECK(weeks[0].triangles().size() == 5 && weeks[4].triangles().size() == 4);
}

static void a_bad_number_is_an_exception() {
  pit::Surface surface = pyramid();
  auto refused = refusal_of([&] { surface.add_points({{1, 1, 1}, {INT64_MIN, 0, 0}}); });
  CHECK(refused.reason.kind == pit_Refusal_out_of_range && refused.reason.out_of_range == 1);
  CHECK(refused.what() == std::string("item 1 has a number beyond 100000000000 mm"));
  CHECK(surface.points().size() == 5);
  CHECK(refusal_of([&] { surface.cross_section({0, 0}, {INT64_MAX, 0}); }).reason.out_of_range == 1);
  CHECK(refusal_of([&] { surface.contours({0, 1, INT64_MAX}); }).reason.out_of_range == 2);
}

static void heights_are_interpolated() {
  pit::Surface surface = pyramid();
  CHECK(surface.height_at({5000, 5000}) == 6000.0);
  CHECK(surface.height_at({5000, 2500}) == 3000.0);
  CHECK(!surface.height_at({5000, -1}));
}

static void a_point_is_removed_once() {
  pit::Surface surface = pyramid();
  surface.remove_points({{5000, 5000}});
  CHECK(surface.triangles().size() == 2 && surface.height_at({5000, 5000}) == 0.0);
  auto refused = refusal_of([&] { surface.remove_points({{5000, 5000}}); });
  CHECK(refused.reason.kind == pit_Refusal_no_such_point);
}

static void a_crossing_breakline_is_refused() {
  pit::Surface surface = pyramid();
  int64_t lip = surface.add_breakline({{0, 4000, 100}, {10000, 4000, 100}});
  CHECK(surface.height_at({5000, 4000}) == 100.0);

  Points ramp = {{3000, 0, 0}, {3000, 10000, 0}};
  auto refused = refusal_of([&] { surface.add_breakline(ramp); });
  CHECK(refused.reason.kind == pit_Refusal_crosses_breakline);
  CHECK(refused.reason.crosses_breakline == lip && surface.points().size() == 7);

  surface.remove_breakline(lip);
  CHECK(refusal_of([&] { surface.remove_breakline(lip); }).reason.no_such_breakline == lip);
  CHECK(surface.add_breakline(ramp) != lip);
}

static void breaklines_are_listed() {
  pit::Surface surface = pyramid();
  CHECK(surface.breaklines().empty());
  int64_t lip = surface.add_breakline({{0, 4000, 100}, {10000, 4000, 100}});
  surface.add_points({{10000, 4000, 70}});
  auto lines = surface.breaklines();
  CHECK(lines.size() == 1 && lines[0].id == lip && lines[0].points.size() == 2);
  CHECK(lines[0].points[1].x == 10000 && lines[0].points[1].z == 70);
}

static void breaklines_are_joined() {
  pit::Surface surface = pyramid();
  int64_t south = surface.add_breakline({{0, 0, 0}, {10000, 0, 0}});
  int64_t north = surface.add_breakline({{0, 10000, 0}, {10000, 10000, 0}});
  int64_t lip = surface.join_breaklines(north, south);
  auto lines = surface.breaklines();
  CHECK(lines.size() == 1 && lines[0].id == lip && lines[0].points.size() == 4);
  CHECK(lines[0].points[0].y == 10000 && lines[0].points[3].y == 0);

  int64_t ring = surface.join_breaklines(lip, lip);
  auto refused = refusal_of([&] { surface.join_breaklines(ring, INT64_MIN); });
  CHECK(refused.reason.kind == pit_Refusal_is_ring && refused.reason.is_ring == ring);
  CHECK(refused.what() == std::string("breakline 4 is a ring, which has no ends"));
  CHECK(refusal_of([&] { surface.join_breaklines(INT64_MIN, ring); }).reason.no_such_breakline == INT64_MIN);
}

static void an_area_is_replaced() {
  pit::Surface surface = pyramid();
  surface.add_breakline({{0, 0, 0}, {10000, 10000, 0}});
  Positions area = {{2000, 2000}, {8000, 2000}, {8000, 8000}, {2000, 8000}};
  Points toe = {{3000, 5000, 0}, {7000, 5000, 0}};

  auto refused = refusal_of([&] { surface.replace_area(area, {}, {toe, {}}); });
  pit_Fault fault = refused.reason.cannot_replace;
  CHECK(refused.reason.kind == pit_Refusal_cannot_replace && fault.problem.kind == pit_Problem_too_short);
  CHECK(fault.item.kind == pit_Item_line && fault.item.line == 1);
  CHECK(refused.what() == std::string("new line 1 needs two different points"));

  auto answer = surface.replace_area(area, {{5000, 7000, 9000}}, {toe});
  CHECK(answer.line_ids == std::vector<int64_t>{4} && answer.removed.size() == 1);
  CHECK(answer.removed[0].id == 1 && (answer.removed[0].pieces == std::vector<int64_t>{2, 3}));
  CHECK(answer.cut > 0 && answer.fill > 0);
  CHECK(std::abs(answer.cut - answer.fill - (200e9 - surface.volume_above(0))) < 1);
}

static void a_grazed_lip_is_named() {
  pit::Surface surface;
  surface.add_breakline({{0, 0, 10'000}, {100'000, 30'001, 10'000}});
  auto refused = refusal_of([&] {
    surface.replace_area({{20'000, 6000}, {80'000, 24'000}, {80'000, 40'000}, {20'000, 40'000}}, {}, {});
  });
  pit_Fault fault = refused.reason.cannot_replace;
  CHECK(refused.reason.kind == pit_Refusal_cannot_replace && fault.problem.kind == pit_Problem_grazes_edge);
  CHECK(fault.item.kind == pit_Item_breakline && fault.item.breakline == 1);
  CHECK(refused.what() == std::string("breakline 1 grazes the edge of the area"));
}

static void a_cross_section_goes_over_the_peak() {
  auto stations = pyramid().cross_section({-1000, 5000}, {7500, 5000});
  CHECK(stations.size() == 3);
  CHECK(stations[0].distance == 1000.0 && stations[0].z == 0.0);
  CHECK(stations[1].x == 5000.0 && stations[1].y == 5000.0 && stations[1].z == 6000.0);
  CHECK(stations[2].distance == 8500.0 && stations[2].z == 3000.0);
}

static void contours_ring_the_peak() {
  auto contours = pyramid().contours({3000, 9000, 1500});
  CHECK(contours.size() == 2 && contours[0].level == 1500 && contours[1].level == 3000);
  const auto &ring = contours[1].points;
  CHECK(ring.size() == 5 && ring[0].x == 2500.0 && ring[1].x == 7500.0 && ring[4].y == 2500.0);
}

static void a_volume_is_in_cubic_millimeters() {
  CHECK(pyramid().volume_above(0) == 200e9);
  CHECK(pyramid().volume_above(3000) == 25e9);
  CHECK(refusal_of([] { pyramid().volume_above(INT64_MAX); }).reason.kind == pit_Refusal_out_of_range);
}

static void several_threads_read_at_once() {
  Points points;
  for (int64_t i = 0; i < 2500; i++) points.push_back({i % 50 * 1000, i / 50 * 1000, i % 50 * 1000});
  pit::Surface surface = surface_of(points);

  std::vector<std::thread> readers;
  for (int64_t y = 0; y < 4; y++) {
    readers.emplace_back([&surface = std::as_const(surface), y] {
      for (int64_t x = 0; x < 49000; x += 490) {
        CHECK(surface.height_at({x, y * 999}) == double(x));
        CHECK(surface.cross_section({-9, y}, {x, 40000}).back().z == x);
        CHECK(surface.contours({x + 1}).size() == 1);
        CHECK(surface.volume_above(x) == (49000 - x) * (49000 - x) * 24500.0);
      }
    });
  }
  for (auto &reader : readers) reader.join();
}

int main() {
  points_become_triangles();
  a_surface_can_be_moved();
  a_bad_number_is_an_exception();
  heights_are_interpolated();
  a_point_is_removed_once();
  a_crossing_breakline_is_refused();
  breaklines_are_listed();
  breaklines_are_joined();
  an_area_is_replaced();
  a_grazed_lip_is_named();
  a_cross_section_goes_over_the_peak();
  contours_ring_the_peak();
  a_volume_is_in_cubic_millimeters();
  several_threads_read_at_once();
  std::puts("The C++ tests passed.");
}
