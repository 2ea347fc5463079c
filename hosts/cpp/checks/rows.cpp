// Edits surveys that are made of closely spaced, straight rows of points, whose triangles are long
// and thin. Only ratios of processor times are judged, so the speed of the machine doesn't matter.
#include <algorithm>
#include <cmath>
#include <string>
#include <tuple>

#include "check.hpp"
#include "pit.hpp"
#include "surveys.hpp"
#include "timing.hpp"

static int slow_count = 0;

// `measure` returns a time and its yardstick. Other programs on the machine can add to either, so it
// gets three tries.
template <class Measure>
static void judge(const std::string &name, double max_ratio, Measure measure) {
  for (int tries = 0; tries < 3; tries++) {
    auto [time, yardstick] = measure();
    std::printf("%7.2f s against %5.2f s  %s\n", time, yardstick, name.c_str());
    std::fflush(stdout);
    if (time <= max_ratio * yardstick) return;
  }
  std::printf("too slow: %s\n", name.c_str());
  slow_count++;
}

static bool is_near(double volume, double expected) { return std::abs(volume - expected) <= expected * 1e-14; }

// It has `legs` + 1 points, and each is a step further on.
static Points row(pit::Point start, pit::Position step, int64_t legs) {
  Points points;
  for (int64_t i = 0; i <= legs; i++) points.push_back({start.x + i * step.x, start.y + i * step.y, start.z});
  return points;
}

static Points operator+(Points points, const Points &more) {
  points.insert(points.end(), more.begin(), more.end());
  return points;
}

// How a survey lies on the map. The first three keep rows exactly straight, if their x and y are
// multiples of five. Uneven ground is raised by up to 2 m, which differs from one point to the next.
struct Lie {
  std::string name;
  double cosine, sine;
  int64_t roughness;
  bool is_rounded = false;

  Points operator()(Points points) const {
    for (auto &[x, y, z] : points) {
      z += uint64_t(x * 7919 + y * 104'729) * 0x9e3779b97f4a7c15 / 4096 % (roughness + 1);
      std::tie(x, y) = std::pair(std::llround(x * cosine - y * sine), std::llround(x * sine + y * cosine));
    }
    return points;
  }
};

static const Lie lies[] = {
    {"level", 1, 0, 0},
    {"uneven and turned north", 0, 1, 2000},
    {"uneven and slanting", -0.8, 0.6, 2000},
    {"slanting and rounded", std::cos(0.5), std::sin(0.5), 0, true},
};

// Adding the lines may take twice as long as it does when their points are sent first. Returns the
// volume above level 0.
static double load_lines(const std::string &name, const Points &points, const std::vector<Points> &lines) {
  Points all;
  for (const auto &line : lines) all = std::move(all) + line;
  double volume = 0;
  judge(name, 2, [&] {
    pit::Surface plain = surface_of(points), primed = surface_of(points);
    auto add_lines = [&](pit::Surface &surface) {
      return seconds([&] { for (const auto &line : lines) surface.add_breakline(line); });
    };
    double time = add_lines(plain), head_start = seconds([&] { primed.add_points(all); });
    double yardstick = head_start + add_lines(primed);
    volume = plain.volume_above(0);
    CHECK(volume == primed.volume_above(0));
    return std::pair(time, yardstick);
  });
  return volume;
}

// The outermost is first.
static std::vector<Points> benches(int64_t count, int64_t spacing) {
  std::vector<Points> rings;
  for (int64_t k = count - 1; k >= 0; k--) {
    int64_t r = 500'000 + 20'000 * k, z = 10'000 * k, legs = 2 * r / spacing;
    rings.push_back(row({-r, -r, z}, {spacing, 0}, legs - 1) + row({r, -r, z}, {0, spacing}, legs - 1) +
                    row({r, r, z}, {-spacing, 0}, legs - 1) + row({-r, r, z}, {0, -spacing}, legs));
  }
  return rings;
}

static void all_the_benches() { CHECK(is_near(load_lines("25 benches", {}, benches(25, 50)), 377'877'902.4e9)); }

static void a_line_across_a_fan() {
  std::vector<Points> lines = {row({0, 0, 10'000}, {10, 0}, 100'000), row({0, 50'000, 0}, {10, 0}, 100'000)};
  CHECK(is_near(load_lines("a line across a fan", {{0, 100'000, 0}, {1'000'000, 100'000, 0}}, lines), 250'000e9));
}

// A new line's points aren't in the surface yet, wherever it is among the thin triangles.
static void lines_among_rows(const Lie &lie) {
  auto line = [&](int64_t y) { return lie(row({0, y, y}, {20, 0}, 20'000)); };
  load_lines(lie.name + ": between two rows", line(0) + line(100'000), {line(50'000)});
  load_lines(lie.name + ": beside the outline", line(0), {line(50'000), line(-50'000)});

  std::vector<Points> rings;
  for (const auto &ring : benches(2, 200)) rings.push_back(lie(ring));
  load_lines(lie.name + ": benches from the top", {}, rings);
  std::reverse(rings.begin(), rings.end());
  load_lines(lie.name + ": benches from the bottom", {}, rings);
}

// Removing the point may take five times as long as loading the rest, whose ground it has to leave.
// Returns the volume above level 0.
static double remove_hub(const std::string &name, const Points &rest, pit::Point hub, const Points &line = {}) {
  double volume = 0;
  judge(name, 5, [&] {
    pit::Surface surface;
    double yardstick = seconds([&] { surface.add_points(rest); });
    if (!line.empty()) surface.add_breakline(line);
    volume = surface.volume_above(0);
    surface.add_points({hub});
    double time = seconds([&] { surface.remove_points({{hub.x, hub.y}}); });
    CHECK(surface.volume_above(0) == volume);
    return std::pair(time, yardstick);
  });
  return volume;
}

// They are a kilometer long, and as far apart.
static Points two_rows(int64_t spacing) {
  int64_t legs = 1'000'000 / spacing;
  return row({0, 0, 10'000}, {spacing, 0}, legs) + row({0, 1'000'000, 10'000}, {spacing, 0}, legs);
}

static void a_point_between_two_rows() {
  CHECK(is_near(remove_hub("a point between two rows", two_rows(20), {500'000, 500'000, 0}), 10'000'000e9));
}

// Each of these points has thousands of neighbors.
static void points_among_rows(const Lie &lie) {
  auto remove = [&](const char *name, const Points &rest, int64_t x, int64_t y, const Points &line = {}) {
    remove_hub(lie.name + ": " + name, lie(rest), lie({{x, y, 0}})[0], lie(line));
  };
  Points rows = two_rows(100), ring = benches(1, 200)[0];
  remove("a point midway between rows", rows, 500'000, 500'000);
  remove("a point nearer one row", rows, 300'000, 200'000);
  remove("a point on the outline between rows", rows, 0, 500'000);
  remove("a point beyond the ends of rows", rows, -200'000, 400'000);
  remove("a point beside rows", rows, 500'000, -500'000);
  remove("a point within a square", ring, 1000, 2000);
  remove("a point on a line between rows", rows, 500'000, 500'000, {{500'000, 0, 0}, {500'000, 1'000'000, 0}});
  remove("a point on a line along rows", rows, 500'000, 100'000, {{-900'000, 100'000, 0}, {1'900'000, 100'000, 0}});
}

// Replacing the area around the point with nothing may take twenty times as long as loading.
static pit::Replacement clear_hub(const std::string &name, const Points &points, const Points &area) {
  pit::Replacement answer;
  judge(name, 20, [&] {
    pit::Surface surface;
    double yardstick = seconds([&] { surface.add_points(points); });
    double before = surface.volume_above(0);
    double time = seconds([&] { answer = surface.replace_area(positions_of(area), {}, {}); });
    CHECK(is_near(before - answer.cut + answer.fill, surface.volume_above(0)));
    return std::pair(time, yardstick);
  });
  return answer;
}

static void an_area_between_two_rows() {
  auto answer = clear_hub("an area between two rows", two_rows(50) + Points{{500'000, 500'000, 0}},
                          square(499'000, 501'000));
  CHECK(answer.cut == 0 && is_near(answer.fill, 1e16 / 3));
}

// They fill a square, run east, and are 20 m apart with a point every 100 mm.
static Points profiles(int64_t width, int64_t z) {
  Points points;
  for (int64_t y = 0; y <= width; y += 20'000) points = std::move(points) + row({0, y, z}, {100, 0}, width / 100);
  return points;
}

static Points transposed(Points points) {
  for (auto &point : points) std::swap(point.x, point.y);
  return points;
}

// Replacing the old points with lines that cross them may take five times as long as with lines
// that run the same way.
static pit::Replacement resurvey(const std::string &name, const Points &old, const Points &area,
                                 const Points &crossing, const Points &parallel) {
  pit::Replacement answer;
  auto replace = [&](const Points &points) {
    pit::Surface surface = surface_of(old);
    return seconds([&] { answer = surface.replace_area(positions_of(area), points, {}); });
  };
  judge(name, 5, [&] {
    double yardstick = replace(parallel);
    return std::pair(replace(crossing), yardstick);
  });
  return answer;
}

static void profiles_the_other_way() {
  Points lower = profiles(1'000'000, -5000);
  auto answer = resurvey("a square kilometer of profiles", profiles(1'000'000, 0), square(-1000, 1'001'000),
                         transposed(lower), lower);
  CHECK(is_near(answer.cut, 5'000'000e9) && answer.fill == 0);
}

// Raises each point by a function of where it is.
template <class Rise>
static Points raised(Points points, Rise rise) {
  for (auto &point : points) point.z += std::llround(rise(point.x, point.y));
  return points;
}

// The old ground and the new never share a range of height in one place.
static void profiles_that_cross(const Lie &lie) {
  constexpr int64_t width = 160'000;
  auto cross = [&](const char *name, const Points &old, const Points &crossing, const Points &parallel) {
    return resurvey(lie.name + ": " + name, lie(old), lie(square(-width, 2 * width)), lie(crossing), lie(parallel));
  };

  // Rounding makes the two outlines differ a little.
  double slack = lie.is_rounded ? 1e-4 : 1e-14;
  auto is_balanced = [&](const Points &old, const Points &fresh, const pit::Replacement &answer) {
    double before = surface_of(lie(old)).volume_above(-100'000);
    double after = surface_of(lie(fresh)).volume_above(-100'000);
    return std::abs(answer.cut - answer.fill - (before - after)) < before * slack;
  };

  Points old = profiles(width, 0), lower = profiles(width, -5000);
  auto answer = cross("a floor", old, transposed(lower), lower);
  CHECK(answer.fill == 0 && is_balanced(old, transposed(lower), answer));
  answer = cross("a dump", lower, transposed(old), old);
  CHECK(answer.cut == 0 && is_balanced(lower, transposed(old), answer));

  auto hill = [](double x, double y) { return 0.1 * x + 4000 * std::sin(y / 40'000); };
  Points hillside = raised(old, hill), stripped = raised(transposed(lower), hill);
  answer = cross("a hillside", hillside, stripped, raised(lower, hill));
  CHECK(answer.fill == 0 && is_balanced(hillside, stripped, answer));

  // The outlines cross too.
  CHECK(cross("lines at a slant", old, Lie{"", 0.8, 0.6, 0}(lower), lower).fill == 0);
  CHECK(cross("a single line", old, row({80'000, 0, -5000}, {0, 100}, width / 100), lower).fill == 0);
}

// The new ground is a ramp through the old, so their ranges of height overlap along a seam. That isn't
// timed. The answer mustn't depend on the order that the old points came in.
static void a_ramp_through_profiles() {
  Points old = profiles(160'000, 0);
  Points ramp = raised(transposed(old), [](double x, double y) { return (x + y - 160'000) / 20; });
  auto area = positions_of(square(-1000, 161'000));
  auto answer = surface_of(old).replace_area(area, ramp, {});
  CHECK(is_near(answer.cut, std::pow(160'000, 3) / 120) && is_near(answer.fill, answer.cut));

  pit::Surface backward;
  for (size_t end = old.size(); end > 0; end -= 1601) backward.add_points({&old[end - 1601], old.data() + end});
  auto again = backward.replace_area(area, ramp, {});
  CHECK(again.cut == answer.cut && again.fill == answer.fill);
}

// The new outline's corners face long, straight rows of the old, so each has thousands of edges.
static void profiles_at_a_slant() {
  Points lower = profiles(1'000'000, -5000), turned = Lie{"", 0.8, 0.6, 0}(lower);
  for (auto &point : turned) point = {point.x + 400'000, point.y - 200'000, point.z};
  auto answer = resurvey("a square kilometer at a slant", profiles(1'000'000, 0), square(-300'000, 1'300'000),
                         turned, lower);
  CHECK(answer.fill == 0);
}

// On level ground, the old triangles around the point only touch the range of the new.
static void areas_among_rows(const Lie &lie) {
  Lie level = {lie.name, lie.cosine, lie.sine, 0};
  for (int64_t z : {0, 20'000}) {
    auto answer = clear_hub(lie.name + (z ? ": a peak" : ": a hollow") + " between level rows",
                            level(two_rows(200) + Points{{500'000, 500'000, z}}), level(square(499'000, 501'000)));
    CHECK((z ? answer.fill : answer.cut) == 0);
  }
}

// With any argument, it runs the cases that are too large to run after every change.
int main(int argument_count, char **) {
  if (argument_count > 1) {
    all_the_benches();
    profiles_the_other_way();
    profiles_at_a_slant();
  } else {
    a_line_across_a_fan();
    for (const Lie &lie : lies) lines_among_rows(lie);
    a_point_between_two_rows();
    for (const Lie &lie : lies) points_among_rows(lie);
    an_area_between_two_rows();
    for (const Lie &lie : lies) areas_among_rows(lie);
    for (const Lie &lie : lies) profiles_that_cross(lie);
    a_ramp_through_profiles();
  }
  CHECK(slow_count == 0);
}
