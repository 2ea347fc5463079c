// Checks that a breakline isn't slow to add or to refuse, however far it follows another or itself.
// Only the ratio of two processor times is judged, so the speed of the machine doesn't matter.
#include <algorithm>

#include "check.hpp"
#include "pit.hpp"
#include "surveys.hpp"
#include "timing.hpp"

// Each line takes up to about twice as long as building the surface that it's added to. Following a
// stretch again from each leg or point makes that hundreds of times.
constexpr double max_ratio = 10;

static std::string answer_to(pit::Surface &surface, const Points &line) {
  try {
    surface.add_breakline(line);
    return "accepted";
  } catch (const pit::Refused &refused) {
    return refused.what();
  }
}

// Adds the line, forward and backward, to a surface that has these points and the first breakline.
static void check(const char *name, const Points &points, const Points &first, Points line, std::string expected) {
  for (int direction = 0; direction < 2; direction++) {
    pit::Surface surface;
    double build = seconds([&] {
      surface.add_points(points);
      surface.add_breakline(first);
    });
    std::string answer;
    double add = seconds([&] { answer = answer_to(surface, line); });
    std::printf("%6.1f ms to build, %6.1f ms for %s: %s\n", build * 1e3, add * 1e3, name, answer.c_str());
    CHECK(answer == expected && add <= max_ratio * build);
    std::reverse(line.begin(), line.end());
  }
}

static Points joined(std::initializer_list<Points> parts) {
  Points line;
  for (const Points &part : parts) line.insert(line.end(), part.begin(), part.end());
  return line;
}

static const std::string crosses = "the breakline would cross breakline 1";

static void along_a_zigzag() {
  Points lip = zigzag(0, 99'999), start = joined({{{1000, -5000, 0}}, zigzag(1, 99'998)});
  check("a line over a zigzag", {}, lip, joined({start, {{99'998'000, 5000, 0}}}), crosses);
  check("a line along a zigzag", {}, lip, joined({start, {{99'998'000, -5000, 0}}}), "accepted");
}

// The two legs where the lines join are met again at each of the points.
static void from_a_closely_surveyed_leg() {
  Points points;
  for (int64_t x = -20'000; x < 0; x++) points.push_back({x * 1000, 0, 0});
  Points lip = joined({{{-30'000'000, 0, 0}}, zigzag(0, 20'000)});
  Points start = {{-25'000'000, -5000, 0}, {-25'000'000, 0, 0}};
  Points line = joined({start, zigzag(0, 19'998), {{19'998'000, -5000, 0}}});
  check("a line that joins on a long leg", points, lip, line, "accepted");
}

// The line comes back around, and runs along its own first half.
static void along_itself() {
  Points far_away = zigzag(100'000, 150'000);
  Points start = joined({zigzag(0, 20'001), {{20'001'000, 9000, 0}, {1000, 9000, 0}}, zigzag(1, 20'000)});
  Points over = joined({start, {{20'000'000, -5000, 0}}});
  check("a line over itself", {}, far_away, over, "the breakline would cross itself");
  check("a line along itself", {}, far_away, joined({start, {{20'000'000, 5000, 0}}}), "accepted");
}

static void around_a_ring() {
  Points ring = joined({zigzag(0, 50'000), {{50'000'000, 9000, 0}, {0, 9000, 0}, {0, 0, 0}}});
  check("the same ring again", {}, ring, ring, "accepted");
}

int main() {
  along_a_zigzag();
  from_a_closely_surveyed_leg();
  along_itself();
  around_a_ring();
}
