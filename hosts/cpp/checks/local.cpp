// Checks that edits are local. The same small edits are made to a patch of ground that stands alone,
// and to that patch in the middle of a mine with a hundred times as many points. Only the ratio of
// the two times is judged, so the speed of the machine doesn't matter.
#include <algorithm>
#include <map>
#include <random>

#include "check.hpp"
#include "pit.hpp"
#include "surveys.hpp"
#include "timing.hpp"

// A local call takes less than twice as long in the mine. One pass over all of the mine's points,
// edges or breaklines makes it take thirty times as long or more.
constexpr double max_ratio = 4;

// The mine is a square of cells, each with one point, and the patch is in its middle.
constexpr int64_t east = 650'000'000, north = 4'760'000'000, cell = 2000;
constexpr int64_t mine_cells = 1000, patch_start = 450, patch_end = 550;
constexpr size_t rounds = 7, calls_per_round = 500;

static pit::Point point_in(int64_t column, int64_t row) {
  std::minstd_rand random((column * mine_cells + row + 1) * 2654435761 % 2147483647);
  int64_t x = random() % (cell / 2), y = random() % (cell / 2);
  return {east + column * cell + x, north + row * cell + y, x + y};
}

static bool is_in_patch(int64_t n) { return patch_start <= n && n < patch_end; }

static pit::Surface survey(int64_t start, int64_t end) {
  Points points;
  for (int64_t column = start; column < end; column++)
    for (int64_t row = start; row < end; row++) points.push_back(point_in(column, row));

  pit::Surface surface = surface_of(points);
  for (int64_t column = start; column + 1 < end; column += 2)
    for (int64_t row = start; row < end; row += 4)
      if (!is_in_patch(column) || !is_in_patch(row))
        surface.add_breakline({point_in(column, row), point_in(column + 1, row)});
  return surface;
}

// The least processor time that each kind of call has taken in a round, in microseconds a call.
// Other programs on the machine can only add to a round's time.
using Times = std::map<std::string, double>;

struct Cell {
  int64_t column, row;
};

// Makes each kind of call once in each of these cells, and leaves the surface as it was.
static void run_round(pit::Surface &surface, const std::vector<Cell> &cells, Times &times) {
  std::map<std::string, double> spent;
  auto tally = [&](const char *name, auto call) { spent[name] += seconds(call) * 1e6; };

  for (auto [column, row] : cells) {
    pit::Point p = point_in(column, row), q = point_in(column + 3, row + 1);
    pit::Point left = {p.x - 2 * cell, p.y, 0}, right = {p.x + 2 * cell, p.y, 0};
    int64_t id = 0;
    tally("remove a point", [&] { surface.remove_points({{p.x, p.y}}); });
    tally("ask a height", [&] { CHECK(surface.height_at({p.x, p.y})); });
    tally("add a breakline", [&] { id = surface.add_breakline({left, right}); });
    tally("add a point on a breakline", [&] { surface.add_points({p}); });
    tally("remove a point from a breakline", [&] { surface.remove_points({{p.x, p.y}}); });
    tally("refuse a breakline", [&] {
      try {
        surface.add_breakline({{p.x, p.y - cell, 0}, q});
        CHECK(!"the breakline was refused");
      } catch (const pit::Refused &) {
      }
    });
    tally("remove a breakline", [&] { surface.remove_breakline(id); });
    int64_t one = surface.add_breakline({left, point_in(column - 1, row + 1)});
    int64_t other = surface.add_breakline({point_in(column + 1, row + 1), right});
    tally("join two breaklines", [&] { id = surface.join_breaklines(one, other); });
    surface.remove_breakline(id);
    tally("add a point", [&] { surface.add_points({p}); });
    tally("change a height", [&] { surface.add_points({{q.x, q.y, column}}); });
    tally("cut a short section", [&] { CHECK(surface.cross_section({p.x, p.y}, {q.x, q.y}).size() > 1); });
    tally("remove two points", [&] { surface.remove_points({{left.x, left.y}, {right.x, right.y}}); });

    // The breakline's ends may have been on surveyed points.
    surface.add_points({point_in(column - 2, row), point_in(column + 2, row)});
  }

  for (auto [name, total] : spent) {
    double mean = total / cells.size();
    times[name] = times.count(name) ? std::min(times[name], mean) : mean;
  }
}

int main() {
  pit::Surface patch = survey(patch_start, patch_end), mine = survey(0, mine_cells);
  Times in_patch, in_mine;
  std::mt19937_64 random(1);
  auto inside = [&] { return patch_start + 5 + int64_t(random() % (patch_end - patch_start - 10)); };
  for (size_t round = 0; round < rounds; round++) {
    std::vector<Cell> cells;
    while (cells.size() < calls_per_round) cells.push_back({inside(), inside()});
    run_round(patch, cells, in_patch);
    run_round(mine, cells, in_mine);
  }

  for (auto [name, time] : in_patch)
    std::printf("%6.1f us alone, %6.1f us in the mine: %s\n", time, in_mine[name], name.c_str());
  for (auto [name, time] : in_patch) CHECK(in_mine[name] <= max_ratio * time);
}
