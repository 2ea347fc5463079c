// Checks that an edit needs memory in proportion to the surface, by counting what the library
// allocates. The counts are the same on every run.
#include <algorithm>
#include <cstddef>
#include <cstring>

#include "check.hpp"
#include "pit.hpp"
#include "strips.hpp"
#include "surveys.hpp"

static size_t bytes_held = 0, most_held = 0;

// Each block has its size in front of it.
struct alignas(std::max_align_t) Header {
  size_t size;
};

static void *resize(void *block, size_t size) {
  Header *header = block ? static_cast<Header *>(block) - 1 : nullptr;
  bytes_held += size - (header ? header->size : 0);
  most_held = std::max(most_held, bytes_held);
  header = static_cast<Header *>(std::realloc(header, sizeof(Header) + size));
  CHECK(header);
  header->size = size;
  return header + 1;
}

static void *allocate(size_t size) { return resize(nullptr, size); }
static void *allocate_zeros(size_t size) { return std::memset(allocate(size), 0, size); }

static void release(void *block) {
  if (block) std::free(static_cast<Header *>(resize(block, 0)) - 1);
}

// A straight lip of 500 m, which drifts across one row of a grid of 25 cm.
static void a_lip_that_skims_a_grid() {
  Points points;
  for (int64_t y = 0; y <= 750; y += 250)
    for (int64_t x = 0; x <= 500'000; x += 250) points.push_back({x, y, 0});

  pit::Surface surface = surface_of(points);
  size_t before = most_held = bytes_held;
  surface.add_breakline({{0, 250, 0}, {500'000, 500, 0}});
  std::printf("%zu bytes for the surface, and %zu more for the lip\n", before, most_held - before);
  CHECK(most_held - before <= 2 * before);
}

// No edit needs more than twice the surface's own memory on top of it, which is enough for every list
// to grow.
static void every_edit_along(const Strip &strip) {
  pit::Surface surface = surface_of(strip.points);
  size_t allowed = 3 * bytes_held;
  auto measure = [&](const char *edit, auto call) {
    most_held = bytes_held;
    call();
    if (most_held > allowed) std::printf("%s: %s: %zu bytes\n", strip.name.c_str(), edit, most_held);
    CHECK(most_held <= allowed);
  };

  int64_t id = edit_along(surface, strip, measure);
  measure("remove the breakline", [&] { surface.remove_breakline(id); });

  Positions positions = positions_of(surface.points());
  measure("remove every point", [&] { surface.remove_points(positions); });
}

int main() {
  static const pit_Allocator counting = {allocate, allocate_zeros, resize, release};
  pit_use_allocator(&counting);
  for (const Strip &strip : strips(1000)) every_edit_along(strip);
  a_lip_that_skims_a_grid();
  CHECK(bytes_held == 0);
}
