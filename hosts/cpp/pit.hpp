// The library for C++17. It wraps the generated pit.h, which documents each call, so that memory is
// freed for you and a refusal is an exception. Every length is in millimeters.
#pragma once

#include <optional>
#include <stdexcept>
#include <string>
#include <utility>
#include <vector>

// Otherwise pit.h hides its types, and GCC warns about every class that has one as a member.
#ifndef STET_HIDES_NOTHING
#define STET_HIDES_NOTHING
#endif
#include "pit.h"

namespace pit {

using Position = pit_Position;
using Point = pit_Point;
using Triangle = pit_Triangle;
using Station = pit_Station;
using ContourPoint = pit_ContourPoint;

// The higher ground is on its left. A ring's last point repeats its first.
struct Contour {
  int64_t level;
  std::vector<ContourPoint> points;
};

// Its listed points, at their present heights. A ring's last point repeats its first.
struct Breakline {
  int64_t id;
  std::vector<Point> points;
};

// A breakline that had a part inside a replaced area, and the ids of the pieces that are left of it.
struct RemovedLine {
  int64_t id;
  std::vector<int64_t> pieces;
};

struct Replacement {
  std::vector<int64_t> line_ids;     // The new lines' ids, in the order that they were given.
  std::vector<RemovedLine> removed;  // In order of id.
  double cut, fill;                  // In cubic millimeters.
};

namespace detail {

// Frees a result of the library's on the way out, even if copying it throws.
template <class T>
struct Owned {
  T value;
  void (*drop)(T *);
  ~Owned() { drop(&value); }
};

template <class List>
auto to_vector(List list, void (*drop)(List *)) {
  Owned<List> owned{list, drop};
  return std::vector(list.data, list.data + list.size);
}

inline std::string explain(const pit_Refusal &reason) {
  Owned<pit_Text> text{pit_explain(&reason), pit_drop_Text};
  return std::string(text.value.data, text.value.size);
}

}  // namespace detail

// Thrown by a call that was refused, which has then changed nothing.
struct Refused : std::runtime_error {
  pit_Refusal reason;
  explicit Refused(const pit_Refusal &why) : runtime_error(detail::explain(why)), reason(why) {}
};

// Several threads may call const methods at once, but nothing else may run beside an edit.
class Surface {
 public:
  Surface() { pit_Surface_new(&handle_); }
  Surface(Surface &&other) noexcept : Surface() { std::swap(handle_, other.handle_); }
  Surface &operator=(Surface &&other) noexcept {
    std::swap(handle_, other.handle_);
    return *this;
  }
  ~Surface() { pit_drop_Surface(&handle_); }

  void add_points(const std::vector<Point> &points) {
    throw_if_refused(pit_Surface_add_points(&handle_, {points.data(), points.size()}));
  }

  void remove_points(const std::vector<Position> &positions) {
    throw_if_refused(pit_Surface_remove_points(&handle_, {positions.data(), positions.size()}));
  }

  // Returns the new breakline's id.
  int64_t add_breakline(const std::vector<Point> &points) {
    auto result = pit_Surface_add_breakline(&handle_, {points.data(), points.size()});
    if (result.kind == pit_IntOrRefusal_failed) throw Refused(result.failed);
    return result.ok;
  }

  void remove_breakline(int64_t id) { throw_if_refused(pit_Surface_remove_breakline(&handle_, id)); }

  // Returns the joined line's id. The same id twice closes that line into a ring.
  int64_t join_breaklines(int64_t first, int64_t second) {
    auto result = pit_Surface_join_breaklines(&handle_, first, second);
    if (result.kind == pit_IntOrRefusal_failed) throw Refused(result.failed);
    return result.ok;
  }

  // A refusal's `reason.cannot_replace` has the item that was at fault, and its problem.
  Replacement replace_area(const std::vector<Position> &corners, const std::vector<Point> &points,
                           const std::vector<std::vector<Point>> &lines) {
    // With no capacity, the library only reads a list.
    std::vector<pit_PointList> lists;
    for (const auto &line : lines) lists.push_back({const_cast<Point *>(line.data()), line.size(), 0});
    auto result = pit_Surface_replace_area(&handle_, {corners.data(), corners.size()},
                                           {points.data(), points.size()}, {lists.data(), lists.size()});
    if (result.kind == pit_ReplacementOrRefusal_failed) throw Refused(result.failed);

    detail::Owned<pit_Replacement> owned{result.ok, pit_drop_Replacement};
    const auto &[ids, removed, cut, fill] = owned.value;
    Replacement copy{{ids.data, ids.data + ids.size}, {}, cut, fill};
    for (size_t i = 0; i < removed.size; i++) {
      const pit_RemovedLine &line = removed.data[i];
      copy.removed.push_back({line.id, {line.pieces.data, line.pieces.data + line.pieces.size}});
    }
    return copy;
  }

  std::optional<double> height_at(Position position) const {
    auto height = pit_Surface_height_at(&handle_, &position);
    return height.is_some ? std::optional(height.value) : std::nullopt;
  }

  std::vector<Station> cross_section(Position from, Position to) const {
    auto result = pit_Surface_cross_section(&handle_, &from, &to);
    if (result.kind == pit_StationListOrRefusal_failed) throw Refused(result.failed);
    return detail::to_vector(result.ok, pit_drop_StationList);
  }

  std::vector<Contour> contours(const std::vector<int64_t> &levels) const {
    auto result = pit_Surface_contours(&handle_, {levels.data(), levels.size()});
    if (result.kind == pit_ContourListOrRefusal_failed) throw Refused(result.failed);
    detail::Owned<pit_ContourList> owned{result.ok, pit_drop_ContourList};
    std::vector<Contour> copies;
    for (size_t i = 0; i < owned.value.size; i++) {
      const pit_Contour &line = owned.value.data[i];
      copies.push_back({line.level, {line.points.data, line.points.data + line.points.size}});
    }
    return copies;
  }

  // In cubic millimeters.
  double volume_above(int64_t level) const {
    auto result = pit_Surface_volume_above(&handle_, level);
    if (result.kind == pit_F64OrRefusal_failed) throw Refused(result.failed);
    return result.ok;
  }

  std::vector<Point> points() const {
    return detail::to_vector(pit_Surface_points(&handle_), pit_drop_PointList);
  }

  // In order of id.
  std::vector<Breakline> breaklines() const {
    detail::Owned<pit_BreaklineList> owned{pit_Surface_breaklines(&handle_), pit_drop_BreaklineList};
    std::vector<Breakline> copies;
    for (size_t i = 0; i < owned.value.size; i++) {
      const pit_Breakline &line = owned.value.data[i];
      copies.push_back({line.id, {line.points.data, line.points.data + line.points.size}});
    }
    return copies;
  }

  std::vector<Triangle> triangles() const {
    return detail::to_vector(pit_Surface_triangles(&handle_), pit_drop_TriangleList);
  }

 private:
  static void throw_if_refused(const pit_NothingOrRefusal &result) {
    if (result.kind == pit_NothingOrRefusal_failed) throw Refused(result.failed);
  }

  pit_Surface handle_;
};

}  // namespace pit
