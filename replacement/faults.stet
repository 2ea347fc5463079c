// Why a replacement was refused, as a value and in words.

part of pit

// The point at position `index` in the new line at position `line`.
pub data LinePoint { line: Size, index: Size }

// What a replacement was refused for. All but an old breakline are named by their positions in the
// call's lists.
pub type Item =
  | area
  | corner(Size)
  | point(Size)
  | line(Size)
  | line_point(LinePoint)
  // The leg that starts at this point.
  | leg(LinePoint)
  // The pieces of the old breakline with this id, once their ends are rounded.
  | pieces_of(Int)
  // The old breakline with this id, as it is now.
  | breakline(Int)

// What's wrong with the item. `out_of_range`, `two_heights`, `too_short` and `crosses_itself` are
// in `Refusal` too. There the call has one list, so an index or nothing says where the fault is. A
// replacement has several lists and the old breaklines, so each problem needs an `Item` beside it.
pub type Problem =
  | out_of_range
  | too_few_corners
  // The area's edge touches or crosses itself at this corner, or on its way to the next.
  | edge_meets_itself
  | outside_area
  | two_heights
  | too_short
  | crosses_itself
  | crosses(Item)
  // Every position that a trim could be rounded to is inside the area.
  | no_position
  // It goes inside from the edge and meets the edge again, all within a millimeter of one side.
  | grazes_edge

pub data Fault { item: Item, problem: Problem }

Item is Shown {
  fn text(self) -> Text {
    match self {
      :area => "the area"
      :corner(index) => "corner {index}"
      :point(index) => "point {index}"
      :line(index) => "new line {index}"
      :line_point(at) => "point {at.index} of new line {at.line}"
      :leg(at) => "the leg from point {at.index} of new line {at.line}"
      :pieces_of(id) => "what's left of breakline {id}"
      :breakline(id) => "breakline {id}"
    }
  }
}

Fault is Shown {
  fn text(self) -> Text {
    match @problem {
      :out_of_range => "{@item} has a number beyond {max_millimeters} mm"
      :too_few_corners => "{@item} needs three different corners"
      :edge_meets_itself => "the area's edge meets itself between {@item} and the next"
      :outside_area => "{@item} goes outside the area"
      :two_heights => "{@item} would give one position two heights"
      :too_short => "{@item} needs two different points"
      :crosses_itself => "{@item} would cross itself"
      :crosses(other) => "{@item} would cross {other}"
      :no_position => "{@item} can't be rounded to end outside the area"
      :grazes_edge => "{@item} grazes the edge of the area"
    }
  }
}

fn blame(item: Item, problem: Problem) -> Refusal { :cannot_replace(Fault { item, problem }) }
