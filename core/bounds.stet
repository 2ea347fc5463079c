// A rectangle of the map whose sides run east and north.

import ./geometry { Spot }

// These are its southwest and northeast corners.
pub data Bounds { low: Spot, high: Spot }

// Returns the least bounds that hold all the spots, of which there has to be one.
pub fn Bounds.around(spots: [Spot]) -> Bounds {
  var bounds = Bounds { low: spots[0], high: spots[0] }
  for spot in spots { bounds = bounds.joined(Bounds { low: spot, high: spot }) }
  bounds
}

pub fn Bounds.joined(self, other: Bounds) -> Bounds {
  Bounds {
    low: Spot { x: min(@low.x, other.low.x), y: min(@low.y, other.low.y) },
    high: Spot { x: max(@high.x, other.high.x), y: max(@high.y, other.high.y) },
  }
}

// Whether they have a position in common, even if it's only on their edges.
pub fn Bounds.meets(self, other: Bounds) -> Bool {
  @low.x <= other.high.x
    and other.low.x <= @high.x
    and @low.y <= other.high.y
    and other.low.y <= @high.y
}

// They are counterclockwise.
pub fn Bounds.corners(self) -> [Spot; 4] {
  [@low, Spot { x: @high.x, y: @low.y }, @high, Spot { x: @low.x, y: @high.y }]
}

// Cuts across the longer side. A square millimeter has no halves.
pub fn Bounds.halves(self) -> List<Bounds> {
  (width, length) = (@high.x - @low.x, @high.y - @low.y)
  if max(width, length) < 2 { return [] }
  (end, start) = if width >= length {
    x = @low.x + width / 2
    (Spot { x, y: @high.y }, Spot { x, y: @low.y })
  } else {
    y = @low.y + length / 2
    (Spot { x: @high.x, y }, Spot { x: @low.x, y })
  }

  [Bounds { low: @low, high: end }, Bounds { low: start, high: @high }]
}

pub spec fn Bounds.has(self, spot: Spot) -> Bool {
  @low.x <= spot.x <= @high.x and @low.y <= spot.y <= @high.y
}
