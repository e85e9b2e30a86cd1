// The drawings stretch to fit the page, so x is a percentage of the width, and y is in pixels.

// A band of even thickness, whose top edge runs from (left, from_y) to (right, to_y).
pub data Ribbon { left: F64, from_y: F64, right: F64, to_y: F64, thickness: F64 }

pub fn Ribbon.outline(self) -> Text {
  // A few ballots out of thousands would otherwise be too thin to see.
  thickness = max(@thickness, 1.0)
  (left, middle, right) =
    (@left.to_fixed(2), ((@left + @right) / 2.0).to_fixed(2), @right.to_fixed(2))
  (from_top, to_top) = (@from_y.to_fixed(2), @to_y.to_fixed(2))
  (from_foot, to_foot) = ((@from_y + thickness).to_fixed(2), (@to_y + thickness).to_fixed(2))
  "M{left} {from_top}C{middle} {from_top} {middle} {to_top} {right} {to_top}V{to_foot}"
    + "C{middle} {to_foot} {middle} {from_foot} {left} {from_foot}Z"
}

pub fn level(left: F64, right: F64, y: F64, thickness: F64) -> Ribbon {
  Ribbon { left, from_y: y, right, to_y: y, thickness }
}

pub fn Ribbon.mirrored(self) -> Ribbon {
  Ribbon { ..self, left: 100.0 - @right, from_y: @to_y, right: 100.0 - @left, to_y: @from_y }
}

// Halfway down its left end.
pub fn Ribbon.middle_y(self) -> F64 { @from_y + @thickness / 2.0 }
