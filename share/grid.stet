// A kolam's grid of dots, and its symmetry.

pub const most_dots_across = 15

pub type DotCount = Int where 3 <= it <= most_dots_across, "Choose from 3 to 15 dots."

// A diamond's rows have 1, 3, 5 and so on dots, up to its width and down again.
pub table Shape | label: Str {
  diamond       | "Diamond"
  rectangle     | "Rectangle"
}

// There's no diagonal mirror, since each dot on a diagonal would keep a loop of its own.
pub table Symmetry | label: Str     | description: Str {
  quarter_turn     | "Quarter turn" | "The same from all four sides"
  two_mirrors      | "Two mirrors"  | "Left matches right, and top matches bottom"
  mirror           | "Mirror"       | "Left matches right"
  half_turn        | "Half turn"    | "The same upside down"
}

pub data Grid { shape: Shape, columns: DotCount, rows: DotCount, symmetry: Symmetry }
  where grid_problem(shape, columns, rows, symmetry) is none, "That grid can't become one line."

// Returns why these dots could never become one line with this symmetry, or none if they can.
pub fn grid_problem(shape: Shape, columns: DotCount, rows: DotCount, symmetry: Symmetry) -> Str? {
  is_odd_square = columns == rows and columns % 2 == 1
  if shape is :diamond and not is_odd_square {
    return "A diamond needs the same odd number of dots across and down."
  }

  if symmetry is :quarter_turn and not is_odd_square {
    return "A quarter turn needs the same odd number of dots across and down."
  }

  // A line that's the same upside down winds an odd number of times round its middle. But a kolam
  // winds an even number of times round any space that's between four dots.
  if symmetry is not :mirror and columns % 2 == 0 and rows % 2 == 0 {
    return "With this symmetry, one line needs an odd number of dots across or down."
  }

  none
}

// Such as "7 × 7 diamond · Quarter turn".
pub fn Grid.summary(self) -> Text {
  "{@columns} × {@rows} {if @shape is :diamond { "diamond" } else { "dots" }} · {@symmetry.label}"
}
