// Named rectangles, and what's inside them.
import ./grid { Point }

// The numbers are the rows and columns that the outline is drawn on.
pub data NamedBox { name: Text, top: Int, left: Int, bottom: Int, right: Int }

pub fn NamedBox.contains(self, at: Point) -> Bool {
  @top < at.row < @bottom and @left < at.column < @right
}

// Returns where each of its lines starts, from the top down.
pub fn NamedBox.left_side(self) -> List<Point> {
  List.filled_by(@bottom - @top + 1, step => Point { row: @top + step, column: @left })
}

pub spec fn NamedBox.is_drawn_on(self, at: Point) -> Bool {
  ((at.row == @top or at.row == @bottom) and @left <= at.column <= @right)
    or ((at.column == @left or at.column == @right) and @top <= at.row <= @bottom)
}
