// Named rectangles, and what's inside them.
import ./grid { Point }

// The numbers are the rows and columns that the outline is drawn on.
pub data NamedBox { name: Text, top: Int, left: Int, bottom: Int, right: Int }

pub fn NamedBox.contains(self, at: Point) -> Bool {
  @top < at.row < @bottom and @left < at.column < @right
}
