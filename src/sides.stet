// The sides that run down through a row of the drawing, and that an edge in that row has to cross.
import ./grid { Grid, Point }

// The left and right columns of the boxes that are open at that row.
pub type Sides = Set<Int>

// A name may hide a crossing, and then it's just a character of the name.
pub fn is_crossing(grid: Grid, sides: Sides, at: Point) -> Bool {
  sides.has(at.column) and grid.stroke(at) is not none
}
