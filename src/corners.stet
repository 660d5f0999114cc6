// Tells a box's corner from a + that's typed in a name or an instruction, as in "Age 18+",
// "Wrap + insure" or "5 kg +-10%".
//
// A corner usually has a dash beside it or a | under it. But names and crossings can crowd out
// both, and then it's known by the side that goes down from it.
import ./grid { Grid, Point }
import ./sides { Sides, is_crossing }

// The point mustn't be on one of the sides, and may hold any character.
pub fn is_top_left(grid: Grid, sides: Sides, at: Point) -> Bool {
  if grid.stroke(at) != :plus { return grid.stroke(at) == :top_left }
  grid.stroke(at.below()) == :vertical
    or starts_line(grid, sides, at)
    or is_crowded_top_left(grid, sides, at)
}

// Whether a plus in a top edge is the corner that ends it.
pub fn is_top_right(grid: Grid, sides: Sides, plus: Point, top_left: Point) -> Bool {
  // A name's plus may be above a crossing and another name's plus, but no edge leads to either.
  ends_line(grid, sides, plus) or has_side(grid, plus, bottom => {
    is_bottom_corner(grid, bottom, top_left.column) and has_edge_to(grid, bottom, top_left.column)
  })
}

// Whether a plus in a bottom edge is the corner that ends it. `right` is the column of the box's
// right side, and a corner anywhere else is a mistake.
pub fn is_bottom_right(grid: Grid, sides: Sides, plus: Point, right: Int) -> Bool {
  ends_line(grid, sides, plus) or plus.column == right
}

// Whether a dash follows the plus, past any sides, and isn't the sign of a number.
fn starts_line(grid: Grid, sides: Sides, plus: Point) -> Bool {
  var next = plus.right()
  while sides.has(next.column) and grid.stroke(next) != :horizontal { next = next.right() }
  grid.stroke(next) == :horizontal and not grid.is_digit(next.right())
}

fn ends_line(grid: Grid, sides: Sides, plus: Point) -> Bool {
  grid.stroke(plus.left()) == :horizontal or is_crossing(grid, sides, plus.left())
}

// With no plain stroke beside it or under it, a plus is a corner if a later one can be its partner.
fn is_crowded_top_left(grid: Grid, sides: Sides, plus: Point) -> Bool {
  var end = next_plus(grid, sides, plus) else return false
  if looks_like_edge(grid, plus, end) { return true }
  if grid.stroke(plus.below()) is none { return false }

  // The first pluses may be part of the name.
  while not has_both_sides(grid, plus, end) { end = next_plus(grid, sides, end) else return false }

  true
}

// Returns the next plus in the row that isn't on a side.
fn next_plus(grid: Grid, sides: Sides, after: Point) -> Point? {
  for column in after.column + 1..grid.row_width(after.row) {
    at = Point { ..after, column }
    if grid.stroke(at) == :plus and not sides.has(column) { return at }
  }

  none
}

// Whether two pluses are the ends of one word, as in "+Fragile+", but not "A+B+C" or "A+++".
fn looks_like_edge(grid: Grid, start: Point, end: Point) -> Bool {
  for column in start.column..end.column {
    if grid.is_blank(Point { ..start, column }) { return false }
  }

  end != start.right()
    and [start.left(), end.right()].all(
      beside => grid.is_blank(beside) or grid.stroke(beside) is not none
    )
}

fn has_both_sides(grid: Grid, left: Point, right: Point) -> Bool {
  has_side(grid, left, bottom => is_bottom_corner(grid, bottom, right.column))
    and has_side(grid, right, bottom => is_bottom_corner(grid, bottom, left.column))
}

// Whether a side goes down from a top corner, through any edges that cross it straight away. It
// has to come out beyond them, as A's do, or reach a place where it `ends`, as B's do. The pluses
// on the right only happen to line up, since no edge runs through the second row.
//
//      + A +         + B +        + wrap
//    --+---+--     --+---+--      + seal
//      |   |         +---+        + ship
fn has_side(grid: Grid, corner: Point, ends: fn(Point) -> Bool) -> Bool {
  var at = corner.below()
  while is_crossed_by_edge(grid, at) {
    at = at.below()
    if ends(at) { return true }
  }

  grid.stroke(at) == :vertical
}

// An edge fills the cells on both sides of a crossing. So does "wrap+tag", but with no stroke.
fn is_crossed_by_edge(grid: Grid, at: Point) -> Bool {
  if grid.stroke(at) is (none | some(:vertical | :top_left | :top_right)) { return false }
  beside = [at.left(), at.right()]
  beside.all(each => not grid.is_blank(each)) and beside.any(each => grid.stroke(each) is not none)
}

// Whether it's a plus with something beside it, where both of a box's sides could end.
fn is_bottom_corner(grid: Grid, at: Point, other_side: Int) -> Bool {
  grid.stroke(at) == :plus
    and [at.left(), at.right()].any(beside => not grid.is_blank(beside))
    and [at, Point { ..at, column: other_side }].all(end => could_end_side(grid, end))
}

// A corner that's missing counts, so that the box is refused at that place.
fn could_end_side(grid: Grid, at: Point) -> Bool {
  grid.stroke(at) is (none | some(:plus)) and grid.stroke(at.below()) != :vertical
}

// Whether a line leads to this plus from the left. A word leads to both of those in "C++".
fn has_edge_to(grid: Grid, plus: Point, left: Int) -> Bool {
  var at = plus
  while at.column > left and grid.stroke(at) == :plus { at = at.left() }
  grid.stroke(at) is not none
}
