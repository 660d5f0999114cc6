// Finds the boxes in a drawing, by following each outline through its crossings.
//
// A + can be a corner or a crossing, and its neighbors don't always say which. So the drawing is
// read from the top down, keeping track of the columns that have a box's side running down them.
// An edge goes straight through those columns, and can only turn elsewhere. That's why the
// rectangle where two boxes overlap is never taken for a third.
import ./box_names { labels_in_edge, only_name }
import ./boxes { NamedBox }
import ./corners { is_bottom_right, is_top_left, is_top_right }
import ./grid { Grid, Point }
import ./mistakes { Mistake }
import ./sides { Sides }

// How wide an edge may be from one side to the next, and still be wholly blank. A gap in a dashed
// edge can fill so short a stretch.
const max_blank_columns = 1

// Returns the boxes in the reading order of their top left corners.
pub fn find_boxes(grid: Grid) -> List<NamedBox> {
  var sweep = Sweep {}

  // The blank row after the last one shows up any box that's still open.
  for row in 0..=grid.height() { sweep.read_row(grid, row) }

  if sweep.closed.is_empty() {
    fail Mistake { at: Point { row: 0, column: 0 }, problem: :no_boxes }
  }

  sweep.closed.sorted_by(box => (box.top, box.left))
}

// A box whose bottom edge hasn't been reached yet.
type OpenBox { top_left: Point, right: Int, labels: List<Text> }

type Sweep {
  open_by_left: Map<Int, OpenBox> = Map(),
  sides: Sides = Set(),
  closed: List<NamedBox> = [],
}

fn Sweep.read_row(edit self, grid: Grid, row: Int) {
  var at = Point { row, column: 0 }
  while at.column < grid.row_width(row) {
    if @sides.has(at.column) {
      if grid.stroke(at) != :vertical { at = @close_box(grid, at) }
    } else if is_top_left(grid, @sides, at) {
      at = @open_box(grid, at)
    }

    at = at.right()
  }

  if @sides.keys().filter(side => side >= at.column).min() is some(column) {
    fail missing_side(grid, Point { row, column })
  }
}

// Follows a top edge, and returns the corner at its end.
fn Sweep.open_box(edit self, grid: Grid, top_left: Point) -> Point {
  top_right = @follow_edge(grid, top_left, plus => is_top_right(grid, @sides, plus, top_left))
    else fail Mistake { at: top_left, problem: :unfinished_edge }
  check_corners(grid, top_left, top_right, outer_row: top_left.row - 1)
  @check_edge_is_drawn(grid, top_left, top_right)

  labels = labels_in_edge(grid, @sides, top_left, top_right)
  @open_by_left[top_left.column] = OpenBox { top_left, right: top_right.column, labels }
  @sides.extend([top_left.column, top_right.column])
  top_right
}

// Follows a bottom edge, and returns the corner at its end.
fn Sweep.close_box(edit self, grid: Grid, bottom_left: Point) -> Point {
  Point { row: bottom, column: left } = bottom_left
  stroke = grid.stroke(bottom_left)
  (some(:plus | :bottom_left), some(box)) =
    (stroke, @open_by_left.swap_remove(left)) else fail missing_side(grid, bottom_left)
  for side in [left, box.right] { _ = @sides.swap_remove(side) }

  bottom_right = Point { row: bottom, column: box.right }
  corner = @follow_edge(grid, bottom_left, plus => is_bottom_right(grid, @sides, plus, box.right))
    else fail Mistake { at: bottom_right, problem: :missing_corner }
  check_corners(grid, bottom_left, corner, outer_row: bottom + 1)
  if corner != bottom_right { fail Mistake { at: bottom_right, problem: :missing_corner } }
  @check_edge_is_drawn(grid, bottom_left, bottom_right)

  name =
    only_name(box.labels + labels_in_edge(grid, @sides, bottom_left, bottom_right), box.top_left)
  @closed.push(NamedBox { name, top: box.top_left.row, left, bottom, right: box.right })
  bottom_right
}

// Says why a side doesn't reach this point.
fn missing_side(grid: Grid, at: Point) -> Mistake {
  if grid.stroke(at) == :tee { return Mistake { at, problem: :shared_edge } }
  above = Point { ..at, row: at.row - 1 }
  if [above.left(), above.right()].all(beside => grid.stroke(beside) == :horizontal) {
    return Mistake { at: above, problem: :side_stops_at_edge }
  }

  Mistake { at, problem: :broken_side }
}

// Goes right from one corner of a box to the next. A plus that isn't a corner is part of a name.
fn Sweep.follow_edge(self, grid: Grid, start: Point, is_corner: fn(Point) -> Bool) -> Point? {
  for column in start.column + 1..grid.row_width(start.row) {
    if @sides.has(column) { continue }
    at = Point { row: start.row, column }
    match grid.stroke(at) else continue {
      :horizontal => {}
      :top_right | :bottom_right => return at
      :vertical => fail Mistake { at, problem: :stray_line }
      :top_left | :bottom_left | :crossing | :tee => fail Mistake { at, problem: :shared_edge }
      :plus => if is_corner(at) { return at }
    }
  }

  none
}

// A line that carries on past a corner belongs to another box. Boxes that share lines can be
// read in more than one way, so they're refused.
fn check_corners(grid: Grid, start: Point, end: Point, outer_row: Int) {
  for (corner, beside) in [(start, start.left()), (end, end.right())] {
    beyond = Point { ..corner, row: outer_row }
    if grid.stroke(beside) == :horizontal or grid.stroke(beyond) == :vertical {
      fail Mistake { at: corner, problem: :shared_edge }
    }
  }
}

// An edge may be dashed, but needs some line between each side and the next. Without one, it may
// be the edges of two boxes that stop at those sides.
fn Sweep.check_edge_is_drawn(self, grid: Grid, start: Point, end: Point) {
  var last_side = start, is_blank = true
  for column in start.column + 1..=end.column {
    at = Point { row: start.row, column }
    if at != end and not @sides.has(column) {
      is_blank = is_blank and grid.is_blank(at)
      continue
    }

    if is_blank and column - last_side.column - 1 > max_blank_columns {
      fail Mistake { at: last_side, problem: :blank_edge }
    }

    last_side = at
    is_blank = true
  }
}
