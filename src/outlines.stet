// Finds the boxes in a drawing, by following each outline through its crossings.
//
// A + can be a corner or a crossing, and its neighbors don't always say which. So the drawing is
// read from the top down, keeping track of the columns that have a box's side running down them.
// An edge goes straight through those columns, and can only turn elsewhere. That's why the
// rectangle where two boxes overlap is never taken for a third.
import ./box_names { labels_in_edge, only_name }
import ./boxes { NamedBox }
import ./grid { Grid, Point }
import ./mistakes { Mistake }
import ./sides { Sides, is_crossing }

const max_blank_columns = 1  // A dashed edge may have no dash between sides that are so near.

// Returns the boxes in the reading order of their top left corners.
pub fn find_boxes(grid: Grid) -> List<NamedBox> {
  var sweep = Sweep {}

  // The blank row after the last one shows up any box that's still open.
  for row in 0..=grid.height() { sweep.read_row(grid, row) }

  if sweep.closed.is_empty() {
    fail Mistake { at: Point { row: 0, column: 0 }, problem: :no_boxes }
  }

  sweep.closed.sorted_by(box => (box.top, box.left))
}

// A box whose bottom edge hasn't been reached yet.
type OpenBox { top_left: Point, right: Int, labels: List<Text> }

type Sweep {
  open_by_left: Map<Int, OpenBox> = Map(),
  sides: Sides = Set(),
  closed: List<NamedBox> = [],
}

fn Sweep.read_row(edit self, grid: Grid, row: Int) {
  var at = Point { row, column: 0 }
  while at.column < grid.row_width(row) {
    if @sides.has(at.column) {
      if grid.stroke(at) != :vertical { at = @close_box(grid, at) }
    } else if @starts_box(grid, at) {
      at = @open_box(grid, at)
    }

    at = at.right()
  }

  if @sides.keys().filter(side => side >= at.column).min() is some(column) {
    fail missing_side(grid, Point { row, column })
  }
}

// Tells a top left corner from the + in an instruction such as "Wrap + insure" or "5 kg +-10%".
fn Sweep.starts_box(self, grid: Grid, at: Point) -> Bool {
  if grid.stroke(at) != :plus { return grid.stroke(at) == :top_left }
  if grid.stroke(at.below()) == :vertical { return true }

  var next = at.right()
  while @sides.has(next.column) and grid.stroke(next) != :horizontal { next = next.right() }
  if grid.stroke(next) == :horizontal and not grid.is_digit(next.right()) { return true }

  // Names and crossings can crowd out every plain stroke beside a corner.
  var end = @next_plus(grid, at) else return false
  if looks_like_edge(grid, at, end) { return true }
  if grid.stroke(at.below()) is none { return false }

  // The first pluses may be part of the name.
  while not (has_side(grid, at, end) and has_side(grid, end, at)) {
    end = @next_plus(grid, end) else return false
  }

  true
}

// Returns the next plus in the row that isn't on a side.
fn Sweep.next_plus(self, grid: Grid, after: Point) -> Point? {
  for column in after.column + 1..grid.row_width(after.row) {
    at = Point { ..after, column }
    if grid.stroke(at) == :plus and not @sides.has(column) { return at }
  }

  none
}

// Whether two pluses are the ends of one word, as in "+Fragile+", but not "A+B+C" or "A+++".
fn looks_like_edge(grid: Grid, start: Point, end: Point) -> Bool {
  for column in start.column..end.column {
    if grid.is_blank(Point { ..start, column }) { return false }
  }

  end != start.right()
    and [start.left(), end.right()].all(
      beside => grid.is_blank(beside) or grid.stroke(beside) is not none
    )
}

// Whether a side goes down from a top corner, through any edges that cross it straight away. It
// has to come out beyond them, or end in a corner that's level with one under `other_corner`.
// With `needs_edge`, an edge has to lead to that corner from the left.
fn has_side(grid: Grid, corner: Point, other_corner: Point, needs_edge: Bool = false) -> Bool {
  var at = corner.below(), has_crossed = false
  loop {
    stroke = grid.stroke(at) else return false
    if stroke is :vertical { return true }
    if stroke is :top_left | :top_right { return false }

    neighbors = [at.left(), at.right()].count(beside => not grid.is_blank(beside))
    ends = [at, Point { ..at, column: other_corner.column }]
    is_corner = stroke is :plus
      and has_crossed
      and neighbors > 0
      and (not needs_edge or has_edge_to(grid, at, other_corner.column))
    if is_corner and ends.all(end => could_end_side(grid, end)) { return true }

    is_in_word = [at.left(), at.right()].all(beside => grid.stroke(beside) is none)
    if neighbors < 2 or is_in_word { return false }
    at = at.below()
    has_crossed = true
  }
}

// Whether a line leads to this plus from the left. A word leads to both of those in "C++".
fn has_edge_to(grid: Grid, plus: Point, left: Int) -> Bool {
  var at = plus
  while at.column > left and grid.stroke(at) == :plus { at = at.left() }
  grid.stroke(at) is not none
}

// A corner that's missing counts, so that the box is refused at that place.
fn could_end_side(grid: Grid, at: Point) -> Bool {
  grid.stroke(at) is (none | some(:plus)) and grid.stroke(at.below()) != :vertical
}

// Follows a top edge, and returns the corner at its end.
fn Sweep.open_box(edit self, grid: Grid, top_left: Point) -> Point {
  // A name's plus may be above a crossing and another name's plus, but no edge leads to either.
  top_right = @find_corner(grid, top_left, at => has_side(grid, at, top_left, needs_edge: true))
    else fail Mistake { at: top_left, problem: :unfinished_edge }
  check_corners(grid, top_left, top_right, outer_row: top_left.row - 1)
  @check_edge_is_drawn(grid, top_left, top_right)

  labels = labels_in_edge(grid, @sides, top_left, top_right)
  @open_by_left[top_left.column] = OpenBox { top_left, right: top_right.column, labels }
  @sides.extend([top_left.column, top_right.column])
  top_right
}

// Follows a bottom edge, and returns the corner at its end.
fn Sweep.close_box(edit self, grid: Grid, bottom_left: Point) -> Point {
  Point { row: bottom, column: left } = bottom_left
  stroke = grid.stroke(bottom_left)
  (some(:plus | :bottom_left), some(box)) =
    (stroke, @open_by_left.swap_remove(left)) else fail missing_side(grid, bottom_left)
  for side in [left, box.right] { _ = @sides.swap_remove(side) }

  bottom_right = Point { row: bottom, column: box.right }
  corner = @find_corner(grid, bottom_left, at => at == bottom_right)
    else fail Mistake { at: bottom_right, problem: :missing_corner }
  check_corners(grid, bottom_left, corner, outer_row: bottom + 1)
  if corner != bottom_right { fail Mistake { at: bottom_right, problem: :missing_corner } }
  @check_edge_is_drawn(grid, bottom_left, bottom_right)

  name =
    only_name(box.labels + labels_in_edge(grid, @sides, bottom_left, bottom_right), box.top_left)
  @closed.push(NamedBox { name, top: box.top_left.row, left, bottom, right: box.right })
  bottom_right
}

// Says why a side doesn't reach this point.
fn missing_side(grid: Grid, at: Point) -> Mistake {
  if grid.stroke(at) == :tee { return Mistake { at, problem: :shared_edge } }
  above = Point { ..at, row: at.row - 1 }
  if [above.left(), above.right()].all(beside => grid.stroke(beside) == :horizontal) {
    return Mistake { at: above, problem: :side_stops_at_edge }
  }

  Mistake { at, problem: :broken_side }
}

// Goes right from one corner of a box to the next.
fn Sweep.find_corner(self, grid: Grid, start: Point, meets_side: fn(Point) -> Bool) -> Point? {
  for column in start.column + 1..grid.row_width(start.row) {
    if @sides.has(column) { continue }
    at = Point { row: start.row, column }
    match grid.stroke(at) else continue {
      :horizontal => {}
      :top_right | :bottom_right => return at
      :vertical => fail Mistake { at, problem: :stray_line }
      :top_left | :bottom_left | :crossing | :tee => fail Mistake { at, problem: :shared_edge }
      :plus => {
        // If no line leads to it, it's part of a name such as "Age 18+".
        meets_edge = grid.stroke(at.left()) == :horizontal or is_crossing(grid, @sides, at.left())
        if meets_edge or meets_side(at) { return at }
      }
    }
  }

  none
}

// A line that carries on past a corner belongs to another box. Boxes that share lines can be
// read in more than one way, so they're refused.
fn check_corners(grid: Grid, start: Point, end: Point, outer_row: Int) {
  for (corner, beside) in [(start, start.left()), (end, end.right())] {
    beyond = Point { ..corner, row: outer_row }
    if grid.stroke(beside) == :horizontal or grid.stroke(beyond) == :vertical {
      fail Mistake { at: corner, problem: :shared_edge }
    }
  }
}

// An edge may be dashed, but needs some line between each side and the next. Without one, it may
// be the edges of two boxes that stop at those sides.
fn Sweep.check_edge_is_drawn(self, grid: Grid, start: Point, end: Point) {
  var last_side = start, is_blank = true
  for column in start.column + 1..=end.column {
    at = Point { row: start.row, column }
    if at != end and not @sides.has(column) {
      is_blank = is_blank and grid.is_blank(at)
      continue
    }

    if is_blank and column - last_side.column - 1 > max_blank_columns {
      fail Mistake { at: last_side, problem: :blank_edge }
    }

    last_side = at
    is_blank = true
  }
}
