// Reads a box's name from its top and bottom edges.
import ./grid { Grid, Point }
import ./mistakes { Mistake }
import ./sides { Sides, is_crossing }
import ./spelling { name_key }

// Returns the pieces of text that interrupt the edge between two corners.
pub fn labels_in_edge(grid: Grid, sides: Sides, start: Point, end: Point) -> List<Text> {
  var labels = List<Text>(), label_start = start.column + 1
  for column in start.column + 1..=end.column {
    at = Point { row: start.row, column }
    if at != end and not is_line(grid, sides, at, [start, end]) { continue }
    if is_crossing(grid, sides, at) and could_be_in_name(grid, at, start, end) {
      fail Mistake { at, problem: :unclear_crossing }
    }

    label = read_label(grid, start.row, label_start, column)
    if not label.is_empty() { labels.push(label) }
    label_start = column + 1
  }

  labels
}

// Reads columns start..end of an edge, which may be dashed, and so have no text there.
fn read_label(grid: Grid, row: Int, start: Int, end: Int) -> Text {
  cells = List.filled_by(end - start, step => Point { row, column: start + step })
  text = cells.filter(at => not grid.is_blank(at) and grid.stroke(at) != :horizontal)
  (some(first), some(last)) = (text.first(), text.last()) else return ""
  between_dashes = grid.words(row, first.column, last.column + 1)
  if inside_brackets(between_dashes) is some(name) { return name }

  // A dash that touches the text is its sign. One that stands apart, as in "Grade A -", may be.
  for at in cells {
    is_apart = at.column < first.column - 1 or at.column > last.column + 1
    if is_apart and not grid.is_blank(at) { fail Mistake { at, problem: :unclear_dash } }
  }

  grid.words(row, start, end)
}

// The first and last brackets have to be a pair, as they aren't in "[EU] or [UK]".
fn inside_brackets(label: Str) -> Str? {
  inner = try label.strip_prefix("[")?.strip_suffix("]")
  (before_close, some(_)) = inner.cut(']') else return inner.trim()
  if before_close.has('[') { inner.trim() } else { none }
}

// Tells an edge's own strokes from the - in "Non-returnable" and the + in "Age 18+".
fn is_line(grid: Grid, sides: Sides, at: Point, corners: [Point]) -> Bool {
  if is_crossing(grid, sides, at) { return true }
  grid.stroke(at) == :horizontal and [at.left(), at.right()].any(beside => {
    grid.stroke(beside) == :horizontal or corners.has(beside) or is_crossing(grid, sides, beside)
  })
}

// Whether a crossing could as well be the sign in "Grade A+", which is another trait than
// "Grade A". It could if it touches a word, and no line runs on from it.
fn could_be_in_name(grid: Grid, at: Point, start: Point, end: Point) -> Bool {
  if grid.stroke(at) is not some(:plus | :horizontal) { return false }

  var dashes = if grid.stroke(at) == :horizontal { 1 } else { 0 }, touches_word = false
  for step in [-1, 1] {
    var next = Point { ..at, column: at.column + step }
    while grid.stroke(next) is some(stroke) {
      if stroke is :horizontal { dashes += 1 }
      if dashes > 1 or next == start or next == end { return false }
      next.column += step
    }

    if not grid.is_blank(next) { touches_word = true }
  }

  touches_word
}

// All of a box's labels have to be the same name. `at` is the place to refuse it at.
pub fn only_name(labels: [Text], at: Point) -> Text {
  name = labels.first() else fail Mistake { at, problem: :no_name }
  if labels.any(label => name_key(label) != name_key(name)) {
    fail Mistake { at, problem: :two_names }
  }

  name
}
