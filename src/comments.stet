// The rules for #: where it starts a comment, and where its meaning is unclear.
//
// A comment can start a line, and then it hides the whole line. It can also follow an outline
// outside all the boxes, and then it ends at the next one. Anywhere else, # is text.
import unicode
import ./boxes { NamedBox }
import ./grid { Grid, Point }
import ./mistakes { Mistake }
import ./outlines
import ./spacing { trim_unseen }
import ./spans { Span }

// A comment starts with a # that's a word of its own, unlike the one in "#2 only".
fn is_comment(text: Str) -> Bool {
  rest = trim_unseen(text).strip_prefix("#") else return false
  next = rest.chars.first_where(each => not unicode.is_default_ignorable(each)) else return true
  next.is_space()
}

// "#2 only" could be meant as a comment, or as an instruction.
fn is_unclear(text: Str) -> Bool { trim_unseen(text).starts_with("#") and not is_comment(text) }

fn is_outside(boxes: [NamedBox], span: Span) -> Bool {
  not boxes.any(box => box.contains(span.first_point()))
}

pub fn grid_without_comment_lines(text: Str) -> Grid { Grid.hiding(text, is_comment) }

// `words` are those of the span.
pub fn is_comment_in(boxes: [NamedBox], span: Span, words: Str) -> Bool {
  is_comment(words) and is_outside(boxes, span)
}

pub fn find_unclear_hash(grid: Grid, boxes: [NamedBox], span: Span) -> Mistake? {
  words = grid.words(span.row, span.start, span.end + 1)  // with any outline that follows the #
  if not (is_unclear(words) and is_outside(boxes, span)) { return none }
  Mistake { at: span.start_of_text(grid), problem: :unclear_hash }
}

// Finds the first line that starts with an unclear #, which can be done without the outlines.
pub fn find_unclear_line(grid: Grid) -> Mistake? {
  for row in 0..grid.height() {
    if unclear_start_of(grid, row) is some(mistake) { return mistake }
  }

  none
}

fn unclear_start_of(grid: Grid, row: Int) -> Mistake? {
  if not is_unclear(grid.words(row, 0, grid.row_width(row))) { return none }
  Mistake { at: grid.skip_blanks(Point { row, column: 0 }), problem: :unclear_hash }
}

// Finds a box with a # before each line. Only a # that starts a line hides a box, so this one would
// stay in force unnoticed.
pub fn find_box_set_aside(grid: Grid, boxes: [NamedBox]) -> Mistake? {
  for box in boxes {
    hashes = box.left_side().filter_map(at => hash_before(grid, at))
    if hashes.size < box.left_side().size { continue }

    // A box that has its lines to itself only needs a blank after each #.
    return unclear_start_of(grid, box.top) else Mistake { at: hashes[0], problem: :set_aside }
  }

  none
}

// Looks left, past any blanks, and past the second column of a # that's shown as an emoji.
fn hash_before(grid: Grid, start: Point) -> Point? {
  var at = start.left()
  while at.column > 0 and (grid.is_blank(at) or grid.character(at) is none) { at = at.left() }
  if grid.character(at) == '#' { at } else { none }
}

// Finds a box that's whole in `text`, but has some of its lines in comments. `grid` is without
// those lines.
pub fn find_hidden_outline(text: Str, grid: Grid) -> Mistake? {
  boxes = outlines.find_boxes(Grid(text)) catch _ { return none }
  for box in boxes {
    side = box.left_side()
    hidden = side.filter(at => grid.row_width(at.row) == 0)
    if 0 < hidden.size < side.size {
      return Mistake { at: hidden[0], problem: :hidden_by_comment }
    }
  }

  none
}
