// Finds lines that are drawn between the outlines, and so are no part of any box.
import ./grid { Grid, Point }
import ./mistakes { Mistake }
import ./spans { Span }

const max_dashes_in_text = 2  // People type -- for a dash, but any more make a line.
const max_marks_in_text = 3   // People type "Wait...", but any more make a line.

// What's left of a damaged box mustn't pass for an instruction, and nor must a box of stars.
pub fn find_stray_line(grid: Grid, span: Span) -> Mistake? {
  var dashes = 0, loose_dashes = 0  // those in a row, and those of a dashed line
  var marks = 0                     // how many of the same one are in a row
  for column in span.start..min(span.end, grid.row_width(span.row)) {
    at = Point { row: span.row, column }
    stroke = grid.stroke(at)
    dashes = if stroke == :horizontal { dashes + 1 } else { 0 }
    if not grid.is_blank(at) {
      loose_dashes = if is_loose_dash(grid, at) { loose_dashes + 1 } else { 0 }
    }

    if max(dashes, loose_dashes) > max_dashes_in_text
        or stroke is not (none | some(:horizontal | :plus)) {
      return Mistake { at, problem: :stray_line }
    }

    marks = if repeats_a_mark(grid, at) { marks + 1 } else { 1 }
    if marks > max_marks_in_text { return Mistake { at, problem: :stray_marks } }
  }

  none
}

// People draw lines with these marks, though no outline is read from them.
fn repeats_a_mark(grid: Grid, at: Point) -> Bool {
  mark = grid.character(at)
  mark is some('*' | '~' | '_' | '.' | '#') and mark == grid.character(at.left())
}

// Whether it's a dash that touches no word, unlike the last one in "Keep cold -- -18 C".
fn is_loose_dash(grid: Grid, at: Point) -> Bool {
  grid.stroke(at) == :horizontal
    and [at.left(), at.right()].all(
      beside => grid.is_blank(beside) or grid.stroke(beside) is not none
    )
}
