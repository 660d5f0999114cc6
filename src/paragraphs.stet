// Reads the text between outlines as paragraphs, and finds those that would be misread.
import ./boxes { NamedBox }
import ./comments { is_comment_in }
import ./grid { Grid, Point }
import ./mistakes { Mistake, first_on_page }
import ./spans { Span, connected_groups }
import ./spelling { instruction_key }

const max_blanks_between_words = 2  // Any more may set two notes apart.

// Lines that follow one another, in reading order.
pub type Paragraph = List<Span>

// Returns the spans that have words in them, other than a comment.
pub fn typed_spans(grid: Grid, boxes: [NamedBox], spans: [Span]) -> List<Span> {
  spans.filter(span => {
    words = span.words(grid)
    not words.is_empty() and not is_comment_in(boxes, span, words)
  })
}

pub fn paragraphs_of(typed: [Span]) -> List<Paragraph> { connected_groups(typed) }

// All of a region's paragraphs apply, and one that's repeated, as in both arms of an L-shaped
// region, counts once.
pub fn instruction_in(grid: Grid, typed: [Span]) -> Text {
  texts = paragraphs_of(typed).map(lines => lines.map(line => line.words(grid)).join(" "))
  texts.group_by(each => instruction_key(each)).map((_, repeats) => repeats[0]).join("; ")
}

// A paragraph's lines are read straight across, which would shuffle two notes that are side by
// side, or the columns of a table.
pub fn find_wide_gap(grid: Grid, paragraphs: [Paragraph]) -> Mistake? {
  lines = paragraphs.filter(paragraph => paragraph.size > 1).flat_map(each => each)
  first_on_page(lines.filter_map(line => word_after_wide_gap(grid, line)), :wide_gap)
}

fn word_after_wide_gap(grid: Grid, line: Span) -> Point? {
  var blanks = 0
  for column in line.start_of_text(grid).column..min(line.end, grid.row_width(line.row)) {
    at = Point { row: line.row, column }
    if not grid.is_blank(at) and blanks > max_blanks_between_words { return at }
    blanks = if grid.is_blank(at) { blanks + 1 } else { 0 }
  }

  none
}

// Notes on either side of a box would be shuffled too, once a line above or below it joins them.
pub fn find_line_across_outline(grid: Grid, paragraphs: [Paragraph]) -> Mistake? {
  lines = paragraphs.flat_map(paragraph => paragraph.chunks_by(span => span.row))
  words = lines.filter(line => line.size > 1).map(line => line[1].start_of_text(grid))
  first_on_page(words, :across_outline)
}
