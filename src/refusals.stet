// Decides which mistake a drawing is refused for, since it may have several, and one may lead to
// another. The first that applies is named.
//
// If the outlines can't be followed:
//   1. the first line that starts with an unclear #
//   2. a box that's partly hidden by comments
//   3. the place where an outline broke
//
// If they can:
//   1. the first box that has a # before each line
//   2. the first stretch between outlines that has an unclear #, or else a stray line
//   3. the first wide gap
//   4. the first line of a paragraph that's parted by an outline
// But a box that's partly hidden by comments is named in place of any of these, except for an
// unclear #.
import ./boxes { NamedBox }
import ./comments { find_box_set_aside, find_hidden_outline, find_unclear_hash, find_unclear_line }
import ./grid { Grid }
import ./mistakes { Mistake }
import ./paragraphs { find_line_across_outline, find_wide_gap, paragraphs_of, typed_spans }
import ./spans { Span }
import ./stray_lines { find_stray_line }

// A comment, or a line that was meant as one, may be what broke the outline.
pub fn for_broken_outline(text: Str, grid: Grid, broken: Mistake) -> Mistake {
  find_unclear_line(grid) else find_hidden_outline(text, grid) else broken
}

// Returns none if the drawing is good.
pub fn for_whole_outlines(text: Str, grid: Grid, boxes: [NamedBox], spans: [Span]) -> Mistake? {
  first = find_box_set_aside(grid, boxes)
    else find_in_spans(grid, boxes, spans)
    else find_in_paragraphs(grid, boxes, spans)
  mistake = try first
  if mistake.problem is :unclear_hash { return mistake }

  // What's left of a box whose top is hidden looks like another mistake, such as a stray line.
  find_hidden_outline(text, grid) else mistake
}

fn find_in_spans(grid: Grid, boxes: [NamedBox], spans: [Span]) -> Mistake? {
  for span in spans {
    mistake = find_unclear_hash(grid, boxes, span) else find_stray_line(grid, span)
    if mistake is not none { return mistake }
  }

  none
}

fn find_in_paragraphs(grid: Grid, boxes: [NamedBox], spans: [Span]) -> Mistake? {
  paragraphs = paragraphs_of(typed_spans(grid, boxes, spans))
  find_wide_gap(grid, paragraphs) else find_line_across_outline(grid, paragraphs)
}
