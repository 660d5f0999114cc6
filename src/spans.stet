// Cuts the page into the stretches of each row that lie between outlines, and finds which of them
// are connected.
import graph
import ./boxes { NamedBox }
import ./grid { Grid, Point }

// Columns start..end of a row.
pub data Span { row: Int, start: Int, end: Int }

pub fn Span.first_point(self) -> Point { Point { row: @row, column: @start } }

pub fn Span.words(self, grid: Grid) -> Text { grid.words(@row, @start, @end) }

// The span must have some text.
pub fn Span.start_of_text(self, grid: Grid) -> Point { grid.skip_blanks(@first_point()) }

pub spec fn Span.covers(self, at: Point) -> Bool { at.row == @row and @start <= at.column < @end }

spec fn Span.overlaps(self, other: Span) -> Bool {
  @row == other.row and @start < other.end and other.start < @end
}

// It has at least one cell, and none of them is on the box's outline.
pub spec fn Span.is_clear_of(self, box: NamedBox) -> Bool {
  meets_edge = (@row == box.top or @row == box.bottom) and @start <= box.right and box.left < @end
  meets_side =
    box.top < @row < box.bottom and (@start <= box.left < @end or @start <= box.right < @end)
  @start < @end and not meets_edge and not meets_side
}

// Returns the spans in reading order. They include a margin of one cell on every side, so that the
// space around the boxes is connected even if they touch the edges of the page.
pub fn between_outlines(grid: Grid, boxes: [NamedBox]) -> List<Span> {
  // They hold every cell of the page that isn't on an outline, and none that is.
  claim every span in result {
    every box in boxes { span.is_clear_of(box) }
  }

  claim every at: Point {
    if is_open_cell(grid, boxes, at) {
      any span in result { span.covers(at) }
    }
  }

  lines = boxes.flat_map(outline_of).sorted_by(line => line.start)

  between_lines(lines, grid.height(), grid.width())
}

pub spec fn is_open_cell(grid: Grid, boxes: [NamedBox], at: Point) -> Bool {
  0 <= at.row < grid.height()
    and 0 <= at.column < grid.row_width(at.row)
    and every box in boxes { not box.is_drawn_on(at) }
}

spec fn is_left_to_right(lines: [Span]) -> Bool {
  every later in 0..lines.size {
    every earlier in 0..later { lines[earlier].start <= lines[later].start }
  }
}

spec fn Span.avoids(self, lines: [Span]) -> Bool {
  @start < @end and every line in lines { not @overlaps(line) }
}

pub spec fn is_covered(spans: [Span], at: Point) -> Bool {
  any span in spans { span.covers(at) }
}

fn between_lines(lines: [Span], height: Int, width: Int) -> List<Span> {
  proved require is_left_to_right(lines)
  claim every span in result { span.avoids(lines) }
  claim every at: Point {
    if 0 <= at.row < height and 0 <= at.column < width {
      is_covered(lines, at) or is_covered(result, at)
    }
  }

  lines_by_row = lines.group_by(line => line.row)
  var spans = List<Span>()
  for row in -1..height + 1 {
    invariant every at: Point {
      if 0 <= at.row < row and 0 <= at.column < width {
        is_covered(lines, at) or is_covered(spans, at)
      }
    }

    in_row = lines_by_row.get(row) else []
    prove in_row == lines.filter(line => line.row == row)
    spans.append(gaps_in_row(row, in_row, width))
  }

  spans
}

fn gaps_in_row(row: Int, lines: [Span], width: Int) -> List<Span> {
  proved require is_left_to_right(lines), every line in lines { line.row == row }
  claim every gap in result { gap.row == row and gap.avoids(lines) }
  claim every at: Point {
    if at.row == row and 0 <= at.column < width { is_covered(lines, at) or is_covered(result, at) }
  }

  var gaps = List<Span>(), start = -1
  for index, line in lines {
    invariant every passed in lines[..index] { passed.end <= start }

    if start < line.start { gaps.push(Span { row, start, end: line.start }) }
    start = max(start, line.end)
  }

  gaps.push(Span { row, start, end: max(start, width) + 1 })
  gaps
}

fn outline_of(box: NamedBox) -> List<Span> {
  claim every span: Span {
    if span.avoids(result) { span.is_clear_of(box) }
  }

  claim every at: Point {
    if is_covered(result, at) { box.is_drawn_on(at) }
  }

  var lines = [box.top, box.bottom].map(row => Span { row, start: box.left, end: box.right + 1 })
  for row in box.top + 1..box.bottom {
    for side in [box.left, box.right] { lines.push(Span { row, start: side, end: side + 1 }) }
  }

  lines
}

spec fn are_clear_of(spans: [Span], box: NamedBox) -> Bool {
  every span in spans { span.is_clear_of(box) }
}

pub spec fn are_on_one_side(one: Span, other: Span, box: NamedBox) -> Bool {
  box.contains(one.first_point()) == box.contains(other.first_point())
}

// Two spans are connected if one is directly above part of the other. They have to be in reading
// order, which the groups keep.
pub fn connected_groups(spans: [Span]) -> List<List<Span>> {
  // No span is lost or made up.
  claim every span in spans {
    any group in result { group.has(span) }
  }

  claim every group in result {
    group.size > 0 and every span in group { spans.has(span) }
  }

  // No group reaches across an outline that the spans are clear of.
  claim every box: NamedBox {
    if are_clear_of(spans, box) {
      every group in result {
        every span in group { are_on_one_side(span, group[0], box) }
      }
    }
  }

  var groups = connect(spans), by_root = Map<Int, List<Span>>()
  spec roots = groups
  for index, span in spans {
    invariant groups.has_same_roots(roots)
    invariant every done in 0..index {
      by_root.get(roots.smallest_in_set(done)) is some(group) and group.has(spans[done])
    }

    invariant every root, group in by_root {
      group.size > 0 and every member in group {
        any done in 0..index {
          spans[done] == member and roots.smallest_in_set(done) == root
        }
      }
    }

    by_root.get_or_insert(groups.find(index), []).push(span)
  }

  by_root.values()
}

// Whether each span is on the same side of the box's outline as the first of its set.
spec fn respects(groups: graph.UnionFind, spans: [Span], box: NamedBox) -> Bool {
  every index in 0..spans.size {
    spans.get(groups.smallest_in_set(index)) is some(first)
      and are_on_one_side(spans[index], first, box)
  }
}

fn connect(spans: [Span]) -> graph.UnionFind {
  claim every box: NamedBox {
    if are_clear_of(spans, box) { respects(result, spans, box) }
  }

  var groups = graph.UnionFind.new(), upper = 0, lower = 0
  while lower < spans.size {
    invariant every box: NamedBox {
      if are_clear_of(spans, box) { respects(groups, spans, box) }
    }

    above = spans[upper]
    below = spans[lower]
    if above.row + 1 == below.row and above.start < below.end and below.start < above.end {
      _ = groups.union(upper, lower)
    }

    // Whichever ends first can't touch anything further on.
    if (above.row + 1, above.end) < (below.row, below.end) { upper += 1 } else { lower += 1 }
  }

  groups
}
