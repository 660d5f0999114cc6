// Cuts the page into the stretches of each row that lie between outlines, and finds which of them
// are connected.
import graph
import ./boxes { NamedBox }
import ./grid { Grid, Point }

// Columns start..end of a row.
pub data Span { row: Int, start: Int, end: Int }

pub fn Span.first_point(self) -> Point { Point { row: @row, column: @start } }

// Returns the spans in reading order. They include a margin of one cell on every side, so that the
// space around the boxes is connected even if they touch the edges of the page.
pub fn between_outlines(grid: Grid, boxes: [NamedBox]) -> List<Span> {
  lines_by_row = boxes.flat_map(outline_of).sorted_by(line => line.start).group_by(line => line.row)
  width = grid.width()

  var spans = List<Span>()
  for row in -1..=grid.height() {
    var start = -1
    if lines_by_row.get(row) is some(lines) {
      for line in lines {
        if start < line.start { spans.push(Span { row, start, end: line.start }) }
        start = max(start, line.end)
      }
    }

    spans.push(Span { row, start, end: width + 1 })
  }

  spans
}

fn outline_of(box: NamedBox) -> List<Span> {
  var lines = [box.top, box.bottom].map(row => Span { row, start: box.left, end: box.right + 1 })
  for row in box.top + 1..box.bottom {
    for side in [box.left, box.right] { lines.push(Span { row, start: side, end: side + 1 }) }
  }

  lines
}

// Two spans are connected if one is directly above part of the other. They have to be in reading
// order, which the groups keep.
pub fn connected_groups(spans: [Span]) -> List<List<Span>> {
  var groups = graph.UnionFind.new(), upper = 0, lower = 0
  while lower < spans.size {
    above = spans[upper]
    below = spans[lower]
    if above.row + 1 == below.row and above.start < below.end and below.start < above.end {
      _ = groups.union(upper, lower)
    }

    // Whichever ends first can't touch anything further on.
    if (above.row + 1, above.end) < (below.row, below.end) { upper += 1 } else { lower += 1 }
  }

  var by_root = Map<Int, List<Span>>()
  for index, span in spans { by_root.get_or_insert(groups.find(index), []).push(span) }
  by_root.values()
}
