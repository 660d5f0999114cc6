// Reads a drawing: its traits, the regions that its outlines make, and what's typed in each.
import unicode
import ./grid { Grid, Point, is_comment }
import ./mistakes { Mistake }
import ./outlines
import ./spans { Span, between_outlines, connected_groups }
import ./traits { Membership, Trait, membership_at, traits_of }

const max_dashes_in_text = 2  // People type -- for a dash, but any more make a line.

// A connected part of the page that no outline crosses. `at` is where its instruction starts, or
// its first cell if it's blank.
pub data Region { membership: Membership, instruction: Text?, at: Point }

// The regions are in reading order, except that the one around all the boxes comes last.
pub data Drawing { trait_names: List<Text>, regions: List<Region> }

pub fn read(text: Str) -> Drawing {
  grid = Grid(text)
  boxes = outlines.find_boxes(grid)
  traits = traits_of(boxes)
  spans = between_outlines(grid, boxes)
  for span in spans { check_no_stray_line(grid, span) }

  var regions = connected_groups(spans).map(area => read_region(grid, traits, area))
  surroundings = regions.remove(0)
  regions.push(surroundings)
  Drawing { trait_names: traits.map(each => each.name), regions }
}

fn read_region(grid: Grid, traits: [Trait], area: [Span]) -> Region {
  membership = membership_at(traits, area[0].first_point())
  is_outside = not membership.has(true)
  typed = area.filter(span => {
    text = text_in(grid, span)
    not text.is_empty() and not (is_outside and is_comment(text))
  })

  first = typed.first()
    else return Region { membership, instruction: none, at: area[0].first_point() }

  var at = first.first_point()
  while grid.is_blank(at) { at = at.right() }
  Region { membership, instruction: instruction_in(grid, typed), at }
}

// Lines that follow one another make a paragraph. All of a region's paragraphs apply, and one
// that's repeated, as in both arms of an L-shaped region, counts once.
fn instruction_in(grid: Grid, typed: [Span]) -> Text {
  paragraphs =
    connected_groups(typed).map(lines => lines.map(line => text_in(grid, line)).join(" "))
  paragraphs.group_by(each => unicode.name_key(each)).map((_, repeats) => repeats[0]).join("; ")
}

fn text_in(grid: Grid, span: Span) -> Text { grid.words(span.row, span.start, span.end) }

// What's left of a damaged box mustn't pass for an instruction.
fn check_no_stray_line(grid: Grid, span: Span) {
  var dashes = 0
  for column in span.start..min(span.end, grid.row_width(span.row)) {
    stroke = grid.stroke(Point { row: span.row, column })
    dashes = if stroke == :horizontal { dashes + 1 } else { 0 }
    if dashes > max_dashes_in_text or stroke is not (none | some(:horizontal | :plus)) {
      fail Mistake { at: Point { row: span.row, column }, problem: :stray_line }
    }
  }
}
