// Reads a drawing: its traits, the regions that its outlines make, and what's typed in each.
import ./boxes { NamedBox }
import ./comments
import ./grid { Grid, Point }
import ./mistakes { Mistake }
import ./outlines
import ./spans {
  Span, are_on_one_side, between_outlines, connected_groups, is_covered, is_open_cell,
}
import ./spelling { instruction_key }
import ./traits { Membership, Trait, is_same_name, membership_at, names_each_once, traits_of }

const max_dashes_in_text = 2        // People type -- for a dash, but any more make a line.
const max_marks_in_text = 3         // People type "Wait...", but any more make a line.
const max_blanks_between_words = 2  // Any more may set two notes apart.

// A connected part of the page that no outline crosses. `at` is where its instruction starts, or
// its first cell if it's blank.
pub data Region { membership: Membership, instruction: Text?, at: Point }

// The regions are in reading order, except that the one around all the boxes comes last.
pub data Drawing { trait_names: List<Text>, regions: List<Region> }

pub fn read(text: Str) -> Drawing {
  grid = comments.grid_without_comment_lines(text)
  read_grid(grid) catch mistake {
    if mistake.problem is :unclear_hash { fail mistake }
    fail comments.find_hidden_outline(text, grid) else mistake
  }
}

fn read_grid(grid: Grid) -> Drawing {
  boxes = outlines.find_boxes(grid) catch mistake {
    // A line that was meant as a comment may be what broke the outlines.
    fail comments.find_unclear_line(grid) else mistake
  }

  if comments.find_box_set_aside(grid, boxes) is some(mistake) { fail mistake }

  spans = between_outlines(grid, boxes)
  for span in spans {
    if comments.find_unclear_hash(grid, boxes, span) is some(mistake) { fail mistake }
    check_no_stray_line(grid, span)
  }

  paragraphs = connected_groups(spans.filter(span => has_instruction(grid, boxes, span)))
  check_no_wide_gap(grid, paragraphs)
  check_no_outline_in_line(grid, paragraphs)

  var areas = connected_groups(spans)
  surroundings = areas.remove(0)
  areas.push(surroundings)
  read_regions(grid, boxes, areas)
}

// Whether `membership` has exactly the traits whose boxes are drawn around the point.
spec fn is_membership_at(
  membership: Membership,
  names: [Text],
  boxes: [NamedBox],
  at: Point,
) -> Bool {
  membership.size == names.size and every index in 0..names.size {
    membership[index]
      == any box in boxes { is_same_name(box.name, names[index]) and box.contains(at) }
  }
}

spec fn is_undivided(area: [Span], boxes: [NamedBox]) -> Bool {
  area.size > 0 and every span in area {
    every box in boxes {
      span.is_clear_of(box) and are_on_one_side(span, area[0], box)
    }
  }
}

// Makes a region of each area.
fn read_regions(grid: Grid, boxes: [NamedBox], areas: [List<Span>]) -> Drawing {
  // No outline runs through an area, and every cell that isn't on an outline is in one.
  proved require every area in areas { is_undivided(area, boxes) }
  proved require every at: Point {
    if is_open_cell(grid, boxes, at) {
      any area in areas { is_covered(area, at) }
    }
  }

  claim names_each_once(result.trait_names, boxes)

  // Every cell of a region is inside a box for each of the region's traits, and inside no other.
  claim result.regions.size == areas.size and every index in 0..areas.size {
    every at: Point {
      if is_covered(areas[index], at) {
        is_membership_at(result.regions[index].membership, result.trait_names, boxes, at)
      }
    }
  }

  traits = traits_of(boxes)
  Drawing {
    trait_names: traits.map(each => each.name),
    regions: areas.map(area => read_region(grid, boxes, traits, area)),
  }
}

fn read_region(grid: Grid, boxes: [NamedBox], traits: [Trait], area: [Span]) -> Region {
  claim result.membership == membership_at(traits, area[0].first_point())

  membership = membership_at(traits, area[0].first_point())
  typed = area.filter(span => has_instruction(grid, boxes, span))
  first = typed.first()
    else return Region { membership, instruction: none, at: area[0].first_point() }

  Region { membership, instruction: instruction_in(grid, typed), at: first.start_of_text(grid) }
}

fn has_instruction(grid: Grid, boxes: [NamedBox], span: Span) -> Bool {
  text = span.words(grid)
  not text.is_empty() and not comments.is_comment_in(boxes, span, text)
}

// Lines that follow one another make a paragraph. All of a region's paragraphs apply, and one
// that's repeated, as in both arms of an L-shaped region, counts once.
fn instruction_in(grid: Grid, typed: [Span]) -> Text {
  paragraphs = connected_groups(typed).map(lines => lines.map(line => line.words(grid)).join(" "))
  paragraphs.group_by(each => instruction_key(each)).map((_, repeats) => repeats[0]).join("; ")
}

// A paragraph's lines are read straight across, which would shuffle two notes that are side by
// side, or the columns of a table.
fn check_no_wide_gap(grid: Grid, paragraphs: [List<Span>]) {
  lines = paragraphs.filter(paragraph => paragraph.size > 1).flat_map(each => each)
  words = lines.filter_map(line => word_after_wide_gap(grid, line))
  if words.min_by(at => (at.row, at.column)) is some(at) { fail Mistake { at, problem: :wide_gap } }
}

fn word_after_wide_gap(grid: Grid, line: Span) -> Point? {
  var blanks = 0
  for column in line.start_of_text(grid).column..min(line.end, grid.row_width(line.row)) {
    at = Point { row: line.row, column }
    if not grid.is_blank(at) and blanks > max_blanks_between_words { return at }
    blanks = if grid.is_blank(at) { blanks + 1 } else { 0 }
  }

  none
}

// Notes on either side of a box would be shuffled too, once a line above or below it joins them.
fn check_no_outline_in_line(grid: Grid, paragraphs: [List<Span>]) {
  lines = paragraphs.flat_map(paragraph => paragraph.chunks_by(span => span.row))
  words = lines.filter(line => line.size > 1).map(line => line[1].start_of_text(grid))
  if words.min_by(at => (at.row, at.column)) is some(at) {
    fail Mistake { at, problem: :across_outline }
  }
}

// What's left of a damaged box mustn't pass for an instruction, and nor must a box of stars.
fn check_no_stray_line(grid: Grid, span: Span) {
  var dashes = 0, loose_dashes = 0  // those in a row, and those of a dashed line
  var marks = 0                     // how many of the same one are in a row
  for column in span.start..min(span.end, grid.row_width(span.row)) {
    at = Point { row: span.row, column }
    stroke = grid.stroke(at)
    dashes = if stroke == :horizontal { dashes + 1 } else { 0 }
    if not grid.is_blank(at) {
      loose_dashes = if is_loose_dash(grid, at) { loose_dashes + 1 } else { 0 }
    }

    if max(dashes, loose_dashes) > max_dashes_in_text
        or stroke is not (none | some(:horizontal | :plus)) {
      fail Mistake { at, problem: :stray_line }
    }

    marks = if repeats_a_mark(grid, at) { marks + 1 } else { 1 }
    if marks > max_marks_in_text { fail Mistake { at, problem: :stray_marks } }
  }
}

// People draw lines with these marks, though no outline is read from them.
fn repeats_a_mark(grid: Grid, at: Point) -> Bool {
  mark = grid.character(at)
  mark is some('*' | '~' | '_' | '.' | '#') and mark == grid.character(at.left())
}

// Whether it's a dash that touches no word, unlike the last one in "Keep cold -- -18 C".
fn is_loose_dash(grid: Grid, at: Point) -> Bool {
  grid.stroke(at) == :horizontal
    and [at.left(), at.right()].all(
      beside => grid.is_blank(beside) or grid.stroke(beside) is not none
    )
}
