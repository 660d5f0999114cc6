// Generates drawings with names and instructions such as people type, and says what each means.
import ./pages { Cell, Outline, Page, Style }

pub table Name | text: Str {
  fragile      | "Fragile"
  grade        | "Grade A"
  grade_plus   | "Grade A+"
  grade_minus  | "Grade A-"
  hyphenated   | "Non-EEA"
  two_pluses   | "C++ kit"
  below_zero   | "-18 C"
  above_zero   | "+18 C"
  joined       | "Wet + cold"
  dashed       | "Wet - cold"
  either_sign  | "Rh+-"
  one_tag      | "Size [L]"
  two_tags     | "[EU] [UK]"
}

// A semicolon stands for the blank line between two paragraphs.
table Instruction  | text: Str {
  one_word         | "Wrap"
  with_plus        | "Wrap + insure + tag"
  with_dashes      | "Re-pack -- two-person lift"
  with_signs       | "Keep at -18 C +-2 or +4"
  with_grades      | "Mark A+++ A+B+C or B-"
  bullets          | "- seal - sign + ship"
  two_paragraphs   | "Wrap; Check the papers"
  three_paragraphs | "Wrap; X-ray; Seal + sign"
}

type Offset = Int where 0 <= it <= 11
type Count = Int where 1 <= it <= 4

type Shape {
  name: Name,
  in_capitals: Bool,
  in_brackets: Bool,
  name_place: u8,
  top: Offset,
  left: Offset,
  extra_height: Offset,
  extra_width: Offset,
}

type Note {
  instruction: Instruction,
  in_capitals: Bool,
  words_per_line: Count,
  spaces: Count,
  repeats_a_paragraph: Bool,
  place: u16,
}

// One wide gap gets a whole drawing refused, so only some drawings may have them.
pub type Sketch { shapes: [Shape; 6], notes: [Note?; 7], style: Style, allows_wide_gaps: Bool }

// In a crowded drawing, names may cover crossings and touch corners, and instructions may touch the
// lines beside them.
pub table Spacing | margin: Int {
  roomy           | 1
  crowded         | 0
}

// `names` are those of the boxes around it, in lower case, sorted and without repeats.
pub data DrawnRegion { names: List<Text>, instruction: Text?, at: Cell }

// The traits and the regions are in the order that a report gives them. `after_wide_gaps` has the
// words that follow three or more blanks, in a paragraph of several lines.
pub data Drawn {
  text: Text,
  trait_names: List<Text>,
  regions: List<DrawnRegion>,
  has_false_side: Bool,
  after_wide_gaps: List<Cell>,
}

pub fn name_set(names: [Text]) -> List<Text> {
  Set.of(names.map(name => name.lower_ascii())).keys().sorted()
}

pub fn Sketch.draw(self, spacing: Spacing) -> Drawn {
  var page = Page { height: 28, width: 76 }
  for shape in @shapes { shape.draw(edit page, @style, spacing) }

  var regions = List<DrawnRegion>(), after_wide_gaps = List<Cell>()
  for index, cells in page.regions() {
    var region = DrawnRegion {
      names: name_set(page.names_around(cells[0])),
      instruction: none,
      at: cells[0],
    }

    if @note(index) is some(note) and note.type_in(edit page, cells, spacing) is some(at) {
      after_wide_gaps.append(note.after_wide_gaps(at))
      region.instruction = cased(note.instruction.text, note.in_capitals)
      region.at = at
    }

    regions.push(region)
  }

  names = page.outlines.sorted_by(each => (each.top, each.left)).map(each => each.name)
  Drawn {
    text: page.text(),
    trait_names: names.group_by(name => name.lower_ascii()).map((_, spellings) => spellings[0]),
    regions: regions[1..] + regions[..1],
    has_false_side: has_false_side(page),
    after_wide_gaps,
  }
}

pub fn Sketch.without_wide_gaps(self) -> Sketch { Sketch { ..self, allows_wide_gaps: false } }

fn Sketch.note(self, index: Int) -> Note? {
  note = try @notes[index % @notes.size]
  if @allows_wide_gaps or note.after_wide_gaps((0, 0)).is_empty() { return note }
  Note { ..note, spaces: 2 }
}

// Whether a typed plus stands on two strokes, as a corner does. NOTES.md lets that be refused.
fn has_false_side(page: Page) -> Bool {
  rows = page.text().lines().map(line => line.char_list())
  sides = Set.of(page.outlines.flat_map(outline => outline.sides()))
  for (row, start), text in page.ink {
    for step, character in text.char_list() {
      if character != '+' or sides.has((row, start + step)) { continue }
      under = [row + 1, row + 2].filter_map(below => rows.get(below)?.get(start + step))
      if under.count(each => "+-|─│┼".contains("{each}")) == 2 { return true }
    }
  }

  false
}

fn cased(text: Str, in_capitals: Bool) -> Text {
  if in_capitals { text.upper_ascii() } else { text }
}

fn cells_from(start: Cell, count: Int) -> List<Cell> {
  List.filled_by(count, step => (start.0, start.1 + step))
}

// The text all goes in its first cell, so that no later side takes a hyphen for an edge to cross.
pub fn write(edit page: Page, start: Cell, text: Str) {
  for cell in cells_from(start, text.char_count()) { page.ink[cell] = "" }
  page.ink[start] = text
}

// Leaves out a box that would share a line with an earlier one, or that has no room for its name.
fn Shape.draw(self, edit page: Page, style: Style, spacing: Spacing) {
  name = cased(@name.text, @in_capitals)
  line = style.horizontal.repeat(spacing.margin)
  label = if @in_brackets { "{line}[{name}]{line}" } else { "{line} {name} {line}" }
  width = label.char_count()
  left = 3 * @left
  outline = Outline {
    name,
    top: @top,
    left,
    bottom: @top + 2 + @extra_height,
    right: left + 16 + 2 * @extra_width,
  }

  starts = outline.edges().filter(start => {
    left < start.1 <= outline.right - width
      and (spacing is :crowded or cells_from(start, width).all(cell => not page.ink.has(cell)))
  })

  if not starts.is_empty() and page.draw(outline, style) {
    write(edit page, starts[@name_place % starts.size], label)
  }
}

fn Note.lines(self) -> List<Text> {
  text = cased(@instruction.text, @in_capitals)
  var paragraphs = text.split(';').list(), lines = List<Text>()
  if @repeats_a_paragraph { paragraphs.push(paragraphs[0]) }
  for paragraph in paragraphs {
    if not lines.is_empty() { lines.push("") }
    words = paragraph.words().list()
    for line in words.chunks(@words_per_line) { lines.push(line.join(" ".repeat(@spaces))) }
  }

  lines
}

fn Note.after_wide_gaps(self, start: Cell) -> List<Cell> {
  lines = @lines()
  var cells = List<Cell>()
  for index, line in lines {
    has_neighbor = [index - 1, index + 1].any(other => not (lines.get(other) else "").is_empty())
    if @spaces >= 3 and has_neighbor and line.find(' ') is some(gap) {
      cells.push((start.0 + index, start.1 + gap + @spaces))
    }
  }

  cells
}

// Returns where the note starts, or none if the region has no room for it.
fn Note.type_in(self, edit page: Page, region: [Cell], spacing: Spacing) -> Cell? {
  lines = @lines()
  first = @place % region.size
  candidates = region[first..] + region[..first]
  (top, left) = try candidates.first_where(start => has_room(page, start, lines, spacing.margin))
  for index, line in lines {
    if not line.is_empty() { write(edit page, (top + index, left), line) }
  }

  (top, left)
}

// A blank line needs a free cell too, so that all the lines are in one region.
fn has_room(page: Page, start: Cell, lines: [Text], margin: Int) -> Bool {
  for index, line in lines {
    for column in start.1 - margin..start.1 + max(line.size, 1) + margin {
      cell = (start.0 + index, column)
      if not page.has(cell) or page.ink.has(cell) { return false }
    }
  }

  true
}
