// Types generated notes in and around two boxes. Every word that isn't in a comment has to be in
// the instruction, unless the drawing is refused at the place that the rules name.
import unicode
import ./drawings
import ./grid { Point }

const note_width = 100
const note_height = 4

// `left` is the column where the note's lines start.
table Place     | top: Int | left: Int {
  inside_a_box  | 1        | 1
  between_boxes | 1        | 102
  right_of_them | 1        | 205
  under_them    | 7        | 0
}

table Word | text: Str           | width: Int {
  plain    | "Ship"              | 4
  other    | "cold"              | 4
  wide     | "易碎"              | 4
  hash     | "#"                 | 1
  pasted   | "#\u{200b}"         | 1
  number   | "#2"                | 2
  heading  | "##"                | 2
  keycap   | "#\u{fe0f}\u{20e3}" | 2
  sharp    | "C#"                | 2
}

// A tab has no width of its own.
table Blank  | text: Str  | width: Int? {
  space      | " "        | 1
  two_spaces | "  "       | 2
  many       | "   "      | 3
  tab        | "\t"       | none
  no_break   | "\u{a0}"   | 1
  wide       | "\u{3000}" | 2
}

// The first word's blank is only typed if the line is indented.
type Line { is_indented: Bool, words: [(Blank, Word)?; 4] }
type Note { place: Place, lines: [Line; note_height] }

// `gap` is the number of blank columns between it and the word before, if there is one.
type TypedWord { word: Word, at: Point, gap: Int }
type TypedLine { text: Text, end: Int, words: List<TypedWord> }

fn Line.typed_at(self, row: Int, left: Int) -> TypedLine {
  var line = TypedLine { text: "", end: left, words: [] }
  for (blank, word) in @words.filter_map(each => each) {
    width = blank.width else (8 - line.end % 8)
    if @is_indented or not line.words.is_empty() {
      line.text.add(blank.text)
      line.end += width
    }

    gap = if line.words.is_empty() { 0 } else { width }
    line.words.push(TypedWord { word, at: Point { row, column: line.end }, gap })
    line.text.add(word.text)
    line.end += word.width
  }

  line
}

fn Note.typed(self) -> List<TypedLine> {
  List.filled_by(note_height, index => @lines[index].typed_at(@place.top + index, @place.left))
}

fn drawing_with(lines: [TypedLine], chosen: Place) -> Text {
  line = "-".repeat(note_width - 2)
  edge = "+-A{line}+{" ".repeat(note_width)}+B+\n"
  var beside = "", under = ""
  for typed in lines {
    cells = Place.all.map(place => if place == chosen {
      typed.text + " ".repeat(place.left + note_width - typed.end)
    } else {
      " ".repeat(note_width)
    })

    beside.add("|{cells[0]}|{cells[1]}| |{cells[2].trim_end()}\n")
    under.add("{cells[3].trim_end()}\n")
  }

  gap = "\n".repeat(Place.under_them.top - lines.size - 2)
  "{edge}{beside}{edge}{gap}{under}"
}

fn Note.is_comment(self, line: TypedLine) -> Bool {
  @place is not :inside_a_box and line.words.first()?.word is some(:hash | :pasted)
}

// Lines that follow one another, with no blank line or comment between them.
fn Note.paragraphs(self) -> List<List<TypedLine>> {
  @typed()
    .split_where(line => line.words.is_empty() or @is_comment(line))
    .filter(lines => not lines.is_empty())
    .map(lines => copy lines)
}

type Outcome = accepted(instructions: List<Text>) | refused(problem: Text, at: Point)

fn Note.expected(self) -> Outcome {
  for line in @typed() {
    first = line.words.first() else continue
    if @place is not :inside_a_box and first.word is :number | :heading | :keycap {
      return :refused("unclear_hash", first.at)
    }
  }

  var paragraphs = List<Text>()
  for lines in @paragraphs() {
    words = lines.flat_map(line => line.words)
    if lines.size >= 2 and words.first_where(each => each.gap >= 3) is some(apart) {
      return :refused("wide_gap", apart.at)
    }

    paragraphs.push_unique(words.map(each => each.word.text).join(" ").replace("\u{200b}", ""))
  }

  :accepted(if paragraphs.is_empty() { [] } else { [paragraphs.join("; ")] })
}

fn outcome_of(text: Str) -> Outcome {
  drawing = drawings.read(text) catch e { return :refused(e.problem.name, e.at) }
  :accepted(drawing.regions.filter_map(region => region.instruction))
}

test "every word outside a comment is in the instruction, or is refused at its place" (note: Note) {
  expect outcome_of(drawing_with(note.typed(), note.place)) == note.expected()
}

// `before` comes before the marks on their line.
table Setting  | before: Str | is_comment: Bool {
  alone        | ""          | false
  after_a_word | "Ship "     | false
  in_a_word    | "易"        | false
  in_a_comment | "# "        | true
}

// The marks are the printable ASCII characters that aren't strokes, and two others.
test "a run of one mark is text, unless it's long enough to be a line, wherever it's typed" {
  place = each(Place.all)
  setting = each(Setting.all)
  is_dropped = setting.is_comment and place is not :inside_a_box
  start = place.left + unicode.display_width(setting.before)
  marks = List.filled_by(94, step => Char(u8(33 + step))) + "…·".char_list()
  for mark in marks.filter(each => each is not '+' | '-' | '=' | '|') {
    for count in [3, 4, 9] {
      text = setting.before + "{mark}".repeat(count)
      line = TypedLine { text, end: start + count, words: [] }
      expected: Outcome = if is_dropped and place is :under_them {
        :accepted([])
      } else if mark == '#' and setting is :alone and place is not :inside_a_box {
        :refused("unclear_hash", Point { row: place.top, column: start })
      } else if mark is '*' | '~' | '_' | '.' | '#' and count >= 4 {
        :refused("stray_marks", Point { row: place.top, column: start + 3 })
      } else {
        :accepted(if is_dropped { [] } else { [text] })
      }

      expect outcome_of(drawing_with([line], place)) == expected
    }
  }
}
