// Lays a drawing's text out in rows and columns, as an editor with a fixed-width font shows it.
import unicode
import ./spacing { looks_blank, single_spaced }

const tab_width = 8

// Rows and columns count from 0, and are shown counting from 1.
pub data Point { row: Int, column: Int }

pub fn Point.describe(self) -> Text { "line {@row + 1}, column {@column + 1}" }

pub fn Point.below(self) -> Point { Point { ..self, row: @row + 1 } }

pub fn Point.left(self) -> Point { Point { ..self, column: @column - 1 } }

pub fn Point.right(self) -> Point { Point { ..self, column: @column + 1 } }

// The part of an outline that a character can stand for. A plus can be any corner, or a crossing.
pub type Stroke =
  | horizontal
  | vertical
  | plus
  | top_left
  | top_right
  | bottom_left
  | bottom_right
  | crossing
  | tee

table stroke_of(character: Char) -> Stroke? {
  '+'                                    => :plus
  '-' or '=' or '─' or '━' or '═' or '┄' or '┅' or '┈' or '┉' or '╌' or '╍' => :horizontal
  '╴' or '╶' or '╸' or '╺' or '╼' or '╾' => :horizontal
  '|' or '│' or '┃' or '║' or '┆' or '┇' or '┊' or '┋' or '╎' or '╏' => :vertical
  '╵' or '╷' or '╹' or '╻' or '╽' or '╿' => :vertical
  '┌'..='┏' or '╒'..='╔' or '╭'          => :top_left
  '┐'..='┓' or '╕'..='╗' or '╮'          => :top_right
  '└'..='┗' or '╘'..='╚' or '╰'          => :bottom_left
  '┘'..='┛' or '╛'..='╝' or '╯'          => :bottom_right
  '┼'..='╋' or '╪'..='╬'                 => :crossing
  '├'..='┻' or '╞'..='╩'                 => :tee
  _                                      => none
}

// Each cell is one column wide. A wide character is followed by an empty cell, which isn't blank,
// and a wide space by a space.
pub type Grid { rows: List<List<Str>> }

pub fn Grid.new(text: Str) -> Grid { Grid.hiding(text, _ => false) }

// A hidden line becomes a blank row, so that later lines keep their numbers.
pub fn Grid.hiding(text: Str, is_hidden: fn(Str) -> Bool) -> Grid {
  var rows = List<List<Str>>()
  for line in text.trim_prefix("\u{feff}").lines() {
    rows.push(if is_hidden(line) { [] } else { cells_of(line) })
  }

  Grid { rows }
}

fn cells_of(line: Str) -> List<Str> {
  var cells = List<Str>()
  for character in unicode.graphemes(line) {
    if character == "\t" {
      cells.grow_by(tab_width - cells.size % tab_width, " ")
      continue
    }

    rest = if looks_blank(character) { " " } else { "" }
    for column in 0..unicode.display_width(character) {
      cells.push(if column == 0 { character } else { rest })
    }
  }

  cells
}

pub fn Grid.height(self) -> Int { @rows.size }

pub fn Grid.width(self) -> Int { @rows.map(cells => cells.size).max() else 0 }

// The page is blank in every direction beyond the text, so any row or point can be asked about.
pub fn Grid.row_width(self, row: Int) -> Int { @rows.get(row)?.size else 0 }

fn Grid.cell(self, at: Point) -> Str {
  cells = @rows.get(at.row) else return " "
  cells.get(at.column) else " "
}

// Leaves out any accents or invisible characters that share the cell.
pub fn Grid.character(self, at: Point) -> Char? {
  (character, _) = try @cell(at).bytes.decode_char(0)
  character
}

pub fn Grid.stroke(self, at: Point) -> Stroke? { stroke_of(try @character(at)) }

pub fn Grid.is_blank(self, at: Point) -> Bool {
  cell = @cell(at)
  not cell.is_empty() and looks_blank(cell)
}

pub fn Grid.is_digit(self, at: Point) -> Bool { @cell(at).get(0) is some('0'..='9') }

// Goes right to the first cell that isn't blank. The row must have one.
pub fn Grid.skip_blanks(self, start: Point) -> Point {
  var at = start
  while @is_blank(at) { at = at.right() }
  at
}

// Returns the words in columns start..end of a row, with single spaces between them.
pub fn Grid.words(self, row: Int, start: Int, end: Int) -> Text {
  var text = ""
  for column in start..min(end, @row_width(row)) { text.add(@cell(Point { row, column })) }
  single_spaced(text)
}
