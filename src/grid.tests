fn has_side_at(line: Str, column: Int) -> Bool {
  Grid(line).stroke(Point { row: 0, column }) == :vertical
}

test "columns are counted as an editor shows them" {
  expect has_side_at("ab|", 2)
  expect has_side_at("é|", 1)
  expect has_side_at("e\u{301}|", 1)
  expect has_side_at("易碎|", 4)
  expect has_side_at("📦|", 2)
  expect has_side_at("ab\t|", 8)
  expect has_side_at("\u{feff}a\u{200b}|", 1)
}

// What's typed, and the ASCII that it looks most like.
table Piece  | typed: Str | plain: Str {
  letter     | "é"        | "e"
  wide       | "易"       | "xx"
  emoji      | "📦"       | "xx"
  space      | " "        | " "
  wide_space | "\u{3000}" | "  "
  no_break   | "\u{a0}"   | " "
  plus       | "+"        | "+"
  digit      | "5"        | "5"
}

// Outlines are followed by these questions alone, so they're found alike in any script.
test "each column is what it looks like" (pieces: List<Piece>) {
  typed = Grid(pieces.map(piece => piece.typed).join(""))
  plain = Grid(pieces.map(piece => piece.plain).join(""))
  expect typed.width() == plain.width()
  for column in 0..plain.width() {
    at = Point { row: 0, column }
    expect typed.is_blank(at) == plain.is_blank(at)
    expect typed.stroke(at) == plain.stroke(at)
    expect typed.is_digit(at) == plain.is_digit(at)
  }
}

// These were sorted by the directions in their Unicode names.
test "every box-drawing character is the stroke that it looks like" {
  kinds: List<(Text, Stroke?)> = [
    ("─━┄┅┈┉╌╍═╴╶╸╺╼╾", :horizontal),
    ("│┃┆┇┊┋╎╏║╵╷╹╻╽╿", :vertical),
    ("┌┍┎┏╒╓╔╭", :top_left),
    ("┐┑┒┓╕╖╗╮", :top_right),
    ("└┕┖┗╘╙╚╰", :bottom_left),
    ("┘┙┚┛╛╜╝╯", :bottom_right),
    ("├┝┞┟┠┡┢┣┤┥┦┧┨┩┪┫┬┭┮┯┰┱┲┳┴┵┶┷┸┹┺┻╞╟╠╡╢╣╤╥╦╧╨╩", :tee),
    ("┼┽┾┿╀╁╂╃╄╅╆╇╈╉╊╋╪╫╬", :crossing),
    ("\u{2571}\u{2572}╳", none),
  ]
  expect kinds.flat_map(kind => kind.0.char_list()).sorted().map(character => Int(character))
    == List.filled_by(128, step => 0x2500 + step)

  (characters, stroke) = each(kinds)
  for character in characters.chars { expect stroke_of(character) == stroke }
}

test "words are read back whole, with single spaces" {
  expect Grid("|  易碎 \u{a0} cafe\u{301} |").words(0, 1, 15) == "易碎 cafe\u{301}"
}

test "the page is blank beyond the text" {
  grid = Grid("+\r\n+\r\n")
  expect grid.height() == 2 and grid.row_width(0) == 1
  expect grid.stroke(Point { row: each(-1, 2), column: 0 }) is none
  expect grid.stroke(Point { row: 0, column: each(-1, 1) }) is none
  expect grid.words(0, -1, 99) == "+"
}

expect Point { row: 0, column: 4 }.describe() == "line 1, column 5"
