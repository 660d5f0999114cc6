// A slow model of a page, which knows what was drawn on it. It uses none of the program's code.

pub table Style | corners: [Str; 4]    | horizontal: Str | vertical: Str | crossing: Str {
  pluses        | ["+", "+", "+", "+"] | "-"             | "|"           | "+"
  edges_on_top  | ["+", "+", "+", "+"] | "-"             | "|"           | "-"
  sides_on_top  | ["+", "+", "+", "+"] | "-"             | "|"           | "|"
  box_drawing   | ["┌", "┐", "└", "┘"] | "─"             | "│"           | "┼"
}

pub type Cell = (Int, Int)

pub data Outline { name: Text, top: Int, left: Int, bottom: Int, right: Int }

pub fn Outline.corners(self) -> List<Cell> {
  [(@top, @left), (@top, @right), (@bottom, @left), (@bottom, @right)]
}

pub fn Outline.edges(self) -> List<Cell> {
  [@top, @bottom].flat_map(row => List.filled_by(@right - @left + 1, step => (row, @left + step)))
}

pub fn Outline.sides(self) -> List<Cell> {
  [@left, @right].flat_map(side => List.filled_by(@bottom - @top + 1, step => (@top + step, side)))
}

pub data Page {
  height: Int,
  width: Int,
  outlines: List<Outline> = [],
  ink: Map<Cell, Text> = Map(),
}

// Returns false, and draws nothing, if the outline would share a line or run into some text.
pub fn Page.draw(edit self, outline: Outline, style: Style) -> Bool {
  var ink = @ink
  corners = outline.corners()
  for (cells, own, across) in [
    (outline.edges(), style.horizontal, style.vertical),
    (outline.sides(), style.vertical, style.horizontal),
  ] {
    for cell in cells {
      if @ink.get(cell) is some(drawn) and (drawn != across or corners.has(cell)) { return false }
      ink[cell] = if @ink.has(cell) { style.crossing } else { own }
    }
  }

  for index, corner in corners { ink[corner] = style.corners[index] }
  @ink = ink
  @outlines.push(outline)
  true
}

pub fn Page.text(self) -> Text {
  var text = ""
  for row in 0..@height {
    var line = ""
    for column in 0..@width { line.add(@ink.get((row, column)) else " ") }
    text.add("{line.trim_end()}\n")
  }

  text
}

// Floods the page and a margin around it, and returns each region's cells, in reading order.
pub fn Page.regions(self) -> List<List<Cell>> {
  var seen = Set.of(@ink.keys()), regions = List<List<Cell>>()
  for row in -1..@height {
    for column in -1..@width {
      if seen.has((row, column)) { continue }
      var waiting: List<Cell> = [(row, column)], cells = List<Cell>()
      while waiting.pop() is some((y, x)) {
        if -1 <= y <= @height and -1 <= x <= @width and seen.add((y, x)) {
          cells.push((y, x))
          waiting.extend([(y - 1, x), (y + 1, x), (y, x - 1), (y, x + 1)])
        }
      }

      regions.push(cells.sorted())
    }
  }

  regions
}

pub fn Page.has(self, cell: Cell) -> Bool { 0 <= cell.0 < @height and 0 <= cell.1 < @width }

pub fn Page.names_around(self, cell: Cell) -> List<Text> {
  @outlines
    .filter(each => each.top < cell.0 < each.bottom and each.left < cell.1 < each.right)
    .map(each => each.name)
}
