// Scatters words among generated boxes, so that paragraphs wind around them.
import ./drawings
import ./test_helpers/pages { Cell, Page, Style }
import ./test_helpers/small_boxes { Shape, page_of }

// `room` has the cells of its row that no outline parts from the word.
type Word { at: Cell, text: Text, room: List<Cell> }

// Types at most one word between two outlines, so that no line has a wide gap.
fn scatter_words(edit page: Page, places: [u8?]) -> List<Word> {
  var words = List<Word>(), passed = 0
  for row in 0..page.height {
    cells = List.filled_by(page.width, column => (row, column))
    for room in cells.split_where(cell => page.ink.has(cell)).filter(each => each.size > 0) {
      passed += 1
      place = places[passed % places.size] else continue
      text = "{Char(u8(97 + words.size % 26))}"
      words.push(Word { at: room[place % room.size], text, room })
    }
  }

  for word in words { page.ink[word.at] = word.text }
  words
}

fn Word.follows(self, paragraph: [Word]) -> Bool {
  paragraph.any(above => @room.any(((row, column)) => above.room.has((row - 1, column))))
}

fn paragraphs_of(words: [Word]) -> List<List<Word>> {
  var paragraphs = List<List<Word>>()
  for word in words {
    joined = paragraphs.filter(each => word.follows(each)).flat_map(each => each) + [word]
    paragraphs.retain(each => not word.follows(each))
    paragraphs.push(joined.sorted_by(each => each.at))
  }

  paragraphs
}

fn after_outlines(paragraph: [Word]) -> List<Cell> {
  cells = paragraph.map(word => word.at)
  cells.filter(cell => cells.any(other => other.0 == cell.0 and other.1 < cell.1))
}

test "a paragraph is read whole, unless an outline parts two words in one of its lines" (
  shapes: [Shape; 3],
  style: Style,
  places: [u8?; 23],
) {
  var page = page_of(shapes, style)
  paragraphs = paragraphs_of(scatter_words(edit page, places))
  first_parted = paragraphs.flat_map(after_outlines).min()
  drawing = drawings.read(page.text()) catch mistake {
    expect mistake.problem.name == "across_outline"
    expect first_parted == (mistake.at.row, mistake.at.column)
    return
  }

  expect first_parted is none
  instructions = drawing.regions.filter_map(region => region.instruction)
  expect Set.of(instructions.flat_map(each => each.split(';').map(part => "{part.trim()}")))
    == Set.of(paragraphs.map(words => words.map(word => word.text).join(" ")))
}
