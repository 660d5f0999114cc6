// Scatters invisible characters through a drawing and a list, and expects them to change nothing.
import ./audit { Audit }
import ./drawings
import ./mistakes { Mistake }
import ./products

// Some stand alone, and others join the character before them.
table Invisible  | text: Str {
  space          | "\u{200b}"
  word_joiner    | "\u{2060}"
  direction_mark | "\u{200e}"
  non_joiner     | "\u{200c}"
  joiner         | "\u{200d}"
  emoji_style    | "\u{fe0f}"
  order_mark     | "\u{feff}"
}

type Insertion { character: Invisible, place: u16 }

// Each * marks a place for them.
fn scattered(template: Str, insertions: [Insertion]) -> Text {
  var pieces: List<Text> = template.split('*').map(piece => copy piece)
  for each in insertions {
    pieces[each.place % (pieces.size - 1)].add(each.character.text)
  }

  pieces.join("")
}

const drawing_template = """
  +- *Cold* *store* -+ +- Cold* store* -+ +- Wet* -+ +- W*et -+ +- *Big* -+
  | *Wrap* *it*      | | Wr*ap it *     | | Tag*   | | *Seal  | | * *     | *Ship
  +--------------+ +--------------+ +-------+ +-------+ +-------+ *
  """

const list_templates: List<Text> = [
  "sku,*traits*\nA,*Cold* *store*\nB,Wet*;*\nC,*Big\nD,*\n",
  "sku,*Cold* *store*,Wet*,* Big\nA,y,n,n\nB,n,y,n\nC,n,n,y\nD,n,n,n\n",
]

test "invisible characters change no product's outcome" (
  in_drawing: List<Insertion>,
  in_list: List<Insertion>,
) {
  drawing = drawings.read(scattered(drawing_template, in_drawing))
  list = products.read(scattered(each(list_templates), in_list), drawing.trait_names)
  audit = Audit(drawing.regions, list.products)
  expect audit.assigned.map(each => each.product.name) == ["A", "D"]
  expect audit.conflicted.map(each => each.product.name) == ["B"]
  expect audit.uncovered.map(each => each.product.name) == ["C"]
}

const commented_template = """
  *#* ===== Title =====
  +- A --+
  | Wrap | *#* since May
  +------+
  * * *# +- Old -+
  * * *# | Hold  |
  * * *# +-------+
  *\t*#*
  Ship
  """

test "invisible characters change no comment" (insertions: List<Insertion>) {
  expect drawings.read(scattered(commented_template, insertions))
    == drawings.read(scattered(commented_template, []))
}

test "invisible characters don't save a # with no blank after it" (insertions: List<Insertion>) {
  template = each("+-A-+\n|   |\n+---+\n* *#*2 only", "+-A-+\n|   |* *#*2 only\n+---+")
  expect drawings.read(scattered(template, insertions)) fails Mistake { problem: :unclear_hash, .. }
}
