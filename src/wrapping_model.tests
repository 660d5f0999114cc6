// Types an instruction in two ways that differ in one gap, and tries them wherever instructions are
// compared. They're the same just if they have the same gaps between words.
import unicode
import ./drawings
import ./products
import ./report { Report }
import ./tags { ignore_tags }

type Kind = letter_or_digit | hyphen | wide_letter | wide_sign | sign

table Piece   | text: Str        | kind: Kind {
  letter      | "a"              | :letter_or_digit
  accented    | "e\u{301}"       | :letter_or_digit
  hindi       | "\u{915}\u{93f}" | :letter_or_digit  // two columns, but not a wide character
  digit       | "5"              | :letter_or_digit
  hyphen      | "-"              | :hyphen
  typographic | "\u{2010}"       | :hyphen
  no_break    | "\u{2011}"       | :hyphen
  chinese     | "膜"             | :wide_letter
  voiced      | "か\u{3099}"     | :wide_letter
  full_stop   | "。"             | :wide_sign
  percent     | "%"              | :sign
  en_dash     | "–"              | :sign
}

table Gap    | text: Str         | is_blank: Bool {
  nothing    | ""                | false
  invisible  | "\u{200b}"        | false
  space      | " "               | true
  pasted     | "\u{200b} \u{a0}" | true
  wide       | "\u{3000}"        | true
  line_break | "\n"              | true
}

// Four pieces, with a gap after each but the last.
type Typed { pieces: [Piece; 4], gaps: [Gap; 3] }

fn Typed.text(self) -> Text {
  List.filled_by(3, at => @pieces[at].text + @gaps[at].text).join("") + @pieces[3].text
}

fn Typed.parts_words(self, at: Int) -> Bool {
  is_hyphenated = @pieces[at].kind is :hyphen
    and at > 0
    and not @gaps[at - 1].is_blank
    and @pieces[at - 1].kind is :letter_or_digit | :wide_letter
  is_wide = @pieces[at..at + 2].all(piece => piece.kind is :wide_letter | :wide_sign)
  @gaps[at].is_blank and not is_hyphenated and not is_wide
}

fn boxed(name: Str, text: Str) -> Text {
  lines = text.lines().map(line => "| {unicode.pad_end(line, 20)} |\n")
  "+- {name} {"-".repeat(18)}+\n{lines.join("")}+{"-".repeat(22)}+\n"
}

// Each of `old_instructions` is that of a product in box A.
fn report_on(text: Str, old_instructions: [Text]) -> Text {
  drawing = drawings.read(text)
  rows = old_instructions.map(each => "P,A,\"{each}\"\n").join("")
  list = products.read("sku,traits,handling instruction\n{rows}", drawing.trait_names)
  Report(drawing, list).text()
}

test "two instructions are the same just if the same gaps part their words" (
  typed: Typed,
  gap: Gap,
) {
  // Three dashes are a stray line.
  if typed.pieces.count(piece => piece is :hyphen) > 2 { return }
  var retyped = typed
  retyped.gaps[each(0..3)] = gap
  is_same = [0, 1, 2].all(at => typed.parts_words(at) == retyped.parts_words(at))
  one = typed.text()
  other = retyped.text().upper_ascii()

  expect report_on(boxed("A", one) + boxed("A", other), []).contains("Contradictions") != is_same
  expect report_on(boxed("A", "{one}\n\n{other}"), []).contains(";") != is_same
  expect report_on(boxed("A", one), [other]).contains("(0 changed)") == is_same
  expect report_on(boxed("A", "Ship"), [one, other]).count("  from ") == if is_same { 1 } else { 2 }
}

test "instructions that differ in any piece contradict each other, however they're spaced" (
  typed: Typed,
  piece: Piece,
  gaps: [Gap; 3],
) {
  var retyped = Typed { ..typed, gaps }
  retyped.pieces[each(0..4)] = piece
  if retyped.pieces == typed.pieces { return }
  if [typed, retyped].any(each => each.pieces.count(one => one is :hyphen) > 2) { return }
  expect report_on(boxed("A", typed.text()) + boxed("A", retyped.text()), [])
    .contains("Contradictions")
}

test "in a name or a tag, every blank still parts words" {
  (name, spaced) = each(("Non-EEA", "Non- EEA"), ("易碎", "易 碎"))
  var list = products.read("sku,traits\nP,{spaced}\n", [name])
  ignore_tags(edit list.products, [name])
  expect list.products[0].membership == [false] and list.products[0].undrawn_traits == [spaced]
}
