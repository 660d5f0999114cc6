// Compares typed text as a reader would, who can't see spacing or invisible characters.
//
// There's one key for names and another for instructions, since only an instruction may be wrapped
// inside a word. A key is only for comparing. The text itself is kept for showing, since an
// invisible character can shape those around it.
import unicode
import ./spacing { single_spaced }

const hyphens: List<Text> = ["-", "\u{2010}", "\u{2011}"]

// Two names of boxes, traits, tags or columns are the same if these keys are.
pub fn name_key(name: Str) -> Text { folded(name) }

// Instructions are the same if these keys are. A line break is read as a blank, so the key has no
// blank where a line may be wrapped without one.
pub fn instruction_key(text: Str) -> Text {
  spaced = folded(text)

  // This only saves time, as a list may have an old instruction on every row. ASCII has no wide
  // characters and one hyphen, so the loop below could only remove a blank that follows that.
  if spaced.is_ascii() and not spaced.contains("- ") { return spaced }

  var key = "", previous: Str = ""
  for word in spaced.split(' ') {
    if not key.is_empty() and not may_be_one_word(previous, word) { key.add(" ") }
    key.add(word)
    previous = word
  }

  key
}

// Returns the text in one case, with single spaces and no invisible characters.
fn folded(text: Str) -> Text {
  // This only saves time, as every row's traits come here. No ASCII character is default ignorable.
  if text.is_ascii() { return unicode.name_key(single_spaced(text)) }
  visible = unicode.split_where(text, unicode.is_default_ignorable).join("")
  unicode.name_key(single_spaced(visible))
}

fn may_be_one_word(before: Str, after: Str) -> Bool {
  if after.chars.first() is some(next) and is_wide(next) {
    if last_character(before) is some(last) and is_wide(last) { return true }
  }

  hyphen = hyphens.first_where(each => before.ends_with(each)) else return false
  stem = before.trim_suffix(hyphen)
  last_character(stem) is some(last) and (unicode.is_letter(last) or unicode.is_digit(last))
}

fn is_wide(character: Char) -> Bool { unicode.char_width(character) == 2 }

// Passes over any accents that follow it.
fn last_character(text: Str) -> Char? {
  text[unicode.grapheme_start(text, text.size - 1)..].chars.first()
}

expect name_key(" Cold\u{a0} \u{200b}STORE") == name_key("cold store")
expect name_key("Cold store") != name_key(each("Coldstore", "Cold store+", "Cöld store"))
expect instruction_key(each("", " \n")) == "" and instruction_key("Keep at - 18") == "keep at - 18"
