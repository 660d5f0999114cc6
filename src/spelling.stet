// Compares typed text as a reader would, who can't see spacing or invisible characters.
import unicode

const hyphens: List<Text> = ["-", "\u{2010}", "\u{2011}"]
const breaks = ascii_set("\r\n\t")

// Names and tags are the same if their keys are. The text itself is kept for showing,
// since an invisible character can shape those around it.
pub fn key_of(text: Str) -> Text {
  if text.is_ascii() { return unicode.name_key(single_spaced(text)) }
  visible = unicode.split_where(text, unicode.is_default_ignorable).join("")
  unicode.name_key(single_spaced(visible))
}

// Instructions are the same if these keys are. A line break is read as a blank, so the key has no
// blank where a line may be wrapped without one.
pub fn instruction_key(text: Str) -> Text {
  spaced = key_of(text)
  if spaced.is_ascii() and not spaced.contains("- ") { return spaced }

  var key = "", previous: Str = ""
  for word in spaced.split(' ') {
    if not key.is_empty() and not may_be_one_word(previous, word) { key.add(" ") }
    key.add(word)
    previous = word
  }

  key
}

fn may_be_one_word(before: Str, after: Str) -> Bool {
  if after.chars.first() is some(next) and is_wide(next) {
    if last_character(before) is some(last) and is_wide(last) { return true }
  }

  hyphen = hyphens.first_where(each => before.ends_with(each)) else return false
  stem = before.trim_suffix(hyphen)
  last_character(stem) is some(last) and (unicode.is_letter(last) or unicode.is_digit(last))
}

fn is_wide(character: Char) -> Bool { unicode.char_width(character) == 2 }

// Passes over any accents that follow it.
fn last_character(text: Str) -> Char? {
  text[unicode.grapheme_start(text, text.size - 1)..].chars.first()
}

fn is_unseen(character: Char) -> Bool {
  character.is_space() or unicode.is_default_ignorable(character)
}

pub fn looks_blank(text: Str) -> Bool { text.chars.all(is_unseen) }

pub fn trim_unseen(text: Str) -> Str { unicode.trim_where(text, is_unseen) }

pub fn single_spaced(text: Str) -> Text {
  unicode.words(text).filter(word => not looks_blank(word)).join(" ")
}

// Makes one blank of each run of breaks and the blanks beside it, in a text that's been trimmed.
// Other spacing stays, and so do control characters that count as spaces, such as a form feed.
pub fn on_one_line(text: Str) -> Text {
  if text.find_in(breaks) is none { return text }

  pieces = text.split_in(breaks).map(piece => {
    unicode.trim_where(piece, character => unicode.category(character) is :space_separator)
  })

  pieces.filter(piece => not piece.is_empty()).join(" ")
}

expect key_of(" Cold\u{a0} \u{200b}STORE") == key_of("cold store")
expect key_of("Cold store") != key_of(each("Coldstore", "Cold store+", "Cöld store"))
expect instruction_key(each("", " \n")) == "" and instruction_key("Keep at - 18") == "keep at - 18"
expect single_spaced("❄\u{fe0f}  \u{fe0f} Cold") == "❄\u{fe0f} Cold"
