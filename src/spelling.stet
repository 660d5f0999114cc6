// Compares typed text as a reader would, who can't see spacing or invisible characters.
import unicode

// Names and instructions are the same if their keys are. The text itself is kept for showing,
// since an invisible character can shape those around it.
pub fn key_of(text: Str) -> Text {
  if text.is_ascii() { return unicode.name_key(single_spaced(text)) }
  visible = unicode.split_where(text, unicode.is_default_ignorable).join("")
  unicode.name_key(single_spaced(visible))
}

fn is_unseen(character: Char) -> Bool {
  character.is_space() or unicode.is_default_ignorable(character)
}

pub fn looks_blank(text: Str) -> Bool { text.chars.all(is_unseen) }

pub fn trim_unseen(text: Str) -> Str { unicode.trim_where(text, is_unseen) }

pub fn single_spaced(text: Str) -> Text {
  unicode.words(text).filter(word => not looks_blank(word)).join(" ")
}

expect key_of(" Cold\u{a0} \u{200b}STORE") == key_of("cold store")
expect key_of("Cold store") != key_of(each("Coldstore", "Cold store+", "Cöld store"))
expect single_spaced("❄\u{fe0f}  \u{fe0f} Cold") == "❄\u{fe0f} Cold"
