// Finds and tidies the parts of a text that can't be seen: its blanks, breaks and invisible
// characters.
import unicode

const breaks = ascii_set("\r\n\t")

fn is_unseen(character: Char) -> Bool {
  character.is_space() or unicode.is_default_ignorable(character)
}

pub fn looks_blank(text: Str) -> Bool { text.chars.all(is_unseen) }

pub fn trim_unseen(text: Str) -> Str { unicode.trim_where(text, is_unseen) }

pub fn single_spaced(text: Str) -> Text {
  unicode.words(text).filter(word => not looks_blank(word)).join(" ")
}

// This is for showing a text that's been trimmed. It makes one blank of each run of breaks and the
// blanks beside it. Other spacing stays, and so do control characters that count as spaces, such as
// a form feed.
pub fn on_one_line(text: Str) -> Text {
  if text.find_in(breaks) is none { return text }

  pieces = text.split_in(breaks).map(piece => {
    unicode.trim_where(piece, character => unicode.category(character) is :space_separator)
  })

  pieces.filter(piece => not piece.is_empty()).join(" ")
}

expect single_spaced("❄\u{fe0f}  \u{fe0f} Cold") == "❄\u{fe0f} Cold"
