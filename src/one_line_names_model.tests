// Puts blanks, line breaks and control characters in a product's name and a column's heading, and
// compares each place that shows them with a model.
import server/scenarios { run_command }
import ./test_helpers/command { with_files }

type Kind = text | blank | breaks_line | control

table Piece       | typed: Str | kind: Kind {
  letter          | "é"        | :text
  space           | " "        | :blank
  no_break        | "\u{a0}"   | :blank
  wide_space      | "\u{3000}" | :blank
  line_feed       | "\n"       | :breaks_line
  carriage_return | "\r"       | :breaks_line
  tab             | "\t"       | :breaks_line
  escape          | "\u{1b}"   | :control
  form_feed       | "\u{c}"    | :control
  next_line       | "\u{85}"   | :control
  line_separator  | "\u{2028}" | :control
}

// Each break swallows the blanks and breaks before it, and the blanks after it.
fn shown(pieces: [Piece]) -> Text {
  var left = List<Piece>()
  for piece in pieces {
    if piece.kind is :breaks_line {
      while left.last()?.kind is some(:blank | :breaks_line) { _ = left.pop() }
    }

    if piece.kind is not :blank or left.last()?.kind != :breaks_line { left.push(piece) }
  }

  left
    .map(piece => match piece.kind {
      :breaks_line => " "
      :control => "\u{fffd}"
      :text | :blank => piece.typed
    })
    .join("")
}

test "breaks are shown as one blank, and --csv keeps them" (pieces: List<Piece>) with scenarios {
  cell = "\"a,{pieces.map(piece => piece.typed).join("")}z\""
  text = "a,{shown(pieces)}z"
  header = "name,traits,{cell},handling status,handling instruction,handling reason\n"
  product = "    {text} (line {header.count("\n") + 1})\n"
  ending = "Changed products\n  from \"Hold\" to \"Wrap\"\n{product}\n"
    + "Columns that were ignored, since no box has their name\n  {text}\n\n"
    + "1 product: 1 assigned, 0 conflicted, 0 uncovered (1 changed)\n"
  with_files("+- A --+\n| Wrap |\n+------+\n", "{header}{cell},A,,,Hold,\n", () => {
    expect run_command("d.txt p.csv").stdout.ends_with("  A: Wrap\n{product}\n{ending}")

    filled = run_command("--csv d.txt p.csv")
    expect filled.stdout == "{header}{cell},A,,assigned,Wrap,\n" and filled.stderr == ending
  })
}
