// Works out which character separates a product list's cells.
import csv
import ./handling { is_handling_heading }
import ./headers { read_header }
import ./inch_marks { quote_cells }
import ./list_rows { next_row }

const separators: List<csv.Separator> = [',', ';', '\t', '|']

// One short row can mislead the guess, so the others are tried if it makes no sense of the header.
pub fn separator_of(text: Str, trait_names: [Text]) -> csv.Separator {
  // The handling columns outweigh the guess. --csv drops the quotes around a heading that has some
  // other separator in it, and its output still has to be read as it was written.
  candidates = ([csv.guess_separator(text)] + separators).sorted_by(
    each => -count_handling_headings(text, each)
  )

  // A quote in the header is only taken for an inch mark if no separator makes it a cell's quote.
  // The last try can't save the list, but gets a misplaced quote named as the mistake.
  candidates.first_where(each => has_header(text, each, trait_names))
    else candidates.first_where(each => has_header(quote_cells(text, each), each, trait_names))
    else candidates.first_where(each => has_header(text.replace(`"`, ""), each, trait_names))
    else candidates[0]
}

fn count_handling_headings(text: Str, separator: csv.Separator) -> Int {
  var reader = csv.reader(text, separator)
  headings = next_row(edit reader) catch _ { return 0 }
  headings?.count(is_handling_heading) else 0
}

fn has_header(text: Str, separator: csv.Separator, trait_names: [Text]) -> Bool {
  var reader = csv.reader(text, separator)
  _ = read_header(edit reader, trait_names) catch _ { return false }
  true
}
