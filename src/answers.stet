// Reads the cells of a yes-or-no column.
import ./list_rows { BadList }

// Refuses the list if the cell is neither yes nor no.
pub fn read_answer(heading: Str, cell: Str, line: Int) -> Bool {
  yes_or_no(cell.lower_ascii())
    else fail BadList { line, message: "expected yes or no under {heading}, but found \"{cell}\"" }
}

pub fn is_answer(cell: Str) -> Bool { yes_or_no(cell.lower_ascii()) is not none }

// A blank isn't a no. It may mean that nobody has checked.
table yes_or_no(cell: Str) -> Bool? {
  "yes" or "y" or "true" or "1" => true
  "no" or "n" or "false" or "0" => false
  _                             => none
}
