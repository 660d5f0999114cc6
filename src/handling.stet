// The columns of a list that say how each product is handled.
import ./spelling { name_key }

pub table HandlingColumn | heading: Str {
  status                 | "handling status"
  instruction            | "handling instruction"
  reason                 | "handling reason"
}

// What goes in those columns for one product.
pub data Handling { status: Text, instruction: Text = "", reason: Text = "" }

pub fn Handling.cell(self, column: HandlingColumn) -> Str {
  match column {
    :status => @status
    :instruction => @instruction
    :reason => @reason
  }
}

pub fn is_handling_heading(name: Str) -> Bool {
  HandlingColumn.all.any(column => name_key(column.heading) == name_key(name))
}
