// Finds the columns that the report lists as ignored, in case one is a trait that has no box.
//
// The first name column is shown with each product whatever its heading, so it isn't usually
// listed. But a column such as Hazmat may come first. It's listed too if it holds only yes, no or
// blanks.
import ./answers { is_answer }
import ./headers { Layout, is_name_heading }

// What the first name column holds, to judge by its heading and the rows so far.
type Contents = unknown | answers | names

pub type UnusedColumns { layout: read Layout, first_column: Contents }

pub fn UnusedColumns.new(layout: Layout) -> UnusedColumns {
  heading = layout.headings[layout.name_columns[0]]
  UnusedColumns { layout, first_column: if is_name_heading(heading) { :names } else { :unknown } }
}

pub fn UnusedColumns.look_at_row(edit self, cells: [Text]) {
  if @first_column is :names { return }
  cell = cells[@layout.name_columns[0]]
  @first_column = if cell.is_empty() or is_answer(cell) { :answers } else { :names }
}

pub fn UnusedColumns.headings(self) -> List<Text> {
  names = @layout.name_columns
  @layout.headings_besides(if @first_column is :answers { names[1..] } else { names[..] })
}
