// The reasons for refusing a drawing.
import ./grid { Point }

pub table Problem    | message: Str {
  no_boxes           | "there are no boxes; start one like this: +-- Fragile --+"
  unfinished_edge    | "the edge that starts here never reaches a corner of its own"
  broken_side        | "the side of a box breaks off; expected | here"
  side_stops_at_edge | "a side stops at another box's edge; it has to cross it, or close before it"
  missing_corner     | "expected a box's bottom right corner here"
  shared_edge        | "outlines join here; boxes may cross, but can't share an edge or a corner"
  blank_edge         | "an edge is blank from here to the next side; draw it in, since boxes can't share an edge or pass behind one another"
  stray_line         | "this line isn't part of a closed box"
  stray_marks        | "this line isn't part of a closed box; draw boxes with + - |, or type at most three of these in a row"
  no_name            | "this box has no name; type one in its top edge, like this: +-- Fragile --+"
  two_names          | "this box has more than one name, or a line cuts its name in two"
  unclear_crossing   | "this could be a crossing or part of the name; move the name clear of it"
  unclear_dash       | "this dash could be part of the edge or of the name; put the name in [ ]"
  hidden_by_comment  | "a line that starts with # is all comment, so this part of a box is hidden"
  set_aside          | "# can't set a box aside here; delete the box, or move it to lines of its own"
  unclear_hash       | "put a blank after # to start a comment, or a word before it; draw boxes with + - |"
  wide_gap           | "this may be a second note; put it under the first, or leave at most two blanks before it"
  across_outline     | "this paragraph has words on both sides of an outline; move these, or put a blank line between the notes"
}

pub data Mistake { at: Point, problem: Problem }

// Of several places that have a problem, names the first in reading order.
pub fn first_on_page(places: [Point], problem: Problem) -> Mistake? {
  Mistake { at: try places.min_by(at => (at.row, at.column)), problem }
}
