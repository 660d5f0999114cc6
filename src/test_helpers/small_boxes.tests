// Generates pages of empty boxes, with names of one letter.
import ./pages { Outline, Page, Style }

const page_size = 25

pub type Offset = Int where 0 <= it <= 11
pub type Name = a | b | c

pub data Shape { name: Name, top: Offset, left: Offset, extra_height: Offset, extra_width: Offset }

// Leaves out a box that would share a line with an earlier one, or that can't show every name.
pub fn page_of(shapes: [Shape], style: Style, margin: Int = 0) -> Page {
  var page = Page { height: page_size + 2 * margin, width: page_size + 2 * margin }
  for Shape { name, top, left, extra_height, extra_width } in shapes {
    outline = Outline {
      name: name.name,
      top: margin + top,
      left: margin + left,
      bottom: margin + top + 2 + extra_height,
      right: margin + left + 2 + extra_width,
    }

    free =
      outline.edges().filter(cell => not page.ink.has(cell) and not outline.corners().has(cell))
    if not free.is_empty() and page.draw(outline, style) { page.ink[free[0]] = name.name }
  }

  page
}
