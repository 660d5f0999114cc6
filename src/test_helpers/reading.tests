// Reads a drawing, and puts what comes of it in a form that's short to compare.
import ../drawings
import ../grid { Grid }
import ../outlines

// Each region as the names of its boxes, and its instruction.
pub fn regions_in(text: Str) -> List<Text> {
  drawing = drawings.read(text)
  drawing.regions.map(region => {
    var names = ""
    for index, name in drawing.trait_names {
      if region.membership[index] { names.add(name) }
    }

    "{names}:{region.instruction else ""}"
  })
}

// The problem, and the row and column where it is.
pub fn mistake_in(text: Str) -> Text {
  _ = drawings.read(text) catch e { return "{e.problem.name} {e.at.row},{e.at.column}" }
  "no mistake"
}

// Each box as its name, its top left corner and its bottom right corner.
pub fn boxes_in(drawing: Str) -> List<Text> {
  outlines.find_boxes(Grid(drawing))
    .map(box => "{box.name} {box.top},{box.left} {box.bottom},{box.right}")
}
