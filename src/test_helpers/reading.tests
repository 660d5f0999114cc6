// Reads a drawing, and puts what comes of it in a form that's short to compare.
import ../drawings

// Each region as the names of its boxes, and its instruction.
pub fn regions_in(text: Str) -> List<Text> {
  drawing = drawings.read(text)
  drawing.regions.map(region => {
    var names = ""
    for index, name in drawing.trait_names {
      if region.membership[index] { names.add(name) }
    }

    "{names}:{region.instruction else ""}"
  })
}

// The problem, and the row and column where it is.
pub fn mistake_in(text: Str) -> Text {
  _ = drawings.read(text) catch e { return "{e.problem.name} {e.at.row},{e.at.column}" }
  "no mistake"
}
