// Reads generated drawings whose names and instructions have several words, pluses and hyphens.
import ./drawings { Drawing }
import ./sketches { Drawn, DrawnRegion, Sketch, name_set }

fn expect_same(drawing: Drawing, drawn: Drawn) {
  //DEBUG
  expect drawing.trait_names == drawn.trait_names
  regions = drawing.regions.map(region => {
    var names = List<Text>()
    for index, name in drawing.trait_names {
      if region.membership[index] { names.push(name) }
    }

    DrawnRegion {
      names: name_set(names),
      instruction: region.instruction,
      at: (region.at.row, region.at.column),
    }
  })

  expect regions == drawn.regions
}

test "each instruction is read whole, with the names of the boxes around it" (sketch: Sketch) {
  drawn = sketch.draw(:roomy)
  drawing = drawings.read(drawn.text) catch mistake {
    if drawn.has_false_side { return }
    panic("{mistake} in {drawn.text}")
  }

  expect_same(drawing, drawn)
}

test "text that runs into a line is read as it was meant, or refused" (sketch: Sketch) {
  drawn = sketch.draw(:crowded)
  drawing = drawings.read(drawn.text) catch _ { return }
  expect_same(drawing, drawn)
}
