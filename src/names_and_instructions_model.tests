// Reads generated drawings whose names and instructions have several words, pluses and hyphens.
import unicode
import ./drawings { Drawing }
import ./grid { Grid }
import ./mistakes { Mistake }
import ./outlines
import ./test_helpers/pages { Outline, Page, Style }
import ./test_helpers/sketches { Drawn, DrawnRegion, Name, Sketch, name_set, write }

fn expect_same(drawing: Drawing, drawn: Drawn) {
  expect drawn.after_wide_gaps.is_empty()
  expect drawing.trait_names == drawn.trait_names
  regions = drawing.regions.map(region => {
    var names = List<Text>()
    for index, name in drawing.trait_names {
      if region.membership[index] { names.push(name) }
    }

    DrawnRegion {
      names: name_set(names),
      instruction: region.instruction,
      at: (region.at.row, region.at.column),
    }
  })

  expect regions == drawn.regions
}

test "each instruction is read whole, with the names of the boxes around it" (sketch: Sketch) {
  drawn = sketch.draw(:roomy)
  drawing = drawings.read(drawn.text) catch mistake {
    if drawn.has_false_side { return }
    at = drawn.after_wide_gaps.min() else panic("{mistake} in {drawn.text}")
    expect mistake.problem.name == "wide_gap" and (mistake.at.row, mistake.at.column) == at
    return
  }

  expect_same(drawing, drawn)
}

test "text that runs into a line is read as it was meant, or refused" (sketch: Sketch) {
  drawn = sketch.draw(:crowded)
  drawing = drawings.read(drawn.text) catch _ { return }
  expect_same(drawing, drawn)
}

fn outlines_in(page: Page) -> List<Outline> {
  outlines.find_boxes(Grid(page.text())).map(box => {
    Outline { name: box.name, top: box.top, left: box.left, bottom: box.bottom, right: box.right }
  })
}

// Each plus in the name then stands on two strokes, as a corner does.
test "any name is read whole if it's in both edges, with another edge between them" {
  name = each(Name.all).text
  style = each(Style.all)
  var page = Page { height: 5, width: 30 }
  expect page.draw(Outline { name, top: 0, left: 0, bottom: 2, right: 24 }, style)
  expect page.draw(Outline { name: "B", top: 1, left: 3, bottom: 4, right: 28 }, style)
  write(edit page, (4, 6), "B")

  start = 22 - name.size - each(1..=3)
  for row in [0, 2] { write(edit page, (row, start), " {name} ") }
  expect outlines_in(page) == page.outlines
}

const dashed_patterns: List<Text> = ["- ", " -", "-- ", "-- - ", "-  ", "= ", "─ "]

fn line_of(pattern: Str, width: Int) -> Text {
  unicode.first_graphemes(pattern.repeat(width), width)
}

// A dash that stands apart could be the sign in "Grade A -", unless the name is in brackets.
test "in a dashed edge, a name is read exactly, or refused for want of brackets" {
  name = each(Name.all).text
  in_brackets = each(false, true)
  label = if in_brackets { "[{name}]" } else { " {name} " }
  line = line_of(each(dashed_patterns), 24).char_list()
  start = each(1..=6)
  plain = line.map(character => "{character}")
  named = plain[..start].join("") + label + plain[start + label.size..].join("")
  (top, bottom) = each((named, plain.join("")), (plain.join(""), named), (named, "-".repeat(24)))

  drawing = drawings.read("+{top}+\n|{" ".repeat(24)}|\n+{bottom}+") catch mistake {
    expect not in_brackets and mistake.problem.name == "unclear_dash"
    return
  }

  expect drawing.trait_names == [name]
}

test "no dashed line passes for an instruction" {
  line = line_of(each(dashed_patterns), 9)
  expect drawings.read("+- A -----+\n|{line}|\n+---------+") fails Mistake {
    problem: :stray_line,
    ..,
  }
}
