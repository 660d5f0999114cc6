import server/scenarios { run_command }
import ./drawings
import ./test_helpers/command { fragile_box, refused, with_drawing }
import ./test_helpers/reading { regions_in }

test "a line that's no part of a box is refused" {
  expect drawings.read("+- A ---+\n| a | b |\n+-------+") fails Mistake {
    at: Point { row: 1, column: 4 },
    problem: :stray_line,
  }

  expect drawings.read("+- A -+\n| a   |\n|-----|\n| b   |\n+-----+") fails Mistake {
    at: Point { row: 2, column: 3 },
    problem: :stray_line,
  }

  expect drawings.read("+-A-+ .-B-.\n|   | |   |\n+---+ '---'") fails Mistake {
    at: Point { row: 1, column: 6 },
    problem: :stray_line,
  }

  expect drawings.read("+-A-+\n|   | ┘\n+---+") fails Mistake {
    at: Point { row: 1, column: 6 },
    problem: :stray_line,
  }
}

test "a dashed line across a box is refused, as a solid one is" {
  expect drawings.read("+- A -+\n| a   |\n|- - -|\n| b   |\n+-----+") fails Mistake {
    at: Point { row: 2, column: 5 },
    problem: :stray_line,
  }

  expect regions_in("+- A ------+\n| B- -- -8 |\n+----------+") == ["A:B- -- -8", ":"]
}

test "marks only make a line if they're the same, in a row, and not in a name" {
  text = """
    +- Misc.... ---------+
    | ..**~~__ * * * * **|** ...
    +--------------------+
    """
  expect regions_in(text) == ["Misc....:..**~~__ * * * * **", ":** ..."]
}

test "a box drawn with stars is refused, and not read as an instruction" with scenarios {
  message = "this line isn't part of a closed box; draw boxes with + - |, or type at most three of these in a row"
  drawing = "{fragile_box}Ship\n\n**** Hazmat ****\n* Ground only  *\n****************\n"
  with_drawing(drawing, () => {
    expect run_command("d.txt") == refused("d.txt: line 6, column 4: {message}")
  })
}
