import ./test_helpers/reading { mistake_in, regions_in }

test "an instruction belongs to the boxes around it" {
  text = """
    +- A -------+
    | one +-----+- B --------+
    |     | two | +- C --+   | five
    +-----+-----+ | four |   |
          | three +------+   |
          |                  |
          +------------------+
    """
  expect regions_in(text) == ["A:one", "AB:two", "B:three", "BC:four", ":five"]
}

test "a box that another cuts through has two regions" {
  text = """
           +-B-+
    +- A --+---+-------+
    | left |   | right |
    +------+---+-------+
           +---+
    """
  expect regions_in(text) == ["A:left", "BA:", "A:right", ":"]
  expect read(text).regions[2].at == Point { row: 2, column: 13 }
}

test "boxes with the same name are one trait" {
  text = """
    +- A -+ +- a -+
    | one | | two |
    +-----+ +-----+
    """
  expect regions_in(text) == ["A:one", "A:two", ":"]
}

test "a gap that boxes surround is a region outside them all" {
  text = """
     +-A-+     +-B-+
    ++---+- C -+---++ out
    ||   |     |   ||
    ++---+-----+---++
     |   | gap |   |
    ++---+- D -+---++
    ||   |     |   ||
    ++---+-----+---++
     +---+     +---+
    """
  expect regions_in(text).filter(region => region.starts_with(":")) == [":gap", ":out"]
}

test "all the text in a region is one instruction" {
  text = """
    +- A -------------------+
    | Wrap   +- B -+ wrap   |
    | twice  |     | twice  |
    |        +-----+        |
    |                       |
    | Re-pack -- 2 + 2 = 4  |
    +-----------------------+
    """
  expect regions_in(text) == ["A:Wrap twice; Re-pack -- 2 + 2 = 4", "AB:", ":"]
}

test "what's left of a deleted emoji isn't an instruction" {
  expect read("+- A -+\n| \u{fe0f}    |\n+-----+").regions[0].instruction is none
}

test "a # with no blank is named as the mistake, whatever it does to the outlines" {
  expect mistake_in("#2 only") == "unclear_hash 0,0"
  expect mistake_in("+-A-+\n#|   |\n+---+") == "unclear_hash 1,0"
  expect mistake_in("#+-A-+\n#|   |\n#+---+") == "unclear_hash 0,0"
  expect mistake_in("# +-A-+\n##|   |\n# +---+") == "unclear_hash 1,0"
}

test "a gap is measured in columns, and a tab counts as those that it fills" {
  start = "+-A-+\n|   |\n+---+\nShip\n"
  expect regions_in("{start}cartons\tfirst")[1] == ":Ship cartons first"
  expect regions_in("{start}carton\tfirst")[1] == ":Ship carton first"
  expect mistake_in("{start}boxes\tfirst") == "wide_gap 4,8"
  expect mistake_in("{start}易碎\u{3000} 品") == "wide_gap 4,7"
}

test "the first wide gap on the page is named, whichever paragraph it's in" {
  text = """
    +- A ---+
    | a     | d
    | b     | e   f   g
    | c   c |
    +-------+
    """
  expect mistake_in(text) == "wide_gap 2,14"
}

test "a box that's all in comments isn't blamed for another mistake" {
  expect read("# +-A-+\n# |   |\n# +---+\n+-B-+\n| | |\n+---+") fails Mistake {
    problem: :stray_line,
    ..,
  }
}

test "a line that's no part of a box is refused" {
  expect read("+- A ---+\n| a | b |\n+-------+") fails Mistake {
    at: Point { row: 1, column: 4 },
    problem: :stray_line,
  }

  expect read("+- A -+\n| a   |\n|-----|\n| b   |\n+-----+") fails Mistake {
    at: Point { row: 2, column: 3 },
    problem: :stray_line,
  }

  expect read("+-A-+ .-B-.\n|   | |   |\n+---+ '---'") fails Mistake {
    at: Point { row: 1, column: 6 },
    problem: :stray_line,
  }

  expect read("+-A-+\n|   | ┘\n+---+") fails Mistake {
    at: Point { row: 1, column: 6 },
    problem: :stray_line,
  }
}

test "marks only make a line if they're the same, in a row, and not in a name" {
  text = """
    +- Misc.... ---------+
    | ..**~~__ * * * * **|** ...
    +--------------------+
    """
  expect regions_in(text) == ["Misc....:..**~~__ * * * * **", ":** ..."]
}

test "a dashed line across a box is refused, as a solid one is" {
  expect read("+- A -+\n| a   |\n|- - -|\n| b   |\n+-----+") fails Mistake {
    at: Point { row: 2, column: 5 },
    problem: :stray_line,
  }

  expect regions_in("+- A ------+\n| B- -- -8 |\n+----------+") == ["A:B- -- -8", ":"]
}
