import server/scenarios { CommandResult, run_command }
import ./drawings
import ./test_helpers/command { refused, with_drawing, with_files }
import ./test_helpers/reading { mistake_in, regions_in }

test "all the text in a region is one instruction" {
  text = """
    +- A -------------------+
    | Wrap   +- B -+ wrap   |
    | twice  |     | twice  |
    |        +-----+        |
    |                       |
    | Re-pack -- 2 + 2 = 4  |
    +-----------------------+
    """
  expect regions_in(text) == ["A:Wrap twice; Re-pack -- 2 + 2 = 4", "AB:", ":"]
}

test "what's left of a deleted emoji isn't an instruction" {
  expect drawings.read("+- A -+\n| \u{fe0f}    |\n+-----+").regions[0].instruction is none
}

test "two notes side by side are refused, and not shuffled together" with scenarios {
  drawing = """
    +-- Fragile ---------+
    | Do not     Keep    |
    | stack      upright |
    +--------------------+
    Ship
    """
  message =
    "this may be a second note; put it under the first, or leave at most two blanks before it"
  with_drawing(drawing, () => {
    expect run_command("d.txt") == refused("d.txt: line 2, column 14: {message}")
  })
}

test "a gap is measured in columns, and a tab counts as those that it fills" {
  start = "+-A-+\n|   |\n+---+\nShip\n"
  expect regions_in("{start}cartons\tfirst")[1] == ":Ship cartons first"
  expect regions_in("{start}carton\tfirst")[1] == ":Ship carton first"
  expect mistake_in("{start}boxes\tfirst") == "wide_gap 4,8"
  expect mistake_in("{start}易碎\u{3000} 品") == "wide_gap 4,7"
}

test "the first wide gap on the page is named, whichever paragraph it's in" {
  text = """
    +- A ---+
    | a     | d
    | b     | e   f   g
    | c   c |
    +-------+
    """
  expect mistake_in(text) == "wide_gap 2,14"
}

test "notes side by side are read apart if an outline is between them" with scenarios {
  drawing = """
    +-- Fragile -----------------+
    | Wrap   +-- Cold --+  Tag   |
    | well   | Chill    |  twice |
    |        +----------+        |
    |                            |
    +----------------------------+
    Ship
    """
  stdout = """
    Rules
      If a product is Fragile, but not Cold:
        Wrap well; Tag twice
      If a product is Fragile and Cold:
        Chill
      If a product is neither Fragile nor Cold:
        Ship

    """
  with_drawing(drawing, () => { expect run_command("d.txt") == CommandResult { stdout } })
}

test "notes on either side of a box are refused if a line joins them" with scenarios {
  drawing = """
    +-- Fragile ------------------------+
    | Do not  +-- Imported --+  Always  |
    | stack   | Inspect      |  keep    |
    | or      +--------------+  upright |
    | freeze                            |
    +-----------------------------------+
    """
  message = "this paragraph has words on both sides of an outline; move these, or put a blank line between the notes"
  with_files(drawing, "name,traits\nMug,Fragile\n", () => {
    expect run_command("d.txt p.csv") == refused("d.txt: line 2, column 29: {message}")
  })
}
