// Runs the real main on the files in examples/, and on files that it can't read. The examples of
// each rule are in the tests of the module that has the rule.
import server/scenarios { CommandResult, run_command, start_command, write_file }
import ./test_helpers/command { refused, with_drawing, with_files }

const handling_drawing: Str = embed "../examples/handling.txt"
const contradiction: Str = embed "../examples/contradiction.txt"
const product_list: Str = embed "../examples/products.csv"

const handling_rules = """
  Rules
    If a product is Fragile, but neither Imported nor Oversized:
      Bubble wrap
    If a product is Fragile and Imported, but not Oversized:
      Wrap and inspect
    If a product is Imported, but neither Fragile nor Oversized:
      Check customs papers
    If a product is Imported and Oversized, but not Fragile:
      Use bonded freight
    If a product is Oversized, but neither Fragile nor Imported:
      Two-person lift
    If a product is neither Fragile, Imported nor Oversized:
      Ship as usual

  """

const contradiction_rules = """
  Rules
    If a product is Imported, but neither Fragile nor Oversized:
      Check papers
    If a product is Imported and Fragile, but not Oversized:
      Inspect

  Contradictions
    If a product is Fragile, but neither Imported nor Oversized:
      "Bubble wrap" at line 4, column 4
      "Double box" at line 4, column 35

  Blank regions
    If a product is Oversized, but neither Imported nor Fragile:
      nothing is typed at line 4, column 52
    If a product is neither Imported, Fragile nor Oversized:
      nothing is typed around the boxes

  """

test "a drawing's rules are written in plain words" with scenarios {
  with_drawing(handling_drawing, () => {
    expect run_command("d.txt") == CommandResult { stdout: handling_rules }
  })
}

test "a contradiction is reported with both of its places" with scenarios {
  with_drawing(contradiction, () => {
    expect run_command("d.txt") == CommandResult { exit_code: 1, stdout: contradiction_rules }
  })
}

test "products that the drawing has no place for are listed separately" with scenarios {
  stdout = """
    {handling_rules}
    Assigned products
      Fragile, but neither Imported nor Oversized: Bubble wrap
        H-101 Stoneware mug (line 2)
        H-107 Wine glasses (line 8)
      Fragile and Imported, but not Oversized: Wrap and inspect
        H-102 Murano vase (line 3)
      neither Fragile, Imported nor Oversized: Ship as usual
        H-103 Cotton towel (line 4)
      Imported and Oversized, but not Fragile: Use bonded freight
        H-104 Teak wardrobe (line 5)

    Uncovered products
      Fragile and Oversized, but not Imported: the drawing has no such region
        H-105 Floor mirror (line 6)
      Fragile, Imported and Oversized: the drawing has no such region
        H-106 Crystal chandelier (line 7)

    Columns that were ignored, since no box has their name
      price

    7 products: 5 assigned, 0 conflicted, 2 uncovered

    """
  with_files(handling_drawing, product_list, () => {
    expect run_command("d.txt p.csv") == CommandResult { exit_code: 1, stdout }
  })
}

test "a product that isn't assigned comes with the reason" with scenarios {
  stdout = """
    {contradiction_rules}
    Conflicted products
      Fragile, but neither Imported nor Oversized: its regions contradict each other
        Mug (line 2)

    Uncovered products
      Oversized, but neither Imported nor Fragile: its region is blank
        Sofa (line 3)
      Imported and Chilled, but neither Fragile nor Oversized: no box is named Chilled
        Brie (line 4)

    3 products: 0 assigned, 1 conflicted, 2 uncovered

    """
  list = "name,traits\nMug,Fragile\nSofa,Oversized\nBrie,Imported; Chilled\n"
  with_files(contradiction, list, () => {
    expect run_command("d.txt p.csv") == CommandResult { exit_code: 1, stdout }
  })
}

test "a list that can't be read is refused, with no partial report" with scenarios {
  with_files(handling_drawing, "name,traits\nMug,Fragile\nSofa\n", () => {
    expect run_command("d.txt p.csv") == refused("p.csv: line 3: expected 2 cells, but found 1")
  })
}

test "a drawing that can't be read is refused" with scenarios {
  with_drawing("+- A -+\n|      |\n+-----+\n", () => {
    expect run_command("missing.txt") == refused("missing.txt: no such file or folder")
    expect run_command("d.txt")
      == refused("d.txt: line 2, column 7: the side of a box breaks off; expected | here")
    expect run_command("--help").stdout.contains("usage")
  })
}

test "a file that isn't UTF-8 is refused with the line that shows it" with scenarios {
  with_drawing(handling_drawing, () => {
    write_file("latin1", concat(["name,traits\nMug,\nCaf", [0xe9], " table,\n"]))
    expect run_command(each("latin1", "d.txt latin1"))
      == refused("latin1: line 3: this isn't UTF-8 text")
  })
}

test "a reader that goes away ends the tool with 141" with scenarios {
  with_drawing(handling_drawing, () => {
    process = start_command("d.txt")
    process.close_output()
    expect process.wait_for_exit(1m) == 141
  })
}
