// These tests run the real main on a simulated machine.
import server/scenarios { CommandResult, run_command, start_command, write_file }
import ./test_helpers/command { fragile_box, refused, with_drawing, with_files }

const handling_drawing: Str = embed "../examples/handling.txt"
const contradiction: Str = embed "../examples/contradiction.txt"
const product_list: Str = embed "../examples/products.csv"

const handling_rules = """
  Rules
    If a product is Fragile, but neither Imported nor Oversized:
      Bubble wrap
    If a product is Fragile and Imported, but not Oversized:
      Wrap and inspect
    If a product is Imported, but neither Fragile nor Oversized:
      Check customs papers
    If a product is Imported and Oversized, but not Fragile:
      Use bonded freight
    If a product is Oversized, but neither Fragile nor Imported:
      Two-person lift
    If a product is neither Fragile, Imported nor Oversized:
      Ship as usual

  """

const contradiction_rules = """
  Rules
    If a product is Imported, but neither Fragile nor Oversized:
      Check papers
    If a product is Imported and Fragile, but not Oversized:
      Inspect

  Contradictions
    If a product is Fragile, but neither Imported nor Oversized:
      "Bubble wrap" at line 4, column 4
      "Double box" at line 4, column 35

  Blank regions
    If a product is Oversized, but neither Imported nor Fragile:
      nothing is typed at line 4, column 52
    If a product is neither Imported, Fragile nor Oversized:
      nothing is typed around the boxes

  """

test "a drawing's rules are written in plain words" with scenarios {
  with_drawing(handling_drawing, () => {
    expect run_command("d.txt") == CommandResult { stdout: handling_rules }
  })
}

test "a contradiction is reported with both of its places" with scenarios {
  with_drawing(contradiction, () => {
    expect run_command("d.txt") == CommandResult { exit_code: 1, stdout: contradiction_rules }
  })
}

test "a contradiction's places are all listed, even those that agree" with scenarios {
  drawing = """
    +- A --+ +- A --+ +- a --+ +- A --+
    | Wrap | |      | | Tag  | | wrap | Ship
    +------+ +------+ +------+ +------+
    """
  stdout = """
    Rules
      If a product is not A:
        Ship

    Contradictions
      If a product is A:
        "Wrap" at line 2, column 3
        "Tag" at line 2, column 21
        "wrap" at line 2, column 30

    """
  with_drawing(drawing, () => {
    expect run_command("d.txt") == CommandResult { exit_code: 1, stdout }
  })
}

test "a line may be wrapped after a hyphen, or in Chinese, but not in a number" with scenarios {
  drawing = """
    +-- Big ----------+  +-- Big ------+
    | Two-person lift |  | Two-        |
    |                 |  | person lift |
    +-----------------+  +-------------+

    +-- Fragile ------+  +-- Fragile --+
    | 用气泡膜包装    |  | 用气泡      |
    |                 |  | 膜包装      |
    +-----------------+  +-------------+

    +-- Cold ---------+  +-- Cold -----+
    | Add 25 kg bags  |  | Add 2       |
    |                 |  | 5 kg bags   |
    +-----------------+  +-------------+
    Ship
    """
  list = """
    name,traits,handling instruction
    Sofa,Big,Two- person lift
    Mug,Fragile,用气泡 膜包装
    Fish,Cold,
    """
  stdout = """
    Rules
      If a product is Big, but neither Fragile nor Cold:
        Two-person lift
      If a product is Fragile, but neither Big nor Cold:
        用气泡膜包装
      If a product is neither Big, Fragile nor Cold:
        Ship

    Contradictions
      If a product is Cold, but neither Big nor Fragile:
        "Add 25 kg bags" at line 12, column 3
        "Add 2 5 kg bags" at line 12, column 24

    Assigned products
      Big, but neither Fragile nor Cold: Two-person lift
        Sofa (line 2)
      Fragile, but neither Big nor Cold: 用气泡膜包装
        Mug (line 3)

    Conflicted products
      Cold, but neither Big nor Fragile: its regions contradict each other
        Fish (line 4)

    3 products: 2 assigned, 1 conflicted, 0 uncovered (0 changed)

    """
  with_files(drawing, list, () => {
    expect run_command("d.txt p.csv") == CommandResult { exit_code: 1, stdout }
  })
}

test "products that the drawing has no place for are listed separately" with scenarios {
  stdout = """
    {handling_rules}
    Assigned products
      Fragile, but neither Imported nor Oversized: Bubble wrap
        H-101 Stoneware mug (line 2)
        H-107 Wine glasses (line 8)
      Fragile and Imported, but not Oversized: Wrap and inspect
        H-102 Murano vase (line 3)
      neither Fragile, Imported nor Oversized: Ship as usual
        H-103 Cotton towel (line 4)
      Imported and Oversized, but not Fragile: Use bonded freight
        H-104 Teak wardrobe (line 5)

    Uncovered products
      Fragile and Oversized, but not Imported: the drawing has no such region
        H-105 Floor mirror (line 6)
      Fragile, Imported and Oversized: the drawing has no such region
        H-106 Crystal chandelier (line 7)

    Columns that were ignored, since no box has their name
      price

    7 products: 5 assigned, 0 conflicted, 2 uncovered

    """
  with_files(handling_drawing, product_list, () => {
    expect run_command("d.txt p.csv") == CommandResult { exit_code: 1, stdout }
  })
}

test "a product that isn't assigned comes with the reason" with scenarios {
  stdout = """
    {contradiction_rules}
    Conflicted products
      Fragile, but neither Imported nor Oversized: its regions contradict each other
        Mug (line 2)

    Uncovered products
      Oversized, but neither Imported nor Fragile: its region is blank
        Sofa (line 3)
      Imported and Chilled, but neither Fragile nor Oversized: no box is named Chilled
        Brie (line 4)

    3 products: 0 assigned, 1 conflicted, 2 uncovered

    """
  list = "name,traits\nMug,Fragile\nSofa,Oversized\nBrie,Imported; Chilled\n"
  with_files(contradiction, list, () => {
    expect run_command("d.txt p.csv") == CommandResult { exit_code: 1, stdout }
  })
}

test "products with the same traits share a heading, however they list them" with scenarios {
  list = "name,traits\nBrie,Cold; Wet\nCod,wet; COLD\n"
  with_files(handling_drawing, list, () => {
    expect run_command("d.txt p.csv").stdout.contains("Wet\n    Brie (line 2)\n    Cod (line 3)\n")
  })
}

test "a product's name can't add a line to the report, or control the terminal" with scenarios {
  list = "name,traits\n\"Mug\n\u{1b}[2J\",Fragile\n"
  with_files(handling_drawing, list, () => {
    run = run_command("d.txt p.csv")
    expect run.exit_code == 0
    expect run.stdout.contains("    Mug \u{fffd}[2J (line 2)\n\n1 product: 1 assigned,")
  })
}

test "a name or a heading of several lines is shown on one" with scenarios {
  list = "name,\"unit\nprice\",traits\n"
    + "\"Stoneware mug\nset of 4\",9,Fragile\n"
    + "\"Vase \r\n\r\n\tblue\",5,Fragile\n"
    + "Towel\u{1b},2,\n"
  stdout = """
    Rules
      If a product is Fragile:
        Wrap
      If a product is not Fragile:
        Ship

    Assigned products
      Fragile: Wrap
        Stoneware mug set of 4 (line 3)
        Vase blue (line 5)
      not Fragile: Ship
        Towel\u{fffd} (line 8)

    Columns that were ignored, since no box has their name
      unit price

    3 products: 3 assigned, 0 conflicted, 0 uncovered

    """
  with_files("{fragile_box}Ship\n", list, () => {
    expect run_command("d.txt p.csv") == CommandResult { stdout }
  })
}

test "a list that can't be read is refused, with no partial report" with scenarios {
  with_files(handling_drawing, "name,traits\nMug,Fragile\nSofa\n", () => {
    expect run_command("d.txt p.csv") == refused("p.csv: line 3: expected 2 cells, but found 1")
  })
}

test "an inch mark in a name needs no quotes" with scenarios {
  list = """
    sku,name,Fragile
    A,12" plate,yes
    B,"Tray, 9"" wide",no
    C,8" x 10" frame,yes
    D,Ruler 6",no

    """
  stdout = """
    Rules
      If a product is Fragile:
        Wrap
      If a product is not Fragile:
        Ship

    Assigned products
      Fragile: Wrap
        A 12" plate (line 2)
        C 8" x 10" frame (line 4)
      not Fragile: Ship
        B Tray, 9" wide (line 3)
        D Ruler 6" (line 5)

    4 products: 4 assigned, 0 conflicted, 0 uncovered

    """
  with_files("{fragile_box}Ship\n", list, () => {
    expect run_command("d.txt p.csv") == CommandResult { stdout }

    write_file("p.csv", "sku\tname\tFragile\nA\t12\" plate\tyes\nB\t\"Big tray\tno\nC\tMug\tyes\n")
    expect run_command("d.txt p.csv") == refused("p.csv: line 3: a quote isn't closed")
  })
}

test "a drawing that can't be read is refused" with scenarios {
  with_drawing("+- A -+\n|      |\n+-----+\n", () => {
    expect run_command("missing.txt") == refused("missing.txt: no such file or folder")
    expect run_command("d.txt")
      == refused("d.txt: line 2, column 7: the side of a box breaks off; expected | here")
    expect run_command("--help").stdout.contains("usage")
  })
}

test "two boxes against the sides of a third are refused, and not read as one" with scenarios {
  drawing = """
              +- Fragile -+
              | Wrap      |
    +- Big ---+           +- Big ---+
    | Lift    | Insure    | Lift    |
    +---------+           +---------+
              +-----------+
    """
  message = "an edge is blank from here to the next side; draw it in, since boxes can't share an edge or pass behind one another"
  with_files(drawing, "name,traits\nMug,Fragile\n", () => {
    expect run_command("d.txt p.csv") == refused("d.txt: line 3, column 11: {message}")
  })
}

test "a dashed edge may still cross another box" with scenarios {
  drawing = """
              +-- Cold --+
              | Chill    |
    +- [Big] -+ - - - -  +- - -+
    | Lift #  | Truck    |     |
    | 4       |          |     |
    +- - - - -+- - - - - +- - -+
              +----------+
    Ship
    """
  stdout = """
    Rules
      If a product is Cold, but not Big:
        Chill
      If a product is Big, but not Cold:
        Lift # 4
      If a product is Cold and Big:
        Truck
      If a product is neither Cold nor Big:
        Ship

    Assigned products
      Big, but not Cold: Lift # 4
        Sofa (line 2)
      Cold and Big: Truck
        Freezer (line 3)

    2 products: 2 assigned, 0 conflicted, 0 uncovered

    """
  list = "name,traits\nSofa,Big\nFreezer,Big;Cold\n"
  with_files(drawing, list, () => {
    expect run_command("d.txt p.csv") == CommandResult { stdout }
  })
}

test "a file that isn't UTF-8 is refused with the line that shows it" with scenarios {
  with_drawing(handling_drawing, () => {
    write_file("latin1", concat(["name,traits\nMug,\nCaf", [0xe9], " table,\n"]))
    expect run_command(each("latin1", "d.txt latin1"))
      == refused("latin1: line 3: this isn't UTF-8 text")
  })
}

test "a reader that goes away ends the tool with 141" with scenarios {
  with_drawing(handling_drawing, () => {
    process = start_command("d.txt")
    process.close_output()
    expect process.wait_for_exit(1m) == 141
  })
}
