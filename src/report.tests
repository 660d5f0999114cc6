// Runs the real main, and reads its report.
import server/scenarios { CommandResult, run_command }
import ./test_helpers/command { fragile_box, with_drawing, with_files }

test "a report may have every section on rules and products at once" with scenarios {
  drawing = """
                 ╔═════════════╗
                 ║ Papers      ║
    ┌─ Fragile ──╫─────────────╫──────────┐
    │ Wrap       ║ Inspect     ║ Crate    │
    │            ║ ┌─ Cold ─┐  ║          │
    │            ║ │        │  ║          │
    │            ║ └────────┘  ║          │
    └────────────╫─────────────╫──────────┘
                 ║ PAPERS      ║
                 ╚═ Imported ══╝
    """
  list = """
    sku,Cold,Fragile,Imported
    A,no,yes,no
    B,n,n,y
    C,1,1,1
    D,true,false,false
    E,no,no,no
    F,no,yes,yes

    """
  stdout = """
    Rules
      If a product is Imported, but neither Fragile nor Cold:
        Papers
      If a product is Imported and Fragile, but not Cold:
        Inspect

    Contradictions
      If a product is Fragile, but neither Imported nor Cold:
        "Wrap" at line 4, column 3
        "Crate" at line 4, column 30

    Blank regions
      If a product is Imported, Fragile and Cold:
        nothing is typed at line 6, column 17
      If a product is neither Imported, Fragile nor Cold:
        nothing is typed around the boxes

    Assigned products
      Imported, but neither Fragile nor Cold: Papers
        B (line 3)
      Imported and Fragile, but not Cold: Inspect
        F (line 7)

    Conflicted products
      Fragile, but neither Imported nor Cold: its regions contradict each other
        A (line 2)

    Uncovered products
      Imported, Fragile and Cold: its region is blank
        C (line 4)
      Cold, but neither Imported nor Fragile: the drawing has no such region
        D (line 5)
      neither Imported, Fragile nor Cold: its region is blank
        E (line 6)

    6 products: 2 assigned, 1 conflicted, 3 uncovered

    """
  with_files(drawing, list, () => {
    expect run_command("d.txt p.csv") == CommandResult { exit_code: 1, stdout }
  })
}

test "a contradiction's places are all listed, even those that agree" with scenarios {
  drawing = """
    +- A --+ +- A --+ +- a --+ +- A --+
    | Wrap | |      | | Tag  | | wrap | Ship
    +------+ +------+ +------+ +------+
    """
  stdout = """
    Rules
      If a product is not A:
        Ship

    Contradictions
      If a product is A:
        "Wrap" at line 2, column 3
        "Tag" at line 2, column 21
        "wrap" at line 2, column 30

    """
  with_drawing(drawing, () => {
    expect run_command("d.txt") == CommandResult { exit_code: 1, stdout }
  })
}

test "products with the same traits share a heading, however they list them" with scenarios {
  list = "name,traits\nBrie,Cold; Wet\nCod,wet; COLD\n"
  with_files(fragile_box, list, () => {
    expect run_command("d.txt p.csv").stdout.contains("Wet\n    Brie (line 2)\n    Cod (line 3)\n")
  })
}

test "a product's name can't add a line to the report, or control the terminal" with scenarios {
  list = "name,traits\n\"Mug\n\u{1b}[2J\",Fragile\n"
  with_files(fragile_box, list, () => {
    run = run_command("d.txt p.csv")
    expect run.exit_code == 0
    expect run.stdout.contains("    Mug \u{fffd}[2J (line 2)\n\n1 product: 1 assigned,")
  })
}

test "a name or a heading of several lines is shown on one" with scenarios {
  list = "name,\"unit\nprice\",traits\n"
    + "\"Stoneware mug\nset of 4\",9,Fragile\n"
    + "\"Vase \r\n\r\n\tblue\",5,Fragile\n"
    + "Towel\u{1b},2,\n"
  stdout = """
    Rules
      If a product is Fragile:
        Wrap
      If a product is not Fragile:
        Ship

    Assigned products
      Fragile: Wrap
        Stoneware mug set of 4 (line 3)
        Vase blue (line 5)
      not Fragile: Ship
        Towel\u{fffd} (line 8)

    Columns that were ignored, since no box has their name
      unit price

    3 products: 3 assigned, 0 conflicted, 0 uncovered

    """
  with_files("{fragile_box}Ship\n", list, () => {
    expect run_command("d.txt p.csv") == CommandResult { stdout }
  })
}
