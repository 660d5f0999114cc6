// Runs the real main with --csv.
import server/scenarios { CommandResult, run_command }
import ./test_helpers/command { refused, with_drawing, with_files }

const two_boxes = """
  +-- Fragile ---+  +-- Big ------+
  | Double box   |  | Lift, then  |
  |              |  | strap       |
  +--------------+  +-------------+
  Ship

  """

const disputed_boxes = """
  +-- Fragile --+  +-- Fragile --+  +-- Big --+
  | Wrap        |  | Crate       |  |         |
  +-------------+  +-------------+  +---------+
  Ship

  """

const contradictions = """
  Contradictions
    If a product is Fragile, but not Big:
      "Wrap" at line 2, column 3
      "Crate" at line 2, column 20

  """

test "--csv prints the list with three more columns" with scenarios {
  list = """
    sku,name,price,Fragile,Big
    007,"Mug", 1.50 ,yes,no
    ,,,,
    008,Mirror 60",90,Y,Y
    009,"Bed, oak",400,no,yes
    010,Towel,,no,no
    """
  stdout = """
    sku,name,price,Fragile,Big,handling status,handling instruction,handling reason
    007,Mug, 1.50 ,yes,no,assigned,Double box,
    008,"Mirror 60\"\"\",90,Y,Y,uncovered,,Fragile and Big: the drawing has no such region
    009,"Bed, oak",400,no,yes,assigned,"Lift, then strap",
    010,Towel,,no,no,assigned,Ship,

    """
  stderr = """
    Columns that were ignored, since no box has their name
      price

    4 products: 3 assigned, 0 conflicted, 1 uncovered

    """
  with_files(two_boxes, list, () => {
    expect run_command("--csv d.txt p.csv") == CommandResult { exit_code: 1, stdout, stderr }
  })
}

test "--csv writes as the list was written, and doesn't guard against formulas" with scenarios {
  drawing = """
    +-- Fragile --+
    | Wrap        |
    |             |
    | Tag "glass" |
    +-------------+
    Ship

    """
  list = "\u{feff}sku;notes;traits\r\nA;\"two\nlines\";fragile\r\nB;=1,5;\r\n"
  stdout = "\u{feff}sku;notes;traits;handling status;handling instruction;handling reason\r\n"
    + "A;\"two\nlines\";fragile;assigned;\"Wrap; Tag \"\"glass\"\"\";\r\n"
    + "B;=1,5;;assigned;Ship;\r\n"
  stderr = """
    Columns that were ignored, since no box has their name
      notes

    2 products: 2 assigned, 0 conflicted, 0 uncovered

    """
  with_files(drawing, list, () => {
    expect run_command("--csv d.txt p.csv") == CommandResult { stdout, stderr }
  })
}

test "--csv refills a column where it stands, and leaves no old instruction" with scenarios {
  list = "Handling Instruction,sku,traits\nWrap,A,Fragile\nLift,B,Big\nShip,C,Hazmat\nSHIP,D,\n"
  stdout = """
    Handling Instruction,sku,traits,handling status,handling reason
    ,A,Fragile,conflicted,"Fragile, but not Big: its regions contradict each other"
    ,B,Big,uncovered,"Big, but not Fragile: its region is blank"
    ,C,Hazmat,uncovered,"Hazmat, but neither Fragile nor Big: no box is named Hazmat"
    Ship,D,,assigned,

    """
  stderr = """
    {contradictions}
    Changed products
      from "Wrap" to nothing
        A (line 2)
      from "Lift" to nothing
        B (line 3)
      from "Ship" to nothing
        C (line 4)

    4 products: 1 assigned, 1 conflicted, 2 uncovered (3 changed)

    """
  with_files(disputed_boxes, list, () => {
    expect run_command("--csv d.txt p.csv") == CommandResult { exit_code: 1, stdout, stderr }
  })
}

test "--csv prints its own output again" with scenarios {
  list = "sku\ttraits\thandling status\thandling instruction\thandling reason\n"
    + "A\tBig\tassigned\tLift, then strap\t\n"
    + "B\tFragile; Big\tuncovered\t\tFragile and Big: the drawing has no such region\n"
  stderr = "2 products: 1 assigned, 0 conflicted, 1 uncovered (0 changed)\n"
  with_files(two_boxes, list, () => {
    expect run_command("--csv d.txt p.csv") == CommandResult { exit_code: 1, stdout: list, stderr }
  })
}

test "--csv tells of a contradiction that no product meets" with scenarios {
  stdout = "sku,traits,handling status,handling instruction,handling reason\nA,,assigned,Ship,\n"
  stderr = "{contradictions}\n1 product: 1 assigned, 0 conflicted, 0 uncovered\n"
  with_files(disputed_boxes, "sku,traits\nA,\n", () => {
    expect run_command("--csv d.txt p.csv") == CommandResult { exit_code: 1, stdout, stderr }
  })
}

test "a reason is the report's heading, however the product lists its traits" with scenarios {
  reason = "Cold and Wet, but neither Fragile nor Big: no box is named Cold or Wet"
  with_files(two_boxes, "sku\ttraits\nA\tCold; Wet\nB\twet; COLD\n", () => {
    expect run_command("d.txt p.csv").stdout.contains("{reason}\n    A (line 2)\n    B (line 3)\n")
    expect run_command("--csv d.txt p.csv").stdout.count("\t{reason}\n") == 2
  })
}

test "a control character is kept in its own cell, and replaced in a reason" with scenarios {
  reason = "Cold\u{fffd}, but neither Fragile nor Big: no box is named Cold\u{fffd}"
  with_files(two_boxes, "sku,traits\nA,Cold\u{1b}\n", () => {
    expect run_command("d.txt p.csv").stdout.contains("  {reason}\n")
    expect run_command("--csv d.txt p.csv").stdout
      .ends_with("\nA,Cold\u{1b},uncovered,,\"{reason}\"\n")
  })
}

test "an invisible character is written as it is, and isn't a change" with scenarios {
  drawing = two_boxes.replace("Ship", "Ship\u{fe0f}")
  with_files(drawing, "sku,traits,handling instruction\nA,,Ship\n", () => {
    run = run_command("--csv d.txt p.csv")
    expect run.stdout.ends_with("\nA,,Ship\u{fe0f},assigned,\n")
    expect run.stderr.ends_with("(0 changed)\n")
  })
}

test "--csv prints no rows of a list that's refused" with scenarios {
  with_files(two_boxes, "sku,Fragile,Big\nA,yes,no\nB,,no\n", () => {
    expect run_command("--csv d.txt p.csv")
      == refused(`p.csv: line 3: expected yes or no under Fragile, but found ""`)
  })
}

test "--csv needs a list" with scenarios {
  with_drawing(two_boxes, () => {
    run = run_command("--csv d.txt")
    expect run.exit_code == 2 and run.stdout.is_empty()
    expect run.stderr.contains("--csv needs a list of products")
  })
}

test "a box with a handling column's name only gets --csv refused" with scenarios {
  name = each("Handling status", "HANDLING INSTRUCTION", "handling reason")
  drawing = "+- {name} -+\n| {"Hold".pad_end(name.size + 3)}|\n+{"-".repeat(name.size + 4)}+\n"
  with_files(drawing, each("sku,{name}\nA,yes\n", "sku,traits\nA,{name}\n"), () => {
    expect run_command("d.txt p.csv").stdout
      .ends_with("Hold\n    A (line 2)\n\n1 product: 1 assigned, 0 conflicted, 0 uncovered\n")
    expect run_command("--csv d.txt p.csv")
      == refused("d.txt: --csv writes a column named {name}, so give that box another name")
  })
}

test "--csv is refused for a box named Handling reason, though no column has that name"
    with scenarios {
  drawing = """
    +-- Handling reason --+
    | Hold                |
    +---------------------+
    """
  with_files(drawing, "sku,traits\nA,Handling reason\n", () => {
    expect run_command("--csv d.txt p.csv") == refused(
      "d.txt: --csv writes a column named Handling reason, so give that box another name"
    )
  })
}
