// Runs the real main on lists that have old instructions.
import server/scenarios { CommandResult, run_command }
import ./test_helpers/command { refused, with_files }

const two_boxes = """
  +-- Fragile ---+  +-- Big ------+
  | Double box   |  | Lift, then  |
  |              |  | strap       |
  +--------------+  +-------------+
  Ship

  """

test "changed products are grouped by their old and new instructions" with scenarios {
  list = """
    handling status,sku,price,traits,handling instruction
    assigned,A,1,Fragile,Bubble  wrap
    ,B,2,,
    assigned,C,3,Fragile;Big,Ship
    assigned,D,4,Fragile,bubble wrap
    assigned,E,5,Big,"LIFT, then
    strap"
    uncovered,F,6,Hazmat,
    assigned,G,7,Hazmat;Big,ship

    """
  stdout = """
    Rules
      If a product is Fragile, but not Big:
        Double box
      If a product is Big, but not Fragile:
        Lift, then strap
      If a product is neither Fragile nor Big:
        Ship

    Assigned products
      Fragile, but not Big: Double box
        A (line 2)
        D (line 5)
      neither Fragile nor Big: Ship
        B (line 3)
      Big, but not Fragile: Lift, then strap
        E (line 6)

    Uncovered products
      Fragile and Big: the drawing has no such region
        C (line 4)
      Hazmat, but neither Fragile nor Big: no box is named Hazmat
        F (line 8)
      Big and Hazmat, but not Fragile: no box is named Hazmat
        G (line 9)

    Changed products
      from "Bubble wrap" to "Double box"
        A (line 2)
        D (line 5)
      from nothing to "Ship"
        B (line 3)
      from "Ship" to nothing
        C (line 4)
        G (line 9)

    Columns that were ignored, since no box has their name
      price

    7 products: 4 assigned, 0 conflicted, 3 uncovered (5 changed)

    """
  with_files(two_boxes, list, () => {
    expect run_command("d.txt p.csv") == CommandResult { exit_code: 1, stdout }
  })
}

test "a change is counted, but leaves the exit code alone" with scenarios {
  (rows, totals) = each(
    ("", "0 products: 0 assigned, 0 conflicted, 0 uncovered (0 changed)"),
    ("A,, S\u{200b}HIP\n", "1 product: 1 assigned, 0 conflicted, 0 uncovered (0 changed)"),
    ("A,,Hold\n".repeat(1200), "1,200 assigned, 0 conflicted, 0 uncovered (1,200 changed)"),
  )
  with_files(two_boxes, "sku,traits,handling instruction\n{rows}", () => {
    run = run_command("d.txt p.csv")
    expect run.exit_code == 0 and run.stdout.ends_with("{totals}\n")
    expect run.stdout.contains("Changed products") == rows.contains("Hold")
  })
}

test "the other handling columns bring no count of changes" with scenarios {
  with_files(two_boxes, "sku,traits,handling status,handling reason\nA,,uncovered,?\n", () => {
    expect run_command("d.txt p.csv").stdout
      .ends_with("A (line 2)\n\n1 product: 1 assigned, 0 conflicted, 0 uncovered\n")
  })
}

test "an old instruction can't add a line to the report, or control the terminal" with scenarios {
  with_files(two_boxes, "sku,traits,handling instruction\nA,,\"Hold\n\u{1b}[2J\"\n", () => {
    expect run_command("d.txt p.csv").stdout.contains("  from \"Hold \u{fffd}[2J\" to \"Ship\"\n")
  })
}

test "a list with two columns of old instructions is refused" with scenarios {
  list = "sku,traits,handling instruction,Handling instruction\nA,Big,Lift,Ship\n"
  with_files(two_boxes, list, () => {
    expect run_command("d.txt p.csv")
      == refused("p.csv: line 1: more than one column is named handling instruction")
  })
}
