// Runs the real main with --ignore.
import server/scenarios { CommandResult, run_command }
import ./test_helpers/command { refused, with_drawing, with_files }

const two_boxes = """
  +-- Fragile --+  +-- Big --+
  | Wrap        |  | Lift    |
  +-------------+  +---------+
  Ship

  """

const rules = """
  Rules
    If a product is Fragile, but not Big:
      Wrap
    If a product is Big, but not Fragile:
      Lift
    If a product is neither Fragile nor Big:
      Ship

  """

const handling_headings = "handling status,handling instruction,handling reason"

test "a product is handled and grouped as if it didn't list the ignored tags" with scenarios {
  stdout = """
    {rules}
    Assigned products
      Fragile, but not Big: Wrap
        A (line 2)
        C (line 4)
      neither Fragile nor Big: Ship
        B (line 3)
      Big, but not Fragile: Lift
        D (line 5)

    4 products: 4 assigned, 0 conflicted, 0 uncovered

    """
  list = "sku,traits\nA,Fragile; Sale; New in\nB,Sale\nC,Fragile\nD,New in; Big\n"
  with_files(two_boxes, list, () => {
    expect run_command(`--ignore "Sale; New in" d.txt p.csv`) == CommandResult { stdout }
  })
}

test "a tag is matched whole, and one that isn't named is never ignored" with scenarios {
  stdout = """
    {rules}
    Uncovered products
      Fragil, but neither Fragile nor Big: no box is named Fragil
        A (line 2)
        C (line 4)
      Big and Sale item, but not Fragile: no box is named Sale item
        B (line 3)
      Fragile and Big: the drawing has no such region
        D (line 5)

    4 products: 0 assigned, 0 conflicted, 4 uncovered

    """
  list = "sku,traits\nA,Fragil; SALE\nB,Big; Sale item\nC,Fragil\nD,Sale; Fragile; Big\n"
  with_files(two_boxes, list, () => {
    expect run_command("--ignore sale d.txt p.csv") == CommandResult { exit_code: 1, stdout }
  })
}

test "the tags of several options add up, however they're typed" with scenarios {
  stdout = """
    {rules}
    Assigned products
      Big, but not Fragile: Lift
        A (line 2)
      Fragile, but not Big: Wrap
        B (line 3)

    2 products: 2 assigned, 0 conflicted, 0 uncovered

    """
  list = "sku,traits\nA,new in|Gi\u{200b}ft|Big\nB,Sale; sale; Fragile\n"
  with_files(two_boxes, list, () => {
    expect run_command(`--ignore " NEW   in ,,Unused|Gift;" --ignore Sale d.txt p.csv`)
      == CommandResult { stdout }
  })
}

test "--csv writes the cell as it was, tags and all" with scenarios {
  stdout = """
    sku,traits,{handling_headings}
    A,"Sale,  Fragile",assigned,Wrap,
    B, SALE ,assigned,Ship,
    C,Fragile; Sale; Cold,uncovered,,"Fragile and Cold, but not Big: no box is named Cold"

    """
  stderr = "3 products: 2 assigned, 0 conflicted, 1 uncovered\n"
  list = "sku,traits\nA,\"Sale,  Fragile\"\nB, SALE \nC,Fragile; Sale; Cold\n"
  with_files(two_boxes, list, () => {
    expect run_command("--csv --ignore Sale d.txt p.csv")
      == CommandResult { exit_code: 1, stdout, stderr }
  })
}

test "an ignored tag doesn't make a product changed" with scenarios {
  stdout = """
    {rules}
    Assigned products
      Fragile, but not Big: Wrap
        A (line 2)
      Big, but not Fragile: Lift
        B (line 3)

    Changed products
      from nothing to "Lift"
        B (line 3)

    2 products: 2 assigned, 0 conflicted, 0 uncovered (1 changed)

    """
  list = "sku,traits,handling instruction\nA,Fragile; Sale,Wrap\nB,Big; Sale,\n"
  with_files(two_boxes, list, () => {
    expect run_command("--ignore Sale d.txt p.csv") == CommandResult { stdout }
  })
}

test "with yes-or-no columns, or no list, there's nothing to ignore" with scenarios {
  stdout = """
    {rules}
    Assigned products
      Fragile, but not Big: Wrap
        A (line 2)

    Columns that were ignored, since no box has their name
      Sale

    1 product: 1 assigned, 0 conflicted, 0 uncovered

    """
  tag = each("Sale", "Fragile")
  with_files(two_boxes, "sku,Fragile,Big,Sale\nA,yes,no,yes\n", () => {
    expect run_command("--ignore {tag} d.txt p.csv") == CommandResult { stdout }
    expect run_command("--ignore {tag} d.txt") == CommandResult { stdout: rules }
  })
}

test "a later run has to name the tags again" with scenarios {
  filled = "sku,traits,{handling_headings}\nA,Fragile; Sale,assigned,Wrap,\n"
  stdout = """
    sku,traits,{handling_headings}
    A,Fragile; Sale,uncovered,,"Fragile and Sale, but not Big: no box is named Sale"

    """
  stderr = """
    Changed products
      from "Wrap" to nothing
        A (line 2)

    1 product: 0 assigned, 0 conflicted, 1 uncovered (1 changed)

    """
  with_files(two_boxes, filled, () => {
    expect run_command("--csv --ignore Sale d.txt p.csv").stdout == filled
    expect run_command("--csv d.txt p.csv") == CommandResult { exit_code: 1, stdout, stderr }
  })
}

test "a trait that has a box still counts, even if it's named" with scenarios {
  with_files(two_boxes, "sku,traits\nA,Fragile; Sale\n", () => {
    expect run_command(`--csv --ignore "Fragile; Sale" d.txt p.csv`).stdout
      == "sku,traits,{handling_headings}\nA,Fragile; Sale,assigned,Wrap,\n"
  })
}

test "naming a box changes nothing that's printed" with scenarios {
  files = each("d.txt p.csv", "--csv d.txt p.csv")
  with_files(two_boxes, "sku,traits\nA,Fragile\nB,Big\nC,\n", () => {
    expect run_command("--ignore fragile {files}") == run_command(files)
  })
}

test "a row with nothing but ignored tags is refused, and not skipped" with scenarios {
  with_files(two_boxes, "sku,traits\n,Sale\n", () => {
    expect run_command("--ignore Sale d.txt p.csv")
      == refused("p.csv: line 2: this product has no name")
  })
}

test "ignoring a tag neither breaks up a box's name nor makes one" {
  var list =
    products.read("sku;traits\nA;Books, rare, Sale\nB;Books, Sale, rare\n", ["Books, rare"])
  ignore_tags(edit list.products, ["Sale, rare"])
  expect list.products.map(each => each.membership) == [[true], [false]]
  expect list.products.map(each => each.undrawn_traits.join(" ")) == ["", "Books"]
}

test "a reason leaves out the ignored tags, however each product lists the rest" with scenarios {
  drawing = """
    +-- Books, rare --+
    | Insure          |
    +-----------------+
    Ship
    """
  list =
    "sku\ttraits\nA\tBooks, rare, Sale\nB\tCold; Wet\nC\twet; Sale; COLD\nD\tBooks, Sale, rare\n"
  stdout = "sku\ttraits\thandling status\thandling instruction\thandling reason\n"
    + "A\tBooks, rare, Sale\tassigned\tInsure\t\n"
    + "B\tCold; Wet\tuncovered\t\tCold and Wet, but not Books, rare: no box is named Cold or Wet\n"
    + "C\twet; Sale; COLD\tuncovered\t\tCold and Wet, but not Books, rare: no box is named Cold or Wet\n"
    + "D\tBooks, Sale, rare\tuncovered\t\tBooks, but not Books, rare: no box is named Books\n"
  stderr = "4 products: 1 assigned, 0 conflicted, 3 uncovered\n"
  with_files(drawing, list, () => {
    expect run_command(`--csv --ignore "rare; Sale" d.txt p.csv`)
      == CommandResult { exit_code: 1, stdout, stderr }
  })
}

test "--help describes --ignore" with scenarios {
  with_drawing(two_boxes, () => {
    expect run_command("--help").stdout.contains("--ignore TAGS")
  })
}
