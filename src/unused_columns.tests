import server/scenarios { CommandResult, run_command }
import ./test_helpers/command { fragile_box, with_files }
import ./test_helpers/lists { read_list }

test "a yes-or-no column with no box is reported, even if it comes first" {
  expect read_list("Hazardous,sku,Fragile,Imported\nyes,A,n,n").unused_columns == ["Hazardous"]
}

test "a first column of answers is shown with the names, and listed as ignored" with scenarios {
  list = "Hazmat|Fragile|Title|SKU|\nyes|y|Bleach|B1|\n|n|Towel|T2|x\n"
  stdout = """
    Rules
      If a product is Fragile:
        Wrap
      If a product is not Fragile:
        Ship

    Assigned products
      Fragile: Wrap
        yes Bleach B1 (line 2)
      not Fragile: Ship
        Towel T2 (line 3)

    Columns that were ignored, since no box has their name
      Hazmat
      column 5

    2 products: 2 assigned, 0 conflicted, 0 uncovered

    """
  with_files("{fragile_box}Ship\n", list, () => {
    expect run_command("d.txt p.csv") == CommandResult { stdout }
  })
}
