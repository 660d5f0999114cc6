// Runs the real main, and reads its report.
import server/scenarios { CommandResult, run_command }
import ./test_helpers/command { with_files }

test "a report may have every section on rules and products at once" with scenarios {
  drawing = """
                 ╔═════════════╗
                 ║ Papers      ║
    ┌─ Fragile ──╫─────────────╫──────────┐
    │ Wrap       ║ Inspect     ║ Crate    │
    │            ║ ┌─ Cold ─┐  ║          │
    │            ║ │        │  ║          │
    │            ║ └────────┘  ║          │
    └────────────╫─────────────╫──────────┘
                 ║ PAPERS      ║
                 ╚═ Imported ══╝
    """
  list = """
    sku,Cold,Fragile,Imported
    A,no,yes,no
    B,n,n,y
    C,1,1,1
    D,true,false,false
    E,no,no,no
    F,no,yes,yes

    """
  stdout = """
    Rules
      If a product is Imported, but neither Fragile nor Cold:
        Papers
      If a product is Imported and Fragile, but not Cold:
        Inspect

    Contradictions
      If a product is Fragile, but neither Imported nor Cold:
        "Wrap" at line 4, column 3
        "Crate" at line 4, column 30

    Blank regions
      If a product is Imported, Fragile and Cold:
        nothing is typed at line 6, column 17
      If a product is neither Imported, Fragile nor Cold:
        nothing is typed around the boxes

    Assigned products
      Imported, but neither Fragile nor Cold: Papers
        B (line 3)
      Imported and Fragile, but not Cold: Inspect
        F (line 7)

    Conflicted products
      Fragile, but neither Imported nor Cold: its regions contradict each other
        A (line 2)

    Uncovered products
      Imported, Fragile and Cold: its region is blank
        C (line 4)
      Cold, but neither Imported nor Fragile: the drawing has no such region
        D (line 5)
      neither Imported, Fragile nor Cold: its region is blank
        E (line 6)

    6 products: 2 assigned, 1 conflicted, 3 uncovered

    """
  with_files(drawing, list, () => {
    expect run_command("d.txt p.csv") == CommandResult { exit_code: 1, stdout }
  })
}
