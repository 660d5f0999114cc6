import server/scenarios { CommandResult, run_command }
import ./test_helpers/command { with_files }

test "a line may be wrapped after a hyphen, or in Chinese, but not in a number" with scenarios {
  drawing = """
    +-- Big ----------+  +-- Big ------+
    | Two-person lift |  | Two-        |
    |                 |  | person lift |
    +-----------------+  +-------------+

    +-- Fragile ------+  +-- Fragile --+
    | 用气泡膜包装    |  | 用气泡      |
    |                 |  | 膜包装      |
    +-----------------+  +-------------+

    +-- Cold ---------+  +-- Cold -----+
    | Add 25 kg bags  |  | Add 2       |
    |                 |  | 5 kg bags   |
    +-----------------+  +-------------+
    Ship
    """
  list = """
    name,traits,handling instruction
    Sofa,Big,Two- person lift
    Mug,Fragile,用气泡 膜包装
    Fish,Cold,
    """
  stdout = """
    Rules
      If a product is Big, but neither Fragile nor Cold:
        Two-person lift
      If a product is Fragile, but neither Big nor Cold:
        用气泡膜包装
      If a product is neither Big, Fragile nor Cold:
        Ship

    Contradictions
      If a product is Cold, but neither Big nor Fragile:
        "Add 25 kg bags" at line 12, column 3
        "Add 2 5 kg bags" at line 12, column 24

    Assigned products
      Big, but neither Fragile nor Cold: Two-person lift
        Sofa (line 2)
      Fragile, but neither Big nor Cold: 用气泡膜包装
        Mug (line 3)

    Conflicted products
      Cold, but neither Big nor Fragile: its regions contradict each other
        Fish (line 4)

    3 products: 2 assigned, 1 conflicted, 0 uncovered (0 changed)

    """
  with_files(drawing, list, () => {
    expect run_command("d.txt p.csv") == CommandResult { exit_code: 1, stdout }
  })
}
