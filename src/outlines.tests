import server/scenarios { CommandResult, run_command }
import ./test_helpers/command { refused, with_drawing, with_files }
import ./test_helpers/reading { boxes_in, mistake_in }

test "an overlap isn't a box, however the crossings are drawn" {
  drawing = """
    +- A ---+
    |   +---x- B -+
    |   |   |     |
    +---x---+     |
        +---------+
    """
  expect boxes_in(drawing.replace("x", each("+", "-", "|"))) == ["A 0,0 3,8", "B 1,4 4,14"]
}

test "box-drawing characters work too" {
  drawing = """
    ╭─ A ───╮
    │   ╔═══╪═ B ═╗
    ╰───╫───╯     ║
        ╚═════════╝
    """
  expect boxes_in(drawing) == ["A 0,0 2,8", "B 1,4 3,14"]
}

test "so do those that mix weights, or are dashed" {
  expect boxes_in("┏╍ A ╍╍┓\n┃      ┃\n┗━━━━━━┛") == ["A 0,0 2,7"]
  expect boxes_in("╒═ A ══╕\n│      │\n╘══════╛") == ["A 0,0 2,7"]
}

test "a broken outline is refused where it breaks" {
  expect mistake_in("+- A --\n|     |\n+-----+") == "unfinished_edge 0,0"
  expect mistake_in("+- A -+\n|      |\n+-----+") == "broken_side 1,6"
  expect mistake_in("+- A -+\n|    |\n+-----+") == "broken_side 1,6"
  expect mistake_in("+- A -+\n|     |\n      |\n+-----+") == "broken_side 2,0"
  expect mistake_in("+- A -+\n|     |") == "broken_side 2,0"
  expect mistake_in("+- A -+\n|     |\n+----+") == "missing_corner 2,6"
  expect mistake_in("+- A -+\n|     |\n+------") == "missing_corner 2,6"
}

test "a damaged box is refused even if crossings hide both of its sides" {
  start = "+a--+\n|+b+|\n+---+\n"
  expect mistake_in("{start}  -+") == "broken_side 3,1"
  expect mistake_in(start + each(" + +", " ++")) == "unfinished_edge 1,1"
}

test "boxes can't share an edge or a corner" {
  expect mistake_in("+- A -+- B -+\n|     |     |\n+-----+-----+") == "shared_edge 0,6"
  expect mistake_in("┌─ A ─┬─ B ─┐\n│     │     │\n└─────┴─────┘") == "shared_edge 0,6"
  expect mistake_in("+- A -+\n|     |\n+- B -+\n|     |\n+-----+") == "shared_edge 2,0"
  expect mistake_in("┌─ A ─┐\n│     │\n├─ B ─┤\n│     │\n└─────┘") == "shared_edge 2,0"
  expect mistake_in("+-A-+\n|   |\n+---+-B-+\n    |   |\n    +---+") == "shared_edge 2,4"
  expect mistake_in("+-A-----+\n| +-B-+ |\n| |   | |\n+-+---+-+") == "side_stops_at_edge 3,2"
}

test "two boxes that share a third's sides aren't one box, whatever the joins" {
  drawing = """
        ┌─ A ─┐
    ┌─B─1     2─B─┐
    │   │     │   │
    └───3     4───┘
        └─────┘
    """
  var text: Text = drawing
  for index, join in each("┤├┤├", "┐┌┘└", "││││", "┼┼┼┼").char_list() {
    text = text.replace("{index + 1}", "{join}")
  }

  expect mistake_in(text) == "blank_edge 1,4"
}

test "nor are two inner boxes that are flush with their sides" {
  drawing = """
    +- A ----+  +- C ----+
    |  +- B -+  +- B -+  |
    |  |     |  |     |  |
    |  +-----+  +-----+  |
    +--------+  +--------+
    """
  expect mistake_in(drawing) == "blank_edge 1,9"
}

test "two boxes against the sides of a third are refused, and not read as one" with scenarios {
  drawing = """
              +- Fragile -+
              | Wrap      |
    +- Big ---+           +- Big ---+
    | Lift    | Insure    | Lift    |
    +---------+           +---------+
              +-----------+
    """
  message = "an edge is blank from here to the next side; draw it in, since boxes can't share an edge or pass behind one another"
  with_files(drawing, "name,traits\nMug,Fragile\n", () => {
    expect run_command("d.txt p.csv") == refused("d.txt: line 3, column 11: {message}")
  })
}

test "a dashed edge may still cross another box" with scenarios {
  drawing = """
              +-- Cold --+
              | Chill    |
    +- [Big] -+ - - - -  +- - -+
    | Lift #  | Truck    |     |
    | 4       |          |     |
    +- - - - -+- - - - - +- - -+
              +----------+
    Ship
    """
  stdout = """
    Rules
      If a product is Cold, but not Big:
        Chill
      If a product is Big, but not Cold:
        Lift # 4
      If a product is Cold and Big:
        Truck
      If a product is neither Cold nor Big:
        Ship

    Assigned products
      Big, but not Cold: Lift # 4
        Sofa (line 2)
      Cold and Big: Truck
        Freezer (line 3)

    2 products: 2 assigned, 0 conflicted, 0 uncovered

    """
  list = "name,traits\nSofa,Big\nFreezer,Big;Cold\n"
  with_files(drawing, list, () => {
    expect run_command("d.txt p.csv") == CommandResult { stdout }
  })
}

test "an edge can't be blank from its own corner to the next side" with scenarios {
  drawing = """
    +-- Fragile -----+
    | Wrap           |
    |        +-------+-- Big --+
    |        | Crate | Lift    |
    +        +-------+         |
             |                 |
             +-----------------+
    """
  message = "an edge is blank from here to the next side; draw it in, since boxes can't share an edge or pass behind one another"
  with_drawing(drawing, () => {
    expect run_command("d.txt") == refused("d.txt: line 5, column 1: {message}")
  })
}

test "a drawing needs a box, and a box needs one name" {
  expect mistake_in(each("", "Wrap + insure")) == "no_boxes 0,0"
  expect mistake_in("+---+\n| A |\n+---+") == "no_name 0,0"
  expect mistake_in("+-A-+\n|   |\n+-B-+") == "two_names 0,0"
  expect mistake_in("+-A--B-+\n|      |\n+------+") == "two_names 0,0"
}
