import server/scenarios { CommandResult, run_command, write_file }
import ./drawings
import ./test_helpers/command { fragile_box, refused, with_drawing, with_files }
import ./test_helpers/reading { mistake_in, regions_in }

test "a comment is a blank row, so later lines keep their numbers" {
  grid = grid_without_comment_lines("\u{feff} # +--+\n|")
  expect grid.row_width(0) == 0
  expect grid.stroke(Point { row: 1, column: 0 }) == :vertical
}

test "outside the boxes, # starts a comment" {
  text = """
    # +-- Old --+
    +- A ----+
    | #2 box |  # since May
    +--------+
    """
  expect regions_in(text) == ["A:#2 box", ":"]
}

test "a line is a comment even with an invisible character before its #" with scenarios {
  old_box = "\u{200b}# +-- Old --+\n\u{200e}# | Hold    |\n\u{200b}# +---------+\n"
  stdout = """
    Rules
      If a product is Fragile:
        Wrap
      If a product is not Fragile:
        Ship

    Assigned products
      Fragile: Wrap
        Mug (line 2)

    Uncovered products
      Old, but not Fragile: no box is named Old
        Towel (line 3)

    2 products: 1 assigned, 0 conflicted, 1 uncovered

    """
  drawing = "{fragile_box}Ship\n\n\u{feff}# ===== Set aside =====\n{old_box}"
  with_files(drawing, "name,traits\nMug,Fragile\nTowel,Old\n", () => {
    expect run_command("d.txt p.csv") == CommandResult { exit_code: 1, stdout }
  })
}

test "hashes, marks and spacing that can't be misread are left alone" with scenarios {
  drawing = """
    # Policy     for May ........
    #
    # +-- Old --+
    # | Hold    |
    # +---------+
    +-- Fragile ----------------+
    | #3 carton.  **Urgent**    |  # since     May
    | Wait...  then tape        |
    |                           |
    | Label        twice        |
    +---------------------------+
    Ship in carton #2
    """
  stdout = """
    Rules
      If a product is Fragile:
        #3 carton. **Urgent** Wait... then tape; Label twice
      If a product is not Fragile:
        Ship in carton #2

    """
  with_drawing(drawing, () => { expect run_command("d.txt") == CommandResult { stdout } })
}

test "text that starts with # is refused, and not dropped as a comment" with scenarios {
  message = "put a blank after # to start a comment, or a word before it; draw boxes with + - |"
  with_drawing("{fragile_box}Ship in carton\n#2 only\n", () => {
    expect run_command("d.txt") == refused("d.txt: line 5, column 1: {message}")

    write_file("d.txt", "{fragile_box}Ship\n\n### Hazmat ####\n# Ground only #\n###############\n")
    write_file("p.csv", "sku,Fragile,Hazmat\nA,no,yes\n")
    expect run_command("d.txt p.csv") == refused("d.txt: line 6, column 1: {message}")
  })
}

test "a comment's # needs a blank after it, and not an outline" {
  expect mistake_in("+-A-+  +-B-+\n|   | #|   |\n+---+  +---+") == "unclear_hash 1,6"
  expect regions_in("+-A-+  +-B-+\n|   |# |  #|#\n+---+  +---+\n#") == ["A:", "B:#", ":"]
}

test "a box drawn with # beside another is refused at its first corner" {
  expect mistake_in("+-A-+ ##B##\n|   | #   #\n+---+ #   #\n      #####") == "unclear_hash 0,6"
}

test "a box that's set aside on another's lines is refused, and not left in force" with scenarios {
  inside = """
    +-- Fragile ----------------+
    | Bubble wrap               |
    |                           |
    |   # +-- Sale ----+        |
    |   # | Send as is |        |
    |   # +------------+        |
    +---------------------------+
    """
  beside = """
    +-- Fragile --+   # +-- Sale ----+
    | Bubble wrap |   # | Send as is |
    +-------------+   # +------------+
    """
  (drawing, place) = each((inside, "line 4, column 5"), (beside, "line 1, column 19"))
  message = "# can't set a box aside here; delete the box, or move it to lines of its own"
  list = "name,traits\nMug,Fragile\nVase,Fragile;Sale\nTowel,Sale\n"
  with_files(drawing, list, () => {
    expect run_command("d.txt p.csv") == refused("d.txt: {place}: {message}")
  })
}

test "a # sets no box aside beside another, whatever blanks follow it" {
  hash = each("#", "#\t", "#\u{3000}", "#\u{200b} ", "#\u{fe0f} ")
  expect mistake_in("+-A-+ {hash}+-B-+\n|   | {hash}|   |\n+---+ {hash}+---+") == "set_aside 0,6"
}

test "a comment's words keep its # from marking the next box" {
  expect regions_in("+-A-+ # a +-B-+\n|   | # b |   |\n+---+ # c +---+") == ["A:", "B:", ":"]
}

test "a comment that hides part of a box is named as the mistake" {
  expect drawings.read("    +-A-+\n# x |   |\n    +---+") fails Mistake {
    at: Point { row: 1, column: 4 },
    problem: :hidden_by_comment,
  }
}
