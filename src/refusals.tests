// Which mistake is named, if a drawing has several or one leads to another.
import server/scenarios { run_command }
import ./drawings
import ./test_helpers/command { refused, with_drawing }
import ./test_helpers/reading { mistake_in }

test "a wide gap is named before a paragraph across an outline, even if it's lower" with scenarios {
  drawing = """
    +-- Fragile ------------------------+
    | Do not  +-- Imported --+  Always  |
    | stack   | Inspect      |  keep    |
    | or      +--------------+  upright |
    | freeze                            |
    +-----------------------------------+
    Ship    Label
    today   twice
    """
  message =
    "this may be a second note; put it under the first, or leave at most two blanks before it"
  with_drawing(drawing, () => {
    expect run_command("d.txt") == refused("d.txt: line 7, column 9: {message}")
  })
}

test "a comment to the left of a box is named, and not the side that it breaks" with scenarios {
  drawing = """
          +-- Fragile --+
    # new | Wrap        |
          +-------------+
    Ship
    """
  message = "a line that starts with # is all comment, so this part of a box is hidden"
  with_drawing(drawing, () => {
    expect run_command("d.txt") == refused("d.txt: line 2, column 7: {message}")
  })
}

test "a box that has its lines to itself only needs a blank after each #" with scenarios {
  drawing = """
    +-- Fragile --+
    | Wrap        |
    +-------------+

    #+-- Old --+
    #| Hold    |
    #+---------+
    """
  message = "put a blank after # to start a comment, or a word before it; draw boxes with + - |"
  with_drawing(drawing, () => {
    expect run_command("d.txt") == refused("d.txt: line 5, column 1: {message}")
  })
}

test "a # with no blank is named as the mistake, whatever it does to the outlines" {
  expect mistake_in("#2 only") == "unclear_hash 0,0"
  expect mistake_in("+-A-+\n#|   |\n+---+") == "unclear_hash 1,0"
  expect mistake_in("#+-A-+\n#|   |\n#+---+") == "unclear_hash 0,0"
  expect mistake_in("# +-A-+\n##|   |\n# +---+") == "unclear_hash 1,0"
}

test "a box that's all in comments isn't blamed for another mistake" {
  expect drawings.read("# +-A-+\n# |   |\n# +---+\n+-B-+\n| | |\n+---+") fails Mistake {
    problem: :stray_line,
    ..,
  }
}

test "a box that's set aside is named before a stray line, and that before a wide gap" {
  gap = "a   b\nc\n"
  stray_line = "-----\n"
  set_aside = "+-A-+ # +-B-+\n|   | # |   |\n+---+ # +---+\n"
  expect mistake_in(gap + stray_line + set_aside) == "set_aside 3,6"
  expect mistake_in(gap + stray_line + set_aside.replace("#", " ")) == "stray_line 2,2"
}

test "of a stray line and an unclear #, the one that's higher on the page is named" {
  box = "+-A-+\n|   |\n+---+\n"
  expect mistake_in("{box}-----\n#2") == "stray_line 3,2"
  expect mistake_in("{box}#2\n-----") == "unclear_hash 3,0"
}

test "a box whose top is hidden is named before any mistake but an unclear #" {
  boxes = "+-A-+\n|   |\n+---+\n# ┌─B─┐\n  │   │\n  └───┘"
  expect mistake_in("-----\n{boxes}") == "hidden_by_comment 4,2"
  expect mistake_in("#2\n{boxes}") == "unclear_hash 0,0"
}
