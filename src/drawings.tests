import ./test_helpers/reading { regions_in }

test "an instruction belongs to the boxes around it" {
  text = """
    +- A -------+
    | one +-----+- B --------+
    |     | two | +- C --+   | five
    +-----+-----+ | four |   |
          | three +------+   |
          |                  |
          +------------------+
    """
  expect regions_in(text) == ["A:one", "AB:two", "B:three", "BC:four", ":five"]
}

test "a box that another cuts through has two regions" {
  text = """
           +-B-+
    +- A --+---+-------+
    | left |   | right |
    +------+---+-------+
           +---+
    """
  expect regions_in(text) == ["A:left", "BA:", "A:right", ":"]
  expect read(text).regions[2].at == Point { row: 2, column: 13 }
}

test "boxes with the same name are one trait" {
  text = """
    +- A -+ +- a -+
    | one | | two |
    +-----+ +-----+
    """
  expect regions_in(text) == ["A:one", "A:two", ":"]
}

test "a gap that boxes surround is a region outside them all" {
  text = """
     +-A-+     +-B-+
    ++---+- C -+---++ out
    ||   |     |   ||
    ++---+-----+---++
     |   | gap |   |
    ++---+- D -+---++
    ||   |     |   ||
    ++---+-----+---++
     +---+     +---+
    """
  expect regions_in(text).filter(region => region.starts_with(":")) == [":gap", ":out"]
}
