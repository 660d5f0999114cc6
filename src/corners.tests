import ./test_helpers/reading { boxes_in }

test "corners and crossings may be next to each other" {
  drawing = """
     +-A-+ +-C-+
     |   | |   |
    ++-B-+++---+
    |+---+|+-D-+
    |     ||   |
    +-----++---+
    """
  expect boxes_in(drawing) == ["A 0,1 3,5", "C 0,7 2,11", "B 2,0 5,6", "D 3,7 5,11"]
}

test "a corner may have only names and crossings beside it" {
  expect boxes_in("+a+\n|+++\n+++|\n +b+") == ["a 0,0 2,2", "b 1,1 3,3"]
  expect boxes_in(" +a+\n+-+|\n|+-+\n+b+") == ["a 0,1 2,3", "b 1,0 3,2"]
}

test "pluses that happen to line up aren't a side" {
  drawing = """
    +- A -----------+
    | + wrap + tag  |
    | + seal + sign |
    | + ship + bill |
    +---------------+
      + ship + bill
    """
  expect boxes_in(drawing) == ["A 0,0 4,16"]
}

test "words with pluses that line up aren't a box" {
  drawing = """
    +- A -----------+
    | wrap+tag+seal |
    | wrap+tag+ship |
    | wrap+tag+bill |
    +---------------+
    """
  expect boxes_in(drawing) == ["A 0,0 4,16"]
}

test "a name's plus isn't a corner, even in line with another box's" {
  drawing = """
    +- A+ ------+
    |+-- B ----+|
    ||  +- C -+||
    ||  |     |||
    ||  +-----+||
    |+---------+|
    +- A+ ------+
    """
  expect boxes_in(drawing) == ["A+ 0,0 6,12", "B 1,1 5,11", "C 2,4 4,10"]

  side_by_side = """
    ┌─ A+ ──┐
    │┌B┐┌C┐ │
    ││ ││ │ │
    │└─┘└─┘ │
    └───────┘
    """
  expect boxes_in(side_by_side) == ["A+ 0,0 4,8", "B 1,1 3,3", "C 1,4 3,6"]
}

test "a name in both edges keeps its plus when another edge runs between them" {
  drawing = """
    +---------- Age 18+ --+
    | Card  +-- B -----------+
    +---------- Age 18+ --+  |
            +----------------+
    """
  expect boxes_in(drawing) == ["Age 18+ 0,0 2,22", "B 1,8 3,25"]
}

test "a name's plus doesn't hide a corner that has no dash beside it" {
  drawing = """
    +- A ---------+
    |  + Grade B+ ---+
    +-------------+  |
       +-------------+
    """
  expect boxes_in(drawing) == ["A 0,0 2,14", "Grade B+ 1,3 3,17"]
}

test "a corner's only dash may be a crossing" {
  drawing = """
     +- A ---+
     |      +- C -+
    +---- B ---+  |
    ||      +-----+
    +----------+
     +-------+
    """
  expect boxes_in(drawing) == ["A 0,1 5,9", "C 1,8 3,14", "B 2,0 4,11"]
}

test "a plus in an instruction isn't a corner" {
  drawing = """
    +- A -----------+
    | A+++ or A+B+C |
    | 5 kg +-10%    |
    | Wrap + insure |
    +---------------+
    """
  expect boxes_in(drawing) == ["A 0,0 4,16"]
}
