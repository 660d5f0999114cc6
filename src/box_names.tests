import ./test_helpers/reading { boxes_in, mistake_in }

test "a name may hide a crossing" {
  drawing = """
    +- A ----+
    |  +- Imported -+
    +--+-----+      |
       +------------+
    """
  expect boxes_in(drawing) == ["A 0,0 2,9", "Imported 1,3 3,16"]
  expect mistake_in(drawing.replace("Imported", "Imp|rted")) == "two_names 1,3"
}

test "a name may have spaces, hyphens and pluses, and be in either edge" {
  name = each("Age 18+", "Non-EEA", "C++ kit")
  named = "+- {name} -+"
  plain = "+-----------+"
  (top, bottom) = each((named, plain), (plain, named), (named, named.upper_ascii()))
  expect boxes_in("{top}\n|           |\n{bottom}") == ["{name} 0,0 2,12"]
}

test "a dash beside a name's own plus is part of the name" {
  expect boxes_in("+- Rh+- -+\n|        |\n+--------+") == ["Rh+- 0,0 2,9"]
}

test "a sign that could be a crossing is refused, and not dropped from the name" {
  drawing = """
    +- Grade A ---+
    |  +- Grade Bxx --+
    +--+----------+   |
       +--------------+
    """
  expect mistake_in(drawing.replace("xx", each("B+", "B-", "++"))) == "unclear_crossing 1,14"
  expect mistake_in(drawing.replace("xx -", " -18")) == "unclear_crossing 1,14"
  expect boxes_in(drawing.replace("xx ", each(" + ", "-+-", "-| ")))[1] == "Grade B 1,3 3,18"
}

test "a sign after a wide character isn't dropped from the name either" {
  drawing = """
    +- 甲级 --+
    |  +- 甲级+ --+
    +--+------+   |
       +----------+
    """
  expect mistake_in(drawing) == "unclear_crossing 1,10"
}

test "a name may be in brackets" {
  expect boxes_in("+-[ A ]-+\n|       |\n+-------+") == ["A 0,0 2,8"]
}

test "brackets that aren't around the whole name are part of it" {
  expect boxes_in("+- [A] or [B] -+\n|              |\n+--------------+") == ["[A] or [B] 0,0 2,15"]
}

test "a dashed edge isn't part of a name" {
  expect mistake_in("+- - A - -+\n|         |\n+---------+") == "unclear_dash 0,3"
  expect boxes_in("+- - [A] - -+\n|           |\n+- - - - - -+") == ["A 0,0 2,12"]
  expect boxes_in("+- A ---+\n|       |\n+-- - --+") == ["A 0,0 2,8"]
}
