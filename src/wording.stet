// Puts conditions into plain words.
import ./traits { Membership }

// Names every trait, since being outside a box matters as much as being inside it.
pub fn condition(trait_names: [Text], membership: Membership) -> Text {
  require membership.size == trait_names.size

  var inside = List<Text>(), outside = List<Text>()
  for index, name in trait_names {
    if membership[index] { inside.push(name) } else { outside.push(name) }
  }

  if outside.is_empty() { return listed(inside, "and") }
  denial = if outside is [only] { "not {only}" } else { "neither {listed(outside, "nor")}" }
  if inside.is_empty() { denial } else { "{listed(inside, "and")}, but {denial}" }
}

// Joins words as in "A, B and C".
pub fn listed(words: [Text], conjunction: Str) -> Text {
  if words.size < 2 { return words.join("") }
  last = words.size - 1
  "{words[..last].join(", ")} {conjunction} {words[last]}"
}

test "a condition names the boxes that it's inside, and those that it's outside" {
  names: List<Text> = ["A", "B", "C"]
  expect condition(names, [true, true, true]) == "A, B and C"
  expect condition(names, [true, false, true]) == "A and C, but not B"
  expect condition(names, [false, true, false]) == "B, but neither A nor C"
  expect condition(names, [false, false, false]) == "neither A, B nor C"
  expect condition(names[..1], [true]) == "A"
  expect condition(names[..1], [false]) == "not A"
}
