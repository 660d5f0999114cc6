import ./products
import ./test_helpers/lists { read_list }

test "one column may list each product's traits" {
  list = read_list("sku,Traits\nA,imported; Fragile;FRAGILE\nB,\nC,\"Fragil, Imported\"\n")
  expect list.products.map(each => each.membership) == [[true, true], [false, false], [false, true]]
  expect list.products.map(each => each.undrawn_traits.join(" ")) == ["", "", "Fragil"]
}

test "a box whose name has a comma can be listed" {
  list = products.read("sku,traits\nA,\"Books, media; Fragile\"", ["Books, media", "Fragile"])
  expect list.products[0].membership == [true, true] and list.products[0].undrawn_traits == []
}

test "a cell that could be one box or two is refused" {
  names: List<Text> = ["Wet", "Cold", "Wet, cold"]
  expect products.read("sku;traits\nA;Wet, Cold", names) fails BadList { line: 2, .. }
  expect products.read("sku,traits\nA,Wet; Cold", names).products[0].membership
    == [true, true, false]
}
