import ./products { Product }
import ./test_helpers/lists { mistake_in_list, read_list }

test "columns are found by name, in any order and any case" {
  text = "Code,IMPORTED,Price,Name, fragile\nM1,no,5,Mug, Yes\nT1,TRUE,7,,0\n"
  list = read_list(text.replace(",", each(",", ";", "\t")))
  expect list.products.map(each => (each.line, each.name)) == [(2, "M1 Mug"), (3, "T1")]
  expect list.products.map(each => each.membership) == [[true, false], [false, true]]
  expect list.unused_columns == ["Price"]
}

test "a header has to say where everything is" {
  expect mistake_in_list("") == "1: there's no header row"
  expect mistake_in_list("sku,Fragile") == "1: there's no column for Imported, and no traits column"
  expect mistake_in_list("sku,traits,Fragile")
    == "1: use either a traits column or a column for Fragile, not both"
  expect mistake_in_list("sku,Fragile,Imported,fragile")
    == "1: more than one column is named Fragile"
  expect mistake_in_list("Fragile,Imported") == "1: there's no column of product names"
}

test "a heading's spacing doesn't count, just as a box name's doesn't" {
  heading = each("Cold  chain", "Cold\u{a0}chain", "\"Cold\nchain\"")
  expect products.read("sku,{heading}\nA,yes", ["Cold chain"]).products[0].membership == [true]
  expect products.read("sku,traits,{heading}\nA,,yes", ["Cold chain"]) fails BadList { line: 1, .. }
}

test "a box named Traits can have a column" {
  expect products.read("sku,traits\nA,yes", ["Traits"]).products[0].membership == [true]
}

test "a handling column never names a product, and isn't ignored" {
  heading = each("handling status", " Handling  INSTRUCTION", "\"handling\nrea\u{200b}son\"")
  list = read_list("{heading},code,traits,price\nShip,A,,1")
  expect list.products[0].name == "A" and list.unused_columns == ["price"]
  expect mistake_in_list("{heading},traits") == "1: there's no column of product names"
  expect mistake_in_list("{heading},code,traits\nShip,,").ends_with("this product has no name")
}

test "a list can't have a handling column twice" {
  heading = each(HandlingColumn.all).heading
  expect mistake_in_list("sku,traits,{heading},{heading.upper_ascii()}\nA,,Lift,Ship")
    == "1: more than one column is named {heading}"
}

test "a box with a handling column's name keeps that column, and no other" {
  text = "handling reason,sku,handling status\nnone,A,yes"
  list = products.read(text, ["Handling status"])
  expect list.products == [Product { line: 2, name: "A", membership: [true] }]
  expect list.unused_columns.is_empty()
  expect products.read("sku,traits,handling status", ["Handling status"]) fails BadList {
    line: 1,
    ..,
  }
}
