import ./products { Product }
import ./test_helpers/lists { mistake_in_list, read_list }

test "the separator between traits isn't taken for the one between cells" {
  (cell, item) = each((",", ";"), (",", "|"), (";", ","), ("\t", ","))
  row = "A{cell}Fragile{item}Imported{item}Cold\n"
  list = read_list("sku{cell}traits\n{row.repeat(each(1, 2, 30))}")
  expect list.products[0].membership == [true, true]
}

test "a short row doesn't make the separator between traits look like the one between cells" {
  rows = "A,Fragile;Imported\n".repeat(3)
  expect read_list("sku,traits\n \n{rows}").products.map(each => each.line) == [3, 4, 5]
  expect mistake_in_list("sku,traits\nSofa\n{rows}") == "2: expected 2 cells, but found 1"
}

test "a quoted heading isn't split at a separator inside it, as if it had inch marks" {
  text = "sku;\"Size,traits,age,etc\";traits\nA;S,x,y,z;Fragile\n"
  expect csv.guess_separator(text) == ','
  expect read_list(text).products[0].membership == [true, false]
}

test "a misplaced quote in the header is named as the mistake, whatever the separator" {
  header = `sku, "name",Fragile,Imported`.replace(",", each(",", ";", "\t", "|"))
  expect mistake_in_list(header) == "1: an unquoted cell contains a quote"
}

test "the handling columns settle a header that two separators make sense of" {
  text = "sku,traits,a;traits;b;c;d,handling instruction\nA,Fragile,;;;;,Wrap\n"
  expect csv.guess_separator(text) == ';'
  expect read_list(text).products
    == [Product { line: 2, name: "A", membership: [true, false], old_instruction: "Wrap" }]
}
