import ./test_helpers/lists { mistake_in_list, read_list }

test "a spreadsheet's export is read" {
  list = read_list("\u{feff}Fragile,Imported,Item,\r\n,,,\r\ny,n,\"Mug, blue\",\r\n")
  expect list.products.map(each => (each.line, each.name)) == [(3, "Mug, blue")]
  expect list.unused_columns == ["column 4"]
}

test "a list may be empty, or repeat a name" {
  expect read_list("sku,Fragile,Imported\n".replace(",", each(",", ";"))).products.is_empty()
  expect read_list("sku,Fragile,Imported\nA,y,y\nA,y,y").products.size == 2
}

test "a row that can't be read is refused, and not skipped" {
  start = "sku,Fragile,Imported\nA,y,n\n"
  expect mistake_in_list("{start}B,y") == "3: expected 3 cells, but found 2"
  expect mistake_in_list("{start}B,y,n,n") == "3: expected 3 cells, but found 4"
  expect mistake_in_list("{start}B,y,") == `3: expected yes or no under Imported, but found ""`
  expect mistake_in_list("{start}B,maybe,n")
    == `3: expected yes or no under Fragile, but found "maybe"`
  expect mistake_in_list("{start},y,n") == "3: this product has no name"
  expect mistake_in_list("{start}\"B,y,n") == "3: a quote isn't closed"
}

test "a name that was pasted with an invisible character still matches its box" {
  expect read_list("sku,traits\nA,Fragile\u{200b}").products[0].membership == [true, false]
  expect read_list("sku,Fragile\u{200b},Imported\nA,y,n").products[0].membership == [true, false]
}
