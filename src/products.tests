import server/scenarios { CommandResult, run_command }
import ./test_helpers/command { fragile_box, with_files }
import ./test_helpers/lists { mistake_in_list, read_list }

test "columns are found by name, in any order and any case" {
  text = "Code,IMPORTED,Price,Name, fragile\nM1,no,5,Mug, Yes\nT1,TRUE,7,,0\n"
  list = read_list(text.replace(",", each(",", ";", "\t")))
  expect list.products.map(each => (each.line, each.name)) == [(2, "M1 Mug"), (3, "T1")]
  expect list.products.map(each => each.membership) == [[true, false], [false, true]]
  expect list.unused_columns == ["Price"]
}

test "a spreadsheet's export is read" {
  list = read_list("\u{feff}Fragile,Imported,Item,\r\n,,,\r\ny,n,\"Mug, blue\",\r\n")
  expect list.products.map(each => (each.line, each.name)) == [(3, "Mug, blue")]
  expect list.unused_columns == ["column 4"]
}

test "a list may be empty, or repeat a name" {
  expect read_list("sku,Fragile,Imported\n".replace(",", each(",", ";"))).products.is_empty()
  expect read_list("sku,Fragile,Imported\nA,y,y\nA,y,y").products.size == 2
}

test "a header has to say where everything is" {
  expect mistake_in_list("") == "1: there's no header row"
  expect mistake_in_list("sku,Fragile") == "1: there's no column for Imported, and no traits column"
  expect mistake_in_list("sku,traits,Fragile")
    == "1: use either a traits column or a column for Fragile, not both"
  expect mistake_in_list("sku,Fragile,Imported,fragile")
    == "1: more than one column is named Fragile"
  expect mistake_in_list("Fragile,Imported") == "1: there's no column of product names"
}

test "a row that can't be read is refused, and not skipped" {
  start = "sku,Fragile,Imported\nA,y,n\n"
  expect mistake_in_list("{start}B,y") == "3: expected 3 cells, but found 2"
  expect mistake_in_list("{start}B,y,n,n") == "3: expected 3 cells, but found 4"
  expect mistake_in_list("{start}B,y,") == `3: expected yes or no under Imported, but found ""`
  expect mistake_in_list("{start}B,maybe,n")
    == `3: expected yes or no under Fragile, but found "maybe"`
  expect mistake_in_list("{start},y,n") == "3: this product has no name"
  expect mistake_in_list("{start}\"B,y,n") == "3: a quote isn't closed"
}

test "the separator between traits isn't taken for the one between cells" {
  (cell, item) = each((",", ";"), (",", "|"), (";", ","), ("\t", ","))
  row = "A{cell}Fragile{item}Imported{item}Cold\n"
  list = read_list("sku{cell}traits\n{row.repeat(each(1, 2, 30))}")
  expect list.products[0].membership == [true, true]
}

test "a heading's spacing doesn't count, just as a box name's doesn't" {
  heading = each("Cold  chain", "Cold\u{a0}chain", "\"Cold\nchain\"")
  expect read("sku,{heading}\nA,yes", ["Cold chain"]).products[0].membership == [true]
  expect read("sku,traits,{heading}\nA,,yes", ["Cold chain"]) fails BadList { line: 1, .. }
}

test "a short row doesn't make the separator between traits look like the one between cells" {
  rows = "A,Fragile;Imported\n".repeat(3)
  expect read_list("sku,traits\n \n{rows}").products.map(each => each.line) == [3, 4, 5]
  expect mistake_in_list("sku,traits\nSofa\n{rows}") == "2: expected 2 cells, but found 1"
}

test "a name that was pasted with an invisible character still matches its box" {
  expect read_list("sku,traits\nA,Fragile\u{200b}").products[0].membership == [true, false]
  expect read_list("sku,Fragile\u{200b},Imported\nA,y,n").products[0].membership == [true, false]
}

test "a box named Traits can have a column" {
  expect read("sku,traits\nA,yes", ["Traits"]).products[0].membership == [true]
}

test "a yes-or-no column with no box is reported, even if it comes first" {
  expect read_list("Hazardous,sku,Fragile,Imported\nyes,A,n,n").unused_columns == ["Hazardous"]
}

test "a first column of answers is shown with the names, and listed as ignored" with scenarios {
  list = "Hazmat|Fragile|Title|SKU|\nyes|y|Bleach|B1|\n|n|Towel|T2|x\n"
  stdout = """
    Rules
      If a product is Fragile:
        Wrap
      If a product is not Fragile:
        Ship

    Assigned products
      Fragile: Wrap
        yes Bleach B1 (line 2)
      not Fragile: Ship
        Towel T2 (line 3)

    Columns that were ignored, since no box has their name
      Hazmat
      column 5

    2 products: 2 assigned, 0 conflicted, 0 uncovered

    """
  with_files("{fragile_box}Ship\n", list, () => {
    expect run_command("d.txt p.csv") == CommandResult { stdout }
  })
}

test "an inch mark may be in the first cell of the file, or the last" {
  list = read_list("\u{feff}Size \",Fragile,Imported,name\r\n9\",y,n,Tray 9\"{each("", "\r\n")}")
  expect list.products.map(each => each.name) == [`9" Tray 9"`]
}

test "a quoted heading isn't split at a separator inside it, as if it had inch marks" {
  text = "sku;\"Size,traits,age,etc\";traits\nA;S,x,y,z;Fragile\n"
  expect csv.guess_separator(text) == ','
  expect read_list(text).products[0].membership == [true, false]
}

test "a misplaced quote in the header is named as the mistake, whatever the separator" {
  header = `sku, "name",Fragile,Imported`.replace(",", each(",", ";", "\t", "|"))
  expect mistake_in_list(header) == "1: an unquoted cell contains a quote"
}

test "a handling column never names a product, and isn't ignored" {
  heading = each("handling status", " Handling  INSTRUCTION", "\"handling\nrea\u{200b}son\"")
  list = read_list("{heading},code,traits,price\nShip,A,,1")
  expect list.products[0].name == "A" and list.unused_columns == ["price"]
  expect mistake_in_list("{heading},traits") == "1: there's no column of product names"
  expect mistake_in_list("{heading},code,traits\nShip,,").ends_with("this product has no name")
}

test "a list can't have a handling column twice" {
  heading = each(HandlingColumn.all).heading
  expect mistake_in_list("sku,traits,{heading},{heading.upper_ascii()}\nA,,Lift,Ship")
    == "1: more than one column is named {heading}"
}

test "a box with a handling column's name keeps that column, and no other" {
  text = "handling reason,sku,handling status\nnone,A,yes"
  list = read(text, ["Handling status"])
  expect list.products == [Product { line: 2, name: "A", membership: [true] }]
  expect list.unused_columns.is_empty()
  expect read("sku,traits,handling status", ["Handling status"]) fails BadList { line: 1, .. }
}

test "the handling columns settle a header that two separators make sense of" {
  text = "sku,traits,a;traits;b;c;d,handling instruction\nA,Fragile,;;;;,Wrap\n"
  expect csv.guess_separator(text) == ';'
  expect read_list(text).products
    == [Product { line: 2, name: "A", membership: [true, false], old_instruction: "Wrap" }]
}
