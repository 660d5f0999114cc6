import ./products

fn sheet_of(text: Str) -> Sheet {
  products.read(text, ["Fragile"], keeps_sheet: true).sheet else panic("it was asked for")
}

test "headings and cells keep their blanks and line breaks" {
  text = " sku\u{a0},Traits ,\n A , fragile,\"one\r\ntwo\nthree\"\nB,,\"\r\"\n"
  expect sheet_of(text).text() == text
}

test "empty rows are left out" {
  expect sheet_of("\n,\nsku,traits\n\nA,\n , ,\n\"\"\nB,").text() == "sku,traits\nA,\nB,\n"
}

test "the separator and a byte-order mark are kept" {
  text = each("", byte_order_mark) + "sku,traits\nA,\n".replace(",", each(",", ";", "\t", "|"))
  expect sheet_of(text).text() == text
}

test "every row ends as the header did" {
  (ending, other) = each(("\n", "\r\n"), ("\r\n", "\n"))
  header = each("sku,traits", "\"our{other}sku\",traits", "\"a\rb{other}{other}\",traits")
  before = each("", other, " ,{other}", "\"{other}\"{other}")
  expect sheet_of("{before}{header}{ending}A,{other}B,").text()
    == "{header}{ending}A,{ending}B,{ending}"
}

test "a header with no ending gets LF" {
  expect sheet_of("\r\n\"our\r\nsku\",traits").text() == "\"our\r\nsku\",traits\n"
}

test "a cell is quoted just when it holds the separator, a quote or a line break" {
  (typed, written) = each(
    (`"Mug"`, "Mug"),
    (`""`, ""),
    (`"a,b|c"`, "a,b|c"),
    (`"a;b"`, `"a;b"`),
    (`12" plate`, `"12"" plate"`),
    (" =1+2 ", " =1+2 "),
    (`\.`, `\.`),
    ("\u{feff}Mug", "\u{feff}Mug"),
  )
  expect sheet_of("note;sku;traits\n{typed};A;").text() == "note;sku;traits\n{written};A;\n"
}
