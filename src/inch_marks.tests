import server/scenarios { CommandResult, run_command, write_file }
import ./test_helpers/command { fragile_box, refused, with_files }
import ./test_helpers/lists { read_list }

test "an inch mark in a name needs no quotes" with scenarios {
  list = """
    sku,name,Fragile
    A,12" plate,yes
    B,"Tray, 9"" wide",no
    C,8" x 10" frame,yes
    D,Ruler 6",no

    """
  stdout = """
    Rules
      If a product is Fragile:
        Wrap
      If a product is not Fragile:
        Ship

    Assigned products
      Fragile: Wrap
        A 12" plate (line 2)
        C 8" x 10" frame (line 4)
      not Fragile: Ship
        B Tray, 9" wide (line 3)
        D Ruler 6" (line 5)

    4 products: 4 assigned, 0 conflicted, 0 uncovered

    """
  with_files("{fragile_box}Ship\n", list, () => {
    expect run_command("d.txt p.csv") == CommandResult { stdout }

    write_file("p.csv", "sku\tname\tFragile\nA\t12\" plate\tyes\nB\t\"Big tray\tno\nC\tMug\tyes\n")
    expect run_command("d.txt p.csv") == refused("p.csv: line 3: a quote isn't closed")
  })
}

test "an inch mark may be in the first cell of the file, or the last" {
  list = read_list("\u{feff}Size \",Fragile,Imported,name\r\n9\",y,n,Tray 9\"{each("", "\r\n")}")
  expect list.products.map(each => each.name) == [`9" Tray 9"`]
}
