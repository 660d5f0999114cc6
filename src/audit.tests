import ./grid { Point }
import ./traits { Membership }

fn region(membership: Membership, instruction: Str?) -> Region {
  Region { membership, instruction, at: Point { row: 0, column: 0 } }
}

fn names(outcomes: [Outcome]) -> List<Text> { outcomes.map(each => each.product.name) }

test "only an exact match with one instruction is assigned" {
  regions = [
    region([true, false], "Wrap"),
    region([false, true], "Inspect"),
    region([false, true], "Wave through"),
    region([false, false], none),
  ]
  audit = Audit(regions, [
    Product { line: 2, name: "exact", membership: [true, false] },
    Product { line: 3, name: "no overlap", membership: [true, true] },
    Product { line: 4, name: "disputed", membership: [false, true] },
    Product { line: 5, name: "blank", membership: [false, false] },
    Product { line: 6, name: "no box", membership: [true, false], undrawn_traits: ["Cold"] },
  ])
  expect names(audit.assigned) == ["exact"] and audit.assigned[0].verdict == :assigned("Wrap")
  expect names(audit.conflicted) == ["disputed"]
  expect names(audit.uncovered) == ["no overlap", "blank", "no box"]
}
