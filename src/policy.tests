import ./grid { Point }

fn region(is_inside: Bool, instruction: Str?) -> Region {
  Region { membership: [is_inside], instruction, at: Point { row: 0, column: 0 } }
}

fn verdicts(regions: [Region]) -> List<Verdict> { rules_of(regions).map((_, rule) => rule.verdict) }

test "the same memberships with different instructions conflict, even two against one" {
  expect verdicts([region(true, "Wrap"), region(true, "Crate")]) == [:conflicted]
  expect verdicts([region(true, "Wrap"), region(true, "Wrap"), region(true, "Crate")])
    == [:conflicted]
}

test "different memberships don't conflict" {
  expect verdicts([region(true, "Wrap"), region(false, "Crate")])
    == [:assigned("Wrap"), :assigned("Crate")]
}

test "an instruction may be repeated, in any case" {
  expect verdicts([region(true, "Wrap"), region(true, "WRAP")]) == [:assigned("Wrap")]
}

test "a blank region neither covers nor contradicts" {
  expect verdicts([region(true, none)]) == [:uncovered]
  expect verdicts([region(true, none), region(true, "Wrap")]) == [:assigned("Wrap")]
}
