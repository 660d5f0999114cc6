// Lays out the report: which entries each section has, and how the sections are written.
import printf
import ./audit { Audit, Outcome, has_no_place }
import ./changes { change_keys, changed_outcomes }
import ./drawings { Drawing, Region }
import ./policy { has_contradiction }
import ./product_groups { explain, group_by_traits, has_same_traits }
import ./products { Product, ProductList }
import ./spacing { on_one_line, single_spaced }
import ./traits { Membership }
import ./wording { condition }

// A heading, and the lines that are indented under it.
data Entry { heading: Text, details: List<Text> }

pub type Report {
  rules: List<Entry> = [],
  contradictions: List<Entry> = [],
  blanks: List<Entry> = [],
  products: ProductSections? = none,
}

data ProductSections {
  assigned: List<Entry>,
  conflicted: List<Entry>,
  uncovered: List<Entry>,
  changed: List<Entry>,
  unused_columns: List<Text>,
  totals: Totals,
}

// `changed` is none if the list has no column of old instructions.
data Totals { products: Int, assigned: Int, conflicted: Int, uncovered: Int, changed: Int? }

spec fn typed_regions(drawing: Drawing, membership: Membership) -> [Region] {
  alike = drawing.regions.filter(region => region.membership == membership)
  alike.filter(region => region.instruction is not none)
}

pub fn Report.new(drawing: Drawing, list: ProductList?) -> Report {
  // A contradiction is reported with all of its places, and nothing else is reported as one.
  claim every region in drawing.regions {
    if has_contradiction(drawing.regions, region.membership) {
      any entry in result.contradictions {
        entry.heading == rule_heading(drawing, region.membership)
          and entry.details == typed_regions(drawing, region.membership).map(located)
      }
    }
  }

  claim every entry in result.contradictions {
    any region in drawing.regions {
      has_contradiction(drawing.regions, region.membership)
        and entry.heading == rule_heading(drawing, region.membership)
    }
  }

  // No instruction is given as a rule if it's disputed, or was typed for other traits.
  claim every entry in result.rules {
    any region in drawing.regions {
      not has_contradiction(drawing.regions, region.membership)
        and entry.heading == rule_heading(drawing, region.membership)
        and entry.details is [instruction]
        and region.instruction == instruction
    }
  }

  claim result.needs_attention()
    == ((any region in drawing.regions { has_contradiction(drawing.regions, region.membership) })
      or (list is some(given)
        and any product in given.products { has_no_place(product, drawing.regions) }))

  claim result.products == list.map(given => ProductSections(drawing, given))

  rules = policy.rules_of(drawing.regions)
  var report = Report { products: list.map(given => ProductSections(drawing, given)) }
  for membership, rule in rules {
    invariant every region in drawing.regions {
      if has_contradiction(drawing.regions, region.membership)
          and not _rest.has(region.membership) {
        any entry in report.contradictions {
          entry.heading == rule_heading(drawing, region.membership)
            and entry.details == typed_regions(drawing, region.membership).map(located)
        }
      }
    }

    heading = rule_heading(drawing, membership)
    match rule.verdict {
      :assigned(instruction) => report.rules.push(Entry { heading, details: [instruction] })
      :conflicted => {
        typed = rule.regions.filter(region => region.instruction is not none)
        report.contradictions.push(Entry { heading, details: typed.map(located) })
      }
      :uncovered => report.blanks.push(Entry { heading, details: rule.regions.map(located) })
    }
  }

  report
}

pub fn Report.needs_attention(self) -> Bool {
  not @contradictions.is_empty() or (@products is some(sections) and sections.totals.uncovered > 0)
}

fn rule_heading(drawing: Drawing, membership: Membership) -> Text {
  "If a product is {condition(drawing.trait_names, membership)}:"
}

fn located(region: Region) -> Text {
  if region.instruction is some(text) { return "\"{text}\" at {region.at.describe()}" }

  // The region around the boxes starts in the margin, where there's no line to point to.
  if region.at.row < 0 {
    "nothing is typed around the boxes"
  } else {
    "nothing is typed at {region.at.describe()}"
  }
}

spec fn lines_of(entries: [Entry]) -> [Text] { entries.flat_map(entry => entry.details) }

fn ProductSections.new(drawing: Drawing, list: ProductList) -> ProductSections {
  // The three sections have one line for each product, and no others.
  claim is_permutation(
    lines_of(result.assigned) + lines_of(result.conflicted) + lines_of(result.uncovered),
    list.products.map(label),
  )

  // Each section shows its own part of the audit.
  spec audit = Audit(drawing.regions, list.products)
  claim result.assigned == product_entries(drawing, audit.assigned)
    and result.conflicted == product_entries(drawing, audit.conflicted)
    and result.uncovered == product_entries(drawing, audit.uncovered)

  // The totals count the lines above them, and add up to the whole list.
  claim result.totals.assigned == lines_of(result.assigned).size
    and result.totals.conflicted == lines_of(result.conflicted).size
    and result.totals.uncovered == lines_of(result.uncovered).size
  claim result.totals.products == list.products.size
    and result.totals.assigned + result.totals.conflicted + result.totals.uncovered
      == list.products.size

  // The changes are all listed, and they're counted if the list has old instructions.
  spec changes = changed_outcomes(drawing, list)
  claim result.changed == change_entries(changes)
  claim match result.totals.changed {
    some(count) => list.has_old_instructions and count == changes.size
    none => not list.has_old_instructions
  }

  Audit { assigned, conflicted, uncovered } = Audit(drawing.regions, list.products)
  proof permutation_map(audit.products(), list.products, label)
  changed = changed_outcomes(drawing, list)
  ProductSections {
    assigned: product_entries(drawing, assigned),
    conflicted: product_entries(drawing, conflicted),
    uncovered: product_entries(drawing, uncovered),
    changed: change_entries(changed),
    unused_columns: list.unused_columns,
    totals: Totals {
      products: list.products.size,
      assigned: assigned.size,
      conflicted: conflicted.size,
      uncovered: uncovered.size,
      changed: if list.has_old_instructions { changed.size } else { none },
    },
  }
}

// Products with the same traits have the same outcome, so they share a heading.
fn product_entries(drawing: Drawing, outcomes: [Outcome]) -> List<Entry> {
  claim is_permutation(lines_of(result), outcomes.map(each => each.product).map(label))

  // A product is only listed under the explanation for one with exactly its traits.
  claim every entry in result {
    any first in outcomes {
      entry.heading == explain(drawing, first)
        and entry.details
          == outcomes
            .filter(each => has_same_traits(each.product, first.product))
            .map(each => label(each.product))
    }
  }

  groups = group_by_traits(outcomes)
  var entries = List<Entry>()
  for index, alike in groups {
    invariant lines_of(entries)
      == groups[..index].flat_map(group => group).map(each => label(each.product))

    entries.push(Entry {
      heading: explain(drawing, alike[0]),
      details: alike.map(each => label(each.product)),
    })
  }

  prove outcomes.map(each => each.product).map(label) == outcomes.map(each => label(each.product))
  entries
}

// Products with the same old and new instructions share a heading, whatever their traits.
fn change_entries(changed: [Outcome]) -> List<Entry> {
  claim every outcome in changed {
    any entry in result { entry.details.has(label(outcome.product)) }
  }

  claim every entry in result {
    any first in changed {
      entry.heading == describe_change(first)
        and entry.details == changed
          .filter(each => change_keys(each) == change_keys(first))
          .map(each => label(each.product))
    }
  }

  changed.group_by(change_keys).map((_, alike) => Entry {
    heading: describe_change(alike[0]),
    details: alike.map(each => label(each.product)),
  })
}

fn describe_change(outcome: Outcome) -> Text {
  "from {quoted(outcome.product.old_instruction)} to {quoted(outcome.verdict.instruction())}"
}

fn quoted(instruction: Str) -> Text {
  words = single_spaced(instruction)
  if words.is_empty() { "nothing" } else { "\"{words}\"" }
}

fn label(product: Product) -> Text { "{on_one_line(product.name)} (line {product.line})" }

pub fn Report.text(self) -> Text {
  var text = ""
  add_section(edit text, "Rules", @rules)
  add_section(edit text, "Contradictions", @contradictions)
  add_section(edit text, "Blank regions", @blanks)

  sections = @products else return text
  add_section(edit text, "Assigned products", sections.assigned)
  add_section(edit text, "Conflicted products", sections.conflicted)
  add_section(edit text, "Uncovered products", sections.uncovered)
  sections.add_ending(edit text)
  text
}

// The parts of the report that a list's handling columns can't show.
pub fn Report.summary(self) -> Text {
  var text = ""
  add_section(edit text, "Contradictions", @contradictions)
  if @products is some(sections) { sections.add_ending(edit text) }
  text
}

fn ProductSections.add_ending(self, edit text: Text) {
  add_section(edit text, "Changed products", @changed)
  ignored = @unused_columns.map(heading => Entry { heading: on_one_line(heading), details: [] })
  add_section(edit text, "Columns that were ignored, since no box has their name", ignored)
  start_paragraph(edit text, @totals.describe())
}

fn Totals.describe(self) -> Text {
  counts = [
    "{@assigned.with_commas()} assigned",
    "{@conflicted.with_commas()} conflicted",
    "{@uncovered.with_commas()} uncovered",
  ].join(", ")
  changes = @changed.map(count => " ({count.with_commas()} changed)") else ""
  "{@products.with_noun("product", "products")}: {counts}{changes}"
}

// A section with nothing in it is left out.
fn add_section(edit text: Text, title: Str, entries: [Entry]) {
  if not entries.is_empty() { start_paragraph(edit text, title) }
  for entry in entries {
    text.add("  {printf.replace_control_chars(entry.heading)}\n")
    for detail in entry.details { text.add("    {printf.replace_control_chars(detail)}\n") }
  }
}

fn start_paragraph(edit text: Text, line: Str) {
  if not text.is_empty() { text.add("\n") }
  text.add("{line}\n")
}
