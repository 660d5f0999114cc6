// Writes what was found, as sections with blank lines between them.
import printf
import ./audit { Audit, Outcome }
import ./drawings { Drawing, Region }
import ./policy
import ./products { ProductList }
import ./wording { condition, listed }

pub type Report { pub readonly text: Text = "", pub readonly needs_attention: Bool = false }

pub fn Report.new(drawing: Drawing) -> Report {
  var rules = List<Text>(), contradictions = List<Text>(), blanks = List<Text>()
  for membership, rule in policy.rules_of(drawing.regions) {
    heading = "If a product is {condition(drawing.trait_names, membership)}:"
    match rule.verdict {
      :assigned(instruction) => rules += under(heading, [instruction])
      :conflicted => {
        typed = rule.regions.filter(region => region.instruction is not none)
        contradictions += under(heading, typed.map(located))
      }
      :uncovered => blanks += under(heading, rule.regions.map(located))
    }
  }

  var report = Report { needs_attention: not contradictions.is_empty() }
  report.add_section("Rules", rules)
  report.add_section("Contradictions", contradictions)
  report.add_section("Blank regions", blanks)
  report
}

fn located(region: Region) -> Text {
  if region.instruction is some(text) { return "\"{text}\" at {region.at.describe()}" }

  // The region around the boxes starts in the margin, where there's no line to point to.
  if region.at.row < 0 {
    "nothing is typed around the boxes"
  } else {
    "nothing is typed at {region.at.describe()}"
  }
}

pub fn Report.add_products(edit self, drawing: Drawing, list: ProductList) {
  Audit { assigned, conflicted, uncovered } = Audit(drawing.regions, list.products)
  @add_section("Assigned products", product_lines(drawing, assigned))
  @add_section("Conflicted products", product_lines(drawing, conflicted))
  @add_section("Uncovered products", product_lines(drawing, uncovered))
  @add_section("Columns that were ignored, since no box has their name", list.unused_columns)

  counts = [
    "{assigned.size.with_commas()} assigned",
    "{conflicted.size.with_commas()} conflicted",
    "{uncovered.size.with_commas()} uncovered",
  ].join(", ")
  @add_paragraph(["{list.products.size.with_noun("product", "products")}: {counts}"])
  if assigned.size < list.products.size { @needs_attention = true }
}

// Products with the same traits have the same outcome, so they share a heading.
fn product_lines(drawing: Drawing, outcomes: [Outcome]) -> List<Text> {
  var lines = List<Text>()
  for _, alike in outcomes.group_by(
    each => (each.product.membership, each.product.undrawn_traits)
  ) {
    names = alike.map(each => "{each.product.name} (line {each.product.line})")
    lines += under(explain(drawing, alike[0]), names)
  }

  lines
}

fn explain(drawing: Drawing, outcome: Outcome) -> Text {
  membership = outcome.product.membership
  undrawn = outcome.product.undrawn_traits
  reason: Text = match outcome.verdict {
    :assigned(instruction) => instruction
    :conflicted => "its regions contradict each other"
    :uncovered if not undrawn.is_empty() => "no box is named {listed(undrawn, "or")}"
    :uncovered if drawing.regions.any(each => each.membership == membership) =>
      "its region is blank"
    :uncovered => "the drawing has no such region"
  }

  "{condition(drawing.trait_names + undrawn, membership + undrawn.map(_ => true))}: {reason}"
}

fn under(heading: Text, lines: [Text]) -> List<Text> { [heading] + lines.map(line => "  {line}") }

// A section with nothing in it is left out.
fn Report.add_section(edit self, title: Text, lines: [Text]) {
  if not lines.is_empty() { @add_paragraph(under(title, lines)) }
}

fn Report.add_paragraph(edit self, lines: [Text]) {
  if not @text.is_empty() { @text.add("\n") }
  for line in lines { @text.add("{printf.replace_control_chars(line)}\n") }
}
