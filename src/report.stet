// Writes what was found, as sections with blank lines between them.
import printf
import ./drawings { Drawing, Region }
import ./policy
import ./wording { condition }

pub type Report { pub readonly text: Text = "", pub readonly needs_attention: Bool = false }

pub fn Report.new(drawing: Drawing) -> Report {
  var rules = List<Text>(), contradictions = List<Text>(), blanks = List<Text>()
  for membership, rule in policy.rules_of(drawing.regions) {
    heading = "If a product is {condition(drawing.trait_names, membership)}:"
    match rule.verdict {
      :assigned(instruction) => rules += under(heading, [instruction])
      :conflicted => {
        typed = rule.regions.filter(region => region.instruction is not none)
        contradictions += under(heading, typed.map(located))
      }
      :uncovered => blanks += under(heading, rule.regions.map(located))
    }
  }

  var report = Report { needs_attention: not contradictions.is_empty() }
  report.add_section("Rules", rules)
  report.add_section("Contradictions", contradictions)
  report.add_section("Blank regions", blanks)
  report
}

fn located(region: Region) -> Text {
  if region.instruction is some(text) { return "\"{text}\" at {region.at.describe()}" }

  // The region around the boxes starts in the margin, where there's no line to point to.
  if region.at.row < 0 {
    "nothing is typed around the boxes"
  } else {
    "nothing is typed at {region.at.describe()}"
  }
}

fn under(heading: Text, lines: [Text]) -> List<Text> { [heading] + lines.map(line => "  {line}") }

// A section with nothing in it is left out.
fn Report.add_section(edit self, title: Text, lines: [Text]) {
  if not lines.is_empty() { @add_paragraph(under(title, lines)) }
}

fn Report.add_paragraph(edit self, lines: [Text]) {
  if not @text.is_empty() { @text.add("\n") }
  for line in lines { @text.add("{printf.replace_control_chars(line)}\n") }
}
