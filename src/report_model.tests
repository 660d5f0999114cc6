// Runs the command on generated drawings and lists, and compares all that it prints, and its exit
// code, with a slow model's.
import server/scenarios { CommandResult, run_command }
import ./test_helpers/sketches { Drawn, DrawnRegion, Name, Sketch, name_set }
import ./test_helpers/command { with_files }

// A product has the traits of one of the regions, and perhaps one more, which may have no box.
type Pick { name: Item, region: u8, extra: Name? }
type Item = mug | sofa

fn Pick.traits(self, drawn: Drawn) -> List<Text> {
  var traits = drawn.regions[@region % drawn.regions.size].names
  if @extra is some(name) { traits.push(name.text) }
  traits
}

data Listed { label: Text, traits: List<Text> }

type Kind = assigned | conflicted | uncovered

fn regions_with(drawn: Drawn, traits: [Text]) -> List<DrawnRegion> {
  drawn.regions.filter(region => region.names == name_set(traits))
}

fn instructions_for(drawn: Drawn, traits: [Text]) -> List<Text> {
  regions_with(drawn, traits).filter_map(region => region.instruction)
}

fn kind_of(drawn: Drawn, traits: [Text]) -> Kind {
  match name_set(instructions_for(drawn, traits)).size {
    0 => :uncovered
    1 => :assigned
    else => :conflicted
  }
}

fn is_among(name: Str, names: [Text]) -> Bool { names.any(each => each.equals_no_case_ascii(name)) }

fn undrawn(drawn: Drawn, traits: [Text]) -> List<Text> {
  traits.filter(name => not is_among(name, drawn.trait_names))
}

// No name in a sketch has a comma.
fn in_words(names: [Text], conjunction: Str) -> Text {
  all = names.join(", ")
  (others, some(last)) = all.cut_last(',') else return all
  "{others} {conjunction}{last}"
}

fn condition(drawn: Drawn, traits: [Text]) -> Text {
  inside = drawn.trait_names.filter(name => is_among(name, traits)) + undrawn(drawn, traits)
  outside = drawn.trait_names.filter(name => not is_among(name, traits))
  var parts = List<Text>()
  if inside.size > 0 { parts.push(in_words(inside, "and")) }
  if outside.size == 1 { parts.push("not {outside[0]}") }
  if outside.size > 1 { parts.push("neither {in_words(outside, "nor")}") }
  parts.join(", but ")
}

fn place(region: DrawnRegion) -> Text {
  (row, column) = region.at
  if row < 0 { "around the boxes" } else { "at line {row + 1}, column {column + 1}" }
}

fn rule_lines(drawn: Drawn, kind: Kind) -> Text {
  var text = ""
  for traits in Set.of(drawn.regions.map(region => region.names)) {
    if kind_of(drawn, traits) != kind { continue }
    text.add("  If a product is {condition(drawn, traits)}:\n")
    if kind is :assigned { text.add("    {instructions_for(drawn, traits)[0]}\n") }
    for region in regions_with(drawn, traits) {
      if kind is :uncovered { text.add("    nothing is typed {place(region)}\n") }
      if kind is :conflicted and region.instruction is some(typed) {
        text.add("    \"{typed}\" {place(region)}\n")
      }
    }
  }

  text
}

fn reason(drawn: Drawn, traits: [Text]) -> Text {
  if undrawn(drawn, traits) is [name] { return "no box is named {name}" }
  if regions_with(drawn, traits).is_empty() { return "the drawing has no such region" }
  match kind_of(drawn, traits) {
    :assigned => instructions_for(drawn, traits)[0]
    :conflicted => "its regions contradict each other"
    :uncovered => "its region is blank"
  }
}

fn product_lines(drawn: Drawn, products: [Listed], kind: Kind) -> Text {
  var by_heading = Map<Text, Text>()
  for Listed { label, traits } in products {
    if kind_of(drawn, traits) != kind { continue }
    heading = "  {condition(drawn, traits)}: {reason(drawn, traits)}\n"
    by_heading.get_or_insert(heading, heading).add("    {label}\n")
  }

  by_heading.values().join("")
}

fn section(title: Str, lines: Str) -> Text {
  if lines.is_empty() { "" } else { "{title}\n{lines}" }
}

fn expected_run(drawn: Drawn, list: [Listed]?) -> CommandResult {
  var sections: List<Text> = [
    section("Rules", rule_lines(drawn, :assigned)),
    section("Contradictions", rule_lines(drawn, :conflicted)),
    section("Blank regions", rule_lines(drawn, :uncovered)),
  ]
  var is_well = drawn.regions.all(region => kind_of(drawn, region.names) != :conflicted)
  if list is some(products) {
    counts = Kind.all.map(kind => products.count(each => kind_of(drawn, each.traits) == kind))
    total = if products.size == 1 { "1 product" } else { "{products.size} products" }
    sections += [
      section("Assigned products", product_lines(drawn, products, :assigned)),
      section("Conflicted products", product_lines(drawn, products, :conflicted)),
      section("Uncovered products", product_lines(drawn, products, :uncovered)),
      "{total}: {counts[0]} assigned, {counts[1]} conflicted, {counts[2]} uncovered\n",
    ]
    if counts[2] > 0 { is_well = false }
  }

  stdout = sections.filter(each => not each.is_empty()).join("\n")
  CommandResult { exit_code: if is_well { 0 } else { 1 }, stdout }
}

test "the report and the exit code are those of a model" (sketch: Sketch, picks: List<Pick>)
    with scenarios {
  drawn = sketch.without_wide_gaps().draw(:roomy)
  var list = "name,traits\n", products = List<Listed>()
  for index, pick in picks {
    traits = pick.traits(drawn)
    list.add("{pick.name.name},{traits.join("; ")}\n")
    products.push(Listed { label: "{pick.name.name} (line {index + 2})", traits })
  }

  with_files(drawn.text, list, () => {
    alone = run_command("d.txt")
    if drawn.has_false_side and alone.exit_code == 2 { return }
    expect alone == expected_run(drawn, none)
    expect run_command("d.txt p.csv") == expected_run(drawn, products)
  })
}

// No name or instruction in a sketch has a tab or a quote.
fn handling_cells(drawn: Drawn, traits: [Text]) -> Text {
  match kind_of(drawn, traits) {
    :assigned => "assigned\t{reason(drawn, traits)}\t"
    other => "{other.name}\t\t{condition(drawn, traits)}: {reason(drawn, traits)}"
  }
}

test "--csv gives the model's verdicts and exit code, whatever the old instructions" (
  sketch: Sketch,
  picks: List<(Pick, u8)>,
) with scenarios {
  drawn = sketch.without_wide_gaps().draw(:roomy)
  header = "name\ttraits\thandling status\thandling instruction\thandling reason\n"
  var list: Text = header, stdout: Text = header, products = List<Listed>()
  for (pick, old_region) in picks {
    traits = pick.traits(drawn)
    start = "{pick.name.name}\t{traits.join("; ")}"
    list.add(
      "{start}\t{handling_cells(drawn, drawn.regions[old_region % drawn.regions.size].names)}\n"
    )
    stdout.add("{start}\t{handling_cells(drawn, traits)}\n")
    products.push(Listed { label: pick.name.name, traits })
  }

  with_files(drawn.text, list, () => {
    if drawn.has_false_side and run_command("d.txt").exit_code == 2 { return }
    run = run_command("--csv d.txt p.csv")
    expect run.stdout == stdout and run.exit_code == expected_run(drawn, products).exit_code
  })
}
