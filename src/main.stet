// The command: reads the files that it's given, and prints a report on them or the filled list.
import cli
import io
import system
import ./drawings { Drawing }
import ./handling { is_handling_heading }
import ./products { ProductList }
import ./report { Report }
import ./tags { ignore_tags, lacks_only_named }
import ./write_back { handlings_of }

// Reads a drawing of overlapping boxes, writes its rules in plain words, and applies them to
// products.
//
// Name each box in its top edge, as in +-- Fragile --+, and type an instruction in each region.
// Separate TAGS with ; , or |, as in --ignore "Sale; New in". A box's name is never ignored.
// Exits with 1 if there's a contradiction or an uncovered product, and 2 if a file is refused.
data Options {
  csv: Bool,  // print the list with its handling filled in, and a summary on standard error
  ignore: List<Text>,  // pass over these tags in the traits column
  drawing: cli.File,  // a text file of boxes
  products: cli.File?,  // a CSV file with a yes-or-no column for each box, or a traits column
} where not csv or products is not none, "--csv needs a list of products"

Options is cli.Cli {
  ignore as "--ignore TAGS", drawing as "DRAWING", products as "PRODUCTS"
}

type Refusal { message: Text }

fn read_text(file: cli.File) -> Text {
  bytes = io.read(file.path()) catch e { fail Refusal { message: "{e.unquoted()}" } }
  if bytes.find_invalid_utf8() is some(at) {
    line = bytes[..at].count(byte => byte == '\n') + 1
    fail Refusal { message: "{file.path()}: line {line}: this isn't UTF-8 text" }
  }

  bytes.into_text() else panic("no byte was invalid")
}

fn read_drawing(file: cli.File) -> Drawing {
  text = read_text(file)
  drawings.read(text) catch mistake {
    fail Refusal { message: "{file.path()}: {mistake.at.describe()}: {mistake.problem.message}" }
  }
}

// A box's column can't be filled in, and a second column with its name couldn't be read back.
fn check_no_handling_box(file: cli.File, drawing: Drawing) {
  name = drawing.trait_names.first_where(is_handling_heading) else return
  fail Refusal {
    message: "{file.path()}: --csv writes a column named {name}, so give that box another name",
  }
}

fn read_products(file: cli.File, drawing: Drawing, options: Options) -> ProductList {
  // The list is as it was read, with its cells for --csv, but for the tags that --ignore names.
  claim if succeeds {
    any products.read returned typed {
      lacks_only_named(result.products, typed.products, options.ignore)
        and result == ProductList { ..typed, products: result.products }
    }
  }

  text = read_text(file)
  var list = products.read(text, drawing.trait_names, keeps_sheet: options.csv) catch mistake {
    fail Refusal { message: "{file.path()}: line {mistake.line}: {mistake.message}" }
  }

  ignore_tags(edit list.products, options.ignore)
  list
}

// `filled_list` is what --csv prints in place of the report.
data Findings { report: Report, filled_list: Text? }

fn Findings.text(self) -> Text { @filled_list else @report.text() }

fn fill_in(list: ProductList, drawing: Drawing) -> Text? {
  list.sheet.map(sheet => sheet.filled(handlings_of(drawing, list.products)).text())
}

fn make_report(options: Options) -> Findings {
  // If a list is given, the report is about it.
  claim if succeeds {
    any read_drawing returned drawn {
      if options.products is not none {
        any read_products returned list {
          result.report == Report(drawn, list) and result.filled_list == fill_in(list, drawn)
        }
      } else {
        result.report == Report(drawn, none) and result.filled_list is none
      }
    }
  }

  // A list is printed just when --csv asks for it.
  claim if succeeds { (result.filled_list is not none) == options.csv }

  drawing = read_drawing(options.drawing)
  if options.csv { check_no_handling_box(options.drawing, drawing) }
  list = options.products.map(file => read_products(file, drawing, options))
  Findings {
    report: Report(drawing, list),
    filled_list: if list is some(given) { fill_in(given, drawing) } else { none },
  }
}

fn main() -> u8 {
  // It never says that all is well without a report, unless cli answers, as it does for --help.
  claim result != 0 or make_report returned _ or cli.report called

  // Unless output was lost, the report or the list is printed, and the exit code says if the
  // report needs attention.
  claim every make_report(_) returned made {
    result == 3 or result == if made.report.needs_attention() { 1 } else { 0 }
  }

  claim every make_report(_) returned made { result == 3 or io.printed() == made.text().bytes }

  options = cli.read<Options>("boxrules") catch e { return cli.report(e) }
  findings = make_report(options) catch refusal {
    return io.report(2, "boxrules: {system.unquoted_line(refusal.message)}")
  }

  io.with_stdout(add => add(findings.text())) catch e {
    return io.report(3, "boxrules: the output is incomplete: {e}")
  }

  if options.csv { io.print_error(findings.report.summary().trim_suffix("\n")) }
  if findings.report.needs_attention() { 1 } else { 0 }
}
