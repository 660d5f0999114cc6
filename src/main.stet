// The command: reads the files that it's given, and prints a report on them.
import cli
import io
import system
import ./drawings { Drawing }
import ./products { ProductList }
import ./report { Report }

// Reads a drawing of overlapping boxes, writes its rules in plain words, and applies them to
// products.
//
// Name each box in its top edge, as in +-- Fragile --+, and type an instruction in each region.
// Exits with 1 if there's a contradiction or an uncovered product, and 2 if a file is refused.
data Options {
  drawing: cli.File,    // a text file of boxes
  products: cli.File?,  // a CSV file with a yes-or-no column for each box, or a traits column
}

Options is cli.Cli { drawing as "DRAWING", products as "PRODUCTS" }

type Refusal { message: Text }

fn read_text(file: cli.File) -> Text {
  bytes = io.read(file.path()) catch e { fail Refusal { message: "{e.unquoted()}" } }
  if bytes.find_invalid_utf8() is some(at) {
    line = bytes[..at].count(byte => byte == '\n') + 1
    fail Refusal { message: "{file.path()}: line {line}: this isn't UTF-8 text" }
  }

  bytes.into_text() else panic("no byte was invalid")
}

fn read_drawing(file: cli.File) -> Drawing {
  text = read_text(file)
  drawings.read(text) catch mistake {
    fail Refusal { message: "{file.path()}: {mistake.at.describe()}: {mistake.problem.message}" }
  }
}

fn read_products(file: cli.File, drawing: Drawing) -> ProductList {
  text = read_text(file)
  products.read(text, drawing.trait_names) catch mistake {
    fail Refusal { message: "{file.path()}: line {mistake.line}: {mistake.message}" }
  }
}

fn make_report(options: Options) -> Report {
  // If a list is given, the report is about it.
  claim if succeeds {
    any read_drawing returned drawn {
      if options.products is not none {
        any read_products returned list { result == Report(drawn, list) }
      } else {
        result == Report(drawn, none)
      }
    }
  }

  drawing = read_drawing(options.drawing)
  Report(drawing, options.products.map(file => read_products(file, drawing)))
}

fn main() -> u8 {
  // It never says that all is well without a report, unless cli answers, as it does for --help.
  claim result != 0 or make_report returned _ or cli.report called

  // Unless output was lost, the report is printed, and the exit code says if it needs attention.
  claim every make_report(_) returned made {
    result == 3 or result == if made.needs_attention() { 1 } else { 0 }
  }

  claim every make_report(_) returned made { result == 3 or io.printed() == made.text().bytes }

  options = cli.read<Options>("boxrules") catch e { return cli.report(e) }
  findings = make_report(options) catch refusal {
    return io.report(2, "boxrules: {system.unquoted_line(refusal.message)}")
  }

  io.with_stdout(add => add(findings.text())) catch e {
    return io.report(3, "boxrules: the output is incomplete: {e}")
  }

  if findings.needs_attention() { 1 } else { 0 }
}
