// The command: reads the files that it's given, and prints a report on them.
import cli
import io
import system
import ./drawings { Drawing }
import ./report { Report }

// Reads a drawing of overlapping boxes, and writes its rules in plain words.
//
// Name each box in its top edge, as in +-- Fragile --+, and type an instruction in each region.
// Exits with 1 if there's a contradiction, and 2 if a file is refused.
data Options {
  drawing: cli.File,  // a text file of boxes
}

Options is cli.Cli { drawing as "DRAWING" }

type Refusal { message: Text }

fn read_text(file: cli.File) -> Text {
  io.read_text(file.path()) catch e { fail Refusal { message: "{e.unquoted()}" } }
}

fn read_drawing(file: cli.File) -> Drawing {
  text = read_text(file)
  drawings.read(text) catch mistake {
    fail Refusal { message: "{file.path()}: {mistake.at.describe()}: {mistake.problem.message}" }
  }
}

fn make_report(options: Options) -> Report { Report(read_drawing(options.drawing)) }

fn main() -> u8 {
  options = cli.read<Options>("boxrules") catch e { return cli.report(e) }
  findings = make_report(options) catch refusal {
    return io.report(2, "boxrules: {system.unquoted_line(refusal.message)}")
  }

  io.with_stdout(add => add(findings.text)) catch e {
    return io.report(3, "boxrules: the output is incomplete: {e}")
  }

  if findings.needs_attention { 1 } else { 0 }
}
