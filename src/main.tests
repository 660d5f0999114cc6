// These tests run the real main on a simulated machine.
import server/scenarios { CommandResult, run_command, start_command, write_file }

const handling: [u8] = embed "../examples/handling.txt"
const contradiction: [u8] = embed "../examples/contradiction.txt"

fn with_examples(scene: fn()) {
  scenarios.run(main, autostart: false, () => {
    write_file("handling.txt", handling)
    write_file("contradiction.txt", contradiction)
    scene()
  })
}

fn refused(message: Str) -> CommandResult {
  CommandResult { exit_code: 2, stderr: "boxrules: {message}\n" }
}

const handling_rules = """
  Rules
    If a product is Fragile, but neither Imported nor Oversized:
      Bubble wrap
    If a product is Fragile and Imported, but not Oversized:
      Wrap and inspect
    If a product is Imported, but neither Fragile nor Oversized:
      Check customs papers
    If a product is Imported and Oversized, but not Fragile:
      Use bonded freight
    If a product is Oversized, but neither Fragile nor Imported:
      Two-person lift
    If a product is neither Fragile, Imported nor Oversized:
      Ship as usual

  """

const contradiction_rules = """
  Rules
    If a product is Imported, but neither Fragile nor Oversized:
      Check papers
    If a product is Imported and Fragile, but not Oversized:
      Inspect

  Contradictions
    If a product is Fragile, but neither Imported nor Oversized:
      "Bubble wrap" at line 4, column 4
      "Double box" at line 4, column 35

  Blank regions
    If a product is Oversized, but neither Imported nor Fragile:
      nothing is typed at line 4, column 52
    If a product is neither Imported, Fragile nor Oversized:
      nothing is typed around the boxes

  """

test "a drawing's rules are written in plain words" with scenarios {
  with_examples(() => {
    expect run_command("handling.txt") == CommandResult { stdout: handling_rules }
  })
}

test "a contradiction is reported with both of its places" with scenarios {
  with_examples(() => {
    expect run_command("contradiction.txt")
      == CommandResult { exit_code: 1, stdout: contradiction_rules }
  })
}

test "a drawing that can't be read is refused" with scenarios {
  with_examples(() => {
    expect run_command("bad.txt") == refused("bad.txt: no such file or folder")
    write_file("bad.txt", "+- A -+\n|      |\n+-----+\n")
    expect run_command("bad.txt")
      == refused("bad.txt: line 2, column 7: the side of a box breaks off; expected | here")
    expect run_command("--help").stdout.contains("usage")
  })
}

test "a reader that goes away ends the tool with 141" with scenarios {
  with_examples(() => {
    process = start_command("handling.txt")
    process.close_output()
    expect process.wait_for_exit(1m) == 141
  })
}
