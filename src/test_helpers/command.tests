// Helps a test to run the real main on a simulated machine.
import server/scenarios { CommandResult, write_file }
import ../main

// The scene can run commands on the drawing, which is in d.txt.
pub fn with_drawing(drawing: Str, scene: fn()) {
  scenarios.run(main.main, autostart: false, () => {
    write_file("d.txt", drawing)
    scene()
  })
}

// The list is in p.csv.
pub fn with_files(drawing: Str, list: Str, scene: fn()) {
  with_drawing(drawing, () => {
    write_file("p.csv", list)
    scene()
  })
}

pub fn refused(message: Str) -> CommandResult {
  CommandResult { exit_code: 2, stderr: "boxrules: {message}\n" }
}

// A drawing of one box, to which a test can add lines.
pub const fragile_box = "+-- Fragile --+\n| Wrap        |\n+-------------+\n"
