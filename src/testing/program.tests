// Runs the real main on a simulated machine, in a folder called set, and reads its screen of 80 by
// 24. A test that uses these says `with scenarios`.
import csv
import extra/tui
import server/scenarios { HostProcess, read_file, write_file }
import ../layout { Layout }
import ../main
import ../plan { Plan }
import ../reports
import ./sample_set { sample_picture, sample_plan }

// Plays the scene with a copy of the sample in the folder.
pub fn in_sample(scene: fn()) {
  scenarios.run(main.main, autostart: false, () => {
    write_file("set/plan.json", sample_plan)
    write_file("set/picture.ppm", sample_picture)
    scene()
  })
}

pub fn start() -> HostProcess { scenarios.start_command("set", has_terminal: true) }

// Returns what the screen shows after these keys.
pub fn press(program: HostProcess, keys: Str) -> Text {
  program.type_text(keys)
  scenarios.wait(1s)
  var pane = tui.Pane.new(80, 24, 0)
  _ = pane.push(program.terminal_output().bytes)
  pane.frame(0).text()
}

// Types the keys, and returns the exit code, or none if the program is still running.
pub fn exit_after(program: HostProcess, keys: Str) -> Int? {
  program.type_text(keys)
  program.wait_for_exit(1s)
}

pub fn heading(screen: Str) -> Str { screen.cut('\n').0 }

// Returns the text with one space between its words, wherever its lines broke.
pub fn unwrapped(screen: Str) -> Text { screen.words().list().join(" ") }

// Returns the lines of the proposal on the screen, with a semicolon between each.
pub fn proposed(screen: Str) -> Text {
  inside = screen.cut_text("╭").1 else return "no proposal"
  rows = inside.cut_text("Enter apply").0.lines()
  lines = rows[1..rows.size - 1].map(row => row.char_list()[10..70].map(char => "{char}").join(""))
  lines.map(line => line.trim()).join("; ")
}

pub fn text_of(path: Str) -> Text { read_file(path) else panic("there's no {path}") }

// Presses s, and reads the plan back.
pub fn saved_plan(program: HostProcess) -> Plan {
  expect press(program, "s").contains("Saved")
  Plan.from_json(text_of("set/plan.json"))
}

// Returns the last column of slices.csv, for each spine and gap.
pub fn saved_problems() -> List<Text> {
  csv.rows(text_of("set/slices.csv"), ',')[1..].map(row => row[11])
}

// Each report's name, and what saving this plan would write there.
pub fn reports_of(plan: Plan) -> List<(Text, Text)> {
  layout = Layout.of(plan)
  [("contents.txt", reports.contents(plan, layout)), ("slices.csv", reports.slices(plan, layout))]
}
