// Types into the built program, PROGRAM, on a terminal of its own, and checks what it draws.
import csv
import exec
import io
import net
import settings
import tasks
import extra/tui

// Plays the program's output on `screen`, which is a terminal emulator, until that shows `text`.
fn wait_for(terminal: net.Conn, edit screen: tui.Pane, text: Str) {
  while not screen.frame(0).text().contains(text) {
    output = tasks.limit_waits(30s, () => terminal.next()) catch _ { none }
    _ = screen.push(output else panic("it didn't show {text}, but {screen.frame(0).text()}"))
  }
}

// Types each step's keys and waits for its text, and then quits.
fn play(steps: [(Str, Str)]) {
  program = settings.program("PROGRAM") else panic("PROGRAM isn't set")
  options = exec.Start {
    input: :terminal,
    output: :terminal,
    rows: 24,
    columns: 80,
    input_permit: exec.any_input(),
  }

  :started(child) = exec.start("{program} set", options) else panic("it didn't start")
  terminal = Exec.stream(child, :input) else panic("it has no terminal")
  var screen = tui.Pane.new(80, 24, 0)
  for (keys, expected) in steps {
    terminal.add(keys.bytes)
    wait_for(terminal, edit screen, expected)
  }

  terminal.add("q".bytes)

  // Read to the end, since it can't end while the terminal's buffer is full.
  while tasks.limit_waits(30s, () => terminal.next()) is not none {}
  if not exec.wait_for_end(child) is :exited(0) { panic("it didn't end cleanly") }
}

fn check_slices(row: Size, expected: Str) {
  found = csv.rows(io.read_text("set/slices.csv"), ',')[row].join(",")
  if not found.starts_with(expected) { panic("row {row} is {found}") }
}

fn a_new_set_is_saved_and_opened_again() {
  play([
    ("", "no stories"),
    ("aThe Tide\t101\raThe Mast\t200\r", "320 pp"),
    ("nLater\rhjL", "The Mast: volume 2, pages 7–206"),
    ("\taMoon\t1000\t0\t500\t500\r", "Moon cut at 1|2"),
    ("s", "Saved"),
  ])
  check_slices(2, "gap,,,,11.16,2,198,1131,203,-17667,20067,cuts Moon")
  if not io.read_text("set/contents.txt").contains("Volume 2: Later\n\nContents\n\nThe Mast .") {
    panic("the contents are wrong")
  }

  play([("", "Moon cut at 1|2")])
}

// 100,000 stories in 500 volumes, with 500 areas, and each number as large as it may be.
fn a_huge_set_is_rearranged() {
  stories = List.filled_by(200, i => `{"pages":1000000,"title":` + "\"Tale {i}\"}").join(",")
  volumes = List.filled(500, `{"title":"Tales","stories":[` + stories + "]}").join(",")
  area = `{"name":"Sky","left":0,"top":0,"width":1000000,"height":1000000}`
  settings_and_picture =
    `"binding":{"leaf_mm":10,"covers_mm":10000,"gap_mm":10000,"spine_height_mm":10000},`
      + `"picture":{"width":1000000,"height":1000000,"areas":[`
      + List.filled(500, Text(area)).join(",")
      + "]}"
  io.save("set/plan.json", `{"title":"Huge",` + "{settings_and_picture},\"volumes\":[{volumes}]}")

  play([("", "500 areas cut"), ("LLL", "Tale 0: volume 4"), ("s", "Saved")])
  check_slices(7, "spine,4,Tales,201000016,")

  // The q that ends each play would ask, and not quit, if the reports were marked as stale.
  play([("", "500 areas cut")])
  io.save("set/slices.csv", io.read_text("set/slices.csv").replace("201000016", "201000000"))
  play([("", "stale reports"), ("s", "Saved")])
}

fn main() {
  a_new_set_is_saved_and_opened_again()
  a_huge_set_is_rearranged()
}
