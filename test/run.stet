// Types into the built program, PROGRAM, on a terminal of its own, and checks what it draws.
import csv
import exec
import io
import tasks
import extra/tui
import ./driving { start, wait_for }
import ../src/testing/keystrokes { end, escape, set_size }

// Types each step's keys and waits for its text, and then quits. After f, that may take no more
// than the ten seconds that a search has, and a proposal is left on the screen before it's
// answered.
fn play(steps: [(Str, Str)]) {
  child = start("set")
  terminal = Exec.stream(child, :input) else panic("it has no terminal")
  var screen = tui.Pane.new(80, 24, 0)
  for (keys, expected) in steps {
    started = Clock.monotonic()
    terminal.add(keys.bytes)
    wait_for(terminal, edit screen, expected)
    taken = Clock.monotonic() - started
    if keys == "f" and taken > 10s { panic("the search took {taken}") }
    if screen.frame(0).text().contains("Enter apply") { _ = tasks.sleep(500ms) }
  }

  terminal.add("q".bytes)

  // Read to the end, since it can't end while the terminal's buffer is full.
  while tasks.limit_waits(30s, () => terminal.next()) is not none {}
  if not exec.wait_for_end(child) is :exited(0) { panic("it didn't end cleanly") }
}

fn check_slices(row: Size, expected: Str) {
  found = csv.rows(io.read_text("set/slices.csv"), ',')[row].join(",")
  if not found.starts_with(expected) { panic("row {row} is {found}") }
}

fn a_new_set_is_saved_and_opened_again() {
  play([
    ("", "no stories"),
    ("aThe Tide\t101\raThe Mast\t200\r", "320 pp"),
    ("nLater\rhjL", "The Mast: volume 2, pages 7–206"),
    ("\taMoon\t1000\t0\t500\t500\r", "Moon cut at 1|2"),
    ("s", "Saved"),
  ])
  check_slices(2, "gap,,,,11.16,2,198,1131,203,-17667,20067,cuts Moon")
  if not io.read_text("set/contents.txt").contains("Volume 2: Later\n\nContents\n\nThe Mast .") {
    panic("the contents are wrong")
  }

  play([("", "Moon cut at 1|2")])
}

// 100,000 stories in 500 volumes, with 500 areas, and each number as large as it may be.
fn a_huge_set_is_rearranged() {
  stories = List.filled_by(200, i => `{"pages":1000000,"title":` + "\"Tale {i}\"}").join(",")
  volumes = List.filled(500, `{"title":"Tales","stories":[` + stories + "]}").join(",")
  area = `{"name":"Sky","left":0,"top":0,"width":1000000,"height":1000000}`
  settings_and_picture =
    `"binding":{"leaf_mm":10,"covers_mm":10000,"gap_mm":10000,"spine_height_mm":10000},`
      + `"picture":{"width":1000000,"height":1000000,"areas":[`
      + List.filled(500, Text(area)).join(",")
      + "]}"
  io.save("set/plan.json", `{"title":"Huge",` + "{settings_and_picture},\"volumes\":[{volumes}]}")

  play([("", "500 areas cut"), ("f", "none "), ("LLL", "Tale 0: volume 4"), ("s", "Saved")])
  check_slices(7, "spine,4,Tales,201000016,")

  // The q that ends each play would ask, and not quit, if the reports were marked as stale.
  play([("", "500 areas cut")])
  io.save("set/slices.csv", io.read_text("set/slices.csv").replace("201000016", "201000000"))
  play([("", "stale reports"), ("s", "Saved")])

  play([
    ("", "500 areas cut"),
    (set_size(1, 1) + "\t", "Sky: 0–1 px"),
    (set_size(1_000_000, 1_000_000), "areas were scaled"),
    ("j", "Sky: 0–1000000 px"),
  ])
}

// Starts the folder afresh. `pages` gives the length of each story along the shelf, from 1.
fn save_books(books: Int, stories_in_each: Int, options: Str, pages: fn(Int) -> Int) {
  volumes = List.filled_by(books, book => {
    stories = List.filled_by(stories_in_each, row => {
      number = book * stories_in_each + row + 1
      "\{\"title\":\"Tale {number}\",\"pages\":{pages(number)}}"
    })

    "\{\"title\":\"Book {book + 1}\",\"stories\":[{stories.join(",")}]}"
  })

  io.remove("set/contents.txt")
  io.remove("set/slices.csv")
  io.save("set/plan.json", `{"title":"Books",` + "{options},\"volumes\":[{volumes.join(",")}]}")
}

fn an_ordinary_set_is_solved() {
  areas = [450, 1050, 2250, 2850, 4050, 5250].map(left => {
    `{"name":"Area","top":1000,"width":300,"height":300,"left":` + "{left}}"
  })

  save_books(
    10,
    12,
    `"binding":{"fewest_pages":320,"most_pages":800},`
      + `"picture":{"width":6000,"height":3600,"areas":[`
      + "{areas.join(",")}]}",
    number => 10 + 37 * number % 71,
  )
  play([("", "6 areas cut"), ("f", "Move 4 stories"), ("\r", "✓ no problems"), ("s", "Saved")])
}

// One of 100,000 stories is 20 pages longer than the others, and no book has room for that.
// Together the books do, so only trying every arrangement would show that none exists.
fn a_search_that_cannot_finish_stops() {
  limits = `"binding":{"section_pages":2,"fewest_pages":8014,"most_pages":8024}`
  save_books(500, 200, limits, number => if number == 1 { 60 } else { 40 })
  play([
    ("", "too thick"),
    ("f", "Searching"),
    (escape, "none found in time"),
    ("j", "Tale 2: volume 1"),
    ("f", "none found in time"),
  ])
}

// 100,000 stories in 500 volumes, each with an area on its spine, and the largest margin.
fn a_huge_set_is_near_its_folds() {
  areas = List.filled_by(500, book => {
    `{"name":"Dot","top":999999,"width":1,"height":1,"left":` + "{2000 * book + 500}}"
  })

  save_books(
    500,
    200,
    `"fold_margin_mm":10000,"picture":{"width":1000000,"height":1000000,"areas":[`
      + "{areas.join(",")}]}",
    _ => 40,
  )
  play([("", "500 areas near a fold"), ("f", "none exists"), ("s", "Saved")])
  check_slices(1, "spine,1,Book 1,8016,0,445.88,198,0,1991,999116,884,Dot is 111.9 mm from fold")
}

// Two thousand stories take long enough to lay out that a key can come just before the proposal.
fn an_early_enter_leaves_the_proposal_open() {
  story = `{"title":"S","pages":40}`
  stories = List.filled(40, Text(story)).join(",")
  extra = story.replace("40", "60")
  volumes = ["{stories},{extra},{extra}"] + List.filled(49, stories)
  io.make_folders("early")
  io.save(
    "early/plan.json",
    `{"title":"Set","binding":{"most_pages":1700},"picture":{"width":3000,"height":9000},`
      + `"volumes":[`
      + volumes.map(list => `{"title":"V","stories":[` + list + "]}").join(",")
      + "]}",
  )

  for delay in 0..=20 by 2 {
    child = start("early")
    terminal = Exec.stream(child, :input) else panic("it has no terminal")
    var screen = tui.Pane.new(80, 24, 0)
    wait_for(terminal, edit screen, "1 book too thick")

    started = Clock.monotonic()
    terminal.add("f".bytes)
    wait_for(terminal, edit screen, "Searching")
    _ = tasks.sleep(Duration.from_ms(delay))
    terminal.add("\r".bytes)

    // On a busy machine, that Enter may have come late enough to count.
    if Clock.monotonic() - started >= 200ms { continue }

    wait_for(terminal, edit screen, "Enter apply")
    _ = tasks.sleep(500ms)
    terminal.add(end.bytes)
    wait_for(terminal, edit screen, "Volume 50: ")
    if screen.frame(0).text().contains("unsaved") { panic("the plan has changed") }
    terminal.add("\r".bytes)
    wait_for(terminal, edit screen, "✓ no problems")
    _ = take child
  }
}

fn main() {
  a_new_set_is_saved_and_opened_again()
  a_huge_set_is_rearranged()
  an_ordinary_set_is_solved()
  a_search_that_cannot_finish_stops()
  a_huge_set_is_near_its_folds()
  an_early_enter_leaves_the_proposal_open()
}
