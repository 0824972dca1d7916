// A Session runs the view with no terminal.
import server/scenarios { write_file }
import ./plan { Area, Plan, Story, Volume }
import ./testing/keystrokes {
  ctrl_o, ctrl_u, down, end, escape, home, right, set_height, set_option, shift_right, tabs_between,
  up,
}
import ./testing/machine
import ./testing/program { exit_after, in_sample, press, start, text_of }
import ./testing/samples {
  Sketch, every_kind_of_cut, one_heap, sea_stories, ten_books, three_volumes,
}
import ./testing/screen { Screen, after_typing, blank_artwork, order_after, row_of, selected }

test "each volume has a lane" {
  text = after_typing("").text()
  expect ["1 Early", "2 Middle", "3 Late", "Ash", "Elm"].all(word => text.contains(word))
}

test "a lane shows its book's pages, thickness and slice" {
  lines = after_typing("").text().lines().map(line => line.words().list().join(" "))
  expect lines.has("│96 pp 10 mm │208 pp 15.6 mm │96 pp 10 mm")
  expect lines.has("│8 spare │2 spare │0 spare")
  expect lines.has("│0–1000 px │1220–2780 px │3000–4000 px")
}

test "arrows and letters select the nearest story" {
  expect selected(after_typing(up)) == "1✓ Ash 31"
  expect selected(after_typing(down + down)) == "1✓ Birch 50"
  expect selected(after_typing(down + right)) == "2✓ Cedar 200"
  expect selected(after_typing("llllj")) == "3✓ Elm 80"
}

test "a story moves between lanes and within one" {
  expect order_after(shift_right) == "B|AC|DE"
  expect order_after("jL") == "A|CB|DE"
  expect order_after("JLLJ") == "B|C|DEA"
  expect order_after("lLK") == "AB||CDE"
  expect order_after("HKlljLJ") == "AB|C|DE"
  expect order_after("lLhL") == "AB||CDE"
}

test "moving a story recalculates both books" {
  frame = after_typing("L")
  expect selected(frame) == "2✓ Ash 31"
  expect ["64 pp", "8.4 mm", "240 pp", "17.2 mm"].all(words => frame.text().contains(words))
}

test "moves are undone and redone, one at a time" {
  expect order_after("LLu") == "B|AC|DE"
  expect order_after("LLuuu") == "AB|C|DE"
  expect order_after("LLuurrr") == "B|C|ADE"
  expect order_after("LuJr") == "BA|C|DE"
  expect order_after("LKu") == "AB|C|DE"  // K had nowhere to go, so there's nothing of it to undo.
}

type Stroke = h | j | k | l | move_h | move_j | move_k | move_l | u | r

test "no run of moves loses a story, and undo goes all the way back" (strokes: List<Stroke>) {
  keys = strokes
    .map(stroke => {
      if stroke.name.strip_prefix("move_") is some(letter) {
        letter.upper_ascii()
      } else {
        Text(stroke.name)
      }
    })
    .join("")
  expect order_after(keys).bytes.sorted() == "ABCDE||"
  expect order_after(keys + "u".repeat(strokes.size)) == "AB|C|DE"
}

table Step     | keys: Str {
  go_left      | "h"
  go_down      | "j"
  go_up        | "k"
  go_right     | "l"
  move_left    | "H"
  move_down    | "J"
  move_up      | "K"
  move_right   | "L"
  add_story    | "aFir\t12\r"
  edit_story   | "e\t{ctrl_u}77\r"
  remove_story | "x"
  pin          | "p"
  add_lane     | "nExtra\r"
  retitle_lane | "t!\r"
  remove_lane  | "X"
  undo         | "u"
  redo         | "r"
}

type Steps = List<Step> where it.size <= 30

// The lanes and the cursor, as README.md and NOTES.md describe them.
data Desk { lanes: List<Volume>, lane: Int = 0, row: Int = 0 }

fn Desk.after(take self, step: Step) -> Desk {
  count = @lanes[@lane].stories.size
  match step {
    :go_left => @lane -= 1
    :go_right => @lane += 1
    :go_up => @row -= 1
    :go_down => @row += 1
    :move_up | :move_down => {
      other = if step is :move_up { @row - 1 } else { @row + 1 }
      if 0 <= other < count {
        @lanes[@lane].stories.swap(@row, other)
        @row = other
      }
    }
    :move_left | :move_right => {
      other = if step is :move_left { @lane - 1 } else { @lane + 1 }
      if count > 0 and 0 <= other < @lanes.size and not @lanes[@lane].stories[@row].is_pinned {
        story = @lanes[@lane].stories.remove(@row)
        (@lane, @row) = (other, min(@row, @lanes[other].stories.size))
        @lanes[@lane].stories.insert(@row, story)
      }
    }
    :add_story => {
      if count > 0 { @row += 1 }
      @lanes[@lane].stories.insert(@row, Story { title: "Fir", pages: 12 })
    }
    :edit_story => if count > 0 { @lanes[@lane].stories[@row].pages = 77 }
    :remove_story => if count > 0 { _ = @lanes[@lane].stories.remove(@row) }
    :pin => if count > 0 {
      @lanes[@lane].stories[@row].is_pinned = not @lanes[@lane].stories[@row].is_pinned
    }
    :add_lane => {
      @lane += 1
      @lanes.insert(@lane, Volume { title: "Extra" })
    }
    :retitle_lane => @lanes[@lane].title = "{@lanes[@lane].title}!"
    :remove_lane => if count == 0 and @lanes.size > 1 { _ = @lanes.remove(@lane) }
    :undo | :redo => {}
  }

  @lane = max(min(@lane, @lanes.size - 1), 0)
  @row = max(min(@row, @lanes[@lane].stories.size - 1), 0)
  self
}

test "the keys do to the plan what they do to plain lists, and s saves it" (steps: Steps)
    with machine {
  var screen = Screen(three_volumes(), (30, 6))
  var desk = Desk { lanes: three_volumes().volumes }, past = List<Desk>(), future = List<Desk>()
  for step in steps {
    // With no story to edit, there's no form to take the rest of those keys.
    is_idle = step is :edit_story and desk.lanes[desk.lane].stories.is_empty()
    _ = screen.press(if is_idle { "e" } else { step.keys })

    if step is :undo and past.pop() is some(earlier) { future.push(replace(edit desk, earlier)) }
    if step is :redo and future.pop() is some(later) { past.push(replace(edit desk, later)) }
    next = desk.after(step)
    if next.lanes != desk.lanes {
      past.push(desk)
      future.clear()
    }

    desk = next
    expect screen.app.plan.value == Plan { ..three_volumes(), volumes: desk.lanes }
    expect screen.app.cursor.volume == desk.lane and screen.app.cursor.row == desk.row
    expect screen.app.has_unsaved_changes() == (desk.lanes != three_volumes().volumes)
  }

  _ = screen.press("s")
  expect files.read_plan("set") == Plan { ..three_volumes(), volumes: desk.lanes }
}

test "a pinned story is marked, and says why it won't go sideways" {
  expect not after_typing(each("", "pp", "pu", "\tp")).text().contains("◆")
  text = after_typing("jp").text()
  expect text.count("◆") == 1 and text.words().list().join(" ").contains("│Birch 50◆│")
  expect text.contains("Birch: volume 1, pages 39–88, pinned")
  expect after_typing("lp" + each("H", "L", shift_right)).text().contains("is pinned to its volume")
  expect order_after("pLJ") == "BA|C|DE" and order_after("ppL") == "B|AC|DE"
}

test "the lanes scroll to the selected story" {
  stories = List.filled_by(50, i => Story { title: "Tale {i}", pages: 3 })
  volumes = List.filled_by(12, i => Volume { title: "Part {i + 1}", stories })
  var screen = Screen(Plan { title: "Long", volumes })
  frame = screen.press("l".repeat(11) + end)
  expect selected(frame) == "12✓ Tale 49 3" and frame.text().contains("12 Part 12")
}

test "any plan can be drawn on a screen of any size" (plan: Plan, columns: u8, rows: u8) {
  var screen = Screen(plan, (Int(columns), Int(rows)))
  _ = screen.press("")
}

test "an area is flagged when a move brings a gap through it, and cleared by undo" {
  expect ["✓ Moon", "✓ no problems"].all(words => after_typing("").text().contains(words))
  expect ["✗ Moon cut at 1|2", "✗ 1 area cut"].all(
    words => after_typing("lH").text().contains(words)
  )
  expect after_typing("lHu").text().contains("✓ Moon")
}

test "the list of areas names every cut" {
  var screen = Screen(every_kind_of_cut())
  frame = screen.press("")
  expect row_of(frame, 0) == "Tales shelf 40 mm ✗ 4 areas cut"
  for index, ending in [
    "✗ Sky cut at 1|2, 2|3, head",
    "✗ Star cut at head",
    "✓ Ship",
    "✗ Sea cut at 1|2, 2|3",
    "✗ Gull cut at 2|3",
  ] {
    expect row_of(frame, 2 + index).ends_with(ending)
  }
}

test "what's wrong is red, and what's right is green" {
  var plan = every_kind_of_cut()
  plan.lettering.line_height_mm = 9
  var screen = Screen(plan)
  runs = screen.press("").runs().flat_map(row => row)
  for words in [
    "✗ 4 areas cut", "✗ Sky", "✗ Star", "✗ Gull", "✗ 1 mm too wide", "✓ Ship", "✓ title",
  ] {
    color = runs.first_where(run => run.text.contains(words))?.style.color
    expect color == if words.starts_with("✓") { :green } else { :red }
  }
}

test "an area that's near a fold is red in the list" {
  var screen = Screen(Plan { ..three_volumes(), fold_margin_mm: 1 })
  runs = screen.press("").runs().flat_map(row => row)
  expect runs.first_where(run => run.text.contains("✗ Moon 0.8 mm from fold"))?.style.color == :red
}

test "a lane that has scrolled into view shows its own book's figures" {
  volumes = List.filled_by(12, i => Volume {
    title: "Part",
    stories: [Story { title: "Poem", pages: 1 }, Story { title: "Tale", pages: 16 * i + 1 }],
  })

  plan = Plan { title: "Long", volumes }
  var screen = Screen(plan)
  frame = screen.press("l".repeat(11) + end)
  slice = Layout.of(plan).shelf.slices[11]
  rows = List.filled_by(frame.rows, row => row_of(frame, row))
  for ending in ["│12 Part", "│192 pp 15.56 mm", "│7 spare", "│{slice.from}–3000 px"] {
    expect rows.any(row => row.ends_with(ending))
  }

  expect row_of(frame, -2) == "Tale: volume 12, pages 9–185"
  expect row_of(screen.press(home), -2) == "Poem: volume 12, pages 7–7"
}

test "an area that's only trimmed at the head is a problem" {
  var plan = three_volumes()
  plan.picture.height = 11_000
  var screen = Screen(plan)
  expect row_of(screen.press(""), 0).ends_with("✓ no problems")
  frame = screen.press(set_height(11_001) + "\t")
  expect row_of(frame, 0) == "Tales unsaved shelf 40 mm ✗ 1 area cut"
  expect row_of(frame, -2) == "Moon: 1300–2300 px, cut at head"
}

test "the heading counts problems that are out of sight, however long the set's title is" {
  var plan = three_volumes()
  plan.title = "Tales".repeat(40)
  plan.volumes.extend(List.filled(20, Volume { title: "Thin" }))
  plan.picture.areas =
    List.filled(30, Area { name: "Dot", left: 0, top: 9999, width: 1, height: 1 })
  plan.picture.areas.push(Area { name: "Sea", left: 0, top: 9999, width: 4000, height: 1 })
  var screen = Screen(plan)
  frame = screen.press(each("J", "Jv"))
  expect row_of(frame, 0).ends_with("✗ 1 area cut, 20 titles too big")
  expect not frame.text().contains("Sea cut")

  if screen.app.is_shelf_large { _ = screen.press("v") }
  last = screen.press("\t" + "j".repeat(30))
  expect selected(last).ends_with("✗ Sea cut at 1|2, 2|3, 3|4, 4…")
  expect last.text().contains("–31 of 31")
}

// The shelf's width and the counts of cuts, titles and missing rows run to many digits.
type Many = Int where 0 <= it <= 120

data Crowd {
  areas: Many,
  near_areas: Many,
  volumes: Many,
  thick_volumes: Many,
  has_limits: Bool,
  covers: plan.Length,
  spine_height: plan.Extent,
}

fn Crowd.plan(self) -> Plan {
  sea = Area { name: "Sea", left: 0, top: 0, width: 1_000_000, height: 1 }
  dot = Area { name: "Dot", left: 0, top: 99, width: 1, height: 1 }
  thick = Volume { title: "Thick", stories: [Story { title: "Saga", pages: 100 }] }
  limit: plan.Count? = if @has_limits { 32 } else { none }
  Plan {
    title: "Tales".repeat(40),
    binding: plan.Binding {
      covers_mm: @covers,
      spine_height_mm: @spine_height,
      fewest_pages: limit,
      most_pages: limit,
    },
    picture: plan.Picture {
      width: 1_000_000,
      height: 100,
      areas: List.filled(@areas, sea) + List.filled(@near_areas, dot),
    },
    fold_margin_mm: 1,
    volumes: List.filled(1 + @volumes, Volume { title: "Thin" })
      + List.filled(@thick_volumes, thick),
  }
}

test "at 80 by 24, no warning hides or shortens another" (
  crowd: Crowd,
  is_unsaved: Bool,
  is_stale: Bool,
  is_shelf_large: Bool,
  is_misshapen: Bool,
  has_form: Bool,
) {
  var screen = Screen(crowd.plan())
  screen.app.is_saved_in_doubt = is_unsaved
  screen.app.has_stale_reports = is_stale
  screen.app.is_shelf_large = is_shelf_large
  if is_misshapen { screen.app.artwork = blank_artwork(150, 110) }
  text = screen.press(if has_form { "o" } else { "" }).text()

  layout = Layout.of(crowd.plan())
  expect text.contains("unsaved") == is_unsaved and text.contains("stale reports") == is_stale
  expect text.contains("shelf {wording.mm(layout.shelf.width)}")
  expect wording.problems(layout).all(problem => text.contains(problem))
  expect text.words().list().join(" ").contains(wording.problems(layout).join(", "))
  expect text.contains("q quit")
  expect text.contains("picture.ppm is 150×110, options say 1000000×100.") == is_misshapen
}

test "no dialog, and no notice however long, hides the heading or the warning about the shape"
    with machine {
  var plan = three_volumes()
  plan.volumes[0].stories[0].title = "Ash ".repeat(1000)
  var screen = Screen(plan)
  screen.app.has_stale_reports = true
  screen.app.artwork = blank_artwork(150, 110)
  io.make_folders("set")
  io.save("set/plan.json", "someone else's")
  keys = each<Text>("x", "?", "q", "s", set_option(:picture_width, "x"))
  text = screen.press(keys).text()
  expect text.contains("stale reports")
  expect text.contains(if keys == "x" { "✗ picture 416 px short" } else { "✓ no problems" })
  expect text.contains("The shapes differ: picture.ppm is 150×110, options say 4000×10000.")
}

test "the problems only leave the first row when the title can't give them room" {
  var screen = Screen(every_kind_of_cut(), (29, 24))
  expect row_of(screen.press(""), 0) == "… shelf 40 mm ✗ 4 areas cut"
  screen.session.resize((28, 24))
  frame = screen.press("")
  expect row_of(frame, 0) == "Tales shelf 40 mm" and row_of(frame, 1) == "✗ 4 areas cut"
}

test "the count of areas is whole, or ends in an ellipsis" {
  var plan = three_volumes()
  plan.picture.areas = List.filled(31, plan.picture.areas[0])
  var screen = Screen(plan, (each(50..=80), 24))
  row = row_of(screen.press(""), 1)
  expect row.ends_with(" of 31") or row.ends_with("…")
}

test "v fills the screen with the shelf, and keeps its marks" {
  var screen = Screen(every_kind_of_cut())
  large = screen.press("v")
  expect not large.text().contains("Birch") and row_of(large, -4).count("✗") == 2
  expect row_of(large, -3) == "1✓ 2✓ 3✓" and screen.press("v").text().contains("Birch")
}

test "the screen gives each book and each area its own verdict" (sketch: Sketch) {
  plan = sketch.plan()
  layout = Layout.of(plan)
  var screen = Screen(plan, (140, 30))
  frame = screen.press("\t")
  problems = wording.problems(layout)
  expect row_of(frame, 0)
    .ends_with(if problems.is_empty() { "mm ✓ no problems" } else { "mm ✗ {problems.join(", ")}" })

  rows = List.filled_by(frame.rows, row => row_of(frame, row))
  lanes = layout.books.map(book => {
    if book.title.fits() { "│✓ title fits" } else { "│✗ {wording.title_fit(book.title)}" }
  })

  labels =
    List.filled_by(lanes.size, i => "{i + 1}{if layout.books[i].title.fits() { "✓" } else { "✗" }}")
  expect rows.has(lanes.join(" ")) and rows.has(labels.join(" "))

  below_titles = rows[(rows.find(lanes.join(" ")) else panic("it was just found")) + 1]
  for index, cell in below_titles.split_text("│").list()[1..] {
    excess = layout.books[index].excess
    expect if excess == 0 {
      not cell.contains("too")
    } else {
      cell.trim() == wording.excess_pages(excess)
    }
  }

  for index, area in plan.picture.areas {
    cuts = wording.cuts_in_brief(layout.cuts[index])
    (listed, verdict) = if layout.near_folds[index] is some(near) {
      distance = "{wording.number(near.distance)} mm from fold"
      ("✗ {area.name} {distance}", distance)
    } else if cuts.is_empty() {
      ("✓ {area.name}", Text("whole"))
    } else {
      ("✗ {area.name} {cuts}", cuts)
    }

    expect rows[2 + index].ends_with(listed)
    expect row_of(screen.press(if index == 0 { "" } else { "j" }), -2)
      == "{area.name}: {area.left}–{area.left + area.width} px, {verdict}"
  }
}

test "Tab goes to the areas, where the arrows leave the stories alone" {
  expect selected(after_typing("\tj")) == "✓ Moon 1✓"
  expect selected(after_typing("\tjL\t")) == "1✓ Ash 31"
}

test "a title stops fitting when its book gets too thin" {
  expect after_typing("").text().count("✓ title fits") == 3
  text = after_typing("lH").text()
  expect text.contains("✗ 2 mm too wide") and text.contains("1 title too big")
}

test "the last line but one says where the selection is" {
  expect after_typing("j").text().contains("Birch: volume 1, pages 39–88")
  expect after_typing("lH\t").text().contains("Moon: 1300–2300 px, cut at 1|2")
}

test "s saves what the screen shows" with machine {
  var screen = Screen(three_volumes())
  expect screen.press("L").text().contains("unsaved")
  text = screen.press("s").text()
  expect text.contains("Saved plan.json") and not text.contains("unsaved")
  expect files.read_plan("set") == screen.app.plan.value
  expect io.read_text("set/slices.csv").contains("spine,2,Middle,240,10.6,17.2,100,1060,1720,")
  expect io.read_text("set/contents.txt").contains("Middle\n\nContents\n\nAsh .")
  expect not screen.press("j").text().contains("Saved")
}

test "quitting asks first if there's unsaved work" with machine {
  var screen = Screen(three_volumes())
  expect screen.press("Lq").text().contains("Save your changes?")
  _ = screen.press(escape)
  expect not screen.session.has_quit()

  answer = each("s", "d")
  _ = screen.press("q" + answer)
  expect screen.session.has_quit() and io.exists("set/plan.json") == (answer == "s")
}

test "a save that fails says so, and doesn't quit" with machine {
  Fs.free_bytes = 0
  var screen = Screen(three_volumes())
  text = screen.press("Lqs").text()
  expect text.contains("The save didn't finish") and text.contains("unsaved")
  expect not screen.session.has_quit()
}

test "whatever fails in a save, the plan counts as unsaved unless plan.json has it" with machine {
  io.make_folders("set")
  io.save("set/plan.json", three_volumes().to_json())
  var app = App.new(three_volumes())
  app.move_story(1, 0)
  _ = simulate(() => save(edit app, "set", :known(app.saved)))

  found = files.read_plan("set")
  expect app.has_unsaved_changes() or found == app.plan.value
  app.undo()
  expect app.has_unsaved_changes() or found == app.plan.value
}

test "a save that fails may have replaced plan.json, so undo doesn't clear the warning"
    with machine {
  var screen = Screen(three_volumes())
  _ = screen.press("sL")
  _ = simulate(replay: "error(Disk.close, 4, failed(other))", () => screen.press("s"))
  expect files.read_plan("set") == screen.app.plan.value
  expect screen.press("uq").text().contains("Save your changes?")
  _ = screen.press("s" + ctrl_o)
  expect files.read_plan("set") == three_volumes() and not screen.app.has_unsaved_changes()
}

test "someone else's changes are only overwritten after Ctrl-O" with machine {
  var screen = Screen(three_volumes())
  _ = screen.press("s")
  theirs = each(Plan.new().to_json(), Text("half an edit"))
  io.save("set/plan.json", theirs)
  expect screen.press("Ls").text().contains("changed by someone else")
  _ = screen.press(escape)
  expect io.read_text("set/plan.json") == theirs

  _ = screen.press("s" + ctrl_o)
  expect files.read_plan("set") == screen.app.plan.value
}

test "a title that's typed just after a save doesn't overwrite someone else's changes"
    with machine {
  var screen = Screen(three_volumes())
  io.make_folders("set")
  io.save("set/plan.json", Plan.new().to_json())
  _ = screen.press("Ls" + "aLow Tide")
  expect files.read_plan("set") == Plan.new()
}

// The question comes as a surprise, so the next keys were probably meant for something else.
test "no letter, and no key that has a use elsewhere, answers the question about overwriting"
    with machine {
  var elsewhere = Screen(three_volumes(), (30, 6))
  _ = elsewhere.press(each("", "\t", "a", "?", "Lq"))
  letters = List.filled_by(95, i => tui.Event.key(:char(Char(u8(' ' + i))), :plain))
  io.make_folders("set")
  io.save("set/plan.json", Plan.new().to_json())
  for event in elsewhere.session.active_events() + letters {
    var screen = Screen(three_volumes(), (30, 6))
    _ = screen.press("s")
    expect screen.app.dialog is some(:confirm_overwrite)
    screen.session.send_event(event)
    _ = screen.press("")
    expect files.read_plan("set") == Plan.new()
  }
}

test "saving on the way out asks before it overwrites, even in a set that began as new"
    with machine {
  var screen = Screen(three_volumes())
  if each(false, true) { screen.app = App.new(none) }
  theirs = Plan { ..three_volumes(), title: "Theirs" }.to_json()
  io.make_folders("set")
  io.save("set/plan.json", theirs)
  io.save("set/slices.csv", "their slices")
  expect screen.press("aFir\t12\rqs").text().contains("changed by someone else")
  expect not screen.session.has_quit()
  expect io.read_text("set/plan.json") == theirs
    and io.read_text("set/slices.csv") == "their slices"
}

test "if a report can't be saved, the screen says so, and the plan stays saved" with machine {
  // The set's title is on every contents page, so contents.txt is the largest file.
  var screen = Screen(Plan { ..three_volumes(), title: "T".repeat(2000) })
  Fs.max_file_size = 5000
  text = screen.press("Lqs").text()
  expect text.contains("The save didn't finish") and not screen.session.has_quit()
  expect files.read_plan("set") == screen.app.plan.value and not text.contains("unsaved")
}

test "stories are added, edited and removed" {
  expect order_after("aFir\t12\r") == "AFB|C|DE"
  expect selected(after_typing("aFir\t12\r")) == "1✓ Fir 12"
  expect selected(after_typing("jes\t{ctrl_u}5\r")) == "1✗ Birchs 5"  // 7.6 mm is too thin.
  expect order_after("jxxxe") == "|C|DE" and order_after("xxaQuince\t1\r") == "Q|C|DE"
  expect order_after("xaFir\t12\ruu") == "AB|C|DE"
}

test "a form with a mistake stays open at that field" {
  expect after_typing("aFir\r").text().contains("Pages must be a whole number")
  expect after_typing("a \t3\r").text().contains("Title must be one line")
  expect order_after("aFir\r12\r") == "AFB|C|DE"
  expect order_after("aFir\t{each("0", "-1", "1.5", "99999999999999999999")}\r") == "AB|C|DE"
  expect order_after("aFir\t12" + escape + "L") == "B|AC|DE"
}

test "a short screen says why the options were refused" {
  var screen = Screen(three_volumes(), (80, 16))
  expect screen.press(set_option(:picture_width, "x"))
    .text()
    .contains("Picture width (px) must be a whole number")
}

type Height = Int where 8 <= it <= 24

test "a refused form shows the reason, the field and the way out" (
  rows: Height,
  wrong: u8,
  onward: u8,
) {
  var screen = Screen(three_volumes(), (80, rows))
  _ = screen.press(each("o", "e", "t", "\te"))
  some(:form(form)) = copy screen.app.dialog else panic("no form opened")

  // Only a limit may be blank. Enter may be pressed in any other field.
  count = form.entries.size
  field = form.entries[wrong % count].field
  spoil = if field is :fewest_pages | :most_pages { "0" } else { ctrl_u }
  frame = screen.press("\t".repeat(wrong % count) + spoil + "\t".repeat(onward % count) + "\r")
  label = field.label
  expect frame.text().contains("{label} must be") and frame.text().contains("Esc cancel")
  expect frame.text().contains("│ {label}  ")
}

test "volumes are added and retitled, and only an empty one is removed" {
  expect order_after("nExtra\rhL") == "B|A|C|DE"
  expect after_typing("lt Years\r").text().contains("2 Middle Years")
  expect order_after("X") == "AB|C|DE" and order_after("lLhX") == "AB|CDE"

  var screen = Screen(Plan.new())
  expect screen.press("X").text().contains("at least one volume")
}

test "areas are marked, edited and removed" {
  expect selected(after_typing("\taStar\t990\t0\t20\t20\r")) == "✗ Star cut at 1|2 1✓"
  expect selected(after_typing("\te\t{ctrl_u}2500\r")) == "✗ Moon cut at 2|3 1✓"
  expect selected(after_typing("\txxe")) == "none marked 1✓"
  expect selected(after_typing("\taStar\t990\t0\t20\t20\ru")) == "✓ Moon 1✓"
}

test "only the selected area is edited or removed" {
  var screen = Screen(every_kind_of_cut()), expected = every_kind_of_cut()
  _ = screen.press("\tjjes\t{ctrl_u}1\t{ctrl_u}2\t{ctrl_u}3\t{ctrl_u}4\rjx")
  expected.picture.areas[2] = Area { name: "Ships", left: 1, top: 2, width: 3, height: 4 }
  _ = expected.picture.areas.remove(3)
  expect screen.app.plan.value == expected

  // The options form leaves the areas alone too.
  _ = screen.press("o!\r")
  expect screen.app.plan.value == Plan { ..expected, title: "Tales!" }
}

test "a change of options recalculates the shelf" {
  text = after_typing(set_option(:section_pages, "64")).text()
  expect text.contains("256 pp") and text.contains("shelf 45.6 mm")
}

test "all the options show at 80 by 24, and the last scrolls into view if warnings need the room" {
  var screen = Screen(three_volumes())
  text = screen.press("o").text()
  expect text.contains("│ Title  ") and text.contains("│ Fold margin (mm)  ")

  screen.app.artwork = blank_artwork(150, 110)
  scrolled = screen.press(tabs_between(:title, :fold_margin)).text()
  expect scrolled.contains("│ Fold margin (mm)  ")
  expect scrolled.contains("The shapes differ: picture.ppm is 150×110, options say 4000×10000.")
}

type Choices = List<u8> where it.size <= 1000

test "no keys put the selection outside the plan" (choices: Choices) with machine {
  set_time_limit(120s)
  var screen = Screen(three_volumes())
  _ = screen.press("")
  for choice in choices {
    events = screen.session.active_events()
    screen.session.send_event(events[choice % events.size])
    _ = screen.answer("")

    // Random keys seldom fill a form in correctly.
    if screen.app.dialog is some(:form(form)) and choice % 2 == 0 {
      _ = screen.press("{ctrl_u}2\t".repeat(form.entries.size) + "\r")
    }

    (plan, cursor) = (screen.app.plan, screen.app.cursor)
    expect cursor.row < max(plan.volumes[cursor.volume].stories.size, 1)
    expect screen.app.area < max(plan.picture.areas.size, 1)
  }
}

test "? lists the keys" {
  expect after_typing("?").text().contains("undo, redo")
  expect after_typing("?").text().contains(each("or unpin it", "find moves that leave no problems"))
  expect not after_typing("?" + each(escape, "?", "q")).text().contains("undo, redo")
}

test "the key hints name the keys for pinning and finding" {
  expect row_of(after_typing(""), -1).contains("p pin·f find")
  expect row_of(after_typing("\t"), -1).contains("f find")
}

test "the screen says that it's searching, and keys that are typed meanwhile change nothing"
    with machine {
  var screen = Screen(sea_stories())
  expect screen.press(each("f", "\tf", "vf") + "\rLxsq").text().contains("Searching")
  expect screen.wait(5).text().contains("Move 3 stories ─")
  expect screen.app.plan.value == sea_stories() and not io.exists("set/plan.json")
}

test "a search that's stopped, or runs out of time, proposes the best so far and says so" {
  var screen = Screen(one_heap())
  _ = screen.press("f")
  expect screen.wait(3).text().contains("Searching")
  is_stopped = each(false, true)
  if not is_stopped { screen.session.advance(9s) }
  expect screen.press(if is_stopped { escape } else { "" }).text().contains("may not be the best")

  expect not screen.press("").text().contains("Volume 10: ")
  expect screen.press(end).text().contains("Volume 10: ")
  expect row_of(screen.answer("\r"), 0).ends_with("✓ no problems")
}

test "keys that are typed behind the Esc that stops a search don't answer its proposal" {
  var screen = Screen(one_heap())
  _ = screen.answer("f")
  _ = screen.wait(3)
  expect screen.answer(escape + each("\r", escape)).text().contains("Enter apply")
  expect screen.app.plan.value == one_heap()
  expect not screen.answer(escape).text().contains("Enter apply")
}

test "a search that's stopped with nothing doesn't say that none exists" {
  var screen = Screen(ten_books())
  _ = screen.press("f")
  is_stopped = each(false, true)
  if not is_stopped { screen.session.advance(9s) }
  frame = screen.press(if is_stopped { escape } else { "" })
  expect row_of(frame, -2).ends_with("none found in time.") and screen.app.dialog is none
}

test "a proposal shows all of a long title, and hides no warning" {
  var plan = sea_stories()
  plan.volumes[3].stories[0].title = "Eight Bells ".repeat(200) + "Again"
  var screen = Screen(plan)
  screen.app.artwork = blank_artwork(150, 150)
  _ = screen.press("f")
  text = screen.wait(5).text()
  expect text.contains("✗ 1 area cut, 1 title too big") and text.contains("3000×2200.")
  expect screen.press(end).text().contains("Again from 4 to 1")
}

test "after a proposal is applied, the same story is selected" {
  var screen = Screen(sea_stories())
  _ = screen.press("l".repeat(each(0, 3)) + "j".repeat(each(0..6)) + "f")
  cursor = screen.app.cursor
  _ = screen.wait(5)
  title = sea_stories().volumes[cursor.volume].stories[cursor.row].title
  expect row_of(screen.answer("\r"), -2).starts_with("{title}: ")
  expect screen.app.has_unsaved_changes()
  _ = screen.press("u")
  expect screen.app.cursor == cursor and screen.app.plan.value == sea_stories()
}

test "every warning can be read in full, all at once" with scenarios {
  in_sample(() => {
    expect exit_after(start(), "sq") == 0
    write_file("set/unsaved-1.json", "")
    scenarios.wait(3s)
    write_file("set/plan.json", text_of("set/plan.json").replace("2200", "2085"))
    screen = press(start(), "")
    for words in [
      "stale reports",
      "✗ 1 area cut, 1 title too big, picture 1 px short",
      "The shapes differ: picture.ppm is 150×110, options say 3000×2085.",
      "Found a rescued plan.\nTo use unsaved-1.json, quit first, then rename it to plan.json.",
      "The saved plan is newer, and would be replaced.",
    ] {
      expect screen.contains(words)
    }
  })
}
