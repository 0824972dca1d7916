// The main screen as a whole.
import io
import server/scenarios { write_file }
import ./plan { Area, Plan, Story, Volume }
import ./testing/keystrokes { set_option }
import ./testing/machine
import ./testing/program { exit_after, in_sample, press, start, text_of }
import ./testing/samples { Sketch, every_kind_of_cut, three_volumes }
import ./testing/screen { Screen, after_typing, blank_artwork, row_of }

test "any plan can be drawn on a screen of any size" (plan: Plan, columns: u8, rows: u8) {
  var screen = Screen(plan, (Int(columns), Int(rows)))
  _ = screen.press("")
}

test "what's wrong is red, and what's right is green" {
  var plan = every_kind_of_cut()
  plan.lettering.line_height_mm = 9
  var screen = Screen(plan)
  runs = screen.press("").runs().flat_map(row => row)
  for words in [
    "✗ 4 areas cut", "✗ Sky", "✗ Star", "✗ Gull", "✗ 1 mm too wide", "✓ Ship", "✓ title",
  ] {
    color = runs.first_where(run => run.text.contains(words))?.style.color
    expect color == if words.starts_with("✓") { :green } else { :red }
  }
}

// The shelf's width and the counts of cuts, titles and missing rows run to many digits.
type Many = Int where 0 <= it <= 120

data Crowd {
  areas: Many,
  near_areas: Many,
  volumes: Many,
  thick_volumes: Many,
  has_limits: Bool,
  covers: plan.Length,
  spine_height: plan.Extent,
}

fn Crowd.plan(self) -> Plan {
  sea = Area { name: "Sea", left: 0, top: 0, width: 1_000_000, height: 1 }
  dot = Area { name: "Dot", left: 0, top: 99, width: 1, height: 1 }
  thick = Volume { title: "Thick", stories: [Story { title: "Saga", pages: 100 }] }
  limit: plan.Count? = if @has_limits { 32 } else { none }
  Plan {
    title: "Tales".repeat(40),
    binding: plan.Binding {
      covers_mm: @covers,
      spine_height_mm: @spine_height,
      fewest_pages: limit,
      most_pages: limit,
    },
    picture: plan.Picture {
      width: 1_000_000,
      height: 100,
      areas: List.filled(@areas, sea) + List.filled(@near_areas, dot),
    },
    fold_margin_mm: 1,
    volumes: List.filled(1 + @volumes, Volume { title: "Thin" })
      + List.filled(@thick_volumes, thick),
  }
}

test "at 80 by 24, no warning hides or shortens another" (
  crowd: Crowd,
  is_unsaved: Bool,
  is_stale: Bool,
  is_shelf_large: Bool,
  is_misshapen: Bool,
  has_form: Bool,
) {
  var screen = Screen(crowd.plan())
  screen.app.is_saved_in_doubt = is_unsaved
  screen.app.has_stale_reports = is_stale
  screen.app.is_shelf_large = is_shelf_large
  if is_misshapen { screen.app.artwork = blank_artwork(150, 110) }
  text = screen.press(if has_form { "o" } else { "" }).text()

  layout = Layout.of(crowd.plan())
  expect text.contains("unsaved") == is_unsaved and text.contains("stale reports") == is_stale
  expect text.contains("shelf {wording.mm(layout.shelf.width)}")
  expect wording.problems(layout).all(problem => text.contains(problem))
  expect text.words().list().join(" ").contains(wording.problems(layout).join(", "))
  expect text.contains("q quit")
  expect text.contains("picture.ppm is 150×110, options say 1000000×100.") == is_misshapen
}

test "no dialog, and no notice however long, hides the heading or the warning about the shape"
    with machine {
  var plan = three_volumes()
  plan.volumes[0].stories[0].title = "Ash ".repeat(1000)
  var screen = Screen(plan)
  screen.app.has_stale_reports = true
  screen.app.artwork = blank_artwork(150, 110)
  io.make_folders("set")
  io.save("set/plan.json", "someone else's")
  keys = each<Text>("x", "?", "q", "s", set_option(:picture_width, "x"))
  text = screen.press(keys).text()
  expect text.contains("stale reports")
  expect text.contains(if keys == "x" { "✗ picture 416 px short" } else { "✓ no problems" })
  expect text.contains("The shapes differ: picture.ppm is 150×110, options say 4000×10000.")
}

test "v fills the screen with the shelf, and keeps its marks" {
  var screen = Screen(every_kind_of_cut())
  large = screen.press("v")
  expect not large.text().contains("Birch") and row_of(large, -4).count("✗") == 2
  expect row_of(large, -3) == "1✓ 2✓ 3✓" and screen.press("v").text().contains("Birch")
}

test "the screen gives each book and each area its own verdict" (sketch: Sketch) {
  plan = sketch.plan()
  layout = Layout.of(plan)
  var screen = Screen(plan, (140, 30))
  frame = screen.press("\t")
  problems = wording.problems(layout)
  expect row_of(frame, 0)
    .ends_with(if problems.is_empty() { "mm ✓ no problems" } else { "mm ✗ {problems.join(", ")}" })

  rows = List.filled_by(frame.rows, row => row_of(frame, row))
  lanes = layout.books.map(book => {
    if book.title.fits() { "│✓ title fits" } else { "│✗ {wording.title_fit(book.title)}" }
  })

  labels =
    List.filled_by(lanes.size, i => "{i + 1}{if layout.books[i].title.fits() { "✓" } else { "✗" }}")
  expect rows.has(lanes.join(" ")) and rows.has(labels.join(" "))

  below_titles = rows[(rows.find(lanes.join(" ")) else panic("it was just found")) + 1]
  for index, cell in below_titles.split_text("│").list()[1..] {
    excess = layout.books[index].excess
    expect if excess == 0 {
      not cell.contains("too")
    } else {
      cell.trim() == wording.excess_pages(excess)
    }
  }

  for index, area in plan.picture.areas {
    cuts = wording.cuts_in_brief(layout.cuts[index])
    (listed, verdict) = if layout.near_folds[index] is some(near) {
      distance = "{wording.number(near.distance)} mm from fold"
      ("✗ {area.name} {distance}", distance)
    } else if cuts.is_empty() {
      ("✓ {area.name}", Text("whole"))
    } else {
      ("✗ {area.name} {cuts}", cuts)
    }

    expect rows[2 + index].ends_with(listed)
    expect row_of(screen.press(if index == 0 { "" } else { "j" }), -2)
      == "{area.name}: {area.left}–{area.left + area.width} px, {verdict}"
  }
}

test "the last line but one says where the selection is" {
  expect after_typing("j").text().contains("Birch: volume 1, pages 39–88")
  expect after_typing("lH\t").text().contains("Moon: 1300–2300 px, cut at 1|2")
}

test "every warning can be read in full, all at once" with scenarios {
  in_sample(() => {
    expect exit_after(start(), "sq") == 0
    write_file("set/unsaved-1.json", "")
    scenarios.wait(3s)
    write_file("set/plan.json", text_of("set/plan.json").replace("2200", "2085"))
    screen = press(start(), "")
    for words in [
      "stale reports",
      "✗ 1 area cut, 1 title too big, picture 1 px short",
      "The shapes differ: picture.ppm is 150×110, options say 3000×2085.",
      "Found a rescued plan.\nTo use unsaved-1.json, quit first, then rename it to plan.json.",
      "The saved plan is newer, and would be replaced.",
    ] {
      expect screen.contains(words)
    }
  })
}
