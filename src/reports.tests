import ./plan { Area, Binding, Mm, Picture, Place, Story, Volume }
import ./testing/samples { Sketch, every_kind_of_cut, three_volumes }

// Returns the rows below the headings.
fn slice_rows(plan: Plan) -> List<List<Text>> {
  copy csv.rows(slices(plan, Layout.of(plan)).trim_prefix("\u{feff}"), ',')[1..]
}

test "each volume has a contents page" {
  plan = three_volumes()
  sheets = contents(plan, Layout.of(plan))
  expect sheets.count("\x0c") == 2
  expect sheets.cut('\x0c').0 == """
    Tales
    Volume 1: Early

    Contents

    Ash ...................................................... 7
    Birch ................................................... 39

    [page 5 of 96]

    """
}

test "long contents go on to another page, and a long title stays whole" {
  stories: List<Story> = [Story { title: "A", pages: 1 }, Story { title: "B".repeat(70), pages: 1 }]
  binding = Binding { entries_per_contents_page: 1 }
  plan = Plan { title: "Set", binding, volumes: [Volume { title: "One", stories }] }
  second = contents(plan, Layout.of(plan)).cut('\x0c').1 else panic("there's only one page")
  expect second.ends_with("Contents, continued\n\n{"B".repeat(70)} ... 9\n\n[page 6 of 16]\n")
}

test "every slice and gap is measured" {
  expect slice_rows(three_volumes()).map(row => row.join(",")) == [
    "spine,1,Early,96,0,10,100,0,1000,0,10000,",
    "gap,,,,10,2.2,100,1000,220,0,10000,",
    "spine,2,Middle,208,12.2,15.6,100,1220,1560,0,10000,",
    "gap,,,,27.8,2.2,100,2780,220,0,10000,",
    "spine,3,Late,96,30,10,100,3000,1000,0,10000,",
  ]
}

test "problems are listed beside the gap or the spine that has them" {
  var plan = three_volumes()
  plan.move_story(Place { volume: 1 }, Place {})
  plan.picture = Picture { ..plan.picture, height: 12_000 }
  expect slice_rows(plan).map(row => row[11])
    == ["head cuts Moon", "cuts Moon", "title is 2 mm too wide; head cuts Moon", "", ""]
}

test "an area is listed beside every gap and every head that cuts it" {
  expect slice_rows(every_kind_of_cut()).map(row => row[11]) == [
    "head cuts Sky",
    "cuts Sky; cuts Sea",
    "head cuts Sky",
    "cuts Sky; cuts Sea; cuts Gull",
    "head cuts Sky; head cuts Star",
  ]
}

test "areas near a fold come in their order, after the head cuts and before the page limits" {
  var plan = every_kind_of_cut()
  plan.picture.areas.insert(0, Area { name: "Buoy", left: 2700, top: 9000, width: 79, height: 9 })
  plan.picture.areas.reverse()
  plan.fold_margin_mm = 1
  plan.binding.most_pages = 200
  expect slice_rows(plan)[2][11]
    == "head cuts Sky; Ship is 0.8 mm from fold; Buoy is 0 mm from fold; 8 pages too many"
}

test "an area's name that begins a cell doesn't run as a formula" {
  var plan = three_volumes()
  plan.picture.areas[0].name = "=1+1"
  plan.fold_margin_mm = 1
  expect slice_rows(plan)[2][11] == "'=1+1 is 0.8 mm from fold"
}

fn whole_number(cell: Str) -> Int { cell.to_int() else panic("{cell} isn't a whole number") }

type Pages = Int where 1 <= it <= 400
type Column = Int where 0 <= it <= 99

// This reads only the saved text, and lays the pages and the pixels out one at a time.
test "the saved files keep the rules" (
  first: List<Pages>,
  rest: List<List<Pages>>,
  half_section: Pages,
  gap: Column,
  left: Column,
  width: Column,
) {
  lengths = [first] + rest
  area = Area { name: "Moon", left, top: 0, width: width + 1, height: 1 }
  plan = Plan {
    title: "Set",
    binding: Binding { section_pages: 2 * half_section, gap_mm: Mm(gap), spine_height_mm: 10_000 },
    picture: Picture { width: 200, height: 1, areas: [area] },
    volumes: lengths.map(all => Volume {
      title: "V",
      stories: all.map(pages => Story { title: "S", pages }),
    }),
  }

  var starts = List<Int>(), totals = List<Int>()
  for stories in lengths {
    var used = 5
    while (used - 4) * 24 < stories.size { used += 1 }
    for pages in stories {
      if used % 2 == 1 { used += 1 }
      starts.push(used + 1)
      used += pages
    }

    while used % (2 * half_section) != 0 { used += 1 }
    totals.push(used)
  }

  entries = contents(plan, Layout.of(plan)).lines().filter(line => line.starts_with("S ."))
  expect entries.map(line => whole_number(line.cut_last(' ').1 else "")) == starts

  rows = slice_rows(plan)
  expect rows.filter(row => row[0] == "spine").map(row => whole_number(row[3])) == totals

  var owners = List<Size>()
  for index, row in rows {
    expect whole_number(row[7]) == owners.size
    owners.grow_by(whole_number(row[8]), index)
  }

  expect owners.size == 200
  under = owners[area.left..area.left + area.width]
  is_whole = under.all(owner => owner == under[0] and rows[owner][0] == "spine")
  expect rows.any(row => row[11].contains("cuts Moon")) == not is_whole
}

// This goes by each row's own pixels, as someone would who cropped the picture by them.
test "each row's problems are the ones that its measurements show" (sketch: Sketch) {
  plan = sketch.plan()
  books = Layout.of(plan).books
  shelf_width = slice_rows(plan).sum(row => Mm.read(row[5]) else panic("{row[5]} isn't a length"))
  for index, row in slice_rows(plan) {
    (left, top) = (whole_number(row[7]), whole_number(row[9]))
    right = left + whole_number(row[8])
    var expected = List<Text>()
    title = books[index / 2].title
    if row[0] == "spine" and not title.fits() {
      expected.push("title is {wording.title_fit(title)}")
    }

    for area in plan.picture.areas {
      if area.left >= right or area.left + area.width <= left { continue }
      if row[0] == "gap" { expected.push("cuts {area.name}") }
      if row[0] == "spine" and area.top < top { expected.push("head cuts {area.name}") }
    }

    if row[0] == "spine" {
      for area in plan.picture.areas {
        pixels = min(area.left - left, right - area.left - area.width)
        if pixels < 0 or area.top < top { continue }
        scaled = shelf_width * pixels
        if scaled < Mm(plan.fold_margin_mm) * plan.picture.width {
          var distance: Mm = 0
          while (distance + 0.1) * plan.picture.width <= scaled { distance += 0.1 }
          expected.push("{area.name} is {wording.number(distance)} mm from fold")
        }
      }

      pages = whole_number(row[3])
      if plan.binding.fewest_pages is some(fewest) and pages < fewest {
        expected.push("{(fewest - pages).with_noun("page")} too few")
      }

      if plan.binding.most_pages is some(most) and pages > most {
        expected.push("{(pages - most).with_noun("page").replace(",", "")} too many")
      }
    }

    missing_rows = whole_number(row[10]) - plan.picture.height
    if row[0] == "spine" and missing_rows > 0 {
      expected.push("picture is {missing_rows} px short")
    }

    expect row[11] == expected.join("; ")
  }
}

test "the measurements are saved exactly as they were worked out" (sketch: Sketch) {
  plan = sketch.plan()
  layout = Layout.of(plan)
  rows = slice_rows(plan)
  expect rows.size == 2 * plan.volumes.size - 1
  for index, row in rows {
    book = index / 2
    (strip, names): (Strip, List<Text>) = if index % 2 == 0 {
      pages = layout.books[book].pages.total
      (layout.shelf.slices[book], ["spine", "{book + 1}", plan.volumes[book].title, "{pages}"])
    } else {
      (layout.shelf.gaps[book], ["gap", "", "", ""])
    }

    top = layout.shelf.top_row
    expect row[..4] == names
    expect row[4..7].filter_map(cell => Mm.read(cell))
      == [strip.left, strip.width, Mm(plan.binding.spine_height_mm)]
    expect row[7..11].map(cell => whole_number(cell))
      == [strip.from, strip.to - strip.from, top, plan.picture.height - top]
  }
}

test "each column is under its heading, whatever a title has in it" {
  var plan = three_volumes()
  plan.volumes[0].title = `"Été", 雪`
  plan.volumes[1].title = "=1+1"
  lines = slices(plan, Layout.of(plan)).split('\n').list()
  expect lines[0]
    == "\u{feff}part,volume,title,pages,left_mm,width_mm,height_mm,"
      + "left_px,width_px,top_px,height_px,problems\r"
  expect slice_rows(plan).all(row => row.size == 12)
  expect slice_rows(plan).map(row => row[2]) == [`"Été", 雪`, "", "'=1+1", "", "Late"]
}

test "the contents list every story once, in its own volume, two to a page" (sketch: Sketch) {
  plan = sketch.plan()
  layout = Layout.of(plan)
  var expected = List<Text>()
  for index, volume in plan.volumes {
    pages = layout.books[index].pages
    entries = List.filled_by(volume.stories.size, row => {
      "{volume.stories[row].title} {pages.stories[row].first}"
    })

    var sheets = entries.chunks(2).map(two => two.join("|") + "|")
    if sheets.is_empty() { sheets.push("") }
    for number, sheet in sheets {
      heading = if number == 0 { "Contents" } else { "Contents, continued" }
      foot = "[page {5 + number} of {pages.total}]"
      expected.push("Sketch|Volume {index + 1}: {volume.title}|{heading}|{sheet}{foot}")
    }
  }

  expect contents(plan, layout).split('\x0c').map(sheet => without_spacing(sheet)) == expected
}

// Leaves out the blank lines and the rows of dots, and puts a bar between lines.
fn without_spacing(sheet: Str) -> Text {
  sheet.lines()
    .filter(line => not line.is_empty())
    .map(line => line.words().filter(word => not word.starts_with("...")).join(" "))
    .join("|")
}
