import ./plan { Area, Binding, Picture, Place, Story, Volume }
import ./samples { three_volumes }

// Returns the rows below the headings.
fn slice_rows(plan: Plan) -> List<List<Text>> {
  copy csv.rows(slices(plan, Layout.of(plan)).trim_prefix("\u{feff}"), ',')[1..]
}

test "each volume has a contents page" {
  plan = three_volumes()
  sheets = contents(plan, Layout.of(plan))
  expect sheets.count("\x0c") == 2
  expect sheets.cut('\x0c').0 == """
    Tales
    Volume 1: Early

    Contents

    Ash ...................................................... 7
    Birch ................................................... 39

    [page 5 of 96]

    """
}

test "long contents go on to another page, and a long title stays whole" {
  stories: List<Story> = [Story { title: "A", pages: 1 }, Story { title: "B".repeat(70), pages: 1 }]
  binding = Binding { entries_per_contents_page: 1 }
  plan = Plan { title: "Set", binding, volumes: [Volume { title: "One", stories }] }
  second = contents(plan, Layout.of(plan)).cut('\x0c').1 else panic("there's only one page")
  expect second.ends_with("Contents, continued\n\n{"B".repeat(70)} ... 9\n\n[page 6 of 16]\n")
}

test "every slice and gap is measured" {
  expect slice_rows(three_volumes()).map(row => row.join(",")) == [
    "spine,1,Early,96,0,10,100,0,1000,0,10000,",
    "gap,,,,10,2.2,100,1000,220,0,10000,",
    "spine,2,Middle,208,12.2,15.6,100,1220,1560,0,10000,",
    "gap,,,,27.8,2.2,100,2780,220,0,10000,",
    "spine,3,Late,96,30,10,100,3000,1000,0,10000,",
  ]
}

test "problems are listed beside the gap or the spine that has them" {
  var plan = three_volumes()
  plan.move_story(Place { volume: 1 }, Place {})
  plan.picture = Picture { ..plan.picture, height: 12_000 }
  expect slice_rows(plan).map(row => row[11])
    == ["head cuts Moon", "cuts Moon", "title is 2 mm too wide; head cuts Moon", "", ""]
}

fn whole_number(cell: Str) -> Int { cell.to_int() else panic("{cell} isn't a whole number") }

type Pages = Int where 1 <= it <= 400
type Column = Int where 0 <= it <= 99

// This reads only the saved text, and lays the pages and the pixels out one at a time.
test "the saved files keep the rules" (
  first: List<Pages>,
  rest: List<List<Pages>>,
  half_section: Pages,
  gap: Column,
  left: Column,
  width: Column,
) {
  lengths = [first] + rest
  area = Area { name: "Moon", left, top: 0, width: width + 1, height: 1 }
  plan = Plan {
    title: "Set",
    binding: Binding {
      section_pages: 2 * half_section,
      gap_mm: plan.Mm(gap),
      spine_height_mm: 10_000,
    },
    picture: Picture { width: 200, height: 1, areas: [area] },
    volumes: lengths.map(all => Volume {
      title: "V",
      stories: all.map(pages => Story { title: "S", pages }),
    }),
  }

  var starts = List<Int>(), totals = List<Int>()
  for stories in lengths {
    var used = 5
    while (used - 4) * 24 < stories.size { used += 1 }
    for pages in stories {
      if used % 2 == 1 { used += 1 }
      starts.push(used + 1)
      used += pages
    }

    while used % (2 * half_section) != 0 { used += 1 }
    totals.push(used)
  }

  entries = contents(plan, Layout.of(plan)).lines().filter(line => line.starts_with("S ."))
  expect entries.map(line => whole_number(line.cut_last(' ').1 else "")) == starts

  rows = slice_rows(plan)
  expect rows.filter(row => row[0] == "spine").map(row => whole_number(row[3])) == totals

  var owners = List<Size>()
  for index, row in rows {
    expect whole_number(row[7]) == owners.size
    owners.grow_by(whole_number(row[8]), index)
  }

  expect owners.size == 200
  under = owners[area.left..area.left + area.width]
  is_whole = under.all(owner => owner == under[0] and rows[owner][0] == "spine")
  expect rows.any(row => row[11].contains("cuts Moon")) == not is_whole
}
