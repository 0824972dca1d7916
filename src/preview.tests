import ./plan { Picture, Plan }
import ./testing/samples { Sketch, every_kind_of_cut, three_volumes }

fn drawn(app: App, size: (Int, Int) = (30, 11)) -> List<Text> {
  var frame = Frame.new(size)
  draw(edit frame, app, Layout.of(app.plan))
  frame.text().lines().map(line => Text(line.trim()))
}

fn with_area(area: Area, height: plan.Count = 10_000) -> App {
  App.new(Plan { ..three_volumes(), picture: Picture { width: 4000, height, areas: [area] } })
}

test "an area that's whole has a closed outline on its spine" {
  lines = drawn(App.new(three_volumes()), (30, 21))
  expect lines[2] == "░░░░░░ ┌Moon─┐░░░ ░░░░░░"
  expect lines[7] == "░░░░░░ └─────┘░░░ ░░░░░░"
  expect lines[20] == "1✓       2✓       3✓"
  expect not lines.any(line => line.contains("✗"))
}

test "a gap is marked where it cuts an area" {
  lines = drawn(with_area(Area { name: "Moon", left: 500, top: 1000, width: 1500, height: 3000 }))
  expect lines[..5].join("\n") == """
    ░░░░ ░░░░ ░░░░
    ░░┌─✗─┐░░ ░░░░
    ░░│░✗░│░░ ░░░░
    ░░└─✗─┘░░ ░░░░
    ░░░░ ░░░░ ░░░░
    """
}

test "a cut of one pixel is marked, and so is an area that's lost in a gap" {
  expect drawn(with_area(Area { name: "Star", left: 1000, top: 0, width: 1, height: 1 }))[0]
    == "░░░░✗░░░░ ░░░░"
  expect drawn(with_area(Area { name: "Star", left: 999, top: 0, width: 1, height: 1 }))[0]
    == "░░░□ ░░░░ ░░░░"
}

test "an area that's trimmed off is marked at the head" {
  area = Area { name: "Moon", left: 1500, top: 0, width: 500, height: 10 }
  expect drawn(with_area(area, height: 12_000))[0] == "░░░░ ✗✗░░ ░░░░"
}

test "every gap and every head that cuts an area is marked" {
  expect drawn(App.new(every_kind_of_cut())).join("\n") == """
    ░░✗✗✗✗✗✗✗✗✗✗✗✗
    ░░░░ ░░░░ ░░░░
    ░░░░ ░░░░✗░░░░
    ░░░░ ░░░░ ░░░░
    ░░░░ ┌─┐░ ░░░░
    ░░░░ └─┘░ ░░░░
    ░░░░ ░░░░ ░░░░
    ░░░░ ░░░░ ░░░░
    ┌───✗────✗───┐
    └───✗────✗───┘
    1✓   2✓   3✓
    """
}

test "an area that's lost in a gap, above the head of the spines, is marked" {
  area = Area { name: "Star", left: 1100, top: 0, width: 10, height: 10 }
  expect drawn(with_area(area, height: 12_000))[0] == "░░░░✗░░░░ ░░░░"
}

test "one area's outline doesn't hide another's cut" {
  var areas: List<Area> = [
    Area { name: "Moon", left: 1500, top: 0, width: 500, height: 10 },
    Area { name: "Ship", left: 1220, top: 2000, width: 1560, height: 5000 },
  ]

  if each(false, true) { areas.reverse() }
  plan = Plan { ..three_volumes(), picture: Picture { width: 4000, height: 12_000, areas } }
  expect drawn(App.new(plan))[0] == "░░░░ ✗✗─┐ ░░░░"
}

type Rows = Int where 1 <= it <= 12

// Returns the cells above the labels, on a frame that's wide enough for any sketch.
fn cells(app: App, rows: Rows) -> List<List<Char>> {
  var frame = Frame.new((100, rows + 1))
  draw(edit frame, app, Layout.of(app.plan))
  lines = frame.text().lines()
  List.filled_by(rows, row => lines[row].pad_end(100).char_list())
}

// Finds each spine by the blank columns on either side, on a shelf that has nothing marked.
fn spines_of(plan: Plan, rows: Rows) -> List<List<Int>> {
  top = cells(App.new(Plan { ..plan, picture: Picture { ..plan.picture, areas: [] } }), rows)[0]
  var spines = List<List<Int>>()
  for column, cell in top {
    if cell == ' ' { continue }
    if column == 0 or top[column - 1] == ' ' { spines.push([]) }
    spines[spines.size - 1].push(column)
  }

  spines
}

// Whether a pixel shows in one of `count` cells, which share the pixels from `from` up to `to`.
fn shows(pixel: Int, cell: Int, count: Int, from: Int, to: Int) -> Bool {
  (pixel - from) * count < (cell + 1) * (to - from)
    and cell * (to - from) < (pixel - from + 1) * count
    and from <= pixel < to
}

test "the marks are just where the cuts are, pixel by pixel" (
  sketch: Sketch,
  rows: Rows,
  is_shelf_large: Bool,
) {
  plan = sketch.plan()
  shelf = Layout.of(plan).shelf
  spines = spines_of(plan, rows)
  expect spines.size == plan.volumes.size

  var expected = Set<(Int, Int)>()
  for area in plan.picture.areas {
    for index, gap in shelf.gaps {
      if area.left >= gap.to or area.left + area.width <= gap.from { continue }
      column = spines[index + 1][0] - 1
      for y in area.top..area.top + area.height {
        if y < shelf.top_row { expected.add((column, 0)) }
        for row in 0..rows {
          if shows(y, row, rows, shelf.top_row, plan.picture.height) { expected.add((column, row)) }
        }
      }
    }

    if area.top >= shelf.top_row { continue }
    for index, slice in shelf.slices {
      for cell, column in spines[index] {
        for x in area.left..area.left + area.width {
          if shows(x, cell, spines[index].size, slice.from, slice.to) { expected.add((column, 0)) }
        }
      }
    }
  }

  var marks = Set<(Int, Int)>()
  for row, line in cells(App { ..App.new(plan), is_shelf_large }, rows) {
    for column, cell in line {
      if cell == '✗' { marks.add((column, row)) }
    }
  }

  expect marks == expected
}

test "no area is cut without a mark, or marked without a cut" (sketch: Sketch, rows: Rows) {
  plan = sketch.plan()
  for area in plan.picture.areas {
    alone = Plan { ..plan, picture: Picture { ..plan.picture, areas: [area] } }
    expect cells(App.new(alone), rows).any(line => line.has('✗'))
      == not Layout.of(alone).cuts[0].is_whole()
  }
}

// Returns the colour in which these words first appear.
fn color_of(words: Str, app: App) -> Color? {
  var frame = Frame.new((120, 61))
  draw(edit frame, app, Layout.of(app.plan))
  frame.runs().flat_map(runs => runs).first_where(run => run.text.contains(words))?.style.color
}

test "an outline is green if its area is whole, red if it's cut, and yellow if it's selected" {
  var app = App { ..App.new(every_kind_of_cut()), area: 2 }
  expect color_of("Ship", app) == good and color_of("Sea", app) == bad
  app.switch_focus()
  expect color_of("Ship", app) == chosen and color_of("Sea", app) == bad

  trimmed = Area { name: "Moon", left: 1500, top: 0, width: 500, height: 5000 }
  expect color_of("└", with_area(trimmed, height: 12_000)) == bad
}

test "an area that's near a fold has a cut area's colour, and no mark" {
  var app = App.new(Plan { ..three_volumes(), fold_margin_mm: 0.801 })
  expect color_of("Moon", app) == bad and drawn(app) == drawn(App.new(three_volumes()))
  app.switch_focus()
  expect color_of("Moon", app) == chosen
  expect color_of("Moon", App.new(Plan { ..three_volumes(), fold_margin_mm: 0.8 })) == good
}

test "a title that doesn't fit is red, and so is its label" {
  var app = App { ..App.new(three_volumes()), is_shelf_large: true }
  app.select(1, 0)
  app.move_story(-1, 0)
  expect color_of("1✓", app) == :green and color_of("2✗", app) == :red
  expect color_of("E", app) == :rgb(255, 255, 255) and color_of("d", app) == bad
}

test "thin books beside thick ones don't push the end of the shelf out of view" {
  sketch = Sketch {
    first: [331, 383],
    later: [[323, 283, 395], [], [], []],
    corners: [],
    gap: 0,
    spine_height: 1,
  }

  // Five spines and four gaps need 24 columns.
  lines = drawn(App.new(sketch.plan()), (each(24..=100), 2))
  expect lines[1].words().list().join(" ") == "1✗ 2✗ 3✗ 4✗ 5✗"
  expect lines[0].words().all(spine => spine.char_count() >= 4)
}

test "a long shelf scrolls, and keeps the marks at its edges" {
  // Each spine is four columns, so every fifth column is a gap, and all of them cut the sea.
  area = Area { name: "Sea", left: 0, top: 2399, width: 3000, height: 1 }
  volumes = List.filled(30, plan.Volume { title: "Part" })
  var app = App.new(Plan { title: "Long", picture: Picture { areas: [area] }, volumes })
  app.select(15, 0)
  columns = each(20..30)
  row = drawn(app, (columns, 2))[0].char_list()
  expect row.size == columns
  for column, cell in row {
    expect (cell == '✗') == ((column - columns / 2).floor_mod(5) == 2)
  }
}

test "on a long shelf, a cut is marked beside the selected book" {
  volumes = List.filled(30, plan.Volume { title: "Part" })
  selected = each(0..29)
  gap = Layout.of(Plan { title: "Long", volumes }).shelf.gaps[selected]
  area = Area { name: "Moon", left: gap.from, top: 2399, width: 1, height: 1 }
  var app = App.new(Plan { title: "Long", picture: Picture { areas: [area] }, volumes })
  app.select(selected + each(0, 1), 0)
  expect drawn(app)[9].count("✗") == 1
}

test "a title that doesn't fit is marked below its spine" {
  var app = App.new(three_volumes())
  app.select(1, 0)
  app.move_story(-1, 0)
  expect drawn(app)[10].words().list().join(" ") == "1✓ 2✗ 3✓"
}

test "the large shelf has the titles down the spines" {
  lines = drawn(App { ..App.new(three_volumes()), is_shelf_large: true }, (30, 21))
  expect lines[7..12].map(line => line.char_list()[2]) == "Early".char_list()
}

test "a title's second line is to the left of its first" {
  var plan = three_volumes()
  plan.volumes[1].title = "Abcdefghijkl Mnopqrstuvwx"
  lines = drawn(App { ..App.new(plan), is_shelf_large: true }, (30, 41))
  expect lines.any(line => line.contains("x░l"))
}

// Returns the large shelf of a set with one thick book, which has room for ten letters in a line.
fn with_title(title: Str) -> App {
  volume = plan.Volume { title, stories: [plan.Story { title: "Tale", pages: 2000 }] }
  var one = Plan { ..three_volumes(), picture: Picture {}, volumes: [volume] }
  one.lettering.letter_width_mm = 8
  App { ..App.new(one), is_shelf_large: true }
}

test "a title that has more lines than the preview has room for ends in an ellipsis" {
  lines = drawn(with_title("Collected Stories Part Two"), (4, 11))
  expect lines[..10].map(line => "{line.char_list()[0]}").join("").contains("Stories…")
}

type WordSize = Int where 1 <= it <= 5
type Words = List<(WordSize, Bool)> where 1 <= it.size <= 8
type Columns = Int where 4 <= it <= 16

test "a title is drawn whole if there's room, and with an ellipsis if there isn't" (
  words: Words,
  columns: Columns,
  rows: Rows,
) {
  title = words.map(((size, is_wide)) => (if is_wide { "雪" } else { "a" }).repeat(size)).join(" ")
  app = with_title(title)
  layout = Layout.of(app.plan)
  lines = layout.books[0].title.lines

  // A line takes two columns, and a letter takes one row, however wide it is.
  has_room = 2 * lines.size <= spine_columns(app, layout, columns, rows)[0]
    and lines.all(line => line.char_count() <= rows)
  shown = drawn(app, (columns, rows + 1)).join("")
  expect shown.contains("…") == not has_room
  expect not has_room or ["a", "雪"].all(letter => shown.count(letter) == title.count(letter))
}

test "any plan can be drawn at any size" (plan: Plan, columns: u8, rows: u8, is_shelf_large: Bool) {
  expect drawn(App { ..App.new(plan), is_shelf_large }, (Int(columns), Int(rows))).size <= rows
}

test "each spine shows its own slice of the artwork" {
  // Three bands of grey, which meet in the gaps.
  ppm = "P6 40 1 255 " + "aaa".repeat(11) + "bbb".repeat(18) + "ccc".repeat(11)
  plan = Plan { ..three_volumes(), picture: Picture { width: 4000, height: 10_000 } }
  app = App { ..App.new(plan), artwork: Frozen.of(artwork.Artwork.from_ppm(ppm)) }
  var frame = Frame.new((14, 2))
  draw(edit frame, app, Layout.of(plan))

  painted = frame.runs()[0].filter(run => not run.text.is_blank())
  expect painted.map(run => run.text) == ["▀▀▀▀", "▀▀▀▀", "▀▀▀▀"]
  expect painted.map(run => run.style.color)
    == [:rgb('a', 'a', 'a'), :rgb('b', 'b', 'b'), :rgb('c', 'c', 'c')]
}
