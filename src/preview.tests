import ./plan { Picture, Plan }
import ./samples { every_kind_of_cut, three_volumes }

fn drawn(app: App, size: (Int, Int) = (30, 11)) -> List<Text> {
  var frame = Frame.new(size)
  draw(edit frame, app, Layout.of(app.plan))
  frame.text().lines().map(line => Text(line.trim()))
}

fn with_area(area: Area, height: plan.Count = 10_000) -> App {
  App.new(Plan { ..three_volumes(), picture: Picture { width: 4000, height, areas: [area] } })
}

test "an area that's whole has a closed outline on its spine" {
  lines = drawn(App.new(three_volumes()), (30, 21))
  expect lines[2] == "░░░░░░ ┌Moon─┐░░░ ░░░░░░"
  expect lines[7] == "░░░░░░ └─────┘░░░ ░░░░░░"
  expect lines[20] == "1✓       2✓       3✓"
  expect not lines.any(line => line.contains("✗"))
}

test "a gap is marked where it cuts an area" {
  lines = drawn(with_area(Area { name: "Moon", left: 500, top: 1000, width: 1500, height: 3000 }))
  expect lines[..5].join("\n") == """
    ░░░░ ░░░░ ░░░░
    ░░┌─✗─┐░░ ░░░░
    ░░│░✗░│░░ ░░░░
    ░░└─✗─┘░░ ░░░░
    ░░░░ ░░░░ ░░░░
    """
}

test "a cut of one pixel is marked, and so is an area that's lost in a gap" {
  expect drawn(with_area(Area { name: "Star", left: 1000, top: 0, width: 1, height: 1 }))[0]
    == "░░░░✗░░░░ ░░░░"
  expect drawn(with_area(Area { name: "Star", left: 999, top: 0, width: 1, height: 1 }))[0]
    == "░░░□ ░░░░ ░░░░"
}

test "an area that's trimmed off is marked at the head" {
  area = Area { name: "Moon", left: 1500, top: 0, width: 500, height: 10 }
  expect drawn(with_area(area, height: 12_000))[0] == "░░░░ ✗✗░░ ░░░░"
}

test "every gap and every head that cuts an area is marked" {
  expect drawn(App.new(every_kind_of_cut())).join("\n") == """
    ░░✗✗✗✗✗✗✗✗✗✗✗✗
    ░░░░ ░░░░ ░░░░
    ░░░░ ░░░░✗░░░░
    ░░░░ ░░░░ ░░░░
    ░░░░ ┌─┐░ ░░░░
    ░░░░ └─┘░ ░░░░
    ░░░░ ░░░░ ░░░░
    ░░░░ ░░░░ ░░░░
    ┌───✗────✗───┐
    └───✗────✗───┘
    1✓   2✓   3✓
    """
}

test "an area that's lost in a gap, above the head of the spines, is marked" {
  area = Area { name: "Star", left: 1100, top: 0, width: 10, height: 10 }
  expect drawn(with_area(area, height: 12_000))[0] == "░░░░✗░░░░ ░░░░"
}

test "one area's outline doesn't hide another's cut" {
  var areas: List<Area> = [
    Area { name: "Moon", left: 1500, top: 0, width: 500, height: 10 },
    Area { name: "Ship", left: 1220, top: 2000, width: 1560, height: 5000 },
  ]

  if each(false, true) { areas.reverse() }
  plan = Plan { ..three_volumes(), picture: Picture { width: 4000, height: 12_000, areas } }
  expect drawn(App.new(plan))[0] == "░░░░ ✗✗─┐ ░░░░"
}

test "a title that doesn't fit is marked below its spine" {
  var app = App.new(three_volumes())
  app.select(1, 0)
  app.move_story(-1, 0)
  expect drawn(app)[10].words().list().join(" ") == "1✓ 2✗ 3✓"
}

test "the large shelf has the titles down the spines" {
  lines = drawn(App { ..App.new(three_volumes()), is_shelf_large: true }, (30, 21))
  expect lines[7..12].map(line => line.char_list()[2]) == "Early".char_list()
}

test "any plan can be drawn at any size" (plan: Plan, columns: u8, rows: u8, is_shelf_large: Bool) {
  expect drawn(App { ..App.new(plan), is_shelf_large }, (Int(columns), Int(rows))).size <= rows
}

test "each spine shows its own slice of the artwork" {
  // Three bands of grey, which meet in the gaps.
  ppm = "P6 40 1 255 " + "aaa".repeat(11) + "bbb".repeat(18) + "ccc".repeat(11)
  plan = Plan { ..three_volumes(), picture: Picture { width: 4000, height: 10_000 } }
  app = App { ..App.new(plan), artwork: Frozen.of(artwork.Artwork.from_ppm(ppm)) }
  var frame = Frame.new((14, 2))
  draw(edit frame, app, Layout.of(plan))

  painted = frame.runs()[0].filter(run => not run.text.is_blank())
  expect painted.map(run => run.text) == ["▀▀▀▀", "▀▀▀▀", "▀▀▀▀"]
  expect painted.map(run => run.style.color)
    == [:rgb('a', 'a', 'a'), :rgb('b', 'b', 'b'), :rgb('c', 'c', 'c')]
}
