import server/scenarios { HostProcess }
import ./testing/keystrokes { escape, set_option, set_options, set_size }
import ./testing/program { heading, in_sample, press, proposed, saved_plan, start }
import ./testing/samples { Sketch, sea_stories }
import ./testing/screen { Screen }

const scaled_notice = "The protected areas were scaled with the picture."
const not_scaled_notice = "The protected areas weren't scaled, and need checking."

fn saved_areas(program: HostProcess) -> List<Text> {
  saved_plan(program).picture.areas.map(area => {
    "{area.name} {area.left}, {area.top}, {area.width}, {area.height}"
  })
}

test "a sharper scan has the same problems and the same answer, and is one step for undo"
    with scenarios {
  in_sample(() => {
    program = start()
    screen = press(program, set_size(6000, 4400))
    expect screen.contains("✗ Whale cut at 3|4") and screen.contains(scaled_notice)
    expect heading(screen).ends_with("✗ 1 area cut, 1 title too big")
    areas = saved_areas(program)
    expect areas[0] == "Moon 260, 660, 720, 720" and areas[2] == "Whale 3120, 3120, 1040, 840"

    expect proposed(press(program, "f")).starts_with(
      "Eight Bells from 4 to 1; The Lamp Trimmer from 4 to 3; Dead Reckoning from 4 to 5; Volume"
    )
    _ = press(program, escape)
    _ = press(program, "u")
    expect saved_plan(program) == sea_stories()
  })
}

test "on a smaller picture, each edge is rounded outwards" with scenarios {
  in_sample(() => {
    program = start()
    screen = press(program, set_size(1000, 733))
    expect heading(screen).contains("✗ 1 area cut") and screen.contains("✗ Whale cut")
    expect saved_areas(program) == [
      "Moon 43, 109, 121, 121",
      "Ship 230, 253, 174, 241",
      "Whale 520, 519, 174, 141",
      "Lighthouse 873, 159, 87, 321",
    ]
  })
}

test "the areas only scale if both sides change, and the shape is within a pixel" with scenarios {
  in_sample(() => {
    program = start()
    expect press(program, set_size(6000, 4401)).contains(scaled_notice)
    expect saved_areas(program)[0] == "Moon 260, 660, 720, 721"

    for (width, height) in [(6000, 4402), (3000, 2199)] {
      expect press(program, "u" + set_size(width, height)).contains(not_scaled_notice)
      expect saved_areas(program)[0] == "Moon 130, 330, 360, 360"
    }

    expect press(program, "u" + set_size(1000, 700)).contains("must be enough to hold Ship.")
  })
}

test "there's no notice about scaling unless the size changes and there are areas" with scenarios {
  in_sample(() => {
    keys = each(set_option(:gap, "3"), "\txxxx" + set_size(6000, each(4400, 4402)))
    screen = press(start(), keys)
    expect heading(screen).contains("unsaved") and not screen.contains("scaled")
  })
}

type NewWidth = Int where 1 <= it <= 200
type Nudge = Int where -3 <= it <= 3

// The new size is near to the sketch's shape, on either side of the limit.
test "a change of size is one step for undo, and the screen says what became of the areas" (
  sketch: Sketch,
  new_width: NewWidth?,
  nudge: Nudge,
) {
  before = sketch.plan()
  width = new_width else 60
  height = max(width * 40 / 60 + nudge, 1)
  var screen = Screen(before)
  text = screen.press(set_size(width, height)).text()

  areas = before.picture.areas
  is_scaled = width != 60
    and height != 40
    and ((F64(40 * width) / 60.0 - F64(height)).abs() <= 1.0
      or (F64(60 * height) / 40.0 - F64(width)).abs() <= 1.0)
  fits = areas.all(area => area.left + area.width <= width and area.top + area.height <= height)
  if not is_scaled and not fits {
    expect text.contains("must be enough to hold") and screen.app.plan.value == before
    return
  }

  after = screen.app.plan.picture
  has_notice = not areas.is_empty() and (width, height) != (60, 40)
  expect after.width == width and after.height == height
  expect text.contains("areas were scaled") == (has_notice and is_scaled)
  expect text.contains("areas weren't scaled, and need checking") == (has_notice and not is_scaled)
  _ = screen.press("u")
  expect screen.app.plan.value == before
}

test "a new size and a new fold margin, in one visit to the options, are one change"
    with scenarios {
  in_sample(() => {
    program = start()
    screen = press(program, set_options([
      (:picture_width, "6000"),
      (:picture_height, "4400"),
      (:fold_margin, "3"),
    ]))
    expect screen.contains(scaled_notice) and screen.contains("✗ Ship 2.8 mm from fold")

    undone = press(program, "u")
    expect undone.contains("✓ Ship") and not undone.contains("unsaved")
    _ = press(program, "r")
    expect saved_plan(program).fold_margin_mm == 3
    expect saved_areas(program)[1] == "Ship 1380, 1520, 1040, 1440"
  })
}
