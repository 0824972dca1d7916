// A picture that stops short of the head of the spines, and a picture.ppm of another shape.
import server/scenarios { read_file, write_file }
import ./plan { Plan }
import ./testing/keystrokes { ctrl_u, set_height }
import ./testing/program {
  exit_after, heading, in_sample, press, reports_of, saved_problems, start, text_of,
}
import ./testing/screen { Screen, blank_artwork }

test "a picture that's one row short of the head is a problem" with scenarios {
  in_sample(() => {
    scenarios.remove_file("set/picture.ppm")
    program = start()
    expect heading(press(program, set_height(2086) + "s"))
      .ends_with("✗ 1 area cut, 1 title too big")
    expect text_of("set/slices.csv").contains("spine,1,Harbour Lights,480,0,42,160,0,548,0,2086,\r")

    expect heading(press(program, set_height(2085)))
      .ends_with("✗ 1 area cut, 1 title too big, picture 1 px short")
    expect press(program, "s").contains("Saved")
    short = "picture is 1 px short"
    expect saved_problems() == [
      short,
      "",
      short,
      "",
      short,
      "cuts Whale",
      short,
      "",
      "title is 11.6 mm too wide; {short}",
    ]
  })
}

test "three thin books leave most of their spines bare, until the picture is taller"
    with scenarios {
  in_sample(() => {
    scenarios.remove_file("set/plan.json")
    scenarios.remove_file("set/picture.ppm")
    program = start()
    story = "aTale\t300\r"
    expect heading(press(program, "t{ctrl_u}One\r{story}nTwo\r{story}nThree\r{story}"))
      .ends_with("shelf 71.8 mm  ✗ picture 5872 px short")
    expect heading(press(program, set_height(8272))).ends_with("✓ no problems")
  })
}

test "the screen gives both sizes while the options aren't the picture's shape" with scenarios {
  in_sample(() => {
    program = start()
    for height in [2180, 2220] {
      expect not press(program, set_height(height)).contains("150×110")
    }

    for height in [2400, 2179, 2221] {
      screen = press(program, set_height(height))
      expect screen.contains("150×110") and screen.contains("3000×{height}")
    }

    expect not press(program, "uuuuu").contains("150×110")
    expect press(program, "rrrrr").contains("3000×2221")

    // It isn't a problem, and changes nothing that's saved.
    screen = press(program, "s")
    expect screen.contains("Saved") and screen.contains("3000×2221")
    expect heading(screen).ends_with("✗ 1 area cut, 1 title too big")
    for (name, text) in reports_of(Plan.from_json(text_of("set/plan.json"))) {
      expect read_file("set/{name}") == text
    }

    expect exit_after(program, "q") == 0
    scenarios.remove_file("set/picture.ppm")
    expect not press(start(), "").contains("×")
  })
}

type Side = Int where 1 <= it <= 40
type Scale = Int where 1 <= it <= 60
type Slip = Int where -70 <= it <= 70

// The options are a multiple of the artwork's size, give or take about one of the artwork's pixels.
test "there's a warning exactly when neither way of scaling comes within a pixel" (
  width: Side,
  height: Side,
  scale: Scale,
  slips: (Slip, Slip),
) {
  (wide, high) = (max(width * scale + slips.0, 1), max(height * scale + slips.1, 1))
  var screen = Screen(Plan { ..Plan.new(), picture: plan.Picture { width: wide, height: high } })
  screen.app.artwork = blank_artwork(width, height)
  text = screen.press(each("", "v")).text()

  agrees = (F64(high * width) / F64(wide) - F64(height)).abs() <= 1.0
    or (F64(wide * height) / F64(high) - F64(width)).abs() <= 1.0
  expect text.contains("×") == not agrees
  expect agrees or (text.contains(" {width}×{height}") and text.contains(" {wide}×{high}"))
}

test "picture.ppm is only read at the start" with scenarios {
  in_sample(() => {
    program = start()
    _ = press(program, "")
    write_file("set/picture.ppm", "P6 30 30 255 {"...".repeat(30 * 30)}")
    for key in ["j", "s"] { expect not press(program, key).contains("The shapes differ") }
    expect exit_after(program, "q") == 0
    expect press(start(), "")
      .contains("The shapes differ: picture.ppm is 30×30, options say 3000×2200.")
  })
}
