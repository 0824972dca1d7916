// The fold margin, on the screen and in the saved files.
import csv
import server/scenarios { HostProcess }
import ./testing/keystrokes { ctrl_u, escape, set_height, set_limits, set_margin, set_options }
import ./testing/program {
  exit_after, heading, in_sample, press, saved_problems, start, text_of, unwrapped,
}

// Returns the rows of slices.csv, less their problems.
fn saved_measurements() -> List<Text> {
  csv.rows(text_of("set/slices.csv"), ',').map(row => row[..11].join(","))
}

test "the Ship is near a fold once the margin is a thousandth more than its distance"
    with scenarios {
  in_sample(() => {
    program = start()
    expect heading(press(program, "")).ends_with("✗ 1 area cut, 1 title too big")
    expect unwrapped(press(program, "o")).contains("│ Fold margin (mm) 0 │")
    _ = press(program, escape)
    expect heading(press(program, set_margin("2.836"))).ends_with("✗ 1 area cut, 1 title too big")

    screen = press(program, set_margin("2.837"))
    expect heading(screen).ends_with("✗ 1 area cut, 1 area near a fold, 1 title too big")
    expect screen.contains("✗ Ship 2.8 mm from fold") and screen.contains("✗ Whale cut at 3|4")
    expect press(program, "u").contains("✓ Ship")
  })
}

test "the line about the selected area says that it's near a fold" with scenarios {
  in_sample(() => {
    program = start()
    expect press(program, set_margin("4.5") + each("", "v") + "\tj")
      .contains("\nShip: 690–1210 px, 2.8 mm from fold\n")
    expect press(program, "j").contains("\nWhale: 1560–2080 px, cut at 3|4\n")
    expect press(program, "k" + set_margin("2.836")).contains("\nShip: 690–1210 px, whole\n")
  })
}

test "a margin that's out of range, too fine or blank is refused" with scenarios {
  in_sample(() => {
    program = start()
    expect press(program, set_margin(each("-1", "2.8371", "10000.001", "")))
      .contains("Fold margin (mm) must be from 0 to 10000")
    expect not press(program, escape).contains("unsaved")
  })
}

test "the margin is saved, and changes only the problems in the reports" with scenarios {
  in_sample(() => {
    first = start()
    _ = press(first, "s")
    (measurements, contents) = (saved_measurements(), text_of("set/contents.txt"))

    screen = press(first, set_margin("4.5"))
    expect screen.contains("3 areas near a fold")
    for line in ["✗ Moon 4.4 mm", "✗ Ship 2.8 mm", "✗ Lighthouse 3.2 mm"] {
      expect screen.contains("{line} from fold")
    }

    expect exit_after(first, "sq") == 0
    expect saved_measurements() == measurements and text_of("set/contents.txt") == contents
    expect saved_problems() == [
      "Moon is 4.4 mm from fold",
      "",
      "Ship is 2.8 mm from fold",
      "",
      "",
      "cuts Whale",
      "",
      "",
      "title is 11.6 mm too wide; Lighthouse is 3.2 mm from fold",
    ]

    reopened = unwrapped(press(start(), "o"))
    expect reopened.contains("│ Fold margin (mm) 4.5 │") and not reopened.contains("stale")
  })
}

test "a move changes which areas are near a fold" with scenarios {
  in_sample(() => {
    screen = press(start(), set_margin("3") + "L")
    for words in [
      "shelf 232.4 mm",
      "✗ Moon cut",
      "✗ Whale cut",
      "✓ Ship",
      "✗ Lighthouse 2.9 mm from fold",
    ] {
      expect screen.contains(words)
    }
  })
}

test "an area that's near a fold takes its place among the other problems" with scenarios {
  in_sample(() => {
    screen = press(start(), set_margin("3") + set_limits("", "576") + set_height(2085) + "s")
    expect unwrapped(screen).contains(
      "✗ 1 area cut, 1 area near a fold, 1 title too big, 1 book too thick, picture 1 px short"
    )
    expect saved_problems()[2]
      == "Ship is 2.8 mm from fold; 32 pages too many; picture is 1 px short"
  })
}

test "f leaves no area near a fold" with scenarios {
  in_sample(() => {
    program = start()
    expect press(program, set_margin("3") + "f").contains("Enter apply")
    expect heading(press(program, "\r")).ends_with("✓ no problems")
    expect press(program, set_margin("10000") + "f").contains("none exists")
  })
}

// A new set with a margin of 2, whose slices are 0 to 240 and 260 to 500. Its one area is selected.
fn with_two_books(scene: fn(HostProcess)) {
  in_sample(() => {
    scenarios.remove_file("set/plan.json")
    scenarios.remove_file("set/picture.ppm")
    program = start()
    options = set_options([
      (:picture_width, "500"),
      (:picture_height, "6000"),
      (:leaf, "0.1"),
      (:covers, "16"),
    ]) + set_margin("2")
    books = "t{ctrl_u}One\raTale\t150\rnTwo\raTale\t150\r"
    expect press(program, options + books + "\taFace\t70\t5000\t100\t100\r").contains("shelf 50 mm")
    scene(program)
  })
}

fn move_face(left: Int, top: Int = 5000) -> Text { "e\t{ctrl_u}{left}\t{ctrl_u}{top}\r" }

test "an area that nears a gap is clear, then near the fold, and then only cut" with scenarios {
  with_two_books(program => {
    expect heading(press(program, move_face(120))).ends_with("✓ no problems")
    expect press(program, move_face(121)).contains("✗ Face 1.9 mm from fold")
    expect press(program, move_face(140)).contains("✗ Face 0 mm from fold")
    expect press(program, set_margin("0")).contains("✓ Face")

    screen = press(program, "u" + move_face(141))
    expect screen.contains("✗ Face cut at 1|2") and heading(screen).ends_with("✗ 1 area cut")
  })
}

test "the ends of the shelf are folds too" with scenarios {
  with_two_books(program => {
    expect heading(press(program, move_face(each(20, 380)))).ends_with("✓ no problems")
    expect press(program, move_face(19) + "s").contains("✗ Face 1.9 mm from fold")
    expect saved_problems() == ["Face is 1.9 mm from fold", "", ""]
    expect press(program, move_face(381) + "s").contains("✗ Face 1.9 mm from fold")
    expect saved_problems() == ["", "", "Face is 1.9 mm from fold"]
  })
}

test "the head and the foot aren't folds, and an area that the head cuts is only cut"
    with scenarios {
  with_two_books(program => {
    expect heading(press(program, move_face(70, each(4020, 5900)))).ends_with("✓ no problems")
    expect heading(press(program, move_face(121, 4019) + "s")).ends_with("✗ 1 area cut")
    expect saved_problems() == ["head cuts Face", "", ""]
  })
}
