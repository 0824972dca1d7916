// These tests run the real main, and find arrangements on its screen of 80 by 24.
import server/scenarios
import ./plan { Plan }
import ./testing/keystrokes { escape, set_limits }
import ./testing/program { exit_after, heading, in_sample, press, proposed, saved_plan, start }
import ./testing/samples { sea_stories }

fn volumes(pages: [Int]) -> Text {
  List.filled_by(pages.size, i => "Volume {i + 1}: {pages[i]} pages").join("; ")
}

fn titles(plan: Plan, volume: Size) -> Text {
  plan.volumes[volume - 1].stories.map(story => story.title).join("; ")
}

test "f solves the sample, in one step that can be undone" with scenarios {
  in_sample(() => {
    program = start()
    screen = press(program, "f")
    expect proposed(screen)
      == "Eight Bells from 4 to 1; The Lamp Trimmer from 4 to 3; Dead Reckoning from 4 to 5; "
        + volumes([544, 608, 704, 192, 544])
    expect not screen.contains("may not be the best")
    expect not press(program, escape).contains("unsaved")

    _ = press(program, "f")
    expect heading(press(program, "\r")).ends_with("shelf 232.4 mm  ✓ no problems")
    solved = saved_plan(program)
    expect titles(solved, 5).ends_with("Home on the Flood; Dead Reckoning")
    expect press(program, "f").contains("nothing to move")

    _ = press(program, "u")
    expect saved_plan(program) == sea_stories()
    _ = press(program, "r")
    expect saved_plan(program) == solved
  })
}

test "a pin outlasts an edit and a restart, and f works around it" with scenarios {
  in_sample(() => {
    first = start()
    expect press(first, "llljjjpL").contains("This story is pinned to its volume")
    expect press(first, "Ke!\r").contains("Dead Reckoning!: volume 4, pages 143–329, pinned")
    expect exit_after(first, "sq") == 0

    program = start()
    expect press(program, "").contains(" 187◆")
    expect proposed(press(program, "f"))
      == "Salt Horse from 2 to 4; The Grey Widow from 3 to 5; Fast Fish, Loose Fish from 3 to 5; "
        + volumes([480, 576, 192, 608, 704])
    _ = press(program, "\r")
    expect titles(saved_plan(program), 5).ends_with("The Grey Widow; Fast Fish, Loose Fish")
  })
}

test "f keeps to the page limits, or says that none exists" with scenarios {
  in_sample(() => {
    program = start()
    expect proposed(press(program, set_limits("224", "") + "f"))
      .ends_with("Middle Watch from 4 to 5; " + volumes([576, 608, 672, 224, 512]))
    _ = press(program, escape)
    expect press(program, set_limits("256", "") + "f").contains("none exists")
  })
}
