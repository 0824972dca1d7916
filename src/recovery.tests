// These tests run the real main, and do what its screen of 80 by 24 says about rescued work.
import file_details
import io
import system { FileTime }
import server/scenarios { write_file }
import ./plan { Plan }
import ./testing/keystrokes { ctrl_c, escape }
import ./testing/program { exit_after, heading, in_sample, press, saved_plan, start }
import ./testing/samples { sea_stories }

const newer = "The saved plan is newer, and would be replaced."

fn rename_to_plan(name: Str) {
  scenarios.main_host().run_function(() => io.rename("set/{name}", "set/plan.json"))
}

fn set_modified(name: Str, nanoseconds: Int) {
  time = FileTime.from_seconds(1_000_000_000, nanoseconds)
  scenarios.main_host().run_function(() => file_details.set_times("set/{name}", time, time))
}

test "the notice says to quit first, and when later work has been saved" with scenarios {
  in_sample(() => {
    expect exit_after(start(), "L" + ctrl_c) == 130
    program = start()
    screen = press(program, "")
    expect screen.contains("To use unsaved-1.json, quit first, then rename it to plan.json.")
    expect not screen.contains("newer")

    scenarios.wait(3s)
    expect exit_after(program, "Jsq") == 0
    expect press(start(), "").contains(newer)

    if each(false, true) {
      scenarios.remove_file("set/plan.json")
    } else {
      for name in ["plan.json", "unsaved-1.json"] { set_modified(name, 0) }
    }

    later = press(start(), "")
    expect later.contains("unsaved-1.json") and not later.contains("newer")
  })
}

test "if the rescue's time can't be read, the notice says that the plan may be newer"
    with scenarios {
  in_sample(() => {
    scenarios.main_host().run_function(() => {
      file_details.make_symlink("unsaved-1.json", "set/unsaved-1.json")
    })

    expect press(start(), "").contains("The saved plan may be newer, and would be replaced.")
  })
}

test "if the rescue is renamed while the program is open, s says how to open it" with scenarios {
  in_sample(() => {
    expect exit_after(start(), "L" + ctrl_c) == 130
    program = start()
    _ = press(program, "")
    rename_to_plan("unsaved-1.json")
    expect press(program, "s")
      .contains("To open the changed plan, quit without saving and start again.")

    _ = press(program, escape)
    expect exit_after(program, "qd") == 0
    expect saved_plan(start()).volumes[1].stories[0].title == "The Pilot's Daughter"
  })
}

type Tick = Int where 0 <= it <= 3
type Ticks = List<Tick> where 1 <= it.size <= 3

// Each file was modified at its own tick, so the highest number needn't be the latest.
test "doing as the notice says opens the rescue, and never replaces later work unawares" (
  saved_at: Tick?,
  rescued_at: Ticks,
) with scenarios {
  in_sample(() => {
    if saved_at is some(tick) {
      set_modified("plan.json", tick)
    } else {
      scenarios.remove_file("set/plan.json")
    }

    for index, tick in rescued_at {
      name = "unsaved-{index + 1}.json"
      write_file("set/{name}", Plan { ..sea_stories(), title: "Rescue {index + 1}" }.to_json())
      set_modified(name, tick)
    }

    var program = start()
    notice = press(program, "")
    is_later = saved_at is some(tick) and tick > rescued_at[rescued_at.size - 1]
    expect notice.contains(newer) == is_later and notice.contains("newer") == is_later

    quits = notice.contains("quit first")
    if quits { expect exit_after(program, "q") == 0 }
    rename_to_plan("unsaved-{rescued_at.size}.json")
    if quits { program = start() }
    expect heading(press(program, "")).starts_with("Rescue {rescued_at.size} ")
  })
}
