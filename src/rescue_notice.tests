// The notice about rescued work at the start, and what comes of doing as it says.
import file_details
import io
import system { FileTime }
import server/scenarios { read_file, write_file }
import ./main
import ./plan { Plan }
import ./testing/keystrokes { ctrl_c, escape }
import ./testing/machine
import ./testing/program {
  exit_after, heading, in_sample, press, saved_plan, start, text_of, unwrapped,
}
import ./testing/samples { sea_stories, three_volumes }

const newer = "The saved plan is newer, and would be replaced."

fn rename_to_plan(name: Str) {
  scenarios.main_host().run_function(() => io.rename("set/{name}", "set/plan.json"))
}

fn set_modified(name: Str, nanoseconds: Int) {
  time = FileTime.from_seconds(1_000_000_000, nanoseconds)
  scenarios.main_host().run_function(() => file_details.set_times("set/{name}", time, time))
}

fn rescue_advice(count: Str, name: Str) -> Text {
  "Found {count}.\nTo use {name}, quit first, then rename it to plan.json."
}

test "work that was rescued when the terminal closed is named at the next start" with scenarios {
  in_sample(() => {
    program = start()
    _ = press(program, "L")
    program.signal(:hup)
    expect program.wait_for_exit(10s) is not none
    expect press(start(), "").contains(rescue_advice("a rescued plan", "unsaved-1.json"))
  })
}

test "the next start names the newest work, though a lower number was free" with scenarios {
  in_sample(() => {
    write_file("set/unsaved-2.json", "two")
    expect exit_after(start(), "L" + ctrl_c) == 130
    expect Plan.from_json(text_of("set/unsaved-3.json")).volumes[1].stories.size == 7
    expect press(start(), "").contains(rescue_advice("2 rescued plans", "unsaved-3.json"))
  })
}

test "the first key clears the notice and does its job, and rescued files stay" with scenarios {
  in_sample(() => {
    write_file("set/unsaved-2.json", "two")
    write_file("set/unsaved-10.json", "ten")
    program = start()
    expect press(program, "").contains(rescue_advice("2 rescued plans", "unsaved-10.json"))
    screen = press(program, "j")
    expect not screen.contains("unsaved") and screen.contains("Low Water: volume 1")

    expect exit_after(program, "sq") == 0
    expect read_file("set/unsaved-2.json") == "two" and read_file("set/unsaved-10.json") == "ten"
  })
}

type Numbers = List<u64> where it.size <= 6

const other_names: List<Text> = [
  "unsaved-.json", "unsaved-9x.json", "unsaved--9.json", "unsaved-+9.json", "unsaved-9.json.bak",
  "unsaved-9", "my-unsaved-9.json", "9.json",
]

test "the notice names the rescued file with the highest number, and counts them all" (
  drawn: Numbers,
  is_padded: Bool,
  is_new: Bool,
) with scenarios {
  in_sample(() => {
    if is_new { scenarios.remove_file("set/plan.json") }
    numbers = Set.of(drawn).keys().sorted()

    // Zeros in front make the lowest number's name the longest.
    names = List.filled_by(numbers.size, i => {
      "unsaved-{if is_padded and i == 0 { "0".repeat(30) } else { "" }}{numbers[i]}.json"
    })

    for name in names + other_names { write_file("set/{name}", name) }
    program = start()
    screen = unwrapped(press(program, ""))
    if names.last() is some(highest) {
      count = if names.size == 1 { "a rescued plan" } else { "{names.size} rescued plans" }
      expect screen.contains(rescue_advice(count, highest).replace("\n", " "))
    } else {
      expect not screen.contains("rescued")
    }

    expect not press(program, "l").contains("rescued") and exit_after(program, "sq") == 0
    for name in names + other_names { expect read_file("set/{name}") == name }
  })
}

test "a folder that can't be listed still opens, and the notice says so" with machine {
  run_as_written()
  Fs.files["set/plan.json"] = three_volumes().to_json().into_bytes()
  Fs.list.answer_next(:failed(:denied))
  Stdin.after(1s, "q")
  expect main.main() == 0 and Stdout.out.contains("Can't look for rescued work")
}

test "the notice says to quit first, and when later work has been saved" with scenarios {
  in_sample(() => {
    expect exit_after(start(), "L" + ctrl_c) == 130
    program = start()
    screen = press(program, "")
    expect screen.contains("To use unsaved-1.json, quit first, then rename it to plan.json.")
    expect not screen.contains("newer")

    scenarios.wait(3s)
    expect exit_after(program, "Jsq") == 0
    expect press(start(), "").contains(newer)

    if each(false, true) {
      scenarios.remove_file("set/plan.json")
    } else {
      for name in ["plan.json", "unsaved-1.json"] { set_modified(name, 0) }
    }

    later = press(start(), "")
    expect later.contains("unsaved-1.json") and not later.contains("newer")
  })
}

test "if the rescue's time can't be read, the notice says that the plan may be newer"
    with scenarios {
  in_sample(() => {
    scenarios.main_host().run_function(() => {
      file_details.make_symlink("unsaved-1.json", "set/unsaved-1.json")
    })

    expect press(start(), "").contains("The saved plan may be newer, and would be replaced.")
  })
}

test "if the rescue is renamed while the program is open, s says how to open it" with scenarios {
  in_sample(() => {
    expect exit_after(start(), "L" + ctrl_c) == 130
    program = start()
    _ = press(program, "")
    rename_to_plan("unsaved-1.json")
    expect press(program, "s")
      .contains("To open the changed plan, quit without saving and start again.")

    _ = press(program, escape)
    expect exit_after(program, "qd") == 0
    expect saved_plan(start()).volumes[1].stories[0].title == "The Pilot's Daughter"
  })
}

type Tick = Int where 0 <= it <= 3
type Ticks = List<Tick> where 1 <= it.size <= 3

// Each file was modified at its own tick, so the highest number needn't be the latest.
test "doing as the notice says opens the rescue, and never replaces later work unawares" (
  saved_at: Tick?,
  rescued_at: Ticks,
) with scenarios {
  in_sample(() => {
    if saved_at is some(tick) {
      set_modified("plan.json", tick)
    } else {
      scenarios.remove_file("set/plan.json")
    }

    for index, tick in rescued_at {
      name = "unsaved-{index + 1}.json"
      write_file("set/{name}", Plan { ..sea_stories(), title: "Rescue {index + 1}" }.to_json())
      set_modified(name, tick)
    }

    var program = start()
    notice = press(program, "")
    is_later = saved_at is some(tick) and tick > rescued_at[rescued_at.size - 1]
    expect notice.contains(newer) == is_later and notice.contains("newer") == is_later

    quits = notice.contains("quit first")
    if quits { expect exit_after(program, "q") == 0 }
    rename_to_plan("unsaved-{rescued_at.size}.json")
    if quits { program = start() }
    expect heading(press(program, "")).starts_with("Rescue {rescued_at.size} ")
  })
}
