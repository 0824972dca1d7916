// These tests run the real main on a fake terminal that stops taking output.
import unix { SignalKind }
import ./files
import ./layout { Layout }
import ./main
import ./plan { Plan }
import ./wording
import ./testing/keystrokes { ctrl_c, ctrl_l, ctrl_z, escape }
import ./testing/machine { Stall }
import ./testing/samples { sea_stories }

with machine

table Nudge | keys: Str {
  select    | "j"
  reorder   | "J"
  shelf     | "v"
  options   | "o"
  find      | "f"
  redraw    | ctrl_l
  interrupt | ctrl_c
  suspend   | ctrl_z
  resize    | ""
  resume    | ""
}

type Nudges = List<Nudge> where it.size <= 4
type Stop = term | hup | int | quit

test "after a signal the work is rescued, whatever the program was doing when the terminal froze" (
  nudges: Nudges,
  frozen_after: u8,
  tears: Bool,
  stop: Stop,
) {
  run_as_written()
  Fs.files["set/plan.json"] = sea_stories().to_json().into_bytes()
  Stdin.after(1s, "L")
  for index, nudge in nudges {
    time = 2s + 1s * index
    if nudge is :resize { Terminal.after(time, 70 + index, 24) }
    if nudge is :resize { Signals.after(time, :winch) }
    if nudge is :resume { Signals.after(time, :cont) }
    if not nudge.keys.is_empty() { Stdin.after(time, nudge.keys) }
  }

  Signals.after(7s, SignalKind.from_name(stop.name) else panic("it's a signal"))
  with Stdout = Stall(1500ms + 1s * (frozen_after % 5), 60s, tears) { _ = main.main() }

  expect files.read_plan("set") == sea_stories()
  rescued = Plan.from_json(Fs.files["set/unsaved-1.json"])
  expect rescued.volumes[1].stories.any(story => story.title == "The Pilot's Daughter")
}

type Milliseconds = Int where 0 <= it <= 2000
type EarlyKeys = List<(Milliseconds, Bool)> where it.size <= 4

// The terminal stalls just before f, or just after it, so the proposal can't be drawn until that
// ends. Each early key is an Enter, if it has true, or an Esc.
test "no key that's sent before a proposal is drawn answers it, and one 0.3 s later does" (
  hides_search: Bool,
  stall_ms: Milliseconds,
  tears: Bool,
  early: EarlyKeys,
  accepts: Bool,
) {
  run_as_written()
  Fs.files["set/plan.json"] = sea_stories().to_json().into_bytes()
  Stdin.after(1s, "f")

  // The search needs its first few turns to find anything.
  searched = 1050ms
  for (delay, is_enter) in early.sorted() {
    Stdin.after(
      searched + Duration.from_ms(min(delay, stall_ms)),
      if is_enter { "\r" } else { escape },
    )
  }

  drawn = searched + Duration.from_ms(stall_ms + 1)
  Stdin.after(drawn + 300ms, if accepts { "\r" } else { escape })
  Stdin.after(drawn + 1s, "sq")
  Stdin.after(drawn + 2s, ctrl_c)
  stall = Stall(if hides_search { 999ms } else { 1001ms }, drawn, tears)
  expect (with Stdout = stall { main.main() }) == 0

  saved = files.read_plan("set") else panic("it was saved")
  expect if accepts {
    wording.problems(Layout.of(saved)).is_empty()
  } else {
    saved == sea_stories()
  }
}
