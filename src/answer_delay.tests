import ./files
import ./layout { Layout }
import ./main
import ./wording
import ./testing/keystrokes { ctrl_c, escape }
import ./testing/machine { Stall }
import ./testing/samples { one_heap, sea_stories }
import ./testing/screen { Screen }

with machine

type Milliseconds = Int where 0 <= it <= 2000
type EarlyKeys = List<(Milliseconds, Bool)> where it.size <= 4

// The terminal stalls just before f, or just after it, so the proposal can't be drawn until that
// ends. Each early key is an Enter, if it has true, or an Esc.
test "no key that's sent before a proposal is drawn answers it, and one 0.3 s later does" (
  hides_search: Bool,
  stall_ms: Milliseconds,
  tears: Bool,
  early: EarlyKeys,
  accepts: Bool,
) {
  run_as_written()
  Fs.files["set/plan.json"] = sea_stories().to_json().into_bytes()
  Stdin.after(1s, "f")

  // The search needs its first few turns to find anything.
  searched = 1050ms
  for (delay, is_enter) in early.sorted() {
    Stdin.after(
      searched + Duration.from_ms(min(delay, stall_ms)),
      if is_enter { "\r" } else { escape },
    )
  }

  drawn = searched + Duration.from_ms(stall_ms + 1)
  Stdin.after(drawn + 300ms, if accepts { "\r" } else { escape })
  Stdin.after(drawn + 1s, "sq")
  Stdin.after(drawn + 2s, ctrl_c)
  stall = Stall(if hides_search { 999ms } else { 1001ms }, drawn, tears)
  expect (with Stdout = stall { main.main() }) == 0

  saved = files.read_plan("set") else panic("it was saved")
  expect if accepts {
    wording.problems(Layout.of(saved)).is_empty()
  } else {
    saved == sea_stories()
  }
}

test "keys that are typed behind the Esc that stops a search don't answer its proposal" {
  var screen = Screen(one_heap())
  _ = screen.answer("f")
  _ = screen.wait(3)
  expect screen.answer(escape + each("\r", escape)).text().contains("Enter apply")
  expect screen.app.plan.value == one_heap()
  expect not screen.answer(escape).text().contains("Enter apply")
}
