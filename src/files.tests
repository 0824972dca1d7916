import file_details
import sim
import tasks
import ./plan { Place }
import ./testing/machine
import ./testing/samples { three_volumes }

with machine

fn with_first_story_in(volume: Size) -> Plan {
  var plan = three_volumes()
  plan.move_story(Place {}, Place { volume })
  plan
}

// Whether the folder has this plan, and no report of any other.
fn holds(plan: Plan) -> Bool {
  layout = Layout.of(plan)
  (Fs.files.get("set/plan.json") is some(saved) and saved == plan.to_json())
    and (Fs.files.get("set/slices.csv") is not some(slices)
      or slices == reports.slices(plan, layout))
    and (Fs.files.get("set/contents.txt") is not some(contents)
      or contents == reports.contents(plan, layout))
}

test "no crash or failure loses the plan, or leaves reports that don't fit it" {
  (before, after) = (three_volumes(), with_first_story_in(1))
  save("set", before, :known(none), () => {})

  is_saved = simulate(() => sim.with_crashes(() => {
    expect holds(before) or holds(after)
    save("set", after, :known(Frozen.of(before)), () => {}) catch _ { return false }
    true
  }))

  Disk.restart(Sim.below(9))
  expect holds(after) or (holds(before) and not is_saved)
  expect not is_saved or (Fs.files.has("set/slices.csv") and Fs.files.has("set/contents.txt"))
}

test "a save replaces a report that's a link, and leaves what it led to" {
  path: Path = "set/{each("contents.txt", "slices.csv")}"
  Fs.files["set/linked"] = copy "old figures".bytes
  file_details.make_symlink("linked", path)
  save("set", three_volumes(), :known(none), () => {})
  expect io.list("set").all(entry => entry.stat.kind is :file) and holds(three_volumes())
  expect Fs.files["set/linked"] == "old figures"
}

test "of two copies that save at once, one is told of the other" {
  before = three_volumes()
  save("set", before, :known(none), () => {})
  volumes: List<Size> = [1, 2]
  has_saved = tasks.map(volumes, volume => {
    save(
      "set",
      with_first_story_in(volume),
      :known(Frozen.of(three_volumes())),
      () => {},
    ) catch ChangedElsewhere(_) {
      return false
    }

    true
  })

  expect has_saved[0] != has_saved[1]
  expect holds(with_first_story_in(if has_saved[0] { 1 } else { 2 }))
}

// Returns the name that a rescue takes, in a folder that has files with these numbers.
fn rescued_beside(numbers: [Text]) -> Text {
  Fs.files.clear()
  for number in numbers { Fs.files["set/unsaved-{number}.json"] = [] }
  path = rescue("set", three_volumes()) catch e { return "{e}" }
  expect io.read_text(path) == three_volumes().to_json()
  expect numbers.all(number => Fs.files["set/unsaved-{number}.json"].is_empty())
  path.display().trim_prefix("set/")
}

test "a rescue takes the number after the highest, however that's written" {
  expect rescued_beside([]) == "unsaved-1.json" and rescued_beside(["00"]) == "unsaved-1.json"
  expect rescued_beside(["0099", "7", "999x"]) == "unsaved-100.json"
  expect rescued_beside(["9".repeat(30)]) == "unsaved-1{"0".repeat(30)}.json"
}

test "the newest rescue is always the highest" (numbers: List<u32>) {
  name = rescued_beside(numbers.map(number => "{number}"))
  expect name == "unsaved-{Int(numbers.max() else 0) + 1}.json"
  expect rescued_names("set").last() == name
}

test "work is still rescued if the next number can't be found, or is too long" {
  expect rescued_beside(["1", "9".repeat(242)]) == "unsaved-2.json"
  Fs.list.answer_next(:failed(:denied))
  expect rescued_beside(["1", "5"]) == "unsaved-2.json"
}

test "two copies that are rescued at once take different numbers" {
  Fs.files["set/unsaved-4.json"] = []
  volumes: List<Size> = [1, 2]
  paths = simulate(only: [], () => tasks.map(volumes, volume => {
    rescue("set", with_first_story_in(volume))
  }))

  expect rescued_names("set") == ["unsaved-4.json", "unsaved-5.json", "unsaved-6.json"]
  for i, path in paths {
    expect io.read_text(path) == with_first_story_in(volumes[i]).to_json()
  }
}
