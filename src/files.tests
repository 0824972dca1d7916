import file_details
import sim
import tasks
import ./testing/machine
import ./testing/samples { three_volumes, with_first_story_in }

with machine

// Whether the folder has this plan, and no report of any other.
fn holds(plan: Plan) -> Bool {
  layout = Layout.of(plan)
  (Fs.files.get("set/plan.json") is some(saved) and saved == plan.to_json())
    and (Fs.files.get("set/slices.csv") is not some(slices)
      or slices == reports.slices(plan, layout))
    and (Fs.files.get("set/contents.txt") is not some(contents)
      or contents == reports.contents(plan, layout))
}

test "no crash or failure loses the plan, or leaves reports that don't fit it" {
  (before, after) = (three_volumes(), with_first_story_in(1))
  save("set", before, :known(none), () => {})

  is_saved = simulate(() => sim.with_crashes(() => {
    expect holds(before) or holds(after)
    save("set", after, :known(Frozen.of(before)), () => {}) catch _ { return false }
    true
  }))

  Disk.restart(Sim.below(9))
  expect holds(after) or (holds(before) and not is_saved)
  expect not is_saved or (Fs.files.has("set/slices.csv") and Fs.files.has("set/contents.txt"))
}

test "a save replaces a report that's a link, and leaves what it led to" {
  path: Path = "set/{each("contents.txt", "slices.csv")}"
  Fs.files["set/linked"] = copy "old figures".bytes
  file_details.make_symlink("linked", path)
  save("set", three_volumes(), :known(none), () => {})
  expect io.list("set").all(entry => entry.stat.kind is :file) and holds(three_volumes())
  expect Fs.files["set/linked"] == "old figures"
}

test "of two copies that save at once, one is told of the other" {
  before = three_volumes()
  save("set", before, :known(none), () => {})
  volumes: List<Size> = [1, 2]
  has_saved = tasks.map(volumes, volume => {
    save(
      "set",
      with_first_story_in(volume),
      :known(Frozen.of(three_volumes())),
      () => {},
    ) catch ChangedElsewhere(_) {
      return false
    }

    true
  })

  expect has_saved[0] != has_saved[1]
  expect holds(with_first_story_in(if has_saved[0] { 1 } else { 2 }))
}
