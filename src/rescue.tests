// The number that a rescue takes. rescue_on_exit.tests has when work is rescued, and
// rescue_notice.tests has the next start.
import tasks
import ./testing/machine
import ./testing/samples { three_volumes, with_first_story_in }

with machine

fn rescued_names() -> List<Text> { list("set").map(file => file.name) }

// Returns the name that a rescue takes, in a folder that has files with these numbers.
fn rescued_beside(numbers: [Text]) -> Text {
  Fs.files.clear()
  for number in numbers { Fs.files["set/unsaved-{number}.json"] = [] }
  path = save("set", three_volumes()) catch e { return "{e}" }
  expect io.read_text(path) == three_volumes().to_json()
  expect numbers.all(number => Fs.files["set/unsaved-{number}.json"].is_empty())
  path.display().trim_prefix("set/")
}

test "a rescue takes the number after the highest, however that's written" {
  expect rescued_beside([]) == "unsaved-1.json" and rescued_beside(["00"]) == "unsaved-1.json"
  expect rescued_beside(["0099", "7", "999x"]) == "unsaved-100.json"
  expect rescued_beside(["9".repeat(30)]) == "unsaved-1{"0".repeat(30)}.json"
}

test "the newest rescue is always the highest" (numbers: List<u32>) {
  name = rescued_beside(numbers.map(number => "{number}"))
  expect name == "unsaved-{Int(numbers.max() else 0) + 1}.json"
  expect rescued_names().last() == name
}

test "work is still rescued if the next number can't be found, or is too long" {
  expect rescued_beside(["1", "9".repeat(242)]) == "unsaved-2.json"
  Fs.list.answer_next(:failed(:denied))
  expect rescued_beside(["1", "5"]) == "unsaved-2.json"
}

test "two copies that are rescued at once take different numbers" {
  Fs.files["set/unsaved-4.json"] = []
  volumes: List<Size> = [1, 2]
  paths = simulate(only: [], () => tasks.map(volumes, volume => {
    save("set", with_first_story_in(volume))
  }))

  expect rescued_names() == ["unsaved-4.json", "unsaved-5.json", "unsaved-6.json"]
  for i, path in paths {
    expect io.read_text(path) == with_first_story_in(volumes[i]).to_json()
  }
}
