// What the keys do to the plan: moving, pinning, adding, editing, removing and undo.
import server/scenarios
import ./files
import ./plan { Area, Plan, Story, Volume }
import ./testing/keystrokes { ctrl_u, delete, set_option, shift_right }
import ./testing/machine
import ./testing/program { heading, in_sample, press, start, unwrapped }
import ./testing/samples { every_kind_of_cut, three_volumes }
import ./testing/screen { Screen, after_typing, order_after, selected }

test "a story moves between lanes and within one" {
  expect order_after(shift_right) == "B|AC|DE"
  expect order_after("jL") == "A|CB|DE"
  expect order_after("JLLJ") == "B|C|DEA"
  expect order_after("lLK") == "AB||CDE"
  expect order_after("HKlljLJ") == "AB|C|DE"
  expect order_after("lLhL") == "AB||CDE"
}

test "moving a story recalculates both books" {
  frame = after_typing("L")
  expect selected(frame) == "2✓ Ash 31"
  expect ["64 pp", "8.4 mm", "240 pp", "17.2 mm"].all(words => frame.text().contains(words))
}

test "moves are undone and redone, one at a time" {
  expect order_after("LLu") == "B|AC|DE"
  expect order_after("LLuuu") == "AB|C|DE"
  expect order_after("LLuurrr") == "B|C|ADE"
  expect order_after("LuJr") == "BA|C|DE"
  expect order_after("LKu") == "AB|C|DE"  // K had nowhere to go, so there's nothing of it to undo.
}

type Stroke = h | j | k | l | move_h | move_j | move_k | move_l | u | r

test "no run of moves loses a story, and undo goes all the way back" (strokes: List<Stroke>) {
  keys = strokes
    .map(stroke => {
      if stroke.name.strip_prefix("move_") is some(letter) {
        letter.upper_ascii()
      } else {
        Text(stroke.name)
      }
    })
    .join("")
  expect order_after(keys).bytes.sorted() == "ABCDE||"
  expect order_after(keys + "u".repeat(strokes.size)) == "AB|C|DE"
}

table Step     | keys: Str {
  go_left      | "h"
  go_down      | "j"
  go_up        | "k"
  go_right     | "l"
  move_left    | "H"
  move_down    | "J"
  move_up      | "K"
  move_right   | "L"
  add_story    | "aFir\t12\r"
  edit_story   | "e\t{ctrl_u}77\r"
  remove_story | "x"
  pin          | "p"
  add_lane     | "nExtra\r"
  retitle_lane | "t!\r"
  remove_lane  | "X"
  undo         | "u"
  redo         | "r"
}

type Steps = List<Step> where it.size <= 30

// The lanes and the cursor, as README.md and NOTES.md describe them.
data Desk { lanes: List<Volume>, lane: Int = 0, row: Int = 0 }

fn Desk.after(take self, step: Step) -> Desk {
  count = @lanes[@lane].stories.size
  match step {
    :go_left => @lane -= 1
    :go_right => @lane += 1
    :go_up => @row -= 1
    :go_down => @row += 1
    :move_up | :move_down => {
      other = if step is :move_up { @row - 1 } else { @row + 1 }
      if 0 <= other < count {
        @lanes[@lane].stories.swap(@row, other)
        @row = other
      }
    }
    :move_left | :move_right => {
      other = if step is :move_left { @lane - 1 } else { @lane + 1 }
      if count > 0 and 0 <= other < @lanes.size and not @lanes[@lane].stories[@row].is_pinned {
        story = @lanes[@lane].stories.remove(@row)
        (@lane, @row) = (other, min(@row, @lanes[other].stories.size))
        @lanes[@lane].stories.insert(@row, story)
      }
    }
    :add_story => {
      if count > 0 { @row += 1 }
      @lanes[@lane].stories.insert(@row, Story { title: "Fir", pages: 12 })
    }
    :edit_story => if count > 0 { @lanes[@lane].stories[@row].pages = 77 }
    :remove_story => if count > 0 { _ = @lanes[@lane].stories.remove(@row) }
    :pin => if count > 0 {
      @lanes[@lane].stories[@row].is_pinned = not @lanes[@lane].stories[@row].is_pinned
    }
    :add_lane => {
      @lane += 1
      @lanes.insert(@lane, Volume { title: "Extra" })
    }
    :retitle_lane => @lanes[@lane].title = "{@lanes[@lane].title}!"
    :remove_lane => if count == 0 and @lanes.size > 1 { _ = @lanes.remove(@lane) }
    :undo | :redo => {}
  }

  @lane = max(min(@lane, @lanes.size - 1), 0)
  @row = max(min(@row, @lanes[@lane].stories.size - 1), 0)
  self
}

test "the keys do to the plan what they do to plain lists, and s saves it" (steps: Steps)
    with machine {
  var screen = Screen(three_volumes(), (30, 6))
  var desk = Desk { lanes: three_volumes().volumes }, past = List<Desk>(), future = List<Desk>()
  for step in steps {
    // With no story to edit, there's no form to take the rest of those keys.
    is_idle = step is :edit_story and desk.lanes[desk.lane].stories.is_empty()
    _ = screen.press(if is_idle { "e" } else { step.keys })

    if step is :undo and past.pop() is some(earlier) { future.push(replace(edit desk, earlier)) }
    if step is :redo and future.pop() is some(later) { past.push(replace(edit desk, later)) }
    next = desk.after(step)
    if next.lanes != desk.lanes {
      past.push(desk)
      future.clear()
    }

    desk = next
    expect screen.app.plan.value == Plan { ..three_volumes(), volumes: desk.lanes }
    expect screen.app.cursor.volume == desk.lane and screen.app.cursor.row == desk.row
    expect screen.app.has_unsaved_changes() == (desk.lanes != three_volumes().volumes)
  }

  _ = screen.press("s")
  expect files.read_plan("set") == Plan { ..three_volumes(), volumes: desk.lanes }
}

test "a pinned story is marked, and says why it won't go sideways" {
  expect not after_typing(each("", "pp", "pu", "\tp")).text().contains("◆")
  text = after_typing("jp").text()
  expect text.count("◆") == 1 and text.words().list().join(" ").contains("│Birch 50◆│")
  expect text.contains("Birch: volume 1, pages 39–88, pinned")
  expect after_typing("lp" + each("H", "L", shift_right)).text().contains("is pinned to its volume")
  expect order_after("pLJ") == "BA|C|DE" and order_after("ppL") == "B|AC|DE"
}

test "stories are added, edited and removed" {
  expect order_after("aFir\t12\r") == "AFB|C|DE"
  expect selected(after_typing("aFir\t12\r")) == "1✓ Fir 12"
  expect selected(after_typing("jes\t{ctrl_u}5\r")) == "1✗ Birchs 5"  // 7.6 mm is too thin.
  expect order_after("jxxxe") == "|C|DE" and order_after("xxaQuince\t1\r") == "Q|C|DE"
  expect order_after("xaFir\t12\ruu") == "AB|C|DE"
}

test "volumes are added and retitled, and only an empty one is removed" {
  expect order_after("nExtra\rhL") == "B|A|C|DE"
  expect after_typing("lt Years\r").text().contains("2 Middle Years")
  expect order_after("X") == "AB|C|DE" and order_after("lLhX") == "AB|CDE"

  var screen = Screen(Plan.new())
  expect screen.press("X").text().contains("at least one volume")
}

test "areas are marked, edited and removed" {
  expect selected(after_typing("\taStar\t990\t0\t20\t20\r")) == "✗ Star cut at 1|2 1✓"
  expect selected(after_typing("\te\t{ctrl_u}2500\r")) == "✗ Moon cut at 2|3 1✓"
  expect selected(after_typing("\txxe")) == "none marked 1✓"
  expect selected(after_typing("\taStar\t990\t0\t20\t20\ru")) == "✓ Moon 1✓"
}

test "only the selected area is edited or removed" {
  var screen = Screen(every_kind_of_cut()), expected = every_kind_of_cut()
  _ = screen.press("\tjjes\t{ctrl_u}1\t{ctrl_u}2\t{ctrl_u}3\t{ctrl_u}4\rjx")
  expected.picture.areas[2] = Area { name: "Ships", left: 1, top: 2, width: 3, height: 4 }
  _ = expected.picture.areas.remove(3)
  expect screen.app.plan.value == expected

  // The options form leaves the areas alone too.
  _ = screen.press("o!\r")
  expect screen.app.plan.value == Plan { ..expected, title: "Tales!" }
}

test "Tab goes to the areas, where the arrows leave the stories alone" {
  expect selected(after_typing("\tj")) == "✓ Moon 1✓"
  expect selected(after_typing("\tjL\t")) == "1✓ Ash 31"
}

test "a change of options recalculates the shelf" {
  text = after_typing(set_option(:section_pages, "64")).text()
  expect text.contains("256 pp") and text.contains("shelf 45.6 mm")
}

type Choices = List<u8> where it.size <= 1000

test "no keys put the selection outside the plan" (choices: Choices) with machine {
  set_time_limit(120s)
  var screen = Screen(three_volumes())
  _ = screen.press("")
  for choice in choices {
    events = screen.session.active_events()
    screen.session.send_event(events[choice % events.size])
    _ = screen.answer("")

    // Random keys seldom fill a form in correctly.
    if screen.app.dialog is some(:form(form)) and choice % 2 == 0 {
      _ = screen.press("{ctrl_u}2\t".repeat(form.entries.size) + "\r")
    }

    (plan, cursor) = (screen.app.plan, screen.app.cursor)
    expect cursor.row < max(plan.volumes[cursor.volume].stories.size, 1)
    expect screen.app.area < max(plan.picture.areas.size, 1)
  }
}

test "Delete removes a story, and Enter edits one" with scenarios {
  in_sample(() => {
    program = start()
    screen = press(program, "j" + delete)
    expect screen.contains("\nRemoved Low Water. Press u to undo.\n")
    expect screen.contains("\n│448 pp ") and heading(screen).contains("shelf 227.6 mm")

    form = unwrapped(press(program, "u\r"))
    expect ["Edit the story", "│ Title Low Water │", "│ Pages 47 │"].all(row => form.contains(row))
  })
}

test "Delete removes an area, and Enter edits the next" with scenarios {
  in_sample(() => {
    program = start()
    screen = press(program, "\tjj" + delete)
    expect screen.contains("\nRemoved Whale. Press u to undo.\n")
    expect heading(screen).ends_with("✗ 1 title too big")

    form = unwrapped(press(program, "\r"))
    expect form.contains("Edit the area")
    for row in [
      "Name Lighthouse", "Left (px) 2620", "Top (px) 480", "Width (px) 260", "Height (px) 960",
    ] {
      expect form.contains("│ {row} │")
    }
  })
}

test "X says why a volume can't be removed, or that it has been" with scenarios {
  in_sample(() => {
    program = start()
    screen = press(program, "X")
    expect screen.contains("\nMove this volume's stories out first.\n")
      and not screen.contains("unsaved")
    expect press(program, "nExtra\rX").contains("\nRemoved Extra. Press u to undo.\n")
  })
}
