import ./plan { Binding, Picture }
import ./testing/samples { Sketch, three_volumes }

fn move(volume: Size, row: Size, to: Size) -> Move { Move { from: Place { volume, row }, to } }

// No arrangement of these books has a problem.
fn easy(take plan: Plan) -> Plan {
  plan.picture = Picture { width: 1, height: 1000 }
  plan.binding = Binding { covers_mm: 100 }
  plan
}

test "moved stories go to the end in their order along the shelf, and the rest keep theirs" {
  moves = [move(0, 0, 1), move(1, 0, 0), move(2, 0, 1)]
  proposal = Proposal.of(easy(three_volumes()), moves) else panic("it was refused")
  expect proposal.after.volumes.map(volume => volume.stories.map(story => story.title).join(" "))
    == ["Birch Cedar", "Ash Damson", "Elm"]
  expect proposal.pages == [256, 48, 96]
}

test "moves that break a rule are refused" {
  var plan = easy(three_volumes())
  plan.volumes[2].stories[1].is_pinned = true
  expect Proposal.of(plan, [move(2, 0, 0)]) is not none
  expect Proposal.of(plan, [move(2, 1, 0)]) is none  // It's pinned.
  expect Proposal.of(plan, [move(1, 0, 0)]) is none  // It empties a volume.
  expect Proposal.of(plan, [move(0, 0, 1), move(0, 0, 2)]) is none
  expect Proposal.of(plan, [move(0, 1, 1), move(0, 0, 1)]) is none
  expect Proposal.of(plan, [each(move(0, 0, 0), move(0, 0, 3), move(0, 2, 1), move(3, 0, 1))])
    is none

  plan.binding.most_pages = 208
  expect Proposal.of(plan, [move(2, 0, 1)]) is none  // It leaves a problem.
}

test "every story is found again at its new place" (sketch: Sketch, choices: [u8; 25]) {
  plan = easy(sketch.plan())
  var moves = List<Move>()
  for index, volume in plan.volumes {
    // The last story stays, so that no volume is emptied.
    for row in 0..volume.stories.size - 1 {
      to = choices[5 * index + row] % plan.volumes.size
      if to != index { moves.push(move(index, row, to)) }
    }
  }

  proposal = Proposal.of(plan, moves) else panic("it was refused")
  for index, volume in plan.volumes {
    for row, story in volume.stories {
      place = proposal.new_place(Place { volume: index, row })
      expect proposal.after.volumes[place.volume].stories[place.row] == story
    }
  }
}
