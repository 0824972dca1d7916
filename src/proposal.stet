// Moves that clear every problem. A search may suggest any, and only those that pass the checks
// here reach the designer.
import ./layout { Layout }
import ./plan { Place, Plan, Story, Volume }
import ./wording

// Sends a story to the end of another volume.
pub data Move { from: Place, to: Size }

pub type Proposal {
  pub readonly before: Plan,
  // In the order of their stories along the shelf.
  pub readonly moves: List<Move>,
  pub readonly after: Plan,
  // Each volume's new page count.
  pub readonly pages: List<Int>,
}

// Whether each move sends an unpinned story to another volume, and they're in order along the
// shelf, so that no story is sent twice.
fn are_allowed(moves: [Move], plan: Plan) -> Bool {
  moves.all(move => {
    plan.has_story_at(move.from)
      and not plan.volumes[move.from.volume].stories[move.from.row].is_pinned
      and move.to < plan.volumes.size
      and move.to != move.from.volume
  })
    and every i in 1..moves.size {
      (moves[i - 1].from.volume, moves[i - 1].from.row) < (moves[i].from.volume, moves[i].from.row)
    }
}

// The stories of a volume that no move names, in their order.
spec fn staying(plan: Plan, volume: Int, moves: [Move]) -> [Story] {
  range_list(0, plan.volumes[volume].stories.size)
    .filter(row => not moves.any(move => move.from.volume == volume and move.from.row == row))
    .map(row => plan.volumes[volume].stories[row])
}

spec fn arriving(plan: Plan, volume: Int, moves: [Move]) -> [Story] {
  moves
    .filter(move => move.to == volume)
    .map(move => plan.volumes[move.from.volume].stories[move.from.row])
}

// Whether these moves have been made, and nothing else has changed.
spec fn is_rearranged(before: Plan, after: Plan, moves: [Move]) -> Bool {
  after.volumes.size == before.volumes.size
    and (every i, volume in after.volumes {
      volume.title == before.volumes[i].title
        and volume.stories == staying(before, i, moves) + arriving(before, i, moves)
    })
    and after == Plan { ..before, volumes: after.volumes }
}

fn without_leavers(volume: Volume, index: Size, leaving: Set<Place>) -> Volume {
  claim result.title == volume.title
  claim result.stories
    == range_list(0, volume.stories.size)
      .filter(row => not leaving.has(Place { volume: index, row }))
      .map(row => volume.stories[row])

  var stories = List<Story>()
  for row, story in volume.stories {
    if not leaving.has(Place { volume: index, row }) { stories.push(story) }
  }

  Volume { ..volume, stories }
}

fn rearranged(plan: Plan, moves: [Move]) -> Plan {
  require moves.all(move => plan.has_story_at(move.from))
  claim is_rearranged(plan, result, moves)

  leaving = Set.of(moves.map(move => move.from))
  var volumes = List.filled_by(plan.volumes.size, index => {
    kept = without_leavers(plan.volumes[index], index, leaving)
    prove every row in 0..plan.volumes[index].stories.size {
      leaving.has(Place { volume: index, row })
        == moves.any(move => move.from.volume == index and move.from.row == row)
    }

    prove kept.stories == staying(plan, index, moves)
    kept
  })

  for done, move in moves {
    invariant volumes.size == plan.volumes.size
    invariant every i, volume in volumes { volume.title == plan.volumes[i].title }
    invariant every i, volume in volumes {
      volume.stories == staying(plan, i, moves) + arriving(plan, i, moves[..done])
    }

    volumes[move.to].stories.push(plan.volumes[move.from.volume].stories[move.from.row])
  }

  Plan { ..plan, volumes }
}

spec fn is_before(one: Place, other: Place) -> Bool {
  one.volume < other.volume or (one.volume == other.volume and one.row < other.row)
}

// Returns none if a move isn't allowed, or they'd empty a volume or leave a problem.
pub fn Proposal.of(plan: Plan, moves: [Move]) -> Proposal? {
  // It makes just the moves that it lists.
  claim if result is some(proposal) {
    proposal.before == plan
      and proposal.moves == moves
      and is_rearranged(plan, proposal.after, moves)
  }

  // No pinned story moves, none is sent twice or to its own volume, and no volume is emptied.
  claim if result is some(proposal) {
    (every move in moves {
      not plan.volumes[move.from.volume].stories[move.from.row].is_pinned
        and move.to != move.from.volume
        and move.to < plan.volumes.size
    })
      and (every i in 1..moves.size { is_before(moves[i - 1].from, moves[i].from) })
      and every i, volume in plan.volumes {
        if volume.stories.size > 0 { proposal.after.volumes[i].stories.size > 0 }
      }
  }

  // It leaves no problems, and has the page counts that the books will have.
  claim if result is some(proposal) {
    wording.problems(Layout.of(proposal.after)).is_empty()
      and proposal.pages == Layout.of(proposal.after).books.map(book => book.pages.total)
  }

  if not are_allowed(moves, plan) { return none }
  after = rearranged(plan, moves)
  for index, volume in after.volumes {
    if volume.stories.is_empty() and not plan.volumes[index].stories.is_empty() { return none }
  }

  layout = Layout.of(after)
  if not wording.problems(layout).is_empty() { return none }
  Proposal { before: plan, moves, after, pages: layout.books.map(book => book.pages.total) }
}

// Returns where the story at `place` ends up. A place in an empty lane stays as it is.
pub fn Proposal.new_place(self, place: Place) -> Place {
  some(index) = @moves.find_where(move => move.from == place) else {
    gone_above =
      @moves.count(move => move.from.volume == place.volume and move.from.row < place.row)
    return Place { ..place, row: place.row - gone_above }
  }

  volume = @moves[index].to
  arrivals_from_here = @moves[index..].count(move => move.to == volume)
  Place { volume, row: @after.volumes[volume].stories.size - arrivals_from_here }
}
