// Moves that clear every problem. A search may suggest any, and only those that pass the checks
// here reach the designer.
import ./layout { Layout }
import ./plan { Place, Plan, Story, Volume }
import ./wording

// Sends a story to the end of another volume.
pub data Move { from: Place, to: Size }

pub type Proposal {
  pub readonly before: Plan,
  // In the order of their stories along the shelf.
  pub readonly moves: List<Move>,
  pub readonly after: Plan,
  // Each volume's new page count.
  pub readonly pages: List<Int>,
}

// Whether each move sends an unpinned story to another volume, and they're in order along the
// shelf, so that no story is sent twice.
fn are_allowed(moves: [Move], volumes: [Volume]) -> Bool {
  moves.all(move => {
    move.from.volume < volumes.size
      and move.from.row < volumes[move.from.volume].stories.size
      and not volumes[move.from.volume].stories[move.from.row].is_pinned
      and move.to < volumes.size
      and move.to != move.from.volume
  })
    and every i in 1..moves.size {
      (moves[i - 1].from.volume, moves[i - 1].from.row) < (moves[i].from.volume, moves[i].from.row)
    }
}

fn rearranged(plan: Plan, moves: [Move]) -> Plan {
  leaving = Set.of(moves.map(move => move.from))
  var volumes = List.filled_by(plan.volumes.size, index => {
    volume = plan.volumes[index]
    var stories = List<Story>()
    for row, story in volume.stories {
      if not leaving.has(Place { volume: index, row }) { stories.push(story) }
    }

    Volume { ..volume, stories }
  })

  for move in moves {
    volumes[move.to].stories.push(plan.volumes[move.from.volume].stories[move.from.row])
  }

  Plan { ..plan, volumes }
}

// Returns none if a move isn't allowed, or they'd empty a volume or leave a problem.
pub fn Proposal.of(plan: Plan, moves: [Move]) -> Proposal? {
  if not are_allowed(moves, plan.volumes) { return none }
  after = rearranged(plan, moves)
  for index, volume in after.volumes {
    if volume.stories.is_empty() and not plan.volumes[index].stories.is_empty() { return none }
  }

  layout = Layout.of(after)
  if not wording.problems(layout).is_empty() { return none }
  Proposal { before: plan, moves, after, pages: layout.books.map(book => book.pages.total) }
}

// Returns where the story at `place` ends up. A place in an empty lane stays as it is.
pub fn Proposal.new_place(self, place: Place) -> Place {
  some(index) = @moves.find_where(move => move.from == place) else {
    gone_above =
      @moves.count(move => move.from.volume == place.volume and move.from.row < place.row)
    return Place { ..place, row: place.row - gone_above }
  }

  volume = @moves[index].to
  arrivals_from_here = @moves[index..].count(move => move.to == volume)
  Place { volume, row: @after.volumes[volume].stories.size - arrivals_from_here }
}
