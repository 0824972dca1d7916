// What the later books on a shelf could still do to clear its problems, going by their thicknesses
// alone. It's never too gloomy, so a search can give up wherever this does.
//
// A *change* is a story that leaves a volume, or arrives in one. So a move is two changes.
import ./puzzle { Puzzle }
import ./spans { Span, Spans }

// For each volume, and for the end of the shelf, how many sections may come before it.
type Starts = List<Spans>

pub type Outlook {
  // The sections on the whole shelf.
  pub readonly total: Int,
  // No book may have a count of sections outside this.
  bounds: Span,
  // The starts that would put a gap through an area.
  hazards: Starts,
  // For each count of changes from 0 up, the starts from which the rest could manage with so many.
  layers: List<Frozen<Starts>> = [],
}

pub fn Outlook.new(puzzle: Puzzle, total: Int, bounds: Span) -> Outlook {
  hazards = puzzle.hazards(total)
  by_volume = List.filled_by(puzzle.bins.size, volume => {
    if volume == 0 { Spans.of([]) } else { hazards.after(volume) }
  })

  Outlook { total, bounds, hazards: by_volume }
}

// Works back from the end of the shelf. `ways` is given a volume and the next one's starts, and
// lists that volume's.
fn Outlook.starts(self, ways: fn(Size, Spans) -> List<Span>) -> Starts {
  var starts = List.filled(@hazards.size + 1, Spans.of([Span { low: @total, high: @total }]))
  for volume in reverse 0..@hazards.size {
    starts[volume] = Spans.of(ways(volume, starts[volume + 1])).without(@hazards[volume])
  }

  starts
}

// The starts from which a book with so many sections ends at one of `ends`.
fn starts_for(sections: Span, ends: Spans) -> List<Span> {
  if sections.is_empty() { return [] }
  ends.runs.map(end => Span { low: end.low - sections.high, high: end.high - sections.low })
}

// Whether any thicknesses at all would clear the problems, however many moves they took.
pub fn Outlook.has_hope(self, puzzle: Puzzle) -> Bool {
  starts = @starts((volume, ends) => starts_for(puzzle.reach_on_shelf(volume, @total), ends))
  starts[0].meet(Span { low: 0, high: 0 })
}

// The most changes that `allows` can be asked about. It's -1 at first.
pub fn Outlook.depth(self) -> Int { @layers.size - 1 }

// Looks one change further.
pub fn Outlook.deepen(edit self, puzzle: Puzzle) {
  changes = @layers.size
  starts = @starts((volume, ends) => {
    var found = List<Span>()
    for here in 0..=changes {
      sections = puzzle.reach(volume, puzzle.bins[volume].load, 0, here).within(@bounds)
      found.append(
        if here == 0 {
          starts_for(sections, ends)
        } else {
          starts_for(sections, @layers[changes - here].value[volume + 1])
        }
      )
    }

    found
  })

  @layers.push(Frozen.of(starts))
}

// Whether the books from `volume` on might manage with so many changes, from one of these starts.
pub fn Outlook.allows(self, volume: Size, starts: Span, changes: Int) -> Bool {
  changes >= 0 and @layers[changes].value[volume].meet(starts)
}
