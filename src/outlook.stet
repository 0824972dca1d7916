// What the later books on a shelf could still do to clear its problems, going by their thicknesses
// alone. It's never too gloomy, so a search can give up wherever this does.
//
// A book's *start* is how many sections come before it. Starts are worked out backward from the end
// of the shelf, one book at each step, so that a step is short however long the shelf is.
//
// A *change* is a story that leaves a volume, or arrives in one. So a move is two changes.
import ./puzzle { Hazards, Puzzle }
import ./spans { Span, Spans }

// The starts from which a book with so many sections ends at one of `ends`.
fn starts_for(sections: Span, ends: Spans) -> List<Span> {
  if sections.is_empty() { return [] }
  ends.runs.map(end => Span { low: end.low - sections.high, high: end.high - sections.low })
}

// Finds whether any thicknesses at all would clear the problems, on a shelf of `total` sections.
pub type Sieve {
  pub readonly total: Int,
  hazards: Hazards,
  // The book that it has got back to, and that book's starts.
  volume: Size,
  starts: Spans,
}

pub fn Sieve.new(puzzle: Puzzle, total: Int) -> Sieve {
  Sieve {
    total,
    hazards: puzzle.hazards(total),
    volume: puzzle.bins.size,
    starts: Spans.of([Span.at(total)]),
  }
}

// Returns none until it knows.
pub fn Sieve.has_hope(self) -> Bool? {
  if @volume > 0 and not @starts.runs.is_empty() { none } else { @starts.meet(Span.at(0)) }
}

// Returns roughly how much work it was.
pub fn Sieve.step(edit self, puzzle: Puzzle) -> Int {
  @volume -= 1
  found = starts_for(puzzle.reach_on_shelf(@volume, @total), @starts)
  @starts = @hazards.safe_starts(@volume, Spans.of(found))
  10 + puzzle.areas()
}

// The same, for each limit on the changes from 0 up.
pub type Outlook {
  pub readonly total: Int,
  hazards: Hazards,
  books: Size,
  // No book may have a count of sections outside this.
  bounds: Span,
  // For each count of changes, the starts of the shelf's end and then of each book, from the last.
  starts: List<Frozen<Spans>> = [],
}

pub fn Outlook.new(puzzle: Puzzle, total: Int, bounds: Span) -> Outlook {
  Outlook { total, hazards: puzzle.hazards(total), books: puzzle.bins.size, bounds }
}

fn Outlook.position(self, volume: Size, changes: Int) -> Int {
  changes * (@books + 1) + @books - volume
}

pub fn Outlook.is_ready_for(self, changes: Int) -> Bool { @starts.size > @position(0, changes) }

// Returns roughly how much work it was.
pub fn Outlook.step(edit self, puzzle: Puzzle) -> Int {
  (changes, volume) = (@starts.size / (@books + 1), @books - @starts.size % (@books + 1))
  if volume == @books {
    @starts.push(Frozen.of(Spans.of([Span.at(@total)])))
    return 1
  }

  var found = List<Span>()
  for here in 0..=changes {
    sections = puzzle.reach(volume, puzzle.bins[volume].load, 0, here).within(@bounds)
    found.append(starts_for(sections, @starts[@position(volume + 1, changes - here)]))
  }

  work = 10 + 2 * changes + found.size
  starts = @hazards.safe_starts(volume, Spans.of(found))
  @starts.push(Frozen.of(starts))
  work + @starts[@starts.size - 1].runs.size
}

// Whether the books from `volume` on might manage with so many changes, from one of these starts.
pub fn Outlook.allows(self, volume: Size, starts: Span, changes: Int) -> Bool {
  changes >= 0 and @starts[@position(volume, changes)].value.meet(starts)
}
