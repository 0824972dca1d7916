// Tries every arrangement that could be the best: all those of one move, then of two, and so on.
// Each of those rounds takes the shelf's possible totals of sections in turn, and for each it fills
// the volumes from left to right, turning back as soon as the outlook is hopeless.
import ./outlook { Outlook, Sieve }
import ./puzzle { Cost, Load, Puzzle, Solution }
import ./spans { Span }

// The volumes before `volume` are settled, and so are its pieces before position `first`.
data Draft {
  volume: Size = 0,
  first: Size = 0,
  load: Load = Load {},
  // The sections of the settled volumes, and the stories that aren't in those.
  start: Int = 0,
  rest: Load,
  // The stories that have left the volumes so far, or arrived in them.
  changes: Int = 0,
  moves: Int = 0,
  length: Int = 0,
  // The thinnest book will have at most `thinnest` sections, and the thickest at least `thickest`.
  thinnest: Int,
  thickest: Int,
}

// A draft, and how far its continuations have been tried. The first is to settle the volume as it
// is, and the others are to change one more piece.
data Branch {
  draft: Draft,
  next_piece: Size? = none,
  // The piece that was changed to get here, and where it was.
  changed: (Size, Size?)? = none,
}

pub type Thorough {
  // Totals that haven't been looked at yet, and those of the others that have hope.
  unsifted: Span,
  sieve: Sieve? = none,
  totals: List<Int> = [],
  // The number of moves in this round, and how many of the totals it has begun on.
  moves: Int = 1,
  begun: Size = 0,
  outlook: Frozen<Outlook>? = none,
  branches: List<Branch> = [],
  // Where each piece is. It's none if it has left its volume, and is on its way to a later one.
  places: List<Size?>,
}

// The plan has to have a problem, since this begins at one move.
pub fn Thorough.new(puzzle: Puzzle) -> Thorough {
  Thorough {
    unsifted: if has_room_for_longest(puzzle) { puzzle.totals } else { Span.empty() },
    places: puzzle.pieces.map(piece => some(piece.home.volume)),
  }
}

// The outlook doesn't know that a story can't be divided, and the rounds would take too long to
// find out that one fits nowhere.
fn has_room_for_longest(puzzle: Puzzle) -> Bool {
  longest = puzzle.pieces.max_by(piece => piece.length) else return true
  puzzle.bins.any(bin => puzzle.sections(bin.pinned.plus(longest.load)) <= bin.sections.high)
}

// Whether nothing can be better than `best`, or if that's none, whether there's no solution.
pub fn Thorough.is_finished(self, puzzle: Puzzle, best: Solution?) -> Bool {
  @unsifted.is_empty()
    and (@totals.is_empty() or @moves > (best?.cost.moves else puzzle.pieces.size))
}

// Takes one small step, and replaces `best` if it finds better. Returns roughly how much work that
// was.
pub fn Thorough.step(edit self, puzzle: Puzzle, edit best: Solution?) -> Int {
  if not @unsifted.is_empty() { return @sift(puzzle) }
  if @branches.is_empty() {
    @begin_next_total(puzzle, best)
    return 10 + puzzle.areas()
  }

  changes = 2 * @moves
  if edit @outlook is some(growing) and not growing.value.is_ready_for(changes) {
    return growing.edit_value(it => it.step(puzzle))
  }

  outlook = copy @outlook else panic("the branches have no outlook")
  @follow_branch(puzzle, outlook, edit best)
}

fn Thorough.sift(edit self, puzzle: Puzzle) -> Int {
  var sieve = @sieve.take() else Sieve(puzzle, @unsifted.low)
  work = sieve.step(puzzle)
  if sieve.has_hope() is some(has_hope) {
    if has_hope { @totals.push(sieve.total) }
    @unsifted.low += 1
  } else {
    @sieve = sieve
  }

  work
}

fn Thorough.begin_next_total(edit self, puzzle: Puzzle, best: Solution?) {
  total = @totals.get(@begun) else {
    (@moves, @begun) = (@moves + 1, 0)
    return
  }

  books = puzzle.bins.size
  draft = Draft {
    load: puzzle.bins[0].load,
    rest: puzzle.load,
    thinnest: total / books,
    thickest: total.ceil_div(books),
  }

  @begun += 1
  @outlook = Frozen.of(Outlook(puzzle, total, @bounds(draft, total, best)))
  @branches.push(Branch { draft })
}

// The sections that any of the draft's books may have, if it's to beat `best`.
fn Thorough.bounds(self, draft: Draft, total: Int, best: Solution?) -> Span {
  anything = Span { low: 1, high: total }
  cost = best?.cost else return anything
  if cost.moves > @moves { return anything }
  spread = if draft.length < cost.length { cost.spread } else { cost.spread - 1 }
  if draft.thickest - draft.thinnest > spread { return Span.empty() }
  Span { low: draft.thickest - spread, high: draft.thinnest + spread }
}

fn Thorough.follow_branch(
  edit self,
  puzzle: Puzzle,
  outlook: Outlook,
  edit best: Solution?,
) -> Int {
  top = @branches.size - 1
  draft = @branches[top].draft
  from = @branches[top].next_piece else {
    @branches[top].next_piece = draft.first
    return @settle(draft, puzzle, outlook, edit best)
  }

  for index in from..puzzle.pieces.size {
    next = @with_change(draft, index, puzzle) else continue
    @branches[top].next_piece = index + 1
    if @is_promising(next, puzzle, outlook, best) {
      was = @places[index]
      @places[index] = if was == draft.volume { none } else { draft.volume }
      @branches.push(Branch { draft: next, changed: (index, was) })
    }

    return 1 + (index - from) / 8 + 2 * @moves - draft.changes
  }

  if @branches.remove(top).changed is some((index, was)) { @places[index] = was }
  1 + (puzzle.pieces.size - from) / 8
}

// Returns the draft with this piece taken out of its volume, or brought in, if it may be.
fn Thorough.with_change(self, draft: Draft, index: Size, puzzle: Puzzle) -> Draft? {
  (piece, place) = (puzzle.pieces[index], @places[index])
  if place is some(volume) and (volume < draft.volume or draft.moves == @moves) { return none }
  if draft.volume == puzzle.bins.size - 1 { return none }

  // Two pieces of one length from one volume would do just the same.
  if index > draft.first and @places[index - 1] == place {
    twin = puzzle.pieces[index - 1]
    if twin.length == piece.length and twin.home.volume == piece.home.volume { return none }
  }

  load = if place == draft.volume {
    draft.load.minus(piece.load)
  } else {
    draft.load.plus(piece.load)
  }

  next = Draft { ..draft, first: index + 1, load, changes: draft.changes + 1 }

  // One that's on its way was paid for when it left.
  if place is none { return next }
  Draft { ..next, moves: draft.moves + 1, length: draft.length + piece.length }
}

fn Thorough.is_promising(
  self,
  draft: Draft,
  puzzle: Puzzle,
  outlook: Outlook,
  best: Solution?,
) -> Bool {
  bounds = @bounds(draft, outlook.total, best)
  left = 2 * @moves - draft.changes
  for here in 0..=left {
    sections = puzzle.reach(draft.volume, draft.load, draft.first, here).within(bounds)
    ends = Span { low: draft.start + sections.low, high: draft.start + sections.high }
    if outlook.allows(draft.volume + 1, ends, left - here) { return true }
  }

  false
}

// Goes on to the next volume if this one will do as it is. After the last, that's a solution.
fn Thorough.settle(
  edit self,
  draft: Draft,
  puzzle: Puzzle,
  outlook: Outlook,
  edit best: Solution?,
) -> Int {
  bin = puzzle.bins[draft.volume]
  sections = puzzle.sections(draft.load)
  (volume, start, rest) = (draft.volume + 1, draft.start + sections, draft.rest.minus(draft.load))
  books_left = puzzle.bins.size - volume
  will_do = (draft.load.stories > 0 or bin.load.stories == 0)
    and bin.sections.within(@bounds(draft, outlook.total, best)).distance(sections) == 0
    and outlook.allows(volume, Span.at(start), 2 * @moves - draft.changes)
    and puzzle.totals_to_hold(rest, books_left).distance(outlook.total - start) == 0
  if not will_do { return 2 }

  (thinnest, thickest) = (min(draft.thinnest, sections), max(draft.thickest, sections))
  if books_left == 0 {
    cost = Cost { moves: draft.moves, spread: thickest - thinnest, length: draft.length }
    if best is some(other) and other.cost <= cost { return 2 }
    best = Solution { volumes: @places.map(place => place else draft.volume), cost }
    return 2 + @places.size
  }

  next_bin = puzzle.bins[volume]
  var next = Draft {
    ..draft,
    volume,
    first: 0,
    load: next_bin.load,
    start,
    rest,
    thinnest,
    thickest,
  }

  for index in next_bin.first..next_bin.end {
    if @places[index] != volume {
      (next.load, next.changes) = (next.load.minus(puzzle.pieces[index].load), next.changes + 1)
    }
  }

  // The last volume takes whatever is still on its way.
  if books_left == 1 { next.load = rest }
  if @is_promising(next, puzzle, outlook, best) { @branches.push(Branch { draft: next }) }
  4 + (next_bin.end - next_bin.first) / 8 + 2 * @moves - draft.changes
}
