// Finds good arrangements quickly, by simulated annealing, in sets that are too large to search
// thoroughly. It never shows that one is the best, or that there's none.
//
// Each run begins with the shelf as it is, and tries random moves and swaps. At first a moved story
// counts for more than the problems, and by the end for far less.
import random
import ./puzzle { Cost, Hazards, Load, Puzzle, Solution }

// In a run, the weight of the problems goes from the first of these to the second.
const first_weight = 0.5
const last_weight = 200.0

// Every other run begins this much hotter, and cools during this part of its length. That lets a
// gap pass right through an area, when there's no solution on the nearer side.
const first_heat = 30.0
const hot_part = 0.8

// Short runs give an answer soon, and long ones give better answers.
const first_run_steps = 2000

pub type Annealing {
  rng: random.Rng = random.new(1),
  shelf: Arrangement,
  run_steps: Int = first_run_steps,
  steps_taken: Int = 0,
  is_hot: Bool = false,
  // For each total of sections that has come up.
  hazards: Map<Int, Frozen<Hazards>> = Map(),
}

data Arrangement {
  // Where each piece is, and what each volume holds.
  volumes: List<Size>,
  loads: List<Load>,
  sections: List<Int>,
  moves: Int = 0,
  length: Int = 0,
  // How far it is from having no problems, in pages. It's none until that has been measured.
  trouble: F64? = none,
}

fn Arrangement.of(puzzle: Puzzle) -> Arrangement {
  Arrangement {
    volumes: puzzle.pieces.map(piece => piece.home.volume),
    loads: puzzle.bins.map(bin => bin.load),
    sections: puzzle.bins.map(bin => puzzle.sections(bin.load)),
  }
}

fn Arrangement.send(edit self, index: Size, to: Size, puzzle: Puzzle) {
  (piece, from) = (puzzle.pieces[index], @volumes[index])
  more_moves = Int(from == piece.home.volume) - Int(to == piece.home.volume)
  @moves += more_moves
  @length += more_moves * piece.length
  @volumes[index] = to
  @loads[from] = @loads[from].minus(piece.load)
  @loads[to] = @loads[to].plus(piece.load)
  @sections[from] = puzzle.sections(@loads[from])
  @sections[to] = puzzle.sections(@loads[to])
}

fn Arrangement.cost(self) -> Cost {
  (some(thinnest), some(thickest)) = (@sections.min(), @sections.max()) else panic("no volumes")
  Cost { moves: @moves, spread: thickest - thinnest, length: @length }
}

pub fn Annealing.new(puzzle: Puzzle) -> Annealing { Annealing { shelf: Arrangement.of(puzzle) } }

// It's 0 exactly when there are no problems and no volume has been emptied.
fn Annealing.trouble(edit self, puzzle: Puzzle) -> F64 {
  total = @shelf.sections.sum()
  hazards = @hazards.get_or_insert_by(total, () => Frozen.of(puzzle.hazards(total)))
  section = puzzle.section_pages()
  var pages = F64(puzzle.totals.distance(total) * section), start = 0
  for volume, bin in puzzle.bins {
    (load, sections) = (@shelf.loads[volume], @shelf.sections[volume])
    if volume > 0 { pages += hazards.value.pages_to_clear(volume, start) }
    if load.stories == 0 and bin.load.stories > 0 { pages += F64(bin.load.pages) }

    // Counting pages and not sections rewards a step that only goes part of the way.
    if sections > bin.sections.high {
      pages += F64(puzzle.printed_pages(load) - bin.sections.high * section)
    } else if sections < bin.sections.low {
      pages += F64((bin.sections.low - 1) * section + 2 - puzzle.printed_pages(load))
    }

    start += sections
  }

  pages
}

// Tries one move or swap, and replaces `best` if that gives better. Returns roughly how much work
// it was. There has to be a piece to move.
pub fn Annealing.step(edit self, puzzle: Puzzle, edit best: Solution?) -> Int {
  (pieces, books) = (puzzle.pieces.size, puzzle.bins.size)
  if @steps_taken == @run_steps {
    (@shelf, @steps_taken, @is_hot) = (Arrangement.of(puzzle), 0, not @is_hot)
    @run_steps += @run_steps / 8
    return pieces + books
  }

  @steps_taken += 1
  (moves_before, trouble_before) = (@shelf.moves, @shelf.trouble else @trouble(puzzle))
  (one, other) = (@rng.below(pieces), @rng.below(pieces))
  is_swap = @rng.chance(0.6)
  (from, to) =
    (@shelf.volumes[one], if is_swap { @shelf.volumes[other] } else { @rng.below(books) })
  @shelf.send(one, to, puzzle)
  if is_swap { @shelf.send(other, from, puzzle) }

  trouble = @trouble(puzzle)
  is_best = trouble == 0.0 and not (best is some(known) and known.cost <= @shelf.cost())
  if is_best {
    best = Solution { volumes: @shelf.volumes, cost: @shelf.cost() }
  }

  if @accepts(@shelf.moves - moves_before, trouble - trouble_before, puzzle) {
    @shelf.trouble = trouble
  } else {
    if is_swap { @shelf.send(other, to, puzzle) }
    @shelf.send(one, from, puzzle)
  }

  10 + books + if is_best { pieces / 8 } else { 0 }
}

// A step for the better is always kept, and one for the worse sometimes.
fn Annealing.accepts(edit self, more_moves: Int, more_trouble: F64, puzzle: Puzzle) -> Bool {
  progress = F64(@steps_taken) / F64(@run_steps)
  weight = first_weight * (last_weight / first_weight).pow(progress)
  average_pages = F64(puzzle.load.pages) / F64(puzzle.load.stories)
  rise = F64(more_moves) + weight * more_trouble / average_pages
  if rise <= 0.0 { return true }

  // At this temperature, only a story or two at a time stray from home for no reason.
  var temperature = 1.0 / F64(1 + puzzle.pieces.size * puzzle.bins.size).ln()
  if @is_hot {
    temperature *= first_heat.pow(max(1.0 - progress / hot_part, 0.0))
  }

  @rng.float() < (-rise / temperature).exp()
}
