// Looks for the best arrangement that has no problems. It works a little at a time and never reads
// the clock, so it can be stopped at any point, and always takes the same course.
//
// Two searches take turns, and share the best solution so far. Only the thorough one can finish.
import ./annealing { Annealing }
import ./plan { Plan }
import ./proposal { Proposal }
import ./puzzle { Puzzle, Solution }
import ./thorough { Thorough }

pub type Search {
  plan: Frozen<Plan>,
  puzzle: Frozen<Puzzle>,
  thorough: Thorough,
  annealing: Annealing,
  // How much more work the thorough search has done than the annealing. They take equal shares.
  lead: Int = 0,
  best: Solution? = none,
}

pub type Outcome = best(Proposal) | best_so_far(Proposal) | none_exists | none_so_far

// The plan has to have a problem.
pub fn Search.new(take plan: Frozen<Plan>) -> Search {
  puzzle = Puzzle.of(plan)
  Search {
    plan,
    thorough: Thorough(puzzle),
    annealing: Annealing(puzzle),
    puzzle: Frozen.of(puzzle),
  }
}

pub fn Search.is_finished(self) -> Bool { @thorough.is_finished(@puzzle, @best) }

// A unit of work takes some tens of nanoseconds.
pub fn Search.advance(edit self, work: Int) {
  var done = 0
  while done < work and not @is_finished() {
    if @lead > 0 and not @puzzle.pieces.is_empty() {
      spent = @annealing.step(@puzzle, edit @best)
      (done, @lead) = (done + spent, @lead - spent)
    } else {
      spent = @thorough.step(@puzzle, edit @best)
      (done, @lead) = (done + spent, @lead + spent)
    }
  }
}

pub fn Search.outcome(self) -> Outcome {
  best = @best else return if @is_finished() { :none_exists } else { :none_so_far }
  proposal = Proposal.of(@plan, @puzzle.moves(best)) else panic("the search broke a rule")
  if @is_finished() { :best(proposal) } else { :best_so_far(proposal) }
}
