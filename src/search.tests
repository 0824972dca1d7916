import random
import ./layout { Layout }
import ./plan { Area, Binding, Lettering, Mm, Picture, Story, Volume }
import ./testing/samples { one_heap, sea_stories, ten_books }
import ./wording

fn finished(plan: Plan) -> Outcome {
  var search = Search(Frozen.of(plan))
  search.advance(Int.max_value() / 2)
  search.outcome()
}

// Returns the moves and the page counts of a search that finishes.
fn found(plan: Plan) -> Text {
  outcome = finished(plan)
  :best(proposal) = outcome else return if outcome is :none_exists { "none" } else { "unfinished" }
  moves = proposal.moves.map(move => {
    title = plan.volumes[move.from.volume].stories[move.from.row].title
    "{title} {move.from.volume + 1}>{move.to + 1}"
  })

  "{moves.join("; ")} for {proposal.pages}"
}

fn volume_of(title: Str, stories: [(Str, Int)]) -> Volume {
  Volume { title, stories: stories.map(((name, pages)) => Story { title: name, pages }) }
}

test "three moves solve the sample" {
  expect found(sea_stories())
    == "Eight Bells 4>1; The Lamp Trimmer 4>3; Dead Reckoning 4>5 for [544, 608, 704, 192, 544]"
}

test "a pinned story stays where it is" {
  var plan = sea_stories()
  plan.volumes[3].stories[3].is_pinned = true
  expect found(plan)
    == "Salt Horse 2>4; The Grey Widow 3>5; Fast Fish, Loose Fish 3>5 for [480, 576, 192, 608, 704]"
}

test "a higher fewest takes more moves, and then can't be met" {
  var plan = sea_stories()
  plan.binding.fewest_pages = 224
  expect found(plan)
    == "The Try-Works 3>1; St Elmo's Fire 4>5; Dead Reckoning 4>3; Middle Watch 4>5"
      + " for [576, 608, 672, 224, 512]"
  plan.binding.fewest_pages = 256
  expect found(plan) == "none"
}

test "a story that arrives may need another page of contents" {
  var plan = Plan {
    title: "Set",
    binding: Binding { covers_mm: 14, most_pages: 32 },
    picture: Picture { height: 20_000 },
    volumes: [volume_of("One", [("A", 21), ("B", 5)]), volume_of("Two", [("C", 9), ("D", 9)])],
  }

  expect found(plan) == "B 1>2 for [32, 32]"
  plan.binding.entries_per_contents_page = 1
  expect found(plan) == "none"
}

test "no volume is emptied, even if that would clear the problems" {
  area = Area { name: "Moon", left: 1200, top: 5000, width: 600, height: 600 }
  plan = Plan {
    title: "Set",
    binding: Binding { covers_mm: 14 },
    picture: Picture { height: 13_000, areas: [area] },
    volumes: [volume_of("One", [("A", 100)]), volume_of("Two", [("B", 200)])],
  }

  expect found(plan) == "none"
  for from in 0..2 {
    var by_hand = copy plan
    by_hand.move_story(plan.Place { volume: from }, plan.Place { volume: 1 - from })
    expect is_clear(by_hand)
  }
}

fn is_clear(plan: Plan) -> Bool { wording.problems(Layout.of(plan)).is_empty() }

// The best arrangement has the lowest rank: the count of moved stories, then the difference in
// pages between the thickest and thinnest books, and then the length of the moved stories.
type Rank = (Int, Int, Int)

// Lays out every way of sharing the unpinned stories, and returns the best rank of those that are
// clear.
fn best_rank_of_all(plan: Plan) -> Rank? {
  count = plan.volumes.size
  unpinned = plan.volumes.sum(volume => volume.stories.count(story => not story.is_pinned))
  var ranks = List<Rank>()
  for way in 0..count.pow(unpinned) {
    var trial = plan, choices = way, moved = List<Int>()
    for edit volume in trial.volumes { volume.stories.clear() }
    for home, volume in plan.volumes {
      for story in volume.stories {
        to = if story.is_pinned { home } else { choices % count }
        if not story.is_pinned { choices /= count }
        if to != home { moved.push(story.pages) }
        trial.volumes[to].stories.push(story)
      }
    }

    is_emptied = any i in 0..count {
      trial.volumes[i].stories.is_empty() and not plan.volumes[i].stories.is_empty()
    }

    if not is_emptied and is_clear(trial) {
      pages = Layout.of(trial).books.map(book => book.pages.total).sorted()
      ranks.push((moved.size, pages[count - 1] - pages[0], moved.sum()))
    }
  }

  ranks.min()
}

fn rank_of(proposal: Proposal) -> Rank {
  pages = proposal.pages.sorted()
  moved = proposal.moves.map(move => {
    Int(proposal.before.volumes[move.from.volume].stories[move.from.row].pages)
  })

  (moved.size, pages[pages.size - 1] - pages[0], moved.sum())
}

// A set that's small enough to try every way, in which any kind of problem may stand in the way.
// A generated Plan hardly ever has a solution.
fn small_set(edit rng: random.Rng) -> Plan {
  books = if rng.chance(0.05) { 1 } else { rng.between(2, 4) }
  stories = (if books == 4 { 5 } else if books == 3 { 6 } else { 9 }) - rng.below(2)
  longest = if rng.chance(0.3) { 4 } else { 40 }
  var volumes = List.filled_by(books, _ => Volume {
    title: if rng.chance(0.2) {
      "Two Lines of Lettering Are Needed for So Long a Title"
    } else {
      "One"
    },
  })

  for _ in 0..stories {
    story = Story { title: "Tale", pages: rng.between(1, longest), is_pinned: rng.chance(0.15) }
    volumes[rng.below(books)].stories.push(story)
  }

  areas = List.filled_by(rng.below(4), _ => Area {
    name: "Area",
    left: rng.below(80),
    top: rng.below(400),
    width: rng.between(1, 20),
    height: 1,
  })

  average = 8 + volumes.sum(volume => volume.stories.sum(story => Int(story.pages))) / books
  var plan = Plan {
    title: "Set",
    binding: Binding {
      section_pages: 2 * rng.between(1, 6),
      front_pages: rng.below(4),
      entries_per_contents_page: rng.between(1, 3),
      leaf_mm: 1,
      covers_mm: Mm(rng.below(3)),
      gap_mm: Mm(rng.below(3)),
      fewest_pages: if rng.chance(0.4) { plan.Count(average - rng.below(8)) } else { none },
      most_pages: if rng.chance(0.4) { plan.Count(average + rng.below(16)) } else { none },
    },
    lettering: Lettering { line_height_mm: Mm(longest / 8 + 1), side_margin_mm: 0 },
    picture: Picture { width: 100, height: 10_000, areas },
    volumes,
  }

  // The head of the spines is near the top of the picture, so that moves can take it either way.
  rows = 10_000 - Layout.of(plan).shelf.top_row
  height = max(rows + rng.between(-rows / 20, rows / 8), 1)
  plan.picture = Picture {
    width: 100,
    height,
    areas: areas.map(area => Area { ..area, top: area.top * height / 400 }),
  }

  plan
}

test "the search agrees with trying every way" (seed: u64) {
  var rng = random.new(seed)
  for _ in 0..5 { expect_the_best(small_set(edit rng)) }
}

// The margin is up to a tenth of the shelf, and often what rules the best arrangement out.
test "with a fold margin, the search agrees with trying every way" (seed: u64) {
  var rng = random.new(seed)
  for _ in 0..5 {
    var plan = small_set(edit rng)
    plan.fold_margin_mm = Mm.units(rng.between(1, Layout.of(plan).shelf.width.units / 10))
    expect_the_best(plan)
  }
}

// The shelf is 52 mm, or 53 mm if B is moved, and the Face is a tenth of it from one end.
test "a wider shelf can clear an area from the fold at its end, unless it touches that" {
  face = Area { name: "Face", left: each(100, 800), top: 9000, width: 100, height: 100 }
  var plan = Plan {
    title: "Set",
    binding: Binding { leaf_mm: 0.125, covers_mm: 23 },
    picture: Picture { width: 1000, height: 10_000, areas: [face] },
    fold_margin_mm: 5.3,
    volumes: [volume_of("One", [("A", 14), ("B", 12)]), volume_of("Two", [("C", 26)])],
  }

  expect found(plan) == "B 1>2 for [32, 48]"
  plan.fold_margin_mm = 5.301
  expect found(plan) == "none"

  plan.fold_margin_mm = 0.001
  plan.picture.areas[0].left = if face.left == 100 { 0 } else { 900 }
  expect found(plan) == "none"
}

fn expect_the_best(plan: Plan) {
  if is_clear(plan) { return }
  best = best_rank_of_all(plan)
  expect final_rank(finished(plan)) == best

  // In so small a set, the annealing would make up for any arrangement that this missed.
  expect final_rank(without_annealing(plan, Int.max_value())) == best
}

fn final_rank(outcome: Outcome) -> Rank? {
  match outcome {
    :best(proposal) => rank_of(proposal)
    :none_exists => none
    :best_so_far(_) | :none_so_far => panic("it didn't finish")
  }
}

fn without_annealing(plan: Plan, steps: Int) -> Outcome {
  var search = Search(Frozen.of(plan))
  for _ in 0..steps {
    if search.is_finished() { break }
    _ = search.thorough.step(search.puzzle, edit search.best)
  }

  search.outcome()
}

type SampleLimit = Int where 600 <= it <= 800

test "in a set that's too large to try every way, annealing never beats a finished search" (
  pins: [u8; 27],
  most: SampleLimit,
) {
  var plan = sea_stories(), number = 0
  plan.binding.most_pages = plan.Count(most)
  for edit volume in plan.volumes {
    for edit story in volume.stories {
      story.is_pinned = pins[number] % 2 == 1
      number += 1
    }
  }

  // Not every search can finish in the time that a test has.
  outcome = without_annealing(plan, 100_000)
  if outcome is :best_so_far(_) | :none_so_far { return }

  best = final_rank(outcome)
  var search = Search(Frozen.of(plan))
  if search.puzzle.pieces.is_empty() { return }
  for _ in 0..5000 { _ = search.annealing.step(search.puzzle, edit search.best) }
  if search.outcome() is :best_so_far(proposal) {
    expect best is some(rank) and rank <= rank_of(proposal)
  }
}

// Returns how many moves are proposed after this much work. The program does some 500 million.
fn moves_after(work: Int, plan: Plan) -> Int? {
  var search = Search(Frozen.of(plan))
  search.advance(work)
  match search.outcome() {
    :best(proposal) | :best_so_far(proposal) => proposal.moves.size
    :none_exists | :none_so_far => none
  }
}

test "ten volumes of twelve stories soon get a proposal" {
  plan = ten_books()
  layout = Layout.of(plan)
  expect layout.shelf.width == 376 and wording.problems(layout) == ["6 areas cut"]
  expect moves_after(2_000_000, plan) is some(moves) and moves <= 6

  // Here the nearer side of each area is often the wrong one.
  expect moves_after(2_000_000, one_heap()) is not none
}

test "a story that's too long for any book is seen to be hopeless at once" {
  var plan = ten_books()
  plan.picture.areas.clear()
  plan.volumes[4].stories[0].pages = 795
  var search = Search(Frozen.of(plan))
  expect search.outcome() is :none_exists

  plan.volumes[4].stories[0].pages = 794
  expect moves_after(2_000_000, plan) is not none
}

// Only one set of thicknesses has no problems, and it needs 6 or 8 more pages in volume 4.
test "a book that no stories can fill is seen to be hopeless at once" {
  var plan = sea_stories()
  plan.binding.most_pages = 634
  for (volume, row) in [(0, 4), (1, 0), (1, 1), (2, 0), (3, 0), (3, 2), (4, 0), (1, 2)] {
    plan.volumes[volume].stories[row].is_pinned = true
  }

  expect without_annealing(plan, 50) is :none_exists
}

test "a tie falls the same way, however the work is divided" {
  stories = List.filled_by(8, i => Story { title: "Tale {i}", pages: 30 + i % 2 })
  volumes = [Volume { title: "A", stories }] + List.filled(3, volume_of("B", [("Poem", 30)]))
  plan = Plan {
    title: "Set",
    binding: Binding { covers_mm: 14, most_pages: 160 },
    picture: Picture { height: 20_000 },
    volumes,
  }

  var search = Search(Frozen.of(plan))
  work = each(1, 77, 5000)
  while not search.is_finished() { search.advance(work) }
  (:best(one), :best(other)) = (search.outcome(), finished(plan)) else panic("none was found")
  expect one.moves == other.moves
}

test "a search of any plan can be begun and stopped" (plan: Plan) {
  if not is_clear(plan) { _ = moves_after(5000, plan) }
}
