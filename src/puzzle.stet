// What a search needs to know of a plan. Every problem depends only on how many sections each book
// has, so here the rules are turned round, to say which counts of sections have none.
import ./folds
import ./layout { Layout }
import ./plan { Mm, Place, Plan, Story }
import ./proposal { Move }
import ./spans { Span, Spans }

// Some stories, and the pages that they take up. Each takes whole leaves, since what follows it
// starts on a right-hand page or is the end of a section. So their order doesn't matter.
pub data Load { stories: Int = 0, pages: Int = 0 }

pub fn Load.of(story: Story) -> Load { Load { stories: 1, pages: story.pages + story.pages % 2 } }

pub fn Load.plus(self, other: Load) -> Load {
  Load { stories: @stories + other.stories, pages: @pages + other.pages }
}

pub fn Load.minus(self, other: Load) -> Load {
  Load { stories: @stories - other.stories, pages: @pages - other.pages }
}

// A story that isn't pinned.
pub data Piece { home: Place, length: Int, load: Load }

pub data Bin {
  // What the volume holds now. It may only end up empty if that's nothing.
  load: Load,
  pinned: Load,
  // Its own pieces are those from `first` up to but not including `end`.
  first: Size,
  end: Size,
  // The counts of sections that its title fits on, and that the page limits allow.
  sections: Span,
}

pub type Puzzle {
  binding: plan.Binding,
  picture: plan.Picture,
  fold_margin: plan.Length,
  // By volume, and the longest first within each.
  pub readonly pieces: List<Piece>,
  // The pages of the first so many pieces, and of the longest so many.
  pages_of_first: List<Int>,
  pages_of_longest: List<Int>,
  // This has the leaves that any choice of pieces would add up to, and may have more.
  sums: Spans,
  pub readonly bins: List<Bin>,
  // All the stories.
  pub readonly load: Load,
  // How many sections the whole shelf can have, if the picture is to reach the head of the spines
  // and lose no protected area there, and no area is to be near a fold at an end of the shelf.
  pub readonly totals: Span,
}

// An arrangement that has no problems, as the volume that each piece goes to.
pub data Solution { volumes: List<Size>, cost: Cost }

// The least is the best. The spread is from the thinnest book to the thickest, in sections.
pub data Cost { moves: Int, spread: Int, length: Int }

pub Cost is Ordered

pub fn Puzzle.of(plan: Plan) -> Puzzle {
  var pieces = List<Piece>(), bins = List<Bin>(), all = Load {}
  for volume, book in Layout.of(plan).books {
    first = pieces.size
    var load = Load {}, pinned = Load {}
    for row, story in plan.volumes[volume].stories {
      load = load.plus(Load.of(story))
      if story.is_pinned {
        pinned = pinned.plus(Load.of(story))
      } else {
        pieces.push(Piece {
          home: Place { volume, row },
          length: story.pages,
          load: Load.of(story),
        })
      }
    }

    pieces[first..].sort_by_int(piece => -piece.length)
    bins.push(Bin {
      load,
      pinned,
      first,
      end: pieces.size,
      sections: sections_for(book, plan.binding),
    })

    all = all.plus(load)
  }

  totals = totals_for_picture(plan)
    .within(totals_for_end_folds(plan))
    .within(totals_to_hold(all, bins.size, plan.binding))
  pages = pieces.map(piece => piece.load.pages)
  shortest_first = pages.sorted()
  Puzzle {
    binding: plan.binding,
    picture: plan.picture,
    fold_margin: plan.fold_margin_mm,
    pieces,
    pages_of_first: running_totals(pages),
    pages_of_longest: running_totals(shortest_first.reversed()),
    sums: possible_sums(shortest_first.map(count => count / 2)),
    bins,
    load: all,
    totals,
  }
}

fn running_totals(numbers: [Int]) -> List<Int> {
  var totals: List<Int> = [0]
  for index, number in numbers { totals.push(totals[index] + number) }
  totals
}

// Only the small sums are few and far between, so beyond this many numbers, or this many runs of
// their sums, any sum is taken to be possible.
const exact_sums = 64

// The numbers have to be sorted.
fn possible_sums(numbers: [Int]) -> Spans {
  var sums = Spans.of([Span.at(0)])
  for index, number in numbers {
    if index == exact_sums {
      return Spans.of(sums.runs + [Span { low: number, high: no_limit }])
    }

    shifted = sums.runs.map(run => Span { low: run.low + number, high: run.high + number })
    sums = Spans.of(sums.runs + shifted)
    if sums.runs.get(exact_sums) is some(run) {
      sums = Spans.of(sums.runs + [Span { low: run.low, high: no_limit }])
    }
  }

  sums
}

// Far more sections or leaves than any shelf has.
const no_limit = 1 << 60

fn section_width(binding: plan.Binding) -> Int {
  binding.leaf_mm.units * (binding.section_pages / 2)
}

fn sections_for(book: layout.Book, binding: plan.Binding) -> Span {
  // No thickness helps a title that's too long.
  if book.title.spare_length < 0 { return Span.empty() }

  leaves_for_title = book.spine - book.title.spare_width - Mm(binding.covers_mm)
  Span {
    low: max(
      leaves_for_title.units.ceil_div(section_width(binding)),
      (binding.fewest_pages else 1).ceil_div(binding.section_pages),
    ),
    high: if binding.most_pages is some(most) { most / binding.section_pages } else { no_limit },
  }
}

// The width of the covers of some books, and of the gaps between them.
fn bare_width(books: Int, binding: plan.Binding) -> Int {
  books * binding.covers_mm.units + (books - 1) * binding.gap_mm.units
}

fn totals_for_picture(plan: Plan) -> Span {
  (binding, picture) = (plan.binding, plan.picture)

  // The spines hold this many of the picture's rows, divided by the shelf's width.
  scale = binding.spine_height_mm.units * picture.width
  bare = bare_width(plan.volumes.size, binding)
  low = (scale / (picture.height + 1) + 1 - bare).ceil_div(section_width(binding))
  top = picture.areas.map(area => area.top).min() else return Span { low, high: no_limit }
  Span { low, high: (scale / (picture.height - top) - bare).floor_div(section_width(binding)) }
}

// The folds at the ends of the shelf are always at the picture's sides, so only a wider shelf takes
// an area further from one.
fn totals_for_end_folds(plan: Plan) -> Span {
  (binding, picture) = (plan.binding, plan.picture)
  any_total = Span { low: 1, high: no_limit }
  if plan.fold_margin_mm == 0 { return any_total }

  to_sides = picture.areas.map(area => min(area.left, picture.width - area.left - area.width))
  pixels = to_sides.min() else return any_total
  if pixels == 0 { return Span.empty() }
  shelf_width = (plan.fold_margin_mm.units * picture.width).ceil_div(pixels)
  leaves_width = shelf_width - bare_width(plan.volumes.size, binding)
  Span { low: leaves_width.ceil_div(section_width(binding)), high: no_limit }
}

fn totals_to_hold(load: Load, books: Int, binding: plan.Binding) -> Span {
  (section, entries) = (binding.section_pages, binding.entries_per_contents_page)
  printed = books * binding.front_pages.round_up(2) + load.pages
  fewest_contents = max(2 * books, load.stories.ceil_div(entries))
  most_contents = 2 * books + 2 * (max(load.stories - 1, 0) / (2 * entries))
  most_blanks = books * (section - 2)
  Span {
    low: (printed + fewest_contents).ceil_div(section),
    high: (printed + most_contents + most_blanks) / section,
  }
}

// However the load is shared among this many books, their sections add up to one of these.
pub fn Puzzle.totals_to_hold(self, load: Load, books: Int) -> Span {
  totals_to_hold(load, books, @binding)
}

// The pages of a book with this load, less the blank leaves that fill its last section.
pub fn Puzzle.printed_pages(self, load: Load) -> Int {
  contents_leaves = max(load.stories.ceil_div(2 * @binding.entries_per_contents_page), 1)
  @binding.front_pages.round_up(2) + 2 * contents_leaves + load.pages
}

pub fn Puzzle.areas(self) -> Size { @picture.areas.size }
pub fn Puzzle.section_pages(self) -> Int { @binding.section_pages }

pub fn Puzzle.sections(self, load: Load) -> Int {
  @printed_pages(load).ceil_div(@binding.section_pages)
}

// The sections that a book with this load could have, after so many pieces have left or arrived.
// Only its own from position `first` on may leave. Not every count in between need be possible.
pub fn Puzzle.reach(self, volume: Size, load: Load, first: Size, changes: Int) -> Span {
  bin = @bins[volume]
  from = first.clamp(bin.first, bin.end)
  (leaving, arriving) = (min(changes, bin.end - from), min(changes, @pieces.size))
  lost = Load { stories: leaving, pages: @pages_of_first[from + leaving] - @pages_of_first[from] }
  gained = Load { stories: arriving, pages: @pages_of_longest[arriving] }
  Span { low: @sections(load.minus(lost)), high: @sections(load.plus(gained)) }.within(bin.sections)
}

// The sections that a book could have on a shelf of `total`, whatever is moved. It's thicker than
// its pins alone would make it, if the shelf has too few pages to spare for what it can't fill.
pub fn Puzzle.reach_on_shelf(self, volume: Size, total: Int) -> Span {
  (bin, section) = (@bins[volume], @binding.section_pages)
  bare = @printed_pages(Load {})
  spare = total * section - @bins.size * bare - @load.pages
  least = Int(bin.load.stories > 0 and bin.pinned.stories == 0)
  widest = @reach(volume, bin.load, 0, @pieces.size)
  for run in @sums.runs {
    if run.high < least { continue }
    sections = widest.within(Span {
      low: (bare + bin.pinned.pages + 2 * run.low).ceil_div(section),
      high: (bare + bin.pinned.pages + 2 * run.high + spare) / section,
    })

    if not sections.is_empty() { return Span { ..widest, low: sections.low } }
  }

  Span.empty()
}

// The places along the shelf where a gap that began there would cut an area, or leave one near a
// fold.
pub type Hazards { binding: plan.Binding, places: Spans }

// For a shelf of `total` sections.
pub fn Puzzle.hazards(self, total: Int) -> Hazards {
  shelf_width = total * section_width(@binding) + bare_width(@bins.size, @binding)
  clearance = folds.clearance(@fold_margin, Mm.units(shelf_width), @picture.width)
  places = @picture.areas.map(area => Span {
    low: start_of(area.left - clearance + 1, shelf_width, @picture.width) - @binding.gap_mm.units,
    high: start_of(area.left + area.width + clearance, shelf_width, @picture.width) - 1,
  })

  Hazards { binding: @binding, places: Spans.of(places) }
}

// The first place on the shelf that's rounded to this column's edge, or to a later one.
fn start_of(column: Int, shelf_width: Int, picture_width: Int) -> Int {
  shelf_width.mul_div(2 * column - 1, 2 * picture_width, :ceiling) else panic("it's off the shelf")
}

// Of these counts of sections before a volume, returns those that don't put the gap before it
// through an area, or too near one.
pub fn Hazards.safe_starts(self, volume: Size, take starts: Spans) -> Spans {
  if volume == 0 or starts.runs.is_empty() { return starts }
  (bare, section) = (bare_width(volume, @binding), section_width(@binding))
  (lowest, highest) = (starts.runs[0].low, starts.runs[starts.runs.size - 1].high)
  first = @places.runs.partition_point(run => (run.high - bare).floor_div(section) < lowest)
  var cutting = List<Span>()
  for run in @places.runs[first..] {
    low = (run.low - bare).ceil_div(section)
    if low > highest { break }
    cutting.push(Span { low, high: (run.high - bare).floor_div(section) })
  }

  starts.without(Spans.of(cutting))
}

// By how many pages the gap after so many books and sections would have to shift, to clear every
// area.
pub fn Hazards.pages_to_clear(self, books: Int, sections: Int) -> F64 {
  place = sections * section_width(@binding) + bare_width(books, @binding)
  F64(2 * @places.depth(place)) / F64(@binding.leaf_mm.units)
}

// In the order of their stories along the shelf.
pub fn Puzzle.moves(self, solution: Solution) -> List<Move> {
  var moves = List<Move>()
  for index, piece in @pieces {
    to = solution.volumes[index]
    if to != piece.home.volume { moves.push(Move { from: piece.home, to }) }
  }

  moves.sorted_by(move => (move.from.volume, move.from.row))
}
