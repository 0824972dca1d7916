// Sets of whole numbers, kept as runs, so that their cost doesn't depend on how large they are.

// The numbers from `low` to `high`, both included. It's empty if `low` is the greater.
pub data Span { low: Int, high: Int }

pub fn Span.empty() -> Span { Span { low: 1, high: 0 } }

pub fn Span.at(number: Int) -> Span { Span { low: number, high: number } }

pub fn Span.is_empty(self) -> Bool { @low > @high }

pub fn Span.within(self, other: Span) -> Span {
  Span { low: max(@low, other.low), high: min(@high, other.high) }
}

// How far outside it the number is.
pub fn Span.distance(self, number: Int) -> Int { max(max(@low - number, number - @high), 0) }

// The runs are in order. None is empty, and none touches the next.
pub type Spans { pub readonly runs: List<Span> }

pub fn Spans.of(take spans: List<Span>) -> Spans {
  spans.sort_by(span => span.low)
  var runs = List<Span>()
  for span in spans {
    if span.is_empty() { continue }
    if runs.last() is some(last) and span.low <= last.high + 1 {
      runs[runs.size - 1].high = max(last.high, span.high)
    } else {
      runs.push(span)
    }
  }

  Spans { runs }
}

// Whether they have any number in common with `span`.
pub fn Spans.meet(self, span: Span) -> Bool {
  run = @runs.get(@runs.partition_point(each => each.high < span.low)) else return false
  not run.within(span).is_empty()
}

// How far it is from the number to the nearest one that they don't have.
pub fn Spans.depth(self, number: Int) -> Int {
  run = @runs.get(@runs.partition_point(each => each.high < number)) else return 0
  max(min(number - run.low, run.high - number) + 1, 0)
}

pub fn Spans.without(self, holes: Spans) -> Spans {
  var runs = List<Span>()
  for run in @runs {
    var low = run.low
    for hole in holes.runs[holes.runs.partition_point(each => each.high < run.low)..] {
      if hole.low > run.high { break }
      if low < hole.low { runs.push(Span { low, high: hole.low - 1 }) }
      low = hole.high + 1
    }

    if low <= run.high { runs.push(Span { low, high: run.high }) }
  }

  Spans { runs }
}
