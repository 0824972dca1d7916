type Small = Int where 0 <= it <= 20

fn spans_of(ends: [(Small, Small)]) -> Spans {
  Spans.of(ends.map(((low, high)) => Span { low, high }))
}

fn is_in(ends: [(Small, Small)], number: Int) -> Bool {
  ends.any(((low, high)) => low <= number <= high)
}

test "spans agree with a test of each number" (
  kept: List<(Small, Small)>,
  holes: List<(Small, Small)>,
  low: Small,
  high: Small,
) {
  spans = spans_of(kept).without(spans_of(holes))
  (inside, outside) = (
    List.filled_by(23, i => i - 1).filter(n => is_in(kept, n) and not is_in(holes, n)),
    List.filled_by(23, i => i - 1).filter(n => not is_in(kept, n) or is_in(holes, n)),
  )

  expect spans.meet(Span { low, high }) == inside.any(n => low <= n <= high)
  for number in 0..=20 {
    expect spans.depth(number) == outside.map(n => (n - number).abs()).min()
  }
}
