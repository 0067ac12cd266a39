type Low = Int where 1 <= it <= 12

fn spans_of(ends: [(Low, Low)]) -> List<Span> {
  ends.first_items(4).map(((one, other)) => Span { first: min(one, other), last: max(one, other) })
}

test "bars agree with a plain list of channels, however their spans overlap" (
  for_all: List<(Low, Low)>,
  for_first: List<(Low, Low)>,
  top: Low,
) {
  bars = Bars.of(spans_of(for_all), [spans_of(for_first)])
  for cell, spans in [spans_of(for_all) + spans_of(for_first), spans_of(for_all)] {
    allowed = List
      .filled_by(14, at => at + 1)
      .filter(channel => not spans.any(span => span.first <= channel <= span.last))
    for channel in 1..=14 {
      expect bars.allows(cell, channel) == allowed.has(channel)
      expect bars.next_above(cell, channel - 1, top)
        == allowed.first_where(other => channel <= other <= top)
      expect bars.lowest_allowed(cell, channel, top)
        == allowed.filter(other => other <= top).first_items(channel)
      expect bars.next_below(cell, channel) == allowed.last_where(other => other < channel)
    }
  }
}

test "a span is passed in one step, even if it reaches the highest number" {
  top = Int.max_value()
  bars = Bars.of([Span { first: 2, last: top - 1 }], [[Span { first: top, last: top }]])
  expect bars.next_above(0, 1, top) is none and bars.next_above(1, 1, top) == top
  expect bars.next_below(0, top) == 1
}
