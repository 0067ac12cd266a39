// The channels that cells can't use. They're kept as ranges, so that a long one costs no more than
// a short one, and those that are barred for every cell are kept once.
import ./site { Channel }

// The channels from `first` to `last`, with both included.
pub data Span { first: Channel, last: Channel } where first <= last

pub spec fn is_among(channel: Int, spans: [Span]) -> Bool {
  any span in spans { span.first <= channel <= span.last }
}

pub type ChannelSet { pub readonly spans: List<Span> = [], size: Int = 0 }
  claim are_in_order(@spans)

spec fn are_in_order(spans: [Span]) -> Bool {
  every j in 0..spans.size {
    every i in 0..j { spans[i].last < spans[j].first }
  }
}

// The spans may overlap, in any order.
pub fn ChannelSet.of(listed: [Span]) -> ChannelSet {
  claim every channel: Int { is_among(channel, result.spans) == is_among(channel, listed) }

  sorted = listed.sorted_by(span => span.first)
  var spans = List<Span>()
  for at, span in sorted {
    invariant every kept in spans {
      every i in at..sorted.size { kept.first <= sorted[i].first }
    }

    invariant every channel: Int { is_among(channel, spans) == is_among(channel, sorted[..at]) }

    if spans.last() is some(last) and span.first - 1 <= last.last {
      spans[spans.size - 1] = Span { first: last.first, last: max(last.last, span.last) }
    } else {
      spans.push(span)
    }
  }

  ChannelSet { spans, size: spans.sum(span => span.last - span.first + 1) }
}

// The span that holds this channel, if it's in the set.
pub fn ChannelSet.span_at(self, channel: Channel) -> Span? {
  claim (result is not none) == is_among(channel, @spans)
  claim if result is some(span) { @spans.has(span) and span.first <= channel <= span.last }

  span = try @spans.get(@spans.partition_point(span => span.last < channel))
  if span.first <= channel { span } else { none }
}

pub type Bars {
  pub readonly are_given: Bool = false,  // Those that were given may still bar nothing.
  pub readonly for_all: ChannelSet = ChannelSet {},
  pub readonly by_cell: List<ChannelSet> = [],  // A cell that's past the end has none of its own.
}
  claim @are_given or (@for_all.spans.is_empty() and @by_cell.is_empty())

pub fn Bars.not_given() -> Bars { Bars {} }

pub fn Bars.of(for_all: [Span], by_cell: [List<Span>]) -> Bars {
  claim every cell: Int {
    every channel: Int {
      result.is_barred(cell, channel) == is_listed(for_all, by_cell, cell, channel)
    }
  }

  Bars {
    are_given: true,
    for_all: ChannelSet.of(for_all),
    by_cell: by_cell.map(spans => ChannelSet.of(spans)),
  }
}

pub spec fn is_listed(for_all: [Span], by_cell: [List<Span>], cell: Int, channel: Int) -> Bool {
  is_among(channel, for_all) or (by_cell.get(cell) is some(own) and is_among(channel, own))
}

// What "barred" means in the claims.
pub spec fn Bars.is_barred(self, cell: Int, channel: Int) -> Bool {
  is_among(channel, @for_all.spans)
    or (@by_cell.get(cell) is some(own) and is_among(channel, own.spans))
}

pub fn Bars.allows(self, cell: Size, channel: Channel) -> Bool {
  claim result == not @is_barred(cell, channel)

  @span_at(cell, channel) is none
}

fn Bars.span_at(self, cell: Size, channel: Channel) -> Span? {
  claim (result is not none) == @is_barred(cell, channel)
  claim if result is some(span) {
    span.first <= channel <= span.last
      and every other in span.first..=span.last { @is_barred(cell, other) }
  }

  @for_all.span_at(channel) else (try @by_cell.get(cell)).span_at(channel)
}

// The cell's lowest allowed channel that's above `floor`, and no higher than `top`.
pub fn Bars.next_above(self, cell: Size, floor: Int, top: Channel) -> Channel? {
  require floor >= 0
  claim if result is some(next) { floor < next <= top and not @is_barred(cell, next) }
  claim every channel in floor + 1..=top {
    @is_barred(cell, channel) or (result is some(next) and next <= channel)
  }

  var passed = floor
  while passed < top {
    span = @span_at(cell, passed + 1) else return passed + 1
    passed = span.last
  }

  none
}

// How many channels below this one are allowed for the cell.
pub spec fn Bars.allowed_below(self, cell: Int, channel: Int) -> Int {
  range_list(1, channel).count(lower => not @is_barred(cell, lower))
}

// The cell's first `count` allowed channels, or as many as there are up to `top`.
pub fn Bars.lowest_allowed(self, cell: Size, count: Size, top: Channel) -> List<Channel> {
  claim every j in 0..result.size {
    not @is_barred(cell, result[j]) and every i in 0..j { result[i] < result[j] }
  }

  claim every channel: Channel {
    is_reached = channel <= (result.last() else 0)
      or (channel <= top and @allowed_below(cell, channel) < count)
    if is_reached and not @is_barred(cell, channel) { result.has(channel) }
  }

  var allowed = List<Channel>()
  allowed.reserve(count)
  while allowed.size < count and @next_above(cell, allowed.last() else 0, top) is some(next) {
    allowed.push(next)
  }

  allowed
}

// Roughly the work of `lowest_allowed`, which doesn't grow with the length of a span. No span may
// go above `top`.
pub fn Bars.work_of_listing(self, cell: Size, count: Size, top: Channel) -> Size {
  own = @by_cell.get(cell) else return min(count, top - @for_all.size)

  // The two sets may take turns to bar a long stretch.
  min(count, top - max(@for_all.size, own.size)) + min(@for_all.spans.size, own.spans.size)
}

// The cell's highest allowed channel that's below `ceiling`.
pub fn Bars.next_below(self, cell: Size, ceiling: Int) -> Channel? {
  var passed = ceiling
  while passed > 1 {
    span = @span_at(cell, passed - 1) else return passed - 1
    passed = span.first
  }

  none
}
