// When a person, a room or an item is busy, with nothing about why.

// A span includes its start and not its end, so one may begin just as another ends.
pub data Span { starts_at: Moment, ends_at: Moment } where starts_at < ends_at

pub spec fn overlap(a: Span, b: Span) -> Bool {
  a.starts_at < b.ends_at and b.starts_at < a.ends_at
}

pub spec fn is_inside(span: Span, period: Span) -> Bool {
  period.starts_at <= span.starts_at and span.ends_at <= period.ends_at
}

pub spec fn is_clear(busy: [Span], wanted: Span) -> Bool {
  every span in busy { not overlap(span, wanted) }
}

// Both are busy at just the same times in `period`.
pub spec fn agree(a: [Span], b: [Span], period: Span) -> Bool {
  every wanted: Span {
    if is_inside(wanted, period) { is_clear(a, wanted) == is_clear(b, wanted) }
  }
}

// Spans that overlap or touch are joined, so this doesn't tell where one engagement ends and the
// next begins.
pub type Timeline { pub readonly busy: List<Span> }
  claim every j in 0..@busy.size {
    every i in 0..j { @busy[i].ends_at < @busy[j].starts_at }
  }

pub fn Timeline.of(spans: [Span]) -> Timeline {
  claim every wanted: Span { is_clear(result.busy, wanted) == is_clear(spans, wanted) }

  sorted = spans.sorted_by(span => span.starts_at)
  var busy = List<Span>()
  for at, span in sorted {
    invariant every done in busy {
      every k in at..sorted.size { done.starts_at <= sorted[k].starts_at }
    }

    invariant every wanted: Span { is_clear(busy, wanted) == is_clear(sorted[..at], wanted) }

    last = busy.size - 1
    if last >= 0 and span.starts_at <= busy[last].ends_at {
      busy[last] = Span { ..busy[last], ends_at: max(busy[last].ends_at, span.ends_at) }
    } else {
      busy.push(span)
    }
  }

  Timeline { busy }
}

// Keeps the busy time that lies in `period`, cut off at its edges.
pub fn Timeline.during(self, period: Span) -> Timeline {
  claim every span in result.busy { is_inside(span, period) }
  claim agree(result.busy, @busy, period)

  Timeline { busy: @busy.filter_map(span => span.part_in(period)) }
}

fn Span.part_in(self, period: Span) -> Span? {
  (starts_at, ends_at) = (max(@starts_at, period.starts_at), min(@ends_at, period.ends_at))
  if starts_at < ends_at { Span { starts_at, ends_at } } else { none }
}

pub fn Timeline.is_free(self, wanted: Span) -> Bool {
  claim result == is_clear(@busy, wanted)

  next = @busy.partition_point(span => span.ends_at <= wanted.starts_at)
  next == @busy.size or wanted.ends_at <= @busy[next].starts_at
}

// There's only one way to write down a period's busy time.
pub proof fn has_one_form(a: Timeline, b: Timeline, period: Span) {
  require agree(a.busy, b.busy, period)
  require every span in a.busy { is_inside(span, period) }
  require every span in b.busy { is_inside(span, period) }

  claim a.busy == b.busy

  start_alike(a, b, period, max(a.busy.size, b.busy.size))
}

// Their first `count` spans are the same.
proof fn start_alike(a: Timeline, b: Timeline, period: Span, count: Int) {
  require count >= 0 and agree(a.busy, b.busy, period)
  require every span in a.busy { is_inside(span, period) }
  require every span in b.busy { is_inside(span, period) }

  claim min(count, a.busy.size) == min(count, b.busy.size)
  claim every i in 0..min(count, a.busy.size) { a.busy[i] == b.busy[i] }
  decreases count

  if count > 0 {
    at = count - 1
    start_alike(a, b, period, at)
    if at < a.busy.size { next_is_covered(a, b, period, at) }
    if at < b.busy.size { next_is_covered(b, a, period, at) }
  }
}

// If two such timelines are the same before `at`, b's next span starts no later than a's. If they
// start together, it ends no sooner.
proof fn next_is_covered(a: Timeline, b: Timeline, period: Span, at: Int) {
  require 0 <= at < a.busy.size and at <= b.busy.size
  require agree(a.busy, b.busy, period) and is_inside(a.busy[at], period)
  require every i in 0..at { a.busy[i] == b.busy[i] }

  claim at < b.busy.size and b.busy[at].starts_at <= a.busy[at].starts_at
  claim if b.busy[at].starts_at == a.busy[at].starts_at { a.busy[at].ends_at <= b.busy[at].ends_at }

  next = a.busy[at]
  prove not is_clear(b.busy, Span { ..next, ends_at: next.starts_at + 1us })
  end = b.busy[at].ends_at
  if next.starts_at <= end < next.ends_at {
    prove not is_clear(a.busy, Span { starts_at: end, ends_at: end + 1us })
  }
}
