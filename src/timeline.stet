// When a person, a room or an item is busy, with nothing about why.

// A span includes its start and not its end, so one may begin just as another ends.
pub data Span { starts_at: Moment, ends_at: Moment } where starts_at < ends_at

pub spec fn overlap(a: Span, b: Span) -> Bool {
  a.starts_at < b.ends_at and b.starts_at < a.ends_at
}

pub spec fn is_inside(span: Span, period: Span) -> Bool {
  period.starts_at <= span.starts_at and span.ends_at <= period.ends_at
}

pub spec fn is_clear(busy: [Span], wanted: Span) -> Bool {
  every span in busy { not overlap(span, wanted) }
}

// Spans that overlap or touch are joined, so this doesn't tell where one engagement ends and the
// next begins.
pub type Timeline { pub readonly busy: List<Span> }
  claim every j in 0..@busy.size {
    every i in 0..j { @busy[i].ends_at < @busy[j].starts_at }
  }

pub fn Timeline.of(spans: [Span]) -> Timeline {
  claim every wanted: Span { is_clear(result.busy, wanted) == is_clear(spans, wanted) }

  sorted = spans.sorted_by(span => span.starts_at)
  var busy = List<Span>()
  for at, span in sorted {
    invariant every done in busy {
      every k in at..sorted.size { done.starts_at <= sorted[k].starts_at }
    }

    invariant every wanted: Span { is_clear(busy, wanted) == is_clear(sorted[..at], wanted) }

    last = busy.size - 1
    if last >= 0 and span.starts_at <= busy[last].ends_at {
      busy[last] = Span { ..busy[last], ends_at: max(busy[last].ends_at, span.ends_at) }
    } else {
      busy.push(span)
    }
  }

  Timeline { busy }
}

// Keeps the busy time that lies in `period`, cut off at its edges.
pub fn Timeline.during(self, period: Span) -> Timeline {
  claim every span in result.busy { is_inside(span, period) }
  claim every wanted: Span {
    if is_inside(wanted, period) { is_clear(result.busy, wanted) == is_clear(@busy, wanted) }
  }

  Timeline { busy: @busy.filter_map(span => span.part_in(period)) }
}

fn Span.part_in(self, period: Span) -> Span? {
  (starts_at, ends_at) = (max(@starts_at, period.starts_at), min(@ends_at, period.ends_at))
  if starts_at < ends_at { Span { starts_at, ends_at } } else { none }
}

pub fn Timeline.is_free(self, wanted: Span) -> Bool {
  claim result == is_clear(@busy, wanted)

  next = @busy.partition_point(span => span.ends_at <= wanted.starts_at)
  next == @busy.size or wanted.ends_at <= @busy[next].starts_at
}
