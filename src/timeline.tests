import ./samples { span }

test "spans that overlap, touch or nest are joined, in whatever order they come" {
  spans = [span(50, 60), span(10, 20), span(0, 10), span(12, 14), span(15, 30)]
  expect Timeline.of(spans).busy == [span(0, 30), span(50, 60)]
  expect Timeline.of([]).busy.is_empty()
}

test "a span may begin just as another ends" {
  timeline = Timeline.of([span(0, 10), span(20, 30)])
  expect timeline.is_free(span(10, 20))
  expect not timeline.is_free(span(9, 20)) and not timeline.is_free(span(10, 21))
}

test "a period keeps its part of each span, and nothing of one that only touches it" {
  timeline = Timeline.of([span(0, 10), span(20, 30), span(40, 50)])
  expect timeline.during(span(5, 45)).busy == [span(5, 10), span(20, 30), span(40, 45)]
  expect timeline.during(span(22, 24)).busy == [span(22, 24)]
  expect timeline.during(span(10, 20)).busy.is_empty()
}

type Few = Int where 1 <= it <= 20

test "a span is free just if each of its minutes is" (
  taken: List<(Few, Few)>,
  from: Few,
  length: Few,
) {
  timeline = Timeline.of(taken.map(((start, size)) => span(start, start + size)))
  var is_free = true
  for minute in from..from + length {
    if taken.any(((start, size)) => start <= minute < start + size) { is_free = false }
  }

  expect timeline.is_free(span(from, from + length)) == is_free
}
