fn minutes(from: Int, to: Int) -> Span {
  Span { starts_at: Moment.epoch() + 1m * from, ends_at: Moment.epoch() + 1m * to }
}

test "spans that overlap, touch or nest are joined, in whatever order they come" {
  spans = [minutes(50, 60), minutes(10, 20), minutes(0, 10), minutes(12, 14), minutes(15, 30)]
  expect Timeline.of(spans).busy == [minutes(0, 30), minutes(50, 60)]
  expect Timeline.of([]).busy.is_empty()
}

test "a span may begin just as another ends" {
  timeline = Timeline.of([minutes(0, 10), minutes(20, 30)])
  expect timeline.is_free(minutes(10, 20))
  expect not timeline.is_free(minutes(9, 20)) and not timeline.is_free(minutes(10, 21))
}

test "a period keeps its part of each span, and nothing of one that only touches it" {
  timeline = Timeline.of([minutes(0, 10), minutes(20, 30), minutes(40, 50)])
  expect timeline.during(minutes(5, 45)).busy == [minutes(5, 10), minutes(20, 30), minutes(40, 45)]
  expect timeline.during(minutes(22, 24)).busy == [minutes(22, 24)]
  expect timeline.during(minutes(10, 20)).busy.is_empty()
}

type Few = Int where 1 <= it <= 20

test "a span is free just if each of its minutes is" (
  taken: List<(Few, Few)>,
  from: Few,
  length: Few,
) {
  timeline = Timeline.of(taken.map(((start, size)) => minutes(start, start + size)))
  var is_free = true
  for minute in from..from + length {
    if taken.any(((start, size)) => start <= minute < start + size) { is_free = false }
  }

  expect timeline.is_free(minutes(from, from + length)) == is_free
}
