type Hour = Int where 0 <= it < 40
type Length = Int where 0 <= it <= 6

test "a timeline agrees with a plain set of busy hours" (
  spans: List<(Hour, Length)>,
  from: Hour,
  length: Length,
) {
  var timeline = Timeline(), busy = Set<Int>()
  for (start, hours) in spans {
    timeline.block(Span { start, end: start + hours })
    for hour in start..start + hours { busy.add(hour) }
  }

  wanted = length + 1
  var gap: Int = from
  while busy.any(hour => gap <= hour < gap + wanted) { gap += 1 }
  expect timeline.first_gap(from, wanted) == gap
  expect timeline.is_free(Span { start: from, end: from + wanted }) == (gap == from)

  var end: Int = from + wanted
  while end - from - busy.count(hour => from <= hour < end) < wanted { end += 1 }
  expect timeline.end_of_free_hours(from, wanted) == end
}

test "a span that's blocked and taken back leaves a timeline as it was" (
  spans: List<(Hour, Length)>,
  from: Hour,
  length: Length,
) {
  var timeline = Timeline()
  for (start, hours) in spans { timeline.block(Span { start, end: start + hours }) }
  was = copy timeline
  start = timeline.first_gap(from, length + 1)
  span = Span { start, end: start + length + 1 }
  timeline.block(span)
  timeline.unblock(span)
  expect timeline == was
}
