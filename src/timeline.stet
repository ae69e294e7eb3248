// When one bay, mechanic or vehicle is busy.
import ./shop_time { ShopHour, Span }

pub type Timeline { busy: List<Span> = [] }
  claim every span in @busy { span.start < span.end }
  // The spans are in order, with a gap between each and the next.
  claim every j in 0..@busy.size {
    every i in 0..j { @busy[i].end < @busy[j].start }
  }

pub spec fn Timeline.is_busy(self, hour: Int) -> Bool {
  any span in @busy { span.has(hour) }
}

pub spec fn Timeline.free_hours(self, from: Int, to: Int) -> Int {
  range_list(from, to).count(hour => not @is_busy(hour))
}

pub fn Timeline.new() -> Timeline {
  claim every hour: ShopHour { not result.is_busy(hour) }

  Timeline {}
}

// The first hour from `from` on that begins `length` free hours.
pub fn Timeline.first_gap(self, from: ShopHour, length: Int) -> ShopHour {
  var start = from
  for span in @busy[@busy.partition_point(it => it.end <= from)..] {
    if start + length <= span.start { break }
    start = span.end
  }

  start
}

// When something ends that starts at `from` and takes `length` free hours, stopping for busy ones.
pub fn Timeline.end_of_free_hours(self, from: ShopHour, length: Int) -> ShopHour {
  claim if length > 0 {
    @free_hours(from, result) == length and not @is_busy(result - 1)
  }

  var end = from + length
  ahead = @busy[@busy.partition_point(it => it.end <= from)..]
  for at, span in ahead {
    invariant if length > 0 {
      reached = counted_to(from, ahead[..at])
      from <= reached < end and @free_hours(from, reached) + end - reached == length
    }

    if end <= span.start { break }
    proof @count_through(from, counted_to(from, ahead[..at]), max(span.start, from), span.end)
    end += span.end - max(span.start, from)
  }

  end
}

spec fn counted_to(from: Int, passed: [Span]) -> Int { passed.last()?.end else from }

// Counting on through a free stretch and then a busy one adds just the free one's hours.
proof fn Timeline.count_through(self, from: Int, free_from: Int, busy_from: Int, to: Int) {
  require from <= free_from <= busy_from <= to
  require every hour in free_from..busy_from { not @is_busy(hour) }
  require every hour in busy_from..to { @is_busy(hour) }
  claim @free_hours(from, to) == @free_hours(from, free_from) + busy_from - free_from
}

pub fn Timeline.is_free(self, span: Span) -> Bool {
  @first_gap(span.start, span.end - span.start) == span.start
}

// Marks a span as busy. It may overlap what's busy already, or be empty, as leave on a weekend is.
pub fn Timeline.block(edit self, span: Span) {
  claim every hour: ShopHour {
    @is_busy(hour) == ((old self).is_busy(hour) or span.has(hour))
  }

  if span.end <= span.start { return }
  first = @busy.partition_point(it => it.end < span.start)
  after = @busy.partition_point(it => it.start <= span.end)
  var merged = span
  for touched in @busy[first..after] {
    merged = Span { start: min(merged.start, touched.start), end: max(merged.end, touched.end) }
  }

  @busy.remove_range(first, after)
  @busy.insert(first, merged)
}

// Takes back a span that was blocked, and that nothing else overlapped.
pub fn Timeline.unblock(edit self, span: Span) {
  claim every hour: ShopHour {
    @is_busy(hour) == ((old self).is_busy(hour) and not span.has(hour))
  }

  at = @busy.partition_point(it => it.end < span.end)
  merged = @busy[at]
  if not (merged.start <= span.start < span.end) { panic("that span was blocked") }

  _ = @busy.remove(at)
  if span.end < merged.end { @busy.insert(at, Span { start: span.end, end: merged.end }) }
  if merged.start < span.start {
    @busy.insert(at, Span { start: merged.start, end: span.start })
  }
}
