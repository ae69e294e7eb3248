// When one bay, mechanic or vehicle is busy.
import ./shop_time { ShopHour, Span }

// The spans are in order, with a gap between each and the next.
pub type Timeline { busy: List<Span> = [] }

pub fn Timeline.new() -> Timeline { Timeline {} }

// The first hour from `from` on that begins `length` free hours.
pub fn Timeline.first_gap(self, from: ShopHour, length: Int) -> ShopHour {
  var start = from
  for span in @busy[@busy.partition_point(it => it.end <= from)..] {
    if start + length <= span.start { break }
    start = span.end
  }

  start
}

// When something ends that starts at `from` and takes `length` free hours, stopping for busy ones.
pub fn Timeline.end_of_free_hours(self, from: ShopHour, length: Int) -> ShopHour {
  var end = from + length
  for span in @busy[@busy.partition_point(it => it.end <= from)..] {
    if end <= span.start { break }
    end += span.end - max(span.start, from)
  }

  end
}

pub fn Timeline.is_free(self, span: Span) -> Bool {
  @first_gap(span.start, span.end - span.start) == span.start
}

// Marks a span as busy. It may overlap what's busy already, or be empty, as leave on a weekend is.
pub fn Timeline.block(edit self, span: Span) {
  if span.end <= span.start { return }
  first = @busy.partition_point(it => it.end < span.start)
  after = @busy.partition_point(it => it.start <= span.end)
  var merged = span
  for touched in @busy[first..after] {
    merged = Span { start: min(merged.start, touched.start), end: max(merged.end, touched.end) }
  }

  @busy.remove_range(first, after)
  @busy.insert(first, merged)
}
