// Replaces stretches of a text. Blanks and swaps both go through here, so a claim about either only
// has to say which edits are made.

// A stretch of a text, by byte offsets.
pub data Span { start: Size, end: Size }

pub data Edit { span: Span, text: Text }

pub fn apply(text: Str, edits: [Edit]) -> Text {
  claim result.bytes == edited(text.bytes, edits)

  var written = "", copied = 0
  for at, next in edits {
    invariant copied == reach(edits[..at]) and written.bytes == up_to_last(text.bytes, edits[..at])

    written.add(text[copied..next.span.start])
    written.add(next.text)
    copied = next.span.end
  }

  written + text[copied..]
}

// Returns spans that cover the same bytes, in order and with none overlapping.
pub fn untangled(spans: [Span]) -> List<Span> {
  claim every offset: Size { covers(result, offset) == covers(spans, offset) }
  claim are_in_order(result)

  var apart = List<Span>(), reached = 0
  sorted = spans.sorted_by(span => (span.start, -span.end))
  for at, span in sorted {
    invariant every offset: Size { covers(apart, offset) == covers(sorted[..at], offset) }
    invariant are_in_order(apart) and every done in apart { done.end <= reached }
    invariant reached == 0 or any earlier in sorted[..at] { earlier.end == reached }

    start = max(span.start, reached)
    if span.end <= start { continue }
    apart.push(Span { start, end: span.end })
    reached = span.end
  }

  apart
}

// Returns how many of a stretch's bytes are in some untangled spans.
pub fn covered_size(spans: [Span], stretch: Span) -> Int {
  var size = 0
  for span in spans[spans.partition_point(each => each.end <= stretch.start)..] {
    if span.start >= stretch.end { break }
    size += min(span.end, stretch.end) - max(span.start, stretch.start)
  }

  size
}

// ## The rules, for the claims

pub spec fn edited(text: [u8], edits: [Edit]) -> [u8] {
  up_to_last(text, edits) + between(text, reach(edits), text.size)
}

spec fn up_to_last(text: [u8], edits: [Edit]) -> [u8] {
  last = edits.last() else return []
  earlier = edits[..edits.size - 1]
  up_to_last(text, earlier) + between(text, reach(earlier), last.span.start) + last.text.bytes
}

spec fn reach(edits: [Edit]) -> Int { edits.last()?.span.end else 0 }

spec fn between(text: [u8], start: Int, end: Int) -> [u8] {
  if 0 <= start <= end <= text.size { text[start..end] } else { [] }
}

pub spec fn covers(spans: [Span], offset: Int) -> Bool {
  any span in spans { span.start <= offset < span.end }
}

pub spec fn are_in_order(spans: [Span]) -> Bool {
  every at, span in spans {
    span.start <= span.end and every earlier in 0..at { spans[earlier].end <= span.start }
  }
}

pub spec fn spans_of(edits: [Edit]) -> [Span] { edits.map(each => each.span) }

// What an edit replaces makes no difference to the result.
pub proof fn nothing_shows_through(one: [u8], other: [u8], edits: [Edit]) {
  require are_in_order(spans_of(edits)) and one.size == other.size
  require every offset in 0..one.size {
    covers(spans_of(edits), offset) or one[offset] == other[offset]
  }

  claim edited(one, edits) == edited(other, edits)

  agree_up_to(one, other, edits, edits.size)
}

proof fn agree_up_to(one: [u8], other: [u8], edits: [Edit], count: Int) {
  require are_in_order(spans_of(edits)) and one.size == other.size and 0 <= count <= edits.size
  require every offset in 0..one.size {
    covers(spans_of(edits), offset) or one[offset] == other[offset]
  }

  claim up_to_last(one, edits[..count]) == up_to_last(other, edits[..count])

  if count > 0 { agree_up_to(one, other, edits, count - 1) }
}

test "overlapping spans are each replaced once" {
  spans = [Span { start: 4, end: 7 }, Span { start: 1, end: 5 }, Span { start: 2, end: 3 }]
  expect apply("abcdefgh", untangled(spans).map(span => Edit { span, text: "_" })) == "a__h"
}

test "only the bytes inside a stretch count toward what's covered of it" {
  spans = [Span { start: 0, end: 3 }, Span { start: 3, end: 4 }, Span { start: 6, end: 9 }]
  expect covered_size(spans, Span { start: 2, end: 7 }) == 3
  expect covered_size(spans, Span { start: 4, end: 6 }) == 0
}
