// The blanks that a clone leaves for its author to fill in: [price] for a price, and [client LABEL]
// for a detail that the new client lacks.
import ./details { Detail }
import ./edits { Edit, Span }

pub const price: Str = "[price]"
const detail_opening: Str = "[client "

// Returns the text of the first detail with this label, or else a blank for it.
pub fn detail_or_blank(label: Str, all: [Detail]) -> Text {
  claim is_detail_or_blank(label, all, result)

  all.first_where(detail => detail.label == label)?.text else "{detail_opening}{label}]"
}

// Returns where a text has blanks of either kind, in order.
pub fn spans_in(text: Str) -> List<Span> {
  claim every span: Span { result.has(span) == is_blank_at(text.bytes, span) }

  var found = List<Span>()
  for start in 0..text.size {
    invariant every span: Span {
      found.has(span) == (span.start < start and is_blank_at(text.bytes, span))
    }

    if text[start] == '[' and blank_end(text.bytes, start) is some(end) {
      found.push(Span { start, end })
    }
  }

  found
}

fn blank_end(text: [u8], start: Size) -> Size? {
  require start < text.size
  claim every span: Span {
    if span.start == start { is_blank_at(text, span) == (result == span.end) }
  }

  if text[start..].starts_with(price) { return start + price.size }
  rest = try text[start..].strip_prefix(detail_opening)
  size = try rest.find_where(byte => byte is '[' | ']')
  if rest[size] != ']' or not details.is_label(rest[..size]) { return none }
  start + detail_opening.size + size + 1
}

const listed_first: List<Str> = [price, "[client contact]", "[client address]"]

// Returns each of a text's blanks once. Those in `listed_first` come first, and then the others in
// the order that they appear.
pub fn listed_in(text: Str) -> List<Str> {
  claim result.is_empty() != has_blank(text)

  found = Set.of(spans_in(text).map(span => text[span.start..span.end])).into_list()
  found.sorted_by(blank => listed_first.find(blank) else listed_first.size)
}

// Fills in each blank whose label one of these details has.
pub fn filled_in(text: Str, all: [Detail]) -> Text {
  edits.apply(text, spans_in(text).filter_map(span => {
    label = try text[span.start..span.end - 1].strip_prefix(detail_opening)
    Edit { span, text: detail_or_blank(label, all) }
  }))
}

// ## The rules, for the claims

pub spec fn is_detail_or_blank(label: Str, all: [Detail], text: Str) -> Bool {
  if all.find_where(detail => detail.label == label) is some(at) {
    text == all[at].text
  } else {
    text.bytes == "[client ".bytes + label.bytes + "]".bytes
  }
}

pub spec fn has_blank(text: Str) -> Bool {
  any span: Span { is_blank_at(text.bytes, span) }
}

pub spec fn is_blank_at(text: [u8], span: Span) -> Bool {
  is_price_blank_at(text, span) or is_detail_blank_at(text, span)
}

spec fn is_price_blank_at(text: [u8], span: Span) -> Bool {
  span.start + 7 == span.end <= text.size and text[span.start..span.end] == "[price]".bytes
}

spec fn is_detail_blank_at(text: [u8], span: Span) -> Bool {
  span.start + 9 <= span.end <= text.size
    and text[span.start..span.start + 8] == "[client ".bytes
    and details.is_label(text[span.start + 8..span.end - 1])
    and text[span.end - 1] == ']'
}
