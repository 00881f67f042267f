// A client's details, such as its sponsor or its phone number, and the blanks that stand for them.
import json { Json }
import ./edits { Span }
import ./fields { Name }

const max_label_size = 40

pub type Label = Text
  where is_label(it), "must be up to 40 characters: words of a to z, with single spaces"

pub data Detail is Json { label: Label, text: Name }

pub fn is_label(text: [u8]) -> Bool {
  1 <= text.size <= max_label_size and every at, byte in text {
    byte is 'a'..='z' or (byte == ' ' and 0 < at < text.size - 1 and text[at - 1] != ' ')
  }
}

// Returns the text of the first detail with this label, or else a blank for it.
pub fn text_for(label: Str, all: [Detail]) -> Text {
  claim is_text_for(label, all, result)

  all.first_where(detail => detail.label == label)?.text else "[client {label}]"
}

const blank_opening: Str = "[client "

// Returns where a text has the form [client LABEL], in order.
pub fn blanks_in(text: Str) -> List<Span> {
  claim every span: Span { result.has(span) == is_blank_at(text.bytes, span) }

  var found = List<Span>()
  for start in 0..text.size {
    invariant every span: Span {
      found.has(span) == (span.start < start and is_blank_at(text.bytes, span))
    }

    if text[start] == '[' and blank_end(text.bytes, start) is some(end) {
      found.push(Span { start, end })
    }
  }

  found
}

fn blank_end(text: [u8], start: Size) -> Size? {
  require start < text.size
  claim every span: Span {
    if span.start == start { is_blank_at(text, span) == (result == span.end) }
  }

  rest = try text[start..].strip_prefix(blank_opening)
  size = try rest.first_items(max_label_size + 1).find(']')
  if is_label(rest[..size]) { start + blank_opening.size + size + 1 } else { none }
}

// Fills in each blank whose label one of these details has.
pub fn filled_in(text: Str, all: [Detail]) -> Text {
  edits.apply(text, blanks_in(text).map(span => {
    edits.Edit { span, text: text_for(text[span.start + blank_opening.size..span.end - 1], all) }
  }))
}

// Returns the former details once the current ones have changed from `before` to `after`.
pub fn retired(former: [Detail], before: [Detail], after: [Detail]) -> List<Detail> {
  claim result.size >= former.size and result[..former.size] == former

  // No detail is forgotten, and nothing else joins the list.
  claim every detail in before { after.has(detail) or result.has(detail) }
  claim every at in former.size..result.size {
    before.has(result[at]) and not after.has(result[at]) and not result[..at].has(result[at])
  }

  var all = copy former
  for detail in before {
    if not after.has(detail) { all.push_unique(detail) }
  }

  all
}

// ## The rules, for the claims

pub spec fn is_text_for(label: Str, all: [Detail], text: Str) -> Bool {
  if all.find_where(detail => detail.label == label) is some(at) {
    text == all[at].text
  } else {
    text.bytes == "[client ".bytes + label.bytes + "]".bytes
  }
}

pub spec fn is_blank_at(text: [u8], span: Span) -> Bool {
  span.start + 9 <= span.end <= text.size
    and text[span.start..span.start + 8] == "[client ".bytes
    and is_label(text[span.start + 8..span.end - 1])
    and text[span.end - 1] == ']'
}
