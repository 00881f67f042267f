// Works out which of the signs around a name in a text belong to it, such as the brackets of (RED),
// the full stop of Acme Inc. or the percent sign of 15%.
import unicode
import ./edits { Span }
import ./punctuation
import ./register { Sighting }
import ./words

// Takes in the signs that a name begins or ends with, as in "£ Stretcher". A bracket that has no
// partner in the name is the text's, as in "(for Acme UK)".
pub fn whole_span(text: Str, seen: Sighting, spelling: Str) -> Span {
  claim surrounds(text, result, seen, spelling)

  start = seen.start - opening_size(spelling, text[..seen.start])
  end = seen.end + closing_size(spelling, text[seen.end..])
  unclosed = text[start..end].char_list().sum(c => match unicode.category(c) {
    :open_punctuation => 1
    :close_punctuation => -1
    else => 0
  })

  Span {
    start: if unclosed > 0 { seen.start } else { start },
    end: if unclosed < 0 { seen.end } else { end },
  }
}

fn opening_size(spelling: Str, before: Str) -> Size {
  claim result == 0 or is_opening(before, before.size - result, before.size, spelling)

  opening = spelling[..words_of(spelling).start].trim_start()
  if opening.is_empty() { 0 } else { punctuation.suffix_size(opening, before) else 0 }
}

// Returns how much of `rest` is the punctuation that ends a name, as in "Acme Inc." or "Acme (UK)".
// A full stop that also ends the sentence stays, and so does the apostrophe of a possessive.
fn closing_size(spelling: Str, rest: Str) -> Size {
  size = punctuation.prefix_size(closing_of(spelling), rest) else return 0
  if punctuation.only_mark(rest[..size]) == '\'' and rest[size..].chars.first() is some('s' | 'S') {
    return 0
  }

  if rest[..size] == "." and starts_sentence(rest[size..]) { 0 } else { size }
}

fn starts_sentence(text: Str) -> Bool {
  next = text.trim_prefix(" ").chars.first() else return true
  next is '\n' | '\r' | ' ' or unicode.is_upper(next)
}

// Returns whether a text leaves out the final percent sign of what's registered, as "15 March" does
// that of 15%.
pub fn lacks_percent(text: Str, seen: Sighting, spelling: Str) -> Bool {
  if not spelling.chars.any(c => is_percent(c)) { return false }

  (up_to_sign, _) = unicode.split_suffix_where(closing_of(spelling), c => not is_percent(c))
  punctuation.prefix_size(up_to_sign, text[seen.end..]) is none
}

fn is_percent(c: Char) -> Bool { c is '%' | '％' | '﹪' | '\u{66a}' }

// Returns where a name's first word begins and its last one ends.
pub fn words_of(spelling: Str) -> Span {
  found = words.split(spelling)
  first = found.first() else panic("a registered name has a word")
  Span { start: first.start, end: found[found.size - 1].end }
}

// Returns the signs after a name's last word.
fn closing_of(spelling: Str) -> Str { unicode.trim(spelling[words_of(spelling).end..]) }

// ## The rules, for the claims

pub spec fn surrounds(text: Str, span: Span, seen: Sighting, spelling: Str) -> Bool {
  (span.start == seen.start or is_opening(text, span.start, seen.start, spelling))
    and span.end >= seen.end
}

// This stretch of the text has only the signs that the name is registered with before its first
// word.
spec fn is_opening(text: Str, start: Int, end: Int, spelling: Str) -> Bool {
  words_of(spelling) returns _
    and spelling.slice(0, words_of(spelling).start) is some(signs)
    and text.slice(start, end) is some(taken)
    and punctuation.is_drawn_from(taken, signs.trim_start())
}
