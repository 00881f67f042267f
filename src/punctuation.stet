// Says which ways of punctuating a name are the same.
import unicode

// A word processor puts the other forms in place of the ones that were typed.
pub fn plain(c: Char) -> Char {
  match c {
    '’' | '‘' => '\''
    '\u{2010}' | '\u{2011}' => '-'
    else => if Int(c) >= 128 and unicode.category(c) == :space_separator { ' ' } else { c }
  }
}

// Returns whether a character between two words is punctuation. A tab or a line break is.
pub fn is_mark(c: Char) -> Bool { plain(c) != ' ' and not is_invisible(c) }

pub fn is_hyphen(gap: Str) -> Bool {
  claim result == is_bare_hyphen(gap)

  only_mark(gap) == '-'
}

// A text may leave these out of a name.
fn is_optional(c: Char) -> Bool { plain(c) is '\'' | '.' | '-' }

// Returns whether leaving out marks can join the words on each side of a name's gap.
pub fn can_close(gap: Str) -> Bool {
  gap.chars.any(c => is_optional(c)) and gap.chars.all(c => is_optional(c) or is_invisible(c))
}

// If just one character of a gap can be seen, returns its plain form.
pub fn only_mark(gap: Str) -> Char? {
  claim (result == '-') == is_bare_hyphen(gap)

  var only: Char? = none
  for c in gap.chars {
    if is_invisible(c) { continue }
    if only is not none { return none }
    only = plain(c)
  }

  only
}

pub fn is_invisible(c: Char) -> Bool { Int(c) >= 128 and unicode.is_default_ignorable(c) }

// If `text` begins with `own`, which is a piece of a name, returns how many bytes that takes. The
// text may have left out marks.
pub fn prefix_size(own: Str, text: Str) -> Size? {
  var size: Size = 0
  for c in own.chars {
    if text[size..].chars.first() is some(next) and plain(next) == plain(c) {
      size += next.utf8_size()
    } else if not is_optional(c) {
      return none
    }
  }

  size
}

// Does the same for the end of `text`.
pub fn suffix_size(own: Str, text: Str) -> Size? {
  claim if result is some(size) {
    text.slice(text.size - size, text.size) is some(ending) and is_drawn_from(ending, own)
  }

  var start = text.size
  marks = own.char_list()
  for at, c in reverse marks {
    invariant text.slice(start, text.size) is some(ending)
      and ending.chars.remaining().size <= marks.size - at
      and is_drawn_from(ending, own)

    if text[..start].chars.next_back() is some(next) and plain(next) == plain(c) {
      start -= next.utf8_size()
    } else if not is_optional(c) {
      return none
    }
  }

  text.size - start
}

// ## The rules, for the claims

// All that can be seen is one hyphen. A space can be seen.
pub spec fn is_bare_hyphen(gap: Str) -> Bool {
  seen = gap.chars.filter(c => Int(c) < 128 or not unicode.is_default_ignorable(c))
  seen.size == 1 and seen[0] is '-' | '\u{2010}' | '\u{2011}'
}

// `written` has only characters that `own` has, in any of their forms, and is no longer.
pub spec fn is_drawn_from(written: Str, own: Str) -> Bool {
  written.chars.remaining().size <= own.chars.remaining().size and every c in written.chars {
    any mark in own.chars { plain(mark) == plain(c) }
  }
}
