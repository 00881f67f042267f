// Says which ways of punctuating a name are the same.
import unicode

// A word processor puts the other forms in place of the ones that were typed.
pub fn plain(c: Char) -> Char {
  match c {
    '’' | '‘' => '\''
    '\u{2010}' | '\u{2011}' => '-'
    else => if Int(c) >= 128 and unicode.category(c) == :space_separator { ' ' } else { c }
  }
}

// Returns whether a character between two words is punctuation. A tab or a line break is.
pub fn is_mark(c: Char) -> Bool { plain(c) != ' ' and not is_invisible(c) }

pub fn is_hyphen(gap: Str) -> Bool {
  claim result == is_bare_hyphen(gap)

  only_mark(gap) == '-'
}

// A text may leave these out of a name.
fn is_optional(c: Char) -> Bool { plain(c) is '\'' | '.' | '-' }

// Returns whether leaving out marks can join the words on each side of a name's gap.
pub fn can_close(gap: Str) -> Bool {
  gap.chars.any(c => is_optional(c)) and gap.chars.all(c => is_optional(c) or is_invisible(c))
}

// If just one character of a gap can be seen, returns its plain form.
pub fn only_mark(gap: Str) -> Char? {
  claim (result == '-') == is_bare_hyphen(gap)

  var only: Char? = none
  for c in gap.chars {
    if is_invisible(c) { continue }
    if only is not none { return none }
    only = plain(c)
  }

  only
}

pub fn is_invisible(c: Char) -> Bool { Int(c) >= 128 and unicode.is_default_ignorable(c) }

// If `text` begins with `own`, which is a piece of a name, returns how many bytes that takes. The
// text may have left out marks.
pub fn prefix_size(own: Str, text: Str) -> Size? {
  var size: Size = 0
  for c in own.chars {
    if text[size..].chars.first() is some(next) and plain(next) == plain(c) {
      size += next.utf8_size()
    } else if not is_optional(c) {
      return none
    }
  }

  size
}

pub fn suffix_size(own: Str, text: Str) -> Size? {
  ending = text.last_bytes(3 * own.size)  // A mark's other forms take three bytes for its one.
  prefix_size(reversed(own), reversed(ending))
}

fn reversed(text: Str) -> Text {
  var backwards = ""
  for c in reverse text.char_list() { backwards.push_char(c) }
  backwards
}

// ## The rules, for the claims

// All that can be seen is one hyphen. A space can be seen.
pub spec fn is_bare_hyphen(gap: Str) -> Bool {
  seen = gap.chars.filter(c => Int(c) < 128 or not unicode.is_default_ignorable(c))
  seen.size == 1 and seen[0] is '-' | '\u{2010}' | '\u{2011}'
}
