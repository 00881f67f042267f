// Says which ways of punctuating a name are the same.

// A word processor puts the other forms in place of the ones that were typed.
pub fn plain(c: Char) -> Char {
  match c {
    '’' | '‘' => '\''
    '\u{2010}' | '\u{2011}' => '-'
    else => c
  }
}

pub fn is_hyphen(gap: Str) -> Bool { gap is "-" | "\u{2010}" | "\u{2011}" }

// If `text` begins with `own`, which is a piece of a name, returns how many bytes that takes.
pub fn prefix_size(own: Str, text: Str) -> Size? {
  var size: Size = 0
  for c in own.chars {
    next = try text[size..].chars.first()
    if plain(next) != plain(c) { return none }
    size += next.utf8_size()
  }

  size
}

pub fn suffix_size(own: Str, text: Str) -> Size? {
  ending = text.last_bytes(3 * own.size)  // A mark's other forms take three bytes for its one.
  prefix_size(reversed(own), reversed(ending))
}

fn reversed(text: Str) -> Text {
  var backwards = ""
  for c in reverse text.char_list() { backwards.push_char(c) }
  backwards
}
