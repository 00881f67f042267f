// Splits text into words, in a form that's the same however a name happens to be typed.
import text_search
import unicode

// `key` is the word without its case, accents or invisible characters. `start` and `end` are its
// byte offsets in the text.
pub data Word { key: Text, start: Size, end: Size }

type Class = letter | digit | alone | invisible | gap

// This looks at the character as it was typed, since normalizing first would turn "Acme™" into the
// one word "acmetm".
fn class_of(c: Char) -> Class {
  if c is 'a'..='z' | 'A'..='Z' { return :letter }
  if c is '0'..='9' { return :digit }
  if c == '&' { return :alone }
  if Int(c) < 128 { return :gap }
  if unicode.is_default_ignorable(c) { return :invisible }

  match unicode.category(c) {
    :decimal_number => :digit
    :uppercase_letter | :lowercase_letter | :titlecase_letter | :letter_number => :letter
    :other_letter => if runs_words_together(unicode.script(c)) { :alone } else { :letter }
    else => :gap
  }
}

// In these scripts no space shows where a name ends, so each character counts as a word.
fn runs_words_together(script: unicode.Script) -> Bool {
  script is :han | :hiragana | :katakana | :hangul | :thai | :lao | :khmer | :myanmar
}

fn key_of(typed: Str) -> Text {
  if typed == "&" { return "and" }
  if typed.is_ascii() { return typed.lower_ascii() }

  var visible = ""
  for c in typed.chars {
    if not unicode.is_default_ignorable(c) { visible.push_char(c) }
  }

  text_search.fold(unicode.fold_full(unicode.nfkc(visible)))
}

// A word is a run of letters or a run of digits, so "Acme2024" has two.
pub fn split(text: Str) -> List<Word> {
  claim are_in_order(result)

  var found = List<Word>(), open = Class.gap, start = 0, end = 0, at = 0
  for grapheme in unicode.graphemes(text) {
    invariant start <= end <= at
      and are_in_order(found)
      and every word in found { word.end <= start }

    class = class_of(grapheme.chars.first() else panic("a grapheme isn't empty"))
    if class != :invisible {
      if class != open or class == :alone {
        if open != :gap {
          found.push(Word { key: key_of(text[start..end]), start, end })
        }

        open = class
        start = at
      }

      end = at + grapheme.size
    }

    at += grapheme.size
  }

  if open != :gap {
    found.push(Word { key: key_of(text[start..end]), start, end })
  }

  found
}

pub spec fn are_in_order(found: [Word]) -> Bool {
  every at, word in found {
    word.start <= word.end and every earlier in 0..at { found[earlier].end <= word.start }
  }
}

pub fn keys(text: Str) -> List<Text> { split(text).map(word => word.key) }

// A text's words, with the key of each and what's between it and the word before.
pub type Passage {
  pub readonly words: List<Word>,
  pub readonly keys: List<Text>,
  pub readonly gaps: List<Str>,
}
  claim @keys.size == @words.size and @gaps.size == @words.size

pub fn Passage.new(text: Str) -> Passage {
  found = split(text)
  gaps =
    List.filled_by(found.size, at => { text[(found.get(at - 1)?.end else 0)..found[at].start] })
  Passage { keys: found.map(word => word.key), gaps, words: found }
}
