// Splits text into words, in a form that's the same however a name happens to be typed.
import text_search
import unicode
import ./punctuation

// `key` is the word without its case, accents or invisible characters. `start` and `end` are its
// byte offsets in the text.
pub data Word { key: Text, start: Size, end: Size }

type Class = letter | digit | alone | invisible | gap

// This looks at the character as it was typed, since normalizing first would turn "Acme™" into the
// one word "acmetm".
fn class_of(c: Char) -> Class {
  if c is 'a'..='z' | 'A'..='Z' { return :letter }
  if c is '0'..='9' { return :digit }
  if is_ampersand(c) { return :alone }
  if Int(c) < 128 { return :gap }
  if unicode.is_default_ignorable(c) { return :invisible }

  match unicode.category(c) {
    :decimal_number => :digit
    :uppercase_letter | :lowercase_letter | :titlecase_letter | :letter_number => :letter
    :other_letter => if runs_words_together(unicode.script(c)) { :alone } else { :letter }
    else => :gap
  }
}

fn is_ampersand(c: Char) -> Bool { c is '&' | '＆' | '﹠' }

// In these scripts no space shows where a name ends, so each character counts as a word.
fn runs_words_together(script: unicode.Script) -> Bool {
  script is :han | :hiragana | :katakana | :hangul | :thai | :lao | :khmer | :myanmar
}

pub fn Word.stands_alone(self) -> Bool { @key.chars.first() is some(c) and class_of(c) == :alone }

fn key_of(typed: Str) -> Text {
  if typed.chars.first() is some(c) and is_ampersand(c) { return "and" }
  if typed.is_ascii() { return typed.lower_ascii() }

  var visible = ""
  for c in typed.chars {
    if not unicode.is_default_ignorable(c) { visible.push_char(c) }
  }

  text_search.fold(unicode.fold_full(unicode.nfkc(visible)))
}

// A word is a run of letters or a run of digits, so "Acme2024" has two.
pub fn split(text: Str) -> List<Word> {
  claim are_in_order(result)

  var found = List<Word>(), open = Class.gap, start = 0, end = 0, at = 0
  for grapheme in unicode.graphemes(text) {
    invariant start <= end <= at
      and are_in_order(found)
      and every word in found { word.end <= start }

    class = class_of(grapheme.chars.first() else panic("a grapheme isn't empty"))
    if class != :invisible {
      if class != open or class == :alone {
        if open != :gap {
          found.push(Word { key: key_of(text[start..end]), start, end })
        }

        open = class
        start = at
      }

      end = at + grapheme.size
    }

    at += grapheme.size
  }

  if open != :gap {
    found.push(Word { key: key_of(text[start..end]), start, end })
  }

  found
}

pub spec fn are_in_order(found: [Word]) -> Bool {
  every at, word in found {
    word.start <= word.end and every earlier in 0..at { found[earlier].end <= word.start }
  }
}

pub fn keys(text: Str) -> List<Text> { split(text).map(word => word.key) }

// Returns whether the last word of one text and the first of another are one, if they're put
// together.
pub fn would_join(first: Str, second: Str) -> Bool {
  split("{first}{second}").size < split(first).size + split(second).size
}

// A text's words, with what's between each and the word before. `letters` is all their keys run
// together, and `edges` has the offset in that of each word, and then of the end.
pub type Passage {
  pub readonly words: List<Word>,
  pub readonly gaps: List<Str>,
  pub readonly looks: List<Look>,
  pub readonly letters: List<u8>,
  pub readonly edges: List<Size>,
}
  claim @gaps.size == @words.size and @looks.size == @words.size and @edges.size == @words.size + 1
  claim are_edges_of(@edges, @letters)

pub fn Passage.new(text: Str) -> Passage {
  claim result.words == split(text) and result.has_letters_of_words()

  found = split(text)
  gaps =
    List.filled_by(found.size, at => { text[(found.get(at - 1)?.end else 0)..found[at].start] })

  var letters = List<u8>(), edges: List<Size> = [0]
  for word in found {
    letters.extend(word.letters())
    edges.push(letters.size)
  }

  Passage { looks: looks_of(text, found, gaps), words: found, gaps, letters, edges }
}

// A few Arabic letters are only accents, and have an empty key. Each word needs its own offset.
pub fn Word.letters(self) -> [u8] {
  if @key.is_empty() { "_".bytes } else { @key.bytes }
}

// What a word's key doesn't show.
pub data Look {
  is_in_capitals: Bool,
  is_capitals_around_and: Bool,  // as "BandS" and "&" are
  is_s_after_apostrophe: Bool,   // as the s of "Mary's" is
  is_dotted_capital: Bool,       // as the V of "N.V." is
  tie: Tie,
}

// How an apostrophe joins a word to the one before it.
pub type Tie =
  | loose
  | in_negative   // The two are in a word that ends in n't.
  | short_ending  // It's a final s, d, m, ll, re or ve, in lower case.
  | after_letter  // It's any other that follows a letter, as in "O'Neil".

fn ties_of(text: Str, found: [Word], gaps: [Str]) -> List<Tie> {
  var ties = List.filled(found.size, Tie.loose)
  for at in reverse 1..found.size {
    if punctuation.only_mark(gaps[at]) != '\'' { continue }

    (before, word, next) = (found[at - 1], found[at], ties.get(at + 1) else :loose)
    if next == :in_negative or (before.key.ends_with("n") and word.key == "t") {
      ties[at] = :in_negative
    } else if next == :loose
        and word.key is "s" | "d" | "m" | "ll" | "re" | "ve"
        and not text[word.start..word.end].chars.any(c => unicode.is_upper(c)) {
      ties[at] = :short_ending
    } else if text[before.start..].chars.first() is some(c) and unicode.is_letter(c) {
      ties[at] = :after_letter
    }
  }

  ties
}

fn looks_of(text: Str, found: [Word], gaps: [Str]) -> List<Look> {
  claim result.size == found.size

  ties = ties_of(text, found, gaps)
  var looks = List<Look>(), before: Str = ""
  for at, word in found {
    typed = text[word.start..word.end]
    mark = punctuation.only_mark(gaps[at])
    looks.push(Look {
      is_in_capitals: is_in_capitals(typed),
      is_capitals_around_and: word.key == "and"
        or (word.key.contains("and") and is_capitals_around_and(typed)),
      is_s_after_apostrophe: mark == '\'' and word.key == "s",
      is_dotted_capital: mark == '.' and ends_with_capital(before) and starts_with_capital(typed),
      tie: ties[at],
    })

    before = typed
  }

  looks
}

fn is_in_capitals(text: Str) -> Bool {
  starts_with_capital(text) and not text.chars.any(c => unicode.is_lower(c))
}

// Returns whether each letter is a capital, or is part of an "and".
fn is_capitals_around_and(typed: Str) -> Bool {
  var key = "", capitals = List<Bool>()
  for grapheme in unicode.graphemes(typed) {
    key.add(key_of(grapheme))
    capitals.grow_to(key.size, starts_with_capital(grapheme))
  }

  every at, is_capital in capitals {
    is_capital or key.bytes[max(at - 2, 0)..min(at + 3, key.size)].contains("and")
  }
}

fn starts_with_capital(text: Str) -> Bool { text.chars.first() is some(c) and unicode.is_upper(c) }

fn ends_with_capital(text: Str) -> Bool {
  not text.is_empty() and starts_with_capital(text[unicode.grapheme_start(text, text.size - 1)..])
}

// ## The rules, for the claims

pub spec fn Passage.has_letters_of_words(self) -> Bool {
  every at, word in @words { @letters[@edges[at]..@edges[at + 1]] == word.letters() }
}

pub spec fn are_edges_of(edges: [Size], letters: [u8]) -> Bool {
  edges.size > 0 and edges[0] == 0 and edges[edges.size - 1] == letters.size and are_rising(edges)
}

pub spec fn are_rising(edges: [Size]) -> Bool {
  every at, edge in edges {
    every earlier in 0..at { edge - edges[earlier] >= at - earlier }
  }
}
