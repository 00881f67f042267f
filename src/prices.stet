// Takes the amounts of money out of prose, since prices aren't only kept in their own field.
import unicode
import ./content { Blank }
import ./words { Word }

const currencies: Set<Text> = Set.of(words.keys("""
  usd eur gbp chf cad aud nzd jpy cny inr sek nok dkk pln sgd hkd aed zar brl mxn
  dollar dollars euro euros pound pounds franc francs yen yuan rupee rupees kr 円 元
  """))

const scales: Set<Text> = Set.of(words.keys("k m mn mm bn thousand million billion lakh crore 万"))

// Replaces each number that's next to a currency with a blank, so "£40-50k" becomes "£[price]".
pub fn blank_out(text: Str) -> Text {
  prose = Prose { text, words: words.split(text) }
  var blanked = "", copied = 0, at = 0
  while at < prose.words.size {
    if not prose.is_digits(at) {
      at += 1
      continue
    }

    end = prose.end_of_amount(at)
    if prose.has_currency_before(at) or prose.has_currency_after(end) {
      blanked.add(text[copied..prose.words[at].start])
      blanked.add(Blank.price.marker)
      copied = prose.words[end - 1].end
    }

    at = end
  }

  blanked + text[copied..]
}

type Prose { text: Str, words: List<Word> }

// Returns what's between the word at `at` and the one before it. Either may be the text's edge.
fn Prose.gap_before(self, at: Int) -> Str {
  start = if at == 0 { 0 } else { @words[at - 1].end }
  @text[start..(@words.get(at)?.start else @text.size)]
}

fn Prose.is_digits(self, at: Int) -> Bool {
  @words.get(at) is some(word) and word.key.chars.all(c => unicode.is_digit(c))
}

fn Prose.is_spaced(self, at: Int) -> Bool { @gap_before(at).chars.all(c => is_padding(c)) }

// An asterisk is there for emphasis, as in "**500** EUR".
fn is_padding(c: Char) -> Bool { c == '*' or unicode.category(c) == :space_separator }

// Returns the position after the amount, or range of amounts, that begins at `start`.
fn Prose.end_of_amount(self, start: Int) -> Int {
  var end = start + 1
  while @words.get(end) is some(word) {
    if @is_digits(end) and @joins_digits(end) {
      end += 1
    } else if scales.has(word.key) and @is_spaced(end) {
      end += 1
    } else if word.key == "to" and @is_spaced(end) and @is_digits(end + 1) and @is_spaced(end + 1) {
      end += 2
    } else {
      break
    }
  }

  end
}

fn Prose.joins_digits(self, at: Int) -> Bool {
  gap = @gap_before(at)
  if @is_spaced(at) { return @words[at].key.size == 3 }
  gap is "," | "." | "'" | "’" or unicode.trim(gap) is "-" | "–"
}

fn is_sign(c: Char) -> Bool { unicode.category(c) == :currency_symbol }

fn Prose.has_currency_before(self, start: Int) -> Bool {
  gap = @gap_before(start).trim_suffix(".").char_list()  // as in "$.99"
  if gap.last_where(c => not is_padding(c) and c is not ':' | '-') is some(c) { return is_sign(c) }
  start > 0 and currencies.has(@words[start - 1].key)
}

fn Prose.has_currency_after(self, end: Int) -> Bool {
  gap = @gap_before(end).char_list()
  if gap.first_where(c => not is_padding(c) and c != '-') is some(c) {
    // In "Phase 2 $500", the sign is the next number's.
    return is_sign(c) and not (gap.size > 1 and gap.last() == c and @is_digits(end))
  }

  @words.get(end) is some(word) and currencies.has(word.key)
}
