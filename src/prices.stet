// Takes the amounts of money out of prose, since prices aren't only kept in their own field.
import unicode
import ./content { Blank }
import ./words { Word }

const currencies: Set<Text> = Set.of(words.keys("""
  usd eur gbp chf cad aud nzd jpy cny inr sek nok dkk pln sgd hkd aed zar brl mxn
  dollar dollars euro euros pound pounds franc francs yen yuan rupee rupees kr 円 元
  """))

const scales: Set<Text> = Set.of(words.keys("k m mn mm bn thousand million billion lakh crore 万"))

// A stretch of a text, by byte offsets.
pub data Span { start: Size, end: Size }

// Replaces each number that's next to a currency with a blank, so "£40-50k" becomes "£[price]".
pub fn blank_out(text: Str) -> Text { with_blanks(text, Prose(text).amounts_of_money()) }

// Does the same in a text about fees, and also blanks each large number that isn't in `details`.
pub fn blank_out_fees(text: Str, details: [Span]) -> Text {
  rest = without(text, details)
  with_blanks(text, Prose(text).amounts_of_money() + Prose(rest).large_numbers())
}

pub fn has_currency(text: Str) -> Bool { Prose(text).currency_count() > 0 }

// Returns whether a currency has neither a number nor a blank beside it, ignoring `details`.
pub fn has_lone_currency(text: Str, details: [Span]) -> Bool {
  marker = Blank.price.marker
  rest = without(text.replace(marker, "0".repeat(marker.size)), details)
  prose = Prose(rest)
  var accompanied = Set<Int>()
  for (start, end) in prose.amounts() {
    if prose.currency_before(start) is some(offset) { accompanied.add(offset) }
    if prose.currency_after(end) is some(offset) { accompanied.add(offset) }
  }

  accompanied.size < prose.currency_count()
}

// Returns whether the digits at a byte offset go on from a number, as the "3M" of "1.3M" does.
pub fn is_inside_number(text: Str, offset: Size) -> Bool {
  text[offset].is_digit()
    and text[..offset].bytes.last_items(2) is [digit, ',' | '.']
    and digit.is_digit()
}

fn with_blanks(text: Str, prices: [Span]) -> Text {
  overwritten(text, prices, _ => Blank.price.marker)
}

// What's left keeps its offsets, and nothing is beside anything on the far side of a detail.
fn without(text: Str, details: [Span]) -> Text {
  overwritten(text, details, size => "_".repeat(size))
}

// Replaces each span with a filler for its size. Spans may overlap, and be in any order.
fn overwritten(text: Str, spans: [Span], filler: fn(Size) -> Text) -> Text {
  var written = "", copied = 0
  for span in spans.sorted_by(span => (span.start, -span.end)) {
    if span.end <= copied { continue }
    start = max(span.start, copied)
    written.add(text[copied..start])
    written.add(filler(span.end - start))
    copied = span.end
  }

  written + text[copied..]
}

type Prose { text: Str, words: List<Word> }

fn Prose.new(text: Str) -> Prose { Prose { text, words: words.split(text) } }

fn Prose.span(self, start: Int, end: Int) -> Span {
  Span { start: @words[start].start, end: @words[end - 1].end }
}

// Returns the position of each amount's first word, and the position after its last.
fn Prose.amounts(self) -> List<(Int, Int)> {
  var found = List<(Int, Int)>(), at = 0
  while at < @words.size {
    if not @is_digits(at) {
      at += 1
      continue
    }

    end = @end_of_amount(at)
    found.push((at, end))
    at = end
  }

  found
}

fn Prose.amounts_of_money(self) -> List<Span> {
  @amounts()
    .filter(
      ((start, end)) => @currency_before(start) is not none or @currency_after(end) is not none
    )
    .map(((start, end)) => @span(start, end))
}

// Returns each number that has three or more digits, or a scale. Those in a range are judged one by
// one, so "10-20 days" has none, but they share a scale at its end, as in "40-50k".
fn Prose.large_numbers(self) -> List<Span> {
  var found = List<Span>()
  for (start, end) in @amounts() {
    for at in start..end {
      if not @is_digits(at) or (at > start and @continues_number(at)) { continue }

      var after_digits = at + 1
      while @continues_number(after_digits) { after_digits += 1 }
      var after_scale = after_digits
      while @is_scale(after_scale) or @is_hyphened_scale(after_scale) { after_scale += 1 }

      digits = @words[at..after_digits].sum(word => word.key.char_count())
      if digits >= 3 or after_scale > after_digits or @is_scale(end - 1) {
        found.push(@span(at, after_scale))
      }
    }
  }

  found
}

fn Prose.gap_start(self, at: Int) -> Size {
  if at == 0 { 0 } else { @words[at - 1].end }
}

// Returns what's between the word at `at` and the one before it. Either may be the text's edge.
fn Prose.gap_before(self, at: Int) -> Str {
  @text[@gap_start(at)..(@words.get(at)?.start else @text.size)]
}

fn Prose.is_digits(self, at: Int) -> Bool {
  @words.get(at) is some(word) and word.key.chars.all(c => unicode.is_digit(c))
}

fn Prose.is_spaced(self, at: Int) -> Bool { @gap_before(at).chars.all(c => is_padding(c)) }

// An asterisk is there for emphasis, as in "**500** EUR".
fn is_padding(c: Char) -> Bool { c == '*' or unicode.category(c) == :space_separator }

fn Prose.is_scale(self, at: Int) -> Bool {
  @words.get(at) is some(word) and scales.has(word.key) and @is_spaced(at)
}

// As in "a 2-million budget".
fn Prose.is_hyphened_scale(self, at: Int) -> Bool {
  @words.get(at) is some(word) and scales.has(word.key) and @gap_before(at) == "-"
}

// Returns the position after the amount, or range of amounts, that begins at `start`.
fn Prose.end_of_amount(self, start: Int) -> Int {
  var end = start + 1
  while @words.get(end) is some(word) {
    if @is_digits(end) and @joins_digits(end) {
      end += 1
    } else if @is_scale(end) {
      end += 1
    } else if word.key == "to" and @is_spaced(end) and @is_digits(end + 1) and @is_spaced(end + 1) {
      end += 2
    } else {
      break
    }
  }

  end
}

fn Prose.joins_digits(self, at: Int) -> Bool {
  gap = @gap_before(at)
  if @is_spaced(at) { return @words[at].key.size == 3 }
  gap is "," | "." | "'" | "’" or unicode.trim(gap) is "-" | "–"
}

// Returns whether a word is more digits of the number before it, and not a range's end or a column
// that's lined up with spaces.
fn Prose.continues_number(self, at: Int) -> Bool {
  if not (@is_digits(at - 1) and @is_digits(at) and @joins_digits(at)) { return false }
  gap = @gap_before(at)
  gap.char_count() == 1 and gap is not "-" | "–"
}

fn is_sign(c: Char) -> Bool { unicode.category(c) == :currency_symbol }

fn Prose.currency_count(self) -> Int {
  @text.chars.filter(c => is_sign(c)).size + @words.count(word => currencies.has(word.key))
}

// This and the next two return a currency's byte offset.
fn Prose.currency_word(self, at: Int) -> Int? {
  word = try @words.get(at)
  if currencies.has(word.key) { word.start } else { none }
}

fn Prose.currency_before(self, start: Int) -> Int? {
  gap = unicode.char_indices(@gap_before(start).trim_suffix(".")).list()  // as in "$.99"
  (offset, sign) = gap.last_where(((_, c)) => not is_padding(c) and c is not ':' | '-')
    else return @currency_word(start - 1)
  if is_sign(sign) { @gap_start(start) + offset } else { none }
}

fn Prose.currency_after(self, end: Int) -> Int? {
  gap = unicode.char_indices(@gap_before(end)).list()
  (offset, sign) =
    gap.first_where(((_, c)) => not is_padding(c) and c != '-') else return @currency_word(end)

  // In "Phase 2 $500", the sign is the next number's.
  if gap.size > 1 and gap[gap.size - 1].1 == sign and @is_digits(end) { return none }
  if is_sign(sign) { @gap_start(end) + offset } else { none }
}
