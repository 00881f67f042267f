// Takes the amounts of money out of prose, since prices aren't only kept in their own field.
import unicode
import ./blanks
import ./edits { Edit, Span, covers }
import ./punctuation
import ./words { Word }

const currencies: Set<Text> = Set.of(words.keys("""
  usd eur gbp chf cad aud nzd jpy cny inr sek nok dkk pln sgd hkd aed zar brl mxn
  dollar dollars euro euros pound pounds franc francs yen yuan rupee rupees kr 円 元
  """))

const scales: Set<Text> = Set.of(words.keys("k m mn mm bn thousand million billion lakh crore 万"))

// Replaces each number that's next to a currency with a blank, so "£40-50k" becomes "£[price]". The
// spans that are `kept` are in order, and have no blank put in them.
pub fn blank_out(text: Str, kept: [Span] = []) -> Text {
  claim is_blanked(text, result, none, kept)
  claim if has_no_money(text) { result == text }

  with_blanks(text, Prose(text).amounts_of_money(kept))
}

// Does the same in a text about fees, and also blanks each large number that isn't in `details`.
// One that's only partly in them is blanked whole, as "1.3M" is where 3M is a name.
pub fn blank_out_fees(text: Str, details: [Span], kept: [Span] = []) -> Text {
  claim is_blanked(text, result, some(details), kept)

  rest = without(text, details)
  prose = Prose(text)
  with_blanks(
    text,
    prose.amounts_of_money(kept) + Prose(rest).large_blanks() + prose.blanks_for_cut(rest),
  )
}

// Returns the spans that a blank would cut into, but not one that begins or ends inside a longer
// number, as "140 Mill Road" does in "£1,140 Mill Road".
pub fn worth_keeping(text: Str, spans: [Span]) -> List<Span> {
  claim every span in result { spans.has(span) }

  if spans.is_empty() { return [] }
  prose = Prose(text)
  money = prose.amounts_of_money([])
  spans.filter(span => {
    (start, end) = (prose.word_from(span.start), prose.word_from(span.end))
    (any at in start..end { prose.begins_in(at, money) })
      and not prose.extends_number(start)
      and not prose.extends_number(end)
  })
}

pub fn has_currency(text: Str) -> Bool { Prose(text).currency_count() > 0 }

// Returns whether a currency has neither a number nor a blank beside it, ignoring `details`.
pub fn has_lone_currency(text: Str, details: [Span]) -> Bool {
  marker = blanks.price
  rest = without(text.replace(marker, "0".repeat(marker.size)), details)
  prose = Prose(rest)
  var accompanied = Set<Int>()
  for (start, end) in prose.amounts() {
    if prose.currency_before(start) is some(offset) { accompanied.add(offset) }
    if prose.currency_after(end) is some(offset) { accompanied.add(offset) }
  }

  accompanied.size < prose.currency_count()
}

// Returns whether the digits at a byte offset go on from a number, as the "3M" of "1.3M" does.
pub fn is_inside_number(text: Str, offset: Size) -> Bool {
  if not (text[offset..].chars.first() is some(first) and unicode.is_digit(first)) { return false }
  (number, gap) = unicode.split_suffix_where(text[..offset], c => not unicode.is_digit(c))
  not number.is_empty() and plain_text(gap) is "," | "."
}

// Returns the position of each word that goes on from a number, as more digits or as its scale.
pub fn inner_words(text: Str) -> Set<Size> {
  prose = Prose(text)
  var inner = Set<Size>()
  for at in 1..prose.words.size {
    if (prose.is_digits(at - 1) or inner.has(at - 1)) and prose.extends_number(at) { inner.put(at) }
  }

  inner
}

// Numbers are written with more forms of a mark than names are.
fn plain(c: Char) -> Char {
  match c {
    '，' | '\u{66c}' => ','
    '．' | '\u{66b}' => '.'
    '：' => ':'
    '－' | '\u{2012}' | '\u{2212}' => '-'
    else => punctuation.plain(c)
  }
}

// Returns the offset and the plain form of each character that can be seen.
fn plain_chars(gap: Str) -> List<(Int, Char)> {
  unicode.char_indices(gap)
    .filter(((_, c)) => not punctuation.is_invisible(c))
    .map(((offset, c)) => (offset, plain(c)))
}

fn plain_text(gap: Str) -> Text {
  var text = ""
  for (_, c) in plain_chars(gap) { text.push_char(c) }
  text
}

fn with_blanks(text: Str, prices: [Span]) -> Text {
  claim has_blanks_for(text, result, prices)
  claim if prices.is_empty() { result == text }

  edits.apply(text, edits.untangled(prices).map(span => Edit { span, text: blanks.price }))
}

// What's left keeps its offsets, and nothing is beside anything on the far side of a detail.
fn without(text: Str, details: [Span]) -> Text {
  spans = edits.untangled(details)
  edits.apply(text, spans.map(span => Edit { span, text: "_".repeat(span.end - span.start) }))
}

type Prose { text: Str, words: List<Word> }
  claim words.are_in_order(@words)

fn Prose.new(text: Str) -> Prose { Prose { text, words: words.split(text) } }

// Returns what a blank takes of an amount's words. A capital at its end may begin the next word, as
// in "£900 K. Patel", so that stays unless a currency comes next.
fn Prose.blank_for(self, start: Int, end: Int) -> Span {
  require 0 <= start < end <= @words.size
  claim every at in start..end { @is_inside(at, [result]) or @is_initial(at) }

  var last = end - 1
  if @next_currency(end) is none {
    while last > start and @is_lone_capital(last) { last -= 1 }
  }

  Span { start: @words[start].start, end: @words[last].end }
}

// Returns the position of each amount's first word, and the position after its last.
fn Prose.amounts(self) -> List<(Int, Int)> {
  claim every (start, end) in result { 0 <= start < end <= @words.size }
  claim every at in 0..@words.size {
    if @is_number(at) {
      any (start, end) in result { start <= at < end }
    }
  }

  var found = List<(Int, Int)>(), at = 0
  while at < @words.size {
    if not @is_digits(at) {
      at += 1
      continue
    }

    end = @end_of_amount(at)
    found.push((at, end))
    at = end
  }

  found
}

fn Prose.amounts_of_money(self, kept: [Span]) -> List<Span> {
  claim @has_money_in(result, kept)
  claim if @has_no_money() { result.is_empty() }

  @amounts()
    .filter(
      ((start, end)) => @currency_before(start) is not none or @currency_after(end) is not none
    )
    .flat_map(((start, end)) => @pieces_of(start, end, kept))
}

// Returns an amount without its words that are kept. A "to" beside those no longer joins a range.
fn Prose.pieces_of(self, start: Int, end: Int, kept: [Span]) -> List<Span> {
  require 0 <= start < end <= @words.size
  claim every at in start..end { @is_inside(at, result) or @is_let_off(at, kept) }

  var pieces = List<Span>(), from = start
  for at in start..end {
    invariant every done in start..from { @is_inside(done, pieces) or @is_let_off(done, kept) }

    is_beside = @words[at].key == "to" and (@begins_in(at - 1, kept) or @begins_in(at + 1, kept))
    if is_beside or @begins_in(at, kept) {
      if from < at { pieces.push(@blank_for(from, at)) }
      from = at + 1
    }
  }

  if from < end { pieces.push(@blank_for(from, end)) }
  pieces
}

// Returns whether a word begins in one of `spans`, which are in order.
fn Prose.begins_in(self, at: Int, spans: [Span]) -> Bool {
  claim if result { @is_kept(at, spans) }

  word = @words.get(at) else return false
  spans.get(spans.partition_point(span => span.end <= word.start)) is some(span)
    and span.start <= word.start < span.end
}

// Returns the position of the first word that begins at a byte offset or after it.
fn Prose.word_from(self, offset: Size) -> Int {
  @words.partition_point(word => word.start < offset)
}

fn Prose.large_blanks(self) -> List<Span> {
  claim @has_all_long_numbers_in(result)

  @large_numbers().map(((start, end)) => @blank_for(start, end))
}

// Returns a blank for each large number that `without` has hidden only a part of.
fn Prose.blanks_for_cut(self, rest: Str) -> List<Span> {
  @large_numbers().filter_map(((start, end)) => {
    left = rest.bytes[@words[start].start..@words[end - 1].end]
    if 0 < left.count(byte => byte == '_') < left.size { @blank_for(start, end) } else { none }
  })
}

// Returns the words of each number that has three or more digits, or a scale. Those in a range are
// judged one by one, so "10-20 days" has none, but they share a scale at its end, as in "40-50k".
fn Prose.large_numbers(self) -> List<(Int, Int)> {
  claim @has_long_numbers_in(result, 0, @words.size)

  @amounts().flat_map(((start, end)) => @large_numbers_in(start, end))
}

fn Prose.large_numbers_in(self, start: Int, end: Int) -> List<(Int, Int)> {
  require 0 <= start < end <= @words.size
  claim @has_long_numbers_in(result, start, end)

  var found = List<(Int, Int)>(), at = start
  while at < end {
    if not @is_digits(at) {
      at += 1
      continue
    }

    var after_digits = at + 1
    while @continues_number(after_digits) { after_digits += 1 }
    var after_scale = after_digits
    while @is_scale(after_scale) or @is_hyphened_scale(after_scale) { after_scale += 1 }

    digits = @words[at..after_digits].sum(word => word.key.char_count())
    if digits >= 3 or after_scale > after_digits or @is_scale(end - 1) {
      found.push((at, after_scale))
    }

    at = after_digits
  }

  found
}

fn Prose.gap_start(self, at: Int) -> Size {
  if at == 0 { 0 } else { @words[at - 1].end }
}

// Returns what's between the word at `at` and the one before it. Either may be the text's edge.
fn Prose.gap_before(self, at: Int) -> Str {
  @text[@gap_start(at)..(@words.get(at)?.start else @text.size)]
}

fn Prose.marks_before(self, at: Int) -> Text { plain_text(@gap_before(at)) }

fn Prose.is_digits(self, at: Int) -> Bool {
  claim result == @is_number(at)

  @words.get(at) is some(word) and word.key.chars.all(c => unicode.is_digit(c))
}

fn Prose.is_spaced(self, at: Int) -> Bool { @marks_before(at).chars.all(c => is_padding(c)) }

// An asterisk is there for emphasis, as in "**500** EUR".
fn is_padding(c: Char) -> Bool { c is '*' | ' ' }

fn Prose.is_scale(self, at: Int) -> Bool {
  @words.get(at) is some(word)
    and scales.has(word.key)
    and @is_spaced(at)
    and not (@is_lone_capital(at) and @is_ampersand_and_letter(at + 1))
}

// Returns whether a word is a single capital after a space.
fn Prose.is_lone_capital(self, at: Int) -> Bool {
  claim if result { @is_initial(at) }

  @words.get(at) is some(word)
    and word.key.char_count() == 1
    and not @is_digits(at)
    and @first_char(word) is some(c)
    and unicode.is_upper(c)
    and @marks_before(at).has(' ')
}

// As the "&A" of "M&A" is.
fn Prose.is_ampersand_and_letter(self, at: Int) -> Bool {
  @words.get(at + 1) is some(next)
    and @words[at].key == "and"
    and @marks_before(at).is_empty()
    and @marks_before(at + 1).is_empty()
    and @first_char(next) is some(c)
    and unicode.is_letter(c)
}

fn Prose.first_char(self, word: Word) -> Char? { @text[word.start..word.end].chars.first() }

// As in "a 2-million budget".
fn Prose.is_hyphened_scale(self, at: Int) -> Bool {
  @words.get(at) is some(word) and scales.has(word.key) and @marks_before(at) == "-"
}

// Returns the position after the amount, or range of amounts, that begins at `start`.
fn Prose.end_of_amount(self, start: Int) -> Int {
  var end = start + 1
  while @words.get(end) is some(word) {
    if @is_digits(end) and @joins_digits(end) {
      end += 1
    } else if @is_scale(end) {
      end += 1
    } else if word.key == "to" and @is_spaced(end) and @is_digits(end + 1) and @is_spaced(end + 1) {
      end += 2
    } else {
      break
    }
  }

  end
}

fn Prose.joins_digits(self, at: Int) -> Bool {
  if @is_spaced(at) { return @words[at].key.size == 3 }
  gap = @marks_before(at)
  gap is "," | "." | "'" or unicode.trim(gap) is "-" | "–"
}

// Returns whether a word is more digits of the number before it, and not a range's end or a column
// that's lined up with spaces.
fn Prose.continues_number(self, at: Int) -> Bool {
  if not (@is_digits(at - 1) and @is_digits(at) and @joins_digits(at)) { return false }
  gap = @marks_before(at)
  gap.char_count() == 1 and gap is not "-" | "–"
}

// Returns whether a word is more digits of the number before it, or its scale.
fn Prose.extends_number(self, at: Int) -> Bool {
  @continues_number(at)
    or ((@is_scale(at) or @is_hyphened_scale(at)) and (@is_digits(at - 1) or @is_scale(at - 1)))
}

fn is_sign(c: Char) -> Bool { unicode.category(c) == :currency_symbol }

fn Prose.currency_count(self) -> Int {
  @text.chars.filter(c => is_sign(c)).size + @words.count(word => currencies.has(word.key))
}

// This and the next three return a currency's byte offset.
fn Prose.currency_word(self, at: Int) -> Int? {
  word = try @words.get(at)
  if currencies.has(word.key) { word.start } else { none }
}

fn Prose.currency_before(self, start: Int) -> Int? {
  var gap = plain_chars(@gap_before(start))
  if gap.last() is some((_, '.')) { _ = gap.pop() }  // as in "$.99"
  (offset, sign) = gap.last_where(((_, c)) => not is_padding(c) and c is not ':' | '-')
    else return @currency_word(start - 1)
  if is_sign(sign) { @gap_start(start) + offset } else { none }
}

fn Prose.next_currency(self, end: Int) -> Int? {
  gap = plain_chars(@gap_before(end))
  (offset, sign) =
    gap.first_where(((_, c)) => not is_padding(c) and c != '-') else return @currency_word(end)
  if is_sign(sign) { @gap_start(end) + offset } else { none }
}

fn Prose.currency_after(self, end: Int) -> Int? {
  offset = try @next_currency(end)

  // In "Phase 2 $500", the sign is the next number's.
  gap = plain_chars(@gap_before(end))
  is_last = gap.size > 1 and @gap_start(end) + gap[gap.size - 1].0 == offset
  if is_last and @is_digits(end) { none } else { offset }
}

// ## The rules, for the claims

// Each amount that's beside a currency is gone, apart from what's kept and any initial. A text
// about fees comes with its details, and also loses each run of three digits that's outside them.
pub spec fn is_blanked(text: Str, blanked: Str, fee_details: [Span]?, kept: [Span]) -> Bool {
  any prices: List<Span> {
    has_blanks_for(text, blanked, prices)
      and Prose(text) returns _
      and Prose(text).has_money_in(prices, kept)
      and if fee_details is some(details) {
        without(text, details) returns _
          and Prose(without(text, details)) returns _
          and Prose(without(text, details)).has_all_long_numbers_in(prices)
      }
  }
}

// No amount is beside a currency.
pub spec fn has_no_money(text: Str) -> Bool { Prose(text) returns _ and Prose(text).has_no_money() }

spec fn Prose.has_no_money(self) -> Bool {
  @amounts() returns _ and every (start, end) in @amounts() {
    @currency_before(start) returns _
      and @currency_after(end) returns _
      and @currency_before(start) is none
      and @currency_after(end) is none
  }
}

spec fn has_blanks_for(text: Str, blanked: Str, prices: [Span]) -> Bool {
  any blanks: List<Edit> {
    spans = edits.spans_of(blanks)
    blanked.bytes == edits.edited(text.bytes, blanks)
      and edits.are_in_order(spans)
      and (every blank in blanks { blank.text == "[price]" })
      and every offset: Size { covers(spans, offset) == covers(prices, offset) }
  }
}

spec fn Prose.is_number(self, at: Int) -> Bool {
  @words.get(at) is some(word) and every c in word.key.chars { unicode.is_digit(c) }
}

spec fn Prose.is_inside(self, at: Int, spans: [Span]) -> Bool {
  @words.get(at) is some(word)
    and any span in spans { span.start <= word.start and word.end <= span.end }
}

spec fn Prose.is_kept(self, at: Int, kept: [Span]) -> Bool {
  @words.get(at) is some(word) and covers(kept, word.start)
}

// The word is one capital letter.
spec fn Prose.is_initial(self, at: Int) -> Bool {
  @words.get(at) is some(word)
    and word.key.char_count() == 1
    and not @is_number(at)
    and @text.slice(word.start, word.end) is some(written)
    and written.chars.first() is some(c)
    and unicode.is_upper(c)
}

spec fn Prose.is_let_off(self, at: Int, kept: [Span]) -> Bool {
  @is_kept(at, kept)
    or @is_initial(at)
    or (@words.get(at) is some(word)
      and word.key == "to"
      and (@is_kept(at - 1, kept) or @is_kept(at + 1, kept)))
}

spec fn Prose.has_money_in(self, prices: [Span], kept: [Span]) -> Bool {
  @amounts() returns _ and every (start, end) in @amounts() {
    is_taken = every at in start..end { @is_inside(at, prices) or @is_let_off(at, kept) }
    (if @currency_before(start) returns some(_) { is_taken })
      and (if @currency_after(end) returns some(_) { is_taken })
  }
}

spec fn Prose.has_all_long_numbers_in(self, prices: [Span]) -> Bool {
  every at in 0..@words.size {
    if @is_long_number(at) { @is_inside(at, prices) }
  }
}

spec fn Prose.has_long_numbers_in(self, numbers: [(Int, Int)], start: Int, end: Int) -> Bool {
  every at in start..end {
    if @is_long_number(at) {
      any (first, after) in numbers { first <= at < after }
    }
  }
}

spec fn Prose.is_long_number(self, at: Int) -> Bool {
  @is_number(at) and @words[at].key.char_count() >= 3
}
