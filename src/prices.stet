// Takes the amounts of money out of prose, since prices aren't only addresses in their own field.
import unicode
import ./blanks
import ./edits { Edit, Span, covers }
import ./punctuation
import ./words { Word }

const currencies: Set<Text> = Set.of(words.keys("""
  usd eur gbp chf cad aud nzd jpy cny inr sek nok dkk pln sgd hkd aed zar brl mxn
  dollar dollars euro euros pound pounds franc francs yen yuan rupee rupees kr 円 元
  """))

const scales: Set<Text> = Set.of(words.keys("k m mn mm bn thousand million billion lakh crore 万"))

// Replaces each number that's next to a currency with a blank, so "£40-50k" becomes "£[price]". It
// puts no blank in the `addresses`, which are in order, and are about to be swapped whole.
pub fn blank_out(text: Str, addresses: [Span] = []) -> Text {
  claim is_blanked(text, result, none, addresses)
  claim if has_no_money(text) { result == text }

  with_blanks(text, Prose(text).amounts_of_money(addresses))
}

// Does the same in a text about fees, and also blanks each large number that isn't `sheltered` by a
// name. One that's only partly sheltered is blanked whole, as "1.3M" is where 3M is a name.
pub fn blank_out_fees(text: Str, sheltered: [Span], addresses: [Span] = []) -> Text {
  claim is_blanked(text, result, some(sheltered), addresses)

  prose = Prose(text)
  money = prose.amounts_of_money(addresses)
  unsheltered = Prose(masked(text, sheltered)).large_blanks()
  with_blanks(text, money + unsheltered + prose.partly_sheltered_blanks(sheltered))
}

// Returns the addresses that a blank would cut into, but not one that begins or ends inside a
// longer number, as "140 Mill Road" does in "£1,140 Mill Road".
pub fn addresses_in_amounts(text: Str, addresses: [Span]) -> List<Span> {
  claim every span in result { addresses.has(span) }

  if addresses.is_empty() { return [] }
  prose = Prose(text)
  money = prose.amounts_of_money([])
  addresses.filter(span => {
    (start, end) = (prose.word_from(span.start), prose.word_from(span.end))
    (any at in start..end { prose.begins_in(at, money) })
      and not prose.extends_number(start)
      and not prose.extends_number(end)
  })
}

pub fn has_currency(text: Str) -> Bool { Prose(text).currency_count() > 0 }

// Returns whether a currency that isn't `sheltered` has neither a number nor a blank beside it.
pub fn has_lone_currency(text: Str, sheltered: [Span]) -> Bool {
  rest = masked(with_blanks_as_numbers(text), sheltered)
  prose = Prose(rest)
  var accompanied = Set<Int>()
  for (start, end) in prose.amounts() {
    if prose.currency_before(start) is some(offset) { accompanied.add(offset) }
    if prose.currency_after(end) is some(offset) { accompanied.add(offset) }
  }

  accompanied.size < prose.currency_count()
}

// A blank stands for a number, or the "£[price]" of one clone would make the next take its section
// for one about fees. It gets a digit for each of its bytes, so that no offset in the text moves.
fn with_blanks_as_numbers(text: Str) -> Text {
  text.replace(blanks.price, "0".repeat(blanks.price.size))
}

// Returns whether the digits at a byte offset follow other digits and a comma or a point, as the
// "3M" of "1.3M" does. This is narrower than `number_continuations`, as a space doesn't count: the
// "100" of "1 100 Group" may as well begin a name as end a number.
pub fn follows_comma_or_point(text: Str, offset: Size) -> Bool {
  if not (text[offset..].chars.first() is some(first) and unicode.is_digit(first)) { return false }
  (number, gap) = unicode.split_suffix_where(text[..offset], c => not unicode.is_digit(c))
  not number.is_empty() and plain_text(gap) is "," | "."
}

// Returns the position of each word that may go on from a number, as its scale or as more digits
// after any separator. No swap begins or ends there.
pub fn number_continuations(text: Str) -> Set<Size> {
  prose = Prose(text)
  var found = Set<Size>()
  for at in 1..prose.words.size {
    if (prose.is_digits(at - 1) or found.has(at - 1)) and prose.extends_number(at) { found.put(at) }
  }

  found
}

// Numbers are written with more forms of a mark than names are.
fn plain(c: Char) -> Char {
  match c {
    '，' | '\u{66c}' => ','
    '．' | '\u{66b}' => '.'
    '：' => ':'
    '－' | '\u{2012}' | '\u{2212}' => '-'
    else => punctuation.plain(c)
  }
}

// Returns the offset and the plain form of each character that can be seen.
fn plain_chars(gap: Str) -> List<(Int, Char)> {
  unicode.char_indices(gap)
    .filter(((_, c)) => not punctuation.is_invisible(c))
    .map(((offset, c)) => (offset, plain(c)))
}

fn plain_text(gap: Str) -> Text {
  var text = ""
  for (_, c) in plain_chars(gap) { text.push_char(c) }
  text
}

fn with_blanks(text: Str, prices: [Span]) -> Text {
  claim has_blanks_for(text, result, prices)
  claim if prices.is_empty() { result == text }

  edits.apply(text, edits.untangled(prices).map(span => Edit { span, text: blanks.price }))
}

// Hides these spans behind a mark that's neither a word nor a space. So what's left keeps its
// offsets, and nothing on one side of a span is beside anything on the other.
fn masked(text: Str, sheltered: [Span]) -> Text {
  spans = edits.untangled(sheltered)
  edits.apply(text, spans.map(span => Edit { span, text: "_".repeat(span.end - span.start) }))
}

type Prose { text: Str, words: List<Word> }
  claim words.are_in_order(@words)

fn Prose.new(text: Str) -> Prose { Prose { text, words: words.split(text) } }

// Returns what a blank takes of an amount's words. A capital at its end may begin the next word, as
// in "£900 K. Patel", so that stays unless a currency comes next.
fn Prose.blank_for(self, start: Int, end: Int) -> Span {
  require 0 <= start < end <= @words.size
  claim every at in start..end { @is_inside(at, [result]) or @is_initial(at) }

  var last = end - 1
  if @next_currency(end) is none {
    while last > start and @is_lone_capital(last) { last -= 1 }
  }

  Span { start: @words[start].start, end: @words[last].end }
}

// Returns the position of each amount's first word, and the position after its last.
fn Prose.amounts(self) -> List<(Int, Int)> {
  claim every (start, end) in result { 0 <= start < end <= @words.size }
  claim every at in 0..@words.size {
    if @is_number(at) {
      any (start, end) in result { start <= at < end }
    }
  }

  var found = List<(Int, Int)>(), at = 0
  while at < @words.size {
    if not @is_digits(at) {
      at += 1
      continue
    }

    end = @end_of_amount(at)
    found.push((at, end))
    at = end
  }

  found
}

fn Prose.amounts_of_money(self, addresses: [Span]) -> List<Span> {
  claim @has_money_in(result, addresses)
  claim if @has_no_money() { result.is_empty() }

  @amounts()
    .filter(
      ((start, end)) => @currency_before(start) is not none or @currency_after(end) is not none
    )
    .flat_map(((start, end)) => @pieces_of(start, end, addresses))
}

// Returns an amount without its words that are in an address. A "to" beside those no longer joins a
// range.
fn Prose.pieces_of(self, start: Int, end: Int, addresses: [Span]) -> List<Span> {
  require 0 <= start < end <= @words.size
  claim every at in start..end { @is_inside(at, result) or @is_let_off(at, addresses) }

  var pieces = List<Span>(), from = start
  for at in start..end {
    invariant every done in start..from { @is_inside(done, pieces) or @is_let_off(done, addresses) }

    is_beside =
      @words[at].key == "to" and (@begins_in(at - 1, addresses) or @begins_in(at + 1, addresses))
    if is_beside or @begins_in(at, addresses) {
      if from < at { pieces.push(@blank_for(from, at)) }
      from = at + 1
    }
  }

  if from < end { pieces.push(@blank_for(from, end)) }
  pieces
}

// Returns whether a word begins in one of `spans`, which are in order.
fn Prose.begins_in(self, at: Int, spans: [Span]) -> Bool {
  claim if result { @is_covered(at, spans) }

  word = @words.get(at) else return false
  spans.get(spans.partition_point(span => span.end <= word.start)) is some(span)
    and span.start <= word.start < span.end
}

// Returns the position of the first word that begins at a byte offset or after it.
fn Prose.word_from(self, offset: Size) -> Int {
  @words.partition_point(word => word.start < offset)
}

fn Prose.large_blanks(self) -> List<Span> {
  claim @are_long_numbers_blanked(result)

  @large_numbers().map(((start, end)) => @blank_for(start, end))
}

// Returns a blank for each large number that's partly inside the sheltered spans and partly
// outside.
fn Prose.partly_sheltered_blanks(self, sheltered: [Span]) -> List<Span> {
  if sheltered.is_empty() { return [] }
  spans = edits.untangled(sheltered)
  @large_numbers().filter_map(((start, end)) => {
    number = Span { start: @words[start].start, end: @words[end - 1].end }
    is_partly_in = 0 < edits.covered_size(spans, number) < number.end - number.start
    if is_partly_in { @blank_for(start, end) } else { none }
  })
}

// Returns the words of each number that has three or more digits, or a scale. Those in a range are
// judged one by one, so "10-20 days" has none, but they share a scale at its end, as in "40-50k".
fn Prose.large_numbers(self) -> List<(Int, Int)> {
  claim @are_long_numbers_listed(result, 0, @words.size)

  @amounts().flat_map(((start, end)) => @large_numbers_in(start, end))
}

fn Prose.large_numbers_in(self, start: Int, end: Int) -> List<(Int, Int)> {
  require 0 <= start < end <= @words.size
  claim @are_long_numbers_listed(result, start, end)

  var found = List<(Int, Int)>(), at = start
  while at < end {
    if not @is_digits(at) {
      at += 1
      continue
    }

    var after_digits = at + 1
    while @continues_number(after_digits) { after_digits += 1 }
    var after_scale = after_digits
    while @is_scale(after_scale) or @is_hyphened_scale(after_scale) { after_scale += 1 }

    digits = @words[at..after_digits].sum(word => word.key.char_count())
    if digits >= 3 or after_scale > after_digits or @is_scale(end - 1) {
      found.push((at, after_scale))
    }

    at = after_digits
  }

  found
}

fn Prose.gap_start(self, at: Int) -> Size {
  if at == 0 { 0 } else { @words[at - 1].end }
}

// Returns what's between the word at `at` and the one before it. Either may be the text's edge.
fn Prose.gap_before(self, at: Int) -> Str {
  @text[@gap_start(at)..(@words.get(at)?.start else @text.size)]
}

fn Prose.marks_before(self, at: Int) -> Text { plain_text(@gap_before(at)) }

fn Prose.is_digits(self, at: Int) -> Bool {
  claim result == @is_number(at)

  @words.get(at) is some(word) and word.key.chars.all(c => unicode.is_digit(c))
}

fn Prose.is_spaced(self, at: Int) -> Bool { @marks_before(at).chars.all(c => is_padding(c)) }

// An asterisk is there for emphasis, as in "**500** EUR".
fn is_padding(c: Char) -> Bool { c is '*' | ' ' }

fn Prose.is_scale(self, at: Int) -> Bool {
  @words.get(at) is some(word)
    and scales.has(word.key)
    and @is_spaced(at)
    and not (@is_lone_capital(at) and @is_ampersand_and_letter(at + 1))
}

// Returns whether a word is a single capital after a space.
fn Prose.is_lone_capital(self, at: Int) -> Bool {
  claim if result { @is_initial(at) }

  @words.get(at) is some(word)
    and word.key.char_count() == 1
    and not @is_digits(at)
    and @first_char(word) is some(c)
    and unicode.is_upper(c)
    and @marks_before(at).has(' ')
}

// As the "&A" of "M&A" is.
fn Prose.is_ampersand_and_letter(self, at: Int) -> Bool {
  @words.get(at + 1) is some(next)
    and @words[at].key == "and"
    and @marks_before(at).is_empty()
    and @marks_before(at + 1).is_empty()
    and @first_char(next) is some(c)
    and unicode.is_letter(c)
}

fn Prose.first_char(self, word: Word) -> Char? { @text[word.start..word.end].chars.first() }

// As in "a 2-million budget".
fn Prose.is_hyphened_scale(self, at: Int) -> Bool {
  @words.get(at) is some(word) and scales.has(word.key) and @marks_before(at) == "-"
}

// Returns the position after the amount, or range of amounts, that begins at `start`.
fn Prose.end_of_amount(self, start: Int) -> Int {
  var end = start + 1
  while @words.get(end) is some(word) {
    if @is_digits(end) and @joins_digits(end) {
      end += 1
    } else if @is_scale(end) {
      end += 1
    } else if word.key == "to" and @is_spaced(end) and @is_digits(end + 1) and @is_spaced(end + 1) {
      end += 2
    } else {
      break
    }
  }

  end
}

fn Prose.joins_digits(self, at: Int) -> Bool {
  if @is_spaced(at) { return @words[at].key.size == 3 }
  gap = @marks_before(at)
  gap is "," | "." | "'" or unicode.trim(gap) is "-" | "–"
}

// Returns whether a word is more digits of the number before it, and not a range's end or a column
// that's lined up with spaces.
fn Prose.continues_number(self, at: Int) -> Bool {
  if not (@is_digits(at - 1) and @is_digits(at) and @joins_digits(at)) { return false }
  gap = @marks_before(at)
  gap.char_count() == 1 and gap is not "-" | "–"
}

// Returns whether a word is more digits of the number before it, or its scale.
fn Prose.extends_number(self, at: Int) -> Bool {
  @continues_number(at)
    or ((@is_scale(at) or @is_hyphened_scale(at)) and (@is_digits(at - 1) or @is_scale(at - 1)))
}

fn is_sign(c: Char) -> Bool { unicode.category(c) == :currency_symbol }

fn Prose.currency_count(self) -> Int {
  @text.chars.filter(c => is_sign(c)).size + @words.count(word => currencies.has(word.key))
}

// This and the next three return a currency's byte offset.
fn Prose.currency_word(self, at: Int) -> Int? {
  word = try @words.get(at)
  if currencies.has(word.key) { word.start } else { none }
}

fn Prose.currency_before(self, start: Int) -> Int? {
  var gap = plain_chars(@gap_before(start))
  if gap.last() is some((_, '.')) { _ = gap.pop() }  // as in "$.99"
  (offset, sign) = gap.last_where(((_, c)) => not is_padding(c) and c is not ':' | '-')
    else return @currency_word(start - 1)
  if is_sign(sign) { @gap_start(start) + offset } else { none }
}

fn Prose.next_currency(self, end: Int) -> Int? {
  gap = plain_chars(@gap_before(end))
  (offset, sign) =
    gap.first_where(((_, c)) => not is_padding(c) and c != '-') else return @currency_word(end)
  if is_sign(sign) { @gap_start(end) + offset } else { none }
}

fn Prose.currency_after(self, end: Int) -> Int? {
  offset = try @next_currency(end)

  // In "Phase 2 $500", the sign is the next number's.
  gap = plain_chars(@gap_before(end))
  is_last = gap.size > 1 and @gap_start(end) + gap[gap.size - 1].0 == offset
  if is_last and @is_digits(end) { none } else { offset }
}

// ## The rules, for the claims

// Each amount that's beside a currency is gone, apart from the addresses and any initial. A text
// about fees comes with its sheltered spans, and also loses each run of three digits outside them.
pub spec fn is_blanked(text: Str, blanked: Str, fee_shelter: [Span]?, addresses: [Span]) -> Bool {
  any prices: List<Span> {
    has_blanks_for(text, blanked, prices)
      and Prose(text) returns _
      and Prose(text).has_money_in(prices, addresses)
      and if fee_shelter is some(sheltered) {
        masked(text, sheltered) returns _
          and Prose(masked(text, sheltered)) returns _
          and Prose(masked(text, sheltered)).are_long_numbers_blanked(prices)
      }
  }
}

// No amount is beside a currency.
pub spec fn has_no_money(text: Str) -> Bool { Prose(text) returns _ and Prose(text).has_no_money() }

spec fn Prose.has_no_money(self) -> Bool {
  @amounts() returns _ and every (start, end) in @amounts() {
    @currency_before(start) returns _
      and @currency_after(end) returns _
      and @currency_before(start) is none
      and @currency_after(end) is none
  }
}

spec fn has_blanks_for(text: Str, blanked: Str, prices: [Span]) -> Bool {
  any blanks: List<Edit> {
    spans = edits.spans_of(blanks)
    blanked.bytes == edits.edited(text.bytes, blanks)
      and edits.are_in_order(spans)
      and (every blank in blanks { blank.text == "[price]" })
      and every offset: Size { covers(spans, offset) == covers(prices, offset) }
  }
}

spec fn Prose.is_number(self, at: Int) -> Bool {
  @words.get(at) is some(word) and every c in word.key.chars { unicode.is_digit(c) }
}

spec fn Prose.is_inside(self, at: Int, spans: [Span]) -> Bool {
  @words.get(at) is some(word)
    and any span in spans { span.start <= word.start and word.end <= span.end }
}

// The word begins in one of the spans.
spec fn Prose.is_covered(self, at: Int, spans: [Span]) -> Bool {
  @words.get(at) is some(word) and covers(spans, word.start)
}

// The word is one capital letter.
spec fn Prose.is_initial(self, at: Int) -> Bool {
  @words.get(at) is some(word)
    and word.key.char_count() == 1
    and not @is_number(at)
    and @text.slice(word.start, word.end) is some(written)
    and written.chars.first() is some(c)
    and unicode.is_upper(c)
}

spec fn Prose.is_let_off(self, at: Int, addresses: [Span]) -> Bool {
  @is_covered(at, addresses)
    or @is_initial(at)
    or (@words.get(at) is some(word)
      and word.key == "to"
      and (@is_covered(at - 1, addresses) or @is_covered(at + 1, addresses)))
}

spec fn Prose.has_money_in(self, prices: [Span], addresses: [Span]) -> Bool {
  @amounts() returns _ and every (start, end) in @amounts() {
    is_taken = every at in start..end { @is_inside(at, prices) or @is_let_off(at, addresses) }
    (if @currency_before(start) returns some(_) { is_taken })
      and (if @currency_after(end) returns some(_) { is_taken })
  }
}

// Each run of three or more digits is inside one of these spans of bytes.
spec fn Prose.are_long_numbers_blanked(self, prices: [Span]) -> Bool {
  every at in 0..@words.size {
    if @is_long_number(at) { @is_inside(at, prices) }
  }
}

// Each such run from the word at `start` up to `end` is inside one of these ranges of words.
spec fn Prose.are_long_numbers_listed(self, numbers: [(Int, Int)], start: Int, end: Int) -> Bool {
  every at in start..end {
    if @is_long_number(at) {
      any (first, after) in numbers { first <= at < after }
    }
  }
}

spec fn Prose.is_long_number(self, at: Int) -> Bool {
  @is_number(at) and @words[at].key.char_count() >= 3
}
