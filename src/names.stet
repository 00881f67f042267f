// Finds names in a text's words. Marks that are left out or added move the edges of words, so a
// name is looked up by its letters alone, and then its edges are compared with the text's.
import unicode
import ./punctuation
import ./words { Look, Passage }

// One way to write a name. `letters` and `edges` are as in a Passage. `spaces` are the edges of the
// registered name that can't be closed by leaving out marks.
pub type Phrase {
  pub readonly letters: List<u8>,
  edges: List<Size>,
  spaces: List<Size>,
  is_initials: Bool,  // Each word is a single letter, or is "&".
  has_and: Bool,
  pub readonly is_run_together: Bool,
}
  claim @letters.size > 0 and words.are_rising(@edges)

// A name is also recognized with its words run together, as in acmecorp.com.
pub fn phrases(name: Str) -> List<Phrase> {
  claim Passage(name).words.is_empty() or (result.size > 0 and result[0].is_of(Passage(name)))

  written = Passage(name)
  if written.words.is_empty() { return [] }

  var spaces = List<Size>(), run_edges: List<Size> = [0]
  for at in 1..written.words.size {
    invariant every space in spaces { written.edges.has(space) }
    invariant words.are_rising(run_edges) and every edge in run_edges { edge < written.edges[at] }

    if not punctuation.can_close(written.gaps[at]) { spaces.push(written.edges[at]) }
    if stay_apart(written.words[at - 1], written.words[at]) { run_edges.push(written.edges[at]) }
  }

  run_edges.push(written.letters.size)

  are_single = written.words.all(word => is_single(word))
  spaced = Phrase {
    letters: written.letters,
    edges: written.edges,
    spaces,
    is_initials: written.words.all(
      word => word.key == "and" or (is_single(word) and not is_number(word))
    ),
    has_and: written.words.any(word => word.key == "and"),
    is_run_together: false,
  }

  // Single characters are only run together if they're initials, so "1 2" isn't found in 12.
  if are_single and not spaced.is_initials { return [spaced] }
  if spaced.spaces.all(space => run_edges.has(space)) { return [spaced] }
  run_together = Phrase { ..spaced, edges: run_edges, is_run_together: true }
  [spaced, run_together]
}

// Some words are still two with nothing between them, as in acmebank24.com or "Acme証券".
fn stay_apart(first: words.Word, second: words.Word) -> Bool {
  is_number(first) != is_number(second) or first.stands_alone() or second.stands_alone()
}

fn is_single(word: words.Word) -> Bool { word.key.char_count() == 1 and not word.stands_alone() }

fn is_number(word: words.Word) -> Bool { word.key.chars.all(c => unicode.is_digit(c)) }

// Returns whether some words, which have the phrase's letters, divide them as the name may be, and
// aren't half of a contraction.
fn Phrase.fits(self, text: Passage, start: Size, end: Size) -> Bool {
  require start < end <= text.words.size
  claim result == (@is_divided_as(text, start, end) and not cuts_contraction(text, start, end))

  if text.looks[start].tie is :in_negative | :short_ending { return false }
  if text.looks.get(end)?.tie == :in_negative { return false }

  edges = text.edges[start..end + 1]
  has_spaces = @spaces.all(space => position_of(edges[0] + space, edges) is not none)
  if has_spaces == @is_run_together { return false }

  // Otherwise I.T. would be found in every "it", and B&S in "bands".
  if @is_initials
      and (@is_run_together or edges.size < @edges.size)
      and not text.looks[start..end].all(look => @has_capitals(look)) {
    return false
  }

  for at in start + 1..end {
    offset = text.edges[at] - edges[0]
    if @has_edge(offset) or text.looks[at].is_dotted_capital { continue }
    if not (text.looks[at].is_s_after_apostrophe and @has_edge(offset + 1)) { return false }
  }

  true
}

fn Phrase.has_capitals(self, look: Look) -> Bool {
  look.is_in_capitals or (@has_and and look.is_capitals_around_and)
}

fn Phrase.has_edge(self, offset: Int) -> Bool {
  claim result == any edge in @edges { edge == offset }

  position_of(offset, @edges) is not none
}

fn position_of(offset: Int, edges: [Size]) -> Size? {
  proved require words.are_rising(edges)
  claim if result is some(at) { at < edges.size and edges[at] == offset }
  claim every at, edge in edges {
    if edge == offset { result == at }
  }

  // Each word has a letter, which limits how far along the edge can be.
  near = edges.first_items(offset - (try edges.first()) + 1)
  at = near.partition_point(edge => edge < offset)
  if near.get(at) == offset { at } else { none }
}

// Many names begin alike, such as with "Bank of". So a search tries each size that a phrase with
// that opening has, and not each phrase. `short_sizes` are those of the phrases that are too short
// to have an opening.
const opening_size = 6

pub type Finder {
  pub readonly phrases: List<Phrase> = [],
  sizes: Map<List<u8>, List<Size>> = Map(),
  short_sizes: List<Size> = [],
  indexes: Map<List<u8>, List<Size>> = Map(),
}
  claim every phrase in @phrases {
    if phrase.letters.size < opening_size {
      @short_sizes.has(phrase.letters.size)
    } else {
      @sizes.get(phrase.letters[..opening_size]) is some(sizes) and sizes.has(phrase.letters.size)
    }
  }
  claim every index, phrase in @phrases {
    @indexes.get(phrase.letters) is some(listed) and listed.has(index)
  }
  claim every letters, listed in @indexes {
    listed.size > 0
      and every index in listed { index < @phrases.size and @phrases[index].letters == letters }
  }

pub fn Finder.new() -> Finder { Finder {} }

pub fn Finder.add(edit self, take phrase: Phrase) {
  claim @phrases == old @phrases + [phrase]

  if phrase.letters.size < opening_size {
    @short_sizes.push_unique(phrase.letters.size)
  } else {
    @sizes.get_or_insert(phrase.letters[..opening_size], []).push_unique(phrase.letters.size)
  }

  @indexes.get_or_insert(phrase.letters, []).push(@phrases.size)
  @phrases.push(phrase)
}

// The finder's phrase number `index` is the words from `start` up to `end`.
pub data Mention { index: Size, start: Size, end: Size }

// Returns every phrase that begins at `start`, with the longest first.
pub fn Finder.mentions_at(self, text: Passage, start: Size) -> List<Mention> {
  require start < text.words.size
  claim every found in result { found.start == start and @occurs(text, found) }
  claim every mention: Mention {
    if mention.start == start and @occurs(text, mention) { result.has(mention) }
  }

  var found = @mentions_of_sizes(text, start, @short_sizes)
  opening = text.letters[text.edges[start]..].first_items(opening_size)
  if @sizes.get(opening) is some(sizes) { found.append(@mentions_of_sizes(text, start, sizes)) }

  found.sort_by(mention => -mention.end)
  found
}

fn Finder.mentions_of_sizes(self, text: Passage, start: Size, sizes: [Size]) -> List<Mention> {
  require start < text.words.size
  claim @are_mentions(result, text, start, sizes)

  var found = List<Mention>()
  from = text.edges[start]
  for at, size in sizes {
    invariant @are_mentions(found, text, start, sizes[..at])

    end = start + (position_of(from + size, text.edges[start..]) else continue)
    listed = @indexes.get(text.letters[from..text.edges[end]]) else continue
    fitting = listed.filter(index => @phrases[index].fits(text, start, end))
    found.append(fitting.map(index => Mention { index, start, end }))
  }

  found
}

// Returns about how many steps, of some 5 ns each, it takes to find the phrases that begin at
// `start`, look at their punctuation and quote them. test/costly.py has the worst texts that are
// known.
pub fn Finder.work_at(self, text: Passage, start: Size) -> Int {
  from = text.edges[start]
  var work = @work_of_sizes(text, start, @short_sizes)
  if @sizes.get(text.letters[from..].first_items(opening_size)) is some(sizes) {
    work += @work_of_sizes(text, start, sizes)
  }

  work
}

fn Finder.work_of_sizes(self, text: Passage, start: Size, sizes: [Size]) -> Int {
  var work = sizes.sum(size => 3 + size / 32)
  from = text.edges[start]
  for size in sizes {
    end = start + (position_of(from + size, text.edges[start..]) else continue)
    work += 4 + size / 4
    listed = @indexes.get(text.letters[from..text.edges[end]]) else continue

    bytes = text.words[end - 1].end - text.words[start].start
    gap_bytes = text.gaps[start + 1..end].sum(gap => gap.size)
    work += listed.size * (16 + 4 * bytes + 8 * (end - start + gap_bytes))
  }

  work
}

// Returns whether the text has joined or split any of the phrase's words.
pub fn Finder.is_regrouped(self, text: Passage, mention: Mention) -> Bool {
  (own, edges) = (@phrases[mention.index].edges[..], text.edges[mention.start..mention.end + 1])
  own.size != edges.size or any at, edge in edges { edge - edges[0] != own[at] }
}

// ## The rules, for the claims

pub spec fn Finder.occurs(self, text: Passage, mention: Mention) -> Bool {
  mention.start < mention.end <= text.words.size
    and mention.index < @phrases.size
    and @phrases[mention.index].is_at(text, mention.start, mention.end)
}

spec fn Phrase.is_at(self, text: Passage, start: Size, end: Size) -> Bool {
  text.letters[text.edges[start]..text.edges[end]] == @letters
    and @is_divided_as(text, start, end)
    and not cuts_contraction(text, start, end)
}

// The words begin or end inside one that ends in n't, or begin at an ending such as 's.
spec fn cuts_contraction(text: Passage, start: Int, end: Int) -> Bool {
  (text.looks.get(start) is some(first) and first.tie is :in_negative | :short_ending)
    or (text.looks.get(end) is some(next) and next.tie == :in_negative)
}

// The text keeps the name's spaces unless it's run together, only joins initials in capitals, and
// only splits a word by a full stop between capitals or an apostrophe before its last s.
spec fn Phrase.is_divided_as(self, text: Passage, start: Size, end: Size) -> Bool {
  from = text.edges[start]
  has_spaces = every space in @spaces {
    any at in start..=end { text.edges[at] == from + space }
  }

  is_joined = @is_run_together or end - start < @edges.size - 1
  has_spaces != @is_run_together
    and (if @is_initials and is_joined {
      every at in start..end {
        text.looks[at].is_in_capitals or (@has_and and text.looks[at].is_capitals_around_and)
      }
    })
    and every at in start + 1..end {
      (any edge in @edges { from + edge == text.edges[at] })
        or text.looks[at].is_dotted_capital
        or (text.looks[at].is_s_after_apostrophe
          and any edge in @edges { from + edge == text.edges[at] + 1 })
    }
}

spec fn Phrase.is_of(self, name: Passage) -> Bool {
  @letters == name.letters
    and @edges == name.edges
    and not @is_run_together
    and every space in @spaces { name.edges.has(space) }
}

// `found` has only phrases that begin at `start`, and each of those that has one of these sizes.
spec fn Finder.are_mentions(
  self,
  found: [Mention],
  text: Passage,
  start: Size,
  sizes: [Size],
) -> Bool {
  (every mention in found { mention.start == start and @occurs(text, mention) })
    and every mention: Mention {
      if mention.start == start
          and @occurs(text, mention)
          and sizes.has(@phrases[mention.index].letters.size) {
        found.has(mention)
      }
    }
}

// Whatever the rules for marks say, a text that has a name's own words has the name, unless one of
// them is half of a contraction.
pub proof fn own_words_are_found(phrase: Phrase, name: Passage, text: Passage, start: Size) {
  require phrase.is_of(name) and has_words_at(name, text, start)
  claim phrase.is_at(text, start, start + name.words.size)
    or cuts_contraction(text, start, start + name.words.size)

  line_up(name, text, start, name.words.size)
}

proof fn line_up(name: Passage, text: Passage, start: Size, count: Int) {
  require has_words_at(name, text, start) and 0 <= count <= name.words.size
  claim every at in 0..=count { text.edges[start + at] == text.edges[start] + name.edges[at] }
  claim text.letters[text.edges[start]..text.edges[start + count]]
    == name.letters[..name.edges[count]]

  if count > 0 { line_up(name, text, start, count - 1) }
}

spec fn has_words_at(name: Passage, text: Passage, start: Size) -> Bool {
  name.has_letters_of_words()
    and text.has_letters_of_words()
    and start + name.words.size <= text.words.size
    and every at, word in name.words { text.words[start + at].key == word.key }
}
