// The reasons that a clone leaves a name or a detail as it is. A wrong swap would go unnoticed,
// while a name that's left is flagged, so any doubt is a reason. README.md lists them in the same
// order, under "What a clone leaves alone".
import unicode
import server/row_ids { Id }
import ./access { People }
import ./blanks
import ./edits { Span }
import ./glossary { Glossary }
import ./names { Mention }
import ./prices
import ./punctuation
import ./register { Cover, Register, Sighting }
import ./signs
import ./words { Passage }

// What a text has besides its names, which a swap mustn't spoil.
pub type Surroundings {
  pub readonly glossary: read Glossary,
  pub readonly text: Str,
  passage: read Passage,
  in_numbers: Set<Size>,
  staff: Cover,
  blank_spans: List<Span>,
  left: Edges = Edges {},  // These are the names that `joins_neighbour` protects.
}
  claim every blank in @blank_spans { blanks.is_blank_at(@text.bytes, blank) }

pub fn Surroundings.new(
  glossary: Glossary,
  staff: Register<Id<People>>,
  text: Str,
  passage: Passage,
  sightings: [Sighting],
) -> Surroundings {
  claim result.is_of(glossary, staff, text, passage) and result.left.are_of(sightings)

  var around = Surroundings {
    glossary,
    text,
    passage,
    in_numbers: prices.number_continuations(text),
    staff: staff.cover(passage),
    blank_spans: blanks.spans_in(text),
  }

  around.left = around.edges_left(sightings)
  around
}

// ## The reasons

// Returns whether a name has to be left, by how it's written and where it stands. `is_detail` says
// whether its words are one of the previous client's details, whatever else they are. Two more
// reasons depend on what else is swapped: a longer name or detail wins, which swap.stet decides,
// and `joins_neighbour`.
pub fn Surroundings.must_leave(self, seen: Sighting, is_detail: Bool) -> Bool {
  claim result
    or (@glossary.meaning(seen) is :name | :alias | :detail(_)
      and not @is_cut(seen.mention)
      and not (is_detail and is_bare(@glossary, @text, seen)))

  // A name that's sure is left for no other reason than these.
  claim if result and is_sure(@glossary, @text, seen) {
    touches_blank(@text, seen)
      or @is_cut(seen.mention)
      or (is_detail and is_bare(@glossary, @text, seen))
  }

  @is_anothers(seen)
    or @is_in_blank(seen)
    or @cuts_number(seen.mention)
    or @follows_apostrophe(seen.mention)
    or @cuts_staff_name(seen.mention)
    or @has_added_punctuation(seen)
    or is_in_lower_case(@text, seen, @spelling(seen))
    or (is_detail and @lacks_percent(seen))
}

// It's the name of some client other than the previous one.
pub fn Surroundings.is_anothers(self, seen: Sighting) -> Bool {
  @glossary.meaning(seen) is :barred_name | :allowed_name
}

// A detail may be a word such as "office", and swapping that in a blank would get it past a review.
fn Surroundings.is_in_blank(self, seen: Sighting) -> Bool {
  claim if result { touches_blank(@text, seen) }

  next = @blank_spans.get(@blank_spans.partition_point(blank => blank.end <= seen.start))
  next is some(blank) and blank.start < seen.end and seen.start < blank.end
}

// As 400 does in "1,400" or "400k".
fn Surroundings.cuts_number(self, mention: Mention) -> Bool {
  @in_numbers.has(mention.start) or @in_numbers.has(mention.end)
}

// As Neil does in "O'Neil".
fn Surroundings.follows_apostrophe(self, mention: Mention) -> Bool {
  @passage.looks[mention.start].tie != :loose
}

// As Ford does in "Emma Ford".
fn Surroundings.cuts_staff_name(self, mention: Mention) -> Bool {
  @staff.runs_across(mention.start) or @staff.runs_across(mention.end)
}

// Its words may only be together by chance. An address is let off, as it's often written over
// several lines.
fn Surroundings.has_added_punctuation(self, seen: Sighting) -> Bool {
  seen.is_broken and @glossary.meaning(seen) is not :detail("address")
}

// It may be an ordinary word or part of a web address, unless it's registered that way.
pub fn is_in_lower_case(text: Str, seen: Sighting, spelling: Str) -> Bool {
  written = text[seen.start..seen.end]
  if written.chars.any(c => unicode.is_upper(c)) or spelling.contains(written) { return false }
  inner = signs.words_of(spelling)
  punctuation.prefix_size(spelling[inner.start..inner.end], written) != written.size
}

// As 15% does in "15 March".
fn Surroundings.lacks_percent(self, seen: Sighting) -> Bool {
  signs.lacks_percent(@text, seen, @spelling(seen))
}

// Returns whether a swap would make one word with a name that's left beside it, which a review then
// couldn't find. "Emma Ford3M" would become "Emma FordHarbour".
pub fn Surroundings.joins_neighbour(self, seen: Sighting) -> Bool { @joins(@left, seen) }

// ## Their helpers

// Returns whether the words may not be the name at all, from just how they're written.
pub fn Surroundings.may_be_chance(self, seen: Sighting) -> Bool {
  @has_added_punctuation(seen) or is_in_lower_case(@text, seen, @spelling(seen))
}

fn Surroundings.spelling(self, seen: Sighting) -> Str { @glossary.entry(seen).spelling }

// The positions of the words where some sightings begin, and of the words after them.
type Edges { starts: Set<Size> = Set(), ends: Set<Size> = Set() }

fn Edges.add(edit self, mention: Mention) {
  @starts.put(mention.start)
  @ends.put(mention.end)
}

// Returns the edges of the names that are a part of something longer, and of whatever has to be
// left beside them on either side. A name that's only left for being in lower case isn't one.
fn Surroundings.edges_left(self, sightings: [Sighting]) -> Edges {
  claim result.are_of(sightings)

  var left = Edges {}
  for seen in sightings {
    if @cuts_number(seen.mention)
        or @follows_apostrophe(seen.mention)
        or @cuts_staff_name(seen.mention)
        or @lacks_percent(seen)
        or @joins(left, seen) {
      left.add(seen.mention)
    }
  }

  for _, seen in reverse sightings {
    if @joins(left, seen) { left.add(seen.mention) }
  }

  left
}

fn Surroundings.joins(self, left: Edges, seen: Sighting) -> Bool {
  Mention { start, end, .. } = seen.mention
  is_after = left.ends.has(start) and @passage.gaps[start] != " "
  is_before = left.starts.has(end) and @passage.gaps[end] != " "
  if not is_after and not is_before { return false }

  (span, new) = (signs.whole_span(@text, seen, @spelling(seen)), @glossary.replacement(seen))
  (is_after and words.would_join(@text[@passage.words[start - 1].start..span.start], new))
    or (is_before and words.would_join(new, @text[span.end..@passage.words[end].end]))
}

// ## The rules, for the claims

pub spec fn Surroundings.is_of(
  self,
  glossary: Glossary,
  staff: Register<Id<People>>,
  text: Str,
  passage: Passage,
) -> Bool {
  identical(@glossary, glossary)
    and @text == text
    and identical(@passage, passage)
    and prices.number_continuations(text) returns _
    and identical(@in_numbers, prices.number_continuations(text))
    and @staff.is_of(staff, passage)
}

spec fn Edges.are_of(self, sightings: [Sighting]) -> Bool {
  (every start in @starts {
    any seen in sightings { seen.mention.start == start }
  })
    and every end in @ends {
      any seen in sightings { seen.mention.end == end }
    }
}

// The words begin or end inside a number or a staff name, or begin inside a word.
pub spec fn Surroundings.is_cut(self, mention: Mention) -> Bool {
  @is_inside(mention.start)
    or @is_inside(mention.end)
    or (@passage.looks.get(mention.start) is some(first) and first.tie != :loose)
}

spec fn Surroundings.is_inside(self, at: Size) -> Bool {
  @in_numbers.has(at) or (@staff.runs_across(at) returns _ and @staff.runs_across(at))
}

// It's the previous client's, and is written with a capital or as it's registered. It has no added
// punctuation, unless it's an address.
pub spec fn is_sure(glossary: Glossary, text: Str, seen: Sighting) -> Bool {
  glossary.known.entries.get(seen.mention.index) is some(entry)
    and (entry.owner is :detail("address")
      or (entry.owner is :name | :alias | :detail(_) and not seen.is_broken))
    and text.slice(seen.start, seen.end) is some(written)
    and (entry.spelling.contains(written) or any c in written.chars { unicode.is_upper(c) })
}

// The text leaves out the percent sign that these words are registered with.
pub spec fn is_bare(glossary: Glossary, text: Str, seen: Sighting) -> Bool {
  glossary.known.entries.get(seen.mention.index) is some(entry)
    and signs.lacks_percent(text, seen, entry.spelling) returns _
    and signs.lacks_percent(text, seen, entry.spelling)
}

pub spec fn touches_blank(text: Str, seen: Sighting) -> Bool {
  any blank: Span {
    blanks.is_blank_at(text.bytes, blank) and blank.start < seen.end and seen.start < blank.end
  }
}
