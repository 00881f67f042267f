// Swaps one client's names and details for another's. A wrong swap would go unnoticed, while a name
// that's left is flagged, so this leaves alone whatever it isn't sure of.
import unicode
import server/row_ids { Id }
import ./access { People }
import ./blanks
import ./edits { Edit, Span }
import ./glossary { Glossary, Meaning }
import ./names { Mention }
import ./prices
import ./punctuation
import ./register { Cover, Register, Sighting }
import ./signs
import ./words { Look, Passage }

pub data Swap { glossary: Glossary, staff: Register<Id<People>> }

// Swaps the names and details, and then fills in any blanks that an earlier clone left.
pub fn Swap.apply(self, text: Str) -> Text {
  claim @is_swapped(text, result)

  blanks.filled_in(edits.apply(text, @edits_for(text)), @glossary.counterparts)
}

fn Swap.edits_for(self, text: Str) -> List<Edit> {
  claim @are_the_edits(text, result)

  if @glossary.is_same_client { return [] }
  passage = Passage(text)
  sightings = @glossary.known.sightings(passage)
  if sightings.is_empty() { return [] }

  var swaps = List<Edit>(), settled = 0
  (in_blanks, bounds) = (blanks.spans_in(text), @bounds(text, passage))
  left = @edges_left(text, passage, sightings, bounds)

  for at, seen in sightings {
    invariant @are_edits_for(text, sightings, at, swaps)
    invariant settled == 0 or any earlier in sightings[..at] { earlier.end == settled }

    // The prover only finds this by a long search.
    prove bounds.is_fragment(seen.mention)
      == @is_fragment(text, seen.mention.start, seen.mention.end)

    if seen.start >= settled
        and not is_in_blank(text, seen, in_blanks)
        and not bounds.is_fragment(seen.mention)
        and @choice(text, on_first_words(sightings[at..])) is some(chosen) {
      if @is_outdone(text, chosen, sightings[at..]) { continue }

      new = @glossary.replacement(chosen)
      var span = signs.whole_span(text, chosen, @glossary.entry(chosen).spelling)
      if new.ends_with(".") and text[span.end..].starts_with(".") { span.end += 1 }

      // The name before may end with the sign that this one begins with.
      if swaps.last() is some(last) and last.span.end > span.start { span.start = chosen.start }
      if not @hides_neighbour(text, passage, left, chosen) { swaps.push(Edit { span, text: new }) }
    }

    settled = max(settled, seen.end)
  }

  swaps
}

// Where a text has something that a swap mustn't take just a part of.
type Bounds { looks: [Look], in_numbers: Set<Size>, staff: Cover }

fn Swap.bounds(self, text: Str, passage: Passage) -> Bounds {
  Bounds {
    looks: passage.looks,
    in_numbers: prices.number_continuations(text),
    staff: @staff.cover(passage),
  }
}

// Returns whether some words begin or end inside a number or a staff name, or begin inside a word.
fn Bounds.is_fragment(self, mention: Mention) -> Bool {
  @is_inside(mention.start) or @is_inside(mention.end) or @looks[mention.start].tie != :loose
}

fn Bounds.is_inside(self, at: Size) -> Bool { @in_numbers.has(at) or @staff.runs_across(at) }

// The positions of the words where some sightings begin, and of the words after them.
type Edges { starts: Set<Size> = Set(), ends: Set<Size> = Set() }

fn Edges.add(edit self, mention: Mention) {
  @starts.put(mention.start)
  @ends.put(mention.end)
}

// Returns the edges of the fragments, and of whatever has to be left beside them on either side.
fn Swap.edges_left(
  self,
  text: Str,
  passage: Passage,
  sightings: [Sighting],
  bounds: Bounds,
) -> Edges {
  claim result.are_of(sightings)

  var left = Edges {}
  for seen in sightings {
    if bounds.is_fragment(seen.mention)
        or lacks_percent(@glossary.known, text, seen)
        or @hides_neighbour(text, passage, left, seen) {
      left.add(seen.mention)
    }
  }

  for _, seen in reverse sightings {
    if @hides_neighbour(text, passage, left, seen) { left.add(seen.mention) }
  }

  left
}

// Returns whether a swap would make one word with what's left beside it, which a review then
// couldn't find. "Emma Ford3M" would become "Emma FordHarbour".
fn Swap.hides_neighbour(self, text: Str, passage: Passage, left: Edges, seen: Sighting) -> Bool {
  Mention { start, end, .. } = seen.mention
  is_after = left.ends.has(start) and passage.gaps[start] != " "
  is_before = left.starts.has(end) and passage.gaps[end] != " "
  if not is_after and not is_before { return false }

  (span, new) =
    (signs.whole_span(text, seen, @glossary.entry(seen).spelling), @glossary.replacement(seen))
  (is_after and words.would_join(text[passage.words[start - 1].start..span.start], new))
    or (is_before and words.would_join(new, text[span.end..passage.words[end].end]))
}

// A detail may be a word such as "office", and swapping that in a blank would get it past a review.
fn is_in_blank(text: Str, seen: Sighting, spans: [Span]) -> Bool {
  proved require every blank in spans { blanks.is_blank_at(text.bytes, blank) }
  claim if result { touches_blank(text, seen) }

  next = spans.get(spans.partition_point(blank => blank.end <= seen.start))
  next is some(blank) and blank.start < seen.end and seen.start < blank.end
}

// Returns the first sighting, and those after it that are on the same words.
fn on_first_words(sightings: [Sighting]) -> [Sighting] {
  require sightings.size > 0
  claim 0 < result.size <= sightings.size and result == sightings[..result.size]
  claim every seen in result { are_on_same_words(seen, sightings[0]) }

  (start, end) = (sightings[0].mention.start, sightings[0].mention.end)
  others = sightings.find_where(seen => seen.mention.start != start or seen.mention.end != end)
  sightings[..(others else sightings.size)]
}

// Returns what some words are swapped as, given all that they fit, with the nearest first.
fn Swap.choice(self, text: Str, rivals: [Sighting]) -> Sighting? {
  require rivals.size > 0
  claim if result is some(chosen) {
    rivals.has(chosen)
      and @glossary.meaning(chosen) is :name | :alias | :detail(_)
      and not (@glossary.is_labelled(chosen) and is_bare(@glossary.known, text, chosen))
  }

  claim if result is none and is_sure(@glossary.known, text, rivals[0]) {
    is_bare(@glossary.known, text, rivals[0])
      and any rival in rivals { @glossary.is_labelled(rival) }
  }

  nearest = rivals[0]
  as_nearest: Sighting? = if can_swap(@glossary.known, text, nearest) { nearest } else { none }
  if not rivals.any(seen => @glossary.is_detail(seen)) { return as_nearest }
  if @glossary.meaning(nearest) is :barred_name | :allowed_name { return none }
  if @glossary.meaning(nearest) == :name and as_nearest is not none { return nearest }

  // A name stands in for a detail that the new client lacks, so that there's no blank.
  sure = rivals.filter(
    seen => can_swap(@glossary.known, text, seen) and not lacks_percent(@glossary.known, text, seen)
  )
  name = sure.first_where(seen => not @glossary.is_detail(seen))
  usable = sure.filter(seen => {
    @glossary.meaning(seen) is :detail(label) and (name is none or @glossary.has_counterpart(label))
  })

  usable.min_by(seen => seen.mention.index) else name
}

// Returns whether a detail gives way to one that begins inside it, and is longer or is as long and
// listed first.
fn Swap.is_outdone(self, text: Str, chosen: Sighting, later: [Sighting]) -> Bool {
  claim if result {
    any seen in later { @runs_into(chosen, seen) }
  }

  if not @glossary.is_detail(chosen) { return false }
  for seen in later {
    if seen.start >= chosen.end { break }
    if seen.mention.start > chosen.mention.start
        and seen.mention.end > chosen.mention.end
        and @glossary.is_detail(seen)
        and @glossary.rank(seen) < @glossary.rank(chosen)
        and can_swap(@glossary.known, text, seen) {
      return true
    }
  }

  false
}

// Returns how many of these spans `apply` swaps, by themselves or in a longer detail.
pub fn Swap.count_swapped(self, text: Str, spans: [Span]) -> Int {
  if spans.is_empty() { return 0 }
  swaps = @edits_for(text)
  spans.count(span => {
    swaps.get(swaps.partition_point(made => made.span.end < span.end)) is some(made)
      and made.span.start <= span.start
  })
}

pub fn can_swap(known: Register<Meaning>, text: Str, seen: Sighting) -> Bool {
  claim if is_sure(known, text, seen) { result }

  entry = known.entries[seen.mention.index]
  written = text[seen.start..seen.end]

  // In lower case, it may be an ordinary word or part of a web address.
  if not is_as_registered(written, entry.spelling)
      and not written.chars.any(c => unicode.is_upper(c)) {
    return false
  }

  match entry.owner {
    :detail("address") => true  // It's often written over several lines.
    :name | :alias | :detail(_) => not seen.is_broken
    :barred_name | :allowed_name => false
  }
}

fn lacks_percent(known: Register<Meaning>, text: Str, seen: Sighting) -> Bool {
  signs.lacks_percent(text, seen, known.entries[seen.mention.index].spelling)
}

fn is_as_registered(written: Str, spelling: Str) -> Bool {
  if spelling.contains(written) { return true }
  inner = signs.words_of(spelling)
  punctuation.prefix_size(spelling[inner.start..inner.end], written) == written.size
}

// ## The rules, for the claims

pub spec fn Swap.is_swapped(self, text: Str, cloned: Str) -> Bool {
  any swaps: List<Edit> {
    @are_the_edits(text, swaps) and any swapped: Text {
      swapped.bytes == edits.edited(text.bytes, swaps)
        and blanks.filled_in(swapped, @glossary.counterparts) returns _
        and blanks.filled_in(swapped, @glossary.counterparts) == cloned
    }
  }
}

spec fn Swap.are_the_edits(self, text: Str, swaps: [Edit]) -> Bool {
  if @glossary.is_same_client { return swaps.is_empty() }
  Passage(text) returns _ and @glossary.known.sightings(Passage(text)) returns _ and {
    sightings = @glossary.known.sightings(Passage(text))
    @are_edits_for(text, sightings, sightings.size, swaps)
  }
}

// Each edit swaps a name, or a detail that has its percent sign, and none cuts into a staff name, a
// number or a word. Of the first `count` sightings, each that's due has its words swapped.
spec fn Swap.are_edits_for(
  self,
  text: Str,
  sightings: [Sighting],
  count: Int,
  swaps: [Edit],
) -> Bool {
  (every made in swaps {
    any seen in sightings {
      @replaces(text, made, seen)
        and not @is_fragment(text, seen.mention.start, seen.mention.end)
        and not (@glossary.is_labelled(seen) and is_bare(@glossary.known, text, seen))
    }
  })
    and every at, seen in sightings {
      if at < count and @is_due(text, sightings, at) {
        any made in swaps {
          any rival in sightings {
            are_on_same_words(rival, seen) and @replaces(text, made, rival)
          }
        }
      }
    }
}

// It's sure, no other runs into it, and it cuts into no blank, staff name, number or word, and
// joins none that's left. If its words are a detail, they have their percent sign, and don't run
// into another detail.
spec fn Swap.is_due(self, text: Str, sightings: [Sighting], at: Int) -> Bool {
  seen = sightings.get(at) else return false
  is_sure(@glossary.known, text, seen)
    and (every earlier in 0..at { sightings[earlier].end <= seen.start })
    and not touches_blank(text, seen)
    and not @is_fragment(text, seen.mention.start, seen.mention.end)
    and every rival in sightings {
      if are_on_same_words(rival, seen) {
        not (@glossary.is_labelled(rival) and is_bare(@glossary.known, text, seen))
          and not (has_neighbour(sightings, rival) and @joins_another(text, sightings, rival))
          and not any later in sightings { @runs_into(rival, later) }
      }
    }
}

spec fn are_on_same_words(one: Sighting, other: Sighting) -> Bool {
  one.mention.start == other.mention.start and one.mention.end == other.mention.end
}

// The words from `start` up to `end` begin or end inside a staff name, a number or a word that ends
// in n't, or begin at an apostrophe inside any word.
spec fn Swap.is_fragment(self, text: Str, start: Size, end: Size) -> Bool {
  Passage(text) returns _ and prices.number_continuations(text) returns _ and {
    (passage, in_numbers) = (Passage(text), prices.number_continuations(text))
    @staff.runs_across(passage, start)
      or @staff.runs_across(passage, end)
      or in_numbers.has(start)
      or in_numbers.has(end)
      or (passage.looks.get(start) is some(first) and first.tie != :loose)
      or (passage.looks.get(end) is some(next) and next.tie == :in_negative)
  }
}

spec fn Edges.are_of(self, sightings: [Sighting]) -> Bool {
  (every start in @starts {
    any seen in sightings { seen.mention.start == start }
  })
    and every end in @ends {
      any seen in sightings { seen.mention.end == end }
    }
}

spec fn has_neighbour(sightings: [Sighting], seen: Sighting) -> Bool {
  any other in sightings {
    other.mention.end == seen.mention.start or other.mention.start == seen.mention.end
  }
}

spec fn Swap.joins_another(self, text: Str, sightings: [Sighting], seen: Sighting) -> Bool {
  Passage(text) returns _ and @bounds(text, Passage(text)) returns _ and {
    (passage, bounds) = (Passage(text), @bounds(text, Passage(text)))
    @edges_left(text, passage, sightings, bounds) returns _ and {
      left = @edges_left(text, passage, sightings, bounds)
      @hides_neighbour(text, passage, left, seen) returns _
        and @hides_neighbour(text, passage, left, seen)
    }
  }
}

spec fn is_bare(known: Register<Meaning>, text: Str, seen: Sighting) -> Bool {
  lacks_percent(known, text, seen) returns _ and lacks_percent(known, text, seen)
}

spec fn Swap.runs_into(self, one: Sighting, later: Sighting) -> Bool {
  @glossary.is_labelled(one)
    and @glossary.is_labelled(later)
    and one.mention.start < later.mention.start
    and later.start < one.end
    and one.mention.end < later.mention.end
}

spec fn touches_blank(text: Str, seen: Sighting) -> Bool {
  any blank: Span {
    blanks.is_blank_at(text.bytes, blank) and blank.start < seen.end and seen.start < blank.end
  }
}

spec fn Swap.replaces(self, text: Str, made: Edit, seen: Sighting) -> Bool {
  @glossary.known.entries.get(seen.mention.index) is some(entry)
    and signs.surrounds(text, made.span, seen, entry.spelling)
    and @glossary.is_counterpart(seen, made.text)
}

spec fn is_sure(known: Register<Meaning>, text: Str, seen: Sighting) -> Bool {
  known.entries.get(seen.mention.index) is some(entry)
    and (entry.owner is :detail("address")
      or (entry.owner is :name | :alias | :detail(_) and not seen.is_broken))
    and text.slice(seen.start, seen.end) is some(written)
    and (entry.spelling.contains(written) or any c in written.chars { unicode.is_upper(c) })
}
