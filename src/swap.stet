// Chooses which of the previous client's names and details a text has swapped, and for what.
// left_alone.stet has the reasons not to swap one.
import server/row_ids { Id }
import ./access { People }
import ./blanks
import ./edits { Edit, Span }
import ./glossary { Glossary }
import ./left_alone { Surroundings, is_bare, is_sure, touches_blank }
import ./prices
import ./register { Register, Sighting }
import ./signs
import ./words { Passage }

pub data Swap { glossary: Glossary, staff: Register<Id<People>> }

// Swaps the names and details, and then fills in any blanks that an earlier clone left.
pub fn Swap.apply(self, text: Str) -> Text {
  claim @is_swapped(text, result)

  blanks.filled_in(edits.apply(text, @edits_for(text)), @glossary.counterparts)
}

// Returns how many of these spans `apply` swaps, by themselves or in a longer detail.
pub fn Swap.count_swapped(self, text: Str, spans: [Span]) -> Int {
  if spans.is_empty() { return 0 }
  swaps = @edits_for(text)
  spans.count(span => {
    swaps.get(swaps.partition_point(made => made.span.end < span.end)) is some(made)
      and made.span.start <= span.start
  })
}

fn Swap.edits_for(self, text: Str) -> List<Edit> {
  claim @are_the_edits(text, result)

  if @glossary.is_same_client { return [] }
  passage = Passage(text)
  sightings = @glossary.known.sightings(passage)
  if sightings.is_empty() { return [] }
  around = Surroundings(@glossary, @staff, text, passage, sightings)

  // Whether or not a name is swapped, it settles its words, and one that begins in them is left.
  var swaps = List<Edit>(), settled = 0
  for at, seen in sightings {
    invariant @are_edits_for(text, sightings, at, swaps)
    invariant settled == 0 or any earlier in sightings[..at] { earlier.end == settled }

    // The prover only finds this by a long search.
    prove around.is_cut(seen.mention) == @is_fragment(text, seen.mention.start, seen.mention.end)

    if seen.start >= settled and @choice(around, on_first_words(sightings[at..])) is some(chosen) {
      if @is_outdone(around, chosen, sightings[at..]) { continue }
      if not around.joins_neighbour(chosen) {
        swaps.push(@edit_for(text, chosen, swaps.last()?.span.end else 0))
      }
    }

    settled = max(settled, seen.end)
  }

  swaps
}

// Returns the first sighting, and those after it that are on the same words.
fn on_first_words(sightings: [Sighting]) -> [Sighting] {
  require sightings.size > 0
  claim 0 < result.size <= sightings.size and result == sightings[..result.size]
  claim every seen in result { are_on_same_words(seen, sightings[0]) }

  (start, end) = (sightings[0].mention.start, sightings[0].mention.end)
  others = sightings.find_where(seen => seen.mention.start != start or seen.mention.end != end)
  sightings[..(others else sightings.size)]
}

// Returns what some words are swapped as, given all that they fit, with the nearest first.
fn Swap.choice(self, around: Surroundings, rivals: [Sighting]) -> Sighting? {
  require rivals.size > 0
  proved require identical(around.glossary, @glossary)
  claim if result is some(chosen) {
    rivals.has(chosen)
      and @glossary.meaning(chosen) is :name | :alias | :detail(_)
      and not around.is_cut(chosen.mention)
      and not (@glossary.is_labelled(chosen) and is_bare(@glossary, around.text, chosen))
  }

  claim if result is none and is_sure(@glossary, around.text, rivals[0]) {
    touches_blank(around.text, rivals[0])
      or around.is_cut(rivals[0].mention)
      or (is_bare(@glossary, around.text, rivals[0])
        and any rival in rivals { @glossary.is_labelled(rival) })
  }

  nearest = rivals[0]
  if not rivals.any(seen => @glossary.is_detail(seen)) {
    return if around.must_leave(nearest, is_detail: false) { none } else { nearest }
  }

  // A client's name comes before a detail on the same words, though the previous one's alias
  // doesn't.
  if around.is_anothers(nearest) { return none }
  if @glossary.meaning(nearest) == :name and not around.must_leave(nearest, is_detail: false) {
    return nearest
  }

  // A name stands in for a detail that the new client lacks, so that there's no blank.
  sure = rivals.filter(seen => not around.must_leave(seen, is_detail: true))
  name = sure.first_where(seen => not @glossary.is_detail(seen))
  usable = sure.filter(seen => {
    @glossary.meaning(seen) is :detail(label) and (name is none or @glossary.has_counterpart(label))
  })

  usable.min_by(seen => seen.mention.index) else name
}

// Returns whether a detail gives way to one that begins inside it, and is longer or is as long and
// listed first.
fn Swap.is_outdone(self, around: Surroundings, chosen: Sighting, later: [Sighting]) -> Bool {
  claim if result {
    any seen in later { @runs_into(chosen, seen) }
  }

  if not @glossary.is_detail(chosen) { return false }
  for seen in later {
    if seen.start >= chosen.end { break }
    if seen.mention.start > chosen.mention.start
        and seen.mention.end > chosen.mention.end
        and @glossary.is_detail(seen)
        and @glossary.rank(seen) < @glossary.rank(chosen)
        and not around.may_be_chance(seen) {
      return true
    }
  }

  false
}

// The swap before this one ends at `last_end`.
fn Swap.edit_for(self, text: Str, seen: Sighting, last_end: Size) -> Edit {
  claim if @glossary.meaning(seen) is :name | :alias | :detail(_) { @replaces(text, result, seen) }

  new = @glossary.replacement(seen)
  var span = signs.whole_span(text, seen, @glossary.entry(seen).spelling)
  if new.ends_with(".") and text[span.end..].starts_with(".") { span.end += 1 }

  // The name before may end with the sign that this one begins with.
  if last_end > span.start { span.start = seen.start }
  Edit { span, text: new }
}

// ## The rules, for the claims

pub spec fn Swap.is_swapped(self, text: Str, cloned: Str) -> Bool {
  any swaps: List<Edit> {
    @are_the_edits(text, swaps) and any swapped: Text {
      swapped.bytes == edits.edited(text.bytes, swaps)
        and blanks.filled_in(swapped, @glossary.counterparts) returns _
        and blanks.filled_in(swapped, @glossary.counterparts) == cloned
    }
  }
}

spec fn Swap.are_the_edits(self, text: Str, swaps: [Edit]) -> Bool {
  if @glossary.is_same_client { return swaps.is_empty() }
  Passage(text) returns _ and @glossary.known.sightings(Passage(text)) returns _ and {
    sightings = @glossary.known.sightings(Passage(text))
    @are_edits_for(text, sightings, sightings.size, swaps)
  }
}

// Each edit swaps a name, or a detail that has its percent sign, and none cuts into a staff name, a
// number or a word. Of the first `count` sightings, each that's due has its words swapped.
spec fn Swap.are_edits_for(
  self,
  text: Str,
  sightings: [Sighting],
  count: Int,
  swaps: [Edit],
) -> Bool {
  (every made in swaps {
    any seen in sightings {
      @replaces(text, made, seen)
        and not @is_fragment(text, seen.mention.start, seen.mention.end)
        and not (@glossary.is_labelled(seen) and is_bare(@glossary, text, seen))
    }
  })
    and every at, seen in sightings {
      if at < count and @is_due(text, sightings, at) {
        any made in swaps {
          any rival in sightings {
            are_on_same_words(rival, seen) and @replaces(text, made, rival)
          }
        }
      }
    }
}

// It's sure, no other runs into it, and it cuts into no blank, staff name, number or word, and
// joins none that's left. If its words are a detail, they have their percent sign, and don't run
// into another detail.
spec fn Swap.is_due(self, text: Str, sightings: [Sighting], at: Int) -> Bool {
  seen = sightings.get(at) else return false
  is_sure(@glossary, text, seen)
    and (every earlier in 0..at { sightings[earlier].end <= seen.start })
    and not touches_blank(text, seen)
    and not @is_fragment(text, seen.mention.start, seen.mention.end)
    and every rival in sightings {
      if are_on_same_words(rival, seen) {
        not (@glossary.is_labelled(rival) and is_bare(@glossary, text, seen))
          and not (has_neighbour(sightings, rival) and @joins_another(text, sightings, rival))
          and not any later in sightings { @runs_into(rival, later) }
      }
    }
}

spec fn are_on_same_words(one: Sighting, other: Sighting) -> Bool {
  one.mention.start == other.mention.start and one.mention.end == other.mention.end
}

// The words from `start` up to `end` begin or end inside a staff name, a number or a word that ends
// in n't, or begin at an apostrophe inside any word.
spec fn Swap.is_fragment(self, text: Str, start: Size, end: Size) -> Bool {
  Passage(text) returns _ and prices.number_continuations(text) returns _ and {
    (passage, in_numbers) = (Passage(text), prices.number_continuations(text))
    @staff.runs_across(passage, start)
      or @staff.runs_across(passage, end)
      or in_numbers.has(start)
      or in_numbers.has(end)
      or (passage.looks.get(start) is some(first) and first.tie != :loose)
      or (passage.looks.get(end) is some(next) and next.tie == :in_negative)
  }
}

spec fn has_neighbour(sightings: [Sighting], seen: Sighting) -> Bool {
  any other in sightings {
    other.mention.end == seen.mention.start or other.mention.start == seen.mention.end
  }
}

spec fn Swap.joins_another(self, text: Str, sightings: [Sighting], seen: Sighting) -> Bool {
  Passage(text) returns _
    and Surroundings(@glossary, @staff, text, Passage(text), sightings) returns _
    and {
      around = Surroundings(@glossary, @staff, text, Passage(text), sightings)
      around.joins_neighbour(seen) returns _ and around.joins_neighbour(seen)
    }
}

spec fn Swap.runs_into(self, one: Sighting, later: Sighting) -> Bool {
  @glossary.is_labelled(one)
    and @glossary.is_labelled(later)
    and one.mention.start < later.mention.start
    and later.start < one.end
    and one.mention.end < later.mention.end
}

spec fn Swap.replaces(self, text: Str, made: Edit, seen: Sighting) -> Bool {
  @glossary.known.entries.get(seen.mention.index) is some(entry)
    and signs.surrounds(text, made.span, seen, entry.spelling)
    and @glossary.is_counterpart(seen, made.text)
}
