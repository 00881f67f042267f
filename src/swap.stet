// Swaps one client's names and details for another's. A wrong swap would go unnoticed, while a name
// that's left is flagged, so this leaves alone whatever it isn't sure of.
import unicode
import server/row_ids { Id }
import ./access { People }
import ./blanks
import ./clients { Client, Profile }
import ./details { Detail }
import ./edits { Edit, Span }
import ./names { Mention }
import ./prices
import ./punctuation
import ./register { Cover, Register, Sighting }
import ./signs
import ./words { Look, Passage }

// The first three are swapped, and a detail has its label. A review flags a barred name, and not an
// allowed one.
type Meaning = name | alias | detail(Text) | barred_name | allowed_name

pub type Swap {
  known: Register<Meaning>,  // Its details are in the order that they're listed.
  staff: Register<Id<People>>,
  new: Client,
  counterparts: List<Detail>,  // These are the new client's current details.
  is_same_client: Bool,

  // Prices are blanked by these, whose only details are the two clients' contacts and addresses.
  for_prices: Register<Meaning>,
  // In `for_prices`, these could hide a name that has to be swapped.
  new_details: Register<Meaning>,
}

// The other clients' names are looked for too, so that "Acme Bank" isn't taken for Acme.
pub fn between(
  from: Profile,
  to: Profile,
  all_clients: [Client],
  take staff: Register<Id<People>> = register.empty(),
) -> Swap {
  require all_clients.has(from.client.value)
  claim result.is_between(from, to) and identical(result.staff, staff)

  (previous, new) = (from.client.value, to.client.value)
  (is_same_client, counterparts) = (previous.id == new.id, to.current_details())
  var for_prices = names_of(all_clients, previous, new)
  if not is_same_client {
    add_details(edit for_prices, previous.first_details(), counterparts)
  }

  var known = copy for_prices
  if not is_same_client {
    add_details(edit known, from.details.value + from.former_details.value, counterparts)
  }

  var new_details = register.empty<Meaning>()
  if new.contact is some(contact) { new_details.add(contact, :allowed_name) }
  if new.address is some(address) { new_details.add(address, :detail("address")) }
  Swap { known, staff, new, counterparts, is_same_client, for_prices, new_details }
}

fn names_of(all_clients: [Client], previous: Client, new: Client) -> Register<Meaning> {
  claim if previous.id != new.id and all_clients.has(previous) { has_names(result, previous) }
  claim every entry in result.entries { entry.owner is not :detail(_) }

  var known = register.empty<Meaning>()
  for at, client in all_clients {
    invariant if previous.id != new.id and all_clients[..at].has(previous) {
      has_names(known, previous)
    }

    meaning = meaning_of(client, previous, new)
    known.add_all([client.name], meaning)
    known.add_all(client.aliases, if meaning == :name { :alias } else { meaning })
  }

  known
}

fn meaning_of(client: Client, previous: Client, new: Client) -> Meaning {
  if client.id == new.id { return :allowed_name }
  if client.id == previous.id { return :name }
  if client.reuse == :named { :allowed_name } else { :barred_name }
}

// One text may be listed under hundreds of labels, so this skips the pairs that could never win.
fn add_details(edit known: Register<Meaning>, added: [Detail], counterparts: [Detail]) {
  claim has_gained(known, old known, added)

  for at, detail in added {
    is_beaten = added[..at].any(earlier => {
      earlier.text == detail.text
        and (earlier.label == "address" or detail.label != "address")
        and (has_label(counterparts, earlier.label) or not has_label(counterparts, detail.label))
    })

    if not is_beaten { known.add_all([detail.text], :detail(detail.label)) }
  }
}

fn has_label(all: [Detail], label: Str) -> Bool { all.any(detail => detail.label == label) }

// Swaps the names and details, and then fills in any blanks that an earlier clone left.
pub fn Swap.apply(self, text: Str) -> Text {
  claim @is_swapped(text, result)

  blanks.filled_in(edits.apply(text, @edits_for(text)), @counterparts)
}

fn Swap.edits_for(self, text: Str) -> List<Edit> {
  claim @are_the_edits(text, result)

  if @is_same_client { return [] }
  passage = Passage(text)
  sightings = @known.sightings(passage)
  if sightings.is_empty() { return [] }

  var swaps = List<Edit>(), settled = 0
  (in_blanks, bounds) = (blanks.spans_in(text), @bounds(text, passage))
  left = @edges_left(text, passage, sightings, bounds)

  for at, seen in sightings {
    invariant @are_edits_for(text, sightings, at, swaps)
    invariant settled == 0 or any earlier in sightings[..at] { earlier.end == settled }

    // The prover only finds this by a long search.
    prove bounds.is_fragment(seen.mention)
      == @is_fragment(text, seen.mention.start, seen.mention.end)

    if seen.start >= settled
        and not is_in_blank(text, seen, in_blanks)
        and not bounds.is_fragment(seen.mention)
        and @choice(text, on_first_words(sightings[at..])) is some(chosen) {
      if @is_outdone(text, chosen, sightings[at..]) { continue }

      new = @replacement(chosen)
      var span = signs.whole_span(text, chosen, @known.entries[chosen.mention.index].spelling)
      if new.ends_with(".") and text[span.end..].starts_with(".") { span.end += 1 }

      // The name before may end with the sign that this one begins with.
      if swaps.last() is some(last) and last.span.end > span.start { span.start = chosen.start }
      if not @hides_neighbour(text, passage, left, chosen) { swaps.push(Edit { span, text: new }) }
    }

    settled = max(settled, seen.end)
  }

  swaps
}

// Where a text has something that a swap mustn't take just a part of.
type Bounds { looks: [Look], in_numbers: Set<Size>, staff: Cover }

fn Swap.bounds(self, text: Str, passage: Passage) -> Bounds {
  Bounds {
    looks: passage.looks,
    in_numbers: prices.number_continuations(text),
    staff: @staff.cover(passage),
  }
}

// Returns whether some words begin or end inside a number or a staff name, or begin inside a word.
fn Bounds.is_fragment(self, mention: Mention) -> Bool {
  @is_inside(mention.start) or @is_inside(mention.end) or @looks[mention.start].tie != :loose
}

fn Bounds.is_inside(self, at: Size) -> Bool { @in_numbers.has(at) or @staff.runs_across(at) }

// The positions of the words where some sightings begin, and of the words after them.
type Edges { starts: Set<Size> = Set(), ends: Set<Size> = Set() }

fn Edges.add(edit self, mention: Mention) {
  @starts.put(mention.start)
  @ends.put(mention.end)
}

// Returns the edges of the fragments, and of whatever has to be left beside them on either side.
fn Swap.edges_left(
  self,
  text: Str,
  passage: Passage,
  sightings: [Sighting],
  bounds: Bounds,
) -> Edges {
  claim result.are_of(sightings)

  var left = Edges {}
  for seen in sightings {
    if bounds.is_fragment(seen.mention)
        or lacks_percent(@known, text, seen)
        or @hides_neighbour(text, passage, left, seen) {
      left.add(seen.mention)
    }
  }

  for _, seen in reverse sightings {
    if @hides_neighbour(text, passage, left, seen) { left.add(seen.mention) }
  }

  left
}

// Returns whether a swap would make one word with what's left beside it, which a review then
// couldn't find. "Emma Ford3M" would become "Emma FordHarbour".
fn Swap.hides_neighbour(self, text: Str, passage: Passage, left: Edges, seen: Sighting) -> Bool {
  Mention { index, start, end } = seen.mention
  is_after = left.ends.has(start) and passage.gaps[start] != " "
  is_before = left.starts.has(end) and passage.gaps[end] != " "
  if not is_after and not is_before { return false }

  (span, new) = (signs.whole_span(text, seen, @known.entries[index].spelling), @replacement(seen))
  (is_after and words.would_join(text[passage.words[start - 1].start..span.start], new))
    or (is_before and words.would_join(new, text[span.end..passage.words[end].end]))
}

// A detail may be a word such as "office", and swapping that in a blank would get it past a review.
fn is_in_blank(text: Str, seen: Sighting, spans: [Span]) -> Bool {
  proved require every blank in spans { blanks.is_blank_at(text.bytes, blank) }
  claim if result { touches_blank(text, seen) }

  next = spans.get(spans.partition_point(blank => blank.end <= seen.start))
  next is some(blank) and blank.start < seen.end and seen.start < blank.end
}

// Returns the first sighting, and those after it that are on the same words.
fn on_first_words(sightings: [Sighting]) -> [Sighting] {
  require sightings.size > 0
  claim 0 < result.size <= sightings.size and result == sightings[..result.size]
  claim every seen in result { are_on_same_words(seen, sightings[0]) }

  (start, end) = (sightings[0].mention.start, sightings[0].mention.end)
  others = sightings.find_where(seen => seen.mention.start != start or seen.mention.end != end)
  sightings[..(others else sightings.size)]
}

// Returns what some words are swapped as, given all that they fit, with the nearest first.
fn Swap.choice(self, text: Str, rivals: [Sighting]) -> Sighting? {
  require rivals.size > 0
  claim if result is some(chosen) {
    rivals.has(chosen)
      and @meaning(chosen) is :name | :alias | :detail(_)
      and not (@is_labelled(chosen) and is_bare(@known, text, chosen))
  }

  claim if result is none and is_sure(@known, text, rivals[0]) {
    is_bare(@known, text, rivals[0]) and any rival in rivals { @is_labelled(rival) }
  }

  nearest = rivals[0]
  as_nearest: Sighting? = if can_swap(@known, text, nearest) { nearest } else { none }
  if not rivals.any(seen => @is_detail(seen)) { return as_nearest }
  if @meaning(nearest) is :barred_name | :allowed_name { return none }
  if @meaning(nearest) == :name and as_nearest is not none { return nearest }

  // A name stands in for a detail that the new client lacks, so that there's no blank.
  sure =
    rivals.filter(seen => can_swap(@known, text, seen) and not lacks_percent(@known, text, seen))
  name = sure.first_where(seen => not @is_detail(seen))
  usable = sure.filter(seen => {
    @meaning(seen) is :detail(label) and (name is none or has_label(@counterparts, label))
  })

  usable.min_by(seen => seen.mention.index) else name
}

// Returns whether a detail gives way to one that begins inside it, and is longer or is as long and
// listed first.
fn Swap.is_outdone(self, text: Str, chosen: Sighting, later: [Sighting]) -> Bool {
  claim if result {
    any seen in later { @runs_into(chosen, seen) }
  }

  if not @is_detail(chosen) { return false }
  for seen in later {
    if seen.start >= chosen.end { break }
    if seen.mention.start > chosen.mention.start
        and seen.mention.end > chosen.mention.end
        and @is_detail(seen)
        and @rank(seen) < @rank(chosen)
        and can_swap(@known, text, seen) {
      return true
    }
  }

  false
}

fn Swap.rank(self, seen: Sighting) -> (Int, Int) {
  (-@known.finder.phrases[seen.mention.index].letters.size, seen.mention.index)
}

fn Swap.meaning(self, seen: Sighting) -> read Meaning { @known.entries[seen.mention.index].owner }

fn Swap.is_detail(self, seen: Sighting) -> Bool { @meaning(seen) is :detail(_) }

fn Swap.replacement(self, seen: Sighting) -> Text {
  claim if @meaning(seen) is :name | :alias | :detail(_) { @is_counterpart(seen, result) }

  if @meaning(seen) is :detail(label) {
    blanks.detail_or_blank(label, @counterparts)
  } else {
    @new.name
  }
}

// Returns where the previous client's address would be swapped, if it had no other details.
pub fn Swap.addresses(self, text: Str) -> List<Span> {
  claim @are_addresses(text, result)

  var found = List<Span>(), settled = 0
  for seen in @for_prices.sightings(Passage(text)) {
    if seen.start >= settled
        and @for_prices.entries[seen.mention.index].owner is :detail("address")
        and can_swap(@for_prices, text, seen) {
      found.push(Span { start: seen.start, end: seen.end })
    }

    settled = max(settled, seen.end)
  }

  found
}

// Returns how many of those `apply` does swap, by themselves or in a longer detail.
pub fn Swap.addresses_swapped(self, text: Str) -> Int {
  found = @addresses(text)
  if found.is_empty() { return 0 }
  swaps = @edits_for(text)
  found.count(address => {
    swaps.get(swaps.partition_point(made => made.span.end < address.end)) is some(made)
      and made.span.start <= address.start
  })
}

fn can_swap(known: Register<Meaning>, text: Str, seen: Sighting) -> Bool {
  claim if is_sure(known, text, seen) { result }

  entry = known.entries[seen.mention.index]
  written = text[seen.start..seen.end]

  // In lower case, it may be an ordinary word or part of a web address.
  if not is_as_registered(written, entry.spelling)
      and not written.chars.any(c => unicode.is_upper(c)) {
    return false
  }

  match entry.owner {
    :detail("address") => true  // It's often written over several lines.
    :name | :alias | :detail(_) => not seen.is_broken
    :barred_name | :allowed_name => false
  }
}

fn lacks_percent(known: Register<Meaning>, text: Str, seen: Sighting) -> Bool {
  signs.lacks_percent(text, seen, known.entries[seen.mention.index].spelling)
}

fn is_as_registered(written: Str, spelling: Str) -> Bool {
  if spelling.contains(written) { return true }
  inner = signs.words_of(spelling)
  punctuation.prefix_size(spelling[inner.start..inner.end], written) == written.size
}

// Where a text has clients' names and details. Those that are `exempt` hold neither a number nor a
// currency. The `others` only keep their digits, so that they're still swapped or flagged.
pub data Details { exempt: List<Span> = [], others: List<Span> = [] }

pub fn Swap.details(self, text: Str) -> Details {
  var found = Details {}
  found.look_for(@for_prices, text)
  found.look_for(@new_details, text)
  found
}

fn Details.look_for(edit self, known: Register<Meaning>, text: Str) {
  for seen in known.sightings(Passage(text)) {
    entry = known.entries[seen.mention.index]
    span = signs.whole_span(text, seen, entry.spelling)

    // A name that's there by chance mustn't shelter a price, as Studio 360 would in "Studio | 360".
    is_certain = not seen.is_broken and not prices.follows_comma_or_point(text, seen.start)
    match entry.owner {
      :detail("address") => @exempt.push(span)
      :name | :alias | :barred_name => if is_certain {
        @exempt.push(span)
      } else {
        @others.push(span)
      }
      :allowed_name => if is_certain { @exempt.push(span) }
      :detail(_) => if not seen.is_broken { @others.push(span) }
    }
  }
}

// ## The rules, for the claims

// It looks for each of the previous client's names and details, and puts in the new one's. Nothing
// else is taken for a detail, and only its contact and address bear on prices.
spec fn Swap.is_between(self, from: Profile, to: Profile) -> Bool {
  (previous, new) = (from.client.value, to.client.value)
  @new == new
    and @counterparts == to.current()
    and @is_same_client == (previous.id == new.id)
    and (every entry in @for_prices.entries {
      if entry.owner is :detail(_) { previous.id != new.id and is_one_of(entry, previous.first()) }
    })
    and (every entry in @known.entries {
      if entry.owner is :detail(_) { is_one_of(entry, from.ever()) }
    })
    and if previous.id != new.id {
      has_names(@known, previous) and has_details(@known, from.ever())
    }
}

spec fn has_names(known: Register<Meaning>, previous: Client) -> Bool {
  known.lists(previous.name, :name)
    and every alias in previous.aliases { known.lists(alias, :alias) }
}

// Each text is looked for under one of its labels, and as an address if it's one.
spec fn has_details(known: Register<Meaning>, all: [Detail]) -> Bool {
  every detail in all {
    any same in all {
      same.text == detail.text
        and (same.label == "address" or detail.label != "address")
        and known.lists(same.text, :detail(same.label))
    }
  }
}

spec fn is_one_of(entry: register.Entry<Meaning>, all: [Detail]) -> Bool {
  any detail in all {
    entry.owner is :detail(label) and label == detail.label and entry.spelling == detail.text
  }
}

spec fn has_gained(known: Register<Meaning>, earlier: Register<Meaning>, added: [Detail]) -> Bool {
  known.extends(earlier)
    and has_details(known, added)
    and every entry in known.entries[earlier.entries.size..] { is_one_of(entry, added) }
}

pub spec fn Swap.is_swapped(self, text: Str, cloned: Str) -> Bool {
  any swaps: List<Edit> {
    @are_the_edits(text, swaps) and any swapped: Text {
      swapped.bytes == edits.edited(text.bytes, swaps)
        and blanks.filled_in(swapped, @counterparts) returns _
        and blanks.filled_in(swapped, @counterparts) == cloned
    }
  }
}

pub spec fn Swap.are_addresses(self, text: Str, spans: [Span]) -> Bool {
  every span in spans {
    Passage(text) returns _
      and @for_prices.sightings(Passage(text)) returns _
      and any seen in @for_prices.sightings(Passage(text)) {
        @for_prices.entries.get(seen.mention.index) is some(entry)
          and entry.owner is :detail("address")
          and span.start == seen.start
          and span.end == seen.end
      }
  }
}

spec fn Swap.are_the_edits(self, text: Str, swaps: [Edit]) -> Bool {
  if @is_same_client { return swaps.is_empty() }
  Passage(text) returns _ and @known.sightings(Passage(text)) returns _ and {
    sightings = @known.sightings(Passage(text))
    @are_edits_for(text, sightings, sightings.size, swaps)
  }
}

// Each edit swaps a name, or a detail that has its percent sign, and none cuts into a staff name, a
// number or a word. Of the first `count` sightings, each that's due has its words swapped.
spec fn Swap.are_edits_for(
  self,
  text: Str,
  sightings: [Sighting],
  count: Int,
  swaps: [Edit],
) -> Bool {
  (every made in swaps {
    any seen in sightings {
      @replaces(text, made, seen)
        and not @is_fragment(text, seen.mention.start, seen.mention.end)
        and not (@is_labelled(seen) and is_bare(@known, text, seen))
    }
  })
    and every at, seen in sightings {
      if at < count and @is_due(text, sightings, at) {
        any made in swaps {
          any rival in sightings {
            are_on_same_words(rival, seen) and @replaces(text, made, rival)
          }
        }
      }
    }
}

// It's sure, no other runs into it, and it cuts into no blank, staff name, number or word, and
// joins none that's left. If its words are a detail, they have their percent sign, and don't run
// into another detail.
spec fn Swap.is_due(self, text: Str, sightings: [Sighting], at: Int) -> Bool {
  seen = sightings.get(at) else return false
  is_sure(@known, text, seen)
    and (every earlier in 0..at { sightings[earlier].end <= seen.start })
    and not touches_blank(text, seen)
    and not @is_fragment(text, seen.mention.start, seen.mention.end)
    and every rival in sightings {
      if are_on_same_words(rival, seen) {
        not (@is_labelled(rival) and is_bare(@known, text, seen))
          and not (has_neighbour(sightings, rival) and @joins_another(text, sightings, rival))
          and not any later in sightings { @runs_into(rival, later) }
      }
    }
}

spec fn are_on_same_words(one: Sighting, other: Sighting) -> Bool {
  one.mention.start == other.mention.start and one.mention.end == other.mention.end
}

spec fn Swap.is_labelled(self, seen: Sighting) -> Bool {
  @known.entries.get(seen.mention.index) is some(entry) and entry.owner is :detail(_)
}

// The words from `start` up to `end` begin or end inside a staff name, a number or a word that ends
// in n't, or begin at an apostrophe inside any word.
spec fn Swap.is_fragment(self, text: Str, start: Size, end: Size) -> Bool {
  Passage(text) returns _ and prices.number_continuations(text) returns _ and {
    (passage, in_numbers) = (Passage(text), prices.number_continuations(text))
    @staff.runs_across(passage, start)
      or @staff.runs_across(passage, end)
      or in_numbers.has(start)
      or in_numbers.has(end)
      or (passage.looks.get(start) is some(first) and first.tie != :loose)
      or (passage.looks.get(end) is some(next) and next.tie == :in_negative)
  }
}

spec fn Edges.are_of(self, sightings: [Sighting]) -> Bool {
  (every start in @starts {
    any seen in sightings { seen.mention.start == start }
  })
    and every end in @ends {
      any seen in sightings { seen.mention.end == end }
    }
}

spec fn has_neighbour(sightings: [Sighting], seen: Sighting) -> Bool {
  any other in sightings {
    other.mention.end == seen.mention.start or other.mention.start == seen.mention.end
  }
}

spec fn Swap.joins_another(self, text: Str, sightings: [Sighting], seen: Sighting) -> Bool {
  Passage(text) returns _ and @bounds(text, Passage(text)) returns _ and {
    (passage, bounds) = (Passage(text), @bounds(text, Passage(text)))
    @edges_left(text, passage, sightings, bounds) returns _ and {
      left = @edges_left(text, passage, sightings, bounds)
      @hides_neighbour(text, passage, left, seen) returns _
        and @hides_neighbour(text, passage, left, seen)
    }
  }
}

spec fn is_bare(known: Register<Meaning>, text: Str, seen: Sighting) -> Bool {
  lacks_percent(known, text, seen) returns _ and lacks_percent(known, text, seen)
}

spec fn Swap.runs_into(self, one: Sighting, later: Sighting) -> Bool {
  @is_labelled(one)
    and @is_labelled(later)
    and one.mention.start < later.mention.start
    and later.start < one.end
    and one.mention.end < later.mention.end
}

spec fn touches_blank(text: Str, seen: Sighting) -> Bool {
  any blank: Span {
    blanks.is_blank_at(text.bytes, blank) and blank.start < seen.end and seen.start < blank.end
  }
}

spec fn Swap.replaces(self, text: Str, made: Edit, seen: Sighting) -> Bool {
  @known.entries.get(seen.mention.index) is some(entry)
    and signs.surrounds(text, made.span, seen, entry.spelling)
    and @is_counterpart(seen, made.text)
}

spec fn is_sure(known: Register<Meaning>, text: Str, seen: Sighting) -> Bool {
  known.entries.get(seen.mention.index) is some(entry)
    and (entry.owner is :detail("address")
      or (entry.owner is :name | :alias | :detail(_) and not seen.is_broken))
    and text.slice(seen.start, seen.end) is some(written)
    and (entry.spelling.contains(written) or any c in written.chars { unicode.is_upper(c) })
}

spec fn Swap.is_counterpart(self, seen: Sighting, new: Str) -> Bool {
  entry = @known.entries.get(seen.mention.index) else return false
  match entry.owner {
    :name | :alias => new == @new.name
    :detail(label) => blanks.is_detail_or_blank(label, @counterparts, new)
    :barred_name | :allowed_name => false
  }
}
