// Swaps one client's names and details for another's. A wrong swap would go unnoticed, while a name
// that's left is flagged, so this leaves alone whatever it isn't sure of.
import unicode
import ./clients { Client, Profile }
import ./details { Detail }
import ./edits { Edit, Span }
import ./prices
import ./punctuation
import ./register { Register, Sighting }
import ./words

// The first three are swapped. A review flags a barred name, and not an allowed one.
type Meaning = name | contact | address | barred_name | allowed_name

pub type Swap {
  known: Register<Meaning>,
  new: Client,
  counterparts: List<Detail>,      // These are the new client's current details.
  new_details: Register<Meaning>,  // In `known`, these could hide a name that has to be swapped.
  is_same_client: Bool,
}

// The other clients' names are looked for too, so that "Acme Bank" isn't taken for Acme.
pub fn between(from: Profile, to: Profile, all_clients: [Client]) -> Swap {
  claim result.is_between(from, to, all_clients)

  (previous, new) = (from.client.value, to.client.value)
  var known = register.empty<Meaning>()
  for at, client in all_clients {
    invariant if previous.id != new.id and all_clients[..at].has(previous) {
      has_names(known, previous)
    }

    invariant every entry in known.entries { entry.owner != :address }

    known.add_all(client.names(), meaning_of(client, previous, new))
  }

  is_same_client = previous.id == new.id
  if not is_same_client {
    if previous.contact is some(contact) { known.add_all([contact], :contact) }
    if previous.address is some(address) { known.add_all([address], :address) }
  }

  var new_details = register.empty<Meaning>()
  if new.contact is some(contact) { new_details.add(contact, :allowed_name) }
  if new.address is some(address) { new_details.add(address, :address) }
  Swap { known, new, counterparts: to.current_details(), new_details, is_same_client }
}

fn meaning_of(client: Client, previous: Client, new: Client) -> Meaning {
  if client.id == new.id { return :allowed_name }
  if client.id == previous.id { return :name }
  if client.reuse == :named { :allowed_name } else { :barred_name }
}

pub fn Swap.apply(self, text: Str) -> Text {
  claim @is_swapped(text, result)

  @with_details(edits.apply(text, @edits_for(text)))
}

fn Swap.edits_for(self, text: Str) -> List<Edit> {
  claim @are_the_edits(text, result)

  if @is_same_client { return [] }
  var swaps = List<Edit>(), settled = 0
  sightings = @known.sightings(text)
  for at, seen in sightings {
    invariant @are_edits_for(text, sightings[..at], swaps)
    invariant every earlier in sightings[..at] { earlier.end <= settled }
    invariant settled == 0 or any earlier in sightings[..at] { earlier.end == settled }

    if seen.start >= settled and @replacement(text, seen) is some(new) {
      var span = whole_span(text, seen, @known.entries[seen.mention.index].spelling)
      if new.ends_with(".") and text[span.end..].starts_with(".") { span.end += 1 }

      // The name before may end with the sign that this one begins with.
      if swaps.last() is some(last) and last.span.end > span.start { span.start = seen.start }
      swaps.push(Edit { span, text: new })
    }

    settled = max(settled, seen.end)
  }

  swaps
}

// Returns where `apply` would swap the previous client's address.
pub fn Swap.addresses(self, text: Str) -> List<Span> {
  claim @are_addresses(text, result)

  var found = List<Span>(), settled = 0
  for seen in @known.sightings(text) {
    if seen.start >= settled
        and @known.entries[seen.mention.index].owner == :address
        and @replacement(text, seen) is not none {
      found.push(Span { start: seen.start, end: seen.end })
    }

    settled = max(settled, seen.end)
  }

  found
}

// Fills in the blanks that an earlier clone left.
fn Swap.with_details(self, text: Str) -> Text { details.filled_in(text, @counterparts) }

fn Swap.replacement(self, text: Str, seen: Sighting) -> Text? {
  claim if result is some(new) { @is_counterpart(seen, new) }
  claim if @is_sure(text, seen) { result is not none }

  entry = @known.entries[seen.mention.index]
  written = text[seen.start..seen.end]

  // In lower case, it may be an ordinary word or part of a web address.
  if not is_as_registered(written, entry.spelling)
      and not written.chars.any(c => unicode.is_upper(c)) {
    return none
  }

  match entry.owner {
    :name if not seen.is_broken => @new.name
    :contact if not seen.is_broken => details.text_for("contact", @counterparts)
    // It's often written over several lines.
    :address => details.text_for("address", @counterparts)
    :name | :contact | :barred_name | :allowed_name => none
  }
}

fn is_as_registered(written: Str, spelling: Str) -> Bool {
  if spelling.contains(written) { return true }
  inner = words_of(spelling)
  punctuation.prefix_size(spelling[inner.start..inner.end], written) == written.size
}

// Returns where a name's first word begins and its last one ends.
fn words_of(spelling: Str) -> Span {
  found = words.split(spelling)
  first = found.first() else panic("a registered name has a word")
  Span { start: first.start, end: found[found.size - 1].end }
}

// Where a text has clients' names and details. Those that are `exempt` hold neither a number nor a
// currency. The `others` only keep their digits, so that they're still swapped or flagged.
pub data Details { exempt: List<Span> = [], others: List<Span> = [] }

pub fn Swap.details(self, text: Str) -> Details {
  var found = Details {}
  found.look_for(@known, text)
  found.look_for(@new_details, text)
  found
}

fn Details.look_for(edit self, known: Register<Meaning>, text: Str) {
  for seen in known.sightings(text) {
    entry = known.entries[seen.mention.index]
    span = whole_span(text, seen, entry.spelling)

    // A name that's there by chance mustn't shelter a price, as Studio 360 would in "Studio | 360".
    is_sure = not seen.is_broken and not prices.is_inside_number(text, seen.start)
    match entry.owner {
      :address => @exempt.push(span)
      :name | :barred_name => if is_sure { @exempt.push(span) } else { @others.push(span) }
      :allowed_name => if is_sure { @exempt.push(span) }
      :contact => if not seen.is_broken { @others.push(span) }
    }
  }
}

// Takes in the signs that a name begins or ends with, as in "£ Stretcher". A bracket that has no
// partner in the name is the text's, as in "(for Acme UK)".
fn whole_span(text: Str, seen: Sighting, spelling: Str) -> Span {
  claim surrounds(text, result, seen, spelling)

  start = seen.start - opening_size(spelling, text[..seen.start])
  end = seen.end + closing_size(spelling, text[seen.end..])
  unclosed = text[start..end].char_list().sum(c => match unicode.category(c) {
    :open_punctuation => 1
    :close_punctuation => -1
    else => 0
  })

  Span {
    start: if unclosed > 0 { seen.start } else { start },
    end: if unclosed < 0 { seen.end } else { end },
  }
}

fn opening_size(spelling: Str, before: Str) -> Size {
  claim result == 0 or is_opening(before, before.size - result, before.size, spelling)

  opening = spelling[..words_of(spelling).start].trim_start()
  if opening.is_empty() { 0 } else { punctuation.suffix_size(opening, before) else 0 }
}

// Returns how much of `rest` is the punctuation that ends a name, as in "Acme Inc." or "Acme (UK)".
// A full stop that also ends the sentence stays, and so does the apostrophe of a possessive.
fn closing_size(spelling: Str, rest: Str) -> Size {
  closing = unicode.trim(spelling[words_of(spelling).end..])
  size = punctuation.prefix_size(closing, rest) else return 0
  if punctuation.only_mark(rest[..size]) == '\'' and rest[size..].chars.first() is some('s' | 'S') {
    return 0
  }

  if rest[..size] == "." and starts_sentence(rest[size..]) { 0 } else { size }
}

fn starts_sentence(text: Str) -> Bool {
  next = text.trim_prefix(" ").chars.first() else return true
  next is '\n' | '\r' | ' ' or unicode.is_upper(next)
}

// ## The rules, for the claims

// It looks for each of the previous client's names and details, and puts in the new one's. Nothing
// else is taken for an address.
pub spec fn Swap.is_between(self, from: Profile, to: Profile, all_clients: [Client]) -> Bool {
  (previous, new) = (from.client.value, to.client.value)
  @new == new
    and @counterparts == to.current_details()
    and @is_same_client == (previous.id == new.id)
    and (every entry in @known.entries {
      if entry.owner == :address {
        previous.id != new.id and previous.address is some(address) and entry.spelling == address
      }
    })
    and if previous.id != new.id and all_clients.has(previous) {
      has_names(@known, previous)
        and (if previous.contact is some(contact) { @known.lists(contact, :contact) })
        and (if previous.address is some(address) { @known.lists(address, :address) })
    }
}

spec fn has_names(known: Register<Meaning>, previous: Client) -> Bool {
  known.lists(previous.name, :name)
    and every alias in previous.aliases { known.lists(alias, :name) }
}

pub spec fn Swap.is_swapped(self, text: Str, cloned: Str) -> Bool {
  any swaps: List<Edit> {
    @are_the_edits(text, swaps) and any swapped: Text {
      swapped.bytes == edits.edited(text.bytes, swaps)
        and @with_details(swapped) returns _
        and @with_details(swapped) == cloned
    }
  }
}

pub spec fn Swap.are_addresses(self, text: Str, spans: [Span]) -> Bool {
  every span in spans {
    @known.sightings(text) returns _ and any seen in @known.sightings(text) {
      @known.entries.get(seen.mention.index) is some(entry)
        and entry.owner == :address
        and span.start == seen.start
        and span.end == seen.end
    }
  }
}

spec fn Swap.are_the_edits(self, text: Str, swaps: [Edit]) -> Bool {
  if @is_same_client { return swaps.is_empty() }
  @known.sightings(text) returns _ and @are_edits_for(text, @known.sightings(text), swaps)
}

// Each edit swaps a name or a detail, and each that's sure is swapped unless another runs into it.
spec fn Swap.are_edits_for(self, text: Str, sightings: [Sighting], swaps: [Edit]) -> Bool {
  (every made in swaps {
    any seen in sightings { @replaces(text, made, seen) }
  })
    and every at, seen in sightings {
      if @is_sure(text, seen) and every earlier in 0..at { sightings[earlier].end <= seen.start } {
        any made in swaps { @replaces(text, made, seen) }
      }
    }
}

spec fn Swap.replaces(self, text: Str, made: Edit, seen: Sighting) -> Bool {
  @known.entries.get(seen.mention.index) is some(entry)
    and surrounds(text, made.span, seen, entry.spelling)
    and @is_counterpart(seen, made.text)
}

spec fn surrounds(text: Str, span: Span, seen: Sighting, spelling: Str) -> Bool {
  (span.start == seen.start or is_opening(text, span.start, seen.start, spelling))
    and span.end >= seen.end
}

// This stretch of the text has only the signs that the name is registered with before its first
// word.
spec fn is_opening(text: Str, start: Int, end: Int, spelling: Str) -> Bool {
  words_of(spelling) returns _
    and spelling.slice(0, words_of(spelling).start) is some(signs)
    and text.slice(start, end) is some(taken)
    and punctuation.is_drawn_from(taken, signs.trim_start())
}

spec fn Swap.is_sure(self, text: Str, seen: Sighting) -> Bool {
  @known.entries.get(seen.mention.index) is some(entry)
    and (entry.owner == :address or (entry.owner is :name | :contact and not seen.is_broken))
    and text.slice(seen.start, seen.end) is some(written)
    and (entry.spelling.contains(written) or any c in written.chars { unicode.is_upper(c) })
}

spec fn Swap.is_counterpart(self, seen: Sighting, new: Str) -> Bool {
  entry = @known.entries.get(seen.mention.index) else return false
  match entry.owner {
    :name => new == @new.name
    :contact => details.is_text_for("contact", @counterparts, new)
    :address => details.is_text_for("address", @counterparts, new)
    :barred_name | :allowed_name => false
  }
}
