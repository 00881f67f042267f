// Swaps one client's names and details for another's. A wrong swap would go unnoticed, while a name
// that's left is flagged, so this leaves alone whatever it isn't sure of.
import unicode
import ./clients { Client }
import ./content { Blank }
import ./edits { Span }
import ./prices
import ./register { Register, Sighting }
import ./words

// The first three are swapped. A review flags a barred name, and not an allowed one.
type Meaning = name | contact | address | barred_name | allowed_name

pub type Swap {
  known: Register<Meaning>,
  new: Client,
  new_details: Register<Meaning>,  // In `known`, these could hide a name that has to be swapped.
  is_same_client: Bool,
}

// The other clients' names are looked for too, so that "Acme Bank" isn't taken for Acme.
pub fn between(previous: Client, new: Client, all_clients: [Client]) -> Swap {
  var known = register.empty<Meaning>()
  for client in all_clients {
    meaning = meaning_of(client, previous, new)
    for name in client.names() { known.add(name, meaning) }
  }

  is_same_client = previous.id == new.id
  if not is_same_client {
    if previous.contact is some(contact) { known.add(contact, :contact) }
    if previous.address is some(address) { known.add(address, :address) }
  }

  var new_details = register.empty<Meaning>()
  if new.contact is some(contact) { new_details.add(contact, :allowed_name) }
  if new.address is some(address) { new_details.add(address, :address) }
  Swap { known, new, new_details, is_same_client }
}

fn meaning_of(client: Client, previous: Client, new: Client) -> Meaning {
  if client.id == new.id { return :allowed_name }
  if client.id == previous.id { return :name }
  if client.reuse == :named { :allowed_name } else { :barred_name }
}

pub fn Swap.apply(self, text: Str) -> Text {
  var swapped = "", copied = 0, settled = 0
  sightings = if @is_same_client { List<Sighting>() } else { @known.sightings(text) }
  for seen in sightings {
    if seen.start >= settled and @replacement(text, seen) is some(new) {
      spelling = @known.entries[seen.mention.index].spelling
      swapped.add(text[copied..seen.start])
      swapped.add(new)
      copied = seen.end + closing_size(spelling, text[seen.end..])
      if new.ends_with(".") and text[copied..].starts_with(".") { copied += 1 }
    }

    settled = max(settled, max(seen.end, copied))
  }

  (swapped + text[copied..])
    .replace(Blank.client_contact.marker, @contact())
    .replace(Blank.client_address.marker, @address())
}

fn Swap.contact(self) -> Text { @new.contact else Blank.client_contact.marker }
fn Swap.address(self) -> Text { @new.address else Blank.client_address.marker }

fn Swap.replacement(self, text: Str, seen: Sighting) -> Text? {
  entry = @known.entries[seen.mention.index]
  written = text[seen.start..seen.end]

  // In lower case, it may be an ordinary word or part of a web address.
  if not entry.spelling.contains(written) and not written.chars.any(c => unicode.is_upper(c)) {
    return none
  }

  match entry.owner {
    :name if not seen.is_broken => @new.name
    :contact if not seen.is_broken => @contact()
    :address => @address()  // It's often written over several lines.
    :name | :contact | :barred_name | :allowed_name => none
  }
}

// Where a text has clients' names and details. Those that are `exempt` hold neither a number nor a
// currency. The `others` only keep their digits, so that they're still swapped or flagged.
pub data Details { exempt: List<Span> = [], others: List<Span> = [] }

pub fn Swap.details(self, text: Str) -> Details {
  var found = Details {}
  found.look_for(@known, text)
  found.look_for(@new_details, text)
  found
}

fn Details.look_for(edit self, known: Register<Meaning>, text: Str) {
  for seen in known.sightings(text) {
    entry = known.entries[seen.mention.index]
    span = whole_span(text, seen, entry.spelling)

    // A name that's there by chance mustn't shelter a price, as Studio 360 would in "Studio | 360".
    is_sure = not seen.is_broken and not prices.is_inside_number(text, seen.start)
    match entry.owner {
      :address => @exempt.push(span)
      :name | :barred_name => if is_sure { @exempt.push(span) } else { @others.push(span) }
      :allowed_name => if is_sure { @exempt.push(span) }
      :contact => if not seen.is_broken { @others.push(span) }
    }
  }
}

// Takes in the signs that a name begins or ends with, as in "£ Stretcher".
fn whole_span(text: Str, seen: Sighting, spelling: Str) -> Span {
  first = words.split(spelling).first() else panic("a registered name has a word")
  opening = spelling[..first.start].trim_start()
  before = text[..seen.start]
  Span {
    start: before.trim_suffix(opening).size,
    end: seen.end + closing_size(spelling, text[seen.end..]),
  }
}

// Returns how much of `rest` is the punctuation that ends a name, as in "Acme Inc." or "Acme (UK)".
// A full stop that also ends the sentence stays.
fn closing_size(spelling: Str, rest: Str) -> Size {
  last = words.split(spelling).last() else panic("a registered name has a word")
  closing = unicode.trim(spelling[last.end..])
  after = rest.strip_prefix(closing) else return 0
  if closing == "." and starts_sentence(after) { 0 } else { closing.size }
}

fn starts_sentence(text: Str) -> Bool {
  next = text.trim_prefix(" ").chars.first() else return true
  next is '\n' | '\r' | ' ' or unicode.is_upper(next)
}
