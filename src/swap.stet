// Swaps one client's names and details for another's. A wrong swap would go unnoticed, while a name
// that's left is flagged, so this leaves alone whatever it isn't sure of.
import unicode
import ./clients { Client }
import ./content { Blank }
import ./register { Register, Sighting }
import ./words

type Meaning = name | contact | address | someone_else

pub type Swap { known: Register<Meaning>, new: Client }

// The other clients' names are looked for too, so that "Acme Bank" isn't taken for Acme.
pub fn between(previous: Client, new: Client, all_clients: [Client]) -> Swap {
  var known = register.empty<Meaning>()
  if previous.id == new.id { return Swap { known, new } }

  for client in all_clients {
    for name in client.names() {
      known.add(name, if client.id == previous.id { :name } else { :someone_else })
    }
  }

  if previous.contact is some(contact) { known.add(contact, :contact) }
  if previous.address is some(address) { known.add(address, :address) }
  Swap { known, new }
}

pub fn Swap.apply(self, text: Str) -> Text {
  var swapped = "", copied = 0, settled = 0
  for seen in @known.sightings(text) {
    if seen.start >= settled and @replacement(text, seen) is some(new) {
      spelling = @known.entries[seen.mention.index].spelling
      swapped.add(text[copied..seen.start])
      swapped.add(new)
      copied = seen.end + closing_size(spelling, text[seen.end..])
      if new.ends_with(".") and text[copied..].starts_with(".") { copied += 1 }
    }

    settled = max(settled, max(seen.end, copied))
  }

  (swapped + text[copied..])
    .replace(Blank.client_contact.marker, @contact())
    .replace(Blank.client_address.marker, @address())
}

fn Swap.contact(self) -> Text { @new.contact else Blank.client_contact.marker }
fn Swap.address(self) -> Text { @new.address else Blank.client_address.marker }

fn Swap.replacement(self, text: Str, seen: Sighting) -> Text? {
  entry = @known.entries[seen.mention.index]
  written = text[seen.start..seen.end]

  // In lower case, it may be an ordinary word or part of a web address.
  if not entry.spelling.contains(written) and not written.chars.any(c => unicode.is_upper(c)) {
    return none
  }

  match entry.owner {
    :name if not seen.is_broken => @new.name
    :contact if not seen.is_broken => @contact()
    :address => @address()  // It's often written over several lines.
    :name | :contact | :someone_else => none
  }
}

// Returns how much of `rest` is the punctuation that ends a name, as in "Acme Inc." or "Acme (UK)".
// A full stop that also ends the sentence stays.
fn closing_size(spelling: Str, rest: Str) -> Size {
  last = words.split(spelling).last() else panic("a registered name has a word")
  closing = unicode.trim(spelling[last.end..])
  after = rest.strip_prefix(closing) else return 0
  if closing == "." and starts_sentence(after) { 0 } else { closing.size }
}

fn starts_sentence(text: Str) -> Bool {
  next = text.trim_prefix(" ").chars.first() else return true
  next is '\n' | '\r' | ' ' or unicode.is_upper(next)
}
