// Finds the names, contacts and addresses whose numbers a clone mustn't take for prices, as in
// "Studio 360". A client's `details` and `former_details` shelter nothing.
import ./clients { Client }
import ./edits { Span }
import ./glossary { Glossary, Meaning }
import ./left_alone
import ./prices
import ./register { Register }
import ./signs
import ./words { Passage }

// The new client's contact and address are searched for apart from the rest, where they could hide
// a name that has to be swapped.
pub type Shelter { known: Register<Meaning>, new_details: Register<Meaning> }

// The glossary mustn't have the previous client's lists of details yet.
pub fn Shelter.new(glossary: Glossary) -> Shelter {
  var new_details = register.empty<Meaning>()

  // Like a permitted name, the new client's contact is neither swapped nor flagged.
  if glossary.new_client.contact is some(contact) { new_details.add(contact, :allowed_name) }
  if glossary.new_client.address is some(address) { new_details.add(address, :detail("address")) }
  Shelter { known: glossary.known, new_details }
}

// What some words keep from the rule for fees.
type Sheltered = numbers | currencies

// A name that's there by chance mustn't shelter a price, as Studio 360 would in "Studio | 360", or
// 3M in "1.3M". But one that's to be swapped or flagged keeps its numbers, so that it's still
// found.
table shelters(meaning: Meaning, what: Sheltered, is_broken: Bool, is_in_number: Bool) -> Bool {
  :detail("address")              | _        | _     | _     => true
  :detail(_)                      | :numbers | false | _     => true
  :detail(_)                      | _        | _     | _     => false
  _                               | _        | false | false => true
  :name or :alias or :barred_name | :numbers | _     | _     => true
  _                               | _        | _     | _     => false
}

// Returns where the rule for fees blanks no number.
pub fn Shelter.for_numbers(self, text: Str) -> List<Span> { @spans(text, :numbers) }

// Returns where a currency doesn't make a text one about fees.
pub fn Shelter.for_currencies(self, text: Str) -> List<Span> { @spans(text, :currencies) }

fn Shelter.spans(self, text: Str, what: Sheltered) -> List<Span> {
  passage = Passage(text)
  spans_in(@known, text, passage, what) + spans_in(@new_details, text, passage, what)
}

fn spans_in(known: Register<Meaning>, text: Str, passage: Passage, what: Sheltered) -> List<Span> {
  known.sightings(passage).filter_map(seen => {
    entry = known.entries[seen.mention.index]
    is_in_number = prices.follows_comma_or_point(text, seen.start)
    if not shelters(entry.owner, what, seen.is_broken, is_in_number) { return none }
    signs.whole_span(text, seen, entry.spelling)
  })
}

// Returns where the previous client's address would be swapped, if it had no other details. There
// it may keep even a number that's beside a currency.
pub fn Shelter.addresses(self, text: Str) -> List<Span> {
  claim @are_addresses(text, result)

  var found = List<Span>(), settled = 0
  for seen in @known.sightings(Passage(text)) {
    entry = @known.entries[seen.mention.index]
    if seen.start >= settled
        and entry.owner is :detail("address")
        and not left_alone.is_in_lower_case(text, seen, entry.spelling) {
      found.push(Span { start: seen.start, end: seen.end })
    }

    settled = max(settled, seen.end)
  }

  found
}

// ## The rules, for the claims

// Of the previous client's details, only its contact and address bear on prices, and only in a
// clone for another client.
pub spec fn Shelter.is_between(self, previous: Client, new: Client) -> Bool {
  every entry in @known.entries {
    if entry.owner is :detail(_) {
      previous.id != new.id and glossary.is_one_of(entry, previous.first())
    }
  }
}

pub spec fn Shelter.are_addresses(self, text: Str, spans: [Span]) -> Bool {
  every span in spans {
    Passage(text) returns _
      and @known.sightings(Passage(text)) returns _
      and any seen in @known.sightings(Passage(text)) {
        @known.entries.get(seen.mention.index) is some(entry)
          and entry.owner is :detail("address")
          and span.start == seen.start
          and span.end == seen.end
      }
  }
}
