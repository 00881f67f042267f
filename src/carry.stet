// Decides what each part of a proposal becomes in a clone.
import json { Json }
import server/row_ids { Id }
import ./access { CaseStudies, Clients, People }
import ./case_studies { CaseStudy }
import ./clients { Client, Profile, Reuse }
import ./content { Part }
import ./edits { Span }
import ./fields { Body, Name }
import ./glossary { Glossary }
import ./prices
import ./register { Register }
import ./shelter { Shelter }
import ./staff { Person }
import ./swap { Swap }

// The client that a clone is for, and today's form of what its source refers to.
pub data Carrier {
  reader: Id<Clients>,
  shelter: Shelter,
  swap: Swap,
  people: Map<Id<People>, Person>,
  studies: Map<Id<CaseStudies>, (CaseStudy, Reuse)>,
}

// Returns what shelters numbers, and what's swapped, in a clone from one client for another.
pub fn between(
  from: Profile,
  to: Profile,
  all_clients: [Client],
  take staff: Register<Id<People>>,
) -> (Shelter, Swap) {
  require all_clients.has(from.client.value)
  claim result.0.is_between(from.client.value, to.client.value)
  claim result.1.glossary.is_between(from.client.value, to, from.ever())
  claim identical(result.1.staff, staff)

  // The lists of details are swapped, but shelter no number.
  var glossary = Glossary(from.client.value, to, all_clients)
  shelter = Shelter(glossary)
  glossary.add_lists_of(from)
  (shelter, Swap { glossary, staff })
}

// Swaps and blanks have made a text longer than can be stored.
pub data TooLong {}

pub fn Carrier.carry_title(self, title: Str) -> Text {
  claim @is_title_from(title, result)

  @rewrite(title, @has_lone_currency(title))
}

// Nothing is swapped in a standard section, so no address there keeps a number that reads as a
// price.
fn Carrier.carry_text(self, text: Str, is_about_fees: Bool, is_standard: Bool) -> Text {
  claim @is_text_from(text, result, is_about_fees, is_standard)
  claim if is_standard and not is_about_fees and prices.has_no_money(text) { result == text }

  if is_standard { @blank_out(text, is_about_fees, []) } else { @rewrite(text, is_about_fees) }
}

// Prices go first, so the new client's details are never taken for one.
fn Carrier.rewrite(self, text: Str, is_about_fees: Bool) -> Text {
  claim @is_rewritten(text, result, is_about_fees)

  @swap.apply(@without_prices(text, is_about_fees))
}

// The previous client's address keeps its numbers if it's about to be swapped.
fn Carrier.without_prices(self, text: Str, is_about_fees: Bool) -> Text {
  claim @is_blanked(text, result, is_about_fees)

  plain = @blank_out(text, is_about_fees, [])
  if plain == text { return plain }
  addresses = prices.addresses_in_amounts(text, @shelter.addresses(text))
  if addresses.is_empty() { return plain }

  // A detail could run into an address and stop its swap. So could a name with the word "price" in
  // it, from a blank.
  whole = @blank_out(text, is_about_fees, addresses)
  are_swapped = @addresses_swapped(whole) == @addresses_swapped(plain) + addresses.size
  if are_swapped { whole } else { plain }
}

fn Carrier.addresses_swapped(self, text: Str) -> Int {
  @swap.count_swapped(text, @shelter.addresses(text))
}

fn Carrier.blank_out(self, text: Str, is_about_fees: Bool, addresses: [Span]) -> Text {
  claim @is_blanked_around(text, result, is_about_fees, addresses)
  claim if not is_about_fees and prices.has_no_money(text) { result == text }

  if is_about_fees {
    prices.blank_out_fees(text, @shelter.for_numbers(text), addresses)
  } else {
    prices.blank_out(text, addresses)
  }
}

fn Carrier.is_about_fees(self, section: Part) -> Bool {
  section.kind is :section(_, some(_), _)
    or @has_lone_currency(section.heading)
    or @has_lone_currency(section.text)
}

// Most texts have no currency at all, and needn't be searched for names.
fn Carrier.has_lone_currency(self, text: Str) -> Bool {
  prices.has_currency(text) and prices.has_lone_currency(text, @shelter.for_currencies(text))
}

// Returns the part as it goes in the clone, or none if it's dropped. Only a section has its names
// swapped, since "she advised Acme" would be untrue of anyone else.
pub fn Carrier.carry(self, part: Part) -> Part? {
  claim if succeeds and part.kind is :section(is_confidential, price, is_standard) {
    if is_confidential {
      result is none
    } else {
      has_fees =
        price is not none or @has_lone_currency(part.heading) or @has_lone_currency(part.text)
      result is some(new)
        and new.kind == :section(false, none, is_standard)
        and @is_text_from(part.heading, new.heading, has_fees, is_standard)
        and @is_text_from(part.text, new.text, has_fees, is_standard)
        and new.heading == @carry_text(part.heading, @is_about_fees(part), is_standard)
        and new.text == @carry_text(part.text, @is_about_fees(part), is_standard)
    }
  }

  // A standard section with no price in it is never refused, and is copied word for word.
  claim if part.kind is :section(false, _, true)
      and not @is_about_fees(part)
      and prices.has_no_money(part.heading)
      and prices.has_no_money(part.text) {
    succeeds and result == part
  }

  claim if succeeds and part.kind is :biography(id) {
    @people.get(id) is some(person)
      and result is some(new)
      and new.kind == :biography(person.id)
      and new.heading == person.name
      and new.text == person.biography
  }

  claim if succeeds and part.kind is :case_study(id, _) {
    @studies.get(id) is some((study, reuse))
      and if study.permitted(reuse, @reader) is some(wording) {
        result is some(new)
          and new.kind == :case_study(study.id, wording.version)
          and new.heading == wording.heading
          and new.text == wording.text
      } else {
        result is none
      }
  }

  claim fails
    == (part.kind is :section(false, _, is_standard)
      and (Name.of(@carry_text(part.heading, @is_about_fees(part), is_standard)) is none
        or Body.of(@carry_text(part.text, @is_about_fees(part), is_standard)) is none))

  match part.kind {
    :section(true, _, _) => none
    :section(false, _, is_standard) => {
      is_about_fees = @is_about_fees(part)
      Part {
        kind: :section(false, none, is_standard),
        heading: Name.of(@carry_text(part.heading, is_about_fees, is_standard))
          else fail TooLong {},
        text: Body.of(@carry_text(part.text, is_about_fees, is_standard)) else fail TooLong {},
      }
    }
    :biography(id) =>
      content.biography_of(@people.get(id) else panic("a foreign key keeps its person"))
    :case_study(id, _) => {
      (study, reuse) = @studies.get(id) else panic("a foreign key keeps its study")
      content.study_in(study, try study.permitted(reuse, @reader))
    }
  }
}

// What a clone's author is told about a part of its source.
pub type Change =
  | dropped_as_confidential
  | dropped_as_not_permitted
  | price_removed
  | version_changed

pub Change is Json

pub fn change_to(part: Part, carried: Part?) -> Change? {
  match (part.kind, carried) {
    (:section(_, _, _), none) => :dropped_as_confidential
    (:section(_, some(_), _), _) => :price_removed
    (:case_study(_, _), none) => :dropped_as_not_permitted
    (:case_study(_, _), some(new)) if new.kind != part.kind => :version_changed
    else => none
  }
}

// ## The rules, for the claims

// A standard section's text has lost its prices, and has gained nothing but their blanks.
spec fn Carrier.is_text_from(
  self,
  text: Str,
  cloned: Str,
  is_about_fees: Bool,
  is_standard: Bool,
) -> Bool {
  if is_standard {
    @is_blanked_around(text, cloned, is_about_fees, [])
  } else {
    @is_rewritten(text, cloned, is_about_fees)
  }
}

// The text has lost its prices, and then had its names and details swapped.
spec fn Carrier.is_rewritten(self, text: Str, cloned: Str, is_about_fees: Bool) -> Bool {
  any blanked: Text {
    @is_blanked(text, blanked, is_about_fees) and @swap.is_swapped(blanked, cloned)
  }
}

// Only the previous client's address keeps an amount of money.
spec fn Carrier.is_blanked(self, text: Str, blanked: Str, is_about_fees: Bool) -> Bool {
  any addresses: List<Span> {
    @shelter.are_addresses(text, addresses)
      and @is_blanked_around(text, blanked, is_about_fees, addresses)
  }
}

spec fn Carrier.is_blanked_around(
  self,
  text: Str,
  blanked: Str,
  is_about_fees: Bool,
  addresses: [Span],
) -> Bool {
  if is_about_fees {
    @shelter.for_numbers(text) returns _
      and prices.is_blanked(text, blanked, some(@shelter.for_numbers(text)), addresses)
  } else {
    prices.is_blanked(text, blanked, none, addresses)
  }
}

pub spec fn Carrier.is_title_from(self, title: Str, cloned: Str) -> Bool {
  @has_lone_currency(title) returns _ and @is_rewritten(title, cloned, @has_lone_currency(title))
}
