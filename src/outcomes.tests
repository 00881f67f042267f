// Says what a clone for Globex makes of a text, and what's flagged in it, with no server. The tests
// that use this build their texts from pieces that give the answer, so they needn't read any prose.
import ./clients { Client, Profile }
import ./content { Part }
import ./details { Detail }
import ./fields { Name, Price }
import ./flags { Flag }
import ./leftovers { Watch }
import ./samples { carrier, client, plain_carrier }

// ## A section, and whether its clone is flagged

// What the previous client has registered some words as, and what Globex has in their place.
pub table Role | counterpart: Str {
  name         | "Globex"
  alias        | "Globex"
  contact      | "Jo Roe"
  address      | "Oak Way"
  detail       | "Tide"
  former       | "Tide"
}

fn Role.profile(self, registered: Name) -> Profile {
  (acme, listed) = (client(1, "Acme"), Detail { label: "note", text: registered })
  match self {
    :name => Profile(client(1, registered))
    :alias => Profile(client(1, "Acme", aliases: [registered]))
    :contact => Profile(client(1, "Acme", contact: registered))
    :address => Profile(client(1, "Acme", address: registered))
    :detail => Profile(acme, [listed])
    :former => Profile(acme, [], [listed])
  }
}

// `is_flagged` is about the previous client's names and details, and not about blanks.
pub data Outcome { text: Text, is_flagged: Bool }

pub fn swapped(text: Str) -> Outcome { Outcome { text, is_flagged: false } }

pub fn flagged(text: Str) -> Outcome { Outcome { text, is_flagged: true } }

pub fn Role.clone(self, registered: Name, text: Str, price: Price? = none) -> Outcome {
  clone_from(@profile(registered), text, price)
}

// Clones a section for Globex, and reviews the clone.
pub fn clone_from(from: Profile, text: Str, price: Price? = none) -> Outcome {
  globex = client(2, "Globex", contact: "Jo Roe", address: "Oak Way")
  to = Profile(globex, [Detail { label: "note", text: "Tide" }])
  section = Part { kind: :section(false, price, false), heading: "Offer", text }
  carried = carrier(from, to).carry(section)?.text else panic("a section is carried")

  directory = samples.directory_of([from.client.value, globex])
  flags = directory.flags(globex.id, carried, [])
    + Watch([from], to, samples.staff_named([])).flags(directory.client_names, carried, [])
  Outcome { text: carried, is_flagged: flags.any(flag => flag.client_id is not none) }
}

// ## Just a title, or just its flags

pub fn globex() -> Client { client(1, "Globex", contact: "Jo Roe", address: "9 Oak Way") }

// Returns the flags of a text that's written for Globex.
pub fn flags_in(text: Str, all: [Client], leaver: Str = "Nobody") -> List<Flag> {
  samples.directory_of(all, [leaver]).flags(globex().id, text, [])
}

pub fn title_for_globex(text: Str, previous: Client, others: [Client] = []) -> Text {
  plain_carrier(previous, globex(), others).carry_title(text)
}
