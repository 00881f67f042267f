// Registers some words as a name or a detail, clones a text that has them, and reviews the clone.
// The tests that use this build their texts from pieces, which say what a clone has to do, so they
// needn't read any prose.
import ./clients { Profile }
import ./content { Part }
import ./details { Detail }
import ./fields { Name, Price }
import ./leftovers { Watch }
import ./samples { carrier, client }

// What the previous client has registered some words as, and what Globex has in their place.
pub table Role | counterpart: Str {
  name         | "Globex"
  alias        | "Globex"
  contact      | "Jo Roe"
  address      | "Oak Way"
  detail       | "Tide"
  former       | "Tide"
}

fn Role.profile(self, registered: Name) -> Profile {
  (acme, listed) = (client(1, "Acme"), Detail { label: "note", text: registered })
  match self {
    :name => Profile(client(1, registered))
    :alias => Profile(client(1, "Acme", aliases: [registered]))
    :contact => Profile(client(1, "Acme", contact: registered))
    :address => Profile(client(1, "Acme", address: registered))
    :detail => Profile(acme, [listed])
    :former => Profile(acme, [], [listed])
  }
}

// `is_flagged` is about the previous client's names and details, and not about blanks.
pub data Outcome { text: Text, is_flagged: Bool }

pub fn swapped(text: Str) -> Outcome { Outcome { text, is_flagged: false } }

pub fn flagged(text: Str) -> Outcome { Outcome { text, is_flagged: true } }

pub fn Role.clone(self, registered: Name, text: Str, price: Price? = none) -> Outcome {
  clone_from(@profile(registered), text, price)
}

// Clones a section for Globex, and reviews the clone.
pub fn clone_from(from: Profile, text: Str, price: Price? = none) -> Outcome {
  globex = client(2, "Globex", contact: "Jo Roe", address: "Oak Way")
  to = Profile(globex, [Detail { label: "note", text: "Tide" }])
  section = Part { kind: :section(false, price, false), heading: "Offer", text }
  carried = carrier(from, to).carry(section)?.text else panic("a section is carried")

  directory = samples.directory([from.client.value, globex])
  flags = directory.flags(globex.id, carried, [])
    + Watch([from], to, samples.staff_named([])).flags(directory.client_names, carried, [])
  Outcome { text: carried, is_flagged: flags.any(flag => flag.client_id is not none) }
}
