// Builds the values that a test needs if it calls the rules directly, with no server. firm.tests
// has the steps for those that run one.
import server/row_ids { Id }
import ./access { Clients, People }
import ./carry { Carrier }
import ./clients { Client, Profile, Reuse }
import ./directory { Directory, register_of }
import ./fields { Name }
import ./firm { pairs }
import ./register
import ./staff { Leavers }

pub fn client(
  id: Int,
  name: Name,
  reuse: Reuse = :no_reuse,
  contact: Name? = none,
  address: Name? = none,
  aliases: List<Name> = [],
) -> Client {
  Client { id: Id<Clients>(id), name, aliases, contact, address, reuse, is_confirmed: true }
}

pub fn staff_named(names: [Str]) -> register.Register<Id<People>> {
  var staff = register.empty<Id<People>>()
  for name in names { staff.add(name, Id<People>(2)) }
  staff
}

// Returns what clones from one client for another, with an empty library.
pub fn carrier(from: Profile, to: Profile, others: [Client] = [], staff: [Str] = []) -> Carrier {
  (previous, new) = (from.client.value, to.client.value)
  (shelter, swap) = carry.between(from, to, [previous, new] + others, staff_named(staff))
  Carrier { reader: new.id, shelter, swap, people: Map(), studies: Map() }
}

// Does the same for two clients that have no lists of details.
pub fn plain_carrier(previous: Client, new: Client, others: [Client] = []) -> Carrier {
  carrier(Profile(previous), Profile(new), others)
}

pub fn directory_of(all: [Client], leavers: [Str] = []) -> Directory {
  Directory {
    client_names: register_of(all),
    studies: Map(),
    leavers: Leavers { ids: Set(), names: staff_named(leavers) },
  }
}

// Clones for Globex 500, or for Acme itself, among clients whose names could be taken for prices.
pub fn acme_to(is_same_client: Bool) -> Carrier {
  acme = client(1, "Acme", :no_reuse, "Jo at Desk 101", "140 Mill Road, Leeds", ["Acme 2000"])
  globex = client(2, "Globex 500", :no_reuse, "Sam Pound", "900 Elm Street")
  others = [
    client(3, "Studio 360", :named),
    client(4, "Dollar Depot", :named),
    client(5, "3M", :no_reuse),
    client(6, "£ Stretcher", :named),
  ]

  if is_same_client {
    plain_carrier(acme, acme, [globex] + others)
  } else {
    plain_carrier(acme, globex, others)
  }
}

// Swaps a text for Globex, from an Acme Bank that has these details. Jo Roe and Al Acme are staff.
pub fn with_lists(text: Str, current: [Str], former: [Str] = []) -> Text {
  acme_bank = client(1, "Acme Bank", aliases: ["Acme", "J.P. Acme"])
  from = Profile(acme_bank, pairs(current), pairs(former))
  to = Profile(client(2, "Globex"), pairs(["a: A1", "b: B1", "a: A2", "address: 9 Elm St"]))
  carrier(from, to, [client(3, "Falcon Air")], staff: ["Jo Roe", "Al Acme"]).swap.apply(text)
}
