// Builds the values that a test needs if it calls the rules directly, with no server. firm.tests
// has the steps for those that run one.
import server/row_ids { Id }
import ./access { Clients, People }
import ./carry { Carrier }
import ./clients { Client, Profile, Reuse }
import ./fields { Name }
import ./register { Register }
import ./review { Directory }
import ./swap

pub fn client(
  id: Int,
  name: Name,
  reuse: Reuse = :no_reuse,
  contact: Name? = none,
  address: Name? = none,
  aliases: List<Name> = [],
) -> Client {
  Client { id: Id<Clients>(id), name, aliases, contact, address, reuse, is_confirmed: true }
}

pub fn staff_named(names: [Str]) -> Register<Id<People>> {
  var staff = register.empty<Id<People>>()
  for name in names { staff.add(name, Id<People>(2)) }
  staff
}

// Returns what clones from one client for another, with an empty library.
pub fn carrier(from: Profile, to: Profile, others: [Client] = [], staff: [Str] = []) -> Carrier {
  (previous, new) = (from.client.value, to.client.value)
  Carrier {
    reader: new.id,
    swap: swap.between(from, to, [previous, new] + others, staff_named(staff)),
    people: Map(),
    studies: Map(),
  }
}

// Does the same for two clients that have no lists of details.
pub fn plain_carrier(previous: Client, new: Client, others: [Client] = []) -> Carrier {
  carrier(Profile(previous), Profile(new), others)
}

pub fn directory(all: [Client], leavers: [Str] = []) -> Directory {
  Directory {
    client_names: review.register_of(all),
    studies: Map(),
    leaver_names: staff_named(leavers),
    leavers: Set(),
  }
}
