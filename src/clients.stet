// The register of clients: the names that each goes by, and what reuse it allows.
import error
import json { Json }
import sql { Row }
import server/db { Page, Tx }
import server/http { Created }
import server/row
import server/row_ids { Id }
import server/verbs { Verbs }
import ./access { Clients, Colleague, Login, Partner }
import ./fields { Name, Paging }
import ./words

pub fn add_routes(edit router: http.Router<Login>) {
  router.read("GET /clients", list_clients)
  router.read("GET /clients/:id", show_client)
  router.change("POST /clients", add_client)
  router.change("PATCH /clients/:id", change_client)
}

pub type Reuse = named | anonymous | no_reuse
pub Reuse is Json { no_reuse as "none" }
pub Reuse is Row { no_reuse as "none" }

pub data Client is Json, Row {
  id: Id<Clients>,
  name: Name,
  aliases: List<Name>,
  contact: Name?,
  address: Name?,
  reuse: Reuse,
  is_confirmed: Bool,  // Until it is, its names hide no other client's in a review.
}

pub fn Client.names(self) -> List<Name> { [@name] + @aliases }

pub fn Client.details(self) -> List<Name> { [@contact, @address].filter_map(detail => detail) }

pub fn load_all(colleague: Colleague, edit tx: Tx) -> List<Client> {
  tx.all<Client>("select * from {access.clients(colleague)} order by id")
}

fn list_clients(colleague: Colleague, paging: Paging) -> Page<Client> {
  db.page<Client>(access.clients(colleague), "id", paging.page())
}

fn show_client(colleague: Colleague, id: Id<Clients>) -> Client {
  error.found(db.find<Client>(access.clients(colleague), id))
}

// A serializable release could still commit after a withdrawal had been answered, on what it read
// before. So a release holds one row that every change to a client has to write.
pub fn hold_register(colleague: Colleague, edit tx: Tx) {
  _ = row.required(
    tx.execute_one<Int>("select changes from {access.register_lock(colleague)} for share")
  )
}

fn begin_change(colleague: Colleague, edit tx: Tx) {
  tx.must_change("update {access.register_lock(colleague)} set changes = changes + 1 where true")
}

const max_aliases = 50

data NewClient is Json { name: Name, aliases: List<Name> = [], contact: Name?, address: Name? }

// A new client allows no reuse until a partner says otherwise.
fn add_client(colleague: Colleague, edit tx: Tx, new: NewClient) -> Created<Client> {
  begin_change(colleague, edit tx)
  client = row.required(tx.execute_one<Client>("""
    insert into {access.new_clients(colleague)} (name, aliases, contact, address, is_confirmed)
    values (
      {new.name}, {new.aliases}::text[], {new.contact}, {new.address}, {colleague.is_partner()})
    returning *
    """))
  register_names(colleague, edit tx, client)
  Created(client)
}

data ClientDetails is Json {
  name: Name,
  aliases: List<Name>,
  contact: Name?,
  address: Name?,
  reuse: Reuse,
  is_confirmed: Bool,
}

fn change_client(
  partner: Partner,
  edit tx: Tx,
  id: Id<Clients>,
  patch: http.Patch<ClientDetails>,
) -> Client {
  colleague = partner.colleague
  begin_change(colleague, edit tx)
  clients = access.clients_to_manage(partner)
  before = error.found(tx.find<Client>(clients, id))
  ClientDetails { name, aliases, contact, address, reuse, is_confirmed } = patch.applied_to(
    ClientDetails {
      name: before.name,
      aliases: before.aliases,
      contact: before.contact,
      address: before.address,
      reuse: before.reuse,
      is_confirmed: before.is_confirmed,
    }
  )

  // Old proposals still have the former name in them, so it stays registered.
  var after = Client { id, name, aliases, contact, address, reuse, is_confirmed }
  if name != before.name { after.aliases.push_unique(before.name) }

  tx.save(clients, before, after)

  // Two names that were registered apart may be read as one today, which mustn't stop a withdrawal.
  if after.names() != before.names() { register_names(colleague, edit tx, after) }
  after
}

// A name belongs to one client, or a mention of it couldn't be told from a mention of the other.
fn register_names(colleague: Colleague, edit tx: Tx, client: Client) {
  error.check(client.aliases.size <= max_aliases, "A client has at most {max_aliases} aliases.")
  keys = Set.of(client.names().map(name => words.keys(name).join("")))
  error.check(not keys.has(""), "A name or an alias needs a letter or a digit.")

  taken = access.taken_names(colleague)
  tx.execute("delete from {taken} where client_id = {client.id}")
  added = tx.execute_all<Text>("""
    insert into {taken} (key, client_id) select unnest({keys}::text[]), {client.id}
    on conflict (key) do nothing returning key
    """)
  if added.size < keys.size {
    fail error.conflict("Another client has that name or alias.", code: "name_taken")
  }
}
