// The register of clients: the names that each goes by, its details, and what reuse it allows.
import error
import format
import json { Json }
import sql { Row }
import server/db { Page, Tx }
import server/http { Created }
import server/row
import server/row_ids { Id }
import server/verbs { Verbs }
import ./access { Clients, Colleague, Login, Partner }
import ./details { Detail }
import ./fields { Name, Paging }
import ./words

pub fn add_routes(edit router: http.Router<Login>) {
  router.read("GET /clients", list_clients)
  router.read("GET /clients/:id", show_client)
  router.change("POST /clients", add_client)
  router.change("PATCH /clients/:id", change_client)
}

pub type Reuse = named | anonymous | no_reuse
pub Reuse is Json { no_reuse as "none" }
pub Reuse is Row { no_reuse as "none" }

pub data Client is Json, Row {
  id: Id<Clients>,
  name: Name,
  aliases: List<Name>,
  contact: Name?,
  address: Name?,
  reuse: Reuse,
  is_confirmed: Bool,  // Until it is, its names hide no other client's in a review.
}

pub fn Client.names(self) -> List<Name> { [@name] + @aliases }

// The contact and the address count as the first details.
pub fn Client.first_details(self) -> List<Detail> {
  claim result == @first()

  var first = List<Detail>()
  if @contact is some(text) { first.push(Detail { label: "contact", text }) }
  if @address is some(text) { first.push(Detail { label: "address", text }) }
  first
}

// A client with its two lists of details.
pub data Profile is Json, Row {
  client: format.Flat<Client>,
  details: json.AsText<List<Detail>>,
  former_details: json.AsText<List<Detail>>,
}

pub Profile is row_ids.Searchable {
  skip details
  skip former_details
}

pub fn Profile.new(take client: Client, current: [Detail] = [], former: [Detail] = []) -> Profile {
  Profile {
    client: format.Flat(client),
    details: json.AsText(copy current),
    former_details: json.AsText(copy former),
  }
}

pub fn Profile.current_details(self) -> List<Detail> {
  @client.value.first_details() + @details.value
}

pub fn Profile.all_details(self) -> List<Detail> { @current_details() + @former_details.value }

// This leaves the lists of details unread, so that they can't slow the list of affected drafts.
pub fn load_all(colleague: Colleague, edit tx: Tx) -> List<Client> {
  tx.all<Client>("""
    select id, name, aliases, contact, address, reuse, is_confirmed
    from {access.clients(colleague)} order by id
    """)
}

pub fn load_profile(colleague: Colleague, edit tx: Tx, id: Id<Clients>) -> Profile {
  error.found(tx.find<Profile>(access.clients(colleague), id))
}

pub fn load_profiles(colleague: Colleague, edit tx: Tx, ids: [Id<Clients>]) -> List<Profile> {
  tx.all<Profile>("select * from {access.clients(colleague)} where id = any({ids}) order by id")
}

fn list_clients(colleague: Colleague, paging: Paging) -> Page<Profile> {
  db.page<Profile>(access.clients(colleague), "id", paging.page())
}

fn show_client(colleague: Colleague, id: Id<Clients>) -> Profile {
  error.found(db.find<Profile>(access.clients(colleague), id))
}

// A serializable release could still commit after a withdrawal had been answered, on what it read
// before. So a release holds one row that every change to a client has to write.
pub fn hold_register(colleague: Colleague, edit tx: Tx) {
  _ = row.required(
    tx.execute_one<Int>("select changes from {access.register_lock(colleague)} for share")
  )
}

fn begin_change(colleague: Colleague, edit tx: Tx) {
  tx.must_change("update {access.register_lock(colleague)} set changes = changes + 1 where true")
}

const max_aliases = 50
const max_details = 50
const max_former_details = 200

data NewClient is Json {
  name: Name,
  aliases: List<Name> = [],
  contact: Name?,
  address: Name?,
  details: List<Detail> = [],
}

// A new client allows no reuse until a partner says otherwise.
fn add_client(colleague: Colleague, edit tx: Tx, new: NewClient) -> Created<Profile> {
  begin_change(colleague, edit tx)
  added = row.required(tx.execute_one<Profile>("""
    insert into {access.new_clients(colleague)} (name, aliases, contact, address, details, is_confirmed)
    values (
      {new.name}, {new.aliases}::text[], {new.contact}, {new.address}, {json.AsText(new.details)},
      {colleague.is_partner()})
    returning *
    """))
  check_details(added, new.details)
  register_names(colleague, edit tx, added.client.value)
  Created(added)
}

data Editable is Json {
  name: Name,
  aliases: List<Name>,
  contact: Name?,
  address: Name?,
  details: List<Detail>,
  former_details: List<Detail>,
  reuse: Reuse,
  is_confirmed: Bool,
}

fn change_client(
  partner: Partner,
  edit tx: Tx,
  id: Id<Clients>,
  patch: http.Patch<Editable>,
) -> Profile {
  colleague = partner.colleague
  begin_change(colleague, edit tx)
  clients = access.clients_to_manage(partner)
  stored = error.found(tx.find<Profile>(clients, id))
  before = stored.client.value
  new = patch.applied_to(Editable {
    name: before.name,
    aliases: before.aliases,
    contact: before.contact,
    address: before.address,
    details: stored.details.value,
    former_details: stored.former_details.value,
    reuse: before.reuse,
    is_confirmed: before.is_confirmed,
  })

  // Old proposals still have the former name and details in them, so those stay registered.
  Editable { name, aliases, contact, address, reuse, is_confirmed, .. } = new
  var after = Client { id, name, aliases, contact, address, reuse, is_confirmed }
  if name != before.name { after.aliases.push_unique(before.name) }
  current = after.first_details() + new.details
  former = details.retired(new.former_details, stored.current_details(), current)
  changed = Profile(after, new.details, former)

  // A former contact may have no letter, which mustn't stop a later change.
  brought = new.former_details.filter(detail => not stored.former_details.value.has(detail))
  check_details(changed, new.details + brought)
  tx.save(clients, stored, changed)

  // Two names that were registered apart may be read as one today, which mustn't stop a withdrawal.
  if after.names() != before.names() { register_names(colleague, edit tx, after) }
  changed
}

fn check_details(profile: Profile, given: [Detail]) {
  error.check(
    profile.details.value.size <= max_details,
    "A client has at most {max_details} details.",
  )
  error.check(
    profile.former_details.value.size <= max_former_details,
    "A client has at most {max_former_details} former details.",
  )
  error.check(
    given.all(detail => words.keys(detail.text).any(key => not key.is_empty())),
    "A detail needs a letter or a digit.",
  )
}

// A name belongs to one client, or a mention of it couldn't be told from a mention of the other.
fn register_names(colleague: Colleague, edit tx: Tx, client: Client) {
  error.check(client.aliases.size <= max_aliases, "A client has at most {max_aliases} aliases.")
  keys = Set.of(client.names().map(name => words.keys(name).join("")))
  error.check(not keys.has(""), "A name or an alias needs a letter or a digit.")

  taken = access.taken_names(colleague)
  tx.execute("delete from {taken} where client_id = {client.id}")
  added = tx.execute_all<Text>("""
    insert into {taken} (key, client_id) select unnest({keys}::text[]), {client.id}
    on conflict (key) do nothing returning key
    """)
  if added.size < keys.size {
    fail error.conflict("Another client has that name or alias.", code: "name_taken")
  }
}

// ## The rules, for the claims

pub spec fn Client.first(self) -> [Detail] {
  labelled("contact", @contact) + labelled("address", @address)
}

spec fn labelled(label: details.Label, detail: Name?) -> [Detail] {
  if detail is some(text) { [Detail { label, text }] } else { [] }
}

pub spec fn Profile.current(self) -> [Detail] { @client.value.first() + @details.value }

pub spec fn Profile.ever(self) -> [Detail] { @current() + @former_details.value }
