// The firm's people. Each has a biography for proposals, and may have a token to sign in with.
import error
import json { Json }
import sql { Row, Rows }
import server/auth
import server/db { Page, Tx }
import server/http { Created }
import server/row
import server/row_ids { Id }
import server/verbs { Verbs }
import ./access { Colleague, Login, Partner, People, Role }
import ./fields { Body, Name, Paging }
import ./register { Register }

pub fn add_routes(edit router: http.Router<Login>) {
  router.read("GET /staff", list_people)
  router.change("POST /staff", add_person)
  router.change("PATCH /staff/:id", change_person)

  // A token is never stored, so a retry can't be sent the same one. It gets a new one.
  router.change("POST /staff/:id/token", replace_token, key: :ignored)
}

pub data Person is Json, Row {
  id: Id<People>,
  name: Name,
  role: Role,
  biography: Body,
  has_left: Bool,
}

data Named is Row { id: Id<People>, name: Text }

fn load_named(edit tx: Tx, people: Rows<People>) -> List<Named> {
  tx.all<Named>("select id, name from {people} order by id")
}

fn register_of(people: [Named]) -> Register<Id<People>> {
  var names = register.empty<Id<People>>()
  for person in people { names.add(person.name, person.id) }
  names
}

// Returns the name of everyone who's on the staff or has left it.
pub fn load_names(colleague: Colleague, edit tx: Tx) -> Register<Id<People>> {
  register_of(load_named(edit tx, access.people(colleague)))
}

pub data Leavers { ids: Set<Id<People>>, names: Register<Id<People>> }

pub fn load_leavers(colleague: Colleague, edit tx: Tx) -> Leavers {
  gone = load_named(edit tx, access.people(colleague).where("has_left"))
  Leavers { ids: Set.of(gone.map(person => person.id)), names: register_of(gone) }
}

fn list_people(colleague: Colleague, paging: Paging) -> Page<Person> {
  db.page<Person>(access.people(colleague), "id", paging.page())
}

data NewPerson is Json { name: Name, role: Role, biography: Body = "" }

fn add_person(partner: Partner, edit tx: Tx, new: NewPerson) -> Created<Person> {
  Created(row.required(tx.execute_one<Person>("""
    insert into {access.people_to_manage(partner)} (name, role, biography)
    values ({new.name}, {new.role}, {new.biography}) returning *
    """)))
}

data PersonDetails is Json { name: Name, role: Role, biography: Body, has_left: Bool }

// Someone who leaves loses their token, and needs a new one if they come back. A partner who leaves
// or is demoted may have kept the tokens that they made for others, so those end too.
fn change_person(
  partner: Partner,
  edit tx: Tx,
  id: Id<People>,
  patch: http.Patch<PersonDetails>,
) -> Person {
  people = access.people_to_manage(partner)
  Person { name, role, biography, has_left, .. } = error.found(tx.find<Person>(people, id))
  new = patch.applied_to(PersonDetails { name, role, biography, has_left })
  if new.has_left or new.role != :partner {
    tx.execute(
      "update {people} set token_hash = null, token_maker_id = null where token_maker_id = {id}"
    )
  }

  row.required(tx.execute_one<Person>("""
    update {people}
    set name = {new.name}, role = {new.role}, biography = {new.biography}, has_left = {new.has_left},
      token_hash = case when {new.has_left} then null else token_hash end
    where id = {id} returning *
    """))
}

// The person's last token stops working.
fn replace_token(colleague: Colleague, edit tx: Tx, id: Id<People>) -> http.Response {
  token = auth.new_token()
  access.set_token(colleague, edit tx, id, token.hash)
  http.json_with_token(201, "token", token)
}
