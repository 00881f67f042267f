// The firm's people. Each has a biography for proposals, and may have a token to sign in with.
import error
import json { Json }
import sql { Row }
import server/auth
import server/db { Page, Tx }
import server/http { Created }
import server/row
import server/row_ids { Id }
import server/verbs { Verbs }
import ./access { Colleague, Login, Partner, People, Role }
import ./fields { Body, Name, Paging }

pub fn add_routes(edit router: http.Router<Login>) {
  router.read("GET /staff", list_people)
  router.change("POST /staff", add_person)
  router.change("PATCH /staff/:id", change_person)

  // A token is never stored, so a retry can't be sent the same one. It gets a new one.
  router.change("POST /staff/:id/token", replace_token, key: :ignored)
}

pub data Person is Json, Row {
  id: Id<People>,
  name: Name,
  role: Role,
  biography: Body,
  has_left: Bool,
}

fn list_people(colleague: Colleague, paging: Paging) -> Page<Person> {
  db.page<Person>(access.people(colleague), "id", paging.page())
}

data NewPerson is Json { name: Name, role: Role, biography: Body = "" }

fn add_person(partner: Partner, edit tx: Tx, new: NewPerson) -> Created<Person> {
  Created(row.required(tx.execute_one<Person>("""
    insert into {access.people_to_manage(partner)} (name, role, biography)
    values ({new.name}, {new.role}, {new.biography}) returning *
    """)))
}

data PersonDetails is Json { name: Name, role: Role, biography: Body, has_left: Bool }

// Someone who leaves loses their token, and needs a new one if they come back.
fn change_person(
  partner: Partner,
  edit tx: Tx,
  id: Id<People>,
  patch: http.Patch<PersonDetails>,
) -> Person {
  people = access.people_to_manage(partner)
  Person { name, role, biography, has_left, .. } = error.found(tx.find<Person>(people, id))
  new = patch.applied_to(PersonDetails { name, role, biography, has_left })

  row.required(tx.execute_one<Person>("""
    update {people}
    set name = {new.name}, role = {new.role}, biography = {new.biography}, has_left = {new.has_left},
      token_hash = case when {new.has_left} then null else token_hash end
    where id = {id} returning *
    """))
}

// The person's last token stops working.
fn replace_token(partner: Partner, edit tx: Tx, id: Id<People>) -> http.Response {
  people = access.people_to_manage(partner)
  if error.found(tx.find<Person>(people, id)).has_left {
    fail error.conflict("That person has left the firm.", code: "has_left")
  }

  token = auth.new_token()
  tx.must_change("update {people} set token_hash = {token.hash} where id = {id}")
  http.json_with_token(201, "token", token)
}
