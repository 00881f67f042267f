// The firm's people. Each has a biography for proposals, and may have a token to sign in with.
import json { Json }
import sql { Row }
import server/db { Tx }
import server/http { Created }
import server/row
import server/row_ids { Id }
import server/verbs { Verbs }
import ./access { Partner, People, Role }
import ./fields { Body, Name }

pub fn add_routes(edit router: http.Router<Text>) { router.change("POST /staff", add_person) }

pub data Person is Json, Row {
  id: Id<People>,
  name: Name,
  role: Role,
  biography: Body,
  has_left: Bool,
}

data NewPerson is Json { name: Name, role: Role, biography: Body = "" }

fn add_person(partner: Partner, edit tx: Tx, new: NewPerson) -> Created<Person> {
  Created(row.required(tx.execute_one<Person>("""
    insert into {access.people_to_manage(partner)} (name, role, biography)
    values ({new.name}, {new.role}, {new.biography}) returning *
    """)))
}
