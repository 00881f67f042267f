import keys
import tasks
import server/db
import server/scenarios
import server/test_db
import ./firm { new_client, admin, hire }
import ./main { with_server }

with scenarios
with Keys, KeyChecks = firm.test_keys()

test "anyone registers a client, and only a partner says what it allows" {
  with_server(() => {
    ann = hire("Ann Lee").calls
    added = ann.post("/clients", `{"name": "Acme", "contact": "Jo Bloggs"}`)
    expect added.text_at("reuse") == "none"
    expect ann.post("/clients", `{"name": "Globex", "reuse": "named"}`).status() == 400

    path = "/clients/{added.int_at("id")}"
    expect ann.patch(path, `{"reuse": "named"}`).status() == 403
    expect admin().patch(path, `{"reuse": "named"}`).status() == 200
    expect ann.get(path).text_at("reuse") == "named"
    expect ann.get("/clients").text_at("items.0.contact") == "Jo Bloggs"
  })
}

test "a name belongs to one client, however it's written" {
  with_server(() => {
    id = new_client("Acme Corp", aliases: ["ACME", "Acme"])
    expect admin().post("/clients", `{"name": "acme-corp"}`).status() == 409
    expect admin().post("/clients", `{"name": "Apex", "aliases": ["Acmé"]}`).status() == 409
    expect admin().post("/clients", `{"name": "Apex", "aliases": ["?"]}`).status() == 400
    expect admin().get("/clients").int_at("items.size") == 1

    expect admin().patch("/clients/{id}", `{"aliases": []}`).status() == 200
    expect admin().post("/clients", `{"name": "Acme"}`).status() == 201
  })
}

test "when two people register a name at once, only one gets it" {
  with_server(() => {
    statuses = tasks.map_index(2, _ => admin().post("/clients", `{"name": "Acme"}`).status())
    expect statuses.sorted() == [201, 409]
  })
}

test "a renamed client keeps its former name as an alias" {
  with_server(() => {
    renamed = admin().patch("/clients/{new_client("Acme")}", `{"name": "Apex"}`)
    expect renamed.json_at("aliases") == `["Acme"]`
  })
}

test "a client can withdraw its permission even if its stored name is read as another's" {
  with_server(() => {
    (id, _) = (new_client("PG", "named"), new_client("P&G"))
    with db.Pool = db.new_pool(), db.Db = test_db.of_scene() {
      expect db.execute("update client set name = 'P＆G' where id = {id}") == 1
    }

    expect admin().patch("/clients/{id}", `{"reuse": "none"}`).text_at("reuse") == "none"
  })
}
