import json
import keys
import tasks
import server/db
import server/scenarios
import server/test_db
import ./firm { admin, hire, new_client, pairs, set_details, three_clients }
import ./main { with_server }

with scenarios
with Keys, KeyChecks = firm.test_keys()

test "anyone registers a client, and only a partner says what it allows" {
  with_server(() => {
    ann = hire("Ann Lee").calls
    added = ann.post("/clients", `{"name": "Acme", "contact": "Jo Bloggs"}`)
    expect added.text_at("reuse") == "none"
    expect ann.post("/clients", `{"name": "Globex", "reuse": "named"}`).status() == 400

    path = "/clients/{added.int_at("id")}"
    expect ann.patch(path, `{"reuse": "named"}`).status() == 403
    expect admin().patch(path, `{"reuse": "named"}`).status() == 200
    expect ann.get(path).text_at("reuse") == "named"
    expect ann.get("/clients").text_at("items.0.contact") == "Jo Bloggs"
  })
}

test "a name belongs to one client, however it's written" {
  with_server(() => {
    id = new_client("Acme Corp", aliases: ["ACME", "Acme"])
    expect admin().post("/clients", `{"name": "acme-corp"}`).status() == 409
    expect admin().post("/clients", `{"name": "Apex", "aliases": ["Acmé"]}`).status() == 409
    expect admin().post("/clients", `{"name": "Apex", "aliases": ["?"]}`).status() == 400
    expect admin().get("/clients").int_at("items.size") == 1

    expect admin().patch("/clients/{id}", `{"aliases": []}`).status() == 200
    expect admin().post("/clients", `{"name": "Acme"}`).status() == 201
  })
}

test "when two people register a name at once, only one gets it" {
  with_server(() => {
    statuses = tasks.map_index(2, _ => admin().post("/clients", `{"name": "Acme"}`).status())
    expect statuses.sorted() == [201, 409]
  })
}

test "a renamed client keeps its former name as an alias" {
  with_server(() => {
    renamed = admin().patch("/clients/{new_client("Acme")}", `{"name": "Apex"}`)
    expect renamed.json_at("aliases") == `["Acme"]`
  })
}

test "a client can withdraw its permission even if its stored name is read as another's" {
  with_server(() => {
    (id, _) = (new_client("PG", "named"), new_client("P&G"))
    with db.Pool = db.new_pool(), db.Db = test_db.of_scene() {
      expect db.execute("update client set name = 'P＆G' where id = {id}") == 1
    }

    expect admin().patch("/clients/{id}", `{"reuse": "none"}`).text_at("reuse") == "none"
  })
}

// ## Details

fn listed(client: Int, list: Str) -> List<Detail> {
  json.decode<List<Detail>>(admin().get("/clients/{client}").json_at(list))
}

fn numbered(count: Int) -> List<Detail> {
  List.filled_by(count, at => Detail { label: "note", text: "Note {at}" })
}

test "the pairs that a PATCH takes away become former details, in order" {
  with_server(() => {
    (northwind, _, _) = three_clients()
    expect listed(northwind, "details") == pairs(firm.northwind_details)

    change = json.object().put("contact", "Lee Park").put("details", pairs(["sponsor: Mo Khan"]))
    reply = admin().patch("/clients/{northwind}", change.finish())
    expect listed(northwind, "details") == pairs(["sponsor: Mo Khan"])
    expect listed(northwind, "former_details")
      == pairs(["contact: Priya Raman"]) + pairs(firm.northwind_details)
    expect admin().get("/clients").json_at("items.0") == reply.body
  })
}

test "a pair joins the former details once, and only when it's gone, after a PATCH has replaced them" {
  with_server(() => {
    id = admin().post("/clients", `{"name": "Acme", "address": "1 Elm St"}`).int_at("id")
    for _ in 0..2 {
      set_details(id, ["sponsor: Jo", "sponsor: Jo", "chair: Jo"])
      set_details(id, ["chair: Jo"])
    }

    moved = json.object()
      .put("details", pairs(["address: 1 Elm St", "chair: Jo"]))
      .put("address", "2 Oak St")
    expect admin().patch("/clients/{id}", moved.finish()).status() == 200
    expect listed(id, "former_details") == pairs(["sponsor: Jo"])

    both = `{"address": null, "details": [], "former_details": [{"label": "chair", "text": "Jo"}]}`
    expect admin().patch("/clients/{id}", both).status() == 200
    expect listed(id, "former_details")
      == pairs(["chair: Jo", "address: 2 Oak St", "address: 1 Elm St"])
  })
}

test "a label or a text that breaks a limit is refused, in either list" {
  with_server(() => {
    id = new_client("Acme")
    labels: List<Text> = ["Sponsor", "phone 2", "", " a", "a ", "a  b", "é", "a".repeat(41)]
    texts: List<Text> = ["--", "", "é".repeat(201)]
    for (label, text) in labels.map(each => (each, "Jo")) + texts.map(each => ("note", each)) {
      pair = json.object().put("label", label).put("text", text).finish()
      expect admin().post("/clients", "\{\"name\": \"Apex\", \"details\": [{pair}]}").status()
        == 400
      for list in ["details", "former_details"] {
        expect admin().patch("/clients/{id}", "\{\"{list}\": [{pair}]}").status() == 400
      }
    }

    set_details(id, ["{"a".repeat(38)} b: {"é".repeat(200)}"])
  })
}

test "a client has 50 details on top of its contact and address" {
  with_server(() => {
    for (count, status) in [(51, 400), (50, 201)] {
      body = json.object().put("name", "Acme").put("contact", "Jo").put("address", "1 Elm St")
      expect admin().post("/clients", body.put("details", numbered(count)).finish()).status()
        == status
    }

    id = new_client("Apex")
    expect admin()
        .patch("/clients/{id}", json.object().put("details", numbered(51)).finish())
        .status()
      == 400
  })
}

test "with 200 former details, only a change that adds to them is refused" {
  with_server(() => {
    path = "/clients/{three_clients().0}"
    for (count, status) in [(201, 400), (200, 200)] {
      expect admin()
          .patch(path, json.object().put("former_details", numbered(count)).finish())
          .status()
        == status
    }

    before = admin().get(path).body
    expect admin().patch(path, `{"contact": "Lee Park"}`).status() == 400
    expect admin().get(path).body == before
    expect admin().patch(path, `{"reuse": "named"}`).status() == 200
  })
}

test "a contact with no letter can be replaced, and stops no later change" {
  with_server(() => {
    id = admin().post("/clients", `{"name": "Acme", "contact": "--"}`).int_at("id")
    expect admin().patch("/clients/{id}", `{"contact": "Jo"}`).status() == 200
    expect listed(id, "former_details") == pairs(["contact: --"])
    firm.set_reuse(id, "none")
  })
}

test "when two partners replace a client's details at once, neither's are forgotten" {
  with_server(() => {
    id = new_client("Acme")
    _ = tasks.map_index(2, at => set_details(id, ["sponsor: Number {at}"]))
    kept = listed(id, "details") + listed(id, "former_details")
    expect kept.map(detail => detail.text).sorted() == ["Number 0", "Number 1"]
  })
}

test "a client that was stored before there were details has none" {
  main.with_old_rows(
    ["insert into client (name, aliases, contact) values ('Acme', array[]::text[], 'Jo')"],
    () => {
      expect listed(1, "details").is_empty() and listed(1, "former_details").is_empty()
    },
  )
}
