// What a client's names can hide before a partner has confirmed them.
import json
import keys
import server/scenarios { Reply, TestClient }
import ./firm { admin, approve, hire, new_client, new_proposal, write_section }
import ./main { with_server }

with scenarios
with Keys, KeyChecks = firm.test_keys()

fn register_client(caller: TestClient, name: Str, aliases: [Str] = []) -> Reply {
  caller.post("/clients", json.object().put("name", name).put("aliases", aliases).finish())
}

fn acme_bank() -> Int { new_client("Acme Bank", aliases: ["Acme"]) }

fn affected(client: Int) -> Reply { admin().get("/clients/{client}/affected-drafts") }

test "a consultant's alias doesn't get another client's name released" {
  with_server(() => {
    ann = hire("Ann Lee").calls
    earlier: Int? = if each(true, false) { acme_bank() } else { none }
    hooli = register_client(ann, "Hooli", [each("advised Acme", "advised Ac-me")])
    acme = earlier else acme_bank()
    path = new_proposal(ann, hooli.int_at("id"))
    _ = write_section(ann, path, "We advised Acme")

    expect firm.flags(ann, path) == ["client_name Acme"]
    expect affected(acme).int_at("items.0.flags.0.client_id") == acme
    expect approve(admin(), path).status() == 409
    expect hooli.status() == 201 and hooli.json_at("is_confirmed") == "false"
  })
}
