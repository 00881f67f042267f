import keys
import server/scenarios
import ./firm { hire, new_client, new_proposal }
import ./main { with_server }

with scenarios
with Keys, KeyChecks = firm.test_keys()

test "everyone reads a draft, and only its author and the partners change it" {
  with_server(() => {
    (ann, bo, pat) =
      (hire("Ann Lee").calls, hire("Bo Chan").calls, hire("Pat Roy", "partner").calls)
    path = new_proposal(ann, new_client("Acme"), "A plan")
    expect bo.get(path).text_at("status") == "draft"
    expect bo.patch(path, `{"title": "Mine"}`).status() == 403
    expect bo.delete(path).status() == 403

    expect ann.patch(path, `{"title": "A better plan"}`).int_at("revision") == 2
    expect pat.patch(path, `{"title": "The best plan"}`).int_at("revision") == 3
    expect ann.delete(path).status() == 204
    expect ann.get(path).status() == 404
  })
}

test "proposals are listed by client and by status" {
  with_server(() => {
    (ann, acme) = (hire("Ann Lee").calls, new_client("Acme"))
    _ = new_proposal(ann, new_client("Globex"), "One")
    _ = new_proposal(ann, acme, "Two")
    expect ann.post("/proposals", `{"client_id": 99, "title": "Three"}`).status() == 404

    expect ann.get("/proposals?status=draft").int_at("items.size") == 2
    expect ann.get("/proposals?status=released").int_at("items.size") == 0
    expect ann.get("/proposals?client_id={acme}").text_at("items.0.title") == "Two"
  })
}
