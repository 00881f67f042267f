import keys
import server/scenarios
import ./firm { hire, new_client, new_proposal }
import ./main { with_server }

with scenarios
with Keys, KeyChecks = firm.test_keys()

test "comments are private to the author and the partners" {
  with_server(() => {
    (ann, bo, pat) =
      (hire("Ann Lee").calls, hire("Bo Chan").calls, hire("Pat Roy", "partner").calls)
    path = new_proposal(ann, new_client("Acme"))
    expect pat.post("{path}/comments", `{"text": "They'd pay more."}`).status() == 201
    expect ann.get("{path}/comments").text_at("items.0.text") == "They'd pay more."

    expect bo.get("{path}/comments").status() == 403
    expect bo.post("{path}/comments", `{"text": "Hello"}`).status() == 403
    expect not ann.get(path).contains("pay more") and ann.get(path).int_at("revision") == 1
  })
}
