import keys
import server/scenarios
import ./firm { admin, hire, new_client, new_study }
import ./main { with_server }

with scenarios
with Keys, KeyChecks = firm.test_keys()

test "partners keep the case studies, and everyone reads them" {
  with_server(() => {
    ann = hire("Ann Lee").calls
    path = "/case-studies/{new_study(new_client("Acme"), "We helped Acme.", "We helped a bank.")}"
    expect ann.patch(path, `{"text": "Mine."}`).status() == 403
    expect admin().patch(path, `{"text": "Acme grew."}`).text_at("text") == "Acme grew."
    expect ann.get(path).text_at("anonymous_text") == "We helped a bank."
    expect ann.get("/case-studies").int_at("items.size") == 1
  })
}

test "a case study has a client, and all of an anonymous version or none of it" {
  with_server(() => {
    expect admin().post("/case-studies", `{"client_id": 9, "heading": "A", "text": "B"}`).status()
      == 404

    path = "/case-studies/{new_study(new_client("Acme"), "We helped Acme.", "We helped a bank.")}"
    expect admin().patch(path, `{"client_id": 2}`).status() == 400
    expect admin().patch(path, `{"anonymous_text": null}`).status() == 400
    expect admin().patch(path, `{"anonymous_heading": null, "anonymous_text": null}`).status()
      == 200
  })
}
