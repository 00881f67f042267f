import keys
import server/scenarios
import ./firm {
  admin, hire, include_biography, include_study, new_client, new_proposal, new_study, write_section,
}
import ./main { with_server }

with scenarios
with Keys, KeyChecks = firm.test_keys()

test "a section is written, edited and removed" {
  with_server(() => {
    ann = hire("Ann Lee").calls
    path = new_proposal(ann, new_client("Acme"))
    part = "{path}/parts/{write_section(ann, path, "First try")}"
    expect ann.patch(part, `{"price": -1}`).status() == 400
    expect ann.patch(part, `{"text": "Second try", "price": 1200.5}`).status() == 200

    shown = ann.get(path)
    expect shown.text_at("parts.0.text") == "Second try"
      and shown.json_at("parts.0.price") == "1200.50"
    expect ann.delete(part).status() == 204
    expect ann.get(path).int_at("parts.size") == 0
  })
}

test "a part can't be reached through another proposal" {
  with_server(() => {
    (ann, bo, acme) = (hire("Ann Lee").calls, hire("Bo Chan").calls, new_client("Acme"))
    (anns, bos) = (new_proposal(ann, acme), new_proposal(bo, acme))
    id = write_section(ann, anns, "Mine")
    expect bo.patch("{anns}/parts/{id}", `{"text": "No"}`).status() == 403
    expect bo.patch("{bos}/parts/{id}", `{"text": "No"}`).status() == 404
    expect bo.delete("{bos}/parts/{id}").status() == 404
  })
}

test "a biography is a copy, which can be tailored" {
  with_server(() => {
    ann = hire("Ann Lee", biography: "Audits banks.")
    path = new_proposal(ann.calls, new_client("Acme"))
    part = "{path}/parts/{include_biography(ann.calls, path, ann).int_at("id")}"
    expect admin().patch("/staff/{ann.id}", `{"biography": "Audits shops."}`).status() == 200
    expect ann.calls.get(path).text_at("parts.0.text") == "Audits banks."

    expect ann.calls.patch(part, `{"price": 5}`).status() == 400
    expect ann.calls.patch(part, `{"text": "Audits mills."}`).status() == 200
    expect admin().get("/staff").text_at("items.0.biography") == "Audits shops."
  })
}

test "a case study is added in the version that its client allows" {
  with_server(() => {
    (ann, acme) = (hire("Ann Lee").calls, new_client("Acme"))
    (study, only_named) =
      (new_study(acme, "Acme grew.", "A bank grew."), new_study(acme, "Acme won."))
    path = new_proposal(ann, new_client("Globex"))
    expect include_study(ann, path, study).status() == 409
    expect include_study(ann, new_proposal(ann, acme), study).text_at("text") == "Acme grew."

    firm.set_reuse(acme, "anonymous")
    expect include_study(ann, path, study).text_at("text") == "A bank grew."
    expect include_study(ann, path, only_named).status() == 409

    firm.set_reuse(acme, "named")
    expect include_study(ann, path, study).text_at("text") == "Acme grew."
  })
}

test "refreshing a part fetches what's allowed today" {
  with_server(() => {
    (ann, acme) = (hire("Ann Lee"), new_client("Acme", "named"))
    path = new_proposal(ann.calls, new_client("Globex"))
    study =
      include_study(ann.calls, path, new_study(acme, "Acme grew.", "A bank grew.")).int_at("id")
    biography = include_biography(ann.calls, path, ann).int_at("id")

    firm.set_reuse(acme, "anonymous")
    expect admin().patch("/staff/{ann.id}", `{"biography": "Audits."}`).status() == 200
    for id in [study, biography] {
      expect ann.calls.post("{path}/parts/{id}/refresh", "").status() == 200
    }

    shown = ann.calls.get(path)
    expect shown.text_at("parts.0.version") == "anonymous" and not shown.contains("Acme")
    expect shown.text_at("parts.1.text") == "Audits."
  })
}

test "parts can be put in any order" {
  with_server(() => {
    ann = hire("Ann Lee").calls
    path = new_proposal(ann, new_client("Acme"))
    (first, second) = (write_section(ann, path, "One"), write_section(ann, path, "Two"))
    expect ann.put("{path}/order", "\{\"part_ids\": [{first}, {first}]}").status() == 400
    expect ann.put("{path}/order", "\{\"part_ids\": [{second}, {first}]}").status() == 204
    _ = write_section(ann, path, "Three")

    shown = ann.get(path)
    expect [0, 1, 2].map(at => shown.text_at("parts.{at}.text")) == ["Two", "One", "Three"]
  })
}
