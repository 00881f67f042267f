import keys
import tasks
import server/scenarios { anonymous }
import ./firm { admin, dismiss, hire }
import ./main { with_server }

with scenarios
with Keys, keys.KeyChecks = firm.test_keys()

test "the admin adds staff, and a stranger can't" {
  with_server(() => {
    ann = `{"name": "Ann Lee", "role": "consultant"}`
    expect anonymous().post("/staff", ann).status() == 401
    expect admin().post("/staff", ann).text_at("name") == "Ann Lee"
    expect admin().post("/staff", `{"name": "", "role": "consultant"}`).status() == 400
  })
}

test "only partners manage staff, and a new token ends the last one" {
  with_server(() => {
    (ann, pat) = (hire("Ann Lee"), hire("Pat Roy", "partner"))
    expect ann.calls.get("/staff").int_at("items.size") == 2
    expect ann.calls.patch("/staff/{ann.id}", `{"role": "partner"}`).status() == 403
    expect ann.calls.post("/staff/{pat.id}/token", "").status() == 403
    expect pat.calls.post("/staff/{ann.id}/token", "").status() == 201
    expect ann.calls.get("/staff").status() == 401

    expect pat.calls.patch("/staff/1", `{"has_left": true}`).status() == 404
    expect pat.calls.post("/staff/1/token", "").status() == 404
  })
}

test "a leaver can't have a reply repeated, and their token stays dead if they come back" {
  with_server(() => {
    ann = hire("Ann Lee")
    comments = "{firm.new_proposal(ann.calls, firm.new_client("Acme"))}/comments"
    keyed = ann.calls.with_header("idempotency-key", "k")
    expect keyed.post(comments, `{"text": "Bid low."}`).status() == 201

    dismiss(ann)
    expect keyed.post(comments, `{"text": "Bid low."}`).status() == 401
    expect admin().patch("/staff/{ann.id}", `{"has_left": false}`).status() == 200
    expect ann.calls.get(comments).status() == 401
  })
}

test "someone who has left can't sign in" {
  with_server(() => {
    ann = hire("Ann Lee")
    expect admin().patch("/staff/{ann.id}", `{"biography": "Audits."}`).status() == 200
    expect ann.calls.get("/staff").text_at("items.0.biography") == "Audits."

    dismiss(ann)
    expect ann.calls.get("/staff").status() == 401
    expect admin().post("/staff/{ann.id}/token", "").status() == 409
  })
}

test "a partner can't undo their dismissal with a request that was already on its way" {
  with_server(() => {
    pat = hire("Pat Roy", "partner")
    (late, _) = tasks.all(
      () => pat.calls.with_slow_body(500ms).patch("/staff/{pat.id}", `{"has_left": false}`),
      () => {
        scenarios.wait(200ms)
        dismiss(pat)
      },
    )

    expect late.status() == 401
    expect admin().get("/staff").json_at("items.0.has_left") == "true"
  })
}
