import keys
import tasks
import server/scenarios { TestClient, anonymous }
import ./firm { Employee, admin, dismiss, hire }
import ./main { with_server }

with scenarios
with Keys, keys.KeyChecks = firm.test_keys()

test "the admin adds staff, and a stranger can't" {
  with_server(() => {
    ann = `{"name": "Ann Lee", "role": "consultant"}`
    expect anonymous().post("/staff", ann).status() == 401
    expect admin().post("/staff", ann).text_at("name") == "Ann Lee"
    expect admin().post("/staff", `{"name": "", "role": "consultant"}`).status() == 400
  })
}

test "only partners manage staff, and a new token ends the last one" {
  with_server(() => {
    (ann, pat) = (hire("Ann Lee"), hire("Pat Roy", "partner"))
    expect ann.calls.get("/staff").int_at("items.size") == 2
    expect ann.calls.patch("/staff/{ann.id}", `{"role": "partner"}`).status() == 403
    expect ann.calls.post("/staff/{pat.id}/token", "").status() == 403
    expect pat.calls.post("/staff/{ann.id}/token", "").status() == 201
    expect ann.calls.get("/staff").status() == 401

    expect pat.calls.patch("/staff/1", `{"has_left": true}`).status() == 404
    expect pat.calls.post("/staff/1/token", "").status() == 404
  })
}

test "a leaver can't have a reply repeated, and their token stays dead if they come back" {
  with_server(() => {
    ann = hire("Ann Lee")
    comments = "{firm.new_proposal(ann.calls, firm.new_client("Acme"))}/comments"
    keyed = ann.calls.with_header("idempotency-key", "k")
    expect keyed.post(comments, `{"text": "Bid low."}`).status() == 201

    dismiss(ann)
    expect keyed.post(comments, `{"text": "Bid low."}`).status() == 401
    expect admin().patch("/staff/{ann.id}", `{"has_left": false}`).status() == 200
    expect ann.calls.get(comments).status() == 401
  })
}

test "someone who has left can't sign in" {
  with_server(() => {
    ann = hire("Ann Lee")
    expect admin().patch("/staff/{ann.id}", `{"biography": "Audits."}`).status() == 200
    expect ann.calls.get("/staff").text_at("items.0.biography") == "Audits."

    dismiss(ann)
    expect ann.calls.get("/staff").status() == 401
    expect admin().post("/staff/{ann.id}/token", "").status() == 409
  })
}

test "a partner can't undo their dismissal with a request that was already on its way" {
  with_server(() => {
    pat = hire("Pat Roy", "partner")
    (late, _) = tasks.all(
      () => pat.calls.with_slow_body(500ms).patch("/staff/{pat.id}", `{"has_left": false}`),
      () => {
        scenarios.wait(200ms)
        dismiss(pat)
      },
    )

    expect late.status() == 401
    expect admin().get("/staff").json_at("items.0.has_left") == "true"
  })
}

table Loss  | method: Str | ending: Str | body: Str                | refusal: Int {
  dismissed | "PATCH"     | ""          | `{"has_left": true}`     | 401
  new_token | "POST"      | "/token"    | ""                       | 401
  demoted   | "PATCH"     | ""          | `{"role": "consultant"}` | 403
}

// Each write, on what `set_up_rows` adds. The third value says whether a consultant may make it.
const writes: List<(Str, Str, Bool)> = [
  ("POST /staff", `{"name": "Bo", "role": "partner"}`, false),
  ("PATCH /staff/2", `{"role": "partner"}`, false),
  ("POST /staff/2/token", `{ }`, false),
  ("POST /clients", `{"name": "Globex"}`, true),
  ("PATCH /clients/1", `{"reuse": "named"}`, false),
  ("POST /case-studies", `{"client_id": 1, "heading": "New", "text": ""}`, false),
  ("PATCH /case-studies/1", `{"text": "New"}`, false),
  ("POST /proposals", `{"client_id": 1, "title": "New"}`, true),
  ("POST /proposals/1/clone", `{"client_id": 1}`, true),
  ("PATCH /proposals/1", `{"title": "New"}`, false),
  ("DELETE /proposals/1", `{ }`, false),
  ("POST /proposals/1/sections", `{"heading": "New", "text": ""}`, false),
  ("POST /proposals/1/biographies", `{"person_id": 2}`, false),
  ("POST /proposals/1/case-studies", `{"case_study_id": 1}`, false),
  ("PATCH /proposals/1/parts/1", `{"text": "New"}`, false),
  ("DELETE /proposals/1/parts/1", `{ }`, false),
  ("POST /proposals/1/parts/1/refresh", `{ }`, false),
  ("PUT /proposals/1/order", `{"part_ids": [1]}`, false),
  ("POST /proposals/1/comments", `{"text": "New"}`, false),
  ("POST /proposals/1/release", `{"revision": 2}`, false),
]

fn set_up_rows() {
  (ann, acme) = (hire("Ann Lee").calls, firm.new_client("Acme"))
  _ = firm.include_study(ann, firm.new_proposal(ann, acme), firm.new_study(acme, "It grew."))
}

test "a write is judged by the access that its caller has once it has all arrived" {
  with_server(() => {
    set_up_rows()
    loss = each(Loss.all)
    for (route, body, is_open_to_all) in writes {
      pat = hire("Pat Roy", "partner")
      (method, path) = route.cut(' ')
      (late, lost) = tasks.all(
        () => pat.calls.with_slow_body(500ms).call(method, path else "", body),
        () => {
          scenarios.wait(200ms)
          admin().call(loss.method, "/staff/{pat.id}{loss.ending}", loss.body)
        },
      )

      expect lost.status() < 300
      expect (route, late.status())
        == (route, if loss == :demoted and is_open_to_all { 201 } else { loss.refusal })
    }
  })
}

// ## Tokens that a partner has made

// Returns the person, signed in with a token that `maker` has just made for them.
fn new_token(maker: TestClient, person: Employee) -> Employee {
  made = maker.post("/staff/{person.id}/token", "")
  expect made.status() == 201
  Employee { id: person.id, calls: firm.with_token("person {person.id}", made.text_at("token")) }
}

fn Employee.is_let_in(self) -> Bool {
  status = @calls.get("/staff").status()
  expect status is 200 | 401
  status == 200
}

test "a partner who has left can't come back with a token that they made for someone else" {
  with_server(() => {
    pat = hire("Pat Roy", "partner")
    lou = new_token(pat.calls, hire("Lou Orr", "partner"))
    dismiss(pat)
    expect lou.calls.patch("/staff/{pat.id}", `{"has_left": false}`).status() == 401
    expect not lou.is_let_in()
  })
}
