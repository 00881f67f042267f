import keys
import tasks
import server/scenarios { TestClient, anonymous }
import server/test_db
import ./firm { Employee, admin, dismiss, hire }
import ./main { with_server }

with scenarios
with Keys, keys.KeyChecks = firm.test_keys()

test "the admin adds staff, and a stranger can't" {
  with_server(() => {
    ann = `{"name": "Ann Lee", "role": "consultant"}`
    expect anonymous().post("/staff", ann).status() == 401
    expect admin().post("/staff", ann).text_at("name") == "Ann Lee"
    expect admin().post("/staff", `{"name": "", "role": "consultant"}`).status() == 400
  })
}

test "only partners manage staff, and a new token ends the last one" {
  with_server(() => {
    (ann, pat) = (hire("Ann Lee"), hire("Pat Roy", "partner"))
    expect ann.calls.get("/staff").int_at("items.size") == 2
    expect ann.calls.patch("/staff/{ann.id}", `{"role": "partner"}`).status() == 403
    expect ann.calls.post("/staff/{pat.id}/token", "").status() == 403
    expect pat.calls.post("/staff/{ann.id}/token", "").status() == 201
    expect ann.calls.get("/staff").status() == 401

    expect pat.calls.patch("/staff/1", `{"has_left": true}`).status() == 404
    expect pat.calls.post("/staff/1/token", "").status() == 404
  })
}

test "a leaver can't have a reply repeated, and their token stays dead if they come back" {
  with_server(() => {
    ann = hire("Ann Lee")
    comments = "{firm.new_proposal(ann.calls, firm.new_client("Acme"))}/comments"
    keyed = ann.calls.with_header("idempotency-key", "k")
    expect keyed.post(comments, `{"text": "Bid low."}`).status() == 201

    dismiss(ann)
    expect keyed.post(comments, `{"text": "Bid low."}`).status() == 401
    expect admin().patch("/staff/{ann.id}", `{"has_left": false}`).status() == 200
    expect ann.calls.get(comments).status() == 401
  })
}

test "someone who has left can't sign in" {
  with_server(() => {
    ann = hire("Ann Lee")
    expect admin().patch("/staff/{ann.id}", `{"biography": "Audits."}`).status() == 200
    expect ann.calls.get("/staff").text_at("items.0.biography") == "Audits."

    dismiss(ann)
    expect ann.calls.get("/staff").status() == 401
    expect admin().post("/staff/{ann.id}/token", "").status() == 409
  })
}

test "a partner can't undo their dismissal with a request that was already on its way" {
  with_server(() => {
    pat = hire("Pat Roy", "partner")
    (late, _) = tasks.all(
      () => pat.calls.with_slow_body(500ms).patch("/staff/{pat.id}", `{"has_left": false}`),
      () => {
        scenarios.wait(200ms)
        dismiss(pat)
      },
    )

    expect late.status() == 401
    expect admin().get("/staff").json_at("items.0.has_left") == "true"
  })
}

table Loss  | method: Str | ending: Str | body: Str                | refusal: Int {
  dismissed | "PATCH"     | ""          | `{"has_left": true}`     | 401
  new_token | "POST"      | "/token"    | ""                       | 401
  demoted   | "PATCH"     | ""          | `{"role": "consultant"}` | 403
}

// Each write, on what `set_up_rows` adds. The third value says whether a consultant may make it.
const writes: List<(Str, Str, Bool)> = [
  ("POST /staff", `{"name": "Bo", "role": "partner"}`, false),
  ("PATCH /staff/2", `{"role": "partner"}`, false),
  ("POST /staff/2/token", `{ }`, false),
  ("POST /clients", `{"name": "Globex"}`, true),
  ("PATCH /clients/1", `{"reuse": "named"}`, false),
  ("POST /case-studies", `{"client_id": 1, "heading": "New", "text": ""}`, false),
  ("PATCH /case-studies/1", `{"text": "New"}`, false),
  ("POST /proposals", `{"client_id": 1, "title": "New"}`, true),
  ("POST /proposals/1/clone", `{"client_id": 1}`, true),
  ("PATCH /proposals/1", `{"title": "New"}`, false),
  ("DELETE /proposals/1", `{ }`, false),
  ("POST /proposals/1/sections", `{"heading": "New", "text": ""}`, false),
  ("POST /proposals/1/biographies", `{"person_id": 2}`, false),
  ("POST /proposals/1/case-studies", `{"case_study_id": 1}`, false),
  ("PATCH /proposals/1/parts/1", `{"text": "New"}`, false),
  ("DELETE /proposals/1/parts/1", `{ }`, false),
  ("POST /proposals/1/parts/1/refresh", `{ }`, false),
  ("PUT /proposals/1/order", `{"part_ids": [1]}`, false),
  ("POST /proposals/1/comments", `{"text": "New"}`, false),
  ("POST /proposals/1/release", `{"revision": 2}`, false),
]

fn set_up_rows() {
  (ann, acme) = (hire("Ann Lee").calls, firm.new_client("Acme"))
  _ = firm.include_study(ann, firm.new_proposal(ann, acme), firm.new_study(acme, "It grew."))
}

test "a write is judged by the access that its caller has once it has all arrived" {
  with_server(() => {
    set_up_rows()
    loss = each(Loss.all)
    for (route, body, is_open_to_all) in writes {
      pat = hire("Pat Roy", "partner")
      (method, path) = route.cut(' ')
      (late, lost) = tasks.all(
        () => pat.calls.with_slow_body(500ms).call(method, path else "", body),
        () => {
          scenarios.wait(200ms)
          admin().call(loss.method, "/staff/{pat.id}{loss.ending}", loss.body)
        },
      )

      expect lost.status() < 300
      expect (route, late.status())
        == (route, if loss == :demoted and is_open_to_all { 201 } else { loss.refusal })
    }
  })
}

// ## Tokens that a partner has made

// Returns the person, signed in with a token that `maker` has just made for them.
fn new_token(maker: TestClient, person: Employee) -> Employee {
  made = maker.post("/staff/{person.id}/token", "")
  expect made.status() == 201
  Employee { id: person.id, calls: firm.with_token("person {person.id}", made.text_at("token")) }
}

fn Employee.is_let_in(self) -> Bool {
  status = @calls.get("/staff").status()
  expect status is 200 | 401
  status == 200
}

test "a partner who has left can't come back with a token that they made for someone else" {
  with_server(() => {
    pat = hire("Pat Roy", "partner")
    lou = new_token(pat.calls, hire("Lou Orr", "partner"))
    dismiss(pat)
    expect lou.calls.patch("/staff/{pat.id}", `{"has_left": false}`).status() == 401
    expect not lou.is_let_in()
  })
}

test "anyone replaces their own token, which then outlasts the partner who made their first" {
  with_server(() => {
    pat = hire("Pat Roy", "partner")
    lou = new_token(pat.calls, hire("Lou Orr", "partner"))
    first = new_token(pat.calls, hire("Ann Lee"))
    ann = new_token(first.calls, first)
    expect not first.is_let_in()
    for other in [lou.id, 1, 99] {
      expect ann.calls.post("/staff/{other}/token", "").status() == 403
    }

    dismiss(pat)
    expect ann.is_let_in() and not lou.is_let_in()
    expect admin().patch("/staff/{pat.id}", `{"has_left": false}`).status() == 200
    expect not lou.is_let_in() and new_token(admin(), lou).is_let_in()
  })
}

test "a demotion ends the tokens that a partner made for others, and not their own" {
  with_server(() => {
    first = hire("Pat Roy", "partner")
    lou = new_token(first.calls, hire("Lou Orr", "partner"))
    pat = new_token(first.calls, first)
    expect admin().patch("/staff/{pat.id}", `{"biography": "Audits."}`).status() == 200
    expect lou.is_let_in()

    expect admin().patch("/staff/{pat.id}", `{"role": "consultant"}`).status() == 200
    expect pat.is_let_in() and not lou.is_let_in()
    expect pat.calls.post("/staff/{lou.id}/token", "").status() == 403
  })
}

test "a token that's made or used while its maker is being dismissed doesn't outlast that" {
  with_server(() => {
    (pat, ann) = (hire("Pat Roy", "partner"), hire("Ann Lee"))
    lou = new_token(pat.calls, hire("Lou Orr", "partner"))
    replies = simulate(only: [], () => tasks.map_index(3, i => match i {
      0 => pat.calls.post("/staff/{ann.id}/token", "")
      1 => lou.calls.patch("/staff/{pat.id}", `{"has_left": false}`)
      else => admin().patch("/staff/{pat.id}", `{"has_left": true}`)
    }))

    expect replies[2].status() == 200
      and admin().get("/staff").json_at("items.0.has_left") == "true"
    expect not lou.is_let_in()
    if replies[0].status() == 201 {
      expect firm.with_token("kept", replies[0].text_at("token")).get("/staff").status() == 401
    } else {
      expect replies[0].status() == 401 and ann.is_let_in()
    }
  })
}

test "the database itself refuses to keep a token whose maker isn't a partner" {
  with_server(() => {
    pat = hire("Pat Roy", "partner")
    _ = new_token(pat.calls, hire("Lou Orr"))
    with db.Pool = db.new_pool(), db.Db = test_db.of_scene() {
      expect db.execute(
        "update person set role = 'consultant' where id = {pat.id}"
      ) fails error.Error { .. }
      expect db.execute(
        "update person set has_left = true, token_hash = null where id = {pat.id}"
      ) fails error.Error { .. }
    }
  })
}

test "a token that was made before makers were recorded outlasts any partner" {
  main.with_old_rows([old_staff], () => {
    expect admin().patch("/staff/2", `{"has_left": true}`).status() == 200
    expect test_db.rows("select id from person where token_hash is not null").size == 1
  })
}

const old_staff: sql.Sql = """
  insert into person (name, role, biography, token_hash)
  values ('Pat Roy', 'partner', '', sha256('pat')), ('Lou Orr', 'partner', '', sha256('lou'))
  """

type Who = Int where 0 <= it <= 2

// A token with no maker is the admin's work. Everyone starts as a partner.
type Event = token(maker: Who?, holder: Who) | set_role(Who, Role) | set_has_left(Who, Bool)
type Events = List<Event> where 4 <= it.size <= 10

data Member { person: Employee, role: Role = :partner, has_left: Bool = false }
data Token { holder: Who, maker: Who?, signs_in: Employee, works: Bool = true }

test "a token works until it's replaced, its holder leaves, or a partner who saw it stops being one" (
  events: Events,
) {
  with_server(() => {
    var members = ["Pat", "Lou", "Ann"].map(name => Member { person: hire(name, "partner") })
    var tokens =
      List.filled_by(3, at => Token { holder: at, maker: none, signs_in: members[at].person })

    for event in [Event.token(0, 1)] + events {
      match event {
        :token(maker, holder) => {
          caller = if maker is some(at) { members[at].person.calls } else { admin() }
          if maker is some(at) and not tokens.any(token => token.holder == at and token.works) {
            continue
          }

          is_allowed = if maker is some(at) {
            at == holder or members[at].role == :partner
          } else {
            true
          }

          if not is_allowed or members[holder].has_left {
            expect caller.post("/staff/{members[holder].person.id}/token", "").status()
              == if is_allowed { 409 } else { 403 }
            continue
          }

          members[holder].person = new_token(caller, members[holder].person)
          for edit token in tokens {
            if token.holder == holder { token.works = false }
          }

          tokens.push(Token { holder, maker, signs_in: members[holder].person })
        }
        :set_role(at, role) => members[at].role = role
        :set_has_left(at, has_left) => members[at].has_left = has_left
      }

      if event is :set_role(at, _) | :set_has_left(at, _) {
        Member { person, role, has_left } = members[at]
        body = json.object().put("role", role.name).put("has_left", has_left).finish()
        expect admin().patch("/staff/{person.id}", body).status() == 200
        for edit token in tokens {
          if token.holder == at {
            if has_left { token.works = false }
          } else if token.maker == at and (has_left or role != :partner) {
            token.works = false
          }
        }
      }

      expect tokens.map(token => token.signs_in.is_let_in()) == tokens.map(token => token.works)
    }
  })
}
