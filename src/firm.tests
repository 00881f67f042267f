// Steps that the scenes share.
import json
import keys { FakeKeys }
import server/scenarios { Reply, TestClient, as_user }
import ./details { Detail }

const admin_token: Str = "the admin's token for tests"

// The test database accepts any client, so its password is empty.
pub fn test_keys() -> FakeKeys {
  FakeKeys.with_keys([("DATABASE_URL", "".bytes), ("ADMIN_TOKEN", admin_token.bytes)])
}

pub fn with_token(name: Str, token: Str) -> TestClient {
  as_user(name).with_header("authorization", "Bearer {token}")
}

pub fn admin() -> TestClient { with_token("admin", admin_token) }

pub data Employee { id: Int, calls: TestClient }

pub fn hire(name: Str, role: Str = "consultant", biography: Str = "") -> Employee {
  body = json.object().put("name", name).put("role", role).put("biography", biography).finish()
  id = admin().post("/staff", body).int_at("id")
  Employee { id, calls: with_token(name, admin().post("/staff/{id}/token", "").text_at("token")) }
}

pub fn dismiss(person: Employee) {
  expect admin().patch("/staff/{person.id}", `{"has_left": true}`).status() == 200
}

pub fn new_client(name: Str, reuse: Str = "none", aliases: [Str] = []) -> Int {
  body = json.object().put("name", name).put("aliases", aliases).finish()
  id = admin().post("/clients", body).int_at("id")
  set_reuse(id, reuse)
  id
}

pub fn set_reuse(client: Int, reuse: Str) {
  expect admin().patch("/clients/{client}", json.object().put("reuse", reuse).finish()).status()
    == 200
}

// Reads pairs such as "sponsor: Derek Hale".
pub fn pairs(written: [Str]) -> List<Detail> {
  written.map(pair => {
    (label, text) = pair.cut_text(": ")
    Detail { label, text: text else panic("a pair has a colon") }
  })
}

pub fn set_details(client: Int, written: [Str], list: Str = "details") {
  body = json.object().put(list, pairs(written)).finish()
  expect admin().patch("/clients/{client}", body).status() == 200
}

pub const northwind_details: List<Str> = [
  "short name: Northwind",
  "first name: Priya",
  "sponsor: Derek Hale",
  "programme: Project Falcon",
  "programme: Falcon",
  "phone: 0113 496 0000",
  "office: Room 400",
]

// Hires Priya Shah, and returns Northwind, Harbour and Globex, none of which allows reuse.
pub fn three_clients() -> (Int, Int, Int) {
  _ = hire("Priya Shah")
  northwind = json.object()
    .put("name", "Northwind Building Society")
    .put("aliases", ["Northwind"])
    .put("contact", "Priya Raman")
    .put("details", pairs(northwind_details))
  harbour = json.object()
    .put("name", "Harbour Health Trust")
    .put("contact", "Tom Okafor")
    .put("details", pairs(["short name: Harbour", "first name: Tom", "programme: Project Tide"]))
  (
    admin().post("/clients", northwind.finish()).int_at("id"),
    admin().post("/clients", harbour.finish()).int_at("id"),
    new_client("Globex"),
  )
}

pub fn new_study(client: Int, named: Str, anonymous: Str? = none) -> Int {
  var body = json.object().put("client_id", client).put("heading", "Our work").put("text", named)
  if anonymous is some(text) {
    body = body.put("anonymous_heading", "Past work").put("anonymous_text", text)
  }

  admin().post("/case-studies", body.finish()).int_at("id")
}

// Returns the new proposal's path.
pub fn new_proposal(author: TestClient, client: Int, title: Str = "A proposal") -> Text {
  body = json.object().put("client_id", client).put("title", title).finish()
  "/proposals/{author.post("/proposals", body).int_at("id")}"
}

// Returns the new part's id.
pub fn write_section(author: TestClient, proposal: Str, text: Str) -> Int {
  body = json.object().put("heading", "Approach").put("text", text).finish()
  author.post("{proposal}/sections", body).int_at("id")
}

pub fn include_biography(author: TestClient, proposal: Str, person: Employee) -> Reply {
  author.post("{proposal}/biographies", json.object().put("person_id", person.id).finish())
}

pub fn include_study(author: TestClient, proposal: Str, study: Int) -> Reply {
  author.post("{proposal}/case-studies", json.object().put("case_study_id", study).finish())
}

// Returns the path of a new proposal with one section.
pub fn bid(client: Int, text: Str, price: Int? = none) -> Text {
  path = new_proposal(admin(), client, "Bid")
  var body = json.object().put("heading", "Offer").put("text", text)
  if price is some(amount) { body = body.put("price", amount) }
  expect admin().post("{path}/sections", body.finish()).status() == 201
  path
}

// Returns the clone's path.
pub fn cloned(source: Str, client: Int) -> Text {
  made = admin().post("{source}/clone", json.object().put("client_id", client).finish())
  "/proposals/{made.int_at("id")}"
}

pub fn text_of(proposal: Str) -> Text { admin().get(proposal).text_at("parts.0.text") }

pub fn earlier_clients(proposal: Str) -> List<Int> {
  json.decode<List<Int>>(admin().get(proposal).json_at("earlier_client_ids"))
}

// Returns each flag's problem and what it found.
pub fn flags(reader: TestClient, proposal: Str) -> List<Text> {
  report = reader.get("{proposal}/flags")
  List.filled_by(report.int_at("flags.size"), at => {
    "{report.text_at("flags.{at}.problem")} {report.text_at("flags.{at}.found")}"
  })
}

// Releases the proposal as it is now.
pub fn approve(partner: TestClient, proposal: Str) -> Reply {
  approve_revision(partner, proposal, partner.get(proposal).int_at("revision"))
}

pub fn approve_accepting(proposal: Str, accept: [Str]) -> Reply {
  body =
    json.object().put("revision", admin().get(proposal).int_at("revision")).put("accept", accept)
  admin().post("{proposal}/release", body.finish())
}

pub fn approve_revision(partner: TestClient, proposal: Str, revision: Int) -> Reply {
  partner.post("{proposal}/release", json.object().put("revision", revision).finish())
}
