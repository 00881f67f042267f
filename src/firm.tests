// Steps that the scenes share. A scene is a test that runs the server.
import json { Json }
import keys { FakeKeys }
import server/scenarios { Reply, TestClient, as_user }
import ./details { Detail }

// ## Staff

const admin_token: Str = "the admin's token for tests"

// The test database accepts any client, so its password is empty.
pub fn test_keys() -> FakeKeys {
  FakeKeys.with_keys([("DATABASE_URL", "".bytes), ("ADMIN_TOKEN", admin_token.bytes)])
}

pub fn with_token(name: Str, token: Str) -> TestClient {
  as_user(name).with_header("authorization", "Bearer {token}")
}

pub fn admin() -> TestClient { with_token("admin", admin_token) }

pub data Employee { id: Int, calls: TestClient }

pub fn hire(name: Str, role: Str = "consultant", biography: Str = "") -> Employee {
  body = json.object().put("name", name).put("role", role).put("biography", biography).finish()
  id = admin().post("/staff", body).int_at("id")
  Employee { id, calls: with_token(name, admin().post("/staff/{id}/token", "").text_at("token")) }
}

pub fn dismiss(person: Employee) {
  expect admin().patch("/staff/{person.id}", `{"has_left": true}`).status() == 200
}

// ## Clients and case studies

pub fn new_client(name: Str, reuse: Str = "none", aliases: [Str] = []) -> Int {
  body = json.object().put("name", name).put("aliases", aliases).finish()
  id = admin().post("/clients", body).int_at("id")
  set_reuse(id, reuse)
  id
}

pub fn set_reuse(client: Int, reuse: Str) {
  expect admin().patch("/clients/{client}", json.object().put("reuse", reuse).finish()).status()
    == 200
}

// Reads pairs such as "sponsor: Derek Hale".
pub fn pairs(written: [Str]) -> List<Detail> {
  written.map(pair => {
    (label, text) = pair.cut_text(": ")
    Detail { label, text: text else panic("a pair has a colon") }
  })
}

pub fn set_details(client: Int, written: [Str], list: Str = "details") {
  body = json.object().put(list, pairs(written)).finish()
  expect admin().patch("/clients/{client}", body).status() == 200
}

pub const northwind_details: List<Str> = [
  "short name: Northwind",
  "first name: Priya",
  "sponsor: Derek Hale",
  "programme: Project Falcon",
  "programme: Falcon",
  "phone: 0113 496 0000",
  "office: Room 400",
]

// Hires Priya Shah, and returns Northwind, Harbour and Globex, none of which allows reuse.
pub fn three_clients() -> (Int, Int, Int) {
  _ = hire("Priya Shah")
  northwind = json.object()
    .put("name", "Northwind Building Society")
    .put("aliases", ["Northwind"])
    .put("contact", "Priya Raman")
    .put("details", pairs(northwind_details))
  harbour = json.object()
    .put("name", "Harbour Health Trust")
    .put("contact", "Tom Okafor")
    .put("details", pairs(["short name: Harbour", "first name: Tom", "programme: Project Tide"]))
  (
    admin().post("/clients", northwind.finish()).int_at("id"),
    admin().post("/clients", harbour.finish()).int_at("id"),
    new_client("Globex"),
  )
}

// Returns Acme and Globex, which each have a contact and a discount, and allow no reuse.
pub fn discount_clients() -> (Int, Int) {
  acme = json.object()
    .put("name", "Acme")
    .put("contact", "K. Patel")
    .put("details", pairs(["discount: 15 %"]))
  globex = json.object()
    .put("name", "Globex")
    .put("contact", "Sam Roe")
    .put("details", pairs(["discount: 10%"]))
  (
    admin().post("/clients", acme.finish()).int_at("id"),
    admin().post("/clients", globex.finish()).int_at("id"),
  )
}

// Returns Acme and Globex, which each have a contact and an address. It also registers two clients
// whose names could be taken for a price.
pub fn fee_clients() -> (Int, Int) {
  _ = (new_client("Studio 360", "named"), new_client("Dollar Depot", "named"))
  acme = `{"name": "Acme", "contact": "Jo Bloggs", "address": "140 Mill Road, Leeds"}`
  globex = `{"name": "Globex", "contact": "Sam Roe", "address": "900 Elm Street"}`
  (admin().post("/clients", acme).int_at("id"), admin().post("/clients", globex).int_at("id"))
}

pub fn new_study(client: Int, named: Str, anonymous: Str? = none) -> Int {
  var body = json.object().put("client_id", client).put("heading", "Our work").put("text", named)
  if anonymous is some(text) {
    body = body.put("anonymous_heading", "Past work").put("anonymous_text", text)
  }

  admin().post("/case-studies", body.finish()).int_at("id")
}

// ## Writing a proposal

// Returns the new proposal's path.
pub fn new_proposal(author: TestClient, client: Int, title: Str = "A proposal") -> Text {
  body = json.object().put("client_id", client).put("title", title).finish()
  path_of(author.post("/proposals", body))
}

// Returns the new part's id.
pub fn write_section(
  author: TestClient,
  proposal: Str,
  text: Str,
  heading: Str = "Offer",
  price: Int? = none,
  is_standard: Bool = false,
) -> Int {
  var body = json.object().put("heading", heading).put("text", text)
  if price is some(amount) { body = body.put("price", amount) }
  if is_standard { body = body.put("is_standard", true) }
  added = author.post("{proposal}/sections", body.finish())
  expect added.status() == 201
  added.int_at("id")
}

pub fn include_biography(author: TestClient, proposal: Str, person: Employee) -> Reply {
  author.post("{proposal}/biographies", json.object().put("person_id", person.id).finish())
}

pub fn include_study(author: TestClient, proposal: Str, study: Int) -> Reply {
  author.post("{proposal}/case-studies", json.object().put("case_study_id", study).finish())
}

// Returns the path of a new proposal with one section.
pub fn bid(
  client: Int,
  text: Str,
  price: Int? = none,
  is_standard: Bool = false,
  title: Str = "Bid",
) -> Text {
  path = new_proposal(admin(), client, title)
  _ = write_section(admin(), path, text, price: price, is_standard: is_standard)
  path
}

pub fn clone_for(author: TestClient, source: Str, client: Int) -> Reply {
  author.post("{source}/clone", json.object().put("client_id", client).finish())
}

// Returns the clone's path.
pub fn cloned(source: Str, client: Int) -> Text { path_of(clone_for(admin(), source, client)) }

// Releases the proposal as it is now.
pub fn approve(partner: TestClient, proposal: Str) -> Reply {
  approve_revision(partner, proposal, partner.get(proposal).int_at("revision"))
}

pub fn approve_accepting(proposal: Str, accept: [Str]) -> Reply {
  body =
    json.object().put("revision", admin().get(proposal).int_at("revision")).put("accept", accept)
  admin().post("{proposal}/release", body.finish())
}

pub fn approve_revision(partner: TestClient, proposal: Str, revision: Int) -> Reply {
  partner.post("{proposal}/release", json.object().put("revision", revision).finish())
}

// ## Reading a proposal

pub fn path_of(proposal: Reply) -> Text { "/proposals/{proposal.int_at("id")}" }

// Returns the path of a proposal's first part.
pub fn first_part(proposal: Str) -> Text {
  "{proposal}/parts/{admin().get(proposal).int_at("parts.0.id")}"
}

// Returns one field of each item in a reply's list.
pub fn column(reply: Reply, list: Str, field: Str) -> List<Text> {
  List.filled_by(reply.int_at("{list}.size"), at => reply.text_at("{list}.{at}.{field}"))
}

pub fn text_of(proposal: Str) -> Text { admin().get(proposal).text_at("parts.0.text") }

pub fn earlier_clients(proposal: Str) -> List<Int> {
  json.decode<List<Int>>(admin().get(proposal).json_at("earlier_client_ids"))
}

// Returns each flag's problem and what it found.
pub fn flags(reader: TestClient, proposal: Str) -> List<Text> {
  report = reader.get("{proposal}/flags")
  List.filled_by(report.int_at("flags.size"), at => {
    "{report.text_at("flags.{at}.problem")} {report.text_at("flags.{at}.found")}"
  })
}

// ## Affected drafts

pub data ListedFlag is Json { problem: Text, part_id: Int?, found: Text, client_id: Int }
pub data ListedDraft is Json { id: Int, title: Text, flags: List<ListedFlag>, is_unchecked: Bool }
pub data DraftPage is Json { items: List<ListedDraft>, next: Int? }

pub fn DraftPage.paths(self) -> List<Text> { @items.map(draft => "/proposals/{draft.id}") }

pub fn DraftPage.titles(self) -> List<Text> { @items.map(draft => draft.title) }

// Returns one page of the drafts that a client's permission affects.
pub fn affected(client: Int, query: Str = "") -> DraftPage {
  json.decode<DraftPage>(admin().get("/clients/{client}/affected-drafts{query}").body)
}

// Follows `next` through pages that each read `limit` drafts, and returns them as one.
pub fn all_affected(client: Int, limit: Int) -> DraftPage {
  var all = DraftPage { items: [], next: 0 }
  while all.next is some(after) {
    page = affected(client, "?limit={limit}&after={after}")
    all = DraftPage { items: all.items + page.items, next: page.next }
  }

  all
}
