// Scenes in which a name's apostrophes, full stops or hyphens aren't as they were registered.
import json
import keys
import server/scenarios { Reply }
import ./firm { admin, approve, new_client, new_proposal, write_section }
import ./main { with_server }

with scenarios
with Keys, KeyChecks = firm.test_keys()

table Company | title: Str {
  globex      | "Globex"
  kings       | "King's College London"
  rolls_royce | "Rolls-Royce plc"
  morgan      | "J.P. Morgan"
  smith       | "WH Smith"
  hospital    | "St Marys Hospital"
  philips     | "Philips NV"
  hsbc        | "H.S.B.C."
  i_t         | "I.T."
  shell       | "Shell"
  lloyds      | "Lloyd's"
  register    | "Lloyd’s Register"
}

fn Company.id(self) -> Int { Int(self) + 1 }

fn register_companies() {
  for company in Company.all {
    expect new_client(company.title, if company == :register { "named" } else { "none" })
      == company.id()
  }

  set_details(:globex, `{"contact": "Sam Roe", "address": "9 Elm Street"}`)
  set_details(:kings, `{"contact": "Siobhan O'Brien", "address": "1 St John's Road, Leeds"}`)
  set_details(:rolls_royce, `{"contact": "Anne-Marie Dale"}`)
}

fn set_details(company: Company, details: Str) {
  expect admin().patch("/clients/{company.id()}", details).status() == 200
}

// Returns the path of a new draft with one section.
fn draft(reader: Company, text: Str, title: Str = "A proposal") -> Text {
  path = new_proposal(admin(), reader.id(), title)
  _ = write_section(admin(), path, text)
  path
}

fn clone_for_globex(source: Str) -> Reply {
  admin().post("{source}/clone", json.object().put("client_id", Company.globex.id()).finish())
}

test "a clone swaps names and details that a word processor has restyled" {
  with_server(() => {
    register_companies()
    curled = clone_for_globex(draft(:kings, "Dear Siobhan O’Brien, of King’s College London"))
    expect curled.text_at("parts.0.text") == "Dear Sam Roe, of Globex"
    expect curled.int_at("flags.size") == 0

    hyphened = draft(:rolls_royce, "Anne\u{2011}Marie Dale of Rolls\u{2011}Royce plc")
    expect clone_for_globex(hyphened).text_at("parts.0.text") == "Sam Roe of Globex"
    expect clone_for_globex(draft(:shell, "Shell’s plan")).text_at("parts.0.text")
      == "Globex’s plan"
  })
}

// Returns the client of each flag, and what it found.
fn barred_in(path: Str) -> List<(Company, Text)> {
  report = admin().get("{path}/flags")
  List.filled_by(report.int_at("flags.size"), at => {
    expect report.text_at("flags.{at}.problem") == "client_name"
    (Company.all[report.int_at("flags.{at}.client_id") - 1], report.text_at("flags.{at}.found"))
  })
}

fn affected(company: Company) -> List<Text> {
  page = admin().get("/clients/{company.id()}/affected-drafts")
  List.filled_by(page.int_at("items.size"), at => "/proposals/{page.int_at("items.{at}.id")}")
}

test "a name without its own marks blocks a release, until its client allows it" {
  with_server(() => {
    register_companies()
    path = draft(:globex, "We advised JP Morgan and Kings College London.")
    expect barred_in(path) == [(:morgan, "JP Morgan"), (:kings, "Kings College London")]
    expect affected(:morgan) == [path] and affected(:kings) == [path]
    for company in [Company.morgan, Company.kings] {
      expect approve(admin(), path).status() == 409
      firm.set_reuse(company.id(), "named")
    }

    expect approve(admin(), path).status() == 200
  })
}

test "so does one with an apostrophe before its last s, or full stops between its capitals" {
  with_server(() => {
    register_companies()
    path = draft(:globex, "We advised W.H. Smith, St Mary’s Hospital and Philips N.V. last year.")
    expect barred_in(path)
      == [(:smith, "W.H. Smith"), (:hospital, "St Mary’s Hospital"), (:philips, "Philips N.V")]
    expect approve(admin(), path).status() == 409
    for (company, _) in barred_in(path) { expect affected(company) == [path] }
  })
}

test "a clone swaps a name that has lost marks, and flags one that has gained them" {
  with_server(() => {
    register_companies()
    letter = "Dear Siobhan O’Brien, King’s College London is at 1 St Johns Road, Leeds."
    made = clone_for_globex(draft(:kings, letter, title: "A plan for Kings College London"))
    expect made.text_at("title") == "A plan for Globex" and made.int_at("flags.size") == 0
    expect made.text_at("parts.0.text") == "Dear Sam Roe, Globex is at 9 Elm Street."
    expect clone_for_globex(draft(:morgan, "JP Morgan's plan")).text_at("parts.0.text")
      == "Globex's plan"

    kept = clone_for_globex(draft(:smith, "W.H. Smith asked."))
    expect kept.text_at("parts.0.text") == "W.H. Smith asked."
    expect barred_in("/proposals/{kept.int_at("id")}") == [(:smith, "W.H. Smith")]
  })
}

test "ordinary words aren't taken for names, and a longer name still hides a shorter one" {
  with_server(() => {
    register_companies()
    expect barred_in(draft(:globex, "She'll lead it. It is ready.")).is_empty()
    expect barred_in(draft(:globex, "We advised HSBC last year.")) == [(:hsbc, "HSBC")]
    expect barred_in(draft(:globex, "Lloyd's Register, or Lloyds Register")).is_empty()
    expect barred_in(draft(:globex, "We advised Lloyd’s. Register now.")) == [(:lloyds, "Lloyd’s")]
  })
}

test "a leaver's name is flagged without its apostrophe" {
  with_server(() => {
    register_companies()
    firm.dismiss(firm.hire("Niall O'Connor"))
    path = draft(:globex, "Ask Niall OConnor.")
    expect firm.flags(admin(), path) == ["departed_staff Niall OConnor"]
    expect approve(admin(), path).status() == 200
  })
}

test "a full-width ampersand doesn't let a name through" {
  with_server(() => {
    register_companies()
    _ = new_client("P&G")
    path = draft(:globex, "We advised Ｐ＆Ｇ.")
    expect firm.flags(admin(), path) == ["client_name Ｐ＆Ｇ"]
    expect approve(admin(), path).status() == 409
  })
}

test "initials that lose their full stops are found in a name that goes on in Japanese" {
  with_server(() => {
    register_companies()
    _ = new_client("J.P.モルガン")
    path = draft(:globex, "当社はJPモルガンに助言した。")
    expect firm.flags(admin(), path) == ["client_name JPモルガン"]
    expect approve(admin(), path).status() == 409
  })
}

test "a clone swaps a contact whose space is narrow, or has an invisible character beside it" {
  with_server(() => {
    register_companies()
    source = draft(:kings, "Dear Siobhan{each("\u{202f}", "\u{3000}", " \u{200b}")}O'Brien")
    expect clone_for_globex(source).text_at("parts.0.text") == "Dear Sam Roe"
  })
}
