// Scenes in which a name's apostrophes, full stops or hyphens aren't as they were registered.
import json
import keys
import server/scenarios { Reply }
import ./firm { admin, new_client, new_proposal, write_section }
import ./main { with_server }

with scenarios
with Keys, KeyChecks = firm.test_keys()

table Company | title: Str {
  globex      | "Globex"
  kings       | "King's College London"
  rolls_royce | "Rolls-Royce plc"
  morgan      | "J.P. Morgan"
  smith       | "WH Smith"
  hospital    | "St Marys Hospital"
  philips     | "Philips NV"
  hsbc        | "H.S.B.C."
  i_t         | "I.T."
  shell       | "Shell"
  lloyds      | "Lloyd's"
  register    | "Lloyd’s Register"
}

fn Company.id(self) -> Int { Int(self) + 1 }

fn register_companies() {
  for company in Company.all {
    expect new_client(company.title, if company == :register { "named" } else { "none" })
      == company.id()
  }

  set_details(:globex, `{"contact": "Sam Roe", "address": "9 Elm Street"}`)
  set_details(:kings, `{"contact": "Siobhan O'Brien", "address": "1 St John's Road, Leeds"}`)
  set_details(:rolls_royce, `{"contact": "Anne-Marie Dale"}`)
}

fn set_details(company: Company, details: Str) {
  expect admin().patch("/clients/{company.id()}", details).status() == 200
}

// Returns the path of a new draft with one section.
fn draft(reader: Company, text: Str, title: Str = "A proposal") -> Text {
  path = new_proposal(admin(), reader.id(), title)
  _ = write_section(admin(), path, text)
  path
}

fn clone_for_globex(source: Str) -> Reply {
  admin().post("{source}/clone", json.object().put("client_id", Company.globex.id()).finish())
}

test "a clone swaps names and details that a word processor has restyled" {
  with_server(() => {
    register_companies()
    curled = clone_for_globex(draft(:kings, "Dear Siobhan O’Brien, of King’s College London"))
    expect curled.text_at("parts.0.text") == "Dear Sam Roe, of Globex"
    expect curled.int_at("flags.size") == 0

    hyphened = draft(:rolls_royce, "Anne\u{2011}Marie Dale of Rolls\u{2011}Royce plc")
    expect clone_for_globex(hyphened).text_at("parts.0.text") == "Sam Roe of Globex"
    expect clone_for_globex(draft(:shell, "Shell’s plan")).text_at("parts.0.text")
      == "Globex’s plan"
  })
}
