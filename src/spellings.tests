// Scenes in which a name's apostrophes, full stops or hyphens aren't as they were registered.
import keys
import server/scenarios
import ./companies { Company, cloned_from, draft, register_companies }
import ./firm { admin, affected, approve, bid, clone_for, new_client, text_of }
import ./main { with_server }

with scenarios
with Keys, KeyChecks = firm.test_keys()

test "a clone swaps names and details that a word processor has restyled" {
  with_server(() => {
    register_companies()
    curled = cloned_from(:kings, :globex, "Dear Siobhan O’Brien, of King’s College London")
    expect text_of(curled) == "Dear Sam Roe, of Globex"
    expect firm.flags(admin(), curled).is_empty()

    hyphened =
      cloned_from(:rolls_royce, :globex, "Anne\u{2011}Marie Dale of Rolls\u{2011}Royce plc")
    expect text_of(hyphened) == "Sam Roe of Globex"
    expect text_of(cloned_from(:shell, :globex, "Shell’s plan")) == "Globex’s plan"
  })
}

// Returns the client of each flag, and what it found.
fn barred_in(path: Str) -> List<(Company, Text)> {
  report = admin().get("{path}/flags")
  List.filled_by(report.int_at("flags.size"), at => {
    expect report.text_at("flags.{at}.problem") == "client_name"
    (Company.all[report.int_at("flags.{at}.client_id") - 1], report.text_at("flags.{at}.found"))
  })
}

test "a name without its own marks blocks a release, until its client allows it" {
  with_server(() => {
    register_companies()
    path = draft(:globex, "We advised JP Morgan and Kings College London.")
    expect barred_in(path) == [(:morgan, "JP Morgan"), (:kings, "Kings College London")]
    expect affected(Company.morgan.id()).paths() == [path]
      and affected(Company.kings.id()).paths() == [path]
    for company in [Company.morgan, Company.kings] {
      expect approve(admin(), path).status() == 409
      firm.set_reuse(company.id(), "named")
    }

    expect approve(admin(), path).status() == 200
  })
}

test "so does one with an apostrophe before its last s, or full stops between its capitals" {
  with_server(() => {
    register_companies()
    path = draft(:globex, "We advised W.H. Smith, St Mary’s Hospital and Philips N.V. last year.")
    expect barred_in(path)
      == [(:smith, "W.H. Smith"), (:hospital, "St Mary’s Hospital"), (:philips, "Philips N.V")]
    expect approve(admin(), path).status() == 409
    for (company, _) in barred_in(path) { expect affected(company.id()).paths() == [path] }
  })
}

test "a clone swaps a name that has lost marks, and flags one that has gained them" {
  with_server(() => {
    register_companies()
    letter = "Dear Siobhan O’Brien, King’s College London is at 1 St Johns Road, Leeds."
    source = bid(Company.kings.id(), letter, title: "A plan for Kings College London")
    made = clone_for(admin(), source, Company.globex.id())
    expect made.text_at("title") == "A plan for Globex" and made.int_at("flags.size") == 0
    expect made.text_at("parts.0.text") == "Dear Sam Roe, Globex is at 9 Elm Street."
    expect text_of(cloned_from(:morgan, :globex, "JP Morgan's plan")) == "Globex's plan"

    kept = cloned_from(:smith, :globex, "W.H. Smith asked.")
    expect text_of(kept) == "W.H. Smith asked."
    expect barred_in(kept) == [(:smith, "W.H. Smith")]
  })
}

test "ordinary words aren't taken for names, and a longer name still hides a shorter one" {
  with_server(() => {
    register_companies()
    expect barred_in(draft(:globex, "She'll lead it. It is ready.")).is_empty()
    expect barred_in(draft(:globex, "We advised HSBC last year.")) == [(:hsbc, "HSBC")]
    expect barred_in(draft(:globex, "Lloyd's Register, or Lloyds Register")).is_empty()
    expect barred_in(draft(:globex, "We advised Lloyd’s. Register now.")) == [(:lloyds, "Lloyd’s")]
  })
}

test "a leaver's name is flagged without its apostrophe" {
  with_server(() => {
    register_companies()
    firm.dismiss(firm.hire("Niall O'Connor"))
    path = draft(:globex, "Ask Niall OConnor.")
    expect firm.flags(admin(), path) == ["departed_staff Niall OConnor"]
    expect approve(admin(), path).status() == 200
  })
}

test "a full-width ampersand doesn't let a name through" {
  with_server(() => {
    register_companies()
    _ = new_client("P&G")
    path = draft(:globex, "We advised Ｐ＆Ｇ.")
    expect firm.flags(admin(), path) == ["client_name Ｐ＆Ｇ"]
    expect approve(admin(), path).status() == 409
  })
}

test "a clone swaps a contact whose space is narrow, or has an invisible character beside it" {
  with_server(() => {
    register_companies()
    path =
      cloned_from(:kings, :globex, "Dear Siobhan{each("\u{202f}", "\u{3000}", " \u{200b}")}O'Brien")
    expect text_of(path) == "Dear Sam Roe"
  })
}
