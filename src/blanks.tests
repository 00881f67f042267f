// The blanks that a clone leaves, which block a release until they're filled in.
import keys
import server/scenarios
import ./firm {
  admin, approve, bid, discount_clients, flags, new_client, new_proposal, write_section,
}
import ./main { with_server }

with scenarios
with Keys, KeyChecks = firm.test_keys()

fn found_in(text: Str) -> List<Text> { spans_in(text).map(span => "{text[span.start..span.end]}") }

expect found_in("é[client a][client first name], [client [client b]]")
  == ["[client a]", "[client first name]", "[client b]"]

expect found_in("[[price][Price] [prices] [client price]") == ["[price]", "[client price]"]

test "a blank has just a label after its first word" {
  expect found_in("[client {"a".repeat(40)}]").size == 1
  for label in ["", "A", "a 2", " a", "a ", "a  b", "é", "a".repeat(41)[..]] {
    expect found_in("[client {label}]").is_empty()
  }

  expect found_in("[client a [Client a] [clients] [client").is_empty()
}

test "a blank takes the first detail with its label, and stays if there's none" {
  all = [Detail { label: "chair", text: "Jo" }, Detail { label: "chair", text: "Sam" }]
  expect filled_in("[client chair], [client chairs], [price]", all)
    == "Jo, [client chairs], [price]"
}

test "a blank with any label blocks a release, and any clone fills it in if it can" {
  with_server(() => {
    (northwind, harbour, _) = firm.three_clients()
    path = firm.bid(
      northwind,
      "[client sponsor], [client address], [client sponsor], [client first name]",
    )
    expect firm.flags(admin(), path)
      == ["blank [client address]", "blank [client sponsor]", "blank [client first name]"]
    expect firm.text_of(firm.cloned(path, northwind))
      == "Derek Hale, [client address], Derek Hale, Priya"
    expect firm.text_of(firm.cloned(path, harbour))
      == "[client sponsor], [client address], [client sponsor], Tom"
    expect approve(admin(), firm.bid(harbour, "[client sponsor]")).text_at("code") == "flagged"
  })
}

test "a blank that's left in blocks a release" {
  with_server(() => {
    path = new_proposal(admin(), new_client("Globex"))
    _ = write_section(admin(), path, "Dear [client contact], it costs $[price].")
    expect firm.flags(admin(), path) == ["blank [price]", "blank [client contact]"]
    expect approve(admin(), path).text_at("code") == "flagged"
  })
}

test "a text's blanks are flagged once each: the price, the contact, the address and then the rest" {
  with_server(() => {
    (_, globex) = discount_clients()
    text =
      "[client sponsor] [client address] [client contact] [price] [client office] [client contact]"
    expect flags(admin(), bid(globex, text)) == [
      "blank [price]",
      "blank [client contact]",
      "blank [client address]",
      "blank [client sponsor]",
      "blank [client office]",
    ]
  })
}
