// Where a clone leaves a number or a currency alone, because it's in a name or an address.
import json
import keys
import server/scenarios { Reply }
import ./carry { Carrier }
import ./clients { Client, Profile, Reuse }
import ./content { Part }
import ./fields { Body, Name }
import ./firm {
  admin, bid, clone_for, cloned, column, discount_clients, fee_clients, new_client, new_proposal,
  text_of, write_section,
}
import ./main { with_server }
import ./prices
import ./samples { acme_to, carrier, client, plain_carrier }

with scenarios
with Keys, KeyChecks = firm.test_keys()

// ## Names, contacts and addresses in a text about fees

test "a section with a price is about fees, and the names and addresses in it aren't numbers" {
  with_server(() => {
    (acme, globex) = fee_clients()
    source = new_proposal(admin(), acme)
    _ = write_section(admin(), source, "Our day rate is 1,200.", price: 24000)
    _ = write_section(
      admin(),
      source,
      "Invoice Acme at 140 Mill Road, Leeds. Studio 360 will bill 2,500.",
      price: 2500,
    )

    expect column(clone_for(admin(), source, globex), "parts", "text") == [
      "Our day rate is [price].",
      "Invoice Globex at 900 Elm Street. Studio 360 will bill [price].",
    ]
  })
}

test "a client's name isn't a currency" {
  with_server(() => {
    (acme, globex) = fee_clients()
    source = new_proposal(admin(), acme)
    _ = write_section(admin(), source, "Dollar Depot has 1,200 shops.")

    made = clone_for(admin(), source, each(globex, acme))
    expect column(made, "parts", "text") == ["Dollar Depot has 1,200 shops."]
    expect made.int_at("flags.size") == 0
  })
}

// Returns what the text of a section with a price becomes for Globex.
fn priced(text: Body) -> Text {
  section = Part { kind: :section(false, 1000, false), heading: "Fees", text }
  acme_to(is_same_client: false).carry(section)?.text else panic("a section is carried")
}

test "a number next to a name is judged without it" {
  expect priced("Studio 360  950, Studio 360-20, 5  140 Mill Road, Leeds")
    == "Studio 360  [price], Studio 360-20, 5  900 Elm Street"
}

test "a permitted name shelters nothing after digits and a comma, and its later numbers after a space" {
  with_server(() => {
    (acme, globex) = discount_clients()
    _ = new_client("100 Group 2000", "named")
    for (text, expected) in [
      ("See 100 Group 2000.", "See 100 Group 2000."),
      ("See 1,100 Group 2000.", "See [price] Group [price]."),
      ("See 1 100 Group 2000.", "See [price] Group 2000."),
    ] {
      expect text_of(cloned(bid(acme, text, price: 1000), globex)) == expected
    }
  })
}

test "a number that goes on into a name, or out of it, is judged whole" {
  expect priced("Studio 360 950, 5 140 Mill Road, Leeds, 3M K, 1.3M")
    == "Studio [price], [price] Mill Road, Leeds, [price] K, [price]"
}

test "the new client's details are kept where the source already has them" {
  expect priced("900 Elm Street, for 900") == "900 Elm Street, for [price]"
  expect acme_to(is_same_client: false).carry_title("Sam Pound in 2027") == "Sam Pound in 2027"
}

test "the previous client's contact is swapped, but a currency in it counts" {
  (acme, globex) = (client(1, "Acme", :named, "Jo Pound"), client(2, "Globex", :named, "Sam Roe"))
  expect plain_carrier(acme, globex).carry_title("Jo Pound in 2027") == "Sam Roe in [price]"
}

test "a name that may be there by chance only keeps its digits if it will be flagged" {
  (acme, globex) = (client(1, "Acme", :named), client(2, "Globex", :named))
  (reuse, expected) = each(
    (Reuse.named, "In GBP. Studio | [price], [price], 3M"),
    (Reuse.anonymous, "In GBP. Studio | 360, [price], 3M"),
  )
  others = [client(3, "Studio 360", reuse), client(4, "3M", reuse)]
  expect plain_carrier(acme, globex, others).carry_title("In GBP. Studio | 360, 1.3M, 3M")
    == expected
}

test "a number beside a currency is blanked even in a name, which doesn't count as its amount" {
  expect acme_to(is_same_client: false).carry_title("Studio 360 USD, in 2027")
    == "Studio [price] USD, in [price]"
}

test "one in the previous client's address isn't, since that's swapped" {
  expect acme_to(is_same_client: false).carry_title("£5,000 to 140 Mill Road, Leeds")
    == "£[price] to 900 Elm Street"
}

// ## Amounts right against the previous client's address

// Clones a section with no price from a client at `address`, for Globex or else for itself.
fn clone_from_address(address: Str, text: Str, is_same_client: Bool = false) -> Reply {
  body = json.object().put("name", "Initech").put("address", address).finish()
  previous = admin().post("/clients", body).int_at("id")
  globex = admin().post("/clients", `{"name": "Globex", "address": "9 Elm Street"}`).int_at("id")
  clone_for(admin(), firm.bid(previous, text), if is_same_client { previous } else { globex })
}

test "a price's blank doesn't cut into an address that's swapped" {
  with_server(() => {
    (text, cloned) = each(
      ("Send £5,000 to 140 Mill Road", "Send £[price] to 9 Elm Street"),
      ("£1,140 Mill Road", "£[price] Mill Road"),
    )
    expect clone_from_address("140 Mill Road", text).text_at("parts.0.text") == cloned
  })
}

test "an address that reads as an amount is swapped, and is only blanked for its own client" {
  with_server(() => {
    is_same_client = each(false, true)
    made =
      clone_from_address("14 Pound Lane, Leeds", "Write to 14 Pound Lane, Leeds", is_same_client)
    expect made.text_at("parts.0.text")
      == if is_same_client { "Write to [price] Pound Lane, Leeds" } else { "Write to 9 Elm Street" }
    expect made.int_at("flags.size") == if is_same_client { 1 } else { 0 }
  })
}

// What's before or after an address, and what a clone makes of it.
const leads: List<(Str, Str)> = [
  ("At ", "At "),
  ("£", "£"),
  ("USD ", "USD "),
  ("£5,000 to ", "£[price] to "),
  ("£40-50k to ", "£[price] to "),
  ("£5 - ", "£[price] - "),
  ("£5–", "£[price]–"),
  ("£5k ", "£[price] "),
  ("£5  ", "£[price]  "),
  ("Acme Inc. gets 95 EUR, ", "Globex gets [price] EUR, "),
]

const tails: List<(Str, Str)> = [
  ("", ""),
  (" EUR", " EUR"),
  (" to 5,000 euros", " to [price] euros"),
  ("-20k€", "-[price]€"),
  (", for $95", ", for $[price]"),
]

const addresses: List<Text> = [
  "140 Mill Road",
  "Mill Road 140",
  "14 Pound Lane",
  "10-12 Euro Park 7",
  "1400 K Street",
  "Unit 5 Dollar Way, Leeds",
]

fn moving_from(address: Name, others: [Client] = []) -> Carrier {
  acme = client(1, "Acme Inc.", :no_reuse, address: address)
  plain_carrier(acme, client(2, "Globex", :no_reuse, address: "9 Pound St"), others)
}

test "an address is swapped whole whatever amounts are against it, and they're still blanked" {
  address = each(addresses)
  to_globex = moving_from(address)
  for (lead, cloned_lead) in leads {
    for (tail, cloned_tail) in tails {
      text = "{lead}{address}{tail}"
      expect (text, carry.rewritten(to_globex, text, is_about_fees: false))
        == (text, "{cloned_lead}9 Pound St{cloned_tail}")
      expect (text, carry.rewritten(to_globex, text, is_about_fees: true))
        == (text, "{cloned_lead}9 Pound St{cloned_tail}")
    }
  }
}

test "an address that begins or ends inside a longer number is blanked with it" {
  (address, text, cloned) = each(
    ("140 Mill Road", "£1,140 Mill Road", "£[price] Mill Road"),
    ("140 Mill Road", "£1.140 Mill Road", "£[price] Mill Road"),
    ("140 Mill Road", "£1’140 Mill Road", "£[price] Mill Road"),
    ("140 Mill Road", "£1 140 Mill Road", "£[price] Mill Road"),
    ("Mill Road 140", "Mill Road 140,000 EUR", "Mill Road [price] EUR"),
    ("Mill Road 140", "Mill Road 140k EUR", "Mill Road [price] EUR"),
    ("Million Road", "£5 Million Road", "£[price] Road"),
    ("14 Pound Lane", "£1,14 Pound Lane or 14 Pound Lane", "£[price] Pound Lane or 9 Pound St"),
  )
  expect moving_from(address).carry_title(text) == cloned
}

test "an address that won't be swapped still loses its amount" {
  (other, text) = each(
    ("Hooli", "£5 to 140 mill road"),
    ("140 Mill Road Studios", "£5 to 140 Mill Road Studios"),
    ("Pound 140", "Pound 140 Mill Road"),
    ("Price to 140", "£5 to 140 Mill Road"),
  )
  expect moving_from("140 Mill Road", [client(3, other, :named)]).carry_title(text)
    == prices.blank_out(text)
}

test "a name beside an amount is still blanked, even if it's swapped for the same text" {
  acme = client(1, "360 Studios", :no_reuse, address: "14 Pound Lane")
  globex = client(2, "9 Elm Street", :no_reuse, address: "9 Elm Street")
  expect plain_carrier(acme, globex).carry_title("£5 to 360 Studios, 14 Pound Lane")
    == "£[price] Studios, 9 Elm Street"
}

// ## The lists of details shelter no number

test "prices are blanked before details are swapped, and a client's own clone keeps them" {
  with_server(() => {
    (northwind, harbour, _) = firm.three_clients()
    cases: List<(Str, Int?, Str)> = [
      ("Call 0113 496 0000 about £900", none, "Call [client phone] about £[price]"),
      ("Meet in Room 400", none, "Meet in [client office]"),
      ("Meet in Room 400", 500, "Meet in Room [price]"),
    ]
    for (text, price, cloned) in cases {
      expect firm.text_of(firm.cloned(firm.bid(northwind, text, price), harbour)) == cloned
    }

    own = firm.cloned(firm.bid(northwind, "Dear Priya"), northwind)
    expect firm.text_of(own) == "Dear Priya" and firm.flags(admin(), own).is_empty()
    expect firm.earlier_clients(own).is_empty()
  })
}

fn from_acme_with(current: [Str]) -> Carrier {
  acme = client(1, "Acme", :no_reuse, address: "Mill Road 140")
  globex = client(2, "Globex", :no_reuse, address: "9 Elm St")
  to = Profile(globex, firm.pairs(["office: Room 900", "fund: Euro Fund"]))
  carrier(Profile(acme, firm.pairs(current)), to)
}

test "neither client's listed details keep a number, or hide a currency or an address" {
  to_globex =
    from_acme_with(["office: Old Mill Road 140", "fund: Pound Fund", "address: 14 Euro Park"])
  for (text, cloned) in [
    ("Pound Fund 2027", "Euro Fund [price]"),
    ("Euro Fund, Room 900", "Euro Fund, Room [price]"),
    ("At 14 Euro Park", "At [price] Euro Park"),
    ("Old Mill Road 140 EUR", "Room 900 EUR"),
  ] {
    expect to_globex.carry_title(text) == cloned
  }
}

test "an address loses its amount if a detail stops its swap" {
  expect from_acme_with(["office: The Very Old Mill"]).carry_title("The Very Old Mill Road 140 EUR")
    == "Room 900 Road [price] EUR"
  expect from_acme_with(["office: Leeds Mill Road 140"]).carry_title("Leeds. Mill Road 140 EUR")
    == "Leeds. Mill Road [price] EUR"
}
