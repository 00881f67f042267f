import json
import keys
import server/scenarios { Reply }
import ./firm {
  admin, approve, clone_for, column, hire, include_biography, include_study, new_client,
  new_proposal, new_study, path_of, set_reuse, write_section,
}
import ./main { with_server }

with scenarios
with Keys, KeyChecks = firm.test_keys()

test "a clone is a draft of the cloner's, with the new client's details" {
  with_server(() => {
    (ann, bo) = (hire("Ann Lee").calls, hire("Bo Chan"))
    acme = ann.post("/clients", `{"name": "Acme", "contact": "Jo Bloggs"}`).int_at("id")
    globex = ann.post("/clients", `{"name": "Globex", "contact": "Sam Roe"}`).int_at("id")
    source = new_proposal(ann, acme, "A plan for Acme")
    _ = write_section(ann, source, "Dear Jo Bloggs, Acme can grow.")
    expect approve(admin(), source).status() == 200

    made = clone_for(bo.calls, source, globex)
    expect made.text_at("title") == "A plan for Globex" and made.text_at("status") == "draft"
    expect made.int_at("author_id") == bo.id and made.int_at("source_id") == 1
    expect column(ann.get(path_of(made)), "parts", "text") == ["Dear Sam Roe, Globex can grow."]
    expect approve(admin(), path_of(made)).status() == 200
    expect clone_for(ann, source, 99).status() == 404
  })
}

test "prices, comments and confidential sections stay behind, even for the same client" {
  with_server(() => {
    (ann, acme, globex) = (hire("Ann Lee").calls, new_client("Acme", "named"), new_client("Globex"))
    source = new_proposal(ann, acme, "The £7,777 plan")
    _ = ann.post(
      "{source}/sections",
      `{"heading": "Fees", "text": "A day is $777.", "price": 77777}`,
    )
    _ = ann.post(
      "{source}/sections",
      `{"heading": "Secret", "text": "Secret", "is_confidential": true}`,
    )
    expect ann.post("{source}/comments", `{"text": "Secret"}`).status() == 201

    made = clone_for(ann, source, each(acme, globex))
    expect column(made, "changes", "change") == ["price_removed", "dropped_as_confidential"]
    expect column(made, "parts", "text") == ["A day is $[price]."]
    for reply in [made, ann.get(path_of(made)), ann.get("{path_of(made)}/comments")] {
      expect reply.status() < 300 and not reply.body.contains("77") and not reply.contains("Secret")
    }
  })
}

test "a section that's priced or made confidential by a PATCH is cloned as one" {
  with_server(() => {
    source = new_proposal(admin(), new_client("Acme"))
    for patch in [`{"price": 9500}`, `{"is_confidential": true}`] {
      part = "{source}/parts/{write_section(admin(), source, "To come.")}"
      expect admin().patch(part, patch).status() == 200
      expect admin().patch(part, `{"text": "A day is 950."}`).status() == 200
    }

    made = clone_for(admin(), source, new_client("Globex"))
    expect column(made, "parts", "text") == ["A day is [price]."]
  })
}

test "each case study is cloned in the version that its client allows today" {
  with_server(() => {
    (acme, globex) = (new_client("Acme"), new_client("Globex"))
    source = new_proposal(admin(), acme)
    _ = include_study(admin(), source, new_study(acme, "Acme grew.", "A bank grew."))
    _ = include_study(admin(), source, new_study(acme, "Acme won."))
    expect column(clone_for(admin(), source, globex), "parts", "text").is_empty()
    expect column(clone_for(admin(), source, acme), "parts", "text") == ["Acme grew.", "Acme won."]

    set_reuse(acme, "anonymous")
    anonymous = clone_for(admin(), source, globex)
    expect column(anonymous, "parts", "text") == ["A bank grew."] and not anonymous.contains("Acme")
    expect column(anonymous, "changes", "change") == ["version_changed", "dropped_as_not_permitted"]

    set_reuse(acme, "named")
    expect column(clone_for(admin(), path_of(anonymous), globex), "parts", "text") == ["Acme grew."]
  })
}

test "a clone flags the names that are left, and the staff who have gone" {
  with_server(() => {
    bo = hire("Bo Chan", biography: "Advised Acme.")
    source = new_proposal(admin(), new_client("Acme"))
    _ = (write_section(admin(), source, "See acme.com."), include_biography(admin(), source, bo))
    firm.dismiss(bo)

    made = clone_for(admin(), source, new_client("Globex"))
    expect column(made, "parts", "text") == ["See acme.com.", "Advised Acme."]
    expect column(made, "flags", "problem") == ["client_name", "departed_staff", "client_name"]
    expect approve(admin(), path_of(made)).text_at("code") == "flagged"
  })
}

test "the previous client's name is flagged in a section even if it's permitted, but doesn't block" {
  with_server(() => {
    acme = new_client("Acme", "named")
    source = new_proposal(admin(), acme)
    _ = write_section(admin(), source, "See acme.com.")
    _ = include_study(admin(), source, new_study(acme, "Acme grew."))
    expect firm.flags(admin(), path_of(clone_for(admin(), source, acme))).is_empty()

    path = path_of(clone_for(admin(), source, new_client("Globex")))
    expect firm.flags(admin(), path) == ["leftover_name acme"]
    expect approve(admin(), path).status() == 200
  })
}

test "editing a clone leaves its source alone" {
  with_server(() => {
    (ann, acme) = (hire("Ann Lee"), new_client("Acme", "named"))
    source = new_proposal(ann.calls, acme)
    _ = (write_section(ann.calls, source, "Text"), include_biography(ann.calls, source, ann))
    _ = include_study(ann.calls, source, new_study(acme, "Acme grew."))
    if each(true, false) { expect approve(admin(), source).status() == 200 }
    before = ann.calls.get(source).body

    made = clone_for(ann.calls, source, new_client("Globex"))
    path = path_of(made)
    expect ann.calls.patch(path, `{"title": "New"}`).status() == 200
    expect ann.calls.put("{path}/order", `{"part_ids": [6, 5, 4]}`).status() == 204
    for at in 0..3 {
      part = "{path}/parts/{made.int_at("parts.{at}.id")}"
      expect ann.calls.patch(part, `{"heading": "New", "text": "New"}`).status() == 200
      expect ann.calls.get(source).body == before
      expect ann.calls.delete(part).status() == 204
    }

    expect ann.calls.delete(path).status() == 204
    expect ann.calls.get(source).body == before
  })
}

test "a released clone outlasts its source" {
  with_server(() => {
    source = new_proposal(admin(), new_client("Acme"))
    path = path_of(clone_for(admin(), source, new_client("Globex")))
    expect approve(admin(), path).status() == 200
    before = admin().get(path).body
    expect admin().delete(source).status() == 204
    expect admin().get(path).body == before
  })
}

test "a clone that would be too long is refused, and leaves nothing" {
  with_server(() => {
    source = new_proposal(admin(), new_client("Acme"))
    _ = write_section(admin(), source, "Acme ".repeat(300))
    expect clone_for(admin(), source, new_client("G".repeat(200))).text_at("code") == "too_long"
    expect admin().get("/proposals").int_at("items.size") == 1
  })
}

test "a retry doesn't clone twice, even if a reply is lost" {
  set_time_limit(120s)
  with_server(() => {
    (source, globex) = (new_proposal(admin(), new_client("Acme")), new_client("Globex"))
    _ = write_section(admin(), source, "For Acme")
    keyed = admin().with_header("idempotency-key", "k")
    _ = simulate(only: [:lost_reply], () => clone_for(keyed, source, globex))
    expect column(clone_for(keyed, source, globex), "parts", "text") == ["For Globex"]
    expect admin().get("/proposals").int_at("items.size") == 2
  })
}

// ## Sections about fees

const rate_card: Str = "Grade | Days | Day rate (£)\nPartner | 5 | 1,800\nManager | 20 | 950"

// Registers the clients that these scenes mention, and returns Acme and Globex.
fn fee_clients() -> (Int, Int) {
  _ = (new_client("Studio 360", "named"), new_client("Dollar Depot", "named"))
  acme = `{"name": "Acme", "contact": "Jo Bloggs", "address": "140 Mill Road, Leeds"}`
  globex = `{"name": "Globex", "contact": "Sam Roe", "address": "900 Elm Street"}`
  (admin().post("/clients", acme).int_at("id"), admin().post("/clients", globex).int_at("id"))
}

test "a rate card stays behind, even for the same client, and its blanks block the release" {
  with_server(() => {
    (acme, globex) = fee_clients()
    source = new_proposal(admin(), acme)
    _ = write_section(admin(), source, rate_card, "Fees", 28000)
    before = admin().get(source).body

    path = path_of(clone_for(admin(), source, each(globex, acme)))
    expect column(admin().get(path), "parts", "text")
      == ["Grade | Days | Day rate (£)\nPartner | 5 | [price]\nManager | 20 | [price]"]
    expect firm.flags(admin(), path) == ["blank [price]"]
    expect approve(admin(), path).status() == 409
    expect admin().get(source).body == before
  })
}

test "a currency with no number beside it makes just its own section one about fees" {
  with_server(() => {
    (acme, globex) = fee_clients()
    source = new_proposal(admin(), acme)
    _ = write_section(admin(), source, "Our fee is 48,000 US dollars.")
    _ = write_section(admin(), source, "Total (GBP): 48,000")
    _ = write_section(admin(), source, "Partner\t£\t1,800")
    _ = write_section(
      admin(),
      source,
      "Phase 1 is 48k and phase 2 is 95.50, due in 30 days from March 2027.",
      "Fees (£)",
    )
    _ = write_section(admin(), source, "Our day rate is 1,200.")

    expect column(clone_for(admin(), source, globex), "parts", "text") == [
      "Our fee is [price] US dollars.",
      "Total (GBP): [price]",
      "Partner\t£\t[price]",
      "Phase 1 is [price] and phase 2 is [price], due in 30 days from March [price].",
      "Our day rate is 1,200.",
    ]
  })
}

test "a section with a price is about fees, and the names and addresses in it aren't numbers" {
  with_server(() => {
    (acme, globex) = fee_clients()
    source = new_proposal(admin(), acme)
    _ = write_section(admin(), source, "Our day rate is 1,200.", price: 24000)
    _ = write_section(
      admin(),
      source,
      "Invoice Acme at 140 Mill Road, Leeds. Studio 360 will bill 2,500.",
      price: 2500,
    )

    expect column(clone_for(admin(), source, globex), "parts", "text") == [
      "Our day rate is [price].",
      "Invoice Globex at 900 Elm Street. Studio 360 will bill [price].",
    ]
  })
}

test "a currency beside a number, or beside its blank, doesn't make a section one about fees" {
  with_server(() => {
    (acme, globex) = fee_clients()
    source = new_proposal(admin(), acme)
    _ = write_section(admin(), source, "In 2026 we saved £5m across 1,200 branches.")

    made = clone_for(admin(), source, globex)
    for reply in [made, clone_for(admin(), path_of(made), acme)] {
      expect column(reply, "parts", "text") == ["In 2026 we saved £[price] across 1,200 branches."]
    }
  })
}

test "a client's name isn't a currency" {
  with_server(() => {
    (acme, globex) = fee_clients()
    source = new_proposal(admin(), acme)
    _ = write_section(admin(), source, "Dollar Depot has 1,200 shops.")

    made = clone_for(admin(), source, each(globex, acme))
    expect column(made, "parts", "text") == ["Dollar Depot has 1,200 shops."]
    expect made.int_at("flags.size") == 0
  })
}

test "a title that's carried over is judged by itself, and a new one is kept" {
  with_server(() => {
    (acme, globex) = fee_clients()
    source = new_proposal(admin(), acme, "Audit for Acme at 48,000 US dollars")
    _ = write_section(admin(), source, "We have 1,200 staff.")

    made = clone_for(admin(), source, globex)
    expect made.text_at("title") == "Audit for Globex at [price] US dollars"
    expect column(made, "parts", "text") == ["We have 1,200 staff."]

    titled = json.object().put("client_id", globex).put("title", "At 52,000 US dollars").finish()
    expect admin().post("{source}/clone", titled).text_at("title") == "At 52,000 US dollars"

    plan = new_proposal(admin(), acme, "The 2027 plan")
    _ = write_section(admin(), plan, rate_card, "Fees", 28000)
    expect clone_for(admin(), plan, globex).text_at("title") == "The 2027 plan"
  })
}

test "a biography and a case study keep their numbers, whatever currency they mention" {
  with_server(() => {
    (acme, globex) = fee_clients()
    text = "Saved 48,000 US dollars in 2026."
    source = new_proposal(admin(), acme)
    _ = include_biography(admin(), source, hire("Bo Chan", biography: text))
    _ = include_study(admin(), source, new_study(new_client("Initech", "named"), text))
    expect column(clone_for(admin(), source, globex), "parts", "text") == [text, text]
  })
}

// ## Details that aren't swapped

test "the previous client's contact is flagged if a line break keeps it from being swapped" {
  with_server(() => {
    (acme, globex) = fee_clients()
    source = new_proposal(admin(), acme)
    _ = write_section(admin(), source, "We met Jo\nBloggs.")

    path = path_of(clone_for(admin(), source, globex))
    expect firm.flags(admin(), path) == ["leftover_detail Jo\nBloggs"]
    expect approve(admin(), path).status() == 409
  })
}

// Each is found as the contact JP Lee or the address "140 Mill Road, Leeds". The second value is
// what it becomes, if it's swapped.
const detail_forms: List<(Str, Str?)> = [
  ("JP Lee", "Sam Roe"),
  ("JPLee", "Sam Roe"),
  ("J.P. Lee", none),
  ("JP\nLee", none),
  ("JP\tLee", none),
  ("JP** Lee", none),
  ("jp lee", none),
  ("jp.lee", none),
  ("jplee", none),
  ("140 MILL ROAD\nLEEDS", "900 Elm Street"),
  ("140 mill road, leeds", none),
]

test "a contact or an address that's found is either swapped or flagged, wherever it is" {
  with_server(() => {
    (acme, globex) = fee_clients()
    firm.set_reuse(acme, each("named", "none"))
    expect admin().patch("/clients/{acme}", `{"contact": "JP Lee"}`).status() == 200

    for (written, swapped) in detail_forms {
      source = new_proposal(admin(), acme, written)
      _ = write_section(admin(), source, written, heading: written)
      made = clone_for(admin(), source, globex)
      for field in ["title", "parts.0.heading", "parts.0.text"] {
        expect made.text_at(field) == (swapped else written)
      }

      due: List<Text> = if swapped is none {
        List.filled(3, "leftover_detail {written}")
      } else {
        []
      }

      expect firm.flags(admin(), path_of(made)) == due
      expect firm.flags(admin(), path_of(clone_for(admin(), source, acme))).is_empty()
    }
  })
}

test "a detail isn't left over if it's the new client's too, or is part of one that is" {
  with_server(() => {
    (acme, globex) = fee_clients()
    moved = `{"contact": "Jo Bloggs", "address": "Unit 2, 140 Mill Road, Leeds"}`
    expect admin().patch("/clients/{globex}", moved).status() == 200
    source = new_proposal(admin(), acme, "For Jo Bloggs at 140 Mill Road, Leeds")

    made = clone_for(admin(), source, globex)
    expect made.text_at("title") == "For Jo Bloggs at Unit 2, 140 Mill Road, Leeds"
    expect made.int_at("flags.size") == 0
  })
}

// ## Prices in other forms

test "a price stays behind when a word processor has restyled its hyphen" {
  with_server(() => {
    (acme, globex) = fee_clients()
    source = new_proposal(admin(), acme)
    _ = write_section(admin(), source, "A day is £400\u{2011}500.")
    _ = write_section(admin(), source, "There's a 95\u{2010}dollar fee.")
    expect column(clone_for(admin(), source, globex), "parts", "text")
      == ["A day is £[price].", "There's a [price]\u{2010}dollar fee."]
  })
}

test "a price before its sign stays behind, though the next one has that sign in front" {
  with_server(() => {
    (acme, globex) = fee_clients()
    source = new_proposal(admin(), acme)
    _ = write_section(admin(), source, "An hour is 95€ (€80 for juniors).")
    expect column(clone_for(admin(), source, globex), "parts", "text")
      == ["An hour is [price]€ (€[price] for juniors)."]
  })
}

// ## A name's own punctuation

test "a swap takes the signs that a name or an address begins with, and no others" {
  with_server(() => {
    red = `{"name": "(RED)", "aliases": ["Red (UK)", "Jones'"], "address": "#12, Mill Road"}`
    source = new_proposal(admin(), admin().post("/clients", red).int_at("id"))
    _ = write_section(admin(), source, "For (RED), at #12, Mill Road.")
    _ = write_section(admin(), source, "Jones's plan (for Red UK) is here.")
    expect column(clone_for(admin(), source, fee_clients().1), "parts", "text")
      == ["For Globex, at 900 Elm Street.", "Globex's plan (for Globex) is here."]
  })
}

// ## A price beside the previous client's address

// Clones a section with no price from a client at `address`, for Globex or else for itself.
fn clone_from_address(address: Str, text: Str, is_same_client: Bool = false) -> Reply {
  body = json.object().put("name", "Initech").put("address", address).finish()
  previous = admin().post("/clients", body).int_at("id")
  globex = admin().post("/clients", `{"name": "Globex", "address": "9 Elm Street"}`).int_at("id")
  clone_for(admin(), firm.bid(previous, text), if is_same_client { previous } else { globex })
}

test "a price's blank doesn't cut into an address that's swapped" {
  with_server(() => {
    (text, cloned) = each(
      ("Send £5,000 to 140 Mill Road", "Send £[price] to 9 Elm Street"),
      ("£1,140 Mill Road", "£[price] Mill Road"),
    )
    expect clone_from_address("140 Mill Road", text).text_at("parts.0.text") == cloned
  })
}

test "an address that reads as an amount is swapped, and is only blanked for its own client" {
  with_server(() => {
    is_same_client = each(false, true)
    made =
      clone_from_address("14 Pound Lane, Leeds", "Write to 14 Pound Lane, Leeds", is_same_client)
    expect made.text_at("parts.0.text")
      == if is_same_client { "Write to [price] Pound Lane, Leeds" } else { "Write to 9 Elm Street" }
    expect made.int_at("flags.size") == if is_same_client { 1 } else { 0 }
  })
}

// ## Earlier clients

test "a clone lists each earlier client once, in order, and never its own" {
  with_server(() => {
    (a, b, c) = firm.three_clients()
    var path = firm.bid(a, "Text")
    expect firm.earlier_clients(path).is_empty()

    steps: List<(Int, List<Int>)> = [
      (a, []),
      (b, [a]),
      (b, [a]),
      (c, [a, b]),
      (a, [b, c]),
      (c, [b, a]),
    ]
    for (client, earlier) in steps {
      source = path
      path = firm.cloned(source, client)
      expect admin().delete(source).status() == 204
      expect firm.earlier_clients(path) == earlier
    }
  })
}

test "a stored clone starts with its previous client if that's another, even once it's released" {
  main.with_rows_before_details(
    [
      "insert into client (name, aliases) values ('Acme', array[]::text[]), ('Globex', array[]::text[])",
      """
        insert into proposal (client_id, author_id, title, source_client_id)
        values (1, 1, 'First', null), (1, 1, 'Same', 1), (2, 1, 'Draft', 1), (2, 1, 'Released', 1)
        """,
      "update proposal set status = 'released', approved_by = 1, released_at = now() where id = 4",
    ],
    () => {
      expect [1, 2, 3, 4].map(id => firm.earlier_clients("/proposals/{id}")) == [[], [], [1], [1]]
      expect firm.earlier_clients(firm.cloned("/proposals/4", new_client("Hooli"))) == [1, 2]
    },
  )
}

test "a blank with any label blocks a release, and any clone fills it in if it can" {
  with_server(() => {
    (northwind, harbour, _) = firm.three_clients()
    path = firm.bid(
      northwind,
      "[client sponsor], [client address], [client sponsor], [client first name]",
    )
    expect firm.flags(admin(), path)
      == ["blank [client address]", "blank [client sponsor]", "blank [client first name]"]
    expect firm.text_of(firm.cloned(path, northwind))
      == "Derek Hale, [client address], Derek Hale, Priya"
    expect firm.text_of(firm.cloned(path, harbour))
      == "[client sponsor], [client address], [client sponsor], Tom"
    expect approve(admin(), firm.bid(harbour, "[client sponsor]")).text_at("code") == "flagged"
  })
}

// ## Details

test "a clone swaps each detail for the new client's, but not in a staff name" {
  with_server(() => {
    (northwind, harbour, _) = firm.three_clients()
    if each(false, true) {
      expect admin().patch("/staff/2", `{"has_left": true}`).contains("Priya Shah")
    }

    source = firm.bid(
      northwind,
      `Dear Priya, Priya Shah will lead Project Falcon for Northwind Building Society ("Northwind"). Priya Raman owns Falcon.`,
    )
    before = admin().get(source).body

    path = firm.cloned(source, harbour)
    expect firm.text_of(path)
      == `Dear Tom, Priya Shah will lead Project Tide for Harbour Health Trust ("Harbour"). Tom Okafor owns Project Tide.`
    has_left = admin().get("/staff").json_at("items.0.has_left") == "true"
    expect firm.flags(admin(), path).join("")
      == if has_left { "departed_staff Priya Shah" } else { "" }
    expect approve(admin(), path).json_at("accepted") == "[]"
    expect admin().get(source).body == before
  })
}

test "a detail that the new client lacks is a blank until a later clone, but an alias is its name" {
  with_server(() => {
    (northwind, _, globex) = firm.three_clients()
    path = firm.cloned(firm.bid(northwind, "Derek Hale speaks for Northwind"), globex)
    expect firm.flags(admin(), path) == ["blank [client sponsor]"]
    expect approve(admin(), path).status() == 409
    expect firm.approve_accepting(path, ["[client sponsor]"]).status() == 409

    firm.set_details(globex, ["sponsor: Ann Wu", "sponsor: Ms Wu"])
    expect firm.text_of(path) == "[client sponsor] speaks for Globex"
    again = firm.cloned(path, globex)
    expect firm.text_of(again) == "Ann Wu speaks for Globex"
      and firm.flags(admin(), again).is_empty()
  })
}

test "former details are swapped, and are never swapped in" {
  with_server(() => {
    (northwind, harbour, _) = firm.three_clients()
    change =
      json.object().put("contact", "Lee Park").put("details", firm.pairs(["sponsor: Mo Khan"]))
    expect admin().patch("/clients/{northwind}", change.finish()).status() == 200
    met = firm.bid(northwind, "Priya Raman and Lee Park met Derek Hale")
    expect firm.text_of(firm.cloned(met, harbour))
      == "Tom Okafor and Tom Okafor met [client sponsor]"
    expect firm.text_of(firm.cloned(firm.bid(harbour, "Ask Tom"), northwind))
      == "Ask [client first name]"

    firm.set_details(northwind, [], "former_details")
    path = firm.cloned(firm.bid(northwind, "Ask Derek Hale"), harbour)
    expect firm.text_of(path) == "Ask Derek Hale" and firm.flags(admin(), path).is_empty()
  })
}

test "prices are blanked before details are swapped, and a client's own clone keeps them" {
  with_server(() => {
    (northwind, harbour, _) = firm.three_clients()
    cases: List<(Str, Int?, Str)> = [
      ("Call 0113 496 0000 about £900", none, "Call [client phone] about £[price]"),
      ("Meet in Room 400", none, "Meet in [client office]"),
      ("Meet in Room 400", 500, "Meet in Room [price]"),
    ]
    for (text, price, cloned) in cases {
      expect firm.text_of(firm.cloned(firm.bid(northwind, text, price), harbour)) == cloned
    }

    own = firm.cloned(firm.bid(northwind, "Dear Priya"), northwind)
    expect firm.text_of(own) == "Dear Priya" and firm.flags(admin(), own).is_empty()
    expect firm.earlier_clients(own).is_empty()
  })
}
