// Which sections are about fees, and which numbers they lose on top of those beside a currency.
import json
import keys
import server/scenarios
import ./firm {
  admin, approve, bid, clone_for, cloned, column, discount_clients, fee_clients, flags, hire,
  include_biography, include_study, new_client, new_proposal, new_study, path_of, text_of,
  write_section,
}
import ./main { with_server }
import ./prices

with scenarios
with Keys, KeyChecks = firm.test_keys()

const rate_card: Str = "Grade | Days | Day rate (£)\nPartner | 5 | 1,800\nManager | 20 | 950"

test "a rate card stays behind, even for the same client, and its blanks block the release" {
  with_server(() => {
    (acme, globex) = fee_clients()
    source = new_proposal(admin(), acme)
    _ = write_section(admin(), source, rate_card, "Fees", 28000)
    before = admin().get(source).body

    path = path_of(clone_for(admin(), source, each(globex, acme)))
    expect column(admin().get(path), "parts", "text")
      == ["Grade | Days | Day rate (£)\nPartner | 5 | [price]\nManager | 20 | [price]"]
    expect firm.flags(admin(), path) == ["blank [price]"]
    expect approve(admin(), path).status() == 409
    expect admin().get(source).body == before
  })
}

test "a price of 0 makes a section one about fees" {
  with_server(() => {
    (acme, globex) = discount_clients()
    free = clone_for(admin(), bid(acme, "A day is 950.", price: 0), globex)
    expect column(free, "parts", "text") == ["A day is [price]."]
    expect column(free, "changes", "change") == ["price_removed"]

    unpriced = cloned(bid(acme, "A day is 950."), globex)
    expect text_of(unpriced) == "A day is 950." and flags(admin(), unpriced).is_empty()
  })
}

test "a currency with no number beside it makes just its own section one about fees" {
  with_server(() => {
    (acme, globex) = fee_clients()
    source = new_proposal(admin(), acme)
    _ = write_section(admin(), source, "Our fee is 48,000 US dollars.")
    _ = write_section(admin(), source, "Total (GBP): 48,000")
    _ = write_section(admin(), source, "Partner\t£\t1,800")
    _ = write_section(
      admin(),
      source,
      "Phase 1 is 48k and phase 2 is 95.50, due in 30 days from March 2027.",
      "Fees (£)",
    )
    _ = write_section(admin(), source, "Our day rate is 1,200.")

    expect column(clone_for(admin(), source, globex), "parts", "text") == [
      "Our fee is [price] US dollars.",
      "Total (GBP): [price]",
      "Partner\t£\t[price]",
      "Phase 1 is [price] and phase 2 is [price], due in 30 days from March [price].",
      "Our day rate is 1,200.",
    ]
  })
}

test "a currency beside a number, or beside its blank, doesn't make a section one about fees" {
  with_server(() => {
    (acme, globex) = fee_clients()
    source = new_proposal(admin(), acme)
    _ = write_section(admin(), source, "In 2026 we saved £5m across 1,200 branches.")

    made = clone_for(admin(), source, globex)
    for reply in [made, clone_for(admin(), path_of(made), acme)] {
      expect column(reply, "parts", "text") == ["In 2026 we saved £[price] across 1,200 branches."]
    }
  })
}

test "a title that's carried over is judged by itself, and a new one is kept" {
  with_server(() => {
    (acme, globex) = fee_clients()
    source = new_proposal(admin(), acme, "Audit for Acme at 48,000 US dollars")
    _ = write_section(admin(), source, "We have 1,200 staff.")

    made = clone_for(admin(), source, globex)
    expect made.text_at("title") == "Audit for Globex at [price] US dollars"
    expect column(made, "parts", "text") == ["We have 1,200 staff."]

    titled = json.object().put("client_id", globex).put("title", "At 52,000 US dollars").finish()
    expect admin().post("{source}/clone", titled).text_at("title") == "At 52,000 US dollars"

    plan = new_proposal(admin(), acme, "The 2027 plan")
    _ = write_section(admin(), plan, rate_card, "Fees", 28000)
    expect clone_for(admin(), plan, globex).text_at("title") == "The 2027 plan"
  })
}

test "a biography and a case study keep their numbers, whatever currency they mention" {
  with_server(() => {
    (acme, globex) = fee_clients()
    text = "Saved 48,000 US dollars in 2026."
    source = new_proposal(admin(), acme)
    _ = include_biography(admin(), source, hire("Bo Chan", biography: text))
    _ = include_study(admin(), source, new_study(new_client("Initech", "named"), text))
    expect column(clone_for(admin(), source, globex), "parts", "text") == [text, text]
  })
}

// ## Judging one text

test "in a text about fees, each number is judged by its own digits and scale" {
  (written, blanked) = each(
    ("99, 100, 9.9, 9.99, 100%", "99, [price], 9.9, [price], [price]%"),
    ("1 800, 80'000, 1.250,50 and 1,20,000", "[price], [price], [price] and [price]"),
    ("2 thousand million, 5万, a 2-million budget", "[price], [price], a [price] budget"),
    ("10-20 days, 5 to 10 weeks, 5 km", "10-20 days, 5 to 10 weeks, 5 km"),
    ("Phase 1 - 4,800, or 800–950", "Phase 1 - [price], or [price]–[price]"),
    ("40-50k, or 40 to 50 thousand", "[price]-[price], or [price] to [price]"),
    ("Manager   20   950", "Manager   20   [price]"),
    ("٩٥ and ٩٥٠, ９５ and ９５０", "٩٥ and [price], ９５ and [price]"),
    ("£5, £400-500, £2-million", "£[price], £[price], £[price]"),
  )
  expect prices.blank_out_fees(written, []) == blanked
}

test "each currency needs a number or a blank beside it" {
  expect prices.has_lone_currency(
    each("$", "£5 or (£)", "USD $500", "Paid in euros. 12 weeks."),
    [],
  )
  expect not prices.has_lone_currency(
    each("", "$500 USD", "5 € 6", "Phase 2 $500", "EUR: **[price]**", "$.[price]", "[price]円"),
    [],
  )
}

test "in a text about fees, no digit of a large number is left" (before: Text, after: Text) {
  if (before + after).contains("7") { return }
  price = each("777", "7,777.77", "77 777", "7.7m")
  expect not prices.blank_out_fees("{before} {price} {after}", []).contains("7")
}
