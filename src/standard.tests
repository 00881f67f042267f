// Standard sections, which read the same for every client.
import json
import keys
import server/scenarios
import ./firm {
  admin, approve, bid, cloned, flags, hire, include_biography, include_study, new_client,
  new_proposal, text_of, write_section,
}
import ./main { with_server }

with scenarios
with Keys, KeyChecks = firm.test_keys()

// Returns whether each part is standard.
fn marks(proposal: Str) -> List<Bool> {
  shown = admin().get(proposal)
  List.filled_by(
    shown.int_at("parts.size"),
    at => json.decode<Bool>(shown.json_at("parts.{at}.is_standard")),
  )
}

// ## Marking a section

test "a section is standard if it's added or patched as one, and stays so when its text changes" {
  with_server(() => {
    path = new_proposal(admin(), new_client("Acme"))
    first = "{path}/parts/{write_section(admin(), path, "One", is_standard: true)}"
    second = "{path}/parts/{write_section(admin(), path, "Two")}"
    expect marks(path) == [true, false]

    expect admin().patch(first, `{"text": "New"}`).json_at("is_standard") == "true"
    expect admin().patch(second, `{"is_standard": true}`).text_at("text") == "Two"
    expect marks(path) == [true, true]

    for body in [`{"is_standard": "yes"}`, `{"is_standard": null}`] {
      expect admin().patch(first, body).status() == 400
    }

    expect admin().get(path).int_at("revision") == 5
  })
}

test "a biography or a case study can't be made standard" {
  with_server(() => {
    acme = new_client("Acme")
    path = new_proposal(admin(), acme)
    biography = include_biography(admin(), path, hire("Ann Lee"))
    study = include_study(admin(), path, firm.new_study(acme, "Acme grew."))
    for added in [biography, study] {
      part = "{path}/parts/{added.int_at("id")}"
      expect admin().patch(part, `{"is_standard": true}`).status() == 400
      expect admin().patch(part, `{"is_standard": false}`).status() == 200
    }

    expect marks(path) == [false, false]
  })
}

test "marking is an edit, so it's for editors, and for drafts" {
  with_server(() => {
    path = new_proposal(admin(), new_client("Acme"))
    part = "{path}/parts/{write_section(admin(), path, "Text")}"
    expect hire("Ann Lee").calls.patch(part, `{"is_standard": true}`).status() == 403
    expect approve(admin(), path).status() == 200
    expect admin().patch(part, `{"is_standard": true}`).status() == 409
    expect marks(path) == [false]
  })
}

test "a part that was already stored isn't standard, even if it's released" {
  main.with_rows_before_details(
    [
      "insert into client (name, aliases) values ('Acme', array[]::text[])",
      "insert into proposal (client_id, author_id, title) values (1, 1, 'Draft'), (1, 1, 'Released')",
      """
        insert into part (proposal_id, position, kind, heading, text, is_confidential)
        select id, 1, 'section', 'About us', 'For Acme', false from proposal
        """,
      "update proposal set status = 'released', approved_by = 1, released_at = now() where id = 2",
    ],
    () => {
      expect marks("/proposals/1") == [false] and marks("/proposals/2") == [false]
      expect text_of(cloned("/proposals/2", new_client("Globex"))) == "For Globex"
    },
  )
}

// ## Cloning

// Returns Northwind, which allows named reuse, Harbour and Globex.
fn clients_with_named_reuse() -> (Int, Int, Int) {
  (northwind, harbour) = (new_client("Northwind", "named"), new_client("Harbour"))
  expect admin().patch("/clients/{northwind}", `{"contact": "Priya Raman"}`).status() == 200
  expect admin().patch("/clients/{harbour}", `{"contact": "Tom Okafor"}`).status() == 200
  firm.set_details(northwind, ["sponsor: Derek Hale", "programme: Falcon"])
  firm.set_details(harbour, ["programme: Tide"])
  (northwind, harbour, new_client("Globex"))
}

test "a standard section keeps its wording and its place, in a clone and in that clone's clone" {
  with_server(() => {
    (northwind, harbour, globex) = clients_with_named_reuse()
    source = new_proposal(admin(), northwind, "Bid for Northwind")
    about_us = "Our clients include Northwind."
    _ = write_section(admin(), source, about_us, "Why Northwind chose us", is_standard: true)
    _ = write_section(admin(), source, "Northwind gets Falcon.")
    before = admin().get(source).body

    first = cloned(source, harbour)
    second = cloned(first, globex)
    for (path, title, offer) in [
      (first, "Bid for Harbour", "Harbour gets Tide."),
      (second, "Bid for Globex", "Globex gets [client programme]."),
    ] {
      shown = admin().get(path)
      expect shown.text_at("title") == title and marks(path) == [true, false]
      expect shown.text_at("parts.0.heading") == "Why Northwind chose us"
      expect shown.text_at("parts.0.text") == "Our clients include Northwind."
      expect shown.text_at("parts.1.text") == offer
    }

    expect flags(admin(), first) == ["leftover_name Northwind", "leftover_name Northwind"]
    report = admin().get("{first}/flags")
    for at in 0..2 {
      expect report.int_at("flags.{at}.client_id") == northwind
      expect report.int_at("flags.{at}.part_id") == admin().get(first).int_at("parts.0.id")
    }

    expect approve(admin(), first).status() == 200
    expect admin().get(source).body == before
  })
}

test "an earlier client's details in a standard section block the release until they're accepted" {
  with_server(() => {
    (northwind, harbour, _) = clients_with_named_reuse()
    path =
      cloned(bid(northwind, "Derek Hale praised our Falcon method.", is_standard: true), harbour)
    expect text_of(path) == "Derek Hale praised our Falcon method."
    expect flags(admin(), path) == ["leftover_detail Derek Hale", "leftover_detail Falcon"]
    for at in 0..2 {
      expect admin().get("{path}/flags").int_at("flags.{at}.client_id") == northwind
    }

    expect approve(admin(), path).status() == 409
    expect firm.approve_accepting(path, ["Derek Hale", "Falcon"]).status() == 200
  })
}

test "a withdrawal reaches a name in a standard section, which is still cloned as it is" {
  with_server(() => {
    (northwind, harbour, _) = clients_with_named_reuse()
    source = bid(northwind, "Our clients include Northwind.", is_standard: true)
    earlier = cloned(source, harbour)
    firm.set_reuse(northwind, "none")
    later = cloned(source, harbour)

    expect firm.affected(northwind).paths() == [earlier, later]
    for path in [earlier, later] {
      expect text_of(path) == "Our clients include Northwind."
      expect flags(admin(), path) == ["client_name Northwind"]
      expect approve(admin(), path).status() == 409
    }
  })
}

test "a blank in a standard section isn't filled in, until the section stops being standard" {
  with_server(() => {
    (northwind, harbour, _) = clients_with_named_reuse()
    source = bid(northwind, "Ask [client contact]", is_standard: true)
    part = firm.first_part(source)
    earlier = [harbour, northwind].map(client => cloned(source, client))

    revision = admin().get(source).int_at("revision")
    expect admin().patch(part, `{"is_standard": false}`).text_at("text") == "Ask [client contact]"
    expect admin().get(source).int_at("revision") == revision + 1
    later = cloned(source, harbour)
    expect text_of(later) == "Ask Tom Okafor" and marks(later) == [false]

    for path in earlier {
      expect text_of(path) == "Ask [client contact]" and marks(path) == [true]
      expect flags(admin(), path) == ["blank [client contact]"]
    }
  })
}

// ## What never travels

test "a standard section's prices stay behind, and so does one that's confidential" {
  with_server(() => {
    (northwind, harbour, _) = clients_with_named_reuse()
    source = bid(northwind, "Northwind paid £5,000 in 2026.", is_standard: true)
    for patch in [`{"price": 9500}`, `{"is_confidential": true}`] {
      id = write_section(admin(), source, "Falcon is 950 a day.", is_standard: true)
      expect admin().patch("{source}/parts/{id}", patch).status() == 200
    }

    made = firm.clone_for(admin(), source, each(harbour, northwind))
    expect [0, 1].map(at => made.text_at("parts.{at}.text"))
      == ["Northwind paid £[price] in 2026.", "Falcon is [price] a day."]
    expect [0, 1].map(at => made.text_at("changes.{at}.change"))
      == ["price_removed", "dropped_as_confidential"]

    path = firm.path_of(made)
    expect marks(path) == [true, true] and not admin().get(path).body.contains("950")
    expect firm.approve_accepting(path, ["Falcon"]).status() == 409
  })
}

test "an address in a standard section isn't swapped, so it loses what reads as an amount" {
  with_server(() => {
    (northwind, harbour, _) = clients_with_named_reuse()
    expect admin().patch("/clients/{northwind}", `{"address": "Mill Road 140"}`).status() == 200
    source = bid(northwind, "At Mill Road 140, or Mill Road 140 EUR", is_standard: true)
    path = cloned(source, harbour)
    expect text_of(path) == "At Mill Road 140, or Mill Road [price] EUR"
    expect flags(admin(), path) == ["blank [price]", "leftover_detail Mill Road 140"]
  })
}
