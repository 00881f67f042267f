// What a clone is made of, and what it remembers of its source.
import keys
import server/scenarios
import ./firm {
  admin, approve, bid, clone_for, cloned, column, discount_clients, hire, include_biography,
  include_study, new_client, new_proposal, new_study, path_of, set_reuse, write_section,
}
import ./main { with_server }

with scenarios
with Keys, KeyChecks = firm.test_keys()

test "a clone is a draft of the cloner's, with the new client's details" {
  with_server(() => {
    (ann, bo) = (hire("Ann Lee").calls, hire("Bo Chan"))
    acme = ann.post("/clients", `{"name": "Acme", "contact": "Jo Bloggs"}`).int_at("id")
    globex = ann.post("/clients", `{"name": "Globex", "contact": "Sam Roe"}`).int_at("id")
    source = new_proposal(ann, acme, "A plan for Acme")
    _ = write_section(ann, source, "Dear Jo Bloggs, Acme can grow.")
    expect approve(admin(), source).status() == 200

    made = clone_for(bo.calls, source, globex)
    expect made.text_at("title") == "A plan for Globex" and made.text_at("status") == "draft"
    expect made.int_at("author_id") == bo.id and made.int_at("source_id") == 1
    expect column(ann.get(path_of(made)), "parts", "text") == ["Dear Sam Roe, Globex can grow."]
    expect approve(admin(), path_of(made)).status() == 200
    expect clone_for(ann, source, 99).status() == 404
  })
}

test "prices, comments and confidential sections stay behind, even for the same client" {
  with_server(() => {
    (ann, acme, globex) = (hire("Ann Lee").calls, new_client("Acme", "named"), new_client("Globex"))
    source = new_proposal(ann, acme, "The £7,777 plan")
    _ = ann.post(
      "{source}/sections",
      `{"heading": "Fees", "text": "A day is $777.", "price": 77777}`,
    )
    _ = ann.post(
      "{source}/sections",
      `{"heading": "Secret", "text": "Secret", "is_confidential": true}`,
    )
    expect ann.post("{source}/comments", `{"text": "Secret"}`).status() == 201

    made = clone_for(ann, source, each(acme, globex))
    expect column(made, "changes", "change") == ["price_removed", "dropped_as_confidential"]
    expect column(made, "parts", "text") == ["A day is $[price]."]
    for reply in [made, ann.get(path_of(made)), ann.get("{path_of(made)}/comments")] {
      expect reply.status() < 300 and not reply.body.contains("77") and not reply.contains("Secret")
    }
  })
}

test "a section that's priced or made confidential by a PATCH is cloned as one" {
  with_server(() => {
    source = new_proposal(admin(), new_client("Acme"))
    for patch in [`{"price": 9500}`, `{"is_confidential": true}`] {
      part = "{source}/parts/{write_section(admin(), source, "To come.")}"
      expect admin().patch(part, patch).status() == 200
      expect admin().patch(part, `{"text": "A day is 950."}`).status() == 200
    }

    made = clone_for(admin(), source, new_client("Globex"))
    expect column(made, "parts", "text") == ["A day is [price]."]
  })
}

test "each case study is cloned in the version that its client allows today" {
  with_server(() => {
    (acme, globex) = (new_client("Acme"), new_client("Globex"))
    source = new_proposal(admin(), acme)
    _ = include_study(admin(), source, new_study(acme, "Acme grew.", "A bank grew."))
    _ = include_study(admin(), source, new_study(acme, "Acme won."))
    expect column(clone_for(admin(), source, globex), "parts", "text").is_empty()
    expect column(clone_for(admin(), source, acme), "parts", "text") == ["Acme grew.", "Acme won."]

    set_reuse(acme, "anonymous")
    anonymous = clone_for(admin(), source, globex)
    expect column(anonymous, "parts", "text") == ["A bank grew."] and not anonymous.contains("Acme")
    expect column(anonymous, "changes", "change") == ["version_changed", "dropped_as_not_permitted"]

    set_reuse(acme, "named")
    expect column(clone_for(admin(), path_of(anonymous), globex), "parts", "text") == ["Acme grew."]
  })
}

test "a clone flags the names that are left, and the staff who have gone" {
  with_server(() => {
    bo = hire("Bo Chan", biography: "Advised Acme.")
    source = new_proposal(admin(), new_client("Acme"))
    _ = (write_section(admin(), source, "See acme.com."), include_biography(admin(), source, bo))
    firm.dismiss(bo)

    made = clone_for(admin(), source, new_client("Globex"))
    expect column(made, "parts", "text") == ["See acme.com.", "Advised Acme."]
    expect column(made, "flags", "problem") == ["client_name", "departed_staff", "client_name"]
    expect approve(admin(), path_of(made)).text_at("code") == "flagged"
  })
}

test "editing a clone leaves its source alone" {
  with_server(() => {
    (ann, acme) = (hire("Ann Lee"), new_client("Acme", "named"))
    source = new_proposal(ann.calls, acme)
    _ = (write_section(ann.calls, source, "Text"), include_biography(ann.calls, source, ann))
    _ = include_study(ann.calls, source, new_study(acme, "Acme grew."))
    if each(true, false) { expect approve(admin(), source).status() == 200 }
    before = ann.calls.get(source).body

    made = clone_for(ann.calls, source, new_client("Globex"))
    path = path_of(made)
    expect ann.calls.patch(path, `{"title": "New"}`).status() == 200
    expect ann.calls.put("{path}/order", `{"part_ids": [6, 5, 4]}`).status() == 204
    for at in 0..3 {
      part = "{path}/parts/{made.int_at("parts.{at}.id")}"
      expect ann.calls.patch(part, `{"heading": "New", "text": "New"}`).status() == 200
      expect ann.calls.get(source).body == before
      expect ann.calls.delete(part).status() == 204
    }

    expect ann.calls.delete(path).status() == 204
    expect ann.calls.get(source).body == before
  })
}

test "a released clone outlasts its source" {
  with_server(() => {
    source = new_proposal(admin(), new_client("Acme"))
    path = path_of(clone_for(admin(), source, new_client("Globex")))
    expect approve(admin(), path).status() == 200
    before = admin().get(path).body
    expect admin().delete(source).status() == 204
    expect admin().get(path).body == before
  })
}

test "a clone that would be too long is refused, and leaves nothing" {
  with_server(() => {
    source = new_proposal(admin(), new_client("Acme"))
    _ = write_section(admin(), source, "Acme ".repeat(300))
    expect clone_for(admin(), source, new_client("G".repeat(200))).text_at("code") == "too_long"
    expect admin().get("/proposals").int_at("items.size") == 1
  })
}

test "a retry doesn't clone twice, even if a reply is lost" {
  set_time_limit(120s)
  with_server(() => {
    (source, globex) = (new_proposal(admin(), new_client("Acme")), new_client("Globex"))
    _ = write_section(admin(), source, "For Acme")
    keyed = admin().with_header("idempotency-key", "k")
    _ = simulate(only: [:lost_reply], () => clone_for(keyed, source, globex))
    expect column(clone_for(keyed, source, globex), "parts", "text") == ["For Globex"]
    expect admin().get("/proposals").int_at("items.size") == 2
  })
}

// ## Earlier clients

test "a clone shows its source and that source's client, even once the source is deleted" {
  with_server(() => {
    (acme, globex) = discount_clients()
    source = bid(acme, "Hello")
    original = admin().get(source)
    expect not original.contains("source_id") and not original.contains("source_client_id")

    (other, own) = (cloned(source, globex), cloned(source, acme))
    for is_deleted in [false, true] {
      if is_deleted { expect admin().delete(source).status() == 204 }
      for path in [other, own] {
        shown = admin().get(path)
        expect shown.int_at("source_id") == original.int_at("id")
          and shown.int_at("source_client_id") == acme
      }

      expect firm.earlier_clients(other) == [acme] and firm.earlier_clients(own).is_empty()
    }
  })
}

test "a clone lists each earlier client once, in order, and never its own" {
  with_server(() => {
    (a, b, c) = firm.three_clients()
    var path = firm.bid(a, "Text")
    expect firm.earlier_clients(path).is_empty()

    steps: List<(Int, List<Int>)> = [
      (a, []),
      (b, [a]),
      (b, [a]),
      (c, [a, b]),
      (a, [b, c]),
      (c, [b, a]),
    ]
    for (client, earlier) in steps {
      source = path
      path = firm.cloned(source, client)
      expect admin().delete(source).status() == 204
      expect firm.earlier_clients(path) == earlier
    }
  })
}

test "a stored clone starts with its previous client if that's another, even once it's released" {
  main.with_rows_before_details(
    [
      "insert into client (name, aliases) values ('Acme', array[]::text[]), ('Globex', array[]::text[])",
      """
        insert into proposal (client_id, author_id, title, source_client_id)
        values (1, 1, 'First', null), (1, 1, 'Same', 1), (2, 1, 'Draft', 1), (2, 1, 'Released', 1)
        """,
      "update proposal set status = 'released', approved_by = 1, released_at = now() where id = 4",
    ],
    () => {
      expect [1, 2, 3, 4].map(id => firm.earlier_clients("/proposals/{id}")) == [[], [], [1], [1]]
      expect firm.earlier_clients(firm.cloned("/proposals/4", new_client("Hooli"))) == [1, 2]
    },
  )
}
