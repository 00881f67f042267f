import keys
import tasks
import server/scenarios
import server/test_db
import ./firm {
  admin, approve, approve_revision, discount_clients, flags, hire, include_biography, include_study,
  new_client, new_proposal, new_study, set_reuse, write_section,
}
import ./main { with_server }

with scenarios
with Keys, KeyChecks = firm.test_keys()

test "another client's name is flagged in a title, a heading or a text" {
  with_server(() => {
    ann = hire("Ann Lee").calls
    _ = new_client("Acme Corp", "anonymous", aliases: ["Roadrunner"])
    path = new_proposal(ann, new_client("Globex"), "Globex and ACME corp")
    section = `{"heading": "Roadrunner’s", "text": "Ask jo@acmecorp.com, jo@acmecorp.com"}`
    id = ann.post("{path}/sections", section).int_at("id")

    expect firm.flags(ann, path)
      == ["client_name ACME corp", "client_name Roadrunner", "client_name acmecorp"]
    report = ann.get("{path}/flags")
    expect report.json_at("is_blocked") == "true" and report.int_at("flags.1.part_id") == id
  })
}

test "a name that's split between a heading and its text isn't flagged" {
  with_server(() => {
    (_, globex) = discount_clients()
    _ = new_client("Initech Bank")
    path = new_proposal(admin(), globex, "Bid")
    _ = write_section(admin(), path, "Bank holidays are free.", heading: "After Initech")
    expect flags(admin(), path).is_empty()
  })
}

test "a permitted name isn't flagged, and nor is another name inside it" {
  with_server(() => {
    ann = hire("Ann Lee").calls
    _ = (new_client("Acme"), new_client("Initech", "named"))
    path = new_proposal(ann, new_client("Acme Logistics"), "For Acme Logistics")
    _ = write_section(ann, path, "Initech chose us, and so should Acme Logistics.")
    expect firm.flags(ann, path).is_empty()

    _ = write_section(ann, path, "Acme Logistics is like Acme.")
    expect firm.flags(ann, path) == ["client_name Acme"]
  })
}

test "only a bare hyphen lets a longer name hide a shorter one" {
  with_server(() => {
    (_, logistics) = (new_client("Acme Bank", aliases: ["Acme"]), new_client("Acme Logistics"))
    expect firm.flags(admin(), new_proposal(admin(), logistics, "Acme - Logistics"))
      == ["client_name Acme"]
    expect firm.flags(admin(), new_proposal(admin(), logistics, "Acme-Logistics")).is_empty()
  })
}

test "a case study is flagged once its version isn't allowed, even with no name in it" {
  with_server(() => {
    (ann, acme) = (hire("Ann Lee").calls, new_client("Acme", "named"))
    path = new_proposal(ann, new_client("Globex"))
    _ = include_study(ann, path, new_study(acme, "The anvil maker grew.", "A firm grew."))
    expect firm.flags(ann, path).is_empty()

    set_reuse(acme, "anonymous")
    expect firm.flags(ann, path) == ["case_study_not_permitted Our work"]
  })
}

test "departed staff are flagged, by their biography or their name" {
  with_server(() => {
    (ann, bo) = (hire("Ann Lee").calls, hire("Bo Chan", biography: "Bo Chan audits."))
    path = new_proposal(ann, new_client("Globex"))
    _ = include_biography(ann, path, bo)
    _ = write_section(ann, path, "Ann Lee and BO CHAN will lead.")
    expect firm.flags(ann, path).is_empty()

    firm.dismiss(bo)
    expect firm.flags(ann, path) == ["departed_staff Bo Chan", "departed_staff BO CHAN"]
    expect ann.get("{path}/flags").json_at("is_blocked") == "false"
    expect approve(admin(), path).status() == 200
  })
}

test "only a partner releases, and only the revision that they read" {
  with_server(() => {
    (ann, pat) = (hire("Ann Lee").calls, hire("Pat Roy", "partner"))
    path = new_proposal(ann, new_client("Globex"))
    expect approve(ann, path).status() == 403

    _ = write_section(ann, path, "Slipped in.")
    expect approve_revision(pat.calls, path, 1).text_at("code") == "edited"
    expect approve_revision(pat.calls, path, 2).int_at("approved_by") == pat.id
    expect approve(pat.calls, path).text_at("code") == "released"
  })
}

test "a release waits until another client's name is permitted or gone" {
  with_server(() => {
    (ann, globex) = (hire("Ann Lee").calls, new_client("Globex"))
    (first, second) =
      (new_proposal(ann, globex, "Like Acme"), new_proposal(ann, globex, "Like Acme"))
    acme = new_client("Acme")  // It's registered after the text was written.
    for reuse in ["none", "anonymous"] {
      set_reuse(acme, reuse)
      expect approve(admin(), first).text_at("code") == "flagged"
    }

    expect ann.patch(first, `{"title": "Like no other"}`).status() == 200
    expect approve(admin(), first).text_at("status") == "released"

    set_reuse(acme, "named")
    expect approve(admin(), second).text_at("status") == "released"
  })
}

test "a release is judged by the names and permissions of that moment" {
  with_server(() => {
    acme = new_client("Acme", "named")
    path = new_proposal(admin(), new_client("Globex"), "Like Roadrunner")

    for change in [
      `{"reuse": "none", "aliases": ["Anvil", "Roadrunner"]}`,
      `{"name": "Roadrunner", "aliases": []}`,
      `{"name": "Apex"}`,
    ] {
      expect admin().patch("/clients/{acme}", change).status() == 200
      expect approve(admin(), path).text_at("code") == "flagged"
    }

    expect admin().patch("/clients/{acme}", `{"aliases": []}`).status() == 200
    expect approve(admin(), path).text_at("status") == "released"
  })
}

test "nothing changes a released proposal" {
  with_server(() => {
    (ann, acme, globex) = (hire("Ann Lee"), new_client("Acme", "named"), new_client("Globex"))
    (path, study) = (new_proposal(ann.calls, globex), new_study(acme, "Acme grew."))
    part = "{path}/parts/{include_study(ann.calls, path, study).int_at("id")}"
    _ = include_biography(ann.calls, path, ann)
    expect approve(admin(), path).status() == 200
    released = admin().get(path).body

    refused = [
      admin().patch(path, `{"title": "New"}`),
      admin().delete(path),
      admin().post("{path}/sections", `{"heading": "New", "text": ""}`),
      include_biography(admin(), path, ann),
      include_study(admin(), path, study),
      admin().patch(part, `{"text": "New"}`),
      admin().post("{part}/refresh", ""),
      admin().delete(part),
      admin().put("{path}/order", `{"part_ids": [2, 1]}`),
    ]
    for reply in refused { expect reply.text_at("code") == "released" }

    expect admin().patch("/case-studies/{study}", `{"text": "New"}`).status() == 200
    expect admin().patch("/staff/{ann.id}", `{"name": "New", "has_left": true}`).status() == 200
    expect admin().patch("/clients/{globex}", `{"name": "New"}`).status() == 200
    set_reuse(acme, "none")
    expect admin().get(path).body == released
  })
}

test "the database itself refuses to change a released proposal" {
  with_server(() => {
    globex = new_client("Globex")
    (path, draft) = (new_proposal(admin(), globex), new_proposal(admin(), globex))
    _ = (write_section(admin(), path, "Final."), write_section(admin(), draft, "Rough."))
    expect approve(admin(), path).status() == 200

    with db.Pool = db.new_pool(), db.Db = test_db.of_scene() {
      expect db.execute("update part set text = 'Smooth.' where proposal_id = 2") == 1
      expect db.execute("update proposal set title = 'New' where id = 1") fails error.Error { .. }
      expect db.execute("delete from proposal where id = 1") fails error.Error { .. }
      expect db.execute("update part set text = 'New' where proposal_id = 1") fails error.Error {
        ..,
      }

      expect db.execute("update part set proposal_id = 1") fails error.Error { .. }
      expect db.execute("delete from part where proposal_id = 1") fails error.Error { .. }
      expect db.execute("""
        insert into part (proposal_id, position, kind, heading, text, is_confidential)
        values (1, 2, 'section', 'New', '', false)
        """) fails error.Error { .. }
    }
  })
}

test "when an edit races a release, only one of them happens" {
  with_server(() => {
    _ = new_client("Acme")
    path = new_proposal(admin(), new_client("Globex"))
    statuses = simulate(only: [], () => tasks.map_index(2, i => {
      if i == 0 { return approve_revision(admin(), path, 1).status() }
      admin().post("{path}/sections", `{"heading": "Acme", "text": ""}`).status()
    }))

    shown = admin().get(path)
    expect statuses == if shown.text_at("status") == "released" { [200, 409] } else { [409, 201] }
    expect shown.contains("Acme") == (shown.text_at("status") == "draft")
  })
}
