// Who releases a proposal and when, and that nothing changes it afterward.
import keys
import tasks
import server/scenarios
import server/test_db
import ./firm {
  admin, approve, approve_revision, hire, include_biography, include_study, new_client,
  new_proposal, new_study, set_reuse, write_section,
}
import ./main { with_server }

with scenarios
with Keys, KeyChecks = firm.test_keys()

test "only a partner releases, and only the revision that they read" {
  with_server(() => {
    (ann, pat) = (hire("Ann Lee").calls, hire("Pat Roy", "partner"))
    path = new_proposal(ann, new_client("Globex"))
    expect approve(ann, path).status() == 403

    _ = write_section(ann, path, "Slipped in.")
    expect approve_revision(pat.calls, path, 1).text_at("code") == "edited"
    expect approve_revision(pat.calls, path, 2).int_at("approved_by") == pat.id
    expect approve(pat.calls, path).text_at("code") == "released"
  })
}

test "a release waits until another client's name is permitted or gone" {
  with_server(() => {
    (ann, globex) = (hire("Ann Lee").calls, new_client("Globex"))
    (first, second) =
      (new_proposal(ann, globex, "Like Acme"), new_proposal(ann, globex, "Like Acme"))
    acme = new_client("Acme")  // It's registered after the text was written.
    for reuse in ["none", "anonymous"] {
      set_reuse(acme, reuse)
      expect approve(admin(), first).text_at("code") == "flagged"
    }

    expect ann.patch(first, `{"title": "Like no other"}`).status() == 200
    expect approve(admin(), first).text_at("status") == "released"

    set_reuse(acme, "named")
    expect approve(admin(), second).text_at("status") == "released"
  })
}

test "a release is judged by the names and permissions of that moment" {
  with_server(() => {
    acme = new_client("Acme", "named")
    path = new_proposal(admin(), new_client("Globex"), "Like Roadrunner")

    for change in [
      `{"reuse": "none", "aliases": ["Anvil", "Roadrunner"]}`,
      `{"name": "Roadrunner", "aliases": []}`,
      `{"name": "Apex"}`,
    ] {
      expect admin().patch("/clients/{acme}", change).status() == 200
      expect approve(admin(), path).text_at("code") == "flagged"
    }

    expect admin().patch("/clients/{acme}", `{"aliases": []}`).status() == 200
    expect approve(admin(), path).text_at("status") == "released"
  })
}

test "nothing changes a released proposal" {
  with_server(() => {
    (ann, acme, globex) = (hire("Ann Lee"), new_client("Acme", "named"), new_client("Globex"))
    (path, study) = (new_proposal(ann.calls, globex), new_study(acme, "Acme grew."))
    part = "{path}/parts/{include_study(ann.calls, path, study).int_at("id")}"
    _ = include_biography(ann.calls, path, ann)
    expect approve(admin(), path).status() == 200
    released = admin().get(path).body

    refused = [
      admin().patch(path, `{"title": "New"}`),
      admin().delete(path),
      admin().post("{path}/sections", `{"heading": "New", "text": ""}`),
      include_biography(admin(), path, ann),
      include_study(admin(), path, study),
      admin().patch(part, `{"text": "New"}`),
      admin().post("{part}/refresh", ""),
      admin().delete(part),
      admin().put("{path}/order", `{"part_ids": [2, 1]}`),
    ]
    for reply in refused { expect reply.text_at("code") == "released" }

    expect admin().patch("/case-studies/{study}", `{"text": "New"}`).status() == 200
    expect admin().patch("/staff/{ann.id}", `{"name": "New", "has_left": true}`).status() == 200
    expect admin().patch("/clients/{globex}", `{"name": "New"}`).status() == 200
    set_reuse(acme, "none")
    expect admin().get(path).body == released
  })
}

test "the database itself refuses to change a released proposal" {
  with_server(() => {
    globex = new_client("Globex")
    (path, draft) = (new_proposal(admin(), globex), new_proposal(admin(), globex))
    _ = (write_section(admin(), path, "Final."), write_section(admin(), draft, "Rough."))
    expect approve(admin(), path).status() == 200

    with db.Pool = db.new_pool(), db.Db = test_db.of_scene() {
      expect db.execute("update part set text = 'Smooth.' where proposal_id = 2") == 1
      expect db.execute("update proposal set title = 'New' where id = 1") fails error.Error { .. }
      expect db.execute("delete from proposal where id = 1") fails error.Error { .. }
      expect db.execute("update part set text = 'New' where proposal_id = 1") fails error.Error {
        ..,
      }

      expect db.execute("update part set proposal_id = 1") fails error.Error { .. }
      expect db.execute("delete from part where proposal_id = 1") fails error.Error { .. }
      expect db.execute("""
        insert into part (proposal_id, position, kind, heading, text, is_confidential)
        values (1, 2, 'section', 'New', '', false)
        """) fails error.Error { .. }
    }
  })
}

test "when an edit races a release, only one of them happens" {
  with_server(() => {
    _ = new_client("Acme")
    path = new_proposal(admin(), new_client("Globex"))
    statuses = simulate(only: [], () => tasks.map_index(2, i => {
      if i == 0 { return approve_revision(admin(), path, 1).status() }
      admin().post("{path}/sections", `{"heading": "Acme", "text": ""}`).status()
    }))

    shown = admin().get(path)
    expect statuses == if shown.text_at("status") == "released" { [200, 409] } else { [409, 201] }
    expect shown.contains("Acme") == (shown.text_at("status") == "draft")
  })
}
