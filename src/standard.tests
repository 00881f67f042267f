// Standard sections, which read the same for every client.
import json
import keys
import server/scenarios
import ./firm { admin, approve, hire, include_biography, include_study, new_client, new_proposal }
import ./main { with_server }

with scenarios
with Keys, KeyChecks = firm.test_keys()

// Returns the new part's path.
fn add_standard(proposal: Str, text: Str, heading: Str = "About us") -> Text {
  body = json.object().put("heading", heading).put("text", text).put("is_standard", true)
  "{proposal}/parts/{admin().post("{proposal}/sections", body.finish()).int_at("id")}"
}

// Returns whether each part is standard.
fn marks(proposal: Str) -> List<Bool> {
  shown = admin().get(proposal)
  List.filled_by(
    shown.int_at("parts.size"),
    at => json.decode<Bool>(shown.json_at("parts.{at}.is_standard")),
  )
}

// ## Marking a section

test "a section is standard if it's added or patched as one, and stays so when its text changes" {
  with_server(() => {
    path = new_proposal(admin(), new_client("Acme"))
    first = add_standard(path, "One")
    second = "{path}/parts/{firm.write_section(admin(), path, "Two")}"
    expect marks(path) == [true, false]

    expect admin().patch(first, `{"text": "New"}`).json_at("is_standard") == "true"
    expect admin().patch(second, `{"is_standard": true}`).text_at("text") == "Two"
    expect marks(path) == [true, true]

    for body in [`{"is_standard": "yes"}`, `{"is_standard": null}`] {
      expect admin().patch(first, body).status() == 400
    }

    expect admin().get(path).int_at("revision") == 5
  })
}

test "a biography or a case study can't be made standard" {
  with_server(() => {
    acme = new_client("Acme")
    path = new_proposal(admin(), acme)
    biography = include_biography(admin(), path, hire("Ann Lee"))
    study = include_study(admin(), path, firm.new_study(acme, "Acme grew."))
    for added in [biography, study] {
      part = "{path}/parts/{added.int_at("id")}"
      expect admin().patch(part, `{"is_standard": true}`).status() == 400
      expect admin().patch(part, `{"is_standard": false}`).status() == 200
    }

    expect marks(path) == [false, false]
  })
}

test "marking is an edit, so it's for editors, and for drafts" {
  with_server(() => {
    path = new_proposal(admin(), new_client("Acme"))
    part = "{path}/parts/{firm.write_section(admin(), path, "Text")}"
    expect hire("Ann Lee").calls.patch(part, `{"is_standard": true}`).status() == 403
    expect approve(admin(), path).status() == 200
    expect admin().patch(part, `{"is_standard": true}`).status() == 409
    expect marks(path) == [false]
  })
}

test "a part that was already stored isn't standard, even if it's released" {
  main.with_rows_before_details(
    [
      "insert into client (name, aliases) values ('Acme', array[]::text[])",
      "insert into proposal (client_id, author_id, title) values (1, 1, 'Draft'), (1, 1, 'Released')",
      """
        insert into part (proposal_id, position, kind, heading, text, is_confidential)
        select id, 1, 'section', 'About us', 'For Acme', false from proposal
        """,
      "update proposal set status = 'released', approved_by = 1, released_at = now() where id = 2",
    ],
    () => {
      expect marks("/proposals/1") == [false] and marks("/proposals/2") == [false]
      expect firm.text_of(firm.cloned("/proposals/2", new_client("Globex"))) == "For Globex"
    },
  )
}
