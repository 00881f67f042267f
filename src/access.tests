// These find the routes by themselves, so they also cover any that are added later.
import json
import keys
import server/access_test { Customer }
import server/request_search
import server/scenarios
import server/test_db
import ./firm {
  admin, approve, hire, include_biography, include_study, new_client, new_proposal, new_study,
  write_section,
}
import ./main { with_server }

with scenarios
with Keys, KeyChecks = firm.test_keys()

fn set_up_team(name: Str) -> Customer {
  (partner, author) =
    (hire("{name} partner", "partner"), hire("{name} author", biography: "Audits."))
  (other, spare) = (hire("{name} other"), hire("{name} spare", "partner"))
  gone = hire("{name} gone", "partner")
  firm.dismiss(gone)

  (past, next) = (new_client("{name} past", "named"), new_client("{name} next"))
  study = new_study(past, "{name} past grew.", "A bank grew.")

  draft = new_proposal(author.calls, next, "Like {name} past")
  part = include_biography(author.calls, draft, author).int_at("id")
  _ = author.calls.post("{draft}/parts/{part}/refresh", "")
  section = write_section(author.calls, draft, "Terms for {name} next")
  for patch in [`{"price": 5}`, `{"is_confidential": true}`, `{"is_standard": true}`] {
    expect author.calls.patch("{draft}/parts/{section}", patch).status() == 200
  }

  _ = include_study(author.calls, draft, study)
  _ = author.calls.patch(draft, json.object().put("title", "Much like {name} past").finish())

  source = new_proposal(author.calls, past, "For {name} past")
  _ = (
    write_section(author.calls, source, "It costs $5."),
    include_study(author.calls, source, study),
  )
  for text in ["Private to {name}", "Also private to {name}"] {
    _ = author.calls.post("{source}/comments", json.object().put("text", text).finish())
  }

  cursor = author.calls.get("{source}/comments?limit=1").text_at("next")
  expect author.calls.get("{source}/comments?after={cursor}").contains("Also private")

  _ = firm.clone_for(author.calls, source, next)
  source_id = approve(partner.calls, source).int_at("id")

  // The test can only repeat an order on a draft that its other requests haven't added to.
  short = new_proposal(author.calls, next, "Short for {name} next")
  ids = ["One.", "Two."].map(text => write_section(author.calls, short, text))
  _ = author.calls.put("{short}/order", json.object().put("part_ids", ids.reversed()).finish())

  _ = partner.calls.post("/clients", json.object().put("name", "{name} prospect").finish())
  firm.set_reuse(past, "anonymous")
  _ = partner.calls.get("/clients/{past}/affected-drafts")

  Customer {
    people: [author.calls, other.calls],
    staff: [partner.calls],
    staff_only: [
      "POST /staff",
      "PATCH /staff/:id",
      "POST PATCH /case-studies/*",
      "PATCH /clients/:id",
      "/clients/:id/affected-drafts",
      "/proposals/:id/release",
    ],
    refused: [(gone.calls, "/* except /healthz")],
    never_changes: [
      (
        [partner.calls, author.calls],
        """
          select proposal::text, part::text from proposal left join part on proposal_id = proposal.id
          where proposal.id = {source_id} order by part.id
          """,
      ),
      ([author.calls], "select id from proposal where status = 'released' order by id"),
      ([author.calls], "select id, reuse from client where reuse <> 'none' order by id"),
      ([author.calls], "select id from client where is_confirmed order by id"),
      ([author.calls], "select person::text from person where id <> {author.id} order by id"),
      ([author.calls], "select name, role, biography, has_left from person where id = {author.id}"),
      ([author.calls], "select case_study::text from case_study order by id"),
      (
        [other.calls],
        """
          select proposal::text, part::text, comment::text from proposal
          left join part on part.proposal_id = proposal.id
          left join comment on comment.proposal_id = proposal.id
          where proposal.author_id = {author.id} order by proposal.id, part.id, comment.id
          """,
      ),
    ],
    never_sees: [([other.calls], "select text from comment where author_id = {author.id}")],
    leavers: [
      (spare.calls, admin().new_request("PATCH", "/staff/{spare.id}", `{"has_left": true}`)),
    ],
  }
}

test "each route keeps to its roles" {
  set_time_limit(10m)

  // Everything else, such as edits and comments, has to keep one team's consultants from another's.
  open_to_all: List<access_test.Exception> = [
    :shared("GET /staff"),
    :shared("GET POST /clients"),
    :shared("GET /clients/:id"),
    :shared("GET /case-studies/*"),
    :shared("GET POST /proposals"),
    :shared("GET /proposals/:id"),
    :shared("GET /proposals/:id/flags"),
    :shared("POST /proposals/:id/clone"),
    :shared_input("POST /proposals/:id/biographies", "person_id"),
    :shared_input("POST /proposals/:id/case-studies", "case_study_id"),
  ]

  access_test.run(with_server, set_up_team, open_to_all, read_rows: test_db.rows)
}

// The search only sends requests as a customer's `people`.
fn set_up_callers(name: Str) -> Customer {
  team = set_up_team(name)
  Customer { people: team.staff + team.people, leavers: team.leavers }
}

test "no run of requests makes the server fail" (seed: request_search.Seed) {
  set_time_limit(10m)
  request_search.run(with_server, seed, set_up_callers, requests: 60)
}
