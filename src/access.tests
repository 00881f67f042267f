// These find the routes by themselves, so they also cover any that are added later.
import json
import keys
import server/access_test { Customer }
import server/request_search
import server/scenarios
import server/test_db
import ./firm {
  admin, approve, hire, include_biography, include_study, new_client, new_proposal, new_study,
  write_section,
}
import ./main { with_server }

with scenarios
with Keys, KeyChecks = firm.test_keys()

fn set_up_team(name: Str) -> Customer {
  (partner, author) =
    (hire("{name} partner", "partner"), hire("{name} author", biography: "Audits."))
  (other, spare) = (hire("{name} other"), hire("{name} spare", "partner"))
  (past, next) = (new_client("{name} past", "named"), new_client("{name} next"))
  study = new_study(past, "{name} past grew.", "A bank grew.")

  source = new_proposal(author.calls, past, "For {name} past")
  _ = (
    write_section(author.calls, source, "It costs $5."),
    include_study(author.calls, source, study),
  )
  _ = author.calls.post(
    "{source}/comments",
    json.object().put("text", "Private to {name}").finish(),
  )
  _ = author.calls.post("{source}/clone", json.object().put("client_id", next).finish())
  source_id = approve(partner.calls, source).int_at("id")

  draft = new_proposal(author.calls, next, "Like {name} past")
  part = include_biography(author.calls, draft, author).int_at("id")
  _ = author.calls.post("{draft}/parts/{part}/refresh", "")
  _ = author.calls.put("{draft}/order", json.object().put("part_ids", [part]).finish())
  _ = author.calls.patch(draft, json.object().put("title", "Much like {name} past").finish())
  _ = partner.calls.post("/clients", json.object().put("name", "{name} prospect").finish())
  firm.set_reuse(past, "anonymous")
  _ = partner.calls.get("/clients/{past}/affected-drafts")

  Customer {
    people: [partner.calls, author.calls, other.calls],
    never_changes: [
      (
        [partner.calls, author.calls],
        """
          select proposal::text, part::text from proposal left join part on proposal_id = proposal.id
          where proposal.id = {source_id} order by part.id
          """,
      ),
      ([author.calls], "select id from proposal where status = 'released' order by id"),
      ([author.calls], "select id, reuse from client where reuse <> 'none' order by id"),
      ([author.calls], "select person::text from person order by id"),
      ([author.calls], "select case_study::text from case_study order by id"),
      (
        [other.calls],
        "select proposal::text from proposal where author_id = {author.id} order by id",
      ),
    ],
    never_sees: [([other.calls], "select text from comment where author_id = {author.id}")],
    leavers: [
      (spare.calls, admin().new_request("PATCH", "/staff/{spare.id}", `{"has_left": true}`)),
    ],
  }
}

test "each route keeps to its roles" {
  set_time_limit(10m)
  access_test.run(with_server, set_up_team, [:shared("/*")], read_rows: test_db.rows)
}

test "no run of requests makes the server fail" (seed: request_search.Seed) {
  set_time_limit(10m)
  request_search.run(with_server, seed, set_up_team, requests: 60)
}
