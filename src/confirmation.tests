// What a client's names can hide before a partner has confirmed them.
import json
import keys
import server/scenarios { Reply, TestClient }
import ./firm {
  ListedFlag, admin, affected, approve, clone_for, hire, new_client, new_proposal, path_of,
  write_section,
}
import ./main { with_server }

with scenarios
with Keys, KeyChecks = firm.test_keys()

fn register_client(caller: TestClient, name: Str, aliases: [Str] = []) -> Reply {
  caller.post("/clients", json.object().put("name", name).put("aliases", aliases).finish())
}

fn acme_bank() -> Int { new_client("Acme Bank", aliases: ["Acme"]) }

test "a consultant's alias doesn't get another client's name released" {
  with_server(() => {
    ann = hire("Ann Lee").calls
    earlier: Int? = if each(true, false) { acme_bank() } else { none }
    hooli = register_client(ann, "Hooli", [each("advised Acme", "advised Ac-me")])
    acme = earlier else acme_bank()
    path = new_proposal(ann, hooli.int_at("id"))
    _ = write_section(ann, path, "We advised Acme")

    expect firm.flags(ann, path) == ["client_name Acme"]
    expect affected(acme).items[0].flags[0].client_id == acme
    expect approve(admin(), path).status() == 409
    expect hooli.status() == 201 and hooli.json_at("is_confirmed") == "false"
  })
}

test "a longer name hides a shorter one once a partner has confirmed it, and is swapped in either way" {
  with_server(() => {
    ann = hire("Ann Lee").calls
    source = new_proposal(ann, acme_bank())
    _ = write_section(ann, source, "Acme is ready")
    logistics = register_client(ann, "Acme Logistics").int_at("id")
    made = clone_for(ann, source, logistics)
    (path, client) = (path_of(made), "/clients/{logistics}")
    expect made.text_at("parts.0.text") == "Acme Logistics is ready"
    expect firm.flags(ann, path) == ["client_name Acme"]

    expect ann.patch(client, `{"is_confirmed": true}`).status() == 403
    expect admin().patch(client, `{"contact": "Jo Bloggs"}`).json_at("is_confirmed") == "false"
    for is_confirmed in [true, false, true] {
      _ = admin().patch(client, json.object().put("is_confirmed", is_confirmed).finish())
      expect ann.get(client).json_at("is_confirmed") == "{is_confirmed}"
      expect firm.flags(ann, path).is_empty() == is_confirmed
    }

    expect approve(admin(), path).status() == 200
  })
}

test "a client starts confirmed only if a partner registers it" {
  with_server(() => {
    (ann, pat, _) = (hire("Ann Lee").calls, hire("Pat Roy", "partner").calls, acme_bank())
    expect ann.post("/clients", `{"name": "Hooli", "is_confirmed": true}`).status() == 400

    added = register_client(pat, "Acme Logistics")
    expect added.json_at("is_confirmed") == "true"
    path = new_proposal(ann, added.int_at("id"), "Acme Logistics is ready")
    expect firm.flags(ann, path).is_empty()
  })
}

test "an unconfirmed name still hides its own alias, and is still hidden by a confirmed one" {
  with_server(() => {
    ann = hire("Ann Lee").calls
    _ = (register_client(ann, "Elm Bank", ["Elm"]), new_client("Old Elm Bank", "named"))
    globex = new_client("Globex")
    expect firm.flags(ann, new_proposal(ann, globex, "Elm Bank")) == ["client_name Elm Bank"]
    expect firm.flags(ann, new_proposal(ann, globex, "Old Elm Bank")).is_empty()
  })
}

test "swaps and blanks don't depend on whether a name is confirmed" {
  with_server(() => {
    ann = hire("Ann Lee").calls
    source = new_proposal(ann, acme_bank(), "Acme 360 and Acme, at 950 (GBP)")
    _ = register_client(each(ann, admin()), "Acme 360")
    expect clone_for(ann, source, new_client("Globex")).text_at("title")
      == "Acme 360 and Globex, at [price] (GBP)"
  })
}

test "a client that was stored before there was confirming is confirmed" {
  main.with_old_rows(
    ["insert into client (name, aliases) values ('Acme', array[]::text[])"],
    () => {
      expect admin().get("/clients/1").json_at("is_confirmed") == "true"
    },
  )
}

// ## Whatever a consultant registers

table Noun | text: Str {
  acme     | "Acme"
  bank     | "Bank"
  elm      | "Elm"
  verb     | "advised"
}

table Gap | text: Str {
  space   | " "
  hyphen  | "-"
  stop    | ". "
  line    | "\n"
}

type Line = List<(Noun, Gap)> where 2 <= it.size <= 6
type Length = Int where 2 <= it <= 4

// Some of a text's words, which may be given other gaps.
data Cut { from: u8, length: Length, gap: Gap? }

fn written(line: [(Noun, Gap)], gap: Gap? = none) -> Text {
  line.map(((noun, own)) => "{noun.text}{(gap else own).text}").join("")
}

// Returns what's flagged of each of a client's affected drafts.
fn listed_flags(client: Int) -> List<List<ListedFlag>> {
  affected(client).items.map(draft => draft.flags)
}

test "nothing that a consultant registers changes what's flagged for another client" (
  line: Line,
  cuts: [Cut; 4],
) {
  with_server(() => {
    ann = hire("Ann Lee").calls
    known = [acme_bank(), register_client(ann, "Elm").int_at("id")]
    _ = new_proposal(ann, new_client("Globex"), written(line))
    due = known.map(client => listed_flags(client))
    expect admin().delete("/proposals/1").status() == 204

    for at, cut in cuts {
      alias = written(line[cut.from % line.size..].first_items(cut.length), cut.gap)
      added = register_client(ann, "Hooli {at}", [alias])
      if added.status() == 409 { continue }  // Those very words are another client's.

      path = new_proposal(ann, added.int_at("id"), written(line))
      expect known.map(client => listed_flags(client)) == due
      if due.any(flags => not flags.is_empty()) { expect approve(admin(), path).status() == 409 }
      expect admin().delete(path).status() == 204
    }
  })
}
