// The flags for a client's name, a case study and someone who has left.
import keys
import server/scenarios
import ./firm {
  admin, approve, discount_clients, hire, include_biography, include_study, new_client,
  new_proposal, new_study, set_reuse, write_section,
}
import ./main { with_server }

with scenarios
with Keys, KeyChecks = firm.test_keys()

test "another client's name is flagged in a title, a heading or a text" {
  with_server(() => {
    ann = hire("Ann Lee").calls
    _ = new_client("Acme Corp", "anonymous", aliases: ["Roadrunner"])
    path = new_proposal(ann, new_client("Globex"), "Globex and ACME corp")
    section = `{"heading": "Roadrunner’s", "text": "Ask jo@acmecorp.com, jo@acmecorp.com"}`
    id = ann.post("{path}/sections", section).int_at("id")

    expect firm.flags(ann, path)
      == ["client_name ACME corp", "client_name Roadrunner", "client_name acmecorp"]
    report = ann.get("{path}/flags")
    expect report.json_at("is_blocked") == "true" and report.int_at("flags.1.part_id") == id
  })
}

test "a name that's split between a heading and its text isn't flagged" {
  with_server(() => {
    (_, globex) = discount_clients()
    _ = new_client("Initech Bank")
    path = new_proposal(admin(), globex, "Bid")
    _ = write_section(admin(), path, "Bank holidays are free.", heading: "After Initech")
    expect firm.flags(admin(), path).is_empty()
  })
}

test "a permitted name isn't flagged, and nor is another name inside it" {
  with_server(() => {
    ann = hire("Ann Lee").calls
    _ = (new_client("Acme"), new_client("Initech", "named"))
    path = new_proposal(ann, new_client("Acme Logistics"), "For Acme Logistics")
    _ = write_section(ann, path, "Initech chose us, and so should Acme Logistics.")
    expect firm.flags(ann, path).is_empty()

    _ = write_section(ann, path, "Acme Logistics is like Acme.")
    expect firm.flags(ann, path) == ["client_name Acme"]
  })
}

test "only a bare hyphen lets a longer name hide a shorter one" {
  with_server(() => {
    (_, logistics) = (new_client("Acme Bank", aliases: ["Acme"]), new_client("Acme Logistics"))
    expect firm.flags(admin(), new_proposal(admin(), logistics, "Acme - Logistics"))
      == ["client_name Acme"]
    expect firm.flags(admin(), new_proposal(admin(), logistics, "Acme-Logistics")).is_empty()
  })
}

test "a case study is flagged once its version isn't allowed, even with no name in it" {
  with_server(() => {
    (ann, acme) = (hire("Ann Lee").calls, new_client("Acme", "named"))
    path = new_proposal(ann, new_client("Globex"))
    _ = include_study(ann, path, new_study(acme, "The anvil maker grew.", "A firm grew."))
    expect firm.flags(ann, path).is_empty()

    set_reuse(acme, "anonymous")
    expect firm.flags(ann, path) == ["case_study_not_permitted Our work"]
  })
}

test "departed staff are flagged, by their biography or their name" {
  with_server(() => {
    (ann, bo) = (hire("Ann Lee").calls, hire("Bo Chan", biography: "Bo Chan audits."))
    path = new_proposal(ann, new_client("Globex"))
    _ = include_biography(ann, path, bo)
    _ = write_section(ann, path, "Ann Lee and BO CHAN will lead.")
    expect firm.flags(ann, path).is_empty()

    firm.dismiss(bo)
    expect firm.flags(ann, path) == ["departed_staff Bo Chan", "departed_staff BO CHAN"]
    expect ann.get("{path}/flags").json_at("is_blocked") == "false"
    expect approve(admin(), path).status() == 200
  })
}
