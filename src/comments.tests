import keys
import server/scenarios { anonymous }
import server/two_worlds
import ./firm {
  admin, approve, bid, column, discount_clients, flags, hire, new_client, new_proposal,
}
import ./main { with_server }

with scenarios
with Keys, KeyChecks = firm.test_keys()

test "comments are private to the author and the partners" {
  with_server(() => {
    (ann, bo, pat) =
      (hire("Ann Lee").calls, hire("Bo Chan").calls, hire("Pat Roy", "partner").calls)
    path = new_proposal(ann, new_client("Acme"))
    expect pat.post("{path}/comments", `{"text": "They'd pay more."}`).status() == 201
    expect ann.get("{path}/comments").text_at("items.0.text") == "They'd pay more."

    expect bo.get("{path}/comments").status() == 403
    expect bo.post("{path}/comments", `{"text": "Hello"}`).status() == 403
    expect not ann.get(path).contains("pay more") and ann.get(path).int_at("revision") == 1
  })
}

test "a comment isn't searched for names, and can be added after a release" {
  with_server(() => {
    (_, globex) = discount_clients()
    _ = new_client("Initech Bank")
    path = bid(globex, "Hello")
    expect admin().post("{path}/comments", `{"text": "Like Initech Bank"}`).status() == 201
    expect flags(admin(), path).is_empty() and approve(admin(), path).status() == 200

    expect admin().post("{path}/comments", `{"text": "Sent."}`).status() == 201
    expect column(admin().get("{path}/comments"), "items", "text") == ["Like Initech Bank", "Sent."]
  })
}

test "comments are paged in order, and a cursor doesn't reach another proposal's" {
  with_server(() => {
    (ann, bo, acme) = (hire("Ann Lee").calls, hire("Bo Chan").calls, new_client("Acme"))
    (anns, bos) = ("{new_proposal(ann, acme)}/comments", "{new_proposal(bo, acme)}/comments")
    _ = (ann.post(anns, `{"text": "First"}`), ann.post(anns, `{"text": "Second"}`))

    cursor = ann.get("{anns}?limit=1").text_at("next")
    expect ann.get("{anns}?after={cursor}").text_at("items.0.text") == "Second"
    expect bo.get("{anns}?after={cursor}").status() == 403
    expect bo.get("{bos}?after={cursor}").int_at("items.size") == 0
  })
}

test "nothing that another consultant is sent depends on what a comment says" {
  set_time_limit(5m)
  two_worlds.run(with_server, worlds => {
    (ann, bo) = (hire("Ann Lee").calls, hire("Bo Chan").calls)
    path = new_proposal(ann, new_client("Acme"))
    _ = (firm.write_section(ann, path, "For Acme"), new_client("Globex"))
    _ = worlds.secretly_either(
      owner: ann,
      outsiders: [bo, anonymous()],
      () => ann.post("{path}/comments", `{"text": "They'd pay more than Globex."}`),
      () => ann.post("{path}/comments", `{"text": "Bid low."}`),
    )

    clone = bo.post("{path}/clone", `{"client_id": 2}`).int_at("id")
    part = firm.include_biography(bo, "/proposals/{clone}", hire("Cy Dunn")).int_at("id")
    for outsider in [bo, anonymous()] {
      _ = outsider.post("/proposals/{clone}/parts/{part}/refresh", "")
    }

    worlds.also_get(["/proposals/{clone}/comments", "{path}/comments?limit=1"])
  })
}
