#!/usr/bin/env python3
"""Runs the built server on a real database, with the largest proposals and with callers at once."""
import sys
from concurrent.futures import ThreadPoolExecutor

sys.dont_write_bytecode = True
from calls import MAX_TEXT, call, full_proposal, new_client, new_proposal, register_many_names, running_server


def affected(client):
    found, after = [], 0
    while after is not None:
        page = call("GET", f"/clients/{client}/affected-drafts?after={after}")
        assert not any(draft["is_unchecked"] for draft in page["items"])
        found += ["/proposals/%d" % draft["id"] for draft in page["items"]]
        after = page.get("next")
    return found


def largest_proposals(acme, apex):
    initech = new_client("Initech")
    drafts = []
    for filler in ["Acme will gain from the plan. ", "a ", "Économie à Zürich 株式会社 "]:
        source = full_proposal(acme, filler, " Initech")
        clone = call("POST", source + "/clone", {"client_id": apex}, 201)
        assert [flag["found"] for flag in clone["flags"]] == ["Initech"]
        assert clone["parts"][0]["text"].startswith(filler.replace("Acme", "Apex"))
        drafts += [source, "/proposals/%d" % clone["id"]]
        assert call("GET", drafts[-1] + "/flags")["is_blocked"]
        call("POST", drafts[-1] + "/release", {"revision": 1}, 409)

    call("POST", source + "/sections", {"heading": "One more", "text": ""}, 409)
    call("POST", new_proposal(acme) + "/sections", {"heading": "Long", "text": "a" * (MAX_TEXT + 1)}, 400)
    assert affected(initech) == drafts

    call("PATCH", f"/clients/{initech}", {"reuse": "named"})
    call("POST", drafts[-1] + "/release", {"revision": 1})
    return drafts[-1]


def callers_at_once(acme, apex):
    path = new_proposal(acme)

    def work(at):
        call("POST", path + "/sections", {"heading": f"Part {at}", "text": "For Acme"}, 201)
        clone = call("POST", path + "/clone", {"client_id": apex}, 201)
        assert {part["text"] for part in clone["parts"]} == {"For Apex"}
        call("POST", "/proposals/%d/release" % clone["id"], {"revision": 1})
        new_client(f"Newcomer {at}")

    with ThreadPoolExecutor(8) as pool:
        list(pool.map(work, range(24)))
    shown = call("GET", path)
    assert len(shown["parts"]) == 24 and shown["revision"] == 25


with running_server():
    acme, apex = new_client("Acme"), new_client("Apex")
    callers_at_once(acme, apex)

    register_many_names()
    released = largest_proposals(acme, apex)
    before = call("GET", released)

# The release outlasts a kill.
with running_server():
    assert call("GET", released) == before
