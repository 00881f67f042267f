#!/usr/bin/env python3
"""Lists affected drafts on the built server, among names and drafts that are costly to check."""
import sys
import time

sys.dont_write_bytecode = True
from calls import call, full_proposal, new_client, new_proposal, running_server

PAGE_SECONDS = 20


def listed(client):
    """Follows `next`, and returns each listed draft's path and what's flagged, or None if it's unchecked."""
    found, after = {}, 0
    while after is not None:
        began = time.monotonic()
        page = call("GET", f"/clients/{client}/affected-drafts?after={after}")
        assert time.monotonic() - began < PAGE_SECONDS
        for draft in page["items"]:
            flagged = [flag["found"] for flag in draft["flags"]]
            assert draft.get("is_unchecked", False) == (flagged == [])
            found["/proposals/%d" % draft["id"]] = flagged or None
        after = page.get("next")
    return found


def short_proposal(client, text):
    path = new_proposal(client)
    call("POST", path + "/sections", {"heading": "Part", "text": text}, 201)
    return path


def overlapping_aliases(acme, globex, hooli):
    call("PATCH", f"/clients/{hooli}", {"aliases": [" ".join("a" * count) for count in range(51, 101)]})
    costly = full_proposal(globex, "a ", "")
    plain = short_proposal(globex, "We advised Acme")
    assert listed(acme) == {costly: None, plain: ["Acme"]}
    for path in [costly, plain]:
        call("DELETE", path, status=204)


# Each is a way to make a check slow or large: 50 aliases, and the text that a draft is filled with.
KINDS = {
    "one-byte words": (["&" * count for count in range(151, 201)], "&"),
    "added punctuation": ([" ".join("a" * count) for count in range(51, 101)], "a,"),
    "near misses": (["ﷺ" * count + "b" for count in range(150, 200)], "ﷺ "),
    "the same words": (["a a" + "!" * count for count in range(50)], "a,"),
    "long gaps": (["a" + "!" * count + ".a" for count in range(140, 190)], "a" + "." * 500),
    "long flags": ([" ".join("a" * count) for count in range(2, 52)], "a" + "\x01" * 49_000 + " a" * 60),
}


def costly_kind(kind, acme, globex, hooli):
    """A costly draft names both clients, so it has to be on both lists, checked or not."""
    aliases, filler = KINDS[kind]
    call("PATCH", f"/clients/{hooli}", {"aliases": aliases})
    costly = full_proposal(globex, filler, " Acme Hooli")
    plain = short_proposal(globex, "We advised Acme and Hooli")
    for client, name in [(acme, "Acme"), (hooli, "Hooli")]:
        found = listed(client)
        assert list(found) == [costly, plain] and found[plain] == [name], kind
    for path in [costly, plain]:
        call("DELETE", path, status=204)


def release_of_an_unchecked_draft(acme, globex, hooli):
    """A release makes the whole check, however costly it is."""
    call("PATCH", f"/clients/{hooli}", {"aliases": [" ".join("a" * count) for count in range(51, 101)], "reuse": "named"})
    barred, clean = (short_proposal(globex, "a " * 5_000 + ending) for ending in ["Acme", "Globex"])
    assert listed(acme) == {barred: None, clean: None}
    assert call("POST", barred + "/release", {"revision": 2}, 409)["code"] == "flagged"
    call("POST", clean + "/release", {"revision": 2})
    call("DELETE", barred, status=204)
    call("PATCH", f"/clients/{hooli}", {"reuse": "none"})


def flags_that_add_up(globex, hooli):
    """Each draft is quick to check, and has 15 MB of flags in JSON."""
    aliases, text = KINDS["long flags"]
    call("PATCH", f"/clients/{hooli}", {"aliases": aliases})
    drafts = [short_proposal(globex, text) for _ in range(20)]
    found = listed(hooli)
    assert list(found) == drafts and all(found.values())
    for path in drafts:
        call("DELETE", path, status=204)


def more_names_than_fit(acme, globex):
    plain = short_proposal(globex, "We advised Acme")
    for number in range(600):
        new_client(f"Filler {number}", ["&" * 190 + f"{number} x {at}" for at in range(50)])
        if number % 100 == 99:
            assert list(listed(acme)) == [plain]


with running_server():
    acme, globex, hooli = new_client("Acme Bank", ["Acme"]), new_client("Globex"), new_client("Hooli")
    overlapping_aliases(acme, globex, hooli)
    for kind in KINDS:
        costly_kind(kind, acme, globex, hooli)
    release_of_an_unchecked_draft(acme, globex, hooli)
    flags_that_add_up(globex, hooli)
    more_names_than_fit(acme, globex)
