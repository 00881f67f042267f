#!/usr/bin/env python3
"""Lists affected drafts on the built server, among names and drafts that are costly to check."""
import sys
import time

sys.dont_write_bytecode = True
from calls import call, full_proposal, new_client, new_proposal, start

PAGE_SECONDS = 20


def listed(client):
    """Follows `next`, and returns each listed draft's path and what's flagged, or None if it's unchecked."""
    found, after = {}, 0
    while after is not None:
        began = time.monotonic()
        page = call("GET", f"/clients/{client}/affected-drafts?after={after}")
        assert time.monotonic() - began < PAGE_SECONDS
        for draft in page["items"]:
            flagged = [flag["found"] for flag in draft["flags"]]
            assert draft.get("is_unchecked", False) == (flagged == [])
            found["/proposals/%d" % draft["id"]] = flagged or None
        after = page.get("next")
    return found


def short_proposal(client, text):
    path = new_proposal(client)
    call("POST", path + "/sections", {"heading": "Part", "text": text}, 201)
    return path


def overlapping_aliases(acme, globex, hooli):
    call("PATCH", f"/clients/{hooli}", {"aliases": [" ".join("a" * count) for count in range(51, 101)]})
    costly = full_proposal(globex, "a ", "")
    plain = short_proposal(globex, "We advised Acme")
    assert listed(acme) == {costly: None, plain: ["Acme"]}
    for path in [costly, plain]:
        call("DELETE", path, status=204)


server = start()
try:
    acme, globex, hooli = new_client("Acme Bank", ["Acme"]), new_client("Globex"), new_client("Hooli")
    overlapping_aliases(acme, globex, hooli)
except BaseException:
    print(open("log").read()[-2000:])
    raise
finally:
    server.kill()
    server.wait()
