#!/usr/bin/env python3
"""Runs the built server on a real database, with the largest proposals and with callers at once."""
import sys
from concurrent.futures import ThreadPoolExecutor

sys.dont_write_bytecode = True
from calls import MAX_PARTS, MAX_TEXT, call, full_proposal, new_client, new_proposal, start


def affected(client):
    found, after = [], 0
    while after is not None:
        page = call("GET", f"/clients/{client}/affected-drafts?after={after}")
        assert not any(draft["is_unchecked"] for draft in page["items"])
        found += ["/proposals/%d" % draft["id"] for draft in page["items"]]
        after = page.get("next")
    return found


def largest_proposals(acme, apex):
    initech = new_client("Initech")
    new_client("a " * 99 + "b")  # This almost matches at every word of one of the texts below.
    drafts = []
    for filler in ["Acme will gain from the plan. ", "a ", "Économie à Zürich 株式会社 "]:
        source = full_proposal(acme, filler, " Initech")
        clone = call("POST", source + "/clone", {"client_id": apex}, 201)
        assert [flag["found"] for flag in clone["flags"]] == ["Initech"]
        assert clone["parts"][0]["text"].startswith(filler.replace("Acme", "Apex"))
        drafts += [source, "/proposals/%d" % clone["id"]]
        assert call("GET", drafts[-1] + "/flags")["is_blocked"]
        call("POST", drafts[-1] + "/release", {"revision": 1}, 409)

    call("POST", source + "/sections", {"heading": "One more", "text": ""}, 409)
    call("POST", new_proposal(acme) + "/sections", {"heading": "Long", "text": "a" * (MAX_TEXT + 1)}, 400)
    assert affected(initech) == drafts

    call("PATCH", f"/clients/{initech}", {"reuse": "named"})
    call("POST", drafts[-1] + "/release", {"revision": 1})
    return drafts[-1]


def largest_respelled_names(apex):
    morgan = new_client("J.P. Morgan")
    new_client("WH Smith")
    filler = "JP Morgan’s plan for W.H. Smith. "
    clone = call("POST", full_proposal(morgan, filler, "") + "/clone", {"client_id": apex}, 201)
    expected = filler.replace("JP Morgan", "Apex") * (MAX_TEXT // len(filler.encode()))
    assert [part["text"].rstrip() for part in clone["parts"]] == [expected.rstrip()] * MAX_PARTS
    assert [flag["found"] for flag in clone["flags"]] == ["W.H. Smith"] * MAX_PARTS
    call("POST", "/proposals/%d/release" % clone["id"], {"revision": 1}, 409)


def largest_fee_sections(acme, apex):
    rate = "Acme (£) | Bank of Town 101 | 120,000\n"
    for filler, cloned in [
        (rate, "Apex (£) | Bank of Town 101 | [price]\n"),
        ("1-", "1-"),  # This makes one range, with as many numbers as a text can hold.
        ("£ a ", "£ a "),
    ]:
        source = full_proposal(acme, filler, "", heading="Fees (£)")
        clone = call("POST", source + "/clone", {"client_id": apex}, 201)
        count = MAX_TEXT // len(filler.encode())
        assert [part["text"].rstrip(" ") for part in clone["parts"]] == [(cloned * count).rstrip(" ")] * MAX_PARTS

    outgrown = call("POST", full_proposal(acme, "950|", "", heading="Fees (£)") + "/clone", {"client_id": apex}, 409)
    assert outgrown["code"] == "too_long"


def largest_addresses():
    previous = call("POST", "/clients", {"name": "Umbrella", "address": "140 Mill Road"}, 201)["id"]
    new = call("POST", "/clients", {"name": "Wonka", "address": "9 Elm St"}, 201)["id"]
    filler = "£5,000 to 140 Mill Road, "
    clone = call("POST", full_proposal(previous, filler, "") + "/clone", {"client_id": new}, 201)
    expected = "£[price] to 9 Elm St, " * (MAX_TEXT // len(filler.encode()))
    assert [part["text"].rstrip() for part in clone["parts"]] == [expected.rstrip()] * MAX_PARTS


def largest_library(acme):
    text = "\x01" * MAX_TEXT  # Each of these takes six bytes in JSON.
    study = {"heading": "é" * 200, "text": text, "anonymous_heading": "é" * 200, "anonymous_text": text}
    source = new_proposal(acme)
    for _ in range(MAX_PARTS):
        added = call("POST", "/case-studies", {"client_id": acme, **study}, 201)
        call("POST", source + "/case-studies", {"case_study_id": added["id"]}, 201)
        call("POST", source + "/comments", {"text": text}, 201)
        call("POST", "/staff", {"name": "Ann", "role": "consultant", "biography": text}, 201)

    for path in ["/case-studies", "/staff", "/clients", source + "/comments"]:
        assert len(call("GET", path)["items"]) == 100
    assert len(call("GET", source)["parts"]) == MAX_PARTS
    assert len(call("POST", source + "/clone", {"client_id": acme}, 201)["parts"]) == MAX_PARTS


def callers_at_once(acme, apex):
    path = new_proposal(acme)

    def work(at):
        call("POST", path + "/sections", {"heading": f"Part {at}", "text": "For Acme"}, 201)
        clone = call("POST", path + "/clone", {"client_id": apex}, 201)
        assert {part["text"] for part in clone["parts"]} == {"For Apex"}
        call("POST", "/proposals/%d/release" % clone["id"], {"revision": 1})
        new_client(f"Newcomer {at}")

    with ThreadPoolExecutor(8) as pool:
        list(pool.map(work, range(24)))
    shown = call("GET", path)
    assert len(shown["parts"]) == 24 and shown["revision"] == 25


server = start()
try:
    acme, apex = new_client("Acme"), new_client("Apex")
    callers_at_once(acme, apex)

    for number in range(200):
        new_client(f"Bank of Town {number}", [f"The Town {number} Fund {at}" for at in range(50)])
    released = largest_proposals(acme, apex)
    largest_respelled_names(apex)
    largest_fee_sections(acme, apex)
    largest_addresses()
    largest_library(acme)

    before = call("GET", released)
    server.kill()
    server.wait()
    server = start()
    assert call("GET", released) == before
except BaseException:
    print(open("log").read()[-2000:])
    raise
finally:
    server.kill()
    server.wait()
